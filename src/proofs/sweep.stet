// Why it's enough to look at a track only when a stay starts or ends.

part of sweep

spec fn not_departed(stays: [Stay], time: Int) -> [Stay] {
  stays.filter(stay => time < stay.occupation.departure)
}

// The holders are right for some time up to `now`.
spec fn Holders.are_ready_for(self, by_start: [Stay], now: Int) -> Bool {
  @started <= by_start.size
    and (every stay in by_start[..@started] { stay.start <= now })
    and not_departed(@present, now) == not_departed(by_start[..@started], now)
}

spec fn Holders.are_at(self, by_start: [Stay], now: Int) -> Bool {
  @started <= by_start.size
    and (every stay in by_start[..@started] { stay.start <= now })
    and (@started == by_start.size or now < by_start[@started].start)
    and @present == not_departed(by_start[..@started], now)
}

spec fn Holders.is_quiet_until(self, by_start: [Stay], until: Int) -> Bool {
  (@started >= by_start.size or until <= by_start[@started].start)
    and every stay in @present { until <= stay.occupation.departure }
}

spec fn Holders.may_change_at(self, by_start: [Stay], time: Int) -> Bool {
  time == Int.max_value()
    or (@started < by_start.size and time == by_start[@started].start)
    or any stay in @present { time == stay.occupation.departure }
}

proof fn holders_stay_until(holders: Holders, by_start: [Stay], now: Int, until: Int) {
  require by_start.sorted((a, b) => a.start < b.start)
  require holders.are_at(by_start, now) and holders.is_quiet_until(by_start, until)
  require now <= until
  claim holders.are_ready_for(by_start, until)
  claim every time in now..until { holders.present == holding(by_start, time) }

  begun = by_start[..holders.started]
  departures_accumulate(begun, now, until)
  prove every time in now..until { holders.present == holding(by_start, time) } by {
    departures_accumulate(begun, now, time)
  }
}

proof fn departures_accumulate(stays: [Stay], earlier: Int, later: Int) {
  require earlier <= later
  claim not_departed(not_departed(stays, earlier), later) == not_departed(stays, later)
}

proof fn holding_in_any_order(a: [Stay], b: [Stay], time: Int) {
  require is_permutation(a, b)
  claim is_permutation(holding(a, time), holding(b, time))
}

proof fn span_in_any_order(track: Track, a: [Stay], b: [Stay]) {
  require is_permutation(a, b)
  claim a.size == b.size and rules.span(track, a) == rules.span(track, b)
}

proof fn conflict_is_real(
  conflict: Conflict,
  present: [Stay],
  track: Track,
  stays: [Stay],
  working: Working,
) {
  require conflict.track == track.name and conflict.from < conflict.until
  require conflict.trains == present.map(stay => stay.occupation.train)
  require rules.describes(conflict.breach, track, present, working)
  require every time in conflict.from..conflict.until {
    is_permutation(present, holding(stays, time))
  }

  claim is_real(conflict, track, stays, working)

  prove every time in conflict.from..conflict.until {
    is_permutation(conflict.trains, holding(stays, time).map(stay => stay.occupation.train))
      and rules.describes(conflict.breach, track, holding(stays, time), working)
  }
}

// The times at which the sweep may stop.
spec fn is_boundary(stays: [Stay], time: Int) -> Bool {
  time == Int.min_value() or time == Int.max_value() or changes_at(stays, time)
}

proof fn next_change_is_boundary(
  holders: Holders,
  by_start: [Stay],
  stays: [Stay],
  now: Int,
  until: Int,
) {
  require is_permutation(by_start, stays) and holders.are_at(by_start, now)
  require holders.may_change_at(by_start, until)
  claim is_boundary(stays, until)
}

proof fn conflict_is_one_stretch(
  conflict: Conflict,
  holders: Holders,
  by_start: [Stay],
  stays: [Stay],
) {
  require is_permutation(by_start, stays) and by_start.sorted((a, b) => a.start < b.start)
  require every stay in stays { stay.start < stay.occupation.departure }
  require holders.are_at(by_start, conflict.from)
    and holders.is_quiet_until(by_start, conflict.until)
  require is_boundary(stays, conflict.from) and is_boundary(stays, conflict.until)
  require conflict.from < conflict.until and holders.present.size > 0
  claim is_one_stretch(conflict, stays)

  prove stays.has(holders.present[0])
}
