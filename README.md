# platforms
A Stet package that checks a station's timetable against its platform tracks. SPEC.md describes it.
