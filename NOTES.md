# Notes

## Open questions
- **Does a trip that only sets down at a stop belong in its timetable?** The spec asks for
  "departures", but also says that a trip appears exactly when its service runs. So a trip's last
  stop, and a stop with no pickup, are listed with a note, and aren't counted as departures.
- **Should a feed with errors get a timetable?** It does, from what could be read. The errors are
  printed too, and the exit code is 1.

## Rules that must always hold
1. A trip is on my stop's timetable exactly when its service runs that date, once for each time that
   it calls there.
2. A date that I added or removed beats the weekly pattern, even if the service has no pattern.
3. A 25:10:00 departure stays on its own service date, after that day's late evening trips. It
   becomes a next-day clock time only for display.
4. I'm always told when a trip's times run backward, whichever command I run, however the rows are
   ordered, and whatever untimed stops lie between.
5. A bad value or a broken reference is reported with its file and its true line, and doesn't hide
   the problems in other rows.
6. I never get a timetable from a feed with errors without being told so.
