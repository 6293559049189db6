# Notes

## Open questions
None.

## Rules that must always hold
A page is a timetable or a board.

1. A trip is on my stop's timetable exactly when its service runs that date, once for each time that
   it calls there. A date that I added or removed beats the weekly pattern, even if the service has
   no pattern.
2. A 25:10:00 departure stays on its own service date, after that day's late evening trips. It
   becomes a next-day clock time only for display, and to find its place on a board.
3. A board lists a call once for each service date on which its service runs and its moment is in
   the window, and never otherwise. So back-to-back boards never lose or double a call, even when
   the clocks change.
4. Every time on a page is either the feed's own, which never has `~`, or an untimed call's estimate,
   which always has. The feed's own is when the trip leaves, for a departure, and when it gets in,
   for an arrival, and a call's only usable time stands for both. In a trip that runs forward,
   estimates lie between their timed neighbors, and never run backward.
5. I'm always told of every time that runs backward in a trip, whichever command I run, however many
   there are, however the rows are ordered, and whatever untimed stops lie between.
6. A bad value or a broken reference is reported with its file and its true line, and doesn't hide
   the problems in other rows. `check` prints every error. A page from a feed with errors is printed
   from what could be read, with exit code 1, after the first ten errors, any later backward times,
   and the number of any that are left out. Those printed and that number add up to `check`'s total.
7. I never get exit code 0 from a feed that has a trip with fewer than two stop times, a service that
   only has dates removed, or a column that goes unread only because of its capitals.
8. A page always tells me if its stop is in another time zone, or its station has no platforms.

Where a row can't be told apart or put in order, one error is enough, and rules 5 and 6 hold once
it has been mended. README.md lists those cases.

## Other rules

### Rows and headers
- Lines end in LF or CR LF.
- A row with bad quoting, bad UTF-8, an LF or a CR in a value or the wrong number of values is an
  error, and is still read. Its properly quoted values are kept whole, and any other ends at the
  next comma. A quoted value never runs on into a line that has enough commas to be a row, so that
  line is checked as one.
- A header that isn't valid CSV is an error. Its file's rows are still read if the required columns
  can be made out.
- Rows are checked as if a column with wrong capitals were absent. So with `Stop_Name`, each stop
  also lacks its name. With several agencies, agency_id is required, so `Agency_ID` is one error.
- Where an ID, a column, or a service's exception for one date is repeated, that's an error, and the
  first counts. Stop times that share a stop_sequence are an error too.

### Missing files and rows
- A missing file or ID column, or a header that can't be made out, is one error, and the references
  to it aren't reported as well. But if just one of the calendar files is missing or empty,
  references are checked against the other. A lone agency needs no ID, but then no route may name one.
- Misnamed calendar files get one error each, in byte order of their names, after any other error on
  the absent file. A subfolder's name counts too.
- The error for a trip with fewer than two usable stop times is on its line of trips.txt, whatever
  dates it runs on. If stop_times.txt, or its trip_id or stop_sequence column, is missing, that one
  error stands for every trip.
- A trips.txt gets "the file has no trips" only if its rows would have been read, even if its header
  lacks a column. A bad row still counts as a row.

### Values
- Hours have one to three digits. A trip's first and last stops need a time.
- Each step back in time is one error, on the line of the time that comes later in the trip. Equal
  times are fine.
- Route types 100 to 1799, the extended ones, are accepted.
- A bad time counts as no time, so a call whose times are all bad gets an estimate. A bad weekday
  flag counts as 0. A weekly pattern with a bad date, a bad exception, and a stop time with no
  trip_id are left out. All are errors.
- A bad or a repeated exception neither adds a date to its service nor removes one. A row of
  calendar.txt with a bad date still counts as a pattern for removals.
- Besides the two warnings that README.md gives, there are just two: spaces around values, which are
  dropped, and a stop time with just one of its two times.

### Stops
- A row of stops.txt with a missing or repeated stop_id gives no station a platform, and isn't warned
  of as a station.
- A stop with a bad location_type gets its timetable, and takes its station's stop_timezone as a
  platform does. A station keeps its own, and so does a stop whose parent_station isn't known to be
  a station.
- When an ID is refused, the message puts quotes around it, and around its parent's, unless it's one
  plain ASCII word.

### Pages
- In a timetable, calls at the same time keep the order of trips.txt.
- An untimed stop is "after" the time when its trip last left a stop, even one with no pickup, and
  "before" its next arrival. With no time before it, a timetable without estimates lists it just
  after its trip's next time.
- A time with timepoint 0 is the feed's own, so it has the note "approximate" and no `~`.
- "To" is the stop's headsign, or else the trip's, or else the name of the trip's last stop.
- In a timetable, a clock time on the other side of a clock change from the service date's noon has
  its zone's letters, as in `01:10:00 EST +1 day`.
- A board's title has FROM and TO as they were written, even if the clocks skip them. A window that
  lies within a skipped hour is empty, and isn't a wrong command line.
- If the clocks skip a service date's noon, as Samoa's did on 2011-12-30, its times count from 12
  hours before noon would have been. A board shows what the clock really showed then, while a
  timetable's Clock leaves out that jump.
