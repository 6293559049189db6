# Reviews

## 2027-01-06, of 10ed57f

**No bug found.** All of this was tried on the built program:
- About 3,000 generated feeds, in 597 time zones and around clock changes, against a separate model
  of timetables, estimates and boards. 29 differed, all in parts of Canada, Moldova, Morocco and
  Western Sahara. I put that down to the model's older zone data (2025b, against 2026f).
- 20,000 feeds damaged at random. None panicked or hid a backward trip after the damage, and each
  shortened list agreed with `check`. Also 10, 11, 12 and 1,512 errors.
- Years 0000 and 9999, odd IDs and names, UTF-16, CR line ends, each file doubled, a feed inside a
  feed, links, and full, closed or slow output.
- Ten million stop times (5 to 8 s, 2 to 3 GB), a 4.5 GB file, a trip of 400,000 calls, and stray
  quotes on each of 400,000 rows. Nothing was slow.

### For the owner to decide
These gaps could hurt a user, though the program does as README.md and NOTES.md say. Each starts from
examples/night-owl, and looks up MARKET. The first five give a wrong timetable **with exit code 0**.

1. **A lost weekly pattern passes if its service is also in calendar_dates.txt.** Delete calendar.txt,
   or its one row. 2027-01-15 then has "No departures. None of the feed's trips runs on this date.",
   and nothing on standard error. `check` gives one warning. If the service has only added dates, it
   gives none, and the trips just vanish from the other dates. README.md's limits don't name this
   case. Should removing a date from a service with no pattern be an error?
2. **A misspelled removal lets cancelled trips run.** Write `Weekday` for `WEEKDAY` in
   calendar_dates.txt. The holiday 2027-01-18 then has 5 departures, and not 1. Only `check` warns,
   and the error in 1 would catch this too. A file named calendar_date.txt also brings the cancelled
   trips back, unless some trip's service is defined only there.
3. **Frequency-based trips look like no service.** Repeat `early` every 10 minutes until 09:00 in
   frequencies.txt. The board for 07:00 to 08:00 on 2027-01-15 says "No departures.", with a note that
   doesn't name the trip. If the file is called Frequencies.txt, there's no note.
4. **A cut in stop_times.txt can turn a departure into an arrival.** Delete its last line. The 10:10
   on 2027-01-18 becomes "ends here", and the total "0 departures".
5. **A misspelled optional column is ignored.** With `Pickup_Type` set to 1 on every row, `check`
   gives no warning, so calls that nobody can board count as departures. Should it name the columns
   that it didn't read, as it does files?
6. **Backward times still bury a timetable** (the open question in NOTES.md). Add 3,000 trips that
   go from 23:50:00 to 00:10:00, a common slip for 24:10:00. An hour's board then comes with 3,001
   lines on standard error. The last ticket asks for ten errors, and SPEC.md for every backward time.
7. **Two errors do more than their messages say,** though the exit code is 1. A stop_sequence of `2.0`
   drops that call from the timetable, and hides its backward time. A location_type of `1.0` on
   CENTRAL gives that station "No departures.", since its platforms are left out.
8. **The time zone rules are built in,** which README.md doesn't say. After a country changes them,
   clock times can be an hour out, with no warning, until the program is built with newer ones.

## 2027-01-06, of e0c7dcb

**No bug found.** This review looked where the one above didn't, on the built program:
- 6,000 feeds with bad quotes, CRs or bad UTF-8 in the very rows that run backward, among short and
  blank lines, with the columns shuffled. Each had exactly the right backward times, on their true lines.
- Size in the other files: ten million calendar dates, a million platforms in one station, 500,000
  weekly patterns and 200,000 agencies. Also 16,384 columns, and two million stop times that are all
  short, misquoted or wrongly ended. The slowest run took 10 s.
- Byte order marks, CR CR LF, semicolons, trailing commas, a last Ctrl-Z or NULs, and a repeated
  header. Odd URLs, latitudes, dates and folder names, IDs that look like options, names in Persian,
  Sinhala and Hebrew, and two agencies in each time zone.
- A folder that's replaced while it's read (gap 9).
- The zones that differed above. In six Canadian and Moroccan zones, boards agree with the 2025b data
  from 2018 until September or November 2026, which fits rules that changed after 2025b. Moldova's
  agreed through 2028, at the few hours that I tried. I had no other copy of 2026f to confirm it by.

### For the owner to decide
These add to the gaps above, and start from examples/night-owl too. Those from 9 to 13 can mislead
**with exit code 0**, and `check` finds nothing in those feeds.

9. **A feed that's replaced during a run can be read half old and half new.** Make a copy with the
   IDs WEEKDAY and HOLIDAY exchanged, which has the same timetables. Switch a link between the two
   folders every millisecond, and look up MARKET on 2027-01-15 through it. 21 of 1,000 runs gave
   "1 departure", where both feeds have 4. It would be rare with a nightly update, and nothing
   promises otherwise, but README.md's limits don't name it.
10. **A station with no platforms looks like one with no service.** Empty the parent_station of C1
    and C2, or call the column `Parent_Station`. CENTRAL then has "No departures.". Should it say
    that the station has no platforms?
11. **A removal that's mistyped or cut off lets cancelled trips run.** Write 20720118 for 20270118 in
    WEEKDAY's row of calendar_dates.txt, or lose that row. MARKET has 5 departures on the holiday, and
    not 1. README.md names the cut. The typo could get a warning, as it's outside the pattern's dates.
12. **A stop in another time zone gets the agency's clock, unmarked.** Give MARKET the stop_timezone
    America/Chicago. Its timetable's Clock says 06:12:00, when clocks there show 05:12. README.md and
    NOTES.md say so, but the timetable doesn't name the zone, as a board does.
13. **An extra digit in a trip's last time passes.** Write 606:25:00 for `early` at HARBOR. It arrives
    "+25 days", and is missing from that morning's board. Should a gap of days get a warning?
14. **A URL with a letter outside ASCII is an error,** such as the agency_url
    `https://münchen.example`, which "isn't an http or https URL". GTFS does ask for escaping, but the
    message doesn't say so, and every timetable then has exit code 1 and "may be wrong".
15. **A link that leaves the folder and comes back is refused,** such as calendar_dates.txt to
    `../night-owl/real.csv`, with exit code 2. The message tells the user to edit package.stet.
