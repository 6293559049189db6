#!/bin/sh
# Runs the built program, $PROGRAM, on a city's worth of stop times. It runs in an empty folder.
set -eu

trips=${TRIPS:-50000}
mkdir feed
cd feed
printf 'agency_name,agency_url,agency_timezone\nMetro,https://metro.example,UTC\n' > agency.txt
printf 'route_id,route_short_name,route_type\nR,1,3\n' > routes.txt
printf 'service_id,date,exception_type\nV0,20270115,1\nV1,20270116,1\n' > calendar_dates.txt

# Each trip has 40 stops, and starts at stop-0. The rows are written a stop at a time, last first.
awk -v trips="$trips" 'BEGIN {
  print "stop_id,stop_name,stop_lat,stop_lon" > "stops.txt"
  for (s = 0; s < 10000; s++) print "stop-" s ",Stop " s ",1,1" > "stops.txt"
  print "route_id,service_id,trip_id" > "trips.txt"
  for (t = 0; t < trips; t++) print "R,V" t % 2 ",trip-" t > "trips.txt"
  print "trip_id,arrival_time,departure_time,stop_id,stop_sequence" > "stop_times.txt"
  for (n = 39; n >= 0; n--) for (t = 0; t < trips; t++) {
    time = sprintf("%02d:%02d:%02d", 4 + t % 23, n, t % 60)
    print "trip-" t "," time "," time ",stop-" (n ? 1 + (t + n) % 9999 : 0) "," n > "stop_times.txt"
  }
}'
cd ..

start=$(date +%s)
"$PROGRAM" departures feed stop-0 2027-01-15 > out
limit=$((2 * ($(date +%s) - start + 1) + 2))
test "$(tail -n 1 out | tr -d ,)" = "$((trips / 2)) departures"
grep '^[0-9][0-9]:' out | cut -c 1-8 | sort -c

# Each of that date's trips is printed once, at its own time, and no other is.
awk -v trips="$trips" 'BEGIN {
  for (t = 0; t < trips; t += 2) printf "%02d:00:%02d trip-%d\n", 4 + t % 23, t % 60, t
}' | sort > expected
awk '/^[0-9][0-9]:/ { print $1, $NF }' out | sort | cmp - expected

# The longest board has each trip of both dates once, in order, and takes about as long.
start=$(date +%s)
"$PROGRAM" board feed stop-0 2027-01-10T00:00 2027-01-17T23:59 > out
seconds=$(($(date +%s) - start))
test "$seconds" -le "$limit" || { echo "the board took $seconds s, and the limit is $limit s"; exit 1; }
grep '^2027' out | cut -c 1-20 | sort -c
awk -v trips="$trips" 'BEGIN {
  for (t = 0; t < trips; t++) {
    date = 15 + t % 2
    hour = 4 + t % 23
    printf "2027-01-%d %02d:00:%02d trip-%d 2027-01-%d\n", date + int(hour / 24), hour % 24, t % 60, t, date
  }
}' | sort > expected
awk '/^2027/ { print $1, $2, $(NF - 2), $(NF - 1) }' out | sort | cmp - expected

echo 'trip-0,03:00:00,03:00:00,stop-1,40' >> feed/stop_times.txt
code=0
"$PROGRAM" check feed > out || code=$?
test "$code" = 1
grep -q "^stop_times.txt:$((trips * 40 + 2)): error: time runs backward" out
test "$(tail -n 1 out)" = '1 error, 0 warnings'

# However many errors there are, check prints them all. A timetable comes with the first ten and the
# backward time, which is the last of them. Each trip's first stop is now unknown.
sed 's/^stop-0,/moved,/' feed/stops.txt > renamed
mv renamed feed/stops.txt
code=0
"$PROGRAM" check feed > out || code=$?
test "$code" = 1
test "$(grep -c ': error: ' out)" = "$((trips + 1))"
code=0
"$PROGRAM" departures feed moved 2027-01-15 > /dev/null 2> err || code=$?
test "$code" = 1
{
  head -n 10 out
  grep ': error: time runs backward' out
  echo "gtfs: $((trips - 10)) more errors; run gtfs check to see them all" | sed -E 's/([0-9])([0-9]{3}) /\1,\2 /'
  echo 'gtfs: the feed has errors, so this timetable may be wrong'
} | cmp - err

# However many backward times there are, a timetable comes with them all. Each trip now has one.
awk -v trips="$trips" 'BEGIN {
  for (t = 1; t < trips; t++) print "trip-" t ",03:00:00,03:00:00,stop-1,40"
}' >> feed/stop_times.txt
code=0
"$PROGRAM" departures feed moved 2027-01-15 > /dev/null 2> err || code=$?
test "$code" = 1
test "$(grep -c ': error: time runs backward' err)" = "$trips"

# A reader of the errors that goes away ends the tool with 141, as a reader of its output does.
{ "$PROGRAM" departures feed moved 2027-01-15 2>&1 || echo $? > code; } | head -n 1 > /dev/null
test "$(cat code)" = 141
