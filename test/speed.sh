#!/bin/sh
# Times the built program, $PROGRAM, on valid feeds. It runs in an empty folder. Each feed is
# compared with a plain one of the same size, so the machine's speed doesn't matter.
set -eu

example="$(dirname "$0")/../examples/night-owl"

# Makes the feed $1, with $2 more stops that each name a time zone in the column $3.
many_stops() {
  cp -R "$example" "$1"
  awk -v count="$2" -v column="$3" '
    { print $0 "," (NR == 1 ? column : "") }
    END { for (s = 0; s < count; s++) print "stop-" s ",Stop,1,1,0,,Europe/London" }
  ' "$example/stops.txt" > "$1/stops.txt"
}

# Makes the feed $1, with a shuttle that calls at a platform 100,000 times, each at the time $2.
shuttle() {
  cp -R "$example" "$1"
  echo '10,WEEKDAY,shuttle,' >> "$1/trips.txt"
  awk -v time="$2" 'BEGIN {
    print "shuttle,08:00:00,08:00:00,HARBOR,0"
    for (n = 1; n <= 100000; n++) print "shuttle," time "," time ",C1," n
    print "shuttle,10:00:00,10:00:00,HARBOR," n
  }' >> "$1/stop_times.txt"
}

# Sets `seconds` to the time that a timetable from the feed $1 takes.
time_feed() {
  start=$(date +%s)
  "$PROGRAM" departures "$1" CENTRAL 2027-01-15 > out
  seconds=$(($(date +%s) - start))
  rm -r "$1"
}

set_limit_by() {
  time_feed "$1"
  limit=$((3 * (seconds + 1) + 2))
}

expect_within_limit() {
  time_feed "$1"
  test "$seconds" -le "$limit" || { echo "$1 took $seconds s, and the limit is $limit s"; exit 1; }
}

many_stops plain 1000000 stop_desc
set_limit_by plain
many_stops zones 1000000 stop_timezone
expect_within_limit zones

shuttle timed 09:00:00
set_limit_by timed
shuttle untimed ''
expect_within_limit untimed
test "$(grep -c 'shuttle  *after 08:00:00; before 10:00:00$' out)" = 100000
