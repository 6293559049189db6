#!/bin/sh
# Tests the output and exit codes of the built program, $PROGRAM. It runs in an empty folder.
set -eu

# Runs a command, saves what it prints in the files out and err, and checks its exit code.
expect_exit() {
  expected_code=$1
  shift
  code=0
  "$@" > out 2> err || code=$?
  if [ "$code" != "$expected_code" ]; then
    echo "$*: expected exit code $expected_code, but got $code: $(cat err)"
    exit 1
  fi
}

expect_text() {
  grep -qF -- "$2" "$1" || { echo "expected '$2' in $1, but got: $(cat "$1")"; exit 1; }
}

cp -R "$(dirname "$0")/../examples/night-owl" feed
expect_exit 0 "$PROGRAM" check feed
expect_text out '0 errors, 0 warnings'

expect_exit 0 "$PROGRAM" departures feed MARKET 2027-01-15
expect_text out '25:10:00  01:10:00 +1 day  N1'
expect_text out '4 departures'

expect_exit 0 "$PROGRAM" departures feed MARKET 2027-01-16
expect_text out 'No departures'

expect_exit 0 "$PROGRAM" departures feed CENTRAL 2027-01-18
expect_text out holiday
expect_text out '1 departure'

expect_exit 0 "$PROGRAM" departures --estimate feed MARKET 2027-01-15
expect_text out '~17:12:30  ~17:12:30'

expect_exit 0 "$PROGRAM" board feed MARKET 2027-01-15T23:00 2027-01-16T02:00
expect_text out '2027-01-16  01:10:00 EST  N1'
expect_text out '2 departures'

sed 's/25:10:00/01:10:00/g' feed/stop_times.txt > wrapped
mv wrapped feed/stop_times.txt
expect_exit 1 "$PROGRAM" check feed
expect_text out 'stop_times.txt:3: error: time runs backward: arrival_time 01:10:00 is before departure_time 25:00:00 on line 2'

# If the errors can't be printed, here since standard error is read-only, there's no timetable.
expect_exit 2 sh -c '"$0" departures feed MARKET 2027-01-15 2< /dev/null' "$PROGRAM"
test ! -s out
expect_exit 2 sh -c '"$0" board feed MARKET 2027-01-15T23:00 2027-01-16T02:00 2< /dev/null' "$PROGRAM"
test ! -s out

mkdir empty
expect_exit 1 "$PROGRAM" check empty
expect_text out 'stops.txt: error: the file is missing'

expect_exit 2 "$PROGRAM" check missing
expect_text err 'no such file or folder'

expect_exit 0 "$PROGRAM" --help
expect_text out usage

# A file that links to somewhere outside the feed's folder is refused.
mv feed/stops.txt outside.txt
ln -s ../outside.txt feed/stops.txt
expect_exit 2 "$PROGRAM" check feed
expect_text err stops.txt
