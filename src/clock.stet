// Converts between service times, moments and what a clock shows.
import time { Date, TimeOfDay }
import zone { LocalTime, Zone }
import ./service_time { ServiceTime, format }

const seconds_per_day = 24 * 3600

// No `Zone` is further than this from UTC, in seconds.
pub const max_offset = 611_999

data Reading { days_later: Int, second_of_day: Int }

// Takes the seconds that the clock has counted since the service date's midnight.
fn reading(seconds: Int) -> Reading {
  claim 0 <= result.second_of_day < 24 * 3600
  claim result.days_later * 24 * 3600 + result.second_of_day == seconds

  Reading {
    days_later: seconds.floor_div(seconds_per_day),
    second_of_day: seconds.floor_mod(seconds_per_day),
  }
}

// GTFS counts from 12 hours before noon, which isn't midnight on a day when the clocks change.
pub fn service_start(local: Zone, date: Date) -> Moment {
  claim (result.micros() - date.start_of_day().micros()).abs() <= max_offset * 1_000_000

  noon_on(local, date) - 12h
}

// A time on the other side of a clock change from noon is moved by it, and shown with its zone's
// letters.
pub fn text(local: Zone, date: Date, time: ServiceTime) -> Text {
  start = service_start(local, date)
  offset = local.offset_at(start + Duration.from_seconds(time))
  shift = offset.seconds - local.offset_at(start + 12h).seconds
  shown = reading(time + shift)

  var words = format(shown.second_of_day)
  if shift != 0 { words.add(" {offset.name}") }
  if shown.days_later != 0 {
    sign = if shown.days_later > 0 { "+" } else { "-" }
    words.add(" {sign}{shown.days_later.abs().with_noun("day", "days")}")
  }

  words
}

// Returns what the calendar and the clock show, the latter with the zone's letters. `Zone.format`
// won't do, as it clamps a moment that's past the year 9999 in UTC, though not in the zone.
pub fn date_and_time(local: Zone, moment: Moment) -> (Date, Text) {
  offset = local.offset_at(moment)
  shown = moment + Duration.from_seconds(offset.seconds)
  (time.date(shown), "{format(shown.seconds().floor_mod(seconds_per_day))} {offset.name}")
}

fn noon_on(local: Zone, date: Date) -> Moment {
  twelve = TimeOfDay { hour: 12, minute: 0, second: 0, ms: 0 }
  match local.to_moment(LocalTime { date, time: twelve }) {
    :unique(moment) | :ambiguous(moment, _) | :skipped(_, moment) => moment
  }
}

// Whether the clock shows `wall` or anything later at that moment.
pub spec fn has_reached(local: Zone, moment: Moment, wall: LocalTime) -> Bool {
  shown = moment.micros() + local.offset_at(moment).seconds * 1_000_000
  shown >= wall.date.at(wall.time).micros()
}

// Returns the first moment when the clock shows `wall` or anything later. So a repeated time means
// its first showing, and a skipped one means the jump.
pub fn first_showing(local: Zone, wall: LocalTime) -> Moment {
  claim has_reached(local, result, wall)
  claim every earlier: Moment {
    if earlier < result { not has_reached(local, earlier, wall) }
  }

  target = wall.date.at(wall.time)
  var since = target - Duration.from_seconds(max_offset)
  loop {
    invariant every earlier: Moment {
      if earlier < since { not has_reached(local, earlier, wall) }
    }

    due = max(since, target - Duration.from_seconds(local.offset_at(since).seconds))
    change = local.next_change(since) else return due
    if due < change { return due }
    since = change
  }
}

// A later clock time never stands for an earlier moment, even when the clocks go back.
pub proof fn keeps_order(local: Zone, first: LocalTime, second: LocalTime) {
  require first.date.at(first.time) <= second.date.at(second.time)
  claim first_showing(local, first) <= first_showing(local, second)
}
