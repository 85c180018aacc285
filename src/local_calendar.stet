// Days and weeks by the clocks of a time zone.

import time { Date, TimeOfDay }
import zone { LocalTime, Zone }
import ./calendar { Calendar }

pub type Weekday = monday | tuesday | wednesday | thursday | friday | saturday | sunday

pub type DatesError = backward | out_of_range

pub DatesError is Shown {
  fn text(self) -> Text {
    match self {
      :backward => "the calendar's last date is before its first"
      :out_of_range => "the calendar's weeks don't fit in the years 0 to 9999"
    }
  }
}

// The most that a `zone.OffsetSeconds` can be.
const largest_offset = 611_999s

pub fn whole_weeks(
  time_zone: Zone,
  first: Date,
  last: Date,
  week_starts_on: Weekday,
  day_starts_at: TimeOfDay,
) -> Calendar fails DatesError {
  if last.is_before(first) { fail :backward }
  start = first.plus_days(-days_into_week(first, week_starts_on)) else fail :out_of_range
  end = last.plus_days(7 - days_into_week(last, week_starts_on)) else fail :out_of_range
  days =
    start.through(end).map(date => moment_of(time_zone, LocalTime { date, time: day_starts_at }))
  Calendar.new(days, weeks: days.chunks(7).map(week => week[0]))
}

fn days_into_week(date: Date, week_starts_on: Weekday) -> Int {
  (date.weekday() - 1 - Int(week_starts_on)).floor_mod(7)
}

// A time that's shown twice means its first showing, and one that's skipped means the jump. So a
// later time never means an earlier moment, and windows that are apart on the clock face stay
// apart.
internal fn moment_of(time_zone: Zone, local: LocalTime) -> Moment {
  claim if 0 < local.date.year < 9999 { means(time_zone, local.date.at(local.time), result) }

  match time_zone.to_moment(local) {
    :unique(moment) | :ambiguous(moment, _) => moment
    :skipped(_, _) => first_to_reach(time_zone, local.date.at(local.time))
  }
}

// Returns the first moment when the clocks are at or past `face`. It tries each offset in turn,
// since the nearest change may be another jump, or just a new name.
fn first_to_reach(time_zone: Zone, face: Moment) -> Moment {
  require time.min_millis <= face.ms() <= time.max_millis
  claim is_first_to_reach(time_zone, face, result)
  claim terminates

  var from = face - largest_offset
  loop {
    invariant every earlier: Moment {
      if earlier < from { micros_shown(time_zone, earlier) < face.micros() }
    }

    decreases (face + largest_offset - from).micros()

    moment = max(from, face - time_zone.offset_at(from).seconds * 1s)
    change = time_zone.next_change(from) else return moment
    if moment < change { return moment }
    from = change
  }
}

// A time on the clock face, written as if it were in UTC, means the first moment when the clocks
// show it. If they never do, it means the first when they're past it.
spec fn means(time_zone: Zone, face: Moment, moment: Moment) -> Bool {
  if any other: Moment { micros_shown(time_zone, other) == face.micros() } {
    micros_shown(time_zone, moment) == face.micros() and every earlier: Moment {
      if earlier < moment { micros_shown(time_zone, earlier) != face.micros() }
    }
  } else {
    is_first_to_reach(time_zone, face, moment)
  }
}

spec fn is_first_to_reach(time_zone: Zone, face: Moment, moment: Moment) -> Bool {
  micros_shown(time_zone, moment) >= face.micros() and every earlier: Moment {
    if earlier < moment { micros_shown(time_zone, earlier) < face.micros() }
  }
}

spec fn micros_shown(time_zone: Zone, moment: Moment) -> Int {
  moment.micros() + time_zone.offset_at(moment).seconds * 1_000_000
}
