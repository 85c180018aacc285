// What a date and a time on a zone's clocks mean. Every local boundary and window's edge is placed
// by `moment_of`.

import time { Date, TimeOfDay }
import zone { LocalTime, Zone }

pub type Weekday = monday | tuesday | wednesday | thursday | friday | saturday | sunday

// A date's day number. It has room for any Moment's, since a window may start or end on a date that
// a Date can't hold.
internal type Day = Int where -(1 << 23) <= it <= 1 << 23

const earliest_date = Date { year: 0, month: 1, day: 1 }
const latest_date = Date { year: 9999, month: 12, day: 31 }

// The most that a `zone.OffsetSeconds` can be.
internal const largest_offset = 611_999s

// Day 0, which is 1 January 1970, was a Thursday.
internal fn weekday_of(day: Day) -> Weekday {
  Weekday.all[(day + Int(Weekday.thursday)).floor_mod(7)]
}

// A time that's shown twice means its first showing, and one that's never shown means the jump past
// it. So a later time means an earlier moment only if the clocks go back and show a time that
// they've jumped over. No real zone's do, but a made-up one's can.
internal fn moment_of(time_zone: Zone, local: LocalTime) -> Moment {
  // `Zone.to_moment` promises nothing of which moment it gives in the years 0 and 9999.
  claim if 0 < local.date.year < 9999 { means(time_zone, local.date.at(local.time), result) }

  match time_zone.to_moment(local) {
    :unique(moment) | :ambiguous(moment, _) => moment
    :skipped(_, _) => first_to_reach(time_zone, local.date.at(local.time))
  }
}

// Before the earliest Date and after the latest, the clocks don't change.
internal fn moment_on(time_zone: Zone, day: Int, time_of_day: TimeOfDay) -> Moment {
  nearest = day.clamp(earliest_date.day_number(), latest_date.day_number())
  local = LocalTime { date: Date.from_day_number(nearest), time: time_of_day }
  moment_of(time_zone, local) + (day - nearest) * 24h
}

// Returns the first moment when the clocks are at or past `face`. It tries each offset in turn,
// since the nearest change may be another jump, or just a new name.
fn first_to_reach(time_zone: Zone, face: Moment) -> Moment {
  require time.min_millis <= face.ms() <= time.max_millis
  claim is_first_to_reach(time_zone, face, result)
  claim terminates

  var from = face - largest_offset
  loop {
    invariant every earlier: Moment {
      if earlier < from { micros_shown(time_zone, earlier) < face.micros() }
    }

    decreases (face + largest_offset - from).micros()

    moment = max(from, face - time_zone.offset_at(from).seconds * 1s)
    change = time_zone.next_change(from) else return moment
    if moment < change { return moment }
    from = change
  }
}

// A time on the clock face, written as if it were in UTC, means the first moment when the clocks
// show it. If they never do, it means the first when they're past it.
spec fn means(time_zone: Zone, face: Moment, moment: Moment) -> Bool {
  if any other: Moment { micros_shown(time_zone, other) == face.micros() } {
    micros_shown(time_zone, moment) == face.micros() and every earlier: Moment {
      if earlier < moment { micros_shown(time_zone, earlier) != face.micros() }
    }
  } else {
    is_first_to_reach(time_zone, face, moment)
  }
}

spec fn is_first_to_reach(time_zone: Zone, face: Moment, moment: Moment) -> Bool {
  micros_shown(time_zone, moment) >= face.micros() and every earlier: Moment {
    if earlier < moment { micros_shown(time_zone, earlier) < face.micros() }
  }
}

spec fn micros_shown(time_zone: Zone, moment: Moment) -> Int {
  moment.micros() + time_zone.offset_at(moment).seconds * 1_000_000
}
