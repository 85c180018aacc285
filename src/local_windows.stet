// Windows by the clocks of a time zone.

import time { Date, TimeOfDay }
import zone { LocalTime, Zone }
import ./calendar { Calendar }
import ./intervals { Interval }
import ./local_calendar { Weekday, moment_of }
import ./windows { are_in_order }

// A date's day number. It has room for any Moment's, since a window may start or end on a date that
// a Date can't hold.
type Day = Int where -(1 << 23) <= it <= 1 << 23

const earliest_date = Date { year: 0, month: 1, day: 1 }
const latest_date = Date { year: 9999, month: 12, day: 31 }

// How far a window can reach from its date in UTC. It ends within two days on the zone's clocks,
// and a Zone's offset is under eight.
const reach_in_days = 10

pub fn on_dates(time_zone: Zone, dates: [Date], starts_at: TimeOfDay) -> List<Interval> {
  without_overlaps(dates.map(date => window_on(time_zone, date.day_number(), starts_at, starts_at)))
}

pub fn on_weekdays(
  time_zone: Zone,
  calendar: Calendar,
  weekdays: [Weekday],
  start: TimeOfDay,
  end: TimeOfDay,
) -> List<Interval> {
  [first, .., last] = calendar.days else return []
  var nearby = List<Interval>()
  for day in day_in_utc(first) - reach_in_days..=day_in_utc(last) + reach_in_days {
    if weekdays.has(weekday_of(day)) { nearby.push(window_on(time_zone, day, start, end)) }
  }

  // A window beyond the calendar can still cut the last one short, so it's left out only after
  // that.
  without_overlaps(nearby).filter(window => first < window.end and window.start < last)
}

// A clock change can leave a window with no time. Clocks that go back to a time that they've jumped
// over can also push its end past the start of the next, though no real zone's do.
fn without_overlaps(windows: [Interval]) -> List<Interval> {
  claim are_in_order(result)

  var sorted = windows.filter(window => window.start < window.end)
  sorted.sort_by_int(window => window.start.micros())
  var kept = List<Interval>()
  for at, window in sorted {
    invariant if at < sorted.size {
      every earlier in kept { earlier.end <= sorted[at].start }
    }

    end = min(window.end, sorted.get(at + 1)?.start else window.end)
    if window.start < end { kept.push(Interval { ..window, end }) }
  }

  kept
}

fn window_on(time_zone: Zone, day: Day, start: TimeOfDay, end: TimeOfDay) -> Interval {
  last_day = if end <= start { day + 1 } else { day }
  Interval { start: moment_on(time_zone, day, start), end: moment_on(time_zone, last_day, end) }
}

// Before the earliest Date and after the latest, the clocks don't change.
fn moment_on(time_zone: Zone, day: Int, time_of_day: TimeOfDay) -> Moment {
  nearest = day.clamp(earliest_date.day_number(), latest_date.day_number())
  local = LocalTime { date: Date.from_day_number(nearest), time: time_of_day }
  moment_of(time_zone, local) + (day - nearest) * 24h
}

fn day_in_utc(moment: Moment) -> Day { moment.micros().floor_div(24h.micros()) }

// Day 0, which is 1 January 1970, was a Thursday.
fn weekday_of(day: Day) -> Weekday { Weekday.all[(day + Int(Weekday.thursday)).floor_mod(7)] }
