// Windows by the clocks of a time zone.

import time { Date, TimeOfDay }
import zone { Zone }
import ./calendar { Calendar }
import ./intervals { Interval }
import ./local_time { Day, Weekday, largest_offset, moment_on, weekday_of }
import ./windows { are_in_order }

// How far a window can reach from its date in UTC. It ends within two days on the zone's clocks.
const reach_in_days = 2 + largest_offset.micros().ceil_div(24h.micros())

pub fn on_dates(time_zone: Zone, dates: [Date], starts_at: TimeOfDay) -> List<Interval> {
  without_overlaps(dates.map(date => window_on(time_zone, date.day_number(), starts_at, starts_at)))
}

pub fn on_weekdays(
  time_zone: Zone,
  calendar: Calendar,
  weekdays: [Weekday],
  start: TimeOfDay,
  end: TimeOfDay,
) -> List<Interval> {
  [first, .., last] = calendar.days else return []
  var nearby = List<Interval>()
  for day in day_in_utc(first) - reach_in_days..=day_in_utc(last) + reach_in_days {
    if weekdays.has(weekday_of(day)) { nearby.push(window_on(time_zone, day, start, end)) }
  }

  // A window beyond the calendar can still cut the last one short, so it's left out only after
  // that.
  without_overlaps(nearby).filter(window => first < window.end and window.start < last)
}

// A clock change can leave a window with no time. In a made-up zone it can also push a window's end
// past the start of the next, as `moment_of` explains.
fn without_overlaps(windows: [Interval]) -> List<Interval> {
  claim are_in_order(result)

  var sorted = windows.filter(window => window.start < window.end)
  sorted.sort_by_int(window => window.start.micros())
  var kept = List<Interval>()
  for at, window in sorted {
    invariant if at < sorted.size {
      every earlier in kept { earlier.end <= sorted[at].start }
    }

    end = min(window.end, sorted.get(at + 1)?.start else window.end)
    if window.start < end { kept.push(Interval { ..window, end }) }
  }

  kept
}

fn window_on(time_zone: Zone, day: Day, start: TimeOfDay, end: TimeOfDay) -> Interval {
  last_day = if end <= start { day + 1 } else { day }
  Interval { start: moment_on(time_zone, day, start), end: moment_on(time_zone, last_day, end) }
}

fn day_in_utc(moment: Moment) -> Day { moment.micros().floor_div(24h.micros()) }
