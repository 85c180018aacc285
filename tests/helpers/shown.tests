// Boundaries and windows, in forms that are easy to compare.

import hours { Calendar, Interval, Weekday }
import zone { Zone }
import ./chicago { chicago }
import ./zones { date, time_of_day }

// The time from each boundary to the next.
pub fn lengths(boundaries: [Moment]) -> List<Duration> {
  List.filled_by(boundaries.size - 1, index => boundaries[index + 1] - boundaries[index])
}

// Each window as "day-of-month start+minutes".
fn shown(time_zone: Zone, windows: [Interval]) -> List<Text> {
  windows.map(window => "{time_zone.format("%d %H:%M", window.start)}+{window.length() / 1m}")
}

pub fn on_dates(time_zone: Zone, dates: [Str], starts_at: Str) -> List<Text> {
  shown(time_zone, hours.windows_on_dates(time_zone, dates.map(date), time_of_day(starts_at)))
}

// The windows for a calendar of just one day in Chicago.
pub fn around(day: Str, weekdays: [Weekday], start: Str, end: Str) -> List<Text> {
  whole = hours.windows_on_dates(chicago(), [date(day)])[0]
  calendar = Calendar.new(days: [whole.start, whole.end])
  windows =
    hours.windows_on_weekdays(chicago(), calendar, weekdays, time_of_day(start), time_of_day(end))
  shown(chicago(), windows)
}
