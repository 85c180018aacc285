// Days and weeks by the clocks of a time zone.

import time { Date, TimeOfDay }
import zone { LocalTime, Zone }
import ./calendar { Calendar }
import ./local_time { Weekday, moment_of, weekday_of }

pub type DatesError = backward | out_of_range

pub DatesError is Shown {
  fn text(self) -> Text {
    match self {
      :backward => "the calendar's last date is before its first"
      :out_of_range => "the calendar's weeks don't fit in the years 0 to 9999"
    }
  }
}

pub fn whole_weeks(
  time_zone: Zone,
  first: Date,
  last: Date,
  week_starts_on: Weekday,
  day_starts_at: TimeOfDay,
) -> Calendar fails DatesError {
  if last.is_before(first) { fail :backward }
  start = first.plus_days(-days_into_week(first, week_starts_on)) else fail :out_of_range
  end = last.plus_days(7 - days_into_week(last, week_starts_on)) else fail :out_of_range
  days =
    start.through(end).map(date => moment_of(time_zone, LocalTime { date, time: day_starts_at }))
  Calendar.new(days, weeks: days.chunks(7).map(week => week[0]))
}

fn days_into_week(date: Date, week_starts_on: Weekday) -> Int {
  (Int(weekday_of(date.day_number())) - Int(week_starts_on)).floor_mod(7)
}
