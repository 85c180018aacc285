// Short ways to write cases in Chicago's time. A day such as "01-04" is in 2027, and weeks start on
// Monday.

import hours { Calendar, Interval, Policy, Rule, Weekday }
import time { Date }
import zone { Zone }
import ./zones { date, time_of_day, zone_named }

pub fn chicago() -> Zone { zone_named("America/Chicago") }

// Reads a time such as "01-04 08:00".
pub fn moment(text: Str) -> Moment {
  local = zone.parse("%F %H:%M", "2027-{text}") else panic("not a time")
  :unique(found) = local.moment_in(chicago()) else panic("skipped or repeated")
  found
}

pub fn span(start: Str, end: Str) -> Interval {
  Interval { start: moment(start), end: moment(end) }
}

// From `start` on this day of January to `end` on the next.
pub fn overnight(day: Int, start: Str, end: Str) -> Interval {
  span("01-{day.zero_pad(2)} {start}", "01-{(day + 1).zero_pad(2)} {end}")
}

fn in_2027(day: Str) -> Date { date("2027-{day}") }

pub fn weeks_of(first: Str, last: Str, day_starts_at: Str = "00:00") -> Calendar {
  starts_at = time_of_day(day_starts_at)
  hours.calendar_in_zone(chicago(), in_2027(first), in_2027(last), :monday, starts_at)
}

pub fn week_of(day: Str) -> Calendar { weeks_of(day, day) }

pub fn week_with(day: Str, set: Str, weekdays: [Weekday], start: Str, end: Str) -> Calendar {
  var calendar = week_of(day)
  windows =
    hours.windows_on_weekdays(chicago(), calendar, weekdays, time_of_day(start), time_of_day(end))
  calendar.add_set(set, windows)
  calendar
}

pub fn week_with_nights(day: Str) -> Calendar {
  week_with(day, "nights", Weekday.all, "22:00", "06:00")
}

// The week of 18 January, with nights, and with these days in another set.
pub fn holiday_week(set: Str, days: [Str]) -> Calendar {
  var calendar = week_with_nights("01-18")
  calendar.add_set(set, hours.windows_on_dates(chicago(), days.map(in_2027)))
  calendar
}

// Every stretch, as "weekday start-end class".
pub fn stretches(work: [Interval], calendar: Calendar, rules: [Rule]) -> List<Text> {
  hours.classify(work, calendar, Policy.new(rules)).stretches.map(stretch => {
    start = chicago().format("%a %H:%M", stretch.start)
    "{start}-{chicago().format("%H:%M", stretch.end)} {stretch.class}"
  })
}

// The regular time, and then each rule's.
pub fn totals(work: [Interval], calendar: Calendar, rules: [Rule]) -> List<Duration> {
  hours.classify(work, calendar, Policy.new(rules)).totals.values()
}
