// The days and weeks that `calendar_in_zone` makes. For clock changes, see clock_changes.tests.

import hours { Calendar, DatesError, Weekday }
import time { Date, TimeOfDay }
import zone { Zone }
import ./helpers/shown { lengths }
import ./helpers/zones { date, time_of_day, zone_named }

fn in_utc(first: Str, last: Str, week_starts_on: Weekday) -> Calendar {
  hours.calendar_in_zone(Zone.new_utc(), date(first), date(last), week_starts_on)
}

// The date on the zone's clocks at each boundary, where they have to show `starts_at`.
fn dates_shown(boundaries: [Moment], time_zone: Zone, starts_at: TimeOfDay) -> List<Date> {
  expect boundaries.all(boundary => time_zone.to_local(boundary).time == starts_at)
  boundaries.map(boundary => time_zone.to_local(boundary).date)
}

test "the dates are widened to whole weeks" {
  expect in_utc("2027-01-04", "2027-01-10", :monday).weeks.map(time.date)
    == [date("2027-01-04"), date("2027-01-11")]
  from_sunday = in_utc("2027-01-04", "2027-01-10", :sunday)
  expect from_sunday.weeks.map(time.date)
    == [date("2027-01-03"), date("2027-01-10"), date("2027-01-17")]
  expect from_sunday.days[0] == from_sunday.weeks[0]
    and lengths(from_sunday.days) == List.filled(14, 24h)
}

test "days and weeks start when the clocks say, and no week is missing or spare" {
  time_zone = zone_named(each("America/Chicago", "Australia/Lord_Howe"))
  starts_at = time_of_day(each("00:00", "06:30", "23:00"))
  weekday = each(Weekday.all)

  // The clocks of both zones change between these dates, which fall on each day of the week.
  first = Date { year: 2027, month: 3, day: each(1..=7) }
  last = Date { year: 2027, month: 4, day: each(10..=16) }
  calendar = hours.calendar_in_zone(time_zone, first, last, weekday, starts_at)

  days = dates_shown(calendar.days, time_zone, starts_at)
  weeks = dates_shown(calendar.weeks, time_zone, starts_at)
  expect days == weeks[0].through(weeks[weeks.size - 1])
  expect weeks
    == days.filter(day => zone.format("%A", day.start_of_day()).lower_ascii() == weekday.name)
  expect weeks[0] <= first < weeks[1] and weeks[weeks.size - 2] <= last < weeks[weeks.size - 1]
}

test "dates that make no calendar are refused" {
  expect in_utc("2027-01-05", "2027-01-04", :monday) fails DatesError.backward
  expect in_utc("0000-01-01", "0000-01-01", :monday) fails DatesError.out_of_range
  expect in_utc("9999-12-31", "9999-12-31", :monday) fails DatesError.out_of_range
}

test "a refusal says what's wrong with the dates" {
  expect "{DatesError.backward}" == "the calendar's last date is before its first"
  expect "{DatesError.out_of_range}" == "the calendar's weeks don't fit in the years 0 to 9999"
}
