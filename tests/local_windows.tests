// The windows that `windows_on_dates` and `windows_on_weekdays` make. For clock changes, see
// clock_changes.tests.

import hours { Calendar, Interval, Weekday }
import zone { Offset, Zone }
import ./helpers/chicago { chicago }
import ./helpers/shown { around, on_dates }
import ./helpers/zones { date, time_of_day }

test "a window that overlaps the calendar is given whole, and one that only touches it isn't" {
  expect around("2027-01-04", Weekday.all, "22:00", "06:00") == ["03 22:00+480", "04 22:00+480"]
  expect around("2027-01-04", Weekday.all, "22:00", "00:00") == ["04 22:00+120"]
  expect around("2027-01-04", Weekday.all, "00:00", "06:00") == ["04 00:00+360"]
}

test "a window's weekday is that of its start" {
  expect around("2027-01-04", [:sunday, :sunday], "22:00", "06:00") == ["03 22:00+480"]
  expect around("1969-07-20", [:sunday], "22:00", "06:00") == ["20 22:00+480"]
  expect around("2027-01-04", [], "22:00", "06:00") == []
}

test "a calendar with no days has no weekly windows" {
  calendar = Calendar.new(days: List.filled(each(0, 1), Moment.epoch()))
  noon = time_of_day("12:00")
  expect hours.windows_on_weekdays(chicago(), calendar, Weekday.all, noon, noon) == []
}

test "a window may reach outside the years that a Date can hold" {
  (first, last) = (date("0000-01-01"), date("9999-12-31"))
  expect on_dates(chicago(), ["9999-12-31"], "06:00") == ["31 06:00+1440"]

  midnight = each(first, last).start_of_day()
  calendar = Calendar.new(days: [midnight, midnight + 24h])
  nights = [midnight, midnight + 24h].map(at => Interval { start: at - 2h, end: at + 6h })
  expect hours.windows_on_weekdays(
    Zone.new_utc(),
    calendar,
    Weekday.all,
    time_of_day("22:00"),
    time_of_day("06:00"),
  ) == nights
}

test "a moment is in a window just when the clocks say so, whatever the zone's offset" {
  seconds = each(-611_999, -12 * 3600, 0, 14 * 3600, 611_999)
  time_zone = Zone.from_changes(Offset { seconds, name: "fixed" }, [])
  (weekday, start, length) = (each(Weekday.all), each(0, 9, 23), each(1, 8, 24))
  calendar = hours.calendar_in_zone(time_zone, date("2027-01-04"), date("2027-01-04"), :monday)
  opens = time_of_day("00:00").plus(start * 1h)
  windows =
    hours.windows_on_weekdays(time_zone, calendar, [weekday], opens, opens.plus(length * 1h))
  for hour in 0..7 * 24 {
    now = calendar.days[0] + hour * 1h
    hours_since_start = (hour - Int(weekday) * 24 - start).floor_mod(7 * 24)
    expect windows.any(window => window.start <= now < window.end) == (hours_since_start < length)
  }
}
