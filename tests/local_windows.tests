import hours { Calendar, Interval, Weekday }
import zone { Offset, Zone }
import ./helpers/chicago { chicago }
import ./helpers/zones { date, time_of_day, zone_named }

// Each window as "day-of-month start+minutes".
fn shown(time_zone: Zone, windows: [Interval]) -> List<Text> {
  windows.map(window => "{time_zone.format("%d %H:%M", window.start)}+{window.length() / 1m}")
}

fn on_dates(time_zone: Zone, dates: [Str], starts_at: Str) -> List<Text> {
  shown(time_zone, hours.windows_on_dates(time_zone, dates.map(date), time_of_day(starts_at)))
}

// The windows for a calendar of just one day in Chicago.
fn around(day: Str, weekdays: [Weekday], start: Str, end: Str) -> List<Text> {
  whole = hours.windows_on_dates(chicago(), [date(day)])[0]
  calendar = Calendar.new(days: [whole.start, whole.end])
  windows =
    hours.windows_on_weekdays(chicago(), calendar, weekdays, time_of_day(start), time_of_day(end))
  shown(chicago(), windows)
}

test "a date's window runs to the same time on the next, however long that takes" {
  expect on_dates(chicago(), ["2027-11-07", "2027-03-14", "2027-03-13", "2027-11-07"], "00:00")
    == ["13 00:00+1440", "14 00:00+1380", "07 00:00+1500"]
  expect on_dates(chicago(), ["2027-03-13"], "06:00") == ["13 06:00+1380"]
  expect on_dates(chicago(), [], "00:00") == []
}

test "dates and whole weekdays have the calendar's own boundaries, skipped or repeated" {
  (name, day) = each(
    ("America/Chicago", "2027-03-14"),
    ("America/Chicago", "2027-11-07"),
    ("America/Havana", "2027-03-14"),
    ("Pacific/Apia", "2011-12-30"),
  )
  (time_zone, start) = (zone_named(name), time_of_day(each("00:00", "01:30", "02:30", "23:00")))
  calendar = hours.calendar_in_zone(time_zone, date(day), date(day), :wednesday, start)
  days = List.filled_by(calendar.days.size - 1, at => Interval {
    start: calendar.days[at],
    end: calendar.days[at + 1],
  })

  dates = time_zone.to_local(days[0].start).date
    .through(time_zone.to_local(days[days.size - 1].start).date)
  expect hours.windows_on_dates(time_zone, dates.reversed(), start) == days
  expect hours.windows_on_weekdays(time_zone, calendar, Weekday.all, start, start) == days
}

test "a window that overlaps the calendar is given whole, and one that only touches it isn't" {
  expect around("2027-01-04", Weekday.all, "22:00", "06:00") == ["03 22:00+480", "04 22:00+480"]
  expect around("2027-01-04", Weekday.all, "22:00", "00:00") == ["04 22:00+120"]
  expect around("2027-01-04", Weekday.all, "00:00", "06:00") == ["04 00:00+360"]
}

test "a window's weekday is that of its start" {
  expect around("2027-01-04", [:sunday, :sunday], "22:00", "06:00") == ["03 22:00+480"]
  expect around("1969-07-20", [:sunday], "22:00", "06:00") == ["20 22:00+480"]
  expect around("2027-01-04", [], "22:00", "06:00") == []
}

test "a calendar with no days has no weekly windows" {
  calendar = Calendar.new(days: List.filled(each(0, 1), Moment.epoch()))
  noon = time_of_day("12:00")
  expect hours.windows_on_weekdays(chicago(), calendar, Weekday.all, noon, noon) == []
}

test "a window that a clock change leaves no time is dropped" {
  expect around("2027-03-14", [:sunday], "02:15", each("02:45", "03:00")) == []
  expect around("2027-03-14", [:sunday], "02:30", "03:00") == []
  expect around("2027-03-14", [:sunday], "02:30", "03:01") == ["14 03:00+1"]
}

test "a window's edge is at the jump if it's skipped, and its first showing if it's repeated" {
  expect around("2027-03-14", [:sunday], "02:30", "06:00") == ["14 03:00+180"]
  expect around("2027-03-13", Weekday.all, "03:00", "02:30") == ["12 03:00+1410", "13 03:00+1380"]
  expect around("2027-03-13", [:saturday], "03:00", "02:30") == ["13 03:00+1380"]
  expect on_dates(chicago(), ["2027-03-13", "2027-03-14"], "02:30")
    == ["13 02:30+1410", "14 03:00+1410"]
  expect around("2027-11-06", [:saturday], "22:00", "01:30") == ["06 22:00+210"]
}

test "a window ends by the next one's start, even if the clocks go back to a time they jumped over" {
  // At 02:00 they go forward an hour, and ten minutes later they go back.
  (usual, ahead) = (Offset { seconds: 0, name: "usual" }, Offset { seconds: 3600, name: "ahead" })
  jump = date("2027-03-14").at(time_of_day("02:00"))
  time_zone = Zone.from_changes(usual, [(jump, ahead), (jump + 10m, usual)])

  // The next window is beyond the calendar.
  calendar = Calendar.new(days: [jump - 1h, jump])
  expect hours.windows_on_weekdays(
    time_zone,
    calendar,
    Weekday.all,
    time_of_day("03:00"),
    time_of_day("02:30"),
  ) == [Interval { start: jump - 23h, end: jump }]
}

test "a window may reach outside the years that a Date can hold" {
  (first, last) = (date("0000-01-01"), date("9999-12-31"))
  expect on_dates(chicago(), ["9999-12-31"], "06:00") == ["31 06:00+1440"]

  midnight = each(first, last).start_of_day()
  calendar = Calendar.new(days: [midnight, midnight + 24h])
  nights = [midnight, midnight + 24h].map(at => Interval { start: at - 2h, end: at + 6h })
  expect hours.windows_on_weekdays(
    Zone.new_utc(),
    calendar,
    Weekday.all,
    time_of_day("22:00"),
    time_of_day("06:00"),
  ) == nights
}

test "a moment is in a window just when the clocks say so, whatever the zone's offset" {
  seconds = each(-611_999, -12 * 3600, 0, 14 * 3600, 611_999)
  time_zone = Zone.from_changes(Offset { seconds, name: "fixed" }, [])
  (weekday, start, length) = (each(Weekday.all), each(0, 9, 23), each(1, 8, 24))
  calendar = hours.calendar_in_zone(time_zone, date("2027-01-04"), date("2027-01-04"), :monday)
  opens = time_of_day("00:00").plus(start * 1h)
  windows =
    hours.windows_on_weekdays(time_zone, calendar, [weekday], opens, opens.plus(length * 1h))
  for hour in 0..7 * 24 {
    now = calendar.days[0] + hour * 1h
    hours_since_start = (hour - Int(weekday) * 24 - start).floor_mod(7 * 24)
    expect windows.any(window => window.start <= now < window.end) == (hours_since_start < length)
  }
}
