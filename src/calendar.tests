import ./times { hour, hours }

// The second day is short, and a week starts in the middle of it.
fn uneven_calendar() -> Calendar {
  Calendar.new(days: [hour(0), hour(24), hour(47)], weeks: [hour(-132), hour(36), hour(204)])
}

test "a boundary belongs to the period that it starts" {
  calendar = uneven_calendar()
  expect calendar.position(hour(24) - 1us).day == calendar.position(hour(0)).day
  expect calendar.position(hour(24)).day == calendar.position(hour(0)).day + 1
  expect calendar.position(hour(36)).week == calendar.position(hour(35)).week + 1
}

test "the next boundary may be a day's or a week's" {
  calendar = uneven_calendar()
  expect calendar.next_boundary(hour(0), hour(10)) == hour(10)
  expect calendar.next_boundary(hour(0), hour(100)) == hour(24)
  expect calendar.next_boundary(hour(24), hour(100)) == hour(36)
  expect Calendar.new().next_boundary(hour(0), hour(100)) == hour(100)
}

test "boundaries may be out of order or repeated" {
  expect Calendar.new(days: [hour(24), hour(0), hour(24)]).days == [hour(0), hour(24)]
}

test "a calendar covers only the time between its boundaries" {
  calendar = uneven_calendar()
  expect calendar.covers(:day, hours(0, 47))
  expect not calendar.covers(:day, each(hours(-1, 5), hours(40, 48)))
  expect calendar.covers(:week, hours(-1, 48))
  expect not Calendar.new(days: [hour(0)]).covers(each(Period.all), hours(0, 1))
}
