// What a clock change does to days, to windows and to the rules that count across it.

import hours { Calendar, Interval, InvalidSet, Weekday }
import random
import time { Date }
import tzdata
import zone { LocalTime, Offset, Zone }
import ./helpers/chicago {
  chicago, span, stretches, totals, week_of, week_with, week_with_nights, weeks_of,
}
import ./helpers/rules { night, over_8_a_shift, rest, rule }
import ./helpers/shown { around, lengths, on_dates }
import ./helpers/zones { date, time_of_day, zone_named }

fn week_from_friday(zone_name: Str, day: Str, starts_at: Str = "00:00") -> Calendar {
  time_zone = zone_named(zone_name)
  hours.calendar_in_zone(time_zone, date(day), date(day), :friday, time_of_day(starts_at))
}

// Saturdays from 22:00 to 02:30 and Sundays up to 06:00, made separately and put in one set.
fn week_with_late_and_early(day: Str, sundays_from: Str) -> Calendar {
  var calendar = week_of(day)
  late = hours.windows_on_weekdays(
    chicago(),
    calendar,
    [:saturday],
    time_of_day("22:00"),
    time_of_day("02:30"),
  )
  early = hours.windows_on_weekdays(
    chicago(),
    calendar,
    [:sunday],
    time_of_day(sundays_from),
    time_of_day("06:00"),
  )
  calendar.add_set("nights", late + early)
  calendar
}

// A time on the clock face is written as the moment when UTC's clocks would show it.
fn local(face: Moment) -> LocalTime { Zone.new_utc().to_local(face) }

fn offset_at(time_zone: Zone, moment: Moment) -> Duration {
  time_zone.offset_at(moment).seconds * 1s
}

// Expects each face to mean its moment, as a boundary and at both ends of a window, and the windows
// between them to form a set though each is made by a call of its own. The faces are in order, and
// at most a day apart.
fn expect_edges(time_zone: Zone, faces: [Moment], moments: [Moment]) {
  var made = List<Interval>()
  for at in 1..faces.size {
    (start, end) = (local(faces[at - 1]), local(faces[at]))
    expected = Interval { start: moments[at - 1], end: moments[at] }
    weekday = Weekday.all[start.date.weekday() - 1]
    calendar = hours.calendar_in_zone(time_zone, start.date, start.date, weekday, start.time)
    expect calendar.days[0] == expected.start and calendar.weeks[0] == expected.start

    just_then = Calendar.new(days: [expected.start - 1us, expected.end + 1us])
    windows = hours.windows_on_weekdays(time_zone, just_then, [weekday], start.time, end.time)
    expect windows == if expected.start < expected.end { [expected] } else { List<Interval>() }
    made.append(windows)
  }

  var calendar = Calendar.new()
  expect calendar.add_set("made separately", made) succeeds
}

test "a day is shorter or longer when the clocks change" {
  spring = week_from_friday("America/Los_Angeles", "2027-03-14")
  expect lengths(spring.days) == [24h, 24h, 23h, 24h, 24h, 24h, 24h]
  expect lengths(spring.weeks) == [167h]
  expect lengths(week_from_friday("America/Los_Angeles", "2026-11-01").days[..4]) == [24h, 24h, 25h]
}

test "a day may start at a time that the clocks skip or repeat" {
  name = each("America/Los_Angeles", "America/Chicago")
  expect lengths(week_from_friday(name, "2027-03-14", "02:30").days[..4])
    == [24h, 23h + 30m, 23h + 30m]
  expect lengths(week_from_friday(name, each("2026-11-01", "2027-11-07"), "01:30").days[..4])
    == [24h, 24h, 25h]
}

test "the date that Samoa skipped isn't a day off" {
  expect lengths(week_from_friday("Pacific/Apia", "2011-12-30").days) == List.filled(6, 24h)
}

test "a day that starts partway through the date that Samoa skipped starts at the jump" {
  expect lengths(week_from_friday("Pacific/Apia", "2011-12-29", "07:00").days).last() == 17h
  expect lengths(week_from_friday("Pacific/Apia", "2011-12-30", "07:00").days[..3]) == [7h, 24h]
}

test "a date's window runs to the same time on the next, however long that takes" {
  expect on_dates(chicago(), ["2027-11-07", "2027-03-14", "2027-03-13", "2027-11-07"], "00:00")
    == ["13 00:00+1440", "14 00:00+1380", "07 00:00+1500"]
  expect on_dates(chicago(), ["2027-03-13"], "06:00") == ["13 06:00+1380"]
  expect on_dates(chicago(), [], "00:00") == []
}

test "dates and whole weekdays have the calendar's own boundaries, skipped or repeated" {
  (name, day) = each(
    ("America/Chicago", "2027-03-14"),
    ("America/Chicago", "2027-11-07"),
    ("America/Havana", "2027-03-14"),
    ("Pacific/Apia", "2011-12-30"),
  )
  (time_zone, start) = (zone_named(name), time_of_day(each("00:00", "01:30", "02:30", "23:00")))
  calendar = hours.calendar_in_zone(time_zone, date(day), date(day), :wednesday, start)
  days = List.filled_by(calendar.days.size - 1, at => Interval {
    start: calendar.days[at],
    end: calendar.days[at + 1],
  })

  dates = time_zone.to_local(days[0].start).date
    .through(time_zone.to_local(days[days.size - 1].start).date)
  expect hours.windows_on_dates(time_zone, dates.reversed(), start) == days
  expect hours.windows_on_weekdays(time_zone, calendar, Weekday.all, start, start) == days
}

test "a window that a clock change leaves no time is dropped" {
  expect around("2027-03-14", [:sunday], "02:15", each("02:45", "03:00")) == []
  expect around("2027-03-14", [:sunday], "02:30", "03:00") == []
  expect around("2027-03-14", [:sunday], "02:30", "03:01") == ["14 03:00+1"]
}

test "a window's edge is at the jump if it's skipped, and its first showing if it's repeated" {
  expect around("2027-03-14", [:sunday], "02:30", "06:00") == ["14 03:00+180"]
  expect around("2027-03-13", Weekday.all, "03:00", "02:30") == ["12 03:00+1410", "13 03:00+1380"]
  expect around("2027-03-13", [:saturday], "03:00", "02:30") == ["13 03:00+1380"]
  expect on_dates(chicago(), ["2027-03-13", "2027-03-14"], "02:30")
    == ["13 02:30+1410", "14 03:00+1410"]
  expect around("2027-11-06", [:saturday], "22:00", "01:30") == ["06 22:00+210"]
}

test "a window ends by the next one's start, even if the clocks go back to a time they jumped over" {
  // At 02:00 they go forward an hour, and ten minutes later they go back.
  (usual, ahead) = (Offset { seconds: 0, name: "usual" }, Offset { seconds: 3600, name: "ahead" })
  jump = date("2027-03-14").at(time_of_day("02:00"))
  time_zone = Zone.from_changes(usual, [(jump, ahead), (jump + 10m, usual)])

  // The next window is beyond the calendar.
  calendar = Calendar.new(days: [jump - 1h, jump])
  expect hours.windows_on_weekdays(
    time_zone,
    calendar,
    Weekday.all,
    time_of_day("03:00"),
    time_of_day("02:30"),
  ) == [Interval { start: jump - 23h, end: jump }]
}

test "a clock change never causes a refusal" {
  expect week_with("03-14", "early", [:sunday], "02:30", "03:00").sets["early"] == []
  expect week_with("03-14", "open", Weekday.all, "03:00", "02:30").sets["open"].last_items(2)
    == [span("03-13 03:00", "03-14 03:00"), span("03-14 03:00", "03-15 02:30")]
}

test "windows on either side of a skipped time can share a set, unless they really overlap" {
  calendar = week_with_late_and_early("03-08", sundays_from: "03:00")
  expect calendar.sets["nights"]
    == [span("03-13 22:00", "03-14 03:00"), span("03-14 03:00", "03-14 06:00")]
  expect calendar.sets["nights"][0].length() == 4h

  work = [span("03-13 20:00", "03-14 08:00")]
  expect totals(work, calendar, [night()]) == [4h, 7h]
  expect stretches(work, calendar, [night()])
    == ["Sat 20:00-22:00 regular", "Sat 22:00-06:00 night", "Sun 06:00-08:00 regular"]

  expect week_with_late_and_early("03-08", sundays_from: "01:00") fails InvalidSet {
    name: "nights",
    problem: :overlap(_, _),
  }
}

test "in every zone, a skipped time means the jump, and a repeated one its first showing" {
  time_zone = zone_named(each(tzdata.names()))
  var change = Date { year: 1800, month: 1, day: 1 }.start_of_day()
  while time_zone.next_change(change) is some(next) and time.date(next).year < 2040 {
    change = next
    (before, after) = (offset_at(time_zone, change - 1us), offset_at(time_zone, change))
    if before == after { continue }

    // The clocks skip or repeat the times from `low` up to `high`.
    (low, high) = (change + min(before, after), change + max(before, after))
    faces = [low - 1ms, low, low + (high - low) / 2, high - 1ms, high, high + 1ms]
    moments = faces.map(face => if face < change + before {
      face - before
    } else {
      max(change, face - after)
    })

    expect_edges(time_zone, faces, moments)
  }
}

test "a skipped time means its own jump, however long that is and whatever changes are near it" {
  var rng = random.new(each(0..200))
  start = Date { year: 2027, month: 3, day: 14 }.start_of_day()

  // Some changes only rename the offset.
  first = Offset { seconds: -160 * 3600, name: "first" }
  var changes = List<(Moment, Offset)>(), seconds = first.seconds
  for hour in 1..=4 {
    seconds += [0, 1, 2, 24, 80][rng.below(5)] * 3600
    changes.push((start + hour * 1h, Offset { seconds, name: "change {hour}" }))
  }

  time_zone = Zone.from_changes(first, changes)
  half_hours = List.filled_by(11, count => start + count * 30m)
  var faces = List<Moment>(), moments = List<Moment>(), face = start + offset_at(time_zone, start)
  while half_hours.first_where(now => face <= now + offset_at(time_zone, now)) is some(moment) {
    faces.push(face)
    moments.push(moment)
    face += (1 + rng.below(4)) * 30m
  }

  expect_edges(time_zone, faces, moments)
}

test "a night is shorter or longer when the clocks change" {
  (spring, fall) = (span("03-13 20:00", "03-14 08:00"), span("11-06 20:00", "11-07 08:00"))
  expect totals([spring], week_with_nights("03-13"), [night()]) == [4h, 7h]
  expect totals([fall], week_with_nights("11-06"), [night()]) == [4h, 9h]
}

test "a shift's count runs on across a clock change" {
  calendar = weeks_of("01-10", "11-07")
  expect stretches([span("11-06 22:00", "11-07 06:00")], calendar, [over_8_a_shift()])
    == ["Sat 22:00-05:00 regular", "Sun 05:00-06:00 over 8"]
  expect totals([span("03-13 22:00", "03-14 07:00")], calendar, [over_8_a_shift()]) == [8h, 0h]
}

test "a day or a week that a clock change lengthens can pass 24 or 168 hours" {
  rules = [rule("over", each(:daily(24h), :weekly(168h)))]
  fall = [span("11-01 00:00", "11-08 00:00")]
  expect totals(fall, week_of("11-01"), rules) == [168h, 1h]
  expect stretches(fall, week_of("11-01"), rules)
    == ["Mon 00:00-23:00 regular", "Sun 23:00-00:00 over"]
  expect totals([span("03-08 00:00", "03-15 00:00")], week_of("03-08"), rules) == [167h, 0h]
}

test "a rest is the time that really passed, whatever the clocks show" {
  rules = [rest(:until_rested)]
  spring = [span("03-13 14:00", "03-13 22:00"), span("03-14 08:00", "03-14 16:00")]
  expect stretches(spring, week_of("03-13"), rules)
    == ["Sat 14:00-22:00 regular", "Sun 08:00-09:00 rest", "Sun 09:00-16:00 regular"]

  fall = [span("11-06 15:00", "11-06 23:00"), span("11-07 08:00", "11-07 16:00")]
  expect totals(fall, week_of("11-06"), rules) == [16h, 0h]
}
