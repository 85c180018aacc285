// Boundaries and windows whose edges are in or beside a clock change.

import hours { Calendar, Interval, Weekday }
import random
import time { Date }
import tzdata
import zone { LocalTime, Offset, Zone }
import ./helpers/zones { zone_named }

// A time on the clock face is written as the moment when UTC's clocks would show it.
fn local(face: Moment) -> LocalTime { Zone.new_utc().to_local(face) }

fn offset_at(time_zone: Zone, moment: Moment) -> Duration {
  time_zone.offset_at(moment).seconds * 1s
}

// Expects each face to mean its moment, as a boundary and at both ends of a window, and the windows
// between them to form a set though each is made by a call of its own. The faces are in order, and
// at most a day apart.
fn expect_edges(time_zone: Zone, faces: [Moment], moments: [Moment]) {
  var made = List<Interval>()
  for at in 1..faces.size {
    (start, end) = (local(faces[at - 1]), local(faces[at]))
    expected = Interval { start: moments[at - 1], end: moments[at] }
    weekday = Weekday.all[start.date.weekday() - 1]
    calendar = hours.calendar_in_zone(time_zone, start.date, start.date, weekday, start.time)
    expect calendar.days[0] == expected.start and calendar.weeks[0] == expected.start

    just_then = Calendar.new(days: [expected.start - 1us, expected.end + 1us])
    windows = hours.windows_on_weekdays(time_zone, just_then, [weekday], start.time, end.time)
    expect windows == if expected.start < expected.end { [expected] } else { List<Interval>() }
    made.append(windows)
  }

  var calendar = Calendar.new()
  expect calendar.add_set("made separately", made) succeeds
}

test "in every zone, a skipped time means the jump, and a repeated one its first showing" {
  time_zone = zone_named(each(tzdata.names()))
  var change = Date { year: 1800, month: 1, day: 1 }.start_of_day()
  while time_zone.next_change(change) is some(next) and time.date(next).year < 2040 {
    change = next
    (before, after) = (offset_at(time_zone, change - 1us), offset_at(time_zone, change))
    if before == after { continue }

    // The clocks skip or repeat the times from `low` up to `high`.
    (low, high) = (change + min(before, after), change + max(before, after))
    faces = [low - 1ms, low, low + (high - low) / 2, high - 1ms, high, high + 1ms]
    moments = faces.map(face => if face < change + before {
      face - before
    } else {
      max(change, face - after)
    })

    expect_edges(time_zone, faces, moments)
  }
}

test "a skipped time means its own jump, however long that is and whatever changes are near it" {
  var rng = random.new(each(0..200))
  start = Date { year: 2027, month: 3, day: 14 }.start_of_day()

  // Some changes only rename the offset.
  first = Offset { seconds: -160 * 3600, name: "first" }
  var changes = List<(Moment, Offset)>(), seconds = first.seconds
  for hour in 1..=4 {
    seconds += [0, 1, 2, 24, 80][rng.below(5)] * 3600
    changes.push((start + hour * 1h, Offset { seconds, name: "change {hour}" }))
  }

  time_zone = Zone.from_changes(first, changes)
  half_hours = List.filled_by(11, count => start + count * 30m)
  var faces = List<Moment>(), moments = List<Moment>(), face = start + offset_at(time_zone, start)
  while half_hours.first_where(now => face <= now + offset_at(time_zone, now)) is some(moment) {
    faces.push(face)
    moments.push(moment)
    face += (1 + rng.below(4)) * 30m
  }

  expect_edges(time_zone, faces, moments)
}
