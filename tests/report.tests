// A report's totals, and the part of it that `during` keeps.

import hours { Calendar, Interval, Policy, Rule, Stretch }
import ./helpers/chicago { span, week_of }
import ./helpers/plain_days { at, shift, shifts, three_weeks }
import ./helpers/rules { rule }

fn overtime_policy() -> Policy {
  Policy.new([
    Rule { name: "over 12", class: "double", threshold: :daily(12h), counts: :all },
    Rule { name: "over 8", class: "overtime", threshold: :daily(8h), counts: :all },
    Rule { name: "over 40", class: "overtime", threshold: :weekly(40h), counts: :unclaimed },
  ])
}

test "rules with the same class share a total, and an unused class has zero" {
  report = hours.classify(shifts(0, 5, 8h, 17h), three_weeks(), overtime_policy())
  expect report.totals.keys() == ["regular", "double", "overtime"]
  expect report.totals.values() == [40h, 0s, 14h]
}

test "a rule with the base class has stretches of its own, but shares that total" {
  var calendar = week_of("01-04")
  calendar.add_set("training", [span("01-04 15:00", "01-04 17:00")])
  training = Rule { ..rule("training", :in_window("training", 0h)), class: "regular" }
  policy = Policy.new([training, rule("daily", :daily(8h))])
  report = hours.classify([span("01-04 08:00", "01-04 19:00")], calendar, policy)
  expect report.stretches.map(stretch => Interval { start: stretch.start, end: stretch.end }) == [
    span("01-04 08:00", "01-04 15:00"),
    span("01-04 15:00", "01-04 17:00"),
    span("01-04 17:00", "01-04 19:00"),
  ]

  expect report.stretches.map(stretch => stretch.rule) == [none, "training", "daily"]
  expect report.totals.keys() == ["regular", "daily"] and report.totals.values() == [9h, 2h]
}

test "no activity gives no stretches" {
  report = hours.classify([], three_weeks(), overtime_policy())
  expect report.stretches == [] and report.totals.values() == [0s, 0s, 0s]
}

test "the totals are exact from the first moment there is to the last" {
  start = Moment.checked_from_micros(-(1 << 59)) else panic("that's the first moment")
  end = Moment.checked_from_micros(1 << 59) else panic("that's the last moment")
  calendar = Calendar.new(days: [start, end], weeks: [start, end])
  report = hours.classify([Interval { start, end }], calendar, overtime_policy())
  expect report.totals.values().map(total => total.micros())
    == [8h.micros(), (1 << 60) - 12h.micros(), 4h.micros()]
}

test "a pay period that starts late in the week keeps that week's overtime" {
  report = hours.classify(shifts(0, 7, 8h, 16h), three_weeks(), overtime_policy())
  paid = report.during(Interval { start: at(6, 12h), end: at(7, 9h) })
  expect paid.totals.values() == [1h, 0s, 4h]
  expect paid.stretches == [
    Stretch { start: at(6, 12h), end: at(6, 16h), class: "overtime", rule: "over 40" },
    Stretch { start: at(7, 8h), end: at(7, 9h), class: "regular", rule: none },
  ]
}

test "wherever a report is divided, the two parts add up to it" {
  report = hours.classify(shifts(0, 1, 6h, 20h), three_weeks(), overtime_policy())
  middle = each(0..=48) * 1h
  (first, second) = (report.during(shift(0, 0h, middle)), report.during(shift(0, middle, 48h)))
  for class, total in report.totals { expect first.totals[class] + second.totals[class] == total }
  expect (first.stretches + second.stretches).all(stretch => stretch.length() > 0s)
}
