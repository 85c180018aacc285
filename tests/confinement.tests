// Rules that are confined to the inside or the outside of a set.

import hours { Calendar, Confinement, MissingSet, OutsideCalendar, Rule, Weekday }
import ./helpers/chicago { span, stretches, totals, week_of, week_with, week_with_nights }
import ./helpers/plain_days { claimed, shift, shifts, three_weeks_with }
import ./helpers/rules { night, rest, rule }

fn with_nights() -> Calendar { three_weeks_with("nights", shifts(-1, 20, 22h, 30h)) }

test "a confined rule still counts the time where it's passed over" {
  rules = [
    Rule { ..rule("late", :daily(8h)), confined: :inside("nights") },
    rule("daily", :daily(8h)),
  ]
  expect claimed([shift(0, 12h, 24h)], rules, with_nights())
    == ["0 20:00-22:00 daily", "0 22:00-24:00 late"]
}

test "a rule that's kept outside a set carries on after each window" {
  by_day = Rule { ..rest(:whole_shift), confined: :outside("nights") }
  expect claimed([shift(0, 8h, 16h), shift(0, 20h, 32h)], [by_day], with_nights())
    == ["0 20:00-22:00 rest", "1 6:00-8:00 rest"]
}

test "a rule may count in one set and be confined by another" {
  var calendar = with_nights()
  calendar.add_set("holidays", [shift(1, 0h, 24h)])
  holiday = Rule { ..rule("holiday", :in_window("holidays", 2h)), confined: :inside("nights") }
  expect claimed([shift(0, 20h, 50h)], [holiday], calendar)
    == ["1 2:00-6:00 holiday", "1 22:00-24:00 holiday"]
}

test "night overtime counts the afternoon" {
  night_overtime = Rule { ..rule("night overtime", :daily(8h)), confined: :inside("nights") }
  rules = [night_overtime, rule("over 8", :daily(8h)), night()]
  expect stretches([span("01-04 12:00", "01-05 01:00")], week_with_nights("01-04"), rules) == [
    "Mon 12:00-20:00 regular",
    "Mon 20:00-22:00 over 8",
    "Mon 22:00-00:00 night overtime",
    "Tue 00:00-01:00 night",
  ]
}

test "overtime starts later on long days" {
  calendar = week_with("01-07", "long days", Weekday.all[..4], "00:00", "00:00")
  over_8 = Rule { ..rule("over 8", :daily(8h)), confined: :outside("long days") }
  rules = [rule("over 10", :daily(10h)), over_8]
  work = [span("01-07 07:00", "01-07 18:00"), span("01-08 07:00", "01-08 18:00")]
  expect totals(work, calendar, rules) == [18h, 2h, 2h]
  expect stretches(work, calendar, rules) == [
    "Thu 07:00-17:00 regular",
    "Thu 17:00-18:00 over 10",
    "Fri 07:00-15:00 regular",
    "Fri 15:00-17:00 over 8",
    "Fri 17:00-18:00 over 10",
  ]
}

test "all time is outside a set with no windows" {
  var calendar = week_of("01-04")
  calendar.add_set("empty", [])
  (work, daily) = ([span("01-04 08:00", "01-04 18:00")], rule("daily", :daily(8h)))
  expect totals(work, calendar, [Rule { ..daily, confined: :outside("empty") }]) == [8h, 2h]
  expect totals(work, calendar, [Rule { ..daily, confined: :inside("empty") }]) == [10h, 0h]
}

test "a confined rule needs its set, and days that cover the activity" {
  confined: Confinement = each(:inside("nights"), :outside("nights"))
  rules = [Rule { ..rest(:whole_shift), confined }]
  expect claimed([], rules) fails MissingSet { rule: "rest", set: "nights" }
  expect claimed([shift(20, 20h, 24h)], rules, with_nights()) == []

  interval = shift(20, 20h, 24h + 1us)
  expect claimed([interval], rules, with_nights()) fails OutsideCalendar { interval, period: :day }
}

test "of several missing sets, the highest rule's is named, and its threshold's first" {
  both = Rule { ..rule("both", :in_window("holidays", 0h)), confined: :inside("weekends") }
  daily = Rule { ..rule("daily", :daily(8h)), confined: :outside("long days") }
  expect claimed([], [both, daily]) fails MissingSet { rule: "both", set: "holidays" }
  expect claimed([], [daily, both]) fails MissingSet { rule: "daily", set: "long days" }
}
