import hours { Calendar, Confinement, MissingSet, OutsideCalendar, Rule }
import ./helpers/plain_days { claimed, shift, shifts, three_weeks_with }
import ./helpers/rules { rest, rule }

fn with_nights() -> Calendar { three_weeks_with("nights", shifts(-1, 20, 22h, 30h)) }

test "a confined rule still counts the time where it's passed over" {
  rules = [
    Rule { ..rule("late", :daily(8h)), confined: :inside("nights") },
    rule("daily", :daily(8h)),
  ]
  expect claimed([shift(0, 12h, 24h)], rules, with_nights())
    == ["0 20:00-22:00 daily", "0 22:00-24:00 late"]
}

test "a rule that's kept outside a set carries on after each window" {
  by_day = Rule { ..rest(:whole_shift), confined: :outside("nights") }
  expect claimed([shift(0, 8h, 16h), shift(0, 20h, 32h)], [by_day], with_nights())
    == ["0 20:00-22:00 rest", "1 6:00-8:00 rest"]
}

test "a rule may count in one set and be confined by another" {
  var calendar = with_nights()
  calendar.add_set("holidays", [shift(1, 0h, 24h)])
  holiday = Rule { ..rule("holiday", :in_window("holidays", 2h)), confined: :inside("nights") }
  expect claimed([shift(0, 20h, 50h)], [holiday], calendar)
    == ["1 2:00-6:00 holiday", "1 22:00-24:00 holiday"]
}

test "a confined rule needs its set, and days that cover the activity" {
  confined: Confinement = each(:inside("nights"), :outside("nights"))
  rules = [Rule { ..rest(:whole_shift), confined }]
  expect claimed([], rules) fails MissingSet { rule: "rest", set: "nights" }
  expect claimed([shift(20, 20h, 24h)], rules, with_nights()) == []

  interval = shift(20, 20h, 24h + 1us)
  expect claimed([interval], rules, with_nights()) fails OutsideCalendar { interval, period: :day }
}

test "of several missing sets, the highest rule's is named, and its threshold's first" {
  both = Rule { ..rule("both", :in_window("holidays", 0h)), confined: :inside("weekends") }
  daily = Rule { ..rule("daily", :daily(8h)), confined: :outside("long days") }
  expect claimed([], [both, daily]) fails MissingSet { rule: "both", set: "holidays" }
  expect claimed([], [daily, both]) fails MissingSet { rule: "daily", set: "long days" }
}
