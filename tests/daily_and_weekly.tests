// `:daily` and `:weekly` rules, and through them how rules rank and ignore each other.

import hours { Calendar, Policy, Rule, Stretch }
import ./helpers/chicago { overnight, stretches, totals, week_with_nights, weeks_of }
import ./helpers/plain_days { at, claimed, shift, shifts, three_weeks }
import ./helpers/readme { readme_says }
import ./helpers/rules { night, rule }

test "an interval is cut at the exact crossing point" {
  daily = Rule { ..rule("daily", :daily(8h)), class: "premium" }
  policy = Policy.new([daily], base_class: "standard")
  activity = [shift(0, 8h, 12h + 1us), shift(0, 13h, 19h)]
  crossing = at(0, 17h - 1us)
  expect hours.classify(activity, three_weeks(), policy).stretches == [
    Stretch { start: at(0, 8h), end: at(0, 12h + 1us), class: "standard", rule: none },
    Stretch { start: at(0, 13h), end: crossing, class: "standard", rule: none },
    Stretch { start: crossing, end: at(0, 19h), class: "premium", rule: "daily" },
  ]
}

test "stopping exactly at a threshold earns nothing" {
  expect claimed(shifts(0, 4, 9h, 17h), [rule("daily", :daily(8h)), rule("weekly", :weekly(40h))])
    == []
}

test "a daily count starts again in the middle of a night shift" {
  expect claimed([shift(0, 14h, 33h)], [rule("daily", :daily(8h))])
    == ["0 22:00-24:00 daily", "1 8:00-9:00 daily"]
}

test "starting the days later moves the daily rules' days too" {
  (work, rules) = ([overnight(4, "16:00", "02:00")], [rule("daily", :daily(8h))])
  expect totals(work, weeks_of("01-04", "01-11"), rules) == [10h, 0h]
  expect totals(work, weeks_of("01-04", "01-11", "04:00"), rules) == [8h, 2h]
  expect readme_says("moves the daily rules' days too")
}

test "a boundary that doesn't change the rule leaves no cut" {
  expect claimed([shift(6, 20h, 28h)], [rule("always", :daily(0s))]) == ["6 20:00-28:00 always"]
}

test "a week may start in the middle of a day" {
  calendar = Calendar.new(weeks: [at(-3, 12h), at(4, 12h), at(11, 12h)])
  expect claimed(shifts(0, 4, 7h, 16h), [rule("weekly", :weekly(40h))], calendar)
    == ["4 11:00-12:00 weekly"]
}

test "time goes to the highest-ranked rule that has reached its threshold" {
  (double, daily) = (rule("double", :daily(12h)), rule("daily", :daily(8h)))
  expect claimed([shift(0, 6h, 20h)], [double, daily])
    == ["0 14:00-18:00 daily", "0 18:00-20:00 double"]
  expect claimed([shift(0, 6h, 20h)], [daily, double]) == ["0 14:00-20:00 daily"]
}

test "over 12 never fires if it ignores over 8" {
  double = rule("double", :daily(12h), each(:unclaimed, :all_except(["daily"])))
  expect claimed([shift(0, 0h, 24h)], [double, rule("daily", :daily(8h))]) == ["0 8:00-24:00 daily"]
}

test "daily overtime brings weekly overtime closer only if it's counted" {
  activity = [shift(0, 6h, 20h)] + shifts(1, 5, 8h, 15h)
  daily = [rule("double", :daily(12h)), rule("daily", :daily(8h))]
  long_day: List<Text> = ["0 14:00-18:00 daily", "0 18:00-20:00 double"]
  expect claimed(activity, daily + [rule("weekly", :weekly(40h), :all)])
    == long_day + ["4 13:00-15:00 weekly", "5 8:00-15:00 weekly"]
  expect claimed(activity, daily + [rule("weekly", :weekly(40h), :all_except(["daily"]))])
    == long_day + ["5 10:00-15:00 weekly"]
  expect claimed(activity, daily + [rule("weekly", :weekly(40h), :unclaimed)])
    == long_day + ["5 12:00-15:00 weekly"]
}

test "a rule can ignore one that's ranked below it" {
  rules = [rule("weekly", :weekly(12h), :unclaimed), rule("daily", :daily(8h))]
  expect claimed(shifts(0, 1, 8h, 18h), rules) == ["0 16:00-18:00 daily", "1 12:00-18:00 weekly"]
}

test "a lower night premium takes away weekly overtime that counts only unclaimed time" {
  work = List.filled_by(6, day => overnight(4 + day, "22:00", "06:00"))
  (calendar, daily) = (week_with_nights("01-04"), rule("over 8 a day", :daily(8h)))
  naming = rule("over 40 a week", :weekly(40h), :all_except(["over 8 a day"]))
  expect totals(work, calendar, [daily, naming, night()]) == [0h, 0h, 8h, 40h]
  expect stretches(work, calendar, [daily, naming, night()]).last()
    == "Sat 22:00-06:00 over 40 a week"

  unclaimed = Rule { ..naming, counts: :unclaimed }
  expect totals(work, calendar, [daily, unclaimed, night()]) == [0h, 0h, 0h, 48h]
}

test "an ignored hour can still change which rule claims a later one, and so whether that counts" {
  rules = [
    rule("run", :run_of_days(17h, :across_weeks)),
    rule("daily", :daily(8h)),
    rule("weekly", :weekly(20h), :all_except(["daily"])),
  ]

  later = [shift(1, 8h, 17h), shift(3, 8h, 16h)]
  expect claimed([shift(0, 8h, 16h)] + later, rules)
    == ["1 16:00-17:00 daily", "3 12:00-16:00 weekly"]
  expect claimed([shift(0, 8h, 17h)] + later, rules)
    == ["0 16:00-17:00 daily", "1 16:00-17:00 run", "3 11:00-16:00 weekly"]
}

test "a rule that's a microsecond short doesn't slow down the time that it ignores" {
  rules = [rule("weekly", :weekly(8h + 1us), :unclaimed), rule("daily", :daily(8h))]
  expect claimed([shift(0, 0h, 24h)], rules) == ["0 8:00-24:00 daily"]
}
