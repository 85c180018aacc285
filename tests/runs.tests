import hours { Calendar, OutsideCalendar }
import ./helpers/plain_days { at, claimed, claimed_exactly, shift, shifts }
import ./helpers/rules { rule }

test "the seventh day has one rate for eight hours, and then another" {
  rules = [
    rule("long seventh", :consecutive_day(7, 8h, :within_week)),
    rule("seventh", :consecutive_day(7, 0s, :within_week)),
  ]

  expect claimed(shifts(0, 6, 8h, 18h), rules)
    == ["6 8:00-16:00 seventh", "6 16:00-18:00 long seventh"]
}

test "a run outlasts the week only if the rule says so" {
  activity = shifts(4, 8, 9h, 10h)
  expect claimed(activity, [rule("third", :consecutive_day(3, 0s, :within_week))])
    == ["6 9:00-10:00 third"]
  expect claimed(activity, [rule("fourth", :consecutive_day(4, 0s, :across_weeks))])
    == ["7 9:00-10:00 fourth", "8 9:00-10:00 fourth"]
}

test "a day off ends a run, but a minute past midnight keeps it going" {
  rules = [rule("third", :consecutive_day(3, 0s, :across_weeks))]
  expect claimed([shift(0, 16h, 24h), shift(2, 9h, 10h)], rules) == []
  expect claimed([shift(0, 16h, 24h + 1m), shift(2, 9h, 10h)], rules) == ["2 9:00-10:00 third"]
}

test "time adds up over a run of days, until a day off" {
  rules = [rule("run", :run_of_days(20h, :across_weeks))]
  expect claimed(shifts(5, 8, 8h, 16h) + shifts(10, 11, 8h, 16h), rules)
    == ["7 12:00-16:00 run", "8 8:00-16:00 run"]
}

test "a run's thresholds are crossed to the microsecond" {
  activity = [shift(0, 8h, 16h + 3us), shift(1, 8h + 5us, 16h)]
  expect claimed_exactly(activity, :run_of_days(10h + 7us, :across_weeks))
    == [shift(1, 10h + 9us, 16h)]
  expect claimed_exactly(activity, :consecutive_day(2, 1h + 7us, :across_weeks))
    == [shift(1, 9h + 12us, 16h)]
}

test "one microsecond at either end of a day keeps a run going" {
  threshold: hours.Threshold =
    each(:consecutive_day(3, 0s, :across_weeks), :run_of_days(1h + 1us, :across_weeks))
  (first, last) = (shift(0, 9h, 10h), shift(2, 9h, 10h))
  middle = each(shift(1, 0s, 1us), shift(1, 24h - 1us, 24h))
  expect claimed_exactly([first, middle, last], threshold) == [last]
  expect claimed_exactly([first, last], threshold) == []
}

test "a day of nothing but ignored time ends a run" {
  weekly = rule("weekly", :weekly(2h))
  fourth: hours.Threshold = :consecutive_day(4, 0s, :across_weeks)
  activity = shifts(4, 8, 9h, 10h)
  expect claimed(activity, [weekly, rule("fourth", fourth, :all)])
    == ["6 9:00-10:00 weekly", "7 9:00-10:00 fourth", "8 9:00-10:00 fourth"]
  expect claimed(activity, [weekly, rule("fourth", fourth, :unclaimed)]) == ["6 9:00-10:00 weekly"]
}

test "the seventh day is missed if it ignores weekly overtime that took all of day 6" {
  (activity, weekly) = (shifts(0, 6, 8h, 16h), rule("weekly", :weekly(40h)))
  seventh: hours.Threshold = :consecutive_day(7, 0s, :within_week)
  expect claimed(activity, [rule("seventh", seventh, :all_except(["weekly"])), weekly])
    == ["5 8:00-16:00 weekly", "6 8:00-16:00 weekly"]
  expect claimed(activity, [rule("seventh", seventh, :all), weekly])
    == ["5 8:00-16:00 weekly", "6 8:00-16:00 seventh"]
}

test "if a week starts at noon, that afternoon is day 1 of its run" {
  calendar = Calendar.new(days: [at(0), at(1), at(2), at(3)], weeks: [at(0), at(1, 12h), at(3)])
  rules = [rule("second", :consecutive_day(2, 0s, :within_week))]
  expect claimed(shifts(0, 2, 11h, 13h), rules, calendar)
    == ["1 11:00-12:00 second", "2 11:00-13:00 second"]
  expect claimed(shifts(0, 2, 11h, 12h), rules, calendar) == ["1 11:00-12:00 second"]
}

test "only a run that ends with the week needs the calendar to have weeks" {
  (activity, calendar) = ([shift(0, 9h, 10h)], Calendar.new(days: [at(0), at(1)]))
  expect claimed(activity, [rule("run", :run_of_days(9h, :across_weeks))], calendar) == []
  expect claimed(
    activity,
    [rule("run", :run_of_days(9h, :within_week))],
    calendar,
  ) fails OutsideCalendar { period: :week, .. }
}
