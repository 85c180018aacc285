// `:consecutive_day` and `:run_of_days` rules.

import hours { Calendar, Interval, Threshold }
import ./helpers/chicago { moment, overnight, span, stretches, totals, weeks_of }
import ./helpers/plain_days { at, claimed, claimed_exactly, shift, shifts }
import ./helpers/readme { readme_says }
import ./helpers/rules { rule }

// Evenings from 4 to 15 January, except the 10th. The one before that day off ends `late`.
fn evenings(late: Duration) -> List<Interval> {
  [4, 5, 6, 7, 8, 9, 11, 12, 13, 14, 15].map(day => {
    evening = overnight(day, "16:00", "00:00")
    if day == 9 { Interval { ..evening, end: evening.end + late } } else { evening }
  })
}

test "the seventh day has one rate for eight hours, and then another" {
  rules = [
    rule("long seventh", :consecutive_day(7, 8h, :within_week)),
    rule("seventh", :consecutive_day(7, 0s, :within_week)),
  ]

  expect claimed(shifts(0, 6, 8h, 18h), rules)
    == ["6 8:00-16:00 seventh", "6 16:00-18:00 long seventh"]
}

test "a run outlasts the week only if the rule says so" {
  activity = shifts(4, 8, 9h, 10h)
  expect claimed(activity, [rule("third", :consecutive_day(3, 0s, :within_week))])
    == ["6 9:00-10:00 third"]
  expect claimed(activity, [rule("fourth", :consecutive_day(4, 0s, :across_weeks))])
    == ["7 9:00-10:00 fourth", "8 9:00-10:00 fourth"]
}

test "a day off ends a run, but a minute past midnight keeps it going" {
  rules = [rule("third", :consecutive_day(3, 0s, :across_weeks))]
  expect claimed([shift(0, 16h, 24h), shift(2, 9h, 10h)], rules) == []
  expect claimed([shift(0, 16h, 24h + 1m), shift(2, 9h, 10h)], rules) == ["2 9:00-10:00 third"]
}

test "a minute past midnight uses up a day off, unless days start later, and users are warned" {
  rules = [rule("seventh", :consecutive_day(7, 0h, :across_weeks))]
  expect totals(evenings(late: 0m), weeks_of("01-04", "01-11"), rules) == [88h, 0h]
  expect totals(evenings(late: 1m), weeks_of("01-04", "01-11"), rules) == [48h, 40h + 1m]
  expect stretches(evenings(late: 1m), weeks_of("01-04", "01-11"), rules)[6..]
    == ["Sun 00:00-00:01 seventh"]
      + ["Mon", "Tue", "Wed", "Thu", "Fri"].map(day => "{day} 16:00-00:00 seventh")
  expect totals(evenings(late: 1m), weeks_of("01-04", "01-11", "04:00"), rules) == [88h + 1m, 0h]

  expect readme_says("Any counted time in a day makes it part of a run")
  expect readme_says("start your days at a time that nobody works across")
}

test "late work joins runs of every kind just when it goes past the start of a day" {
  run = each(hours.Run.all)
  threshold: Threshold = each(:consecutive_day(3, 0h, run), :run_of_days(16h, run))
  (late, day_start) = (each(0h, 1us, 1m, 4h, 4h + 1us, 7h), each(0, 4))
  monday = Interval { start: moment("01-04 16:00"), end: moment("01-05 00:00") + late }
  work = [monday, span("01-06 08:00", "01-06 22:00")]
  premium = totals(work, weeks_of("01-04", "01-11", "0{day_start}:00"), [rule("run", threshold)])[1]
  expect (premium > 0h) == (late > day_start * 1h)
}

test "time adds up over a run of days, until a day off" {
  rules = [rule("run", :run_of_days(20h, :across_weeks))]
  expect claimed(shifts(5, 8, 8h, 16h) + shifts(10, 11, 8h, 16h), rules)
    == ["7 12:00-16:00 run", "8 8:00-16:00 run"]
}

test "the time in a run starts again with the week only if the rule says so" {
  work = List.filled_by(6, index => {
    day = "01-{(8 + index).zero_pad(2)}"
    span("{day} 08:00", "{day} 16:00")
  })

  (calendar, within) = (weeks_of("01-08", "01-13"), rule("run", :run_of_days(20h, :within_week)))
  expect totals(work, calendar, [within]) == [40h, 8h]
  expect stretches(work, calendar, [within]).filter(line => not line.ends_with("regular"))
    == ["Sun 12:00-16:00 run", "Wed 12:00-16:00 run"]
  expect totals(work, calendar, [rule("run", :run_of_days(20h, :across_weeks))]) == [20h, 28h]
}

test "a run's thresholds are crossed to the microsecond" {
  activity = [shift(0, 8h, 16h + 3us), shift(1, 8h + 5us, 16h)]
  expect claimed_exactly(activity, :run_of_days(10h + 7us, :across_weeks))
    == [shift(1, 10h + 9us, 16h)]
  expect claimed_exactly(activity, :consecutive_day(2, 1h + 7us, :across_weeks))
    == [shift(1, 9h + 12us, 16h)]
}

test "one microsecond at either end of a day keeps a run going" {
  threshold: hours.Threshold =
    each(:consecutive_day(3, 0s, :across_weeks), :run_of_days(1h + 1us, :across_weeks))
  (first, last) = (shift(0, 9h, 10h), shift(2, 9h, 10h))
  middle = each(shift(1, 0s, 1us), shift(1, 24h - 1us, 24h))
  expect claimed_exactly([first, middle, last], threshold) == [last]
  expect claimed_exactly([first, last], threshold) == []
}

test "a day of nothing but ignored time ends a run" {
  weekly = rule("weekly", :weekly(2h))
  fourth: hours.Threshold = :consecutive_day(4, 0s, :across_weeks)
  activity = shifts(4, 8, 9h, 10h)
  expect claimed(activity, [weekly, rule("fourth", fourth, :all)])
    == ["6 9:00-10:00 weekly", "7 9:00-10:00 fourth", "8 9:00-10:00 fourth"]
  expect claimed(activity, [weekly, rule("fourth", fourth, :unclaimed)]) == ["6 9:00-10:00 weekly"]
}

test "the seventh day is missed if it ignores weekly overtime that took all of day 6" {
  (activity, weekly) = (shifts(0, 6, 8h, 16h), rule("weekly", :weekly(40h)))
  seventh: hours.Threshold = :consecutive_day(7, 0s, :within_week)
  expect claimed(activity, [rule("seventh", seventh, :all_except(["weekly"])), weekly])
    == ["5 8:00-16:00 weekly", "6 8:00-16:00 weekly"]
  expect claimed(activity, [rule("seventh", seventh, :all), weekly])
    == ["5 8:00-16:00 weekly", "6 8:00-16:00 seventh"]
}

test "if a week starts at noon, that afternoon is day 1 of its run" {
  calendar = Calendar.new(days: [at(0), at(1), at(2), at(3)], weeks: [at(0), at(1, 12h), at(3)])
  rules = [rule("second", :consecutive_day(2, 0s, :within_week))]
  expect claimed(shifts(0, 2, 11h, 13h), rules, calendar)
    == ["1 11:00-12:00 second", "2 11:00-13:00 second"]
  expect claimed(shifts(0, 2, 11h, 12h), rules, calendar) == ["1 11:00-12:00 second"]
}
