// Holidays, weekends, nights and shifts as contracts have them. Times are Chicago's, in 2027.

import hours { Calendar, Interval, InvalidRule, OutsideCalendar, Policy, Rule, Threshold }
import ./helpers/chicago {
  holiday_week, moment, overnight, span, stretches, totals, week_of, week_with_nights, weeks_of,
}
import ./helpers/readme { readme_says }
import ./helpers/rules { holiday, night, over_8_a_shift, rest, rule }

test "three 12-hour nights earn 12 hours of overtime, with or without days and weeks" {
  work = [4, 6, 8].map(day => overnight(day, "19:00", "07:00"))
  calendar = each(week_of("01-04"), Calendar.new())
  expect totals(work, calendar, [over_8_a_shift()]) == [24h, 12h]
  expect stretches(work, calendar, [over_8_a_shift()]) == [
    "Mon 19:00-03:00 regular",
    "Tue 03:00-07:00 over 8",
    "Wed 19:00-03:00 regular",
    "Thu 03:00-07:00 over 8",
    "Fri 19:00-03:00 regular",
    "Sat 03:00-07:00 over 8",
  ]
}

test "exactly the longest break doesn't end a shift, and adds nothing to it" {
  (first, calendar) = (overnight(4, "20:00", "01:00"), week_of("01-04"))
  one_shift = [first, span("01-05 02:00", "01-05 07:00")]
  expect totals(one_shift, calendar, [over_8_a_shift()]) == [8h, 2h]
  expect stretches(one_shift, calendar, [over_8_a_shift()]).last() == "Tue 05:00-07:00 over 8"

  two_shifts = [first, span("01-05 02:01", "01-05 07:00")]
  expect totals(two_shifts, calendar, [over_8_a_shift()]) == [9h + 59m, 0h]
}

test "a shift's count runs on across the end of a week" {
  calendar = weeks_of("01-10", "11-07")
  expect stretches([span("01-10 20:00", "01-11 06:00")], calendar, [over_8_a_shift()])
    == ["Sun 20:00-04:00 regular", "Mon 04:00-06:00 over 8"]
}

test "weekly overtime can ignore overtime by the shift" {
  rules = [
    rule("over 12", :in_shift(12h, 1h)),
    over_8_a_shift(),
    rule("over 40", :weekly(40h), :unclaimed),
  ]

  nights = List.filled_by(5, day => overnight(4 + day, "18:00", "08:00"))
  work = nights + [span("01-09 18:00", "01-09 23:00")]
  mornings = ["Tue", "Wed", "Thu", "Fri", "Sat"].flat_map(day => [
    "{day} 02:00-06:00 over 8",
    "{day} 06:00-08:00 over 12",
  ])
  expect totals(work, week_of("01-04"), rules) == [40h, 10h, 20h, 5h]
  expect stretches(work, week_of("01-04"), rules).filter(line => not line.ends_with("regular"))
    == mornings + ["Sat 18:00-23:00 over 40"]
}

test "a holiday brings a shift's overtime closer only if it's counted" {
  (work, calendar) = ([overnight(18, "20:00", "10:00")], holiday_week("holidays", ["01-18"]))
  expect stretches(work, calendar, [holiday(), over_8_a_shift(:all_except(["holiday"]))])
    == ["Mon 20:00-00:00 holiday", "Tue 00:00-08:00 regular", "Tue 08:00-10:00 over 8"]
  expect stretches(work, calendar, [holiday(), over_8_a_shift()])
    == ["Mon 20:00-00:00 holiday", "Tue 00:00-04:00 regular", "Tue 04:00-10:00 over 8"]
}

test "a shift rule that's confined to nights counts the afternoon, and needs days" {
  rules = [Rule { ..over_8_a_shift(), confined: :inside("nights") }]
  (interval, calendar) = (overnight(4, "12:00", "08:00"), week_with_nights("01-04"))
  expect totals([interval], calendar, rules) == [12h, 8h]
  expect stretches([interval], calendar, rules)
    == ["Mon 12:00-22:00 regular", "Mon 22:00-06:00 over 8", "Tue 06:00-08:00 regular"]

  var no_days = Calendar.new(weeks: calendar.weeks)
  no_days.add_set("nights", calendar.sets["nights"])
  expect totals([interval], no_days, rules) fails OutsideCalendar { interval, period: :day }
}

test "a split day is one shift only if the longest break spans it" {
  work = [span("01-04 06:00", "01-04 12:00"), span("01-04 14:00", "01-04 20:00")]
  (daily, calendar) = (rule("daily", :daily(8h)), week_of("01-04"))
  expect totals(work, calendar, [over_8_a_shift(), daily]) == [8h, 0h, 4h]
  expect stretches(work, calendar, [over_8_a_shift(), daily]).last() == "Mon 16:00-20:00 daily"

  spanning = rule("over 8", :in_shift(8h, 10h))
  expect totals(work, calendar, [spanning, daily]) == [8h, 4h, 0h]
  expect stretches(work, calendar, [spanning, daily]).last() == "Mon 16:00-20:00 over 8"
}

test "an amount of zero is all of the shift, and a negative amount or break is refused" {
  work = [span("01-04 06:00", "01-04 12:00")]
  expect stretches(work, week_of("01-04"), [rule("all", :in_shift(0h, 1h))])
    == ["Mon 06:00-12:00 all"]

  threshold: Threshold = each(:in_shift(-1m, 1h), :in_shift(8h, -1m))
  expect Policy.new([over_8_a_shift(), rule("negative", threshold)]) fails InvalidRule {
    name: "negative",
    problem: :negative_duration,
  }
}

test "a lower night premium takes away weekly overtime that counts only unclaimed time" {
  work = List.filled_by(6, day => overnight(4 + day, "22:00", "06:00"))
  (calendar, daily) = (week_with_nights("01-04"), rule("over 8 a day", :daily(8h)))
  naming = rule("over 40 a week", :weekly(40h), :all_except(["over 8 a day"]))
  expect totals(work, calendar, [daily, naming, night()]) == [0h, 0h, 8h, 40h]
  expect stretches(work, calendar, [daily, naming, night()]).last()
    == "Sat 22:00-06:00 over 40 a week"

  unclaimed = Rule { ..naming, counts: :unclaimed }
  expect totals(work, calendar, [daily, unclaimed, night()]) == [0h, 0h, 0h, 48h]
}

// Evenings from 4 to 15 January, except the 10th. The one before that day off ends `late`.
fn evenings(late: Duration) -> List<Interval> {
  [4, 5, 6, 7, 8, 9, 11, 12, 13, 14, 15].map(day => {
    evening = overnight(day, "16:00", "00:00")
    if day == 9 { Interval { ..evening, end: evening.end + late } } else { evening }
  })
}

test "a minute past midnight uses up a day off, unless days start later, and users are warned" {
  rules = [rule("seventh", :consecutive_day(7, 0h, :across_weeks))]
  expect totals(evenings(late: 0m), weeks_of("01-04", "01-11"), rules) == [88h, 0h]
  expect totals(evenings(late: 1m), weeks_of("01-04", "01-11"), rules) == [48h, 40h + 1m]
  expect stretches(evenings(late: 1m), weeks_of("01-04", "01-11"), rules)[6..]
    == ["Sun 00:00-00:01 seventh"]
      + ["Mon", "Tue", "Wed", "Thu", "Fri"].map(day => "{day} 16:00-00:00 seventh")
  expect totals(evenings(late: 1m), weeks_of("01-04", "01-11", "04:00"), rules) == [88h + 1m, 0h]

  expect readme_says("Any counted time in a day makes it part of a run")
  expect readme_says("start your days at a time that nobody works across")
}

test "late work joins runs of every kind just when it goes past the start of a day" {
  run = each(hours.Run.all)
  threshold: Threshold = each(:consecutive_day(3, 0h, run), :run_of_days(16h, run))
  (late, day_start) = (each(0h, 1us, 1m, 4h, 4h + 1us, 7h), each(0, 4))
  monday = Interval { start: moment("01-04 16:00"), end: moment("01-05 00:00") + late }
  work = [monday, span("01-06 08:00", "01-06 22:00")]
  premium = totals(work, weeks_of("01-04", "01-11", "0{day_start}:00"), [rule("run", threshold)])[1]
  expect (premium > 0h) == (late > day_start * 1h)
}

test "starting the days later moves the daily rules' days too" {
  (work, rules) = ([overnight(4, "16:00", "02:00")], [rule("daily", :daily(8h))])
  expect totals(work, weeks_of("01-04", "01-11"), rules) == [10h, 0h]
  expect totals(work, weeks_of("01-04", "01-11", "04:00"), rules) == [8h, 2h]
  expect readme_says("moves the daily rules' days too")
}

test "ignoring overtime misses the short rest after a long day, and users are warned" {
  work = [span("01-04 08:00", "01-04 23:00"), span("01-05 05:00", "01-05 13:00")]
  daily = rule("daily", :daily(8h))
  long_day: List<Text> = ["Mon 08:00-16:00 regular", "Mon 16:00-23:00 daily"]
  expect stretches(work, weeks_of("01-04", "01-11"), [rest(:until_rested), daily])
    == long_day + ["Tue 05:00-09:00 rest", "Tue 09:00-13:00 regular"]

  ignoring = rest(:until_rested, each(:unclaimed, :all_except(["daily"])))
  expect stretches(work, weeks_of("01-04", "01-11"), [ignoring, daily])
    == long_day + ["Tue 05:00-13:00 regular"]
  expect readme_says("A short-rest rule that ignores overtime misses the rest after a long day")
}
