// Holidays, weekends, nights and shifts as contracts have them. Times are Chicago's, in 2027.

import hours {
  Calendar, Counting, Interval, InvalidRule, InvalidSet, MissingSet, OutsideCalendar, Policy, Rule,
  Threshold, Weekday,
}
import ./helpers/chicago {
  holiday_week, moment, overnight, span, stretches, totals, week_of, week_with, week_with_nights,
  weeks_of,
}
import ./helpers/readme { readme_says }
import ./helpers/rules { holiday, night, over_8_a_shift, rest, rule }

fn six_days() -> List<Interval> {
  List.filled_by(6, day => span("01-{18 + day} 08:00", "01-{18 + day} 17:00"))
}

fn holiday_rules(counts: Counting = :all_except(["holiday"])) -> List<Rule> {
  [holiday(), rule("over 40", :weekly(40h), counts)]
}

test "a holiday brings weekly overtime closer only if it's counted" {
  calendar = holiday_week("holidays", List.filled(each(1, 2), "01-18"))
  expect totals(six_days(), calendar, holiday_rules()) == [40h, 9h, 5h]
  expect stretches(six_days(), calendar, holiday_rules())
      .filter(line => not line.ends_with("regular"))
    == ["Mon 08:00-17:00 holiday", "Sat 12:00-17:00 over 40"]
  expect totals(six_days(), calendar, holiday_rules(:all)) == [31h, 9h, 14h]
  expect stretches(six_days(), calendar, holiday_rules(:all)).last_items(2)
    == ["Fri 12:00-17:00 over 40", "Sat 08:00-17:00 over 40"]
}

test "a weekend has a count for each day, unless it's one window" {
  rules = [rule("later", :in_window("weekend", 2h)), rule("first", :in_window("weekend", 0h))]
  work = [span("01-09 21:00", "01-10 03:00")]
  two_days = week_with("01-09", "weekend", [:saturday, :sunday], "00:00", "00:00")
  expect stretches(work, two_days, rules) == [
    "Sat 21:00-23:00 first",
    "Sat 23:00-00:00 later",
    "Sun 00:00-02:00 first",
    "Sun 02:00-03:00 later",
  ]

  var whole = week_of("01-09")
  whole.add_set("weekend", [span("01-09 00:00", "01-11 00:00")])
  expect stretches(work, whole, rules) == ["Sat 21:00-23:00 first", "Sat 23:00-03:00 later"]
}

test "night overtime counts the afternoon" {
  night_overtime = Rule { ..rule("night overtime", :daily(8h)), confined: :inside("nights") }
  rules = [night_overtime, rule("over 8", :daily(8h)), night()]
  expect stretches([span("01-04 12:00", "01-05 01:00")], week_with_nights("01-04"), rules) == [
    "Mon 12:00-20:00 regular",
    "Mon 20:00-22:00 over 8",
    "Mon 22:00-00:00 night overtime",
    "Tue 00:00-01:00 night",
  ]
}

test "overtime starts later on long days" {
  calendar = week_with("01-07", "long days", Weekday.all[..4], "00:00", "00:00")
  over_8 = Rule { ..rule("over 8", :daily(8h)), confined: :outside("long days") }
  rules = [rule("over 10", :daily(10h)), over_8]
  work = [span("01-07 07:00", "01-07 18:00"), span("01-08 07:00", "01-08 18:00")]
  expect totals(work, calendar, rules) == [18h, 2h, 2h]
  expect stretches(work, calendar, rules) == [
    "Thu 07:00-17:00 regular",
    "Thu 17:00-18:00 over 10",
    "Fri 07:00-15:00 regular",
    "Fri 15:00-17:00 over 8",
    "Fri 17:00-18:00 over 10",
  ]
}

test "a window's rule can ignore another" {
  (work, calendar) = ([span("01-18 04:00", "01-18 16:00")], holiday_week("holidays", ["01-18"]))
  counting = rule("long holiday", :in_window("holidays", 8h))
  ignoring = Rule { ..counting, counts: :all_except(["night"]) }
  expect stretches(work, calendar, [ignoring, night(), holiday()])
    == ["Mon 04:00-06:00 night", "Mon 06:00-14:00 holiday", "Mon 14:00-16:00 long holiday"]
  expect stretches(work, calendar, [counting, night(), holiday()])
    == ["Mon 04:00-06:00 night", "Mon 06:00-12:00 holiday", "Mon 12:00-16:00 long holiday"]
}

test "a window that began before the calendar still applies" {
  calendar = week_with("01-04", "nights", [:sunday], "22:00", "06:00")
  work = [span("01-04 04:00", "01-04 08:00"), span("01-10 04:00", "01-10 08:00")]
  expect stretches(work, calendar, [night()])
    == ["Mon 04:00-06:00 night", "Mon 06:00-08:00 regular", "Sun 04:00-08:00 regular"]
}

test "overlapping windows, a misnamed set and work beyond the days are refused" {
  var calendar = week_with_nights("01-04")
  (morning, noon) = (span("01-04 08:00", "01-04 12:00"), span("01-04 11:00", "01-04 13:00"))
  expect calendar.add_set("peak", [morning, noon]) fails InvalidSet {
    name: "peak",
    problem: :overlap(morning, noon),
  }

  misnamed = holiday_week("holdays", ["01-18"])
  expect totals(six_days(), misnamed, holiday_rules()) fails MissingSet {
    rule: "holiday",
    set: "holidays",
  }

  // The last night's window has this time, but the days don't.
  interval = span("01-11 01:00", "01-11 05:00")
  expect totals([interval], calendar, [night()]) fails OutsideCalendar { interval, period: :day }
}

test "an empty set of holidays leaves a total of zero" {
  expect totals(six_days(), holiday_week("holidays", []), holiday_rules()) == [40h, 0h, 14h]
}

test "three 12-hour nights earn 12 hours of overtime, with or without days and weeks" {
  work = [4, 6, 8].map(day => overnight(day, "19:00", "07:00"))
  calendar = each(week_of("01-04"), Calendar.new())
  expect totals(work, calendar, [over_8_a_shift()]) == [24h, 12h]
  expect stretches(work, calendar, [over_8_a_shift()]) == [
    "Mon 19:00-03:00 regular",
    "Tue 03:00-07:00 over 8",
    "Wed 19:00-03:00 regular",
    "Thu 03:00-07:00 over 8",
    "Fri 19:00-03:00 regular",
    "Sat 03:00-07:00 over 8",
  ]
}

test "exactly the longest break doesn't end a shift, and adds nothing to it" {
  (first, calendar) = (overnight(4, "20:00", "01:00"), week_of("01-04"))
  one_shift = [first, span("01-05 02:00", "01-05 07:00")]
  expect totals(one_shift, calendar, [over_8_a_shift()]) == [8h, 2h]
  expect stretches(one_shift, calendar, [over_8_a_shift()]).last() == "Tue 05:00-07:00 over 8"

  two_shifts = [first, span("01-05 02:01", "01-05 07:00")]
  expect totals(two_shifts, calendar, [over_8_a_shift()]) == [9h + 59m, 0h]
}

test "a shift's count runs on across the end of a week" {
  calendar = weeks_of("01-10", "11-07")
  expect stretches([span("01-10 20:00", "01-11 06:00")], calendar, [over_8_a_shift()])
    == ["Sun 20:00-04:00 regular", "Mon 04:00-06:00 over 8"]
}

test "weekly overtime can ignore overtime by the shift" {
  rules = [
    rule("over 12", :in_shift(12h, 1h)),
    over_8_a_shift(),
    rule("over 40", :weekly(40h), :unclaimed),
  ]

  nights = List.filled_by(5, day => overnight(4 + day, "18:00", "08:00"))
  work = nights + [span("01-09 18:00", "01-09 23:00")]
  mornings = ["Tue", "Wed", "Thu", "Fri", "Sat"].flat_map(day => [
    "{day} 02:00-06:00 over 8",
    "{day} 06:00-08:00 over 12",
  ])
  expect totals(work, week_of("01-04"), rules) == [40h, 10h, 20h, 5h]
  expect stretches(work, week_of("01-04"), rules).filter(line => not line.ends_with("regular"))
    == mornings + ["Sat 18:00-23:00 over 40"]
}

test "a holiday brings a shift's overtime closer only if it's counted" {
  (work, calendar) = ([overnight(18, "20:00", "10:00")], holiday_week("holidays", ["01-18"]))
  expect stretches(work, calendar, [holiday(), over_8_a_shift(:all_except(["holiday"]))])
    == ["Mon 20:00-00:00 holiday", "Tue 00:00-08:00 regular", "Tue 08:00-10:00 over 8"]
  expect stretches(work, calendar, [holiday(), over_8_a_shift()])
    == ["Mon 20:00-00:00 holiday", "Tue 00:00-04:00 regular", "Tue 04:00-10:00 over 8"]
}

test "a shift rule that's confined to nights counts the afternoon, and needs days" {
  rules = [Rule { ..over_8_a_shift(), confined: :inside("nights") }]
  (interval, calendar) = (overnight(4, "12:00", "08:00"), week_with_nights("01-04"))
  expect totals([interval], calendar, rules) == [12h, 8h]
  expect stretches([interval], calendar, rules)
    == ["Mon 12:00-22:00 regular", "Mon 22:00-06:00 over 8", "Tue 06:00-08:00 regular"]

  var no_days = Calendar.new(weeks: calendar.weeks)
  no_days.add_set("nights", calendar.sets["nights"])
  expect totals([interval], no_days, rules) fails OutsideCalendar { interval, period: :day }
}

test "a split day is one shift only if the longest break spans it" {
  work = [span("01-04 06:00", "01-04 12:00"), span("01-04 14:00", "01-04 20:00")]
  (daily, calendar) = (rule("daily", :daily(8h)), week_of("01-04"))
  expect totals(work, calendar, [over_8_a_shift(), daily]) == [8h, 0h, 4h]
  expect stretches(work, calendar, [over_8_a_shift(), daily]).last() == "Mon 16:00-20:00 daily"

  spanning = rule("over 8", :in_shift(8h, 10h))
  expect totals(work, calendar, [spanning, daily]) == [8h, 4h, 0h]
  expect stretches(work, calendar, [spanning, daily]).last() == "Mon 16:00-20:00 over 8"
}

test "an amount of zero is all of the shift, and a negative amount or break is refused" {
  work = [span("01-04 06:00", "01-04 12:00")]
  expect stretches(work, week_of("01-04"), [rule("all", :in_shift(0h, 1h))])
    == ["Mon 06:00-12:00 all"]

  threshold: Threshold = each(:in_shift(-1m, 1h), :in_shift(8h, -1m))
  expect Policy.new([over_8_a_shift(), rule("negative", threshold)]) fails InvalidRule {
    name: "negative",
    problem: :negative_duration,
  }
}

test "a lower night premium takes away weekly overtime that counts only unclaimed time" {
  work = List.filled_by(6, day => overnight(4 + day, "22:00", "06:00"))
  (calendar, daily) = (week_with_nights("01-04"), rule("over 8 a day", :daily(8h)))
  naming = rule("over 40 a week", :weekly(40h), :all_except(["over 8 a day"]))
  expect totals(work, calendar, [daily, naming, night()]) == [0h, 0h, 8h, 40h]
  expect stretches(work, calendar, [daily, naming, night()]).last()
    == "Sat 22:00-06:00 over 40 a week"

  unclaimed = Rule { ..naming, counts: :unclaimed }
  expect totals(work, calendar, [daily, unclaimed, night()]) == [0h, 0h, 0h, 48h]
}

// Evenings from 4 to 15 January, except the 10th. The one before that day off ends `late`.
fn evenings(late: Duration) -> List<Interval> {
  [4, 5, 6, 7, 8, 9, 11, 12, 13, 14, 15].map(day => {
    evening = overnight(day, "16:00", "00:00")
    if day == 9 { Interval { ..evening, end: evening.end + late } } else { evening }
  })
}

test "a minute past midnight uses up a day off, unless days start later, and users are warned" {
  rules = [rule("seventh", :consecutive_day(7, 0h, :across_weeks))]
  expect totals(evenings(late: 0m), weeks_of("01-04", "01-11"), rules) == [88h, 0h]
  expect totals(evenings(late: 1m), weeks_of("01-04", "01-11"), rules) == [48h, 40h + 1m]
  expect stretches(evenings(late: 1m), weeks_of("01-04", "01-11"), rules)[6..]
    == ["Sun 00:00-00:01 seventh"]
      + ["Mon", "Tue", "Wed", "Thu", "Fri"].map(day => "{day} 16:00-00:00 seventh")
  expect totals(evenings(late: 1m), weeks_of("01-04", "01-11", "04:00"), rules) == [88h + 1m, 0h]

  expect readme_says("Any counted time in a day makes it part of a run")
  expect readme_says("start your days at a time that nobody works across")
}

test "late work joins runs of every kind just when it goes past the start of a day" {
  run = each(hours.Run.all)
  threshold: Threshold = each(:consecutive_day(3, 0h, run), :run_of_days(16h, run))
  (late, day_start) = (each(0h, 1us, 1m, 4h, 4h + 1us, 7h), each(0, 4))
  monday = Interval { start: moment("01-04 16:00"), end: moment("01-05 00:00") + late }
  work = [monday, span("01-06 08:00", "01-06 22:00")]
  premium = totals(work, weeks_of("01-04", "01-11", "0{day_start}:00"), [rule("run", threshold)])[1]
  expect (premium > 0h) == (late > day_start * 1h)
}

test "starting the days later moves the daily rules' days too" {
  (work, rules) = ([overnight(4, "16:00", "02:00")], [rule("daily", :daily(8h))])
  expect totals(work, weeks_of("01-04", "01-11"), rules) == [10h, 0h]
  expect totals(work, weeks_of("01-04", "01-11", "04:00"), rules) == [8h, 2h]
  expect readme_says("moves the daily rules' days too")
}

test "ignoring overtime misses the short rest after a long day, and users are warned" {
  work = [span("01-04 08:00", "01-04 23:00"), span("01-05 05:00", "01-05 13:00")]
  daily = rule("daily", :daily(8h))
  long_day: List<Text> = ["Mon 08:00-16:00 regular", "Mon 16:00-23:00 daily"]
  expect stretches(work, weeks_of("01-04", "01-11"), [rest(:until_rested), daily])
    == long_day + ["Tue 05:00-09:00 rest", "Tue 09:00-13:00 regular"]

  ignoring = rest(:until_rested, each(:unclaimed, :all_except(["daily"])))
  expect stretches(work, weeks_of("01-04", "01-11"), [ignoring, daily])
    == long_day + ["Tue 05:00-13:00 regular"]
  expect readme_says("A short-rest rule that ignores overtime misses the rest after a long day")
}
