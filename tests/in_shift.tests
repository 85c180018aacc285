// `:in_shift` rules.

import hours { Calendar, InvalidRule, OutsideCalendar, Policy, Rule, Threshold }
import ./helpers/chicago {
  holiday_week, overnight, span, stretches, totals, week_of, week_with_nights, weeks_of,
}
import ./helpers/plain_days { claimed, claimed_exactly, shift, shifts, three_weeks_with }
import ./helpers/rules { holiday, night, over_8_a_shift, rule }

fn peak() -> Rule { rule("peak", :in_window("peak", 0h)) }

fn peak_from_noon_to(end: Duration) -> Calendar { three_weeks_with("peak", [shift(0, 12h, end)]) }

test "three 12-hour nights earn 12 hours of overtime, with or without days and weeks" {
  work = [4, 6, 8].map(day => overnight(day, "19:00", "07:00"))
  calendar = each(week_of("01-04"), Calendar.new())
  expect totals(work, calendar, [over_8_a_shift()]) == [24h, 12h]
  expect stretches(work, calendar, [over_8_a_shift()]) == [
    "Mon 19:00-03:00 regular",
    "Tue 03:00-07:00 over 8",
    "Wed 19:00-03:00 regular",
    "Thu 03:00-07:00 over 8",
    "Fri 19:00-03:00 regular",
    "Sat 03:00-07:00 over 8",
  ]
}

test "the count runs on across the end of a day and a week, and starts afresh with each shift" {
  expect claimed(shifts(5, 7, 19h, 31h), [over_8_a_shift()])
    == ["6 3:00-7:00 over 8", "7 3:00-7:00 over 8", "8 3:00-7:00 over 8"]
}

test "a shift's count runs on across the end of a week" {
  calendar = weeks_of("01-10", "11-07")
  expect stretches([span("01-10 20:00", "01-11 06:00")], calendar, [over_8_a_shift()])
    == ["Sun 20:00-04:00 regular", "Mon 04:00-06:00 over 8"]
}

test "exactly the longest break doesn't end a shift, and adds nothing to it" {
  (first, calendar) = (overnight(4, "20:00", "01:00"), week_of("01-04"))
  one_shift = [first, span("01-05 02:00", "01-05 07:00")]
  expect totals(one_shift, calendar, [over_8_a_shift()]) == [8h, 2h]
  expect stretches(one_shift, calendar, [over_8_a_shift()]).last() == "Tue 05:00-07:00 over 8"

  two_shifts = [first, span("01-05 02:01", "01-05 07:00")]
  expect totals(two_shifts, calendar, [over_8_a_shift()]) == [9h + 59m, 0h]
}

test "a split day is one shift only if the longest break spans it" {
  work = [span("01-04 06:00", "01-04 12:00"), span("01-04 14:00", "01-04 20:00")]
  (daily, calendar) = (rule("daily", :daily(8h)), week_of("01-04"))
  expect totals(work, calendar, [over_8_a_shift(), daily]) == [8h, 0h, 4h]
  expect stretches(work, calendar, [over_8_a_shift(), daily]).last() == "Mon 16:00-20:00 daily"

  spanning = rule("over 8", :in_shift(8h, 10h))
  expect totals(work, calendar, [spanning, daily]) == [8h, 4h, 0h]
  expect stretches(work, calendar, [spanning, daily]).last() == "Mon 16:00-20:00 over 8"
}

test "an amount of zero is all of the shift, and a negative amount or break is refused" {
  work = [span("01-04 06:00", "01-04 12:00")]
  expect stretches(work, week_of("01-04"), [rule("all", :in_shift(0h, 1h))])
    == ["Mon 06:00-12:00 all"]

  threshold: Threshold = each(:in_shift(-1m, 1h), :in_shift(8h, -1m))
  expect Policy.new([over_8_a_shift(), rule("negative", threshold)]) fails InvalidRule {
    name: "negative",
    problem: :negative_duration,
  }
}

test "the amount and the break are measured to the microsecond" {
  threshold: hours.Threshold = :in_shift(8h + 3us, 1h + 5us)
  first = shift(0, 0h, 5h)
  expect claimed_exactly([first, shift(0, 6h + 5us, 12h)], threshold) == [shift(0, 9h + 8us, 12h)]
  expect claimed_exactly([first, shift(0, 6h + 6us, 12h)], threshold) == []
}

test "a shift that has reached its threshold keeps it over any number of breaks" {
  activity = [shift(0, 0h, 8h), shift(0, 9h, 10h), shift(0, 11h, 12h), shift(0, 14h, 15h)]
  expect claimed(activity, [over_8_a_shift()]) == ["0 9:00-10:00 over 8", "0 11:00-12:00 over 8"]
}

test "with a longest break of zero, any gap ends a shift, but touching pieces don't" {
  first = shift(0, 0h, 5h)
  expect claimed_exactly([first, shift(0, 5h, 10h)], :in_shift(8h, 0h)) == [shift(0, 8h, 10h)]
  expect claimed_exactly([first, shift(0, 5h + 1us, 10h)], :in_shift(8h, 0h)) == []
}

test "the amount and the longest break may be as long as a Duration can be" {
  endless = Duration.from_ms(Int.max_value())
  activity = [shift(-6_000_000, 0h, 5h), shift(6_000_000, 0h, 5h)]
  expect claimed_exactly(activity, :in_shift(8h, endless)) == [shift(6_000_000, 3h, 5h)]
  expect claimed_exactly(activity, :in_shift(endless, endless)) == []
}

test "weekly overtime can ignore overtime by the shift" {
  rules = [
    rule("over 12", :in_shift(12h, 1h)),
    over_8_a_shift(),
    rule("over 40", :weekly(40h), :unclaimed),
  ]

  nights = List.filled_by(5, day => overnight(4 + day, "18:00", "08:00"))
  work = nights + [span("01-09 18:00", "01-09 23:00")]
  mornings = ["Tue", "Wed", "Thu", "Fri", "Sat"].flat_map(day => [
    "{day} 02:00-06:00 over 8",
    "{day} 06:00-08:00 over 12",
  ])
  expect totals(work, week_of("01-04"), rules) == [40h, 10h, 20h, 5h]
  expect stretches(work, week_of("01-04"), rules).filter(line => not line.ends_with("regular"))
    == mornings + ["Sat 18:00-23:00 over 40"]
}

test "a holiday brings a shift's overtime closer only if it's counted" {
  (work, calendar) = ([overnight(18, "20:00", "10:00")], holiday_week("holidays", ["01-18"]))
  expect stretches(work, calendar, [holiday(), over_8_a_shift(:all_except(["holiday"]))])
    == ["Mon 20:00-00:00 holiday", "Tue 00:00-08:00 regular", "Tue 08:00-10:00 over 8"]
  expect stretches(work, calendar, [holiday(), over_8_a_shift()])
    == ["Mon 20:00-00:00 holiday", "Tue 00:00-04:00 regular", "Tue 04:00-10:00 over 8"]
}

test "ignored time ends a shift only if it's longer than the longest break" {
  (activity, rules) = ([shift(0, 6h, 20h)], [peak(), over_8_a_shift(:unclaimed)])
  expect claimed(activity, rules, peak_from_noon_to(13h))
    == ["0 12:00-13:00 peak", "0 15:00-20:00 over 8"]
  expect claimed(activity, rules, peak_from_noon_to(13h + 1m)) == ["0 12:00-13:01 peak"]
}

test "ignored time is a break even once the shift's overtime has begun" {
  (activity, rules) = ([shift(0, 2h, 20h)], [peak(), over_8_a_shift(:unclaimed)])
  expect claimed(activity, rules, peak_from_noon_to(13h))
    == ["0 10:00-12:00 over 8", "0 12:00-13:00 peak", "0 13:00-20:00 over 8"]
  expect claimed(activity, rules, peak_from_noon_to(13h + 1m))
    == ["0 10:00-12:00 over 8", "0 12:00-13:01 peak"]
}

test "a gap and the ignored time beside it make one break" {
  (activity, calendar) = ([shift(0, 6h, 13h), shift(0, 14h, 20h)], peak_from_noon_to(13h))
  expect claimed(activity, [peak(), over_8_a_shift(:unclaimed)], calendar) == ["0 12:00-13:00 peak"]
  expect claimed(activity, [peak(), over_8_a_shift(:all)], calendar)
    == ["0 12:00-13:00 peak", "0 15:00-20:00 over 8"]
}

test "time where the rule is barred still counts, and keeps the shift going" {
  off_peak = Rule { ..over_8_a_shift(), confined: :outside("peak") }
  expect claimed([shift(0, 6h, 20h)], [off_peak], peak_from_noon_to(16h))
    == ["0 16:00-20:00 over 8"]
}

test "a shift rule that's confined to nights counts the afternoon, and needs days" {
  rules = [Rule { ..over_8_a_shift(), confined: :inside("nights") }]
  (interval, calendar) = (overnight(4, "12:00", "08:00"), week_with_nights("01-04"))
  expect totals([interval], calendar, rules) == [12h, 8h]
  expect stretches([interval], calendar, rules)
    == ["Mon 12:00-22:00 regular", "Mon 22:00-06:00 over 8", "Tue 06:00-08:00 regular"]

  var no_days = Calendar.new(weeks: calendar.weeks)
  no_days.add_set("nights", calendar.sets["nights"])
  expect totals([interval], no_days, rules) fails OutsideCalendar { interval, period: :day }
}

test "overtime is missed if the rule ignores a night premium in the middle of the shift" {
  calendar = three_weeks_with("nights", shifts(-1, 20, 22h, 30h))
  activity = [shift(0, 16h, 34h)]
  expect claimed(activity, [night(), over_8_a_shift(:unclaimed)], calendar)
    == ["0 22:00-30:00 night"]
  expect claimed(activity, [night(), over_8_a_shift(:all)], calendar)
    == ["0 22:00-30:00 night", "1 6:00-10:00 over 8"]
}
