// How much history a pay period needs. history.tests has README.md's advice as code, and
// random_cases.tests tries it on random policies.

import hours { Calendar, Interval, Policy }
import ./helpers/chicago { moment, overnight, span, weeks_of }
import ./helpers/plain_days { at, claimed, shift, shifts, three_weeks_with }
import ./helpers/rules { over_8_a_shift, rest, rule }
import ./history

// The regular time and the short-rest premium, in the pay period that starts on 11 January.
fn second_week_totals(work: [Interval]) -> List<Duration> {
  report = hours.classify(work, weeks_of("01-04", "01-11"), Policy.new([rest(:whole_shift)]))
  report.during(span("01-11 00:00", "01-18 00:00")).totals.values()
}

test "a pay period needs the earlier part of the window that it starts in, and no more" {
  calendar = three_weeks_with("nights", shifts(-1, 20, 22h, 30h))
  policy = Policy.new([rule("late", :in_window("nights", 3h))])
  (start, premium) = each((at(0), 5h), (at(6, 22h), 5h), (at(7), 3h))
  report = hours.classify([Interval { start, end: at(7, 6h) }], calendar, policy)
  expect report.during(Interval { start: at(7), end: at(14) }).totals["late"] == premium
}

test "a pay period needs all of the shift that it starts in, even during a break, and no more" {
  history = [shift(6, 6h, 14h), shift(6, 16h, 19h), shift(6, 20h, 23h + 30m)]
  (first, premium) = each((0, 4h), (1, 4h), (2, 1h))
  activity = history[first..] + [shift(7, 30m, 6h)]
  report = hours.classify(activity, Calendar.new(), Policy.new([over_8_a_shift()]))
  expect report.during(Interval { start: at(7), end: at(14) }).totals["over 8"] == premium
}

test "the advised history keeps a short rest's premium if a period starts in a shift or its break" {
  night: List<Interval> = [overnight(10, "22:00", "06:00")]
  broken: List<Interval> = [span("01-10 21:00", "01-10 23:30"), span("01-11 00:30", "01-11 06:00")]
  (later, premium) = each((night, 6h), (broken, 5h + 30m))
  work = [span("01-10 05:00", "01-10 13:00")] + later
  advised = history.as_advised(
    work,
    weeks_of("01-04", "01-11"),
    [rest(:whole_shift)],
    moment("01-11 00:00"),
  )
  expect second_week_totals(advised) == [0h, premium]
  expect advised == work
}

test "a short rest's premium is lost without the shift before, or the earlier part of its own" {
  (morning, night) = (span("01-10 05:00", "01-10 13:00"), overnight(10, "22:00", "06:00"))
  expect second_week_totals([night]) == [6h, 0h]
  expect second_week_totals([morning, span("01-11 00:00", "01-11 06:00")]) == [6h, 0h]
}

test "a rule that ignores another can depend on activity from before its own run" {
  rules = [
    rule("weekly", :weekly(2h)),
    rule("third", :consecutive_day(3, 0s, :across_weeks), :unclaimed),
  ]
  run = shifts(5, 7, 9h, 10h)
  expect claimed([shift(1, 9h, 9h + 30m)] + run, rules)
    == ["6 9:30-10:00 weekly", "7 9:00-10:00 third"]
  expect claimed(shifts(0, 1, 9h, 9h + 30m) + run, rules) == ["6 9:00-10:00 weekly"]
}
