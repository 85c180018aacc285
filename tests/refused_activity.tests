// Which activity is refused: what's backward, overlapping or outside the days and weeks that the
// rules need.

import hours { ActivityError, Calendar, Interval, OutsideCalendar, Period, Policy, Threshold }
import ./helpers/chicago { span, stretches, totals, week_of, weeks_of }
import ./helpers/plain_days { at, claimed, shift }
import ./helpers/rules { rest, rule }

const periods_needed: List<(Threshold, List<Period>)> = [
  (:daily(8h), [:day]),
  (:weekly(40h), [:week]),
  (:run_of_days(60h, :across_weeks), [:day]),
  (:run_of_days(60h, :within_week), [:day, :week]),
  (:consecutive_day(7, 0h, :across_weeks), [:day]),
  (:consecutive_day(7, 0h, :within_week), [:day, :week]),
  (:short_rest(10h, 1h, :until_rested), []),
  (:short_rest(10h, 1h, :whole_shift), []),
  (:in_window("nights", 0h), [:day]),
  (:in_shift(8h, 1h), []),
]

fn refusal(activity: [Interval]) -> Text? {
  _ = claimed(activity, [rule("daily", :daily(8h))]) catch e { return "{e}" }
  none
}

test "activity a microsecond past the days or the weeks is refused only if a rule needs them" {
  (threshold, needed) = each(periods_needed)
  short = each(Period.all)
  var calendar = Calendar.new(
    days: [at(0), if short == :day { at(1) - 1us } else { at(1) }],
    weeks: [at(0), if short == :week { at(1) - 1us } else { at(1) }],
  )

  calendar.add_set("nights", [])

  // The rule's rank makes no difference.
  var rules: List<hours.Rule> = [rest(:whole_shift)]
  rules.insert(each(0, 1), rule("tested", threshold))
  (interval, policy) = (shift(0, 0h, 24h), Policy.new(rules))
  if needed.has(short) {
    expect hours.classify([interval], calendar, policy) fails OutsideCalendar {
      interval,
      period: short,
    }
  } else {
    expect hours.classify([interval], calendar, policy) succeeds
  }
}

test "activity has to lie within the boundaries that the rules need" {
  (daily, weekly) = (rule("daily", :daily(8h)), rule("weekly", :weekly(40h)))
  one_day = Calendar.new(days: [at(0), at(1)])
  outside = each(shift(0, -1m, 4h), shift(0, 20h, 24h + 1m))
  expect claimed([outside], [daily], one_day) fails OutsideCalendar {
    interval: outside,
    period: :day,
  }

  expect claimed([shift(0, 1h, 2h)], [weekly], one_day) fails OutsideCalendar { period: :week, .. }
  expect claimed([shift(0, 1h, 2h)], [daily], one_day) == []
  expect claimed([], [daily, weekly], Calendar.new()) == []
}

test "only a run that ends with the week needs the calendar to have weeks" {
  (activity, calendar) = ([shift(0, 9h, 10h)], Calendar.new(days: [at(0), at(1)]))
  expect claimed(activity, [rule("run", :run_of_days(9h, :across_weeks))], calendar) == []
  expect claimed(
    activity,
    [rule("run", :run_of_days(9h, :within_week))],
    calendar,
  ) fails OutsideCalendar { period: :week, .. }
}

test "if days start at 06:00, a calendar covers from 06:00 to 06:00" {
  (calendar, rules) = (weeks_of("01-04", "01-04", "06:00"), [rule("daily", :daily(8h))])
  interval = span("01-04 05:00", "01-04 13:00")
  expect totals([interval], calendar, rules) fails OutsideCalendar { interval, period: :day }
  expect stretches([span("01-10 20:00", "01-11 06:00")], calendar, rules)
    == ["Sun 20:00-04:00 regular", "Mon 04:00-06:00 daily"]
}

test "a backward interval is named first, days before weeks, and the earliest work outside them" {
  (calendar, rules) = (week_of("01-04"), [rule("weekly", :weekly(40h)), rule("daily", :daily(8h))])
  (monday, tuesday) = (span("01-11 08:00", "01-11 16:00"), span("01-12 08:00", "01-12 16:00"))
  expect totals([tuesday, monday], calendar, rules) fails OutsideCalendar {
    interval: monday,
    period: :day,
  }

  backward = span("01-05 16:00", "01-05 08:00")
  work = [tuesday, monday, tuesday, monday, backward]
  expect totals(work, calendar, rules) fails ActivityError.backward(backward)
}

test "a refusal names the activity at fault" {
  (early, late, backward) = (shift(0, -1h, 2h), shift(0, 1h, 3h), shift(0, 5h, 4h))
  expect refusal([backward]) == "the interval {at(0, 5h)} to {at(0, 4h)} ends before it starts"
  expect refusal([late, early]) == "the intervals {early} and {late} overlap"
  expect refusal([early]) == "the calendar's days don't cover the activity from {early}"
  expect refusal([shift(0, -1h, 1h), shift(0, 1h, 2h)]) == refusal([early])
}
