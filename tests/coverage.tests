import hours { Calendar, OutsideCalendar, Period, Policy, Threshold }
import ./helpers/plain_days { at, shift }
import ./helpers/rules { rest, rule }

const periods_needed: List<(Threshold, List<Period>)> = [
  (:daily(8h), [:day]),
  (:weekly(40h), [:week]),
  (:run_of_days(60h, :across_weeks), [:day]),
  (:run_of_days(60h, :within_week), [:day, :week]),
  (:consecutive_day(7, 0h, :across_weeks), [:day]),
  (:consecutive_day(7, 0h, :within_week), [:day, :week]),
  (:short_rest(10h, 1h, :until_rested), []),
  (:short_rest(10h, 1h, :whole_shift), []),
  (:in_window("nights", 0h), [:day]),
  (:in_shift(8h, 1h), []),
]

test "activity a microsecond past the days or the weeks is refused only if a rule needs them" {
  (threshold, needed) = each(periods_needed)
  short = each(Period.all)
  var calendar = Calendar.new(
    days: [at(0), if short == :day { at(1) - 1us } else { at(1) }],
    weeks: [at(0), if short == :week { at(1) - 1us } else { at(1) }],
  )

  calendar.add_set("nights", [])

  // The rule's rank makes no difference.
  var rules: List<hours.Rule> = [rest(:whole_shift)]
  rules.insert(each(0, 1), rule("tested", threshold))
  (interval, policy) = (shift(0, 0h, 24h), Policy.new(rules))
  if needed.has(short) {
    expect hours.classify([interval], calendar, policy) fails OutsideCalendar {
      interval,
      period: short,
    }
  } else {
    expect hours.classify([interval], calendar, policy) succeeds
  }
}
