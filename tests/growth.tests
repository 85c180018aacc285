// Time that grows much faster than the input. Each of these takes about a second at most, but would
// take minutes, far over a test's limit, if a call went over the same data again and again.

import hours { Calendar, Interval, Policy }
import ./helpers { at, rule, shift }

test "two years with a job in every minute can be billed by the hour" {
  day_count = 730
  calendar = Calendar.new(days: List.filled_by(day_count + 1, day => at(day)))
  jobs = List.filled_by(day_count * 24 * 60, minute => shift(0, minute * 1m, minute * 1m + 40s))
  report = hours.classify(jobs, calendar, Policy.new([rule("daily", :daily(8h))]))

  // It runs for 40 minutes in each hour, so it has done 8 hours by noon.
  for hour in 0..day_count * 24 {
    expect report.during(shift(0, hour * 1h, hour * 1h + 1h)).totals.values()
      == if hour % 24 < 12 { [40m, 0m] } else { [0m, 40m] }
  }
}
