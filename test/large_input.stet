// Classifies a million shifts, one a day, that are supplied in reverse order.

import hours { Calendar, Interval, Policy, Rule }

const week_count = 150_000

fn start_of(day: Int) -> Moment { Moment.epoch() + day * 24h }

fn main() -> u8 {
  day_count = 7 * week_count
  calendar = Calendar.new(
    days: List.filled_by(day_count + 1, day => start_of(day)),
    weeks: List.filled_by(week_count + 1, week => start_of(7 * week)),
  )

  policy = Policy.new([
    Rule {
      name: "day 7",
      class: "day 7",
      threshold: :consecutive_day(7, 0h, :within_week),
      counts: :all,
    },
    Rule { name: "daily", class: "daily", threshold: :daily(8h), counts: :all },
    Rule { name: "run", class: "run", threshold: :run_of_days(56h, :within_week), counts: :all },
    Rule {
      name: "weekly",
      class: "weekly",
      threshold: :weekly(40h),
      counts: :all_except(["daily"]),
    },
    Rule {
      name: "rest",
      class: "rest",
      threshold: :short_rest(15h, 1h, :until_rested),
      counts: :all,
    },
  ])

  shifts =
    List.filled_by(day_count, day => Interval { start: start_of(day), end: start_of(day) + 10h })
  totals = hours.classify(shifts.reversed(), calendar, policy).totals

  // Every week is the same, except that the very first shift follows no other.
  var expected = [35h, 10h, 12h, 2h, 6h, 5h].map(each_week => each_week * week_count)
  expected[0] += 1h
  expected[5] -= 1h
  if totals.values() == expected { return 0 }
  Console.print("expected {expected}, but got {totals}")
  1
}
