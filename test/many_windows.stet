// Classifies a million evening shifts, with a window every night. Both come in reverse order.

import hours { Calendar, Interval, Policy, Rule }

const day_count = 1_000_000

fn start_of(day: Int) -> Moment { Moment.epoch() + day * 24h }

fn every_day(start: Duration, end: Duration) -> List<Interval> {
  List.filled_by(day_count, day => Interval {
    start: start_of(day) + start,
    end: start_of(day) + end,
  })
}

fn main() -> u8 {
  var calendar = Calendar.new(days: List.filled_by(day_count + 2, day => start_of(day)))
  calendar.add_set("nights", every_day(22h, 30h).reversed())
  policy = Policy.new([
    Rule {
      name: "both",
      class: "both",
      threshold: :daily(8h),
      counts: :all_except(["night"]),
      confined: :inside("nights"),
    },
    Rule { name: "daily", class: "daily", threshold: :daily(8h), counts: :all_except(["night"]) },
    Rule { name: "night", class: "night", threshold: :in_window("nights", 1h), counts: :all },
  ])

  totals = hours.classify(every_day(13h, 27h).reversed(), calendar, policy).totals
  expected = [8h, 2h, 1h, 3h].map(each_day => each_day * day_count)
  if totals.values() == expected { return 0 }
  Console.print("expected {expected}, but got {totals}")
  1
}
