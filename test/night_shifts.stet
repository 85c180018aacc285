// Classifies a million nights with a break in each, in reverse order and with no calendar. To the
// last rule, they're all one shift.

import hours { Calendar, Interval, Policy, Rule }

const night_count = 1_000_000

fn every_night(start: Duration, end: Duration) -> List<Interval> {
  List.filled_by(night_count, day => Interval {
    start: Moment.epoch() + day * 24h + start,
    end: Moment.epoch() + day * 24h + end,
  })
}

fn main() -> u8 {
  policy = Policy.new([
    Rule { name: "over 12", class: "over 12", threshold: :in_shift(12h, 1h), counts: :all },
    Rule { name: "over 8", class: "over 8", threshold: :in_shift(8h, 1h), counts: :all },
    Rule { name: "over 80", class: "over 80", threshold: :in_shift(80h, 24h), counts: :unclaimed },
  ])

  activity = every_night(18h, 25h) + every_night(26h, 33h)
  totals = hours.classify(activity.reversed(), Calendar.new(), policy).totals
  expected = [80h, 2h * night_count, 4h * night_count, 8h * night_count - 80h]
  if totals.values() == expected { return 0 }
  Console.print("expected {expected}, but got {totals}")
  1
}
