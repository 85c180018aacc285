// A program that uses the package, for the weeks of a nurse, a night guard and a rented excavator.

import hours { Interval, Policy, Report, Rule, Threshold }
import time { Date }
import tzdata
import zone { Zone }

// Modeled on California's overtime, with a rest clause such as a union might add.
fn nurse_policy() -> Policy {
  Policy.new([
    Rule { name: "over 12 a day", class: "double", threshold: :daily(12h), counts: :all },
    Rule {
      name: "over 8 on day 7",
      class: "double",
      threshold: :consecutive_day(day: 7, after: 8h, run: :within_week),
      counts: :all,
    },
    Rule {
      name: "day 7",
      class: "overtime",
      threshold: :consecutive_day(day: 7, after: 0h, run: :within_week),
      counts: :all,
    },
    Rule { name: "over 8 a day", class: "overtime", threshold: :daily(8h), counts: :all },
    // No hour earns overtime twice, but the hours after a short rest still count.
    Rule {
      name: "over 40 a week",
      class: "overtime",
      threshold: :weekly(40h),
      counts: :all_except(["over 12 a day", "over 8 on day 7", "day 7", "over 8 a day"]),
    },
    Rule {
      name: "10 hours' rest",
      class: "short rest",
      threshold: :short_rest(minimum: 10h, longest_break: 1h, applies: :until_rested),
      counts: :all,
    },
  ])
}

// Midnight would cut each night in two for a daily rule.
fn guard_policy() -> Policy {
  threshold: Threshold = :in_shift(after: 8h, longest_break: 1h)
  Policy.new([Rule { name: "over 8 a shift", class: "overtime", threshold, counts: :all }])
}

fn excavator_policy() -> Policy {
  rules = [
    Rule { name: "over 8 a day", class: "second shift", threshold: :daily(8h), counts: :all },
    Rule {
      name: "20 hours with no idle day",
      class: "heavy use",
      threshold: :run_of_days(after: 20h, run: :across_weeks),
      counts: :all_except(["over 8 a day"]),
    },
  ]

  Policy.new(rules, base_class: "included")
}

// Reads two local times in January 2027, such as "04 07:00".
fn shift(time_zone: Zone, start: Str, end: Str) -> Interval {
  Interval { start: in_january(time_zone, start), end: in_january(time_zone, end) }
}

fn in_january(time_zone: Zone, text: Str) -> Moment {
  local = zone.parse("%F %H:%M", "2027-01-{text}") else panic("the demo's times are well formed")
  :unique(moment) = local.moment_in(time_zone) else panic("the clocks don't change in January")
  moment
}

fn hours_and_minutes(length: Duration) -> Text {
  "{length / 1h}:{(length / 1m % 60).zero_pad(2)}".pad_start(6)
}

fn print_report(title: Str, report: Report, time_zone: Zone) {
  Console.print(title)
  for stretch in report.stretches {
    times = "{time_zone.format("%a %H:%M", stretch.start)}-{time_zone.format("%H:%M", stretch.end)}"
    reason = if stretch.rule is some(name) { " ({name})" } else { "" }
    Console.print("  {times} {hours_and_minutes(stretch.length())}  {stretch.class}{reason}")
  }

  for class, total in report.totals {
    Console.print("  {"Total".pad_end(15)} {hours_and_minutes(total)}  {class}")
  }
}

fn main() {
  pacific = tzdata.load("America/Los_Angeles") else panic("tzdata has this zone")
  monday = Date { year: 2027, month: 1, day: 4 }
  week = hours.calendar_in_zone(pacific, monday, monday, week_starts_on: :monday)

  nurse = [
    shift(pacific, "04 07:00", "04 20:30"),
    shift(pacific, "05 15:00", "05 23:00"),
    shift(pacific, "06 07:00", "06 11:00"),
    shift(pacific, "06 11:30", "06 15:30"),
    shift(pacific, "07 22:00", "08 07:00"),
    shift(pacific, "09 07:00", "09 15:00"),
    shift(pacific, "10 07:00", "10 16:15"),
  ]

  print_report("Nurse", hours.classify(nurse, week, nurse_policy()), pacific)

  guard = [
    shift(pacific, "04 19:00", "05 07:00"),
    shift(pacific, "06 19:00", "07 01:00"),
    shift(pacific, "07 01:30", "07 07:00"),
  ]

  print_report("Night guard", hours.classify(guard, week, guard_policy()), pacific)

  excavator = [
    shift(pacific, "04 06:00", "04 17:00"),
    shift(pacific, "05 06:00", "05 14:00"),
    shift(pacific, "06 06:00", "06 13:00"),
    shift(pacific, "08 06:00", "08 12:00"),
  ]

  print_report("Excavator", hours.classify(excavator, week, excavator_policy()), pacific)
}
