import system { FakeLog, FakeStdout }

test "the demo prints all three weeks" {
  var stdout = FakeStdout.new()
  code = with Console = edit stdout, Log = FakeLog.new() { main() }
  expect code == 0
  expect stdout.out.utf8_lossy().trim_end() == """
    Nurse
      Mon 07:00-15:00   8:00  regular
      Mon 15:00-19:00   4:00  overtime (over 8 a day)
      Mon 19:00-20:30   1:30  double (over 12 a day)
      Tue 15:00-23:00   8:00  regular
      Wed 07:00-09:00   2:00  short rest (10 hours' rest)
      Wed 09:00-11:00   2:00  regular
      Wed 11:30-15:30   4:00  regular
      Thu 22:00-07:00   9:00  regular
      Sat 07:00-14:00   7:00  regular
      Sat 14:00-15:00   1:00  overtime (over 40 a week)
      Sun 07:00-15:00   8:00  overtime (day 7)
      Sun 15:00-16:15   1:15  double (over 8 on day 7)
      Total            38:00  regular
      Total             2:45  double
      Total            13:00  overtime
      Total             2:00  short rest
    Night guard
      Mon 19:00-03:00   8:00  regular
      Tue 03:00-07:00   4:00  overtime (over 8 a shift)
      Wed 19:00-01:00   6:00  regular
      Thu 01:30-03:30   2:00  regular
      Thu 03:30-07:00   3:30  overtime (over 8 a shift)
      Total            16:00  regular
      Total             7:30  overtime
    Excavator
      Mon 06:00-14:00   8:00  included
      Mon 14:00-17:00   3:00  second shift (over 8 a day)
      Tue 06:00-14:00   8:00  included
      Wed 06:00-10:00   4:00  included
      Wed 10:00-13:00   3:00  heavy use (20 hours with no idle day)
      Fri 06:00-12:00   6:00  included
      Total            26:00  included
      Total             3:00  second shift
      Total             3:00  heavy use
    """
}

// Users copy these policies, and add premiums of their own.
test "a lowest rule that's added to a policy takes no time from its other rules" {
  policy = each(nurse_policy(), guard_policy(), excavator_policy())
  lowest = Rule { name: "lowest", class: policy.base_class, threshold: :daily(0h), counts: :all }
  extended = Policy.new(policy.rules + [lowest], policy.base_class)

  monday = Date { year: 2027, month: 1, day: 4 }
  week = hours.calendar_in_zone(Zone.new_utc(), monday, monday, :monday)
  length = each(1..=24) * 1h
  work = week.days[..7].map(day => Interval { start: day, end: day + length })
  expect hours.classify(work, week, extended).totals == hours.classify(work, week, policy).totals
}
