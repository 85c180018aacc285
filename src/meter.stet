// One rule's progress toward its threshold.
//
// A meter remembers only the time that its rule has counted. Nothing resets it at a boundary: a
// reading works out how much of what it remembers still applies.

import ./calendar { Position }
import ./policy { Rule, Run }

internal type Meter {
  pub readonly rule: Rule,
  // Where the latest counted time began.
  latest: Position? = none,
  // The time that had been counted toward the threshold when that ended.
  time: Duration = 0s,
  // The first day of the run that it was in.
  run_began: Size = 0,
}

// A reading holds until the next boundary or gap in the activity, at most.
internal type Reading = reached | short_by(Duration) | out_of_reach

internal fn Reading.is_reached(self) -> Bool { self is :reached }

internal fn Meter.new(rule: Rule) -> Meter { Meter { rule } }

internal fn Meter.reading(self, at: Position) -> Reading {
  match @rule.threshold {
    :daily(after) | :weekly(after) | :run_of_days(after, _) => @time_reading(after, at)
    :consecutive_day(day, after, run) => {
      day_of_run = at.day - @first_day_of_run(run, at) + 1
      if day_of_run >= day { @time_reading(after, at) } else { :out_of_reach }
    }
  }
}

// Takes in a stretch of activity from `at` to `end`, which crosses no boundary.
internal fn Meter.record(edit self, at: Position, end: Moment, claimant: Str?) {
  // Time that the rule is told to ignore leaves no trace.
  claim if not @rule.counts_time_of(claimant) { self == old self }
  claim @rule == old @rule

  if not @rule.counts_time_of(claimant) { return }
  if @rule.threshold is :consecutive_day(_, _, run) { @run_began = @first_day_of_run(run, at) }
  @time = @time_counted(at) + (end - at.now)
  @latest = at
}

fn Meter.time_reading(self, after: Duration, at: Position) -> Reading {
  counted = @time_counted(at)
  if counted >= after { :reached } else { :short_by(after - counted) }
}

fn Meter.time_counted(self, at: Position) -> Duration {
  latest = @latest else return 0s
  still_applies = match @rule.threshold {
    :daily(_) => at.day == latest.day
    :weekly(_) => at.week == latest.week
    :run_of_days(_, run) => is_same_run(run, latest, at)
    :consecutive_day(_, _, run) => at.day == latest.day and is_same_run(run, latest, at)
  }

  if still_applies { @time } else { 0s }
}

fn Meter.first_day_of_run(self, run: Run, at: Position) -> Size {
  if @latest is some(latest) and is_same_run(run, latest, at) { @run_began } else { at.day }
}

fn is_same_run(run: Run, latest: Position, at: Position) -> Bool {
  at.day <= latest.day + 1 and (run == :across_weeks or at.week == latest.week)
}
