// When a rule has reached its threshold, going by the finished stretches alone. The claims on
// `classify` are only as right as this, so it must share nothing with the meters. None of it is
// compiled.
//
// Times are in microseconds here, and a span includes `from` but not `to`.

import ../calendar { Calendar, Position }
import ../rule { Rule, Run, is_told_to_ignore }
import ../stretches { Stretch }

// The stretches, as one rule sees them.
pub spec data Timeline { stretches: List<Stretch>, calendar: Calendar, rule: Rule }

// The earliest that a Moment can be.
pub const start_of_time = -(1 << 59)

pub spec fn Timeline.has_reached(self, at: Position) -> Bool {
  match @rule.threshold {
    :daily(after) | :weekly(after) | :run_of_days(after, _) | :in_shift(after, _) =>
      @progress(at) >= after.micros()
    :consecutive_day(day, after, run) =>
      at.day - @first_day_of_run(run, at) + 1 >= day and @progress(at) >= after.micros()
    :short_rest(minimum, _, applies) => any began: Int {
      @follows_short_rest(began, at.now.micros())
        and (applies == :whole_shift or at.now.micros() < began + minimum.micros())
    }
    :in_window(set, after) =>
      @calendar.window_around(set, at.now) is not none and @progress(at) >= after.micros()
  }
}

// The time that has gone toward the threshold.
pub spec fn Timeline.progress(self, at: Position) -> Int {
  @counted(@count_start(at), at.now.micros())
}

pub spec fn Timeline.count_start(self, at: Position) -> Int {
  match @rule.threshold {
    :daily(_) => @day_start(at.day)
    :weekly(_) => @week_start(at.week)
    :run_of_days(_, run) => max(@run_limit(run, at), @day_start(@first_day_of_run(run, at)))
    :consecutive_day(_, _, run) => max(@run_limit(run, at), @day_start(at.day))
    :short_rest(_, _, _) => at.now.micros()
    :in_window(set, _) => (@calendar.window_around(set, at.now)?.start else at.now).micros()
    :in_shift(_, longest_break) => @shift_start(longest_break.micros(), at.now.micros())
  }
}

// Where an `:in_shift` rule's shift starts. It goes back from `time` until nothing has been counted
// for more than the longest break.
pub spec fn Timeline.shift_start(self, longest_break: Int, time: Int) -> Int {
  claim result <= time
  decreases time - start_of_time

  if time <= start_of_time or @counts_none(time - longest_break - 1, time) { return time }
  @shift_start(longest_break, time - 1)
}

pub spec fn Timeline.first_day_of_run(self, run: Run, at: Position) -> Int {
  @day_after_last_day_off(at.day, @run_limit(run, at))
}

// Goes back from `day` to one that has no counted time since `limit`.
pub spec fn Timeline.day_after_last_day_off(self, day: Int, limit: Int) -> Int {
  claim result <= day

  if day <= 0 or @counts_none(max(limit, @day_start(day - 1)), @day_start(day)) { return day }
  @day_after_last_day_off(day - 1, limit)
}

// No time before this is part of the run.
pub spec fn Timeline.run_limit(self, run: Run, at: Position) -> Int {
  if run == :within_week { @week_start(at.week) } else { start_of_time }
}

// There was counted time up to `began`. Since then there's been a rest gap, but no full rest.
pub spec fn Timeline.follows_short_rest(self, began: Int, now: Int) -> Bool {
  @counts(began - 1) and @has_rest_gap(began, now) and not @has_full_rest(began, now)
}

// Whether the span has a gap in the activity that's longer than a short-rest rule's longest break.
pub spec fn Timeline.has_rest_gap(self, from: Int, to: Int) -> Bool {
  :short_rest(_, longest_break, _) = @rule.threshold else return false
  length = longest_break.micros() + 1
  any start in from..=to - length { @is_idle(start, start + length) }
}

// Whether the span goes for the minimum rest without any counted time.
spec fn Timeline.has_full_rest(self, from: Int, to: Int) -> Bool {
  :short_rest(minimum, _, _) = @rule.threshold else return false
  any start in from..=to - minimum.micros() { @counts_none(start, start + minimum.micros()) }
}

pub spec fn Timeline.day_start(self, day: Int) -> Int {
  @calendar.days.get(day - 1)?.micros() else start_of_time
}

spec fn Timeline.week_start(self, week: Int) -> Int {
  @calendar.weeks.get(week - 1)?.micros() else start_of_time
}

pub spec fn Timeline.counted(self, from: Int, to: Int) -> Int {
  claim 0 <= result <= max(0, to - from)
  decreases to - from

  if to <= from { return 0 }
  @counted(from, to - 1) + if @counts(to - 1) { 1 } else { 0 }
}

pub spec fn Timeline.counts_none(self, from: Int, to: Int) -> Bool {
  every time in from..to { not @counts(time) }
}

// Whether there's activity at this time that the rule isn't told to ignore.
pub spec fn Timeline.counts(self, time: Int) -> Bool {
  any claimant: Text? {
    goes_to(@stretches, time, claimant) and not is_told_to_ignore(@rule, claimant)
  }
}

pub spec fn Timeline.is_idle(self, from: Int, to: Int) -> Bool {
  every time in from..to { not @is_active(time) }
}

pub spec fn Timeline.is_active(self, time: Int) -> Bool {
  any claimant: Text? { goes_to(@stretches, time, claimant) }
}

// Whether there's activity at this time that went to the rule named `claimant`, or to none.
pub spec fn goes_to(stretches: [Stretch], time: Int, claimant: Text?) -> Bool {
  any stretch in stretches {
    stretch.start.micros() <= time < stretch.end.micros() and stretch.rule == claimant
  }
}
