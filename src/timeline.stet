// When a rule has reached its threshold, going by the finished stretches alone. The claims on
// `classify` are only as right as this, so it must share nothing with the meters. None of it is
// compiled.
//
// Times are in microseconds here, and a span includes `from` but not `to`.

part proofs/timeline

import ./calendar { Calendar, Position }
import ./policy { Rule, Threshold, is_told_to_ignore }
import ./stretches { Stretch }

// The stretches, as one rule sees them.
internal spec data Timeline { stretches: List<Stretch>, calendar: Calendar, rule: Rule }

// The earliest that a Moment can be.
internal const start_of_time = -(1 << 59)

internal spec fn Timeline.has_reached(self, at: Position) -> Bool {
  :daily(after) | :weekly(after) = @rule.threshold else return false
  @progress(at) >= after.micros()
}

// The time that has gone toward the threshold.
internal spec fn Timeline.progress(self, at: Position) -> Int {
  @counted(@count_start(at), at.now.micros())
}

spec fn Timeline.count_start(self, at: Position) -> Int {
  match @rule.threshold {
    :daily(_) => @day_start(at.day)
    :weekly(_) => @week_start(at.week)
    else => at.now.micros()
  }
}

spec fn Timeline.day_start(self, day: Int) -> Int {
  @calendar.days.get(day - 1)?.micros() else start_of_time
}

spec fn Timeline.week_start(self, week: Int) -> Int {
  @calendar.weeks.get(week - 1)?.micros() else start_of_time
}

spec fn Timeline.counted(self, from: Int, to: Int) -> Int {
  claim 0 <= result <= max(0, to - from)
  decreases to - from

  if to <= from { return 0 }
  @counted(from, to - 1) + if @counts(to - 1) { 1 } else { 0 }
}

internal spec fn Timeline.counts_none(self, from: Int, to: Int) -> Bool {
  every time in from..to { not @counts(time) }
}

// Whether there's activity at this time that the rule isn't told to ignore.
internal spec fn Timeline.counts(self, time: Int) -> Bool {
  any claimant: Text? {
    goes_to(@stretches, time, claimant) and not is_told_to_ignore(@rule, claimant)
  }
}

internal spec fn Timeline.is_idle(self, from: Int, to: Int) -> Bool {
  every time in from..to { not @is_active(time) }
}

internal spec fn Timeline.is_active(self, time: Int) -> Bool {
  any claimant: Text? { goes_to(@stretches, time, claimant) }
}

// Whether there's activity at this time that went to the rule named `claimant`, or to none.
internal spec fn goes_to(stretches: [Stretch], time: Int, claimant: Text?) -> Bool {
  any stretch in stretches {
    stretch.start.micros() <= time < stretch.end.micros() and stretch.rule == claimant
  }
}
