// The most and the least that a shift's count can be.

import ../calendar { Position }
import ../policy { is_in_range }
import ../promises/timeline { Timeline, start_of_time }
import ./progress { counts_all }

// A count never reaches back across a long break, and never starts again in unbroken counted time.
pub proof fn shift_progress_is_bounded(timeline: Timeline, start: Moment, at: Position) {
  (from, now) = (start.micros(), at.now.micros())

  require is_in_range(timeline.rule.threshold), from <= now

  claim if timeline.rule.threshold is :in_shift(_, longest_break) {
    (if timeline.is_idle(from - longest_break.micros() - 1, from) {
      timeline.progress(at) <= now - from
    }) and if counts_all(timeline, from, now) { timeline.progress(at) >= now - from }
  }

  if timeline.rule.threshold is :in_shift(_, longest_break) {
    shift_start_is_bounded(timeline, longest_break.micros(), from, now)
  }
}

proof fn shift_start_is_bounded(timeline: Timeline, longest_break: Int, from: Int, now: Int) {
  require longest_break >= 0, start_of_time <= from <= now

  start = timeline.shift_start(longest_break, now)
  claim if timeline.counts_none(from - longest_break - 1, from) { from <= start }
  claim if counts_all(timeline, from, now) { start <= from }

  decreases now - from

  if from < now {
    shift_start_is_bounded(timeline, longest_break, from, now - 1)
  }
}
