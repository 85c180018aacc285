// How a rule's progress changes over time that it counts, and over time that it doesn't.

import ../calendar { Calendar, Position }
import ../needs { depends_on }
import ../policy { is_in_range }
import ../promises/timeline { Timeline }
import ../rule { Run, Threshold, is_told_to_ignore }
import ../rule_windows { sees_no_edge }

pub spec fn counts_all(timeline: Timeline, from: Int, to: Int) -> Bool {
  every time in from..to { timeline.counts(time) }
}

// From `at` to `end` there's no boundary or edge, and there's activity that went to `claimant`.
pub spec fn has_step(timeline: Timeline, at: Position, end: Moment, claimant: Text?) -> Bool {
  (from, to) = (at.now.micros(), end.micros())
  timeline.calendar.is_step(at, end)
    and sees_no_edge(timeline.rule, timeline.calendar, at.now, end)
    and (every time in from..to { timeline.is_active(time) })
    and if is_told_to_ignore(timeline.rule, claimant) {
      timeline.counts_none(from, to)
    } else {
      counts_all(timeline, from, to)
    }
}

// Activity stops at `from`, and doesn't start again before `to`.
pub spec fn has_gap(timeline: Timeline, from: Int, to: Int) -> Bool {
  from < to and timeline.is_active(from - 1) and timeline.is_idle(from, to)
}

proof fn count_goes_on(timeline: Timeline, from: Int, middle: Int, to: Int) {
  require middle <= to
  claim if timeline.counts_none(middle, to) {
    timeline.counted(from, to) == timeline.counted(from, middle)
  }

  claim if from <= middle and counts_all(timeline, middle, to) {
    timeline.counted(from, to) == timeline.counted(from, middle) + to - middle
  }

  decreases to - middle

  if middle < to { count_goes_on(timeline, from, middle, to - 1) }
}

// After counted time, progress is kept or lost as a whole until there's more.
pub proof fn progress_after_step(timeline: Timeline, at: Position, end: Moment, later: Position) {
  require timeline.calendar.is_step(at, end), timeline.calendar.locates(later), end <= later.now
  require sees_no_edge(timeline.rule, timeline.calendar, at.now, end)
  require counts_all(timeline, at.now.micros(), end.micros())
  require timeline.counts_none(end.micros(), later.now.micros())
  claim timeline.progress(later)
    == if carries_over(timeline.rule.threshold, timeline.calendar, at, end, later) {
      timeline.progress(at) + end.micros() - at.now.micros()
    } else {
      0
    }

  // The step's day has counted time, and any day between it and `later` is a day off.
  claim every run: Run {
    timeline.first_day_of_run(run, later)
      == if run_lasts(run, at, later) { timeline.first_day_of_run(run, at) } else { later.day }
  } by {
    run_after_step(timeline, run, at, end, later)
  }

  count_goes_on(timeline, timeline.count_start(at), at.now.micros(), end.micros())
}

// Whether progress from `at` to `end` still stands at `later`, if nothing is counted in between.
pub spec fn carries_over(
  threshold: Threshold,
  calendar: Calendar,
  at: Position,
  end: Moment,
  later: Position,
) -> Bool {
  match threshold {
    :daily(_) => later.day == at.day
    :weekly(_) => later.week == at.week
    :run_of_days(_, run) => run_lasts(run, at, later)
    :consecutive_day(_, _, run) => later.day == at.day and run_lasts(run, at, later)
    :short_rest(_, _, _) => false
    :in_window(set, _) =>
      calendar.window_around(set, later.now) is some(window) and window.start < end
    :in_shift(_, longest_break) => later.now - end <= longest_break
  }
}

pub spec fn run_lasts(run: Run, at: Position, later: Position) -> Bool {
  later.day <= at.day + 1 and (run == :across_weeks or later.week == at.week)
}

proof fn run_after_step(timeline: Timeline, run: Run, at: Position, end: Moment, later: Position) {
  require timeline.calendar.is_step(at, end), timeline.calendar.locates(later), end <= later.now
  require timeline.counts(at.now.micros()), timeline.counts_none(end.micros(), later.now.micros())
  claim timeline.first_day_of_run(run, later)
    == if run_lasts(run, at, later) { timeline.first_day_of_run(run, at) } else { later.day }
}

// If a threshold is reached, it's also reached in any timeline that has counted the same time so
// far, and has been idle at least as much.
pub proof fn only_counted_time_matters(a: Timeline, b: Timeline, at_a: Position, at_b: Position) {
  threshold = a.rule.threshold
  now = at_a.now.micros()

  require is_in_range(threshold), b.rule.threshold == threshold, at_a.now == at_b.now
  require a.calendar.locates(at_a), b.calendar.locates(at_b)
  require if depends_on(threshold, :day) { a.calendar.days == b.calendar.days }
  require if depends_on(threshold, :week) { a.calendar.weeks == b.calendar.weeks }
  require if threshold is :in_window(set, _) {
    a.calendar.window_around(set, at_a.now) == b.calendar.window_around(set, at_a.now)
  }

  require count_alike(a, b, now)
  require every time: Int {
    if time < now and b.is_active(time) { a.is_active(time) }
  }

  claim if a.has_reached(at_a) { b.has_reached(at_b) }

  // Going back a day at a time, both find the same day off, so their runs start together.
  if threshold is :run_of_days(_, run) | :consecutive_day(_, _, run) {
    same_last_day_off(a, b, at_a.day, a.run_limit(run, at_a), now)
  }
}

spec fn count_alike(a: Timeline, b: Timeline, now: Int) -> Bool {
  every time: Int {
    if time < now { a.counts(time) == b.counts(time) }
  }
}

proof fn same_last_day_off(a: Timeline, b: Timeline, day: Int, limit: Int, now: Int) {
  require count_alike(a, b, now), a.calendar.days == b.calendar.days
  require day <= a.calendar.days.size, a.day_start(day) <= now
  claim a.day_after_last_day_off(day, limit) == b.day_after_last_day_off(day, limit)

  if day > 0 { same_last_day_off(a, b, day - 1, limit, now) }
}
