// How a rule's progress changes over time that it counts, and over time that it doesn't.

part of timeline

internal spec fn Timeline.counts_all(self, from: Int, to: Int) -> Bool {
  every time in from..to { @counts(time) }
}

// From `at` to `end` there's no boundary, and there's activity that went to `claimant`.
internal spec fn Timeline.has_step(self, at: Position, end: Moment, claimant: Text?) -> Bool {
  (from, to) = (at.now.micros(), end.micros())
  @calendar.is_step(at, end)
    and (every time in from..to { @is_active(time) })
    and if is_told_to_ignore(@rule, claimant) {
      @counts_none(from, to)
    } else {
      @counts_all(from, to)
    }
}

// Activity stops at `from`, and doesn't start again before `to`.
internal spec fn Timeline.has_gap(self, from: Int, to: Int) -> Bool {
  from < to and @is_active(from - 1) and @is_idle(from, to)
}

proof fn count_goes_on(timeline: Timeline, from: Int, middle: Int, to: Int) {
  require middle <= to
  claim if timeline.counts_none(middle, to) {
    timeline.counted(from, to) == timeline.counted(from, middle)
  }

  claim if from <= middle and timeline.counts_all(middle, to) {
    timeline.counted(from, to) == timeline.counted(from, middle) + to - middle
  }

  decreases to - middle

  if middle < to { count_goes_on(timeline, from, middle, to - 1) }
}

internal proof fn no_progress_at_first(timeline: Timeline, at: Position) {
  require timeline.calendar.locates(at), timeline.counts_none(start_of_time, at.now.micros())
  claim timeline.progress(at) == 0
    and every run: Run { timeline.first_day_of_run(run, at) == at.day }

  count_goes_on(timeline, timeline.count_start(at), start_of_time, at.now.micros())
}

// Up to the next boundary, progress grows by just the time that's counted.
internal proof fn progress_within_step(timeline: Timeline, at: Position, later: Position) {
  require timeline.calendar.locates(at)
  require at.now <= later.now, at.day == later.day, at.week == later.week

  (from, to) = (at.now.micros(), later.now.micros())
  claim if timeline.counts_none(from, to) { timeline.progress(later) == timeline.progress(at) }
  claim if timeline.counts_all(from, to) and timeline.rule.threshold is not :short_rest(_, _, _) {
    timeline.progress(later) == timeline.progress(at) + to - from
  }

  count_goes_on(timeline, timeline.count_start(at), from, to)
}

// After counted time, progress is kept or lost as a whole until there's more.
internal proof fn progress_after_step(
  timeline: Timeline,
  at: Position,
  end: Moment,
  later: Position,
) {
  require timeline.calendar.is_step(at, end), timeline.calendar.locates(later), end <= later.now
  require timeline.counts_all(at.now.micros(), end.micros())
  require timeline.counts_none(end.micros(), later.now.micros())
  claim timeline.progress(later)
    == if carries_over(timeline.rule.threshold, at, later) {
      timeline.progress(at) + end.micros() - at.now.micros()
    } else {
      0
    }

  claim every run: Run {
    timeline.first_day_of_run(run, later)
      == if run_lasts(run, at, later) { timeline.first_day_of_run(run, at) } else { later.day }
  }

  run_after_step(timeline, :within_week, at, end, later)
  run_after_step(timeline, :across_weeks, at, end, later)
  prove timeline.count_start(at) <= at.now.micros()
  prove if carries_over(timeline.rule.threshold, at, later) {
    timeline.count_start(later) == timeline.count_start(at)
  } else {
    timeline.count_start(later) >= end.micros()
  }

  count_goes_on(timeline, timeline.count_start(at), at.now.micros(), end.micros())
  count_goes_on(timeline, timeline.count_start(later), end.micros(), later.now.micros())
}

// Whether progress at `at` still stands at `later`, if no day in between has counted time.
internal spec fn carries_over(threshold: Threshold, at: Position, later: Position) -> Bool {
  match threshold {
    :daily(_) => later.day == at.day
    :weekly(_) => later.week == at.week
    :run_of_days(_, run) => run_lasts(run, at, later)
    :consecutive_day(_, _, run) => later.day == at.day and run_lasts(run, at, later)
    :short_rest(_, _, _) => false
  }
}

internal spec fn run_lasts(run: Run, at: Position, later: Position) -> Bool {
  later.day <= at.day + 1 and (run == :across_weeks or later.week == at.week)
}

proof fn run_after_step(timeline: Timeline, run: Run, at: Position, end: Moment, later: Position) {
  require timeline.calendar.is_step(at, end), timeline.calendar.locates(later), end <= later.now
  require timeline.counts(at.now.micros()), timeline.counts_none(end.micros(), later.now.micros())
  claim timeline.first_day_of_run(run, later)
    == if run_lasts(run, at, later) { timeline.first_day_of_run(run, at) } else { later.day }
}
