// One rule's progress toward its threshold.
//
// A meter remembers only the time that its rule has counted. Nothing resets it at a boundary: a
// reading works out how much of what it remembers still applies.

part proofs/meter

import ./calendar { Calendar, Position }
import ./policy { is_in_range }
import ./promises/timeline { Timeline, start_of_time }
import ./proofs/progress { carries_over, has_gap, has_step, progress_after_step, run_lasts }
import ./proofs/rests { is_latest_short_rest, rest_over_activity }
import ./rule { RestPremium, Rule, Run, is_told_to_ignore }
import ./rule_windows { is_allowed }

// The day and the week that the latest counted time was in, and when it ended.
data LatestCounted { day: Size, week: Size, end: Moment }

// A rest gap is a gap in the activity that's longer than a short-rest rule's longest break. Only
// idle time makes one, whereas ignored time can also end the shift of an `:in_shift` rule.
data ShortRest {
  // If the latest counted time followed a short rest, when that rest began.
  began: Moment? = none,
  // Whether there's been a rest gap since the latest counted time.
  has_rest_gap: Bool = false,
}

internal type Meter {
  // For every kind of rule.
  pub readonly rule: Rule,
  latest: LatestCounted? = none,

  // For every kind but `:short_rest`: the time that had gone toward the threshold at `latest.end`.
  time: Duration = 0s,

  // Only for `:consecutive_day`: the first day of the run that `latest` was in.
  run_began: Size = 0,

  // Only for `:short_rest`.
  short_rest: ShortRest = ShortRest {},
}
  claim @time >= 0s

// A reading holds until the next boundary, edge of a window or gap in the activity, at most.
internal type Reading = reached | reached_for(Duration) | short_by(Duration) | out_of_reach

internal fn Reading.is_reached(self) -> Bool { self is :reached | :reached_for(_) }

internal fn Meter.new(rule: Rule) -> Meter { Meter { rule } }

// This and `time_counted` are inline, since calling them makes `classify` about a tenth slower.
internal inline fn Meter.reading(self, calendar: Calendar, at: Position) -> Reading {
  claim if result is :reached_for(left) | :short_by(left) { left > 0s }

  match @rule.threshold {
    :daily(after) | :weekly(after) | :run_of_days(after, _) | :in_shift(after, _) =>
      @time_reading(after, calendar, at)
    :consecutive_day(day, after, run) => {
      day_of_run = at.day - @first_day_of_run(run, at) + 1
      if day_of_run >= day { @time_reading(after, calendar, at) } else { :out_of_reach }
    }
    :short_rest(minimum, _, applies) => @rest_reading(minimum, applies, at.now)
    :in_window(set, after) => {
      is_inside = calendar.window_at(set, at.now) is not none
      if is_inside { @time_reading(after, calendar, at) } else { :out_of_reach }
    }
  }
}

internal fn Meter.can_claim(self, calendar: Calendar, at: Position) -> Bool {
  @reading(calendar, at).is_reached() and is_allowed(@rule, calendar, at.now)
}

// Takes in a stretch of activity from `at` to `end`, which crosses no boundary, and no edge of the
// rule's windows.
internal fn Meter.record(
  edit self,
  calendar: Calendar,
  at: Position,
  end: Moment,
  claimant: Text?,
) {
  proved require at.now <= end

  // Time that the rule is told to ignore leaves no trace.
  claim if is_told_to_ignore(@rule, claimant) { self == old self }
  claim @has_recorded(old self, calendar, at, end, claimant)

  if not @rule.counts_time_of(claimant) { return }
  match @rule.threshold {
    :consecutive_day(_, _, run) => @run_began = @first_day_of_run(run, at)
    :short_rest(minimum, _, _) => @short_rest.began = @start_of_short_rest(minimum, at.now)
    :daily(_) | :weekly(_) | :run_of_days(_, _) | :in_window(_, _) | :in_shift(_, _) => {}
  }

  @time = @time_counted(calendar, at) + (end - at.now)
  @latest = LatestCounted { day: at.day, week: at.week, end }
  @short_rest.has_rest_gap = false
}

// Takes in a gap between two intervals, for a short-rest rule. Ignored time isn't one, or it could
// put a short rest in the middle of unbroken activity.
internal fn Meter.record_gap(edit self, gap: Duration) {
  claim @has_recorded_gap(old self, gap)

  if @rule.threshold is :short_rest(_, longest_break, _) and gap > longest_break {
    @short_rest.has_rest_gap = true
  }
}

fn Meter.time_reading(self, after: Duration, calendar: Calendar, at: Position) -> Reading {
  counted = @time_counted(calendar, at)
  if counted >= after { :reached } else { :short_by(after - counted) }
}

inline fn Meter.time_counted(self, calendar: Calendar, at: Position) -> Duration {
  latest = @latest else return 0s
  still_applies = match @rule.threshold {
    :daily(_) => at.day == latest.day
    :weekly(_) => at.week == latest.week
    :run_of_days(_, run) => is_same_run(run, latest, at)
    :consecutive_day(_, _, run) => at.day == latest.day and is_same_run(run, latest, at)
    :short_rest(_, _, _) => false
    :in_window(set, _) =>
      calendar.window_at(set, at.now) is some(window) and window.start < latest.end
    // Ignored time is a break too. If it kept a shift going, it would bring the threshold closer.
    :in_shift(_, longest_break) => at.now - latest.end <= longest_break
  }

  if still_applies { @time } else { 0s }
}

fn Meter.first_day_of_run(self, run: Run, at: Position) -> Size {
  if @latest is some(latest) and is_same_run(run, latest, at) { @run_began } else { at.day }
}

fn is_same_run(run: Run, latest: LatestCounted, at: Position) -> Bool {
  at.day <= latest.day + 1 and (run == :across_weeks or at.week == latest.week)
}

fn Meter.rest_reading(self, minimum: Duration, applies: RestPremium, now: Moment) -> Reading {
  began = @start_of_short_rest(minimum, now) else return :out_of_reach
  match applies {
    :whole_shift => :reached
    :until_rested if now - began < minimum => :reached_for(minimum - (now - began))
    :until_rested => :out_of_reach
  }
}

// If activity at `now` follows a short rest, with no full rest since, returns when it began.
fn Meter.start_of_short_rest(self, minimum: Duration, now: Moment) -> Moment? {
  latest = try @latest
  if now - latest.end >= minimum { return none }
  if @short_rest.has_rest_gap { latest.end } else { @short_rest.began }
}
