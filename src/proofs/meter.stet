// Why a meter's readings are true of the timeline that it has been recording.

part of meter

// What `Meter.record` does to a meter.
internal spec fn Meter.has_recorded(
  self,
  was: Meter,
  calendar: Calendar,
  at: Position,
  end: Moment,
  claimant: Text?,
) -> Bool {
  if is_told_to_ignore(was.rule, claimant) { return self == was }
  @rule == was.rule
    and @latest?.end == end
    and not @short_rest.has_rest_gap
    and (if @rule.threshold is :short_rest(minimum, _, _) {
      @short_rest.began == was.start_of_short_rest(minimum, at.now)
    })
    and @has_added_time(was, calendar, at, end)
}

spec fn Meter.has_added_time(
  self,
  was: Meter,
  calendar: Calendar,
  at: Position,
  end: Moment,
) -> Bool {
  every later: Position {
    (@time_counted(calendar, later)
        == if carries_over(@rule.threshold, calendar, at, end, later) {
          was.time_counted(calendar, at) + (end - at.now)
        } else {
          0s
        })
      and if @rule.threshold is :consecutive_day(_, _, run) {
        @first_day_of_run(run, later)
          == if run_lasts(run, at, later) { was.first_day_of_run(run, at) } else { later.day }
      }
  }
}

// A gap can be a rest gap, and changes nothing else.
internal spec fn Meter.has_recorded_gap(self, was: Meter, gap: Duration) -> Bool {
  is_rest_gap = was.rule.threshold is :short_rest(_, longest_break, _) and gap > longest_break
  has_rest_gap = was.short_rest.has_rest_gap or is_rest_gap
  self == Meter { ..was, short_rest: ShortRest { ..was.short_rest, has_rest_gap } }
}

// The meter has taken in all of the timeline before `now`.
internal spec fn Meter.is_in_step(self, timeline: Timeline, now: Moment) -> Bool {
  opaque
  @rule == timeline.rule
    and is_in_range(@rule.threshold)
    and @shows_rest(timeline, now)
    and every at: Position {
      if timeline.calendar.locates(at)
          and now <= at.now
          and timeline.counts_none(now.micros(), at.now.micros()) {
        @shows_progress(timeline, at)
      }
    }
}

spec fn Meter.shows_progress(self, timeline: Timeline, at: Position) -> Bool {
  @time_counted(timeline.calendar, at).micros() == timeline.progress(at)
    and if @rule.threshold is :consecutive_day(_, _, run) {
      @first_day_of_run(run, at) == timeline.first_day_of_run(run, at)
    }
}

spec fn Meter.shows_rest(self, timeline: Timeline, now: Moment) -> Bool {
  if @rule.threshold is not :short_rest(_, _, _) { return true }
  latest = @latest else return timeline.counts_none(start_of_time, now.micros())
  stopped = latest.end.micros()
  latest.end <= now
    and timeline.counts(stopped - 1)
    and timeline.counts_none(stopped, now.micros())
    and @short_rest.has_rest_gap == timeline.has_rest_gap(stopped, now.micros())
    and is_latest_short_rest(timeline, @short_rest.began, stopped)
}

proof fn meter_finds_short_rest(meter: Meter, timeline: Timeline, now: Moment) {
  require meter.is_in_step(timeline, now)
  claim if meter.rule.threshold is :short_rest(minimum, _, _) {
    is_latest_short_rest(timeline, meter.start_of_short_rest(minimum, now), now.micros())
  }
}

internal proof fn record_keeps_step(
  was: Meter,
  meter: Meter,
  timeline: Timeline,
  at: Position,
  end: Moment,
  claimant: Text?,
) {
  require was.is_in_step(timeline, at.now), has_step(timeline, at, end, claimant)
  require meter.has_recorded(was, timeline.calendar, at, end, claimant)
  claim meter.is_in_step(timeline, end)

  if not is_told_to_ignore(was.rule, claimant) {
    prove every later: Position {
      if timeline.calendar.locates(later)
          and end <= later.now
          and timeline.counts_none(end.micros(), later.now.micros()) {
        meter.shows_progress(timeline, later)
      }
    } by {
      progress_after_step(timeline, at, end, later)
    }
  }
}

internal proof fn gap_keeps_step(
  was: Meter,
  meter: Meter,
  timeline: Timeline,
  start: Moment,
  end: Moment,
) {
  require was.is_in_step(timeline, start), has_gap(timeline, start.micros(), end.micros())
  require meter.has_recorded_gap(was, end - start)
  claim meter.is_in_step(timeline, end)
}

// A reading at the start of a step says whether the threshold is reached at `inside`.
internal proof fn reading_holds(
  meter: Meter,
  timeline: Timeline,
  at: Position,
  end: Moment,
  claimant: Text?,
  inside: Position,
) {
  require meter.is_in_step(timeline, at.now), has_step(timeline, at, end, claimant)
  require timeline.calendar.locates(inside), at.now <= inside.now < end

  is_ignored = is_told_to_ignore(meter.rule, claimant)
  claim match meter.reading(timeline.calendar, at) {
    :reached => is_ignored or timeline.has_reached(inside)
    :reached_for(left) => is_ignored or left < end - at.now or timeline.has_reached(inside)
    :short_by(left) => (not is_ignored and left < end - at.now) or not timeline.has_reached(inside)
    :out_of_reach => not timeline.has_reached(inside)
  }

  // The meter knows the latest short rest when the step starts, and no new one begins inside it.
  if meter.rule.threshold is :short_rest(_, _, _) {
    meter_finds_short_rest(meter, timeline, at.now)
    rest_over_activity(timeline, at.now.micros(), inside.now.micros())
  }
}
