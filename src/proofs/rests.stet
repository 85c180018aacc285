// How a short rest begins and ends, over activity and over gaps.

part of timeline

// The latest short rest that `now` follows began at `began`, which is none if there's no such rest.
internal spec fn Timeline.is_latest_short_rest(self, began: Moment?, now: Int) -> Bool {
  (if began is some(latest) { @follows_short_rest(latest.micros(), now) }) and every other: Int {
    if @follows_short_rest(other, now) { began is some(latest) and other <= latest.micros() }
  }
}

// Activity never starts a short rest, and counted activity never ends one.
internal proof fn rest_over_activity(timeline: Timeline, from: Int, to: Int) {
  require is_in_range(timeline.rule.threshold), from <= to
  require every time in from..to { timeline.is_active(time) }
  claim every began: Int {
    if timeline.follows_short_rest(began, to) { timeline.follows_short_rest(began, from) }
  } by {
    shift_ends_on_one_side(timeline, began, from, to)
  }

  claim every began: Int {
    if timeline.counts_all(from, to) and timeline.follows_short_rest(began, from) {
      timeline.follows_short_rest(began, to)
    }
  } by {
    full_rest_is_on_one_side(timeline, began, from, to)
  }
}

internal proof fn rest_after_counted_time(
  timeline: Timeline,
  minimum: Duration,
  began: Moment?,
  stopped: Moment,
  now: Moment,
) {
  require is_in_range(timeline.rule.threshold),
    timeline.rule.threshold is :short_rest(its_minimum, _, _) and its_minimum == minimum

  (from, to) = (stopped.micros(), now.micros())

  require from <= to, timeline.counts(from - 1), timeline.counts_none(from, to)
  require timeline.is_latest_short_rest(began, from)

  claim if now - stopped >= minimum {
    timeline.is_latest_short_rest(none, to)
  } else if timeline.ends_shift(from, to) {
    timeline.is_latest_short_rest(stopped, to)
  } else {
    timeline.is_latest_short_rest(began, to)
  }

  prove timeline.has_full_rest(from, to) == (now - stopped >= minimum) by {
    prove if now - stopped >= minimum { timeline.counts_none(from, from + minimum.micros()) }
  }

  prove every other: Int {
    timeline.follows_short_rest(other, to)
      == (other <= from
        and timeline.counts(other - 1)
        and (timeline.ends_shift(other, from) or timeline.ends_shift(from, to))
        and not timeline.has_full_rest(other, from)
        and not timeline.has_full_rest(from, to))
  } by {
    shift_ends_on_one_side(timeline, other, from, to)
    full_rest_is_on_one_side(timeline, other, from, to)
  }
}

// A gap can't reach across activity.
proof fn shift_ends_on_one_side(timeline: Timeline, from: Int, middle: Int, to: Int) {
  require is_in_range(timeline.rule.threshold), middle <= to
  require middle == to or timeline.is_active(middle - 1) or timeline.is_active(middle)
  claim if from <= middle {
    timeline.ends_shift(from, to)
      == (timeline.ends_shift(from, middle) or timeline.ends_shift(middle, to))
  }
}

// A rest can't reach across counted time.
proof fn full_rest_is_on_one_side(timeline: Timeline, from: Int, middle: Int, to: Int) {
  require is_in_range(timeline.rule.threshold), middle <= to
  require middle == to or timeline.counts(middle - 1) or timeline.counts(middle)
  claim if from <= middle {
    timeline.has_full_rest(from, to)
      == (timeline.has_full_rest(from, middle) or timeline.has_full_rest(middle, to))
  }
}

internal proof fn long_gap_ends_shift(timeline: Timeline, stopped: Int, from: Int, to: Int) {
  require is_in_range(timeline.rule.threshold), stopped <= from, timeline.has_gap(from, to)
  claim if timeline.rule.threshold is :short_rest(_, longest_break, _) {
    timeline.ends_shift(stopped, to)
      == (timeline.ends_shift(stopped, from) or to - from > longest_break.micros())
  }

  shift_ends_on_one_side(timeline, stopped, from, to)
  prove if timeline.rule.threshold is :short_rest(_, longest_break, _)
      and to - from > longest_break.micros() {
    timeline.is_idle(from, from + longest_break.micros() + 1)
  }
}
