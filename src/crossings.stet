// What it means for stretches to obey ranked rules, and why each step of the cutting keeps that
// true. None of this is compiled.

import ./calendar { Calendar, Position }
import ./intervals { is_active }
import ./meter { Meter, gap_keeps_step, reading_holds, record_keeps_step }
import ./policy { Policy, is_in_range }
import ./rule { Rule, is_told_to_ignore }
import ./rule_windows { is_barred, sees_no_edge }
import ./stretches { Stretch, are_in_order }
import ./timeline { Timeline, goes_to, shift_progress_is_bounded }

pub spec fn obey_rules(stretches: [Stretch], calendar: Calendar, rules: [Rule]) -> Bool {
  every rank, rule in rules {
    every at: Position {
      if calendar.locates(at) {
        is_obeyed(Timeline { stretches, calendar, rule }, rules, rank, at)
      }
    }
  }
}

// While a rule's threshold is reached and its confinement allows it, the time goes to it or to a
// rule above it. Otherwise it gets none.
internal spec fn is_obeyed(timeline: Timeline, rules: [Rule], rank: Int, at: Position) -> Bool {
  every claimant: Text? {
    if goes_to(timeline.stretches, at.now.micros(), claimant) {
      if timeline.has_reached(at) and not is_barred(timeline.rule, timeline.calendar, at.now) {
        ranks_at_least(claimant, rules, rank)
      } else {
        claimant != timeline.rule.name
      }
    }
  }
}

internal spec fn ranks_at_least(claimant: Text?, rules: [Rule], rank: Int) -> Bool {
  any higher, rule in rules { higher <= rank and claimant == rule.name }
}

pub spec fn goes_to_rank_or_above(
  stretches: [Stretch],
  moment: Moment,
  rules: [Rule],
  rank: Int,
) -> Bool {
  any claimant: Text? {
    goes_to(stretches, moment.micros(), claimant) and ranks_at_least(claimant, rules, rank)
  }
}

// This reads the calendar's sets for itself, so that a slip in how a window is found would show.
pub spec fn keeps_to_its_windows(stretches: [Stretch], calendar: Calendar, rule: Rule) -> Bool {
  every moment: Moment {
    if goes_to(stretches, moment.micros(), rule.name) { may_get(rule, calendar, moment) }
  }
}

spec fn may_get(rule: Rule, calendar: Calendar, moment: Moment) -> Bool {
  (if rule.threshold is :in_window(set, _) { is_in_set(calendar, set, moment) })
    and (if rule.confined is :inside(set) { is_in_set(calendar, set, moment) })
    and if rule.confined is :outside(set) { not is_in_set(calendar, set, moment) }
}

spec fn is_in_set(calendar: Calendar, set: Text, moment: Moment) -> Bool {
  calendar.sets.get(set) is some(windows) and is_active(windows, moment)
}

pub proof fn obeyed_rules_keep_to_windows(
  stretches: List<Stretch>,
  calendar: Calendar,
  rules: [Rule],
) {
  require obey_rules(stretches, calendar, rules)
  claim every rule in rules { keeps_to_its_windows(stretches, calendar, rule) }

  prove every rank, rule in rules {
    every moment: Moment {
      if goes_to(stretches, moment.micros(), rule.name) { may_get(rule, calendar, moment) }
    }
  } by {
    at = calendar.position(moment)
    prove is_obeyed(Timeline { stretches, calendar, rule }, rules, rank, at)
  }
}

// This looks for gaps and unbroken activity for itself, so that a slip in where a shift starts
// would show.
pub spec fn keep_to_their_shifts(stretches: [Stretch], calendar: Calendar, rules: [Rule]) -> Bool {
  every rank, rule in rules {
    every start: Moment {
      every now: Moment {
        if start <= now {
          is_neither_early_nor_late(Timeline { stretches, calendar, rule }, rules, rank, start, now)
        }
      }
    }
  }
}

spec fn is_neither_early_nor_late(
  timeline: Timeline,
  rules: [Rule],
  rank: Int,
  start: Moment,
  now: Moment,
) -> Bool {
  rule = timeline.rule
  :in_shift(after, longest_break) = rule.threshold else return true
  (from, to) = (start.micros(), now.micros())
  if to - from < after.micros() {
    if timeline.is_idle(from - longest_break.micros() - 1, from) {
      not goes_to(timeline.stretches, to, rule.name)
    }
  } else {
    is_unbroken = every time in from..=to { timeline.is_active(time) }
    if is_unbroken and rule.counts is :all and rule.confined is none {
      goes_to_rank_or_above(timeline.stretches, now, rules, rank)
    }
  }
}

pub proof fn obeyed_rules_keep_to_shifts(
  stretches: List<Stretch>,
  calendar: Calendar,
  rules: [Rule],
) {
  require obey_rules(stretches, calendar, rules)
  require every rule in rules { is_in_range(rule.threshold) }
  claim keep_to_their_shifts(stretches, calendar, rules)

  prove every rank, rule in rules {
    every start: Moment {
      every now: Moment {
        if start <= now {
          is_neither_early_nor_late(Timeline { stretches, calendar, rule }, rules, rank, start, now)
        }
      }
    }
  } by {
    (timeline, at) = (Timeline { stretches, calendar, rule }, calendar.position(now))
    shift_progress_is_bounded(timeline, start, at)
  }
}

// All that the cutting needs to know of its meters and stretches, once it has reached `now`. It's
// said of every way that the stretches could go on, so that adding one disturbs nothing earlier.
internal spec fn is_on_track(
  meters: [Meter],
  stretches: [Stretch],
  calendar: Calendar,
  policy: Policy,
  now: Moment,
) -> Bool {
  opaque
  meters.size == policy.rules.size and every finished: List<Stretch> {
    every rank, rule in policy.rules {
      if agree_before(finished, stretches, now) {
        is_followed(
          meters[rank],
          Timeline { stretches: finished, calendar, rule },
          policy.rules,
          rank,
          now,
        )
      }
    }
  }
}

spec fn agree_before(a: [Stretch], b: [Stretch], now: Moment) -> Bool {
  every time: Int {
    every claimant: Text? {
      if time < now.micros() { goes_to(a, time, claimant) == goes_to(b, time, claimant) }
    }
  }
}

// Up to `now`, one rule has been obeyed, and its meter has kept up.
spec fn is_followed(
  meter: Meter,
  timeline: Timeline,
  rules: [Rule],
  rank: Int,
  now: Moment,
) -> Bool {
  meter.is_in_step(timeline, now) and every at: Position {
    if timeline.calendar.locates(at) and at.now < now { is_obeyed(timeline, rules, rank, at) }
  }
}

// `after` labels time as `before` and `stretch` do, whether or not it joins them.
internal spec fn adds_label(before: [Stretch], after: [Stretch], stretch: Stretch) -> Bool {
  every time: Int {
    every claimant: Text? {
      goes_to(after, time, claimant)
        == if time < stretch.start.micros() {
          goes_to(before, time, claimant)
        } else {
          time < stretch.end.micros() and claimant == stretch.rule
        }
    }
  }
}

// The stretch's label and its end suit the meter of the rule with this rank.
internal spec fn suits(
  stretch: Stretch,
  meter: Meter,
  rules: [Rule],
  rank: Int,
  calendar: Calendar,
  at: Position,
) -> Bool {
  length = stretch.end - at.now
  suits_reached_rule = if is_barred(meter.rule, calendar, at.now) {
    stretch.rule != meter.rule.name
  } else {
    ranks_at_least(stretch.rule, rules, rank)
  }

  sees_no_edge(meter.rule, calendar, at.now, stretch.end) and match meter.reading(calendar, at) {
    :reached => suits_reached_rule
    :reached_for(left) => suits_reached_rule and length <= left
    :short_by(left) => stretch.rule != meter.rule.name
      and (is_told_to_ignore(meter.rule, stretch.rule) or length <= left)
    :out_of_reach => stretch.rule != meter.rule.name
  }
}

internal proof fn starts_on_track(
  meters: [Meter],
  calendar: Calendar,
  policy: Policy,
  now: Moment,
) {
  require meters.size == policy.rules.size
  require every rank, rule in policy.rules { meters[rank] == Meter.new(rule) }
  claim is_on_track(meters, [], calendar, policy, now)
}

internal proof fn stays_on_track(
  were: [Meter],
  meters: [Meter],
  before: [Stretch],
  after: [Stretch],
  stretch: Stretch,
  calendar: Calendar,
  policy: Policy,
  at: Position,
) {
  require calendar.is_step(at, stretch.end),
    at.now == stretch.start,
    adds_label(before, after, stretch)
  require is_on_track(were, before, calendar, policy, at.now), meters.size == were.size
  require every rank, was in were { suits(stretch, was, policy.rules, rank, calendar, at) }
  require every rank, was in were {
    meters[rank].has_recorded(was, calendar, at, stretch.end, stretch.rule)
  }

  claim is_on_track(meters, after, calendar, policy, stretch.end)

  prove every finished: List<Stretch> {
    every rank, rule in policy.rules {
      if agree_before(finished, after, stretch.end) {
        is_followed(
          meters[rank],
          Timeline { stretches: finished, calendar, rule },
          policy.rules,
          rank,
          stretch.end,
        )
      }
    }
  } by {
    step_is_followed(
      were[rank],
      meters[rank],
      Timeline { stretches: finished, calendar, rule },
      policy.rules,
      rank,
      stretch,
      at,
    )
  }
}

proof fn step_is_followed(
  was: Meter,
  meter: Meter,
  timeline: Timeline,
  rules: [Rule],
  rank: Int,
  stretch: Stretch,
  at: Position,
) {
  require is_followed(was, timeline, rules, rank, at.now),
    timeline.calendar.is_step(at, stretch.end)
  require every time in at.now.micros()..stretch.end.micros() {
    every claimant: Text? {
      goes_to(timeline.stretches, time, claimant) == (claimant == stretch.rule)
    }
  }

  require suits(stretch, was, rules, rank, timeline.calendar, at),
    meter.has_recorded(was, timeline.calendar, at, stretch.end, stretch.rule)
  claim is_followed(meter, timeline, rules, rank, stretch.end)

  record_keeps_step(was, meter, timeline, at, stretch.end, stretch.rule)
  prove every inside: Position {
    if timeline.calendar.locates(inside) and at.now <= inside.now < stretch.end {
      is_obeyed(timeline, rules, rank, inside)
    }
  } by {
    reading_holds(was, timeline, at, stretch.end, stretch.rule, inside)
  }
}

internal proof fn gap_stays_on_track(
  were: [Meter],
  meters: [Meter],
  stretches: [Stretch],
  calendar: Calendar,
  policy: Policy,
  start: Moment,
  end: Moment,
) {
  require start < end, are_in_order(stretches), stretches.last()?.end == start
  require is_on_track(were, stretches, calendar, policy, start), meters.size == were.size
  require every rank, was in were { meters[rank].has_recorded_gap(was, end - start) }
  claim is_on_track(meters, stretches, calendar, policy, end)

  prove goes_to(stretches, start.micros() - 1, stretches[stretches.size - 1].rule)
  prove every finished: List<Stretch> {
    every rank, rule in policy.rules {
      if agree_before(finished, stretches, end) {
        is_followed(
          meters[rank],
          Timeline { stretches: finished, calendar, rule },
          policy.rules,
          rank,
          end,
        )
      }
    }
  } by {
    gap_keeps_step(
      were[rank],
      meters[rank],
      Timeline { stretches: finished, calendar, rule },
      start,
      end,
    )
  }
}

internal proof fn ends_in_obedience(
  meters: [Meter],
  stretches: List<Stretch>,
  calendar: Calendar,
  policy: Policy,
  end: Moment,
) {
  require is_on_track(meters, stretches, calendar, policy, end)
  require every stretch in stretches { stretch.end <= end }
  claim obey_rules(stretches, calendar, policy.rules)

  // One way for the stretches to go on is to stop here.
  prove agree_before(stretches, stretches, end)
}
