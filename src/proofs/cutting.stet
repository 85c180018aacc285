// Why each step of the cutting in stretches.stet keeps the rules obeyed.

import ../calendar { Calendar, Position }
import ../meter { Meter, gap_keeps_step, reading_holds, record_keeps_step }
import ../policy { Policy }
import ../promises/obedience { is_obeyed, obey_rules, ranks_at_least }
import ../promises/timeline { Timeline, goes_to }
import ../rule { Rule, is_told_to_ignore }
import ../rule_windows { is_barred, sees_no_edge }
import ../stretches { Stretch, are_in_order }

// All that the cutting needs to know of its meters and stretches, once it has reached `now`. It's
// said of every way that the stretches could go on, so that adding one disturbs nothing earlier.
pub spec fn is_on_track(
  meters: [Meter],
  stretches: [Stretch],
  calendar: Calendar,
  policy: Policy,
  now: Moment,
) -> Bool {
  opaque
  meters.size == policy.rules.size and every finished: List<Stretch> {
    every rank, rule in policy.rules {
      if agree_before(finished, stretches, now.micros()) {
        is_followed(
          meters[rank],
          Timeline { stretches: finished, calendar, rule },
          policy.rules,
          rank,
          now,
        )
      }
    }
  }
}

// Both give each time before `end`, which is in microseconds, to the same rule.
internal spec fn agree_before(a: [Stretch], b: [Stretch], end: Int) -> Bool {
  every time: Int {
    every claimant: Text? {
      if time < end { goes_to(a, time, claimant) == goes_to(b, time, claimant) }
    }
  }
}

// Up to `now`, one rule has been obeyed, and its meter has kept up.
spec fn is_followed(
  meter: Meter,
  timeline: Timeline,
  rules: [Rule],
  rank: Int,
  now: Moment,
) -> Bool {
  meter.is_in_step(timeline, now) and every at: Position {
    if timeline.calendar.locates(at) and at.now < now { is_obeyed(timeline, rules, rank, at) }
  }
}

// `after` labels time as `before` and `stretch` do, whether or not it joins them.
pub spec fn adds_label(before: [Stretch], after: [Stretch], stretch: Stretch) -> Bool {
  every time: Int {
    every claimant: Text? {
      goes_to(after, time, claimant)
        == if time < stretch.start.micros() {
          goes_to(before, time, claimant)
        } else {
          time < stretch.end.micros() and claimant == stretch.rule
        }
    }
  }
}

// The stretch's label and its end suit the meter of the rule with this rank.
pub spec fn suits(
  stretch: Stretch,
  meter: Meter,
  rules: [Rule],
  rank: Int,
  calendar: Calendar,
  at: Position,
) -> Bool {
  length = stretch.end - at.now
  suits_reached_rule = if is_barred(meter.rule, calendar, at.now) {
    stretch.rule != meter.rule.name
  } else {
    ranks_at_least(stretch.rule, rules, rank)
  }

  sees_no_edge(meter.rule, calendar, at.now, stretch.end) and match meter.reading(calendar, at) {
    :reached => suits_reached_rule
    :reached_for(left) => suits_reached_rule and length <= left
    :short_by(left) => stretch.rule != meter.rule.name
      and (is_told_to_ignore(meter.rule, stretch.rule) or length <= left)
    :out_of_reach => stretch.rule != meter.rule.name
  }
}

pub proof fn starts_on_track(meters: [Meter], calendar: Calendar, policy: Policy, now: Moment) {
  require meters.size == policy.rules.size
  require every rank, rule in policy.rules { meters[rank] == Meter.new(rule) }
  claim is_on_track(meters, [], calendar, policy, now)
}

pub proof fn stays_on_track(
  were: [Meter],
  meters: [Meter],
  before: [Stretch],
  after: [Stretch],
  stretch: Stretch,
  calendar: Calendar,
  policy: Policy,
  at: Position,
) {
  require calendar.is_step(at, stretch.end),
    at.now == stretch.start,
    adds_label(before, after, stretch)
  require is_on_track(were, before, calendar, policy, at.now), meters.size == were.size
  require every rank, was in were { suits(stretch, was, policy.rules, rank, calendar, at) }
  require every rank, was in were {
    meters[rank].has_recorded(was, calendar, at, stretch.end, stretch.rule)
  }

  claim is_on_track(meters, after, calendar, policy, stretch.end)

  prove every finished: List<Stretch> {
    every rank, rule in policy.rules {
      if agree_before(finished, after, stretch.end.micros()) {
        is_followed(
          meters[rank],
          Timeline { stretches: finished, calendar, rule },
          policy.rules,
          rank,
          stretch.end,
        )
      }
    }
  } by {
    step_is_followed(
      were[rank],
      meters[rank],
      Timeline { stretches: finished, calendar, rule },
      policy.rules,
      rank,
      stretch,
      at,
    )
  }
}

proof fn step_is_followed(
  was: Meter,
  meter: Meter,
  timeline: Timeline,
  rules: [Rule],
  rank: Int,
  stretch: Stretch,
  at: Position,
) {
  require is_followed(was, timeline, rules, rank, at.now),
    timeline.calendar.is_step(at, stretch.end)
  require every time in at.now.micros()..stretch.end.micros() {
    every claimant: Text? {
      goes_to(timeline.stretches, time, claimant) == (claimant == stretch.rule)
    }
  }

  require suits(stretch, was, rules, rank, timeline.calendar, at),
    meter.has_recorded(was, timeline.calendar, at, stretch.end, stretch.rule)
  claim is_followed(meter, timeline, rules, rank, stretch.end)

  record_keeps_step(was, meter, timeline, at, stretch.end, stretch.rule)
  prove every inside: Position {
    if timeline.calendar.locates(inside) and at.now <= inside.now < stretch.end {
      is_obeyed(timeline, rules, rank, inside)
    }
  } by {
    reading_holds(was, timeline, at, stretch.end, stretch.rule, inside)
  }
}

pub proof fn gap_stays_on_track(
  were: [Meter],
  meters: [Meter],
  stretches: [Stretch],
  calendar: Calendar,
  policy: Policy,
  start: Moment,
  end: Moment,
) {
  require start < end, are_in_order(stretches), stretches.last()?.end == start
  require is_on_track(were, stretches, calendar, policy, start), meters.size == were.size
  require every rank, was in were { meters[rank].has_recorded_gap(was, end - start) }
  claim is_on_track(meters, stretches, calendar, policy, end)

  prove goes_to(stretches, start.micros() - 1, stretches[stretches.size - 1].rule)
  prove every finished: List<Stretch> {
    every rank, rule in policy.rules {
      if agree_before(finished, stretches, end.micros()) {
        is_followed(
          meters[rank],
          Timeline { stretches: finished, calendar, rule },
          policy.rules,
          rank,
          end,
        )
      }
    }
  } by {
    gap_keeps_step(
      were[rank],
      meters[rank],
      Timeline { stretches: finished, calendar, rule },
      start,
      end,
    )
  }
}

pub proof fn ends_in_obedience(
  meters: [Meter],
  stretches: List<Stretch>,
  calendar: Calendar,
  policy: Policy,
  end: Moment,
) {
  require is_on_track(meters, stretches, calendar, policy, end)
  require every stretch in stretches { stretch.end <= end }
  claim obey_rules(stretches, calendar, policy.rules)

  // One way for the stretches to go on is to stop here.
  prove agree_before(stretches, stretches, end.micros())
}
