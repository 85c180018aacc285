// What it means for stretches to obey ranked rules, as `classify` promises that they do. None of
// this is compiled.

import ../calendar { Calendar, Position }
import ../intervals { is_active }
import ../rule { Rule }
import ../rule_windows { is_barred }
import ../stretches { Stretch }
import ./timeline { Timeline, goes_to }

pub spec fn obey_rules(stretches: [Stretch], calendar: Calendar, rules: [Rule]) -> Bool {
  every rank, rule in rules {
    every at: Position {
      if calendar.locates(at) {
        is_obeyed(Timeline { stretches, calendar, rule }, rules, rank, at)
      }
    }
  }
}

// While a rule's threshold is reached and its confinement allows it, the time goes to it or to a
// rule above it. Otherwise it gets none.
pub spec fn is_obeyed(timeline: Timeline, rules: [Rule], rank: Int, at: Position) -> Bool {
  every claimant: Text? {
    if goes_to(timeline.stretches, at.now.micros(), claimant) {
      if timeline.has_reached(at) and not is_barred(timeline.rule, timeline.calendar, at.now) {
        ranks_at_least(claimant, rules, rank)
      } else {
        claimant != timeline.rule.name
      }
    }
  }
}

pub spec fn ranks_at_least(claimant: Text?, rules: [Rule], rank: Int) -> Bool {
  any higher, rule in rules { higher <= rank and claimant == rule.name }
}

pub spec fn goes_to_rank_or_above(
  stretches: [Stretch],
  moment: Moment,
  rules: [Rule],
  rank: Int,
) -> Bool {
  any claimant: Text? {
    goes_to(stretches, moment.micros(), claimant) and ranks_at_least(claimant, rules, rank)
  }
}

// This reads the calendar's sets for itself, so that a slip in how a window is found would show.
pub spec fn keeps_to_its_windows(stretches: [Stretch], calendar: Calendar, rule: Rule) -> Bool {
  every moment: Moment {
    if goes_to(stretches, moment.micros(), rule.name) { may_get(rule, calendar, moment) }
  }
}

pub spec fn may_get(rule: Rule, calendar: Calendar, moment: Moment) -> Bool {
  (if rule.threshold is :in_window(set, _) { is_in_set(calendar, set, moment) })
    and (if rule.confined is :inside(set) { is_in_set(calendar, set, moment) })
    and if rule.confined is :outside(set) { not is_in_set(calendar, set, moment) }
}

spec fn is_in_set(calendar: Calendar, set: Text, moment: Moment) -> Bool {
  calendar.sets.get(set) is some(windows) and is_active(windows, moment)
}

// This looks for gaps and unbroken activity for itself, so that a slip in where a shift starts
// would show.
pub spec fn keep_to_their_shifts(stretches: [Stretch], calendar: Calendar, rules: [Rule]) -> Bool {
  every rank, rule in rules {
    every start: Moment {
      every now: Moment {
        if start <= now {
          is_neither_early_nor_late(Timeline { stretches, calendar, rule }, rules, rank, start, now)
        }
      }
    }
  }
}

pub spec fn is_neither_early_nor_late(
  timeline: Timeline,
  rules: [Rule],
  rank: Int,
  start: Moment,
  now: Moment,
) -> Bool {
  rule = timeline.rule
  :in_shift(after, longest_break) = rule.threshold else return true
  (from, to) = (start.micros(), now.micros())
  if to - from < after.micros() {
    if timeline.is_idle(from - longest_break.micros() - 1, from) {
      not goes_to(timeline.stretches, to, rule.name)
    }
  } else {
    is_unbroken = every time in from..=to { timeline.is_active(time) }
    if is_unbroken and rule.counts is :all and rule.confined is none {
      goes_to_rank_or_above(timeline.stretches, now, rules, rank)
    }
  }
}
