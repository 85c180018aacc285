// Where a calendar's windows let a rule claim time, and when that can next change.

import ./calendar { Calendar }
import ./rule { Rule }

// Whether the rule's confinement lets it claim time at `now`.
internal fn is_allowed(rule: Rule, calendar: Calendar, now: Moment) -> Bool {
  claim result == not is_barred(rule, calendar, now)

  match rule.confined {
    none => true
    :inside(set) => calendar.window_at(set, now) is not none
    :outside(set) => calendar.window_at(set, now) is none
  }
}

internal spec fn is_barred(rule: Rule, calendar: Calendar, moment: Moment) -> Bool {
  (rule.confined is :inside(set) and calendar.window_around(set, moment) is none)
    or (rule.confined is :outside(set) and calendar.window_around(set, moment) is not none)
}

// Returns the first edge after `now` of a window in a set that the rule names, or `limit` if that
// comes sooner.
internal fn next_edge(rule: Rule, calendar: Calendar, now: Moment, limit: Moment) -> Moment {
  proved require now < limit
  claim now < result <= limit and sees_no_edge(rule, calendar, now, result)

  var edge = limit
  rule.visit_sets(set => { edge = calendar.next_edge(set, now, edge) })
  edge
}

internal spec fn sees_no_edge(rule: Rule, calendar: Calendar, start: Moment, end: Moment) -> Bool {
  (if rule.threshold is :in_window(set, _) { calendar.has_no_edge(set, start, end) })
    and if rule.confined is :inside(set) | :outside(set) { calendar.has_no_edge(set, start, end) }
}
