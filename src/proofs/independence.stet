// Why a rule's time doesn't depend on the things that proved.stet says it doesn't.

import ../calendar { Calendar }
import ../intervals { Interval, is_active }
import ../policy { Policy, is_in_range }
import ../promises/comparisons {
  agree_on_named_sets, agree_where_needed, ignores_same_time, leaves_out_ignored,
}
import ../promises/obedience { goes_to_rank_or_above, is_obeyed, obey_rules, ranks_at_least }
import ../promises/timeline { Timeline, goes_to, start_of_time }
import ../rule { Rule }
import ../stretches {
  Stretch, are_in_order, has_class_of_rule, have_no_needless_cut, is_classified,
}
import ./cutting { agree_before }
import ./progress { only_counted_time_matters }

pub proof fn rule_keeps_its_time(
  all: List<Stretch>,
  alone: List<Stretch>,
  counted: [Interval],
  calendar: Calendar,
  rules: [Rule],
  rank: Int,
  time: Int,
) {
  require 0 <= rank < rules.size

  rule = rules[rank]
  only = Rule { ..rule, counts: :all }

  require is_in_range(rule.threshold)
  require obey_rules(all, calendar, rules), obey_rules(alone, calendar, [only])
  require leaves_out_ignored(counted, all, rule)
  require every moment: Moment { is_classified(alone, moment) == is_active(counted, moment) }
  require goes_to(all, time, rule.name)

  claim goes_to(alone, time, rule.name)

  with_ignored = Timeline { stretches: all, calendar, rule }
  without = Timeline { stretches: alone, calendar, rule: only }
  prove every earlier: Int { with_ignored.counts(earlier) == without.is_active(earlier) }

  if Moment.checked_from_micros(time) is some(now) {
    at = calendar.position(now)
    only_counted_time_matters(with_ignored, without, at, at)
  }
}

pub proof fn shift_keeps_its_time(
  a: List<Stretch>,
  b: List<Stretch>,
  calendar_a: Calendar,
  calendar_b: Calendar,
  rules: [Rule],
  rank: Int,
  now: Moment,
) {
  require 0 <= rank < rules.size

  rule = rules[rank]

  require rule.threshold is :in_shift(_, _), is_in_range(rule.threshold)
  require agree_on_named_sets(calendar_a, calendar_b, [rule])
  require obey_rules(a, calendar_a, rules), obey_rules(b, calendar_b, rules)
  require are_in_order(a), are_in_order(b), ignores_same_time(rule, a, b)
  require every moment: Moment { is_classified(a, moment) == is_classified(b, moment) }
  require goes_to(a, now.micros(), rule.name)

  claim goes_to_rank_or_above(b, now, rules, rank)

  first = Timeline { stretches: a, calendar: calendar_a, rule }
  second = Timeline { stretches: b, calendar: calendar_b, rule }
  prove every time: Int { first.is_active(time) == second.is_active(time) } by {
    if start_of_time <= time <= Int.max_value() and Moment.checked_from_micros(time) is some(then) {
      prove is_classified(a, then) == first.is_active(time)
    }
  }

  // Both have the same activity, and the rule ignores the same part of it.
  prove every time: Int { first.counts(time) == second.counts(time) }
  only_counted_time_matters(first, second, calendar_a.position(now), calendar_b.position(now))
}

// There's only one way to obey the rules, since the time before each moment decides who gets it.
pub proof fn rules_leave_no_choice(
  a: List<Stretch>,
  b: List<Stretch>,
  calendar_a: Calendar,
  calendar_b: Calendar,
  policy: Policy,
  time: Int,
) {
  require agree_where_needed(calendar_a, calendar_b, policy.rules)
  require obey_rules(a, calendar_a, policy.rules), obey_rules(b, calendar_b, policy.rules)
  require every stretch in a { has_class_of_rule(stretch, policy) }
  require every stretch in b { has_class_of_rule(stretch, policy) }
  require every moment: Moment { is_classified(a, moment) == is_classified(b, moment) }
  claim agree_before(a, b, time + 1)
  decreases time - start_of_time + 1

  if time >= start_of_time {
    rules_leave_no_choice(a, b, calendar_a, calendar_b, policy, time - 1)
  }

  if start_of_time <= time <= Int.max_value() and Moment.checked_from_micros(time) is some(now) {
    prove is_classified(a, now) == any claimant: Text? { goes_to(a, time, claimant) }

    // Both have activity now or neither does, and it goes to the same rule.
    prove every in_a: Text? {
      every in_b: Text? {
        if goes_to(a, time, in_a) and goes_to(b, time, in_b) { in_a == in_b }
      }
    } by {
      same_claimant(a, b, calendar_a, calendar_b, policy, now, in_a, in_b)
    }
  }
}

proof fn same_claimant(
  a: List<Stretch>,
  b: List<Stretch>,
  calendar_a: Calendar,
  calendar_b: Calendar,
  policy: Policy,
  now: Moment,
  in_a: Text?,
  in_b: Text?,
) {
  rules = policy.rules

  require agree_where_needed(calendar_a, calendar_b, rules), agree_before(a, b, now.micros())
  require obey_rules(a, calendar_a, rules), obey_rules(b, calendar_b, rules)
  require goes_to(a, now.micros(), in_a), goes_to(b, now.micros(), in_b)

  claim every rule in rules { (in_a == rule.name) == (in_b == rule.name) }

  (at_a, at_b) = (calendar_a.position(now), calendar_b.position(now))
  prove every rank, rule in rules {
    (if in_a == rule.name { ranks_at_least(in_b, rules, rank) })
      and if in_b == rule.name { ranks_at_least(in_a, rules, rank) }
  } by {
    first = Timeline { stretches: a, calendar: calendar_a, rule }
    second = Timeline { stretches: b, calendar: calendar_b, rule }
    only_counted_time_matters(first, second, at_a, at_b)
    only_counted_time_matters(second, first, at_b, at_a)
  }
}

// There's only one way to write some labeled time as stretches with no needless cut.
pub proof fn labels_decide_stretches(a: [Stretch], b: [Stretch], policy: Policy) {
  require are_in_order(a), have_no_needless_cut(a), are_in_order(b), have_no_needless_cut(b)
  require every stretch in a { has_class_of_rule(stretch, policy) }
  require every stretch in b { has_class_of_rule(stretch, policy) }
  require every time: Int {
    every claimant: Text? { goes_to(a, time, claimant) == goes_to(b, time, claimant) }
  }

  claim a == b
  decreases a.size

  if a.size > 0 {
    prove goes_to(a, a[0].start.micros(), a[0].rule)
      and not goes_to(a, a[0].end.micros(), a[0].rule)
  }

  if b.size > 0 {
    prove goes_to(b, b[0].start.micros(), b[0].rule)
      and not goes_to(b, b[0].end.micros(), b[0].rule)
  }

  if a.size > 0 and b.size > 0 {
    prove a[0] == b[0]
    labels_decide_stretches(a[1..], b[1..], policy)
  }
}
