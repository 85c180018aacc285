// Rules that compare two calls. This file is only here for its proofs.

import ./hours { Calendar, Interval, Policy, Report, Rule, classify }
import ./src/intervals { is_active, is_well_formed, join_touching, joined_form_is_unique }
import ./src/promises/comparisons {
  agree_on_named_sets, agree_where_needed, ignores_same_time, leaves_out_ignored,
}
import ./src/promises/obedience { goes_to_rank_or_above }
import ./src/promises/timeline { goes_to }
import ./src/proofs/independence {
  labels_decide_stretches, rule_keeps_its_time, rules_leave_no_choice, shift_keeps_its_time,
}
import ./src/report { micros_within, periods_add_up }

// Any two ways of writing the same time give the same report, or are both refused. So it changes
// nothing to split an interval into touching pieces, or to reorder them.
pub proof fn splitting_changes_nothing(
  whole: [Interval],
  pieces: [Interval],
  calendar: Calendar,
  policy: Policy,
) {
  require is_well_formed(whole), is_well_formed(pieces)
  require every moment: Moment { is_active(whole, moment) == is_active(pieces, moment) }
  claim if classify(whole, calendar, policy) returns report {
    classify(pieces, calendar, policy) == report
  }

  joined_form_is_unique(join_touching(whole), join_touching(pieces))
}

// A rule owes none of its time to time that it's told to ignore. If that had never been worked, and
// it were the only rule, it would still get every moment that it got.
pub proof fn ignored_time_never_helps(
  activity: [Interval],
  counted: [Interval],
  calendar: Calendar,
  policy: Policy,
  alone: Policy,
  rank: Int,
  report: Report,
  without: Report,
) {
  require 0 <= rank < policy.rules.size

  rule = policy.rules[rank]

  require alone.rules == [Rule { ..rule, counts: :all }]
  require classify(activity, calendar, policy) == report
  require leaves_out_ignored(counted, report.stretches, rule)
  require classify(counted, calendar, alone) == without

  claim every time: Int {
    if goes_to(report.stretches, time, rule.name) { goes_to(without.stretches, time, rule.name) }
  } by {
    rule_keeps_its_time(
      report.stretches, without.stretches, counted, calendar, policy.rules, rank, time,
    )
  }
}

// Boundaries that a policy is said not to need can't change which rule gets any moment. So it's
// safe to accept activity that they don't cover.
pub proof fn unneeded_boundaries_change_nothing(
  activity: [Interval],
  calendar: Calendar,
  other_calendar: Calendar,
  policy: Policy,
  report: Report,
  other: Report,
) {
  require agree_where_needed(calendar, other_calendar, policy.rules)
  require classify(activity, calendar, policy) == report
  require classify(activity, other_calendar, policy) == other
  claim every time: Int {
    every claimant: Text? {
      goes_to(report.stretches, time, claimant) == goes_to(other.stretches, time, claimant)
    }
  } by {
    rules_leave_no_choice(report.stretches, other.stretches, calendar, other_calendar, policy, time)
  }
}

// Where the days and weeks begin makes no difference to a shift's count, even if other rules need
// them. What a shift rule gets with one calendar goes to it, or to a rule above it, with any other.
// If it ignores another rule, the boundaries could change which time that is, so it has to be the
// same.
pub proof fn boundaries_never_change_a_shift(
  activity: [Interval],
  calendar: Calendar,
  other_calendar: Calendar,
  policy: Policy,
  rank: Int,
  report: Report,
  other: Report,
) {
  require 0 <= rank < policy.rules.size

  rule = policy.rules[rank]

  require rule.threshold is :in_shift(_, _), agree_on_named_sets(calendar, other_calendar, [rule])
  require classify(activity, calendar, policy) == report
  require classify(activity, other_calendar, policy) == other
  require rule.counts is :all or ignores_same_time(rule, report.stretches, other.stretches)

  claim every moment: Moment {
    if goes_to(report.stretches, moment.micros(), rule.name) {
      goes_to_rank_or_above(other.stretches, moment, policy.rules, rank)
    }
  } by {
    shift_keeps_its_time(
      report.stretches, other.stretches, calendar, other_calendar, policy.rules, rank, moment,
    )
  }
}

// Calendars that differ only in sets that no rule names give the same report, or are both refused.
pub proof fn unnamed_sets_change_nothing(
  activity: [Interval],
  calendar: Calendar,
  other_calendar: Calendar,
  policy: Policy,
) {
  require calendar.days == other_calendar.days, calendar.weeks == other_calendar.weeks
  require agree_on_named_sets(calendar, other_calendar, policy.rules)
  claim if classify(activity, calendar, policy) returns report {
    classify(activity, other_calendar, policy) == report
  }

  if classify(activity, calendar, policy) returns report
      and classify(activity, other_calendar, policy) returns other {
    unneeded_boundaries_change_nothing(activity, calendar, other_calendar, policy, report, other)
    labels_decide_stretches(report.stretches, other.stretches, policy)
  }
}

// No time is lost or paid twice where one pay period ends and the next begins.
pub proof fn pay_periods_add_up(
  report: Report,
  start: Moment,
  middle: Moment,
  end: Moment,
  whole: Report,
  first: Report,
  second: Report,
) {
  require start <= middle <= end
  require report.during(Interval { start, end }) == whole
  require report.during(Interval { start, end: middle }) == first
  require report.during(Interval { start: middle, end }) == second
  claim every class, _ in report.totals {
    whole.totals[class].micros() == first.totals[class].micros() + second.totals[class].micros()
  } by {
    // Each total is the class's time in that period.
    prove whole.totals[class].micros()
        == micros_within(report.stretches, class, Interval { start, end })
      and first.totals[class].micros()
        == micros_within(report.stretches, class, Interval { start, end: middle })
      and second.totals[class].micros()
        == micros_within(report.stretches, class, Interval { start: middle, end })
    periods_add_up(report.stretches, class, start, middle, end)
  }
}
