// What a rule's time doesn't depend on. None of this is compiled.

import ./calendar { Calendar }
import ./crossings { is_obeyed, obey_rules }
import ./intervals { Interval, is_active }
import ./policy { Rule, is_in_range, is_told_to_ignore }
import ./stretches { Stretch, is_classified }
import ./timeline { Timeline, goes_to, only_counted_time_matters }

// `counted` has the time of `stretches`, without what the rule is told to ignore.
pub spec fn leaves_out_ignored(counted: [Interval], stretches: [Stretch], rule: Rule) -> Bool {
  every moment: Moment {
    is_active(counted, moment) == any stretch in stretches {
      stretch.start <= moment < stretch.end and not is_told_to_ignore(rule, stretch.rule)
    }
  }
}

pub proof fn rule_keeps_its_time(
  all: List<Stretch>,
  alone: List<Stretch>,
  counted: [Interval],
  calendar: Calendar,
  rules: [Rule],
  rank: Int,
  time: Int,
) {
  require 0 <= rank < rules.size

  rule = rules[rank]
  only = Rule { ..rule, counts: :all }

  require is_in_range(rule.threshold)
  require obey_rules(all, calendar, rules), obey_rules(alone, calendar, [only])
  require leaves_out_ignored(counted, all, rule)
  require every moment: Moment { is_classified(alone, moment) == is_active(counted, moment) }
  require goes_to(all, time, rule.name)

  claim goes_to(alone, time, rule.name)

  with_ignored = Timeline { stretches: all, calendar, rule }
  without = Timeline { stretches: alone, calendar, rule: only }
  prove every earlier: Int { with_ignored.counts(earlier) == without.is_active(earlier) } by {
    if Moment.checked_from_micros(earlier) is some(moment) {
      prove with_ignored.counts(earlier) == is_active(counted, moment)
      prove without.is_active(earlier) == is_classified(alone, moment)
    }
  }

  if Moment.checked_from_micros(time) is some(now) {
    at = calendar.position(now)
    prove is_obeyed(with_ignored, rules, rank, at) and is_obeyed(without, [only], 0, at)
    only_counted_time_matters(with_ignored, without, at, at)
    prove with_ignored.counts(time)
  }
}
