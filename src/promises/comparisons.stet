// How two calls have to be alike for the promises in proved.stet to hold. None of this is compiled.

import ../calendar { Calendar }
import ../intervals { Interval, is_active }
import ../needs { is_needed }
import ../rule { Rule, is_told_to_ignore, names_set }
import ../stretches { Stretch }
import ./timeline { goes_to }

// `counted` has the time of `stretches`, without what the rule is told to ignore.
pub spec fn leaves_out_ignored(counted: [Interval], stretches: [Stretch], rule: Rule) -> Bool {
  every moment: Moment {
    is_active(counted, moment) == any stretch in stretches {
      stretch.start <= moment < stretch.end and not is_told_to_ignore(rule, stretch.rule)
    }
  }
}

pub spec fn agree_where_needed(a: Calendar, b: Calendar, rules: [Rule]) -> Bool {
  (if is_needed(rules, :day) { a.days == b.days })
    and (if is_needed(rules, :week) { a.weeks == b.weeks })
    and agree_on_named_sets(a, b, rules)
}

pub spec fn agree_on_named_sets(a: Calendar, b: Calendar, rules: [Rule]) -> Bool {
  every rule in rules {
    every set: Text {
      if names_set(rule, set) { a.sets.get(set) == b.sets.get(set) }
    }
  }
}

pub spec fn ignores_same_time(rule: Rule, a: [Stretch], b: [Stretch]) -> Bool {
  every time: Int { is_ignored(rule, a, time) == is_ignored(rule, b, time) }
}

spec fn is_ignored(rule: Rule, stretches: [Stretch], time: Int) -> Bool {
  any claimant: Text? {
    goes_to(stretches, time, claimant) and is_told_to_ignore(rule, claimant)
  }
}
