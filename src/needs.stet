// What rules need of a calendar: its days, its weeks and the sets that they name.

import ./calendar { Calendar, Period }
import ./rule { Rule, Threshold, names_set }

// Whether the rule needs the calendar to have boundaries for this period. A set is only known to be
// complete for the calendar's days, so a rule that names one needs those.
internal fn needs_period(rule: Rule, period: Period) -> Bool {
  var names_a_set = false
  rule.visit_sets(_ => { names_a_set = true })
  counts_by(rule.threshold, period) or (period == :day and names_a_set)
}

fn counts_by(threshold: Threshold, period: Period) -> Bool {
  match threshold {
    :daily(_) => period == :day
    :weekly(_) => period == :week
    :run_of_days(_, run) | :consecutive_day(_, _, run) => period == :day or run == :within_week
    :short_rest(_, _, _) | :in_window(_, _) | :in_shift(_, _) => false
  }
}

pub spec fn is_needed(rules: [Rule], period: Period) -> Bool {
  any rule in rules {
    depends_on(rule.threshold, period)
      or (period == :day and (rule.threshold is :in_window(_, _) or rule.confined is not none))
  }
}

pub spec fn depends_on(threshold: Threshold, period: Period) -> Bool {
  match period {
    :day => threshold is :daily(_) | :run_of_days(_, _) | :consecutive_day(_, _, _)
    :week =>
      threshold is :weekly(_) | :run_of_days(_, :within_week) | :consecutive_day(_, _, :within_week)
  }
}

// A misspelled set would otherwise look like one with no windows.
pub data MissingSet { rule: Text, set: Text }

pub MissingSet is Shown {
  fn text(self) -> Text {
    "the rule \"{@rule}\" names the set \"{@set}\", which the calendar doesn't have"
  }
}

pub fn check_sets(rules: [Rule], calendar: Calendar) fails MissingSet {
  claim succeeds == have_their_sets(rules, calendar)
  claim if fails MissingSet { rule: name, set } {
    not calendar.sets.has(set) and any rule in rules { rule.name == name and names_set(rule, set) }
  }

  for rule in rules {
    rule.visit_sets(set => {
      if not calendar.sets.has(set) { fail MissingSet { rule: rule.name, set } }
    })
  }
}

pub spec fn have_their_sets(rules: [Rule], calendar: Calendar) -> Bool {
  every rule in rules {
    every set: Text {
      if names_set(rule, set) { calendar.sets.has(set) }
    }
  }
}
