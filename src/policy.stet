// Rules in order of rank, and the checks that make them a policy.

import ./calendar { Period }
import ./needs { is_needed, needs_period }
import ./rule { Rule, Threshold }

pub type Policy { pub readonly rules: List<Rule>, pub readonly base_class: Text }
  claim have_different_names(@rules)
  claim every rule in @rules { is_in_range(rule.threshold) }

pub data InvalidRule { name: Text, problem: RuleProblem }

// Each of these would otherwise give wrong totals with no sign of it.
pub type RuleProblem =
  | duplicate_name
  | ignores_unknown_rule(Text)
  | ignores_itself
  | negative_duration
  | day_below_one
  | break_as_long_as_rest

pub InvalidRule is Shown {
  fn text(self) -> Text {
    "the rule \"{@name}\" " + match @problem {
      :duplicate_name => "has the same name as another"
      :ignores_unknown_rule(other) => "ignores \"{other}\", which isn't the name of a rule"
      :ignores_itself => "ignores itself"
      :negative_duration => "has a negative duration"
      :day_below_one => "starts before day 1 of a run"
      :break_as_long_as_rest => "could never apply, as its longest break is a full rest"
    }
  }
}

// The rules are in order of rank: time goes to the first one that has reached its threshold and
// isn't barred by its confinement, and has `base_class` if there's none.
pub fn Policy.new(rules: [Rule], base_class: Str = "regular") -> Policy fails InvalidRule {
  claim if succeeds { result.rules == rules and result.base_class == base_class }
  claim succeeds
    == (have_different_names(rules) and every rule in rules {
      is_in_range(rule.threshold) and ignores_only_others(rule, rules)
    })

  for rule in rules {
    if (naming_problem(rule, rules) else threshold_problem(rule.threshold)) is some(problem) {
      fail InvalidRule { name: rule.name, problem }
    }
  }

  Policy { rules, base_class }
}

fn naming_problem(rule: Rule, rules: [Rule]) -> RuleProblem? {
  if rules.count(other => other.name == rule.name) > 1 { return :duplicate_name }
  :all_except(ignored) = rule.counts else return none
  for name in ignored {
    if name == rule.name { return :ignores_itself }
    if not rules.any(other => other.name == name) { return :ignores_unknown_rule(name) }
  }

  none
}

fn threshold_problem(threshold: Threshold) -> RuleProblem? {
  match threshold {
    :short_rest(minimum, longest_break, _) => {
      if min(minimum, longest_break) < 0s { return :negative_duration }
      if longest_break >= minimum { :break_as_long_as_rest } else { none }
    }
    :consecutive_day(day, _, _) if day < 1 => :day_below_one
    :in_shift(_, longest_break) if longest_break < 0s => :negative_duration
    :daily(after)
      | :weekly(after)
      | :run_of_days(after, _)
      | :consecutive_day(_, after, _)
      | :in_window(_, after)
      | :in_shift(after, _) => if after < 0s { :negative_duration } else { none }
  }
}

pub spec fn have_different_names(rules: [Rule]) -> Bool {
  every lower in 0..rules.size {
    every higher in 0..lower { rules[higher].name != rules[lower].name }
  }
}

pub spec fn is_in_range(threshold: Threshold) -> Bool {
  match threshold {
    :daily(after) | :weekly(after) | :run_of_days(after, _) | :in_window(_, after) => after >= 0s
    :consecutive_day(day, after, _) => day >= 1 and after >= 0s
    :short_rest(minimum, longest_break, _) => 0s <= longest_break < minimum
    :in_shift(after, longest_break) => after >= 0s and longest_break >= 0s
  }
}

spec fn ignores_only_others(rule: Rule, rules: [Rule]) -> Bool {
  :all_except(names) = rule.counts else return true
  every name in names {
    name != rule.name and any other in rules { other.name == name }
  }
}

// The base class, and then the rules' classes in order of rank, each once.
pub fn Policy.classes(self) -> List<Text> {
  claim result.has(@base_class) and every rule in @rules { result.has(rule.class) }
  claim every class in result {
    class == @base_class or any rule in @rules { rule.class == class }
  }

  claim result.all_distinct(class => class)

  var classes: List<Text> = [@base_class]
  for rule in @rules { classes.push_unique(rule.class) }
  classes
}

// Whether some rule needs the calendar to have boundaries for this period.
pub fn Policy.needs(self, period: Period) -> Bool {
  claim result == is_needed(@rules, period)

  @rules.any(rule => needs_period(rule, period))
}
