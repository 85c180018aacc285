// The ranked rules that a user supplies.

import ./calendar { Calendar, Period }

// What has to happen before a rule can claim time. Only the time that the rule counts goes toward
// it.
pub type Threshold =
  // This much time in one day.
  | daily(after: Duration)
  // This much time in one week.
  | weekly(after: Duration)
  // This much time in one run of days.
  | run_of_days(after: Duration, run: Run)
  // This much time in one day, from this day of a run onward. A run starts with day 1.
  | consecutive_day(day: Int, after: Duration, run: Run)
  // A shift that starts less than `minimum` after the one before it ended. A gap in the activity
  // ends a shift only if it's longer than `longest_break`.
  | short_rest(minimum: Duration, longest_break: Duration, applies: RestPremium)
  // This much time in one window of the calendar's set with this name. Zero means all of the
  // window.
  | in_window(set: Text, after: Duration)
  // This much time in one shift. Zero means all of the shift. A shift ends when the rule has
  // counted nothing for longer than `longest_break`, so time that it ignores is a break too.
  | in_shift(after: Duration, longest_break: Duration)

// How much of a shift a short rest claims.
pub type RestPremium =
  // Up to the moment when the minimum rest would have been over.
  | until_rested
  | whole_shift

// A run is a series of days that each have some counted time. This says whether the end of a week
// ends it too.
pub type Run = within_week | across_weeks

// Whether time that another rule has claimed counts toward a rule's threshold. Time that no rule
// claims always counts, and so does the rule's own.
pub type Counting = all | unclaimed | all_except(rules: List<Text>)

// Keeps a rule to the windows of the calendar's set with this name, or out of them. Elsewhere it's
// passed over for the rules below it, but goes on counting.
pub type Confinement = inside(set: Text) | outside(set: Text)

// Rules have different names, but several may give time the same class.
pub data Rule {
  name: Text,
  class: Text,
  threshold: Threshold,
  counts: Counting,
  confined: Confinement? = none,
}

// Whether the rule counts time that went to the rule named `claimant`, or to none.
pub fn Rule.counts_time_of(self, claimant: Text?) -> Bool {
  claim result == not is_told_to_ignore(self, claimant)

  other = claimant else return true
  if other == @name { return true }
  match @counts {
    :all => true
    :unclaimed => false
    :all_except(ignored) => not ignored.has(other)
  }
}

pub spec fn is_told_to_ignore(rule: Rule, claimant: Text?) -> Bool {
  claimant is some(other)
    and other != rule.name
    and (rule.counts is :unclaimed or (rule.counts is :all_except(names) and names.has(other)))
}

// Whether the rule's confinement lets it claim time at `now`.
internal fn Rule.is_allowed(self, calendar: Calendar, now: Moment) -> Bool {
  claim result == not is_barred(self, calendar, now)

  match @confined {
    none => true
    :inside(set) => calendar.window_at(set, now) is not none
    :outside(set) => calendar.window_at(set, now) is none
  }
}

internal spec fn is_barred(rule: Rule, calendar: Calendar, moment: Moment) -> Bool {
  (rule.confined is :inside(set) and calendar.window_around(set, moment) is none)
    or (rule.confined is :outside(set) and calendar.window_around(set, moment) is not none)
}

// Returns the first edge after `now` of a window in a set that the rule names, or `limit` if that
// comes sooner.
internal fn Rule.next_edge(self, calendar: Calendar, now: Moment, limit: Moment) -> Moment {
  proved require now < limit
  claim now < result <= limit and sees_no_edge(self, calendar, now, result)

  var edge = limit
  if @threshold is :in_window(set, _) { edge = calendar.next_edge(set, now, edge) }
  if @confined is :inside(set) | :outside(set) { edge = calendar.next_edge(set, now, edge) }
  edge
}

internal spec fn sees_no_edge(rule: Rule, calendar: Calendar, start: Moment, end: Moment) -> Bool {
  (if rule.threshold is :in_window(set, _) { calendar.has_no_edge(set, start, end) })
    and if rule.confined is :inside(set) | :outside(set) { calendar.has_no_edge(set, start, end) }
}

pub type Policy { pub readonly rules: List<Rule>, pub readonly base_class: Text }
  claim have_different_names(@rules)
  claim every rule in @rules { is_in_range(rule.threshold) }

pub spec fn have_different_names(rules: [Rule]) -> Bool {
  every lower in 0..rules.size {
    every higher in 0..lower { rules[higher].name != rules[lower].name }
  }
}

pub spec fn is_in_range(threshold: Threshold) -> Bool {
  match threshold {
    :daily(after) | :weekly(after) | :run_of_days(after, _) | :in_window(_, after) => after >= 0s
    :consecutive_day(day, after, _) => day >= 1 and after >= 0s
    :short_rest(minimum, longest_break, _) => 0s <= longest_break < minimum
    :in_shift(after, longest_break) => after >= 0s and longest_break >= 0s
  }
}

spec fn ignores_only_others(rule: Rule, rules: [Rule]) -> Bool {
  :all_except(names) = rule.counts else return true
  every name in names {
    name != rule.name and any other in rules { other.name == name }
  }
}

pub data InvalidRule { name: Text, problem: RuleProblem }

// Each of these would otherwise give wrong totals with no sign of it.
pub type RuleProblem =
  | duplicate_name
  | ignores_unknown_rule(Text)
  | ignores_itself
  | negative_duration
  | day_below_one
  | break_as_long_as_rest

pub InvalidRule is Shown {
  fn text(self) -> Text {
    "the rule \"{@name}\" " + match @problem {
      :duplicate_name => "has the same name as another"
      :ignores_unknown_rule(other) => "ignores \"{other}\", which isn't the name of a rule"
      :ignores_itself => "ignores itself"
      :negative_duration => "has a negative duration"
      :day_below_one => "starts before day 1 of a run"
      :break_as_long_as_rest => "could never apply, as its longest break is a full rest"
    }
  }
}

// The rules are in order of rank: time goes to the first one whose threshold has been reached, and
// has `base_class` if there's none.
pub fn Policy.new(rules: [Rule], base_class: Str = "regular") -> Policy fails InvalidRule {
  claim if succeeds { result.rules == rules and result.base_class == base_class }
  claim succeeds
    == (have_different_names(rules) and every rule in rules {
      is_in_range(rule.threshold) and ignores_only_others(rule, rules)
    })

  for rule in rules {
    if (naming_problem(rule, rules) else threshold_problem(rule.threshold)) is some(problem) {
      fail InvalidRule { name: rule.name, problem }
    }
  }

  Policy { rules, base_class }
}

// The base class, and then the rules' classes in order of rank, each once.
pub fn Policy.classes(self) -> List<Text> {
  claim result.has(@base_class) and every rule in @rules { result.has(rule.class) }
  claim every class in result {
    class == @base_class or any rule in @rules { rule.class == class }
  }

  claim result.all_distinct(class => class)

  var classes: List<Text> = [@base_class]
  for rule in @rules { classes.push_unique(rule.class) }
  classes
}

// Whether some rule needs the calendar to have boundaries for this period. A set is only known to
// be complete for the calendar's days, so a rule that names one needs those.
pub fn Policy.needs(self, period: Period) -> Bool {
  claim result == is_needed(@rules, period)

  if period == :day and @rules.any(rule => rule.confined is not none) { return true }
  @rules.any(rule => match rule.threshold {
    :daily(_) | :in_window(_, _) => period == :day
    :weekly(_) => period == :week
    :run_of_days(_, run) | :consecutive_day(_, _, run) => period == :day or run == :within_week
    :short_rest(_, _, _) | :in_shift(_, _) => false
  })
}

pub spec fn is_needed(rules: [Rule], period: Period) -> Bool {
  any rule in rules {
    depends_on(rule.threshold, period)
      or (period == :day and (rule.threshold is :in_window(_, _) or rule.confined is not none))
  }
}

pub spec fn depends_on(threshold: Threshold, period: Period) -> Bool {
  match period {
    :day => threshold is :daily(_) | :run_of_days(_, _) | :consecutive_day(_, _, _)
    :week =>
      threshold is :weekly(_) | :run_of_days(_, :within_week) | :consecutive_day(_, _, :within_week)
  }
}

// A misspelled set would otherwise look like one with no windows.
pub data MissingSet { rule: Text, set: Text }

pub MissingSet is Shown {
  fn text(self) -> Text {
    "the rule \"{@rule}\" names the set \"{@set}\", which the calendar doesn't have"
  }
}

pub fn check_sets(rules: [Rule], calendar: Calendar) fails MissingSet {
  claim succeeds == have_their_sets(rules, calendar)
  claim if fails MissingSet { rule: name, set } {
    not calendar.sets.has(set) and any rule in rules { rule.name == name and names_set(rule, set) }
  }

  for rule in rules {
    if rule.threshold is :in_window(set, _) and not calendar.sets.has(set) {
      fail MissingSet { rule: rule.name, set }
    }

    if rule.confined is :inside(set) | :outside(set) and not calendar.sets.has(set) {
      fail MissingSet { rule: rule.name, set }
    }
  }
}

pub spec fn have_their_sets(rules: [Rule], calendar: Calendar) -> Bool {
  every rule in rules {
    every set: Text {
      if names_set(rule, set) { calendar.sets.has(set) }
    }
  }
}

pub spec fn names_set(rule: Rule, set: Text) -> Bool {
  (rule.threshold is :in_window(named, _) and named == set)
    or (rule.confined is :inside(named) | :outside(named) and named == set)
}

fn naming_problem(rule: Rule, rules: [Rule]) -> RuleProblem? {
  if rules.count(other => other.name == rule.name) > 1 { return :duplicate_name }
  :all_except(ignored) = rule.counts else return none
  for name in ignored {
    if name == rule.name { return :ignores_itself }
    if not rules.any(other => other.name == name) { return :ignores_unknown_rule(name) }
  }

  none
}

fn threshold_problem(threshold: Threshold) -> RuleProblem? {
  match threshold {
    :short_rest(minimum, longest_break, _) => {
      if min(minimum, longest_break) < 0s { return :negative_duration }
      if longest_break >= minimum { :break_as_long_as_rest } else { none }
    }
    :consecutive_day(day, _, _) if day < 1 => :day_below_one
    :in_shift(_, longest_break) if longest_break < 0s => :negative_duration
    :daily(after)
      | :weekly(after)
      | :run_of_days(after, _)
      | :consecutive_day(_, after, _)
      | :in_window(_, after)
      | :in_shift(after, _) => if after < 0s { :negative_duration } else { none }
  }
}
