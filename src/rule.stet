// A rule as a user writes it, which time it counts, and which sets it names.

// What has to happen before a rule can claim time. Only the time that the rule counts goes toward
// it.
pub type Threshold =
  // This much time in one day.
  | daily(after: Duration)
  // This much time in one week.
  | weekly(after: Duration)
  // This much time in one run of days.
  | run_of_days(after: Duration, run: Run)
  // This much time in one day, from this day of a run onward. A run starts with day 1.
  | consecutive_day(day: Int, after: Duration, run: Run)
  // A shift that starts less than `minimum` after the one before it ended. A gap in the activity
  // ends a shift only if it's longer than `longest_break`.
  | short_rest(minimum: Duration, longest_break: Duration, applies: RestPremium)
  // This much time in one window of the calendar's set with this name. Zero means all of the
  // window.
  | in_window(set: Text, after: Duration)
  // This much time in one shift. Zero means all of the shift. A shift ends when the rule has
  // counted nothing for longer than `longest_break`, so time that it ignores is a break too.
  | in_shift(after: Duration, longest_break: Duration)

// How much of a shift a short rest claims.
pub type RestPremium =
  // Up to the moment when the minimum rest would have been over.
  | until_rested
  | whole_shift

// A run is a series of days that each have some counted time. This says whether the end of a week
// ends it too.
pub type Run = within_week | across_weeks

// Whether time that another rule has claimed counts toward a rule's threshold. Time that no rule
// claims always counts, and so does the rule's own.
pub type Counting = all | unclaimed | all_except(rules: List<Text>)

// Keeps a rule to the windows of the calendar's set with this name, or out of them. Elsewhere it's
// passed over for the rules below it, but goes on counting.
pub type Confinement = inside(set: Text) | outside(set: Text)

// Rules have different names, but several may give time the same class.
pub data Rule {
  name: Text,
  class: Text,
  threshold: Threshold,
  counts: Counting,
  confined: Confinement? = none,
}

// Whether the rule counts time that went to the rule named `claimant`, or to none.
pub fn Rule.counts_time_of(self, claimant: Text?) -> Bool {
  claim result == not is_told_to_ignore(self, claimant)

  other = claimant else return true
  if other == @name { return true }
  match @counts {
    :all => true
    :unclaimed => false
    :all_except(ignored) => not ignored.has(other)
  }
}

pub spec fn is_told_to_ignore(rule: Rule, claimant: Text?) -> Bool {
  claimant is some(other)
    and other != rule.name
    and (rule.counts is :unclaimed or (rule.counts is :all_except(names) and names.has(other)))
}

// Calls `visit` with the set of the rule's threshold, and then with that of its confinement.
// Returning them, even in an array, makes `classify` several percent slower.
internal inline fn Rule.visit_sets<E>(self, visit: fn(Text) fails E) fails E {
  if @threshold is :in_window(set, _) { visit(set) }
  if @confined is :inside(set) | :outside(set) { visit(set) }
}

pub spec fn names_set(rule: Rule, set: Text) -> Bool {
  (rule.threshold is :in_window(named, _) and named == set)
    or (rule.confined is :inside(named) | :outside(named) and named == set)
}
