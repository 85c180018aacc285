// A slow, plain version of the package. It decides each minute by looking back over all the earlier
// ones, keeps no running totals, and calls none of the package's functions.

import hours { RestPremium, Rule, Run }

pub data Minute { is_active: Bool, day: Int, week: Int, claimant: Text? = none }

// Returns the same minutes, with their claimants filled in.
pub fn classify_slowly(minutes: [Minute], rules: [Rule]) -> List<Minute> {
  var past = List<Minute>()
  for minute in minutes {
    winner = rules.first_where(rule => minute.is_active and has_reached(rule, past, minute))
    past.push(Minute { ..minute, claimant: winner?.name })
  }

  past
}

pub fn counts(rule: Rule, minute: Minute) -> Bool {
  minute.is_active and match rule.counts {
    :all => true
    :unclaimed => minute.claimant is none or minute.claimant == rule.name
    :all_except(names) => names.all(name => minute.claimant != name)
  }
}

fn has_reached(rule: Rule, past: [Minute], now: Minute) -> Bool {
  match rule.threshold {
    :daily(after) => past.count(then => then.day == now.day and counts(rule, then)) * 1m >= after
    :weekly(after) => past.count(then => then.week == now.week and counts(rule, then)) * 1m >= after
    :run_of_days(after, run) => days_in_run(rule, run, past, now).size * 1m >= after
    :consecutive_day(day, after, run) => {
      days = days_in_run(rule, run, past, now)
      Set.of(days + [now.day]).size >= day and days.count(then => then == now.day) * 1m >= after
    }
    :short_rest(minimum, longest_break, applies) =>
      is_short_of_rest(rule, past, minimum, longest_break, applies)
  }
}

// The day of each counted minute in the run that leads up to now.
fn days_in_run(rule: Rule, run: Run, past: [Minute], now: Minute) -> List<Int> {
  days = past
    .filter(then => counts(rule, then) and (run == :across_weeks or then.week == now.week))
    .map(then => then.day)

  var first = now.day
  while days.has(first - 1) { first -= 1 }
  days.filter(day => day >= first)
}

// Walks back to the end of the previous shift, unless it meets a full rest first.
fn is_short_of_rest(
  rule: Rule,
  past: [Minute],
  minimum: Duration,
  longest_break: Duration,
  applies: RestPremium,
) -> Bool {
  var rest = 0s, idle = 0s, elapsed = 0s, has_left_shift = false
  for _, then in reverse past {
    if counts(rule, then) and has_left_shift { return applies == :whole_shift or elapsed < minimum }
    elapsed += 1m
    rest = if counts(rule, then) { 0s } else { rest + 1m }
    idle = if then.is_active { 0s } else { idle + 1m }
    if rest >= minimum { return false }
    if idle > longest_break { has_left_shift = true }
  }

  false
}
