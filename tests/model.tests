// A slow, plain version of the package. It decides each tick by looking back over all the earlier
// ones, keeps no running totals, and calls none of the package's functions.

import hours { RestPremium, Rule, Run }

// One unit of time, such as a minute or a microsecond.
pub data Tick {
  is_active: Bool,
  day: Int,
  week: Int,
  // For each of `set_names`, the number of the window that the tick is in.
  windows: [Int?; 3] = [none, none, none],
  claimant: Text? = none,
}

pub const set_names: List<Text> = ["nights", "weekends", "holidays"]

fn Tick.window(self, set: Text) -> Int? { @windows[set_names.find(set) else panic("not a set")] }

// Returns the same ticks, with their claimants filled in.
pub fn classify_slowly(ticks: [Tick], rules: [Rule], unit: Duration) -> List<Tick> {
  var past = List<Tick>()
  for tick in ticks {
    winner = rules.first_where(
      rule => tick.is_active and is_allowed(rule, tick) and has_reached(rule, past, tick, unit)
    )
    past.push(Tick { ..tick, claimant: winner?.name })
  }

  past
}

pub fn counts(rule: Rule, tick: Tick) -> Bool {
  tick.is_active and match rule.counts {
    :all => true
    :unclaimed => tick.claimant is none or tick.claimant == rule.name
    :all_except(names) => names.all(name => tick.claimant != name)
  }
}

fn is_allowed(rule: Rule, tick: Tick) -> Bool {
  match rule.confined {
    none => true
    :inside(set) => tick.window(set) is not none
    :outside(set) => tick.window(set) is none
  }
}

fn has_reached(rule: Rule, past: [Tick], now: Tick, unit: Duration) -> Bool {
  match rule.threshold {
    :daily(after) => past.count(then => then.day == now.day and counts(rule, then)) * unit >= after
    :weekly(after) =>
      past.count(then => then.week == now.week and counts(rule, then)) * unit >= after
    :run_of_days(after, run) => days_in_run(rule, run, past, now).size * unit >= after
    :consecutive_day(day, after, run) => {
      days = days_in_run(rule, run, past, now)
      Set.of(days + [now.day]).size >= day and days.count(then => then == now.day) * unit >= after
    }
    :short_rest(minimum, longest_break, applies) =>
      is_short_of_rest(rule, past, minimum, longest_break, applies, unit)
    :in_window(set, after) => now.window(set) is some(window)
      and past.count(then => then.window(set) == window and counts(rule, then)) * unit >= after
    :in_shift(after, longest_break) => time_in_shift(rule, past, longest_break, unit) >= after
  }
}

// Walks back to the first break that's too long, adding up the ticks that count.
fn time_in_shift(rule: Rule, past: [Tick], longest_break: Duration, unit: Duration) -> Duration {
  var time = 0s, pause = 0s
  for _, then in reverse past {
    if counts(rule, then) { time += unit }
    pause = if counts(rule, then) { 0s } else { pause + unit }
    if pause > longest_break { break }
  }

  time
}

// The day of each counted tick in the run that leads up to now.
fn days_in_run(rule: Rule, run: Run, past: [Tick], now: Tick) -> List<Int> {
  days = past
    .filter(then => counts(rule, then) and (run == :across_weeks or then.week == now.week))
    .map(then => then.day)

  var first = now.day
  while days.has(first - 1) { first -= 1 }
  days.filter(day => day >= first)
}

// Walks back to the end of the previous shift, unless it meets a full rest first.
fn is_short_of_rest(
  rule: Rule,
  past: [Tick],
  minimum: Duration,
  longest_break: Duration,
  applies: RestPremium,
  unit: Duration,
) -> Bool {
  var rest = 0s, idle = 0s, elapsed = 0s, has_left_shift = false
  for _, then in reverse past {
    if counts(rule, then) and has_left_shift { return applies == :whole_shift or elapsed < minimum }
    elapsed += unit
    rest = if counts(rule, then) { 0s } else { rest + unit }
    idle = if then.is_active { 0s } else { idle + unit }
    if rest >= minimum { return false }
    if idle > longest_break { has_left_shift = true }
  }

  false
}
