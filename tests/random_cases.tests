// Random policies on small, crowded timelines, whose days last a few ticks.

import hours { Calendar, Counting, Interval, Policy, Report, Rule, Threshold }
import random
import ./history
import ./model { Tick }

const case_count = 1000

// How long a tick is. With a microsecond, no cut can be rounded or a little off and still agree.
const units = [1m, 1us]

fn random_ticks(edit rng: random.Rng) -> List<Tick> {
  (day_length, week_length, spell_length) = (2 + rng.below(10), 5 + rng.below(40), 2 + rng.below(8))
  var tick = Tick { is_active: rng.below(2) == 0, day: 0, week: 0 }, ticks = List<Tick>()
  for _ in 0..60 {
    ticks.push(tick)
    if rng.below(if tick.is_active { spell_length } else { 3 }) == 0 {
      tick.is_active = not tick.is_active
    }

    if rng.below(day_length) == 0 { tick.day += 1 }
    if rng.below(week_length) == 0 { tick.week += 1 }
  }

  ticks
}

fn random_threshold(unit: Duration, edit rng: random.Rng) -> Threshold {
  run = hours.Run.all[rng.below(2)]
  longest_break = rng.below(3) * unit
  match rng.below(5) {
    0 => :daily(rng.below(7) * unit)
    1 => :weekly(rng.below(20) * unit)
    2 => :run_of_days(rng.below(20) * unit, run)
    3 => :consecutive_day(1 + rng.below(4), rng.below(3) * unit, run)
    else => :short_rest(
      longest_break + unit + rng.below(8) * unit,
      longest_break,
      hours.RestPremium.all[rng.below(2)],
    )
  }
}

fn random_rules(unit: Duration, edit rng: random.Rng) -> List<Rule> {
  names = List.filled_by(1 + rng.below(5), rank => "rule {rank}")
  names.map(name => {
    counts: Counting = match rng.below(3) {
      0 => :all
      1 => :unclaimed
      else => :all_except(names.filter(other => other != name and rng.below(2) == 0))
    }

    class = ["regular", "overtime", "double"][rng.below(3)]
    Rule { name, class, threshold: random_threshold(unit, edit rng), counts }
  })
}

// A window may touch the one before it. Its number is that of its first tick.
fn add_random_windows(edit ticks: List<Tick>, edit rng: random.Rng) {
  for set in 0..model.set_names.size {
    length = 2 + rng.below(20)
    var window: Int? = none
    for index, edit tick in ticks {
      if index == 0 or rng.below(length) == 0 {
        window = if rng.below(3) > 0 { index } else { none }
      }

      tick.windows[set] = window
    }
  }
}

fn random_set(edit rng: random.Rng) -> Text { model.set_names[rng.below(model.set_names.size)] }

type Mix = without_windows | with_windows | with_windows_and_shifts

fn random_case(mix: Mix, unit: Duration, edit rng: random.Rng) -> (List<Tick>, List<Rule>) {
  var ticks = random_ticks(edit rng), rules = random_rules(unit, edit rng)
  if mix != :without_windows {
    add_random_windows(edit ticks, edit rng)
    for edit rule in rules {
      if rng.below(3) == 0 {
        rule.threshold = :in_window(random_set(edit rng), rng.below(5) * unit)
      }

      rule.confined = match rng.below(4) {
        0 => :inside(random_set(edit rng))
        1 => :outside(random_set(edit rng))
        else => none
      }
    }
  }

  if mix == :with_windows_and_shifts {
    for edit rule in rules {
      if rng.below(2) == 0 {
        rule.threshold = :in_shift(rng.below(10) * unit, rng.below(5) * unit)
      }
    }
  }

  (ticks, rules)
}

fn start_of(tick: Int, unit: Duration) -> Moment { Moment.epoch() + tick * unit }

fn boundaries(ticks: [Tick], unit: Duration, period_of: fn(Tick) -> Int) -> List<Moment> {
  var found: List<Moment> = [start_of(0, unit)]
  for period in ticks.chunks_by(period_of) {
    found.push(found[found.size - 1] + period.size * unit)
  }

  found
}

fn calendar_of(ticks: [Tick], unit: Duration) -> Calendar {
  days = boundaries(ticks, unit, tick => tick.day)
  weeks = boundaries(ticks, unit, tick => tick.week)
  var calendar = Calendar.new(days, weeks)
  for set, name in model.set_names {
    var windows = List<Interval>()
    for spell in ticks.chunks_by(tick => tick.windows[set]) {
      first = spell[0].windows[set] else continue
      windows.push(Interval {
        start: start_of(first, unit),
        end: start_of(first + spell.size, unit),
      })
    }

    calendar.add_set(name, windows)
  }

  calendar
}

// The active time, split at random points and shuffled.
fn random_pieces(ticks: [Tick], unit: Duration, edit rng: random.Rng) -> List<Interval> {
  var pieces = List<Interval>()
  for index, tick in ticks {
    if not tick.is_active { continue }
    if edit pieces.last() is some(last) and last.end == start_of(index, unit) and rng.below(4) > 0 {
      last.end += unit
    } else {
      pieces.push(Interval { start: start_of(index, unit), end: start_of(index + 1, unit) })
    }
  }

  rng.shuffle(edit pieces)
  pieces
}

fn classify(ticks: [Tick], rules: [Rule], unit: Duration, edit rng: random.Rng) -> Report {
  hours.classify(random_pieces(ticks, unit, edit rng), calendar_of(ticks, unit), Policy.new(rules))
}

// The rule of each stretch that has this tick in it.
fn claimants(report: Report, tick: Int, unit: Duration) -> List<Text?> {
  report.stretches
    .filter(
      stretch => stretch.start < start_of(tick + 1, unit) and start_of(tick, unit) < stretch.end
    )
    .map(stretch => stretch.rule)
}

fn class_of(claimant: Str?, rules: [Rule]) -> Text {
  rules.first_where(rule => claimant == rule.name)?.class else "regular"
}

fn expect_agreement(report: Report, expected: [Tick], rules: [Rule], unit: Duration) {
  for index, tick in expected {
    expect claimants(report, index, unit)
      == List.filled(if tick.is_active { 1 } else { 0 }, tick.claimant)
  }

  expect report.stretches.all(stretch => stretch.class == class_of(stretch.rule, rules))
  expect report.totals.keys() == Set.of(["regular"] + rules.map(rule => rule.class)).keys()
  for class, total in report.totals {
    expect total
      == expected.count(tick => tick.is_active and class_of(tick.claimant, rules) == class) * unit
  }
}

test "every tick and every total agrees with the model" {
  unit = each(units)
  var rng = random.new(each(0..case_count))
  (ticks, rules) = random_case(each(Mix.all), unit, edit rng)
  report = classify(ticks, rules, unit, edit rng)
  expect_agreement(report, model.classify_slowly(ticks, rules, unit), rules, unit)
}

test "a period keeps just its own ticks, as the model classified them" {
  unit = each(units)
  var rng = random.new(each(0..case_count))
  (ticks, rules) = random_case(each(Mix.all), unit, edit rng)
  report = classify(ticks, rules, unit, edit rng)

  // The period may be empty, or reach past either end of the activity.
  first = rng.below(ticks.size + 10) - 5
  end = first + rng.below(ticks.size + 10 - first)
  var expected = model.classify_slowly(ticks, rules, unit)
  for index, edit tick in expected {
    if not first <= index < end { tick.is_active = false }
  }

  period = Interval { start: start_of(first, unit), end: start_of(end, unit) }
  expect_agreement(report.during(period), expected, rules, unit)
}

test "it makes no difference how the activity is split or ordered" {
  unit = each(units)
  var rng = random.new(each(0..case_count))
  (ticks, rules) = random_case(each(Mix.all), unit, edit rng)
  report = classify(ticks, rules, unit, edit rng)
  expect report == classify(ticks, rules, unit, edit rng)
  for index in 1..report.stretches.size {
    (earlier, later) = (report.stretches[index - 1], report.stretches[index])
    expect earlier.end < later.start or earlier.rule != later.rule
  }
}

test "a rule would still claim its ticks if the ones that it ignores had never been worked" {
  unit = each(units)
  var rng = random.new(each(0..case_count))
  (ticks, rules) = random_case(each(Mix.all), unit, edit rng)
  report = classify(ticks, rules, unit, edit rng)
  var labeled = copy ticks
  for index, edit tick in labeled {
    if tick.is_active { tick.claimant = claimants(report, index, unit)[0] }
  }

  for rule in rules {
    counted = labeled.map(tick => Tick { ..tick, is_active: model.counts(rule, tick) })
    alone = classify(counted, [Rule { ..rule, counts: :all }], unit, edit rng)
    for index, tick in labeled {
      if tick.claimant == rule.name { expect claimants(alone, index, unit) == [tick.claimant] }
    }
  }
}

test "a set that no rule names makes no difference" {
  unit = each(units)
  var rng = random.new(each(0..case_count))
  (ticks, rules) = random_case(each(Mix.all), unit, edit rng)
  var calendar = calendar_of(ticks, unit)
  calendar.add_set("spare", random_pieces(random_ticks(edit rng), unit, edit rng))
  report = hours.classify(random_pieces(ticks, unit, edit rng), calendar, Policy.new(rules))
  expect report == classify(ticks, rules, unit, edit rng)
}

test "if no rule ignores another, the advised history is as good as all of it, for any period" {
  unit = each(units)
  var rng = random.new(each(0..case_count))
  (ticks, drawn) = random_case(each(Mix.all), unit, edit rng)
  rules = drawn.map(rule => Rule { ..rule, counts: :all })
  (calendar, policy) = (calendar_of(ticks, unit), Policy.new(rules))
  activity = random_pieces(ticks, unit, edit rng)
  report = hours.classify(activity, calendar, policy)
  for first in 0..ticks.size {
    period = Interval { start: start_of(first, unit), end: start_of(ticks.size, unit) }
    advised = history.as_advised(activity, calendar, rules, period.start)
    expect hours.classify(advised, calendar, policy).during(period) == report.during(period)
  }
}

// This is why `counts: :all` mends a policy that quietly underpays.
test "a rule that counts everything gets all that it would alone, unless a higher rule has it" {
  unit = each(units)
  var rng = random.new(each(0..case_count))
  (ticks, rules) = random_case(each(Mix.all), unit, edit rng)
  report = classify(ticks, rules, unit, edit rng)
  for rank, rule in rules {
    if rule.counts is not :all { continue }
    alone = classify(ticks, [rule], unit, edit rng)
    for index in 0..ticks.size {
      if claimants(alone, index, unit).has(rule.name) {
        claimant = claimants(report, index, unit)[0]
        expect rules[..rank + 1].any(other => claimant == other.name)
      }
    }
  }
}
