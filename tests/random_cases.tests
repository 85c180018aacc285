// Random policies on small, crowded timelines, whose days last a few minutes.

import hours { Calendar, Counting, Interval, Policy, Report, Rule, Threshold }
import random
import ./model { Minute }

const case_count = 1000

fn random_minutes(edit rng: random.Rng) -> List<Minute> {
  (day_length, week_length, spell_length) = (2 + rng.below(10), 5 + rng.below(40), 2 + rng.below(8))
  var minute = Minute { is_active: rng.below(2) == 0, day: 0, week: 0 }, minutes = List<Minute>()
  for _ in 0..60 {
    minutes.push(minute)
    if rng.below(if minute.is_active { spell_length } else { 3 }) == 0 {
      minute.is_active = not minute.is_active
    }

    if rng.below(day_length) == 0 { minute.day += 1 }
    if rng.below(week_length) == 0 { minute.week += 1 }
  }

  minutes
}

fn random_threshold(edit rng: random.Rng) -> Threshold {
  run = hours.Run.all[rng.below(2)]
  longest_break = rng.below(3) * 1m
  match rng.below(5) {
    0 => :daily(rng.below(7) * 1m)
    1 => :weekly(rng.below(20) * 1m)
    2 => :run_of_days(rng.below(20) * 1m, run)
    3 => :consecutive_day(1 + rng.below(4), rng.below(3) * 1m, run)
    else => :short_rest(
      longest_break + 1m + rng.below(8) * 1m,
      longest_break,
      hours.RestPremium.all[rng.below(2)],
    )
  }
}

fn random_rules(edit rng: random.Rng) -> List<Rule> {
  names = List.filled_by(1 + rng.below(5), rank => "rule {rank}")
  names.map(name => {
    counts: Counting = match rng.below(3) {
      0 => :all
      1 => :unclaimed
      else => :all_except(names.filter(other => other != name and rng.below(2) == 0))
    }

    class = ["regular", "overtime", "double"][rng.below(3)]
    Rule { name, class, threshold: random_threshold(edit rng), counts }
  })
}

fn start_of(minute: Int) -> Moment { Moment.epoch() + minute * 1m }

fn boundaries(minutes: [Minute], period_of: fn(Minute) -> Int) -> List<Moment> {
  var found: List<Moment> = [start_of(0)]
  for period in minutes.chunks_by(period_of) {
    found.push(found[found.size - 1] + period.size * 1m)
  }

  found
}

// The active time, split at random points and shuffled.
fn random_pieces(minutes: [Minute], edit rng: random.Rng) -> List<Interval> {
  var pieces = List<Interval>()
  for index, minute in minutes {
    if not minute.is_active { continue }
    if edit pieces.last() is some(last) and last.end == start_of(index) and rng.below(4) > 0 {
      last.end += 1m
    } else {
      pieces.push(Interval { start: start_of(index), end: start_of(index + 1) })
    }
  }

  rng.shuffle(edit pieces)
  pieces
}

fn classify(minutes: [Minute], rules: [Rule], edit rng: random.Rng) -> Report {
  days = boundaries(minutes, minute => minute.day)
  weeks = boundaries(minutes, minute => minute.week)
  hours.classify(random_pieces(minutes, edit rng), Calendar.new(days, weeks), Policy.new(rules))
}

// The rule of each stretch that has this minute in it.
fn claimants(report: Report, minute: Int) -> List<Text?> {
  report.stretches
    .filter(stretch => stretch.start < start_of(minute + 1) and start_of(minute) < stretch.end)
    .map(stretch => stretch.rule)
}

fn class_of(claimant: Str?, rules: [Rule]) -> Text {
  rules.first_where(rule => claimant == rule.name)?.class else "regular"
}

test "every minute and every total agrees with the model" {
  var rng = random.new(each(0..case_count))
  (minutes, rules) = (random_minutes(edit rng), random_rules(edit rng))
  report = classify(minutes, rules, edit rng)
  expected = model.classify_slowly(minutes, rules)
  for index, minute in expected {
    expect claimants(report, index)
      == List.filled(if minute.is_active { 1 } else { 0 }, minute.claimant)
  }

  expect report.stretches.all(stretch => stretch.class == class_of(stretch.rule, rules))
  for class, total in report.totals {
    expect total
      == expected.count(minute => minute.is_active and class_of(minute.claimant, rules) == class)
        * 1m
  }
}

test "it makes no difference how the activity is split or ordered" {
  var rng = random.new(each(0..case_count))
  (minutes, rules) = (random_minutes(edit rng), random_rules(edit rng))
  report = classify(minutes, rules, edit rng)
  expect report == classify(minutes, rules, edit rng)
  for index in 1..report.stretches.size {
    (earlier, later) = (report.stretches[index - 1], report.stretches[index])
    expect earlier.end < later.start or earlier.rule != later.rule
  }
}

test "a rule would still claim its minutes if the ones that it ignores had never been worked" {
  var rng = random.new(each(0..case_count))
  (minutes, rules) = (random_minutes(edit rng), random_rules(edit rng))
  report = classify(minutes, rules, edit rng)
  var labeled = copy minutes
  for index, edit minute in labeled {
    if minute.is_active { minute.claimant = claimants(report, index)[0] }
  }

  for rule in rules {
    counted = labeled.map(minute => Minute { ..minute, is_active: model.counts(rule, minute) })
    alone = classify(counted, [Rule { ..rule, counts: :all }], edit rng)
    for index, minute in labeled {
      if minute.claimant == rule.name { expect claimants(alone, index) == [minute.claimant] }
    }
  }
}
