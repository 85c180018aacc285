// What has to hold for every random case that helpers/random_case.tests draws.

import hours { Policy, Report, Rule }
import ./helpers/random_case { Case, each_case, random_ticks }
import ./history
import ./model { Tick }

// The rule of each stretch that has this tick in it.
fn claimants(case: Case, report: Report, index: Int) -> List<Text?> {
  tick = case.between(index, index + 1)
  report.stretches
    .filter(stretch => stretch.start < tick.end and tick.start < stretch.end)
    .map(stretch => stretch.rule)
}

fn class_of(claimant: Str?, rules: [Rule]) -> Text {
  rules.first_where(rule => claimant == rule.name)?.class else "regular"
}

fn expect_agreement(case: Case, report: Report, expected: [Tick]) {
  for index, tick in expected {
    expect claimants(case, report, index)
      == List.filled(if tick.is_active { 1 } else { 0 }, tick.claimant)
  }

  rules = case.rules
  expect report.stretches.all(stretch => stretch.class == class_of(stretch.rule, rules))
  expect report.totals.keys() == Set.of(["regular"] + rules.map(rule => rule.class)).keys()
  for class, total in report.totals {
    tick_count = expected.count(tick => tick.is_active and class_of(tick.claimant, rules) == class)
    expect total == tick_count * case.unit
  }
}

test "every tick and every total agrees with the model" {
  var case = each_case()
  report = case.classify()
  expect_agreement(case, report, model.classify_slowly(case.ticks, case.rules, case.unit))
}

test "a period keeps just its own ticks, as the model classified them" {
  var case = each_case()
  report = case.classify()

  // The period may be empty, or reach past either end of the activity.
  first = case.rng.below(case.ticks.size + 10) - 5
  end = first + case.rng.below(case.ticks.size + 10 - first)
  var expected = model.classify_slowly(case.ticks, case.rules, case.unit)
  for index, edit tick in expected {
    if not first <= index < end { tick.is_active = false }
  }

  expect_agreement(case, report.during(case.between(first, end)), expected)
}

test "it makes no difference how the activity is split or ordered" {
  var case = each_case()
  report = case.classify()
  expect report == case.classify()
  for index in 1..report.stretches.size {
    (earlier, later) = (report.stretches[index - 1], report.stretches[index])
    expect earlier.end < later.start or earlier.rule != later.rule
  }
}

test "a rule would still claim its ticks if the ones that it ignores had never been worked" {
  var case = each_case()
  report = case.classify()
  var labeled = copy case.ticks
  for index, edit tick in labeled {
    if tick.is_active { tick.claimant = claimants(case, report, index)[0] }
  }

  for rule in copy case.rules {
    counted = labeled.map(tick => Tick { ..tick, is_active: model.counts(rule, tick) })
    alone = case.classify_instead(counted, [Rule { ..rule, counts: :all }])
    for index, tick in labeled {
      if tick.claimant == rule.name { expect claimants(case, alone, index) == [tick.claimant] }
    }
  }
}

test "a set that no rule names makes no difference" {
  var case = each_case()
  var calendar = case.calendar()
  spare = random_ticks(edit case.rng)
  calendar.add_set("spare", case.random_pieces(spare))
  activity = case.random_pieces(case.ticks)
  report = hours.classify(activity, calendar, Policy.new(case.rules))
  expect report == case.classify()
}

test "if no rule ignores another, the advised history is as good as all of it, for any period" {
  var case = each_case()
  rules = case.rules.map(rule => Rule { ..rule, counts: :all })
  (calendar, policy) = (case.calendar(), Policy.new(rules))
  activity = case.random_pieces(case.ticks)
  report = hours.classify(activity, calendar, policy)
  for first in 0..case.ticks.size {
    period = case.between(first, case.ticks.size)
    advised = history.as_advised(activity, calendar, rules, period.start)
    expect hours.classify(advised, calendar, policy).during(period) == report.during(period)
  }
}

// This is why `counts: :all` mends a policy that quietly underpays.
test "a rule that counts everything gets all that it would alone, unless a higher rule has it" {
  var case = each_case()
  report = case.classify()
  for rank, rule in copy case.rules {
    if rule.counts is not :all { continue }
    alone = case.classify_instead(case.ticks, [rule])
    for index in 0..case.ticks.size {
      if claimants(case, alone, index).has(rule.name) {
        claimant = claimants(case, report, index)[0]
        expect case.rules[..rank + 1].any(other => claimant == other.name)
      }
    }
  }
}
