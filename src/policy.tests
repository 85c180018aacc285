import ./sample_rules { daily, weekly }

fn problem_with(rules: [Rule]) -> Text? {
  _ = Policy.new(rules) catch e { return "{e}" }
  none
}

test "rules may share a class, and ignore a rule of any rank" {
  expect problem_with([]) is none
  expect problem_with([daily(), weekly(:all_except(["daily"]))]) is none
  expect problem_with([weekly(:all_except(["daily"])), daily()]) is none
}

test "a mistake in a name is refused" {
  expect problem_with([daily(), daily()]) == `the rule "daily" has the same name as another`
  expect problem_with([weekly(:all_except(["weekly"]))]) == `the rule "weekly" ignores itself`
  expect problem_with([daily(), weekly(:all_except(["overtime"]))])
    == `the rule "weekly" ignores "overtime", which isn't the name of a rule`
}

test "a negative duration is refused" {
  threshold: Threshold = each(
    :daily(-1m),
    :weekly(-1m),
    :run_of_days(-1m, :within_week),
    :consecutive_day(7, -1m, :within_week),
    :in_window("nights", -1us),
    :in_shift(-1us, 1h),
    :in_shift(8h, -1us),
  )
  expect problem_with([Rule { ..daily(), threshold }]) == `the rule "daily" has a negative duration`
}

test "a run has no day 0" {
  rule = Rule { ..daily(), threshold: :consecutive_day(0, 0s, :across_weeks) }
  expect problem_with([rule]) == `the rule "daily" starts before day 1 of a run`
}

test "a break has to be shorter than the minimum rest, and not negative" {
  expect problem_with([Rule { ..daily(), threshold: :short_rest(1h, 1h, :whole_shift) }])
    == `the rule "daily" could never apply, as its longest break is a full rest`
  expect problem_with([Rule { ..daily(), threshold: :short_rest(1h, -1m, :whole_shift) }])
    == `the rule "daily" has a negative duration`
}

test "the highest rule at fault is named, for a mistake in a name before one in its threshold" {
  (negative, misspelled) =
    (Rule { ..daily(), threshold: :daily(-8h) }, weekly(:all_except(["dayly"])))
  expect problem_with([negative, misspelled]) == `the rule "daily" has a negative duration`

  unknown = `the rule "weekly" ignores "dayly", which isn't the name of a rule`
  expect problem_with([misspelled, negative]) == unknown
  expect problem_with([daily(), Rule { ..misspelled, threshold: :weekly(-40h) }]) == unknown
}
