import ./sample_rules { weekly }

test "a rule counts another's time only if it's told to" {
  expect weekly(:all).counts_time_of("daily")
  expect not weekly(:unclaimed).counts_time_of("daily")
  expect not weekly(:all_except(["daily"])).counts_time_of("daily")
  expect weekly(:all_except(["daily"])).counts_time_of("sunday")
}

test "a rule always counts unclaimed time and its own" {
  expect weekly(:unclaimed).counts_time_of(none)
  expect weekly(:unclaimed).counts_time_of("weekly")
}
