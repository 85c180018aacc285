import hours { ActivityError, Interval, MissingSet, Policy }
import ./helpers/plain_days { at, claimed, shift, shifts, three_weeks, three_weeks_with }
import ./helpers/rules { holiday, night, rule }

test "a threshold of zero gets all of a window, from its start up to its end" {
  calendar = three_weeks_with("peak", [shift(0, 10h, 12h)])
  rules = [rule("peak", :in_window("peak", 0h))]
  expect claimed([shift(0, 8h, 17h)], rules, calendar) == ["0 10:00-12:00 peak"]
  expect claimed([shift(0, 8h, 10h), shift(0, 12h, 17h)], rules, calendar) == []
}

test "the count starts afresh at each window, even one that touches the last" {
  calendar = three_weeks_with("peak", [shift(0, 10h, 12h), shift(0, 12h, 15h)])
  expect claimed([shift(0, 8h, 17h)], [rule("peak", :in_window("peak", 1h))], calendar)
    == ["0 11:00-12:00 peak", "0 13:00-15:00 peak"]
  expect claimed([shift(0, 8h, 17h)], [rule("peak", :in_window("peak", 0h))], calendar)
    == ["0 10:00-15:00 peak"]
}

test "the count outlasts a day off and the end of a week" {
  calendar = three_weeks_with("harvest", [Interval { start: at(5), end: at(9) }])
  rules = [rule("harvest", :in_window("harvest", 10h))]
  expect claimed([shift(4, 8h, 16h), shift(5, 8h, 16h), shift(8, 8h, 16h)], rules, calendar)
    == ["8 10:00-16:00 harvest"]
}

test "a worked holiday keeps a run of days going, unless it's ignored" {
  calendar = three_weeks_with("holidays", [shift(2, 0h, 24h)])
  seventh: hours.Threshold = :consecutive_day(7, 0h, :within_week)
  expect claimed(shifts(0, 6, 9h, 13h), [holiday(), rule("seventh", seventh)], calendar)
    == ["2 9:00-13:00 holiday", "6 9:00-13:00 seventh"]
  expect claimed(shifts(0, 6, 9h, 13h), [holiday(), rule("seventh", seventh, :unclaimed)], calendar)
    == ["2 9:00-13:00 holiday"]
}

test "a set that no rule names changes nothing" {
  (activity, policy) = (shifts(0, 6, 14h, 26h), Policy.new([rule("daily", :daily(8h))]))
  expect hours.classify(activity, three_weeks_with("nights", shifts(0, 20, 22h, 30h)), policy)
    == hours.classify(activity, three_weeks(), policy)
}

test "a missing set is reported after bad activity, and before activity outside the calendar" {
  rules = [rule("daily", :daily(8h)), night()]
  calendar = three_weeks_with("Nights", [])
  (outside, twice) = (shift(-1, 8h, 9h), shift(0, 8h, 9h))
  expect claimed([], rules, calendar) fails MissingSet { rule: "night", set: "nights" }
  expect claimed([outside], rules, calendar) fails MissingSet { rule: "night", set: "nights" }
  expect claimed([shift(0, 9h, 8h)], rules, calendar) fails ActivityError.backward(_)
  expect claimed([twice, twice], rules, calendar) fails ActivityError.overlap(twice, twice)
  expect "{MissingSet { rule: "night", set: "nights" }}"
    == `the rule "night" names the set "nights", which the calendar doesn't have`
}
