// `:in_window` rules, for holidays, weekends and nights.

import hours {
  ActivityError, Counting, Interval, InvalidSet, MissingSet, OutsideCalendar, Policy, Rule,
}
import ./helpers/chicago {
  holiday_week, span, stretches, totals, week_of, week_with, week_with_nights,
}
import ./helpers/plain_days { at, claimed, shift, shifts, three_weeks, three_weeks_with }
import ./helpers/rules { holiday, night, rule }

// Monday to Saturday of `holiday_week`.
fn six_days() -> List<Interval> {
  List.filled_by(6, day => span("01-{18 + day} 08:00", "01-{18 + day} 17:00"))
}

fn holiday_rules(counts: Counting = :all_except(["holiday"])) -> List<Rule> {
  [holiday(), rule("over 40", :weekly(40h), counts)]
}

test "a threshold of zero gets all of a window, from its start up to its end" {
  calendar = three_weeks_with("peak", [shift(0, 10h, 12h)])
  rules = [rule("peak", :in_window("peak", 0h))]
  expect claimed([shift(0, 8h, 17h)], rules, calendar) == ["0 10:00-12:00 peak"]
  expect claimed([shift(0, 8h, 10h), shift(0, 12h, 17h)], rules, calendar) == []
}

test "the count starts afresh at each window, even one that touches the last" {
  calendar = three_weeks_with("peak", [shift(0, 10h, 12h), shift(0, 12h, 15h)])
  expect claimed([shift(0, 8h, 17h)], [rule("peak", :in_window("peak", 1h))], calendar)
    == ["0 11:00-12:00 peak", "0 13:00-15:00 peak"]
  expect claimed([shift(0, 8h, 17h)], [rule("peak", :in_window("peak", 0h))], calendar)
    == ["0 10:00-15:00 peak"]
}

test "the count outlasts a day off and the end of a week" {
  calendar = three_weeks_with("harvest", [Interval { start: at(5), end: at(9) }])
  rules = [rule("harvest", :in_window("harvest", 10h))]
  expect claimed([shift(4, 8h, 16h), shift(5, 8h, 16h), shift(8, 8h, 16h)], rules, calendar)
    == ["8 10:00-16:00 harvest"]
}

test "a worked holiday keeps a run of days going, unless it's ignored" {
  calendar = three_weeks_with("holidays", [shift(2, 0h, 24h)])
  seventh: hours.Threshold = :consecutive_day(7, 0h, :within_week)
  expect claimed(shifts(0, 6, 9h, 13h), [holiday(), rule("seventh", seventh)], calendar)
    == ["2 9:00-13:00 holiday", "6 9:00-13:00 seventh"]
  expect claimed(shifts(0, 6, 9h, 13h), [holiday(), rule("seventh", seventh, :unclaimed)], calendar)
    == ["2 9:00-13:00 holiday"]
}

test "a holiday brings weekly overtime closer only if it's counted" {
  calendar = holiday_week("holidays", List.filled(each(1, 2), "01-18"))
  expect totals(six_days(), calendar, holiday_rules()) == [40h, 9h, 5h]
  expect stretches(six_days(), calendar, holiday_rules())
      .filter(line => not line.ends_with("regular"))
    == ["Mon 08:00-17:00 holiday", "Sat 12:00-17:00 over 40"]
  expect totals(six_days(), calendar, holiday_rules(:all)) == [31h, 9h, 14h]
  expect stretches(six_days(), calendar, holiday_rules(:all)).last_items(2)
    == ["Fri 12:00-17:00 over 40", "Sat 08:00-17:00 over 40"]
}

test "an empty set of holidays leaves a total of zero" {
  expect totals(six_days(), holiday_week("holidays", []), holiday_rules()) == [40h, 0h, 14h]
}

test "a weekend has a count for each day, unless it's one window" {
  rules = [rule("later", :in_window("weekend", 2h)), rule("first", :in_window("weekend", 0h))]
  work = [span("01-09 21:00", "01-10 03:00")]
  two_days = week_with("01-09", "weekend", [:saturday, :sunday], "00:00", "00:00")
  expect stretches(work, two_days, rules) == [
    "Sat 21:00-23:00 first",
    "Sat 23:00-00:00 later",
    "Sun 00:00-02:00 first",
    "Sun 02:00-03:00 later",
  ]

  var whole = week_of("01-09")
  whole.add_set("weekend", [span("01-09 00:00", "01-11 00:00")])
  expect stretches(work, whole, rules) == ["Sat 21:00-23:00 first", "Sat 23:00-03:00 later"]
}

test "a window's rule can ignore another" {
  (work, calendar) = ([span("01-18 04:00", "01-18 16:00")], holiday_week("holidays", ["01-18"]))
  counting = rule("long holiday", :in_window("holidays", 8h))
  ignoring = Rule { ..counting, counts: :all_except(["night"]) }
  expect stretches(work, calendar, [ignoring, night(), holiday()])
    == ["Mon 04:00-06:00 night", "Mon 06:00-14:00 holiday", "Mon 14:00-16:00 long holiday"]
  expect stretches(work, calendar, [counting, night(), holiday()])
    == ["Mon 04:00-06:00 night", "Mon 06:00-12:00 holiday", "Mon 12:00-16:00 long holiday"]
}

test "a window that began before the calendar still applies" {
  calendar = week_with("01-04", "nights", [:sunday], "22:00", "06:00")
  work = [span("01-04 04:00", "01-04 08:00"), span("01-10 04:00", "01-10 08:00")]
  expect stretches(work, calendar, [night()])
    == ["Mon 04:00-06:00 night", "Mon 06:00-08:00 regular", "Sun 04:00-08:00 regular"]
}

test "a set that no rule names changes nothing" {
  (activity, policy) = (shifts(0, 6, 14h, 26h), Policy.new([rule("daily", :daily(8h))]))
  expect hours.classify(activity, three_weeks_with("nights", shifts(0, 20, 22h, 30h)), policy)
    == hours.classify(activity, three_weeks(), policy)
}

test "a missing set is reported after bad activity, and before activity outside the calendar" {
  rules = [rule("daily", :daily(8h)), night()]
  calendar = three_weeks_with("Nights", [])
  (outside, twice) = (shift(-1, 8h, 9h), shift(0, 8h, 9h))
  expect claimed([], rules, calendar) fails MissingSet { rule: "night", set: "nights" }
  expect claimed([outside], rules, calendar) fails MissingSet { rule: "night", set: "nights" }
  expect claimed([shift(0, 9h, 8h)], rules, calendar) fails ActivityError.backward(_)
  expect claimed([twice, twice], rules, calendar) fails ActivityError.overlap(twice, twice)
  expect "{MissingSet { rule: "night", set: "nights" }}"
    == `the rule "night" names the set "nights", which the calendar doesn't have`
}

test "overlapping windows, a misnamed set and work beyond the days are refused" {
  var calendar = week_with_nights("01-04")
  (morning, noon) = (span("01-04 08:00", "01-04 12:00"), span("01-04 11:00", "01-04 13:00"))
  expect calendar.add_set("peak", [morning, noon]) fails InvalidSet {
    name: "peak",
    problem: :overlap(morning, noon),
  }

  misnamed = holiday_week("holdays", ["01-18"])
  expect totals(six_days(), misnamed, holiday_rules()) fails MissingSet {
    rule: "holiday",
    set: "holidays",
  }

  // The last night's window has this time, but the days don't.
  interval = span("01-11 01:00", "01-11 05:00")
  expect totals([interval], calendar, [night()]) fails OutsideCalendar { interval, period: :day }
}
