// Time that grows much faster than the input. Each of these takes about a second at most, but would
// take minutes, far over a test's limit, if a call went over the same data again and again.

import hours { Calendar, Interval, Policy, Rule, Weekday }
import random
import ./helpers/chicago { chicago }
import ./helpers/plain_days { at, shift, shifts }
import ./helpers/rules { night, rule }
import ./helpers/zones { date, time_of_day }

const size = 200_000

// Each way in which a history can be long.
type Shape = daily_shifts | one_crowded_day | touching_pieces | one_long_interval | empty_intervals

fn activity_of(shape: Shape) -> List<Interval> {
  match shape {
    :daily_shifts => shifts(0, size - 1, 8h, 18h)
    :one_crowded_day => List.filled_by(size, job => shift(0, job * 400ms, job * 400ms + 300ms))
    :touching_pieces => shifts(0, size - 1, 0h, 24h)
    :one_long_interval => [Interval { start: at(0), end: at(size) }]
    :empty_intervals => List.filled(size, shift(0, 8h, 8h))
  }
}

fn every_kind_of_rule() -> List<Rule> {
  [
    rule("seventh", :consecutive_day(7, 1h, :within_week)),
    rule("daily", :daily(8h)),
    rule("weekly", :weekly(40h), :all_except(["daily"])),
    rule("rest", :short_rest(15h, 1h, :until_rested), :unclaimed),
    rule("run", :run_of_days(1000h, :across_weeks)),
    rule("shift", :in_shift(9h, 15h), :all_except(["seventh"])),
  ]
}

test "a long history of any shape can be classified, and read a period at a time" {
  var activity = activity_of(each(Shape.all)), rng = random.new(1)
  end = activity[activity.size - 1].end
  rng.shuffle(edit activity)
  calendar = Calendar.new(
    days: List.filled_by(size + 1, day => at(size - day)),
    weeks: List.filled_by(size + 7, day => at(day - day % 7)),
  )

  report = hours.classify(activity, calendar, Policy.new(every_kind_of_rule()))

  // A third of the periods come before the activity, and a third after it.
  count = size / 4
  length = (end - at(0)) / count + 1us
  var micros = 0
  for period in -count..2 * count {
    part = report.during(shift(0, period * length, (period + 1) * length))
    micros += part.totals.values().sum(total => total.micros())
  }

  expect micros == activity.sum(interval => interval.length().micros())
}

test "a long history of any shape can have a window every night" {
  activity = activity_of(each(Shape.all))
  var nights = shifts(-1, size - 1, 22h, 30h), rng = random.new(1)
  rng.shuffle(edit nights)
  var calendar = Calendar.new(days: List.filled_by(size + 1, day => at(day)))
  calendar.add_set("nights", nights)
  calendar.add_set("season", List.filled(size, Interval { start: at(0), end: at(size) }))
  policy = Policy.new([
    Rule { ..rule("daily", :daily(8h)), confined: :outside("nights") },
    rule("night", :in_window("nights", 1h)),
    rule("season", :in_window("season", 1000h), :unclaimed),
  ])

  expect hours.classify(activity, calendar, policy).totals.values().sum(total => total.micros())
    == activity.sum(interval => interval.length().micros())
}

test "a short history doesn't pay for all of a long calendar's windows" {
  var calendar = Calendar.new(days: List.filled_by(size + 1, day => at(day)))
  calendar.add_set("nights", shifts(-1, size - 1, 22h, 30h))
  policy = Policy.new([night()])
  for day in 0..size {
    expect hours.classify([shift(day, 15h, 23h)], calendar, policy).totals.values() == [7h, 1h]
  }
}

test "a calendar can span centuries" {
  (first, last) = (date("2001-01-01"), date("2400-12-31"))
  calendar = hours.calendar_in_zone(chicago(), first, last, :monday)
  expect (calendar.days.size - 1, calendar.weeks.size - 1) == (146_097, 20_871)

  evening = time_of_day("22:00")
  nights = hours.windows_on_weekdays(chicago(), calendar, Weekday.all, evening, evening.plus(8h))
  expect nights.size == 146_098
  expect hours.windows_on_dates(chicago(), first.through(last).reversed()).size == 146_097
}

test "two years with a job in every minute can be billed by the hour" {
  day_count = 730
  calendar = Calendar.new(days: List.filled_by(day_count + 1, day => at(day)))
  jobs = List.filled_by(day_count * 24 * 60, minute => shift(0, minute * 1m, minute * 1m + 40s))
  report = hours.classify(jobs, calendar, Policy.new([rule("daily", :daily(8h))]))

  // It runs for 40 minutes in each hour, so it has done 8 hours by noon.
  for hour in 0..day_count * 24 {
    expect report.during(shift(0, hour * 1h, hour * 1h + 1h)).totals.values()
      == if hour % 24 < 12 { [40m, 0m] } else { [0m, 40m] }
  }
}
