// `:short_rest` rules.

import hours { Calendar, RestPremium }
import ./helpers/chicago { span, stretches, weeks_of }
import ./helpers/plain_days { claimed, claimed_exactly, shift }
import ./helpers/readme { readme_says }
import ./helpers/rules { rest, rule }

test "a short rest claims the whole shift, or just the time that should have been rest" {
  activity = [shift(0, 15h, 23h), shift(1, 6h, 7h), shift(1, 8h, 14h), shift(2, 6h, 14h)]
  expect claimed(activity, [rest(:whole_shift)]) == ["1 6:00-7:00 rest", "1 8:00-14:00 rest"]
  expect claimed(activity, [rest(:until_rested)]) == ["1 6:00-7:00 rest", "1 8:00-9:00 rest"]
}

test "exactly the minimum rest is enough" {
  rules = [rest(:until_rested)]
  expect claimed([shift(0, 15h, 23h), shift(1, 9h, 17h)], rules) == []
  expect claimed([shift(0, 15h, 23h), shift(1, 9h - 1m, 17h)], rules) == ["1 8:59-9:00 rest"]
}

test "exactly the longest break doesn't end a shift" {
  rules = [rest(:whole_shift)]
  expect claimed([shift(0, 8h, 12h), shift(0, 13h, 17h)], rules) == []
  expect claimed([shift(0, 8h, 12h), shift(0, 13h + 1m, 17h)], rules) == ["0 13:01-17:00 rest"]
}

test "a rest and a break are measured to the microsecond" {
  threshold: hours.Threshold = :short_rest(10h + 3us, 1h + 5us, :until_rested)
  first = shift(0, 0h, 2h + 7us)
  expect claimed_exactly([first, shift(0, 3h + 12us, 20h)], threshold) == []
  expect claimed_exactly([first, shift(0, 3h + 13us, 20h)], threshold)
    == [shift(0, 3h + 13us, 12h + 10us)]
  expect claimed_exactly([first, shift(0, 12h + 9us, 20h)], threshold)
    == [shift(0, 12h + 9us, 12h + 10us)]
  expect claimed_exactly([first, shift(0, 12h + 10us, 20h)], threshold) == []
}

test "a call-out starts the rest again, and needs no calendar" {
  activity = [shift(0, 9h, 17h), shift(1, 1h, 2h), shift(1, 9h, 17h)]
  expect claimed(activity, [rest(:until_rested)], Calendar.new())
    == ["1 1:00-2:00 rest", "1 9:00-12:00 rest"]
}

test "ignored overtime doesn't shorten the rest" {
  (activity, daily) = ([shift(0, 12h, 23h), shift(1, 6h, 14h)], rule("daily", :daily(8h)))
  expect claimed(activity, [daily, rest(:until_rested, :all)])
    == ["0 20:00-23:00 daily", "1 6:00-9:00 rest"]
  expect claimed(activity, [daily, rest(:until_rested, :unclaimed)]) == ["0 20:00-23:00 daily"]
}

test "ignoring overtime misses the short rest after a long day, and users are warned" {
  work = [span("01-04 08:00", "01-04 23:00"), span("01-05 05:00", "01-05 13:00")]
  daily = rule("daily", :daily(8h))
  long_day: List<Text> = ["Mon 08:00-16:00 regular", "Mon 16:00-23:00 daily"]
  expect stretches(work, weeks_of("01-04", "01-11"), [rest(:until_rested), daily])
    == long_day + ["Tue 05:00-09:00 rest", "Tue 09:00-13:00 regular"]

  ignoring = rest(:until_rested, each(:unclaimed, :all_except(["daily"])))
  expect stretches(work, weeks_of("01-04", "01-11"), [ignoring, daily])
    == long_day + ["Tue 05:00-13:00 regular"]
  expect readme_says("A short-rest rule that ignores overtime misses the rest after a long day")
}

test "ignored time in the middle of a shift isn't a short rest" {
  rules = [rule("daily", :daily(8h)), rest(each(RestPremium.all), :unclaimed)]
  expect claimed([shift(0, 13h, 28h)], rules) == ["0 21:00-24:00 daily"]
}

test "ignored time that lasts for a full rest ends a whole shift's premium" {
  rules = [rule("daily", :daily(8h)), rest(:whole_shift, :unclaimed)]
  expect claimed([shift(0, 0h, 1h), shift(0, 7h, 26h)], rules)
    == ["0 7:00-14:00 rest", "0 14:00-24:00 daily"]
  expect claimed([shift(0, 0h, 1h), shift(0, 7h + 1m, 26h)], rules)
    == ["0 7:01-14:01 rest", "0 14:01-24:00 daily", "1 0:00-2:00 rest"]
}
