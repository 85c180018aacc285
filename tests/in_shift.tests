import hours { Calendar, Rule }
import ./helpers/plain_days { claimed, claimed_exactly, shift, shifts, three_weeks_with }
import ./helpers/rules { night, over_8_a_shift, rule }

fn peak() -> Rule { rule("peak", :in_window("peak", 0h)) }

fn peak_from_noon_to(end: Duration) -> Calendar { three_weeks_with("peak", [shift(0, 12h, end)]) }

test "the count runs on across the end of a day and a week, and starts afresh with each shift" {
  expect claimed(shifts(5, 7, 19h, 31h), [over_8_a_shift()])
    == ["6 3:00-7:00 over 8", "7 3:00-7:00 over 8", "8 3:00-7:00 over 8"]
}

test "the amount and the break are measured to the microsecond" {
  threshold: hours.Threshold = :in_shift(8h + 3us, 1h + 5us)
  first = shift(0, 0h, 5h)
  expect claimed_exactly([first, shift(0, 6h + 5us, 12h)], threshold) == [shift(0, 9h + 8us, 12h)]
  expect claimed_exactly([first, shift(0, 6h + 6us, 12h)], threshold) == []
}

test "a shift that has reached its threshold keeps it over any number of breaks" {
  activity = [shift(0, 0h, 8h), shift(0, 9h, 10h), shift(0, 11h, 12h), shift(0, 14h, 15h)]
  expect claimed(activity, [over_8_a_shift()]) == ["0 9:00-10:00 over 8", "0 11:00-12:00 over 8"]
}

test "with a longest break of zero, any gap ends a shift, but touching pieces don't" {
  first = shift(0, 0h, 5h)
  expect claimed_exactly([first, shift(0, 5h, 10h)], :in_shift(8h, 0h)) == [shift(0, 8h, 10h)]
  expect claimed_exactly([first, shift(0, 5h + 1us, 10h)], :in_shift(8h, 0h)) == []
}

test "the amount and the longest break may be as long as a Duration can be" {
  endless = Duration.from_ms(Int.max_value())
  activity = [shift(-6_000_000, 0h, 5h), shift(6_000_000, 0h, 5h)]
  expect claimed_exactly(activity, :in_shift(8h, endless)) == [shift(6_000_000, 3h, 5h)]
  expect claimed_exactly(activity, :in_shift(endless, endless)) == []
}

test "ignored time ends a shift only if it's longer than the longest break" {
  (activity, rules) = ([shift(0, 6h, 20h)], [peak(), over_8_a_shift(:unclaimed)])
  expect claimed(activity, rules, peak_from_noon_to(13h))
    == ["0 12:00-13:00 peak", "0 15:00-20:00 over 8"]
  expect claimed(activity, rules, peak_from_noon_to(13h + 1m)) == ["0 12:00-13:01 peak"]
}

test "ignored time is a break even once the shift's overtime has begun" {
  (activity, rules) = ([shift(0, 2h, 20h)], [peak(), over_8_a_shift(:unclaimed)])
  expect claimed(activity, rules, peak_from_noon_to(13h))
    == ["0 10:00-12:00 over 8", "0 12:00-13:00 peak", "0 13:00-20:00 over 8"]
  expect claimed(activity, rules, peak_from_noon_to(13h + 1m))
    == ["0 10:00-12:00 over 8", "0 12:00-13:01 peak"]
}

test "a gap and the ignored time beside it make one break" {
  (activity, calendar) = ([shift(0, 6h, 13h), shift(0, 14h, 20h)], peak_from_noon_to(13h))
  expect claimed(activity, [peak(), over_8_a_shift(:unclaimed)], calendar) == ["0 12:00-13:00 peak"]
  expect claimed(activity, [peak(), over_8_a_shift(:all)], calendar)
    == ["0 12:00-13:00 peak", "0 15:00-20:00 over 8"]
}

test "time where the rule is barred still counts, and keeps the shift going" {
  off_peak = Rule { ..over_8_a_shift(), confined: :outside("peak") }
  expect claimed([shift(0, 6h, 20h)], [off_peak], peak_from_noon_to(16h))
    == ["0 16:00-20:00 over 8"]
}

test "overtime is missed if the rule ignores a night premium in the middle of the shift" {
  calendar = three_weeks_with("nights", shifts(-1, 20, 22h, 30h))
  activity = [shift(0, 16h, 34h)]
  expect claimed(activity, [night(), over_8_a_shift(:unclaimed)], calendar)
    == ["0 22:00-30:00 night"]
  expect claimed(activity, [night(), over_8_a_shift(:all)], calendar)
    == ["0 22:00-30:00 night", "1 6:00-10:00 over 8"]
}
