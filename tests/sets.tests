// What `Calendar.add_set` keeps and refuses.

import hours { Calendar, Interval, InvalidSet }
import ./helpers/plain_days { shift }

fn kept(windows: [Interval]) -> List<Interval> {
  var calendar = Calendar.new()
  calendar.add_set("peak", windows)
  calendar.sets["peak"]
}

fn words_for(problem: hours.SetProblem) -> Text { "{InvalidSet { name: "peak", problem }}" }

test "windows are put in order, and touching ones stay separate" {
  (first, second, third) = (shift(0, 8h, 10h), shift(0, 10h, 12h), shift(0, 13h, 17h))
  expect kept([third, second, first]) == [first, second, third]
}

test "empty windows and exact repeats are dropped" {
  (morning, evening) = (shift(0, 8h, 12h), shift(0, 18h, 20h))
  expect kept([morning, shift(0, 8h, 8h), evening, shift(0, 9h, 9h), morning]) == [morning, evening]
  expect kept([shift(0, 9h, 9h)]) == []
  expect kept([]) == []
}

test "a backward window is refused, even before an overlap" {
  backward = shift(0, 17h, 17h - 1us)
  expect kept([shift(0, 8h, 12h), shift(0, 9h, 10h), backward]) fails InvalidSet {
    name: "peak",
    problem: :backward(backward),
  }
}

test "two windows of a set that overlap are refused" {
  morning = shift(0, 8h, 12h)
  other = each(shift(0, 8h, 9h), shift(0, 9h, 10h), shift(0, 9h, 12h), shift(0, 12h - 1us, 13h))
  expect kept([morning, shift(0, 1h, 2h), other, morning]) fails InvalidSet {
    name: "peak",
    problem: :overlap(morning, other),
  }
}

test "different sets may overlap, but not share a name" {
  var calendar = Calendar.new()
  calendar.add_set("holidays", [shift(0, 0h, 24h)])
  calendar.add_set("nights", [shift(0, 22h, 30h)])
  expect calendar.add_set("nights", []) fails InvalidSet {
    name: "nights",
    problem: :duplicate_name,
  }

  expect calendar.sets.values() == [[shift(0, 0h, 24h)], [shift(0, 22h, 30h)]]
}

test "a refusal names the set and its windows" {
  (early, late, backward) = (shift(0, 8h, 12h), shift(0, 11h, 13h), shift(0, 5h, 4h))
  expect words_for(:duplicate_name) == `the set "peak" has the same name as another`
  expect words_for(:backward(backward))
    == "the set \"peak\" has the window {backward}, which ends before it starts"
  expect words_for(:overlap(early, late))
    == "the set \"peak\" has the windows {early} and {late}, which overlap"
}
