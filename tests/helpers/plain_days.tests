// Short ways to write cases that need no time zone. Days have 24 hours, and day 0 starts a week.

import hours { Calendar, Interval, Policy, Rule, Threshold }
import ./rules { rule }

pub fn at(day: Int, time: Duration = 0s) -> Moment { Moment.epoch() + day * 24h + time }

pub fn shift(day: Int, start: Duration, end: Duration) -> Interval {
  Interval { start: at(day, start), end: at(day, end) }
}

// The same shift on each of the days from `first` to `last`.
pub fn shifts(first: Int, last: Int, start: Duration, end: Duration) -> List<Interval> {
  List.filled_by(last - first + 1, index => shift(first + index, start, end))
}

pub fn three_weeks() -> Calendar {
  Calendar.new(days: List.filled_by(22, day => at(day)), weeks: [at(0), at(7), at(14), at(21)])
}

pub fn three_weeks_with(set: Str, windows: [Interval]) -> Calendar {
  var calendar = three_weeks()
  calendar.add_set(set, windows)
  calendar
}

// The stretches that rules claim, each as "day start-end rule". The rules are all given one class,
// so that it shows if stretches are joined by their class and not by their rule.
pub fn claimed(
  activity: [Interval],
  rules: [Rule],
  calendar: Calendar = three_weeks(),
) -> List<Text> {
  policy = Policy.new(rules.map(given => Rule { ..given, class: "premium" }))
  hours.classify(activity, calendar, policy).stretches.filter_map(stretch => {
    name = try stretch.rule
    day = (stretch.start - at(0)) / 24h
    (start, end) = (stretch.start - at(day), stretch.end - at(day))
    "{day} {hours_and_minutes(start)}-{hours_and_minutes(end)} {name}"
  })
}

// The time that a policy's only rule claims, to the microsecond.
pub fn claimed_exactly(activity: [Interval], threshold: Threshold) -> List<Interval> {
  hours.classify(activity, three_weeks(), Policy.new([rule("only", threshold)])).stretches
    .filter(stretch => stretch.rule == "only")
    .map(stretch => Interval { start: stretch.start, end: stretch.end })
}

fn hours_and_minutes(time: Duration) -> Text {
  require time == time.round_down(1m)

  "{time / 1h}:{(time / 1m % 60).zero_pad(2)}"
}
