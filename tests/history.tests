// README.md's advice on a pay period's history, as code. Change the two together.

import hours { Calendar, Interval, Rule, Threshold }

// Returns the activity from `start` on, with just the history that these rules are said to need.
// Each gets only its own part of the advice, so that a long week can't make up for a short shift.
pub fn as_advised(
  activity: [Interval],
  calendar: Calendar,
  rules: [Rule],
  start: Moment,
) -> List<Interval> {
  from = rules.map(rule => needed_from(rule.threshold, activity, calendar, start)).min() else start
  activity
    .filter(interval => from < interval.end)
    .map(interval => Interval { ..interval, start: max(from, interval.start) })
}

fn needed_from(
  threshold: Threshold,
  activity: [Interval],
  calendar: Calendar,
  start: Moment,
) -> Moment {
  match threshold {
    :daily(_) => latest(calendar.days, start)
    :weekly(_) => latest(calendar.weeks, start)
    :consecutive_day(_, _, _) | :run_of_days(_, _) => run_start(activity, calendar, start)
    :in_window(set, _) =>
      calendar.sets[set].first_where(window => window.start <= start < window.end)?.start else start
    :in_shift(_, longest_break) => shift_start(shifts_of(activity, longest_break), start)
    :short_rest(_, longest_break, _) => {
      shifts = shifts_of(activity, longest_break)
      shifts.last_where(shift => shift.end <= start)?.start else shift_start(shifts, start)
    }
  }
}

fn latest(boundaries: [Moment], now: Moment) -> Moment {
  boundaries.last_where(boundary => boundary <= now) else now
}

fn run_start(activity: [Interval], calendar: Calendar, now: Moment) -> Moment {
  var start = latest(calendar.days, now)
  for _, day in reverse calendar.days {
    if start <= day { continue }
    if not activity.any(interval => interval.start < start and day < interval.end) { break }
    start = day
  }

  start
}

// Between shifts, this is `now`.
fn shift_start(shifts: [Interval], now: Moment) -> Moment {
  shifts.first_where(shift => shift.start <= now < shift.end)?.start else now
}

// Each shift from its start to its end, breaks included.
fn shifts_of(activity: [Interval], longest_break: Duration) -> List<Interval> {
  var shifts = List<Interval>()
  for interval in activity.sorted_by(interval => interval.start) {
    if edit shifts.last() is some(last) and interval.start - last.end <= longest_break {
      last.end = interval.end
    } else {
      shifts.push(interval)
    }
  }

  shifts
}
