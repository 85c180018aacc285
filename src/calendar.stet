// Where days, weeks and windows begin and end.

import ./intervals { Interval, are_apart, is_active }
import ./windows {
  InvalidSet, are_in_order, can_form_set, current_or_next, has_just_the_nonempty, has_problem,
  put_in_order,
}

pub type Period = day | week

pub type Calendar {
  pub readonly days: List<Moment>,
  pub readonly weeks: List<Moment>,
  // The windows of each set, by its name.
  pub readonly sets: Map<Text, List<Interval>> = Map(),
}
  claim @days.is_sorted() and @weeks.is_sorted()
  claim every _, set in @sets { are_in_order(set) }

// Activity beyond the boundaries would otherwise pile up in one endless day or week.
pub data OutsideCalendar { interval: Interval, period: Period }

pub OutsideCalendar is Shown {
  fn text(self) -> Text {
    "the calendar's {@period.name}s don't cover the activity from {@interval}"
  }
}

// A moment, with the numbers of the day and the week that it's in.
internal data Position { now: Moment, day: Size, week: Size }

// Each period runs from one boundary up to the next, so seven days take eight boundaries. Periods
// can have any length, and a week may start in the middle of a day. A list that no rule needs can
// be left out.
pub fn Calendar.new(days: [Moment] = [], weeks: [Moment] = []) -> Calendar {
  claim every moment: Moment {
    result.days.has(moment) == days.has(moment) and result.weeks.has(moment) == weeks.has(moment)
  }

  claim every day in 1..result.days.size { result.days[day - 1] < result.days[day] }
  claim every week in 1..result.weeks.size { result.weeks[week - 1] < result.weeks[week] }
  claim result.sets.is_empty()

  Calendar { days: in_order(days), weeks: in_order(weeks) }
}

// Adds a set of windows, such as holidays or nights, for rules to name. They may come in any order.
// The set is taken to have every window that there is in the calendar's days.
pub fn Calendar.add_set(edit self, name: Str, windows: [Interval]) fails InvalidSet {
  claim succeeds == (not (old @sets).has(name) and can_form_set(windows))
  claim if succeeds {
    @sets.get(name) is some(kept) and has_just_the_nonempty(kept, windows)
  }

  claim if fails InvalidSet { name: named, problem } {
    named == name
      and if problem is :duplicate_name { @sets.has(name) } else { has_problem(windows, problem) }
  }

  // Nothing else changes.
  claim @days == old @days and @weeks == old @weeks
  claim every other: Text { other == name or @sets.get(other) == (old @sets).get(other) }
  claim if fails { identical(self, old self) }

  if @sets.has(name) { fail InvalidSet { name, problem: :duplicate_name } }
  @sets[name] = put_in_order(name, windows)
}

// A repeated boundary would make a day with no time in it, which would end every run of days.
fn in_order(boundaries: [Moment]) -> List<Moment> {
  var sorted = boundaries.sorted()
  sorted.dedup()
  sorted
}

pub fn check_coverage(calendar: Calendar, period: Period, activity: [Interval])
    fails OutsideCalendar {
  proved require are_apart(activity)
  claim succeeds == is_covered(calendar, period, activity)
  claim if fails OutsideCalendar { interval, period: named } {
    named == period and activity.has(interval) and not is_covered(calendar, period, [interval])
  }

  if activity.first_where(interval => not calendar.covers(period, interval)) is some(interval) {
    fail OutsideCalendar { interval, period }
  }
}

// Whether all of an interval lies between the first boundary and the last.
fn Calendar.covers(self, period: Period, interval: Interval) -> Bool {
  boundaries = match period {
    :day => @days[..]
    :week => @weeks[..]
  }

  [first, .., last] = boundaries else return false
  first <= interval.start and interval.end <= last
}

internal fn Calendar.position(self, now: Moment) -> Position {
  claim result.now == now and @locates(result)

  Position { now, day: period_number(@days, now), week: period_number(@weeks, now) }
}

// Returns the first boundary after `now`, or `limit` if that comes sooner.
internal fn Calendar.next_boundary(self, now: Moment, limit: Moment) -> Moment {
  claim if now < limit { now < result <= limit }
  claim @lasts_until(@position(now), result)

  day_end = @days.get(period_number(@days, now)) else limit
  week_end = @weeks.get(period_number(@weeks, now)) else limit
  min(limit, min(day_end, week_end))
}

// Returns the window of a set that `now` is in.
internal fn Calendar.window_at(self, set: Text, now: Moment) -> Interval? {
  claim result == @window_around(set, now)

  window = try current_or_next(try @sets.get(set), now)
  if window.start <= now { window } else { none }
}

// Returns when a window of a set next starts or ends after `now`, or `limit` if that comes sooner.
internal fn Calendar.next_edge(self, set: Text, now: Moment, limit: Moment) -> Moment {
  claim if now < limit { now < result <= limit }
  claim @has_no_edge(set, now, result)

  windows = @sets.get(set) else return limit
  window = current_or_next(windows, now) else return limit
  min(limit, if window.start <= now { window.end } else { window.start })
}

fn period_number(boundaries: [Moment], now: Moment) -> Size {
  proved require boundaries.is_sorted()
  claim has_passed(boundaries, result, now)

  boundaries.partition_point(boundary => boundary <= now)
}

pub spec fn is_covered(calendar: Calendar, period: Period, activity: [Interval]) -> Bool {
  boundaries = if period == :day { calendar.days } else { calendar.weeks }
  every moment: Moment {
    if is_active(activity, moment) {
      boundaries.size > 0 and boundaries[0] <= moment < boundaries[boundaries.size - 1]
    }
  }
}

internal spec fn Calendar.locates(self, at: Position) -> Bool {
  has_passed(@days, at.day, at.now) and has_passed(@weeks, at.week, at.now)
}

// Just the first `count` boundaries are at or before `now`.
spec fn has_passed(boundaries: [Moment], count: Int, now: Moment) -> Bool {
  count <= boundaries.size
    and every index, boundary in boundaries { (boundary <= now) == (index < count) }
}

// Neither the position's day nor its week ends before `end`.
internal spec fn Calendar.lasts_until(self, at: Position, end: Moment) -> Bool {
  (at.day >= @days.size or end <= @days[at.day])
    and (at.week >= @weeks.size or end <= @weeks[at.week])
}

// There's some time from `at` to `end`, and no boundary falls inside it.
internal spec fn Calendar.is_step(self, at: Position, end: Moment) -> Bool {
  @locates(at) and at.now < end and @lasts_until(at, end)
}

internal spec fn Calendar.window_around(self, set: Text, moment: Moment) -> Interval? {
  opaque

  claim if result is some(window) { window.start <= moment < window.end }

  (try @sets.get(set)).first_where(window => window.start <= moment < window.end)
}

// The time from `start` to `end` is all in one window of the set, or all outside them.
internal spec fn Calendar.has_no_edge(self, set: Text, start: Moment, end: Moment) -> Bool {
  every moment: Moment {
    if start <= moment < end { @window_around(set, moment) == @window_around(set, start) }
  }
}
