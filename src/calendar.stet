// Where days and weeks begin and end.

import ./intervals { Interval }

pub type Period = day | week

pub type Calendar { pub readonly days: List<Moment>, pub readonly weeks: List<Moment> }

// Activity beyond the boundaries would otherwise pile up in one endless day or week.
pub data OutsideCalendar { interval: Interval, period: Period }

pub OutsideCalendar is Shown {
  fn text(self) -> Text {
    "the calendar's {@period.name}s don't cover the activity from {@interval}"
  }
}

// A moment, with the numbers of the day and the week that it's in.
internal data Position { now: Moment, day: Size, week: Size }

// Each period runs from one boundary up to the next, so seven days take eight boundaries. Periods
// can have any length, and a week may start in the middle of a day. A list that no rule needs can
// be left out.
pub fn Calendar.new(days: [Moment] = [], weeks: [Moment] = []) -> Calendar {
  Calendar { days: in_order(days), weeks: in_order(weeks) }
}

// A repeated boundary would make a day with no time in it, which would end every run of days.
fn in_order(boundaries: [Moment]) -> List<Moment> {
  var sorted = boundaries.sorted()
  sorted.dedup()
  sorted
}

pub fn check_coverage(calendar: Calendar, period: Period, activity: [Interval])
    fails OutsideCalendar {
  if activity.first_where(interval => not calendar.covers(period, interval)) is some(interval) {
    fail OutsideCalendar { interval, period }
  }
}

// Whether all of an interval lies between the first boundary and the last.
fn Calendar.covers(self, period: Period, interval: Interval) -> Bool {
  boundaries = match period {
    :day => @days[..]
    :week => @weeks[..]
  }

  [first, .., last] = boundaries else return false
  first <= interval.start and interval.end <= last
}

internal fn Calendar.position(self, now: Moment) -> Position {
  claim result.now == now

  Position { now, day: period_number(@days, now), week: period_number(@weeks, now) }
}

// Returns the first boundary after `now`, or `limit` if that comes sooner.
internal fn Calendar.next_boundary(self, now: Moment, limit: Moment) -> Moment {
  claim if now < limit { now < result <= limit }

  day_end = @days.get(period_number(@days, now)) else limit
  week_end = @weeks.get(period_number(@weeks, now)) else limit
  min(limit, min(day_end, week_end))
}

fn period_number(boundaries: [Moment], now: Moment) -> Size {
  boundaries.partition_point(boundary => boundary <= now)
}
