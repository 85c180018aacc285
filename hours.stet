// Classifies every minute of activity under ranked daily, weekly, shift, consecutive-day,
// short-rest and window rules. Make a Policy and a Calendar, and pass them to `classify` with the
// activity.

pub module

must only panic explicitly

import time { Date, TimeOfDay }
import zone { Zone }
import ./src/calendar as calendars
import ./src/intervals
import ./src/local_calendar
import ./src/local_time
import ./src/local_windows
import ./src/needs
import ./src/policy as policies
import ./src/promises/obedience
import ./src/proofs/consequences
import ./src/report
import ./src/rule as rules
import ./src/stretches
import ./src/windows

pub type Interval = intervals.Interval
pub type ActivityError = intervals.ActivityError

pub type Calendar = calendars.Calendar
pub type Period = calendars.Period
pub type OutsideCalendar = calendars.OutsideCalendar
pub type Weekday = local_time.Weekday
pub type DatesError = local_calendar.DatesError
pub type InvalidSet = windows.InvalidSet
pub type SetProblem = windows.SetProblem

pub type Policy = policies.Policy
pub type Rule = rules.Rule
pub type Threshold = rules.Threshold
pub type Run = rules.Run
pub type RestPremium = rules.RestPremium
pub type Counting = rules.Counting
pub type Confinement = rules.Confinement
pub type InvalidRule = policies.InvalidRule
pub type RuleProblem = policies.RuleProblem
pub type MissingSet = needs.MissingSet

pub type Report = report.Report
pub type Stretch = stretches.Stretch

// Classifies the activity of one person or machine. The intervals may come in any order, and may
// touch. Every rule starts from nothing, as if there had been no activity before them.
pub fn classify(activity: [Interval], calendar: Calendar, policy: Policy) -> Report
    fails ActivityError | MissingSet | OutsideCalendar {
  // Active time gets a class, and idle time doesn't. A Report's stretches never overlap.
  claim if succeeds {
    every moment: Moment {
      stretches.is_classified(result.stretches, moment) == intervals.is_active(activity, moment)
    }
  }

  // The totals equal the time supplied.
  claim if succeeds {
    result.totals.values().sum(total => total.micros()) == intervals.total_micros(activity)
  }

  // A caller can look up any of the policy's classes, even one with no time, and finds no others.
  claim if succeeds {
    every class: Text {
      result.totals.has(class)
        == (class == policy.base_class or any rule in policy.rules { rule.class == class })
    }
  }

  // Every rule takes over exactly at its threshold, unless a higher rule has the time or its
  // confinement bars it, and what it's told to ignore doesn't go toward that threshold.
  claim if succeeds {
    obedience.obey_rules(result.stretches, calendar, policy.rules)
  }

  // No rule gets time outside its threshold's windows, or where its confinement bars it.
  claim if succeeds {
    every rule in policy.rules {
      obedience.keeps_to_its_windows(result.stretches, calendar, rule)
    }
  } by {
    consequences.obeyed_rules_keep_to_windows(result.stretches, calendar, policy.rules)
  }

  // A shift rule gets nothing until its amount has passed since a gap that's longer than its
  // longest break. If it counts everything and isn't confined, unbroken activity beyond its amount
  // goes to it or to a rule above it.
  claim if succeeds {
    obedience.keep_to_their_shifts(result.stretches, calendar, policy.rules)
  } by {
    consequences.obeyed_rules_keep_to_shifts(result.stretches, calendar, policy.rules)
  }

  claim if succeeds {
    every stretch in result.stretches { stretches.has_class_of_rule(stretch, policy) }
  }

  // It refuses only a missing set, and activity that's backward, overlapping or outside the
  // calendar.
  spec has_every_set = needs.have_their_sets(policy.rules, calendar)
  claim succeeds
    == (intervals.is_well_formed(activity) and has_every_set and every period: Period {
      if needs.is_needed(policy.rules, period) { calendars.is_covered(calendar, period, activity) }
    })

  claim (fails ActivityError) == not intervals.is_well_formed(activity)
  claim (fails MissingSet) == (intervals.is_well_formed(activity) and not has_every_set)

  // What a refusal names is really at fault.
  claim if fails ActivityError.backward(interval) {
    activity.has(interval) and interval.end < interval.start
  }

  claim if fails ActivityError.overlap(first, second) { intervals.clash(activity, first, second) }
  claim if fails MissingSet { rule: name, set } {
    not calendar.sets.has(set)
      and any rule in policy.rules { rule.name == name and rules.names_set(rule, set) }
  }

  claim if fails OutsideCalendar { interval, period } {
    needs.is_needed(policy.rules, period)
      and not calendars.is_covered(calendar, period, [interval])
      and every moment: Moment {
        if interval.start <= moment < interval.end { intervals.is_active(activity, moment) }
      }
  }

  claim terminates

  joined = intervals.join_touching(activity)
  needs.check_sets(policy.rules, calendar)
  if policy.needs(:day) { calendars.check_coverage(calendar, :day, joined) }
  if policy.needs(:week) { calendars.check_coverage(calendar, :week, joined) }
  report.add_up(stretches.cut(joined, calendar, policy), policy.classes())
}

// Returns the days and weeks of a time zone, from the start of the week that has `first` in it to
// the end of the one that has `last`. A day on which the clocks change is shorter or longer.
pub fn calendar_in_zone(
  time_zone: Zone,
  first: Date,
  last: Date,
  week_starts_on: Weekday,
  day_starts_at: TimeOfDay = TimeOfDay { hour: 0, minute: 0, second: 0, ms: 0 },
) -> Calendar fails DatesError {
  local_calendar.whole_weeks(time_zone, first, last, week_starts_on, day_starts_at)
}

// Returns a window for each date, from `starts_at` on that date to the same time on the next, for
// `Calendar.add_set`.
pub fn windows_on_dates(
  time_zone: Zone,
  dates: [Date],
  starts_at: TimeOfDay = TimeOfDay { hour: 0, minute: 0, second: 0, ms: 0 },
) -> List<Interval> {
  // No clock change can make a set of these be refused.
  claim windows.can_form_set(result)

  local_windows.on_dates(time_zone, dates, starts_at)
}

// Returns the windows from `start` on each of these weekdays to `end`, for `Calendar.add_set`. An
// end at or before the start is on the next date. Every window that overlaps the calendar's days is
// given whole.
pub fn windows_on_weekdays(
  time_zone: Zone,
  calendar: Calendar,
  weekdays: [Weekday],
  start: TimeOfDay,
  end: TimeOfDay,
) -> List<Interval> {
  // No clock change can make a set of these be refused.
  claim windows.can_form_set(result)

  local_windows.on_weekdays(time_zone, calendar, weekdays, start, end)
}
