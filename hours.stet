// Classifies every minute of activity under ranked rules.

pub module

import ./src/calendar as calendars
import ./src/intervals
import ./src/policy as policies
import ./src/report
import ./src/stretches

pub type Interval = intervals.Interval
pub type ActivityError = intervals.ActivityError

pub type Calendar = calendars.Calendar
pub type Period = calendars.Period
pub type OutsideCalendar = calendars.OutsideCalendar

pub type Policy = policies.Policy
pub type Rule = policies.Rule
pub type Threshold = policies.Threshold
pub type Run = policies.Run
pub type RestPremium = policies.RestPremium
pub type Counting = policies.Counting
pub type InvalidRule = policies.InvalidRule
pub type RuleProblem = policies.RuleProblem

pub type Report = report.Report
pub type Stretch = stretches.Stretch

// Classifies the activity of one person or machine. The intervals may come in any order, and may
// touch. Every rule starts from nothing, as if there had been no activity before them.
pub fn classify(activity: [Interval], calendar: Calendar, policy: Policy) -> Report
    fails ActivityError | OutsideCalendar {
  joined = intervals.join_touching(activity)
  if policy.needs(:day) { calendars.check_coverage(calendar, :day, joined) }
  if policy.needs(:week) { calendars.check_coverage(calendar, :week, joined) }
  report.add_up(stretches.cut(joined, calendar, policy), policy.classes())
}
