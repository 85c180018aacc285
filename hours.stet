// Classifies every minute of activity under ranked rules.

pub module

import ./src/calendar
import ./src/intervals
import ./src/policy

pub type Interval = intervals.Interval
pub type ActivityError = intervals.ActivityError

pub type Calendar = calendar.Calendar
pub type Period = calendar.Period

pub type Policy = policy.Policy
pub type Rule = policy.Rule
pub type Threshold = policy.Threshold
pub type Counting = policy.Counting
pub type InvalidRule = policy.InvalidRule
pub type RuleProblem = policy.RuleProblem
