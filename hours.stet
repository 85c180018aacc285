// Classifies every minute of activity under ranked rules.

pub module

import ./src/calendar
import ./src/intervals

pub type Interval = intervals.Interval
pub type ActivityError = intervals.ActivityError

pub type Calendar = calendar.Calendar
pub type Period = calendar.Period
