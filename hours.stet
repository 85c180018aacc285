// Classifies every minute of activity under ranked rules.

pub module

import ./src/intervals

pub type Interval = intervals.Interval
pub type ActivityError = intervals.ActivityError
