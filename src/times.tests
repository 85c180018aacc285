// Short ways to write times in tests, as hours since the epoch.

import ./intervals { Interval }

pub fn hour(count: Int) -> Moment { Moment.epoch() + count * 1h }

pub fn hours(start: Int, end: Int) -> Interval { Interval { start: hour(start), end: hour(end) } }
