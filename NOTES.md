# Notes

## Open questions
- **Does "already claimed" mean earlier in time, or by a higher rank?** Here it's earlier in time. Rank only decides who gets a minute that several rules could claim, so a rule can ignore the minutes of a rule below it.
- **Is "so much in a run of days" a number of days, or an amount of time?** Both are offered: "from the seventh day in a row", and "after 60 hours without a day off".
- **Does a day that has only ignored minutes end a run, or just pause it?** Here it ends the run for the rule that ignores them, as a day off does.
- **What should overlapping intervals mean?** They're refused. A minute that's supplied twice can't both have one class and count twice in the totals.
- **May an ignored minute bring a rule closer by way of a third rule?** Here it may. Say that a weekly rule ignores daily overtime but counts a run-of-days premium, which ranks above both. Monday's ignored overtime starts that premium sooner, so Tuesday's ninth hour goes to it and not to the daily rule, and the weekly rule is reached an hour earlier. The alternative is to ignore every minute at which the named rule has reached its threshold, whichever rule gets it. That would settle this case, but not every such one.
- **Should a `:whole_shift` premium outlast ignored time that's as long as the minimum rest?** Here it stops, even in the middle of a shift. If it went on, the rule would get time only because ignored minutes were worked, which the spec forbids.
- **If days start at 06:00, should `calendar_in_zone` cover 05:00 on its `first` date?** Here a date means the day that starts on it. So if `first` starts a week, that hour is refused as outside the calendar. The alternative is to add the week before.

## Rules that must always hold
1. Every active minute gets exactly one class, and no idle minute gets any.
2. The totals equal the time supplied.
3. Splitting an interval into touching pieces changes nothing.
4. A minute that a rule is told to ignore never moves that rule closer to its threshold. (See the open question about a third rule.)
5. The rate changes exactly where a threshold is crossed, and each minute goes to the highest-ranked rule whose threshold has been reached.
6. The part of a report for a period has all of that period's time and no other, with the same classes and rules.

## Other rules
- An interval includes its start and not its end, and a boundary belongs to the period that it starts.
- Nothing is rounded. Whole minutes in give whole minutes out, and finer times are cut to the microsecond.
- Intervals and boundaries may come in any order. An empty interval or a repeated boundary is dropped.
- A shift that crosses a boundary counts toward each day or week for the part that's in it, and makes both days part of a run. Its stretch is cut there only if the rule changes.
- A week may start in the middle of a day. For a `:within_week` run, the rest of that day is day 1, and its time starts from zero.
- A short-rest rule measures rest from the last minute that it counted, so ignored time lengthens a rest. Only real idle time makes the gap that starts a short rest, so ignored time in the middle of a shift never causes one.
- The first shift that's supplied is taken to follow a full rest.
- The totals have every class of the policy, even at zero: the base class, and then the others by rank. Rules may share a class, with each other or with the base.
- Touching intervals are joined before they're checked against the calendar, so an `OutsideCalendar` names the joined interval.
- A policy is refused for a repeated name, ignoring an unknown rule or oneself, a negative duration, a day below 1, or a longest break that isn't shorter than the minimum rest.
- If the clocks skip or repeat the time at which a day starts, it's read by the clocks as they were before the change.
