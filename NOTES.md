# Notes

## Open questions
None.

## Rules that must always hold
1. Every active minute gets exactly one class, and no idle minute gets any.
2. The totals equal the time supplied.
3. Splitting an interval into touching pieces changes nothing.
4. A minute that a rule is told to ignore never moves that rule closer to its threshold. It may change which other rule gets a later minute, but it never counts itself.
5. The rate changes exactly where a threshold or a window's edge is crossed, and each minute goes to the highest-ranked rule that's allowed there and has reached its threshold.
6. The part of a report for a period has all of that period's time and no other, with the same classes and rules.
7. No rule gets a minute outside its threshold's windows, or where its confinement bars it.
8. A set that no rule names changes no answer.
9. Where the days and weeks begin makes no difference to a shift's count. It may change which minutes another rule claims, and so which ones are ignored.
10. If no rule ignores another, a pay period with just the history that README.md asks for has the same answer as with all of its history.
11. Windows from one zone's clocks that don't overlap on the clock face are never refused as overlapping, even if they were made separately. README.md names the made-up zones that this can't cover.

## Other rules
- An interval or a window includes its start and not its end, and a boundary belongs to the period that it starts.
- Nothing is rounded. Whole minutes in give whole minutes out, and finer times are cut to the microsecond.
- Intervals and boundaries may come in any order. An empty interval or a repeated boundary is dropped. Overlapping intervals are refused.
- "Already claimed" means earlier in time. Rank only decides who gets a minute that several rules could claim, so a rule can ignore one below it.
- "So much in a run of days" may be a number of days or an amount of time. Each has its own threshold.
- A day that has only ignored minutes ends the run for the rule that ignores them, as a day off does.
- A shift that crosses a boundary counts toward each day or week for the part that's in it. Its stretch is cut there only if the rule changes.
- A week may start in the middle of a day. For a `:within_week` run, the rest of that day is day 1, and its time starts from zero.
- A short-rest rule measures rest from the last minute that it counted, so ignored time lengthens a rest. Only real idle time makes the gap that starts a short rest, so ignored time in the middle of a shift never causes one.
- A `:whole_shift` premium stops after ignored time that's as long as the minimum rest, even in the middle of a shift.
- The first shift that's supplied is taken to follow a full rest, and its `:in_shift` count starts from nothing.
- An `:in_shift` count starts afresh after more than the longest break with no counted time, whether that time was idle, ignored or some of each, and even once its overtime has begun. A break adds nothing to the count, and no boundary or window's edge restarts it.
- The totals have every class of the policy, even at zero: the base class, and then the others by rank. Rules may share a class, with each other or with the base.
- Touching intervals are joined before they're checked against the calendar, so an `OutsideCalendar` names the joined interval.
- A policy is refused for a repeated name, ignoring an unknown rule or oneself, a negative duration, a day below 1, or a short-rest rule's longest break that isn't shorter than its minimum rest. An `:in_shift` rule's longest break may be zero, or longer than its amount.
- For `calendar_in_zone`, a date means the day that starts on it. So if days start at 06:00 and `first` starts a week, 05:00 on that date is outside the calendar.
- Windows may come in any order. Empty ones and exact repeats are dropped, and touching ones stay separate. A set may be empty, and different sets may overlap.
- A second set with the same name is refused, and neither replaces the first nor is merged with it.
- A set is refused for a repeated name, or else a backward window, or else two that overlap. The refusal names the set and those windows, and leaves the calendar as it was.
- A time counts as skipped only if the clocks never show it. Where a made-up zone's clocks jump over a time and then go back to it, it means that showing, and a window still ends no later than the next one from the same call starts.
- For a window that reaches outside the years 0 to 9999, the clocks are taken not to change there.
- A missing set is refused even with no activity. If several are missing, the refusal names the highest-ranked rule that lacks one, and its threshold's set before its confinement's.
