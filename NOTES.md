# Notes

## Rules that must always hold
1. Every active minute gets exactly one class, and no idle minute gets any.
2. The totals equal the time supplied.
3. Splitting an interval into touching pieces changes nothing.
4. A minute that a rule is told to ignore never moves that rule closer to its threshold. It may change which other rule gets a later minute, but it never counts itself.
5. The rate changes exactly where a threshold or a window's edge is crossed, and each minute goes to the highest-ranked rule that's allowed there and has reached its threshold. No rule gets a minute outside its threshold's windows, or where its confinement bars it.
6. The part of a report for a period has all of that period's time and no other, with the same classes and rules.
7. A set that no rule names changes no answer.
8. Where the days and weeks begin makes no difference to a shift's count. It may change which minutes another rule claims, and so which ones are ignored.
9. If no rule ignores another, a pay period with just the history that README.md asks for has the same answer as with all of its history.
10. Windows from one zone's clocks that don't overlap on the clock face are never refused as overlapping, even if they were made separately. README.md names the made-up zones that this can't cover.

## Other rules
These are the ones that neither SPEC.md nor README.md gives.

Time:
- An interval includes its start and not its end, and a boundary belongs to the period that it starts. Activity that crosses a boundary counts toward each day or week for the part that's in it.
- Nothing is rounded. Whole minutes in give whole minutes out, and finer times are cut to the microsecond.
- Empty intervals are dropped and touching ones are joined before they're checked against the calendar, so an `OutsideCalendar` names the joined interval.
- A week may start in the middle of a day. For a `:within_week` run, the rest of that day is day 1, and its time starts from zero.

Rules and classes:
- "Already claimed" means earlier in time. Rank only decides who gets a minute that several rules could claim, so a rule can ignore one below it.
- The first shift that's supplied is taken to follow a full rest, and its `:in_shift` count starts from nothing.
- A short-rest rule measures rest from the last minute that it counted, but only real idle time makes the gap that starts a short rest. So ignored time in the middle of a shift never causes one, though it ends a `:whole_shift` premium if it's as long as the minimum rest.
- Rules may share a class, with each other or with the base. The base class's total comes first.

Windows:
- Different sets may overlap.
- Where a made-up zone's clocks jump over a time and then go back to it, a window still ends no later than the next one from the same call starts.
- For a window that reaches outside the years 0 to 9999, the clocks are taken not to change there.

Which of several faults a refusal names:
- For a policy, it's the highest-ranked rule at fault, and a mistake in a name before one in the threshold.
- For a set, it's a repeated name, or else a backward window, or else two that overlap.
- For activity, it's a backward interval before an overlap, the days before the weeks, and the earliest interval that's outside them.
- For missing sets, which are refused even with no activity, it's the highest-ranked rule that lacks one, and its threshold's set before its confinement's.
