# Notes

## Open questions
- **Does "already claimed" mean earlier in time, or by a higher rank?** Here it's earlier in time. Rank only decides who gets a minute that several rules could claim, so a rule can ignore the minutes of a rule below it.
- **Is "so much in a run of days" a number of days, or an amount of time?** Both are offered: "from the seventh day in a row", and "after 60 hours without a day off".
- **Does a day that has only ignored minutes end a run, or just pause it?** Here it ends the run for the rule that ignores them, as a day off does.
- **What should overlapping intervals mean?** They're refused. A minute that's supplied twice can't both have one class and count twice in the totals.

## Rules that must always hold
1. Every active minute gets exactly one class, and no idle minute gets any.
2. The totals equal the time supplied.
3. Splitting an interval into touching pieces changes nothing.
4. A minute that a rule is told to ignore never moves that rule closer to its threshold.
5. The rate changes exactly where a threshold is crossed, and each minute goes to the highest-ranked rule whose threshold has been reached.
