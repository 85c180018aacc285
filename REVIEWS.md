# Reviews

## 2027-01-08, at 963f575
**No bug found.** Four gaps that the documents already name could hurt a user, and are below for the owner to decide.

### What was tried
All of it went through a separate program that added the package with `stet add`.
- 4,000 random four-week rosters, under policies with all seven thresholds, ignoring and confinement, against a model written for this review. Every hour agreed.
- README.md's advice on a pay period's history, on 20,000 periods of those rosters, half under policies drawn with ignoring. The advised history always gave the same stretches as the whole one.
- `calendar_in_zone`, `windows_on_dates` and `windows_on_weekdays` against Python's `zoneinfo`, in 553 zones and seven years from 1995 to 2100, with skipped and repeated times. 539 zones agreed throughout. In the other 14 the two copies of the time zone database seem to differ (2025b and 2026f), and the calendar's days agree with Stet's own clocks.
- Breaks at and just over the limit, negative and endless durations, no rules, no activity, the same shift twice, the years 0 and 9999, and the earliest and latest moments. README.md's two examples and three underpaying policies do what it says.
- Size: one interval of 10,000 years took 2.4 s, and 1,000 rules over ten years of shifts 0.15 s.

### For the owner to decide
Worst first. Times are Chicago's, in 2027. "Over 8" is `:in_shift(8h, 1h)`, and "daily" is `:daily(8h)`.

1. **Ignored time ends a shift in unbroken work, even after its overtime has begun.** This is the open question in NOTES.md. The ticket ends a shift only at "a gap in the activity". The rules are "daily", and then "over 8", which ignores it.
   - Work from 5 January 15:00 to 04:00 has 5 hours of overtime: "daily" from 23:00, and "over 8" from 00:00. **Start one minute earlier, and it has 1 hour 1 minute:** "daily" now takes more than the longest break, so 00:00 to 04:00 is regular. By the ticket's words, "over 8" would keep those 4 hours.
   - The ticket also says that where days begin makes no difference to a shift's count. For 15:00 to 04:00, "over 8" gets 4 hours if days start at midnight, and none if they start at 00:30, though it has counted the same 8 hours by 23:00. Rule 9 in NOTES.md allows this, but the ticket has no such exception.

   Should ignored time keep a shift going? That needs an exception to rule 4. Until then, `counts: :all` avoids both.
2. **A short-rest rule that ignores overtime misses the rest after a long day.** The rules are `:short_rest(10h, 1h, :until_rested)` with `counts: :unclaimed`, and then "daily". Work is 4 January 08:00 to 23:00, and 05:00 to 13:00 the next day. The worker rested for 6 hours and gets no premium, since the 7 hours of overtime are taken as rest. With `counts: :all` it's 4 hours. NOTES.md has this as a rule, and README.md mentions it, but not among the policies that quietly underpay. Should it be listed there?
3. **Windows made for a shorter calendar are taken as complete.** Make "nights", 22:00 to 06:00, by `windows_on_weekdays` for the week of 4 January, and add them to a calendar of 4 to 24 January. Under `:in_window("nights", 0h)`, work from 12 January 22:00 to 06:00 is all regular, with no refusal. README.md says that sets have to cover the calendar's days, but a user who extends a calendar and reuses its windows gets no sign. Is the warning enough?
4. **A clock change can refuse a set that's made from two calls.** Put Saturdays 22:00 to 02:30 and Sundays 03:00 to 06:00 in one set. The week of 15 March is accepted. The week of 8 March is refused as overlapping, since the skipped 02:30 is read as 03:30. NOTES.md says "A clock change never causes a refusal", but that holds only for the windows of one call. It's rare, and it isn't silent. Should the rule say so, or should such a set be accepted?
