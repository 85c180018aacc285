# Reviews
Each review describes the package as it was at that commit. The owner has since settled all seven of their questions, so none is open:
- Time that a shift rule ignores is a break to it, even once its overtime has begun, and rule 4 has no exception.
- A set is taken to be complete for the calendar's days.
- A skipped time means the moment when the clocks jump, so a set from two calls is accepted.
- The other four answers stay as they were. README.md asks for more history for a short rest, has its first example ignore only daily overtime, and warns of work past midnight and of a short-rest rule that ignores overtime.

## 2027-01-08, at 963f575
**No bug found.** Four gaps that the documents already name could hurt a user, and are below for the owner to decide.

### What was tried
All of it went through a separate program that added the package with `stet add`.
- 4,000 random four-week rosters, under policies with all seven thresholds, ignoring and confinement, against a model written for this review. Every hour agreed.
- README.md's advice on a pay period's history, on 20,000 periods of those rosters, half under policies drawn with ignoring. The advised history always gave the same stretches as the whole one.
- `calendar_in_zone`, `windows_on_dates` and `windows_on_weekdays` against Python's `zoneinfo`, in 553 zones and seven years from 1995 to 2100, with skipped and repeated times. 539 zones agreed throughout. In the other 14 the two copies of the time zone database seem to differ (2025b and 2026f), and the calendar's days agree with Stet's own clocks.
- Breaks at and just over the limit, negative and endless durations, no rules, no activity, the same shift twice, the years 0 and 9999, and the earliest and latest moments. README.md's two examples and three underpaying policies do what it says.
- Size: one interval of 10,000 years took 2.4 s, and 1,000 rules over ten years of shifts 0.15 s.

### For the owner to decide
Worst first. Times are Chicago's, in 2027. "Over 8" is `:in_shift(8h, 1h)`, and "daily" is `:daily(8h)`.

1. **Ignored time ends a shift in unbroken work, even after its overtime has begun.** This is the open question in NOTES.md. The ticket ends a shift only at "a gap in the activity". The rules are "daily", and then "over 8", which ignores it.
   - Work from 5 January 15:00 to 04:00 has 5 hours of overtime: "daily" from 23:00, and "over 8" from 00:00. **Start one minute earlier, and it has 1 hour 1 minute:** "daily" now takes more than the longest break, so 00:00 to 04:00 is regular. By the ticket's words, "over 8" would keep those 4 hours.
   - The ticket also says that where days begin makes no difference to a shift's count. For 15:00 to 04:00, "over 8" gets 4 hours if days start at midnight, and none if they start at 00:30, though it has counted the same 8 hours by 23:00. Rule 9 in NOTES.md allows this, but the ticket has no such exception.

   Should ignored time keep a shift going? That needs an exception to rule 4. Until then, `counts: :all` avoids both.
2. **A short-rest rule that ignores overtime misses the rest after a long day.** The rules are `:short_rest(10h, 1h, :until_rested)` with `counts: :unclaimed`, and then "daily". Work is 4 January 08:00 to 23:00, and 05:00 to 13:00 the next day. The worker rested for 6 hours and gets no premium, since the 7 hours of overtime are taken as rest. With `counts: :all` it's 4 hours. NOTES.md has this as a rule, and README.md mentions it, but not among the policies that quietly underpay. Should it be listed there?
3. **Windows made for a shorter calendar are taken as complete.** Make "nights", 22:00 to 06:00, by `windows_on_weekdays` for the week of 4 January, and add them to a calendar of 4 to 24 January. Under `:in_window("nights", 0h)`, work from 12 January 22:00 to 06:00 is all regular, with no refusal. README.md says that sets have to cover the calendar's days, but a user who extends a calendar and reuses its windows gets no sign. Is the warning enough?
4. **A clock change can refuse a set that's made from two calls.** Put Saturdays 22:00 to 02:30 and Sundays 03:00 to 06:00 in one set. The week of 15 March is accepted. The week of 8 March is refused as overlapping, since the skipped 02:30 is read as 03:30. NOTES.md says "A clock change never causes a refusal", but that holds only for the windows of one call. It's rare, and it isn't silent. Should the rule say so, or should such a set be accepted?

## 2027-01-08, at 0b73b78
**No bug found.** This review looked where the one above didn't. Three more gaps could hurt a user, and are below for the owner to decide. The four above are still open.

### What was tried
All of it went through callers that weren't committed.
- The 14 zones left in doubt above. Python's `zoneinfo` was given Stet's own zone data, and compared with `calendar_in_zone`, `windows_on_dates` and `windows_on_weekdays` around every clock change from 1800 to 2044. All 127,935 cases agreed, in all 598 zones.
- The tickets' promise that older policies give the same answers, as quickly. 20,000 random policies and rosters gave the same stretches and totals as the code before shifts (47510f5), and 20,000 without windows the same as the code before windows (c2da864). test/large_input.stet and test/many_windows.stet are no slower than before shifts.
- Size in other shapes. A million intervals, boundaries and windows in each of six orders took under a second, 100,000 sets 0.04 s, and 200,000 people on one calendar 1.5 s. 1,000 rules that each ignore all the others took 5 s for a year of shifts.
- Rule names that are empty, look alike or have a newline, the largest and smallest `day`, and the words of refusals for a microsecond's overlap and for years beyond 9999.
- Building or editing a `Calendar` or a `Policy` from outside, or editing a `Report`, to get round their checks. The compiler refuses each.
- A release of another program that imports the package. It passes, and prints what README.md's holiday example shows.

### For the owner to decide
Worst first. Times are Chicago's, in 2027, and weeks start on Monday at midnight.

1. **The advice on a pay period's history can lose a short-rest premium.** The rules are `:consecutive_day(7, 0h, :within_week)` and `:short_rest(10h, 1h, :whole_shift)`. Work is Sunday 10 January 05:00 to 13:00, and 22:00 to 06:00. The period starts on Monday at 00:00, and its 6 hours are all premium, since the rest was 9 hours. The period's day, week and run have no earlier part, so README.md asks only for "the shift before it". **Pass either Sunday's morning or its last 2 hours, and all 6 hours are regular,** with no refusal. It takes both, but README.md asks for the earlier part of the shift in progress only for `:in_shift` rules. The short-rest rule alone does the same. I didn't call it a bug, since the answers are right for the activity passed, and a reader who takes "the run" to cross weeks passes enough. Should the advice ask for the shift that the period starts in, and the one before that?
2. **Adding a night premium to README.md's first example takes away weekly overtime.** Work is 22:00 to 06:00, starting on each of 4 to 9 January. With that example's two rules, "over 40 a week" gets Saturday night's 8 hours. Add `:in_window("nights", 0h)` as the lowest rule, with nights from 22:00 to 06:00, and **"over 40 a week" gets nothing for a 48-hour week.** That follows from `counts: :unclaimed`, as README.md defines it. But the example's comment speaks only of daily overtime, users will copy it, and this isn't among the policies that quietly underpay. With `:all_except` naming the daily rule, the 8 hours stay. Should the example use that?
3. **Any work after midnight uses up a day off.** NOTES.md has this as a rule, but README.md doesn't warn of it. The rule is `:consecutive_day(7, 0h, :across_weeks)`. Work is 16:00 to 00:00 on 4 to 9 and 11 to 15 January, which earns no premium. **Clock out at 00:01 on Sunday 10 January, and it earns 40 hours 1 minute,** although the worker then rested for almost 40 hours. Likewise, 22:00 to 06:00 on every other night from 4 January never has a day off, and is all premium from the fourth shift on. This overpays, or overcharges for a machine. Should README.md say so, or should a run be able to count a shift on the day that it starts?
