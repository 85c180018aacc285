# hours

This Stet package works out which of a person's or a rented machine's hours are regular, and which earn overtime or another premium. You give it the time worked and your contract's rules, for days, weeks, shifts, runs of days, short rests, holidays, weekends and nights. It cuts the time exactly where the rate changes, and returns each stretch with its class and the rule behind it, and a total for each class.

It's [proved](#whats-proved) that no time is lost or paid twice, and that the highest rule that applies gets each moment. Just when each rule applies, and most of the work with time zones, are [only tested](#whats-only-tested).

Add it to your program with `stet add PATH/TO/THIS/FOLDER local/hours`.

## Running a pay period
Put your rules in a `Policy`, and make a `Calendar`. Pass one person's or machine's activity to `classify`, **with the history before the period,** and then keep just the period with `during`.

This pay period starts on Saturday 16 January. That day is all overtime, because of the five before it.

```stet
import local/hours { Interval, Policy, Rule }
import time { Date }
import tzdata

fn january(day: Int) -> Date { Date.of(2027, 1, day) else panic("January has that day") }

fn main() {
  policy = Policy.new([
    Rule { name: "over 8 a day", class: "overtime", threshold: :daily(8h), counts: :all },
    // Daily overtime doesn't go toward the 40 hours as well.
    Rule {
      name: "over 40 a week",
      class: "overtime",
      threshold: :weekly(40h),
      counts: :all_except(["over 8 a day"]),
    },
  ])

  // Sunday the 10th was a day off and ended a week, so the history starts on the 11th.
  chicago = tzdata.load("America/Chicago") else panic("tzdata has this zone")
  calendar = hours.calendar_in_zone(chicago, january(11), january(31), week_starts_on: :monday)

  // Monday to Saturday and the next Monday, from 8:00 to 17:00.
  shifts = [11, 12, 13, 14, 15, 16, 18].map(day => {
    midnight = chicago.start_of_day(january(day))
    Interval { start: midnight + 8h, end: midnight + 17h }
  })

  period = Interval {
    start: chicago.start_of_day(january(16)),
    end: chicago.start_of_day(Date { year: 2027, month: 2, day: 1 }),
  }

  report = hours.classify(shifts, calendar, policy).during(period)
  for stretch in report.stretches.filter(stretch => stretch.class == "overtime") {
    start = chicago.format("%a %d %H:%M", stretch.start)
    Console.print("{start}, {stretch.length() / 1m} min: {stretch.rule else "no rule"}")
  }

  for class, total in report.totals { Console.print("{class}: {total / 1m} min") }
}
```
```
Sat 16 08:00, 480 min: over 40 a week
Sat 16 16:00, 60 min: over 8 a day
Mon 18 16:00, 60 min: over 8 a day
regular: 480 min
overtime: 600 min
```

### How much history to pass
Rules know only the activity that you pass, so too little history gives a wrong answer with no refusal. The calendar's days, weeks and sets, holidays included, have to cover the history too.

Always pass the earlier part of the period's first day and first week. Pass the run of days that it starts in, back to a day off before the run's first day. If it starts in a window, such as last night or this weekend, pass the earlier part of that.

Two kinds of rule need shifts as well. Each rule's own longest break decides where those begin, so go back to a gap that's longer than that.
- For an `:in_shift` rule, pass the earlier part of the shift that the period starts in, even if it starts during a break.
- For a `:short_rest` rule, pass the earlier part of the shift that the period starts in, even if it starts during a break, **and the shift before that one.** If the period starts between shifts, pass the last shift before it.

**That may not be enough if a rule ignores another,** as the weekly rule above does, since what it counts then depends on how the history was classified. For such a policy, go back to a gap in the activity that meets all of these:
- It takes in a whole day off, the start of a week and a full rest.
- It's longer than every `:in_shift` rule's longest break.
- No window of an `:in_window` rule reaches across it.

## Writing the rules
Each minute goes to the first rule in the list that's allowed there and has reached its threshold, so put "over 12" above "over 8". If there's none, it has the policy's `base_class`, which is "regular" by default.

| `threshold` | The rule can claim time |
|-|-|
| `:daily(8h)` | after 8 hours in a day |
| `:weekly(40h)` | after 40 hours in a week |
| `:in_shift(after: 8h, longest_break: 1h)` | after 8 hours in one shift, which a gap of more than 1 hour ends. With `after: 0h`, for all of it |
| `:consecutive_day(day: 7, after: 0h, run: :within_week)` | on the 7th day in a row and any later one, after that much time in the day |
| `:run_of_days(after: 60h, run: :across_weeks)` | after 60 hours without a day off |
| `:short_rest(minimum: 10h, longest_break: 1h, applies: :until_rested)` | after a gap of more than 1 hour and less than 10, until the 10 hours are up, or with `:whole_shift` until that shift ends |
| `:in_window(set: "holidays", after: 8h)` | after 8 hours in one window of that set, until the window ends. With `0h`, for all of it |

[demo/main.stet](demo/main.stet) uses every kind of rule that needs no windows, for a nurse, a night guard and a rented excavator. Build it with `stet build demo/main.stet -o tmp/demo`.

**For overtime on nights, use `:in_shift`.** A night from 19:00 to 07:00 earns nothing under `:daily(8h)`, because midnight cuts it in two. A shift's count runs on across days, weeks and the edges of windows, and its breaks add nothing to it. The rule needs no days or weeks in the calendar, unless it's confined to a set.

**Any counted time in a day makes it part of a run,** for both `:consecutive_day` and `:run_of_days`, within a week or across weeks. So clocking out at 00:01 uses up a day off, however long the rest that follows. If your contract disagrees, start your days at a time that nobody works across, such as 04:00, with `day_starts_at` or your own boundaries. That moves the daily rules' days too, and `day_starts_at` also moves the start of the week.

### Which minutes count
Each rule says which minutes go toward its threshold. Unclaimed minutes and its own always do.

| `counts` | Minutes that other rules claimed |
|-|-|
| `:all` | count too |
| `:unclaimed` | are ignored, whether those rules rank higher or lower |
| `:all_except(["over 8 a day"])` | are ignored if the rule has one of these names |

Counting a minute never pays it twice, since it still has just one class. What matters is the rule that got the minute. So if "over 12 a day" ranks above "over 8 a day", name both to ignore all daily overtime.

A short-rest rule takes the time that it ignores as rest, and enough of that ends a `:whole_shift` premium before the shift does. An `:in_shift` rule takes it as a break, or as part of one with the idle time beside it, even once its overtime has begun.

### Policies that quietly underpay
None of these is refused, and `counts: :unclaimed` is enough to write any of them.
- **A rule with `counts: :unclaimed` ignores every other premium, even a lower one.** Add a night premium below such a weekly rule, and a 48-hour week of nights earns no overtime. Instead, name just the rules that it should ignore, as in `counts: :all_except(["over 8 a day"])`.
- **An "over 12" that ignores "over 8" never fires.** Every minute after the eighth hour goes to "over 8", so its count stays at 8 hours. Instead, give "over 12" `counts: :all`, and rank it above "over 8".
- **A seventh-day rule that ignores weekly overtime misses when that took all of day 6.** A day with only ignored minutes ends a run, as a day off does. Ignoring a holiday rule does the same. Instead, give the seventh-day rule `counts: :all`, and rank it above the weekly rule.
- **An `:in_shift` rule starts again after ignored time that's longer than its longest break.** If it ignores a night premium from 22:00 to 06:00, then work from 16:00 to 10:00 is 6 hours and 4 to it, and never over 8. Instead, give it `counts: :all`.
- **A short-rest rule that ignores overtime misses the rest after a long day.** If it ignores "over 8 a day", then work from 08:00 to 23:00 ends at 16:00 to it. A start at 05:00 seems to follow 13 hours of rest and not 6, and earns nothing. Instead, give it `counts: :all`.

## Holidays, weekends and nights
Leave a worked holiday in the activity. Give the calendar a named set of windows, and name that set in a rule.

```stet
import local/hours { Interval, Policy, Rule, Weekday }
import time { Date, TimeOfDay }
import tzdata

fn main() {
  policy = Policy.new([
    Rule { name: "holiday", class: "holiday", threshold: :in_window("holidays", 0h), counts: :all },
    Rule {
      name: "over 8 at night",
      class: "night overtime",
      threshold: :daily(8h),
      counts: :all,
      confined: :inside("nights"),
    },
    Rule {
      name: "over 40 a week",
      class: "overtime",
      threshold: :weekly(40h),
      counts: :all_except(["holiday"]),
    },
  ])

  chicago = tzdata.load("America/Chicago") else panic("tzdata has this zone")
  monday = Date { year: 2027, month: 1, day: 18 }
  var calendar = hours.calendar_in_zone(chicago, monday, monday, week_starts_on: :monday)
  calendar.add_set("holidays", hours.windows_on_dates(chicago, [monday]))

  start = TimeOfDay { hour: 22, minute: 0, second: 0, ms: 0 }
  end = TimeOfDay { hour: 6, minute: 0, second: 0, ms: 0 }
  calendar.add_set("nights", hours.windows_on_weekdays(chicago, calendar, Weekday.all, start, end))

  // Monday to Saturday, from 14:00 to 23:00.
  shifts = calendar.days[..6].map(day => Interval { start: day + 14h, end: day + 23h })

  report = hours.classify(shifts, calendar, policy)
  for class, total in report.totals { Console.print("{class}: {total / 1h} h") }
}
```
```
regular: 36 h
holiday: 9 h
night overtime: 5 h
overtime: 4 h
```

A window includes its start and not its end. An `:in_window` count starts afresh at each window's start, and at no other boundary. So Saturday and Sunday as two windows have a count each, and for one count over the weekend you pass one window.

A rule of any kind may be `confined` to `:inside` or `:outside` one set. Elsewhere it's passed over for the rules below it. What it counts is unchanged, so "over 8 at night" counts the afternoon too.

A set is taken to be complete for the calendar's days, so a rule that names one needs those days to cover the activity. If there's no holiday in them, add the set with no windows.

## When the clocks change
A time that the clocks skip means the moment when they jump, however long the jump is. A time that they repeat means its first showing. That goes for the starts of days and weeks, and for both ends of every window. So if the clocks go from 02:00 to 03:00, a window up to 02:30 ends at 03:00, and one from 02:30 starts then. A window with no time left is dropped, and so is a repeated boundary.

Windows from one real zone that don't overlap on the clock face are never refused as overlapping, even if they were made separately. A [made-up zone](#made-up-zones) can break that.

## Calls
| Call | What it does | It fails with |
|-|-|-|
| `Policy.new(rules, base_class)` | Checks the rules | `InvalidRule` |
| `Calendar.new(days, weeks)` | Takes your own boundaries: eight for seven days. Leave out a list that no rule needs | |
| `calendar_in_zone(time_zone, first, last, week_starts_on, day_starts_at)` | Makes the whole weeks around the days that start on those dates, following the clock changes | `DatesError` |
| `calendar.add_set(name, windows)` | Adds a set of windows under a new name. They're `Interval`s, your own or from the next two calls, and may touch or repeat but not otherwise overlap | `InvalidSet` |
| `windows_on_dates(time_zone, dates, starts_at)` | Makes a window from that time on each date, midnight by default, to that time on the next | |
| `windows_on_weekdays(time_zone, calendar, weekdays, start, end)` | Makes, whole, every window that starts on those weekdays and overlaps the calendar's days. An end at or before the start is on the next date | |
| `classify(activity, calendar, policy)` | Returns a `Report` for one person or machine | `ActivityError`, `MissingSet`, `OutsideCalendar` |
| `report.during(period)` | Keeps just one day or pay period | It panics if the period is backward |

If days start at 06:00 and `first` starts a week, 05:00 on that date is outside the calendar.

## What's proved
These hold for every input, to the microsecond, unless a call runs out of memory. No proof can show that a policy is what your contract means, or that you passed enough history and every window. The claims are in [hours.stet](hours.stet), [proved.stet](proved.stet) and src/.

**No time is lost or paid twice.**
- Every active moment is in exactly one stretch, and no idle moment is in any. A stretch has its rule's class, or else the base class, and two that touch never have the same rule.
- Just the policy's classes have totals. Each is the length of its stretches, and they add up to the time supplied.
- Splitting intervals into touching pieces, or reordering them, gives the same report.
- `during` keeps just the period's time, with the same classes and rules. It totals that time for each of the report's classes, in the same order. The totals of two touching periods add up to those of the whole.

**The rules are obeyed,** with "reached" as [src/promises/timeline.stet](src/promises/timeline.stet) defines it.
- Each active moment goes to the highest-ranked rule that has reached its threshold and is allowed there, or else to none. No rule gets a moment outside its threshold's windows, or where its confinement bars it.
- Ignored time never counts: a rule would get each of its moments as the only rule, with the ignored time never worked. That time can still change which other rule gets a later minute, and so whether that minute counts.
- After a gap that's longer than its longest break, an `:in_shift` rule gets nothing until its amount has passed. If it has `counts: :all` and isn't confined, unbroken activity beyond its amount goes to it or to a rule above it.
- Moving the starts of days and weeks can lose an `:in_shift` rule a moment only to a rule above it, so long as the time that it ignores stays the same. If it ignores a daily rule, moving the start of the day can cost it all of a shift's overtime.
- Days or weeks that no rule needs never change which rule gets a moment. Sets that no rule names change neither the report, nor whether the call is refused.

**These calls refuse exactly the faults that are listed.**
- `classify` always ends. It reports the first of these that applies, and what it names is really at fault:
  1. An interval is backward, or two overlap.
  2. A rule names a set that the calendar lacks.
  3. Some activity is outside the days or weeks that the rules need. Daily, consecutive-day and run-of-days rules need days, as does any rule that names a set. Weekly rules and `:within_week` runs need weeks.
- `Policy.new` refuses a repeated name, a rule that ignores itself or an unknown rule, a negative duration, a day below 1, or a short-rest rule whose longest break isn't shorter than its minimum. Otherwise it keeps the rules and the base class as given.
- `add_set` refuses a name that's taken, a backward window, or two different windows that overlap. It then names the set and what's really at fault, and changes nothing.

**A calendar has what you gave it.**
- `Calendar.new` keeps just the boundaries given, in order and once each. `add_set` does the same with the windows that aren't empty, and leaves the rest of the calendar alone.
- The windows from one call of `windows_on_dates` or `windows_on_weekdays` are never refused as backward or overlapping, whatever the clocks do.
- In the years 1 to 9998, the function that places every local boundary and window's edge gives a time's first showing, or if it has none, the first jump past it. Giving it the right dates and times is only tested.

## What's only tested
- Only tests check that "reached" means what the table of rules says. Besides examples, 3,000 random policies with rules of every kind are compared with a separate model, in steps of a minute and of a microsecond, both whole and through `during`.
- The advice on history is tried on those policies with `counts: :all`, for a period that starts at each step. The advice for a policy in which a rule ignores another isn't tested.
- The proofs take a calendar as it comes, so only tests check that `calendar_in_zone`, `windows_on_dates` and `windows_on_weekdays` make the right boundaries and windows.
- Windows that were made separately are put in one set around every clock change from 1800 to 2039 in every zone, and in made-up zones with jumps of up to 80 hours.
- Tests check the words of every refusal, and that the totals are in order of rank. They also check which rule and problem `Policy.new` names, and which of several missing sets or faulty intervals is named.
- A million shifts can be classified, even with a window every night or an `:in_shift` count that never starts again, and a long report can be read a period at a time.
- The examples on this page run, and print what it shows.

## Made-up zones
In a `Zone` of your own, windows from separate calls can be refused as overlapping though they're apart on the clock face, but only if its clocks go back to a time that they've jumped over, or change on the first or last date that a `Date` can hold. No real zone does either. A time counts as skipped only if the clocks never show it, so a time that they go back to means that showing.
