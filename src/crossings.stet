// What it means for stretches to obey a daily or a weekly rule, and why each step of the cutting
// keeps that true. None of this is compiled.

import ./calendar { Calendar, Position }
import ./meter { Meter, is_same_period }
import ./policy { Rule, have_different_names, is_told_to_ignore }
import ./stretches { Stretch }

pub spec fn obey_daily_and_weekly_rules(
  stretches: [Stretch],
  calendar: Calendar,
  rules: [Rule],
) -> Bool {
  every rank in 0..rules.size { obey_rule(stretches, calendar, rules, rank) }
}

spec fn obey_rule(stretches: [Stretch], calendar: Calendar, rules: [Rule], rank: Int) -> Bool {
  every at: Position {
    every claimant: Text? {
      if calendar.locates(at) and goes_to(stretches, at.now, claimant) {
        may_go_to(stretches, calendar, rules, rank, at, claimant)
      }
    }
  }
}

// Once a rule has counted enough in this day or week, the time goes to it or to a rule above it.
// Until then, it gets none.
spec fn may_go_to(
  stretches: [Stretch],
  calendar: Calendar,
  rules: [Rule],
  rank: Int,
  at: Position,
  claimant: Text?,
) -> Bool {
  rule = rules.get(rank) else return true
  :daily(after) | :weekly(after) = rule.threshold else return true
  if counted_micros(stretches, rule, period_start(rule, calendar, at), at.now) >= after.micros() {
    any higher in 0..=rank { claimant == rules[higher].name }
  } else {
    claimant != rule.name
  }
}

spec fn goes_to(stretches: [Stretch], moment: Moment, claimant: Text?) -> Bool {
  any stretch in stretches {
    stretch.start <= moment < stretch.end and stretch.rule == claimant
  }
}

// The active time between two moments, without what the rule is told to ignore.
spec fn counted_micros(stretches: [Stretch], rule: Rule, from: Moment, to: Moment) -> Int {
  stretches.sum(stretch => counted_part(stretch, rule, from, to))
}

spec fn counted_part(stretch: Stretch, rule: Rule, from: Moment, to: Moment) -> Int {
  if is_told_to_ignore(rule, stretch.rule) { return 0 }
  max(0, min(stretch.end, to).micros() - max(stretch.start, from).micros())
}

const first_moment: Moment = Moment.checked_from_micros(-(1 << 59)) else panic("it's in range")

spec fn period_start(rule: Rule, calendar: Calendar, at: Position) -> Moment {
  start = if rule.threshold is :daily(_) {
    calendar.days.get(at.day - 1)
  } else {
    calendar.weeks.get(at.week - 1)
  }

  start else first_moment
}

// From `now` on, the meter shows what its rule has counted in these stretches.
spec fn is_in_step(meter: Meter, stretches: [Stretch], calendar: Calendar, now: Moment) -> Bool {
  every at: Position {
    if meter.rule.threshold is :daily(_) | :weekly(_) and calendar.locates(at) and now <= at.now {
      shows_count(meter, stretches, calendar, at)
    }
  }
}

spec fn shows_count(meter: Meter, stretches: [Stretch], calendar: Calendar, at: Position) -> Bool {
  start = period_start(meter.rule, calendar, at)
  shown = meter.time_counted(at).micros()
  shown == counted_micros(stretches, meter.rule, start, at.now)
    and 0 <= shown <= at.now.micros() - start.micros()
}

// `after` labels time as `before` and `stretch` do, whether or not it joins them.
internal spec fn adds_label(before: [Stretch], after: [Stretch], stretch: Stretch) -> Bool {
  (every moment: Moment {
    every claimant: Text? {
      if goes_to(after, moment, claimant) {
        if moment < stretch.start {
          goes_to(before, moment, claimant)
        } else {
          moment < stretch.end and claimant == stretch.rule
        }
      }
    }
  })
    and every rule: Rule {
      every from: Moment {
        every to: Moment {
          counted_micros(after, rule, from, to)
            == counted_micros(before, rule, from, to) + counted_part(stretch, rule, from, to)
        }
      }
    }
}

// No boundary falls inside the stretch that starts at `at`, and it follows all of `before`.
spec fn is_next(before: [Stretch], stretch: Stretch, calendar: Calendar, at: Position) -> Bool {
  calendar.locates(at)
    and at.now == stretch.start
    and stretch.start < stretch.end
    and calendar.lasts_until(at, stretch.end)
    and every earlier in before { earlier.end <= stretch.start }
}

proof fn meter_keeps_step(
  was: Meter,
  meter: Meter,
  before: [Stretch],
  after: [Stretch],
  stretch: Stretch,
  calendar: Calendar,
  at: Position,
) {
  require is_next(before, stretch, calendar, at), adds_label(before, after, stretch)
  require is_in_step(was, before, calendar, at.now)
  require meter.has_recorded(was, at, stretch.end, stretch.rule)
  claim is_in_step(meter, after, calendar, stretch.end)
}

// The stretch's label and its end suit the meter of the rule with this rank.
internal spec fn suits(
  stretch: Stretch,
  meter: Meter,
  rules: [Rule],
  rank: Int,
  at: Position,
) -> Bool {
  :daily(after) | :weekly(after) = meter.rule.threshold else return true
  left = after.micros() - meter.time_counted(at).micros()
  if left <= 0 {
    return any higher in 0..min(rank + 1, rules.size) { stretch.rule == rules[higher].name }
  }

  stretch.rule != meter.rule.name
    and (is_told_to_ignore(meter.rule, stretch.rule)
      or stretch.end.micros() - at.now.micros() <= left)
}

// All that the cutting needs to know of its meters and stretches, once it has reached `now`.
internal spec fn is_on_track(
  meters: [Meter],
  stretches: [Stretch],
  calendar: Calendar,
  rules: [Rule],
  now: Moment,
) -> Bool {
  meters.size == rules.size
    and have_different_names(rules)
    and obey_daily_and_weekly_rules(stretches, calendar, rules)
    and every rank, meter in meters {
      meter.rule == rules[rank] and is_in_step(meter, stretches, calendar, now)
    }
}

internal proof fn stays_on_track(
  were: [Meter],
  meters: [Meter],
  rules: [Rule],
  before: [Stretch],
  after: [Stretch],
  stretch: Stretch,
  calendar: Calendar,
  at: Position,
) {
  require is_next(before, stretch, calendar, at), adds_label(before, after, stretch)
  require is_on_track(were, before, calendar, rules, at.now), meters.size == were.size
  require every rank, was in were { suits(stretch, was, rules, rank, at) }
  require every rank, was in were {
    meters[rank].has_recorded(was, at, stretch.end, stretch.rule)
  }

  claim is_on_track(meters, after, calendar, rules, stretch.end)

  prove every rank in 0..rules.size { is_in_step(meters[rank], after, calendar, stretch.end) } by {
    meter_keeps_step(were[rank], meters[rank], before, after, stretch, calendar, at)
  }
}
