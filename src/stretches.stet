// Cuts activity into stretches, by jumping from each point where the rate could change to the next.

import ./calendar { Calendar, Position }
import ./intervals { Interval, are_apart, is_active, total_micros }
import ./meter { Meter }
import ./policy { Policy }
import ./promises/obedience { obey_rules }
import ./proofs/cutting {
  adds_label, ends_in_obedience, gap_stays_on_track, is_on_track, starts_on_track, stays_on_track,
  suits,
}
import ./rule_windows { next_edge }

// Unbroken activity with one class. `rule` names the rule that claimed it, if any did.
pub data Stretch { start: Moment, end: Moment, class: Text, rule: Text? }

pub fn Stretch.length(self) -> Duration { @end - @start }

pub fn cut(activity: [Interval], calendar: Calendar, policy: Policy) -> List<Stretch> {
  proved require are_apart(activity)
  claim are_in_order(result) and classified_micros(result) == total_micros(activity)
  claim every moment: Moment { is_classified(result, moment) == is_active(activity, moment) }
  claim have_no_needless_cut(result)
  claim obey_rules(result, calendar, policy.rules)
  claim every stretch in result { has_class_of_rule(stretch, policy) }

  var meters = policy.rules.map(Meter.new), stretches = List<Stretch>()
  for index, interval in activity {
    invariant are_in_order(stretches) and have_no_needless_cut(stretches)
    invariant if index == 0 {
      every rank, rule in policy.rules { meters[rank] == Meter.new(rule) }
    } else {
      is_on_track(meters, stretches, calendar, policy, activity[index - 1].end)
    }

    invariant stretches.last()?.end == activity[..index].last()?.end

    // Just the intervals that are done have been classified.
    invariant every moment: Moment {
      is_classified(stretches, moment) == is_active(activity[..index], moment)
    }

    if index > 0 {
      stopped = activity[index - 1].end
      spec were = meters
      for edit meter in meters { meter.record_gap(interval.start - stopped) }
      proof gap_stays_on_track(were, meters, stretches, calendar, policy, stopped, interval.start)
    } else {
      proof starts_on_track(meters, calendar, policy, interval.start)
    }

    cut_interval(interval, calendar, policy, edit meters, edit stretches)
  }

  proof {
    if activity.last() is some(last) {
      ends_in_obedience(meters, stretches, calendar, policy, last.end)
    }
  }

  stretches
}

fn cut_interval(
  interval: Interval,
  calendar: Calendar,
  policy: Policy,
  edit meters: List<Meter>,
  edit stretches: List<Stretch>,
) {
  proved require interval.start < interval.end and can_add(stretches, interval.start)
  proved require are_for(meters, policy)
  proved require is_on_track(meters, stretches, calendar, policy, interval.start)
  proved require every stretch in stretches { has_class_of_rule(stretch, policy) }
  claim is_extended(old stretches, stretches, interval.start, interval.end)
  claim are_for(meters, policy) and is_on_track(meters, stretches, calendar, policy, interval.end)
  claim every stretch in stretches { has_class_of_rule(stretch, policy) }

  var now = interval.start
  while now < interval.end {
    // The stretches have gained just the part of the interval that's done.
    invariant if now == interval.start {
      stretches == old stretches
    } else {
      is_extended(old stretches, stretches, interval.start, now)
    }

    // The stretches so far obey the rules, and the meters show what the rules have counted in them.
    invariant are_for(meters, policy) and is_on_track(meters, stretches, calendar, policy, now)
    decreases interval.end.micros() - now.micros()

    at = calendar.position(now)
    stretch = next_stretch(meters, calendar, at, calendar.next_boundary(now, interval.end), policy)
    spec were = meters
    spec before = stretches
    for edit meter in meters { meter.record(calendar, at, stretch.end, stretch.rule) }
    now = stretch.end
    add_stretch(edit stretches, stretch)
    proof stays_on_track(were, meters, before, stretches, stretch, calendar, policy, at)
  }
}

// Returns the stretch that starts at `at`, and ends at `limit` or the first crossing or edge of a
// window before it.
fn next_stretch(
  meters: [Meter],
  calendar: Calendar,
  at: Position,
  limit: Moment,
  policy: Policy,
) -> Stretch {
  proved require at.now < limit and are_for(meters, policy)
  claim has_class_of_rule(result, policy)
  claim every rank, meter in meters { suits(result, meter, policy.rules, rank, calendar, at) }
  claim result.start == at.now and at.now < result.end <= limit

  var stretch = Stretch { start: at.now, end: limit, class: policy.base_class, rule: none }
  if meters.first_where(meter => meter.can_claim(calendar, at)) is some(winner) {
    stretch.class = winner.rule.class
    stretch.rule = winner.rule.name
  }

  for meter in meters {
    stretch.end = next_edge(meter.rule, calendar, at.now, stretch.end)
    match meter.reading(calendar, at) {
      // A rule that ignores this stretch stays just as short, so stopping for it would crawl.
      :short_by(left) => if meter.rule.counts_time_of(stretch.rule) {
        stretch.end = min(stretch.end, at.now + left)
      }
      :reached_for(left) => stretch.end = min(stretch.end, at.now + left)
      :reached | :out_of_reach => {}
    }
  }

  stretch
}

// A boundary or a crossing that doesn't change the rule leaves no cut.
fn add_stretch(edit stretches: List<Stretch>, stretch: Stretch) {
  proved require stretch.start < stretch.end and can_add(stretches, stretch.start)
  claim is_extended(old stretches, stretches, stretch.start, stretch.end)
  claim adds_label(old stretches, stretches, stretch)

  if edit stretches.last() is some(last)
      and last.end == stretch.start
      and last.rule == stretch.rule {
    last.end = stretch.end
  } else {
    stretches.push(stretch)
  }
}

pub spec fn is_classified(stretches: [Stretch], moment: Moment) -> Bool {
  any stretch in stretches { stretch.start <= moment < stretch.end }
}

pub spec fn classified_micros(stretches: [Stretch]) -> Int {
  stretches.sum(stretch => stretch.end.micros() - stretch.start.micros())
}

// None is empty, and each ends before any later one starts.
pub spec fn are_in_order(stretches: [Stretch]) -> Bool {
  (every stretch in stretches { stretch.start < stretch.end })
    and every later in 0..stretches.size {
      every earlier in 0..later { stretches[earlier].end <= stretches[later].start }
    }
}

// Two stretches that touch have different rules.
pub spec fn have_no_needless_cut(stretches: [Stretch]) -> Bool {
  every at in 1..stretches.size {
    stretches[at - 1].end != stretches[at].start or stretches[at - 1].rule != stretches[at].rule
  }
}

pub spec fn has_class_of_rule(stretch: Stretch, policy: Policy) -> Bool {
  name = stretch.rule else return stretch.class == policy.base_class
  any rule in policy.rules { rule.name == name and rule.class == stretch.class }
}

spec fn are_for(meters: [Meter], policy: Policy) -> Bool {
  meters.size == policy.rules.size
    and every rank, meter in meters { meter.rule == policy.rules[rank] }
}

spec fn can_add(stretches: [Stretch], start: Moment) -> Bool {
  are_in_order(stretches)
    and have_no_needless_cut(stretches)
    and every stretch in stretches { stretch.end <= start }
}

// `after` has the time of `before`, followed by the time from `start` to `end`.
spec fn is_extended(before: [Stretch], after: [Stretch], start: Moment, end: Moment) -> Bool {
  are_in_order(after)
    and have_no_needless_cut(after)
    and after.last()?.end == end
    and classified_micros(after) == classified_micros(before) + end.micros() - start.micros()
    and every moment: Moment {
      is_classified(after, moment) == (is_classified(before, moment) or start <= moment < end)
    }
}
