// Cuts activity into stretches, by jumping from each point where the rate could change to the next.

import ./calendar { Calendar, Position }
import ./intervals { Interval }
import ./meter { Meter }
import ./policy { Policy }

// Unbroken activity with one class. `rule` names the rule that claimed it, if any did.
pub data Stretch { start: Moment, end: Moment, class: Text, rule: Text? }

pub fn Stretch.length(self) -> Duration { @end - @start }

// The activity has to be in order, with gaps between its intervals.
pub fn cut(activity: [Interval], calendar: Calendar, policy: Policy) -> List<Stretch> {
  var meters = policy.rules.map(Meter.new), stretches = List<Stretch>()
  for index, interval in activity {
    if index > 0 {
      for edit meter in meters { meter.record_gap(interval.start - activity[index - 1].end) }
    }

    cut_interval(interval, calendar, policy.base_class, edit meters, edit stretches)
  }

  stretches
}

fn cut_interval(
  interval: Interval,
  calendar: Calendar,
  base_class: Str,
  edit meters: List<Meter>,
  edit stretches: List<Stretch>,
) {
  var now = interval.start
  while now < interval.end {
    at = calendar.position(now)
    stretch = next_stretch(meters, at, calendar.next_boundary(now, interval.end), base_class)
    for edit meter in meters { meter.record(at, stretch.end, stretch.rule) }
    now = stretch.end
    add_stretch(edit stretches, stretch)
  }
}

// Returns the stretch that starts at `at`, and ends at `limit` or the first crossing before it.
fn next_stretch(meters: [Meter], at: Position, limit: Moment, base_class: Str) -> Stretch {
  var stretch = Stretch { start: at.now, end: limit, class: base_class, rule: none }
  if meters.first_where(meter => meter.reading(at).is_reached()) is some(winner) {
    stretch.class = winner.rule.class
    stretch.rule = winner.rule.name
  }

  for meter in meters {
    match meter.reading(at) {
      // A rule that ignores this stretch stays just as short, so stopping for it would crawl.
      :short_by(left) => if meter.rule.counts_time_of(stretch.rule) {
        stretch.end = min(stretch.end, at.now + left)
      }
      :reached_for(left) => stretch.end = min(stretch.end, at.now + left)
      :reached | :out_of_reach => {}
    }
  }

  stretch
}

// A boundary or a crossing that doesn't change the rule leaves no cut.
fn add_stretch(edit stretches: List<Stretch>, take stretch: Stretch) {
  if edit stretches.last() is some(last)
      and last.end == stretch.start
      and last.rule == stretch.rule {
    last.end = stretch.end
  } else {
    stretches.push(stretch)
  }
}
