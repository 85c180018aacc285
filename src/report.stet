// Stretches, with a total for each class.

import ./intervals { Interval }
import ./stretches { Stretch }

// The stretches are in order of time. `totals` has every class of the policy, even one that got no
// time, with the base class first and the others in order of rank.
pub type Report { pub readonly stretches: List<Stretch>, pub readonly totals: Map<Text, Duration> }

pub Report is Equal

pub fn add_up(take stretches: List<Stretch>, classes: [Text]) -> Report {
  var totals = Map.of(classes, class => (class, 0s))
  for stretch in stretches { totals[stretch.class] += stretch.length() }
  Report { stretches, totals }
}

// Returns the part of the report that's in one period, such as a day or a pay period. The time
// keeps its classes, so activity before the period still has its effect.
pub fn Report.during(self, period: Interval) -> Report {
  require period.start <= period.end

  inside = @stretches.filter_map(stretch => {
    (start, end) = (max(stretch.start, period.start), min(stretch.end, period.end))
    if start < end { Stretch { ..stretch, start, end } } else { none }
  })

  add_up(inside, @totals.keys())
}
