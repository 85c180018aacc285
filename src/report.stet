// Stretches, with a total for each class.

import ./stretches { Stretch }

// The stretches are in order of time. `totals` has every class of the policy, even one that got no
// time, with the base class first and the others in order of rank.
pub type Report { pub readonly stretches: List<Stretch>, pub readonly totals: Map<Text, Duration> }

pub Report is Equal

pub fn add_up(take stretches: List<Stretch>, classes: [Text]) -> Report {
  var totals = Map.of(classes, class => (class, 0s))
  for stretch in stretches { totals[stretch.class] += stretch.length() }
  Report { stretches, totals }
}
