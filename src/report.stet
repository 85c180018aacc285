// Stretches, with a total for each class.

import ./intervals { Interval }
import ./stretches { Stretch, are_in_order, classified_micros }

// The stretches are in order of time. `totals` has every class of the policy, even one that got no
// time, with the base class first and the others in order of rank.
pub type Report { pub readonly stretches: List<Stretch>, pub readonly totals: Map<Text, Duration> }
  // No moment has two classes.
  claim are_in_order(@stretches)
  claim every stretch in @stretches { @totals.has(stretch.class) }
  claim totals_match(@totals, @stretches)

pub Report is Equal

pub fn add_up(take stretches: List<Stretch>, classes: [Text]) -> Report {
  proved require are_in_order(stretches)
  proved require every stretch in stretches { classes.has(stretch.class) }
  claim result.stretches == old stretches

  var totals = Map.of(classes, class => (class, 0s))
  for index, stretch in stretches {
    invariant every class in classes { totals.has(class) }
    invariant totals_match(totals, stretches[..index])

    // The stretches don't overlap, so no total can outgrow a Duration.
    invariant every _, total in totals {
      0
        <= total.micros()
        <= if index == 0 {
          0
        } else {
          stretches[index - 1].end.micros() - stretches[0].start.micros()
        }
    }

    totals[stretch.class] += stretch.length()
  }

  Report { stretches, totals }
}

// Returns the part of the report that's in one period, such as a day or a pay period. The time
// keeps its classes, so activity before the period still has its effect.
pub fn Report.during(self, period: Interval) -> Report {
  require period.start <= period.end

  inside = @stretches.filter_map(stretch => {
    (start, end) = (max(stretch.start, period.start), min(stretch.end, period.end))
    if start < end { Stretch { ..stretch, start, end } } else { none }
  })

  add_up(inside, @totals.keys())
}

// Each class's total is the length of its stretches, and together they're the length of them all.
spec fn totals_match(totals: Map<Text, Duration>, stretches: [Stretch]) -> Bool {
  totals.values().sum(total => total.micros()) == classified_micros(stretches)
    and every class, total in totals {
      total.micros() == classified_micros(stretches.filter(stretch => stretch.class == class))
    }
}
