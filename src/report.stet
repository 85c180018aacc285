// Stretches, with a total for each class.

part proofs/report

import ./intervals { Interval }
import ./stretches { Stretch, are_in_order, classified_micros, have_no_needless_cut }

// The stretches are in order of time. `totals` has every class of the policy, even one that got no
// time, with the base class first and the others in order of rank.
pub type Report { pub readonly stretches: List<Stretch>, pub readonly totals: Map<Text, Duration> }
  // No moment has two classes.
  claim are_in_order(@stretches)
  claim have_no_needless_cut(@stretches)
  claim every stretch in @stretches { @totals.has(stretch.class) }
  claim totals_match(@totals, @stretches)

pub Report is Equal

pub fn add_up(take stretches: List<Stretch>, classes: [Text]) -> Report {
  proved require are_in_order(stretches) and have_no_needless_cut(stretches)
  proved require every stretch in stretches { classes.has(stretch.class) }
  claim result.stretches == old stretches
  claim if classes.all_distinct(class => class) { result.totals.keys() == classes }

  var totals = Map.of(classes, class => (class, 0s))
  for index, stretch in stretches {
    invariant every class in classes { totals.has(class) }
    invariant if classes.all_distinct(class => class) { totals.keys() == classes }
    invariant totals_match(totals, stretches[..index])

    // The stretches don't overlap, so no total can outgrow a Duration.
    invariant every _, total in totals {
      0
        <= total.micros()
        <= if index == 0 {
          0
        } else {
          stretches[index - 1].end.micros() - stretches[0].start.micros()
        }
    }

    totals[stretch.class] += stretch.length()
  }

  Report { stretches, totals }
}

// Returns the part of the report that's in one period, such as a day or a pay period. The time
// keeps its classes, so activity before the period still has its effect.
pub fn Report.during(self, period: Interval) -> Report {
  require period.start <= period.end

  // It has all of the period's time and no other, with the same classes and rules.
  claim every moment: Moment {
    every class: Text {
      every rule: Text? {
        has_label(result.stretches, moment, class, rule)
          == (period.start <= moment < period.end and has_label(@stretches, moment, class, rule))
      }
    }
  }

  // It has the same classes in the same order, each with its time in the period.
  claim result.totals.keys() == @totals.keys()
  claim every class, _ in @totals {
    result.totals.get(class) is some(total)
      and total.micros() == micros_within(@stretches, class, period)
  }

  claim terminates

  inside = overlapping(@stretches, period).filter_map(stretch => part_within(stretch, period))
  prove inside == @stretches.filter_map(stretch => part_within(stretch, period))
  proof parts_stay_in_order(@stretches, period)
  prove every class: Text {
    micros_of_class(inside, class) == micros_within(@stretches, class, period)
  } by {
    parts_add_up(@stretches, class, period)
  }

  add_up(inside, @totals.keys())
}

// The stretches are in order, so those that a period reaches can be found by binary search.
fn overlapping(stretches: [Stretch], period: Interval) -> [Stretch] {
  rest = stretches[stretches.partition_point(stretch => stretch.end <= period.start)..]
  rest[..rest.partition_point(stretch => stretch.start < period.end)]
}

fn part_within(stretch: Stretch, period: Interval) -> Stretch? {
  (start, end) = (max(stretch.start, period.start), min(stretch.end, period.end))
  if start < end { Stretch { ..stretch, start, end } } else { none }
}

spec fn has_label(stretches: [Stretch], moment: Moment, class: Text, rule: Text?) -> Bool {
  any stretch in stretches {
    stretch.start <= moment < stretch.end and stretch.class == class and stretch.rule == rule
  }
}

pub spec fn micros_within(stretches: [Stretch], class: Text, period: Interval) -> Int {
  stretches.sum(stretch => if stretch.class == class { shared_micros(stretch, period) } else { 0 })
}

spec fn shared_micros(stretch: Stretch, period: Interval) -> Int {
  max(0, min(stretch.end, period.end).micros() - max(stretch.start, period.start).micros())
}

// Each class's total is the length of its stretches, and together they're the length of them all.
spec fn totals_match(totals: Map<Text, Duration>, stretches: [Stretch]) -> Bool {
  totals.values().sum(total => total.micros()) == classified_micros(stretches)
    and every class, total in totals { total.micros() == micros_of_class(stretches, class) }
}

spec fn micros_of_class(stretches: [Stretch], class: Text) -> Int {
  stretches.sum(stretch => if stretch.class == class {
    stretch.end.micros() - stretch.start.micros()
  } else {
    0
  })
}
