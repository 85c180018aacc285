// Why the part of a report that's in a period is a report too, and why such parts add up.

part of report

proof fn parts_stay_in_order(stretches: [Stretch], period: Interval) {
  require are_in_order(stretches), have_no_needless_cut(stretches)

  parts = stretches.filter_map(stretch => part_within(stretch, period))
  claim are_in_order(parts) and have_no_needless_cut(parts)
}

proof fn parts_add_up(stretches: [Stretch], class: Text, period: Interval) {
  claim micros_of_class(stretches.filter_map(stretch => part_within(stretch, period)), class)
    == micros_within(stretches, class, period)

  if stretches.size > 0 { parts_add_up(stretches[..stretches.size - 1], class, period) }
}

pub proof fn periods_add_up(
  stretches: [Stretch],
  class: Text,
  start: Moment,
  middle: Moment,
  end: Moment,
) {
  require start <= middle <= end
  claim micros_within(stretches, class, Interval { start, end })
    == micros_within(stretches, class, Interval { start, end: middle })
      + micros_within(stretches, class, Interval { start: middle, end })
}
