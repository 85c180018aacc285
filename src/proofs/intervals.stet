// Why it doesn't matter how activity is split or ordered.

part of intervals

// There's only one way to write some time as intervals that are apart.
pub proof fn joined_form_is_unique(a: [Interval], b: [Interval]) {
  require are_apart(a), are_apart(b)
  require every moment: Moment { is_active(a, moment) == is_active(b, moment) }
  claim a == b
  decreases a.size

  if a.size > 0 {
    prove is_active(a, a[0].start) and not is_active(a, a[0].end)
  }

  if a.size > 0 and b.size > 0 { joined_form_is_unique(a[1..], b[1..]) }
}
