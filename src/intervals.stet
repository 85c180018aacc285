// Intervals of activity, and the one form that they're put in before they're classified.

part proofs/intervals

// The time from `start` up to, but not including, `end`.
pub data Interval { start: Moment, end: Moment }

pub Interval is Shown {
  fn text(self) -> Text { "{@start} to {@end}" }
}

pub fn Interval.length(self) -> Duration { @end - @start }

pub type ActivityError =
  | backward(Interval)
  // A minute that's supplied twice couldn't both have one class and count twice in the totals.
  | overlap(Interval, Interval)

pub ActivityError is Shown {
  fn text(self) -> Text {
    match self {
      :backward(interval) => "the interval {interval} ends before it starts"
      :overlap(first, second) => "the intervals {first} and {second} overlap"
    }
  }
}

// Returns the same time in order, with empty intervals dropped and touching ones joined.
pub fn join_touching(activity: [Interval]) -> List<Interval> fails ActivityError {
  claim if succeeds {
    are_apart(result) and total_micros(result) == total_micros(activity)
  }

  claim if succeeds {
    every moment: Moment { is_active(result, moment) == is_active(activity, moment) }
  }

  claim succeeds == is_well_formed(activity)
  claim if fails :backward(interval) { activity.has(interval) and interval.end < interval.start }
  claim if fails :overlap(first, second) { clash(activity, first, second) }

  if activity.first_where(interval => interval.end < interval.start) is some(interval) {
    fail :backward(interval)
  }

  var pieces = activity.filter(interval => interval.start < interval.end)
  pieces.sort_by_int(piece => piece.start.micros())
  join_sorted(pieces)
}

fn join_sorted(pieces: [Interval]) -> List<Interval> fails ActivityError {
  proved require every piece in pieces { piece.start < piece.end }
  claim succeeds == every at in 1..pieces.size { pieces[at - 1].end <= pieces[at].start }
  claim never fails :backward(_)
  claim if fails :overlap(first, second) {
    any at in 1..pieces.size {
      pieces[at - 1] == first and pieces[at] == second and second.start < first.end
    }
  }

  claim if succeeds {
    are_apart(result) and total_micros(result) == total_micros(pieces)
  }

  claim if succeeds {
    every moment: Moment { is_active(result, moment) == is_active(pieces, moment) }
  }

  var joined = List<Interval>()
  for at, piece in pieces {
    invariant are_apart(joined) and total_micros(joined) == total_micros(pieces[..at])
    invariant joined.last()?.end == pieces[..at].last()?.end
    invariant every moment: Moment { is_active(joined, moment) == is_active(pieces[..at], moment) }

    if at > 0 and piece.start < pieces[at - 1].end { fail :overlap(pieces[at - 1], piece) }
    if edit joined.last() is some(last) and last.end == piece.start {
      last.end = piece.end
    } else {
      joined.push(piece)
    }
  }

  joined
}

// No interval is backward, and no two share any time.
pub spec fn is_well_formed(activity: [Interval]) -> Bool {
  (every interval in activity { interval.start <= interval.end }) and every i in 0..activity.size {
    every j in 0..i { not share_time(activity[i], activity[j]) }
  }
}

// They're two different items of the activity, and share some time.
pub spec fn clash(activity: [Interval], first: Interval, second: Interval) -> Bool {
  share_time(first, second) and any i in 0..activity.size {
    any j in 0..activity.size { i != j and activity[i] == first and activity[j] == second }
  }
}

pub spec fn share_time(a: Interval, b: Interval) -> Bool {
  max(a.start, b.start) < min(a.end, b.end)
}

pub spec fn is_active(activity: [Interval], moment: Moment) -> Bool {
  any interval in activity { interval.start <= moment < interval.end }
}

pub spec fn total_micros(activity: [Interval]) -> Int {
  activity.sum(interval => interval.end.micros() - interval.start.micros())
}

// None is empty, they're in order, and there's a gap between any two.
pub spec fn are_apart(activity: [Interval]) -> Bool {
  (every interval in activity { interval.start < interval.end })
    and every later in 0..activity.size {
      every earlier in 0..later { activity[earlier].end < activity[later].start }
    }
}
