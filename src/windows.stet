// Sets of windows, such as holidays or nights, and the one form that they're kept in.

import ./intervals { Interval, share_time }

pub data InvalidSet { name: Text, problem: SetProblem }

pub type SetProblem =
  // Replacing a set would lose its windows with no sign of it.
  | duplicate_name
  | backward(Interval)
  // The time that they share would have two counts, one from each start.
  | overlap(Interval, Interval)

pub InvalidSet is Shown {
  fn text(self) -> Text {
    "the set \"{@name}\" " + match @problem {
      :duplicate_name => "has the same name as another"
      :backward(window) => "has the window {window}, which ends before it starts"
      :overlap(first, second) => "has the windows {first} and {second}, which overlap"
    }
  }
}

// Returns a set's windows in order, with empty ones and exact repeats dropped. Touching ones stay
// separate, since each has a count of its own.
pub fn put_in_order(name: Str, windows: [Interval]) -> List<Interval> fails InvalidSet {
  claim succeeds == can_form_set(windows)
  claim if succeeds {
    are_in_order(result) and has_just_the_nonempty(result, windows)
  }

  claim if fails InvalidSet { name: named, problem } {
    named == name and has_problem(windows, problem)
  }

  if windows.first_where(window => window.end < window.start) is some(window) {
    fail InvalidSet { name, problem: :backward(window) }
  }

  var kept = windows.filter(window => window.start < window.end)
  kept.sort_by_int(window => window.start.micros())
  kept.dedup()
  for at in 1..kept.size {
    if kept[at].start < kept[at - 1].end {
      fail InvalidSet { name, problem: :overlap(kept[at - 1], kept[at]) }
    }
  }

  prove are_in_order(kept) and has_just_the_nonempty(kept, windows)
  prove can_form_set(kept)
  kept
}

// Returns the window that `now` is in, or else the next one to start.
pub fn current_or_next(windows: [Interval], now: Moment) -> Interval? {
  proved require are_in_order(windows)
  claim result == windows.first_where(window => now < window.end)

  windows.get(windows.partition_point(window => window.end <= now))
}

// None is backward, and any two that share time are the same.
pub spec fn can_form_set(windows: [Interval]) -> Bool {
  every window in windows {
    window.start <= window.end
      and every other in windows { other == window or not share_time(window, other) }
  }
}

pub spec fn has_problem(windows: [Interval], problem: SetProblem) -> Bool {
  match problem {
    :duplicate_name => false
    :backward(window) => windows.has(window) and window.end < window.start
    :overlap(first, second) =>
      windows.has(first) and windows.has(second) and first != second and share_time(first, second)
  }
}

pub spec fn has_just_the_nonempty(kept: [Interval], given: [Interval]) -> Bool {
  every window: Interval {
    kept.has(window) == (given.has(window) and window.start < window.end)
  }
}

// None is empty, and each ends before any later one starts.
pub spec fn are_in_order(windows: [Interval]) -> Bool {
  (every window in windows { window.start < window.end }) and every later in 0..windows.size {
    every earlier in 0..later { windows[earlier].end <= windows[later].start }
  }
}
