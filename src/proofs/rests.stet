// How a short rest begins and ends, over activity and over gaps.

import ../policy { is_in_range }
import ../promises/timeline { Timeline }
import ./progress { counts_all }

// The latest short rest that `now` follows began at `began`, which is none if there's no such rest.
pub spec fn is_latest_short_rest(timeline: Timeline, began: Moment?, now: Int) -> Bool {
  (if began is some(latest) { timeline.follows_short_rest(latest.micros(), now) })
    and every other: Int {
      if timeline.follows_short_rest(other, now) {
        began is some(latest) and other <= latest.micros()
      }
    }
}

// Activity never starts a short rest, and counted activity never ends one.
pub proof fn rest_over_activity(timeline: Timeline, from: Int, to: Int) {
  require is_in_range(timeline.rule.threshold), from <= to
  require every time in from..to { timeline.is_active(time) }
  claim every began: Int {
    if timeline.follows_short_rest(began, to) { timeline.follows_short_rest(began, from) }
  }

  claim every began: Int {
    if counts_all(timeline, from, to) and timeline.follows_short_rest(began, from) {
      timeline.follows_short_rest(began, to)
    }
  }
}
