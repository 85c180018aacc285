// Why stretches that obey the rules also keep to their windows and their shifts.

import ../calendar { Calendar }
import ../policy { is_in_range }
import ../promises/obedience {
  is_neither_early_nor_late, is_obeyed, keep_to_their_shifts, keeps_to_its_windows, may_get,
  obey_rules,
}
import ../promises/timeline { Timeline, goes_to }
import ../rule { Rule }
import ../stretches { Stretch }
import ./shifts { shift_progress_is_bounded }

pub proof fn obeyed_rules_keep_to_windows(
  stretches: List<Stretch>,
  calendar: Calendar,
  rules: [Rule],
) {
  require obey_rules(stretches, calendar, rules)
  claim every rule in rules { keeps_to_its_windows(stretches, calendar, rule) }

  prove every rank, rule in rules {
    every moment: Moment {
      if goes_to(stretches, moment.micros(), rule.name) { may_get(rule, calendar, moment) }
    }
  } by {
    at = calendar.position(moment)
    prove is_obeyed(Timeline { stretches, calendar, rule }, rules, rank, at)
  }
}

pub proof fn obeyed_rules_keep_to_shifts(
  stretches: List<Stretch>,
  calendar: Calendar,
  rules: [Rule],
) {
  require obey_rules(stretches, calendar, rules)
  require every rule in rules { is_in_range(rule.threshold) }
  claim keep_to_their_shifts(stretches, calendar, rules)

  prove every rank, rule in rules {
    every start: Moment {
      every now: Moment {
        if start <= now {
          is_neither_early_nor_late(Timeline { stretches, calendar, rule }, rules, rank, start, now)
        }
      }
    }
  } by {
    (timeline, at) = (Timeline { stretches, calendar, rule }, calendar.position(now))
    shift_progress_is_bounded(timeline, start, at)
  }
}
