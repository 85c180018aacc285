// Rules that compare two calls. This file is only here for its proofs.

import ./hours { Calendar, Interval, Policy, Report, classify }
import ./src/intervals { is_active, is_well_formed, join_touching, joined_form_is_unique }

// Any two ways of writing the same time give the same report, or are both refused. So it changes
// nothing to split an interval into touching pieces, or to reorder them.
pub proof fn splitting_changes_nothing(
  whole: [Interval],
  pieces: [Interval],
  calendar: Calendar,
  policy: Policy,
) {
  require is_well_formed(whole), is_well_formed(pieces)
  require every moment: Moment { is_active(whole, moment) == is_active(pieces, moment) }
  claim if classify(whole, calendar, policy) returns report {
    classify(pieces, calendar, policy) == report
  }

  joined_form_is_unique(join_touching(whole), join_touching(pieces))
}

// No time is lost or paid twice where one pay period ends and the next begins.
pub proof fn pay_periods_add_up(report: Report, start: Moment, middle: Moment, end: Moment) {
  require start <= middle <= end
  claim every class, total in report.during(Interval { start, end }).totals {
    total.micros()
      == report.during(Interval { start, end: middle }).totals[class].micros()
        + report.during(Interval { start: middle, end }).totals[class].micros()
  }
}
