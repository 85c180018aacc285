// The rules that tests of several subjects use.

import hours { Counting, RestPremium, Rule, Threshold }

// Each rule has a class of its own.
pub fn rule(name: Str, threshold: Threshold, counts: Counting = :all) -> Rule {
  Rule { name, class: name, threshold, counts }
}

pub fn night() -> Rule { rule("night", :in_window("nights", 0h)) }

pub fn holiday() -> Rule { rule("holiday", :in_window("holidays", 0h)) }

pub fn over_8_a_shift(counts: Counting = :all) -> Rule { rule("over 8", :in_shift(8h, 1h), counts) }

pub fn rest(applies: RestPremium, counts: Counting = :all) -> Rule {
  rule("rest", :short_rest(minimum: 10h, longest_break: 1h, applies: applies), counts)
}
