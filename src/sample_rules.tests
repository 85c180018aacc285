// The rules that the tests in this folder use.

import ./rule { Counting, Rule }

pub fn weekly(counts: Counting) -> Rule {
  Rule { name: "weekly", class: "overtime", threshold: :weekly(after: 40h), counts }
}

pub fn daily() -> Rule {
  Rule { name: "daily", class: "overtime", threshold: :daily(after: 8h), counts: :all }
}
