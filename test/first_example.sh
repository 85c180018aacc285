#!/bin/sh
# Copies the rules of README.md's first example, as a user would, and adds a night premium below
# them. Six nights of 8 hours still have to earn 8 hours of weekly overtime.
set -eu

folder=tmp/first_example
mkdir -p "$folder"
rules=$(awk '/^  \]\)$/ { exit } is_rule { print } /Policy.new\(\[$/ { is_rule = 1 }' README.md)

cat > "$folder/main.stet" <<END
import hours { Interval, Policy, Rule, Weekday }
import time { Date, TimeOfDay }
import tzdata

fn main() {
  policy = Policy.new([
$rules
    Rule { name: "night", class: "night", threshold: :in_window("nights", 0h), counts: :all },
  ])

  chicago = tzdata.load("America/Chicago") else panic("tzdata has this zone")
  monday = Date { year: 2027, month: 1, day: 4 }
  var calendar = hours.calendar_in_zone(chicago, monday, monday, week_starts_on: :monday)
  start = TimeOfDay { hour: 22, minute: 0, second: 0, ms: 0 }
  nights = hours.windows_on_weekdays(chicago, calendar, Weekday.all, start, start.plus(8h))
  calendar.add_set("nights", nights)

  shifts = calendar.days[..6].map(day => Interval { start: day + 22h, end: day + 30h })
  for stretch in hours.classify(shifts, calendar, policy).stretches {
    day = chicago.format("%a", stretch.start)
    Console.print("{day}, {stretch.length() / 1m} min: {stretch.rule else "no rule"}")
  }
}
END

stet run "$folder/main.stet" > "$folder/printed"
diff - "$folder/printed" <<END
Mon, 480 min: night
Tue, 480 min: night
Wed, 480 min: night
Thu, 480 min: night
Fri, 480 min: night
Sat, 480 min: over 40 a week
END
