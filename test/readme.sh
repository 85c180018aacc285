#!/bin/sh
# Runs README.md's examples as they're shown, and as a user would adapt them.
set -eu

folder=tmp/readme
rm -rf "$folder"
mkdir -p "$folder"

# Cuts example N into N.before, N.rules and N.after, and puts the block that follows it in
# N.expected. Inside this project, the package's name has no scope.
sed 's|^import local/hours|import hours|' README.md | awk -v folder="$folder" '
  /^```/ && piece { piece = ""; next }
  /^```stet$/ { count += 1; piece = "before"; next }
  /^```$/ { piece = "expected"; next }
  piece == "rules" && /^  \]\)$/ { piece = "after" }
  piece { print > (folder "/" count "." piece) }
  piece == "before" && /Policy.new\(\[$/ { piece = "rules" }
'

# Runs main.stet, and compares what it prints with the given file.
expect_output() {
  stet run "$folder/main.stet" < /dev/null > "$folder/printed"
  diff "$1" "$folder/printed"
}

# Each example prints what's shown. Users copy them and add rules, so each has to print the same
# with a lowest rule that takes all the time that's left, and gives it the class that it had.
echo '    Rule { name: "lowest", class: "regular", threshold: :daily(0h), counts: :all },' \
  > "$folder/lowest"

for before in "$folder"/*.before; do
  example=${before%.before}
  for added in /dev/null "$folder/lowest"; do
    cat "$before" "$example.rules" "$added" "$example.after" > "$folder/main.stet"
    expect_output "$example.expected"
  done
done

# With a night premium below the first example's rules, six nights of 8 hours still have to earn 8
# hours of weekly overtime.
cat > "$folder/main.stet" <<END
import hours { Interval, Policy, Rule, Weekday }
import time { Date, TimeOfDay }
import tzdata

fn main() {
  policy = Policy.new([
$(cat "$folder/1.rules")
    Rule { name: "night", class: "night", threshold: :in_window("nights", 0h), counts: :all },
  ])

  chicago = tzdata.load("America/Chicago") else panic("tzdata has this zone")
  monday = Date { year: 2027, month: 1, day: 4 }
  var calendar = hours.calendar_in_zone(chicago, monday, monday, week_starts_on: :monday)
  start = TimeOfDay { hour: 22, minute: 0, second: 0, ms: 0 }
  nights = hours.windows_on_weekdays(chicago, calendar, Weekday.all, start, start.plus(8h))
  calendar.add_set("nights", nights)

  shifts = calendar.days[..6].map(day => Interval { start: day + 22h, end: day + 30h })
  for stretch in hours.classify(shifts, calendar, policy).stretches {
    day = chicago.format("%a", stretch.start)
    Console.print("{day}, {stretch.length() / 1m} min: {stretch.rule else "no rule"}")
  }
}
END

expect_output - <<END
Mon, 480 min: night
Tue, 480 min: night
Wed, 480 min: night
Thu, 480 min: night
Fri, 480 min: night
Sat, 480 min: over 40 a week
END
