// Draws random policies on small, crowded timelines, whose days last a few ticks.

import hours { Calendar, Confinement, Counting, Interval, Policy, Report, Rule, Threshold }
import random
import ../model { Tick }

pub data Case {
  // How long a tick is.
  unit: Duration,
  ticks: List<Tick>,
  rules: List<Rule>,
  // For whatever else a test draws.
  rng: random.Rng,
}

const cases_per_mix = 1000

// With a microsecond, no cut can be rounded or a little off and still agree.
const units = [1m, 1us]

type Mix = without_windows | with_windows | with_windows_and_shifts
type Kind = daily | weekly | run_of_days | consecutive_day | short_rest | in_window | in_shift

// How often each kind of threshold is drawn, compared with the others.
table weight(kind: Kind, mix: Mix) -> Size {
  :in_shift  | :with_windows_and_shifts => 15
  :in_shift  | _                        => 0
  :in_window | :without_windows         => 0
  :in_window | _                        => 5
  _          | _                        => 2
}

// A test that calls this is run once for each case.
pub fn each_case() -> Case {
  (unit, mix) = (each(units), each(Mix.all))
  var rng = random.new(each(0..cases_per_mix))
  var ticks = random_ticks(edit rng)
  if mix != :without_windows { add_random_windows(edit ticks, edit rng) }
  names = List.filled_by(1 + rng.below(5), rank => "rule {rank}")
  rules = names.map(name => Rule {
    name,
    class: ["regular", "overtime", "double"][rng.below(3)],
    threshold: random_threshold(mix, unit, edit rng),
    counts: random_counting(names.filter(other => other != name), edit rng),
    confined: if mix == :without_windows { none } else { random_confinement(edit rng) },
  })

  Case { unit, ticks, rules, rng }
}

pub fn random_ticks(edit rng: random.Rng) -> List<Tick> {
  (day_length, week_length, spell_length) = (2 + rng.below(10), 5 + rng.below(40), 2 + rng.below(8))
  var tick = Tick { is_active: rng.below(2) == 0, day: 0, week: 0 }, ticks = List<Tick>()
  for _ in 0..60 {
    ticks.push(tick)
    if rng.below(if tick.is_active { spell_length } else { 3 }) == 0 {
      tick.is_active = not tick.is_active
    }

    if rng.below(day_length) == 0 { tick.day += 1 }
    if rng.below(week_length) == 0 { tick.week += 1 }
  }

  ticks
}

// A window may touch the one before it. Its number is that of its first tick.
fn add_random_windows(edit ticks: List<Tick>, edit rng: random.Rng) {
  for set in 0..model.set_names.size {
    length = 2 + rng.below(20)
    var window: Int? = none
    for index, edit tick in ticks {
      if index == 0 or rng.below(length) == 0 {
        window = if rng.below(3) > 0 { index } else { none }
      }

      tick.windows[set] = window
    }
  }
}

fn random_threshold(mix: Mix, unit: Duration, edit rng: random.Rng) -> Threshold {
  kinds = Kind.all.flat_map(kind => List.filled(weight(kind, mix), kind))
  run = hours.Run.all[rng.below(2)]
  match kinds[rng.below(kinds.size)] {
    :daily => :daily(rng.below(7) * unit)
    :weekly => :weekly(rng.below(20) * unit)
    :run_of_days => :run_of_days(rng.below(20) * unit, run)
    :consecutive_day => :consecutive_day(1 + rng.below(4), rng.below(3) * unit, run)
    :short_rest => {
      longest_break = rng.below(3) * unit
      minimum = longest_break + unit + rng.below(8) * unit
      :short_rest(minimum, longest_break, hours.RestPremium.all[rng.below(2)])
    }
    :in_window => :in_window(random_set(edit rng), rng.below(5) * unit)
    :in_shift => :in_shift(rng.below(10) * unit, rng.below(5) * unit)
  }
}

fn random_counting(other_rules: [Text], edit rng: random.Rng) -> Counting {
  match rng.below(3) {
    0 => :all
    1 => :unclaimed
    else => :all_except(other_rules.filter(_ => rng.below(2) == 0))
  }
}

fn random_confinement(edit rng: random.Rng) -> Confinement? {
  match rng.below(4) {
    0 => :inside(random_set(edit rng))
    1 => :outside(random_set(edit rng))
    else => none
  }
}

fn random_set(edit rng: random.Rng) -> Text { model.set_names[rng.below(model.set_names.size)] }

// The time from the start of the tick `first` to the start of the tick `end`.
pub fn Case.between(self, first: Int, end: Int) -> Interval {
  Interval { start: Moment.epoch() + first * @unit, end: Moment.epoch() + end * @unit }
}

pub fn Case.calendar(self) -> Calendar {
  var calendar = Calendar.new(@boundaries(tick => tick.day), @boundaries(tick => tick.week))
  for set, name in model.set_names {
    var windows = List<Interval>()
    for spell in @ticks.chunks_by(tick => tick.windows[set]) {
      first = spell[0].windows[set] else continue
      windows.push(@between(first, first + spell.size))
    }

    calendar.add_set(name, windows)
  }

  calendar
}

fn Case.boundaries(self, period_of: fn(Tick) -> Int) -> List<Moment> {
  var found: List<Moment> = [Moment.epoch()]
  for period in @ticks.chunks_by(period_of) {
    found.push(found[found.size - 1] + period.size * @unit)
  }

  found
}

// The active time of these ticks, split at random points and shuffled.
pub fn Case.random_pieces(edit self, ticks: [Tick]) -> List<Interval> {
  var pieces = List<Interval>()
  for index, tick in ticks {
    if not tick.is_active { continue }
    piece = @between(index, index + 1)
    if edit pieces.last() is some(last) and last.end == piece.start and @rng.below(4) > 0 {
      last.end = piece.end
    } else {
      pieces.push(piece)
    }
  }

  @rng.shuffle(edit pieces)
  pieces
}

// Each call splits and orders the activity in a new way.
pub fn Case.classify(edit self) -> Report { @classify_instead(@ticks, @rules) }

// Classifies other activity, or under other rules, with the case's own calendar.
pub fn Case.classify_instead(edit self, ticks: [Tick], rules: [Rule]) -> Report {
  activity = @random_pieces(ticks)
  hours.classify(activity, @calendar(), Policy.new(rules))
}
