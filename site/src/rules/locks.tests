// Locked throws are really made, even while she's working her way into a changed pattern.
import random { Rng }
import ./growth { Recipe, recipe_of, regrow }
import ./mutation { mutations }
import ./pattern { Balls, Highest, Length, Pattern }
import ./performance { Flight, Performance }
import ./samples { grown, pattern_of, slots_in, throws_of, with_locks }
import ./tune { ticks_per_beat }

// Plays on, and gives the flights that began on each beat.
fn play(edit show: Performance, beats: Int) -> List<(Int, List<Flight>)> {
  var made = List<(Int, List<Flight>)>()
  for _ in 0..beats * ticks_per_beat {
    _ = show.step()
    beat = show.tick / ticks_per_beat
    if show.tick % ticks_per_beat == 0 {
      made.push((beat, show.flights.filter(it => it.thrown == beat)))
    }
  }

  made
}

fn expect_locks_made(edit show: Performance, beats: Int) {
  for (beat, flights) in play(edit show, beats) {
    throw = show.pattern.throws[beat % show.pattern.length()]
    if not throw.is_locked { continue }
    expect flights.map(it => (it.beats, it.key))
      == if throw.beats == 0 { [] } else { [(throw.beats, throw.key)] }
  }
}

test "none of 400 regrowings in mid-show misses a locked throw" {
  set_time_limit(120s)
  recipe = Recipe { balls: 4, highest: 7, length: 12 }
  var rng = random.new(1)
  var pattern = grown(recipe, 0)
  for seed in 1..=400 {
    locked = with_locks(pattern, List.filled_by(3, _ => rng.below(12)))
    var show = Performance(locked, rng.below(24))
    show.work_into(grown(recipe, seed, from: locked))
    expect_locks_made(edit show, 18)
    expect show.follows(show.pattern)
    pattern = show.pattern
    for slot, throw in show.pattern.throws {
      if throw.is_locked { pattern.toggle_lock(slot) }
    }
  }
}

test "she passes a ball to a locked throw, where she'd otherwise let her hand go empty" {
  (locks, heights) = each<(List<Int>, Text)>(([], "50135511"), ([2], "15125511"))
  var show = Performance(with_locks(pattern_of("5151"), locks), 0)
  show.work_into(with_locks(pattern_of("1551"), locks))
  expect play(edit show, 8).map(((_, made)) => "{made.first()?.beats else 0}").join("") == heights
}

type Change = wait(u8) | lock(u8) | mutate(u8) | regrow | raise(Highest) | lengthen(Length)

// Makes a change as the page does. It gives none if the page wouldn't offer it.
fn changed(take pattern: Pattern, change: Change, edit rng: Rng) -> Pattern? {
  recipe = recipe_of(pattern)
  match change {
    :wait(_) => pattern
    :lock(slot) => {
      pattern.toggle_lock(Int(slot) % pattern.length())
      pattern
    }
    :mutate(place) => {
      offers = mutations(pattern)
      if offers.is_empty() { none } else { offers[Int(place) % offers.size].outcome }
    }
    :regrow => regrow(pattern, recipe, edit rng)
    :raise(highest) => regrow(pattern, Recipe { ..recipe, highest }, edit rng)
    :lengthen(length) => regrow(pattern, Recipe { ..recipe, length }, edit rng)
  }
}

test "no lock is missed when changes come faster than she can settle" (
  balls: Balls,
  changes: List<Change>,
  seed: u8,
) {
  var rng = random.new(seed)
  pattern = grown(Recipe { balls, highest: 9, length: 8 }, seed)
  var show = Performance(with_locks(pattern, [0, 3]), seed)
  for change in changes {
    next = changed(show.pattern, change, edit rng) else continue
    if show.can_work_into(next) {
      show.work_into(next)
    } else {
      expect change is :lock(_) | :lengthen(_)
      show = Performance(next, show.tick)
    }

    expect_locks_made(edit show, if change is :wait(beats) { beats % 8 } else { 1 })
  }

  expect_locks_made(edit show, 18)
  expect show.follows(show.pattern)
}

// Tries every throw on every beat up to `last`, with no cleverness at all.
fn has_way(landings: [Int], pattern: Pattern, beat: Int, last: Int) -> Bool {
  if beat > last { return true }
  throw = pattern.throws[beat % pattern.length()]
  flying = landings.filter(landing => landing != beat)
  for beats in 0..=pattern.highest {
    if throw.is_locked and beats != throw.beats { continue }
    if (beats > 0) != landings.has(beat) or flying.has(beat + beats) { continue }
    next = if beats == 0 { flying } else { flying + [beat + beats] }
    if has_way(next, pattern, beat + 1, last) { return true }
  }

  false
}

// Every pattern of four beats that has three balls, and throws up to 6.
fn small_patterns() -> List<Pattern> {
  List
    .filled_by(7 * 7 * 7 * 7, code => [1, 7, 49, 343].map(place => "{code / place % 7}").join(""))
    .filter_map(numbers => Pattern.of(3, 6, throws_of(numbers)))
}

test "she works her way into new locks whenever there's any way to make them" {
  set_time_limit(120s)
  patterns = small_patterns()
  var possible = 0, impossible = 0
  for before in patterns {
    for after in patterns {
      for mask in 1..16 {
        locked = with_locks(after, slots_in(mask))
        var show = Performance(before, 0)
        is_possible = has_way(show.flights.map(it => it.landing()), locked, 1, 7)
        expect show.can_work_into(locked) == is_possible
        if is_possible {
          possible += 1
          show.work_into(locked)
          expect_locks_made(edit show, 8)
        } else {
          impossible += 1
        }
      }
    }
  }

  expect possible > 1000 and impossible > 1000
}
