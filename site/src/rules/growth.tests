import random
import ./samples { pattern_of }
import ./tune { notes }

fn locked(numbers: Str, slots: [Int]) -> Pattern {
  var pattern = pattern_of(numbers)
  for slot in slots { pattern.toggle_lock(slot) }
  pattern
}

fn grown(current: Pattern, recipe: Recipe, seed: Int = 1) -> Pattern? {
  var rng = random.new(seed)
  regrow(current, recipe, edit rng)
}

test "with no locks, a recipe grows unless its highest throw is under the balls" (
  recipe: Recipe,
  seed: u8,
) {
  pattern = grown(pattern_of("3333"), recipe, seed: seed)
  expect (pattern is not none) == (recipe.highest >= recipe.balls)
  expect can_grow(pattern_of("3333"), recipe) == (pattern is not none)
}

test "a regrown pattern is new, goes as high as it may, and has a varied tune" {
  recipe = Recipe { balls: 4, highest: 7, length: 12 }
  var pattern = pattern_of("3333")
  for seed in 0..30 {
    next = grown(pattern, recipe, seed: seed) else panic("it grows")
    expect next.numbers() != pattern.numbers() and next.numbers().has('7')
    expect Set.of(notes(next).map(note => note.key)).size >= 4
    pattern = next
  }
}

test "locks stay put when a ball is added and the loop is made longer" {
  current = locked("7531", [0, 2])
  pattern = grown(current, Recipe { balls: 5, highest: 8, length: 8 }) else panic("it grows")
  expect pattern.throws[0] == current.throws[0] and pattern.throws[2] == current.throws[2]
}

test "a lock can rule a recipe out" {
  expect not can_grow(locked("7531", [0]), Recipe { balls: 4, highest: 6, length: 4 })
  expect not can_grow(locked("531531", [5]), Recipe { balls: 3, highest: 9, length: 4 })
  expect not can_grow(locked("7531", [0, 1, 2, 3]), Recipe { balls: 5, highest: 9, length: 4 })

  // In a loop of four, the 6 and the 1 would come down together.
  expect not can_grow(locked("611235", [0, 1]), Recipe { balls: 3, highest: 9, length: 4 })
}

// Tries every way to fill in the rest, with no cleverness at all.
fn can_finish(numbers: [Int], earlier: [Throw], recipe: Recipe, needs_tune: Bool = false) -> Bool {
  slot = numbers.size
  if slot == recipe.length {
    return numbers.sum() == recipe.balls * recipe.length
      and not earlier[min(slot, earlier.size)..].any(throw => throw.is_locked)
      and (not needs_tune or numbers.any(beats => beats >= 3))
  }

  for beats in 0..=recipe.highest {
    if earlier.get(slot) is some(throw) and throw.is_locked and throw.beats != beats { continue }
    var collides = false
    for other, height in numbers {
      if (other + height) % recipe.length == (slot + beats) % recipe.length { collides = true }
    }

    if not collides and can_finish(numbers + [beats], earlier, recipe, needs_tune: needs_tune) {
      return true
    }
  }

  false
}

test "a recipe is refused only if no pattern at all fits the locks" {
  numbers = each("7531", "611406", "801726", "9555")
  for mask in 0..(1 << numbers.size) {
    current = locked(numbers, [0, 1, 2, 3, 4, 5].filter(slot => (mask >> slot) % 2 == 1))
    for balls in 1..=7 {
      for (highest, length) in [(5, 4), (9, 4), (6, 6)] {
        recipe = Recipe { balls, highest, length }
        expect can_grow(current, recipe) == can_finish([], current.throws, recipe)
      }
    }
  }
}

test "a low pattern isn't mostly one throw over and over" {
  for seed in 0..30 {
    recipe = Recipe { balls: 3, highest: 5, length: 12 }
    pattern = grown(pattern_of("3333"), recipe, seed: seed) else panic("it grows")
    expect not pattern.numbers().contains("33333")
  }
}

test "one ball doesn't regrow into a pattern that never bounces" {
  recipe = Recipe { balls: 1, highest: 7, length: 12 }
  pattern = grown(pattern_of("3333"), recipe, seed: each(36, 195)) else panic("it grows")
  expect not notes(pattern).is_empty()
}

// With three balls or more, some throw is sure to be high enough.
test "a regrown pattern has a tune, unless none that fits the locks would" {
  numbers = each("3001", "1201", "3122", "400011", "112011", "420222")
  for mask in 0..(1 << numbers.size) {
    current = locked(numbers, [0, 1, 2, 3, 4, 5].filter(slot => (mask >> slot) % 2 == 1))
    for balls in 1..=2 {
      for (highest, length) in [(3, 4), (9, 4), (3, 6), (5, 6)] {
        recipe = Recipe { balls, highest, length }
        pattern = grown(current, recipe, seed: mask) else continue
        expect notes(pattern).is_empty() != can_finish([], current.throws, recipe, needs_tune: true)
      }
    }
  }
}
