import ./samples { grown, pattern_of, slots_in, try_growing, with_locks }
import ./tune { notes }

test "with no locks, a recipe grows unless its highest throw is under the balls" (
  recipe: Recipe,
  seed: u8,
) {
  pattern = try_growing(recipe, seed)
  expect (pattern is not none) == (recipe.highest >= recipe.balls)
  expect can_grow(pattern_of("3333"), recipe) == (pattern is not none)
}

test "a regrown pattern is new, goes as high as it may, and has a varied tune" {
  recipe = Recipe { balls: 4, highest: 7, length: 12 }
  var pattern = pattern_of("3333")
  for seed in 0..30 {
    next = grown(recipe, seed, from: pattern)
    expect next.numbers() != pattern.numbers() and next.numbers().has('7')
    expect Set.of(notes(next).map(note => note.key)).size >= 4
    pattern = next
  }
}

test "locks stay put when a ball is added and the loop is made longer" {
  current = with_locks(pattern_of("7531"), [0, 2])
  pattern = grown(Recipe { balls: 5, highest: 8, length: 8 }, 1, from: current)
  expect pattern.throws[0] == current.throws[0] and pattern.throws[2] == current.throws[2]
}

test "a lock can rule a recipe out" {
  (numbers, slots, balls, highest) = each<(Str, List<Int>, Balls, Highest)>(
    ("7531", [0], 4, 6),
    ("531531", [5], 3, 9),
    ("7531", [0, 1, 2, 3], 5, 9),
    // In a loop of four, the 6 and the 1 would come down together.
    ("611235", [0, 1], 3, 9),
  )
  expect not can_grow(with_locks(pattern_of(numbers), slots), Recipe { balls, highest, length: 4 })
}

// Tries every way to fill in the rest, with no cleverness at all.
fn can_finish(numbers: [Int], earlier: [Throw], recipe: Recipe, needs_tune: Bool = false) -> Bool {
  slot = numbers.size
  if slot == recipe.length {
    return numbers.sum() == recipe.balls * recipe.length
      and not earlier[min(slot, earlier.size)..].any(throw => throw.is_locked)
      and (not needs_tune or numbers.any(beats => beats >= 3))
  }

  for beats in 0..=recipe.highest {
    if earlier.get(slot) is some(throw) and throw.is_locked and throw.beats != beats { continue }
    var collides = false
    for other, height in numbers {
      if (other + height) % recipe.length == (slot + beats) % recipe.length { collides = true }
    }

    if not collides and can_finish(numbers + [beats], earlier, recipe, needs_tune: needs_tune) {
      return true
    }
  }

  false
}

test "a recipe is refused only if no pattern at all fits the locks" {
  numbers = each("7531", "611406", "801726", "9555")
  for mask in 0..(1 << numbers.size) {
    current = with_locks(pattern_of(numbers), slots_in(mask))
    for balls in 1..=7 {
      for (highest, length) in [(5, 4), (9, 4), (6, 6)] {
        recipe = Recipe { balls, highest, length }
        expect can_grow(current, recipe) == can_finish([], current.throws, recipe)
      }
    }
  }
}

test "a low pattern isn't mostly one throw over and over" {
  for seed in 0..30 {
    recipe = Recipe { balls: 3, highest: 5, length: 12 }
    pattern = grown(recipe, seed)
    expect not pattern.numbers().contains("33333")
  }
}

test "one ball doesn't regrow into a pattern that never bounces" {
  recipe = Recipe { balls: 1, highest: 7, length: 12 }
  pattern = grown(recipe, each(36, 195))
  expect not notes(pattern).is_empty()
}

// With three balls or more, some throw is sure to be high enough.
test "a regrown pattern has a tune, unless none that fits the locks would" {
  numbers = each("3001", "1201", "3122", "400011", "112011", "420222")
  for mask in 0..(1 << numbers.size) {
    current = with_locks(pattern_of(numbers), slots_in(mask))
    for balls in 1..=2 {
      for (highest, length) in [(3, 4), (9, 4), (3, 6), (5, 6)] {
        recipe = Recipe { balls, highest, length }
        pattern = try_growing(recipe, mask, from: current) else continue
        expect notes(pattern).is_empty() != can_finish([], current.throws, recipe, needs_tune: true)
      }
    }
  }
}
