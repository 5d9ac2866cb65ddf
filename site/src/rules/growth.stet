// Grows a new pattern around the throws that are locked.
import random { Rng }
import ./composer { compose }
import ./keyboard { Beats, hand_on }
import ./pattern { Balls, Highest, Length, Pattern, Throw, keeps_locks, landing_slot, same_locks }

// What the juggler asks for.
pub data Recipe { balls: Balls, highest: Highest, length: Length }

pub fn recipe_of(pattern: Pattern) -> Recipe {
  Recipe { balls: pattern.balls, highest: pattern.highest, length: pattern.length() }
}

// Throws average to the number of balls, so more balls need room above that if they're to vary.
pub fn Recipe.with_balls(self, balls: Balls) -> Recipe {
  Recipe { ..self, balls, highest: if @highest > balls { @highest } else { balls + 2 } }
}

// This is enough for a pattern of any length to forget the plain one that it began as.
const swaps_per_growth = 120

// Gives none if the recipe can't be juggled around the locks.
pub fn regrow(current: Pattern, recipe: Recipe, edit rng: Rng) -> Pattern? {
  claim if result is some(grown) {
    recipe_of(grown) == recipe and same_locks(current.throws, grown.throws)
  }

  var wanderer = try flattest(current.throws, recipe)
  var best = wanderer, best_rank = rank_of(wanderer, current, Int.min_value())
  for _ in 0..swaps_per_growth {
    invariant recipe_of(wanderer) == recipe and same_locks(current.throws, wanderer.throws)
    invariant recipe_of(best) == recipe and same_locks(current.throws, best.throws)

    swap = rng.choice(wanderer.swaps()) else break
    wanderer = wanderer.swapped(swap)

    // The noise stops a short loop from always growing into the same few patterns.
    rank = rank_of(wanderer, current, interest_of(wanderer) + rng.below(8))
    if rank > best_rank { (best, best_rank) = (wanderer, rank) }
  }

  compose(best, edit rng)
}

// Having a tune at all matters most, and then being new.
fn rank_of(pattern: Pattern, current: Pattern, interest: Int) -> (Bool, Bool, Int) {
  (pattern.throws.any(throw => throw.bounces()), pattern.numbers() != current.numbers(), interest)
}

// A good pattern goes as high as it may, seldom makes one throw twice running, has many kinds of
// throw, and leaves a few rests in the tune.
fn interest_of(pattern: Pattern) -> Int {
  heights = pattern.throws.map(throw => throw.beats)
  var interest = 2 * Set.of(heights).size
  if heights.has(pattern.highest) { interest += 12 }
  for slot, beats in heights {
    if beats == 0 { interest -= 2 }
    if beats == pattern.throw_on(slot + 1).beats { interest -= 2 }
  }

  rests = pattern.throws.count(throw => not throw.bounces())
  interest - 3 * (rests - pattern.length() / 4).abs()
}

pub fn can_grow(current: Pattern, recipe: Recipe) -> Bool {
  flattest(current.throws, recipe) is not none
}

// The plainest pattern that keeps the locks: its free throws take the free landings in order. Any
// other has throws that overtake each other, and so needs a higher one and a lower one. So if this
// doesn't fit the recipe, nothing does.
fn flattest(earlier: [Throw], recipe: Recipe) -> Pattern? {
  claim if result is some(made) {
    recipe_of(made) == recipe and same_locks(earlier, made.throws)
  }

  length = recipe.length
  var throws = List.filled_by(length, slot => locked_or_blank(earlier, slot))
  slots = List.filled_by(length, slot => slot)
  free_slots = slots.filter(slot => not throws[slot].is_locked)
  free_landings = slots.filter(landing => {
    not slots.any(slot => throws[slot].is_locked and landing_slot(throws, slot) == landing)
  })

  // Moving each free throw on to the next free landing adds exactly one ball.
  unshifted = throws.sum(throw => throw.beats) + free_landings.sum() - free_slots.sum()
  shift = recipe.balls - unshifted / length
  for index, slot in free_slots {
    loops_later = (index + shift).floor_div(free_landings.size)
    landing = free_landings[(index + shift).floor_mod(free_landings.size)] + loops_later * length
    throws[slot].beats = try Beats.of(landing - slot)
  }

  if throws.size != length or not keeps_locks(earlier, throws) { return none }
  Pattern.of(recipe.balls, recipe.highest, throws)
}

// A blank throw is aimed straight down, which it can reach at any height.
pub fn locked_or_blank(earlier: [Throw], slot: Int) -> Throw {
  if earlier.get(slot) is some(throw) and throw.is_locked { return throw }
  Throw { beats: 0, key: hand_on(slot).key_below }
}
