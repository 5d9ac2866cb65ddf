// A repeating list of throws that can really be juggled. Jugglers call its numbers a siteswap.
import ./keyboard { Beats, Key, can_reach, hand_on, lowest_bounce, max_beats }

pub const max_balls = 7
pub type Balls = Int where 1 <= it <= max_balls
pub type Highest = Int where lowest_bounce <= it <= max_beats

// A loop has an even number of beats, so that each throw always comes from the same hand.
pub const min_length = 4
pub const max_length = 16
pub type Length = Int where min_length <= it <= max_length and it % 2 == 0

// A throw that doesn't bounce still remembers a key, in case a mutation makes it higher.
pub data Throw { beats: Beats, key: Key, is_locked: Bool = false }

pub fn Throw.bounces(self) -> Bool { @beats >= lowest_bounce }

// A slot is a place in the loop. This is the slot on which the throw in `slot` comes down.
pub fn landing_slot(throws: [Throw], slot: Int) -> Int {
  require 0 <= slot < throws.size

  (slot + throws[slot].beats) % throws.size
}

pub type Pattern {
  pub readonly balls: Balls,
  pub readonly highest: Highest,
  pub readonly throws: List<Throw>,
}
  claim min_length <= @throws.size <= max_length and @throws.size % 2 == 0
  // No two balls reach a hand on the same beat.
  claim every a in 0..@throws.size {
    every b in 0..@throws.size {
      a == b or landing_slot(@throws, a) != landing_slot(@throws, b)
    }
  }
  // The throws average exactly to the number of balls.
  claim @throws.sum(throw => throw.beats) == @balls * @throws.size
  claim every throw in @throws { throw.beats <= @highest }
  claim every slot, throw in @throws { can_reach(hand_on(slot), throw.beats, throw.key) }

// Returns none unless the throws keep every rule above.
pub fn Pattern.of(balls: Balls, highest: Highest, take throws: List<Throw>) -> Pattern? {
  claim if result is some(made) {
    made.balls == balls and made.highest == highest and made.throws == throws
  }

  if Length.of(throws.size) is none or find_collision(throws) is not none { return none }
  if throws.sum(throw => throw.beats) != balls * throws.size { return none }
  for slot, throw in throws {
    if throw.beats > highest or not can_reach(hand_on(slot), throw.beats, throw.key) { return none }
  }

  Pattern { balls, highest, throws }
}

// Finds two throws that come down together.
pub fn find_collision(throws: [Throw]) -> (Int, Int)? {
  claim match result {
    some((a, b)) => 0 <= a < b < throws.size and landing_slot(throws, a) == landing_slot(throws, b)
    none => every b in 0..throws.size {
      every a in 0..b { landing_slot(throws, a) != landing_slot(throws, b) }
    }
  }

  for b in 0..throws.size {
    for a in 0..b {
      if landing_slot(throws, a) == landing_slot(throws, b) { return (a, b) }
    }
  }

  none
}

pub fn Pattern.length(self) -> Length { @throws.size }

// The throw on any beat of a performance that has always been going on.
pub fn Pattern.throw_on(self, beat: Int) -> Throw { @throws[beat.floor_mod(@throws.size)] }

// The throws as a juggler writes them, such as "5313".
pub fn Pattern.numbers(self) -> Text { @throws.map(throw => "{throw.beats}").join("") }

// The rule about one loop is enough for ever: throws on different beats, however many loops apart,
// never come down together.
pub proof fn never_collides(pattern: Pattern, a: Int, b: Int) {
  require a != b

  claim a + pattern.throw_on(a).beats != b + pattern.throw_on(b).beats
}
