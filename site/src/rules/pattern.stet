// A repeating list of throws that can really be juggled. Jugglers call its numbers a siteswap.
import ./keyboard { Beats, Key, can_reach, hand_on, lowest_bounce, max_beats, nearest_in_reach }

pub const max_balls = 7
pub type Balls = Int where 1 <= it <= max_balls
pub type Highest = Int where lowest_bounce <= it <= max_beats

// A loop has an even number of beats, so that each throw always comes from the same hand. These are
// the lengths of a piece's loop. A whole routine is a pattern too, and may be much longer.
pub const min_length = 4
pub const max_length = 16
pub type Length = Int where min_length <= it <= max_length and it % 2 == 0

// A throw that doesn't bounce still remembers a key, in case a mutation makes it higher.
pub data Throw { beats: Beats, key: Key, is_locked: Bool = false }

pub fn Throw.bounces(self) -> Bool { @beats >= lowest_bounce }

// A slot is a place in the loop. This is the slot on which the throw in `slot` comes down.
pub fn landing_slot(throws: [Throw], slot: Int) -> Int {
  require 0 <= slot < throws.size

  (slot + throws[slot].beats) % throws.size
}

pub type Pattern {
  pub readonly balls: Balls,
  pub readonly highest: Highest,
  pub readonly throws: List<Throw>,
}
  claim min_length <= @throws.size and @throws.size % 2 == 0
  // No two balls reach a hand on the same beat.
  claim every a in 0..@throws.size {
    every b in 0..@throws.size {
      a == b or landing_slot(@throws, a) != landing_slot(@throws, b)
    }
  }
  // The throws average exactly to the number of balls.
  claim @throws.sum(throw => throw.beats) == @balls * @throws.size
  claim every throw in @throws { throw.beats <= @highest }
  claim every slot, throw in @throws { can_reach(hand_on(slot), throw.beats, throw.key) }

// Returns none unless the throws keep every rule above, and refuses nothing else.
pub fn Pattern.of(balls: Balls, highest: Highest, take throws: List<Throw>) -> Pattern? {
  claim if result is some(made) {
    made.balls == balls and made.highest == highest and made.throws == throws
  }

  claim every pattern: Pattern {
    if pattern.balls == balls and pattern.highest == highest and pattern.throws == throws {
      result is not none
    }
  }

  if throws.size < min_length or throws.size % 2 != 0 { return none }
  if find_collision(throws) is not none { return none }
  if throws.sum(throw => throw.beats) != balls * throws.size { return none }
  for slot, throw in throws {
    if throw.beats > highest or not can_reach(hand_on(slot), throw.beats, throw.key) { return none }
  }

  Pattern { balls, highest, throws }
}

// Finds two throws that come down together.
pub fn find_collision(throws: [Throw]) -> (Int, Int)? {
  claim match result {
    some((a, b)) => 0 <= a < b < throws.size and landing_slot(throws, a) == landing_slot(throws, b)
    none => every b in 0..throws.size {
      every a in 0..b { landing_slot(throws, a) != landing_slot(throws, b) }
    }
  }

  for b in 0..throws.size {
    for a in 0..b {
      if landing_slot(throws, a) == landing_slot(throws, b) { return (a, b) }
    }
  }

  none
}

pub fn Pattern.length(self) -> Size { @throws.size }

// The throw on any beat of a performance that has always been going on.
pub fn Pattern.throw_on(self, beat: Int) -> Throw { @throws[beat.floor_mod(@throws.size)] }

// The throws as a juggler writes them, such as "5313".
pub fn Pattern.numbers(self) -> Text { @throws.map(throw => "{throw.beats}").join("") }

// Whether every throw that's locked in `before` is still in its place in `after`, exactly as it
// was.
pub fn keeps_locks(before: [Throw], after: [Throw]) -> Bool {
  claim result == every slot, throw in before {
    if throw.is_locked { slot < after.size and after[slot] == throw }
  }

  for slot, throw in before {
    if throw.is_locked and after.get(slot) != throw { return false }
  }

  true
}

// No lock is lost, and none is added.
pub spec fn same_locks(before: [Throw], after: [Throw]) -> Bool {
  keeps_locks(before, after) and keeps_locks(after, before)
}

pub fn Pattern.toggle_lock(edit self, slot: Int) {
  require 0 <= slot < @throws.size
  spec before = old @throws[slot]
  claim @throws
    == (old @throws).with_item_at(slot, Throw { ..before, is_locked: not before.is_locked })

  @throws[slot].is_locked = not @throws[slot].is_locked
}

pub fn Pattern.can_aim(self, slot: Int, key: Key) -> Bool {
  throw = @throws.get(slot) else return false
  throw.bounces() and not throw.is_locked and can_reach(hand_on(slot), throw.beats, key)
}

// Sends a throw to another key. It does nothing if the throw is locked or can't get there.
pub fn Pattern.aim(edit self, slot: Int, key: Key) {
  claim same_locks(old @throws, @throws)
  claim if (old self).can_aim(slot, key) {
    @throws == (old @throws).with_item_at(slot, Throw { ..old @throws[slot], key })
  } else {
    self == old self
  }

  if @can_aim(slot, key) { @throws[slot].key = key }
}

// The throw in `slot` and the one `gap` beats after it trade landing times, in every loop.
pub data Swap { slot: Int, gap: Int } where 0 <= slot < max_length and 1 <= gap <= max_beats

pub fn Pattern.partner(self, swap: Swap) -> Int { (swap.slot + swap.gap) % @throws.size }

pub fn Pattern.can_swap(self, swap: Swap) -> Bool {
  if swap.slot >= @throws.size or @partner(swap) == swap.slot { return false }
  (early, late) = (@throws[swap.slot], @throws[@partner(swap)])
  if early.is_locked or late.is_locked { return false }

  // The later throw can't land before it's made, and the earlier one mustn't go too high.
  early.beats >= swap.gap and late.beats + swap.gap <= @highest
}

// Nothing here tests the new pattern. The proof shows that it keeps all of Pattern's rules.
pub fn Pattern.swapped(self, swap: Swap) -> Pattern {
  require @can_swap(swap)
  spec first = swap.slot
  spec second = @partner(swap)
  claim result.balls == @balls and result.highest == @highest and result.length() == @length()
  claim result.throws[first].beats == swap.gap + @throws[second].beats
  claim swap.gap + result.throws[second].beats == @throws[first].beats
  claim every slot, throw in @throws {
    slot == first or slot == second or result.throws[slot] == throw
  }

  claim same_locks(@throws, result.throws)

  (early, late) = (swap.slot, @partner(swap))
  var throws = copy @throws
  throws[early] = rethrown(@throws[early], early, @throws[late].beats + swap.gap)
  throws[late] = rethrown(@throws[late], late, @throws[early].beats - swap.gap)

  // Each now comes down where the other did.
  prove landing_slot(throws, early) == landing_slot(@throws, late)
    and landing_slot(throws, late) == landing_slot(@throws, early)
  Pattern { balls: @balls, highest: @highest, throws }
}

// A throw takes its key along to its new height, if it can still reach it.
fn rethrown(throw: Throw, slot: Int, beats: Beats) -> Throw {
  Throw { beats, key: nearest_in_reach(hand_on(slot), beats, throw.key) }
}

// Every swap that leaves the locked throws alone and stays under the highest throw.
pub fn Pattern.swaps(self) -> List<Swap> {
  claim every swap in result { @can_swap(swap) }
  claim every swap: Swap {
    if @can_swap(swap) { result.has(swap) }
  }

  var swaps = List<Swap>()
  for slot in 0..@length() {
    // The list has exactly the allowed swaps of the slots before this one.
    invariant every other: Swap { swaps.has(other) == (@can_swap(other) and other.slot < slot) }

    for gap in 1..=max_beats {
      invariant every other: Swap {
        swaps.has(other) == (@can_swap(other) and (other.slot, other.gap) < (slot, gap))
      }

      swap = Swap { slot, gap }
      if @can_swap(swap) { swaps.push(swap) }
    }
  }

  swaps
}

// The same loop, with the throw in `start` on its first beat. An odd start gives each throw to the
// other hand, which may not reach its key. Locks stay on their beats, so see `can_start_on`.
pub fn Pattern.started_on(self, start: Int) -> Pattern {
  require 0 <= start < @throws.size
  claim result.balls == @balls and result.highest == @highest and result.length() == @length()
  claim every slot, throw in result.throws {
    throw.beats == @throw_on(start + slot).beats and throw.is_locked == @throws[slot].is_locked
  }

  // No key that's in reach is nearer to the one that the throw had.
  claim every slot, throw in result.throws {
    every key: Key {
      if can_reach(hand_on(slot), throw.beats, key) {
        (throw.key - @throw_on(start + slot).key).abs() <= (key - @throw_on(start + slot).key).abs()
      }
    }
  }

  turned = @throws[start..] + @throws[..start]
  var throws = List<Throw>()
  for slot, throw in turned {
    invariant throws.size == slot
      and throws.sum(it => it.beats) == turned[..slot].sum(it => it.beats)
    invariant every done, it in throws {
      it.beats == turned[done].beats
        and it.key == nearest_in_reach(hand_on(done), it.beats, turned[done].key)
        and it.is_locked == @throws[done].is_locked
    }

    throws.push(Throw { ..rethrown(throw, slot, throw.beats), is_locked: @throws[slot].is_locked })
  }

  proof turned_lands_apart(self, start, throws)
  Pattern { balls: @balls, highest: @highest, throws }
}

// Every landing moves back by as much as the throws do.
proof fn turned_lands_apart(pattern: Pattern, start: Int, throws: [Throw]) {
  require throws.size == pattern.throws.size and 0 <= start < throws.size
  require every slot, throw in throws { throw.beats == pattern.throw_on(start + slot).beats }
  claim every a in 0..throws.size {
    every b in 0..throws.size { a == b or landing_slot(throws, a) != landing_slot(throws, b) }
  }

  prove every slot in 0..throws.size {
    landing_slot(pattern.throws, (start + slot) % throws.size)
      == (start + landing_slot(throws, slot)) % throws.size
  }
}

// A lock holds its beat's number and key, so a start mustn't bring any other throw there.
pub fn Pattern.can_start_on(self, start: Int) -> Bool {
  claim if result { same_locks(@throws, @started_on(start).throws) }
  claim if 0 <= start < @throws.size and @throws.all(throw => not throw.is_locked) { result }

  0 <= start < @throws.size and keeps_locks(@throws, @started_on(start).throws)
}

// The rule about one loop is enough for ever: throws on different beats, however many loops apart,
// never come down together. This says so of `throw_on`, which the performance really calls. The
// proofs that go beyond an Int's range have `lands_apart`, in average.stet.
pub proof fn never_collides(pattern: Pattern, a: Int, b: Int) {
  require a != b

  claim a + pattern.throw_on(a).beats != b + pattern.throw_on(b).beats

  // In any loop, a throw comes down on the slot that it does in the first.
  size = pattern.throws.size
  prove landing_slot(pattern.throws, a.floor_mod(size))
    == (a + pattern.throw_on(a).beats).floor_mod(size)
  prove landing_slot(pattern.throws, b.floor_mod(size))
    == (b + pattern.throw_on(b).beats).floor_mod(size)
}
