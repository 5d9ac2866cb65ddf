import ./growth { Recipe }
import ./keyboard { Key }
import ./pattern { Balls }
import ./performance { Performance }
import ./samples { pattern_of, throws_of, try_growing }
import ./tune { melody }

fn offered(pattern: Pattern) -> List<Text> {
  mutations(pattern).map(offer => offer.outcome.numbers())
}

test "two throws that trade landings trade places in the tune" {
  pattern = pattern_of("4444", keys: [4, 5, 6, 7])
  expect melody(pattern) == [(0, 6), (2, 7), (4, 4), (6, 5)]
  expect offered(pattern)[0] == "5344"
  expect melody(mutations(pattern)[0].outcome) == [(0, 6), (2, 7), (4, 5), (6, 4)]
}

test "a swap that can't be heard isn't offered" {
  pattern = pattern_of("4444", keys: [7, 7, 7, 9], highest: 5)
  expect pattern.swaps().size == 4

  // Two of those swap a key with itself, and the other two just move the odd one round the loop.
  expect offered(pattern).is_empty()
  expect offered(pattern_of("4444", keys: [7, 7, 8, 9], highest: 5)) == ["4534", "4453", "3445"]
}

test "a mutation knows which two throws it changes" {
  last = mutations(pattern_of("4444", keys: [4, 5, 6, 7], highest: 5))[3]
  expect [0, 1, 2, 3].filter(slot => last.changes(slot)) == [0, 3]
}

// Tries every new height for every pair of throws, and keeps the patterns in which they've traded
// landings.
fn all_trades(pattern: Pattern) -> List<Text> {
  (heights, length) = (pattern.throws.map(throw => Int(throw.beats)), pattern.length())
  var found = List<Text>()
  for a in 0..length {
    for b in 0..a {
      if pattern.throws[a].is_locked or pattern.throws[b].is_locked { continue }
      for height in 0..=pattern.highest {
        var traded = copy heights
        (traded[a], traded[b]) = (height, heights[a] + heights[b] - height)
        if 0 <= traded[b] <= pattern.highest
            and (a + height) % length == (b + heights[b]) % length {
          found.push(traded.map(beats => "{beats}").join(""))
        }
      }
    }
  }

  found.sorted()
}

test "every trade of landings is allowed, unless it's too high or touches a lock" (
  recipe: Recipe,
  seed: u8,
  locks: (u8?, u8?),
) {
  var pattern = try_growing(recipe, seed) else return
  for lock in [locks.0, locks.1] {
    if lock is some(place) { pattern.toggle_lock(Int(place) % pattern.length()) }
  }

  expect pattern.swaps().map(swap => pattern.swapped(swap).numbers()).sorted()
    == all_trades(pattern)
}

// Listens to a performance, and gives one loop's keys, each with the ticks until the next note.
fn keys_and_gaps(pattern: Pattern) -> List<(Int, Int)> {
  var show = Performance(pattern, 0), heard = List<(Int, Int)>()
  for tick in 0..4 * pattern.length() {
    if show.step() is some(ball) { heard.push((ball.key, tick)) }
  }

  List.filled_by(heard.size / 2, at => (heard[at].0, heard[at + 1].1 - heard[at].1))
}

fn is_new_tune(before: Pattern, after: Pattern) -> Bool {
  (one, other) = (keys_and_gaps(before), keys_and_gaps(after))
  for first in 0..=one.size {
    if one[first..] + one[..first] == other { return false }
  }

  true
}

fn expect_new_tunes_offered(pattern: Pattern) {
  expect mutations(pattern).map(offer => offer.swap)
    == pattern.swaps().filter(swap => is_new_tune(pattern, pattern.swapped(swap)))
}

test "in any loop of four beats, a swap is offered just if its keys or gaps are new" {
  set_time_limit(120s)
  keys = each<List<Key>>([7, 7, 7, 7], [6, 8, 6, 8], [7, 7, 7, 9], [5, 6, 7, 8])
  for code in 0..10_000 {
    throws = throws_of(code.zero_pad(4), keys: keys)
    balls = Balls.of(throws.sum(throw => throw.beats) / 4) else continue
    expect_new_tunes_offered(Pattern.of(balls, 9, throws) else continue)
  }
}

// With just two keys, a longer tune often meets itself.
test "in a longer loop, a swap is offered just if its keys or gaps are new" (
  recipe: Recipe,
  seed: u8,
  odd_one: u8,
) {
  grown = try_growing(recipe, seed) else return
  keys: List<Key> = List.filled_by(
    grown.length(),
    slot => if slot == Int(odd_one) % grown.length() { 8 } else { 7 },
  )
  expect_new_tunes_offered(pattern_of(grown.numbers(), keys: keys))
}
