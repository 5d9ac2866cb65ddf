import ./samples { pattern_of, throws_of }

test "well-known patterns are accepted" {
  expect Pattern.of(3, 5, throws_of("531531"))?.numbers() == "531531"
  expect Pattern.of(5, 9, throws_of("9753197531")) is not none
  expect Pattern.of(3, 6, throws_of("6060")) is not none
  expect Pattern.of(2, 5, throws_of("501501")) is not none
}

test "a pattern may be longer than a piece's loop" {
  expect Pattern.of(3, 5, throws_of("33333333345151515123"))?.length() == 20
}

test "each broken rule is refused by itself" {
  expect Pattern.of(4, 9, throws_of("543543")) is none  // The average is right, but they collide.
  expect Pattern.of(4, 9, throws_of("531531")) is none
  expect Pattern.of(3, 4, throws_of("531531")) is none
  expect Pattern.of(3, 9, throws_of("53133")) is none
  expect Pattern.of(3, 9, throws_of("51")) is none
  expect Pattern.of(3, 9, []) is none
  expect Pattern.of(3, 9, List.filled(4, Throw { beats: 3, key: 4 })) is none
}

test "a collision is found across the end of the loop" {
  expect find_collision(throws_of("3334")) == some((0, 3))
}

test "the loop repeats in both directions" {
  pattern = pattern_of("7531")
  expect [-5, -1, 0, 4, 6].map(beat => pattern.throw_on(beat).beats) == [1, 1, 7, 7, 3]
}

test "a swap trades two landing times" {
  cascade = pattern_of("3333")
  expect cascade.swapped(Swap { slot: 0, gap: 1 }).numbers() == "4233"
  expect cascade.swapped(Swap { slot: 0, gap: 2 }).numbers() == "5313"
  expect cascade.swapped(Swap { slot: 3, gap: 3 }).numbers() == "3306"
}

test "a swap can reach into a later loop" {
  expect pattern_of("5555").swapped(Swap { slot: 0, gap: 3 }).numbers() == "8552"
  expect pattern_of("7333").swapped(Swap { slot: 0, gap: 5 }).numbers() == "8233"
}

test "a throw that's made lower gives up a key that it can't reach any more" {
  pattern = pattern_of("7333", keys: [0, 8, 6, 8]).swapped(Swap { slot: 0, gap: 1 })
  expect pattern.numbers() == "4633"
  expect pattern.throws.map(throw => throw.key) == [2, 8, 6, 8]
}

test "no swap touches a lock or passes the highest throw" {
  var pattern = pattern_of("3333", highest: 4)
  expect pattern.swaps().size == 4
  pattern.toggle_lock(1)
  expect pattern.swaps().map(swap => pattern.swapped(swap).numbers()) == ["3342", "2334"]
  expect pattern_of("3333", highest: 3).swaps().is_empty()
}

test "only an unlocked bounce can be aimed, and only within its reach" {
  var pattern = pattern_of("5313")
  pattern.toggle_lock(3)
  for (slot, key) in [(0, 1), (1, 4), (2, 6), (3, 9), (4, 7)] { pattern.aim(slot, key) }
  expect pattern.throws.map(throw => throw.key) == [1, 7, 7, 7]
}
