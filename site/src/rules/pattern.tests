import ./samples { pattern_of, throws_of }

test "well-known patterns are accepted" {
  expect Pattern.of(3, 5, throws_of("531531"))?.numbers() == "531531"
  expect Pattern.of(5, 9, throws_of("9753197531")) is not none
  expect Pattern.of(3, 6, throws_of("6060")) is not none
  expect Pattern.of(2, 5, throws_of("501501")) is not none
}

test "each broken rule is refused by itself" {
  expect Pattern.of(4, 9, throws_of("543543")) is none  // The average is right, but they collide.
  expect Pattern.of(4, 9, throws_of("531531")) is none
  expect Pattern.of(3, 4, throws_of("531531")) is none
  expect Pattern.of(3, 9, throws_of("53133")) is none
  expect Pattern.of(3, 9, throws_of("51")) is none
  expect Pattern.of(3, 9, []) is none
  expect Pattern.of(3, 9, List.filled(4, Throw { beats: 3, key: 4 })) is none
}

test "a collision is found across the end of the loop" {
  expect find_collision(throws_of("3334")) == some((0, 3))
}

test "the loop repeats in both directions" {
  pattern = pattern_of("7531")
  expect [-5, -1, 0, 4, 6].map(beat => pattern.throw_on(beat).beats) == [1, 1, 7, 7, 3]
}
