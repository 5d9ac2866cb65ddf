import ./samples { pattern_of }

fn offered(pattern: Pattern) -> List<Text> {
  mutations(pattern).map(offer => offer.outcome.numbers())
}

test "two throws that trade landings trade places in the tune" {
  pattern = pattern_of("4444", keys: [4, 5, 6, 7])
  expect melody(pattern) == [(0, 6), (2, 7), (4, 4), (6, 5)]
  expect offered(pattern)[0] == "5344"
  expect melody(mutations(pattern)[0].outcome) == [(0, 6), (2, 7), (4, 5), (6, 4)]
}

test "a swap that can't be heard isn't offered" {
  pattern = pattern_of("4444", keys: [7, 7, 7, 9], highest: 5)
  expect pattern.swaps().size == 4
  expect offered(pattern) == ["4453", "3445"]
}

test "a mutation knows which two throws it changes" {
  last = mutations(pattern_of("4444", keys: [4, 5, 6, 7], highest: 5))[3]
  expect [0, 1, 2, 3].filter(slot => last.changes(slot)) == [0, 3]
}
