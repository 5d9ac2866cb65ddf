import ./samples { pattern_of }

test "low throws strike two beats before they land, and high ones two and a half" {
  // The 7 lands on beat 7, the 5 on beat 6 and the 3 on beat 5. The 1 is handed across.
  expect notes(pattern_of("7531", keys: [0, 4, 9])) == [
    Note { tick: 0, key: 4, slot: 1, beats: 5 },
    Note { tick: 1, key: 0, slot: 0, beats: 7 },
    Note { tick: 6, key: 9, slot: 2, beats: 3 },
  ]
}

test "empty hands, passes and holds are silent" { expect notes(pattern_of("2011")).is_empty() }
