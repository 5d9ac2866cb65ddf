import ./growth { Recipe }
import ./samples { try_growing }

test "a code gives the mood, the tempo, the throws, their keys and their locks" {
  piece = Piece.from_code("spooky.wild.6.5313.bFgl") else panic("it's valid")
  expect (piece.mood, piece.tempo) == (Mood.spooky, Tempo.wild)
  expect (piece.pattern.balls, piece.pattern.highest) == (3, 6)
  expect piece.pattern.throws[..2]
    == [Throw { beats: 5, key: 1 }, Throw { beats: 3, key: 5, is_locked: true }]
}

test "any piece is read back from its code" (
  recipe: Recipe,
  mood: Mood,
  tempo: Tempo,
  seed: u8,
  locks: List<u8>,
) {
  var pattern = try_growing(recipe, seed) else return
  for lock in locks { pattern.toggle_lock(Int(lock) % pattern.length()) }
  piece = Piece { pattern, mood, tempo }
  expect Piece.from_code(piece.code()) == piece
}

test "a damaged code is refused" {
  code = each(
    "",
    "sunny.wild.6..",
    "sunny.wild.6.5313",
    "sunny.wild.6.5313.hhh",
    "sunny.wild.6.5313.hhhh.more",
    "grumpy.wild.6.5313.hhhh",
    "sunny.presto.6.5313.hhhh",
    "sunny.wild.4.5313.hhhh",
    "sunny.wild.6.5133.hhhz",
    "sunny.wild.6.5331.hhhh",
    "sunny.wild.6.5313.hahh",
    "sunny.wild.6.0000.hhhh",
    "sunny.wild.6.53é.hhé",
    "sunny.wild.6.333333333333333333.hhhhhhhhhhhhhhhhhh",
  )
  expect Piece.from_code(code) is none
}

test "no text makes the reader panic" (numbers: Text, keys: Text) {
  _ = Piece.from_code("sunny.wild.9.{numbers}.{keys}")
}
