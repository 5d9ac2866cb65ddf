// Starting a loop on another of its throws.
import ./growth { Recipe }
import ./pattern { Pattern }
import ./samples { piece_of, try_growing }
import ./tune { melody }

// The numbers and the keys of a piece's code, such as "5313.hfgi".
fn started(throws: Str, beat: Int) -> Text {
  piece = piece_of("sunny.lively.9.{throws}")
  code = piece.with_pattern(piece.pattern.started_on(beat - 1)).code()
  code.replace("sunny.lively.9.", "")
}

test "the throws go round in order, each with its number and its key" {
  expect started("753163353453.kmeibhfgeijh", 5) == "633534537531.bhfgeijhkmei"
  expect started("5313.hfgi", 1) == "5313.hfgi"
  expect started("5313.hfgi", 2) == "3135.fgih"
  expect started("5313.hfgi", 3) == "1353.gihf"
  expect started("2352.gkfi", 4) == "2235.igjf"
  expect started("009009.gihigj", 2) == "090090.ihigjg"
  expect started("009009.gihigj", 6) == "900900.jgihig"
}

test "a bounce that changes hands takes the nearest key, if it can't reach its own" {
  expect started("3333.dlek", 2) == "3333.jfjf"
  expect started("753163353453.kmeibhfgeijh", 2) == "531633534537.lfichfgfijhk"

  // A rest has no reach to leave.
  expect started("2020.aoao", 2) == "0202.oaoa"
}

fn allowed_beats(throws: Str) -> List<Int> {
  pattern = piece_of("sunny.lively.9.{throws}").pattern
  [0, 1, 2, 3, 4, 5].filter(beat => pattern.can_start_on(beat - 1))
}

test "a start is refused just when a locked beat would get another number or key" {
  expect allowed_beats("5313.hfgi") == [1, 2, 3, 4]
  expect allowed_beats("5313.Hfgi") == [1]
  expect allowed_beats("5313.Hhhh") == [1]
  expect allowed_beats("3333.hJhl") == [1]
  expect allowed_beats("3333.Hjhl") == [1, 3]
  expect started("3333.Hjhl", 3) == "3333.Hlhj"
}

test "any start has the same numbers round the loop, and the same rhythm" (
  recipe: Recipe,
  seed: u8,
) {
  pattern = try_growing(recipe, seed) else return
  (numbers, ticks) = (pattern.numbers(), 2 * pattern.length())
  for start in 0..pattern.length() {
    turned = pattern.started_on(start)
    expect Pattern.of(recipe.balls, recipe.highest, turned.throws) == turned
    expect turned.numbers() == "{numbers[start..]}{numbers[..start]}"

    // Heard from where the old loop began, it's the old tune, to within the gap between the hands.
    heard = melody(turned).map(((tick, key)) => ((tick + 2 * start) % ticks, key)).sorted()
    expect heard.size == melody(pattern).size
    for place, (tick, key) in melody(pattern) {
      expect heard[place].0 == tick and (heard[place].1 - key).abs() <= 2 * (start % 2)
    }
  }
}
