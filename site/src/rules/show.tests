import ./growth { Recipe }
import ./keyboard { hand_on }
import ./pattern { Balls, Length }
import ./performance { Flight, Performance }
import ./routine { Loops }
import ./samples { grown, show_of, with_locks }
import ./tune { notes, ticks_in_loop }

fn written(words: Str) -> Text { show_of(words).numbers() }

test written {
  "A2 B2"    => "3333 3333 34 5151 5151 23"
  "A2 C2"    => "3333 3333 5313 5313"
  "B2"       => "5151 5151"
  "A1 B1 C1" => "3333 34 5151 23 5313"
  "B1 A1 C1" => "5151 23 3333 5313 34"
  "A1 D1"    => "3333 34 5151 23"
  "A1 E1"    => "3333 34 2352 23"
  "F1 A1"    => "009009 001122 3333 3579"
  "O1 G1"    => "753163353453 56 7171 23"
}

// Its beats, its seconds, and the rounds in a recording.
fn lengths(words: Str) -> (Int, Text, Int) {
  show = show_of(words)
  (show.pattern.length(), show.seconds().to_fixed(3), show.rounds_in_recording())
}

test lengths {
  "A2 B2"             => (20, "6.000", 2)
  "A1 D1"             => (12, "4.200", 2)
  "D1"                => (4, "1.600", 5)
  "D4 D1"             => (20, "8.000", 1)
  "H4 I4 H4 I4 H4 I4" => (396, "297.000", 1)
}

test "a routine with no acts has no show" { expect Show.of_routine(Routine()) is none }

test "the longest acts have the same two bridges each time" {
  show = show_of("H4 I4 H4 I4 H4 I4")
  expect show.numbers().words().list().filter(word => word.size < 16)
    == ["78", "67", "78", "67", "78", "67"]
}

fn tune_of(words: Str) -> Text {
  show = show_of(words)
  timed = notes(show.pattern).map(note => {
    seconds = F64(show.pulses_to(note.tick)) / F64(pulses_per_second)
    "{show.passage_on(note.tick).mood.note_name(note.key)} {seconds.to_fixed(1)}"
  })

  timed.join(", ")
}

test tune_of {
  "A1 D1" => "G5 0.0, C5 0.3, E5 0.6, C5 0.9, G5 1.2, F4 1.5, E♭5 2.2, E♭4 3.0, E♭5 3.8"
  "A1 E1" => "G5 0.0, C5 0.3, E5 0.6, C5 0.9, G5 1.2, C5 1.5, A4 2.1, F5 2.4, A4 3.3"
}

data Sketch { length: Length, highest: Highest, mood: Mood, tempo: Tempo, loops: Loops, seed: u8 }
type Sketches = List<Sketch> where 1 <= it.size <= 6

fn grown_routine(balls: Balls, sketches: [Sketch]) -> Routine {
  var routine = Routine()
  for place, sketch in sketches {
    Sketch { length, highest, mood, tempo, loops, seed } = sketch
    recipe = Recipe { balls, highest: max(highest, balls), length }
    pattern = with_locks(grown(recipe, seed), [Int(seed) % length])
    act = Act { id: "{place}", name: "", piece: Piece(pattern, mood, tempo), loops }
    routine.insert(act) catch _ { panic("it fits") }
  }

  routine
}

// The beats on which the balls are due as `beat` begins, counted from then.
fn due_from(flights: [Flight], beat: Int) -> List<Int> {
  flights.map(flight => flight.landing() - beat).sorted()
}

fn due_when_looping(pattern: Pattern) -> List<Int> {
  due_from(Performance(pattern, ticks_in_loop(pattern) - 1).flights, pattern.length())
}

// Plays the next beat, checks it against what's written for it, and gives how long it lasts.
fn expect_beat(edit stage: Performance, show: Show, piece: Piece, throw: Throw) -> F64 {
  for _ in 0..ticks_per_beat {
    _ = stage.step()
    passage = show.passage_on(stage.tick)
    expect passage.mood == piece.mood and passage.tempo == piece.tempo
  }

  beat = stage.tick / ticks_per_beat
  made = stage.flights.filter(it => it.thrown == beat).map(it => (it.beats, it.key))
  expect made == if throw.beats == 0 { [] } else { [(throw.beats, throw.key)] }
  expect throw.beats < 3 or (throw.key - hand_on(beat).key_below).abs() <= throw.beats
  60.0 / F64(piece.tempo.beats_per_minute)
}

test "any routine is juggled as it's written, and each act begins as if it had been looping" (
  balls: Balls,
  sketches: Sketches,
) {
  routine = grown_routine(balls, sketches)
  show = Show.of_routine(routine) else panic("it has acts")
  var stage = Performance(show.pattern, ticks_in_loop(show.pattern) - 1), seconds = 0.0
  for _ in 0..2 {
    for place, act in routine.acts {
      pattern = act.piece.pattern
      expect due_from(stage.flights, (stage.tick + 1) / ticks_per_beat) == due_when_looping(pattern)
      joining = bridge(pattern, routine.acts[(place + 1) % routine.acts.size].piece.pattern)
      for throw in List.filled(act.loops, pattern.throws).flat_map(it => it) + joining {
        seconds += expect_beat(edit stage, show, act.piece, throw)
      }
    }
  }

  expect stage.tick + 1 == 3 * ticks_in_loop(show.pattern) and stage.flights.size == balls
  expect seconds.is_near(2.0 * show.seconds(), 0.000001)
}
