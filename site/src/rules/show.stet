// What's performed: a piece, or a whole routine. Either way it's one pattern, which goes round and
// round, and whose passages each have a mood and a tempo.
import ./bridge { bridge }
import ./mood { Mood }
import ./pattern { Highest, Pattern, Throw }
import ./piece { Piece, Tempo, pulses_per_second }
import ./routine { Act, Routine }
import ./tune { ticks_per_beat }

// One loop of an act, or the bridge after it. It has the slots `start..end` of the show's pattern,
// and `act` is the act's place in the routine.
pub data Passage { act: Int, is_bridge: Bool, start: Int, end: Int, mood: Mood, tempo: Tempo }

pub type Show { pub readonly pattern: Pattern, pub readonly passages: List<Passage> }

pub fn Show.of_piece(piece: Piece) -> Show {
  Piece { pattern, mood, tempo } = piece
  whole = Passage { act: 0, is_bridge: false, start: 0, end: pattern.length(), mood, tempo }
  Show { pattern, passages: [whole] }
}

// Gives none if the routine has no acts.
pub fn Show.of_routine(routine: Routine) -> Show? {
  first = try routine.acts.first()
  var script = Script {}
  for place, act in routine.acts {
    for _ in 0..act.loops { script.add(act.piece.pattern.throws, act, place, false) }
    next = routine.acts[(place + 1) % routine.acts.size]
    joining = bridge(act.piece.pattern, next.piece.pattern)
    if not joining.is_empty() { script.add(joining, act, place, true) }
  }

  pattern = Pattern.of(first.balls(), highest_in(routine.acts, script.throws), script.throws)
    else panic("bridges join the acts into one pattern")
  Show { pattern, passages: script.passages }
}

// A show, as far as it has been written.
data Script { throws: List<Throw> = [], passages: List<Passage> = [] }

fn Script.add(edit self, throws: [Throw], act: Act, place: Int, is_bridge: Bool) {
  Piece { mood, tempo, .. } = act.piece
  start = @throws.size
  @throws.extend(throws)
  @passages.push(Passage { act: place, is_bridge, start, end: @throws.size, mood, tempo })
}

// A bridge may go higher than either of its acts.
fn highest_in(acts: [Act], throws: [Throw]) -> Highest {
  var highest = acts[0].piece.pattern.highest
  for act in acts { highest = max(highest, act.piece.pattern.highest) }
  for throw in throws { highest = max(highest, throw.beats) }
  highest
}

pub fn Show.throws_in(self, passage: Passage) -> [Throw] {
  @pattern.throws[passage.start..passage.end]
}

// Every loop and bridge in order, such as "3333 34 5151 23".
pub fn Show.numbers(self) -> Text {
  digits = @pattern.numbers()
  @passages.map(passage => digits[passage.start..passage.end]).join(" ")
}

// The slot of the last throw that has been made by a tick of any round.
pub fn Show.slot_on(self, tick: Int) -> Int {
  tick.floor_div(ticks_per_beat).floor_mod(@pattern.length())
}

// The passage whose mood and tempo are in force on a tick of any round.
pub fn Show.passage_on(self, tick: Int) -> Passage {
  slot = @slot_on(tick)
  @passages.first_where(passage => slot < passage.end) else panic("every slot is in a passage")
}

// How long after the top a tick of the first round falls.
pub fn Show.pulses_to(self, tick: Int) -> Int {
  @passages.sum(passage => {
    (first, last) = (passage.start * ticks_per_beat, passage.end * ticks_per_beat)
    (tick.clamp(first, last) - first) * passage.tempo.tick_pulses()
  })
}

pub fn Show.pulses_in_round(self) -> Int { @pulses_to(@pattern.length() * ticks_per_beat) }

pub fn Show.seconds(self) -> F64 { F64(@pulses_in_round()) / F64(pulses_per_second) }

// A recording has whole rounds, and enough of them to last this long.
const shortest_recording_seconds = 8

pub fn Show.rounds_in_recording(self) -> Int {
  (shortest_recording_seconds * pulses_per_second).ceil_div(@pulses_in_round())
}
