// What's performed: a piece, or a whole routine. Either way it's one pattern, which goes round and
// round, and whose passages each have a mood and a tempo.
import ./bridge { bridge, max_bridge_length }
import ./due { due_at_top, goes_round, heights_of, juggle, juggles_on }
import ./keyboard { can_reach, hand_on }
import ./mood { Mood }
import ./pattern { Highest, Pattern, Throw, max_length, min_length }
import ./piece { Piece, Tempo, pulses_per_second }
import ./routine { Act, Routine, max_loops }
import ./tune { ticks_per_beat }

// One loop of an act, or the bridge after it. It has the slots `start..end` of the show's pattern,
// and `act` is the act's place in the routine.
pub data Passage { act: Int, is_bridge: Bool, start: Int, end: Int, mood: Mood, tempo: Tempo }

// The passages follow one another from the first slot, and cover this many.
spec fn covers(passages: [Passage], slots: Int) -> Bool {
  slots == (passages.last()?.end else 0) and every at, passage in passages {
    0 <= passage.start < passage.end <= slots
      and passage.start == if at == 0 { 0 } else { passages[at - 1].end }
  }
}

pub type Show { pub readonly pattern: Pattern, pub readonly passages: List<Passage> }
  // No throw is left out of what's written, and none is written twice.
  claim covers(@passages, @pattern.throws.size)

pub fn Show.of_piece(piece: Piece) -> Show {
  claim result.pattern == piece.pattern
  claim every it in result.passages { it.mood == piece.mood and it.tempo == piece.tempo }

  Piece { pattern, mood, tempo } = piece
  whole = Passage { act: 0, is_bridge: false, start: 0, end: pattern.length(), mood, tempo }
  Show { pattern, passages: [whole] }
}

// The passage has its act's mood and tempo, and is one whole loop of it or its bridge to the next.
spec fn is_as_written(passage: Passage, throws: [Throw], acts: [Act]) -> Bool {
  if not (0 <= passage.act < acts.size and 0 <= passage.start <= passage.end <= throws.size) {
    return false
  }

  (piece, next) = (acts[passage.act].piece, acts[(passage.act + 1) % acts.size].piece)
  passage.mood == piece.mood
    and passage.tempo == piece.tempo
    and throws[passage.start..passage.end]
      == if passage.is_bridge { bridge(piece.pattern, next.pattern) } else { piece.pattern.throws }
}

// The acts come in order, and nothing of an act comes after its bridge.
spec fn is_in_order(passages: [Passage]) -> Bool {
  every at in 1..passages.size {
    passages[at - 1].act + Int(passages[at - 1].is_bridge) <= passages[at].act
  }
}

spec fn loops_of(passages: [Passage], place: Int) -> Int {
  passages.count(it => it.act == place and not it.is_bridge)
}

// The most beats that an act can take, with its bridge.
const max_act_length = max_loops * max_length + max_bridge_length

// Gives none if the routine has no acts.
pub fn Show.of_routine(routine: Routine) -> Show? {
  claim (result is none) == routine.acts.is_empty()
  claim if result is some(show) {
    is_in_order(show.passages)
      and (every it in show.passages { is_as_written(it, show.pattern.throws, routine.acts) })
      and every place, act in routine.acts {
        loops_of(show.passages, place) == act.loops and show.pattern.balls == act.balls()
      }
  }

  acts = routine.acts
  first = try acts.first()
  spec top = due_at_top(first.piece.pattern)
  var script = Script {}
  for place, act in acts {
    invariant juggle(top, heights_of(script.throws))
      == some(due_at_top(acts[if place == acts.size { 0 } else { place }].piece.pattern))
    invariant min_length * place <= script.throws.size <= max_act_length * place
    invariant is_in_order(script.passages)
      and every it in script.passages { it.act < place and is_as_written(it, script.throws, acts) }
    invariant every earlier in 0..place {
      loops_of(script.passages, earlier) == acts[earlier].loops
    }

    (pattern, next) = (act.piece.pattern, acts[(place + 1) % acts.size].piece.pattern)
    spec size_before = script.throws.size
    for done in 0..act.loops {
      invariant juggle(top, heights_of(script.throws)) == some(due_at_top(pattern))
      invariant min_length * done <= script.throws.size - size_before <= max_length * done
      invariant is_in_order(script.passages) and every it in script.passages {
        it.act + Int(it.is_bridge) <= place and is_as_written(it, script.throws, acts)
      }

      invariant every earlier in 0..place {
        loops_of(script.passages, earlier) == acts[earlier].loops
      }

      invariant loops_of(script.passages, place) == done

      proof juggles_on(top, heights_of(script.throws), heights_of(pattern.throws))
      script.add(pattern.throws, act, place, false)
    }

    joining = bridge(pattern, next)
    proof juggles_on(top, heights_of(script.throws), heights_of(joining))
    if not joining.is_empty() { script.add(joining, act, place, true) }
  }

  proof goes_round(top, script.throws)
  checked = Pattern.of(first.balls(), highest_in(acts, script.throws), script.throws)

  // The bridges make it one valid pattern, so the check never refuses it.
  prove checked is not none
  Show { pattern: checked else never, passages: script.passages }
}

// A show, as far as it has been written.
type Script { throws: List<Throw> = [], passages: List<Passage> = [] }
  claim covers(@passages, @throws.size) and @throws.size % 2 == 0
  claim every slot, throw in @throws { can_reach(hand_on(slot), throw.beats, throw.key) }

fn Script.add(edit self, throws: [Throw], act: Act, place: Int, is_bridge: Bool) {
  proved require throws.size > 0 and throws.size % 2 == 0
  proved require every slot, throw in throws { can_reach(hand_on(slot), throw.beats, throw.key) }
  claim @throws == old @throws + throws
    and heights_of(@throws) == heights_of(old @throws) + heights_of(throws)

  Piece { mood, tempo, .. } = act.piece
  start = @throws.size
  @throws.extend(throws)
  @passages.push(Passage { act: place, is_bridge, start, end: @throws.size, mood, tempo })
}

// A bridge may go higher than either of its acts.
fn highest_in(acts: [Act], throws: [Throw]) -> Highest {
  claim every throw in throws { throw.beats <= result }

  var highest = acts[0].piece.pattern.highest
  for act in acts { highest = max(highest, act.piece.pattern.highest) }
  for throw in throws { highest = max(highest, throw.beats) }
  highest
}

pub fn Show.throws_in(self, passage: Passage) -> [Throw] {
  @pattern.throws[passage.start..passage.end]
}

// Every loop and bridge in order, such as "3333 34 5151 23".
pub fn Show.numbers(self) -> Text {
  digits = @pattern.numbers()
  @passages.map(passage => digits[passage.start..passage.end]).join(" ")
}

// The slot of the last throw that has been made by a tick of any round.
pub fn Show.slot_on(self, tick: Int) -> Int {
  tick.floor_div(ticks_per_beat).floor_mod(@pattern.length())
}

// The passage whose mood and tempo are in force on a tick of any round.
pub fn Show.passage_on(self, tick: Int) -> Passage {
  claim @passages.has(result) and result.start <= @slot_on(tick) < result.end

  slot = @slot_on(tick)
  @passages.first_where(passage => slot < passage.end) else panic("every slot is in a passage")
}

// How long after the top a tick of the first round falls.
pub fn Show.pulses_to(self, tick: Int) -> Int {
  @passages.sum(passage => {
    (first, last) = (passage.start * ticks_per_beat, passage.end * ticks_per_beat)
    (tick.clamp(first, last) - first) * passage.tempo.tick_pulses()
  })
}

pub fn Show.pulses_in_round(self) -> Int { @pulses_to(@pattern.length() * ticks_per_beat) }

pub fn Show.seconds(self) -> F64 { F64(@pulses_in_round()) / F64(pulses_per_second) }

// A recording has whole rounds, and enough of them to last this long.
const shortest_recording_seconds = 8

pub fn Show.rounds_in_recording(self) -> Int {
  (shortest_recording_seconds * pulses_per_second).ceil_div(@pulses_in_round())
}
