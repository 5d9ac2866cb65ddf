// The tune that a pattern's bounces play. Its time is counted in ticks, which are half beats.
import ./keyboard { Beats, Key, lowest_bounce }
import ./pattern { Pattern }

pub const ticks_per_beat = 2

// A throw this high rebounds for longer, so it strikes off the beat and gives the tune its lilt.
pub const lowest_offbeat = 7

// How many ticks after a throw its ball strikes. That's counted back from the landing, so throws
// that trade landing times trade places in the tune.
pub fn strike_delay(beats: Beats) -> Int {
  require beats >= lowest_bounce
  claim 0 < result < beats * ticks_per_beat - 1

  rebound = if beats >= lowest_offbeat { 5 } else { 4 }
  beats * ticks_per_beat - rebound
}

pub fn ticks_in_loop(pattern: Pattern) -> Int { pattern.length() * ticks_per_beat }

// The tick is counted from the start of the loop, and the slot is that of the throw which plays it.
pub data Note { tick: Int, key: Key, slot: Int, beats: Beats }

pub spec fn is_note_of(pattern: Pattern, note: Note) -> Bool {
  if not (0 <= note.slot < pattern.throws.size) { return false }
  throw = pattern.throws[note.slot]
  throw.bounces()
    and note.key == throw.key
    and note.beats == throw.beats
    and note.tick
      == (note.slot * ticks_per_beat + strike_delay(throw.beats)) % ticks_in_loop(pattern)
}

// One loop's notes, in the order that they're heard.
pub fn notes(pattern: Pattern) -> List<Note> {
  claim result.size == pattern.throws.count(throw => throw.bounces())
  claim every note in result { is_note_of(pattern, note) }
  claim every slot, throw in pattern.throws {
    if throw.bounces() {
      any note in result { note.slot == slot }
    }
  }

  claim every later in 1..result.size { result[later - 1].tick <= result[later].tick }

  var found = List<Note>()
  for slot, throw in pattern.throws {
    if not throw.bounces() { continue }
    tick = (slot * ticks_per_beat + strike_delay(throw.beats)) % ticks_in_loop(pattern)
    found.push(Note { tick, key: throw.key, slot, beats: throw.beats })
  }

  found.sorted_by(note => note.tick)
}

// Starting a loop elsewhere keeps its rhythm: the same throws have notes, and counted from the old
// start, each strikes when it did.
pub proof fn start_keeps_rhythm(pattern: Pattern, start: Int, slot: Int) {
  require 0 <= start < pattern.throws.size and 0 <= slot < pattern.throws.size

  spec before = notes(pattern)
  spec after = notes(pattern.started_on(start))
  spec old_slot = (start + slot) % pattern.throws.size
  claim before.any(note => note.slot == old_slot) == after.any(note => note.slot == slot)
  claim every was in before {
    every now in after {
      if was.slot == old_slot and now.slot == slot {
        was.tick == (start * ticks_per_beat + now.tick) % ticks_in_loop(pattern)
      }
    }
  }

  prove pattern.started_on(start).throws[slot].beats == pattern.throws[old_slot].beats
}

// What's heard, and when, whichever throws play it.
pub fn melody(pattern: Pattern) -> List<(Int, Key)> {
  claim every note in result { 0 <= note.0 < ticks_in_loop(pattern) }

  notes(pattern).map(note => (note.tick, note.key))
}

// Whether `other` has just the notes of `tune`, each `shift` ticks later round a loop of `ticks`.
spec fn is_shifted(tune: [(Int, Key)], other: [(Int, Key)], shift: Int, ticks: Int) -> Bool {
  every tick in 0..ticks {
    every key: Key {
      tune.has((tick, key)) == other.has(((tick + shift) % ticks, key))
    }
  }
}

// Two loops of one length sound alike if they differ only in where they begin.
pub spec fn sound_alike(one: Pattern, other: Pattern) -> Bool {
  ticks = ticks_in_loop(one)
  any shift in 0..ticks { is_shifted(melody(one), melody(other), shift, ticks) }
}

pub fn is_same_loop(one: Pattern, other: Pattern) -> Bool {
  require one.length() == other.length()
  claim result == sound_alike(one, other)

  (tune, other_tune, ticks) = (melody(one), melody(other), ticks_in_loop(one))
  for shift in 0..ticks {
    if lines_up(tune, other_tune, shift, ticks) { return true }
  }

  false
}

fn lines_up(tune: [(Int, Key)], other: [(Int, Key)], shift: Int, ticks: Size) -> Bool {
  proved require 0 <= shift < ticks
  proved require every note in tune { 0 <= note.0 < ticks }
  proved require every note in other { 0 <= note.0 < ticks }
  claim result == is_shifted(tune, other, shift, ticks)

  for (tick, key) in tune {
    if not other.has(((tick + shift) % ticks, key)) {
      prove tune.has((tick, key))
      return false
    }
  }

  for (tick, key) in other {
    earlier = (tick + ticks - shift) % ticks
    if not tune.has((earlier, key)) {
      prove other.has(((earlier + shift) % ticks, key))
      return false
    }
  }

  true
}
