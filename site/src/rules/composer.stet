// Aims a pattern's bounces so that they make music: broken chords, joined by steps, in one wave.
import math { tau }
import random { Rng }
import ./keyboard { Key, last_key }
import ./mood { steps_per_octave }
import ./pattern { Pattern, same_locks }
import ./tune { notes, ticks_in_loop }

// Each chord is given by its root's step in the scale, and lasts a bar.
const progressions = [[0, 5, 3, 4], [0, 4, 5, 3], [0, 3, 0, 4], [0, 3, 5, 4], [0, 5, 1, 4]]
const ticks_per_bar = 8

// What the music asks of one note.
data Setting { root: Int, is_downbeat: Bool, is_strong: Bool, previous: Key, wave: F64 }

pub fn compose(take pattern: Pattern, edit rng: Rng) -> Pattern {
  claim result.balls == pattern.balls and result.highest == pattern.highest
  claim result.throws.size == pattern.throws.size
  claim every slot, throw in pattern.throws { result.throws[slot].beats == throw.beats }
  claim same_locks(pattern.throws, result.throws)

  roots = progressions[rng.below(progressions.size)]
  phase = rng.float()
  var aimed = pattern
  var previous: Key = steps_per_octave
  for note in notes(pattern) {
    progress = F64(note.tick) / F64(ticks_in_loop(pattern))
    setting = Setting {
      root: roots[note.tick / ticks_per_bar],
      is_downbeat: note.tick % ticks_per_bar == 0,
      is_strong: note.tick % (ticks_per_bar / 2) == 0,
      previous,
      wave: 7.0 + 4.5 * (tau * (progress + phase)).sin(),
    }

    weights = List.filled_by(last_key + 1, key => {
      if aimed.can_aim(note.slot, key) { appeal(key, setting) } else { 0.0 }
    })

    // A locked throw can't be aimed anywhere, so all its weights are zero.
    if rng.weighted(weights) is some(key) { aimed.aim(note.slot, key) }
    previous = aimed.throws[note.slot].key
  }

  aimed
}

fn appeal(key: Key, setting: Setting) -> F64 {
  leap = (key - setting.previous).abs()
  stray = (F64(key) - setting.wave) / 2.0
  harmony(key, leap, setting) * smoothness(leap) / (1.0 + stray * stray)
}

fn harmony(key: Key, leap: Int, setting: Setting) -> F64 {
  match (key - setting.root).floor_mod(steps_per_octave) {
    0 if setting.is_downbeat => 4.0
    0 | 2 | 4 => 1.0
    _ if leap == 1 and not setting.is_strong => 0.6
    else => 0.002
  }
}

table smoothness(leap: Int) -> F64 {
  0     => 0.05
  1..=2 => 1.0
  3..=4 => 0.6
  else  => 0.2
}
