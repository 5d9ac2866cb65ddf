// A tune in miniature, with a dot for each note.
import ../rules/keyboard { last_key }
import ../rules/pattern { Pattern }
import ../rules/tune { notes, ticks_in_loop }

// The notes of the throws in the `marked` slots are picked out.
pub view Sketch(pattern: Pattern, marked: [Int]) {
  <svg class="sketch" viewBox="-4 -4 128 36" aria-hidden="true">
    for note in notes(pattern) key note.slot {
      <circle
        class.changed={marked.has(note.slot)}
        cx={120 * note.tick / ticks_in_loop(pattern)}
        cy={2 * (last_key - note.key)}
        r={if marked.has(note.slot) { 3.6 } else { 2.2 }}
      />
    }
  </svg>
}
