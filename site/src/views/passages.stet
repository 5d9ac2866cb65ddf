// The parts that a routine is written out with.
import ../rules/show { Passage, Show }

// Such as "12 beats · 4.2 seconds".
pub fn length_of(show: Show) -> Text {
  seconds = show.seconds().to_fixed(1)
  "{show.pattern.length()} beats · {seconds.strip_suffix(".0") else seconds} seconds"
}

// The loops of the act at `place`, and then its bridge. `marked` is a slot of the whole show.
pub view Passages(show: Show, place: Int, marked: Int? = none) {
  <p class="passages">
    for passage in show.passages key passage.start {
      if passage.act == place {
        <Throws show={show} passage={passage} marked={marked}/>" "
      }
    }
  </p>
}

view Throws(show: Show, passage: Passage, marked: Int?) {
  <span class="passage" class.bridge={passage.is_bridge}>
    if passage.is_bridge { <small>"Bridge "</small> }
    <span class="digits">
      for at, throw in show.throws_in(passage) key at {
        <span aria-current={marked == passage.start + at}>"{throw.beats}"</span>
      }
    </span>
  </span>
}
