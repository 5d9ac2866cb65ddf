import ./growth { Recipe }
import ./pattern { Balls, Length }
import ./samples { grown, pattern_of }
import ./tune { melody, ticks_in_loop }

// Plays one loop from its start, and gives what was heard, as `melody` does.
fn hear_loop(edit show: Performance) -> List<(Int, Key)> {
  ticks = ticks_in_loop(show.pattern)
  while (show.tick + 1) % ticks != 0 { _ = show.step() }
  var heard = List<(Int, Key)>()
  for tick in 0..ticks {
    if show.step() is some(flight) { heard.push((tick, flight.key)) }
  }

  heard
}

test "the balls in play are those that have been thrown and haven't landed" {
  expect Performance(pattern_of("531531"), 2).flights.map(it => (it.thrown, it.beats))
    == [(-3, 5), (0, 5), (1, 3)]
}

test "a performance has its pattern's balls, and plays its tune" (
  balls: Balls,
  length: Length,
  seed: u8,
  start: u8,
) {
  pattern = grown(Recipe { balls, highest: 9, length }, seed)
  var show = Performance(pattern, start)
  expect show.flights.size == balls
  expect hear_loop(edit show) == melody(pattern)
}

test "after any change of pattern, the juggler is in the new one within eighteen beats" (
  balls: Balls,
  lengths: (Length, Length),
  seeds: (u8, u8),
  start: u8,
) {
  first = grown(Recipe { balls, highest: 9, length: lengths.0 }, seeds.0)
  next = grown(Recipe { balls, highest: 9, length: lengths.1 }, seeds.1)
  var show = Performance(first, start)
  show.work_into(next)
  for _ in 0..18 * ticks_per_beat { _ = show.step() }
  expect show.follows(next)
  expect hear_loop(edit show) == melody(next)
}

test "going from a cascade to a shower takes one throw that is in neither" {
  var show = Performance(pattern_of("3333"), 6)
  show.work_into(pattern_of("5151"))
  var thrown = List<Int>()
  for beat in 4..10 {
    for _ in 0..ticks_per_beat { _ = show.step() }
    thrown.extend(show.flights.filter(it => it.thrown == beat).map(it => Int(it.beats)))
  }

  expect thrown == [5, 2, 5, 1, 5, 1]
}

test "when the highest throw is lowered, she's under it from her very next throw" {
  var show = Performance(pattern_of("9111"), each(0..8))
  changed = show.tick / ticks_per_beat
  show.work_into(pattern_of("4233", highest: 4))
  for _ in 0..18 * ticks_per_beat {
    _ = show.step()
    expect show.flights.all(it => it.thrown <= changed or it.beats <= 4)
  }

  expect show.follows(show.pattern)
}

test "a ball that stands in for one of the pattern's plays that one's note, or the nearest it can" {
  (wanted, played) = each((5, 5), (2, 3))
  var show = Performance(pattern_of("3333"), 2)

  // The balls land on beats 2, 3 and 4. The 1 on beat 2 would land with the second of those, and
  // the pattern's 5 from beat 0 is missing.
  show.work_into(pattern_of("5313", keys: [wanted, 8, 7, 8]))
  for _ in 0..ticks_per_beat { _ = show.step() }
  expect show.flights.has(Flight { thrown: 2, beats: 3, key: played })
}
