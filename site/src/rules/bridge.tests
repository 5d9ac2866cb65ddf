import ./samples { pattern_of }

fn numbers_between(from: Str, next: Str) -> Text {
  bridge(pattern_of(from), pattern_of(next)).map(throw => "{throw.beats}").join("")
}

test numbers_between {
  "3333", "5151"         => "34"
  "5151", "3333"         => "23"
  "3333", "5313"         => ""
  "5151", "5151"         => ""
  "009009", "3333"       => "001122"
  "3333", "009009"       => "3579"
  "753163353453", "7171" => "56"
  "7171", "753163353453" => "23"
  "7777", "9595"         => "78"
  "9595", "7777"         => "67"
}

fn keys_between(from: Str, next: Str, keys: [Key]) -> List<Key> {
  bridge(pattern_of(from), pattern_of(next, keys: keys)).map(throw => throw.key)
}

test "a bounce borrows the key of the one that would have landed with it, or the nearest in reach" {
  // The 3 lands with the 5 from beat 1, and the 4 with the 5 from beat 3.
  expect keys_between("3333", "5151", [4, 8, 9, 8]) == [4, 9]
  expect keys_between("3333", "5151", [1, 8, 1, 8]) == [3, 4]
}

test "a bounce borrows a key even if it lands before the bridge is over" {
  expect keys_between("3333", "009009", [7, 7, 5, 7, 7, 9]) == [5, 9, 5, 9]
}

test "a bounce that lands where a held ball would have strikes C5" {
  expect keys_between("3333", "2352", [6, 10, 5, 8]) == [7, 5]
}

// The model knows nothing of bits, or of what makes a bridge possible. It tries every throw.
type Landings = List<Int>

fn landings_of(due: Due) -> Landings { List.filled_by(9, n => n).filter(n => (due >> n) % 2 == 1) }

fn tossed(landings: [Int], height: Int) -> Landings? {
  if landings.has(0) == (height == 0) or landings.has(height) { return none }
  (landings + [height]).filter(beat => beat > 0).map(beat => beat - 1).sorted()
}

// For each number of throws up to ten, the landings from which that many can lead to `wanted`.
fn ways_to(wanted: Landings, all: [Landings]) -> List<Set<Landings>> {
  var ways = [Set.of([wanted])].list()
  for done in 0..10 {
    ways.push(Set.of(all.filter(from => first_step(from, ways[done]) is not none)))
  }

  ways
}

fn first_step(from: [Int], goals: Set<Landings>) -> (Int, Landings)? {
  for height in 0..=9 {
    if tossed(from, height) is some(next) and goals.has(next) { return (height, next) }
  }

  none
}

fn model_bridge(from: Landings, ways: [Set<Landings>]) -> List<Int> {
  length = [0, 2, 4, 6, 8, 10].first_where(it => ways[it].has(from)) else panic("there's no way")
  var heights = List<Int>(), landings = from
  for left in reverse 0..length {
    (height, next) = first_step(landings, ways[left]) else panic("there was a way")
    heights.push(height)
    landings = next
  }

  heights
}

test "between any two ways for the balls to be due, the bridge is the one that a search finds" {
  set_time_limit(120s)
  balls = each(1..=7)
  dues = List.filled_by(512, n => Due(n)).filter(due => due.count_ones() == balls)
  for wanted in dues {
    ways = ways_to(landings_of(wanted), dues.map(landings_of))
    for from in dues {
      expect heights_between(from, wanted).map(it => Int(it))
        == model_bridge(landings_of(from), ways)
    }
  }
}
