// Kept pieces, chained one after another, and the code in which they're shared.
import codec
import ./pattern { Balls }
import ./piece { Piece }

pub const max_acts = 6
pub const max_loops = 4
pub type Loops = Int where 1 <= it <= max_loops

// A copy of a piece and its name. A piece may recur, so it's the id that tells two acts apart.
pub data Act { key id: Text, name: Text, piece: Piece, loops: Loops = 2 }

pub fn Act.balls(self) -> Balls { @piece.pattern.balls }

// A piece on the shelf may have had its name rubbed out.
pub fn Act.title(self) -> Text {
  if @name.is_blank() { "Untitled" } else { @name }
}

pub type Refusal = already_in | full | wrong_balls(found: Balls, wanted: Balls)

pub fn Refusal.explain(self) -> Text {
  match self {
    :already_in => "It’s in the routine already."
    :full => "A routine has at most {max_acts} acts."
    :wrong_balls(found, wanted) =>
      "It has {found.with_noun("ball", "balls")}, and the routine has {wanted}."
  }
}

pub type Routine { pub readonly acts: List<Act> }
  claim @acts.size <= max_acts
  claim every a, one in @acts {
    every b, other in @acts {
      one.balls() == other.balls() and (a == b or one.id != other.id)
    }
  }

pub fn Routine.new() -> Routine { Routine { acts: [] } }

pub fn Routine.place_of(self, id: Str) -> Int? { @acts.find_where(act => act.id == id) }

// The act goes last, if there aren't enough others to come before `place`.
pub fn Routine.insert(edit self, take act: Act, place: Size = max_acts) {
  spec before = old @acts
  spec at = min(place, before.size)
  claim succeeds
    == (before.size < max_acts
      and every other in before { other.balls() == act.balls() and other.id != act.id })

  claim @acts == if succeeds { before[..at] + [act] + before[at..] } else { before }

  if @place_of(act.id) is not none { fail Refusal.already_in }
  if @acts.size == max_acts { fail Refusal.full }
  if @acts.first() is some(first) and first.balls() != act.balls() {
    fail Refusal.wrong_balls(act.balls(), first.balls())
  }

  @acts.insert(min(place, @acts.size), act)
}

// Gives the act and the place that it had. Like the others below, it does nothing if the act has
// gone, which another tab may have seen to.
pub fn Routine.remove(edit self, id: Str) -> (Act, Size)? {
  spec before = old @acts
  claim match result {
    some((act, at)) => act.id == id and before == @acts[..at] + [act] + @acts[at..]
    none => @acts == before and every act in before { act.id != id }
  }

  place = try @place_of(id)
  (@acts.remove(place), place)
}

pub fn Routine.move(edit self, id: Str, place: Size) {
  claim is_permutation(@acts, old @acts)

  (act, _) = @remove(id) else return
  @insert(act, place: place) catch _ { panic("an act fits the routine that it came from") }
}

pub fn Routine.set_loops(edit self, id: Str, loops: Loops) {
  claim @acts.size == old @acts.size
  claim every place, act in old @acts {
    @acts[place] == if act.id == id { Act { ..act, loops } } else { act }
  }

  if @place_of(id) is some(place) { @acts[place].loops = loops }
}

// Such as "2.RmluYWxl.sunny.lively.5.5313.hEgi", with a "~" between acts. Each has its loops, its
// name in base64 and its piece's code, so nothing in it has to be escaped in a link.
pub fn Routine.code(self) -> Text {
  @acts.map(act => "{act.loops}.{codec.base64_url(act.name)}.{act.piece.code()}").join("~")
}

// A code may come from anywhere, so this gives none for one that has no act or breaks any rule.
pub fn Routine.from_code(code: Str) -> Routine? {
  var routine = Routine()
  for part in code.split('~') {
    routine.insert(try read_act(part, "{routine.acts.size}")) catch _ { return none }
  }

  routine
}

fn read_act(code: Str, id: Str) -> Act? {
  (loops, some(rest)) = code.cut('.') else return none
  (name, some(piece)) = rest.cut('.') else return none
  name_bytes = try codec.from_base64_exact(name, codec.base64_url_safe)
  Act {
    id,
    name: try name_bytes.utf8(),
    piece: try Piece.from_code(piece),
    loops: try Loops.of(try loops.to_int()),
  }
}
