import ./samples { act_of, routine_of }

fn words(routine: Routine) -> Text { routine.acts.map(act => "{act.name}{act.loops}").join(" ") }

test "an act goes at the end, or at the place that's asked for, and a piece may recur" {
  var routine = routine_of("A2 B1")
  routine.insert(act_of("A3", "last"))
  routine.insert(act_of("C4", "second"), place: 1)
  routine.insert(act_of("D1", "far"), place: 5)
  expect words(routine) == "A2 C4 B1 A3 D1"
}

test "a seventh act is refused, as is one with other balls, or one that's there already" {
  var routine = routine_of("A1 B1 C1 D1 E1")
  expect routine.insert(act_of("G2", "new")) fails Refusal.wrong_balls(4, 3)
  expect routine.insert(act_of("A1", "0")) fails Refusal.already_in
  routine.insert(act_of("F1", "sixth"))
  expect routine.insert(act_of("A1", "seventh")) fails Refusal.full
  expect words(routine) == "A1 B1 C1 D1 E1 F1"
}

test "a change is to just one act, though its piece recurs" {
  var routine = routine_of("A1 B1 A1 C1")
  routine.set_loops("2", 4)
  expect words(routine) == "A1 B1 A4 C1"
  routine.move("2", 0)
  routine.move("1", 3)
  expect words(routine) == "A4 A1 C1 B1"
  expect routine.remove("0") == some((act_of("A1", "0"), 1))
  expect words(routine) == "A4 C1 B1"
}

test "a change to an act that has gone does nothing" {
  var routine = routine_of("A1 B2")
  routine.set_loops("gone", 4)
  routine.move("gone", 0)
  expect routine.remove("gone") is none and words(routine) == "A1 B2"
}

test "an act with a blank name is untitled" {
  expect ["", " ", "Finale"].map(name => Act { ..act_of("A1", "0"), name }.title())
    == ["Untitled", "Untitled", "Finale"]
}
