import ./samples { act_of, routine_of }

fn words(routine: Routine) -> Text { routine.acts.map(act => "{act.name}{act.loops}").join(" ") }

test "an act goes at the end, or at the place that's asked for, and a piece may recur" {
  var routine = routine_of("A2 B1")
  routine.insert(act_of("A3", "last"))
  routine.insert(act_of("C4", "second"), place: 1)
  routine.insert(act_of("D1", "far"), place: 5)
  expect words(routine) == "A2 C4 B1 A3 D1"
}

test "a seventh act is refused, as is one with other balls, or one that's there already" {
  var routine = routine_of("A1 B1 C1 D1 E1")
  expect routine.insert(act_of("G2", "new")) fails Refusal.wrong_balls(4, 3)
  expect routine.insert(act_of("A1", "0")) fails Refusal.already_in
  routine.insert(act_of("F1", "sixth"))
  expect routine.insert(act_of("A1", "seventh")) fails Refusal.full
  expect words(routine) == "A1 B1 C1 D1 E1 F1"
}

test "a change is to just one act, though its piece recurs" {
  var routine = routine_of("A1 B1 A1 C1")
  routine.set_loops("2", 4)
  expect words(routine) == "A1 B1 A4 C1"
  routine.move("2", 0)
  routine.move("1", 3)
  expect words(routine) == "A4 A1 C1 B1"
  expect routine.remove("0") == some((act_of("A1", "0"), 1))
  expect words(routine) == "A4 C1 B1"
}

test "a change to an act that has gone does nothing" {
  var routine = routine_of("A1 B2")
  routine.set_loops("gone", 4)
  routine.move("gone", 0)
  expect routine.remove("gone") is none and words(routine) == "A1 B2"
}

test "an act with a blank name is untitled" {
  expect ["", " ", "Finale"].map(name => Act { ..act_of("A1", "0"), name }.title())
    == ["Untitled", "Untitled", "Finale"]
}

test "a code gives each act's loops, name and piece" {
  code = "1.QQ.sunny.lively.5.3333.hjhl~4.RA.wistful.easy.5.5151.CIJI"
  expect routine_of("A1 D4").code() == code and Routine.from_code(code) == routine_of("A1 D4")
}

test "any names are read back from a code, which needs no escaping" (name: Text, loops: Loops) {
  var routine = routine_of("A1 B2 C3 D4")
  for id, it in [name, "“é” & 🤹 ~.#+%?/"] {
    routine.insert(Act { ..act_of("F1", "{4 + id}"), name: it, loops })
  }

  code = routine.code()
  expect Routine.from_code(code) == routine
  expect code.bytes.all(it => it is 'a'..='z' | 'A'..='Z' | '0'..='9' | '.' | '~' | '-' | '_')
}

test "a code that breaks any rule is refused" {
  a = "2.QQ.sunny.lively.5.3333.hjhl"
  expect Routine.from_code(List.filled(6, a).join("~")) is not none
  code = each(
    "",
    "~",
    "{a}~",
    List.filled(7, a).join("~"),
    "5{a[1..]}",
    "0{a[1..]}",
    "{a}~2.Rw.sunny.lively.7.7171.hiji",
    "{a}~2.QQ.sunny.lively.5.5331.hjhl",
    "{a}~2.QQ.sunny.lively.5.3333.ajhl",
    "2.QQ.sunny.lively.5.333333333333333333.hhhhhhhhhhhhhhhhhh",
    "2._w.sunny.lively.5.3333.hjhl",
    "2.Q!.sunny.lively.5.3333.hjhl",
    "2.sunny.lively.5.3333.hjhl",
    a[..a.size - 1],
  )
  expect Routine.from_code(code) is none
}
