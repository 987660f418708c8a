fn undoable(name: Str) -> Plan<Text> { step(name, Text("do {name}"), Text("undo {name}")) }

// Lists each pair of steps of which the second follows the first.
fn orderings(plan: Plan<Text>) -> Text {
  var pairs = List<Text>()
  for i, earlier in plan.steps {
    for later in plan.steps[i + 1..] {
      if earlier.rank < later.rank { pairs.push("{earlier.name}{later.name}") }
    }
  }

  pairs.join(" ")
}

test "a sequence orders its steps, and a parallel group doesn't" {
  expect orderings(sequence([undoable("a"), undoable("b"), undoable("c")])) == "ab ac bc"
  expect orderings(parallel([undoable("a"), undoable("b"), undoable("c")])) == ""
}

test "nested branches follow what's before them, but not each other" {
  left = sequence([undoable("b"), parallel([undoable("c"), undoable("d")])])
  right = sequence([undoable("e"), undoable("f")])
  plan = sequence([undoable("a"), parallel([left, right]), undoable("g")])
  expect orderings(plan) == "ab ac ad ae af ag bc bd bg cg dg ef eg fg"
}

test "an empty group doesn't break a sequence" {
  expect orderings(sequence([undoable("a"), parallel([]), sequence([]), undoable("b")])) == "ab"
}
