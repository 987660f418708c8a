import saga { AbortAnswer, Blocker, Status, Stuck, choice, optional, parallel, sequence }
import ./driver { Driver, at, no_return, step, twice, usual }
import ./trips { trip_with_shuttle }

test "a dropped alternative is unwound before the next starts, and an optional step may fail" {
  var driver = trip_with_shuttle()
  expect driver.after("do ritz", :succeeded(2)) == "do shuttle"
  expect driver.after("do shuttle", :refused) == "undo ritz" and driver.run.status() == :running
  expect driver.sent.last()?.step_result == 2

  expect driver.after("undo ritz", :succeeded(0)) == "do inn"
  expect driver.after("do inn", :succeeded(3)) == "do payment"
  expect driver.after("do payment", :succeeded(4)) == "do email"
  expect driver.after("do email", :refused) == ""
  expect driver.run.status() == :completed and driver.run.cause is none
  expect driver.run.result_of("inn") == 3 and driver.run.result_of("ritz") is none
  expect driver.drops() == "shuttle (refused), email (refused)"
}

test "giving up on the last alternative aborts the run" {
  var driver = trip_with_shuttle()
  expect driver.after("do ritz", :refused) == "do inn"
  expect driver.after("do inn", :refused) == "undo flight" and driver.run.status() == :compensating
  expect driver.after("undo flight", :succeeded(0)) == "" and driver.run.status() == :aborted
  expect driver.run.cause is some(cause) and "{cause}" == "gave up on inn (refused)"
  expect driver.drops() == "ritz (refused)"
}

test "a dropped alternative isn't taken up again, and its compensation can be a blocker" {
  var driver = trip_with_shuttle()
  wakes: List<(u16, Str)> = [
    (30, ""),
    (31, "do ritz"),
    (61, ""),
    (63, "do ritz"),
    (93, "undo ritz"),
  ]
  for (seconds, sent) in wakes {
    expect driver.run.wake_at(at(driver.seconds)) == at(seconds) and driver.advance(seconds) == sent
  }

  driver.run.report(driver.tickets("do ritz")[0], :succeeded(2))
  expect driver.advance(93) == "" and driver.after("undo ritz", :refused) == ""

  ticket = driver.tickets("undo ritz")[0]
  expect driver.run.cause is none
    and driver.stuck() == Stuck {
      course: :forward,
      blockers: [Blocker { name: "ritz", ticket, setback: :refused, in_doubt: [] }],
      to_do: ["inn", "payment", "email"],
      to_undo: ["ritz"],
    }

  driver.run.retry()
  expect driver.advance(93) == "undo ritz" and driver.after("undo ritz", :succeeded(0)) == "do inn"
}

test "a late success in a dropped alternative reopens a completed run" {
  var driver = trip_with_shuttle()
  expect driver.after("do ritz", :refused) == "do inn"
  driver.complete(["inn", "payment", "email"])
  expect driver.run.status() == :completed

  expect driver.after("do ritz", :succeeded(2)) == "undo ritz" and driver.run.status() == :running
  expect driver.after("undo ritz", :succeeded(0)) == "" and driver.run.status() == :completed
}

test "a completed run that has been reopened can be aborted like any other that's running" {
  (last, answer, sent, status) = each(
    (step("c"), AbortAnswer.accepted, "undo c", Status.compensating),
    (no_return("c"), AbortAnswer.too_late, "", Status.running),
  )

  var driver = Driver(sequence([optional(step("a")), last]))
  expect driver.advance(0) == "do a" and driver.after("do a", :refused) == "do c"
  expect driver.after("do c", :succeeded(0)) == "" and driver.run.status() == :completed
  expect driver.after("do a", :succeeded(0)) == "undo a" and driver.run.abort() == answer
  expect driver.advance(0) == sent and driver.run.status() == status
}

test "a run that turns back starts no other alternative" {
  var driver = trip_with_shuttle()
  driver.complete(["ritz"])
  expect driver.after("do shuttle", :refused) == "undo ritz"
  expect driver.run.abort() == :accepted and driver.advance(0) == ""
  expect driver.after("undo ritz", :succeeded(0)) == "undo flight"
  expect driver.after("undo flight", :succeeded(0)) == "" and driver.run.status() == :aborted
  expect driver.tickets("do inn").is_empty()
}

test "nested choices unwind past a point of no return, while the branch beside them carries on" {
  east = sequence([step("net", usual), choice([step("big", usual), step("small", usual)])])
  storage = sequence([step("db", usual), step("cache", usual)])
  branches = parallel([choice([east, step("west", usual)]), storage])
  var driver = Driver(sequence([no_return("dns", usual), branches]))
  expect driver.advance(0) == "do dns" and driver.after("do dns", :succeeded(0)) == "do net, do db"
  expect driver.after("do net", :succeeded(0)) == "do big"
  expect driver.after("do big", :refused) == "do small"
  expect driver.after("do small", :refused) == "undo net"
  expect driver.after("do db", :succeeded(0)) == "do cache"

  driver.save_and_load()
  expect driver.after("undo net", :succeeded(0)) == "do west"
  driver.complete(["west", "cache"])
  expect driver.run.status() == :completed and driver.drops() == "big (refused), small (refused)"
}

test "an empty choice or alternative is done at once" {
  nothing = each(choice<Text>([]), sequence<Text>([]), optional(parallel<Text>([])))
  expect Driver(nothing).run.status() == :completed
  expect Driver(choice([nothing, step("a")])).run.status() == :completed
}

test "an alternative whose optional step is dropped has still succeeded" {
  var driver = Driver(sequence([choice([optional(step("a")), step("b")]), step("c")]))
  expect driver.advance(0) == "do a" and driver.after("do a", :refused) == "do c"
}

test "the next alternative waits for a step in flight, even one with nothing to undo" {
  quote = saga.step_without_undo("quote", Text("do quote"), twice)
  var driver = Driver(choice([parallel([step("a"), quote]), step("b")]))
  expect driver.advance(0) == "do a, do quote" and driver.after("do a", :refused) == ""
  expect driver.advance(10) == "do b"
}

test "a late success is compensated at once, and holds up retries after its choice" {
  var driver = Driver(sequence([choice([step("a"), step("b")]), step("c", twice)]))
  expect driver.advance(0) == "do a" and driver.after("do a", :refused) == "do b"
  driver.complete(["b"])
  expect driver.after("do c", :failed) == "" and driver.after("do a", :succeeded(0)) == "undo a"
  expect driver.advance(5) == "" and driver.after("undo a", :succeeded(0)) == "do c"
}

test "a run that turns back undoes every alternative before what precedes the choice" {
  var driver = Driver(sequence([step("first"), choice([step("a"), step("b")]), step("c")]))
  driver.complete(["first"])
  expect driver.after("do a", :refused) == "do b" and driver.after("do b", :succeeded(0)) == "do c"
  expect driver.after("do c", :refused) == "undo b"
  expect driver.after("do a", :succeeded(0)) == "undo a"
  expect driver.after("undo b", :succeeded(0)) == ""
  expect driver.after("undo a", :succeeded(0)) == "undo first"
}

test "a step in two dropped alternatives is compensated once, and is one blocker" {
  var driver = Driver(optional(parallel([optional(step("a")), step("b")])))
  expect driver.advance(0) == "do a, do b"
  driver.answer("do b", :refused)
  expect driver.after("do a", :unknown) == "undo a" and driver.after("undo a", :refused) == ""
  expect "{driver.run.status()}" == "stuck on a (refused); to undo: a"
  expect driver.drops() == "a (unknown), b (refused)"
}

test "of several steps that are given up on at once, the first drops their alternative" {
  var driver = Driver(optional(parallel([step("a"), step("b"), optional(step("c"))])))
  expect driver.advance(0) == "do a, do b, do c"
  driver.answer("do b", :refused)
  _ = driver.advance(10)
  expect driver.drops() == "a (timed_out), c (timed_out)"
}

test "an abort is too late just when the run says that it's completed" {
  var driver = Driver(optional(parallel([step("a"), step("b")])))
  expect driver.advance(0) == "do a, do b" and driver.after("do a", :refused) == ""
  driver.answer("do b", :refused)
  var unadvanced = copy driver.run
  expect unadvanced.status() == :running and unadvanced.abort() == :accepted
  expect driver.advance(0) == "" and driver.run.abort() == :too_late

  expect driver.after("do a", :succeeded(0)) == "undo a" and driver.run.abort() == :accepted
}
