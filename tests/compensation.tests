import saga { Blocker, Outcome, Policy, Stuck, parallel, sequence }
import ./driver { Driver, at, once, step, twice, usual }

test "a refusal undoes the steps before it, latest first" {
  var driver = Driver(sequence([step("a"), step("b"), step("c"), step("d")]))
  driver.complete(["a", "b"])
  driver.answer("do c", :refused)
  expect driver.advance(1) == "undo b" and driver.run.status() == :compensating
  expect driver.run.cause == :gave_up("c", :refused) and driver.sent.last()?.step_result == 0

  driver.succeed("undo b")
  expect driver.advance(2) == "undo a"
  driver.succeed("undo a")
  expect driver.run.status() == :aborted and driver.advance(99) == ""
}

test "a step that timed out is compensated, even if its retry was refused" {
  var driver = Driver(step("a", twice))
  expect driver.advance(0) == "do a" and driver.advance(10) == "" and driver.advance(11) == "do a"
  driver.answer("do a", :refused)
  expect driver.advance(12) == "undo a" and driver.sent[2].step_result is none
}

test "an abort waits for a step in flight, and doesn't retry it" {
  var driver = Driver(sequence([step("a"), step("b", twice), step("c")]))
  driver.complete(["a"])
  expect driver.run.abort() == :accepted and driver.advance(1) == ""

  outcome = each(Outcome<Int>.succeeded(1), :unknown, :failed)
  driver.answer("do b", outcome)
  expect driver.advance(5) == if outcome is :failed { "undo a" } else { "undo b" }
  expect driver.run.cause == :requested
}

test "a step with nothing to undo is waited for, and then passed over" {
  var driver = Driver(sequence([step("a"), saga.step_without_undo("b", Text("do b"), once)]))
  driver.complete(["a"])
  expect driver.run.abort() == :accepted
  expect driver.advance(9) == "" and driver.advance(10) == "undo a"
}

test "a stuck branch doesn't hold up the one beside it, and what remains is named" {
  branches = parallel([sequence([step("b"), step("c")]), sequence([step("d"), step("e")])])
  var driver = Driver(sequence([step("a"), branches, step("f")]))
  driver.complete(["a", "b", "c", "d", "e"])
  driver.answer("do f", :refused)
  expect driver.advance(1) == "undo e, undo c"

  driver.answer("undo c", :failed)
  driver.succeed("undo e")
  expect driver.advance(2) == "undo d" and driver.run.status() == :compensating

  driver.succeed("undo d")
  expect driver.advance(3) == "" and driver.run.wake_at(at(3)) is none
  expect driver.stuck() is some(Stuck { blockers: [blocker], to_undo, .. })
    and to_undo == ["a", "b", "c"]
    and blocker is Blocker { name: "c", setback: :failed, .. }
    and blocker.ticket.direction == :backward
}

test "a compensation is retried by its own policy, with a result that arrived late" {
  var driver = Driver(saga.step("a", Text("do a"), Text("undo a"), once, undo_policy: twice))
  expect driver.advance(0) == "do a" and driver.advance(10) == "undo a"
  driver.answer("do a", :succeeded(7))
  expect driver.advance(20) == "" and driver.advance(21) == "undo a"
  expect driver.sent[2].step_result == 7
}

test "a compensation has its own policy's timeout, which is its step's unless it's given one" {
  (undo_policy, timeout) = each<(Policy?, Duration)>((Policy { timeout: 60s }, 60s), (none, 10s))
  var driver = Driver(saga.step("a", Text("do a"), Text("undo a"), once, undo_policy))
  expect driver.advance(0) == "do a" and driver.sent[0].deadline == at(10)
  expect driver.advance(10) == "undo a" and driver.sent[1].deadline == at(10) + timeout
  expect driver.run.wake_at(at(10)) == at(10) + timeout
}

test "a success that arrives after its compensation doesn't reopen the run" {
  var driver = Driver(step("a"))
  expect driver.advance(0) == "do a" and driver.advance(10) == "undo a"
  driver.succeed("undo a")
  driver.succeed("do a")
  expect driver.advance(11) == "" and driver.run.status() == :aborted
}

test "a late success ends the wait for its retry, so the compensation can overtake that" {
  var driver = Driver(step("a", twice))
  expect driver.advance(0) == "do a" and driver.advance(10) == "" and driver.advance(11) == "do a"
  expect driver.run.abort() == :accepted
  driver.run.report(driver.tickets("do a")[0], :succeeded(7))
  expect driver.advance(12) == "undo a" and driver.sent[2].step_result == 7

  driver.succeed("undo a")
  driver.succeed("do a")
  expect driver.advance(13) == "" and driver.run.status() == :aborted
}

test "a compensation in flight is waited for, even if its step turns out never to have run" {
  var driver = Driver(sequence([step("a"), step("b")]))
  driver.complete(["a"])
  expect driver.advance(10) == "undo b"
  driver.answer("do b", :failed)
  expect driver.advance(11) == "" and driver.advance(20) == "undo a"
}

test "a step that was said to have failed is compensated if it succeeded after all" {
  var driver = Driver(step("a"))
  _ = driver.advance(0)
  driver.answer("do a", :failed)
  expect driver.advance(1) == "" and driver.run.status() == :aborted

  driver.succeed("do a")
  expect driver.advance(2) == "undo a"
}

test "an abort before the start sends nothing, and one after the end is too late" {
  var early = Driver(step("a")), late = Driver(step("a"))
  expect early.run.abort() == :accepted and early.advance(0) == ""
  expect early.run.status() == :aborted

  late.complete(["a"])
  expect late.run.abort() == :too_late and late.advance(1) == ""
  expect late.run.status() == :completed
}

test "the cause of an abort is whatever came first" {
  var driver = Driver(parallel([step("a"), step("b")]))
  _ = driver.advance(0)
  driver.answer("do b", :refused)
  expect driver.advance(1) == "" and driver.run.abort() == :accepted
  expect driver.advance(10) == "undo a" and driver.run.cause == :gave_up("b", :refused)
}

test "an abort isn't forgotten by a retry, a reissue or a second abort" {
  var driver = Driver(sequence([step("a"), step("b")]))
  _ = driver.advance(0)
  driver.succeed("do a")
  expect driver.run.abort() == :accepted

  match each(0..3) {
    0 => driver.run.retry()
    1 => driver.run.reissue()
    else => expect driver.run.abort() == :accepted
  }

  expect driver.run.cause == :requested and driver.advance(1) == "undo a"
}

test "every stuck branch is reported, in the plan's order" {
  var driver = Driver(parallel([step("a"), step("b")]))
  _ = driver.advance(0)
  expect driver.advance(10) == "undo b, undo a" and driver.advance(20) == ""
  expect driver.stuck() is some(stuck) and stuck.blockers.map(blocker => blocker.name) == ["a", "b"]
}

test "an aborted run keeps a compensated result, and a late success reopens it for just that step" {
  var driver = Driver(sequence([step("flight", usual), step("hotel", usual)]))
  expect driver.advance(0) == "do flight" and driver.after("do flight", :succeeded(1)) == "do hotel"
  expect driver.after("do hotel", :refused) == "undo flight"
  expect driver.after("undo flight", :succeeded(0)) == "" and driver.run.status() == :aborted
  expect driver.run.result_of("flight") == 1

  expect driver.after("do hotel", :succeeded(2)) == "undo hotel"
  expect driver.run.status() == :compensating and driver.sent.last()?.step_result == 2
  expect driver.after("undo hotel", :succeeded(0)) == "" and driver.run.status() == :aborted
}
