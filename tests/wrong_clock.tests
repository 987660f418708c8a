// A clock is ahead for one advance, and is then right again.
import saga { Policy, choice, sequence }
import ./driver { Driver, at, step, usual }

const year: u32 = 365 * 24 * 3600

// The flight's outcome is unknown, the run is aborted, and the first compensation has failed.
fn failing_to_cancel(policy: Policy, undo_policy: Policy) -> Driver {
  var driver =
    Driver(saga.step("flight", Text("do flight"), Text("undo flight"), policy, undo_policy))
  expect driver.advance(0) == "do flight" and driver.after("do flight", :unknown) == ""
  expect driver.run.abort() == :accepted and driver.advance(0) == "undo flight"
  driver.answer("undo flight", :failed)
  driver
}

test "a clock that was a year ahead doesn't put off a compensation" {
  var driver = failing_to_cancel(usual, usual)
  expect driver.advance(year) == "" and driver.run.wake_at(at(5)) == at(5)
  expect driver.advance(5) == "undo flight"
  expect driver.sent.last()?.ticket.attempt == 2 and driver.sent.last()?.deadline == at(35)
}

test "a pause is only over if it would end more than the longest pause from now" {
  var driver = Driver(step("flight", usual))
  expect driver.advance(0) == "do flight"
  driver.answer("do flight", :failed)
  expect driver.advance(3604) == ""
  expect driver.advance(5) == "" and driver.run.wake_at(at(5)) == at(3605)
  expect driver.advance(4) == "do flight" and driver.sent.last()?.ticket.attempt == 2
}

test "a compensation goes by the longest pause of its own policy" {
  brief = Policy { max_delay: 10s }
  (policy, undo_policy, sent) = each((usual, brief, "undo flight"), (brief, usual, ""))
  var driver = failing_to_cancel(policy, undo_policy)
  expect driver.advance(100) == "" and driver.advance(5) == sent
}

test "a pause that's over doesn't give an action its turn" {
  var driver = Driver(sequence([step("flight"), step("hotel", usual)]))
  driver.complete(["flight"])
  driver.answer("do hotel", :failed)
  expect driver.advance(year) == "" and driver.run.abort() == :accepted
  expect driver.advance(5) == "undo flight" and driver.run.wake_at(at(5)) == at(15)
}

test "a deadline that the clock set stands, until a reissue ends the wait" {
  var driver = Driver(step("flight", usual))
  expect driver.advance(year) == "do flight"
  expect driver.advance(5) == "" and driver.run.wake_at(at(5)) == at(year + 30)

  driver.run.reissue()
  expect driver.advance(5) == "do flight" and driver.run.wake_at(at(5)) == at(35)
}

test "a pause that was over while it wasn't its action's turn is judged afresh once it is" {
  hotels = choice([step("ritz", usual), step("inn", usual)])
  var driver = Driver(sequence([hotels, step("car", usual)]))
  expect driver.advance(0) == "do ritz" and driver.after("do ritz", :refused) == "do inn"
  expect driver.after("do inn", :succeeded(0)) == "do car"
  driver.answer("do car", :failed)
  expect driver.advance(3604) == ""

  driver.succeed("do ritz")
  expect driver.advance(4) == "undo ritz"
  driver.succeed("undo ritz")
  expect driver.advance(5) == "" and driver.run.wake_at(at(5)) == at(3605)
  expect driver.advance(3605) == "do car" and driver.sent.last()?.ticket.attempt == 2
}
