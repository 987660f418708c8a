// A clock is ahead for one advance, and is then right again.
import saga { Policy }
import ./driver { Driver, at, step }

const usual = Policy {}
const year: u32 = 365 * 24 * 3600

// The flight's outcome is unknown, the run is aborted, and the first compensation has failed.
fn failing_to_cancel(policy: Policy, undo_policy: Policy) -> Driver {
  var driver =
    Driver(saga.step("flight", Text("do flight"), Text("undo flight"), policy, undo_policy))
  expect driver.advance(0) == "do flight" and driver.after("do flight", :unknown) == ""
  expect driver.run.abort() == :accepted and driver.advance(0) == "undo flight"
  driver.answer("undo flight", :failed)
  driver
}

test "a clock that was a year ahead doesn't put off a compensation" {
  var driver = failing_to_cancel(usual, usual)
  expect driver.advance(year) == "" and driver.run.wake_at(at(5)) == at(5)
  expect driver.advance(5) == "undo flight"
  expect driver.sent.last()?.ticket.attempt == 2 and driver.sent.last()?.deadline == at(35)
}

test "a pause is only over if it would end more than the longest pause from now" {
  var driver = Driver(step("flight", usual))
  expect driver.advance(0) == "do flight"
  driver.answer("do flight", :failed)
  expect driver.advance(3604) == ""
  expect driver.advance(5) == "" and driver.run.wake_at(at(5)) == at(3605)
  expect driver.advance(4) == "do flight" and driver.sent.last()?.ticket.attempt == 2
}
