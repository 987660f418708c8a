import saga { Blocker, optional, parallel, sequence }
import ./driver { Driver, at, no_return, step, twice, usual }

fn blocker_of(driver: Driver) -> Blocker {
  copy (driver.stuck()?.blockers.first() else panic("the run should be stuck"))
}

// The compensation of "b" was refused.
fn stuck_undoing() -> Driver {
  var driver = Driver(sequence([step("a"), step("b", twice), step("c")]))
  driver.complete(["a", "b"])
  driver.answer("do c", :refused)
  _ = driver.advance(0)
  driver.answer("undo b", :refused)
  _ = driver.advance(0)
  driver
}

test "retry gives a blocker all of its attempts again" {
  var driver = stuck_undoing()
  driver.run.retry()
  expect driver.advance(0) == "undo b" and driver.advance(10) == ""
  expect driver.advance(11) == "undo b" and driver.advance(21) == ""
  expect blocker_of(driver).in_doubt == driver.tickets("undo b")[1..]
}

test "a blocker gives its last attempt, and how that ended" {
  var driver = stuck_undoing()
  driver.run.retry()
  expect driver.advance(0) == "undo b" and driver.advance(10) == ""
  expect driver.advance(11) == "undo b"
  driver.answer("undo b", :failed)
  expect driver.advance(12) == ""

  [_, timed_out, failed] = driver.tickets("undo b") else panic("there should be three attempts")
  expect blocker_of(driver)
    == Blocker { name: "b", ticket: failed, setback: :failed, in_doubt: [timed_out] }
}

test "a blocker's work can be done by hand" {
  var driver = stuck_undoing()
  driver.run.report(blocker_of(driver).ticket, :succeeded(0))
  expect driver.advance(1) == "undo a"
}

test "a point of no return in doubt can be ruled out by hand" {
  var driver = Driver(sequence([step("book"), no_return("pay", twice)]))
  driver.complete(["book"])
  expect driver.advance(10) == "" and driver.advance(11) == "do pay" and driver.advance(21) == ""

  [first, second] = blocker_of(driver).in_doubt else panic("both attempts should be in doubt")
  driver.run.report(first, :failed)
  expect driver.advance(22) == ""
  driver.run.report(second, :failed)
  expect driver.advance(23) == "undo book"
}

test "a lost command is reissued at once, even if it had only one attempt" {
  var driver = Driver(step("a"))
  _ = driver.advance(0)
  driver.run.reissue()
  expect driver.advance(1) == "do a" and driver.sent[1].ticket != driver.sent[0].ticket

  // The original may still have gone through.
  driver.answer("do a", :failed)
  expect driver.advance(2) == "undo a"
  driver.run.reissue()
  expect driver.advance(3) == "undo a"
}

test "reissues use up no attempts, and don't lengthen the pause" {
  var driver = Driver(step("flight", usual))
  expect driver.advance(0) == "do flight"
  for attempt in 2..=5 {
    driver.run.reissue()
    expect driver.advance(0) == "do flight" and driver.sent.last()?.ticket.attempt == attempt
  }

  expect driver.after("do flight", :failed) == ""
  expect driver.run.status() == :running and driver.run.wake_at(at(0)) == at(1)
  expect driver.advance(1) == "do flight"
  expect driver.sent.last()?.ticket.attempt == 6 and driver.sent.last()?.deadline == at(31)
}

test "an aborted run compensates a lost command instead of reissuing it" {
  var driver = Driver(step("a"))
  expect driver.advance(0) == "do a" and driver.run.abort() == :accepted
  driver.run.reissue()
  expect driver.advance(1) == "undo a"
}

test "retrying a step by name gives its compensation all of its attempts again" {
  var driver = stuck_undoing()
  expect driver.run.retry_step("b") and not driver.run.retry_step("b")
  expect driver.advance(0) == "undo b" and driver.advance(10) == ""
  expect driver.advance(11) == "undo b" and driver.advance(21) == ""
  expect blocker_of(driver).name == "b"
}

test "retrying one blocker by name leaves the one beside it" {
  var driver = Driver(sequence([no_return("pay"), parallel([step("a"), step("b")])]))
  driver.complete(["pay"])
  expect driver.advance(10) == "" and driver.run.retry_step("b")
  expect driver.advance(10) == "do b" and driver.after("do b", :succeeded(0)) == ""
  expect "{driver.run.status()}" == "stuck on a (timed_out); to do: a"
}

test "a step can't be retried by name unless it's been given up on and it's its turn" {
  var driver = stuck_undoing()
  before = copy driver.run
  expect not driver.run.retry_step(each("a", "c", "taxi")) and driver.run == before
}

test "retrying a dropped step by name doesn't take it up again" {
  var driver = Driver(optional(step("a")))
  expect driver.advance(0) == "do a" and driver.after("do a", :refused) == ""
  expect not driver.run.retry_step("a") and driver.run.status() == :completed
}
