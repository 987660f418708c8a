import saga { Blocker, Outcome, Stuck, Ticket, UnknownTicket, parallel, sequence }
import ./driver { Driver, at, no_return, step, usual }
import ./trips { plain_trip }

// Both bookings have succeeded, and the payment's first attempt has gone out.
fn paying() -> Driver {
  var driver = plain_trip()
  driver.complete(["flight", "hotel"])
  driver
}

// That attempt was lost in a restart, and the second has gone out.
fn paying_again() -> Driver {
  var driver = paying()
  driver.save_and_load()
  driver.run.reissue()
  expect driver.advance(0) == "do payment"
  driver
}

expect "{Outcome<Int>.none_worked}" == "none worked"

test "a declined card releases the bookings after a lost attempt" {
  var driver = paying_again()
  driver.answer("do payment", :none_worked)
  expect driver.advance(0) == "undo hotel"
  driver.succeed("undo hotel")
  expect driver.advance(0) == "undo flight"
  driver.succeed("undo flight")
  expect driver.run.status() == :aborted
  expect driver.run.cause is some(cause) and "{cause}" == "gave up on payment (refused)"
}

test "a plain refusal leaves the lost attempt in doubt, until none is said to have worked" {
  var driver = paying_again()
  driver.answer("do payment", :refused)
  expect driver.advance(0) == ""
  some(Stuck { course: :undecided, blockers: [blocker], .. }) =
    driver.stuck() else panic("the run should be stuck and undecided")
  expect blocker.in_doubt == driver.tickets("do payment")[..1]

  driver.run.report(blocker.ticket, :none_worked)
  expect driver.run.status() == :compensating and driver.advance(0) == "undo hotel"
}

test "a step that timed out isn't compensated if none of its attempts worked" {
  var driver = plain_trip()
  driver.complete(["flight"])
  expect driver.advance(30) == "" and driver.advance(31) == "do hotel"
  driver.answer("do hotel", :none_worked)
  expect driver.advance(31) == "undo flight"
  driver.succeed("undo flight")
  expect driver.run.status() == :aborted and driver.advance(99) == ""
  expect driver.tickets("undo hotel").is_empty()
}

test "a later attempt is still waited for, and stays in doubt" {
  var driver = paying()
  expect driver.advance(30) == "" and driver.advance(31) == "do payment"
  expect driver.advance(61) == "" and driver.advance(63) == "do payment"
  [_, second, third] = driver.tickets("do payment") else panic("there should be three attempts")

  driver.run.report(second, :none_worked)
  expect driver.run.status() == :running and driver.run.wake_at(at(63)) == at(93)
  expect driver.advance(93) == ""
  expect driver.stuck() is some(Stuck { course: :undecided, blockers: [blocker], .. })
    and blocker
      == Blocker { name: "payment", ticket: third, setback: :timed_out, in_doubt: [third] }
}

test "it settles a compensation's attempts, and hearing it again after a retry changes nothing" {
  var driver = plain_trip()
  expect driver.advance(0) == "do flight"
  driver.succeed("do flight")
  expect driver.run.abort() == :accepted and driver.advance(0) == "undo flight"
  expect driver.advance(30) == "" and driver.advance(31) == "undo flight"

  second = driver.tickets("undo flight")[1]
  driver.run.report(second, :none_worked)
  expect driver.advance(31) == ""
  blocker = Blocker { name: "flight", ticket: second, setback: :refused, in_doubt: [] }
  expect driver.stuck()
    == Stuck { course: :backward, blockers: [blocker], to_do: [], to_undo: ["flight"] }

  driver.run.retry()
  expect driver.advance(31) == "undo flight" and driver.sent.last()?.ticket.attempt == 3
  before = copy driver.run
  driver.run.report(second, :none_worked)
  expect driver.run == before
  expect driver.run.status() == :compensating and driver.run.wake_at(at(31)) == at(61)
}

test "a success stands, whether it's heard before or after" {
  var driver = paying_again()
  [first, second] = driver.tickets("do payment") else panic("there should be two attempts")
  if each(true, false) {
    driver.run.report(first, :succeeded(7))
    driver.run.report(second, :none_worked)
  } else {
    driver.run.report(second, :none_worked)
    driver.run.report(first, :succeeded(7))
  }

  expect driver.run.status() == :completed and driver.run.result_of("payment") == 7
}

test "a ticket that was never sent settles nothing" {
  var driver = paying()
  before = copy driver.run
  unsent = Ticket { step: 2, direction: :forward, attempt: 2 }
  expect driver.run.report(unsent, :none_worked) fails UnknownTicket { .. }
  expect driver.run == before
}

test "like a refusal, it doesn't end the retries once its attempt has timed out" {
  var driver = paying()
  expect driver.advance(30) == ""
  driver.answer("do payment", :none_worked)
  expect driver.advance(31) == "do payment"
}

test "nothing is compensated while another point of no return may have worked" {
  var driver = Driver(sequence([step("book"), parallel([no_return("pay"), no_return("ship")])]))
  driver.complete(["book"])
  expect driver.advance(10) == ""
  driver.answer("do pay", :none_worked)
  expect driver.advance(10) == "" and driver.stuck()?.course == :undecided

  driver.answer("do ship", :none_worked)
  expect driver.advance(10) == "undo book"
}

test "what's said of a compensation doesn't rule out its step" {
  var driver = Driver(step("a"))
  expect driver.advance(0) == "do a" and driver.advance(10) == "undo a"
  driver.answer("undo a", :none_worked)
  expect driver.advance(10) == "" and driver.stuck()?.to_undo == ["a"]
}
