import saga { Outcome, Stuck, parallel, sequence }
import ./driver { Driver, no_return, step, twice, usual }

// "book" has succeeded, and the first of two attempts at "pay" is in flight.
fn at_the_point_of_no_return() -> Driver {
  var driver = Driver(sequence([step("book"), no_return("pay", twice), step("mail")]))
  driver.complete(["book"])
  driver
}

test "a point of no return that's refused hasn't been passed" {
  var driver = at_the_point_of_no_return()
  driver.answer("do pay", :refused)
  expect driver.advance(1) == "undo book"
}

test "after a point of no return, a failure leaves the run stuck and undoes nothing" {
  var driver = at_the_point_of_no_return()
  driver.succeed("do pay")
  expect driver.run.abort() == :too_late and driver.advance(1) == "do mail"

  driver.answer("do mail", :refused)
  expect driver.advance(2) == ""
  expect driver.stuck() is some(Stuck { course: :forward, blockers: [blocker], to_do, to_undo: [] })
    and blocker.name == "mail"
    and to_do == ["mail"]
}

test "an abort during a point of no return depends on its outcome" {
  var driver = at_the_point_of_no_return()
  expect driver.run.abort() == :undecided and driver.advance(1) == ""

  (outcome, next) =
    each((Outcome<Int>.succeeded(1), "do mail"), (:failed, "undo book"), (:unknown, "do pay"))

  driver.answer("do pay", outcome)
  expect driver.advance(2) + driver.advance(3) == next
}

test "a point of no return that timed out stays in doubt until that attempt is heard from" {
  var driver = at_the_point_of_no_return()
  expect driver.advance(10) == "" and driver.advance(11) == "do pay"
  driver.answer("do pay", :refused)
  expect driver.advance(12) == ""
  expect driver.stuck() is some(Stuck { course: :undecided, to_do, to_undo, .. })
    and to_do == ["pay", "mail"]
    and to_undo == ["book", "pay"]
  expect "{driver.run.status()}" == "stuck on pay (refused); to do: pay, mail; to undo: book, pay"
  expect driver.run.cause is some(cause) and "{cause}" == "gave up on pay (refused)"

  (outcome, next) = each((Outcome<Int>.succeeded(1), "do mail"), (:failed, "undo book"))
  driver.run.report(driver.tickets("do pay")[0], outcome)
  expect driver.advance(13) == next
}

test "a failure beside a point of no return waits for its outcome" {
  var driver = Driver(parallel([no_return("pay"), sequence([step("a"), step("b")])]))
  driver.complete(["a"])
  driver.answer("do b", :refused)
  expect driver.advance(1) == "" and driver.run.status() == :running

  if each(true, false) {
    driver.succeed("do pay")
    expect driver.advance(2) == "" and driver.stuck()?.to_do == ["b"]
  } else {
    driver.answer("do pay", :refused)
    expect driver.advance(2) == "undo a"
  }
}

test "while an abort is undecided, no second point of no return is started" {
  var driver = Driver(parallel([no_return("pay"), sequence([step("a"), no_return("ship")])]))
  _ = driver.advance(0)
  expect driver.run.abort() == :undecided

  driver.succeed("do a")
  expect driver.advance(1) == ""
  driver.succeed("do pay")
  expect driver.advance(2) == "do ship"
}

test "while an abort is undecided, only the point of no return is retried" {
  var driver = Driver(parallel([step("a", twice), no_return("pay", twice)]))
  expect driver.advance(0) == "do a, do pay" and driver.run.abort() == :undecided
  expect driver.advance(10) == "" and driver.advance(11) == "do pay"

  driver.succeed("do pay")
  expect driver.advance(12) == "do a"
}

test "an undecided abort outlasts a restart" {
  var driver = Driver(parallel([step("a"), no_return("pay")]))
  expect driver.advance(0) == "do a, do pay" and driver.run.abort() == :undecided

  driver.run.reissue()
  driver.run.retry()
  expect driver.advance(1) == "do pay" and driver.run.cause == :requested

  for ticket in driver.tickets("do pay") { driver.run.report(ticket, :failed) }
  expect driver.advance(2) == "undo a"
}

test "past a point of no return, an abort is too late even if the run already had a cause" {
  var driver = at_the_point_of_no_return()
  expect driver.run.abort() == :undecided and driver.run.abort() == :undecided
  driver.succeed("do pay")
  expect driver.run.abort() == :too_late and driver.advance(1) == "do mail"
}

test "a run halts if a point of no return succeeds after compensation has begun" {
  var driver = Driver(sequence([step("a"), step("b"), no_return("pay"), step("mail")]))
  driver.complete(["a", "b"])
  driver.answer("do pay", :refused)
  expect driver.advance(1) == "undo b"

  driver.succeed("do pay")
  driver.succeed("undo b")
  expect driver.advance(2) == ""
  expect "{driver.run.status()}".starts_with("stuck on contradictory outcomes; ")
  expect driver.stuck()
    == Stuck { course: :halted, blockers: [], to_do: ["b", "mail"], to_undo: ["a", "pay"] }
}

test "a halted run can't be retried or aborted, even if its only compensation was refused" {
  var driver = Driver(sequence([step("flight", usual), no_return("payment", usual)]))
  driver.complete(["flight"])
  expect driver.after("do payment", :refused) == "undo flight"
  expect driver.after("undo flight", :refused) == ""
  expect driver.after("do payment", :succeeded(0)) == ""
  halted = Stuck {
    course: :halted,
    blockers: [],
    to_do: ["flight"],
    to_undo: ["flight", "payment"],
  }

  expect driver.stuck() == halted

  driver.run.retry()
  expect driver.advance(0) == ""
  expect not driver.run.retry_step("flight") and driver.advance(0) == ""
  expect driver.run.abort() == :too_late and driver.advance(0) == "" and driver.stuck() == halted
}
