// Alternatives that hold a point of no return, or lie beside one.
import saga { Blocker, Outcome, Stuck, choice, optional, parallel, sequence }
import ./driver { Driver, at, no_return, step, twice, usual }

// Visa's first attempt has timed out, and its second has been refused.
fn unsure_of_visa() -> Driver {
  cards = choice([no_return("visa", usual), no_return("amex", usual)])
  var driver = Driver(sequence([step("flight", usual), cards]))
  driver.complete(["flight"])
  expect driver.advance(30) == "" and driver.advance(31) == "do visa"
  expect driver.after("do visa", :refused) == ""
  driver
}

test "a second card waits until the first is ruled out, and the run halts if that was wrong" {
  var driver = unsure_of_visa()
  [first, second] = driver.tickets("do visa") else panic("there should be two attempts")
  blocker = Blocker { name: "visa", ticket: second, setback: :refused, in_doubt: [first] }
  expect driver.run.cause is none and driver.drops() == ""
  expect driver.stuck()
    == Stuck { course: :forward, blockers: [blocker], to_do: ["visa"], to_undo: [] }

  driver.run.report(blocker.ticket, :none_worked)
  expect driver.run.status() == :running and driver.run.wake_at(at(31)) == at(31)
  expect driver.advance(31) == "do amex"
  expect driver.after("do amex", :succeeded(0)) == "" and driver.run.status() == :completed

  driver.run.report(first, :succeeded(0))
  expect driver.advance(31) == ""
  expect driver.stuck()
    == Stuck { course: :halted, blockers: [], to_do: [], to_undo: ["flight", "visa", "amex"] }
}

test "a card whose success is heard before the drop keeps its alternative" {
  var driver = unsure_of_visa()
  if each(false, true) { driver.answer("do visa", :none_worked) }
  driver.run.report(driver.tickets("do visa")[0], :succeeded(0))
  expect driver.advance(31) == "" and driver.run.status() == :completed
}

test "a retry doesn't call off a drop that's waiting" {
  var driver = unsure_of_visa()
  driver.run.retry()
  expect driver.advance(31) == "do visa"
  driver.run.report(driver.tickets("do visa")[0], :failed)
  expect driver.after("do visa", :failed) == "do amex" and driver.drops() == "visa (refused)"
}

test "an abort that's waiting on a card tries no other" {
  var driver = unsure_of_visa()
  expect driver.run.abort() == :undecided and driver.stuck()?.course == :undecided
  expect driver.after("do visa", :none_worked) == "undo flight"
}

test "while a drop waits, only its point of no return is retried, and other branches carry on" {
  first = parallel([step("a"), step("b", twice), no_return("pay", twice)])
  var driver = Driver(parallel([choice([first, step("other")]), step("beside", twice)]))
  expect driver.advance(0) == "do a, do b, do pay, do beside"
  expect driver.advance(10) == "" and driver.advance(11) == "do pay, do beside"

  (outcome, next) = each((Outcome<Int>.succeeded(0), "do b"), (:none_worked, "undo b, undo a"))
  expect driver.after("do pay", outcome) == next and driver.run.cause is none
}

test "an alternative that has passed a point of no return can only go forward" {
  first = sequence([step("a"), no_return("pay"), optional(step("b")), step("c")])
  var driver = Driver(choice([first, step("other")]))
  driver.complete(["a", "pay"])
  expect driver.after("do b", :unknown) == "undo b"
    and driver.after("undo b", :succeeded(0)) == "do c"
  expect driver.after("do c", :refused) == "" and driver.run.cause is none
  expect "{driver.run.status()}" == "stuck on c (refused); to do: c"

  driver.run.retry()
  expect driver.advance(0) == "do c" and driver.after("do c", :succeeded(0)) == ""
  expect driver.run.status() == :completed
}

test "unwinding goes on while an abort waits for a point of no return outside it" {
  var driver = Driver(parallel([choice([step("a"), step("b")]), no_return("pay")]))
  expect driver.advance(0) == "do a, do pay" and driver.run.abort() == :undecided
  expect driver.after("do a", :unknown) == "undo a" and driver.after("undo a", :succeeded(0)) == ""
  expect driver.after("do pay", :succeeded(0)) == "do b"
}

test "a drop doesn't hide that the run had begun to turn back" {
  first = parallel([step("a"), step("b")])
  var driver = Driver(parallel([choice([first, step("other")]), no_return("pay")]))
  driver.complete(["a"])
  expect driver.after("do pay", :refused) == "undo a" and driver.after("do b", :refused) == ""
  driver.succeed("undo a")
  expect driver.after("do pay", :succeeded(0)) == "" and driver.stuck()?.course == :halted
  expect driver.drops() == "b (refused)"
}
