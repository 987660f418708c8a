import saga { Blocker, Outcome, Stuck, choice, optional, parallel, sequence }
import ./driver { Driver, at, no_return, step, usual }
import ./trips { trip_with_car, trip_with_fallback }

fn expect_no_skip(edit driver: Driver, name: Str) {
  before = copy driver.run
  expect not driver.run.skip(name) and driver.run == before
}

test "skipping a step that's between attempts starts the next alternative at once" {
  var driver = trip_with_fallback()
  expect driver.after("do ritz", :failed) == "" and driver.run.wake_at(at(0)) == at(1)
  expect driver.after_skipping("ritz") == "do inn"
  expect driver.after("do inn", :succeeded(0)) == "do payment"
  expect driver.after("do payment", :succeeded(0)) == "do email"
  expect driver.after("do email", :succeeded(0)) == ""
  expect driver.run.status() == :completed and driver.run.cause is none
  expect driver.drops() == "ritz (skipped)"
}

test "skipping the last alternative aborts the run" {
  var driver = trip_with_fallback()
  expect driver.after("do ritz", :refused) == "do inn" and driver.after("do inn", :failed) == ""
  expect driver.after_skipping("inn") == "undo flight"
  expect driver.after("undo flight", :succeeded(0)) == "" and driver.run.status() == :aborted
  expect driver.run.cause is some(cause) and "{cause}" == "gave up on inn (skipped)"
  expect driver.drops() == "ritz (refused)"
}

test "a run doesn't wait for an optional step that's skipped in flight" {
  var driver = trip_with_fallback()
  expect driver.after("do ritz", :succeeded(0)) == "do payment"
  expect driver.after("do payment", :succeeded(0)) == "do email"
  expect driver.after_skipping("email") == ""
  expect driver.run.status() == :completed and driver.run.wake_at(at(0)) is none
  expect driver.drops() == "email (skipped)"
}

test "a step that has succeeded, hasn't gone out or isn't in the plan can't be skipped" {
  var driver = trip_with_fallback()
  before = copy driver.run
  for name in ["flight", "inn", "taxi"] {
    expect not driver.run.skip(name) and driver.run == before
    expect driver.advance(0) == "" and driver.run == before
  }

  expect driver.run.wake_at(at(0)) == at(30)
}

test "a skip outlasts a restart, and a step that's given up on can't be skipped" {
  var driver = trip_with_fallback()
  expect driver.after("do ritz", :failed) == "" and driver.run.skip("ritz")
  driver.save_and_load()
  driver.run.reissue()
  expect driver.advance(0) == "do inn" and not driver.run.skip("ritz")
}

test "a compensation can't be skipped" {
  var driver = trip_with_fallback()
  expect driver.after("do ritz", :refused) == "do inn"
  expect driver.after("do inn", :refused) == "undo flight"
  expect driver.after("undo flight", :failed) == ""
  expect not driver.run.skip("flight") and driver.advance(0) == ""
  expect driver.run.wake_at(at(0)) == at(1) and driver.advance(1) == "undo flight"
  expect driver.sent.last()?.ticket.attempt == 2
}

test "past a point of no return, a skipped step is a blocker that can be retried by name" {
  var driver = Driver(sequence([no_return("dns", usual), step("cache", usual)]))
  driver.complete(["dns"])
  expect driver.after("do cache", :failed) == "" and driver.after_skipping("cache") == ""

  ticket = driver.tickets("do cache")[0]
  blocker = Blocker { name: "cache", ticket, setback: :skipped, in_doubt: [] }
  expect driver.stuck()
    == Stuck { course: :forward, blockers: [blocker], to_do: ["cache"], to_undo: [] }
  expect "{driver.run.status()}" == "stuck on cache (skipped); to do: cache"

  expect driver.run.retry_step("cache")
  expect driver.advance(0) == "do cache" and driver.sent.last()?.ticket.attempt == 2
  expect driver.after("do cache", :succeeded(0)) == "" and driver.run.status() == :completed
}

test "a step that's skipped in flight is compensated before the next alternative starts" {
  var driver = trip_with_fallback()
  expect driver.after_skipping("ritz") == "undo ritz"
  expect driver.after("do ritz", :succeeded(0)) == ""
  expect driver.after("undo ritz", :succeeded(0)) == "do inn"
}

test "a step can be skipped while it's waiting to be reissued or retried" {
  var driver = Driver(sequence([no_return("dns"), step("cache", usual)]))
  driver.complete(["dns"])
  driver.run.reissue()
  expect driver.after_skipping("cache") == ""

  expect driver.run.retry_step("cache") and driver.after_skipping("cache") == ""
  expect "{driver.run.status()}" == "stuck on cache (skipped); to do: cache"
}

test "nothing but a success calls off a skip before the next advance" {
  var driver = trip_with_fallback()
  outcome = each(Outcome<Int>.failed, :refused, :none_worked)
  if each(false, true) { driver.answer("do ritz", outcome) }
  expect driver.run.skip("ritz")
  driver.answer("do ritz", outcome)

  skipped = copy driver.run
  driver.run.retry()
  driver.run.reissue()
  expect driver.run.skip("ritz") and driver.run == skipped
  expect driver.advance(30) == "do inn" and driver.drops() == "ritz (skipped)"
}

test "a success that's heard before the next advance keeps the skipped step" {
  var driver = trip_with_fallback()
  expect driver.run.skip("ritz") and driver.after("do ritz", :succeeded(2)) == "do payment"
  expect driver.drops() == "" and driver.run.result_of("ritz") == 2
}

test "a skipped point of no return holds up its fallback while it's in doubt" {
  var driver = Driver(choice([no_return("visa", usual), no_return("amex", usual)]))
  expect driver.advance(0) == "do visa" and driver.after_skipping("visa") == ""

  ticket = driver.tickets("do visa")[0]
  blocker = Blocker { name: "visa", ticket, setback: :skipped, in_doubt: [ticket] }
  expect driver.stuck()?.blockers == [blocker] and driver.advance(999) == ""

  (outcome, sent, drops) =
    each((Outcome<Int>.succeeded(0), "", ""), (:failed, "do amex", "visa (skipped)"))
  expect driver.after("do visa", outcome) == sent and driver.drops() == drops
}

test "nothing is undone while a skipped point of no return is in doubt" {
  var driver = trip_with_fallback()
  expect driver.after("do ritz", :succeeded(0)) == "do payment"
  expect driver.after_skipping("payment") == "" and driver.stuck()?.course == :undecided
  expect driver.after("do payment", :none_worked) == "undo ritz"
}

test "a skip ends an aborted run's wait for a step in flight" {
  var driver = trip_with_fallback()
  expect driver.run.abort() == :accepted and driver.advance(0) == ""
  expect driver.after_skipping("ritz") == "undo ritz" and driver.run.cause == :requested
}

test "a step that's being compensated can't be skipped, and its compensation goes on" {
  var driver = Driver(step("a", usual))
  expect driver.advance(0) == "do a" and driver.run.abort() == :accepted
  expect driver.after("do a", :unknown) == "undo a"
  expect_no_skip(edit driver, "a")
  expect driver.advance(0) == "" and driver.run.wake_at(at(0)) == at(30)
  expect driver.after("undo a", :failed) == "" and driver.advance(1) == "undo a"
}

test "a step that a drop left between attempts can't be skipped, and so drops nothing more" {
  inner = choice([step("b", usual), step("c")])
  var driver = Driver(sequence([optional(parallel([step("a"), inner])), step("d")]))
  expect driver.advance(0) == "do a, do b" and driver.after("do b", :failed) == ""
  expect driver.after("do a", :refused) == "do d" and driver.after("do d", :succeeded(0)) == ""
  expect driver.run.status() == :completed

  expect_no_skip(edit driver, "b")
  expect driver.advance(0) == "" and driver.run.status() == :completed
  expect driver.run.cause is none and driver.drops() == "a (refused)"
}

test "a skip doesn't let a completed run be aborted" {
  var driver = trip_with_car()
  expect driver.after("do car", :failed) == "" and driver.after("do ritz", :refused) == "do inn"
  expect driver.after("do inn", :succeeded(0)) == "" and driver.run.status() == :completed

  expect_no_skip(edit driver, "car")
  expect driver.run.abort() == :too_late and driver.advance(0) == ""
  expect driver.drops() == "ritz (refused)"
}

test "a skip doesn't reopen an aborted run" {
  var driver = Driver(step("flight", usual))
  expect driver.advance(0) == "do flight" and driver.after("do flight", :unknown) == ""
  expect driver.run.abort() == :accepted and driver.advance(0) == "undo flight"
  expect_no_skip(edit driver, "flight")
  expect driver.advance(0) == ""

  expect driver.after("undo flight", :succeeded(0)) == "" and driver.run.status() == :aborted
  expect_no_skip(edit driver, "flight")
  expect driver.run.status() == :aborted and driver.run.wake_at(at(0)) is none
}

test "a dropped step that's in flight can be skipped, and again until the next advance" {
  var driver = trip_with_car()
  expect driver.after("do ritz", :refused) == ""
  expect driver.run.skip("car") and driver.after_skipping("car") == "undo car"
  expect_no_skip(edit driver, "car")
  expect driver.after("undo car", :succeeded(0)) == "do inn"
}

test "a dropped step can't be skipped once an outcome or a reissue has ended its flight" {
  var driver = trip_with_car()
  expect driver.after("do ritz", :refused) == ""
  if each(false, true) { driver.answer("do car", :unknown) } else { driver.run.reissue() }
  expect_no_skip(edit driver, "car")
  expect driver.advance(0) == "undo car"
}

test "a halted run only takes a skip for a step that's in flight" {
  var driver = Driver(parallel([optional(no_return("visa")), step("a", usual), step("b", usual)]))
  expect driver.advance(0) == "do visa, do a, do b" and driver.after("do a", :failed) == ""
  expect driver.after("do visa", :refused) == "" and driver.after("do visa", :succeeded(0)) == ""
  expect_no_skip(edit driver, "a")
  expect driver.after_skipping("b") == "" and driver.stuck()?.course == :halted
}

test "a step that's only held up by a point of no return in doubt can be skipped" {
  steps = parallel([no_return("pay", usual), step("a", usual), step("b", usual)])
  var driver = Driver(if each(false, true) { optional(steps) } else { steps })
  expect driver.advance(0) == "do pay, do a, do b" and driver.after("do a", :failed) == ""
  expect driver.after("do b", :refused) == "" and driver.advance(1) == ""
  expect driver.after_skipping("a") == "" and driver.after("do pay", :succeeded(0)) == ""
  expect "{driver.run.status()}" == "stuck on a (skipped), b (refused); to do: a, b"
}

test "a restart that reissues and retries doesn't charge a skipped card" {
  var driver = Driver(choice([no_return("visa", usual), no_return("amex", usual)]))
  expect driver.advance(0) == "do visa" and driver.after_skipping("visa") == ""

  driver.save_and_load()
  driver.run.reissue()
  driver.run.retry()
  expect driver.advance(0) == ""
  expect "{driver.run.status()}" == "stuck on visa (skipped); to do: visa"
  expect driver.after("do visa", :none_worked) == "do amex"
}

test "a plain retry passes over a skipped blocker, which has to be retried by name" {
  after_dns = parallel([step("cache", usual), step("mail", usual)])
  var driver = Driver(sequence([no_return("dns", usual), after_dns]))
  driver.complete(["dns"])
  expect driver.after_skipping("cache") == "" and driver.after("do mail", :refused) == ""

  driver.run.retry()
  expect driver.advance(0) == "do mail" and driver.sent.last()?.ticket.attempt == 2
  expect driver.after("do mail", :succeeded(0)) == ""
  expect "{driver.run.status()}" == "stuck on cache (skipped); to do: cache"

  stuck = copy driver.run
  for name in ["mail", "dns", "taxi"] {
    expect not driver.run.retry_step(name) and driver.run == stuck and driver.advance(0) == ""
  }

  expect driver.run.retry_step("cache") and driver.advance(0) == "do cache"
  expect driver.sent.last()?.ticket.attempt == 2
  expect driver.after("do cache", :succeeded(0)) == "" and driver.run.status() == :completed
}

test "a skipped step's compensation is retried like any other" {
  var driver = trip_with_fallback()
  expect driver.after_skipping("ritz") == "undo ritz" and driver.after("undo ritz", :refused) == ""
  if each(false, true) { driver.run.retry() } else { expect driver.run.retry_step("ritz") }
  expect driver.advance(0) == "undo ritz" and driver.after("undo ritz", :succeeded(0)) == "do inn"
}

test "once a skipped step is retried by name, a plain retry sends it too, and the cause stays" {
  var driver = Driver(sequence([no_return("dns", usual), step("cache", usual)]))
  driver.complete(["dns"])
  expect driver.after_skipping("cache") == "" and driver.run.retry_step("cache")
  expect driver.advance(0) == "do cache" and driver.after("do cache", :refused) == ""

  [first, second] = driver.tickets("do cache") else panic("there should be two attempts")
  blocker = Blocker { name: "cache", ticket: second, setback: :refused, in_doubt: [first] }
  expect driver.stuck()?.blockers == [blocker]

  driver.run.retry()
  expect driver.advance(0) == "do cache" and driver.sent.last()?.ticket.attempt == 3
  expect driver.after("do cache", :succeeded(0)) == "" and driver.run.status() == :completed
  expect driver.run.cause is some(cause) and "{cause}" == "gave up on cache (skipped)"
}
