// Users keep runs and tickets in their databases, so later versions have to go on reading them.
//
// The files in saved_runs/, apart from undecided.json, were written from the runs below: those with
// choices or skips by the version that added them, and the rest by the first. Between them they
// have every phase, setback, cause, kind of step and fate of an alternative that can be saved.
// Never rewrite one: if there's something new to save, add another.
import bytes
import codec
import json
import saga {
  Direction, Outcome, Policy, Run, Setback, Ticket, choice, optional, parallel, sequence,
}
import ./driver { Driver, at, no_return, step, twice }

const saved_runs = embed "saved_runs/"

// Each of these names a step, and says where `reach_every_phase` leaves it.
const step_names: List<Text> = [
  "failed",
  "refused",
  "unknown",
  "timed out",
  "resting",
  "awaiting",
  "succeeded",
  "just failed",
  "just refused",
  "just unknown",
]

const patient = Policy { timeout: 90s, attempts: 4, first_delay: 1.5s, max_delay: 5s }

fn policy_for(name: Str) -> Policy {
  match name {
    "failed" | "unknown" | "timed out" => driver.once
    "resting" => twice
    else => patient
  }
}

// `verb` is "do" or "undo", and that action has just been sent for each of those steps.
fn reach_every_phase(edit driver: Driver, verb: Str) {
  outcomes = [Outcome<Int>.failed, :refused, :unknown]
  for outcome in outcomes { driver.answer("{verb} {outcome}", outcome) }
  driver.answer("{verb} succeeded", :succeeded(7))
  _ = driver.advance(10)
  for outcome in outcomes { driver.answer("{verb} just {outcome}", outcome) }
}

fn unstarted() -> Run<Text, Int> {
  quote = saga.step_without_undo("quote", Text("do quote"))
  book = saga.step("book", Text("do book"), Text("undo book"), twice, undo_policy: patient)
  Run.new(parallel([sequence([quote, book]), no_return("pay")]))
}

fn going_forward() -> Run<Text, Int> {
  steps = parallel(step_names.map(name => step(name, policy_for(name))))
  var driver = Driver(sequence([no_return("pay"), steps, step("ready")]))
  driver.complete(["pay"])
  reach_every_phase(edit driver, "do")
  driver.run
}

fn going_backward() -> Run<Text, Int> {
  steps = parallel(step_names.map(name => step(name, policy_for(name))))
  var driver = Driver(sequence([step("ready"), steps]))
  driver.complete(["ready"])
  for name in step_names { driver.answer("do {name}", :unknown) }
  _ = driver.run.abort()
  _ = driver.advance(0)
  reach_every_phase(edit driver, "undo")
  driver.run
}

// One alternative is dropped, one is waiting to be, and one is kept.
fn choosing() -> Run<Text, Int> {
  cards = choice([no_return("visa"), step("cash"), step("loan")])
  var driver = Driver(parallel([optional(step("a")), cards]))
  _ = driver.advance(0)
  driver.answer("do visa", :unknown)
  _ = driver.after("do a", :unknown)
  driver.run
}

fn dropping_late() -> Run<Text, Int> {
  var driver = Driver(optional(parallel([step("a"), step("b")])))
  driver.complete(["a"])
  _ = driver.run.abort()
  _ = driver.advance(0)
  _ = driver.after("do b", :refused)
  driver.run
}

// Skips have dropped an alternative and given the run its cause, and another has just been taken.
fn skipping() -> Run<Text, Int> {
  var driver = Driver(parallel([optional(step("a")), step("b"), step("c")]))
  _ = driver.advance(0)
  _ = driver.after_skipping("a")
  _ = driver.after_skipping("b")
  expect driver.run.skip("c")
  driver.run
}

fn saved(file: Str) -> List<u8> {
  (_, contents) = saved_runs.first_where(((name, _)) => name == file) else panic("no such sample")
  copy contents
}

test "a run that the first version saved reads as the same run" {
  (name, run) =
    each(("unstarted", unstarted()), ("forward", going_forward()), ("backward", going_backward()))

  expect json.decode<Run<Text, Int>>(saved("{name}.json")) == run
  expect bytes.try_decode<Run<Text, Int>>(saved("{name}.bin")) == run
}

test "so does one that was saved with choices or skips" {
  (name, run) =
    each(("choosing", choosing()), ("dropping_late", dropping_late()), ("skipping", skipping()))
  expect json.decode<Run<Text, Int>>(saved("{name}.json")) == run
  expect bytes.try_decode<Run<Text, Int>>(saved("{name}.bin")) == run
}

test "a run without choices is still written as the first version wrote it" {
  expect json.encode(going_backward()).bytes == saved("backward.json").replace("\n", "")
}

test "a saved run carries on from where it was" {
  var driver = Driver { run: json.decode<Run<Text, Int>>(saved("undecided.json")) }
  expect driver.run.cause == :requested and driver.run.wake_at(at(0)) == at(10)

  driver.run.report(Ticket { step: 2, direction: :forward, attempt: 1 }, :refused)
  expect driver.advance(9) == "" and driver.advance(10) == "undo b"
  driver.succeed("undo b")
  expect driver.advance(11) == "undo a" and driver.sent[1].step_result == 7
}

test "a saved run that has lost track of an attempt is rejected" {
  damage = each("", `"in_doubt": [], `, `"in_doubt": [1, 2], `)
  damaged = saved("undecided.json").replace(`"in_doubt": [1], `, damage)
  expect json.decode<Run<Text, Int>>(damaged) fails json.Error { .. }
}

test "a ticket that the first version saved reads as the same ticket" {
  (direction, as_json, as_hex) = each(
    (Direction.forward, `{"step":3,"direction":"forward","attempt":2}`, "8307188d644bddc0451c0203"),
    (:backward, `{"step":3,"direction":"backward","attempt":2}`, "8307188d644bddc0994c0203"),
  )

  ticket = Ticket { step: 3, direction, attempt: 2 }
  expect json.decode<Ticket>(as_json) == ticket
  expect codec.from_hex(as_hex) is some(encoded) and bytes.try_decode<Ticket>(encoded) == ticket
}

// JSON and bytes both go by name, but a user's own column or idempotency key may hold either.
test "directions and setbacks keep their names and positions" {
  expect Direction.all.map(case => case.name).join(" ") == "forward backward"
  expect Setback.all.map(case => case.name).join(" ") == "failed refused unknown timed_out skipped"
}
