import bytes { Bytes }
import json { Json }
import saga { Policy, Run, Ticket, optional, parallel }
import ./driver { Driver, at, step }

// A user's own types need no lines of their own.
type Action = start(size: Int) | stop
data Machine { address: Text }
data Deployment is Json, Bytes { run: Run<Action, Machine?> }

test "a run with the user's own types reads back" (now: Moment, policy: Policy, machine: Machine?) {
  plan =
    parallel([saga.step("a", Action.start(2), :stop, policy), saga.step("b", Action.stop, :stop)])
  var saved = Deployment { run: Run.new(plan) }
  commands = saved.run.advance(now)
  saved.run.report(commands[1].ticket, :succeeded(machine))

  expect json.decode<Deployment>(json.encode(saved)) == saved
  expect bytes.try_decode<Deployment>(bytes.encode(saved)) == saved
  expect json.decode<Ticket>(json.encode(commands[0].ticket)) == commands[0].ticket
}

test "a run reads back with the shortest and longest waits, at either end of time" {
  longest = Duration.from_ms(Int.max_value())
  wait = each(1us, 1001us, longest - 1us, longest)
  now = Moment.epoch() + each(-longest, 1us, longest)
  policy = Policy { timeout: wait, attempts: Int.max_value(), first_delay: wait, max_delay: wait }
  var run =
    Run<Int, Int>.new(parallel([saga.step("a", 1, 2, policy), saga.step("b", 3, 4, policy)]))
  commands = run.advance(now)
  run.report(commands[0].ticket, :failed)
  _ = run.advance(now)

  expect json.decode<Run<Int, Int>>(json.encode(run)) == run
  expect bytes.try_decode<Run<Int, Int>>(bytes.encode(run)) == run
}

// Users keep these in their databases, so later versions have to go on reading this one.
const saved_run: [u8] = embed "saved_run.json"

test "a saved run carries on from where it was" {
  var driver = Driver { run: json.decode<Run<Text, Int>>(saved_run) }
  expect driver.run.cause == :requested and driver.run.wake_at(at(0)) == at(10)

  driver.run.report(Ticket { step: 2, direction: :forward, attempt: 1 }, :refused)
  expect driver.advance(9) == "" and driver.advance(10) == "undo b"
  driver.succeed("undo b")
  expect driver.advance(11) == "undo a" and driver.sent[1].step_result == 7
}

test "a saved run that has given up on a step, but lost its cause, is rejected" {
  var driver = Driver(step("a"))
  _ = driver.advance(0)
  driver.answer("do a", :refused)
  _ = driver.advance(1)

  damaged = json.encode(driver.run).replace(`,"cause":{"gave_up":["a","refused"]}`, "")
  expect json.decode<Run<Text, Int>>(damaged) fails json.Error { .. }
}

test "a saved run that has lost track of an attempt is rejected" {
  damage = each("", `"in_doubt": [], `, `"in_doubt": [1, 2], `)
  damaged = saved_run.replace(`"in_doubt": [1], `, damage)
  expect json.decode<Run<Text, Int>>(damaged) fails json.Error { .. }
}

test "a saved run whose drop is damaged is rejected" {
  var driver = Driver(optional(step("a")))
  expect driver.advance(0) == "do a" and driver.after("do a", :unknown) == "undo a"

  (whole, damage) = each(
    (`"choice_end":1`, `"choice_end":2`),
    (`"step":0`, `"step":1`),
    (`false]`, `true]`),
    (`{"dropped":[{"step":0,"setback":"unknown"},false]}`, `"kept"`),
    (`"alternatives"`, `"lost"`),
  )

  damaged = json.encode(driver.run).replace(whole, damage)
  expect json.decode<Run<Text, Int>>(damaged) fails json.Error { .. }
}
