// Runs that this version saves and loads. Those that earlier ones saved are in old_runs.tests.
import bytes { Bytes }
import json { Json }
import saga { Policy, Run, Ticket, optional, parallel }
import ./driver { Driver, step }

// A user's own types need no lines of their own.
type Action = start(size: Int) | stop
data Machine { address: Text }
data Deployment is Json, Bytes { run: Run<Action, Machine?> }

test "a run with the user's own types reads back" (now: Moment, policy: Policy, machine: Machine?) {
  plan =
    parallel([saga.step("a", Action.start(2), :stop, policy), saga.step("b", Action.stop, :stop)])
  var saved = Deployment { run: Run.new(plan) }
  commands = saved.run.advance(now)
  saved.run.report(commands[1].ticket, :succeeded(machine))

  expect json.decode<Deployment>(json.encode(saved)) == saved
  expect bytes.try_decode<Deployment>(bytes.encode(saved)) == saved
  expect json.decode<Ticket>(json.encode(commands[0].ticket)) == commands[0].ticket
}

test "a run reads back with the shortest and longest waits, at either end of time" {
  longest = Duration.from_ms(Int.max_value())
  wait = each(1us, 1001us, longest - 1us, longest)
  now = Moment.epoch() + each(-longest, 1us, longest)
  policy = Policy { timeout: wait, attempts: Int.max_value(), first_delay: wait, max_delay: wait }
  var run =
    Run<Int, Int>.new(parallel([saga.step("a", 1, 2, policy), saga.step("b", 3, 4, policy)]))
  commands = run.advance(now)
  run.report(commands[0].ticket, :failed)
  _ = run.advance(now)

  expect json.decode<Run<Int, Int>>(json.encode(run)) == run
  expect bytes.try_decode<Run<Int, Int>>(bytes.encode(run)) == run
}

test "a saved run that has given up on a step, but lost its cause, is rejected" {
  var driver = Driver(step("a"))
  _ = driver.advance(0)
  driver.answer("do a", :refused)
  _ = driver.advance(1)

  damaged = json.encode(driver.run).replace(`,"cause":{"gave_up":["a","refused"]}`, "")
  expect json.decode<Run<Text, Int>>(damaged) fails json.Error { .. }
}

test "a saved run whose drop is damaged is rejected" {
  var driver = Driver(optional(step("a")))
  expect driver.advance(0) == "do a" and driver.after("do a", :unknown) == "undo a"

  (whole, damage) = each(
    (`"choice_end":1`, `"choice_end":2`),
    (`"step":0`, `"step":1`),
    (`false]`, `true]`),
    (`{"dropped":[{"step":0,"setback":"unknown"},false]}`, `"kept"`),
    (`"alternatives"`, `"lost"`),
  )

  damaged = json.encode(driver.run).replace(whole, damage)
  expect json.decode<Run<Text, Int>>(damaged) fails json.Error { .. }
}
