import bytes { Bytes }
import json { Json }
import saga { Policy, Run, Ticket, parallel }
import ./driver { Driver, at }

// A user's own types need no lines of their own.
type Action = start(size: Int) | stop
data Machine { address: Text }
data Deployment is Json, Bytes { run: Run<Action, Machine?> }

test "a run with the user's own types reads back" (now: Moment, policy: Policy, machine: Machine?) {
  plan =
    parallel([saga.step("a", Action.start(2), :stop, policy), saga.step("b", Action.stop, :stop)])
  var saved = Deployment { run: Run.new(plan) }
  commands = saved.run.advance(now)
  saved.run.report(commands[1].ticket, :succeeded(machine))

  expect json.decode<Deployment>(json.encode(saved)) == saved
  expect bytes.try_decode<Deployment>(bytes.encode(saved)) == saved
  expect json.decode<Ticket>(json.encode(commands[0].ticket)) == commands[0].ticket
}

// Users keep these in their databases, so later versions have to go on reading this one.
const saved_run: [u8] = embed "saved_run.json"

test "a saved run carries on from where it was" {
  var driver = Driver { run: json.decode<Run<Text, Int>>(saved_run) }
  expect driver.run.cause == :requested and driver.run.wake_at(at(0)) == at(10)

  driver.run.report(Ticket { step: 2, direction: :forward, attempt: 1 }, :refused)
  expect driver.advance(9) == "" and driver.advance(10) == "undo b"
  driver.succeed("undo b")
  expect driver.advance(11) == "undo a" and driver.sent[1].step_result == 7
}

test "a saved run that has lost track of an attempt is rejected" {
  damage = each("", `"in_doubt": [], `, `"in_doubt": [1, 2], `)
  damaged = saved_run.replace(`"in_doubt": [1], `, damage)
  expect json.decode<Run<Text, Int>>(damaged) fails json.Error { .. }
}
