import saga { DuplicateName, Ticket, UnknownTicket, choice, parallel, sequence }
import ./driver { Driver, at, step, twice, usual }

test "each step starts as soon as those that it follows have succeeded" {
  branches = parallel([sequence([step("b"), step("c")]), step("d")])
  var driver = Driver(sequence([step("a"), branches, step("e")]))
  expect driver.advance(0) == "do a"
  expect driver.advance(0) == ""

  driver.succeed("do a")
  expect driver.advance(1) == "do b, do d"
  driver.succeed("do b")
  expect driver.advance(2) == "do c"
  driver.succeed("do c")
  expect driver.advance(3) == ""
  driver.succeed("do d")
  expect driver.advance(4) == "do e" and driver.run.status() == :running

  driver.answer("do e", :succeeded(7))
  expect driver.run.status() == :completed and driver.run.wake_at(at(5)) is none
  expect driver.run.result_of("e") == 7
}

test "a run says when to wake it for a timeout or a retry" {
  var driver = Driver(step("a", twice))
  expect driver.run.wake_at(at(0)) == at(0)
  expect driver.advance(0) == "do a" and driver.run.wake_at(at(3)) == at(10)
  expect driver.advance(10) == "" and driver.run.wake_at(at(10)) == at(11)
  expect driver.advance(11) == "do a" and driver.sent[1].deadline == at(21)
  expect driver.run.wake_at(at(50)) == at(50)
}

test "a success that's reported after its deadline still counts" {
  var driver = Driver(sequence([step("a", twice), step("b")]))
  expect driver.advance(0) == "do a" and driver.advance(10) == ""
  expect driver.run.result_of("a") is none

  driver.succeed("do a")
  expect driver.advance(11) == "do b"
}

test "a clock that goes back only delays a timeout" {
  var driver = Driver(step("a"))
  expect driver.advance(100) == "do a" and driver.advance(5) == ""
  expect driver.run.wake_at(at(5)) == at(110)
}

test "an empty plan has already completed" {
  var driver = Driver(sequence([parallel([])]))
  expect driver.run.status() == :completed and driver.advance(0) == ""
}

test "two steps can't share a name" {
  expect Driver(sequence([step("a"), parallel([step("b"), step("a")])])) fails DuplicateName {
    name: "a",
  }
}

test "nor can two steps that would never be tried" {
  plan = choice([sequence<Text>([]), step("inn", usual), step("inn", usual)])
  expect Driver(plan) fails DuplicateName { name: "inn" }
}

test "an outcome for a command that was never sent is rejected" {
  var driver = Driver(sequence([step("a"), step("b")]))
  _ = driver.advance(0)
  sent = driver.sent[0].ticket
  ticket = each(
    Ticket { ..sent, attempt: 0 },
    Ticket { ..sent, attempt: 2 },
    Ticket { ..sent, direction: :backward },
    Ticket { ..sent, step: 1 },
    Ticket { ..sent, step: 2 },
  )

  expect driver.run.report(ticket, :succeeded(1)) fails UnknownTicket { .. }
  expect driver.advance(1) == ""
}
