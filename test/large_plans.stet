// Takes large plans forward to their last step and all the way back, one outcome at a time, and
// through thousands of drops, skips and retries.
import json
import saga { Command, Plan, Policy, Run }

const step_count = 5000

data WrongEnding { shape: Text }

fn numbered(number: Int) -> Plan<Int> {
  saga.step("step {number}", number, undo: -number, Policy { attempts: 1 })
}

fn all_steps() -> List<Plan<Int>> { List.filled_by(step_count, number => numbered(number)) }

// Each level is a sequence or a parallel group that holds the level before.
fn deeply_nested() -> Plan<Int> {
  var plan = numbered(0)
  for number in 1..step_count {
    parts: List<Plan<Int>> = [plan, numbered(number)]
    plan = if number % 2 == 0 { saga.sequence(parts) } else { saga.parallel(parts) }
  }

  plan
}

fn there_and_back(shape: Str, take plan: Plan<Int>) {
  started = Clock.monotonic()
  last = saga.point_of_no_return("last", step_count)
  var run = Run<Int, Int>.new(saga.sequence([plan, last]))
  var pending = List<Command<Int, Int>>(), answered = 0
  loop {
    pending.append(run.advance(Moment.epoch()))
    command = pending.pop() else break
    run.report(command.ticket, if command.name == "last" { :refused } else { :succeeded(0) })
    answered += 1
  }

  if run.status() != :aborted or answered != 2 * step_count + 1 { fail WrongEnding { shape } }
  Console.print("{shape}: {Clock.monotonic() - started}")
}

// Each level is a choice that holds the level before, as its first alternative or its last.
fn nested_choices(is_first: Bool) -> Plan<Int> {
  var plan = numbered(0)
  for number in 1..step_count {
    plan = saga.choice(if is_first { [plan, numbered(number)] } else { [numbered(number), plan] })
  }

  plan
}

// No step's outcome is known, so each is given up on, dropped and compensated.
fn drop_everything(shape: Str, take plan: Plan<Int>) {
  started = Clock.monotonic()
  var run = Run<Int, Int>.new(saga.optional(plan))
  var pending = List<Command<Int, Int>>(), compensated = 0
  loop {
    pending.append(run.advance(Moment.epoch()))
    command = pending.pop() else break
    is_compensation = command.ticket.direction is :backward
    run.report(command.ticket, if is_compensation { :succeeded(0) } else { :unknown })
    if is_compensation { compensated += 1 }
  }

  if run.status() != :completed or compensated != step_count { fail WrongEnding { shape } }
  finished = Clock.monotonic()
  if json.decode<Run<Int, Int>>(json.encode(run)).drops().size != step_count {
    fail WrongEnding { shape }
  }

  Console.print(
    "{shape}: {finished - started}, and {Clock.monotonic() - finished} to save and load"
  )
}

// Each alternative is skipped as soon as it has gone out, and is then compensated.
fn skip_everything() {
  started = Clock.monotonic()
  var run = Run<Int, Int>.new(saga.optional(saga.choice(all_steps()))), skipped = 0
  while run.advance(Moment.epoch()) is [command] {
    match command.ticket.direction {
      :forward => if run.skip(command.name) { skipped += 1 }
      :backward => run.report(command.ticket, :succeeded(0))
    }
  }

  if run.status() != :completed or skipped != step_count { fail WrongEnding { shape: "skipped" } }
  Console.print("skipped: {Clock.monotonic() - started}")
}

// Past a point of no return, every step is skipped, and is then retried by its name.
fn retry_everything() {
  started = Clock.monotonic()
  plan = saga.sequence([saga.point_of_no_return("first", step_count), saga.parallel(all_steps())])
  var run = Run<Int, Int>.new(plan)
  for command in run.advance(Moment.epoch()) { run.report(command.ticket, :succeeded(0)) }
  names = run.advance(Moment.epoch()).map(command => command.name)

  // Steps that aren't in flight take the longest to skip.
  run.reissue()
  for name in names { _ = run.skip(name) }
  _ = run.advance(Moment.epoch())

  // A plain retry has to pass over them all, or they couldn't be retried by name.
  run.retry()
  var retried = 0
  for name in names {
    if run.retry_step(name) { retried += 1 }
    for command in run.advance(Moment.epoch()) { run.report(command.ticket, :succeeded(0)) }
  }

  if run.status() != :completed or retried != step_count { fail WrongEnding { shape: "retried" } }
  Console.print("retried: {Clock.monotonic() - started}")
}

fn main() {
  there_and_back("sequence", saga.sequence(all_steps()))
  there_and_back("parallel", saga.parallel(all_steps()))
  there_and_back("nested", deeply_nested())
  drop_everything("choice", saga.choice(all_steps()))
  drop_everything("optional", saga.parallel(all_steps().map(plan => saga.optional(plan))))
  drop_everything("nested first", nested_choices(is_first: true))
  drop_everything("nested last", nested_choices(is_first: false))
  skip_everything()
  retry_everything()
}
