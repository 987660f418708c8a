// Takes large plans forward to their last step and all the way back, one outcome at a time.
import saga { Command, Plan, Run }

const step_count = 5000

data WrongEnding { shape: Text }

fn numbered(number: Int) -> Plan<Int> { saga.step("step {number}", number, undo: -number) }

fn all_steps() -> List<Plan<Int>> { List.filled_by(step_count, number => numbered(number)) }

// Each level is a sequence or a parallel group that holds the level before.
fn deeply_nested() -> Plan<Int> {
  var plan = numbered(0)
  for number in 1..step_count {
    parts: List<Plan<Int>> = [plan, numbered(number)]
    plan = if number % 2 == 0 { saga.sequence(parts) } else { saga.parallel(parts) }
  }

  plan
}

fn there_and_back(shape: Str, take plan: Plan<Int>) {
  started = Clock.monotonic()
  last = saga.point_of_no_return("last", step_count)
  var run = Run<Int, Int>.new(saga.sequence([plan, last]))
  var pending = List<Command<Int, Int>>(), answered = 0
  loop {
    pending.append(run.advance(Moment.epoch()))
    command = pending.pop() else break
    run.report(command.ticket, if command.name == "last" { :refused } else { :succeeded(0) })
    answered += 1
  }

  if run.status() != :aborted or answered != 2 * step_count + 1 { fail WrongEnding { shape } }
  Console.print("{shape}: {Clock.monotonic() - started}")
}

fn main() {
  there_and_back("sequence", saga.sequence(all_steps()))
  there_and_back("parallel", saga.parallel(all_steps()))
  there_and_back("nested", deeply_nested())
}
