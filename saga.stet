// Coordinates a job whose steps can't share a transaction, but can be undone.
//
// A Run does nothing by itself. Tell it what has happened with `report`, then give it the time with
// `advance`, and carry out the commands that come back.

pub module

part src/plan, src/order, src/status

import ./src/policy as policies
import ./src/progress { Progress }

pub type Policy = policies.Policy
pub type Outcome<Result: Owned> = progress.Outcome<Result>
pub type Setback = progress.Setback

// Identifies one command of a run. `step` is the step's place in the plan, as it was written.
pub data Ticket { step: Size, attempt: Size }

// Carry out `action`, and report its outcome with `ticket` before the deadline.
pub data Command<Action: Owned> { ticket: Ticket, name: Text, action: Action, deadline: Moment }

// Steps are reported by name, so two of them can't share one.
pub data DuplicateName { name: Text }

DuplicateName is Shown {
  fn text(self) -> Text { "the plan has more than one step named {@name}" }
}

// The outcome belongs to another run, or this one was loaded from before its command was sent.
pub data UnknownTicket { ticket: Ticket }

UnknownTicket is Shown {
  fn text(self) -> Text { "the run has sent no command with {@ticket}" }
}

type Step<Action: Owned, Result: Owned> { planned: PlannedStep<Action>, forward: Progress<Result> }

pub type Run<Action: Owned + Copy, Result: Owned + Copy> { steps: List<Step<Action, Result>> }

// Makes a run in which nothing has happened yet. The first `advance` starts it.
pub fn Run.new(take plan: Plan<Action>) -> Run<Action, Result> fails DuplicateName {
  var names = Set<Text>(), steps = List<Step<Action, Result>>()
  for planned in take plan.steps {
    if not names.add(planned.name) { fail DuplicateName { name: planned.name } }
    steps.push(Step { planned, forward: Progress.new() })
  }

  Run { steps }
}

// Notes what came of a command. Outcomes may arrive late, in any order and more than once.
pub fn Run.report(edit self, ticket: Ticket, take outcome: Outcome<Result>) fails UnknownTicket {
  if not @has_sent(ticket) { fail UnknownTicket { ticket } }
  @steps[ticket.step].forward.record(ticket.attempt, outcome)
}

fn Run.has_sent(self, ticket: Ticket) -> Bool {
  @steps.get(ticket.step) is some(sender) and 1 <= ticket.attempt <= sender.forward.sent
}

// Acts on the time and on all that has been reported, and returns the commands to carry out now.
// They're independent, so they can all run at once.
pub fn Run.advance(edit self, now: Moment) -> List<Command<Action>> {
  for edit current in @steps { current.forward.observe(current.planned.policy, now) }

  var commands = List<Command<Action>>()
  for index in ready_to_do(@steps) {
    edit current = @steps[index]
    if current.forward.is_due(now) { commands.push(current.send(index, now)) }
  }

  commands
}

fn Step.send<Action: Owned + Copy, Result: Owned>(
  edit self,
  index: Size,
  now: Moment,
) -> Command<Action> {
  deadline = @forward.send(@planned.policy, now)
  ticket = Ticket { step: index, attempt: @forward.sent }
  Command { ticket, name: @planned.name, action: @planned.action, deadline }
}

// Returns the result of the step with this name, if there's such a step and it has succeeded.
pub fn Run.result_of(self, name: Str) -> Result? {
  found = try @steps.first_where(other => other.planned.name == name)
  found.forward.value()
}
