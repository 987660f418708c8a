// The terms for claims about the commands that go out, and the outcomes that come back.
part of saga

spec fn has_command<Action: Owned, Result: Owned>(
  commands: [Command<Action, Result>],
  index: Int,
  direction: Direction,
) -> Bool {
  any command in commands {
    command.ticket.step == index and command.ticket.direction == direction
  }
}

// No step has two of these commands.
spec fn has_no_repeats<Action: Owned, Result: Owned>(commands: [Command<Action, Result>]) -> Bool {
  every i, command in commands {
    every j in 0..i { commands[j].ticket.step != command.ticket.step }
  }
}

spec fn is_on_record<Action: Owned, Result: Owned>(
  steps: [Step<Action, Result>],
  command: Command<Action, Result>,
) -> Bool {
  ticket = command.ticket
  sender = steps.get(ticket.step) else return false
  is_planned = match ticket.direction {
    :forward => identical(sender.planned.action, command.action)
    :backward => sender.planned.undo is :by(action, _) and identical(action, command.action)
  }

  is_planned and attempts_of(sender, ticket.direction).in_doubt.has(ticket.attempt)
}

// The command is the attempt that the run is waiting for, and has its step's name and result.
spec fn is_just_sent<Action: Owned, Result: Owned>(
  steps: [Step<Action, Result>],
  command: Command<Action, Result>,
  now: Moment,
) -> Bool {
  sender = steps.get(command.ticket.step) else return false
  attempts = attempts_of(sender, command.ticket.direction)
  has_result = match sender.forward.phase {
    :succeeded(value) => command.step_result is some(given) and identical(given, value)
    else => command.step_result is none
  }

  has_result
    and command.name == sender.planned.name
    and command.ticket.attempt == attempts.sent
    and command.deadline == now + policy_of(sender, command.ticket.direction).timeout
    and attempts.phase is :awaiting(deadline)
    and deadline == command.deadline
}

pub spec fn Run.is_sent(self, ticket: Ticket) -> Bool {
  @steps.get(ticket.step) is some(sender)
    and 1 <= ticket.attempt <= attempts_of(sender, ticket.direction).sent
}

pub spec fn Run.is_in_doubt(self, ticket: Ticket) -> Bool {
  @steps.get(ticket.step) is some(sender)
    and attempts_of(sender, ticket.direction).in_doubt.has(ticket.attempt)
}

// The ticket is `last`, or an earlier attempt at the same action.
pub spec fn is_up_to(ticket: Ticket, last: Ticket) -> Bool {
  ticket.step == last.step and ticket.direction == last.direction and ticket.attempt <= last.attempt
}

pub spec fn Run.has_heard(self, ticket: Ticket, outcome: Outcome<Result>) -> Bool {
  @is_sent(ticket)
    and attempts_of(@steps[ticket.step], ticket.direction).has_heard(ticket.attempt, outcome)
}

// Whether this is `before`, once the ticket's action has been told this outcome, and no other has.
pub spec fn Run.took_in(
  self,
  before: Run<Action, Result>,
  ticket: Ticket,
  outcome: Outcome<Result>,
) -> Bool {
  @cause == before.cause
    and @alternatives == before.alternatives
    and @steps.size == before.steps.size
    and every index, subject in before.steps {
      identical(@steps[index].planned, subject.planned) and every direction: Direction {
        (was, after) = (attempts_of(subject, direction), attempts_of(@steps[index], direction))
        if ticket.step == index and ticket.direction == direction {
          after.took_in(was, ticket.attempt, outcome)
        } else {
          identical(after, was)
        }
      }
    }
}

// Only a failure has ruled out an attempt, and only `:none_worked` has spoken for those before its
// own. Nothing has settled a later attempt, or an attempt at another action.
spec fn Run.rules_out_only(
  self,
  before: Run<Action, Result>,
  ticket: Ticket,
  outcome: Outcome<Result>,
) -> Bool {
  every other: Ticket {
    is_ruled_out = outcome is :none_worked or (other == ticket and outcome is :failed | :refused)
    if is_up_to(other, ticket) {
      is_ruled_out or not before.is_in_doubt(other) or @is_in_doubt(other)
    } else {
      @is_in_doubt(other) == before.is_in_doubt(other)
    }
  }
}

// A success has completed its own action, and nothing else has completed one.
spec fn Run.completes_only(
  self,
  before: Run<Action, Result>,
  ticket: Ticket,
  outcome: Outcome<Result>,
) -> Bool {
  @steps.size == before.steps.size and every index, was in before.steps {
    every direction: Direction {
      is_success =
        ticket.step == index and ticket.direction == direction and outcome is :succeeded(_)
      has_worked(attempts_of(@steps[index], direction))
        == (is_success or has_worked(attempts_of(was, direction)))
    }
  }
}

spec fn Run.has_heard_all_of(self, before: Run<Action, Result>) -> Bool {
  every ticket: Ticket {
    every outcome: Outcome<Result> {
      if before.has_heard(ticket, outcome) { @has_heard(ticket, outcome) }
    }
  }
}

// The plan is the same, and so is all that's known of the attempts that had been made.
spec fn forgets_nothing<Action: Owned, Result: Owned>(
  before: [Step<Action, Result>],
  after: [Step<Action, Result>],
) -> Bool {
  after.size == before.size and every i, was in before {
    identical(after[i].planned, was.planned)
      and after[i].forward.remembers(was.forward)
      and after[i].backward.remembers(was.backward)
  }
}

// Time has passed, but nothing has been sent or heard.
spec fn only_waited<Action: Owned, Result: Owned>(
  before: Step<Action, Result>,
  after: Step<Action, Result>,
) -> Bool {
  identical(after.planned, before.planned)
    and after.forward.only_waited(before.forward)
    and after.backward.only_waited(before.backward)
}
