// The terms that the claims are written in. They're kept apart from the code's own helpers, so that
// a slip in one of those can't change a claim too.
part of saga

spec fn has_worked<Result: Owned>(attempts: Progress<Result>) -> Bool {
  attempts.phase is :succeeded(_)
}

spec fn may_have_worked<Result: Owned>(attempts: Progress<Result>) -> Bool {
  has_worked(attempts) or attempts.in_doubt.size > 0
}

// The step may have left something behind, and it hasn't been compensated.
spec fn remains<Action: Owned, Result: Owned>(subject: Step<Action, Result>) -> Bool {
  subject.planned.undo is not :not_needed
    and may_have_worked(subject.forward)
    and not has_worked(subject.backward)
}

// The step has succeeded, and hasn't been sent a compensation.
spec fn is_finished<Action: Owned, Result: Owned>(subject: Step<Action, Result>) -> Bool {
  has_worked(subject.forward) and subject.backward.sent == 0
}

spec fn is_awaited<Action: Owned, Result: Owned>(subject: Step<Action, Result>) -> Bool {
  subject.forward.phase is :awaiting(_) or subject.backward.phase is :awaiting(_)
}

spec fn holds_up_undo<Action: Owned, Result: Owned>(subject: Step<Action, Result>) -> Bool {
  remains(subject) or is_awaited(subject)
}

spec fn follows<Action: Owned, Result: Owned>(
  steps: [Step<Action, Result>],
  later: Int,
  earlier: Int,
) -> Bool {
  0 <= earlier < later < steps.size and steps[earlier].planned.rank < steps[later].planned.rank
}

// The step is chosen and hasn't succeeded, or is dropped and hasn't been unwound.
spec fn holds_up_do<Action: Owned, Result: Owned>(
  steps: [Step<Action, Result>],
  alternatives: [Alternative],
  index: Int,
) -> Bool {
  0 <= index < steps.size
    and if is_dropped(alternatives, index) {
      holds_up_undo(steps[index])
    } else {
      not is_in_reserve(alternatives, index) and not has_worked(steps[index].forward)
    }
}

spec fn is_next_to_do<Action: Owned, Result: Owned>(
  steps: [Step<Action, Result>],
  alternatives: [Alternative],
  index: Int,
) -> Bool {
  0 <= index < steps.size
    and is_chosen(alternatives, index)
    and not has_worked(steps[index].forward)
    and every i in 0..steps.size {
      if follows(steps, index, i) { not holds_up_do(steps, alternatives, i) }
    }
}

// It's this step's turn to be undone, as far as the steps before `end` are concerned.
spec fn is_next_to_undo<Action: Owned, Result: Owned>(
  steps: [Step<Action, Result>],
  index: Int,
  end: Int,
) -> Bool {
  0 <= index < steps.size
    and remains(steps[index])
    and not is_awaited(steps[index])
    and every i in 0..steps.size {
      if i < end and follows(steps, i, index) { not holds_up_undo(steps[i]) }
    }
}

spec fn may_do<Action: Owned, Result: Owned>(
  steps: [Step<Action, Result>],
  alternatives: [Alternative],
  index: Int,
) -> Bool {
  opaque

  0 <= index < steps.size
    and is_chosen(alternatives, index)
    and not has_worked(steps[index].forward)
    and (every i in 0..steps.size {
      if follows(steps, index, i) and is_chosen(alternatives, i) { has_worked(steps[i].forward) }
    })
    and not has_turned_back(steps, alternatives)
    and not is_contradicted(steps, alternatives)
}

spec fn may_undo<Action: Owned, Result: Owned>(steps: [Step<Action, Result>], index: Int) -> Bool {
  opaque

  is_last_remaining(steps, index, steps.size) and can_turn_back(steps)
}

// The step remains, and none before `end` that follows it does.
spec fn is_last_remaining<Action: Owned, Result: Owned>(
  steps: [Step<Action, Result>],
  index: Int,
  end: Int,
) -> Bool {
  0 <= index < steps.size and remains(steps[index]) and every i in 0..steps.size {
    if i < end and follows(steps, i, index) { not remains(steps[i]) }
  }
}

// Every choice is done, every other step has succeeded, and every dropped alternative is unwound.
spec fn is_all_done<Action: Owned, Result: Owned>(
  steps: [Step<Action, Result>],
  alternatives: [Alternative],
) -> Bool {
  not has_turned_back(steps, alternatives)
    and every i in 0..steps.size { not holds_up_do(steps, alternatives, i) }
}

// No point of no return may have been passed.
spec fn can_turn_back<Action: Owned, Result: Owned>(steps: [Step<Action, Result>]) -> Bool {
  every other in steps {
    other.planned.undo is not :impossible or not may_have_worked(other.forward)
  }
}

spec fn has_passed_return<Action: Owned, Result: Owned>(steps: [Step<Action, Result>]) -> Bool {
  any other in steps { is_final(other) }
}

// The step is a point of no return that has been passed.
spec fn is_final<Action: Owned, Result: Owned>(subject: Step<Action, Result>) -> Bool {
  subject.planned.undo is :impossible and has_worked(subject.forward)
}

// The step is a point of no return that may have been passed.
spec fn may_be_final<Action: Owned, Result: Owned>(subject: Step<Action, Result>) -> Bool {
  subject.planned.undo is :impossible and may_have_worked(subject.forward)
}

// No abort stands in the way of this step's action.
spec fn may_go_forward<Action: Owned, Result: Owned>(
  steps: [Step<Action, Result>],
  cause: Cause?,
  index: Int,
) -> Bool {
  cause is none
    or has_passed_return(steps)
    or (steps.get(index) is some(subject) and may_be_final(subject))
}

// It's this step's turn, and no drop that's waiting stands in the way of its action.
spec fn is_free_to_do<Action: Owned, Result: Owned>(
  steps: [Step<Action, Result>],
  alternatives: [Alternative],
  index: Int,
) -> Bool {
  opaque

  is_next_to_do(steps, alternatives, index)
    and (not is_held(steps, alternatives, index) or may_be_final(steps[index]))
}

// It's the turn of this step's action or compensation, and the run or its alternative is heading
// that way.
spec fn Run.is_wanted(self, index: Int, direction: Direction) -> Bool {
  0 <= index < @steps.size and not is_contradicted(@steps, @alternatives) and match direction {
    :forward =>
      is_free_to_do(@steps, @alternatives, index) and may_go_forward(@steps, @cause, index)
    :backward => {
      is_next_to_unwind(@steps, @alternatives, index)
        or (@cause is not none
          and can_turn_back(@steps)
          and is_next_to_undo(@steps, index, @steps.size))
    }
  }
}

// The cause names a step that has been given up on and has no fallback, and says why.
spec fn is_explained<Action: Owned, Result: Owned>(
  steps: [Step<Action, Result>],
  alternatives: [Alternative],
  cause: Cause,
) -> Bool {
  opaque

  cause is :gave_up(name, setback) and any i, other in steps {
    other.planned.name == name
      and other.forward.phase is :given_up(last)
      and last == setback
      and not has_fallback(alternatives, i)
  }
}

spec fn has_command<Action: Owned, Result: Owned>(
  commands: [Command<Action, Result>],
  index: Int,
  direction: Direction,
) -> Bool {
  any command in commands {
    command.ticket.step == index and command.ticket.direction == direction
  }
}

// No step has two of these commands.
spec fn has_no_repeats<Action: Owned, Result: Owned>(commands: [Command<Action, Result>]) -> Bool {
  every i, command in commands {
    every j in 0..i { commands[j].ticket.step != command.ticket.step }
  }
}

spec fn attempts_of<Action: Owned, Result: Owned>(
  subject: Step<Action, Result>,
  direction: Direction,
) -> Progress<Result> {
  if direction is :forward { subject.forward } else { subject.backward }
}

spec fn is_on_record<Action: Owned, Result: Owned>(
  steps: [Step<Action, Result>],
  command: Command<Action, Result>,
) -> Bool {
  ticket = command.ticket
  sender = steps.get(ticket.step) else return false
  is_planned = match ticket.direction {
    :forward => identical(sender.planned.action, command.action)
    :backward => sender.planned.undo is :by(action, _) and identical(action, command.action)
  }

  is_planned and attempts_of(sender, ticket.direction).in_doubt.has(ticket.attempt)
}

// The command is the attempt that the run is waiting for, and has its step's name and result.
spec fn is_just_sent<Action: Owned, Result: Owned>(
  steps: [Step<Action, Result>],
  command: Command<Action, Result>,
  now: Moment,
) -> Bool {
  sender = steps.get(command.ticket.step) else return false
  attempts = attempts_of(sender, command.ticket.direction)
  has_result = match sender.forward.phase {
    :succeeded(value) => command.step_result is some(given) and identical(given, value)
    else => command.step_result is none
  }

  has_result
    and command.name == sender.planned.name
    and command.ticket.attempt == attempts.sent
    and command.deadline == now + policy_of(sender, command.ticket.direction).timeout
    and attempts.phase is :awaiting(deadline)
    and deadline == command.deadline
}

// The plan is the same, and so is all that's known of the attempts that had been made.
spec fn forgets_nothing<Action: Owned, Result: Owned>(
  before: [Step<Action, Result>],
  after: [Step<Action, Result>],
) -> Bool {
  after.size == before.size and every i, was in before {
    identical(after[i].planned, was.planned)
      and after[i].forward.remembers(was.forward)
      and after[i].backward.remembers(was.backward)
  }
}

// Time has passed, but nothing has been sent or heard.
spec fn only_waited<Action: Owned, Result: Owned>(
  before: Step<Action, Result>,
  after: Step<Action, Result>,
) -> Bool {
  identical(after.planned, before.planned)
    and after.forward.only_waited(before.forward)
    and after.backward.only_waited(before.backward)
}

// The ticket is `last`, or an earlier attempt at the same action.
pub spec fn is_up_to(ticket: Ticket, last: Ticket) -> Bool {
  ticket.step == last.step and ticket.direction == last.direction and ticket.attempt <= last.attempt
}

pub spec fn Run.is_sent(self, ticket: Ticket) -> Bool {
  @steps.get(ticket.step) is some(sender)
    and 1 <= ticket.attempt <= attempts_of(sender, ticket.direction).sent
}

pub spec fn Run.has_heard(self, ticket: Ticket, outcome: Outcome<Result>) -> Bool {
  @is_sent(ticket)
    and attempts_of(@steps[ticket.step], ticket.direction).has_heard(ticket.attempt, outcome)
}

// Whether this is `before`, once the ticket's action has been told this outcome, and no other has.
pub spec fn Run.took_in(
  self,
  before: Run<Action, Result>,
  ticket: Ticket,
  outcome: Outcome<Result>,
) -> Bool {
  @cause == before.cause
    and @alternatives == before.alternatives
    and @steps.size == before.steps.size
    and every index, subject in before.steps {
      identical(@steps[index].planned, subject.planned) and every direction: Direction {
        (was, after) = (attempts_of(subject, direction), attempts_of(@steps[index], direction))
        if ticket.step == index and ticket.direction == direction {
          after.took_in(was, ticket.attempt, outcome)
        } else {
          identical(after, was)
        }
      }
    }
}

// Returns the attempts at this ticket's action that are in doubt.
pub spec fn Run.doubts_about(self, ticket: Ticket) -> [Size] {
  sender = @steps.get(ticket.step) else return []
  attempts_of(sender, ticket.direction).in_doubt
}

pub spec fn Run.is_in_doubt(self, ticket: Ticket) -> Bool {
  @steps.get(ticket.step) is some(sender)
    and attempts_of(sender, ticket.direction).in_doubt.has(ticket.attempt)
}

// This is the first step with the name. `Run.new` sees to it that there's no other.
pub spec fn Run.is_named(self, index: Int, name: Str) -> Bool {
  0 <= index < @steps.size
    and @steps[index].planned.name == name
    and every i in 0..index { @steps[i].planned.name != name }
}

pub spec fn Run.has_succeeded(self, index: Int) -> Bool {
  @steps.get(index) is some(subject) and has_worked(subject.forward)
}

// The step is in a dropped alternative, or the run is going backward or has halted.
spec fn Run.has_left_behind(self, index: Int) -> Bool {
  is_dropped(@alternatives, index)
    or (@cause is not none and can_turn_back(@steps))
    or is_contradicted(@steps, @alternatives)
}

spec fn Run.can_skip(self, index: Int) -> Bool {
  attempts = @steps.get(index)?.forward else return false
  attempts.can_be_skipped()
    and (attempts.phase is :awaiting(_) or @is_skipping(index) or not @has_left_behind(index))
}

// The step has been skipped, and the run has yet to act on that.
pub spec fn Run.is_skipping(self, index: Int) -> Bool {
  @steps.get(index) is some(subject) and subject.forward.phase is :ended(:skipped)
}

// The run has given up on the step because it was skipped.
pub spec fn Run.has_skipped(self, index: Int) -> Bool {
  @steps.get(index) is some(subject) and subject.forward.phase is :given_up(:skipped)
}

pub spec fn Run.is_compensated(self, index: Int) -> Bool {
  @steps.get(index) is some(subject) and has_worked(subject.backward)
}

pub spec fn Run.has_nothing_to_undo(self, index: Int) -> Bool {
  @steps.get(index) is some(subject) and subject.planned.undo is :not_needed
}

pub spec fn Run.is_point_of_no_return(self, index: Int) -> Bool {
  @steps.get(index) is some(subject) and subject.planned.undo is :impossible
}

pub spec fn Run.may_have_passed(self, index: Int) -> Bool {
  @steps.get(index) is some(subject) and may_be_final(subject)
}

pub spec fn Run.has_passed_any(self) -> Bool { has_passed_return(@steps) }

spec fn Run.has_completed(self) -> Bool {
  not @can_go_on()
    and (@cause is none or has_passed_return(@steps))
    and is_all_done(@steps, @alternatives)
}

spec fn Run.has_aborted(self) -> Bool {
  not @can_go_on()
    and @cause is not none
    and can_turn_back(@steps)
    and every current in @steps { not remains(current) }
}

spec fn Run.has_finished(self) -> Bool { @has_completed() or @has_aborted() }

spec fn Run.is_to_do(self, index: Int) -> Bool {
  @steps.get(index) is some(subject)
    and is_chosen(@alternatives, index)
    and not is_finished(subject)
}

spec fn Run.is_to_undo(self, index: Int, course: Course) -> Bool {
  @steps.get(index) is some(subject)
    and remains(subject)
    and (course is not :forward or is_dropped(@alternatives, index))
}

// It's the turn of this step's action or compensation, but that has been given up on.
spec fn Run.can_retry(self, index: Int, direction: Direction) -> Bool {
  @is_wanted(index, direction) and attempts_of(@steps[index], direction).phase is :given_up(_)
}

// The blocker describes an action that's wanted, but has been given up on.
spec fn Run.is_blocked_by(self, blocker: Blocker) -> Bool {
  ticket = blocker.ticket
  subject = @steps.get(ticket.step) else return false
  attempts = attempts_of(subject, ticket.direction)
  @is_wanted(ticket.step, ticket.direction)
    and blocker.name == subject.planned.name
    and ticket.attempt == attempts.sent
    and attempts.phase is :given_up(setback)
    and setback == blocker.setback
}

// The blocker lists every attempt at its action that's in doubt, and nothing else.
spec fn Run.names_its_doubts(self, blocker: Blocker) -> Bool {
  last = blocker.ticket
  subject = @steps.get(last.step) else return false
  doubts = attempts_of(subject, last.direction).in_doubt
  blocker.in_doubt.size == doubts.size
    and every i, attempt in doubts { blocker.in_doubt[i] == Ticket { ..last, attempt } }
}

// No step has been sent ahead of those that it follows, or of an earlier alternative. This isn't a
// claim on the type, since loading a run would then have to compare every pair of steps.
pub spec fn Run.has_kept_order(self) -> Bool {
  is_laid_out(@steps, @alternatives)
    and is_nested(@alternatives)
    and has_sent_in_order(@steps, @alternatives)
    and has_passed_no_drop(@steps, @alternatives)
}

spec fn has_sent_in_order<Action: Owned, Result: Owned>(
  steps: [Step<Action, Result>],
  alternatives: [Alternative],
) -> Bool {
  opaque

  every later, subject in steps {
    if subject.forward.sent > 0 {
      not is_in_reserve(alternatives, later) and every earlier in 0..later {
        if follows(steps, later, earlier) {
          steps[earlier].forward.phase is not :awaiting(_)
            // An earlier version could skip a dropped step at any time, and its runs still load.
            and (steps[earlier].forward.phase is not :ended(_) or is_dropped(alternatives, earlier))
            and (has_worked(steps[earlier].forward) or not is_chosen(alternatives, earlier))
        }
      }
    }
  }
}

// A compensation has been sent for a step that wasn't then in a dropped alternative.
spec fn has_turned_back<Action: Owned, Result: Owned>(
  steps: [Step<Action, Result>],
  alternatives: [Alternative],
) -> Bool {
  opaque

  (any i, subject in steps {
    subject.backward.sent > 0 and not is_dropped(alternatives, i)
  }) or any other in alternatives { other.fate is :dropped(_, true) }
}

// A point of no return may have been passed, and yet the run has turned back or has dropped it.
spec fn is_contradicted<Action: Owned, Result: Owned>(
  steps: [Step<Action, Result>],
  alternatives: [Alternative],
) -> Bool {
  opaque

  (not can_turn_back(steps) and has_turned_back(steps, alternatives))
    or any i, subject in steps { may_be_final(subject) and is_dropped(alternatives, i) }
}

pub spec fn Run.is_dropped(self, index: Int) -> Bool { is_dropped(@alternatives, index) }
