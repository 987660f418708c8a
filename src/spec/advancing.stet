// The promises of `advance`. Each compares the run that it leaves with the one `before` it.
part of saga

// The step's action was in order, and the dropped steps before it are unwound, so nobody is booked
// or charged twice. A run that wants to turn back only retries a point of no return that's in
// doubt, unless it has passed one. So does an alternative whose drop is waiting.
spec fn Run.was_safe_to_do(self, before: Run<Action, Result>, index: Int) -> Bool {
  may_do(before.steps, @alternatives, index)
    and follows_no_leftovers(@steps, @alternatives, index)
    and (not before.has_kept_order() or doubles_nothing(@steps, @alternatives, index))
    and may_go_forward(before.steps, @cause, index)
    and (not is_held(before.steps, @alternatives, index)
      or may_be_passed_point(before.steps[index]))
}

// A step is only compensated after those that follow it, by a run that wants to turn back and isn't
// past a point of no return. Unwinding a dropped alternative is the one exception.
spec fn Run.was_safe_to_undo(self, before: Run<Action, Result>, index: Int) -> Bool {
  may_undo(before.steps, @cause, index) or may_unwind(before.steps, @alternatives, index)
}

// No attempt is noted unless its command is returned. An action is only timed out, retried or given
// up on when its own policy says so.
spec fn Run.kept_to_policies(
  self,
  before: Run<Action, Result>,
  commands: [Command<Action, Result>],
  now: Moment,
) -> Bool {
  every index, subject in before.steps {
    every direction: Direction {
      (was, policy) = (attempts_of(subject, direction), policy_of(subject, direction))
      after = attempts_of(@steps[index], direction)
      if has_command(commands, index, direction) {
        was.allows_attempt(policy, now) and after.made_attempt(was, now)
      } else {
        after.only_waited(was) and after.kept_time(was, policy, now)
      }
    }
  }
}

// Giving up on a step dooms the innermost alternative around it, and nothing else does.
spec fn Run.doomed_the_innermost(self, before: Run<Action, Result>) -> Bool {
  every k, was in before.alternatives {
    if was.fate is :kept {
      is_doomed_for_a_reason(before.steps, @steps, before.alternatives, k, @alternatives[k].fate)
    }
  }
}

// A doomed alternative is dropped as soon as no point of no return in it may have worked, and no
// sooner.
spec fn Run.dropped_on_time(self, before: Run<Action, Result>) -> Bool {
  not has_drop_due(@steps, @alternatives) and every k, was in before.alternatives {
    if was.fate is not :dropped(_, _) and @alternatives[k].fate is :dropped(_, _) {
      every i, subject in before.steps {
        if is_inside(was.span, i) { not may_be_passed_point(subject) }
      }
    }
  }
}

// No step has waited for a branch beside it, either to start or to be compensated.
spec fn Run.held_up_no_branch(
  self,
  before: Run<Action, Result>,
  commands: [Command<Action, Result>],
) -> Bool {
  has_halted = is_contradicted(before.steps, @alternatives)
  every index, was in before.steps {
    can_do = @cause is none and not has_halted and is_free_to_do(before.steps, @alternatives, index)
    can_undo = (not has_halted and is_next_to_unwind(before.steps, @alternatives, index))
      or (is_going_backward(before.steps, @cause)
        and is_next_to_undo(before.steps, index, @steps.size))
    (if can_do and was.forward.phase is :ready { has_command(commands, index, :forward) })
      and if can_undo and was.backward.phase is :ready { has_command(commands, index, :backward) }
  }
}

// Every action that was ready has a command.
spec fn Run.sent_all_ready(
  self,
  before: Run<Action, Result>,
  commands: [Command<Action, Result>],
) -> Bool {
  every index in 0..@steps.size {
    every direction: Direction {
      if before.is_ready(index, direction) { has_command(commands, index, direction) }
    }
  }
}
