// The terms for claims about order: which steps wait for which, going forward and going back.
part of saga

spec fn follows<Action: Owned, Result: Owned>(
  steps: [Step<Action, Result>],
  later: Int,
  earlier: Int,
) -> Bool {
  0 <= earlier < later < steps.size and steps[earlier].planned.rank < steps[later].planned.rank
}

// The step is chosen and hasn't succeeded, or is dropped and hasn't been unwound.
spec fn holds_up_do<Action: Owned, Result: Owned>(
  steps: [Step<Action, Result>],
  alternatives: [Alternative],
  index: Int,
) -> Bool {
  0 <= index < steps.size
    and if is_dropped(alternatives, index) {
      holds_up_undo(steps[index])
    } else {
      not is_in_reserve(alternatives, index) and not has_worked(steps[index].forward)
    }
}

spec fn is_next_to_do<Action: Owned, Result: Owned>(
  steps: [Step<Action, Result>],
  alternatives: [Alternative],
  index: Int,
) -> Bool {
  0 <= index < steps.size
    and is_chosen(alternatives, index)
    and not has_worked(steps[index].forward)
    and every i in 0..steps.size {
      if follows(steps, index, i) { not holds_up_do(steps, alternatives, i) }
    }
}

// It's this step's turn, and no drop that's waiting stands in the way of its action.
spec fn is_free_to_do<Action: Owned, Result: Owned>(
  steps: [Step<Action, Result>],
  alternatives: [Alternative],
  index: Int,
) -> Bool {
  opaque

  is_next_to_do(steps, alternatives, index)
    and (not is_held(steps, alternatives, index) or may_be_passed_point(steps[index]))
}

spec fn may_do<Action: Owned, Result: Owned>(
  steps: [Step<Action, Result>],
  alternatives: [Alternative],
  index: Int,
) -> Bool {
  opaque

  0 <= index < steps.size
    and is_chosen(alternatives, index)
    and not has_worked(steps[index].forward)
    and (every i in 0..steps.size {
      if follows(steps, index, i) and is_chosen(alternatives, i) { has_worked(steps[i].forward) }
    })
    and not has_turned_back(steps, alternatives)
    and not is_contradicted(steps, alternatives)
}

// It's this step's turn to be undone, as far as the steps before `end` are concerned.
spec fn is_next_to_undo<Action: Owned, Result: Owned>(
  steps: [Step<Action, Result>],
  index: Int,
  end: Int,
) -> Bool {
  0 <= index < steps.size
    and remains(steps[index])
    and not is_awaited(steps[index])
    and every i in 0..steps.size {
      if i < end and follows(steps, i, index) { not holds_up_undo(steps[i]) }
    }
}

// The step remains, and none before `end` that follows it does.
spec fn is_last_remaining<Action: Owned, Result: Owned>(
  steps: [Step<Action, Result>],
  index: Int,
  end: Int,
) -> Bool {
  0 <= index < steps.size and remains(steps[index]) and every i in 0..steps.size {
    if i < end and follows(steps, i, index) { not remains(steps[i]) }
  }
}

spec fn may_undo<Action: Owned, Result: Owned>(
  steps: [Step<Action, Result>],
  cause: Cause?,
  index: Int,
) -> Bool {
  opaque

  is_last_remaining(steps, index, steps.size) and is_going_backward(steps, cause)
}

// No step has been sent ahead of those that it follows, or of an earlier alternative. This isn't a
// claim on the type, since loading a run would then have to compare every pair of steps.
pub spec fn Run.has_kept_order(self) -> Bool {
  is_laid_out(@steps, @alternatives)
    and is_nested(@alternatives)
    and has_sent_in_order(@steps, @alternatives)
    and has_passed_no_drop(@steps, @alternatives)
}

spec fn has_sent_in_order<Action: Owned, Result: Owned>(
  steps: [Step<Action, Result>],
  alternatives: [Alternative],
) -> Bool {
  opaque

  every later, subject in steps {
    if subject.forward.sent > 0 {
      not is_in_reserve(alternatives, later) and every earlier in 0..later {
        if follows(steps, later, earlier) {
          steps[earlier].forward.phase is not :awaiting(_)
            // An earlier version could skip a dropped step at any time, and its runs still load.
            and (steps[earlier].forward.phase is not :ended(_) or is_dropped(alternatives, earlier))
            and (has_worked(steps[earlier].forward) or not is_chosen(alternatives, earlier))
        }
      }
    }
  }
}
