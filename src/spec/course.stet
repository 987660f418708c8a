// The terms for claims about which way a run is heading, and whose turn that makes it.
part of saga

// No point of no return may have been passed.
spec fn can_turn_back<Action: Owned, Result: Owned>(steps: [Step<Action, Result>]) -> Bool {
  every other in steps {
    other.planned.undo is not :impossible or not may_have_worked(other.forward)
  }
}

// The run wants to turn back, and nothing stops it.
spec fn is_going_backward<Action: Owned, Result: Owned>(
  steps: [Step<Action, Result>],
  cause: Cause?,
) -> Bool {
  cause is not none and can_turn_back(steps)
}

spec fn has_passed_return<Action: Owned, Result: Owned>(steps: [Step<Action, Result>]) -> Bool {
  any other in steps { is_passed_point(other) }
}

// A compensation has been sent for a step that wasn't then in a dropped alternative.
spec fn has_turned_back<Action: Owned, Result: Owned>(
  steps: [Step<Action, Result>],
  alternatives: [Alternative],
) -> Bool {
  opaque

  (any i, subject in steps {
    subject.backward.sent > 0 and not is_dropped(alternatives, i)
  }) or any other in alternatives { other.fate is :dropped(_, true) }
}

// A point of no return may have been passed, and yet the run has turned back or has dropped it.
spec fn is_contradicted<Action: Owned, Result: Owned>(
  steps: [Step<Action, Result>],
  alternatives: [Alternative],
) -> Bool {
  opaque

  (not can_turn_back(steps) and has_turned_back(steps, alternatives))
    or any i, subject in steps { may_be_passed_point(subject) and is_dropped(alternatives, i) }
}

// The cause names a step that has been given up on and has no fallback, and says why.
spec fn is_explained<Action: Owned, Result: Owned>(
  steps: [Step<Action, Result>],
  alternatives: [Alternative],
  cause: Cause,
) -> Bool {
  opaque

  cause is :gave_up(name, setback) and any i, other in steps {
    other.planned.name == name
      and other.forward.phase is :given_up(last)
      and last == setback
      and not has_fallback(alternatives, i)
  }
}

// No abort stands in the way of this step's action.
spec fn may_go_forward<Action: Owned, Result: Owned>(
  steps: [Step<Action, Result>],
  cause: Cause?,
  index: Int,
) -> Bool {
  cause is none
    or has_passed_return(steps)
    or (steps.get(index) is some(subject) and may_be_passed_point(subject))
}

// It's the turn of this step's action or compensation, and the run or its alternative is heading
// that way.
spec fn Run.is_wanted(self, index: Int, direction: Direction) -> Bool {
  0 <= index < @steps.size and not is_contradicted(@steps, @alternatives) and match direction {
    :forward =>
      is_free_to_do(@steps, @alternatives, index) and may_go_forward(@steps, @cause, index)
    :backward => {
      is_next_to_unwind(@steps, @alternatives, index)
        or (is_going_backward(@steps, @cause) and is_next_to_undo(@steps, index, @steps.size))
    }
  }
}
