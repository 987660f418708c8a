// The terms for claims about choices: where a step stands, and what may become of an alternative.
part of saga

spec fn is_inside(span: Span, index: Int) -> Bool { span.start <= index and index < span.end }

// The step is in a later alternative of the same choice.
spec fn is_behind(span: Span, index: Int) -> Bool { span.end <= index and index < span.choice_end }

// The step is in an alternative that has been dropped.
spec fn is_dropped(alternatives: [Alternative], index: Int) -> Bool {
  opaque

  any other in alternatives {
    is_inside(other.span, index) and other.fate is :dropped(_, _)
  }
}

// The step is behind an alternative that hasn't been dropped.
spec fn is_in_reserve(alternatives: [Alternative], index: Int) -> Bool {
  opaque

  any other in alternatives {
    is_behind(other.span, index) and other.fate is not :dropped(_, _)
  }
}

// The step is in the first alternative that isn't dropped, of each choice around it.
spec fn is_chosen(alternatives: [Alternative], index: Int) -> Bool {
  not is_dropped(alternatives, index) and not is_in_reserve(alternatives, index)
}

// There's an alternative around the step that isn't the last of its choice.
spec fn has_fallback(alternatives: [Alternative], index: Int) -> Bool {
  any other in alternatives { is_inside(other.span, index) }
}

// Of the alternatives around the step, this one is listed first.
spec fn is_innermost(alternatives: [Alternative], at: Int, index: Int) -> Bool {
  0 <= at < alternatives.size
    and is_inside(alternatives[at].span, index)
    and every k in 0..at { not is_inside(alternatives[k].span, index) }
}

// The alternative is to be dropped, and no point of no return in it may have worked.
spec fn is_droppable<Action: Owned, Result: Owned>(
  steps: [Step<Action, Result>],
  alternative: Alternative,
) -> Bool {
  alternative.fate is :doomed(_) and every i, subject in steps {
    if is_inside(alternative.span, i) { not may_be_passed_point(subject) }
  }
}

spec fn has_drop_due<Action: Owned, Result: Owned>(
  steps: [Step<Action, Result>],
  alternatives: [Alternative],
) -> Bool {
  opaque

  any other in alternatives { is_droppable(steps, other) }
}

// The alternative is to be dropped, and no point of no return in it has succeeded.
spec fn may_yet_drop<Action: Owned, Result: Owned>(
  steps: [Step<Action, Result>],
  alternative: Alternative,
) -> Bool {
  alternative.fate is :doomed(_) and every i, subject in steps {
    if is_inside(alternative.span, i) { not is_passed_point(subject) }
  }
}

spec fn is_held<Action: Owned, Result: Owned>(
  steps: [Step<Action, Result>],
  alternatives: [Alternative],
  index: Int,
) -> Bool {
  opaque

  any other in alternatives { is_inside(other.span, index) and may_yet_drop(steps, other) }
}

// As far as some dropped alternative around it is concerned, it's this step's turn to be undone.
spec fn is_next_to_unwind<Action: Owned, Result: Owned>(
  steps: [Step<Action, Result>],
  alternatives: [Alternative],
  index: Int,
) -> Bool {
  opaque

  any other in alternatives {
    other.fate is :dropped(_, _)
      and is_inside(other.span, index)
      and is_next_to_undo(steps, index, other.span.end)
  }
}

// The step remains, and nothing that follows it does in some dropped alternative around it.
spec fn may_unwind<Action: Owned, Result: Owned>(
  steps: [Step<Action, Result>],
  alternatives: [Alternative],
  index: Int,
) -> Bool {
  opaque

  not is_contradicted(steps, alternatives) and any other in alternatives {
    other.fate is :dropped(_, _)
      and is_inside(other.span, index)
      and is_last_remaining(steps, index, other.span.end)
  }
}

// The alternatives are the same. One that's dropped stays so, and one that's doomed keeps its
// reason.
spec fn takes_nothing_back(before: [Alternative], after: [Alternative]) -> Bool {
  after.size == before.size and every k, was in before {
    after[k].span == was.span and match was.fate {
      :kept => true
      :doomed(reason) => after[k].fate is :doomed(by) | :dropped(by, _) and by == reason
      :dropped(_, _) => after[k].fate == was.fate
    }
  }
}

spec fn has_just_given_up<Action: Owned, Result: Owned>(
  before: [Step<Action, Result>],
  after: [Step<Action, Result>],
  index: Int,
) -> Bool {
  0 <= index < before.size
    and index < after.size
    and before[index].forward.phase is not :given_up(_)
    and after[index].forward.phase is :given_up(_)
}

// An alternative that was kept is still kept unless it's the innermost around a step that has just
// been given up on. It then names the first such step, and its setback.
spec fn is_doomed_for_a_reason<Action: Owned, Result: Owned>(
  before: [Step<Action, Result>],
  after: [Step<Action, Result>],
  alternatives: [Alternative],
  at: Int,
  fate: Fate,
) -> Bool {
  opaque

  first = if fate is :doomed(by) | :dropped(by, _) { Int(by.step) } else { after.size }
  (every i in 0..first {
    not (has_just_given_up(before, after, i) and is_innermost(alternatives, at, i))
  })
    and if fate is :doomed(by) | :dropped(by, _) {
      has_just_given_up(before, after, by.step)
        and is_innermost(alternatives, at, by.step)
        and after[by.step].forward.phase is :given_up(setback)
        and setback == by.setback
    }
}

// Each alternative is followed by the later ones, and a step after a choice follows all of it or
// none.
spec fn is_laid_out<Action: Owned, Result: Owned>(
  steps: [Step<Action, Result>],
  alternatives: [Alternative],
) -> Bool {
  opaque

  every other in alternatives {
    every later in 0..steps.size {
      every earlier in other.span.start..other.span.choice_end {
        (if is_inside(other.span, earlier) and is_behind(other.span, later) {
          follows(steps, later, earlier)
        })
          and if later >= other.span.choice_end {
            follows(steps, later, earlier) == follows(steps, later, other.span.start)
          }
      }
    }
  }
}

// Where alternatives share a step, the one that's listed later holds the other's whole choice.
spec fn is_nested(alternatives: [Alternative]) -> Bool {
  opaque

  every k, other in alternatives {
    every j in 0..k { is_apart_or_within(alternatives[j].span, other.span) }
  }
}

// The whole of this alternative's choice is in one that has been dropped.
spec fn is_in_a_drop(alternatives: [Alternative], span: Span) -> Bool {
  any other in alternatives {
    other.fate is :dropped(_, _)
      and other.span.start <= span.start
      and span.choice_end <= other.span.end
  }
}

// No step after a choice has been sent while an alternative of it may yet be dropped, unless the
// whole choice has been dropped already.
spec fn has_passed_no_drop<Action: Owned, Result: Owned>(
  steps: [Step<Action, Result>],
  alternatives: [Alternative],
) -> Bool {
  opaque

  every other in alternatives {
    if may_yet_drop(steps, other) and not is_in_a_drop(alternatives, other.span) {
      every later, subject in steps {
        if later >= other.span.choice_end and follows(steps, later, other.span.start) {
          subject.forward.sent == 0
        }
      }
    }
  }
}

// Every dropped step that this one follows has been unwound.
spec fn follows_no_leftovers<Action: Owned, Result: Owned>(
  steps: [Step<Action, Result>],
  alternatives: [Alternative],
  index: Int,
) -> Bool {
  opaque

  every i, subject in steps {
    if follows(steps, index, i) and is_dropped(alternatives, i) { not holds_up_undo(subject) }
  }
}

// Every alternative that this step is behind has been dropped. None of their steps is in flight,
// remains to be compensated, or is a point of no return that may have worked.
spec fn doubles_nothing<Action: Owned, Result: Owned>(
  steps: [Step<Action, Result>],
  alternatives: [Alternative],
  index: Int,
) -> Bool {
  opaque

  every other in alternatives {
    if is_behind(other.span, index) {
      other.fate is :dropped(_, _) and every i, subject in steps {
        if is_inside(other.span, i) {
          not holds_up_undo(subject) and not may_be_passed_point(subject)
        }
      }
    }
  }
}
