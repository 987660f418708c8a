// The terms for claims about one step.
//
// Everything in this folder is a spec function. None calls the code's own helpers, however alike
// they look, so that a slip in one of those can't change a claim too.
part of saga

spec fn attempts_of<Action: Owned, Result: Owned>(
  subject: Step<Action, Result>,
  direction: Direction,
) -> Progress<Result> {
  if direction is :forward { subject.forward } else { subject.backward }
}

spec fn has_worked<Result: Owned>(attempts: Progress<Result>) -> Bool {
  attempts.phase is :succeeded(_)
}

spec fn may_have_worked<Result: Owned>(attempts: Progress<Result>) -> Bool {
  has_worked(attempts) or attempts.in_doubt.size > 0
}

// The step has succeeded, and hasn't been sent a compensation.
spec fn is_still_done<Action: Owned, Result: Owned>(subject: Step<Action, Result>) -> Bool {
  has_worked(subject.forward) and subject.backward.sent == 0
}

// The step may have left something behind, and it hasn't been compensated.
spec fn remains<Action: Owned, Result: Owned>(subject: Step<Action, Result>) -> Bool {
  subject.planned.undo is not :not_needed
    and may_have_worked(subject.forward)
    and not has_worked(subject.backward)
}

spec fn is_awaited<Action: Owned, Result: Owned>(subject: Step<Action, Result>) -> Bool {
  subject.forward.phase is :awaiting(_) or subject.backward.phase is :awaiting(_)
}

spec fn holds_up_undo<Action: Owned, Result: Owned>(subject: Step<Action, Result>) -> Bool {
  remains(subject) or is_awaited(subject)
}

// The step is a point of no return that has been passed.
spec fn is_passed_point<Action: Owned, Result: Owned>(subject: Step<Action, Result>) -> Bool {
  subject.planned.undo is :impossible and has_worked(subject.forward)
}

// The step is a point of no return that may have been passed.
spec fn may_be_passed_point<Action: Owned, Result: Owned>(subject: Step<Action, Result>) -> Bool {
  subject.planned.undo is :impossible and may_have_worked(subject.forward)
}

// This is the first step with the name. `Run.new` sees to it that there's no other.
pub spec fn Run.is_named(self, index: Int, name: Str) -> Bool {
  0 <= index < @steps.size
    and @steps[index].planned.name == name
    and every i in 0..index { @steps[i].planned.name != name }
}

pub spec fn Run.has_succeeded(self, index: Int) -> Bool {
  @steps.get(index) is some(subject) and has_worked(subject.forward)
}
