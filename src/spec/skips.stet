// The terms for claims about skipping a step, and retrying one.
part of saga

// The step is in a dropped alternative, or the run is going backward or has halted.
spec fn Run.has_no_use_for(self, index: Int) -> Bool {
  is_dropped(@alternatives, index)
    or is_going_backward(@steps, @cause)
    or is_contradicted(@steps, @alternatives)
}

spec fn Run.can_skip(self, index: Int) -> Bool {
  attempts = @steps.get(index)?.forward else return false
  attempts.can_be_skipped()
    and (attempts.phase is :awaiting(_) or @is_skipping(index) or not @has_no_use_for(index))
}

// The step has been skipped, and the run has yet to act on that.
pub spec fn Run.is_skipping(self, index: Int) -> Bool {
  @steps.get(index) is some(subject) and subject.forward.phase is :ended(:skipped)
}

// The run has given up on the step because it was skipped.
pub spec fn Run.has_skipped(self, index: Int) -> Bool {
  @steps.get(index) is some(subject) and subject.forward.phase is :given_up(:skipped)
}

// It's the turn of this step's action or compensation, but that has been given up on.
spec fn Run.can_retry(self, index: Int, direction: Direction) -> Bool {
  @is_wanted(index, direction) and attempts_of(@steps[index], direction).phase is :given_up(_)
}

// Each of these actions has started over if it had been given up on, unless it was skipped. No
// other has changed.
spec fn retried_just<Action: Owned, Result: Owned>(
  before: [Step<Action, Result>],
  after: [Step<Action, Result>],
  turns: [Turn],
) -> Bool {
  after.size == before.size and every step, subject in before {
    every direction: Direction {
      (was, attempts) = (attempts_of(subject, direction), attempts_of(after[step], direction))
      if turns.has(Turn { step, direction })
          and was.phase is :given_up(setback)
          and setback is not :skipped {
        attempts.starts_over(was)
      } else {
        identical(attempts, was)
      }
    }
  }
}
