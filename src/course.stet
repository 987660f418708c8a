// Decides which way a run is heading, and which steps it may work on.
part of saga

// Which way a run is heading.
pub table Course | direction: Direction {
  // Nothing has made it want to turn back, or it has passed a point of no return.
  forward        | :forward
  // It wants to turn back, but a point of no return is in doubt. Only that step is retried, since
  // starting another could spoil the chance to turn back.
  undecided      | :forward
  backward       | :backward
  // A point of no return was said to have failed, and then to have succeeded, and compensation
  // began in between. Neither way is safe, so nothing more is sent.
  halted         | :forward
}

fn Run.course(self) -> Course {
  if not @may_be_past_return() {
    return if @cause is none { :forward } else { :backward }
  }

  if @steps.any(other => other.backward.sent > 0) { return :halted }
  if @cause is none or @is_past_return() { :forward } else { :undecided }
}

fn Run.may_be_past_return(self) -> Bool { @steps.any(other => other.may_forbid_return()) }

fn Run.is_past_return(self) -> Bool {
  @steps.any(other => other.planned.undo is :impossible and other.forward.has_succeeded())
}

// Returns the steps whose turn it is, including any that are between attempts or have given up.
fn Run.ready_steps(self, course: Course) -> List<Size> {
  proved require course == @course()
  claim every index in result { index < @steps.size }
  claim every index in 0..@steps.size {
    every direction: Direction {
      is_wanted(@steps, @cause, index, direction)
        == (direction == course.direction and result.has(index))
    }
  }

  match course {
    :forward => ready_to_do(@steps)
    :undecided => ready_to_do(@steps).filter(index => @steps[index].may_forbid_return())
    :backward => ready_to_undo(@steps)
    :halted => []
  }
}

// Returns the steps that haven't succeeded, but follow only steps that have.
fn ready_to_do<Action: Owned, Result: Owned>(steps: [Step<Action, Result>]) -> List<Size> {
  claim every index in result { index < steps.size and is_next_to_do(steps, index) }
  claim every index in 0..steps.size {
    if is_next_to_do(steps, index) { result.has(index) }
  }

  var ready = List<Size>(), lowest_unfinished = Int.max_value()
  for index, current in steps {
    invariant every i in 0..index {
      has_worked(steps[i].forward) or steps[i].planned.rank >= lowest_unfinished
    }

    invariant lowest_unfinished == Int.max_value() or any i in 0..index {
      not has_worked(steps[i].forward) and steps[i].planned.rank == lowest_unfinished
    }

    if not current.forward.has_succeeded() and current.planned.rank <= lowest_unfinished {
      ready.push(index)
      lowest_unfinished = current.planned.rank
    }
  }

  ready
}

// Returns the steps that need compensating, and are followed only by steps that have been unwound.
// One that's in flight is first given until its deadline, so that its compensation seldom races it.
fn ready_to_undo<Action: Owned, Result: Owned>(steps: [Step<Action, Result>]) -> List<Size> {
  claim every index in result { index < steps.size and is_next_to_undo(steps, index) }
  claim every index in 0..steps.size {
    if is_next_to_undo(steps, index) { result.has(index) }
  }

  var ready = List<Size>(), highest_remaining = Int.min_value()
  for index, current in reverse steps {
    invariant every i in index..steps.size {
      not holds_up_undo(steps[i]) or steps[i].planned.rank <= highest_remaining
    }

    invariant highest_remaining == Int.min_value() or any i in index..steps.size {
      holds_up_undo(steps[i]) and steps[i].planned.rank == highest_remaining
    }

    if not current.is_unwound() and current.planned.rank >= highest_remaining {
      if not current.is_in_flight() { ready.push(index) }
      highest_remaining = current.planned.rank
    }
  }

  ready
}
