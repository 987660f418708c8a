// Decides which way a run is heading, and which steps it may work on.
part of saga

// Which way a run is heading.
pub table Course | direction: Direction {
  // Nothing has made it want to turn back, or it has passed a point of no return.
  forward        | :forward
  // It wants to turn back, but a point of no return is in doubt. Only that step is retried, since
  // starting another could spoil the chance to turn back.
  undecided      | :forward
  backward       | :backward
  // A point of no return was said to have failed, and then to have succeeded, and compensation
  // began in between. Neither way is safe, so nothing more is sent.
  halted         | :forward
}

fn Run.course(self) -> Course {
  if not @may_be_past_return() {
    return if @cause is none { :forward } else { :backward }
  }

  if @steps.any(other => other.backward.sent > 0) { return :halted }
  if @cause is none or @is_past_return() { :forward } else { :undecided }
}

fn Run.may_be_past_return(self) -> Bool { @steps.any(other => other.may_forbid_return()) }

fn Run.is_past_return(self) -> Bool {
  @steps.any(other => other.planned.undo is :impossible and other.forward.has_succeeded())
}

// A step's action or its compensation.
data Turn { step: Size, direction: Direction }

// Returns the actions whose turn it is, including any that are between attempts or have given up.
fn Run.turns(self) -> List<Turn> {
  claim every turn in result { is_wanted(@steps, @cause, turn.step, turn.direction) }
  claim every step in 0..@steps.size {
    every direction: Direction {
      if is_wanted(@steps, @cause, step, direction) { result.has(Turn { step, direction }) }
    }
  }

  match @course() {
    :forward => ready_to_do(@steps)
    :undecided => ready_to_do(@steps).filter(turn => @steps[turn.step].may_forbid_return())
    :backward => ready_to_undo(@steps)
    :halted => []
  }
}

// Returns the steps that haven't succeeded, but follow only steps that have.
fn ready_to_do<Action: Owned, Result: Owned>(steps: [Step<Action, Result>]) -> List<Turn> {
  claim every turn in result {
    turn.direction is :forward and is_next_to_do(steps, turn.step)
  }

  claim every step in 0..steps.size {
    if is_next_to_do(steps, step) { result.has(Turn { step, direction: :forward }) }
  }

  var ready = List<Turn>(), lowest_unfinished = Int.max_value()
  for index, current in steps {
    invariant every i in 0..index {
      has_worked(steps[i].forward) or steps[i].planned.rank >= lowest_unfinished
    }

    invariant lowest_unfinished == Int.max_value() or any i in 0..index {
      not has_worked(steps[i].forward) and steps[i].planned.rank == lowest_unfinished
    }

    if not current.forward.has_succeeded() and current.planned.rank <= lowest_unfinished {
      ready.push(Turn { step: index, direction: :forward })
      lowest_unfinished = current.planned.rank
    }
  }

  ready
}

// Returns the steps that need compensating, and are followed only by steps that have been unwound.
// One that's in flight is first given until its deadline, so that its compensation seldom races it.
fn ready_to_undo<Action: Owned, Result: Owned>(steps: [Step<Action, Result>]) -> List<Turn> {
  claim every turn in result {
    turn.direction is :backward and is_next_to_undo(steps, turn.step)
  }

  claim every step in 0..steps.size {
    if is_next_to_undo(steps, step) { result.has(Turn { step, direction: :backward }) }
  }

  var ready = List<Turn>(), highest_remaining = Int.min_value()
  for index, current in reverse steps {
    invariant every i in index..steps.size {
      not holds_up_undo(steps[i]) or steps[i].planned.rank <= highest_remaining
    }

    invariant highest_remaining == Int.min_value() or any i in index..steps.size {
      holds_up_undo(steps[i]) and steps[i].planned.rank == highest_remaining
    }

    if not current.is_unwound() and current.planned.rank >= highest_remaining {
      if not current.is_in_flight() { ready.push(Turn { step: index, direction: :backward }) }
      highest_remaining = current.planned.rank
    }
  }

  ready
}
