// Works out which steps the plan's order lets a run work on.
part of saga

table Course | direction: Direction {
  forward    | :forward
  backward   | :backward
}

// Returns the steps whose turn it is, including any that are between attempts or have given up.
fn ready_steps<Action: Owned, Result: Owned>(
  steps: [Step<Action, Result>],
  course: Course,
) -> List<Size> {
  match course {
    :forward => ready_to_do(steps)
    :backward => ready_to_undo(steps)
  }
}

// Returns the steps that haven't succeeded, but follow only steps that have.
fn ready_to_do<Action: Owned, Result: Owned>(steps: [Step<Action, Result>]) -> List<Size> {
  var ready = List<Size>(), lowest_unfinished = Int.max_value()
  for index, current in steps {
    if not current.forward.has_succeeded() and current.planned.rank <= lowest_unfinished {
      ready.push(index)
      lowest_unfinished = current.planned.rank
    }
  }

  ready
}

// Returns the steps that need compensating, and are followed only by steps that have been unwound.
// One that's in flight is first given until its deadline, so that its compensation seldom races it.
fn ready_to_undo<Action: Owned, Result: Owned>(steps: [Step<Action, Result>]) -> List<Size> {
  var ready = List<Size>(), highest_remaining = Int.min_value()
  for index, current in reverse steps {
    if not current.is_unwound() and current.planned.rank >= highest_remaining {
      if not current.is_in_flight() { ready.push(index) }
      highest_remaining = current.planned.rank
    }
  }

  ready
}
