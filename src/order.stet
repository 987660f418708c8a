// Works out which steps the plan's order lets a run work on.
part of saga

// Returns the steps that haven't succeeded, but follow only steps that have.
fn ready_to_do<Action: Owned, Result: Owned>(steps: [Step<Action, Result>]) -> List<Size> {
  var ready = List<Size>(), lowest_unfinished = Int.max_value()
  for index, current in steps {
    if not current.forward.has_succeeded() and current.planned.rank <= lowest_unfinished {
      ready.push(index)
      lowest_unfinished = current.planned.rank
    }
  }

  ready
}
