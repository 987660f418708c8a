// Decides which way a run is heading, and which steps it may work on.
part of saga

// Which way a run is heading. Unless it has halted, its dropped alternatives are unwound whichever
// way that is, so a blocker's direction may not be its course's.
pub table Course | direction: Direction {
  // Nothing has made it want to turn back, or it has passed a point of no return.
  forward        | :forward
  // It wants to turn back, but a point of no return is in doubt. No other step goes forward, since
  // that could spoil the chance to turn back.
  undecided      | :forward
  backward       | :backward
  // A point of no return was said to have failed, and then to have succeeded, and in between the
  // run began to turn back, or dropped an alternative around it. Neither way is safe, so nothing
  // more is sent.
  halted         | :forward
}

fn Run.course(self) -> Course {
  claim (result is :halted) == is_contradicted(@steps, @alternatives)
  claim (result is :backward) == is_going_backward(@steps, @cause)
  claim if result is not :halted {
    (result is :forward) == (@cause is none or has_passed_return(@steps))
  }

  claim if result is :forward | :undecided { not has_turned_back(@steps, @alternatives) }

  if @check_can_turn_back() {
    return if @cause is none { :forward } else { :backward }
  }

  if @check_turned_back() or @check_dropped_a_return() { return :halted }
  if @cause is none or @check_passed_return() { :forward } else { :undecided }
}

// Whether a compensation has been sent, other than to unwind a dropped alternative.
fn Run.check_turned_back(self) -> Bool {
  claim result == has_turned_back(@steps, @alternatives)

  standings = @standings()
  for index, current in @steps {
    if current.backward.sent > 0 and standings[index] is not :dropped { return true }
  }

  @alternatives.any(other => other.fate is :dropped(_, true))
}

// Whether a point of no return may have worked, though it's in a dropped alternative.
fn Run.check_dropped_a_return(self) -> Bool {
  claim result == any i, subject in @steps {
    may_be_passed_point(subject) and is_dropped(@alternatives, i)
  }

  standings = @standings()
  for index, current in @steps {
    if standings[index] is :dropped and current.may_forbid_return() { return true }
  }

  false
}

fn Run.check_can_turn_back(self) -> Bool {
  claim result == can_turn_back(@steps)

  not @steps.any(other => other.may_forbid_return())
}

fn Run.check_passed_return(self) -> Bool {
  claim result == has_passed_return(@steps)

  @steps.any(other => other.forbids_return())
}

// A step's action or its compensation.
data Turn { step: Size, direction: Direction }

// Returns the actions whose turn it is, including any that are between attempts or have given up.
fn Run.turns(self) -> List<Turn> {
  claim every turn in result { @is_wanted(turn.step, turn.direction) }
  claim every step in 0..@steps.size {
    every direction: Direction {
      if @is_wanted(step, direction) { result.has(Turn { step, direction }) }
    }
  }

  var turns = match @course() {
    :forward => @ready_to_do()
    :undecided => @ready_to_do().filter(turn => @steps[turn.step].may_forbid_return())
    :backward => ready_to_undo(@steps, 0, @steps.size)
    :halted => return []
  }

  turns.append(@ready_to_unwind())
  turns
}

// Returns the chosen steps that haven't succeeded, but follow only chosen steps that have, and
// dropped ones that are unwound. Of those on hold, it only has a point of no return that's in
// doubt.
fn Run.ready_to_do(self) -> List<Turn> {
  claim every turn in result {
    turn.step < @steps.size
      and turn.direction is :forward
      and is_free_to_do(@steps, @alternatives, turn.step)
  }

  claim every step in 0..@steps.size {
    if is_free_to_do(@steps, @alternatives, step) { result.has(Turn { step, direction: :forward }) }
  }

  standings = @standings()
  var ready = List<Turn>(), lowest_unsettled = Int.max_value()
  for index, current in @steps {
    invariant every i in 0..index {
      not holds_up_do(@steps, @alternatives, i) or @steps[i].planned.rank >= lowest_unsettled
    }

    invariant lowest_unsettled == Int.max_value() or any i in 0..index {
      holds_up_do(@steps, @alternatives, i) and @steps[i].planned.rank == lowest_unsettled
    }

    standing = standings[index]
    if not current.is_settled(standing) and current.planned.rank <= lowest_unsettled {
      is_needed = standing is :chosen or (standing is :on_hold and current.may_forbid_return())
      if is_needed { ready.push(Turn { step: index, direction: :forward }) }
      lowest_unsettled = current.planned.rank
    }
  }

  ready
}

// Returns the steps that are ready to undo as far as some dropped alternative is concerned. A step
// that's in several may be listed for each.
fn Run.ready_to_unwind(self) -> List<Turn> {
  claim every turn in result {
    turn.step < @steps.size
      and turn.direction is :backward
      and is_next_to_unwind(@steps, @alternatives, turn.step)
  }

  claim every step in 0..@steps.size {
    if is_next_to_unwind(@steps, @alternatives, step) {
      result.has(Turn { step, direction: :backward })
    }
  }

  if not @alternatives.any(other => other.is_dropped()) { return [] }

  // The steps in `i..unwound_until[i]` are all unwound. Passing over those saves looking at them
  // again for each alternative around them.
  var unwound_until = List.filled(@steps.size + 1, Size(@steps.size))
  for index, current in reverse @steps {
    invariant every i in index..=@steps.size {
      i <= unwound_until[i] and every j in i..@steps.size {
        if j < unwound_until[i] { not holds_up_undo(@steps[j]) }
      }
    }

    unwound_until[index] = if current.is_unwound() { unwound_until[index + 1] } else { index }
  }

  var ready = List<Turn>()
  for at, other in @alternatives {
    invariant every seen in @alternatives[..at] {
      every step in seen.span.start..seen.span.end {
        if seen.fate is :dropped(_, _) and is_next_to_undo(@steps, step, seen.span.end) {
          ready.has(Turn { step, direction: :backward })
        }
      }
    }

    first = unwound_until[other.span.start]
    if other.is_dropped() and first < other.span.end {
      ready.append(ready_to_undo(@steps, first, other.span.end))
    }
  }

  ready
}

// Returns the steps in `start..end` that need compensating, and are followed there only by steps
// that have been unwound. One that's in flight is first given until its deadline, so that its
// compensation seldom races it.
fn ready_to_undo<Action: Owned, Result: Owned>(
  steps: [Step<Action, Result>],
  start: Size,
  end: Size,
) -> List<Turn> {
  require start <= end <= steps.size
  claim every turn in result {
    start <= turn.step < end
      and turn.direction is :backward
      and is_next_to_undo(steps, turn.step, end)
  }

  claim every step in start..end {
    if is_next_to_undo(steps, step, end) { result.has(Turn { step, direction: :backward }) }
  }

  var ready = List<Turn>(), highest_remaining = Int.min_value()
  for index in reverse start..end {
    invariant every i in index..end {
      not holds_up_undo(steps[i]) or steps[i].planned.rank <= highest_remaining
    }

    invariant highest_remaining == Int.min_value() or any i in index..end {
      holds_up_undo(steps[i]) and steps[i].planned.rank == highest_remaining
    }

    current = steps[index]
    if not current.is_unwound() and current.planned.rank >= highest_remaining {
      if not current.is_in_flight() { ready.push(Turn { step: index, direction: :backward }) }
      highest_remaining = current.planned.rank
    }
  }

  ready
}
