// Facts that the proofs need along the way. No caller relies on them.
part of saga

// Adding a part to a group makes a group.
proof fn group_grows<Action: Owned>(
  before: [PlannedStep<Action>],
  after: [PlannedStep<Action>],
  parts: [Plan<Action>],
  in_turn: Bool,
) {
  require parts.size > 0 and is_group(before, parts[..parts.size - 1], in_turn)
  require joins(before, parts[parts.size - 1].steps, after)
  require every i in 0..before.size {
    every j in before.size..after.size { (after[i].rank < after[j].rank) == in_turn }
  }

  claim is_group(after, parts, in_turn)
}

// It keeps that part's choices too.
proof fn choices_grow<Action: Owned>(before: [Span], after: [Span], parts: [Plan<Action>]) {
  require parts.size > 0 and keeps_choices(before, parts[..parts.size - 1])
  require joins_spans(
    before,
    parts[parts.size - 1].alternatives,
    after,
    start_of(parts[..parts.size - 1], parts.size - 1),
  )

  claim keeps_choices(after, parts)
}

// If no step has more wakes left, nor has the run, and if one has fewer then so has the run.
proof fn fewer_wakes<Action: Owned, Result: Owned>(
  before: [Step<Action, Result>],
  after: [Step<Action, Result>],
) {
  require after.size == before.size
  require every i in 0..before.size { wakes_left_for(after[i]) <= wakes_left_for(before[i]) }

  claim after.sum(subject => wakes_left_for(subject))
    <= before.sum(subject => wakes_left_for(subject))
  claim if (any i in 0..before.size { wakes_left_for(after[i]) < wakes_left_for(before[i]) }) {
    after.sum(subject => wakes_left_for(subject)) < before.sum(subject => wakes_left_for(subject))
  }

  if before.size > 0 {
    fewer_wakes(before[..before.size - 1], after[..after.size - 1])
  }
}

// The same goes for the alternatives that could still be dropped.
proof fn fewer_drops(before: [Alternative], after: [Alternative]) {
  require after.size == before.size
  require every k, was in before {
    if was.fate is :dropped(_, _) { after[k].fate is :dropped(_, _) }
  }

  claim drops_left(after) <= drops_left(before)
  claim if (any k, was in before {
    was.fate is not :dropped(_, _) and after[k].fate is :dropped(_, _)
  }) {
    drops_left(after) < drops_left(before)
  }

  if before.size > 0 {
    fewer_drops(before[..before.size - 1], after[..after.size - 1])
  }
}

// If there's work left and nothing is in flight, it's some step's turn.
proof fn something_is_wanted<Action: Owned + Copy, Result: Owned + Copy>(run: Run<Action, Result>) {
  require run.has_kept_order() and not is_contradicted(run.steps, run.alternatives)
  require not has_drop_due(run.steps, run.alternatives)
  require every subject in run.steps { not is_awaited(subject) }
  require if is_going_backward(run.steps, run.cause) {
    any subject in run.steps { remains(subject) }
  } else {
    (run.cause is not none and not has_passed_return(run.steps))
      or any i in 0..run.steps.size { holds_up_do(run.steps, run.alternatives, i) }
  }

  claim any index in 0..run.steps.size {
    run.is_wanted(index, :forward) or run.is_wanted(index, :backward)
  }

  (steps, alternatives) = (run.steps, run.alternatives)
  if is_going_backward(steps, run.cause) {
    first = steps.find_where(subject => remains(subject)) else return
    prove run.is_wanted(last_remaining(steps, first, steps.size), :backward)
    return
  }

  for_unwinding =
    range_list(0, steps.size).first_where(i => is_dropped(alternatives, i) and remains(steps[i]))
  if for_unwinding is some(first) {
    around = alternatives.first_where(
      other => is_inside(other.span, first) and other.fate is :dropped(_, _)
    ) else return
    last = last_remaining(steps, first, around.span.end)
    prove is_next_to_unwind(steps, alternatives, last)
    prove run.is_wanted(last, :backward)
    return
  }

  prove every i in 0..steps.size { not (is_dropped(alternatives, i) and remains(steps[i])) }
  if steps.find_where(subject => may_be_passed_point(subject) and not is_passed_point(subject))
      is some(doubted) {
    prove steps[doubted].forward.sent > 0 and is_chosen(alternatives, doubted)
    prove is_next_to_do(steps, alternatives, doubted)
    prove is_free_to_do(steps, alternatives, doubted)
    prove run.is_wanted(doubted, :forward)
    return
  }

  prove every subject in steps {
    if may_be_passed_point(subject) { is_passed_point(subject) }
  }

  prove every other in alternatives { not may_yet_drop(steps, other) }
  next = range_list(0, steps.size).find_where(i => holds_up_do(steps, alternatives, i)) else return
  prove is_next_to_do(steps, alternatives, next)
  prove is_free_to_do(steps, alternatives, next)
  prove run.is_wanted(next, :forward)
}

// Returns the last step before `end` that remains, if the one at `first` does.
spec fn last_remaining<Action: Owned, Result: Owned>(
  steps: [Step<Action, Result>],
  first: Int,
  end: Int,
) -> Int {
  claim if 0 <= first < end <= steps.size and remains(steps[first]) {
    first <= result < end
      and remains(steps[result])
      and every i in result + 1..end { not remains(steps[i]) }
  }

  if end <= first or first < 0 or end > steps.size { return first }
  if remains(steps[end - 1]) { end - 1 } else { last_remaining(steps, first, end - 1) }
}

// It's never the turn of both a step's action and its compensation.
proof fn one_turn_at_most<Action: Owned + Copy, Result: Owned + Copy>(
  run: Run<Action, Result>,
  index: Int,
) {
  claim not (run.is_wanted(index, :forward) and run.is_wanted(index, :backward))
}

// If nothing has been sent or heard, the run is heading the same way and no action loses its turn.
proof fn no_news_keeps_turns<Action: Owned, Result: Owned>(
  before: [Step<Action, Result>],
  after: [Step<Action, Result>],
  alternatives: [Alternative],
) {
  require forgets_nothing(before, after)
  require every i, was in before {
    after[i].forward.in_doubt == was.forward.in_doubt
      and after[i].backward.sent == was.backward.sent
      and (is_awaited(was) or not is_awaited(after[i]))
  }

  claim can_turn_back(after) == can_turn_back(before)
  claim has_passed_return(after) == has_passed_return(before)
  claim has_turned_back(after, alternatives) == has_turned_back(before, alternatives)
  claim is_contradicted(after, alternatives) == is_contradicted(before, alternatives)
  claim has_drop_due(after, alternatives) == has_drop_due(before, alternatives)
  claim every i in 0..before.size {
    is_held(after, alternatives, i) == is_held(before, alternatives, i)
  }

  claim every i in 0..before.size {
    if is_free_to_do(before, alternatives, i) { is_free_to_do(after, alternatives, i) }
  }

  claim every i in 0..before.size {
    if is_next_to_undo(before, i, before.size) { is_next_to_undo(after, i, after.size) }
  }

  claim every i in 0..before.size {
    if is_next_to_unwind(before, alternatives, i) { is_next_to_unwind(after, alternatives, i) }
  }

  prove every i, was in before {
    remains(after[i]) == remains(was)
      and may_be_passed_point(after[i]) == may_be_passed_point(was)
      and is_passed_point(after[i]) == is_passed_point(was)
  }
}

// Sending actions whose turn it is keeps the order.
proof fn sending_keeps_order<Action: Owned, Result: Owned>(
  before: [Step<Action, Result>],
  after: [Step<Action, Result>],
  alternatives: [Alternative],
) {
  require every other in alternatives { other.span.end <= other.span.choice_end }
  require every subject in before { not may_be_passed_point(subject) or remains(subject) }
  require is_laid_out(before, alternatives) and has_sent_in_order(before, alternatives)
  require has_passed_no_drop(before, alternatives) and not has_drop_due(before, alternatives)
  require every subject in before { subject.forward.phase is not :ended(_) }
  require forgets_nothing(before, after)
  require every i, was in before {
    identical(after[i].forward, was.forward) or is_next_to_do(before, alternatives, i)
  }

  claim has_sent_in_order(after, alternatives)
  claim has_passed_no_drop(after, alternatives)

  // A drop that's waiting has a point of no return in doubt, which holds up all that's after its
  // choice.
  prove every other in alternatives {
    if may_yet_drop(before, other) {
      any i in 0..before.size {
        is_inside(other.span, i) and holds_up_do(before, alternatives, i)
      }
    }
  }
}

// When it's the turn of a step's action, nothing's sent for the dropped steps before it.
proof fn sending_leaves_no_leftovers<Action: Owned + Copy, Result: Owned + Copy>(
  before: Run<Action, Result>,
  after: [Step<Action, Result>],
) {
  require forgets_nothing(before.steps, after)
  require every i, was in before.steps {
    identical(after[i], was) or before.is_wanted(i, :forward) or before.is_wanted(i, :backward)
  }

  claim every index in 0..after.size {
    if before.is_wanted(index, :forward) {
      follows_no_leftovers(after, before.alternatives, index)
        and (not before.has_kept_order() or doubles_nothing(after, before.alternatives, index))
    }
  }
}

// An action whose turn it is was already safe to send, before the run had acted on the time.
proof fn turns_are_safe<Action: Owned + Copy, Result: Owned + Copy>(
  before: [Step<Action, Result>],
  run: Run<Action, Result>,
) {
  require run.steps.size == before.size
    and every i, was in before { only_waited(was, run.steps[i]) }

  claim every index in 0..before.size {
    if run.is_wanted(index, :forward) {
      may_do(before, run.alternatives, index)
        and may_go_forward(before, run.cause, index)
        and (not is_held(before, run.alternatives, index) or may_be_passed_point(before[index]))
    }
  }

  claim every index in 0..before.size {
    if run.is_wanted(index, :backward) {
      may_undo(before, run.cause, index) or may_unwind(before, run.alternatives, index)
    }
  }
}
