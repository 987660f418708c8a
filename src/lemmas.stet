// Facts that the proofs need along the way. No caller relies on them.
part of saga

// Adding a part to a group makes a group.
proof fn group_grows<Action: Owned>(
  before: [PlannedStep<Action>],
  after: [PlannedStep<Action>],
  parts: [Plan<Action>],
  in_turn: Bool,
) {
  require parts.size > 0 and is_group(before, parts[..parts.size - 1], in_turn)
  require joins(before, parts[parts.size - 1].steps, after)
  require every i in 0..before.size {
    every j in before.size..after.size { (after[i].rank < after[j].rank) == in_turn }
  }

  claim is_group(after, parts, in_turn)
}

// If no step has more wakes left, nor has the run, and if one has fewer then so has the run.
proof fn fewer_wakes<Action: Owned, Result: Owned>(
  before: [Step<Action, Result>],
  after: [Step<Action, Result>],
) {
  require after.size == before.size
  require every i in 0..before.size { wakes_left_for(after[i]) <= wakes_left_for(before[i]) }

  claim after.sum(subject => wakes_left_for(subject))
    <= before.sum(subject => wakes_left_for(subject))
  claim if (any i in 0..before.size { wakes_left_for(after[i]) < wakes_left_for(before[i]) }) {
    after.sum(subject => wakes_left_for(subject)) < before.sum(subject => wakes_left_for(subject))
  }

  if before.size > 0 {
    fewer_wakes(before[..before.size - 1], after[..after.size - 1])
  }
}

// If there's work left and nothing is in flight, it's some step's turn.
proof fn something_is_wanted<Action: Owned + Copy, Result: Owned + Copy>(run: Run<Action, Result>) {
  claim if (any subject in run.steps { not has_worked(subject.forward) }) {
    any index in 0..run.steps.size { is_next_to_do(run.steps, index) }
  }

  claim if (any subject in run.steps { remains(subject) })
      and (every subject in run.steps { not is_awaited(subject) }) {
    any index in 0..run.steps.size { is_next_to_undo(run.steps, index) }
  }

  claim every index, subject in run.steps {
    if run.has_kept_order() and may_be_final(subject) and not has_worked(subject.forward) {
      is_next_to_do(run.steps, index)
    }
  }
}
