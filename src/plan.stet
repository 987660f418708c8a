// Describes a job's steps, and which of them follow which.
part of saga

type Undo<Action: Owned> = by(action: Action, policy: Policy) | not_needed | impossible

data PlannedStep<Action: Owned> {
  name: Text,
  action: Action,
  policy: Policy,
  undo: Undo<Action>,
  rank: Int,
}

// A plan is a flat list, however deeply it's nested. The steps are listed as they were written, and
// ranked as if the branches of each parallel group had been written in the opposite order. So one
// step follows another exactly when it has both a later place and a higher rank.
pub type Plan<Action: Owned> { steps: List<PlannedStep<Action>> = [], lowest_rank: Int = 0 }
  claim every planned in @steps { @lowest_rank <= planned.rank < @lowest_rank + @steps.size }
  claim -@steps.size <= @lowest_rank <= 0

// A step that the action `undo` compensates for. That has the step's own policy unless it's given
// another.
pub fn step<Action: Owned>(
  name: Str,
  take action: Action,
  take undo: Action,
  policy: Policy = Policy {},
  undo_policy: Policy? = none,
) -> Plan<Action> {
  single_step(name, action, policy, :by(undo, undo_policy else policy))
}

// A step that leaves nothing to compensate for, such as fetching a quote.
pub fn step_without_undo<Action: Owned>(
  name: Str,
  take action: Action,
  policy: Policy = Policy {},
) -> Plan<Action> {
  single_step(name, action, policy, :not_needed)
}

// A step that can't be undone. While it may have completed, no other step is undone either.
pub fn point_of_no_return<Action: Owned>(
  name: Str,
  take action: Action,
  policy: Policy = Policy {},
) -> Plan<Action> {
  single_step(name, action, policy, :impossible)
}

// Each of these starts once all those before it have succeeded.
pub fn sequence<Action: Owned>(take plans: List<Plan<Action>>) -> Plan<Action> {
  var whole = Plan<Action> {}
  for plan in take plans { whole.add_after(plan) }
  whole
}

// These start together, and none of them waits for another.
pub fn parallel<Action: Owned>(take branches: List<Plan<Action>>) -> Plan<Action> {
  var whole = Plan<Action> {}
  for branch in take branches { whole.add_beside(branch) }
  whole
}

fn single_step<Action: Owned>(
  name: Str,
  take action: Action,
  policy: Policy,
  take undo: Undo<Action>,
) -> Plan<Action> {
  Plan { steps: [PlannedStep { name, action, policy, undo, rank: 0 }] }
}

fn Plan.add_after(edit self, take other: Plan<Action>) {
  claim joins(old @steps, old other.steps, @steps)
  claim every i in 0..old @steps.size {
    every j in old @steps.size..@steps.size { @steps[i].rank < @steps[j].rank }
  }

  @steps.append(other.ranked_from(@lowest_rank + @steps.size))
}

fn Plan.add_beside(edit self, take other: Plan<Action>) {
  claim joins(old @steps, old other.steps, @steps)
  claim every i in 0..old @steps.size {
    every j in old @steps.size..@steps.size { @steps[i].rank > @steps[j].rank }
  }

  @lowest_rank -= other.steps.size
  @steps.append(other.ranked_from(@lowest_rank))
}

inline fn Plan.ranked_from(take self, lowest_rank: Int) -> List<PlannedStep<Action>> {
  shift = lowest_rank - @lowest_rank
  var steps = take @steps
  for edit planned in steps { planned.rank += shift }
  steps
}

// Whether `whole` is the steps of `first` and then those of `second`, each in the order that it
// had.
spec fn joins<Action: Owned>(
  first: [PlannedStep<Action>],
  second: [PlannedStep<Action>],
  whole: [PlannedStep<Action>],
) -> Bool {
  whole.size == first.size + second.size
    and identical(whole[..first.size], first)
    and every i, planned in second {
      moved = whole[first.size + i]
      identical(PlannedStep { ..moved, rank: planned.rank }, planned)
        and moved.rank - whole[first.size].rank == planned.rank - second[0].rank
    }
}
