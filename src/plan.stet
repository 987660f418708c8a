// Describes a job's steps, and which of them follow which.
part of saga

type Undo<Action: Owned> = by(action: Action, policy: Policy) | not_needed | impossible

data PlannedStep<Action: Owned> {
  name: Text,
  action: Action,
  policy: Policy,
  undo: Undo<Action>,
  rank: Int,
}

// Where an alternative is in a plan. Its steps are those in `start..end`, and the later
// alternatives of its choice have those in `end..choice_end`.
data Span { start: Size, end: Size, choice_end: Size }

fn Span.holds(self, index: Int) -> Bool { @start <= index < @end }

// A plan is a flat list, however deeply it's nested. The steps are listed as they were written, and
// ranked as if the branches of each parallel group had been written in the opposite order. So one
// step follows another exactly when it has both a later place and a higher rank. A choice's
// alternatives are ranked as a sequence.
pub type Plan<Action: Owned> {
  steps: List<PlannedStep<Action>> = [],
  lowest_rank: Int = 0,
  // The alternatives that aren't the last of their choice. Each is listed after those inside it.
  alternatives: List<Span> = [],
}
  claim every planned in @steps { @lowest_rank <= planned.rank < @lowest_rank + @steps.size }
  claim -@steps.size <= @lowest_rank <= 0
  claim every span in @alternatives { is_ranked_as_a_choice(@steps, span) }
  claim every k, span in @alternatives {
    every j in 0..k { is_apart_or_within(@alternatives[j], span) }
  }

// A step that the action `undo` compensates for. That has the step's own policy unless it's given
// another.
pub fn step<Action: Owned>(
  name: Str,
  take action: Action,
  take undo: Action,
  policy: Policy = Policy {},
  undo_policy: Policy? = none,
) -> Plan<Action> {
  claim is_only_step(result, name, old action, policy)
  claim result.steps[0].undo is :by(its_undo, its_policy)
    and identical(its_undo, old undo)
    and its_policy == (undo_policy else policy)

  single_step(name, action, policy, :by(undo, undo_policy else policy))
}

// A step that leaves nothing to compensate for, such as fetching a quote.
pub fn step_without_undo<Action: Owned>(
  name: Str,
  take action: Action,
  policy: Policy = Policy {},
) -> Plan<Action> {
  claim is_only_step(result, name, old action, policy) and result.steps[0].undo is :not_needed

  single_step(name, action, policy, :not_needed)
}

// A step that can't be undone. While it may have completed, the run doesn't turn back and no
// alternative around it is dropped. Other alternatives are still dropped and unwound.
pub fn point_of_no_return<Action: Owned>(
  name: Str,
  take action: Action,
  policy: Policy = Policy {},
) -> Plan<Action> {
  claim is_only_step(result, name, old action, policy) and result.steps[0].undo is :impossible

  single_step(name, action, policy, :impossible)
}

// Each of these starts once all those before it have succeeded.
pub fn sequence<Action: Owned>(take plans: List<Plan<Action>>) -> Plan<Action> {
  claim is_group(result.steps, old plans, in_turn: true)
  claim keeps_choices(result.alternatives, old plans)
  claim every k in 0..=old plans.size { is_split_at(result.steps, start_of(old plans, k)) }
  claim every k in 0..=old plans.size {
    cuts_no_choice(result.alternatives, start_of(old plans, k))
  }

  var whole = Plan<Action> {}
  for at, plan in take plans {
    // So far, it's the sequence of the plans before this one.
    invariant is_group(whole.steps, (old plans)[..at], in_turn: true)

    // It has their choices too.
    invariant keeps_choices(whole.alternatives, (old plans)[..at])
    invariant whole.steps.size == start_of(old plans, at)

    // Each of those plans waits for the ones before it.
    invariant every k in 0..=at { is_split_at(whole.steps, start_of(old plans, k)) }

    spec spans = whole.alternatives
    whole.add_after(plan)
    proof choices_grow(spans, whole.alternatives, (old plans)[..at + 1])
  }

  whole
}

// These start together, and none of them waits for another.
pub fn parallel<Action: Owned>(take branches: List<Plan<Action>>) -> Plan<Action> {
  claim is_group(result.steps, old branches, in_turn: false)
  claim keeps_choices(result.alternatives, old branches)

  var whole = Plan<Action> {}
  for at, branch in take branches {
    // So far, it's the group of the branches before this one.
    invariant is_group(whole.steps, (old branches)[..at], in_turn: false)

    // It has their choices too.
    invariant keeps_choices(whole.alternatives, (old branches)[..at])

    spec before = whole.steps
    spec spans = whole.alternatives
    whole.add_beside(branch)
    proof choices_grow(spans, whole.alternatives, (old branches)[..at + 1])
    proof group_grows(before, whole.steps, (old branches)[..at + 1], in_turn: false)
  }

  whole
}

// These are tried one at a time, until one has wholly succeeded. Giving up on a step of any but the
// last drops that alternative, and the next starts once it has been unwound.
pub fn choice<Action: Owned>(take alternatives: List<Plan<Action>>) -> Plan<Action> {
  spec inner = spans_before(old alternatives, old alternatives.size)

  claim is_group(result.steps, old alternatives, in_turn: true)
  claim result.alternatives.size == inner + max(old alternatives.size - 1, 0)
    and keeps_choices(result.alternatives[..inner], old alternatives)
    and every k in 0..old alternatives.size - 1 {
      is_span_of(result.alternatives[inner + k], old alternatives, k)
    }

  sizes = alternatives.map(alternative => alternative.steps.size)
  var whole = sequence(alternatives), start = 0
  spec ranked = whole.steps
  spec nested = whole.alternatives
  for at in 1..sizes.size {
    invariant identical(whole.steps, ranked) and start == start_of(old alternatives, at - 1)
    invariant whole.alternatives.size == inner + at - 1 and whole.alternatives[..inner] == nested
    invariant every k in 0..at - 1 {
      is_span_of(whole.alternatives[inner + k], old alternatives, k)
    }

    invariant every k in inner..whole.alternatives.size { whole.alternatives[k].end <= start }

    end = start + sizes[at - 1]
    whole.alternatives.push(Span { start, end, choice_end: whole.steps.size })
    start = end
  }

  whole
}

// A plan that the run can do without. If that's dropped, the run unwinds it and carries on.
pub fn optional<Action: Owned>(take plan: Plan<Action>) -> Plan<Action> {
  claim result.steps.size == old plan.steps.size
    and holds_part(result.steps, 0, old plan.steps, in_turn: true)
  claim result.alternatives
    == old plan.alternatives
      + [Span { start: 0, end: result.steps.size, choice_end: result.steps.size }]

  choice([plan, Plan<Action> {}])
}

fn single_step<Action: Owned>(
  name: Str,
  take action: Action,
  policy: Policy,
  take undo: Undo<Action>,
) -> Plan<Action> {
  Plan { steps: [PlannedStep { name, action, policy, undo, rank: 0 }] }
}

fn Plan.add_after(edit self, take other: Plan<Action>) {
  claim joins(old @steps, old other.steps, @steps)
  claim every i in 0..old @steps.size {
    every j in old @steps.size..@steps.size { @steps[i].rank < @steps[j].rank }
  }

  claim joins_spans(old @alternatives, old other.alternatives, @alternatives, old @steps.size)

  @alternatives.append(moved_by(other.alternatives, @steps.size))
  @steps.append(other.ranked_from(@lowest_rank + @steps.size))
}

fn Plan.add_beside(edit self, take other: Plan<Action>) {
  claim joins(old @steps, old other.steps, @steps)
  claim every i in 0..old @steps.size {
    every j in old @steps.size..@steps.size { @steps[i].rank > @steps[j].rank }
  }

  claim joins_spans(old @alternatives, old other.alternatives, @alternatives, old @steps.size)

  @alternatives.append(moved_by(other.alternatives, @steps.size))
  @lowest_rank -= other.steps.size
  @steps.append(other.ranked_from(@lowest_rank))
}

inline fn Plan.ranked_from(take self, lowest_rank: Int) -> List<PlannedStep<Action>> {
  shift = lowest_rank - @lowest_rank
  var steps = take @steps
  for edit planned in steps { planned.rank += shift }
  steps
}

inline fn moved_by(spans: [Span], places: Size) -> List<Span> {
  spans.map(span => Span {
    start: span.start + places,
    end: span.end + places,
    choice_end: span.choice_end + places,
  })
}

// Whether `whole` is the steps of `first` and then those of `second`, each in the order that it
// had.
spec fn joins<Action: Owned>(
  first: [PlannedStep<Action>],
  second: [PlannedStep<Action>],
  whole: [PlannedStep<Action>],
) -> Bool {
  whole.size == first.size + second.size
    and identical(whole[..first.size], first)
    and every i, planned in second {
      moved = whole[first.size + i]
      identical(PlannedStep { ..moved, rank: planned.rank }, planned)
        and moved.rank - whole[first.size].rank == planned.rank - second[0].rank
    }
}

spec fn is_only_step<Action: Owned>(
  plan: Plan<Action>,
  name: Str,
  action: Action,
  policy: Policy,
) -> Bool {
  plan.steps.size == 1
    and plan.steps[0].name == name
    and identical(plan.steps[0].action, action)
    and plan.steps[0].policy == policy
    and plan.alternatives.size == 0
}

// Whether the step at `later` has to wait for the one at `earlier`.
spec fn waits_for<Action: Owned>(steps: [PlannedStep<Action>], later: Int, earlier: Int) -> Bool {
  0 <= earlier < later < steps.size and steps[earlier].rank < steps[later].rank
}

// Every step from this place on waits for every step before it.
spec fn is_split_at<Action: Owned>(steps: [PlannedStep<Action>], place: Int) -> Bool {
  0 <= place <= steps.size and every earlier in 0..place {
    every later in place..steps.size { steps[earlier].rank < steps[later].rank }
  }
}

// Each choice lies wholly on one side of this place.
spec fn cuts_no_choice(spans: [Span], place: Int) -> Bool {
  every span in spans { span.choice_end <= place or place <= span.start }
}

// The two alternatives share no step, or else the whole of the first one's choice is in the second.
spec fn is_apart_or_within(first: Span, second: Span) -> Bool {
  first.end <= second.start
    or second.end <= first.start
    or (second.start <= first.start and first.choice_end <= second.end)
}

// The later alternatives wait for this one, and a step after its choice waits for all or none of
// them.
spec fn is_ranked_as_a_choice<Action: Owned>(steps: [PlannedStep<Action>], span: Span) -> Bool {
  span.start <= span.end <= span.choice_end <= steps.size
    and (every earlier in span.start..span.end {
      every later in span.end..span.choice_end { steps[earlier].rank < steps[later].rank }
    })
    and every earlier in span.start..span.choice_end {
      every later in span.choice_end..steps.size {
        (steps[earlier].rank < steps[later].rank) == (steps[span.start].rank < steps[later].rank)
      }
    }
}

// Returns where the steps of `parts[k]` begin in a group that's made of `parts`.
spec fn start_of<Action: Owned>(parts: [Plan<Action>], k: Int) -> Int {
  claim result >= 0

  if k <= 0 or k > parts.size { 0 } else { start_of(parts, k - 1) + parts[k - 1].steps.size }
}

// Whether `whole` has just the steps of `parts`, as they were written. Within a part, a step waits
// for just those that it did. It waits for every step of the earlier parts if they're taken in
// turn, and otherwise for none.
spec fn is_group<Action: Owned>(
  whole: [PlannedStep<Action>],
  parts: [Plan<Action>],
  in_turn: Bool,
) -> Bool {
  whole.size == start_of(parts, parts.size)
    and every k, member in parts { holds_part(whole, start_of(parts, k), member.steps, in_turn) }
}

spec fn holds_part<Action: Owned>(
  whole: [PlannedStep<Action>],
  start: Int,
  steps: [PlannedStep<Action>],
  in_turn: Bool,
) -> Bool {
  0 <= start <= whole.size - steps.size and every i, planned in steps {
    identical(PlannedStep { ..whole[start + i], rank: planned.rank }, planned)
      and (every j in 0..i {
        waits_for(whole, start + i, start + j) == waits_for(steps, i, j)
      })
      and (every j in 0..start { waits_for(whole, start + i, j) == in_turn })
  }
}

// Returns how many spans the parts before `parts[k]` have.
spec fn spans_before<Action: Owned>(parts: [Plan<Action>], k: Int) -> Int {
  claim result >= 0

  if k <= 0 or k > parts.size {
    0
  } else {
    spans_before(parts, k - 1) + parts[k - 1].alternatives.size
  }
}

// Whether `whole` has just the spans of `parts`, in order, and each around the steps that it was.
spec fn keeps_choices<Action: Owned>(whole: [Span], parts: [Plan<Action>]) -> Bool {
  whole.size == spans_before(parts, parts.size) and every k, member in parts {
    holds_spans(whole, spans_before(parts, k), member.alternatives, start_of(parts, k))
  }
}

spec fn joins_spans(first: [Span], second: [Span], whole: [Span], places: Int) -> Bool {
  whole.size == first.size + second.size
    and whole[..first.size] == first
    and holds_spans(whole, first.size, second, places)
}

// Whether `whole` has these spans from `at` on, moved along by so many places.
spec fn holds_spans(whole: [Span], at: Int, spans: [Span], places: Int) -> Bool {
  0 <= at <= whole.size - spans.size and every i, span in spans {
    moved = whole[at + i]
    moved.start == span.start + places
      and moved.end == span.end + places
      and moved.choice_end == span.choice_end + places
  }
}

// Whether this is where `parts[k]` is, in a choice among `parts`.
spec fn is_span_of<Action: Owned>(span: Span, parts: [Plan<Action>], k: Int) -> Bool {
  span.start == start_of(parts, k)
    and span.end == start_of(parts, k + 1)
    and span.choice_end == start_of(parts, parts.size)
}
