// The terms for claims about time: what a run is waiting for, and how long it can go on.
part of saga

spec fn policy_of<Action: Owned, Result: Owned>(
  subject: Step<Action, Result>,
  direction: Direction,
) -> Policy {
  if direction is :backward and subject.planned.undo is :by(_, policy) { return policy }
  subject.planned.policy
}

spec fn has_rested<Action: Owned, Result: Owned>(
  subject: Step<Action, Result>,
  direction: Direction,
  now: Moment,
) -> Bool {
  attempts_of(subject, direction).has_rested(policy_of(subject, direction), now)
}

spec fn kept_time<Action: Owned, Result: Owned>(
  before: Step<Action, Result>,
  after: Step<Action, Result>,
  now: Moment,
) -> Bool {
  after.forward.kept_time(before.forward, policy_of(before, :forward), now)
    and after.backward.kept_time(before.backward, policy_of(before, :backward), now)
}

// An attempt is in flight or has just ended, or the action is wanted and has attempts left.
spec fn Run.is_under_way(self, index: Int, direction: Direction) -> Bool {
  subject = @steps.get(index) else return false
  match attempts_of(subject, direction).phase {
    :awaiting(_) | :ended(_) => true
    :ready | :resting(_) => @is_wanted(index, direction)
    :given_up(_) | :succeeded(_) => false
  }
}

pub spec fn Run.can_go_on(self) -> Bool {
  has_drop_due(@steps, @alternatives) or any index in 0..@steps.size {
    @is_under_way(index, :forward) or @is_under_way(index, :backward)
  }
}

// Returns when an action that's under way next needs attention, which is never before `now`.
spec fn Run.due_at(self, index: Int, direction: Direction, now: Moment) -> Moment? {
  if not @is_under_way(index, direction) { return none }
  match attempts_of(@steps[index], direction).phase {
    :awaiting(deadline) if deadline > now => deadline
    :resting(until) if not has_rested(@steps[index], direction, now) => until
    else => now
  }
}

pub spec fn Run.is_due(self, now: Moment) -> Bool {
  has_drop_due(@steps, @alternatives) or any index in 0..@steps.size {
    @due_at(index, :forward, now) == now or @due_at(index, :backward, now) == now
  }
}

// None means never.
spec fn is_no_later(time: Moment?, limit: Moment?) -> Bool {
  latest = limit else return true
  time is some(moment) and moment <= latest
}

// The action is wanted, and has no pause to wait out.
pub spec fn Run.is_ready(self, index: Int, direction: Direction) -> Bool {
  @is_wanted(index, direction) and attempts_of(@steps[index], direction).phase is :ready
}

pub spec fn Run.has_new_setback(self, now: Moment) -> Bool {
  opaque

  any current in @steps {
    current.forward.new_setback(now) is not none or current.backward.new_setback(now) is not none
  }
}

// There's a setback to act on, or an alternative to drop.
pub spec fn Run.has_news(self, now: Moment) -> Bool {
  @has_new_setback(now) or has_drop_due(@steps, @alternatives)
}

// No action whose turn it is could be sent at this time.
spec fn Run.has_sent_all_due(self, now: Moment) -> Bool {
  opaque

  every index in 0..@steps.size {
    every direction: Direction {
      if @is_wanted(index, direction) { not has_rested(@steps[index], direction, now) }
    }
  }
}

spec fn wakes_left_for<Action: Owned, Result: Owned>(subject: Step<Action, Result>) -> Int {
  subject.forward.wakes_left(policy_of(subject, :forward))
    + subject.backward.wakes_left(policy_of(subject, :backward))
}

// Returns the most times that the run can ask to be woken, unless it's given more attempts.
pub spec fn Run.wakes_left(self) -> Int {
  opaque

  claim result >= 0

  @steps.sum(subject => wakes_left_for(subject)) + drops_left(@alternatives)
}

spec fn drops_left(alternatives: [Alternative]) -> Int {
  alternatives.count(other => other.fate is not :dropped(_, _))
}
