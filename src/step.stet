// One step of a run: its action, its compensation, and how far each has got.
part of saga

data Step<Action: Owned, Result: Owned> {
  planned: PlannedStep<Action>,
  forward: Progress<Result>,
  backward: Progress<Result>,
}

fn Step.progress(self, direction: Direction) -> edit Progress<Result> {
  match direction {
    :forward => @forward
    :backward => @backward
  }
}

fn Step.policy(self, direction: Direction) -> Policy {
  match (direction, @planned.undo) {
    (:backward, :by(_, undo_policy)) => undo_policy
    else => @planned.policy
  }
}

fn Step.is_done(self) -> Bool { @forward.has_succeeded() and @backward.sent == 0 }

// Whether the step may have left something that hasn't been compensated for.
fn Step.is_in_effect(self) -> Bool {
  @planned.undo is not :not_needed
    and @forward.may_have_completed()
    and not @backward.has_succeeded()
}

fn Step.may_forbid_return(self) -> Bool {
  @planned.undo is :impossible and @forward.may_have_completed()
}

fn Step.forbids_return(self) -> Bool { @planned.undo is :impossible and @forward.has_succeeded() }

fn Step.is_in_flight(self) -> Bool { @forward.is_in_flight() or @backward.is_in_flight() }

// Whether the steps before this one can be undone, as far as it's concerned.
fn Step.is_unwound(self) -> Bool { not @is_in_effect() and not @is_in_flight() }

// Whether the steps after this one can be done, as far as it's concerned.
fn Step.is_settled(self, standing: Standing) -> Bool {
  match standing {
    :chosen | :on_hold => @forward.has_succeeded()
    :in_reserve => true
    :dropped => @is_unwound()
  }
}

fn Step.has_setback(self, now: Moment) -> Bool {
  @forward.has_setback(now) or @backward.has_setback(now)
}

fn Step.observe(edit self, now: Moment) {
  @forward.observe(@policy(:forward), now)
  @backward.observe(@policy(:backward), now)
}

fn Step.send<Action: Owned + Copy, Result: Owned + Copy>(
  edit self,
  index: Size,
  direction: Direction,
  now: Moment,
) -> Command<Action, Result> {
  action = match (direction, @planned.undo) {
    (:forward, _) => @planned.action
    (:backward, :by(undo, _)) => undo
    (:backward, _) => panic("only a step that has a compensation is ever ready to undo")
  }

  policy = @policy(direction)
  deadline = @progress(direction).send(policy, now)
  ticket = Ticket { step: index, direction, attempt: @progress(direction).sent }
  Command { ticket, name: @planned.name, action, deadline, step_result: @forward.value() }
}
