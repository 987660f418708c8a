// Says where a run stands, and when it next needs attention.
part of saga

pub type Status =
  | running
  | compensating
  // Every choice is done, every other step has succeeded, and every dropped alternative is unwound.
  | completed
  // Every step that may have completed has been compensated.
  | aborted
  | stuck(Stuck)

// Nothing is in flight, and nothing more will be tried. The lists are in the plan's order.
pub data Stuck {
  course: Course,
  // The actions that were given up on, which hold up the rest. A halted run has none.
  blockers: List<Blocker>,
  // What's left if the run goes forward: the steps that haven't succeeded, or have been sent a
  // compensation. Of a choice, it has only the first alternative that isn't dropped. It's empty if
  // the course is backward.
  to_do: List<Text>,
  // What's left if it goes backward: the steps that may have completed, and haven't been
  // compensated. If the course is forward, it has only those of dropped alternatives.
  to_undo: List<Text>,
}

pub data Blocker {
  name: Text,
  // The last attempt, and how it ended. If you do its work by hand, report that it succeeded.
  ticket: Ticket,
  setback: Setback,
  // The attempts that may yet have worked. If you find out by other means, report their outcomes.
  in_doubt: List<Ticket>,
}

pub Status is Shown {
  fn text(self) -> Text {
    match self {
      :running => "running"
      :compensating => "compensating"
      :completed => "completed"
      :aborted => "aborted"
      :stuck(stuck) => "{stuck}"
    }
  }
}

pub Stuck is Shown {
  fn text(self) -> Text {
    blockers = @blockers.map(blocker => "{blocker.name} ({blocker.setback})").join(", ")
    var text = "stuck on {if @course is :halted { "contradictory outcomes" } else { blockers }}"
    if not @to_do.is_empty() { text.add("; to do: {@to_do.join(", ")}") }
    if not @to_undo.is_empty() { text.add("; to undo: {@to_undo.join(", ")}") }
    text
  }
}

pub fn Run.status(self) -> Status {
  // A run that can't go on has finished one way or the other, or else says that it's stuck.
  claim (result is :running) == (@can_go_on() and not is_going_backward(@steps, @cause))
  claim (result is :compensating) == (@can_go_on() and is_going_backward(@steps, @cause))
  claim (result is :completed) == @has_completed()
  claim (result is :aborted) == @has_aborted()

  // A completed run has compensated all that its dropped alternatives may have done, and nothing
  // else.
  claim if result is :completed {
    every i, current in @steps {
      if is_dropped(@alternatives, i) { not remains(current) } else { current.backward.sent == 0 }
    }
  }

  // A stuck run names every step that remains. If it has to go forward, it names just the dropped
  // ones.
  claim if result is :stuck(stuck) {
    (stuck.course is not :forward or has_passed_return(@steps) or @cause is none)
      and (every i, current in @steps {
        if @is_to_undo(i, stuck.course) { stuck.to_undo.has(current.planned.name) }
      })
      and every name in stuck.to_undo {
        any i, current in @steps {
          current.planned.name == name and @is_to_undo(i, stuck.course)
        }
      }
  }

  // It names every step that's still to be done, unless it's going backward, and no others.
  claim if result is :stuck(stuck) {
    (stuck.course is :backward) == is_going_backward(@steps, @cause)
      and (is_going_backward(@steps, @cause) or every i, current in @steps {
        if @is_to_do(i) { stuck.to_do.has(current.planned.name) }
      })
      and (every name in stuck.to_do {
        any i, current in @steps { current.planned.name == name and @is_to_do(i) }
      })
  }

  // Its blockers are the actions whose turn it is, each with its last attempt.
  claim if result is :stuck(stuck) {
    (every blocker in stuck.blockers { @is_blocked_by(blocker) })
      and every index in 0..@steps.size {
        if @is_wanted(index, :forward) or @is_wanted(index, :backward) {
          any blocker in stuck.blockers { blocker.ticket.step == index }
        }
      }
  }

  // Each names just the attempts that may yet have worked, so none is missed when they're settled
  // by hand.
  claim if result is :stuck(stuck) {
    every blocker in stuck.blockers { @names_its_doubts(blocker) }
  }

  // There's always one to deal with, unless the run has been told contradictory things.
  claim if result is :stuck(stuck) {
    (stuck.course is :halted) == is_contradicted(@steps, @alternatives)
      and (stuck.course is not :undecided or not has_passed_return(@steps))
      and (stuck.course is :halted or not @has_kept_order() or stuck.blockers.size > 0)
  }

  course = @course()
  if @check_can_go_on() {
    return if course is :backward { :compensating } else { :running }
  }

  if @check_completed() { return :completed }
  if course is :backward and not @steps.any(other => other.is_in_effect()) { return :aborted }

  prove if course is not :halted and @has_kept_order() {
    any index in 0..@steps.size { @is_wanted(index, :forward) or @is_wanted(index, :backward) }
  } by {
    something_is_wanted(self)
  }

  standings = @standings()
  to_do = names_where(@steps, (index, other) => {
    course is not :backward and standings[index] is :chosen | :on_hold and not other.is_done()
  })

  to_undo = names_where(@steps, (index, other) => {
    (course is not :forward or standings[index] is :dropped) and other.is_in_effect()
  })

  :stuck(Stuck { course, blockers: @blockers(), to_do, to_undo })
}

fn Run.check_completed(self) -> Bool {
  claim result == @has_completed()

  standings = @standings()
  for index, current in @steps {
    if not current.is_settled(standings[index]) { return false }
  }

  @course() is :forward and not @check_can_go_on()
}

fn Run.blockers(self) -> List<Blocker> {
  claim every blocker in result { @is_blocked_by(blocker) and @names_its_doubts(blocker) }
  claim every index in 0..@steps.size {
    every direction: Direction {
      if @is_wanted(index, direction)
          and attempts_of(@steps[index], direction).phase is :given_up(_) {
        any blocker in result { blocker.ticket.step == index }
      }
    }
  }

  var turns = @turns().sorted_by(turn => turn.step)
  turns.dedup()
  prove every step in 0..@steps.size {
    every direction: Direction {
      if @is_wanted(step, direction) { turns.has(Turn { step, direction }) }
    }
  }

  turns.filter_map(turn => {
    Turn { step: index, direction } = turn
    wanted = @steps[index].progress(direction)
    :given_up(setback) = wanted.phase else return none
    in_doubt = wanted.in_doubt.map(attempt => Ticket { step: index, direction, attempt })
    ticket = Ticket { step: index, direction, attempt: wanted.sent }
    Blocker { name: @steps[index].planned.name, ticket, setback, in_doubt }
  })
}

inline fn names_where<Action: Owned, Result: Owned>(
  steps: [Step<Action, Result>],
  matches: fn(Size, Step<Action, Result>) -> Bool,
) -> List<Text> {
  var names = List<Text>()
  for index, current in steps {
    if matches(index, current) { names.push(current.planned.name) }
  }

  names
}

// Returns when to call `advance` if no outcome arrives first, which is `now` if it's already due.
// It's none once the run has finished or is stuck.
pub fn Run.wake_at(self, now: Moment) -> Moment? {
  claim (result is not none) == @can_go_on()

  // It's the first time at which something is due.
  claim if result is some(wake) { @is_due(wake) }
  claim if result is some(wake) {
    (wake == now and has_drop_due(@steps, @alternatives)) or any index in 0..@steps.size {
      @due_at(index, :forward, now) == wake or @due_at(index, :backward, now) == wake
    }
  }

  claim every index in 0..@steps.size {
    every direction: Direction { is_no_later(result, @due_at(index, direction, now)) }
  }

  claim if has_drop_due(@steps, @alternatives) { result == now }

  // Whatever times it was given before, it never puts off an attempt by more than the longest pause
  // of that action's own policy.
  claim every index, current in @steps {
    every direction: Direction {
      if @is_wanted(index, direction) and attempts_of(current, direction).phase is :resting(_) {
        is_no_later(result, now + policy_of(current, direction).max_delay)
      }
    }
  }

  if @check_drop_due() { return now }

  // An attempt in flight is always seen through, but the next only counts if it's still wanted.
  var earliest: Moment? = none
  for at, current in @steps {
    invariant every i in 0..at {
      every direction: Direction {
        if attempts_of(@steps[i], direction).phase is :awaiting(_) | :ended(_) {
          is_no_later(earliest, @due_at(i, direction, now))
        }
      }
    }

    earliest = earlier(earliest, current.forward.setback_at(now))
    earliest = earlier(earliest, current.backward.setback_at(now))
  }

  turns = @turns()

  spec in_flight = earliest
  for at, turn in turns {
    invariant is_no_later(earliest, in_flight)
    invariant every seen in turns[..at] {
      is_no_later(earliest, @due_at(seen.step, seen.direction, now))
    }

    wanted = @steps[turn.step]
    policy = wanted.policy(turn.direction)
    earliest = earlier(earliest, wanted.progress(turn.direction).next_attempt_at(policy, now))
  }

  earliest
}

fn earlier(a: Moment?, b: Moment?) -> Moment? {
  if a is some(first) and b is some(second) { min(first, second) } else { a else b }
}

fn Run.check_can_go_on(self) -> Bool {
  claim result == @can_go_on()

  // Whether there's a time to wake at doesn't depend on what time it is.
  @wake_at(Moment.epoch()) is not none
}
