// `advance` acts on the time, makes the drops that are due, and then sends what is due. The first
// and last of those parts are here, and `make_drops` is in choices.stet.
part of saga

// Times out what is overdue, and decides whether to retry after each setback. Giving up on a step
// dooms the alternative around it, or else gives the run its cause.
fn Run.observe(edit self, now: Moment) {
  claim @steps.size == old @steps.size
  claim every i, before in old @steps { only_waited(before, @steps[i]) }
  claim every i, before in old @steps { kept_time(before, @steps[i], now) }
  claim if old @cause is not none { @cause == old @cause }
  claim if old @cause is none and @cause is some(cause) {
    is_explained(@steps, @alternatives, cause)
  }

  claim @alternatives.size == old @alternatives.size and every k, was in old @alternatives {
    @alternatives[k].span == was.span
      and if was.fate is :kept {
        @alternatives[k].fate is not :dropped(_, _)
          and is_doomed_for_a_reason(
            old @steps,
            @steps,
            old @alternatives,
            k,
            @alternatives[k].fate,
          )
      } else {
        @alternatives[k].fate == was.fate
      }
  }

  claim every current in @steps { current.forward.phase is not :ended(_) }
  claim if (old self).has_kept_order() { @has_kept_order() }
  claim if (old self).has_new_setback(now) {
    @wakes_left() < (old self).wakes_left()
  } else {
    identical(self, old self)
  }

  for index, edit current in @steps {
    if not current.has_setback(now) { continue }

    had_given_up = current.forward.phase is :given_up(_)
    current.observe(now)
    if not had_given_up and current.forward.phase is :given_up(setback) {
      has_fallback = doom_around(edit @alternatives, GivenUp { step: index, setback })
      if @cause is none and not has_fallback { @cause = :gave_up(current.planned.name, setback) }
    }
  }

  proof fewer_wakes(old @steps, @steps)
  proof fewer_drops(old @alternatives, @alternatives)
}

// Sends each action whose turn it is, unless it's in flight, resting or given up on.
fn Run.send_wanted(edit self, now: Moment) -> List<Command<Action, Result>> {
  proved require not has_drop_due(@steps, @alternatives)
  proved require every current in @steps { current.forward.phase is not :ended(_) }
  claim @cause == old @cause
    and @alternatives == old @alternatives
    and forgets_nothing(old @steps, @steps)
  claim not has_drop_due(@steps, @alternatives)
  claim if (old self).has_kept_order() { @has_kept_order() }
  claim every command in result {
    (old self).is_wanted(command.ticket.step, command.ticket.direction)
      and is_on_record(@steps, command)
      and is_just_sent(@steps, command, now)
      and not (old self).is_sent(command.ticket)
  }

  claim every index, before in old @steps {
    every direction: Direction {
      (was, after) = (attempts_of(before, direction), attempts_of(@steps[index], direction))
      if (old self).is_wanted(index, direction) and has_rested(before, direction, now) {
        has_command(result, index, direction)
          and after.phase is :awaiting(_)
          and after.made_attempt(was, now)
      } else {
        not has_command(result, index, direction) and identical(after, was)
      }
    }
  }

  claim every command in result {
    if command.ticket.direction is :forward {
      follows_no_leftovers(@steps, @alternatives, command.ticket.step)
        and (not (old self).has_kept_order()
          or doubles_nothing(@steps, @alternatives, command.ticket.step))
    }
  }

  claim if has_turned_back(old @steps, @alternatives) { has_turned_back(@steps, @alternatives) }
  claim has_no_repeats(result)
  claim @has_sent_all_due(now)
  claim @wakes_left() <= (old self).wakes_left()
  claim if not (old self).has_sent_all_due(now) { @wakes_left() < (old self).wakes_left() }
  claim if (old self).has_sent_all_due(now) { result.is_empty() and identical(self, old self) }

  turns = @turns()
  commands = send_due(edit @steps, turns, now)
  prove every i in 0..@steps.size {
    every direction: Direction {
      if @is_wanted(i, direction) { (old self).is_wanted(i, direction) }
    }
  }

  prove if (old self).has_kept_order() { @has_kept_order() } by {
    sending_keeps_order(old @steps, @steps, @alternatives)
  }

  proof sending_leaves_no_leftovers(old self, @steps)
  proof fewer_wakes(old @steps, @steps)
  commands
}

fn send_due<Action: Owned + Copy, Result: Owned + Copy>(
  edit steps: [Step<Action, Result>],
  turns: [Turn],
  now: Moment,
) -> List<Command<Action, Result>> {
  proved require every turn in turns { turn.step < steps.size }
  proved require every turn in turns {
    every other in turns { other.step != turn.step or other.direction == turn.direction }
  }

  claim forgets_nothing(old steps, steps)
  claim has_no_repeats(result)
  claim every command in result {
    Ticket { step, direction, attempt } = command.ticket
    turns.has(Turn { step, direction })
      and is_on_record(steps, command)
      and is_just_sent(steps, command, now)
      and attempt > attempts_of((old steps)[step], direction).sent
  }

  claim every turn in turns {
    if has_rested((old steps)[turn.step], turn.direction, now) {
      has_command(result, turn.step, turn.direction)
    }
  }

  claim every i, current in steps {
    current.backward.sent == (old steps)[i].backward.sent
      or (turns.has(Turn { step: i, direction: :backward }) and current.planned.undo is :by(_, _))
  }

  claim every index, before in old steps {
    every way: Direction {
      (was, after) = (attempts_of(before, way), attempts_of(steps[index], way))
      if has_command(result, index, way) {
        has_rested(before, way, now)
          and after.phase is :awaiting(_)
          and after.made_attempt(was, now)
          and after.wakes_left(policy_of(before, way)) < was.wakes_left(policy_of(before, way))
      } else {
        identical(after, was)
      }
    }
  }

  var commands = List<Command<Action, Result>>()
  for turn in turns {
    // A step only changes when its command is added.
    invariant every i, current in steps {
      identical(current, (old steps)[i]) or commands.any(command => command.ticket.step == i)
    }

    edit current = steps[turn.step]
    if current.progress(turn.direction).is_due(current.policy(turn.direction), now) {
      commands.push(current.send(turn.step, turn.direction, now))
    }
  }

  commands
}
