// Laws about whole runs. This file is only here for its proofs, so the package's users can't import
// it.
import json
import ./saga { Outcome, Run, Ticket }

// Everything that can happen to a run.
pub type Event =
  | advance(Moment)
  | report(Ticket, Outcome<Int>)
  | abort
  | retry
  | retry_step(Text)
  | reissue
  | skip(Text)

inline fn apply(edit run: Run<Int, Int>, event: Event) {
  match event {
    :advance(now) => _ = run.advance(now)
    :report(ticket, outcome) => run.report(ticket, outcome) catch _ {}
    :abort => _ = run.abort()
    :retry => run.retry()
    :retry_step(name) => _ = run.retry_step(name)
    :reissue => run.reissue()
    :skip(name) => _ = run.skip(name)
  }
}

// The event tells the run that this command had no effect. A report whose own ticket hasn't gone
// out yet tells it nothing.
spec fn reports_failure(event: Event, sent: Ticket, run: Run<Int, Int>) -> Bool {
  match event {
    :report(ticket, :failed | :refused) => ticket == sent
    :report(ticket, :none_worked) => run.is_sent(ticket) and saga.is_up_to(sent, ticket)
    else => false
  }
}

spec fn reports_compensation(events: [Event], step: Int) -> Bool {
  any event in events {
    event is :report(ticket, :succeeded(_))
      and ticket.step == step
      and ticket.direction is :backward
  }
}

spec fn reports_passing(events: [Event], run: Run<Int, Int>) -> Bool {
  any event in events {
    event is :report(ticket, :succeeded(_))
      and ticket.direction is :forward
      and run.is_point_of_no_return(ticket.step)
  }
}

// Once a step's command has gone out, the run never says that it's aborted unless it has been told
// that the command had no effect or that the step was compensated, or the step has nothing to undo.
pub fn leaves_nothing_behind(
  edit run: Run<Int, Int>,
  now: Moment,
  pick: Size,
  events: [Event],
) -> ProofOnly<Bool> {
  claim result

  sent = run.advance(now).get(pick)?.ticket else return proof_only(true)
  if sent.direction is :backward { return proof_only(true) }

  spec is_exempt = run.has_nothing_to_undo(sent.step)
  spec var is_ruled_out = false
  for at, event in events {
    invariant run.is_in_doubt(sent) or is_ruled_out
    invariant not run.is_compensated(sent.step) or reports_compensation(events[..at], sent.step)

    spec is_ruled_out = is_ruled_out or reports_failure(event, sent, run)
    apply(edit run, event)
  }

  status = run.status()
  proof_only(
    status is not :aborted or is_exempt or is_ruled_out or reports_compensation(events, sent.step)
  )
}

// Once the command for a point of no return has gone out, the run never sends a compensation unless
// it has been told that the command had no effect, or it's unwinding a dropped alternative that
// doesn't hold that point.
pub fn never_turns_back(
  edit run: Run<Int, Int>,
  now: Moment,
  pick: Size,
  events: [Event],
  later: Moment,
) -> ProofOnly<Bool> {
  claim result

  sent = run.advance(now).get(pick)?.ticket else return proof_only(true)
  spec is_point_of_no_return = run.is_point_of_no_return(sent.step)
  spec var is_ruled_out = false
  for event in events {
    invariant run.is_in_doubt(sent) or is_ruled_out

    spec is_ruled_out = is_ruled_out or reports_failure(event, sent, run)
    apply(edit run, event)
  }

  commands = run.advance(later)
  proof_only(
    not is_point_of_no_return or is_ruled_out or every command in commands {
      command.ticket.direction is :forward
        or (run.is_dropped(command.ticket.step) and not run.is_dropped(sent.step))
    }
  )
}

// After an abort that was accepted, no step's action is ever sent again. After one that was
// undecided, only a point of no return that was then in doubt is. The one thing that can change
// that is being told that a point of no return succeeded.
pub fn never_forgets_an_abort(
  edit run: Run<Int, Int>,
  events: [Event],
  later: Moment,
) -> ProofOnly<Bool> {
  claim result

  answer = run.abort()
  if answer is :too_late { return proof_only(true) }

  spec aborted = run
  for at, event in events {
    invariant run.cause is not none
    invariant every step: Int {
      run.is_point_of_no_return(step) == aborted.is_point_of_no_return(step)
    }

    invariant reports_passing(events[..at], aborted)
      or (not run.has_passed_any() and every step: Int {
        if run.may_have_passed(step) { aborted.may_have_passed(step) }
      })

    apply(edit run, event)
  }

  commands = run.advance(later)
  proof_only(
    reports_passing(events, aborted) or every command in commands {
      command.ticket.direction is :backward
        or (answer is :undecided and aborted.may_have_passed(command.ticket.step))
    }
  )
}

// Once a step is in a dropped alternative, its action is never sent again, whatever happens.
pub fn never_takes_up_a_drop(
  edit run: Run<Int, Int>,
  step: Size,
  events: [Event],
  later: Moment,
) -> ProofOnly<Bool> {
  claim result

  spec was_dropped = run.is_dropped(step)
  for event in events {
    invariant not was_dropped or run.is_dropped(step)

    apply(edit run, event)
  }

  commands = run.advance(later)
  proof_only(
    not was_dropped or every command in commands {
      command.ticket.step != step or command.ticket.direction is :backward
    }
  )
}

// After a skip, the run asks to be woken at once, and that `advance` gives up on the step as
// skipped. Only the step's success can come in between to stop that.
pub fn gives_up_on_a_skip(
  edit run: Run<Int, Int>,
  step: Size,
  name: Str,
  events: [Event],
  now: Moment,
) -> ProofOnly<Bool> {
  claim result

  spec is_named = run.is_named(step, name)
  if not run.skip(name) { return proof_only(true) }

  for event in events {
    invariant not is_named or run.is_skipping(step) or run.has_succeeded(step)

    if event is not :advance(_) { apply(edit run, event) }
  }

  wake = run.wake_at(now)
  _ = run.advance(now)
  proof_only(not is_named or run.has_succeeded(step) or (wake == now and run.has_skipped(step)))
}

// Once a step has been skipped, its action is never sent again, unless it's retried by its name.
pub fn never_resends_a_skip(
  edit run: Run<Int, Int>,
  step: Size,
  name: Str,
  events: [Event],
  later: Moment,
) -> ProofOnly<Bool> {
  claim result

  spec is_named = run.is_named(step, name)
  if not run.skip(name) { return proof_only(true) }

  for event in events {
    invariant not is_named
      or run.is_skipping(step)
      or run.has_skipped(step)
      or run.has_succeeded(step)

    if event != :retry_step(name) { apply(edit run, event) }
  }

  commands = run.advance(later)
  proof_only(
    not is_named or every command in commands {
      command.ticket.step != step or command.ticket.direction is :backward
    }
  )
}

// A run that's woken whenever it asks stops asking in the end, even if no command is ever answered.
// It has then finished, or says that it's stuck.
pub fn never_hangs(edit run: Run<Int, Int>, start: Moment) -> Bool {
  claim terminates
  claim result

  var now = start
  while run.wake_at(now) is some(wake) {
    decreases run.wakes_left()

    now = wake
    spec before = run.wakes_left()
    _ = run.advance(now)

    // The run asked for this wake, so it wasn't wasted.
    prove 0 <= run.wakes_left() < before
  }

  run.status() is :completed | :aborted | :stuck(_)
}

// A run that has finished or is stuck really has nothing to send, however long it's left.
pub fn stays_at_rest(edit run: Run<Int, Int>, later: Moment) -> Bool {
  claim result

  if run.status() is :running | :compensating { return true }
  before = copy run
  run.advance(later).is_empty() and run == before
}

// Nothing but a late success reopens a run that's completed or aborted.
pub fn stays_finished(edit run: Run<Int, Int>, event: Event) -> ProofOnly<Bool> {
  claim result

  spec has_kept_order = run.has_kept_order()
  before = run.status()
  if before is not :completed | :aborted or event is :report(_, :succeeded(_)) {
    return proof_only(true)
  }

  apply(edit run, event)
  after = run.status()
  proof_only(not has_kept_order or after == before)
}

// After a retry, a stuck run sends each of its blockers again, apart from those that were skipped.
pub fn retries_each_blocker(edit run: Run<Int, Int>, now: Moment) -> ProofOnly<Bool> {
  claim result

  :stuck(stuck) = run.status() else return proof_only(true)
  prove not run.has_news(now)

  run.retry()
  prove not run.has_news(now)

  commands = run.advance(now)
  proof_only(
    every blocker in stuck.blockers {
      blocker.setback is :skipped or any command in commands {
        command.ticket.step == blocker.ticket.step
          and command.ticket.direction == blocker.ticket.direction
      }
    }
  )
}

// Any blocker, even one that was skipped, is sent again once it's retried by its name.
pub fn retries_a_blocker_by_name(
  edit run: Run<Int, Int>,
  pick: Size,
  now: Moment,
) -> ProofOnly<Bool> {
  claim result

  :stuck(stuck) = run.status() else return proof_only(true)
  blocker = stuck.blockers.get(pick) else return proof_only(true)
  spec is_named = run.is_named(blocker.ticket.step, blocker.name)
  prove not run.has_news(now)

  was_taken = run.retry_step(blocker.name)
  prove not run.has_news(now)

  commands = run.advance(now)
  proof_only(
    not is_named
      or (was_taken and any command in commands {
        command.ticket.step == blocker.ticket.step
          and command.ticket.direction == blocker.ticket.direction
      })
  )
}

// Reporting an outcome again changes nothing, whatever has happened in between.
pub fn ignores_a_duplicate(
  edit run: Run<Int, Int>,
  ticket: Ticket,
  outcome: Outcome<Int>,
  events: [Event],
) -> Bool {
  claim result

  run.report(ticket, outcome) catch _ { return true }
  for event in events {
    invariant run.has_heard(ticket, outcome)

    apply(edit run, event)
  }

  before = copy run
  run.report(ticket, outcome) catch _ { return false }
  run == before
}

// Saying that none worked does just what refusing that attempt and each one before it would do.
pub fn refuses_each_attempt(edit run: Run<Int, Int>, ticket: Ticket) -> Bool {
  claim result

  var one_by_one = copy run
  run.report(ticket, :none_worked) catch _ { return true }
  for earlier in 0..ticket.attempt {
    invariant one_by_one.took_in(old run, Ticket { ..ticket, attempt: earlier }, :none_worked)

    proof rules_out_the_next((old run).doubts_about(ticket), earlier)
    one_by_one.report(Ticket { ..ticket, attempt: earlier + 1 }, :refused) catch _ { return false }
  }

  run == one_by_one
}

// Ruling out the attempts up to one, and then the next, is ruling out those up to the next.
proof fn rules_out_the_next(attempts: [Size], last: Int) {
  claim attempts.filter(other => other > last).filter(other => other != last + 1)
    == attempts.filter(other => other > last + 1)

  if attempts.size > 0 { rules_out_the_next(attempts[..attempts.size - 1], last) }
}

// A run reads back from JSON as it was. The same is only tested for bytes, since the prover doesn't
// know that of a Policy's durations.
pub proof fn reads_back_from_json(run: Run<Int, Int>) {
  claim json.try_decode<Run<Int, Int>>(json.encode(run)) == run
}
