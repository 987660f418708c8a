// Coordinates a job whose steps can't share a transaction, but can be undone.
//
// A Run does nothing by itself. Tell it what has happened with `report`, then give it the time with
// `advance`, and carry out the commands that come back.

pub module

must only panic explicitly

part src/plan, src/step, src/choices, src/course, src/advancing, src/status

// The terms that the claims are written in, and the lemmas that their proofs use. Where the code
// has to ask the same question of a run, it has a `check_` method that claims to give the same
// answer, as `check_sent` does for `is_sent`.
part src/spec/steps, src/spec/order, src/spec/choices, src/spec/course, src/spec/commands
part src/spec/skips, src/spec/status, src/spec/waking, src/spec/advancing, src/spec/accessors
part src/lemmas

import bytes { Bytes }
import json { Json }
import ./src/policy as policies
import ./src/progress { Progress }

pub type Policy = policies.Policy
pub type Outcome<Result: Owned> = progress.Outcome<Result>
pub type Setback = progress.Setback

// Forward is a step's own action, and backward is its compensation.
pub type Direction = forward | backward

// Identifies one command of a run. `step` is the step's place in the plan, as it was written.
pub data Ticket is Json, Bytes { step: Size, direction: Direction, attempt: Size }

// Carry out `action`, and report its outcome with `ticket` before the deadline.
pub data Command<Action: Owned, Result: Owned> {
  ticket: Ticket,
  name: Text,
  action: Action,
  deadline: Moment,
  // For a compensation, this is the result of the step to undo. It's none if that isn't known, and
  // then the step may never have run. Either way, another attempt at it may still be on its way.
  step_result: Result?,
}

// The first thing that made a run want to turn back.
pub type Cause = requested | gave_up(name: Text, setback: Setback)

Cause is Json, Bytes

pub Cause is Shown {
  fn text(self) -> Text {
    match self {
      :requested => "an abort was requested"
      :gave_up(name, setback) => "gave up on {name} ({setback})"
    }
  }
}

// The step that was given up on, and so dropped an alternative.
pub data Drop { name: Text, setback: Setback }

pub type AbortAnswer =
  | accepted
  // A point of no return is in doubt. The run will be undone if that turns out to have failed.
  | undecided
  // The run has completed, or has passed a point of no return.
  | too_late

// Steps are reported by name, so two of them can't share one.
pub data DuplicateName { name: Text }

DuplicateName is Shown {
  fn text(self) -> Text { "the plan has more than one step named {@name}" }
}

// The outcome belongs to another run, or this one was loaded from before its command was sent.
pub data UnknownTicket { ticket: Ticket }

UnknownTicket is Shown {
  fn text(self) -> Text { "the run has sent no command with {@ticket}" }
}

// A run is plain data that includes its plan, so a saved one isn't affected by a later change to
// the code that made the plan.
pub type Run<Action: Owned + Copy, Result: Owned + Copy> {
  steps: List<Step<Action, Result>>,
  pub readonly cause: Cause? = none,
  // Each is listed after those inside it.
  alternatives: List<Alternative> = [],
}
  claim every other in @alternatives {
    other.span.start <= other.span.end <= other.span.choice_end <= @steps.size
  }
  claim every other in @alternatives {
    if other.fate is :doomed(by) | :dropped(by, _) { is_inside(other.span, by.step) }
  }
  // allow(slow-guard): With 5,000 alternatives, saving and loading take 40 ms in all.
  claim every index, current in @steps {
    if current.backward.sent > 0 {
      current.planned.undo is :by(_, _) and (@cause is not none or is_dropped(@alternatives, index))
    }
  }
  // allow(slow-guard): That includes this claim.
  claim every index, current in @steps {
    if current.forward.phase is :given_up(_) {
      @cause is not none
        or any other in @alternatives { is_inside(other.span, index) and other.fate is not :kept }
    }
  }
  claim every other in @alternatives { other.fate is not :dropped(_, true) or @cause is not none }
  claim every pub method except [report] { forgets_nothing(old @steps, @steps) }
  // A run that wants to turn back goes on wanting to, for the same reason.
  claim every pub method { old @cause is none or @cause == old @cause }
  claim every pub method except [abort, advance] { @cause == old @cause }
  // Only `advance` drops an alternative, and nothing takes it up again.
  claim every pub method except [advance] { @alternatives == old @alternatives }
  claim every pub method { takes_nothing_back(old @alternatives, @alternatives) }
  claim every pub method {
    if has_turned_back(old @steps, old @alternatives) { has_turned_back(@steps, @alternatives) }
  }
  claim every pub method {
    if (old self).has_kept_order() { @has_kept_order() }
  }
  // Only an outcome can change a run that's completed or aborted.
  claim every pub method except [report] {
    if (old self).has_kept_order() and (old self).has_finished() { identical(self, old self) }
  }
  // Only a success, or a retry by name, calls off a skip.
  claim every pub method except [retry_step] {
    every index in 0..@steps.size {
      if (old self).is_skipping(index) or (old self).has_skipped(index) {
        @is_skipping(index) or @has_skipped(index) or @has_succeeded(index)
      }
    }
  }
  // No outcome or abort can put off a run's end.
  claim every pub method except [retry, retry_step, reissue] {
    @wakes_left() <= (old self).wakes_left()
  }

pub Run<Action: Owned + Copy + Json, Result: Owned + Copy + Json> is Json { omits_defaults = true }
pub Run<Action: Owned + Copy + Bytes<For>, Result: Owned + Copy + Bytes<For>> is Bytes
Run is Equal

// Makes a run in which nothing has happened yet. The first `advance` starts it.
pub fn Run.new(take plan: Plan<Action>) -> Run<Action, Result> fails DuplicateName {
  spec written = old plan.steps

  claim fails == any i, planned in written {
    any j in 0..i { written[j].name == planned.name }
  }

  claim if succeeds {
    result.cause is none
      and result.steps.size == written.size
      and every i, current in result.steps {
        identical(current.planned, written[i])
          and current.forward.is_untried()
          and current.backward.is_untried()
      }
  }

  claim if succeeds {
    result.alternatives.size == old plan.alternatives.size
      and every k, span in old plan.alternatives {
        result.alternatives[k].span == span and result.alternatives[k].fate is :kept
      }
  }

  // The order that the other claims speak of is the one that was written.
  claim if succeeds {
    result.has_kept_order() and every later in 0..written.size {
      every earlier in 0..written.size {
        follows(result.steps, later, earlier) == waits_for(written, later, earlier)
      }
    }
  }

  alternatives = plan.alternatives.map(span => Alternative { span, fate: :kept })
  var names = Set<Text>(), steps = List<Step<Action, Result>>()
  for planned in take plan.steps {
    if not names.add(planned.name) { fail DuplicateName { name: planned.name } }
    steps.push(Step { planned, forward: Progress.new(), backward: Progress.new() })
  }

  Run { steps, alternatives }
}

// Notes what came of a command. Outcomes may arrive late, in any order and more than once.
pub fn Run.report(edit self, ticket: Ticket, take outcome: Outcome<Result>) fails UnknownTicket {
  claim fails == not (old self).is_sent(ticket)
  claim if fails { identical(self, old self) }

  // This says exactly what changes. The promises after it follow from it.
  claim if succeeds { @took_in(old self, ticket, old outcome) }

  // An outcome says no more than it should.
  claim if succeeds { @rules_out_only(old self, ticket, old outcome) }
  claim if succeeds { @completes_only(old self, ticket, old outcome) }

  // It's never forgotten, and hearing it again changes nothing.
  claim if succeeds {
    @has_heard(ticket, old outcome) and @has_heard_all_of(old self)
  }

  claim if (old self).has_heard(ticket, old outcome) { identical(self, old self) }

  // Only a success can reopen a run that's completed or aborted.
  spec stays_finished = (old self).has_kept_order() and old outcome is not :succeeded(_)
  claim if stays_finished and (old self).has_completed() { @has_completed() }
  claim if stays_finished and (old self).has_aborted() { @has_aborted() }

  if not @check_sent(ticket) { fail UnknownTicket { ticket } }
  @steps[ticket.step].progress(ticket.direction).record(ticket.attempt, outcome)
}

fn Run.check_sent(self, ticket: Ticket) -> Bool {
  claim result == @is_sent(ticket)

  @steps.get(ticket.step) is some(sender)
    and 1 <= ticket.attempt <= sender.progress(ticket.direction).sent
}

// Asks for the run to be undone, starting at the next `advance`.
pub fn Run.abort(edit self) -> AbortAnswer {
  spec has_completed = (old self).has_completed()

  claim (result is :too_late) == (has_completed or has_passed_return(@steps))
  claim (result is :accepted) == (not has_completed and can_turn_back(@steps))
  claim @cause
    == if result is :too_late or old @cause is not none { old @cause } else { :requested }
  claim identical(@steps, old @steps)

  if @check_completed() or @check_passed_return() { return :too_late }
  if @cause is none { @cause = :requested }
  if @check_can_turn_back() { :accepted } else { :undecided }
}

// Stops waiting for the step with this name, so that the next `advance` gives up on it, whatever
// attempts it has left. Returns false, and changes nothing, unless the step's action has gone out
// and has neither succeeded nor been given up on. If the run has dropped the step, is going
// backward or has halted, it also has to be in flight or to have just been skipped.
//
// Its attempts stay in doubt, since a service that seems to be down may still act on one.
pub fn Run.skip(edit self, name: Str) -> Bool {
  claim result == any index in 0..@steps.size {
    (old self).is_named(index, name) and (old self).can_skip(index)
  }

  claim if not result { identical(self, old self) }

  // It touches no other step, and no compensation.
  claim every index, before in old @steps {
    identical(@steps[index].backward, before.backward)
      and if result and (old self).is_named(index, name) {
        @steps[index].forward.took_skip(before.forward)
      } else {
        identical(@steps[index].forward, before.forward)
      }
  }

  index = @find_step(name) else return false
  if not @check_can_skip(index) { return false }
  @steps[index].forward.skip()
  true
}

fn Run.check_can_skip(self, index: Size) -> Bool {
  proved require index < @steps.size
  claim result == @can_skip(index)

  attempts = @steps[index].forward
  match attempts.phase {
    :awaiting(_) | :ended(:skipped) => true
    :ready | :resting(_) | :ended(_) => {
      attempts.sent > 0 and not @check_dropped(index) and @course() is :forward | :undecided
    }
    :succeeded(_) | :given_up(_) => false
  }
}

fn Run.find_step(self, name: Str) -> Size? {
  claim every index in 0..@steps.size { @is_named(index, name) == (result == index) }

  @steps.find_where(other => other.planned.name == name)
}

// Gives each of a stuck run's blockers a new set of attempts, starting at the next `advance`. It
// also works on a branch that has given up while others are still going. It passes over an action
// that was skipped, which only `retry_step` sends again.
pub fn Run.retry(edit self) {
  claim every blocker: Blocker {
    if (old self).is_blocked_by(blocker) and blocker.setback is not :skipped {
      @is_ready(blocker.ticket.step, blocker.ticket.direction)
    }
  }

  claim every index, before in old @steps {
    every direction: Direction {
      (was, after) = (attempts_of(before, direction), attempts_of(@steps[index], direction))
      if (old self).can_retry(index, direction) and was.phase is not :given_up(:skipped) {
        after.starts_over(was)
      } else {
        identical(after, was)
      }
    }
  }

  turns = @turns()
  for at, turn in turns {
    invariant retried_just(old @steps, @steps, turns[..at])

    edit wanted = @steps[turn.step].progress(turn.direction)
    if wanted.phase is not :given_up(:skipped) { _ = wanted.revive() }
  }

  proof no_news_keeps_turns(old @steps, @steps, @alternatives)
}

// Gives a new set of attempts to just the action or compensation of the step with this name,
// starting at the next `advance`. Returns false, and changes nothing, unless that has been given up
// on and it's its turn.
pub fn Run.retry_step(edit self, name: Str) -> Bool {
  claim result == any index in 0..@steps.size {
    (old self).is_named(index, name)
      and ((old self).can_retry(index, :forward) or (old self).can_retry(index, :backward))
  }

  claim if not result { identical(self, old self) }

  claim every index, before in old @steps {
    every direction: Direction {
      (was, after) = (attempts_of(before, direction), attempts_of(@steps[index], direction))
      if (old self).is_named(index, name) and (old self).can_retry(index, direction) {
        after.starts_over(was) and @is_ready(index, direction)
      } else {
        identical(after, was)
      }
    }
  }

  named = @find_step(name) else return false
  proof one_turn_at_most(self, named)
  turn = @turns().first_where(other => other.step == named) else return false
  was_revived = @steps[named].progress(turn.direction).revive()

  proof no_news_keeps_turns(old @steps, @steps, @alternatives)
  was_revived
}

// Stops waiting for the commands in flight, as after a restart that may have lost them, so that the
// next `advance` sends again those that are still wanted. This uses up none of their attempts.
//
// They get new tickets. If they kept the old ones, the failure of a repeat would hide the fact that
// the original may have succeeded.
pub fn Run.reissue(edit self) {
  claim every index, before in old @steps {
    @steps[index].forward.stops_waiting(before.forward)
      and @steps[index].backward.stops_waiting(before.backward)
  }

  for edit current in @steps {
    current.forward.abandon()
    current.backward.abandon()
  }
}

// Acts on the time and on all that has been reported, and returns the commands to carry out now.
// They're independent, so they can all run at once.
pub fn Run.advance(edit self, now: Moment) -> List<Command<Action, Result>> {
  // Nothing is sent out of order, or against an abort, a drop or a point of no return.
  claim every command in result {
    match command.ticket.direction {
      :forward => @was_safe_to_do(old self, command.ticket.step)
      :backward => @was_safe_to_undo(old self, command.ticket.step)
    }
  }

  // Each command is a new attempt at its step's action or compensation, which its policy allows.
  claim every command in result {
    is_on_record(@steps, command) and is_just_sent(@steps, command, now)
  }

  claim has_no_repeats(result) and @kept_to_policies(old self, result, now)

  // Giving up on a step drops its alternative, and only gives the run a cause if it has no
  // fallback.
  claim @doomed_the_innermost(old self) and @dropped_on_time(old self)
  claim if old @cause is none and @cause is some(cause) {
    is_explained(@steps, @alternatives, cause)
  }

  // Nothing that's due is left unsent. Waking a run when something is due brings it nearer to its
  // end, and otherwise does nothing.
  claim @has_sent_all_due(now)
  claim if (old self).is_due(now) { @wakes_left() < (old self).wakes_left() }
  claim if not (old self).is_due(now) { result.is_empty() and identical(self, old self) }

  // The rest are no new promises, but special cases of those above, which a caller's proof can use.
  claim every command in result { not (old self).is_sent(command.ticket) }
  claim @held_up_no_branch(old self, result)
  claim if not (old self).has_news(now) { @sent_all_ready(old self, result) }

  prove @is_due(now) == (@has_news(now) or not @has_sent_all_due(now))

  @observe(now)
  prove if has_turned_back(old @steps, old @alternatives) { has_turned_back(@steps, @alternatives) }

  @make_drops()
  proof no_news_keeps_turns(old @steps, @steps, @alternatives)
  proof turns_are_safe(old @steps, self)

  prove if old @cause is none and @cause is some(cause) {
    is_explained(@steps, @alternatives, cause)
  }

  spec observed = @steps
  commands = @send_wanted(now)
  prove every i, was in observed {
    if was.forward.phase is :given_up(_) { identical(@steps[i].forward, was.forward) }
  }

  prove every i in 0..@steps.size {
    has_just_given_up(old @steps, @steps, i) == has_just_given_up(old @steps, observed, i)
  }

  commands
}

// Returns the result of the step with this name, if there's such a step, it has succeeded, and it
// isn't in a dropped alternative. A step that was compensated to turn back keeps its result.
pub fn Run.result_of(self, name: Str) -> Result? {
  claim if result is some(given) {
    any i, current in @steps {
      current.planned.name == name
        and not is_dropped(@alternatives, i)
        and current.forward.phase is :succeeded(value)
        and identical(given, value)
    }
  }

  claim if result is none {
    (every current in @steps { current.planned.name != name }) or any i, current in @steps {
      current.planned.name == name
        and (not has_worked(current.forward) or is_dropped(@alternatives, i))
    }
  }

  index = try @find_step(name)
  if @check_dropped(index) { return none }
  @steps[index].forward.value()
}

// Returns the step that dropped each alternative, in the plan's order of those steps.
pub fn Run.drops(self) -> List<Drop> {
  claim every other in @alternatives {
    if other.fate is :dropped(by, _) {
      any drop in result {
        drop.name == @steps[by.step].planned.name and drop.setback == by.setback
      }
    }
  }

  claim every drop in result {
    any other in @alternatives {
      other.fate is :dropped(by, _)
        and drop.name == @steps[by.step].planned.name
        and drop.setback == by.setback
    }
  }

  culprits =
    @alternatives.filter_map(other => if other.fate is :dropped(by, _) { by } else { none })
  culprits
    .sorted_by(by => by.step)
    .map(by => Drop { name: @steps[by.step].planned.name, setback: by.setback })
}
