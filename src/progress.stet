// Tracks the attempts at one action: which may have taken effect, and when the next is due.
import bytes { Bytes }
import json { Json }
import ./policy { Policy }

// What came of a command.
pub type Outcome<Result: Owned> =
  | succeeded(Result)
  // It had no effect and never will, but another attempt might work.
  | failed
  // It had no effect and never will, and there's no point in another attempt.
  | refused
  // It may or may not take effect, as when a connection breaks. This is treated like a timeout.
  | unknown
  // Neither it nor any earlier attempt at the same action had an effect or ever will, and there's
  // no point in another. This is a refusal of each of them, and says nothing of later attempts.
  | none_worked

pub Outcome<Result: Owned + Shown> is Shown {
  fn text(self) -> Text {
    match self {
      :succeeded(value) => "succeeded with {value}"
      :failed => "failed"
      :refused => "refused"
      :unknown => "unknown"
      :none_worked => "none worked"
    }
  }
}

// Why an attempt ended without success, or that the caller gave up waiting for one.
pub type Setback = failed | refused | unknown | timed_out | skipped

pub type Phase<Result: Owned> =
  | ready
  | awaiting(deadline: Moment)
  // The latest attempt has ended or the action was skipped, and `observe` has yet to act on that.
  | ended(Setback)
  | resting(until: Moment)
  | given_up(Setback)
  | succeeded(Result)

// Attempts are numbered from 1, and no number is used twice. The fields have no defaults, so that a
// saved run that has lost one is rejected instead of forgetting an attempt.
pub type Progress<Result: Owned> {
  pub readonly phase: Phase<Result>,
  pub readonly sent: Size,
  // The attempts that haven't been reported to have had no effect. It isn't enough to know about
  // the latest, since one that timed out may still go through after its retry was refused.
  pub readonly in_doubt: List<Size>,
  setbacks: Size,
}
  claim every attempt in @in_doubt { 1 <= attempt <= @sent }
  claim if @sent == 0 { @phase is :ready }
  claim if @phase is :awaiting(_) { @in_doubt.has(@sent) }

pub Progress<Result: Owned + Json> is Json
pub Progress<Result: Owned + Bytes<For>> is Bytes
Progress is Equal

pub fn Progress.new() -> Progress<Result> {
  Progress { phase: :ready, sent: 0, in_doubt: [], setbacks: 0 }
}

pub fn Progress.has_succeeded(self) -> Bool { @phase is :succeeded(_) }

pub fn Progress.value<Result: Owned + Copy>(self) -> Result? {
  if @phase is :succeeded(value) { value } else { none }
}

pub fn Progress.may_have_completed(self) -> Bool { @has_succeeded() or not @in_doubt.is_empty() }

pub fn Progress.is_in_flight(self) -> Bool { @phase is :awaiting(_) }

// Returns when the next attempt can be sent, which is never before `now`. A pause that would end
// more than the longest pause from now was set by a clock that has since gone back, and is over.
pub fn Progress.next_attempt_at(self, policy: Policy, now: Moment) -> Moment? {
  match @phase {
    :resting(until) if now < until <= now + policy.max_delay => until
    :ready | :resting(_) => now
    :awaiting(_) | :ended(_) | :given_up(_) | :succeeded(_) => none
  }
}

pub fn Progress.is_due(self, policy: Policy, now: Moment) -> Bool {
  @next_attempt_at(policy, now) == now
}

// Whether there's anything for `observe` to act on.
pub fn Progress.has_setback(self, now: Moment) -> Bool {
  @phase is :ended(_) or (@phase is :awaiting(deadline) and deadline <= now)
}

// Returns when `observe` will have something to act on, which is never before `now`.
pub fn Progress.setback_at(self, now: Moment) -> Moment? {
  match @phase {
    :awaiting(deadline) => max(deadline, now)
    :ended(_) => now
    :ready | :resting(_) | :given_up(_) | :succeeded(_) => none
  }
}

// Begins the next attempt, and returns its deadline.
pub fn Progress.send(edit self, policy: Policy, now: Moment) -> Moment {
  deadline = now + policy.timeout
  @sent += 1
  @in_doubt.push(@sent)
  @phase = :awaiting(deadline)
  deadline
}

// Notes the outcome of an attempt that has been sent. A success counts whichever attempt it's from,
// and the first one is final. Anything else only ends the wait if it's from the latest attempt.
pub fn Progress.record(edit self, attempt: Size, take outcome: Outcome<Result>) {
  require 1 <= attempt <= @sent

  if @has_succeeded() { return }

  first_covered = if outcome is :none_worked { 1 } else { attempt }
  setback: Setback = match take outcome {
    :succeeded(value) => {
      @phase = :succeeded(value)
      return
    }
    :failed => :failed
    :refused | :none_worked => :refused
    :unknown => :unknown
  }

  if attempt == @sent and @is_in_flight() { @phase = :ended(setback) }
  if setback is not :unknown {
    @in_doubt.retain(other => other < first_covered or other > attempt)
  }
}

// Times out an attempt that's overdue. After any setback, it schedules a retry or gives up.
pub fn Progress.observe(edit self, policy: Policy, now: Moment) {
  if @phase is :awaiting(deadline) and deadline <= now { @phase = :ended(:timed_out) }
  :ended(setback) = @phase else return

  @setbacks += 1
  is_worth_retrying = setback is not :refused | :skipped
  @phase = if is_worth_retrying and policy.delay_after(@setbacks) is some(delay) {
    :resting(now + delay)
  } else {
    :given_up(setback)
  }
}

// Stops waiting for the attempt in flight, which stays in doubt but isn't held against the policy.
pub fn Progress.abandon(edit self) {
  if @is_in_flight() { @phase = :ready }
}

// Has the next `observe` give up, and leaves every attempt in as much doubt as it was.
pub fn Progress.skip(edit self) {
  proved require @can_be_skipped()

  @phase = :ended(:skipped)
}

// Starts the policy over. Returns false, and does nothing, unless it has given up.
pub fn Progress.revive(edit self) -> Bool {
  if @phase is not :given_up(_) { return false }
  @phase = :ready
  @setbacks = 0
  true
}

// Whether what was known of the attempts in `before` is still known, though there may be new ones.
pub spec fn Progress.remembers(self, before: Progress<Result>) -> Bool {
  @sent >= before.sent
    and (@phase is :succeeded(_)) == (before.phase is :succeeded(_))
    and (every attempt in before.in_doubt { @in_doubt.has(attempt) })
    and (every attempt in @in_doubt { attempt > before.sent or before.in_doubt.has(attempt) })
    and (@phase is not :awaiting(_) or @sent > before.sent or before.phase is :awaiting(_))
}

pub spec fn Progress.only_waited(self, before: Progress<Result>) -> Bool {
  @sent == before.sent
    and @in_doubt == before.in_doubt
    and (@phase is :succeeded(_)) == (before.phase is :succeeded(_))
    and (@phase is not :awaiting(_) or before.phase is :awaiting(_))
    and (@phase is :ready or before.phase is not :ready)
}

// Returns the setback that has yet to be acted on, which may be that the deadline has come.
pub spec fn Progress.new_setback(self, now: Moment) -> Setback? {
  match @phase {
    :awaiting(deadline) if deadline <= now => :timed_out
    :ended(setback) => setback
    else => none
  }
}

spec fn Progress.should_give_up(self, setback: Setback, policy: Policy) -> Bool {
  setback is :refused | :skipped or @setbacks + 1 >= policy.attempts
}

// Returns when the policy's pause ends, if the next setback is noticed now.
spec fn Progress.pause_end(self, policy: Policy, now: Moment) -> Moment? {
  now + try policy.delay_after(@setbacks + 1)
}

// Whether this is what the policy makes of `before` at this time.
pub spec fn Progress.kept_time(
  self,
  before: Progress<Result>,
  policy: Policy,
  now: Moment,
) -> Bool {
  setback = before.new_setback(now) else return identical(self, before)
  @setbacks == before.setbacks + 1 and match @phase {
    :given_up(reason) => before.should_give_up(setback, policy) and reason == setback
    :resting(until) => {
      not before.should_give_up(setback, policy)
        and until == before.pause_end(policy, now)
        and until <= now + policy.max_delay
    }
    else => false
  }
}

// Whether the policy could allow another attempt at this time.
pub spec fn Progress.allows_attempt(self, policy: Policy, now: Moment) -> Bool {
  if @new_setback(now) is some(setback) {
    return not @should_give_up(setback, policy)
      and @pause_end(policy, now) is some(end)
      and end <= now
  }

  @has_rested(policy, now)
}

// Whether it's between attempts, and any pause has ended or would end too far from now.
pub spec fn Progress.has_rested(self, policy: Policy, now: Moment) -> Bool {
  @phase is :ready
    or (@phase is :resting(until) and (until <= now or until > now + policy.max_delay))
}

// Whether this is `before` with just one more attempt. Sending it costs nothing in itself, so only
// the setback of the attempt before it may have been counted.
pub spec fn Progress.made_attempt(self, before: Progress<Result>, now: Moment) -> Bool {
  @sent == before.sent + 1
    and @in_doubt == before.in_doubt + [@sent]
    and @setbacks == before.setbacks + if before.new_setback(now) is none { 0 } else { 1 }
}

pub spec fn Progress.is_untried(self) -> Bool { @sent == 0 and @setbacks == 0 }

// Whether this is `before`, once it has been told this outcome of this attempt.
pub spec fn Progress.took_in(
  self,
  before: Progress<Result>,
  attempt: Int,
  outcome: Outcome<Result>,
) -> Bool {
  if before.phase is :succeeded(_) { return identical(self, before) }
  is_awaited = attempt == before.sent and before.phase is :awaiting(_)
  doubts = match outcome {
    :failed | :refused => before.in_doubt.filter(other => other != attempt)
    :none_worked => before.in_doubt.filter(other => other > attempt)
    :succeeded(_) | :unknown => before.in_doubt
  }

  @sent == before.sent and @setbacks == before.setbacks and @in_doubt == doubts and match outcome {
    :succeeded(value) => @phase is :succeeded(kept) and identical(kept, value)
    :failed if is_awaited => @phase is :ended(:failed)
    :refused | :none_worked if is_awaited => @phase is :ended(:refused)
    :unknown if is_awaited => @phase is :ended(:unknown)
    else => identical(@phase, before.phase)
  }
}

// Whether this is `before`, ready to be sent and with all of its attempts to come.
pub spec fn Progress.starts_over(self, before: Progress<Result>) -> Bool {
  @phase is :ready and @setbacks == 0 and @sent == before.sent and @in_doubt == before.in_doubt
}

// Whether this is `before`, but ready to be sent again at no cost if it was in flight.
pub spec fn Progress.stops_waiting(self, before: Progress<Result>) -> Bool {
  if before.phase is not :awaiting(_) { return identical(self, before) }
  @phase is :ready
    and @setbacks == before.setbacks
    and @sent == before.sent
    and @in_doubt == before.in_doubt
}

pub spec fn Progress.can_be_skipped(self) -> Bool {
  @sent > 0 and @phase is :ready | :awaiting(_) | :ended(_) | :resting(_)
}

// Whether this is `before`, but about to be given up on as skipped, with no attempt ruled out.
pub spec fn Progress.took_skip(self, before: Progress<Result>) -> Bool {
  @phase is :ended(:skipped)
    and @setbacks == before.setbacks
    and @sent == before.sent
    and @in_doubt == before.in_doubt
}

// Returns how many more times the action could need the run to wake: once to send each attempt that
// its policy has left, and once to notice how that ended.
pub spec fn Progress.wakes_left(self, policy: Policy) -> Int {
  attempts_left = max(policy.attempts - @setbacks, 1)
  match @phase {
    :ready | :resting(_) => 2 * attempts_left
    :awaiting(_) | :ended(_) => 2 * attempts_left - 1
    :given_up(_) | :succeeded(_) => 0
  }
}

// Whether there's nothing more to learn from this outcome of this attempt.
pub spec fn Progress.has_heard(self, attempt: Int, outcome: Outcome<Result>) -> Bool {
  if @phase is :succeeded(_) { return true }
  is_awaited = attempt == @sent and @phase is :awaiting(_)
  match outcome {
    :succeeded(_) => false
    :failed | :refused => not is_awaited and every other in @in_doubt { other != attempt }
    :unknown => not is_awaited
    :none_worked => not is_awaited and every other in @in_doubt { other > attempt }
  }
}
