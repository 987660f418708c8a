// Judges a run by the rules in README.md and NOTES.md, knowing only its plan, the calls that were
// made and the commands that came back. It shares no logic with the package, and takes nothing from
// the run.
import saga {
  AbortAnswer, Blocker, Cause, Command, Course, Direction, Drop, Outcome, Policy, Setback, Status,
  Ticket,
}

pub type Kind = undoable | without_undo | no_return

// Where a step is in its plan. Each alternative that isn't the last of its choice has a number.
pub data Place {
  // The steps that come before it in a sequence.
  follows: List<Int> = [],
  // The numbered alternatives that it's in, from the outermost.
  within: List<Int> = [],
  // Those that are to be tried ahead of an alternative that it's in.
  behind: List<Int> = [],
}

pub data KnownStep { kind: Kind, place: Place, policy: Policy, undo_policy: Policy }
pub data Report { ticket: Ticket, outcome: Outcome<Int> }

// How the wait for a command ended, if not with a success.
pub type Ending = lost | reported(Setback) | noticed(Setback, Moment)

// Each step is named by its index.
pub data History {
  steps: List<KnownStep> = [],
  commands: List<Command<Text, Int>> = [],
  reports: List<Report> = [],
  endings: Map<Ticket, Ending> = Map(),
  // The attempts that no longer count against their policy, because it was started over.
  forgiven: Set<Ticket> = Set(),
  // The steps that have been skipped, and whose actions haven't been retried since.
  skipped: Set<Int> = Set(),
  cause: Cause? = none,
  // For each alternative, the first of its own steps that was given up on.
  culprits: Map<Int, (Int, Setback)> = Map(),
  dropped: Set<Int> = Set(),
  // Whether a compensation has gone out for a step that wasn't then in a dropped alternative.
  has_turned_back: Bool = false,
}

fn History.sent(self, step: Int, direction: Direction) -> List<Ticket> {
  tickets = @commands.map(command => command.ticket)
  tickets.filter(ticket => ticket.step == step and ticket.direction == direction)
}

// Returns this ticket, and those that went out before it for the same step and direction.
pub fn History.up_to(self, last: Ticket) -> List<Ticket> {
  @sent(last.step, last.direction).filter(ticket => ticket.attempt <= last.attempt)
}

pub fn History.result(self, step: Int, direction: Direction) -> Int? {
  for report in @reports {
    is_match = report.ticket.step == step and report.ticket.direction == direction
    if is_match and report.outcome is :succeeded(value) { return value }
  }

  none
}

fn History.has_succeeded(self, step: Int) -> Bool { @result(step, :forward) is not none }

fn History.is_ruled_out(self, ticket: Ticket) -> Bool {
  @reports.any(report => report.ticket == ticket and report.outcome is :failed | :refused)
}

fn History.may_have_completed(self, step: Int) -> Bool {
  @has_succeeded(step) or @sent(step, :forward).any(ticket => not @is_ruled_out(ticket))
}

fn History.remains(self, step: Int) -> Bool {
  @steps[step].kind is not :without_undo
    and @may_have_completed(step)
    and @result(step, :backward) is none
}

// Whether some command of this step is unanswered, and still has time.
fn History.is_expected(self, step: Int, now: Moment) -> Bool {
  @commands.any(command => {
    command.ticket.step == step
      and command.deadline > now
      and not @reports.any(report => report.ticket == command.ticket)
  })
}

pub fn History.where_true(self, matches: fn(Int) -> Bool) -> List<Int> {
  List.filled_by(@steps.size, step => Int(step)).filter(step => matches(step))
}

pub fn History.is_dropped(self, step: Int) -> Bool {
  @steps[step].place.within.any(alternative => @dropped.has(alternative))
}

// Whether the step is in the first alternative that isn't dropped, of each choice around it.
pub fn History.is_chosen(self, step: Int) -> Bool {
  not @is_dropped(step) and @steps[step].place.behind.all(alternative => @dropped.has(alternative))
}

fn History.members(self, alternative: Int) -> List<Int> {
  @where_true(step => @steps[step].place.within.has(alternative))
}

// Returns the steps that have to be undone before this one.
fn History.followers(self, step: Int) -> List<Int> {
  dropped = @steps[step].place.within.filter(alternative => @dropped.has(alternative))
  @where_true(other => {
    place = @steps[other].place
    place.follows.has(step) and dropped.all(alternative => place.within.has(alternative))
  })
}

fn History.is_unwound(self, step: Int) -> Bool { not @remains(step) and not @is_awaited(step) }

fn History.may_be_passed_point(self, step: Int) -> Bool {
  @steps[step].kind is :no_return and @may_have_completed(step)
}

fn History.is_passed_point(self, step: Int) -> Bool {
  @steps[step].kind is :no_return and @has_succeeded(step)
}

fn History.may_be_past_return(self) -> Bool {
  not @where_true(step => @may_be_passed_point(step)).is_empty()
}

fn History.is_past_return(self) -> Bool {
  not @where_true(step => @is_passed_point(step)).is_empty()
}

fn History.drops_due(self) -> List<Int> {
  @culprits.keys().filter(alternative => {
    not @dropped.has(alternative)
      and not @members(alternative).any(step => @may_be_passed_point(step))
  })
}

pub fn History.drops(self) -> List<Drop> {
  culprits = @dropped.keys().map(alternative => @culprits[alternative])
  culprits.sorted_by(((step, _)) => step).map(((step, setback)) => Drop { name: "{step}", setback })
}

fn History.is_completed(self, now: Moment) -> Bool {
  @course() is :forward
    and @where_true(step => @is_chosen(step) and not @has_succeeded(step)).is_empty()
    and @where_true(step => @is_dropped(step) and not @is_unwound(step)).is_empty()
    and @wake_at(now) is none
}

fn History.course(self) -> Course {
  if @is_past_return() {
    is_regretted = not @where_true(step => @is_passed_point(step) and @is_dropped(step)).is_empty()
    return if @has_turned_back or is_regretted { :halted } else { :forward }
  }

  if @cause is none { return :forward }
  if @may_be_past_return() { :undecided } else { :backward }
}

fn History.policy(self, step: Int, direction: Direction) -> Policy {
  if direction is :forward { @steps[step].policy } else { @steps[step].undo_policy }
}

// Returns the last attempt at an action that has been sent and hasn't succeeded.
fn History.latest(self, step: Int, direction: Direction) -> Ticket? {
  if @result(step, direction) is none { @sent(step, direction).last() } else { none }
}

fn History.is_awaited(self, step: Int) -> Bool {
  Direction.all.any(direction => @latest(step, direction) is some(last) and not @endings.has(last))
}

fn History.setback_count(self, step: Int, direction: Direction) -> Int {
  @sent(step, direction).count(ticket => {
    @endings.get(ticket) is some(:noticed(_, _)) and not @forgiven.has(ticket)
  })
}

// Returns the setback that ended the attempts at an action, if they have ended.
fn History.given_up(self, step: Int, direction: Direction) -> Setback? {
  last = try @latest(step, direction)
  :noticed(setback, _) = try @endings.get(last) else return none
  is_used_up = @setback_count(step, direction) >= @policy(step, direction).attempts
  is_over = setback is :refused | :skipped or is_used_up
  if not @forgiven.has(last) and is_over { setback } else { none }
}

// Whether the steps and choices around this step let its action go out.
fn History.may_start(self, step: Int) -> Bool {
  place = @steps[step].place
  earlier = place.follows + place.behind.flat_map(alternative => @members(alternative))
  is_held = place.within.any(alternative => {
    @culprits.has(alternative) and not @members(alternative).any(other => @is_passed_point(other))
  })

  @is_chosen(step)
    and (not is_held or @may_be_passed_point(step))
    and earlier.all(other => not @is_chosen(other) or @has_succeeded(other))
    and earlier.all(other => not @is_dropped(other) or @is_unwound(other))
}

// Returns the steps that the run should be working on, each in its own direction.
fn History.wanted(self) -> List<Int> {
  course = @course()
  if course is :halted { return [] }

  @where_true(step => match @direction(step) {
    :forward => {
      not @has_succeeded(step)
        and @may_start(step)
        and (course is :forward or @may_be_passed_point(step))
    }
    :backward => {
      @remains(step) and not @is_awaited(step) and @followers(step).all(other => @is_unwound(other))
    }
  })
}

// Returns when an action's next attempt is due, which is `now` at the earliest.
fn History.due_at(self, step: Int, direction: Direction, now: Moment) -> Moment? {
  last = @latest(step, direction) else return now
  ending = try @endings.get(last)
  :noticed(_, noticed) = ending else return now
  if @forgiven.has(last) { return now }
  if @given_up(step, direction) is not none { return none }

  policy = @policy(step, direction)
  var pause = policy.first_delay
  for _ in 1..@setback_count(step, direction) { pause = pause * 2 }
  end = noticed + min(pause, policy.max_delay)
  if end - now > policy.max_delay { now } else { max(end, now) }
}

// Returns the first time at which an attempt is due, one times out, or a setback has to be noticed.
pub fn History.wake_at(self, now: Moment) -> Moment? {
  var times = @wanted().filter_map(step => @due_at(step, @direction(step), now))
  if not @drops_due().is_empty() { times.push(now) }
  for command in @commands {
    if @latest(command.ticket.step, command.ticket.direction) != command.ticket { continue }
    ending = @endings.get(command.ticket)
    if ending is none { times.push(max(command.deadline, now)) }
    if ending is some(:reported(_)) { times.push(now) }
  }

  times.min()
}

fn History.blockers(self) -> List<Blocker> {
  @wanted().filter_map(step => Blocker {
    name: "{step}",
    ticket: try @latest(step, @direction(step)),
    setback: try @given_up(step, @direction(step)),
    in_doubt: @sent(step, @direction(step)).filter(ticket => not @is_ruled_out(ticket)),
  })
}

pub fn History.add_report(edit self, report: Report) {
  @reports.push(report)
  setback: Setback = match report.outcome {
    :succeeded(_) => return
    :none_worked => {
      for ticket in @up_to(report.ticket) { @add_report(Report { ticket, outcome: :refused }) }
      return
    }
    :failed => :failed
    :refused => :refused
    :unknown => :unknown
  }

  if not @endings.has(report.ticket) { @endings[report.ticket] = :reported(setback) }
}

// Checks the answer to an abort, and notes it unless it was too late.
pub fn History.add_abort(edit self, now: Moment, answer: AbortAnswer) {
  expect (answer is :too_late) == (@is_completed(now) or @is_past_return())
  if answer is :too_late { return }

  expect (answer is :undecided) == @may_be_past_return()
  if @cause is none { @cause = :requested }
}

pub fn History.can_skip(self, step: Int) -> Bool {
  last = @latest(step, :forward) else return false
  is_in_flight_or_just_skipped = @endings.get(last) is none | some(:reported(:skipped))
  is_of_no_use = @is_dropped(step) or @course() is :backward | :halted
  @given_up(step, :forward) is none and (is_in_flight_or_just_skipped or not is_of_no_use)
}

// Checks the answer to a skip. If it was taken, it replaces whatever ended the last attempt.
pub fn History.add_skip(edit self, step: Int, was_taken: Bool) {
  expect was_taken == @can_skip(step)
  if was_taken and @latest(step, :forward) is some(last) {
    @endings[last] = :reported(:skipped)
    @forgiven.retain(ticket => ticket != last)
    @skipped.add(step)
  }
}

pub fn History.add_reissue(edit self) {
  for command in @commands {
    if not @endings.has(command.ticket) { @endings[command.ticket] = :lost }
  }
}

pub fn History.add_retry(edit self) {
  for step in @wanted() {
    is_passed_over = @direction(step) is :forward and @skipped.has(step)
    if @can_retry(step) and not is_passed_over { @start_over(step) }
  }
}

pub fn History.can_retry(self, step: Int) -> Bool {
  @wanted().has(step) and @given_up(step, @direction(step)) is not none
}

// Checks the answer to a retry of one step, and notes it if it was taken.
pub fn History.add_retry_of(edit self, step: Int, was_taken: Bool) {
  expect was_taken == @can_retry(step)
  if was_taken { @start_over(step) }
}

fn History.start_over(edit self, step: Int) {
  direction = @direction(step)
  @forgiven.extend(@sent(step, direction))
  if direction is :forward { @skipped.retain(other => other != step) }
}

fn History.direction(self, step: Int) -> Direction {
  if @is_dropped(step) or @course() is :backward { :backward } else { :forward }
}

// Checks the commands of one `advance`, and adds them.
pub fn History.add_advance(edit self, now: Moment, commands: [Command<Text, Int>]) {
  @notice_setbacks(now)
  @dropped.extend(@drops_due())
  due = @wanted().filter(step => @due_at(step, @direction(step), now) == now)
  expect commands.map(command => Int(command.ticket.step)).sorted() == due

  for command in commands {
    direction = @direction(command.ticket.step)
    expect command.ticket.direction == direction
    expect command.deadline == now + @policy(command.ticket.step, direction).timeout
    @add_command(command)
  }

  @check_nothing_waits(now)
}

fn History.notice_setbacks(edit self, now: Moment) {
  for command in @commands {
    ending = copy @endings.get(command.ticket)
    if ending is some(:reported(setback)) { @endings[command.ticket] = :noticed(setback, now) }
    if ending is none and command.deadline <= now {
      @endings[command.ticket] = :noticed(:timed_out, now)
    }
  }

  for step in 0..@steps.size {
    setback = @given_up(step, :forward) else continue
    if @steps[step].place.within.last() is some(innermost) {
      if not @culprits.has(innermost) { @culprits[innermost] = (step, setback) }
    } else if @cause is none {
      @cause = :gave_up("{step}", setback)
    }
  }
}

fn names(steps: [Int]) -> List<Text> { steps.map(step => "{step}") }

// Checks a command against all that came before it, and adds it.
fn History.add_command(edit self, command: Command<Text, Int>) {
  ticket = command.ticket
  step = ticket.step
  expect command.name == "{step}" and ticket.attempt == @sent(step, ticket.direction).size + 1
  expect @result(step, ticket.direction) is none
  expect command.step_result == @result(step, :forward)

  match ticket.direction {
    :forward => {
      expect command.action == "do {step}"
      expect @may_start(step) and not @has_turned_back and not @skipped.has(step)

      // Nobody is booked or charged twice.
      for alternative in @steps[step].place.behind {
        expect not @members(alternative).any(other => @remains(other))
      }

      // A run that wants to turn back only retries a point of no return that's in doubt.
      is_deciding = @steps[step].kind is :no_return and @may_have_completed(step)
      expect @cause is none or @is_past_return() or is_deciding
    }
    :backward => {
      expect command.action == "undo {step}" and @remains(step)
      expect not @followers(step).any(other => @remains(other))
      if not @is_dropped(step) {
        expect @cause is not none and not @may_be_past_return()
        @has_turned_back = true
      }
    }
  }

  @commands.push(command)
}

pub fn History.check_status(self, now: Moment, status: Status) {
  remaining = @where_true(step => @remains(step))
  unwinding = remaining.filter(step => @is_dropped(step))
  unfinished = @where_true(step => {
    @is_chosen(step) and (not @has_succeeded(step) or @sent(step, :backward).size > 0)
  })

  expect (status is :completed) == @is_completed(now)
  match status {
    :running => expect @course() is not :backward
    :compensating => expect @cause is not none and not @may_be_past_return()
    :completed => expect unfinished.is_empty() and unwinding.is_empty() and not @has_turned_back
    :aborted => expect remaining.is_empty() and @course() is :backward
    :stuck(stuck) => {
      expect stuck.course == @course() and stuck.blockers == @blockers()
      expect (stuck.course is :backward) == (@cause is not none and not @may_be_past_return())
      expect stuck.to_undo == names(if stuck.course is :forward { unwinding } else { remaining })
      expect stuck.to_do == if stuck.course is :backward { [] } else { names(unfinished) }
      expect stuck.blockers.is_empty() == (stuck.course is :halted)
    }
  }
}

// Checks that an advance has left no step waiting for one that it doesn't depend on.
fn History.check_nothing_waits(self, now: Moment) {
  is_turning_back = @cause is not none
  if @course() is :halted { return }

  for step in 0..@steps.size {
    if not is_turning_back and @may_start(step) { expect @sent(step, :forward).size > 0 }

    is_clear = not @is_expected(step, now)
      and @followers(step).all(other => not @remains(other) and not @is_expected(other, now))

    is_unwanted = @is_dropped(step) or (is_turning_back and not @may_be_past_return())
    if is_unwanted and @remains(step) and is_clear { expect @sent(step, :backward).size > 0 }
  }
}
