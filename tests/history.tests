// Judges a run by the rules in NOTES.md, knowing only its plan, the calls that were made and the
// commands that came back. It shares no logic with the package, and takes nothing from the run.
import saga {
  AbortAnswer, Blocker, Cause, Command, Course, Direction, Outcome, Policy, Setback, Status, Ticket,
}

pub type Kind = undoable | without_undo | no_return
pub data KnownStep { kind: Kind, follows: List<Int>, policy: Policy, undo_policy: Policy }
pub data Report { ticket: Ticket, outcome: Outcome<Int> }

// How the wait for a command ended, if not with a success.
pub type Ending = lost | reported(Setback) | noticed(Setback, Moment)

// Each step is named by its index.
pub data History {
  steps: List<KnownStep> = [],
  commands: List<Command<Text, Int>> = [],
  reports: List<Report> = [],
  endings: Map<Ticket, Ending> = Map(),
  // The attempts that no longer count against their policy, because of a `retry`.
  forgiven: Set<Ticket> = Set(),
  cause: Cause? = none,
}

fn History.sent(self, step: Int, direction: Direction) -> List<Ticket> {
  tickets = @commands.map(command => command.ticket)
  tickets.filter(ticket => ticket.step == step and ticket.direction == direction)
}

// Returns this ticket, and those that went out before it for the same step and direction.
pub fn History.up_to(self, last: Ticket) -> List<Ticket> {
  @sent(last.step, last.direction).filter(ticket => ticket.attempt <= last.attempt)
}

pub fn History.result(self, step: Int, direction: Direction) -> Int? {
  for report in @reports {
    is_match = report.ticket.step == step and report.ticket.direction == direction
    if is_match and report.outcome is :succeeded(value) { return value }
  }

  none
}

fn History.has_succeeded(self, step: Int) -> Bool { @result(step, :forward) is not none }

fn History.is_ruled_out(self, ticket: Ticket) -> Bool {
  @reports.any(report => report.ticket == ticket and report.outcome is :failed | :refused)
}

fn History.may_have_completed(self, step: Int) -> Bool {
  @has_succeeded(step) or @sent(step, :forward).any(ticket => not @is_ruled_out(ticket))
}

fn History.remains(self, step: Int) -> Bool {
  @steps[step].kind is not :without_undo
    and @may_have_completed(step)
    and @result(step, :backward) is none
}

// Whether some command of this step is unanswered, and still has time.
fn History.is_expected(self, step: Int, now: Moment) -> Bool {
  @commands.any(command => {
    command.ticket.step == step
      and command.deadline > now
      and not @reports.any(report => report.ticket == command.ticket)
  })
}

fn History.where_true(self, matches: fn(Int) -> Bool) -> List<Int> {
  List.filled_by(@steps.size, step => Int(step)).filter(step => matches(step))
}

fn History.followers(self, step: Int) -> List<Int> {
  @where_true(other => @steps[other].follows.has(step))
}

fn History.may_be_past_return(self) -> Bool {
  not @where_true(step => @steps[step].kind is :no_return and @may_have_completed(step)).is_empty()
}

fn History.is_past_return(self) -> Bool {
  not @where_true(step => @steps[step].kind is :no_return and @has_succeeded(step)).is_empty()
}

fn History.has_compensated(self) -> Bool {
  @commands.any(command => command.ticket.direction is :backward)
}

fn History.course(self) -> Course {
  if @is_past_return() {
    return if @has_compensated() { :halted } else { :forward }
  }

  if @cause is none { return :forward }
  if @may_be_past_return() { :undecided } else { :backward }
}

fn History.policy(self, step: Int, direction: Direction) -> Policy {
  if direction is :forward { @steps[step].policy } else { @steps[step].undo_policy }
}

// Returns the last attempt at an action that has been sent and hasn't succeeded.
fn History.latest(self, step: Int, direction: Direction) -> Ticket? {
  if @result(step, direction) is none { @sent(step, direction).last() } else { none }
}

fn History.is_awaited(self, step: Int) -> Bool {
  Direction.all.any(direction => @latest(step, direction) is some(last) and not @endings.has(last))
}

fn History.setback_count(self, step: Int, direction: Direction) -> Int {
  @sent(step, direction).count(ticket => {
    @endings.get(ticket) is some(:noticed(_, _)) and not @forgiven.has(ticket)
  })
}

// Returns the setback that ended the attempts at an action, if they have ended.
fn History.given_up(self, step: Int, direction: Direction) -> Setback? {
  last = try @latest(step, direction)
  :noticed(setback, _) = try @endings.get(last) else return none
  is_used_up = @setback_count(step, direction) >= @policy(step, direction).attempts
  if not @forgiven.has(last) and (setback is :refused or is_used_up) { setback } else { none }
}

// Returns the steps that the run should be working on, in the direction of its course.
fn History.wanted(self) -> List<Int> {
  course = @course()
  @where_true(step => match course {
    :forward => {
      not @has_succeeded(step) and @steps[step].follows.all(other => @has_succeeded(other))
    }
    :undecided => @steps[step].kind is :no_return and @may_have_completed(step)
    :backward => {
      @remains(step)
        and not @is_awaited(step)
        and @followers(step).all(other => not @remains(other) and not @is_awaited(other))
    }
    :halted => false
  })
}

// Returns when an action's next attempt is due, which is `now` at the earliest.
fn History.due_at(self, step: Int, direction: Direction, now: Moment) -> Moment? {
  last = @latest(step, direction) else return now
  ending = try @endings.get(last)
  :noticed(_, noticed) = ending else return now
  if @forgiven.has(last) { return now }
  if @given_up(step, direction) is not none { return none }

  policy = @policy(step, direction)
  var pause = policy.first_delay
  for _ in 1..@setback_count(step, direction) { pause = pause * 2 }
  max(noticed + min(pause, policy.max_delay), now)
}

// Returns the first time at which an attempt is due, one times out, or a setback has to be noticed.
pub fn History.wake_at(self, now: Moment) -> Moment? {
  var times = @wanted().filter_map(step => @due_at(step, @direction(), now))
  for command in @commands {
    if @latest(command.ticket.step, command.ticket.direction) != command.ticket { continue }
    ending = @endings.get(command.ticket)
    if ending is none { times.push(max(command.deadline, now)) }
    if ending is some(:reported(_)) { times.push(now) }
  }

  times.min()
}

fn History.blockers(self) -> List<Blocker> {
  direction = @direction()
  @wanted().filter_map(step => Blocker {
    name: "{step}",
    ticket: try @latest(step, direction),
    setback: try @given_up(step, direction),
    in_doubt: @sent(step, direction).filter(ticket => not @is_ruled_out(ticket)),
  })
}

pub fn History.add_report(edit self, report: Report) {
  @reports.push(report)
  setback: Setback = match report.outcome {
    :succeeded(_) => return
    :none_worked => {
      for ticket in @up_to(report.ticket) { @add_report(Report { ticket, outcome: :refused }) }
      return
    }
    :failed => :failed
    :refused => :refused
    :unknown => :unknown
  }

  if not @endings.has(report.ticket) { @endings[report.ticket] = :reported(setback) }
}

// Checks the answer to an abort, and notes it unless it was too late.
pub fn History.add_abort(edit self, answer: AbortAnswer) {
  is_completed = @cause is none and @where_true(step => not @has_succeeded(step)).is_empty()
  expect (answer is :too_late) == (is_completed or @is_past_return())
  if answer is :too_late { return }

  expect (answer is :undecided) == @may_be_past_return()
  if @cause is none { @cause = :requested }
}

pub fn History.add_reissue(edit self) {
  for command in @commands {
    if not @endings.has(command.ticket) { @endings[command.ticket] = :lost }
  }
}

pub fn History.add_retry(edit self) {
  direction = @direction()
  for step in @wanted() {
    if @given_up(step, direction) is not none { @forgiven.extend(@sent(step, direction)) }
  }
}

fn History.direction(self) -> Direction {
  if @course() is :backward { :backward } else { :forward }
}

// Checks the commands of one `advance`, and adds them.
pub fn History.add_advance(edit self, now: Moment, commands: [Command<Text, Int>]) {
  @notice_setbacks(now)
  direction = @direction()
  due = @wanted().filter(step => @due_at(step, direction, now) == now)
  expect commands.map(command => Int(command.ticket.step)).sorted() == due

  for command in commands {
    expect command.ticket.direction == direction
    expect command.deadline == now + @policy(command.ticket.step, direction).timeout
    @add_command(command)
  }

  @check_nothing_waits(now)
}

fn History.notice_setbacks(edit self, now: Moment) {
  for command in @commands {
    ending = copy @endings.get(command.ticket)
    if ending is some(:reported(setback)) { @endings[command.ticket] = :noticed(setback, now) }
    if ending is none and command.deadline <= now {
      @endings[command.ticket] = :noticed(:timed_out, now)
    }
  }

  for step in 0..@steps.size {
    if @cause is none and @given_up(step, :forward) is some(setback) {
      @cause = :gave_up("{step}", setback)
    }
  }
}

fn names(steps: [Int]) -> List<Text> { steps.map(step => "{step}") }

// Checks a command against all that came before it, and adds it.
fn History.add_command(edit self, command: Command<Text, Int>) {
  ticket = command.ticket
  step = ticket.step
  expect command.name == "{step}" and ticket.attempt == @sent(step, ticket.direction).size + 1
  expect @result(step, ticket.direction) is none
  expect command.step_result == @result(step, :forward)

  match ticket.direction {
    :forward => {
      expect command.action == "do {step}"
      expect @steps[step].follows.all(other => @has_succeeded(other))
      expect @commands.all(other => other.ticket.direction is :forward)

      // A run that wants to turn back only retries a point of no return that's in doubt.
      is_deciding = @steps[step].kind is :no_return and @may_have_completed(step)
      expect @cause is none or @is_past_return() or is_deciding
    }
    :backward => {
      expect command.action == "undo {step}" and @remains(step)
      expect not @followers(step).any(other => @remains(other))
      expect @cause is not none and not @may_be_past_return()
    }
  }

  @commands.push(command)
}

pub fn History.check_status(self, status: Status) {
  remaining = @where_true(step => @remains(step))
  unfinished = @where_true(step => not @has_succeeded(step) or @sent(step, :backward).size > 0)
  match status {
    :running => expect @course() is not :backward
    :compensating => expect @cause is not none and not @may_be_past_return()
    :completed => expect unfinished.is_empty() and @course() is :forward
    :aborted => expect remaining.is_empty() and @course() is :backward
    :stuck(stuck) => {
      expect stuck.course == @course() and stuck.blockers == @blockers()
      expect (stuck.course is :backward) == not @may_be_past_return()
      expect stuck.to_undo == if stuck.course is :forward { [] } else { names(remaining) }
      expect stuck.to_do == if stuck.course is :backward { [] } else { names(unfinished) }
      expect stuck.blockers.is_empty() == (stuck.course is :halted)
    }
  }
}

// Checks that an advance has left no step waiting for one that it doesn't depend on.
fn History.check_nothing_waits(self, now: Moment) {
  is_turning_back = @cause is not none
  for step, known in @steps {
    if not is_turning_back and known.follows.all(other => @has_succeeded(other)) {
      expect @sent(step, :forward).size > 0
    }

    is_clear = not @is_expected(step, now)
      and @followers(step).all(other => not @remains(other) and not @is_expected(other, now))

    if is_turning_back and not @may_be_past_return() and @remains(step) and is_clear {
      expect @sent(step, :backward).size > 0
    }
  }
}
