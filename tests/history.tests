// Judges a run by the rules in NOTES.md, knowing only its plan and the commands and outcomes that
// have gone by. It shares no logic with the package.
import saga { Command, Direction, Outcome, Status, Ticket }

pub type Kind = undoable | without_undo | no_return
pub data KnownStep { kind: Kind, follows: List<Int> }
pub data Report { ticket: Ticket, outcome: Outcome<Int> }

// Each step is named by its index.
pub data History {
  steps: List<KnownStep> = [],
  commands: List<Command<Text, Int>> = [],
  reports: List<Report> = [],
}

fn History.sent(self, step: Int, direction: Direction) -> List<Ticket> {
  tickets = @commands.map(command => command.ticket)
  tickets.filter(ticket => ticket.step == step and ticket.direction == direction)
}

fn History.result(self, step: Int, direction: Direction) -> Int? {
  for report in @reports {
    is_match = report.ticket.step == step and report.ticket.direction == direction
    if is_match and report.outcome is :succeeded(value) { return value }
  }

  none
}

fn History.has_succeeded(self, step: Int) -> Bool { @result(step, :forward) is not none }

fn History.is_ruled_out(self, ticket: Ticket) -> Bool {
  @reports.any(report => report.ticket == ticket and report.outcome is :failed | :refused)
}

fn History.may_have_completed(self, step: Int) -> Bool {
  @has_succeeded(step) or @sent(step, :forward).any(ticket => not @is_ruled_out(ticket))
}

fn History.remains(self, step: Int) -> Bool {
  @steps[step].kind is not :without_undo
    and @may_have_completed(step)
    and @result(step, :backward) is none
}

// Whether some command of this step is unanswered, and still has time.
fn History.is_expected(self, step: Int, now: Moment) -> Bool {
  @commands.any(command => {
    command.ticket.step == step
      and command.deadline > now
      and not @reports.any(report => report.ticket == command.ticket)
  })
}

fn History.where_true(self, matches: fn(Int) -> Bool) -> List<Int> {
  List.filled_by(@steps.size, step => Int(step)).filter(step => matches(step))
}

fn History.followers(self, step: Int) -> List<Int> {
  @where_true(other => @steps[other].follows.has(step))
}

fn History.may_be_past_return(self) -> Bool {
  not @where_true(step => @steps[step].kind is :no_return and @may_have_completed(step)).is_empty()
}

fn names(steps: [Int]) -> List<Text> { steps.map(step => "{step}") }

// Checks a command against all that came before it, and adds it.
pub fn History.add_command(edit self, command: Command<Text, Int>) {
  ticket = command.ticket
  step = ticket.step
  expect command.name == "{step}" and ticket.attempt == @sent(step, ticket.direction).size + 1
  expect @result(step, ticket.direction) is none
  expect command.step_result == @result(step, :forward)

  match ticket.direction {
    :forward => {
      expect command.action == "do {step}"
      expect @steps[step].follows.all(other => @has_succeeded(other))
      expect @commands.all(other => other.ticket.direction is :forward)
    }
    :backward => {
      expect command.action == "undo {step}" and @remains(step)
      expect not @followers(step).any(other => @remains(other))
      expect not @may_be_past_return()
    }
  }

  @commands.push(command)
}

pub fn History.check_status(self, status: Status) {
  remaining = @where_true(step => @remains(step))
  unfinished = @where_true(step => not @has_succeeded(step) or @sent(step, :backward).size > 0)
  match status {
    :running => {}
    :compensating => expect not @may_be_past_return()
    :completed => expect unfinished.is_empty()
    :aborted => expect remaining.is_empty()
    :stuck(stuck) => {
      expect (stuck.course is :backward) == not @may_be_past_return()
      expect stuck.to_undo == if stuck.course is :forward { [] } else { names(remaining) }
      expect stuck.to_do == if stuck.course is :backward { [] } else { names(unfinished) }
      expect stuck.blockers.is_empty() == (stuck.course is :halted)
    }
  }
}

// Checks that an advance has left no step waiting for one that it doesn't depend on.
pub fn History.check_nothing_waits(self, is_turning_back: Bool, now: Moment) {
  for step, known in @steps {
    if not is_turning_back and known.follows.all(other => @has_succeeded(other)) {
      expect @sent(step, :forward).size > 0
    }

    is_clear = not @is_expected(step, now)
      and @followers(step).all(other => not @remains(other) and not @is_expected(other, now))

    if is_turning_back and not @may_be_past_return() and @remains(step) and is_clear {
      expect @sent(step, :backward).size > 0
    }
  }
}
