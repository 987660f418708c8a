// Drives a run by the names of its actions, so that a test reads as a story.
import json
import saga { Command, Outcome, Plan, Policy, Run, Stuck, Ticket }

pub const usual = Policy {}
pub const once = Policy { timeout: 10s, attempts: 1 }
pub const twice = Policy { timeout: 10s, attempts: 2, first_delay: 1s }

pub fn at(seconds: u32) -> Moment { Moment.from_seconds(seconds) }

// The step "a" has the actions "do a" and "undo a".
pub fn step(name: Str, policy: Policy = once) -> Plan<Text> {
  saga.step(name, Text("do {name}"), Text("undo {name}"), policy)
}

pub fn no_return(name: Str, policy: Policy = once) -> Plan<Text> {
  saga.point_of_no_return(name, Text("do {name}"), policy)
}

pub data Driver { run: Run<Text, Int>, sent: List<Command<Text, Int>> = [], seconds: u32 = 0 }

pub fn Driver.new(take plan: Plan<Text>) -> Driver { Driver { run: Run.new(plan) } }

// Advances to this many seconds, and lists the actions that came back.
pub fn Driver.advance(edit self, seconds: u32) -> Text {
  @seconds = seconds
  commands = @run.advance(at(seconds))
  @sent.extend(commands)
  commands.map(command => command.action).join(", ")
}

// Returns the ticket of each attempt at an action.
pub fn Driver.tickets(self, action: Str) -> List<Ticket> {
  @sent.filter(command => command.action == action).map(command => command.ticket)
}

// Reports the outcome of the latest attempt at an action.
pub fn Driver.answer(edit self, action: Str, outcome: Outcome<Int>) {
  ticket = @tickets(action).last() else panic("that action hasn't been sent")
  @run.report(ticket, outcome)
}

// Reports an outcome, and advances with no time passing.
pub fn Driver.after(edit self, action: Str, outcome: Outcome<Int>) -> Text {
  @answer(action, outcome)
  @advance(@seconds)
}

// Skips a step that can be skipped, and advances with no time passing.
pub fn Driver.after_skipping(edit self, name: Str) -> Text {
  expect @run.skip(name)
  @advance(@seconds)
}

pub fn Driver.succeed(edit self, action: Str) { @answer(action, :succeeded(0)) }

// Lets the first steps succeed, one after another, and sends whatever follows them.
pub fn Driver.complete(edit self, names: [Str]) {
  _ = @advance(0)
  for name in names {
    @succeed("do {name}")
    _ = @advance(0)
  }
}

pub fn Driver.save_and_load(edit self) { @run = json.decode<Run<Text, Int>>(json.encode(@run)) }

pub fn Driver.stuck(self) -> Stuck? {
  if @run.status() is :stuck(stuck) { stuck } else { none }
}

pub fn Driver.drops(self) -> Text {
  @run.drops().map(drop => "{drop.name} ({drop.setback})").join(", ")
}
