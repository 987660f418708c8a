// Puts random plans through random events, and has a History judge every command and status.
import bytes
import json
import random { Rng }
import saga { Outcome, Plan, Policy, Run }
import ./history { History, Kind, KnownStep, Place, Report }

data World {
  rng: Rng,
  run: Run<Text, Int>,
  history: History,
  now: Moment = Moment.epoch(),
  // Whether a command can be said both to have failed and to have succeeded.
  has_liars: Bool,
}

fn random_policy(edit rng: Rng) -> Policy {
  Policy {
    timeout: 5s * (1 + rng.below(2)),
    attempts: 1 + rng.below(3),
    first_delay: 1s * rng.below(3),
    max_delay: if rng.below(4) == 0 { 1s } else { 1h },
  }
}

data Planner {
  rng: Rng,
  has_choices: Bool,
  known: List<KnownStep> = [],
  alternative_count: Int = 0,
}

// Makes a plan for this place, and adds its steps to `known`.
fn Planner.plan(edit self, place: Place, depth: Int) -> Plan<Text> {
  if depth == 0 or @rng.below(depth * 3) == 0 { return @step(place) }

  size = if @rng.below(20) == 0 { 0 } else { 1 + @rng.below(3) }
  if @has_choices and @rng.below(2) == 0 { return @choice(place, size, depth) }

  is_sequence = @rng.below(2) == 0
  var parts = List<Plan<Text>>(), next = copy place
  for _ in 0..size {
    first = @known.size
    parts.push(@plan(next, depth - 1))
    if is_sequence {
      for added in first..@known.size { next.follows.push(added) }
    }
  }

  if is_sequence { saga.sequence(parts) } else { saga.parallel(parts) }
}

fn Planner.step(edit self, place: Place) -> Plan<Text> {
  name = "{@known.size}"
  kinds: List<Kind> = [:no_return, :without_undo]
  kind = kinds.get(@rng.below(9)) else :undoable
  (policy, undo_policy) = (random_policy(edit @rng), random_policy(edit @rng))
  @known.push(KnownStep { kind, place, policy, undo_policy })

  action = Text("do {name}")
  match kind {
    :undoable => saga.step(name, action, Text("undo {name}"), policy, undo_policy)
    :without_undo => saga.step_without_undo(name, action, policy)
    :no_return => saga.point_of_no_return(name, action, policy)
  }
}

fn Planner.choice(edit self, place: Place, size: Int, depth: Int) -> Plan<Text> {
  is_optional = size == 1 and @rng.below(4) > 0
  var alternatives = List<Plan<Text>>(), behind = copy place.behind
  for at in 0..size {
    number = @alternative_count
    @alternative_count += 1
    within = if is_optional or at < size - 1 { place.within + [number] } else { place.within }
    alternatives.push(@plan(Place { ..place, within, behind }, depth - 1))
    behind.push(number)
  }

  if is_optional { saga.optional(alternatives[0]) } else { saga.choice(alternatives) }
}

fn World.new(seed: u64, has_choices: Bool) -> World {
  var planner = Planner { rng: random.new(seed), has_choices }
  run = Run<Text, Int>.new(planner.plan(Place {}, 3))
  has_liars = planner.rng.below(4) == 0
  World { has_liars, rng: planner.rng, run, history: History { steps: planner.known } }
}

fn World.advance(edit self) {
  var from_json = json.decode<Run<Text, Int>>(json.encode(@run))
  expect from_json == @run and bytes.try_decode<Run<Text, Int>>(bytes.encode(@run)) == @run

  due = @run.wake_at(@now)
  commands = @run.advance(@now)
  expect from_json.advance(@now) == commands
  expect commands.is_empty() or due == @now
  expect @run.wake_at(@now) != @now

  @history.add_advance(@now, commands)
}

fn World.advance_with_a_fast_clock(edit self) {
  error = if @rng.below(2) == 0 { 1h } else { 24h * 365 }
  @now += error
  @advance()
  @now -= error
}

fn World.report(edit self, report: Report) {
  @run.report(report.ticket, report.outcome)
  @history.add_report(report)
}

fn World.abort(edit self) { @history.add_abort(@now, @run.abort()) }

// Asks to skip the step of a recent command, or now and then any step.
fn World.skip_some_step(edit self) {
  recent = @history.commands.last_items(3).map(command => Int(command.ticket.step))
  candidates = if @rng.below(3) == 0 { @history.where_true(_ => true) } else { recent }
  step = @rng.choice(candidates) else return
  @history.add_skip(step, @run.skip("{step}"))
}

fn World.reissue(edit self) {
  @run.reissue()
  @history.add_reissue()
}

fn World.retry(edit self) {
  @run.retry()
  @history.add_retry()
}

// Asks to retry a step that can be retried, or now and then any step.
fn World.retry_some_step(edit self) {
  is_any = @rng.below(3) == 0
  step = @rng.choice(@history.where_true(other => is_any or @history.can_retry(other))) else return
  @retry_step(step)
}

fn World.retry_step(edit self, step: Int) { @history.add_retry_of(step, @run.retry_step("{step}")) }

// Answers a recent command, or now and then an old one.
fn World.answer_some_command(edit self) {
  commands = @history.commands.last_items(if @rng.below(4) == 0 { 99 } else { 3 })
  ticket = @rng.choice(commands)?.ticket else return
  is_settled =
    @history.reports.any(other => other.ticket == ticket and other.outcome is not :unknown)
  if is_settled and not @has_liars { return }

  setbacks: List<Outcome<Int>> = [:failed, :failed, :refused, :unknown]
  outcome = setbacks.get(@rng.below(14)) else :succeeded(@rng.below(100))
  @report(Report { ticket, outcome })
}

// Says that nothing up to some attempt worked, even if that attempt has already been answered.
fn World.say_none_worked(edit self) {
  ticket = @rng.choice(@history.commands.last_items(5))?.ticket else return
  covered = @history.up_to(ticket)
  is_lie =
    @history.reports.any(other => covered.has(other.ticket) and other.outcome is :succeeded(_))
  if is_lie and not @has_liars { return }

  @report(Report { ticket, outcome: :none_worked })
}

// An event's chance is its share of the weights. Most are advances and answers, so that a run gets
// somewhere before it's disturbed.
table Event   | weight: Int {
  abort       | 1
  reissue     | 1
  retry       | 1
  clock_back  | 1
  wait        | 6
  advance     | 20
  none_worked | 3
  answer      | 30
  retry_step  | 2
  fast_clock  | 1
  skip        | 7
}

fn random_event(edit rng: Rng, has_skips: Bool) -> Event {
  events = Event.all.filter(event => has_skips or event is not :skip)
  lots = events.flat_map(event => List.filled(event.weight, event))
  lots[rng.below(lots.size)]
}

fn World.take_random_turn(edit self, has_skips: Bool) {
  match random_event(edit @rng, has_skips) {
    :abort => @abort()
    :reissue => @reissue()
    :retry => @retry()
    :clock_back => @now -= 3s
    :wait => @now += 1s * @rng.below(7)
    :advance => @advance()
    :none_worked => @say_none_worked()
    :answer => @answer_some_command()
    :retry_step => @retry_some_step()
    :fast_clock => @advance_with_a_fast_clock()
    :skip => @skip_some_step()
  }

  @check()
}

fn World.check(self) {
  expect @run.cause == @history.cause and @run.drops() == @history.drops()

  // An abort is seldom really made, so this asks a copy what the answer would be.
  var aborted = copy @run, history = copy @history
  history.add_abort(@now, aborted.abort())
  expect aborted.cause == history.cause

  status = @run.status()
  @history.check_status(@now, status)
  expect @run.wake_at(@now) == @history.wake_at(@now)
  expect (@run.wake_at(@now) is not none) == (status is :running | :compensating)

  for step in 0..@history.steps.size {
    result = if @history.is_dropped(step) { none } else { @history.result(step, :forward) }
    expect @run.result_of("{step}") == result
  }

  // A copy is asked to skip every step, since most are never really skipped.
  var skipping = copy @run
  for step in 0..@history.steps.size { expect skipping.skip("{step}") == @history.can_skip(step) }

  var repeated = copy @run
  for report in @history.reports {
    repeated.report(report.ticket, report.outcome)
    expect repeated == @run
  }
}

// Wakes the run whenever it asks, until it stops asking. Its commands all succeed, or all get lost.
fn World.settle(edit self, is_healthy: Bool) {
  // Each attempt in each direction takes at most two turns.
  for _ in 0..=12 * @history.steps.size + 1 {
    @now = @run.wake_at(@now) else return
    first = @history.commands.size
    @advance()
    for command in copy @history.commands[first..] {
      if is_healthy {
        @report(Report { ticket: command.ticket, outcome: :succeeded(0) })
      }
    }

    @check()
  }

  panic("the run never settled")
}

fn try_random_turns(seed: u64, turns: u8, has_choices: Bool, has_skips: Bool = false) {
  var world = World(seed, has_choices)
  for _ in 0..turns { world.take_random_turn(has_skips) }
  world.settle(is_healthy: false)

  // Once its services are back, a stuck run can be finished.
  for _ in 0..=world.history.steps.size {
    world.retry()
    for step in world.history.skipped.keys() { world.retry_step(step) }
    world.settle(is_healthy: true)
  }

  status = world.run.status()
  expect status is :completed | :aborted
    or (world.has_liars and status is :stuck(stuck) and stuck.course is :halted)
}

test "every command and status keeps the rules, and every run settles" (seed: u64, turns: u8) {
  try_random_turns(seed, turns, has_choices: false)
}

test "the same holds with choices in the plan" (seed: u64, turns: u8) {
  try_random_turns(seed, turns, has_choices: true)
}

test "the same holds when steps are skipped" (seed: u64, turns: u8, has_choices: Bool) {
  try_random_turns(seed, turns, has_choices, has_skips: true)
}

test "a run that nothing goes wrong with does each chosen step once" (seed: u64) {
  var world = World(seed, has_choices: each(false, true))
  world.settle(is_healthy: true)
  expect world.run.status() == :completed
  expect world.history.commands.size
    == world.history.where_true(step => world.history.is_chosen(step)).size
}
