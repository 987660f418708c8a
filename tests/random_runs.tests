// Puts random plans through random events, and has a History judge every command and status.
import bytes
import json
import random { Rng }
import saga { Outcome, Plan, Policy, Run }
import ./history { History, Kind, KnownStep, Report }

data World {
  rng: Rng,
  run: Run<Text, Int>,
  history: History,
  now: Moment = Moment.epoch(),
  // Whether a command can be said both to have failed and to have succeeded.
  has_liars: Bool,
}

fn random_policy(edit rng: Rng) -> Policy {
  Policy {
    timeout: 5s * (1 + rng.below(2)),
    attempts: 1 + rng.below(3),
    first_delay: 1s * rng.below(3),
    max_delay: if rng.below(4) == 0 { 1s } else { 1h },
  }
}

// Makes a plan that comes after the steps in `follows`, and adds its steps to `known`.
fn random_plan(
  edit rng: Rng,
  edit known: List<KnownStep>,
  follows: [Int],
  depth: Int,
) -> Plan<Text> {
  if depth == 0 or rng.below(depth * 3) == 0 {
    name = "{known.size}"
    kinds: List<Kind> = [:no_return, :without_undo]
    kind = kinds.get(rng.below(9)) else :undoable
    (policy, undo_policy) = (random_policy(edit rng), random_policy(edit rng))
    known.push(KnownStep { kind, follows, policy, undo_policy })

    action = Text("do {name}")
    return match kind {
      :undoable => saga.step(name, action, Text("undo {name}"), policy, undo_policy)
      :without_undo => saga.step_without_undo(name, action, policy)
      :no_return => saga.point_of_no_return(name, action, policy)
    }
  }

  is_sequence = rng.below(2) == 0
  var parts = List<Plan<Text>>(), before = copy follows
  for _ in 0..if rng.below(20) == 0 { 0 } else { 1 + rng.below(3) } {
    first = known.size
    parts.push(random_plan(edit rng, edit known, before, depth - 1))
    if is_sequence {
      for added in first..known.size { before.push(added) }
    }
  }

  if is_sequence { saga.sequence(parts) } else { saga.parallel(parts) }
}

fn World.new(seed: u64) -> World {
  var rng = random.new(seed), steps = List<KnownStep>()
  plan = random_plan(edit rng, edit steps, [], 3)
  World { has_liars: rng.below(4) == 0, rng, run: Run.new(plan), history: History { steps } }
}

fn World.advance(edit self) {
  var from_json = json.decode<Run<Text, Int>>(json.encode(@run))
  expect from_json == @run and bytes.try_decode<Run<Text, Int>>(bytes.encode(@run)) == @run

  due = @run.wake_at(@now)
  commands = @run.advance(@now)
  expect from_json.advance(@now) == commands
  expect commands.is_empty() or due == @now
  expect @run.wake_at(@now) != @now

  @history.add_advance(@now, commands)
}

fn World.report(edit self, report: Report) {
  @run.report(report.ticket, report.outcome)
  @history.add_report(report)
}

fn World.abort(edit self) { @history.add_abort(@run.abort()) }

fn World.reissue(edit self) {
  @run.reissue()
  @history.add_reissue()
}

fn World.retry(edit self) {
  @run.retry()
  @history.add_retry()
}

// Answers a recent command, or now and then an old one.
fn World.answer_some_command(edit self) {
  commands = @history.commands.last_items(if @rng.below(4) == 0 { 99 } else { 3 })
  ticket = @rng.choice(commands)?.ticket else return
  is_settled =
    @history.reports.any(other => other.ticket == ticket and other.outcome is not :unknown)
  if is_settled and not @has_liars { return }

  setbacks: List<Outcome<Int>> = [:failed, :failed, :refused, :unknown]
  outcome = setbacks.get(@rng.below(14)) else :succeeded(@rng.below(100))
  @report(Report { ticket, outcome })
}

// Says that nothing up to some attempt worked, even if that attempt has already been answered.
fn World.say_none_worked(edit self) {
  ticket = @rng.choice(@history.commands.last_items(5))?.ticket else return
  covered = @history.up_to(ticket)
  is_lie =
    @history.reports.any(other => covered.has(other.ticket) and other.outcome is :succeeded(_))
  if is_lie and not @has_liars { return }

  @report(Report { ticket, outcome: :none_worked })
}

fn World.take_random_turn(edit self) {
  match @rng.below(63) {
    0 => @abort()
    1 => @reissue()
    2 => @retry()
    3 => @now -= 3s
    4..=9 => @now += 1s * @rng.below(7)
    10..=29 => @advance()
    30..=32 => @say_none_worked()
    else => @answer_some_command()
  }

  @check()
}

fn World.check(self) {
  expect @run.cause == @history.cause

  // An abort is seldom really made, so this asks a copy what the answer would be.
  var aborted = copy @run, history = copy @history
  history.add_abort(aborted.abort())
  expect aborted.cause == history.cause

  status = @run.status()
  @history.check_status(status)
  expect @run.wake_at(@now) == @history.wake_at(@now)
  expect (@run.wake_at(@now) is not none) == (status is :running | :compensating)

  for step in 0..@history.steps.size {
    expect @run.result_of("{step}") == @history.result(step, :forward)
  }

  var repeated = copy @run
  for report in @history.reports {
    repeated.report(report.ticket, report.outcome)
    expect repeated == @run
  }
}

// Wakes the run whenever it asks, until it stops asking. Its commands all succeed, or all get lost.
fn World.settle(edit self, is_healthy: Bool) {
  // Each attempt in each direction takes at most two turns.
  for _ in 0..=12 * @history.steps.size + 1 {
    @now = @run.wake_at(@now) else return
    first = @history.commands.size
    @advance()
    for command in copy @history.commands[first..] {
      if is_healthy {
        @report(Report { ticket: command.ticket, outcome: :succeeded(0) })
      }
    }

    @check()
  }

  panic("the run never settled")
}

test "every command and status keeps the rules, and every run settles" (seed: u64, turns: u8) {
  var world = World(seed)
  for _ in 0..turns { world.take_random_turn() }
  world.settle(is_healthy: false)

  // Once its services are back, a stuck run can be finished.
  for _ in 0..=world.history.steps.size {
    world.retry()
    world.settle(is_healthy: true)
  }

  status = world.run.status()
  expect status is :completed | :aborted
    or (world.has_liars and status is :stuck(stuck) and stuck.course is :halted)
}

test "a run that nothing goes wrong with does each step once" (seed: u64) {
  var world = World(seed)
  world.settle(is_healthy: true)
  expect world.run.status() == :completed
  expect world.history.commands.size == world.history.steps.size
}
