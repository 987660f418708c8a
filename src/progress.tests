const two_attempts = Policy { timeout: 10s, attempts: 2, first_delay: 1s }

fn at(seconds: u16) -> Moment { Moment.from_seconds(seconds) }

// The first attempt has timed out, and the second is in flight until 21 seconds.
fn retrying() -> Progress<Int> {
  var progress = Progress<Int>.new()
  _ = progress.send(two_attempts, at(0))
  progress.observe(two_attempts, at(10))
  _ = progress.send(two_attempts, at(11))
  progress
}

test "an attempt times out at its deadline, and is retried after a pause" {
  var progress = Progress<Int>.new()
  expect progress.is_due(two_attempts, at(0)) and not progress.may_have_completed()
  expect progress.send(two_attempts, at(0)) == at(10)

  progress.observe(two_attempts, at(10) - 1us)
  expect progress.phase == :awaiting(at(10))

  progress.observe(two_attempts, at(10))
  expect not progress.is_due(two_attempts, at(11) - 1us) and progress.is_due(two_attempts, at(11))
  expect progress.may_have_completed()
}

test "it gives up when the attempts are used up" {
  var progress = retrying()
  progress.observe(two_attempts, at(21))
  expect progress.phase == :given_up(:timed_out)
}

test "a refusal isn't retried" {
  var progress = Progress<Int>.new()
  _ = progress.send(two_attempts, at(0))
  progress.record(1, :refused)
  progress.observe(two_attempts, at(1))
  expect progress.phase == :given_up(:refused) and not progress.may_have_completed()
}

test "a failed retry doesn't rule out the attempt that timed out" {
  var progress = retrying()
  progress.record(2, each(Outcome<Int>.failed, :refused))
  expect progress.may_have_completed()

  progress.record(1, :unknown)
  expect progress.may_have_completed()

  progress.record(1, :failed)
  expect not progress.may_have_completed()
}

test "an earlier attempt's failure doesn't end the wait for the latest" {
  var progress = retrying()
  progress.record(1, :refused)
  expect progress.phase == :awaiting(at(21))
}

test "the first success is final, whichever attempt it's from" {
  var progress = retrying()
  progress.record(1, :succeeded(7))
  progress.record(2, each(Outcome<Int>.succeeded(8), :failed, :refused, :unknown))
  progress.observe(two_attempts, at(99))
  expect progress.phase == :succeeded(7)
}

// Random runs seldom have more than two attempts in doubt, so this tries every mix of four.
test "saying that none worked is the same as refusing each attempt up to that one" {
  var progress = Progress<Int>.new()
  for _ in 0..4 {
    progress.abandon()
    _ = progress.send(two_attempts, at(0))
    if each<Outcome<Int>?>(none, :failed, :unknown) is some(outcome) {
      progress.record(progress.sent, outcome)
    }

    progress.observe(two_attempts, at(0))
  }

  last = each(1..=4)
  var one_by_one = copy progress
  for attempt in 1..=last { one_by_one.record(attempt, :refused) }
  progress.record(last, :none_worked)
  expect progress == one_by_one
}
