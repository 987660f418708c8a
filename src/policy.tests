test "the pause doubles up to its limit, until the attempts are used up" {
  policy = Policy { attempts: 5, first_delay: 2s, max_delay: 10s }
  expect policy.delay_after(1) == 2s
  expect policy.delay_after(2) == 4s
  expect policy.delay_after(3) == 8s
  expect policy.delay_after(4) == 10s
  expect policy.delay_after(5) is none
}

test "a policy can retry without end, and with no pause" {
  forever = Int.max_value()
  expect Policy { attempts: forever }.delay_after(forever - 1) == 1h
  expect Policy { attempts: forever, first_delay: 0s }.delay_after(forever - 1) == 0s
}

// The prover can't see how std's backoff doubles, so this stands in for a claim.
test "any policy's pause doubles all the way to its limit" (drawn: Policy) {
  policy = Policy { ..drawn, attempts: 100 }
  var pause = policy.first_delay
  for setbacks in 1..100 {
    expect policy.delay_after(setbacks) == min(pause, policy.max_delay)
    pause = pause * 2
  }
}
