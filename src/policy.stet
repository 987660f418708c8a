// How long to wait for an action, and how often to try it.
import backoff
import time

// There's no jitter, so that a run's decisions depend only on what it's been told.
pub data Policy {
  // How long each attempt has to report its outcome.
  timeout: time.Milliseconds = 30s,
  // How many attempts to make in all, including the first.
  attempts: Int = 3,
  // The pause before the first retry. Each later pause is twice the one before, up to max_delay.
  first_delay: time.Milliseconds = 1s,
  max_delay: time.Milliseconds = 1h,
} where timeout > 0s and attempts >= 1 and first_delay >= 0s and max_delay >= 0s

// Returns the pause before the next attempt, or none if the attempts are used up.
pub fn Policy.delay_after(self, setbacks: Int) -> Duration? {
  if setbacks >= @attempts { return none }
  backoff.delay_after(setbacks, @first_delay, @max_delay)
}
