// Says where a run stands, and when it next needs attention.
part of saga

pub type Status = running | completed | stuck(Stuck)

// Nothing is in flight, and nothing more will be tried.
pub data Stuck {
  // The steps that have yet to succeed.
  to_do: List<Text>,
}

pub fn Run.status(self) -> Status {
  if @is_busy() { return :running }

  unfinished = @steps.filter(other => not other.forward.has_succeeded())
  if unfinished.is_empty() { return :completed }
  :stuck(Stuck { to_do: unfinished.map(other => other.planned.name) })
}

// Returns when to call `advance` if no outcome arrives first, which is `now` if it's already due.
// It's none once the run has finished or is stuck.
pub fn Run.wake_at(self, now: Moment) -> Moment? {
  var times = @steps.filter_map(other => other.forward.wake_at(false, now))
  for index in ready_to_do(@steps) {
    if @steps[index].forward.wake_at(true, now) is some(time) { times.push(time) }
  }

  times.min()
}

// Whether there's a time to wake at doesn't depend on what time it is.
fn Run.is_busy(self) -> Bool { @wake_at(Moment.epoch()) is not none }
