// The terms for claims about a run's status, and about what a stuck run lists.
part of saga

// Every choice is done, every other step has succeeded, and every dropped alternative is unwound.
spec fn is_all_done<Action: Owned, Result: Owned>(
  steps: [Step<Action, Result>],
  alternatives: [Alternative],
) -> Bool {
  not has_turned_back(steps, alternatives)
    and every i in 0..steps.size { not holds_up_do(steps, alternatives, i) }
}

spec fn Run.has_completed(self) -> Bool {
  not @can_go_on()
    and (@cause is none or has_passed_return(@steps))
    and is_all_done(@steps, @alternatives)
}

spec fn Run.has_aborted(self) -> Bool {
  not @can_go_on()
    and is_going_backward(@steps, @cause)
    and every current in @steps { not remains(current) }
}

spec fn Run.has_finished(self) -> Bool { @has_completed() or @has_aborted() }

spec fn Run.is_to_do(self, index: Int) -> Bool {
  @steps.get(index) is some(subject)
    and is_chosen(@alternatives, index)
    and not is_still_done(subject)
}

spec fn Run.is_to_undo(self, index: Int, course: Course) -> Bool {
  @steps.get(index) is some(subject)
    and remains(subject)
    and (course is not :forward or is_dropped(@alternatives, index))
}

// The blocker describes an action that's wanted, but has been given up on.
spec fn Run.is_blocked_by(self, blocker: Blocker) -> Bool {
  ticket = blocker.ticket
  subject = @steps.get(ticket.step) else return false
  attempts = attempts_of(subject, ticket.direction)
  @is_wanted(ticket.step, ticket.direction)
    and blocker.name == subject.planned.name
    and ticket.attempt == attempts.sent
    and attempts.phase is :given_up(setback)
    and setback == blocker.setback
}

// The blocker lists every attempt at its action that's in doubt, and nothing else.
spec fn Run.names_its_doubts(self, blocker: Blocker) -> Bool {
  last = blocker.ticket
  subject = @steps.get(last.step) else return false
  doubts = attempts_of(subject, last.direction).in_doubt
  blocker.in_doubt.size == doubts.size
    and every i, attempt in doubts { blocker.in_doubt[i] == Ticket { ..last, attempt } }
}
