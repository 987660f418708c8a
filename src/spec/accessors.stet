// What proved.stet needs to ask of a run, since it can't see a run's private fields.
part of saga

// Returns the attempts at this ticket's action that are in doubt.
pub spec fn Run.doubts_about(self, ticket: Ticket) -> [Size] {
  sender = @steps.get(ticket.step) else return []
  attempts_of(sender, ticket.direction).in_doubt
}

pub spec fn Run.is_compensated(self, index: Int) -> Bool {
  @steps.get(index) is some(subject) and has_worked(subject.backward)
}

pub spec fn Run.has_nothing_to_undo(self, index: Int) -> Bool {
  @steps.get(index) is some(subject) and subject.planned.undo is :not_needed
}

pub spec fn Run.is_point_of_no_return(self, index: Int) -> Bool {
  @steps.get(index) is some(subject) and subject.planned.undo is :impossible
}

pub spec fn Run.may_have_passed(self, index: Int) -> Bool {
  @steps.get(index) is some(subject) and may_be_passed_point(subject)
}

pub spec fn Run.has_passed_any(self) -> Bool { has_passed_return(@steps) }

pub spec fn Run.is_dropped(self, index: Int) -> Bool { is_dropped(@alternatives, index) }
