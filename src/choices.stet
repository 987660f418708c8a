// Keeps track of a run's choices: which alternatives have been dropped, and which are being tried.
part of saga

// An alternative that isn't the last of its choice, and so can be dropped.
data Alternative { span: Span, fate: Fate }

type Fate =
  | kept
  // A step of it has been given up on. It's dropped once no point of no return in it may have
  // worked.
  | doomed(by: GivenUp)
  // The flag says that the run had turned back first, which the alternative's steps no longer show.
  | dropped(by: GivenUp, after_turning_back: Bool)

data GivenUp { step: Size, setback: Setback }

// What the choices around a step make of it.
type Standing =
  // The run needs it, as it does any step that's in no choice.
  | chosen
  // The same, but an alternative around it is to be dropped unless a point of no return succeeds.
  | on_hold
  // It's only needed if an earlier alternative is dropped.
  | in_reserve
  | dropped

fn Alternative.is_dropped(self) -> Bool { @fate is :dropped(_, _) }

// Whether this step is in a dropped alternative.
fn Run.check_dropped(self, index: Size) -> Bool {
  claim result == is_dropped(@alternatives, index)

  @alternatives.any(other => other.is_dropped() and other.span.holds(index))
}

fn Run.check_droppable(self, alternative: Alternative) -> Bool {
  require alternative.span.start <= alternative.span.end <= @steps.size
  claim result == is_droppable(@steps, alternative)

  Span { start, end, .. } = alternative.span
  alternative.fate is :doomed(_) and not @steps[start..end].any(other => other.may_forbid_return())
}

fn Run.check_may_yet_drop(self, alternative: Alternative) -> Bool {
  require alternative.span.start <= alternative.span.end <= @steps.size
  claim result == may_yet_drop(@steps, alternative)

  Span { start, end, .. } = alternative.span
  alternative.fate is :doomed(_) and not @steps[start..end].any(other => other.forbids_return())
}

fn Run.check_drop_due(self) -> Bool {
  claim result == has_drop_due(@steps, @alternatives)

  @alternatives.any(other => @check_droppable(other))
}

fn Run.make_drops(edit self) {
  claim identical(@steps, old @steps) and @cause == old @cause
  claim takes_nothing_back(old @alternatives, @alternatives)
  claim every k, was in old @alternatives {
    if is_droppable(@steps, was) {
      @alternatives[k].fate is :dropped(_, _)
    } else {
      @alternatives[k] == was
    }
  }

  claim not has_drop_due(@steps, @alternatives)
  claim has_turned_back(@steps, @alternatives) == has_turned_back(@steps, old @alternatives)
  claim if (old self).has_kept_order() { @has_kept_order() }
  claim if has_drop_due(@steps, old @alternatives) {
    @wakes_left() < (old self).wakes_left()
  } else {
    identical(self, old self)
  }

  if not @check_drop_due() { return }

  after_turning_back = @check_turned_back()
  @alternatives = @alternatives.map(other => match other.fate {
    :doomed(by) if @check_droppable(other) => Alternative {
      ..other,
      fate: :dropped(by, after_turning_back),
    }
    else => other
  })
}

fn Run.standings(self) -> List<Standing> {
  claim result.size == @steps.size and every i, standing in result {
    (standing is :dropped) == is_dropped(@alternatives, i)
      and (standing is :chosen | :on_hold) == is_chosen(@alternatives, i)
      and (standing is :on_hold)
        == (is_chosen(@alternatives, i) and is_held(@steps, @alternatives, i))
  }

  var standings = List.filled(@steps.size, Standing.chosen)
  held = @alternatives.filter_map(other => {
    if @check_may_yet_drop(other) { (other.span.start, other.span.end) } else { none }
  })

  fallbacks = @alternatives.filter_map(other => {
    if other.is_dropped() { none } else { (other.span.end, other.span.choice_end) }
  })

  dropped = @alternatives.filter_map(other => {
    if other.is_dropped() { (other.span.start, other.span.end) } else { none }
  })

  mark(edit standings, held, :on_hold)
  mark(edit standings, fallbacks, :in_reserve)
  mark(edit standings, dropped, :dropped)
  standings
}

// Gives this standing to the steps in any of the ranges. It takes one pass, however they overlap.
fn mark(edit standings: [Standing], ranges: [(Size, Size)], standing: Standing) {
  proved require every range in ranges { range.0 <= standings.size }
  claim every i, was in old standings {
    standings[i] == if (any range in ranges { range.0 <= i < range.1 }) { standing } else { was }
  }

  if ranges.is_empty() { return }

  var ends = List.filled(standings.size + 1, Size(0))
  for at, (start, end) in ranges {
    invariant every k in 0..at { ranges[k].1 <= ends[ranges[k].0] }

    ends[start] = max(ends[start], end)
  }

  var reach = 0
  for index in 0..standings.size {
    // `reach` is the furthest end of any range that has begun.
    invariant every i in 0..index { ends[i] <= reach }
    invariant reach == 0 or any range in ranges { range.0 < index and range.1 == reach }

    reach = max(reach, ends[index])
    if index < reach { standings[index] = standing }
  }
}

// Dooms the innermost of the alternatives around this step. Returns false if there's none.
fn doom_around(edit alternatives: [Alternative], given_up: GivenUp) -> Bool {
  claim result == has_fallback(old alternatives, given_up.step)
  claim every k, was in old alternatives {
    is_doomed = was.fate is :kept and is_innermost(old alternatives, k, given_up.step)
    alternatives[k] == if is_doomed { Alternative { ..was, fate: :doomed(given_up) } } else { was }
  }

  claim if result {
    any other in alternatives {
      is_inside(other.span, given_up.step) and other.fate is not :kept
    }
  }

  edit innermost =
    alternatives.first_where(other => other.span.holds(given_up.step)) else return false

  if innermost.fate is :kept { innermost.fate = :doomed(given_up) }
  true
}
