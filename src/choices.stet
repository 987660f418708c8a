// Keeps track of a run's choices: which alternatives have been dropped, and which are being tried.
part of saga

// An alternative that isn't the last of its choice, and so can be dropped.
data Alternative { span: Span, fate: Fate }

type Fate =
  | kept
  // A step of it has been given up on. It's dropped once no point of no return in it may have
  // worked.
  | doomed(by: GivenUp)
  // The flag says that the run had turned back first, which the alternative's steps no longer show.
  | dropped(by: GivenUp, after_turning_back: Bool)

data GivenUp { step: Size, setback: Setback }

// What the choices around a step make of it.
type Standing =
  // The run needs it, as it does any step that's in no choice.
  | chosen
  // The same, but an alternative around it is to be dropped unless a point of no return succeeds.
  | on_hold
  // It's only needed if an earlier alternative is dropped.
  | in_reserve
  | dropped

fn Alternative.is_dropped(self) -> Bool { @fate is :dropped(_, _) }

fn Run.should_drop(self, alternative: Alternative) -> Bool {
  Span { start, end, .. } = alternative.span
  alternative.fate is :doomed(_) and not @steps[start..end].any(other => other.may_forbid_return())
}

fn Run.is_on_hold(self, alternative: Alternative) -> Bool {
  Span { start, end, .. } = alternative.span
  alternative.fate is :doomed(_) and not @steps[start..end].any(other => other.forbids_return())
}

fn Run.has_drops_due(self) -> Bool { @alternatives.any(other => @should_drop(other)) }

fn Run.make_drops(edit self) {
  if not @has_drops_due() { return }

  after_turning_back = @has_turned_back(@standings())
  @alternatives = @alternatives.map(other => match other.fate {
    :doomed(by) if @should_drop(other) => Alternative {
      ..other,
      fate: :dropped(by, after_turning_back),
    }
    else => other
  })
}

fn Run.standings(self) -> List<Standing> {
  var standings = List.filled(@steps.size, Standing.chosen)
  held = @alternatives.filter_map(other => {
    if @is_on_hold(other) { (other.span.start, other.span.end) } else { none }
  })

  fallbacks = @alternatives.filter_map(other => {
    if other.is_dropped() { none } else { (other.span.end, other.span.choice_end) }
  })

  dropped = @alternatives.filter_map(other => {
    if other.is_dropped() { (other.span.start, other.span.end) } else { none }
  })

  mark(edit standings, held, :on_hold)
  mark(edit standings, fallbacks, :in_reserve)
  mark(edit standings, dropped, :dropped)
  standings
}

// Gives this standing to the steps in any of the ranges. It takes one pass, however they overlap.
fn mark(edit standings: [Standing], ranges: [(Size, Size)], standing: Standing) {
  if ranges.is_empty() { return }

  var ends = List.filled(standings.size + 1, Size(0))
  for (start, end) in ranges { ends[start] = max(ends[start], end) }

  var reach = 0
  for index in 0..standings.size {
    reach = max(reach, ends[index])
    if index < reach { standings[index] = standing }
  }
}

// Dooms the innermost of the alternatives around this step. Returns false if there's none.
fn doom_around(edit alternatives: [Alternative], given_up: GivenUp) -> Bool {
  edit innermost =
    alternatives.first_where(other => other.span.holds(given_up.step)) else return false

  if innermost.fate is :kept { innermost.fate = :doomed(given_up) }
  true
}
