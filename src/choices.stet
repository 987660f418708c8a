// Keeps track of a run's choices: which alternatives have been dropped, and which are being tried.
part of saga

// An alternative that isn't the last of its choice, and so can be dropped.
data Alternative { span: Span, fate: Fate }

type Fate = kept | dropped(by: GivenUp)

data GivenUp { step: Size, setback: Setback }

// What the choices around a step make of it.
type Standing =
  // The run needs it, as it does any step that's in no choice.
  | chosen
  // It's only needed if an earlier alternative is dropped.
  | in_reserve
  | dropped

fn Alternative.is_dropped(self) -> Bool { @fate is :dropped(_) }

fn Run.standings(self) -> List<Standing> {
  var standings = List.filled(@steps.size, Standing.chosen)
  fallbacks = @alternatives.filter_map(other => {
    if other.is_dropped() { none } else { (other.span.end, other.span.choice_end) }
  })

  dropped = @alternatives.filter_map(other => {
    if other.is_dropped() { (other.span.start, other.span.end) } else { none }
  })

  mark(edit standings, fallbacks, :in_reserve)
  mark(edit standings, dropped, :dropped)
  standings
}

// Gives this standing to the steps in any of the ranges. It takes one pass, however they overlap.
fn mark(edit standings: [Standing], ranges: [(Size, Size)], standing: Standing) {
  if ranges.is_empty() { return }

  var ends = List.filled(standings.size + 1, Size(0))
  for (start, end) in ranges { ends[start] = max(ends[start], end) }

  var reach = 0
  for index in 0..standings.size {
    reach = max(reach, ends[index])
    if index < reach { standings[index] = standing }
  }
}

// Gives up on the innermost of the alternatives around this step. Returns false if there's none.
fn give_up_around(edit alternatives: [Alternative], given_up: GivenUp) -> Bool {
  edit innermost =
    alternatives.first_where(other => other.span.holds(given_up.step)) else return false

  if innermost.fate is :kept { innermost.fate = :dropped(given_up) }
  true
}
