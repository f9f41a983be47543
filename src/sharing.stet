// Shares the screen among the axes. It knows nothing of drawing, and only asks whether picks fit.
import ./parts { Span }
import ./picks { Count, Pick, Showing, Side, has_cells }

// What a view can start from, best first. The whole part isn't reached by growing, so that it's
// never missed on the way.
pub type Start = whole | corners | first_cell | last_cell

// Unless the start is the whole part, an axis that's looked around has just that index.
pub fn Start.picks_in(self, part: [Span]) -> List<Pick> {
  require part.all(span => span.size > 0)
  claim has_cells(result) and parts.are_of_part(result, part)
  claim if self == :whole { result == parts.whole(part) }
  claim if self == :corners { result == parts.corners(part) }

  // A part that's whole is shown as if no axis were looked around.
  part.map(span => match self {
    :whole => first_pick(span.without_center(), span.size, 0)
    :corners => first_pick(span, 1, min(span.size - 1, 1))
    :first_cell => first_pick(span, 1, 0)
    :last_cell => first_pick(span, 0, 1)
  })
}

// `head` and `tail` are for a span that's shown from its ends.
fn first_pick(span: Span, head: Count, tail: Count) -> Pick {
  showing: Showing = match span.kind {
    :ends => :ends(head, tail)
    :around(center) => :around(center, 0, 0)
    :fixed => :fixed
  }

  Pick { start: span.start, size: span.size, showing }
}

data End { axis: Size, side: Side }

// Adds indexes to picks that fit, until no more do. Whatever `fits` accepts is kept.
pub fn grow<E>(take start: List<Pick>, fits: fn([Pick]) -> Bool fails E) -> List<Pick> fails E {
  claim if succeeds { includes(result, old start) }

  var picks = start
  loop {
    decreases omitted_count(picks)
    invariant includes(picks, old start)

    spec before = picks
    grow_in_rounds(edit picks, fits)

    // A wide cell can shorten the rows' labels, which may leave room for an end that had stopped.
    next = one_more(picks, fits) else return picks
    proof fewer_are_omitted(picks, before)
    proof fewer_are_omitted(next, picks)
    picks = next
  }
}

// The picks are of the same part as `fewer`, and show every index that those do.
pub spec fn includes(picks: [Pick], fewer: [Pick]) -> Bool {
  picks.size == fewer.size and every axis, pick in picks { pick.includes(fewer[axis]) }
}

spec fn omitted_count(picks: [Pick]) -> Int {
  claim result >= 0

  last = picks.last() else return 0
  omitted_count(picks[..picks.size - 1]) + last.size - last.count()
}

proof fn fewer_are_omitted(picks: [Pick], fewer: [Pick]) {
  require includes(picks, fewer)
  claim omitted_count(picks) <= omitted_count(fewer)
  claim if picks != fewer { omitted_count(picks) < omitted_count(fewer) }

  last = picks.size - 1
  if last >= 0 { fewer_are_omitted(picks[..last], fewer[..last]) }
}

// Lists the ends in the order of their turns, which start with the columns.
fn ends(rank: Size) -> List<End> {
  var all = List<End>()
  for axis in reverse 0..rank {
    all.extend([End { axis, side: :front }, End { axis, side: :back }])
  }

  all
}

// Returns the picks with one more index, at the first end that has room for it.
fn one_more<E>(picks: [Pick], fits: fn([Pick]) -> Bool fails E) -> List<Pick>? fails E {
  claim if succeeds and result is some(next) { includes(next, picks) and next != picks }

  for end in ends(picks.size) {
    var next = copy picks
    next[end.axis].grow_by_one(end.side)
    if next != picks and fits(next) { return next }
  }

  none
}

// In each round, both ends of every axis get one more index. An end whose next index doesn't fit
// drops out, and the others go on.
fn grow_in_rounds<E>(edit picks: List<Pick>, fits: fn([Pick]) -> Bool fails E) fails E {
  claim includes(picks, old picks)

  var open = ends(picks.size), round = 0
  loop {
    // Every pass moves on to a later round. Users are warned of a loop that might not end.
    decreases Int.max_value() - round
    invariant includes(picks, old picks)

    open.retain(end => picks[end.axis].room(end.side) > 0)
    last_round = open.map(end => picks[end.axis].size).max() else return

    // The rounds in which every end fits are taken at once, since each try draws a screenful.
    round = last_passing(round, last_round, later => {
      next = grown(picks, open, later)
      next == picks or fits(next)
    })

    picks = grown(picks, open, round)
    if round == last_round { return }
    round += 1
    open.retain(end => {
      next = grown(picks, [end], round)
      is_added = next == picks or fits(next)
      if is_added { picks = next }
      is_added
    })
  }
}

fn grown(picks: [Pick], ends: [End], round: Count) -> List<Pick> {
  claim includes(result, picks)

  var next = copy picks
  for end in ends { next[end.axis].grow(end.side, share(picks[end.axis], round)) }

  next
}

// Counts the indexes that a side is due after a round. The first round only completes the corners,
// so an index that's looked around gets its first neighbors in the second.
fn share(pick: Pick, round: Count) -> Count {
  if pick.is_around() and round > 0 { round - 1 } else { round }
}

// Returns the last number from `low` to `high` that passes a test. `low` is taken to pass, and so
// is any number below one that does. It gallops up from `low`, and so tries none that's far too
// high.
fn last_passing<E>(low: Count, high: Count, passes: fn(Count) -> Bool fails E) -> Count fails E {
  require low <= high
  claim if succeeds { low <= result <= high }

  var best = low, limit = high, stride = 1
  while best < limit {
    step = min(stride, (limit - best).ceil_div(2))
    if passes(best + step) {
      best += step
      stride = 2 * step
    } else {
      limit = best + step - 1
    }
  }

  best
}
