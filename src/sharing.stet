// Shares the screen among the axes. It knows nothing of drawing, and only asks whether picks fit.
import ./picks { Count, Pick, Side }

// Lists the picks to start from, best first: the whole array, its corners, its first cell, and its
// last. The whole array isn't reached by growing, so that it's never missed on the way.
pub fn starts(sizes: [Count]) -> List<List<Pick>> {
  require sizes.all(size => size > 0)

  [
    sizes.map(size => Pick.whole(size)),
    sizes.map(size => Pick { size, head: 1, tail: min(size - 1, 1) }),
    sizes.map(size => Pick { size, head: 1 }),
    sizes.map(size => Pick { size, tail: 1 }),
  ]
}

data End { axis: Size, side: Side }

// Adds indexes to picks that fit, until no more do.
pub fn grow<E>(take start: List<Pick>, fits: fn([Pick]) -> Bool fails E) -> List<Pick> fails E {
  claim if succeeds { includes(result, old start) }

  var picks = start

  // An axis that becomes whole loses its marks, which may leave room for an end that had stopped.
  // That can happen once for each axis.
  for _ in 0..=picks.size {
    invariant includes(picks, old start)

    whole_at_first_stop = grow_in_rounds(edit picks, fits) else break
    if whole_count(picks) == whole_at_first_stop { break }
  }

  picks
}

// The picks are of the same array as `fewer`, and show every index that those do.
pub spec fn includes(picks: [Pick], fewer: [Pick]) -> Bool {
  picks.size == fewer.size and every axis, pick in picks {
    pick.size == fewer[axis].size
      and pick.head >= fewer[axis].head
      and pick.tail >= fewer[axis].tail
  }
}

fn whole_count(picks: [Pick]) -> Int { picks.count(pick => pick.is_whole()) }

// In each round, both ends of every axis get one more index, starting with the columns. An end
// whose next index doesn't fit drops out, and the others go on. Returns how many axes were whole
// when the first end dropped out, if one did.
fn grow_in_rounds<E>(edit picks: List<Pick>, fits: fn([Pick]) -> Bool fails E) -> Int? fails E {
  claim includes(picks, old picks)

  var open = List<End>(), round = 0, whole_at_first_stop: Int? = none
  for axis in reverse 0..picks.size {
    open.extend([End { axis, side: :head }, End { axis, side: :tail }])
  }

  loop {
    // Every pass moves on to a later round. Users are warned of a loop that might not end.
    decreases Int.max_value() - round
    invariant includes(picks, old picks)

    open.retain(end => not picks[end.axis].is_whole())
    last_round = open.map(end => picks[end.axis].size).max() else return whole_at_first_stop

    // The rounds in which every end fits are taken at once, since each try draws a screenful.
    round = last_passing(round, last_round, later => {
      next = grown(picks, open, later)
      next == picks or fits(next)
    })

    picks = grown(picks, open, round)
    if round == last_round { return whole_at_first_stop }
    round += 1
    open.retain(end => {
      invariant includes(picks, old picks)

      next = grown(picks, [end], round)
      is_added = next == picks or fits(next)
      if is_added {
        picks = next
      } else if whole_at_first_stop is none {
        whole_at_first_stop = whole_count(picks)
      }

      is_added
    })
  }
}

fn grown(picks: [Pick], ends: [End], round: Count) -> List<Pick> {
  claim includes(result, picks)

  var next = copy picks
  for end in ends { next[end.axis].grow(end.side, round) }

  next
}

// Returns the last number from `low` to `high` that passes a test. `low` is taken to pass, and so
// is any number below one that does. It gallops up from `low`, and so tries none that's far too
// high.
fn last_passing<E>(low: Count, high: Count, passes: fn(Count) -> Bool fails E) -> Count fails E {
  require low <= high
  claim if succeeds { low <= result <= high }

  var best = low, limit = high, stride = 1
  while best < limit {
    step = min(stride, (limit - best).ceil_div(2))
    if passes(best + step) {
      best += step
      stride = 2 * step
    } else {
      limit = best + step - 1
    }
  }

  best
}
