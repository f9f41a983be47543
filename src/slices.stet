// Lists the slices that are shown. A slice is the matrix at one index of all the outer axes, which
// are those that give neither its rows nor its columns.
import ./picks { Pick, is_covered, is_picked, picked_count }

part proofs/slices

// `omitted` stands for a run of slices, and holds their number unless that's too large for an Int.
pub type Entry = shown(List<Int>) | omitted(Int?)

// Lists the picked slices in order, with an entry for each run of omitted ones. A run can span
// several axes, so that an array of many dimensions doesn't spend all its lines on marks.
pub fn entries(outer: [Pick]) -> List<Entry> {
  require outer.all(pick => pick.count() > 0)

  // The slices that are listed are just those that were picked, and each is listed once.
  claim every entry in result {
    if entry is :shown(slice) { is_picked(slice, outer) }
  }

  claim every slice: List<Int> {
    if is_picked(slice, outer) { result.has(:shown(slice)) }
  }

  claim result.count(entry => entry is :shown(_)) == picked_count(outer)

  // In order, the entries account for every slice of the part.
  claim accounts_for(result, outer, slice_count(outer))
  claim if any pick in outer { not pick.is_whole() } {
    any entry in result { entry is :omitted(_) }
  } by {
    unmarked_are_all(result, outer, slice_count(outer))
    fewer_are_picked(outer)
  }

  var listed = List<Entry>(), previous = outer.map(pick => Int(pick.start))
  all = combinations(outer)
  proof ends_are_known(previous, outer.map(pick => pick.end() - 1), outer)
  for done, index in all {
    invariant every slice in all[..done] { listed.has(:shown(slice)) }
    invariant listed.count(entry => entry is :shown(_)) == done
    invariant is_covered(previous, outer) and listed.is_empty() == (done == 0)
    invariant if done == 0 {
      position(previous, outer) == 0
    } else {
      previous == all[done - 1] and listed[listed.size - 1] is :shown(_)
    }

    invariant accounts_for(listed, outer, if done == 0 { 0 } else { position(previous, outer) + 1 })

    proof position_is_covered(index, outer)
    spec before = listed
    skipped = distance(previous, index, outer)
      .map(steps => if listed.is_empty() { steps } else { steps - 1 })
    if skipped != 0 { listed.push(:omitted(skipped)) }
    prove accounts_for(listed, outer, position(index, outer)) by {
      if skipped != 0 { prove listed[..listed.size - 1] == before }
    }

    spec marked = listed
    listed.push(:shown(index))
    prove listed[..listed.size - 1] == marked
    previous = index
  }

  remaining = distance(previous, outer.map(pick => pick.end() - 1), outer)
  if remaining != 0 { listed.push(:omitted(remaining)) }
  listed
}

// Says whether the entries stand for the first `count` slices, in order. Each omitted run has at
// least one, and a shown slice on either side of it, unless it's at an end.
pub spec fn accounts_for(listed: [Entry], outer: [Pick], count: Int) -> Bool {
  if listed.size == 0 { return count == 0 }
  earlier = listed[..listed.size - 1]
  match listed[listed.size - 1] {
    :shown(slice) => position(slice, outer) == count - 1 and accounts_for(earlier, outer, count - 1)
    :omitted(stated) => {
      start = if earlier.size > 0 and earlier[earlier.size - 1] is :shown(slice) {
        position(slice, outer) + 1
      } else {
        0
      }

      start < count
        and accounts_for(earlier, outer, start)
        and if stated is some(number) {
          number == count - start
        } else {
          count - start >= Int.max_value()
        }
    }
  }
}

// Counts the slices of the part that come before this one.
pub spec fn position(slice: [Int], outer: [Pick]) -> Int {
  last = outer.size - 1
  if last < 0 or slice.size != outer.size { return 0 }
  position(slice[..last], outer[..last]) * outer[last].size + slice[last] - outer[last].start
}

pub spec fn slice_count(outer: [Pick]) -> Int {
  claim result >= 0

  if outer.size == 0 {
    1
  } else {
    slice_count(outer[..outer.size - 1]) * outer[outer.size - 1].size
  }
}

// Lists each way to take a picked index from every axis, with the last axis changing fastest.
fn combinations(outer: [Pick]) -> List<List<Int>> {
  proved require every pick in outer { pick.count() > 0 }
  claim result.size == picked_count(outer)
  claim every slice in result { is_picked(slice, outer) }
  claim every slice: List<Int> {
    if is_picked(slice, outer) { result.has(slice) }
  }

  claim every at in 1..result.size {
    position(result[at - 1], outer) < position(result[at], outer)
  }

  var total = 1
  for pick in outer { total *= pick.count() }

  all = List.filled_by(total, number => combination(outer, number))
  proof lists_each_once(all, outer)
  all
}

fn combination(outer: [Pick], number: Size) -> List<Int> {
  claim if every pick in outer { pick.count() > 0 } { result == nth_slice(outer, number) }

  var index = List.filled(outer.size, 0), rest = number
  for axis, pick in reverse outer {
    invariant if every each in outer { each.count() > 0 } {
      nth_slice(outer, number) == nth_slice(outer[..axis], rest) + index[axis..]
    }

    // In an array of many dimensions, most axes show one index, and need no division.
    count = pick.count()
    if count == 1 {
      index[axis] = pick.index_at(0)
    } else {
      index[axis] = pick.index_at(rest % count)
      rest /= count
    }
  }

  index
}

// Counts the steps from one slice to a later one, or returns none if an Int can't hold them.
fn distance(from: [Int], to: [Int], outer: [Pick]) -> Int? {
  proved require is_covered(from, outer) and is_covered(to, outer)
  spec exact = position(to, outer) - position(from, outer)
  claim if result is some(steps) {
    steps == exact
  } else {
    exact > Int.max_value() or exact < Int.min_value()
  }

  var steps = 0
  for axis, pick in outer {
    invariant steps == position(to[..axis], outer[..axis]) - position(from[..axis], outer[..axis])

    proof later_axes_keep_distance(from, to, outer, axis + 1)
    steps = try Int.of(i128(steps) * pick.size + to[axis] - from[axis])
  }

  steps
}
