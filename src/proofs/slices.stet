// Lemmas about counting slices. An index is like a number whose digits each have their own base.
part of slices

// The picked slice that has `number` picked ones before it.
spec fn nth_slice(outer: [Pick], number: Int) -> [Int] {
  claim result.size == outer.size

  pick = outer.last() else return []
  count = max(pick.count(), 1)
  nth_slice(outer[..outer.size - 1], number / count) + [pick.nth(number % count)]
}

// Counts the picked slices that come before this one.
spec fn number_of(slice: [Int], outer: [Pick]) -> Int {
  last = outer.size - 1
  if last < 0 or slice.size != outer.size { return 0 }
  pick = outer[last]
  at = slice[last]
    - if slice[last] < pick.gap_after().start {
      pick.gap_before().end
    } else {
      pick.end() - pick.count()
    }

  number_of(slice[..last], outer[..last]) * pick.count() + at
}

proof fn position_is_covered(slice: [Int], outer: [Pick]) {
  require is_covered(slice, outer)
  claim 0 <= position(slice, outer) < slice_count(outer)

  last = outer.size - 1
  if last >= 0 { position_is_covered(slice[..last], outer[..last]) }
}

proof fn ends_are_known(first: [Int], final: [Int], outer: [Pick]) {
  require first.size == outer.size and final.size == outer.size
  require every axis, pick in outer { first[axis] == pick.start and final[axis] == pick.end() - 1 }
  claim position(first, outer) == 0 and position(final, outer) == slice_count(outer) - 1

  last = outer.size - 1
  if last >= 0 { ends_are_known(first[..last], final[..last], outer[..last]) }
}

proof fn nth_is_picked(outer: [Pick], number: Int) {
  require number >= 0, every pick in outer { pick.count() > 0 }
  claim is_picked(nth_slice(outer, number), outer)

  last = outer.size - 1
  if last >= 0 { nth_is_picked(outer[..last], number / outer[last].count()) }
}

proof fn picked_is_nth(slice: [Int], outer: [Pick]) {
  require is_picked(slice, outer)
  claim 0 <= number_of(slice, outer) < picked_count(outer)
  claim nth_slice(outer, number_of(slice, outer)) == slice

  last = outer.size - 1
  if last >= 0 { picked_is_nth(slice[..last], outer[..last]) }
}

proof fn nth_rises(outer: [Pick], low: Int, high: Int) {
  require 0 <= low < high < picked_count(outer), every pick in outer { pick.count() > 0 }
  claim position(nth_slice(outer, low), outer) < position(nth_slice(outer, high), outer)

  last = outer.size - 1
  if last >= 0 {
    count = outer[last].count()
    if low / count < high / count { nth_rises(outer[..last], low / count, high / count) }
  }
}

// Slices are at least as far apart as the starts of their indexes are.
proof fn later_axes_keep_distance(from: [Int], to: [Int], outer: [Pick], rank: Int) {
  require is_covered(from, outer), is_covered(to, outer), 0 <= rank <= outer.size

  spec start = position(to[..rank], outer[..rank]) - position(from[..rank], outer[..rank])
  spec whole = position(to, outer) - position(from, outer)
  claim if start > 0 { whole >= start }
  claim if start < 0 { whole <= start }

  last = outer.size - 1
  if rank <= last {
    later_axes_keep_distance(from[..last], to[..last], outer[..last], rank)
  }
}

proof fn lists_each_once(all: [List<Int>], outer: [Pick]) {
  require every pick in outer { pick.count() > 0 }
  require all.size == picked_count(outer), every at, slice in all { slice == nth_slice(outer, at) }
  claim every slice in all { is_picked(slice, outer) }
  claim every slice: List<Int> {
    if is_picked(slice, outer) { all.has(slice) }
  }

  claim every at in 1..all.size { position(all[at - 1], outer) < position(all[at], outer) }

  prove every at in 0..all.size { is_picked(all[at], outer) } by { nth_is_picked(outer, at) }
  prove every at in 1..all.size { position(all[at - 1], outer) < position(all[at], outer) } by {
    nth_rises(outer, at - 1, at)
  }

  prove every slice: List<Int> {
    if is_picked(slice, outer) { all.has(slice) }
  } by {
    if is_picked(slice, outer) { picked_is_nth(slice, outer) }
  }
}

proof fn unmarked_are_all(listed: [Entry], outer: [Pick], count: Int) {
  require accounts_for(listed, outer, count)
  claim if every entry in listed { entry is :shown(_) } {
    listed.count(entry => entry is :shown(_)) == count
  }

  last = listed.size - 1
  if last >= 0 and listed[last] is :shown(_) { unmarked_are_all(listed[..last], outer, count - 1) }
}

proof fn fewer_are_picked(outer: [Pick]) {
  require every pick in outer { pick.count() > 0 }
  claim picked_count(outer) <= slice_count(outer)
  claim if any pick in outer { not pick.is_whole() } { picked_count(outer) < slice_count(outer) }

  last = outer.size - 1
  if last >= 0 { fewer_are_picked(outer[..last]) }
}
