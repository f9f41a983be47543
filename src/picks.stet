// Says which indexes of one axis are shown.

pub type Count = Int where it >= 0

// A pick grows on two sides. The front one is its head, or what's before its center.
pub type Side = front | back

// An axis shows its first `head` and last `tail` indexes, or a center with neighbors `before` and
// `after` it, or one fixed index, which stands in the title.
pub type Showing =
  | ends(head: Count, tail: Count)
  | around(center: Count, before: Count, after: Count)
  | fixed

// What's shown of the `size` indexes from `start` on. The rest of those are omitted. The axis's
// other indexes are outside the part, and count as neither.
pub data Pick { start: Count = 0, size: Count, showing: Showing }
  where start <= Int.max_value() - size and match showing {
    :ends(head, tail) => head <= size - tail
    :around(center, before, after) => before <= center - start and after < start + size - center
    :fixed => size == 1
  }

// The omitted indexes from `start` up to, but not including, `end`.
pub data Gap { start: Count, end: Count }

pub fn Gap.size(self) -> Count { @end - @start }
pub fn Gap.is_empty(self) -> Bool { @start == @end }

// One place in the output, which holds an index or the mark for a run of omitted ones.
pub type Slot = index(Count) | gap

pub fn Pick.whole(size: Count) -> Pick { Pick { size, showing: :ends(size, 0) } }

pub fn Pick.end(self) -> Count { @start + @size }
pub fn Pick.is_around(self) -> Bool { @showing is :around(_, _, _) }

pub fn Pick.count(self) -> Count {
  match @showing {
    :ends(head, tail) => head + tail
    :around(_, before, after) => before + 1 + after
    :fixed => 1
  }
}

pub fn Pick.is_whole(self) -> Bool { @count() == @size }

// The omitted indexes are in two gaps, before and after the first run of shown ones. Either may be
// empty, and the one before always is, unless an index is looked around.
pub fn Pick.gap_before(self) -> Gap {
  end = if @showing is :around(center, before, _) { center - before } else { @start }
  Gap { start: @start, end }
}

pub fn Pick.gap_after(self) -> Gap {
  match @showing {
    :ends(head, tail) => Gap { start: @start + head, end: @end() - tail }
    :around(center, _, after) => Gap { start: center + 1 + after, end: @end() }
    :fixed => Gap { start: @end(), end: @end() }
  }
}

// Without its index numbers, nobody could tell where on its axis this is.
pub fn Pick.needs_numbers(self) -> Bool { @start > 0 or @is_around() }

pub spec fn Pick.has(self, index: Int) -> Bool {
  @gap_before().end <= index < @gap_after().start or @gap_after().end <= index < @end()
}

pub spec fn has_cells(picks: [Pick]) -> Bool {
  every pick in picks { pick.count() > 0 }
}

// Says whether the picks show an index, which has a number for each axis.
pub spec fn is_picked(index: [Int], picks: [Pick]) -> Bool {
  index.size == picks.size and every axis, pick in picks { pick.has(index[axis]) }
}

// Says whether the picks either show or omit an index, so that it isn't outside their part.
pub spec fn is_covered(index: [Int], picks: [Pick]) -> Bool {
  index.size == picks.size and every axis, pick in picks { pick.start <= index[axis] < pick.end() }
}

// Lists the shown indexes in order, with a gap where each run of the others would be.
pub fn Pick.slots(self) -> List<Slot> {
  claim result.size == @place_of(@end())
  claim every index in @gap_before().end..@gap_after().start {
    result[@place_of(index)] == :index(index)
  }

  claim every index in @gap_after().end..@end() { result[@place_of(index)] == :index(index) }
  claim are_slots_of(result, self)
  claim @gap_before().is_empty() or result[0] == :gap
  claim @gap_after().is_empty() or result[@place_of(@gap_after().start)] == :gap

  (before, after) = (@gap_before(), @gap_after())
  var slots = List<Slot>()
  if not before.is_empty() { slots.push(:gap) }
  for index in before.end..after.start { slots.push(:index(index)) }
  if not after.is_empty() { slots.push(:gap) }
  for index in after.end..@end() { slots.push(:index(index)) }
  slots
}

pub spec fn are_slots_of(slots: [Slot], pick: Pick) -> Bool {
  every slot in slots {
    if slot is :index(index) { pick.has(index) }
  }
}

// Counts the slots before an index, where each run of omitted ones has a single slot.
pub spec fn Pick.place_of(self, index: Int) -> Int {
  (before, after) = (@gap_before(), @gap_after())
  place = index - before.end + if before.is_empty() { 0 } else { 1 }
  if not after.is_empty() and after.end <= index { place - after.size() + 1 } else { place }
}

// Returns the shown index that has `at` shown ones before it.
pub fn Pick.index_at(self, at: Count) -> Count {
  require at < @count()
  claim result == @nth(at)

  match @showing {
    :ends(head, tail) => if at < head { @start + at } else { @end() - tail + (at - head) }
    :around(center, before, _) => center - before + at
    :fixed => @start
  }
}

pub spec fn Pick.nth(self, at: Int) -> Int {
  index = @gap_before().end + at
  if index < @gap_after().start { index } else { @end() - @count() + at }
}

// Counts the indexes that one side shows. A center or a fixed index belongs to neither side.
pub fn Pick.count_on(self, side: Side) -> Count {
  match @showing {
    :ends(front, back) | :around(_, front, back) => if side == :front { front } else { back }
    :fixed => 0
  }
}

// Counts the omitted indexes that one side can grow into.
pub fn Pick.room(self, side: Side) -> Count {
  if @is_around() and side == :front { @gap_before().size() } else { @gap_after().size() }
}

// Grows one side until it shows `count` indexes, or has no more to show.
pub fn Pick.grow(edit self, side: Side, count: Count) {
  // Growing never hides an index.
  claim @includes(old self)
  claim @room(side) == 0 or count <= @count_on(side)

  more = min(max(count - @count_on(side), 0), @room(side))
  (front, back) = if side == :front { (more, 0) } else { (0, more) }
  @showing = match @showing {
    :ends(head, tail) => :ends(head + front, tail + back)
    :around(center, before, after) => :around(center, before + front, after + back)
    :fixed => :fixed
  }
}

pub fn Pick.grow_by_one(edit self, side: Side) { @grow(side, @count_on(side) + 1) }

// Both picks show the same span in the same way, and this one has every index that `fewer` has.
pub spec fn Pick.includes(self, fewer: Pick) -> Bool {
  @start == fewer.start and @size == fewer.size and match @showing {
    :ends(head, tail) =>
      fewer.showing is :ends(least_head, least_tail) and head >= least_head and tail >= least_tail
    :around(center, before, after) => fewer.showing is :around(same, least_before, least_after)
      and center == same
      and before >= least_before
      and after >= least_after
    :fixed => fewer.showing is :fixed
  }
}

pub spec fn picked_count(picks: [Pick]) -> Int {
  claim result >= 0
  claim if every pick in picks { pick.count() > 0 } { result >= 1 }

  if picks.size == 0 {
    1
  } else {
    picked_count(picks[..picks.size - 1]) * picks[picks.size - 1].count()
  }
}

// Counts the ways to take a shown index from each pick, or returns none if an Int can't hold them.
// For all of an array's axes those are its shown cells, and for the outer ones its shown slices.
pub fn count_picked(picks: [Pick]) -> Int? {
  claim if every pick in picks { pick.count() > 0 } {
    if result is some(count) {
      count == picked_count(picks)
    } else {
      picked_count(picks) > Int.max_value()
    }
  }

  var count = 1
  for axis, pick in picks {
    invariant count == picked_count(picks[..axis])

    proof later_axes_add_more(picks, axis + 1)
    count = try count.checked_mul(pick.count())
  }

  count
}

proof fn later_axes_add_more(picks: [Pick], rank: Int) {
  require 0 <= rank <= picks.size
  claim if every pick in picks { pick.count() > 0 } {
    picked_count(picks[..rank]) <= picked_count(picks)
  }

  decreases picks.size - rank

  if rank < picks.size { later_axes_add_more(picks, rank + 1) }
}
