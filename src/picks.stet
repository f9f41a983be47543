// Says which indexes of one axis are shown.

pub type Count = Int where it >= 0
pub type Side = head | tail

// An axis is shown from its ends, or outward from one index. If it's fixed at one index, that
// stands in the title.
pub type Kind = ends | around(Count) | fixed

// Of the `size` indexes from `start` on, the first `head` and the last `tail` are shown, and the
// rest are omitted. The axis's other indexes are outside the part, and count as neither.
//
// Around an index, `head` counts back from it and `tail` counts on from it, and both include it.
pub data Pick {
  start: Count = 0,
  size: Count,
  head: Count = 0,
  tail: Count = 0,
  kind: Kind = :ends,
}
  where start <= Int.max_value() - size
    and if kind is :around(center) {
      0 <= head - 1 <= center - start and 1 <= tail <= start + size - center
    } else {
      head <= size - tail
    }

// One place in the output, which holds an index or the mark for a run of omitted ones.
pub type Slot = index(Count) | gap

pub fn Pick.whole(size: Count) -> Pick { Pick { size, head: size } }

pub fn Pick.end(self) -> Count { @start + @size }
pub fn Pick.is_around(self) -> Bool { @kind is :around(_) }

pub fn Pick.count(self) -> Count {
  @head + if @is_around() { @tail - 1 } else { @tail }
}

pub fn Pick.is_whole(self) -> Bool { @count() == @size }

// The omitted indexes are those from `start` up to `run_start`, which there only are around an
// index, and those from `gap_start` up to `gap_end`.
pub fn Pick.run_start(self) -> Count {
  if @kind is :around(center) { center - (@head - 1) } else { @start }
}

pub fn Pick.gap_start(self) -> Count {
  if @kind is :around(center) { center + @tail } else { @start + @head }
}

pub fn Pick.gap_end(self) -> Count {
  if @is_around() { @end() } else { @end() - @tail }
}

// Without its index numbers, nobody could tell where on its axis this is.
pub fn Pick.needs_numbers(self) -> Bool { @start > 0 or @is_around() }

pub spec fn Pick.has(self, index: Int) -> Bool {
  @run_start() <= index < @gap_start() or @gap_end() <= index < @end()
}

pub spec fn has_cells(picks: [Pick]) -> Bool {
  every pick in picks { pick.count() > 0 }
}

// Says whether the picks show an index, which has a number for each axis.
pub spec fn is_picked(index: [Int], picks: [Pick]) -> Bool {
  index.size == picks.size and every axis, pick in picks { pick.has(index[axis]) }
}

// Lists the shown indexes in order, with a gap where each run of the others would be.
pub fn Pick.slots(self) -> List<Slot> {
  claim result.size == @place_of(@end())
  claim every index in @run_start()..@gap_start() { result[@place_of(index)] == :index(index) }
  claim every index in @gap_end()..@end() { result[@place_of(index)] == :index(index) }
  claim are_slots_of(result, self)
  claim @start == @run_start() or result[0] == :gap
  claim @gap_start() == @gap_end() or result[@place_of(@gap_start())] == :gap

  var slots = List<Slot>()
  if @start < @run_start() { slots.push(:gap) }
  for index in @run_start()..@gap_start() { slots.push(:index(index)) }
  if @gap_start() < @gap_end() { slots.push(:gap) }
  for index in @gap_end()..@end() { slots.push(:index(index)) }
  slots
}

pub spec fn are_slots_of(slots: [Slot], pick: Pick) -> Bool {
  every slot in slots {
    if slot is :index(index) { pick.has(index) }
  }
}

// Counts the slots before an index, where each run of omitted ones has a single slot.
pub spec fn Pick.place_of(self, index: Int) -> Int {
  place = index - @run_start() + if @start < @run_start() { 1 } else { 0 }
  if @gap_start() < @gap_end() <= index { place - (@gap_end() - @gap_start()) + 1 } else { place }
}

// Returns the shown index that has `at` shown ones before it.
pub fn Pick.index_at(self, at: Count) -> Count {
  require at < @count()
  claim result == @nth(at)

  index = @run_start() + at
  if index < @gap_start() { index } else { index - @gap_start() + @gap_end() }
}

pub spec fn Pick.nth(self, at: Int) -> Int {
  if @run_start() + at < @gap_start() { @run_start() + at } else { @end() - @count() + at }
}

// Grows one side until it shows `count` indexes, or has no more to show.
pub fn Pick.grow(edit self, side: Side, count: Count) {
  // Growing never hides an index.
  claim @start == old @start and @size == old @size and @kind == old @kind
  claim @head >= old @head and @tail >= old @tail
  claim @room(side) == 0 or count <= if side == :head { @head } else { @tail }

  match side {
    :head => @head = max(@head, min(count, @head + @room(side)))
    :tail => @tail = max(@tail, min(count, @tail + @room(side)))
  }
}

// Counts the omitted indexes that one side can grow into.
pub fn Pick.room(self, side: Side) -> Count {
  if @is_around() and side == :head { @run_start() - @start } else { @gap_end() - @gap_start() }
}

pub spec fn picked_count(picks: [Pick]) -> Int {
  claim result >= 0
  claim if every pick in picks { pick.count() > 0 } { result >= 1 }

  if picks.size == 0 {
    1
  } else {
    picked_count(picks[..picks.size - 1]) * picks[picks.size - 1].count()
  }
}

// Counts the ways to take a shown index from each pick, or returns none if an Int can't hold them.
// For all of an array's axes those are its shown cells, and for the outer ones its shown slices.
pub fn count_picked(picks: [Pick]) -> Int? {
  claim if every pick in picks { pick.count() > 0 } {
    if result is some(count) {
      count == picked_count(picks)
    } else {
      picked_count(picks) > Int.max_value()
    }
  }

  var count = 1
  for axis, pick in picks {
    invariant count == picked_count(picks[..axis])

    proof later_axes_add_more(picks, axis + 1)
    count = try count.checked_mul(pick.count())
  }

  count
}

proof fn later_axes_add_more(picks: [Pick], rank: Int) {
  require 0 <= rank <= picks.size
  claim if every pick in picks { pick.count() > 0 } {
    picked_count(picks[..rank]) <= picked_count(picks)
  }

  decreases picks.size - rank

  if rank < picks.size { later_axes_add_more(picks, rank + 1) }
}
