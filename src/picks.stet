// Says which indexes of one axis are shown.

pub type Count = Int where it >= 0
pub type Side = head | tail

// An axis is shown from its ends, unless it's fixed at one index, which then stands in the title.
pub type Kind = ends | fixed

// Of the `size` indexes from `start` on, the first `head` and the last `tail` are shown, and those
// in between are omitted. The axis's other indexes are outside the part, and count as neither.
pub data Pick {
  start: Count = 0,
  size: Count,
  head: Count = 0,
  tail: Count = 0,
  kind: Kind = :ends,
} where start <= Int.max_value() - size and head <= size - tail

// One place in the output, which holds an index or the mark for all the omitted ones.
pub type Slot = index(Count) | gap

pub fn Pick.whole(size: Count) -> Pick { Pick { size, head: size } }

pub fn Pick.end(self) -> Count { @start + @size }
pub fn Pick.count(self) -> Count { @head + @tail }
pub fn Pick.is_whole(self) -> Bool { @count() == @size }

// The omitted indexes are those from `gap_start` up to, but not including, `gap_end`.
pub fn Pick.gap_start(self) -> Count { @start + @head }
pub fn Pick.gap_end(self) -> Count { @end() - @tail }

// Without its index numbers, nobody could tell where on its axis this is.
pub fn Pick.needs_numbers(self) -> Bool { @start > 0 }

pub spec fn Pick.has(self, index: Int) -> Bool {
  @start <= index < @gap_start() or @gap_end() <= index < @end()
}

pub spec fn has_cells(picks: [Pick]) -> Bool {
  every pick in picks { pick.count() > 0 }
}

// Says whether the picks show an index, which has a number for each axis.
pub spec fn is_picked(index: [Int], picks: [Pick]) -> Bool {
  index.size == picks.size and every axis, pick in picks { pick.has(index[axis]) }
}

// Lists the shown indexes in order, with a gap where the others would be.
pub fn Pick.slots(self) -> List<Slot> {
  claim result.size == @count() + if @is_whole() { 0 } else { 1 }
  claim every at in 0..@head { result[at] == :index(@start + at) }
  claim every back in 1..=@tail { result[result.size - back] == :index(@end() - back) }
  claim @is_whole() or result[@head] == :gap

  var slots = List<Slot>()
  for index in @start..@gap_start() { slots.push(:index(index)) }
  if not @is_whole() { slots.push(:gap) }
  for index in @gap_end()..@end() { slots.push(:index(index)) }
  slots
}

// Returns the shown index that has `at` shown ones before it.
pub fn Pick.index_at(self, at: Count) -> Count {
  require at < @count()
  claim result == @nth(at)

  if at < @head { @start + at } else { at - @head + @gap_end() }
}

pub spec fn Pick.nth(self, at: Int) -> Int {
  @start + if at < @head { at } else { at + @size - @head - @tail }
}

// Grows one side until it shows `count` indexes, or meets the other.
pub fn Pick.grow(edit self, side: Side, count: Count) {
  // Growing never hides an index.
  claim @start == old @start and @size == old @size and @kind == old @kind
  claim @head >= old @head and @tail >= old @tail
  claim @is_whole() or count <= if side == :head { @head } else { @tail }

  match side {
    :head => @head = max(@head, min(count, @size - @tail))
    :tail => @tail = max(@tail, min(count, @size - @head))
  }
}
