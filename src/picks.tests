fn Pick.indexes(self) -> List<Count> { List.filled_by(@count(), at => @index_at(at)) }

test "a gap stands where indexes are omitted, and nowhere else" {
  expect Pick { size: 9, showing: :ends(2, 1) }.slots() == [:index(0), :index(1), :gap, :index(8)]
  expect Pick { size: 9, showing: :ends(1, 0) }.slots() == [:index(0), :gap]
  expect Pick { size: 9, showing: :ends(0, 1) }.slots() == [:gap, :index(8)]
  expect Pick { size: 2, showing: :ends(1, 1) }.slots() == [:index(0), :index(1)]
  expect Pick.whole(0).slots().is_empty()
}

test "each side grows until it meets the other" {
  var pick = Pick { size: 5, showing: :ends(0, 0) }
  pick.grow(:back, 2)
  pick.grow(:back, 1)
  expect pick.indexes() == [3, 4]
  pick.grow(:front, 99)
  expect pick.indexes() == [0, 1, 2, 3, 4] and pick.is_whole()
}

test "an axis can be as long as an Int allows" {
  size = Int.max_value()
  expect Pick { size, showing: :ends(1, 1) }.indexes() == [0, size - 1]
}

test "around an index, each side grows outward until it meets the edge, and has a gap until then" {
  var pick = Pick { size: 6, showing: :around(2, 0, 0) }
  expect pick.slots() == [:gap, :index(2), :gap]
  pick.grow(:back, 1)
  pick.grow(:front, 99)
  expect pick.slots() == [:index(0), :index(1), :index(2), :index(3), :gap]
  pick.grow(:back, 99)
  expect pick.indexes() == [0, 1, 2, 3, 4, 5] and pick.is_whole()
}
