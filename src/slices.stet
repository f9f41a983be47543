// Lists the slices that are shown. A slice is the matrix at one index of all the outer axes, which
// are those before the last two.
import ./picks { Pick }

// `omitted` stands for a run of slices, and holds their number unless that's too large for an Int.
pub type Entry = shown(List<Int>) | omitted(Int?)

// Lists the picked slices in order, with an entry for each run of omitted ones. A run can span
// several axes, so that an array of many dimensions doesn't spend all its lines on marks.
pub fn entries(outer: [Pick]) -> List<Entry> {
  var listed = List<Entry>(), previous = outer.map(_ => 0)
  for index in combinations(outer) {
    skipped = distance(previous, index, outer)
      .map(steps => if listed.is_empty() { steps } else { steps - 1 })
    if skipped != 0 { listed.push(:omitted(skipped)) }
    listed.push(:shown(index))
    previous = index
  }

  remaining = distance(previous, outer.map(pick => pick.size - 1), outer)
  if remaining != 0 { listed.push(:omitted(remaining)) }
  listed
}

// Lists each way to take a picked index from every axis, with the last axis changing fastest.
fn combinations(outer: [Pick]) -> List<List<Int>> {
  choices = outer.map(pick => pick.indexes())
  var total = 1
  for indexes in choices { total *= indexes.size }

  List.filled_by(total, number => {
    var index = List.filled(outer.size, 0), rest = number
    for axis, indexes in reverse choices {
      index[axis] = indexes[rest % indexes.size]
      rest /= indexes.size
    }

    index
  })
}

// Counts the steps from one slice to a later one, or returns none if an Int can't hold them.
fn distance(from: [Int], to: [Int], outer: [Pick]) -> Int? {
  var steps = 0
  for axis, pick in outer {
    steps = try Int.of(i128(steps) * pick.size + to[axis] - from[axis])
  }

  steps
}
