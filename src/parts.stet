// Turns a caller's choices into a part of the array. A part is a whole pick for each axis.
import ./picks { Count, Pick }

// What to show of one axis. A range goes from its start up to, but not including, its end.
pub type Choice = all | range(start: Int, end: Int) | fixed(Int) | around(Int)

// Why choices were refused. Axes are numbered from 0.
pub type BadChoice =
  | wrong_count(given: Size, axes: Size)
  | outside(axis: Size)
  | backwards(axis: Size)

BadChoice is Shown {
  fn text(self) -> Text {
    match self {
      :wrong_count(given, axes) => {
        "{given.with_noun("choice", "choices")} for {axes.with_noun("axis", "axes")}"
      }
      :outside(axis) => "the choice for axis {axis} reaches outside it"
      :backwards(axis) => "the range for axis {axis} ends before it starts"
    }
  }
}

pub fn choose(sizes: [Count], choices: [Choice]) -> List<Pick> fails BadChoice {
  if choices.size != sizes.size { fail :wrong_count(choices.size, sizes.size) }
  var part = List<Pick>()
  for axis, size in sizes { part.push(pick_for(choices[axis], axis, size)) }

  part
}

fn pick_for(choice: Choice, axis: Size, size: Count) -> Pick fails BadChoice {
  match choice {
    :all => Pick.whole(size)
    :range(start, end) => {
      if not (0 <= start <= size and 0 <= end <= size) { fail :outside(axis) }
      if end < start { fail :backwards(axis) }
      Pick { start, size: end - start, head: end - start }
    }
    :fixed(index) => {
      if not (0 <= index < size) { fail :outside(axis) }
      Pick { start: index, size: 1, head: 1, kind: :fixed }
    }
    :around(index) => {
      if not (0 <= index < size) { fail :outside(axis) }
      Pick { size, head: index + 1, tail: size - index, kind: :around(index) }
    }
  }
}
