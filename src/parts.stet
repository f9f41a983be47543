// Turns a caller's choices into a part of the array. A part is a whole pick for each axis.
import ./axes { Axis }
import ./picks { Count, Pick }

// What to show of one axis. A range goes from its start up to, but not including, its end.
pub type Choice = all | range(start: Int, end: Int) | fixed(Int) | around(Int)

// Why choices were refused. Axes are numbered from 0.
pub type BadChoice =
  | wrong_count(given: Size, axes: Size)
  | outside(axis: Size)
  | backwards(axis: Size)

BadChoice is Shown {
  fn text(self) -> Text {
    match self {
      :wrong_count(given, axes) => {
        "{given.with_noun("choice", "choices")} for {axes.with_noun("axis", "axes")}"
      }
      :outside(axis) => "the choice for axis {axis} reaches outside it"
      :backwards(axis) => "the range for axis {axis} ends before it starts"
    }
  }
}

pub spec fn Choice.reaches_outside(self, size: Int) -> Bool {
  match self {
    :all => false
    :range(start, end) => min(start, end) < 0 or max(start, end) > size
    :fixed(index) | :around(index) => index < 0 or index >= size
  }
}

pub spec fn Choice.is_good(self, size: Int) -> Bool {
  not @reaches_outside(size) and if self is :range(start, end) { start <= end }
}

pub spec fn are_good(choices: [Choice], shape: [Axis]) -> Bool {
  choices.size == shape.size and every at, axis in shape { choices[at].is_good(axis.size) }
}

// The count is wrong, or else the refusal names the first bad choice, and says what's wrong with
// it.
pub spec fn BadChoice.is_true_of(self, choices: [Choice], shape: [Axis]) -> Bool {
  match self {
    :wrong_count(given, count) => given == choices.size and count == shape.size and given != count
    :outside(axis) | :backwards(axis) => {
      axis < shape.size
        and choices.size == shape.size
        and (every at in 0..axis { choices[at].is_good(shape[at].size) })
        and not choices[axis].is_good(shape[axis].size)
        and choices[axis].reaches_outside(shape[axis].size) == (self is :outside(_))
    }
  }
}

pub spec fn is_in_part(index: [Int], choices: [Choice], shape: [Axis]) -> Bool {
  index.size == shape.size and choices.size == shape.size and every at, choice in choices {
    0 <= index[at] < shape[at].size and match choice {
      :all | :around(_) => true
      :range(start, end) => start <= index[at] < end
      :fixed(only) => index[at] == only
    }
  }
}

// The part has just the indexes that were chosen, and shows each axis in the way that was chosen.
pub spec fn is_chosen(part: [Pick], choices: [Choice], shape: [Axis]) -> Bool {
  part.size == shape.size
    and choices.size == shape.size
    and every at, pick in part { is_pick_for(pick, choices[at], shape[at].size) }
}

spec fn is_pick_for(pick: Pick, choice: Choice, size: Int) -> Bool {
  match choice {
    :all => pick.start == 0 and pick.size == size and pick.kind is :ends
    :range(start, end) => pick.start == start and pick.size == end - start and pick.kind is :ends
    :fixed(index) => pick.start == index and pick.size == 1 and pick.kind is :fixed
    :around(index) =>
      pick.start == 0 and pick.size == size and pick.kind is :around(center) and center == index
  }
}

// The part that's all of an array.
pub spec fn all_of(shape: [Axis]) -> [Pick] {
  shape.map(axis => Pick { size: axis.size, head: axis.size })
}

// All of the part, with "all" in place of each "around".
pub spec fn whole(part: [Pick]) -> [Pick] {
  part.map(pick => Pick {
    start: pick.start,
    size: pick.size,
    head: pick.size,
    kind: if pick.kind is :fixed { :fixed } else { :ends },
  })
}

// On an axis that's looked around, that index takes the place of both ends.
pub spec fn corners(part: [Pick]) -> [Pick] {
  part.map(pick => if pick.kind is :around(_) {
    Pick { ..pick, head: 1, tail: 1 }
  } else {
    Pick { ..pick, head: min(pick.size, 1), tail: if pick.size > 1 { 1 } else { 0 } }
  })
}

pub spec fn is_inside(index: [Int], part: [Pick]) -> Bool {
  index.size == part.size and every axis, pick in part { pick.start <= index[axis] < pick.end() }
}

// The picks are of this part. They look around the same indexes, unless they're whole.
pub spec fn are_of_part(chosen: [Pick], part: [Pick]) -> Bool {
  chosen.size == part.size and every axis, pick in chosen {
    pick.start == part[axis].start
      and pick.size == part[axis].size
      and (pick.kind == part[axis].kind
        or part[axis].is_around() and pick.kind is :ends and pick.is_whole())
  }
}

pub fn choose(shape: [Axis], choices: [Choice]) -> List<Pick> fails BadChoice {
  claim succeeds == are_good(choices, shape)
  claim if succeeds { is_chosen(result, choices, shape) }
  claim if fails BadChoice(refusal) { refusal.is_true_of(choices, shape) }

  if choices.size != shape.size { fail :wrong_count(choices.size, shape.size) }
  var part = List<Pick>()
  for at, axis in shape { part.push(pick_for(choices[at], at, axis.size)) }

  part
}

fn pick_for(choice: Choice, axis: Size, size: Count) -> Pick fails BadChoice {
  match choice {
    :all => Pick.whole(size)
    :range(start, end) => {
      if not (0 <= start <= size and 0 <= end <= size) { fail :outside(axis) }
      if end < start { fail :backwards(axis) }
      Pick { start, size: end - start, head: end - start }
    }
    :fixed(index) => {
      if not (0 <= index < size) { fail :outside(axis) }
      Pick { start: index, size: 1, head: 1, kind: :fixed }
    }
    :around(index) => {
      if not (0 <= index < size) { fail :outside(axis) }
      Pick { size, head: index + 1, tail: size - index, kind: :around(index) }
    }
  }
}

// A part names a cell if every axis is looked around or fixed, and at least one is looked around.
pub spec fn is_named(index: [Int], part: [Pick]) -> Bool {
  index.size == part.size
    and (any pick in part { pick.kind is :around(_) })
    and every axis, pick in part {
      if pick.kind is :around(center) {
        index[axis] == center
      } else {
        pick.kind is :fixed and index[axis] == pick.start
      }
    }
}

pub fn named_cell(part: [Pick]) -> List<Int>? {
  claim if result is some(index) { is_named(index, part) }
  claim every index: List<Int> {
    if is_named(index, part) { result == index }
  }

  if not part.any(pick => pick.is_around()) { return none }
  var index = List<Int>()
  for pick in part {
    match pick.kind {
      :around(center) => index.push(center)
      :fixed => index.push(pick.start)
      :ends => return none
    }
  }

  index
}
