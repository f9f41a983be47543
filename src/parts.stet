// Turns a caller's choices into a part of the array. A part has a span for each axis, and says
// nothing of how much of it fits on a screen. That's what picks are for.
import ./axes { Axis }
import ./picks { Count, Pick }

// What to show of one axis. A range goes from its start up to, but not including, its end.
pub type Choice = all | range(start: Int, end: Int) | fixed(Int) | around(Int)

// An axis is shown from its ends, or outward from one index. If it's fixed at one index, that
// stands in the title.
pub type Kind = ends | around(Count) | fixed

// A choice that was accepted: the `size` indexes from `start` on, and the way to show them.
pub data Span { start: Count = 0, size: Count, kind: Kind = :ends }
  where start <= Int.max_value() - size and match kind {
    :ends => true
    :around(center) => start <= center < start + size
    :fixed => size == 1
  }

pub fn Span.end(self) -> Count { @start + @size }
pub fn Span.is_around(self) -> Bool { @kind is :around(_) }

// Returns the span that "all" would give in place of "around".
pub fn Span.without_center(self) -> Span {
  if @is_around() { Span { ..self, kind: :ends } } else { self }
}

// Why choices were refused. Axes are numbered from 0.
pub type BadChoice =
  | wrong_count(given: Size, axes: Size)
  | outside(axis: Size)
  | backwards(axis: Size)

BadChoice is Shown {
  fn text(self) -> Text {
    match self {
      :wrong_count(given, axes) => {
        "{given.with_noun("choice", "choices")} for {axes.with_noun("axis", "axes")}"
      }
      :outside(axis) => "the choice for axis {axis} reaches outside it"
      :backwards(axis) => "the range for axis {axis} ends before it starts"
    }
  }
}

pub spec fn Choice.reaches_outside(self, size: Int) -> Bool {
  match self {
    :all => false
    :range(start, end) => min(start, end) < 0 or max(start, end) > size
    :fixed(index) | :around(index) => index < 0 or index >= size
  }
}

pub spec fn Choice.is_good(self, size: Int) -> Bool {
  not @reaches_outside(size) and if self is :range(start, end) { start <= end }
}

pub spec fn are_good(choices: [Choice], shape: [Axis]) -> Bool {
  choices.size == shape.size and every at, axis in shape { choices[at].is_good(axis.size) }
}

// The count is wrong, or else the refusal names the first bad choice, and says what's wrong with
// it.
pub spec fn BadChoice.is_true_of(self, choices: [Choice], shape: [Axis]) -> Bool {
  match self {
    :wrong_count(given, count) => given == choices.size and count == shape.size and given != count
    :outside(axis) | :backwards(axis) => {
      axis < shape.size
        and choices.size == shape.size
        and (every at in 0..axis { choices[at].is_good(shape[at].size) })
        and not choices[axis].is_good(shape[axis].size)
        and choices[axis].reaches_outside(shape[axis].size) == (self is :outside(_))
    }
  }
}

pub spec fn is_in_part(index: [Int], choices: [Choice], shape: [Axis]) -> Bool {
  index.size == shape.size and choices.size == shape.size and every at, choice in choices {
    0 <= index[at] < shape[at].size and match choice {
      :all | :around(_) => true
      :range(start, end) => start <= index[at] < end
      :fixed(only) => index[at] == only
    }
  }
}

// The part has just the indexes that were chosen, and shows each axis in the way that was chosen.
pub spec fn is_chosen(part: [Span], choices: [Choice], shape: [Axis]) -> Bool {
  part.size == shape.size
    and choices.size == shape.size
    and every at, span in part { is_span_for(span, choices[at], shape[at].size) }
}

spec fn is_span_for(span: Span, choice: Choice, size: Int) -> Bool {
  match choice {
    :all => span.start == 0 and span.size == size and span.kind is :ends
    :range(start, end) => span.start == start and span.size == end - start and span.kind is :ends
    :fixed(index) => span.start == index and span.size == 1 and span.kind is :fixed
    :around(index) =>
      span.start == 0 and span.size == size and span.kind is :around(center) and center == index
  }
}

// The part that's all of an array.
pub spec fn all_of(shape: [Axis]) -> [Span] { shape.map(axis => Span { size: axis.size }) }

// Picks that show all of the part, with "all" in place of each "around".
pub spec fn whole(part: [Span]) -> [Pick] {
  part.map(span => Pick {
    start: span.start,
    size: span.size,
    showing: if span.kind is :fixed { :fixed } else { :ends(span.size, 0) },
  })
}

// On an axis that's looked around, that index takes the place of both ends.
pub spec fn corners(part: [Span]) -> [Pick] {
  part.map(span => Pick {
    start: span.start,
    size: span.size,
    showing: match span.kind {
      :ends => :ends(min(span.size, 1), if span.size > 1 { 1 } else { 0 })
      :around(center) => :around(center, 0, 0)
      :fixed => :fixed
    },
  })
}

pub spec fn is_inside(index: [Int], part: [Span]) -> Bool {
  index.size == part.size and every axis, span in part { span.start <= index[axis] < span.end() }
}

pub spec fn are_of_part(picks: [Pick], part: [Span]) -> Bool {
  picks.size == part.size and every axis, pick in picks { is_of_span(pick, part[axis]) }
}

// A pick shows its span in the way that was chosen, though one that's whole needn't look around.
spec fn is_of_span(pick: Pick, span: Span) -> Bool {
  pick.start == span.start and pick.size == span.size and match pick.showing {
    :ends(_, _) => span.kind is :ends or span.is_around() and pick.is_whole()
    :around(center, _, _) => span.kind is :around(chosen) and center == chosen
    :fixed => span.kind is :fixed
  }
}

pub fn choose(shape: [Axis], choices: [Choice]) -> List<Span> fails BadChoice {
  claim succeeds == are_good(choices, shape)
  claim if succeeds { is_chosen(result, choices, shape) }
  claim if fails BadChoice(refusal) { refusal.is_true_of(choices, shape) }

  if choices.size != shape.size { fail :wrong_count(choices.size, shape.size) }
  var part = List<Span>()
  for at, axis in shape { part.push(span_for(choices[at], at, axis.size)) }

  part
}

fn span_for(choice: Choice, axis: Size, size: Count) -> Span fails BadChoice {
  match choice {
    :all => Span { size }
    :range(start, end) => {
      if not (0 <= start <= size and 0 <= end <= size) { fail :outside(axis) }
      if end < start { fail :backwards(axis) }
      Span { start, size: end - start }
    }
    :fixed(index) => {
      if not (0 <= index < size) { fail :outside(axis) }
      Span { start: index, size: 1, kind: :fixed }
    }
    :around(index) => {
      if not (0 <= index < size) { fail :outside(axis) }
      Span { size, kind: :around(index) }
    }
  }
}

// A part names a cell if every axis is looked around or fixed, and at least one is looked around.
pub spec fn is_named(index: [Int], part: [Span]) -> Bool {
  index.size == part.size
    and (any span in part { span.kind is :around(_) })
    and every axis, span in part {
      if span.kind is :around(center) {
        index[axis] == center
      } else {
        span.kind is :fixed and index[axis] == span.start
      }
    }
}

pub fn named_cell(part: [Span]) -> List<Int>? {
  claim if result is some(index) { is_named(index, part) }
  claim every index: List<Int> {
    if is_named(index, part) { result == index }
  }

  if not part.any(span => span.is_around()) { return none }
  var index = List<Int>()
  for span in part {
    match span.kind {
      :around(center) => index.push(center)
      :fixed => index.push(span.start)
      :ends => return none
    }
  }

  index
}
