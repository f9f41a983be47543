// Checks which cells and labels are asked for, and how many. This asks nothing of the model.
import glance { Axis, Choice, Screen }

type Side = Int where 0 <= it <= 120
type Rank = Int where 1 <= it <= 5

const sizes: List<Int> = [1, 3, 40, 1_000_000, Int.max_value()]

// An axis of `size`, whose part is from `first` to `last`, and is shown from the indexes in `from`.
data Reach { size: Int, first: Int, last: Int, from: List<Int> }

// A screenful is as many cells as fit when each is a single digit.
fn screenful_of(screen: Screen) -> Int {
  var in_a_line = 0
  while List.filled(in_a_line + 1, "7").join("  ").size <= screen.width { in_a_line += 1 }
  in_a_line * screen.height
}

// Returns the label, and panics unless the index is in the part and near where it's shown from.
fn within_reach(index: Int, reach: Reach, screenful: Int, label: Text) -> Text {
  if not (reach.first <= index <= reach.last) { panic("{index} is outside the part") }
  if reach.from.all(from => (index - from).abs() >= screenful) { panic("{index} is far away") }
  label
}

// Shows a part, or without choices the whole array, and watches what's asked for.
fn expect_asks_little(reaches: [Reach], choices: List<Choice>?, screen: Screen, cell: Str) {
  screenful = screenful_of(screen)
  label: Text = if choices is none { "x" } else { "a long label" }
  shape =
    reaches.map(reach => Axis.labeled_by(reach.size, within_reach(_, reach, screenful, label)))
  var asked = List<List<Int>>()
  _ = if choices is some(chosen) {
    glance.show_labeled_part(shape, chosen, screen, index => noted(index, edit asked, cell))
  } else {
    glance.show_labeled(shape, screen, index => noted(index, edit asked, cell))
  }

  for index in asked {
    expect index.size == reaches.size
    for axis, reach in reaches { _ = within_reach(index[axis], reach, screenful, label) }
  }

  expect Set.of(asked).size == asked.size

  // One screenful is shown, and each axis may try one more that turns out not to fit.
  expect asked.size <= (1 + reaches.size) * screenful
}

fn noted(index: [Int], edit asked: List<List<Int>>, cell: Str) -> Text {
  asked.push(index)
  cell
}

test "only cells and labels near an array's ends are asked for, and only a few screenfuls" (
  width: Side,
  height: Side,
  rank: Rank,
  lengths: [u8; 5],
  cell_width: u8,
) {
  reaches = lengths[..rank].map(length => {
    size = sizes[length % 5]
    Reach { size, first: 0, last: size - 1, from: [0, size - 1] }
  })

  expect_asks_little(reaches, none, Screen { width, height }, "7".repeat(cell_width % 8))
}

test "only cells and labels of the part are asked for, and only a few screenfuls" (
  width: Side,
  height: Side,
  rank: Rank,
  axes: [[u8; 4]; 5],
  cell_width: u8,
) {
  var choices = List<Choice>(), reaches = List<Reach>()
  for numbers in axes[..rank] {
    size = sizes[numbers[0] % 5]
    places = [0, size / 3, size / 2, size - 1]
    (a, b) = (places[numbers[1] % 4], places[numbers[2] % 4])
    (choice, first, last): (Choice, Int, Int) = match numbers[3] % 4 {
      0 => (:all, 0, size - 1)
      1 => (:range(min(a, b), max(a, b) + 1), min(a, b), max(a, b))
      2 => (:fixed(a), a, a)
      else => (:around(a), 0, size - 1)
    }

    from: List<Int> = if choice is :around(_) { [a] } else { [first, last] }
    choices.push(choice)
    reaches.push(Reach { size, first, last, from })
  }

  expect_asks_little(reaches, choices, Screen { width, height }, "7".repeat(cell_width % 8))
}

test "a huge array costs a few screenfuls of cells, and none is formatted twice" {
  var seen = Set<List<Int>>(), calls = 0
  shape = List.filled(each(1..=6), each(1000, Int.max_value()))
  view = glance.show(shape, Screen { width: 80, height: 24 }, index => {
    calls += 1
    seen.add(index)
    "1.5"
  })

  expect not view.is_whole and 0 < calls <= 1000 and calls == seen.size
}

fn cells_asked_around(center: Int) -> Int {
  var calls = 0
  choices: List<Choice> = [:around(center), :around(center)]
  _ = glance.show_part([Int.max_value(); 2], choices, Screen { width: 200, height: 24 }, _ => {
    calls += 1
    "1.5"
  })

  calls
}

test "the cost doesn't depend on where I look" {
  expect cells_asked_around(each(0, 5000, Int.max_value() / 2, Int.max_value() - 1)) <= 2500
}
