// Checks the rules that must hold of every part. This asks nothing of the model.
import glance { Axis, Choice, Screen, View }
import ./samples { Sample }

type Side = Int where 0 <= it <= 120
type Rank = Int where 1 <= it <= 5

// The indexes that may be asked for: those of the part that are near where it's shown from.
data Reach { first: Int, last: Int, from: List<Int>, most: Int }

fn within(index: Int, reach: Reach) -> Text {
  if not (reach.first <= index <= reach.last) { panic("{index} is outside the part") }
  if reach.from.all(from => (index - from).abs() >= reach.most) { panic("{index} is far away") }
  "a long label"
}

test "only cells and labels of the part are asked for, and only a few screenfuls" (
  width: Side,
  height: Side,
  rank: Rank,
  axes: [[u8; 4]; 5],
  cell_width: u8,
) {
  screenful = (width + 2) / 3 * height
  var shape = List<Axis>(), choices = List<Choice>(), reaches = List<Reach>()
  for numbers in axes[..rank] {
    size = [1, 3, 40, 1_000_000, Int.max_value()][numbers[0] % 5]
    places = [0, size / 3, size / 2, size - 1]
    (a, b) = (places[numbers[1] % 4], places[numbers[2] % 4])
    (choice, first, last): (Choice, Int, Int) = match numbers[3] % 4 {
      0 => (:all, 0, size - 1)
      1 => (:range(min(a, b), max(a, b) + 1), min(a, b), max(a, b))
      2 => (:fixed(a), a, a)
      else => (:around(a), 0, size - 1)
    }

    from: List<Int> = if choice is :around(_) { [a] } else { [first, last] }
    reach = Reach { first, last, from, most: screenful }
    shape.push(Axis.labeled_by(size, within(_, reach)))
    choices.push(choice)
    reaches.push(reach)
  }

  var seen = Set<List<Int>>()
  _ = glance.show_labeled_part(shape, choices, Screen { width, height }, index => {
    expect not seen.has(index) and index.size == rank
    for axis, reach in reaches { _ = within(index[axis], reach) }
    seen.add(index)
    "7".repeat(cell_width % 8)
  })

  expect seen.size <= (1 + rank) * screenful
}

fn cells_asked_around(center: Int) -> Int {
  var calls = 0
  choices: List<Choice> = [:around(center), :around(center)]
  _ = glance.show_part([Int.max_value(); 2], choices, Screen { width: 200, height: 24 }, _ => {
    calls += 1
    "1.5"
  })

  calls
}

test "the cost doesn't depend on where I look" {
  expect cells_asked_around(each(0, 5000, Int.max_value() / 2, Int.max_value() - 1)) <= 2500
}

fn expect_looks_around(sample: Sample) {
  view = sample.view()
  kept = samples.kept(sample.part(), view)
  var all = copy sample
  for axis, choice in sample.choices() {
    :around(center) = choice else continue
    all.cuts[axis] = :uncut
    expect kept[axis].has(center) or view.lines == ["…"] and kept.all(each => each.is_empty())
  }

  expect view.is_whole == all.view().is_whole
  if view.is_whole {
    lines: List<Text> = view.lines.map(line => if sample.named_cell() is none {
      line
    } else {
      line.replace("◄", " ").replace("►", " ").trim_end()
    })

    expect View { ..view, lines } == all.view()
  }

  order = view.omitted.map(range => (range.axis, range.start))
  expect order.is_sorted()
}

test "an index that I look around is shown if any cell is, and a whole view is that of all but for the pointer" (
  sample: Sample,
) {
  expect_looks_around(sample)
}

test "the same holds of parts with every kind of label and cell" {
  for sample in samples.cut(12, samples.varied(12, 2000)) { expect_looks_around(sample) }
}

test "choosing all of every axis is the same as not choosing" {
  for sample in samples.varied(13, 300) {
    var ranges = copy sample
    for axis, size in sample.shape() { ranges.cuts[axis] = :range(0, u8(size - 1)) }
    (shape, screen) = (sample.shape(), sample.screen())
    expect ranges.view() == sample.view()
    expect glance.show_part(shape, shape.map(_ => Choice.all), screen, index => sample.cell(index))
      == glance.show(shape, screen, index => sample.cell(index))
  }
}

test "no choices can cause a panic, and bad ones cost no cell" (choices: [Choice; 3], rank: u8) {
  shape: List<Int> = [each(0, 9), Int.max_value(), 2]
  var calls = 0
  screen = Screen { width: 40, height: 9 }
  _ = glance.show_part(shape[..rank % 4], choices[..each(0..=3)], screen, _ => {
    calls += 1
    "7"
  }) catch _ {
    expect calls == 0
  }
}
