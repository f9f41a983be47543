// What a user sees of the cell that their choices name.
import glance { Axis, Choice, Screen, View }
import unicode
import ./helpers { ranges, view_of_sums }
import ./samples

test "the cell that I look around is pointed out, and others with its text aren't" {
  view = view_of_sums([10_000, 512], [:around(5000), :around(200)], 40, 6)
  expect ranges(view) == [(0, 0, 4999), (0, 5002, 10_000), (1, 0, 198), (1, 203, 512)]
  expect "{view}" == """
          …   198   199   200   201   202  …
       ⋮  ⋱     ⋮     ⋮     ⋮     ⋮     ⋮  ⋱
    4999  …  5197  5198  5199  5200  5201  …
    5000  …  5198  5199  5200◄ 5201  5202  …
    5001  …  5199  5200  5201  5202  5203  …
       ⋮  ⋱     ⋮     ⋮     ⋮     ⋮     ⋮  ⋱
    """
}

test "the pointer is only in my cell's slice" {
  expect "{view_of_sums([100, 1, 2], [:around(50), :around(0), :around(0)], 30, 11)}" == """
    ⋮ 49 slices omitted
    [49, :, :]
        0   1
    0  49  50
    [50, :, :]
        0   1
    0  50◄ 51
    [51, :, :]
        0   1
    0  51  52
    ⋮ 48 slices omitted
    """
}

test "a whole view has the pointer too" {
  view = view_of_sums([2, 3], [:around(1), :around(2)], each(11, 20), 4)
  expect view.is_whole and view.lines == ["   0  1  2", "0  0  1  2", "1  1  2  3◄"]

  vector = view_of_sums([10], [:around(0)], 30, 1)
  expect vector.is_whole and vector.lines == ["0◄ 1  2  3  4  5  6  7  8  9"]
}

test "there's no pointer with all of an axis, with a range, or with every axis fixed" {
  expect view_of_sums([2, 3], [:around(1), :all], 20, 4).lines
    == ["   0  1  2", "0  0  1  2", "1  1  2  3"]
  expect view_of_sums([2, 3], [:around(1), :range(2, 3)], 20, 4).lines == ["   2", "0  2", "1  3"]
  expect view_of_sums([2, 3], [:fixed(1), :fixed(2)], 20, 4).lines == ["[1, 2]", "3"]
  expect view_of_sums([], [], 20, 4).lines == ["0"]
}

test "the lone mark has no pointer" {
  view = view_of_sums([10], [:around(5)], 20, 1)
  expect view.lines == ["…"] and ranges(view) == [(0, 0, 10)]
}

fn weather(row: Int, column: Int, width: Int) -> View {
  shape = [Axis.labeled(["Oslo", "Lyon"]), Axis.labeled(["min", "max"])]
  texts: List<List<Text>> = [["1.5", "20"], ["2.125", ""]]
  choices: List<Choice> = [:around(row), :around(column)]
  glance.show_labeled_part(shape, choices, Screen { width, height: 4 }, index => {
    texts[index[0]][index[1]]
  })
}

test "the pointer follows my text, or stands at a blank cell's decimal point" {
  expect weather(0, 0, 30).lines == ["        min  max", "Oslo  1.5◄    20", "Lyon  2.125"]
  expect weather(1, 1, 30).lines == ["        min  max", "Oslo  1.5     20", "Lyon  2.125     ◄"]
}

test "the pointer comes before my text where it would be past the screen's edge, and nothing moves" {
  view = view_of_sums([2, 3], [:around(1), :around(2)], 10, 4)
  expect view.is_whole and view.lines == ["   0  1  2", "0  0  1  2", "1  1  2 ►3"]
  expect weather(1, 1, 16).lines == ["        min  max", "Oslo  1.5     20", "Lyon  2.125    ►"]

  // Only my own cell's text has to end before the edge.
  expect view_of_sums([2, 3], [:around(1), :around(1)], 10, 4).lines[2] == "1  1  2◄ 3"
}

test "a cell that ends in a roomy screen's last column has a pointer" {
  var lines = view_of_sums([100], [:all], 80, 24).lines
  expect lines[1].ends_with("20  21  22")
  lines[1] = lines[1].replace(" 22", "►22")
  expect view_of_sums([100], [:around(22)], 80, 24).lines == lines
}

test "a blank cell at the edge has the pointer in the last column" {
  shape = [Axis.labeled(["Oslo", "Lyon"]), Axis.labeled(["min", "max"])]
  screen = Screen { width: 14, height: 3 }
  view = glance.show_labeled_part(shape, [:around(1), :around(1)], screen, index => {
    ["1", "20", "2", ""][2 * index[0] + index[1]]
  })

  expect view.lines == ["      min  max", "Oslo    1   20", "Lyon    2    ►"]
}

// Looks around a vector's only cell, on a screen that's three wide.
fn only_cell(label: Text, text: Text) -> Text {
  screen = Screen { width: 3, height: 2 }
  glance.show_labeled_part([Axis.labeled([label])], [:around(0)], screen, _ => text).lines[1]
}

test only_cell {
  "a", "12"        => "12◄"
  "abc", "12"      => "►12"
  "abc", " 1"      => "► 1"
  "abc", "1 "      => "►1"
  "abc", ""        => "  ►"
  "abc", "\u{661}" => " ►\u{200e}\u{661}\u{200e}"
  "a", "12 "       => "12"
  "a", " 12"       => " 12"
}

test "there's no pointer if there's no room on either side" {
  view = glance.show_part([1], [:around(0)], Screen { width: 3, height: 2 }, _ => "123")
  expect view.lines == ["  0", "123"]
}

// Looks around the first of two rows, in the first of two columns.
fn first_row(text: Text, below: Text) -> Text {
  screen = Screen { width: 30, height: 3 }
  view = glance.show_part([2, 2], [:around(0), :around(0)], screen, index => {
    if index[1] == 1 { "7" } else { [text, below][index[0]] }
  })

  view.lines[1]
}

test first_row {
  "1 ", "1.25"  => "0  1 ◄   7"
  "  ", "1.25"  => "0    ◄    7"
  "", "1.25"    => "0   ◄    7"
  "", ".25"     => "0  ◄    7"
  "", ""        => "0   ◄ 7"
  "円", "1.25"  => "0  円◄    7"
  "1\n", "1.25" => "0  1\u{fffd}◄   7"
  "◄", "1.25"   => "0  ◄◄    7"
}

test "my cell is pointed out however far along the axes it is, with a fixed axis in any place" {
  center = each(0, Int.max_value() / 2, Int.max_value() - 1)
  var choices = List<Choice>.filled(4, :around(center))
  choices[each(0..4)] = :fixed(center)
  screen = Screen { width: 99, height: 40 }
  view = glance.show_part([Int.max_value(); 4], choices, screen, index => {
    if index.all(at => at == center) { "NaN" } else { "1" }
  })

  expect "{view}".count("◄") == 1 and "{view}".contains("NaN◄")
}

// These end in a space, join with their neighbors, take no column or two, or look like a pointer.
const odd_texts: List<Text> = [
  "",
  " ",
  "1.5 ",
  ".25",
  "-100.125",
  "a b",
  "円",
  "1\u{fe0f}\u{20e3}",
  "👩\u{200d}",
  "\u{301}",
  "◄",
  "►",
]

// This asks nothing of the model. Both views are whole or neither is, so they can be compared.
test "whatever the cells and labels are, the pointer moves nothing and hides nothing" (
  drawn: [u8; 6],
  place: u8,
) {
  texts = drawn.map(at => odd_texts[at % odd_texts.size])
  shape = [Axis.labeled(texts[..2]), Axis.labeled(texts[3..])]
  choices: List<Choice> = [:around(place % 6 / 3), :around(place % 3)]
  for width in 1..=39 {
    screen = Screen { width, height: 12 }
    plain = glance.show_labeled(shape, screen, index => texts[3 * index[0] + index[1]])
    view = glance.show_labeled_part(shape, choices, screen, index => texts[3 * index[0] + index[1]])
    expect view.lines.all(line => unicode.display_width(line) <= width)
    expect view.is_whole == plain.is_whole
    if not view.is_whole { continue }

    expect view.lines.size == plain.lines.size
    var pointers = 0
    for at, line in view.lines {
      if line == plain.lines[at] { continue }
      expect has_pointer_after(texts[place % 6], line, plain.lines[at])
        or has_pointer_before(texts[place % 6], line, plain.lines[at], width)
      pointers += 1
    }

    // The rows have labels, so there's always a space before a cell.
    expect pointers == 1
  }
}

// Says whether the lines differ only in a pointer that follows the text, in place of a space.
fn has_pointer_after(text: Str, line: Str, plain: Str) -> Bool {
  parts = line.split_text("◄").list()
  for at in 1..parts.size {
    (before, after) = (parts[..at].join("◄"), parts[at..].join("◄"))
    if before.ends_with(text) and "{before} {after}".trim_end() == plain { return true }
  }

  false
}

// The same, for a pointer before a text that ends in the screen's last column.
fn has_pointer_before(text: Str, line: Str, plain: Str, width: Int) -> Bool {
  before = line.strip_suffix("►{text}".trim_end()) else return false
  restored = "{before} {text}"
  restored.trim_end() == plain and unicode.display_width(restored) == width
}

test "a named cell that's shown has exactly one pointer, unless it's as wide as the screen" {
  var drawn = samples.cut(16, samples.varied(16, 2000))
  for edit sample in drawn {
    for edit cut in sample.cuts {
      if cut is not :fixed(_) { cut = :around(sample.seed) }
    }

    named = sample.named_cell() else continue
    view = sample.view()
    has_room = view.lines != ["…"] and unicode.display_width(sample.cell(named)) < sample.width
    expect "{view}".count("◄") + "{view}".count("►") == if has_room { 1 } else { 0 }
  }
}
