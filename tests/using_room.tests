// What a user sees when long labels fit, but would waste the screen.
import glance { Axis, Choice, Screen, View }
import ./helpers { ranges, uniform_view }

// Labels an axis of 1,000, on which two indexes have 76 characters.
fn two_long(first: Int, second: Int) -> Axis {
  var labels = List.filled_by(1000, index => "row {index}")
  labels[first] = "a".repeat(76)
  labels[second] = "b".repeat(76)
  Axis.labeled(labels)
}

test "long labels are shortened if they'd leave half of my lines empty" {
  shape = [two_long(1, 998), Axis.numbered(3)]
  expect ranges(uniform_view(shape, 80, 24)) == [(0, 11, 989)]
  expect ranges(uniform_view(shape, 80, 8)) == [(0, 3, 997)]
  expect "{uniform_view(shape, 80, 8)}" == """
                                               0    1    2
                                      row 0  1.5  1.5  1.5
    aaaaaaaaaaaaaaaaaaaaaaaaaaaaaaaaaaaaaa…  1.5  1.5  1.5
                                      row 2  1.5  1.5  1.5
                                          ⋮  ⋮    ⋮    ⋮
                                    row 997  1.5  1.5  1.5
    bbbbbbbbbbbbbbbbbbbbbbbbbbbbbbbbbbbbbb…  1.5  1.5  1.5
                                    row 999  1.5  1.5  1.5
    """
}

test "long labels stay in full in a view that uses more than half of my lines" {
  view = uniform_view([two_long(1, 998), Axis.numbered(3)], 80, 7)
  expect ranges(view) == [(0, 1, 999)] and view.lines.size == 4
}

test "long labels are shortened beside a row that I look around" {
  choices: List<Choice> = [:around(500), :all]
  shape = [two_long(499, 501), Axis.numbered(3)]
  view = glance.show_labeled_part(shape, choices, Screen { width: 80, height: 24 }, _ => "1.5")
  expect ranges(view) == [(0, 0, 490), (0, 511, 1000)]
}

test "long labels of columns and of slices are shortened if they'd leave half of my lines empty" {
  expect "{uniform_view([two_long(1, 998)], 30, 5)}" == """
    row 0  aaaaaaaaaaaaa…  row 2
      1.5             1.5    1.5

    …  bbbbbbbbbbbbb…  row 999
    …             1.5      1.5
    """

  slices = uniform_view([two_long(1, 998), Axis.numbered(1), Axis.numbered(1)], 30, 14)
  expect ranges(slices) == [(0, 2, 998)] and slices.lines[3] == "[aaaaaaaaaaaaa…, :, :]"
}

test "a row's label that's only too long beside a wide number is shortened to make room for it" {
  shape = [Axis.labeled(["Oslo", "Lyon Bron", "Rome"]), Axis.numbered(3)]
  view = glance.show_labeled(shape, Screen { width: 30, height: 99 }, index => {
    "7".repeat([1, 22, 40][index[1]])
  })

  expect ranges(view) == [(1, 2, 3)] and "{view}".contains("\nLyon…  7777")
}

test "labels stay in full if the view is whole, or if shortening would show no more" {
  name = "a".repeat(70)
  shape = [Axis.labeled([name, "b", "c"]), Axis.numbered(2)]
  whole = uniform_view(shape, 80, 24)
  expect whole.is_whole and "{whole}".contains(name)

  view = glance.show_labeled(shape, Screen { width: 80, height: 24 }, index => {
    "7".repeat(if index[0] == 1 { 90 } else { 1 })
  })

  expect ranges(view) == [(0, 1, 2)] and "{view}".contains(name)
}

test "labels stay in full if the corners wouldn't fit with them shortened" {
  var labels = List<Text>.filled(10_000, "north wall")
  labels[0] = "2027"
  labels[9999] = "#0"
  view = glance.show_labeled([Axis.labeled(labels)], Screen { width: 4, height: 24 }, _ => "1")
  expect ranges(view) == [(0, 1, 9999)]
  expect view.lines == ["2027", "   1", "", "…", "…", "", "#0", " 1"]
}

// Looks around a cell of 1,000 rows, whose labels have this length.
fn around_with_labels_of(length: Int) -> View {
  rows = Axis.labeled(List.filled_by(1000, index => "{index.zero_pad(3)} {"x".repeat(length - 4)}"))
  choices: List<Choice> = [:around(500), :around(20)]
  screen = Screen { width: 80, height: 24 }
  glance.show_labeled_part([rows, Axis.numbered(50)], choices, screen, _ => "12.5")
}

test "long labels of rows are shortened if they'd part my cell from its neighbors" {
  view = around_with_labels_of(each(69, 72, 74))
  expect ranges(view) == [(0, 0, 490), (0, 511, 1000), (1, 0, 18), (1, 23, 50)]
  expect view.lines.size == 24 and not view.lines.has("")
  expect [view.lines[0], view.lines[12]] == [
    "                                         …    18    19    20    21    22  …",
    "500 xxxxxxxxxxxxxxxxxxxxxxxxxxxxxxxxxx…  …  12.5  12.5  12.5◄ 12.5  12.5  …",
  ]

  expect view == around_with_labels_of(75)
}

test "around a column, long labels stay in full if there's one panel with them" {
  view = around_with_labels_of(68)
  expect view.lines.size == 24 and view.lines[12] == "500 {"x".repeat(64)}  …  12.5◄ …"
}

test "a long label of the column that I look around is shortened too" {
  choices: List<Choice> = [:all, :around(500)]
  shape = [Axis.numbered(1), two_long(500, 999)]
  view = glance.show_labeled_part(shape, choices, Screen { width: 80, height: 9 }, _ => "1.5")
  expect view.lines.size == 2 and view.lines[0].contains("row 499  {"a".repeat(38)}…  row 501")
}

test "around a column, the view with fewer panels wins even if it has fewer cells" {
  shape = [Axis.labeled(["north wall"]), Axis.numbered(9)]
  screen = Screen { width: 17, height: 7 }
  view = glance.show_labeled_part(shape, [:all, :around(4)], screen, _ => "1")
  expect ranges(view) == [(1, 0, 4), (1, 5, 9)]
  expect view.lines == ["        …  4  …", "north…  …  1  …"]
}

test "a whole view keeps its labels and its panels" {
  name = "a".repeat(72)
  choices: List<Choice> = [:all, :around(1)]
  shape = [Axis.labeled([name]), Axis.numbered(3)]
  view = glance.show_labeled_part(shape, choices, Screen { width: 80, height: 24 }, _ => "12.5")
  expect view.is_whole and "{view}".count(name) == 3
}
