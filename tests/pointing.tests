// What a user sees of the cell that their choices name.
import glance { Axis, Choice, Screen, View }
import ./parts { ranges, shown }

test "the cell that I look around is pointed out, and others with its text aren't" {
  view = shown([10_000, 512], [:around(5000), :around(200)], 40, 6)
  expect ranges(view) == [(0, 0, 4999), (0, 5002, 10_000), (1, 0, 198), (1, 203, 512)]
  expect "{view}" == """
          …   198   199   200   201   202  …
       ⋮  ⋱     ⋮     ⋮     ⋮     ⋮     ⋮  ⋱
    4999  …  5197  5198  5199  5200  5201  …
    5000  …  5198  5199  5200◄ 5201  5202  …
    5001  …  5199  5200  5201  5202  5203  …
       ⋮  ⋱     ⋮     ⋮     ⋮     ⋮     ⋮  ⋱
    """
}

test "the pointer is only in my cell's panel" {
  expect "{shown([10_000, 512], [:fixed(5000), :around(200)], 30, 7)}" == """
    [5000, :] panel 1 of 2
    …   196   197   198   199
    …  5196  5197  5198  5199
    [5000, :] panel 2 of 2
     200   201   202   203  …
    5200◄ 5201  5202  5203  …
    """
}

test "and only in its slice" {
  expect "{shown([100, 1, 2], [:around(50), :around(0), :around(0)], 30, 11)}" == """
    ⋮ 49 slices omitted
    [49, :, :]
        0   1
    0  49  50
    [50, :, :]
        0   1
    0  50◄ 51
    [51, :, :]
        0   1
    0  51  52
    ⋮ 48 slices omitted
    """
}

test "a whole view has it too" {
  view = shown([2, 3], [:around(1), :around(2)], each(11, 20), 4)
  expect view.is_whole and view.lines == ["   0  1  2", "0  0  1  2", "1  1  2  3◄"]

  vector = shown([10], [:around(0)], 30, 1)
  expect vector.is_whole and vector.lines == ["0◄ 1  2  3  4  5  6  7  8  9"]
}

test "there's none with all of an axis, with a range, or with every axis fixed" {
  expect shown([2, 3], [:around(1), :all], 20, 4).lines
    == ["   0  1  2", "0  0  1  2", "1  1  2  3"]
  expect shown([2, 3], [:around(1), :range(2, 3)], 20, 4).lines == ["   2", "0  2", "1  3"]
  expect shown([2, 3], [:fixed(1), :fixed(2)], 20, 4).lines == ["[1, 2]", "3"]
  expect shown([], [], 20, 4).lines == ["0"]
}

test "the lone mark has none" {
  view = shown([10], [:around(5)], 20, 1)
  expect view.lines == ["…"] and ranges(view) == [(0, 0, 10)]
}

fn weather(row: Int, column: Int, width: Int) -> View {
  shape = [Axis.labeled(["Oslo", "Lyon"]), Axis.labeled(["min", "max"])]
  texts: List<List<Text>> = [["1.5", "20"], ["2.125", ""]]
  choices: List<Choice> = [:around(row), :around(column)]
  glance.show_labeled_part(shape, choices, Screen { width, height: 4 }, index => {
    texts[index[0]][index[1]]
  })
}

test "it follows my text, or stands at a blank cell's decimal point" {
  expect weather(0, 0, 30).lines == ["        min  max", "Oslo  1.5◄    20", "Lyon  2.125"]
  expect weather(1, 1, 30).lines == ["        min  max", "Oslo  1.5     20", "Lyon  2.125     ◄"]
}

test "it's left out where it would be past the screen's edge, and nothing else changes" {
  view = shown([2, 3], [:around(1), :around(2)], 10, 4)
  expect view.is_whole and view.lines == ["   0  1  2", "0  0  1  2", "1  1  2  3"]
  expect weather(1, 1, 16).lines == ["        min  max", "Oslo  1.5     20", "Lyon  2.125"]

  // Only my own cell's text has to end before the edge.
  expect shown([2, 3], [:around(1), :around(1)], 10, 4).lines[2] == "1  1  2◄ 3"
}
