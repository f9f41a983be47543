// What a user sees of arrays without labels.
import glance { Omission, Screen }
import ./helpers { Unreadable }

const terminal = Screen { width: 80, height: 24 }

fn product(index: [Int]) -> Text {
  var value = 0.25
  for each in index { value *= F64(each + 1) }
  "{value}"
}

test "a small array is shown whole" {
  view = glance.show([2, 3], terminal, product)
  expect view.is_whole and view.omitted.is_empty()
  expect "{view}" == """
          0    1     2
    0  0.25  0.5  0.75
    1  0.5   1    1.5
    """
}

test "a large matrix keeps its corners" {
  view = glance.show([1000, 1000], Screen { width: 44, height: 6 }, product)
  expect "{view}" == """
              0      1  …        998     999
      0    0.25    0.5  …     249.75     250
      1    0.5     1    …     499.5      500
      ⋮    ⋮       ⋮    ⋱       ⋮          ⋮
    998  249.75  499.5  …  249500.25  249750
    999  250     500    …  249750     250000
    """

  expect not view.is_whole
  expect view.omitted
    == [Omission { axis: 0, start: 2, end: 998 }, Omission { axis: 1, start: 2, end: 998 }]
}

test "a long vector wraps into as many panels as there are lines for" {
  view = glance.show([100], Screen { width: 24, height: 5 }, product)
  expect "{view}" == """
       0    1     2  3  …
    0.25  0.5  0.75  1  …

       96    97     98  99
    24.25  24.5  24.75  25
    """
}

test "slices and rows share the lines" {
  view = glance.show([50, 50, 2], Screen { width: 30, height: 14 }, product)
  expect "{view}" == """
    [0, :, :]
             0       1
     0    0.25     0.5
     1    0.5      1
     ⋮    ⋮        ⋮
    49   12.5     25
    ⋮ 48 slices omitted
    [49, :, :]
             0       1
     0   12.5     25
     1   25       50
     ⋮    ⋮        ⋮
    49  625     1250
    """
}

test "a number that's too wide is left out whole, and the other end is still shown" {
  screen = Screen { width: 12, height: 2 }
  for (wide_at, expected) in [(0, "…  1  2  3\n…  7  7  7"), (3, "0  1  2  …\n7  7  7  …")] {
    view =
      glance.show([4], screen, index => if index[0] == wide_at { "1234567890123" } else { "7" })
    expect "{view}" == expected
    expect view.omitted == [Omission { axis: 0, start: wide_at, end: wide_at + 1 }]
  }
}

test "if no cell fits, there's only a mark" {
  view = glance.show([2, 3], Screen { width: 3, height: 24 }, _ => "1234")
  expect view.lines == ["…"] and not view.is_whole
  expect view.omitted
    == [Omission { axis: 0, start: 0, end: 2 }, Omission { axis: 1, start: 0, end: 3 }]
}

test "a single value is shown whole or not at all" {
  expect glance.show([], Screen { width: 4, height: 1 }, _ => "3.14").lines == ["3.14"]
  view = glance.show([], Screen { width: 3, height: 1 }, _ => "3.14")
  expect view.lines == ["…"] and not view.is_whole
}

test "a screen with no room gets no lines" {
  screen = each(Screen { width: 0, height: 24 }, Screen { width: 80, height: 0 })
  view = glance.show([3], screen, product)
  expect view.lines.is_empty() and view.omitted == [Omission { axis: 0, start: 0, end: 3 }]
}

test "an empty array says so, and has nothing to format or omit" {
  view = glance.show([3, 0], terminal, _ => panic("there are no cells"))
  expect view.lines == ["empty array of shape [3, 0]"] and view.is_whole and view.omitted.is_empty()
  expect glance.show([3, 0], Screen { width: 9, height: 1 }, product).lines == ["[]"]
}

test "an empty array is whole however narrow the screen is" {
  (width, lines): (Int, List<Text>) = each((2, ["[]"]), (1, ["∅"]), (0, []))
  view = glance.show([3, 0], Screen { width, height: 1 }, product)
  expect view.lines == lines and view.is_whole and view.omitted.is_empty()
}

test "the caller's failure is passed on" {
  expect glance.show([9], terminal, index => if index == [8] {
    fail Unreadable { index }
  } else {
    "1"
  }) fails Unreadable { index: [8] }
}

test "a screen can be as large as an Int allows" {
  most = Int.max_value()
  expect glance.show([30, 30], Screen { width: most, height: most }, product).lines.size == 31
  expect glance.show([most, 30], Screen { width: most, height: 9 }, _ => "1").lines.size == 9
}

test "an array of a hundred dimensions still shows something" {
  view = glance.show(List.filled(100, 2), terminal, _ => "1.5")
  expect view.lines.any(line => line == "1  1.5  1.5") and view.lines.last() == "⋮"
}

test "index numbers are left out if that lets the whole array fit" {
  expect "{glance.show([2, 2], Screen { width: 80, height: 2 }, product)}" == "0.25  0.5\n0.5   1"
  expect "{glance.show([2, 2], Screen { width: 4, height: 7 }, product)}" == """
       0
    0.25
    0.5

      1
    0.5
    1
    """
}

test "index numbers are left out if that keeps the corners" {
  expect glance.show([100], Screen { width: 24, height: 1 }, product).lines
    == ["0.25  0.5  …  24.75  25"]
}

test "a line holds as many of the narrowest cells as there's room for" {
  for width in 1..=130 {
    screen = Screen { width, height: 1 }
    most = (width + 2) / 3
    expect glance.show([most], screen, _ => "7").lines == [List.filled(most, "7").join("  ")]
    expect not glance.show([most + 1], screen, _ => "7").is_whole
  }
}

test "a blank column keeps its place" {
  view = glance.show([3], Screen { width: 80, height: 1 }, index => ["1", "", "3"][index[0]])
  expect view.lines == ["1     3"]
}

test "cells that are emoji with a digit in them fit as any others do" {
  keycap = "1\u{fe0f}\u{20e3}"
  view = glance.show([3], Screen { width: 7, height: 9 }, _ => keycap)
  expect view.lines == [" 0   1", "{keycap}  {keycap}", "", " 2", keycap]
}

fn in_a_column(texts: [Str]) -> Text {
  "{glance.show([texts.size, 1], Screen { width: 20, height: 5 }, index => texts[index[0]])}"
}

test "hexadecimal cells are ragged, since they line up after their first digits" {
  expect in_a_column(["0a", "ff", "3c"]) == """
         0
    0   0a
    1  ff
    2   3c
    """
}

test "a comma is never a decimal point" {
  expect in_a_column(["1,5", "12,25", "1.200,5"]) == """
                 0
    0    1,5
    1  12,25
    2      1.200,5
    """
}

test "in a cell with two numbers, the first point that's written counts" {
  expect in_a_column(["12 ± 0.3", "12.5 ± 0.3"]) == """
                    0
    0  12 ± 0.3
    1      12.5 ± 0.3
    """
}

test "a mark for rows takes no room from the columns" {
  view = glance.show([5, 9], Screen { width: 18, height: 6 }, _ => ".5")
  expect view.lines[..2] == ["    0   1  …   8", "0  .5  .5  …  .5"]
}

test "a mark doesn't cost an array its corners" {
  expect glance.show([3, 1000], Screen { width: 9, height: 3 }, _ => ".5").lines
    == List.filled(3, ".5  …  .5")

  expect glance.show([1000, 1], Screen { width: 2, height: 3 }, _ => ".5").lines
    == [".5", "⋮", ".5"]
}

test "a screen with no width costs no cells, however tall it is" {
  screen = Screen { width: 0, height: Int.max_value() }
  view = glance.show([1_000_000, 1_000_000], screen, _ => panic("no cell could be shown"))
  expect view.lines.is_empty() and not view.is_whole
}
