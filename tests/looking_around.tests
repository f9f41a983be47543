// What a user sees around an index.
import glance { Axis, Choice, Screen, View }
import ./helpers { date, january, ranges, sum, view_of_sums }

test "a cell is shown among its neighbors, and each side has its mark and its range" {
  view = view_of_sums([10_000, 512], [:around(5000), :around(200)], 40, 8)
  expect ranges(view) == [(0, 0, 4998), (0, 5003, 10_000), (1, 0, 198), (1, 203, 512)]
  expect "{view}" == """
          …   198   199   200   201   202  …
       ⋮  ⋱     ⋮     ⋮     ⋮     ⋮     ⋮  ⋱
    4998  …  5196  5197  5198  5199  5200  …
    4999  …  5197  5198  5199  5200  5201  …
    5000  …  5198  5199  5200◄ 5201  5202  …
    5001  …  5199  5200  5201  5202  5203  …
    5002  …  5200  5201  5202  5203  5204  …
       ⋮  ⋱     ⋮     ⋮     ⋮     ⋮     ⋮  ⋱
    """
}

test "a side stops at the edge, and the other goes on" {
  view = january(:around(29), 18, 6)
  expect ranges(view) == [(0, 0, 27)]
  expect "{view}" == """
                 0   1
             ⋮   ⋮   ⋮
    2027-01-28  27  28
    2027-01-29  28  29
    2027-01-30  29  30
    2027-01-31  30  31
    """
}

test "a side stops at an index that doesn't fit, and the other goes on" {
  view = glance.show_part([100], [:around(50)], Screen { width: 20, height: 2 }, index => {
    "7".repeat(if index == [49] { 30 } else { 1 })
  })

  expect view.lines == ["…  50  51  52  53  …", "…   7◄  7   7   7  …"]
}

test "a longer axis goes on when both sides of a short one have stopped" {
  view = glance.show_part([100, 2], [:all, :around(0)], Screen { width: 12, height: 12 }, index => {
    "7".repeat(if index[1] == 1 { 30 } else { 1 })
  })

  expect ranges(view) == [(0, 5, 95), (1, 1, 2)]
}

test "omitted slices are counted on each side of the one that I look around" {
  view = view_of_sums([100, 4, 1, 2], [:around(50), :fixed(3), :all, :all], 30, 11)
  expect ranges(view) == [(0, 0, 49), (0, 52, 100)]
  expect "{view}" == """
    ⋮ 49 slices omitted
    [49, 3, :, :]
        0   1
    0  52  53
    [50, 3, :, :]
        0   1
    0  53  54
    [51, 3, :, :]
        0   1
    0  54  55
    ⋮ 48 slices omitted
    """
}

test "around an index a vector wraps, and the pointer is only in my cell's panel" {
  view = view_of_sums([10_000, 512], [:fixed(5000), :around(200)], 30, 7)
  expect ranges(view) == [(1, 0, 196), (1, 204, 512)]
  expect "{view}" == """
    [5000, :] panel 1 of 2
    …   196   197   198   199
    …  5196  5197  5198  5199
    [5000, :] panel 2 of 2
     200   201   202   203  …
    5200◄ 5201  5202  5203  …
    """
}

test "around an index, index numbers are only dropped if the view is then whole" {
  all = view_of_sums([10], [:around(5)], 28, 1)
  expect all.is_whole and all.lines == ["0  1  2  3  4  5◄ 6  7  8  9"]

  cramped = view_of_sums([10], [:around(each(0, 5))], 27, 1)
  expect cramped.lines == ["…"] and ranges(cramped) == [(0, 0, 10)] and not cramped.is_whole
}

test "labels give way as on a narrower screen only if the view is then whole" {
  five = [Axis.labeled_by(5, date)]
  screen = Screen { width: each(23..=57), height: 2 }
  view = glance.show_labeled_part(five, [:around(2)], screen, _ => "1.5")
  all = glance.show_labeled(five, screen, _ => "1.5")
  expect view.is_whole
  expect view == View { ..all, lines: [all.lines[0], "1.5  1.5  1.5◄ 1.5  1.5"] }
}

test "around an index, corners that only a narrower screen has room for aren't kept" {
  shape = [Axis.numbered(9), Axis.labeled_by(31, date)]
  narrow = glance.show_labeled_part(shape, [:around(4), :all], Screen { width: 21, height: 4 }, sum)
  wide = glance.show_labeled_part(shape, [:around(4), :all], Screen { width: 24, height: 4 }, sum)
  expect narrow.lines[0] == "   #0  #1  #2  …  #30" and wide.lines[0] == "   2027-01-01  …"
}

// There's room for one more slice at first, but the rows' turn comes before it.
test "a neighbor has its turn in the same round as the index after a corner" {
  expect ranges(view_of_sums([100, 100, 1], [:around(50), :all, :all], 30, 12))
    == [(0, 0, 50), (0, 51, 100), (1, 4, 97)]
}

test "axes that aren't looked around start from their first indexes, or else their last" {
  (wide_at, header) = each((9, "   0  1  …"), (0, "   …  8  9"))
  screen = Screen { width: 10, height: 4 }
  view = glance.show_part([9, 10], [:around(4), :all], screen, index => {
    "7".repeat(if index[1] == wide_at { 30 } else { 1 })
  })

  expect view.lines[0] == header and view.lines[2].starts_with("4  ")
}

test "an index can be anywhere on an axis that's as long as an Int allows" {
  most = Int.max_value()
  center = each(0, most / 2, most - 1)
  choices: List<Choice> = [:around(center), :range(most - 9, most), :around(center)]
  view = glance.show_part([most, most, most], choices, Screen { width: 80, height: 24 }, index => {
    if index == [center, most - 1, center] { "NaN" } else { "1" }
  })

  expect "{view}".count("NaN") == 1
}

test "around a column, the rows take all the lines, and the neighbors stay side by side" {
  view = view_of_sums([10_000, 512], [:around(5000), :around(200)], 40, 24)
  expect ranges(view) == [(0, 0, 4990), (0, 5011, 10_000), (1, 0, 198), (1, 203, 512)]
}

test "around a column, no panel is opened even if there are lines to spare" {
  expect "{view_of_sums([2, 512], [:all, :around(200)], 24, 99)}" == """
       …  199  200  201  …
    0  …  199  200  201  …
    1  …  200  201  202  …
    """
}

test "a row's wide number comes before a neighbor, unless it would open a panel" {
  view = glance.show_part(
    [5, 512],
    [:all, :around(200)],
    Screen { width: 24, height: 99 },
    index => { "7".repeat([1, 10, 16, 1, 1][index[0]]) },
  )

  expect "{view}" == """
       …         200  …
    0  …           7  …
    1  …  7777777777  …
    ⋮  ⋱           ⋮  ⋱
    3  …           7  …
    4  …           7  …
    """
}

test "a start that needs two panels keeps them, and gets no third" {
  expect "{view_of_sums([1, 512], [:all, :around(200)], 11, 99)}" == """
       …  199
    0  …  199

       200  …
    0  200  …
    """
}

test "a panel that a row closes, by shortening labels, isn't opened again by a column" {
  shape = [Axis.labeled(["b", "temperature min", "temperature max"]), Axis.numbered(30)]
  screen = Screen { width: 13, height: 12 }
  view = glance.show_labeled_part(shape, [:all, :around(8)], screen, _ => "1")
  expect ranges(view) == [(1, 0, 8), (1, 9, 30)]
  expect "{view}" == """
          …  8  …
       b  …  1  …
    …min  …  1  …
    …max  …  1  …
    """
}

test "with only the rows looked around, the columns still wrap" {
  expect view_of_sums([1, 512], [:around(0), :all], 24, 9).lines.has("")
}

fn day_of_2027(index: Int) -> Text {
  var day = index
  for month, length in [31, 28, 31, 30, 31, 30, 31, 31, 30, 31, 30, 31] {
    if day < length {
      return "2027-{(month + 1).zero_pad(2)}-{(day + 1).zero_pad(2)}"
    }

    day -= length
  }

  panic("the year has ended")
}

fn around_mid_january(width: Int) -> View {
  shape = List.filled(2, Axis.labeled_by(365, day_of_2027))
  screen = Screen { width, height: 4 }
  glance.show_labeled_part(shape, [:around(15), :around(15)], screen, _ => "1.5")
}

test "a view that isn't whole can lose my cell on a wider screen, until its labels fit" {
  expect "{around_mid_january(21)}" == """
         …  #14  #15  …
      ⋮  ⋱  ⋮    ⋮    ⋱
    #15  …  1.5  1.5◄ …
      ⋮  ⋱  ⋮    ⋮    ⋱
    """

  lost = around_mid_january(each(22..=27))
  expect lost.lines == ["…"] and ranges(lost) == [(0, 0, 365), (1, 0, 365)]
  expect "{around_mid_january(28)}" == """
                …  2027-01-16  …
             ⋮  ⋱         ⋮    ⋱
    2027-01-16  …         1.5◄ …
             ⋮  ⋱         ⋮    ⋱
    """
}
