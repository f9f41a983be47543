fn digits(index: [Int]) -> Text { index.map(each => "{each}").join("") + ".5" }

fn drawn(picks: [Pick], width: Count = 80, height: Count = 24) -> Text? {
  shape = picks.map(pick => Axis.numbered(pick.size))
  var canvas = Canvas(shape, Screen { width, height })
  (try canvas.draw(picks, :full, digits)).join("\n")
}

fn corners(size: Count) -> Pick { Pick { size, head: 1, tail: 1 } }

test "a single value has no labels, and a vector is one row" {
  expect drawn([]) == ".5"
  expect drawn([corners(10)]) == "  0  …    9\n0.5  …  9.5"
}

test "omitted rows and columns are marked" {
  expect drawn([corners(10), corners(5)]) == """
          0  …     4
    0  00.5  …  04.5
    ⋮   ⋮    ⋱   ⋮
    9  90.5  …  94.5
    """
}

test "a blank line comes between panels" {
  expect drawn([Pick.whole(1), Pick.whole(3)], 13) == """
          0     1
    0  00.5  01.5

          2
    0  02.5
    """
}

test "nothing is drawn unless all of it fits" {
  picks = [corners(10), corners(5)]
  expect drawn(picks, 16, 4) is not none
  expect drawn(picks, 15, 4) is none
  expect drawn(picks, 16, 3) is none
}

test "no cell is formatted twice, and none if there are plainly too many" {
  shape = List.filled(2, Axis.numbered(Int.max_value()))
  var canvas = Canvas(shape, Screen { width: 80, height: 24 }), calls = 0
  for head in [2, 3, Int.max_value()] {
    pick = Pick { size: Int.max_value(), head }
    _ = canvas.draw([pick, pick], :full, index => {
      calls += 1
      digits(index)
    })
  }

  expect calls == 9
}

test "slices have titles, and omitted ones are counted" {
  expect drawn([corners(2000), Pick.whole(1), Pick.whole(2)]) == """
    [0, :, :]
              0         1
    0     000.5     001.5
    ⋮ 1,998 slices omitted
    [1999, :, :]
              0         1
    0  199900.5  199901.5
    """
}

test "each panel of a slice repeats its title" {
  expect drawn([Pick.whole(1), Pick.whole(1), Pick.whole(4)], 22) == """
    [0, :, :] panel 1 of 2
           0      1      2
    0  000.5  001.5  002.5
    [0, :, :] panel 2 of 2
           3
    0  003.5
    """
}

test "a narrow screen wraps a title, and leaves out remarks" {
  one = Pick.whole(1)
  expect drawn([Pick { size: 50, head: 1 }, one, one, one], 9) == """
    [0, 0, :,
    :]
            0
    0  0000.5
    ⋮
    """
}
