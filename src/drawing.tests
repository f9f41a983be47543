fn digits(index: [Int]) -> Text { index.map(each => "{each}").join("") + ".5" }

fn drawn(picks: [Pick], width: Count = 80, height: Count = 24) -> Text? {
  var canvas = Canvas(Screen { width, height })
  (try canvas.draw(picks, digits)).join("\n")
}

fn corners(size: Count) -> Pick { Pick { size, head: 1, tail: 1 } }

test "a single value has no labels, and a vector is one row" {
  expect drawn([]) == ".5"
  expect drawn([corners(10)]) == "  0  …    9\n0.5  …  9.5"
}

test "omitted rows and columns are marked" {
  expect drawn([corners(10), corners(5)]) == """
          0  …     4
    0  00.5  …  04.5
    ⋮   ⋮    ⋱   ⋮
    9  90.5  …  94.5
    """
}

test "a blank line comes between panels" {
  expect drawn([Pick.whole(1), Pick.whole(3)], 13) == """
          0     1
    0  00.5  01.5

          2
    0  02.5
    """
}

test "nothing is drawn unless all of it fits" {
  picks = [corners(10), corners(5)]
  expect drawn(picks, 16, 4) is not none
  expect drawn(picks, 15, 4) is none
  expect drawn(picks, 16, 3) is none
}

test "no cell is formatted twice, and none if there are plainly too many" {
  var canvas = Canvas(Screen { width: 80, height: 24 }), calls = 0
  for pick in [corners(3), Pick.whole(3), Pick.whole(Int.max_value())] {
    _ = canvas.draw([pick, pick], index => {
      calls += 1
      digits(index)
    })
  }

  expect calls == 9
}
