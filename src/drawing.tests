fn digits(index: [Int]) -> Text { index.map(each => "{each}").join("") + ".5" }

const in_full = Look { style: :full, width: Int.max_value() }

fn drawn(picks: [Pick], width: Count = 80, height: Count = 24) -> Text? {
  shape = picks.map(pick => Axis.numbered(pick.size))
  var canvas = Canvas(shape, Screen { width, height })
  (try canvas.draw(picks, in_full, digits)).lines.join("\n")
}

fn corners(size: Count) -> Pick { Pick { size, showing: :ends(1, 1) } }

test "a single value has no labels, and a vector is one row" {
  expect drawn([]) == ".5"
  expect drawn([corners(10)]) == "  0  …    9\n0.5  …  9.5"
}

test "omitted rows and columns are marked" {
  expect drawn([corners(10), corners(5)]) == """
          0  …     4
    0  00.5  …  04.5
    ⋮   ⋮    ⋱   ⋮
    9  90.5  …  94.5
    """
}

test "a blank line comes between panels" {
  expect drawn([Pick.whole(1), Pick.whole(3)], 13) == """
          0     1
    0  00.5  01.5

          2
    0  02.5
    """
}

test "nothing is drawn unless all of it fits" {
  picks = [corners(10), corners(5)]
  expect drawn(picks, 16, 4) is not none
  expect drawn(picks, 15, 4) is none
  expect drawn(picks, 16, 3) is none
}

test "no cell is formatted twice, and none if there are plainly too many" {
  shape = List.filled(2, Axis.numbered(Int.max_value()))
  var canvas = Canvas(shape, Screen { width: 80, height: 24 }), calls = 0
  for head in [2, 3, Int.max_value()] {
    pick = Pick { size: Int.max_value(), showing: :ends(head, 0) }
    _ = canvas.draw([pick, pick], in_full, index => {
      calls += 1
      digits(index)
    })
  }

  expect calls == 9
}

test "slices have titles, and omitted ones are counted" {
  expect drawn([corners(2000), Pick.whole(1), Pick.whole(2)]) == """
    [0, :, :]
              0         1
    0     000.5     001.5
    ⋮ 1,998 slices omitted
    [1999, :, :]
              0         1
    0  199900.5  199901.5
    """
}

test "each panel of a slice repeats its title" {
  expect drawn([Pick.whole(1), Pick.whole(1), Pick.whole(4)], 22) == """
    [0, :, :] panel 1 of 2
           0      1      2
    0  000.5  001.5  002.5
    [0, :, :] panel 2 of 2
           3
    0  003.5
    """
}

test "a narrow screen wraps a title, and leaves out remarks" {
  one = Pick.whole(1)
  expect drawn([Pick { size: 50, showing: :ends(1, 0) }, one, one, one], 9) == """
    [0, 0, :,
    :]
            0
    0  0000.5
    ⋮
    """
}

type Few = Int where 1 <= it <= 4

const odd_texts: List<Text> = ["", ".5", "7", "-1.25"]

// The search relies on this, since it starts from a few indexes and only adds more.
test "leaving an index out never takes more room than showing it" (
  sizes: [Few; 3],
  rank: Few,
  columns: [u8; 4],
) {
  (name, width) = (each(odd_texts), each(1..=12))
  picks = sizes.first_items(rank).map(size => Pick.whole(size))
  shape = picks.map(pick => Axis.labeled(List.filled(pick.size, name)))
  var canvas = Canvas(shape, Screen { width, height: Int.max_value() })
  whole = canvas.draw(picks, in_full, index => odd_cell(index, columns)) else return
  for axis, pick in picks {
    if pick.size == 1 { continue }
    for head in 0..pick.size {
      var fewer = copy picks
      fewer[axis] = Pick { size: pick.size, showing: :ends(head, pick.size - 1 - head) }
      expect canvas.draw(fewer, in_full, index => odd_cell(index, columns)) is some(elided)
        and elided.lines.size <= whole.lines.size
    }
  }
}

fn odd_cell(index: [Int], columns: [u8]) -> Text { odd_texts[columns[index[index.size - 1]] % 4] }

test "the lines that are counted are those that are written" (
  sizes: [Few; 4],
  rank: Few,
  columns: [u8; 4],
  width: u8,
) {
  picks = sizes.first_items(rank).map(size => Pick { size, showing: :ends(1, min(size - 1, 1)) })
  names: List<Text> = ["north wall", "", "2027-01-07", "north door"]
  shape = picks.map(pick => if columns[pick.size - 1] % 2 == 0 {
    Axis.numbered(pick.size)
  } else {
    Axis.labeled(names[..pick.size])
  })

  var canvas = Canvas(shape, Screen { width: 80, height: 24 })
  excerpt = canvas.excerpt(picks, index => odd_cell(index, columns))
  look = Look { style: each(Style.all), width: each(8, 16) }
  expect excerpt.height(shape, look, width % 40)
    == excerpt.draw(shape, look, width % 40).map(each => each.lines.size)
}
