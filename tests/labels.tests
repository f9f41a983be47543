// What a user sees of arrays with labels.
import glance { Axis, Screen }

fn year(index: Int, first: Int) -> Text { "{first + index}" }

test "labels stand for indexes in titles, rows and columns" {
  shape = [
    Axis.labeled_by(1000, year(_, 2001)),
    Axis.labeled(["Oslo", "東京"]),
    Axis.labeled(["low", "high"]),
  ]
  view = glance.show_labeled(shape, Screen { width: 40, height: 9 }, index => {
    "{F64(index[0]) / 4.0 + F64(index[1] * 10 + index[2])}"
  })

  expect "{view}" == """
    [2001, :, :]
             low    high
    Oslo    0       1
    東京   10      11
    ⋮ 998 slices omitted
    [3000, :, :]
             low    high
    Oslo  249.75  250.75
    東京  259.75  260.75
    """
}

test "axes with and without labels can be mixed" {
  shape = [Axis.numbered(1), Axis.labeled(["x", "y"])]
  expect glance.show_labeled(shape, Screen { width: 9, height: 9 }, _ => "5").lines
    == ["   x  y", "0  5  5"]
}

test "a label can't start a line" {
  shape = [Axis.labeled(["a\nb"])]
  expect glance.show_labeled(shape, Screen { width: 9, height: 9 }, _ => "5").lines
    == ["a\u{fffd}b", "  5"]
}
