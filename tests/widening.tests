// Checks that a larger screen never loses what a smaller one shows. This asks nothing of the model.
import glance { Axis, Omission, Screen }
import ./helpers { date, uniform_view }
import ./samples { Sample }

fn dates(count: Int) -> Axis { Axis.labeled_by(count, date) }

test "an array stays whole until there's room for its labels too" {
  view = uniform_view([dates(4)], each(21..=45), 2)
  expect view.is_whole and view.lines == [" #0   #1   #2   #3", "1.5  1.5  1.5  1.5"]
  expect uniform_view([dates(4)], 46, 2).lines[0]
    == "2027-01-01  2027-01-02  2027-01-03  2027-01-04"
}

test "a view with a narrower screen's labels wraps its panels at the real width" {
  view = uniform_view([dates(8)], 30, 5)
  expect view.is_whole
  expect "{view}" == """
     #0   #1   #2   #3   #4   #5
    1.5  1.5  1.5  1.5  1.5  1.5

     #6   #7
    1.5  1.5
    """
}

test "corners that a narrower screen has room for are kept, until their labels fit too" {
  narrow = uniform_view([dates(31)], 22, 2)
  expect narrow.omitted == [Omission { axis: 0, start: 2, end: 29 }]
  expect narrow.lines == [" #0   #1  …  #29  #30", "1.5  1.5  …  1.5  1.5"]

  wide = uniform_view([dates(31)], 26, 2)
  expect wide.omitted == [Omission { axis: 0, start: 1, end: 30 }]
  expect wide.lines == ["2027-01-01  …  2027-01-31", "       1.5  …         1.5"]
}

test "corners that grow to be the whole array keep it whole on wider screens" {
  expect uniform_view([dates(5)], 22, 2).lines[0] == " #0   #1  …   #3   #4"
  expect uniform_view([dates(5)], each(23..=57), 2).lines[0] == " #0   #1   #2   #3   #4"
  expect uniform_view([dates(5)], 58, 2).lines[0].ends_with("2027-01-04  2027-01-05")
}

// From 9 lines up the corners have room for their dates, and up to 12 no narrower screen is whole.
test "corners that grow to be the whole array keep it whole on taller screens" {
  view = uniform_view([dates(5), dates(5)], 27, each(6..=12))
  expect view.is_whole and view.lines[0] == "     #0   #1   #2   #3   #4"
}

test "a screen with no limit on its width is answered at once" {
  view = uniform_view([Axis.numbered(3), dates(4)], Int.max_value(), 3)
  expect view.omitted == [Omission { axis: 0, start: 1, end: 3 }]
  expect "{view}" == """
       2027-01-01  2027-01-02  2027-01-03  2027-01-04
    0         1.5         1.5         1.5         1.5
    ⋮         ⋮           ⋮           ⋮           ⋮
    """
}

test "a screen with no limit on its width is answered at once, however wide the labels and cells" {
  name = "north wall ".repeat(20_000)
  shape = [Axis.labeled([name, "a", "b"]), Axis.labeled([name + "inside", name + "outside"])]
  screen = Screen { width: Int.max_value(), height: each(1..=3) }
  expect not glance.show_labeled(shape, screen, _ => "7".repeat(200_000)).is_whole
}

// Tries every screen up to a size, and compares each with the next narrower and the next shorter.
fn expect_stays_whole(most: Screen, is_whole: fn(Int, Int) -> Bool) {
  var shorter = List.filled(most.width + 1, false)
  for height in 1..=most.height {
    row = List.filled_by(most.width + 1, width => is_whole(width, height))
    for width in 1..=most.width { expect row[width] or not (row[width - 1] or shorter[width]) }

    shorter = row
  }
}

fn expect_sample_stays_whole(sample: Sample) {
  var small = copy sample
  small.rank = 1 + sample.rank % 3
  for edit length in small.lengths { length = 1 + length % [7, 6, 3][small.rank - 1] }
  expect_stays_whole(Screen { width: 44, height: 12 }, (width, height) => {
    small.view_on(Screen { width, height }).is_whole
  })
}

test "an array that's whole is whole on every screen that's at least as wide and as tall" (
  sample: Sample,
) {
  expect_sample_stays_whole(sample.uncut())
}

test "arrays with every kind of label and cell stay whole on larger screens" {
  set_time_limit(120s)
  for sample in samples.varied(6, 60) { expect_sample_stays_whole(sample) }
}

test "parts with every kind of label and cell stay whole on larger screens" {
  set_time_limit(120s)
  for sample in samples.cut(11, samples.varied(11, 60)) { expect_sample_stays_whole(sample) }
}

test "every small table of dates stays whole on larger screens" {
  rows = each(Axis.numbered(1), Axis.numbered(5), dates(2), dates(5))
  shape = [rows, dates(each(2..=7))]
  expect_stays_whole(Screen { width: 48, height: 14 }, (width, height) => {
    uniform_view(shape, width, height).is_whole
  })
}

test "an array that shows its corners shows them on every wider screen" {
  for sample in samples.varied(7, 150) {
    sizes = sample.shape()
    var had_corners = false
    for width in 1..=44 {
      view = sample.view_on(Screen { width, height: 1 + sample.height % 12 })
      has_corners = view.is_whole
        or sizes.size > 0
          and view.omitted.all(range => range.start > 0 and range.end < sizes[range.axis])
      expect has_corners or not had_corners
      had_corners = has_corners
    }
  }
}
