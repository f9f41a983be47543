// Checks that a larger screen never loses what a smaller one shows. This asks nothing of the model.
import glance { Axis, Omission, Screen, View }

fn date(index: Int) -> Text { "2027-01-{(index + 1).zero_pad(2)}" }

fn dates(count: Int) -> Axis { Axis.labeled_by(count, date) }

fn shown(shape: [Axis], width: Int, height: Int) -> View {
  glance.show_labeled(shape, Screen { width, height }, _ => "1.5")
}

test "an array stays whole until there's room for its labels too" {
  view = shown([dates(4)], each(21..=45), 2)
  expect view.is_whole and view.lines == [" #0   #1   #2   #3", "1.5  1.5  1.5  1.5"]
  expect shown([dates(4)], 46, 2).lines[0] == "2027-01-01  2027-01-02  2027-01-03  2027-01-04"
}

test "its panels use the real width" {
  view = shown([dates(8)], 30, 5)
  expect view.is_whole
  expect "{view}" == """
     #0   #1   #2   #3   #4   #5
    1.5  1.5  1.5  1.5  1.5  1.5

     #6   #7
    1.5  1.5
    """
}

test "a screen with no limit on its width is answered at once" {
  view = shown([Axis.numbered(3), dates(4)], Int.max_value(), 3)
  expect view.omitted == [Omission { axis: 0, start: 1, end: 3 }]
  expect "{view}" == """
       2027-01-01  2027-01-02  2027-01-03  2027-01-04
    0         1.5         1.5         1.5         1.5
    ⋮         ⋮           ⋮           ⋮           ⋮
    """
}
