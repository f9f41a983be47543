// What a user sees of arrays with labels.
import glance { Axis, Screen }
import ./helpers { uniform_view }

fn year(index: Int, first: Int) -> Text { "{first + index}" }

test "labels stand for indexes in titles, rows and columns" {
  shape = [
    Axis.labeled_by(1000, year(_, 2001)),
    Axis.labeled(["Oslo", "東京"]),
    Axis.labeled(["low", "high"]),
  ]
  view = glance.show_labeled(shape, Screen { width: 40, height: 9 }, index => {
    "{F64(index[0]) / 4.0 + F64(index[1] * 10 + index[2])}"
  })

  expect "{view}" == """
    [2001, :, :]
             low    high
    Oslo    0       1
    東京   10      11
    ⋮ 998 slices omitted
    [3000, :, :]
             low    high
    Oslo  249.75  250.75
    東京  259.75  260.75
    """
}

test "axes with and without labels can be mixed" {
  shape = [Axis.numbered(1), Axis.labeled(["x", "y"])]
  expect glance.show_labeled(shape, Screen { width: 9, height: 9 }, _ => "5").lines
    == ["   x  y", "0  5  5"]
}

test "a label can't start a line" {
  shape = [Axis.labeled(["a\nb"])]
  expect glance.show_labeled(shape, Screen { width: 9, height: 9 }, _ => "5").lines
    == ["a\u{fffd}b", "  5"]
}

test "a label that comes from a function can't start a line" {
  shape = [Axis.labeled_by(1, two_lines)]
  expect glance.show_labeled(shape, Screen { width: 9, height: 9 }, _ => "5").lines
    == ["0\u{fffd}b", "  5"]
}

fn two_lines(index: Int) -> Text { "{index}\nb" }

fn countries(width: Int) -> Text {
  shape = [Axis.labeled(["United Kingdom of Great Britain", "Peru"]), Axis.labeled(["area"])]
  "{glance.show_labeled(shape, Screen { width, height: 3 }, index => ["244.4", "1285.2"][index[0]])}"
}

test "a long label is shortened only when the cells need its room" {
  expect countries(39).contains("United Kingdom of Great Britain   244.4")
  expect countries(38) == """
                          area
    United Kingdom of…   244.4
                  Peru  1285.2
    """
}

test "labels that were given are never left out" {
  screen = Screen { width: 80, height: 1 }
  expect glance.show_labeled([Axis.labeled(["x", "y"])], screen, _ => "5").lines == ["…"]
}

test "a column's label is shortened if that lets the whole array fit" {
  shape = [Axis.labeled(["temperature", "precipitation"])]
  expect "{glance.show_labeled(shape, Screen { width: 20, height: 2 }, _ => "5")}" == """
    temperat…  precipit…
            5          5
    """
}

test "a label in a title is shortened if that lets the whole array fit" {
  shape = [Axis.labeled(["United Kingdom of Great Britain"]), Axis.numbered(1), Axis.numbered(1)]
  expect "{glance.show_labeled(shape, Screen { width: 20, height: 3 }, _ => "5")}" == """
    [United K…, :, :]
       0
    0  5
    """
}

test "a column is as wide as its label is on screen" {
  shape = [Axis.labeled(["東京", "Re\u{301}"])]
  expect glance.show_labeled(shape, Screen { width: 8, height: 2 }, _ => "5").lines
    == ["東京  Re\u{301}", "   5   5"]
}

fn outputs(take names: List<Text>, width: Int) -> Text {
  shape = [Axis.labeled(names), Axis.labeled(["GDP"])]
  amounts = ["3,340,032,380,668", "267,603,248,655"]
  "{glance.show_labeled(shape, Screen { width, height: 24 }, index => amounts[index[0]])}"
}

test "a row's label gives up more than half the screen if a number needs it" {
  expect outputs(["2027-01-06", "2027-01-07"], each(21..=28)) == """
                      GDP
    #0  3,340,032,380,668
    #1    267,603,248,655
    """

  expect outputs(["United Kingdom", "Peru"], 30) == """
                               GDP
    United Kin…  3,340,032,380,668
           Peru    267,603,248,655
    """
}

test "rows whose labels start alike keep their ends" {
  places = ["front desk", "restaurant", "pool"]
  questions = places.map(place => "How satisfied were you with the service at the {place}")
  expect "{uniform_view([Axis.labeled(questions), Axis.labeled(["mean", "median"])], 50, 24)}"
    == """
                                mean  median
      …rvice at the front desk   1.5     1.5
      …rvice at the restaurant   1.5     1.5
      …the service at the pool   1.5     1.5
      """
}

test "columns whose labels start alike keep their ends, unless they were given the same text" {
  expect "{uniform_view([Axis.labeled(["temperature min", "temperature max"])], 24, 2)}" == """
    …rature min  …rature max
            1.5          1.5
    """

  expect "{uniform_view([Axis.labeled(["temperature min", "temperature min"])], 24, 2)}" == """
    temperatur…  temperatur…
            1.5          1.5
    """
}

test "titles whose labels start alike keep their ends" {
  sensors = Axis.labeled(["temperature sensor north wall", "temperature sensor south wall"])
  expect "{uniform_view([sensors, Axis.numbered(1), Axis.numbered(2)], 30, 24)}" == """
    […or north wall, :, :]
         0    1
    0  1.5  1.5
    […or south wall, :, :]
         0    1
    0  1.5  1.5
    """
}

test "an unseen character doesn't let rows look the same" {
  questions: List<Text> = [
    "How{each("\u{a0}", "\u{200b} ")}satisfied were you with the service at the front desk",
    "How satisfied were you with the service at the restaurant",
  ]

  expect "{uniform_view([Axis.labeled(questions), Axis.labeled(["mean", "median"])], 50, 24)}"
    == """
                                mean  median
      …rvice at the front desk   1.5     1.5
      …rvice at the restaurant   1.5     1.5
      """
}

test "an unseen character doesn't let columns look the same" {
  shape = [Axis.labeled(["\u{feff}temperature min", "temperature max"])]
  expect glance.show_labeled(shape, Screen { width: 24, height: 2 }, _ => "1").lines
    == ["…rature min  …rature max", "          1            1"]
}

test "an odd space doesn't let titles look the same, and is still shown as I gave it" {
  sensors = Axis.labeled([
    "air\u{2009}sensor high on the north\u{a0}wall",
    "air sensor high on the south wall",
  ])
  expect "{uniform_view([sensors, Axis.numbered(1), Axis.numbered(1)], 30, 24)}" == """
    […he north\u{a0}wall, :, :]
         0
    0  1.5
    […he south wall, :, :]
         0
    0  1.5
    """
}

test "a Cyrillic letter is different from the Latin one that it resembles" {
  expect "{uniform_view([Axis.labeled(["temper\u{430}ture min", "temperature max"])], 24, 2)}"
    == """
      temper\u{430}tur…  temperatur…
              1.5          1.5
      """
}

test "labels that start and end alike become their indexes, and the others stay" {
  rows = Axis.labeled([
    "temperature of the north wall inside",
    "temperature of the south wall inside",
    "humidity in the cellar",
  ])

  expect "{uniform_view([rows, Axis.labeled(["a"])], 20, 24)}" == """
                 a
           #0  1.5
           #1  1.5
    humidity…  1.5
    """
}
