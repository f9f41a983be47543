// What a user sees of labels and cells in scripts that are written from right to left.
import glance { Axis, Screen, View }

// Returns the lines in the order that they're stored, with `^` for each left-to-right mark.
fn stored(view: View) -> List<Text> { view.lines.map(line => line.replace("\u{200e}", "^")) }

const haifa = "חיפה"
const eilat = "אילת"
const roomy = Screen { width: 40, height: 5 }

fn temperature(index: [Int]) -> Text { ["11", "29", "15", "40"][2 * index[0] + index[1]] }

test "a row's right-to-left label has a mark on each side, and nothing moves" {
  shape = [Axis.labeled([haifa, eilat]), Axis.labeled(["min", "max"])]
  expect stored(glance.show_labeled(shape, roomy, temperature))
    == ["      min  max", "^{haifa}^   11   29", "^{eilat}^   15   40"]
}

test "a column's right-to-left label has a mark on each side" {
  shape = [Axis.labeled(["min", "max"]), Axis.labeled([haifa, eilat])]
  expect stored(glance.show_labeled(shape, roomy, temperature))
    == ["     ^{haifa}^  ^{eilat}^", "min    11    29", "max    15    40"]
}

test "each right-to-left label in a title has a mark on each side" {
  shape = [Axis.labeled([haifa]), Axis.labeled([eilat]), Axis.numbered(1), Axis.numbered(1)]
  expect stored(glance.show_labeled(shape, roomy, _ => "1"))
    == ["[^{haifa}^, ^{eilat}^, :, :]", "   0", "0  1"]
}

const arabic: List<Text> = ["١١", "٢٢", "٣٣"]

test "a cell in Arabic digits has a mark on each side, and the pointer is outside them" {
  expect stored(glance.show_part([3], [:around(1)], roomy, index => arabic[index[0]]))
    == [" 0   1   2", "^{arabic[0]}^  ^{arabic[1]}^◄ ^{arabic[2]}^"]
}

fn headings(take labels: List<Text>) -> Text {
  stored(glance.show_labeled([Axis.labeled(labels)], Screen { width: 12, height: 2 }, _ => "1"))[0]
}

test "a shortened label's ellipsis is inside its marks" {
  expect headings(["{haifa} north", "{eilat} north"]) == "^{haifa}…^  ^{eilat}…^"
  expect headings(["north {haifa}", "north {eilat}"]) == "^…{haifa}^  ^…{eilat}^"
}

test "a label that loses its right-to-left text by being shortened has no marks" {
  expect headings(["north {haifa}", "south {eilat}"]) == "nort…  sout…"
  expect headings(["{haifa}2027", "{eilat}2027"]) == "#0  #1"
}

test "a mark that I give is still replaced, and gets no marks of its own" {
  expect headings(["\u{200f}a", "\u{61c}b", "\u{200e}c"]) == "\u{fffd}a  \u{fffd}b  \u{fffd}c"
}

test "a mark of direction that I put in a cell is replaced" {
  view = glance.show([1], Screen { width: 20, height: 5 }, _ => "\u{200e}-1.5")
  expect view.lines == ["    0", "\u{fffd}-1.5"]
}
