// The small arrays that several files of tests show, and a short form of what a view omits.
import glance { Axis, Choice, Screen, View }

pub fn sum(index: [Int]) -> Text { "{index.sum()}" }

// Shows a part of an array whose cells are the sums of their indexes.
pub fn view_of_sums(shape: [Int], choices: [Choice], width: Int, height: Int) -> View {
  glance.show_part(shape, choices, Screen { width, height }, sum)
}

// Shows an array that has 1.5 in every cell.
pub fn uniform_view(shape: [Axis], width: Int, height: Int) -> View {
  glance.show_labeled(shape, Screen { width, height }, _ => "1.5")
}

// Lists the axis, the start and the end of each omitted range.
pub fn ranges(view: View) -> List<(Int, Int, Int)> {
  view.omitted.map(range => (Int(range.axis), range.start, range.end))
}

pub fn date(index: Int) -> Text { "2027-01-{(index + 1).zero_pad(2)}" }

pub fn january(rows: Choice, width: Int, height: Int) -> View {
  shape = [Axis.labeled_by(31, date), Axis.numbered(2)]
  glance.show_labeled_part(shape, [rows, :all], Screen { width, height }, sum)
}

// A failure of a caller's `format`.
pub data Unreadable { index: List<Int> }
