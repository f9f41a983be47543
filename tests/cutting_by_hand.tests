// Checks that I needn't shorten long labels myself to get a useful view. This asks nothing of the
// model, which could share a wrong rule.
import glance { Axis, Choice, Screen, View }
import random

// Each axis has the lengths of its labels, or none if it's numbered.
data Array { sizes: List<Int>, lengths: List<List<Int>?>, choices: List<Choice>, screen: Screen }

// A fifth of the labels are long, and many of those only just fit, or only just don't.
fn drawn(edit rng: random.Rng) -> Array {
  screen = Screen { width: 14 + rng.below(50), height: 2 + rng.below(30) }
  sizes = List.filled_by(1 + rng.below(3), _ => 1 + rng.below(26))
  lengths: List<List<Int>?> = sizes.map(size => if rng.below(4) == 0 {
    none
  } else {
    List.filled_by(size, _ => if rng.below(5) == 0 { screen.width + 2 - rng.below(14) } else { 2 })
  })

  choices: List<Choice> = sizes.map(size => {
    at = rng.below(size)
    kinds: List<Choice> = [:all, :all, :range(at, size), :fixed(at), :around(at), :around(at)]
    kinds[rng.below(kinds.size)]
  })

  Array { sizes, lengths, choices, screen }
}

// No two labels of an axis start alike.
fn label(index: Int, length: Int, limit: Int) -> Text {
  text = "abcdefghijklmnopqrstuvwxyz"[index..=index].repeat(length)
  if length <= limit { text } else { "{text[..limit - 1]}…" }
}

fn Array.view_with_limit(self, limit: Int) -> View {
  shape = List.filled_by(@sizes.size, axis => if @lengths[axis] is some(lengths) {
    Axis.labeled(List.filled_by(lengths.size, index => label(index, lengths[index], limit)))
  } else {
    Axis.numbered(@sizes[axis])
  })

  glance.show_labeled_part(shape, @choices, @screen, _ => "1.5")
}

fn Array.view(self) -> View { @view_with_limit(Int.max_value()) }
fn Array.view_cut_by_hand(self) -> View { @view_with_limit((@screen.width - 2) / 2) }

fn cell_count(view: View) -> Int { "{view}".count("1.5") }

test "a view with half of my lines or fewer has as many cells as if I had cut its labels" {
  var rng = random.new(14)
  for _ in 0..1500 {
    array = drawn(edit rng)
    view = array.view()
    if 2 * view.lines.size > array.screen.height { continue }
    expect cell_count(view) >= cell_count(array.view_cut_by_hand())
  }
}

// Each panel of a slice has a title, and without titles there's a blank line between panels.
fn panel_count(view: View) -> Int {
  first = view.lines.first_where(line => line.starts_with("["))
    else return 1 + view.lines.count(line => line.is_empty())

  // Labels of one axis start differently, and only the first axis is in a title.
  view.lines.count(line => line.starts_with(first.cut(',').0 + ","))
}

test "around a column, a view that isn't whole has as few panels as if I had cut its labels" {
  var rng = random.new(15)
  for _ in 0..1500 {
    var array = drawn(edit rng)
    columns = array.sizes.size - 1
    if columns == 0 or array.choices[columns - 1] is :fixed(_) { continue }
    array.choices[columns] = :around(rng.below(array.sizes[columns]))
    view = array.view()
    expect view.is_whole or panel_count(view) <= panel_count(array.view_cut_by_hand())
  }
}
