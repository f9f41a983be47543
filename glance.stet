// Prints an array of any number of dimensions within a width and a height. It keeps the corners,
// elides the middles, and wraps wide slices into labeled panels.
//
// The array stays with the caller, who gives a function that formats one cell. Only a few
// screenfuls of cells are ever asked for.

pub module

import ./src/axes
import ./src/drawing { Canvas, Style }
import ./src/picks { Pick }
import ./src/sharing

// A size that can't be negative.
pub type Count = picks.Count

// The room for the output: `width` in a terminal's columns, and `height` in lines.
pub type Screen = drawing.Screen

// One dimension of an array. Make it with `Axis.numbered`, `Axis.labeled` or `Axis.labeled_by`.
pub type Axis = axes.Axis

// The indexes of one axis from `start` up to, but not including, `end`. Axes are numbered from 0.
pub data Omission { axis: Size, start: Int, end: Int }

// A cell is shown unless one of its indexes is in `omitted`, which has at most one range for each
// axis. A single value has no axes, so only `is_whole` can tell that it didn't fit.
pub data View { lines: List<Text>, omitted: List<Omission>, is_whole: Bool }

View is Shown {
  fn text(self) -> Text { @lines.join("\n") }
}

// Shows as much of an array as fits on the screen. `shape` has the size of each axis, and `format`
// is given an index for each axis. It's called at most once for a cell, and if it fails, so does
// this.
pub fn show<E>(shape: [Int], screen: Screen, format: fn([Int]) -> Text fails E) -> View fails E {
  require shape.all(size => size >= 0)
  claim if succeeds { screen.holds(result.lines) }

  show_labeled(shape.map(size => Axis.numbered(size)), screen, format)
}

// Does the same as `show`, for an array whose axes may have labels.
pub fn show_labeled<E>(shape: [Axis], screen: Screen, format: fn([Int]) -> Text fails E) -> View
    fails E {
  claim if succeeds { screen.holds(result.lines) }

  sizes = shape.map(axis => axis.size)
  if sizes.has(0) {
    lines = first_that_fits(["empty array of shape {sizes}", "[]", "∅"], screen)
    return View { lines, omitted: [], is_whole: true }
  }

  var canvas = Canvas(shape, screen)
  for start in sharing.starts(sizes) {
    // Labels give way before cells do.
    style =
      Style.all.first_where(each => canvas.draw(start, each, format) is not none) else continue
    chosen = sharing.grow(start, tried => canvas.draw(tried, style, format) is not none)
    lines = canvas.draw(chosen, style, format) else panic("growing keeps to picks that fit")
    omitted = omissions(chosen)
    return View { lines, omitted, is_whole: omitted.is_empty() }
  }

  // Not even one cell fits.
  lines = first_that_fits([drawing.columns_mark], screen)
  View { lines, omitted: omissions(sizes.map(size => Pick { size })), is_whole: false }
}

// Returns the first of the choices that fits, as a single line, or else no lines.
fn first_that_fits(choices: [Str], screen: Screen) -> List<Text> {
  claim screen.holds(result)

  for choice in choices {
    lines: List<Text> = [choice]
    if screen.has_room_for(lines) { return lines }
  }

  []
}

fn omissions(chosen: [Pick]) -> List<Omission> {
  // Each range is just what its axis leaves out, and no axis that leaves something out is missed.
  claim every range in result {
    range.axis < chosen.size and is_gap_of(range, chosen[range.axis])
  }

  claim every axis, pick in chosen {
    pick.head + pick.tail == pick.size or any range in result { range.axis == axis }
  }

  var omitted = List<Omission>()
  for axis, pick in chosen {
    if not pick.is_whole() {
      omitted.push(Omission { axis, start: pick.gap_start(), end: pick.gap_end() })
    }
  }

  omitted
}

spec fn is_gap_of(range: Omission, pick: Pick) -> Bool {
  range.start < range.end and range.start == pick.head and range.end == pick.size - pick.tail
}
