// Prints an array of any number of dimensions within a width and a height. It keeps the corners,
// elides the middles, and wraps wide slices into labeled panels. It can also show a part of an
// array, or the cells around one.
//
// The array stays with the caller, who gives a function that formats one cell. Only a few
// screenfuls of cells are ever asked for.

pub module

import unicode
import ./src/axes
import ./src/drawing { Canvas, can_show }
import ./src/looks { Look }
import ./src/parts { Span, all_of, are_of_part, corners, is_inside, whole }
import ./src/picks { Gap, Pick, is_picked }
import ./src/planes
import ./src/search
import ./src/sharing

part src/promises, src/proofs/glance

// A size that can't be negative.
pub type Count = picks.Count

// The room for the output: `width` in a terminal's columns, and `height` in lines.
pub type Screen = drawing.Screen

// One dimension of an array. Make it with `Axis.numbered`, `Axis.labeled` or `Axis.labeled_by`.
pub type Axis = axes.Axis

// What to show of one axis: `:all`, `:range(start, end)`, `:fixed(index)` or `:around(index)`.
pub type Choice = parts.Choice

// Why choices were refused: `:wrong_count(given, axes)`, `:outside(axis)` or `:backwards(axis)`.
pub type BadChoice = parts.BadChoice

// The indexes of one axis from `start` up to, but not including, `end`. Axes are numbered from 0.
pub data Omission { axis: Size, start: Int, end: Int }

// A cell of the array, or of the chosen part, is shown unless one of its indexes is in `omitted`.
// That has at most one range for each axis, or two for one that's looked around. A single value has
// no axes, so only `is_whole` can tell that it didn't fit.
pub data View { lines: List<Text>, omitted: List<Omission>, is_whole: Bool }

View is Shown {
  fn text(self) -> Text { @lines.join("\n") }
}

// Shows as much of an array as fits on the screen. `shape` has the size of each axis, and `format`
// is given an index for each axis. It's called at most once for a cell, and if it fails, so does
// this.
pub fn show<E>(shape: [Int], screen: Screen, format: fn([Int]) -> Text fails E) -> View fails E {
  require shape.all(size => size >= 0)
  spec numbered = shape.map(size => Axis.numbered(size))
  spec part = all_of(numbered)
  claim if succeeds { screen.holds(result.lines) }
  claim if succeeds and can_show(whole(part), numbered, screen, format) { result.is_whole }
  claim if succeeds and can_show(corners(part), numbered, screen, format) {
    result.has_corners(part)
  }

  claim if succeeds { result.has_proper_ranges(part) }
  claim if succeeds { result.has_shown_cells(part, format) }
  claim if succeeds { result.marks_omissions(part, screen) }
  claim if succeeds {
    result.draws_only_shown_cells(numbered, part, screen, format)
  }

  show_labeled(shape.map(size => Axis.numbered(size)), screen, format)
}

// Does the same as `show`, for an array whose axes may have labels. src/promises.stet defines the
// words that the claims in this file use.
pub fn show_labeled<E>(shape: [Axis], screen: Screen, format: fn([Int]) -> Text fails E) -> View
    fails E {
  spec part = all_of(shape)
  claim if succeeds { screen.holds(result.lines) }
  claim if succeeds and can_show(whole(part), shape, screen, format) { result.is_whole }
  claim if succeeds and can_show(corners(part), shape, screen, format) { result.has_corners(part) }
  claim if succeeds { result.has_proper_ranges(part) }
  claim if succeeds { result.has_shown_cells(part, format) }
  claim if succeeds { result.marks_omissions(part, screen) }
  claim if succeeds { result.draws_only_shown_cells(shape, part, screen, format) }

  view_of(shape, shape.map(axis => Span { size: axis.size }), screen, format)
}

// Shows a part of an array as `show` does all of it, given a choice for each axis. Every index and
// axis number is still the whole array's, and `format` is only asked for cells of the part. Bad
// choices are refused before any cell is formatted.
//
// If every axis is looked around or fixed, and at least one is looked around, the choices name a
// cell. It gets a `◄` after its text, or a `►` before it if it ends at the screen's edge.
pub fn show_part<E>(
  shape: [Int],
  choices: [Choice],
  screen: Screen,
  format: fn([Int]) -> Text fails E,
) -> View fails BadChoice | E {
  require shape.all(size => size >= 0)
  spec numbered = shape.map(size => Axis.numbered(size))
  claim if not parts.are_good(choices, numbered) {
    fails BadChoice(refusal) and refusal.is_true_of(choices, numbered)
  }

  claim if not parts.are_good(choices, numbered) { drawing.formatted never called }
  claim before drawing.formatted(index, _) { parts.is_in_part(index, choices, numbered) }
  claim if succeeds { result.is_view_of(choices, numbered, screen, format) }

  show_labeled_part(shape.map(size => Axis.numbered(size)), choices, screen, format)
}

// Does the same as `show_part`, for an array whose axes may have labels.
pub fn show_labeled_part<E>(
  shape: [Axis],
  choices: [Choice],
  screen: Screen,
  format: fn([Int]) -> Text fails E,
) -> View fails BadChoice | E {
  claim if not parts.are_good(choices, shape) {
    fails BadChoice(refusal) and refusal.is_true_of(choices, shape)
  }

  claim if not parts.are_good(choices, shape) { drawing.formatted never called }
  claim before drawing.formatted(index, _) { parts.is_in_part(index, choices, shape) }
  claim if succeeds { result.is_view_of(choices, shape, screen, format) }

  view_of(shape, parts.choose(shape, choices), screen, format)
}

fn view_of<E>(
  shape: [Axis],
  part: [Span],
  screen: Screen,
  format: fn([Int]) -> Text fails E,
) -> View fails E {
  claim if succeeds { screen.holds(result.lines) }
  claim if succeeds and can_show(whole(part), shape, screen, format) { result.is_whole }
  claim if succeeds and can_show(corners(part), shape, screen, format) { result.has_corners(part) }
  claim if succeeds { result.is_true_of(shape, part, screen, format) }
  claim before drawing.formatted(index, _) { is_inside(index, part) }

  sizes = part.filter(span => span.kind is not :fixed).map(span => span.size)
  if sizes.has(0) {
    lines = first_that_fits(["empty array of shape {sizes}", "[]", "∅"], screen)
    return View { lines, omitted: [], is_whole: true }
  }

  var canvas = Canvas(shape, screen)
  plan = search.best_plan(edit canvas, part, format) else return only_a_mark(part, screen)

  // The pointer comes last, so it has no say in what's shown.
  named_index = parts.named_cell(part)
  drawn = canvas.draw(plan.picks, plan.look, format, named_index)
    else panic("the picks fit, and a pointer takes no room")
  omitted = omissions(plan.picks)
  view = View { lines: drawn.lines, omitted, is_whole: omitted.is_empty() }
  proof drawn_view_is_true(view, shape, part, plan.picks, plan.look, named_index, screen, format)
  view
}

// The view for when not even one cell fits.
fn only_a_mark(part: [Span], screen: Screen) -> View {
  proved require every span in part { span.size > 0 }
  claim screen.holds(result.lines)
  claim not result.is_whole
    and result.has_proper_ranges(part)
    and result.is_only_a_mark(part, screen)

  lines = first_that_fits([drawing.columns_mark], screen)
  omitted = List.filled_by(part.size, axis => {
    Omission { axis, start: part[axis].start, end: part[axis].end() }
  })

  View { lines, omitted, is_whole: false }
}

// Returns the first of the choices that fits, as a single line, or else no lines.
fn first_that_fits(choices: [Str], screen: Screen) -> List<Text> {
  claim screen.holds(result)
  claim if result.is_empty() {
    every choice in choices {
      screen.height == 0 or unicode.display_width(choice) > screen.width
    }
  } else {
    result.size == 1 and any choice in choices { result[0] == choice }
  }

  for choice in choices {
    lines: List<Text> = [choice]
    if screen.has_room_for(lines) { return lines }
  }

  []
}

fn omissions(picks: [Pick]) -> List<Omission> {
  claim are_gaps_of(result, picks)

  var omitted = List<Omission>()
  for axis, pick in picks {
    for gap in [pick.gap_before(), pick.gap_after()] {
      if not gap.is_empty() {
        omitted.push(Omission { axis, start: gap.start, end: gap.end })
      }
    }
  }

  omitted
}
