// Lemmas about the lines that are drawn.
part of drawing

proof fn panels_are_enough(panels: [Run], columns: Int, width: Count) {
  require wrapping.covers(panels, columns)
  require every panel in panels {
    (1 + tables.spacing) * (panel.end - panel.start) - tables.spacing <= width
  }

  claim columns <= panels.size * width.ceil_div(1 + tables.spacing)
  claim fewest_panels(columns, width) <= panels.size

  last = panels.size - 1
  if last >= 0 { panels_are_enough(panels[..last], panels[last].start, width) }
}

proof fn products_grow(count: Int, rows: Int, panels: Int, more_rows: Int, more_panels: Int) {
  require 0 <= count, 0 <= rows <= more_rows, 0 <= panels <= more_panels
  claim count * rows * panels <= count * (more_rows * more_panels)
}

proof fn takes_fewest_lines<E>(
  excerpt: Excerpt,
  picks: [Pick],
  width: Count,
  format: fn([Int]) -> Text fails E,
) {
  spec shown = excerpt.entries.count(entry => entry is :shown(_))
  spec panels = fewest_panels(excerpt.grid.columns.size, width)
  claim if excerpt.is_of(picks, format) {
    excerpt.grid.columns.size > 0
      and excerpt.is_regular()
      and shown * (excerpt.grid.rows.size * panels) >= fewest_lines(picks, width)
  }

  if excerpt.is_of(picks, format) {
    rows = pick_at(picks, excerpt.grid.plane.rows).count()
    least = fewest_panels(pick_at(picks, excerpt.grid.plane.columns).count(), width)
    prove fewest_lines(picks, width) == shown * rows * least
    prove 0 <= rows <= excerpt.grid.rows.size and 0 <= least <= panels
    products_grow(shown, rows, least, excerpt.grid.rows.size, panels)
  }
}

proof fn excerpt_is_unique<E>(
  a: Excerpt,
  b: Excerpt,
  picks: [Pick],
  format: fn([Int]) -> Text fails E,
) {
  claim if a.is_of(picks, format) and b.is_of(picks, format) { identical(a, b) }
}

proof fn fewer_lines_never_fit<E>(
  shape: [Axis],
  picks: [Pick],
  look: Look,
  named_index: List<Int>?,
  screen: Screen,
  format: fn([Int]) -> Text fails E,
) {
  claim if screen.width == 0 or fewest_lines(picks, screen.width) > screen.height {
    not fits(shape, picks, look, named_index, screen, format)
  }

  prove every excerpt: Excerpt {
    if excerpt.is_of(picks, format)
        and excerpt.draw(shape, look, screen.width, named_index) returns some(drawn) {
      screen.width > 0 and drawn.lines.size >= fewest_lines(picks, screen.width)
    }
  } by {
    takes_fewest_lines(excerpt, picks, screen.width, format)
  }
}

proof fn one_excerpt_decides<E>(
  excerpt: Excerpt,
  shape: [Axis],
  picks: [Pick],
  look: Look,
  named_index: List<Int>?,
  screen: Screen,
  format: fn([Int]) -> Text fails E,
) {
  claim if excerpt.is_of(picks, format)
      and excerpt.draw(shape, look, screen.width, named_index) returns outcome {
    if outcome is some(drawn) {
      is_drawing(drawn.lines, shape, picks, look, named_index, screen.width, format)
        and (screen.holds(drawn.lines) or not fits(shape, picks, look, named_index, screen, format))
    } else {
      not fits(shape, picks, look, named_index, screen, format)
    }
  }

  prove every other: Excerpt {
    if excerpt.is_of(picks, format) and other.is_of(picks, format) { identical(other, excerpt) }
  } by {
    excerpt_is_unique(excerpt, other, picks, format)
  }
}

proof fn cells_are_picked(entry: Entry, grid: Grid, picks: [Pick]) {
  require if entry is :shown(slice) { is_picked(slice, grid.plane.outer(picks)) }
  require are_slots_of(grid.rows, pick_at(picks, grid.plane.rows))
  require are_slots_of(grid.columns, pick_at(picks, grid.plane.columns))
  claim every index: List<Int> {
    if entry is :shown(slice) and grid.has_cell(slice, index) { is_picked(index, picks) }
  }
}

// A drawing has every cell that's picked, and a mark for every axis that isn't whole.
pub proof fn drawing_is_complete<E>(
  lines: [Text],
  shape: [Axis],
  picks: [Pick],
  look: Look,
  named_index: List<Int>?,
  width: Count,
  format: fn([Int]) -> Text fails E,
) {
  require is_drawing(lines, shape, picks, look, named_index, width, format)
  claim every index: List<Int> {
    if is_picked(index, picks) { has_cell(lines, index, format) }
  }

  claim every axis, pick in picks { pick.is_whole() or has_mark(lines, axis, picks) }

  prove every excerpt: Excerpt {
    if excerpt.is_of(picks, format) and excerpt.is_written_in(lines, excerpt.entries.size) {
      (every index: List<Int> {
        if is_picked(index, picks) { has_cell(lines, index, format) }
      }) and every axis, pick in picks { pick.is_whole() or has_mark(lines, axis, picks) }
    }
  } by {
    if excerpt.is_of(picks, format) and excerpt.is_written_in(lines, excerpt.entries.size) {
      prove every index: List<Int> {
        if is_picked(index, picks) { has_cell(lines, index, format) }
      } by {
        cell_is_written(excerpt, lines, picks, index, format)
      }

      prove every axis in 0..picks.size {
        picks[axis].is_whole() or has_mark(lines, axis, picks)
      } by {
        mark_is_written(excerpt, lines, picks, axis, format)
      }
    }
  }
}

proof fn cell_is_written<E>(
  excerpt: Excerpt,
  lines: [Text],
  picks: [Pick],
  index: List<Int>,
  format: fn([Int]) -> Text fails E,
) {
  require excerpt.is_of(picks, format), excerpt.is_written_in(lines, excerpt.entries.size)
  require is_picked(index, picks)
  claim has_cell(lines, index, format)

  plane = excerpt.grid.plane
  slice = plane.cell_index(index, 0, 0)
  prove is_picked(slice, plane.outer(picks))
  row = if plane.rows is some(axis) { index[axis] } else { 0 }
  column = if plane.columns is some(axis) { index[axis] } else { 0 }
  y = pick_at(picks, plane.rows).place_of(row)
  x = pick_at(picks, plane.columns).place_of(column)
  prove 0 <= y < excerpt.grid.rows.size and excerpt.grid.rows[y] is :index(shown) and shown == row
  prove 0 <= x < excerpt.grid.columns.size
    and excerpt.grid.columns[x] is :index(shown)
    and shown == column
  if excerpt.entries.find(:shown(slice)) is some(at) {
    prove is_table_of(excerpt.tables[at], :shown(slice), excerpt.grid, format)
    cell = excerpt.tables[at].rows[y][x]
    prove is_at(cell, slice, excerpt.grid.rows[y], excerpt.grid.columns[x], plane, format)
    prove plane.cell_index(slice, row, column) == index
  }
}

// Where the first gap is among the slots of a pick that isn't whole.
spec fn gap_place(pick: Pick) -> Int {
  if pick.gap_before().is_empty() { pick.place_of(pick.gap_after().start) } else { 0 }
}

proof fn mark_is_written<E>(
  excerpt: Excerpt,
  lines: [Text],
  picks: [Pick],
  axis: Int,
  format: fn([Int]) -> Text fails E,
) {
  require excerpt.is_of(picks, format), excerpt.is_written_in(lines, excerpt.entries.size)
  require 0 <= axis < picks.size, not picks[axis].is_whole()
  claim has_mark(lines, axis, picks)

  plane = excerpt.grid.plane
  outer = plane.outer(picks)
  if not plane.has(axis) {
    prove not outer[axis].is_whole()
    prove any entry in excerpt.entries { entry is :omitted(_) }
  } else {
    grid = excerpt.grid
    prove excerpt.entries.count(entry => entry is :shown(_)) >= 1
    prove any entry in excerpt.entries { entry is :shown(_) }
    if excerpt.entries.find_where(entry => entry is :shown(_)) is some(at)
        and excerpt.entries[at] is :shown(slice) {
      // The mark that's looked for is the one in the first row or column that's shown.
      (rows, columns) = (pick_at(picks, plane.rows), pick_at(picks, plane.columns))
      y = if plane.rows == axis { gap_place(rows) } else { rows.place_of(rows.nth(0)) }
      x = if plane.columns == axis { gap_place(columns) } else { columns.place_of(columns.nth(0)) }
      prove y < grid.rows.size and (grid.rows[y] is :gap) == (plane.rows == axis)
      prove x < grid.columns.size and (grid.columns[x] is :gap) == (plane.columns == axis)
      prove is_table_of(excerpt.tables[at], :shown(slice), grid, format)
      cell = excerpt.tables[at].rows[y][x]
      prove is_at(cell, slice, grid.rows[y], grid.columns[x], plane, format)
      prove cell.text == if plane.columns == axis { columns_mark } else { rows_mark }
      prove is_on_a_line(cell.text, lines)
    }
  }
}
