// The words in which claims describe a drawing.
part of drawing

// The drawing of the picks, with this look and pointer, is no wider or taller than the screen.
pub spec fn fits<E>(
  shape: [Axis],
  picks: [Pick],
  look: Look,
  named_index: List<Int>?,
  screen: Screen,
  format: fn([Int]) -> Text fails E,
) -> Bool {
  opaque
  any lines: List<Text> {
    is_drawing(lines, shape, picks, look, named_index, screen.width, format) and screen.holds(lines)
  }
}

// The drawing of these picks fits on the screen, in one style or another.
pub spec fn can_show<E>(
  chosen: [Pick],
  shape: [Axis],
  screen: Screen,
  format: fn([Int]) -> Text fails E,
) -> Bool {
  opaque
  any style in Style.all {
    fits(shape, chosen, Look { style, width: screen.width }, none, screen, format)
  }
}

// The lines are what the picked part of the array looks like, when it's drawn with this look,
// pointer and width, with no cell remembered, and no limit on the number of lines.
pub spec fn is_drawing<E>(
  lines: [Text],
  shape: [Axis],
  picks: [Pick],
  look: Look,
  named_index: List<Int>?,
  width: Count,
  format: fn([Int]) -> Text fails E,
) -> Bool {
  opaque
  any excerpt: Excerpt {
    excerpt.is_of(picks, format)
      and excerpt.draw(shape, look, width, named_index) returns _
      and excerpt.draw(shape, look, width, named_index) is some(drawn)
      and drawn.lines == lines
  }
}

// The text that `format` gives for this index is on one of the lines, in full.
pub spec fn has_cell<E>(lines: [Text], index: [Int], format: fn([Int]) -> Text fails E) -> Bool {
  opaque
  formatted(index, format) returns _
    and formatted(index, format) returns cell
    and is_on_a_line(cell.text, lines)
}

// One of the lines has the mark for leaving out indexes of this axis.
pub spec fn has_mark(lines: [Text], axis: Int, picks: [Pick]) -> Bool {
  opaque
  if axis == planes.columns_axis(picks) {
    is_on_a_line(columns_mark, lines)
  } else if axis == planes.rows_axis(picks) {
    is_on_a_line(rows_mark, lines)
  } else {
    any line in lines { line.starts_with(rows_mark) }
  }
}

pub spec fn is_on_a_line(text: [u8], lines: [Text]) -> Bool {
  any line in lines { has_whole(line, text) }
}

// Every cell that's remembered is the one that `format` gives.
pub spec fn Canvas.agrees_with<E>(self, format: fn([Int]) -> Text fails E) -> Bool {
  every index, cell in @known { is_cell_of(cell, index, format) }
}

// The excerpt has the picked rows and columns of the picked slices, with marks in the gaps.
spec fn Excerpt.is_of<E>(self, picks: [Pick], format: fn([Int]) -> Text fails E) -> Bool {
  opaque
  outer = Plane(picks).outer(picks)
  has_cells(picks)
    and Grid(picks) returns _
    and Grid(picks) == @grid
    and slices.entries(outer) returns _
    and slices.entries(outer) == @entries
    and @tables.size == @entries.size
    and every at, entry in @entries { is_table_of(@tables[at], entry, @grid, format) }
}

spec fn is_table_of<E>(
  source: Table,
  entry: Entry,
  grid: Grid,
  format: fn([Int]) -> Text fails E,
) -> Bool {
  :shown(slice) = entry else return source.rows.size == 0
  source.rows.size == grid.rows.size
    and every y, row in source.rows { is_row_of(row, slice, grid.rows[y], grid, format) }
}

spec fn is_row_of<E>(
  row: [Cell],
  slice: [Int],
  slot: Slot,
  grid: Grid,
  format: fn([Int]) -> Text fails E,
) -> Bool {
  row.size == grid.columns.size and every x, cell in row {
    is_at(cell, slice, slot, grid.columns[x], grid.plane, format)
  }
}

spec fn is_at<E>(
  cell: Cell,
  slice: [Int],
  row: Slot,
  column: Slot,
  plane: Plane,
  format: fn([Int]) -> Text fails E,
) -> Bool {
  if row is :index(y) and column is :index(x) {
    plane.cell_index(slice, y, x) returns _
      and is_cell_of(cell, plane.cell_index(slice, y, x), format)
  } else {
    identical(Cell.mark(mark(row, column)), cell)
  }
}

spec fn is_cell_of<E>(cell: Cell, index: [Int], format: fn([Int]) -> Text fails E) -> Bool {
  opaque
  formatted(index, format) returns _
    and formatted(index, format) returns made
    and identical(made, cell)
}

// The index is that of the slice's cell in one of the grid's rows and one of its columns.
spec fn Grid.has_cell(self, slice: [Int], index: [Int]) -> Bool {
  any row in @rows {
    any column in @columns {
      row is :index(y) and column is :index(x) and @plane.is_cell_index(index, slice, y, x)
    }
  }
}

// Every slice that's shown has the grid's rows.
spec fn Excerpt.is_regular(self) -> Bool {
  @tables.size == @entries.size and every at, entry in @entries {
    if entry is :shown(_) { @tables[at].rows.size == @grid.rows.size }
  }
}

// The lines have all the cells of the first `count` entries, and a mark if one of those is omitted.
spec fn Excerpt.is_written_in(self, lines: [Text], count: Int) -> Bool {
  every at, entry in @entries {
    if at < count {
      match entry {
        :shown(_) => at < @tables.size and has_table(lines, @tables[at], @grid.columns.size)
        :omitted(_) => any line in lines { line.starts_with(rows_mark) }
      }
    }
  }
}

// Each of the table's cells in its first `count` columns is on one of the lines, in full.
spec fn has_table(lines: [Text], source: Table, count: Int) -> Bool {
  every row in source.rows {
    every at in 0..count { at < row.size and is_on_a_line(row[at].text, lines) }
  }
}

// Each row of each slice takes a line in every panel.
spec fn fewest_lines(picks: [Pick], width: Int) -> Int {
  plane = Plane(picks)
  picked_count(plane.outer(picks)) * pick_at(picks, plane.rows).count()
    * fewest_panels(pick_at(picks, plane.columns).count(), width)
}

// A column takes one place at least, and the spacing before the next.
spec fn fewest_panels(columns: Int, width: Int) -> Int {
  columns.ceil_div(max(width, 1).ceil_div(1 + tables.spacing))
}
