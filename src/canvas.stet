// Fetches the cells of the picks that are tried, and says whether their drawing fits.
part of drawing

// Remembers the cells that it has drawn, so that trying many picks formats each cell only once.
pub type Canvas {
  pub readonly shape: [Axis],
  pub readonly screen: Screen,
  known: Map<List<Int>, Cell>,
}
  claim every method { @screen == old @screen and identical(@shape, old @shape) }

pub fn Canvas.new(shape: [Axis], screen: Screen) -> Canvas {
  Canvas { shape, screen, known: Map() }
}

// Draws the picked indexes, or returns none if they don't fit. There's a pick for each axis, and
// each has at least one index. The cell at `named_index` gets the pointer.
pub fn Canvas.draw<E>(
  edit self,
  picks: [Pick],
  look: Look,
  format: fn([Int]) -> Text fails E,
  named_index: List<Int>? = none,
) -> Drawing? fails E {
  claim if succeeds and result is some(drawn) { @screen.holds(drawn.lines) }
  claim if succeeds and (old self).agrees_with(format) { @agrees_with(format) }
  claim before formatted(index, _) { is_picked(index, picks) }

  // Neither remembering cells nor `might_fit` changes the answer.
  claim if succeeds and (old self).agrees_with(format) and has_cells(picks) {
    if result is some(drawn) {
      is_drawing(drawn.lines, @shape, picks, look, named_index, @screen.width, format)
    } else {
      not fits(@shape, picks, look, named_index, @screen, format)
    }
  }

  proof fewer_lines_never_fit(@shape, picks, look, named_index, @screen, format)
  if not might_fit(picks, @screen) { return none }
  excerpt = @excerpt(picks, format)
  proof one_excerpt_decides(excerpt, @shape, picks, look, named_index, @screen, format)
  drawn = try excerpt.draw(@shape, look, @screen.width, named_index)

  // The lines themselves are measured, so no slip in laying them out can overflow the screen.
  if @screen.has_room_for(drawn.lines) { drawn } else { none }
}

// Returns the width of a column that has all the cells that were fetched so far.
pub fn Canvas.width_of_known_cells(self) -> Size {
  var column = Column {}
  for _, cell in @known { column.make_room_for(cell) }

  column.width()
}

// Returns false if there are too many cells for the screen, however narrow they are. This is what
// keeps a huge array from being formatted.
pub fn might_fit(picks: [Pick], screen: Screen) -> Bool {
  claim if has_cells(picks) {
    result == (screen.width > 0 and fewest_lines(picks, screen.width) <= screen.height)
  }

  if screen.width == 0 { return false }
  most_in_a_line = screen.width.ceil_div(1 + tables.spacing)
  plane = Plane(picks)
  panels = pick_at(picks, plane.columns).count().ceil_div(most_in_a_line)
  count = count_picked(plane.outer(picks)) else return false
  rows = count.checked_mul(pick_at(picks, plane.rows).count()) else return false
  lines = rows.checked_mul(panels) else return false
  lines <= screen.height
}

fn Canvas.excerpt<E>(edit self, picks: [Pick], format: fn([Int]) -> Text fails E) -> Excerpt
    fails E {
  claim if succeeds and (old self).agrees_with(format) { @agrees_with(format) }
  claim if succeeds and (old self).agrees_with(format) and has_cells(picks) {
    result.is_of(picks, format)
  }

  claim before formatted(index, _) { is_picked(index, picks) }

  grid = Grid(picks)
  entries = slices.entries(grid.plane.outer(picks))
  var shown = List<Table>()
  for done, entry in entries {
    invariant shown.size == done
    invariant if (old self).agrees_with(format) {
      @agrees_with(format)
        and every at in 0..done { is_table_of(shown[at], entries[at], grid, format) }
    }

    proof cells_are_picked(entry, grid, picks)
    shown.push(match entry {
      :shown(slice) => @table(slice, grid, format)
      :omitted(_) => Table { rows: [] }
    })
  }

  Excerpt { grid, entries, tables: shown }
}

fn Canvas.table<E>(edit self, slice: [Int], grid: Grid, format: fn([Int]) -> Text fails E) -> Table
    fails E {
  claim if succeeds and (old self).agrees_with(format) {
    @agrees_with(format) and is_table_of(result, :shown(slice), grid, format)
  }

  claim before formatted(index, _) { grid.has_cell(slice, index) }

  var rows = List<List<Cell>>()
  for slot in grid.rows { rows.push(@row(slice, slot, grid, format)) }

  Table { rows }
}

// The marks are cells too, so that they're lined up with the others.
fn Canvas.row<E>(
  edit self,
  slice: [Int],
  slot: Slot,
  grid: Grid,
  format: fn([Int]) -> Text fails E,
) -> List<Cell> fails E {
  claim if succeeds and (old self).agrees_with(format) {
    @agrees_with(format) and is_row_of(result, slice, slot, grid, format)
  }

  var row = List<Cell>()
  row.reserve(grid.columns.size)
  for column_slot in grid.columns {
    if slot is :index(y) and column_slot is :index(x) {
      row.push(@cell(grid.plane.cell_index(slice, y, x), format))
    } else {
      row.push(Cell.mark(mark(slot, column_slot)))
    }
  }

  row
}

fn Canvas.cell<E>(edit self, index: [Int], format: fn([Int]) -> Text fails E) -> Cell fails E {
  claim if succeeds and (old self).agrees_with(format) {
    @agrees_with(format) and is_cell_of(result, index, format)
  }

  if @known.get(index) is some(cell) { return cell }
  cell = formatted(index, format)
  @known[index] = cell
  cell
}

// Claims call this too, to name the cell at an index.
pub fn formatted<E>(index: [Int], format: fn([Int]) -> Text fails E) -> Cell fails E {
  claim if succeeds {
    result.text == directions.marked(cells.printable(format(index)))
  }

  Cell(format(index))
}

table mark(row: Slot, column: Slot) -> Str {
  :gap | :gap => crossing_mark
  :gap | _    => rows_mark
  _    | _    => columns_mark
}
