// Draws a chosen part of an array, if it fits on the screen.
import unicode
import ./axes { Axis }
import ./cells { Cell }
import ./finding { has_whole }
import ./picks { Count, Pick, Slot, has_cells, is_picked }
import ./slices { Entry }
import ./tables { Labels, Layout, Table }
import ./wrapping { Run }

part proofs/drawing

// The room for the output, in a terminal's columns and lines.
pub data Screen { width: Count, height: Count }

// How much room the labels get. Each style gives up more than the one before, to make room for
// cells. Labels that the caller gave are never left out, but plain index numbers may be.
pub table Style  | shortens_labels: Bool | numbers_rows: Bool | numbers_columns: Bool {
  full           | false                 | true               | true
  short_labels   | true                  | true               | true
  no_row_numbers | true                  | false              | true
  no_numbers     | true                  | false              | false
}

pub const columns_mark = "…"
pub const rows_mark = "⋮"
const crossing_mark = "⋱"

pub spec fn Screen.holds(self, lines: [Text]) -> Bool {
  lines.size <= @height and every line in lines { unicode.display_width(line) <= @width }
}

pub fn Screen.has_room_for(self, lines: [Text]) -> Bool {
  claim result == @holds(lines)

  lines.size <= @height and lines.all(line => unicode.display_width(line) <= @width)
}

// Remembers the cells that it has drawn, so that trying many picks formats each cell only once.
pub type Canvas {
  pub readonly shape: [Axis],
  pub readonly screen: Screen,
  known: Map<List<Int>, Cell>,
}

pub fn Canvas.new(shape: [Axis], screen: Screen) -> Canvas {
  Canvas { shape, screen, known: Map() }
}

// Every cell that's remembered is the one that `format` gives.
pub spec fn Canvas.agrees_with<E>(self, format: fn([Int]) -> Text fails E) -> Bool {
  every index, cell in @known { is_cell_of(cell, index, format) }
}

spec fn is_cell_of<E>(cell: Cell, index: [Int], format: fn([Int]) -> Text fails E) -> Bool {
  opaque
  formatted(index, format) returns _
    and formatted(index, format) returns made
    and identical(made, cell)
}

// The lines are what the picked part of the array looks like, when it's drawn in this style and
// width with no cell remembered, and no limit on the number of lines.
pub spec fn is_drawing<E>(
  lines: [Text],
  shape: [Axis],
  picks: [Pick],
  style: Style,
  width: Count,
  format: fn([Int]) -> Text fails E,
) -> Bool {
  opaque
  any excerpt: Excerpt {
    excerpt.is_of(picks, format)
      and excerpt.lines(shape, style, width) returns _
      and excerpt.lines(shape, style, width) is some(drawn)
      and drawn == lines
  }
}

pub spec fn fits<E>(
  shape: [Axis],
  picks: [Pick],
  style: Style,
  screen: Screen,
  format: fn([Int]) -> Text fails E,
) -> Bool {
  opaque
  any lines: List<Text> {
    is_drawing(lines, shape, picks, style, screen.width, format) and screen.holds(lines)
  }
}

// The text that `format` gives for this index is on one of the lines, in full.
pub spec fn has_cell<E>(lines: [Text], index: [Int], format: fn([Int]) -> Text fails E) -> Bool {
  opaque
  formatted(index, format) returns _
    and formatted(index, format) returns cell
    and is_on_a_line(cell.text, lines)
}

// One of the lines has the mark for leaving out indexes of this axis.
pub spec fn has_mark(lines: [Text], axis: Int, rank: Int) -> Bool {
  if axis < rank - 2 {
    any line in lines { line.starts_with(rows_mark) }
  } else {
    is_on_a_line(if axis == rank - 1 { columns_mark } else { rows_mark }, lines)
  }
}

// Returns the lines that show the picked indexes, or none if they don't fit. There's a pick for
// each axis, and each has at least one index.
pub fn Canvas.draw<E>(
  edit self,
  picks: [Pick],
  style: Style,
  format: fn([Int]) -> Text fails E,
) -> List<Text>? fails E {
  claim @screen == old @screen and identical(@shape, old @shape)
  claim if succeeds and result is some(lines) { @screen.holds(lines) }
  claim if succeeds and (old self).agrees_with(format) { @agrees_with(format) }

  // Neither remembering cells nor `might_fit` changes the answer.
  claim if succeeds and (old self).agrees_with(format) and has_cells(picks) {
    if result is some(lines) {
      is_drawing(lines, @shape, picks, style, @screen.width, format)
    } else {
      not fits(@shape, picks, style, @screen, format)
    }
  }

  proof fewer_lines_never_fit(@shape, picks, style, @screen, format)
  if not might_fit(picks, @screen) { return none }
  excerpt = @excerpt(picks, format)
  proof one_excerpt_decides(excerpt, @shape, picks, style, @screen, format)
  lines = try excerpt.lines(@shape, style, @screen.width)

  // The lines themselves are measured, so no slip in laying them out can overflow the screen.
  if @screen.has_room_for(lines) { lines } else { none }
}

// The picked part of an array. There's a table for each entry, which is empty for omitted slices.
data Excerpt { grid: Grid, entries: List<Entry>, tables: List<Table> }

spec fn Excerpt.is_of<E>(self, picks: [Pick], format: fn([Int]) -> Text fails E) -> Bool {
  opaque
  outer = picks[..max(picks.size - 2, 0)]
  has_cells(picks)
    and Grid(picks) returns _
    and Grid(picks) == @grid
    and slices.entries(outer) returns _
    and slices.entries(outer) == @entries
    and @tables.size == @entries.size
    and every at, entry in @entries { is_table_of(@tables[at], entry, @grid, format) }
}

spec fn is_table_of<E>(
  source: Table,
  entry: Entry,
  grid: Grid,
  format: fn([Int]) -> Text fails E,
) -> Bool {
  :shown(slice) = entry else return source.rows.size == 0
  source.rows.size == grid.rows.size
    and every y, row in source.rows { is_row_of(row, slice, grid.rows[y], grid, format) }
}

spec fn is_row_of<E>(
  row: [Cell],
  slice: [Int],
  slot: Slot,
  grid: Grid,
  format: fn([Int]) -> Text fails E,
) -> Bool {
  row.size == grid.columns.size
    and every x, cell in row { is_at(cell, slice, slot, grid.columns[x], grid.rank, format) }
}

spec fn is_at<E>(
  cell: Cell,
  slice: [Int],
  row: Slot,
  column: Slot,
  rank: Size,
  format: fn([Int]) -> Text fails E,
) -> Bool {
  if row is :index(y) and column is :index(x) {
    cell_index(slice, y, x, rank) returns _
      and is_cell_of(cell, cell_index(slice, y, x, rank), format)
  } else {
    Cell(mark(row, column)) returns _ and identical(Cell(mark(row, column)), cell)
  }
}

fn Canvas.excerpt<E>(edit self, picks: [Pick], format: fn([Int]) -> Text fails E) -> Excerpt
    fails E {
  claim @screen == old @screen and identical(@shape, old @shape)
  claim if succeeds and (old self).agrees_with(format) { @agrees_with(format) }
  claim if succeeds and (old self).agrees_with(format) and has_cells(picks) {
    result.is_of(picks, format)
  }

  grid = Grid(picks)
  entries = slices.entries(picks[..max(picks.size - 2, 0)])
  var shown = List<Table>()
  for done, entry in entries {
    invariant @screen == old @screen and identical(@shape, old @shape) and shown.size == done
    invariant if (old self).agrees_with(format) {
      @agrees_with(format)
        and every at in 0..done { is_table_of(shown[at], entries[at], grid, format) }
    }

    shown.push(match entry {
      :shown(slice) => @table(slice, grid, format)
      :omitted(_) => Table { rows: [] }
    })
  }

  Excerpt { grid, entries, tables: shown }
}

// Draws an excerpt on as many lines as it takes. Returns none if it can't be laid out in `width`.
fn Excerpt.lines(self, shape: [Axis], style: Style, width: Count) -> List<Text>? {
  claim if result is some(lines) { @is_written_in(lines, @entries.size) }
  claim if result is some(lines) and @is_regular() {
    lines.size
      >= @entries.count(entry => entry is :shown(_))
        * (@grid.rows.size * fewest_panels(@grid.columns.size, width))
  }

  // At this width, a row's label and a column's fit side by side.
  label_limit = if style.shortens_labels { (width - tables.spacing) / 2 } else { Int.max_value() }
  layout = try Layout(@tables, @grid.labels(shape, style, label_limit), @grid.columns.size, width)
  spec least = @grid.rows.size * fewest_panels(@grid.columns.size, width)
  proof panels_are_enough(layout.panels, @grid.columns.size, width)
  proof mul_monotonic(fewest_panels(@grid.columns.size, width), layout.panels.size, @grid.rows.size)
  var lines = List<Text>()
  for at, entry in @entries {
    invariant @is_written_in(lines, at)
    invariant if @is_regular() {
      lines.size >= @entries[..at].count(each => each is :shown(_)) * least
    }

    spec before = lines
    match entry {
      :shown(slice) => {
        title = try title_lines(slice_labels(shape, slice, label_limit), width)
        draw_slice(@tables[at], title, layout, width, edit lines)
      }
      :omitted(count) => lines.push(slices_mark(count, width))
    }

    proof more_lines_keep_entries(self, before, lines, at)
  }

  lines
}

spec fn Excerpt.is_regular(self) -> Bool {
  @tables.size == @entries.size and every at, entry in @entries {
    if entry is :shown(_) { @tables[at].rows.size == @grid.rows.size }
  }
}

// The lines have all the cells of the first `count` entries, and a mark if one of those is omitted.
spec fn Excerpt.is_written_in(self, lines: [Text], count: Int) -> Bool {
  every at, entry in @entries {
    if at < count {
      match entry {
        :shown(_) => at < @tables.size and has_table(lines, @tables[at], @grid.columns.size)
        :omitted(_) => any line in lines { line.starts_with(rows_mark) }
      }
    }
  }
}

// Each of the table's cells in its first `count` columns is on one of the lines, in full.
spec fn has_table(lines: [Text], source: Table, count: Int) -> Bool {
  every row in source.rows {
    every at in 0..count { at < row.size and is_on_a_line(row[at].text, lines) }
  }
}

pub spec fn is_on_a_line(text: [u8], lines: [Text]) -> Bool {
  any line in lines { has_whole(line, text) }
}

// A column takes one place at least, and the spacing before the next.
spec fn fewest_panels(columns: Int, width: Int) -> Int {
  columns.ceil_div(max(width, 0) / (1 + tables.spacing) + 1)
}

// Adds each panel of a slice, under its title. Panels with no title have a blank line between them.
fn draw_slice(slice: Table, title: [Text], layout: Layout, width: Int, edit lines: List<Text>) {
  claim (old lines).is_prefix_of(lines)
  claim lines.size >= old lines.size + layout.panels.size * slice.rows.size
  claim every count: Int {
    if wrapping.covers(layout.panels, count) { has_table(lines, slice, count) }
  }

  for number, panel in layout.panels {
    invariant (old lines).is_prefix_of(lines)
    invariant lines.size >= old lines.size + number * slice.rows.size
    invariant if any count: Int { wrapping.covers(layout.panels, count) } {
      has_table(lines, slice, if number == 0 { 0 } else { layout.panels[number - 1].end })
    }

    spec before = lines
    lines.extend(title)
    if title.is_empty() {
      if number > 0 { lines.push("") }
    } else if layout.panels.size > 1 {
      add_if_room(edit lines[lines.size - 1], " panel {number + 1} of {layout.panels.size}", width)
    }

    layout.draw_panel(slice, panel, edit lines)
    prove before.is_prefix_of(lines)
    proof panel_extends_table(before, lines, slice, panel)
  }
}

// Writes a title such as "[3, 0, :, :]" on as many lines as it needs. A matrix needs no title.
fn title_lines(labels: [Text], width: Int) -> List<Text>? {
  if labels.is_empty() { return [] }
  var parts = labels.map(label => "{label},") + [":,", ":]"]
  parts[0].insert(0, "[")
  runs = try wrapping.wrap(parts.map(part => Size(unicode.display_width(part))), 1, width)
  runs.map(run => parts[run.start..run.end].join(" "))
}

fn slices_mark(count: Int?, width: Int) -> Text {
  claim result.starts_with(rows_mark)

  var line = "{rows_mark}"
  if count is some(number) {
    add_if_room(
      edit line,
      " {number.with_commas()} {if number == 1 { "slice" } else { "slices" }} omitted",
      width,
    )
  }

  line
}

// A remark has numbers in it, so it's left out whole and never cut.
fn add_if_room(edit line: Text, remark: Str, width: Int) {
  if unicode.display_width(line) + unicode.display_width(remark) <= width { line.add(remark) }
}

// Returns false if there are too many cells for the screen, however narrow they are. This is what
// keeps a huge array from being formatted.
fn might_fit(picks: [Pick], screen: Screen) -> Bool {
  claim if has_cells(picks) {
    result == (fewest_lines(picks, screen.width) <= screen.height)
  }

  most_in_a_line = screen.width / (1 + tables.spacing) + 1
  var lines = 1
  for axis, pick in picks {
    invariant if axis < picks.size {
      lines == slices.picked_count(picks[..axis])
    } else {
      lines == fewest_lines(picks, screen.width)
    }

    factor = if axis == picks.size - 1 {
      pick.count().ceil_div(most_in_a_line)
    } else {
      pick.count()
    }

    prove picks[..axis + 1][..axis] == picks[..axis]
    proof later_axes_add_lines(picks, axis + 1, screen.width)
    lines = lines.checked_mul(factor) else return false
  }

  lines <= screen.height
}

// Each row of each slice takes a line in every panel.
spec fn fewest_lines(picks: [Pick], width: Int) -> Int {
  columns = picks.last() else return 1
  slices.picked_count(picks[..picks.size - 1]) * fewest_panels(columns.count(), width)
}

// The rows and columns that are shown. They come from the last two axes, and an array with fewer
// has a single row or column in place of each that it lacks.
data Grid { rank: Size, rows: List<Slot>, columns: List<Slot> }

fn Grid.new(picks: [Pick]) -> Grid {
  rank = picks.size
  rows = picks.get(rank - 2) else Pick.whole(1)
  columns = picks.get(rank - 1) else Pick.whole(1)
  Grid { rank, rows: rows.slots(), columns: columns.slots() }
}

fn Grid.labels(self, shape: [Axis], style: Style, limit: Int) -> Labels {
  var labels = Labels { rows: none, columns: none }
  if shape.get(@rank - 2) is some(axis) and (style.numbers_rows or axes.has_labels(axis)) {
    labels.rows = slot_labels(axis, @rows, rows_mark, limit)
  }

  if shape.get(@rank - 1) is some(axis) and (style.numbers_columns or axes.has_labels(axis)) {
    labels.columns = slot_labels(axis, @columns, columns_mark, limit)
  }

  labels
}

fn slot_labels(axis: Axis, slots: [Slot], mark: Str, limit: Int) -> List<Text> {
  slots.map(slot => match slot {
    :index(index) => axes.label(axis, index, limit)
    :gap => "{mark}"
  })
}

fn slice_labels(shape: [Axis], slice: [Int], limit: Int) -> List<Text> {
  List.filled_by(slice.size, axis => axes.label(shape[axis], slice[axis], limit))
}

fn Canvas.table<E>(edit self, slice: [Int], grid: Grid, format: fn([Int]) -> Text fails E) -> Table
    fails E {
  claim @screen == old @screen and identical(@shape, old @shape)
  claim if succeeds and (old self).agrees_with(format) {
    @agrees_with(format) and is_table_of(result, :shown(slice), grid, format)
  }

  var rows = List<List<Cell>>()
  for done, slot in grid.rows {
    invariant @screen == old @screen and identical(@shape, old @shape) and rows.size == done
    invariant if (old self).agrees_with(format) {
      @agrees_with(format)
        and every y in 0..done { is_row_of(rows[y], slice, grid.rows[y], grid, format) }
    }

    rows.push(@row(slice, slot, grid, format))
  }

  Table { rows }
}

// The marks are cells like any other, so that they're given room and lined up in the same way.
fn Canvas.row<E>(
  edit self,
  slice: [Int],
  slot: Slot,
  grid: Grid,
  format: fn([Int]) -> Text fails E,
) -> List<Cell> fails E {
  claim @screen == old @screen and identical(@shape, old @shape)
  claim if succeeds and (old self).agrees_with(format) {
    @agrees_with(format) and is_row_of(result, slice, slot, grid, format)
  }

  var row = List<Cell>()
  row.reserve(grid.columns.size)
  for done, column_slot in grid.columns {
    invariant @screen == old @screen and identical(@shape, old @shape) and row.size == done
    invariant if (old self).agrees_with(format) {
      @agrees_with(format) and every x in 0..done {
        is_at(row[x], slice, slot, grid.columns[x], grid.rank, format)
      }
    }

    if slot is :index(y) and column_slot is :index(x) {
      row.push(@cell(cell_index(slice, y, x, grid.rank), format))
    } else {
      row.push(Cell(mark(slot, column_slot)))
    }
  }

  row
}

fn cell_index(slice: [Int], row: Int, column: Int, rank: Size) -> List<Int> {
  if rank == 0 { [] } else if rank == 1 { [column] } else { slice + [row, column] }
}

table mark(row: Slot, column: Slot) -> Str {
  :gap | :gap => crossing_mark
  :gap | _    => rows_mark
  _    | _    => columns_mark
}

fn Canvas.cell<E>(edit self, index: [Int], format: fn([Int]) -> Text fails E) -> Cell fails E {
  claim @screen == old @screen and identical(@shape, old @shape)
  claim if succeeds and (old self).agrees_with(format) {
    @agrees_with(format) and is_cell_of(result, index, format)
  }

  if @known.get(index) is some(cell) { return cell }
  cell = formatted(index, format)
  @known[index] = cell
  cell
}

fn formatted<E>(index: [Int], format: fn([Int]) -> Text fails E) -> Cell fails E {
  claim if succeeds { result.text == cells.printable(format(index)) }

  Cell(format(index))
}
