// Draws a chosen part of an array, if it fits on the screen.
import unicode
import ./cells { Cell }
import ./picks { Count, Pick, Slot }
import ./tables { Labels, Layout, Table }

// The room for the output, in a terminal's columns and lines.
pub data Screen { width: Count, height: Count }

pub const columns_mark = "…"
const rows_mark = "⋮"
const crossing_mark = "⋱"

pub spec fn Screen.holds(self, lines: [Text]) -> Bool {
  lines.size <= @height and every line in lines { unicode.display_width(line) <= @width }
}

pub fn Screen.has_room_for(self, lines: [Text]) -> Bool {
  claim result == @holds(lines)

  lines.size <= @height and lines.all(line => unicode.display_width(line) <= @width)
}

// Remembers the cells that it has drawn, so that trying many picks formats each cell only once.
pub type Canvas { pub readonly screen: Screen, known: Map<List<Int>, Cell> }

pub fn Canvas.new(screen: Screen) -> Canvas { Canvas { screen, known: Map() } }

// Returns the lines that show the picked indexes, or none if they don't fit. There's a pick for
// each axis, and each has at least one index.
pub fn Canvas.draw<E>(edit self, picks: [Pick], format: fn([Int]) -> Text fails E) -> List<Text>?
    fails E {
  claim @screen == old @screen
  claim if succeeds and result is some(lines) { @screen.holds(lines) }

  if not might_fit(picks, @screen) { return none }
  grid = Grid(picks)
  cells = @table(grid, format)
  layout = try Layout([cells], grid.labels(), grid.columns.size, @screen.width)

  var lines = List<Text>()
  for number, panel in layout.panels {
    if number > 0 { lines.push("") }
    layout.draw_panel(cells, panel, edit lines)
  }

  // The lines themselves are measured, so no slip in laying them out can overflow the screen.
  if @screen.has_room_for(lines) { lines } else { none }
}

// Returns false if there are too many cells for the screen, however narrow they are. This is what
// keeps a huge array from being formatted.
fn might_fit(picks: [Pick], screen: Screen) -> Bool {
  most_in_a_line = screen.width / (1 + tables.spacing) + 1
  var lines = 1
  for axis, pick in picks {
    factor = if axis == picks.size - 1 {
      pick.count().ceil_div(most_in_a_line)
    } else {
      pick.count()
    }

    lines = lines.checked_mul(factor) else return false
  }

  lines <= screen.height
}

// The rows and columns that are shown. They come from the last two axes, and an array with fewer
// has a single row or column in place of each that it lacks.
data Grid { rank: Size, rows: List<Slot>, columns: List<Slot> }

fn Grid.new(picks: [Pick]) -> Grid {
  rank = picks.size
  rows = picks.get(rank - 2) else Pick.whole(1)
  columns = picks.get(rank - 1) else Pick.whole(1)
  Grid { rank, rows: rows.slots(), columns: columns.slots() }
}

fn Grid.labels(self) -> Labels {
  Labels {
    rows: if @rank >= 2 { labels_of(@rows, rows_mark) } else { none },
    columns: if @rank >= 1 { labels_of(@columns, columns_mark) } else { none },
  }
}

fn labels_of(slots: [Slot], mark: Str) -> List<Text> {
  slots.map(slot => match slot {
    :index(index) => "{index}"
    :gap => "{mark}"
  })
}

// The marks are cells like any other, so that they're given room and lined up in the same way.
fn Canvas.table<E>(edit self, grid: Grid, format: fn([Int]) -> Text fails E) -> Table fails E {
  var rows = List<List<Cell>>()
  for row_slot in grid.rows {
    rows.push(grid.columns.map(column_slot => match (row_slot, column_slot) {
      (:index(row), :index(column)) => @cell([row, column].last_items(grid.rank), format)
      (:index(_), :gap) => Cell(columns_mark)
      (:gap, :index(_)) => Cell(rows_mark)
      (:gap, :gap) => Cell(crossing_mark)
    }))
  }

  Table { rows }
}

fn Canvas.cell<E>(edit self, index: [Int], format: fn([Int]) -> Text fails E) -> Cell fails E {
  @known.get_or_insert_by(index, () => Cell(format(index)))
}
