// Lays out tables that share their columns, and wraps them into panels.
import unicode
import ./cells { Cell, Column }
import ./fields { Field }
import ./finding { has_whole }
import ./wrapping { Run }

// The spaces between two columns.
pub const spacing = 2

// Each row has a cell for each column.
pub data Table { rows: List<List<Cell>> }

// Where a cell is in its table.
pub data Spot { row: Size, column: Size }

// The labels that the tables share. Either kind can be absent.
pub data Labels { rows: List<Text>?, columns: List<Text>? }

// The columns that the tables share, and the panels that those are split into.
pub type Layout {
  width: Int,
  labels: Labels,
  margin: Size,
  columns: List<Column>,
  pub readonly panels: List<Run>,
}

// Returns none if there's no way to keep within `width`.
pub fn Layout.new(tables: [Table], take labels: Labels, column_count: Size, width: Int) -> Layout? {
  claim if result is some(layout) {
    wrapping.covers(layout.panels, column_count) and every panel in layout.panels {
      (1 + spacing) * (panel.end - panel.start) - spacing <= width
    }
  }

  columns = shared_columns(tables, labels, column_count)
  margin = if labels.rows is some(texts) { widest_text(texts) + spacing } else { 0 }
  panels = try wrapping.wrap(columns.map(column => Size(column.width())), spacing, width - margin)

  // Without a line of labels, one panel couldn't be told from the next.
  if panels.size > 1 and labels.columns is none { return none }
  Layout { width, labels, margin, columns, panels }
}

pub fn widest_column(tables: [Table], labels: Labels, column_count: Size) -> Int {
  shared_columns(tables, labels, column_count).map(column => column.width()).max() else 0
}

// Makes each column wide enough for its label, and for its cells in all the tables, so that decimal
// points line up from one table to the next.
fn shared_columns(tables: [Table], labels: Labels, count: Size) -> List<Column> {
  claim result.size == count
  claim every each in tables {
    every row in each.rows { has_room_for(result, row) }
  }

  claim every at, column in result {
    column.width() >= 1
      and if labels.columns is some(texts) {
        at < texts.size and column.width() >= unicode.display_width(texts[at])
      }
  }

  var columns = List.filled(count, Column {})
  for each in tables {
    for row in each.rows {
      for at, cell in row { columns[at].make_room_for(cell) }
    }
  }

  for at, edit column in columns {
    label_width = if labels.columns is some(texts) { unicode.display_width(texts[at]) } else { 0 }
    column.widen_to(max(label_width, 1))  // Even a blank column needs a place.
  }

  columns
}

spec fn has_room_for(columns: [Column], row: [Cell]) -> Bool {
  row.size <= columns.size and every at, cell in row { columns[at].has_room_for(cell) }
}

pub fn widest_text(texts: [Text]) -> Size {
  texts.map(text => unicode.display_width(text)).max() else 0
}

// Counts the lines that `draw_panel` adds for a table.
pub fn Layout.panel_height(self, source: Table) -> Int {
  source.rows.size + if @labels.columns is none { 0 } else { 1 }
}

// Adds the lines for one panel of a table. Every panel repeats the labels of the rows. The cell
// at `named_spot` gets the pointer, if it's in this panel.
pub fn Layout.draw_panel(
  self,
  source: Table,
  panel: Run,
  edit lines: List<Text>,
  named_spot: Spot? = none,
) {
  claim (old lines).is_prefix_of(lines) and lines.size >= old lines.size + source.rows.size

  // The panel ends with a line for each row, and that line has the row's cells in full.
  claim every number, row in source.rows {
    has_row(lines[lines.size - source.rows.size + number], row, panel)
  }

  if @labels.columns is some(texts) {
    lines.push(fields.line(@fields("", panel, at => {
      unicode.pad_start(texts[at], @columns[at].width())
    })))
  }

  for number, row in source.rows {
    label: Str = if @labels.rows is some(texts) { texts[number] } else { "" }
    named_column = if named_spot is some(spot) and spot.row == number { spot.column } else { none }
    lines.push(@row_line(label, panel, row, named_column))
  }
}

pub spec fn has_row(line: Text, row: [Cell], panel: Run) -> Bool {
  every at in panel.start..panel.end { at < row.size and has_whole(line, row[at].text) }
}

fn Layout.row_line(self, label: Str, panel: Run, row: [Cell], named_column: Size?) -> Text {
  claim has_row(result, row, panel)

  var placed = @fields(label, panel, at => @columns[at].aligned(row[at]))
  if named_column is some(at) and panel.start <= at < panel.end {
    edit field = placed[1 + at - panel.start]
    field = text_field(row[at], @columns[at], field.start).with_pointer(@width)
  }

  line = fields.line(placed)
  prove every at in panel.start..panel.end { at < row.size and has_whole(line, row[at].text) } by {
    finding.part_is_whole(line, placed[1 + at - panel.start].text, row[at].text)
  }

  line
}

// Places a row's label, and then a text as wide as each of the panel's columns.
fn Layout.fields(self, label: Str, panel: Run, padded: fn(Size) -> Text) -> List<Field> {
  var placed = List<Field>(), start = Int(@margin)
  placed.reserve(1 + panel.end - panel.start)
  label_width = max(@margin - spacing, 0)
  placed.push(Field { text: unicode.pad_start(label, label_width), start: 0, end: label_width })
  for at in panel.start..panel.end {
    end = start + @columns[at].width()
    placed.push(Field { text: padded(at), start, end })
    start = end + spacing
  }

  placed
}

// Places a cell's text without its padding, in a column that begins at `start`.
fn text_field(cell: Cell, column: Column, start: Int) -> Field {
  Field { text: cell.text, start: start + column.start_of(cell), end: start + column.end_of(cell) }
}
