// Lays out tables that share their columns, and wraps them into panels.
import unicode
import ./cells { Cell, Column }
import ./wrapping { Run }

// The spaces between two columns.
pub const spacing = 2

// Each row has a cell for each column.
pub data Table { rows: List<List<Cell>> }

// The labels that the tables share. Either kind can be absent.
pub data Labels { rows: List<Text>?, columns: List<Text>? }

// The columns that the tables share, and the panels that those are split into.
pub type Layout {
  labels: Labels,
  margin: Size,
  columns: List<Column>,
  pub readonly panels: List<Run>,
}

// Makes each column wide enough for its cells in all the tables, so that decimal points line up
// from one table to the next. Returns none if there's no way to keep within `width`.
pub fn Layout.new(tables: [Table], take labels: Labels, column_count: Size, width: Int) -> Layout? {
  var columns = List.filled(column_count, Column {})
  for each in tables {
    for row in each.rows {
      for at, cell in row { columns[at].make_room_for(cell) }
    }
  }

  for at, edit column in columns {
    label_width = if labels.columns is some(texts) { unicode.display_width(texts[at]) } else { 0 }
    column.widen_to(max(label_width, 1))  // Even a blank column needs a place.
  }

  margin = if labels.rows is some(texts) { widest(texts) + spacing } else { 0 }
  panels = try wrapping.wrap(columns.map(column => Size(column.width())), spacing, width - margin)

  // Without a line of labels, one panel couldn't be told from the next.
  if panels.size > 1 and labels.columns is none { return none }
  Layout { labels, margin, columns, panels }
}

fn widest(texts: [Text]) -> Size { texts.map(text => unicode.display_width(text)).max() else 0 }

// Adds the lines for one panel of a table. Every panel repeats the labels of the rows.
pub fn Layout.draw_panel(self, source: Table, panel: Run, edit lines: List<Text>) {
  if @labels.columns is some(texts) {
    lines.push(@line("", panel, at => unicode.pad_start(texts[at], @columns[at].width())))
  }

  for number, row in source.rows {
    label: Str = if @labels.rows is some(texts) { texts[number] } else { "" }
    lines.push(@line(label, panel, at => @columns[at].aligned(row[at])))
  }
}

fn Layout.line(self, label: Str, panel: Run, text_in_column: fn(Size) -> Text) -> Text {
  var line = unicode.pad_start(label, @margin - spacing)
  for at in panel.start..panel.end {
    if at > panel.start or @labels.rows is not none { line.add(" ".repeat(spacing)) }
    line.add(text_in_column(at))
  }

  line.trim_end()
}
