// Lemmas about the lines that are drawn.
part of drawing

proof fn more_lines_keep_table(before: [Text], lines: [Text], source: Table, count: Int) {
  require before.is_prefix_of(lines)
  claim if has_table(before, source, count) { has_table(lines, source, count) }

  prove every at, line in before { lines[at] == line }
}

proof fn more_lines_keep_entries(excerpt: Excerpt, before: [Text], lines: [Text], count: Int) {
  require before.is_prefix_of(lines), excerpt.is_written_in(before, count)
  claim excerpt.is_written_in(lines, count)

  prove every at, line in before { lines[at] == line }
  prove every source in excerpt.tables {
    if has_table(before, source, excerpt.grid.columns.size) {
      has_table(lines, source, excerpt.grid.columns.size)
    }
  } by {
    more_lines_keep_table(before, lines, source, excerpt.grid.columns.size)
  }
}

proof fn panel_extends_table(before: [Text], lines: [Text], source: Table, panel: Run) {
  require before.is_prefix_of(lines), lines.size >= source.rows.size
  require every number, row in source.rows {
    tables.has_cells(lines[lines.size - source.rows.size + number], row, panel)
  }

  claim if has_table(before, source, panel.start) { has_table(lines, source, panel.end) }

  more_lines_keep_table(before, lines, source, panel.start)
}

proof fn panels_are_enough(panels: [Run], columns: Int, width: Count) {
  require wrapping.covers(panels, columns)
  require every panel in panels {
    (1 + tables.spacing) * (panel.end - panel.start) - tables.spacing <= width
  }

  claim columns <= panels.size * (width / (1 + tables.spacing) + 1)
  claim fewest_panels(columns, width) <= panels.size

  last = panels.size - 1
  if last >= 0 { panels_are_enough(panels[..last], panels[last].start, width) }
}
