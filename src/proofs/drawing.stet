// Lemmas about the lines that are drawn.
part of drawing

proof fn more_lines_keep_table(before: [Text], lines: [Text], source: Table, count: Int) {
  require before.is_prefix_of(lines)
  claim if has_table(before, source, count) { has_table(lines, source, count) }

  prove every at, line in before { lines[at] == line }
}

proof fn more_lines_keep_entries(excerpt: Excerpt, before: [Text], lines: [Text], count: Int) {
  require before.is_prefix_of(lines), excerpt.is_written_in(before, count)
  claim excerpt.is_written_in(lines, count)

  prove every at, line in before { lines[at] == line }
  prove every source in excerpt.tables {
    if has_table(before, source, excerpt.grid.columns.size) {
      has_table(lines, source, excerpt.grid.columns.size)
    }
  } by {
    more_lines_keep_table(before, lines, source, excerpt.grid.columns.size)
  }
}

proof fn panel_extends_table(before: [Text], lines: [Text], source: Table, panel: Run) {
  require before.is_prefix_of(lines), lines.size >= source.rows.size
  require every number, row in source.rows {
    tables.has_cells(lines[lines.size - source.rows.size + number], row, panel)
  }

  claim if has_table(before, source, panel.start) { has_table(lines, source, panel.end) }

  more_lines_keep_table(before, lines, source, panel.start)
}

proof fn panels_are_enough(panels: [Run], columns: Int, width: Count) {
  require wrapping.covers(panels, columns)
  require every panel in panels {
    (1 + tables.spacing) * (panel.end - panel.start) - tables.spacing <= width
  }

  claim columns <= panels.size * (width / (1 + tables.spacing) + 1)
  claim fewest_panels(columns, width) <= panels.size

  last = panels.size - 1
  if last >= 0 { panels_are_enough(panels[..last], panels[last].start, width) }
}

proof fn later_axes_add_lines(picks: [Pick], rank: Int, width: Count) {
  require 0 <= rank
  claim if rank < picks.size and has_cells(picks) {
    slices.picked_count(picks[..rank]) <= fewest_lines(picks, width)
  }

  decreases picks.size - rank

  if rank < picks.size and has_cells(picks) {
    if rank == picks.size - 1 {
      mul_monotonic(
        1,
        fewest_panels(picks[rank].count(), width),
        slices.picked_count(picks[..rank]),
      )
    } else {
      later_axes_add_lines(picks, rank + 1, width)
      prove picks[..rank + 1][..rank] == picks[..rank]
      mul_monotonic(1, picks[rank].count(), slices.picked_count(picks[..rank]))
    }
  }
}

proof fn takes_fewest_lines<E>(
  excerpt: Excerpt,
  picks: [Pick],
  width: Count,
  format: fn([Int]) -> Text fails E,
) {
  spec shown = excerpt.entries.count(entry => entry is :shown(_))
  spec panels = fewest_panels(excerpt.grid.columns.size, width)
  claim if excerpt.is_of(picks, format) {
    excerpt.is_regular() and shown * (excerpt.grid.rows.size * panels) >= fewest_lines(picks, width)
  }

  if excerpt.is_of(picks, format) {
    rank = picks.size
    rows = if rank >= 2 { picks[rank - 2].count() } else { 1 }
    least = fewest_panels(if rank >= 1 { picks[rank - 1].count() } else { 1 }, width)
    prove shown == slices.picked_count(picks[..max(rank - 2, 0)])
    prove if rank >= 2 { picks[..rank - 1][..rank - 2] == picks[..rank - 2] }
    prove fewest_lines(picks, width) == shown * rows * least
    prove 1 <= least <= panels and 1 <= rows <= excerpt.grid.rows.size
    prove rows * least <= excerpt.grid.rows.size * panels
    mul_monotonic(rows * least, excerpt.grid.rows.size * panels, shown)
  }
}

proof fn excerpt_is_unique<E>(
  a: Excerpt,
  b: Excerpt,
  picks: [Pick],
  format: fn([Int]) -> Text fails E,
) {
  claim if a.is_of(picks, format) and b.is_of(picks, format) { identical(a, b) }

  if a.is_of(picks, format) and b.is_of(picks, format) {
    prove every at in 0..a.tables.size { a.tables[at] == b.tables[at] } by {
      table_is_unique(a.tables[at], b.tables[at], a.entries[at], a.grid, format)
    }
  }
}

proof fn table_is_unique<E>(
  a: Table,
  b: Table,
  entry: Entry,
  grid: Grid,
  format: fn([Int]) -> Text fails E,
) {
  require is_table_of(a, entry, grid, format), is_table_of(b, entry, grid, format)
  claim a == b

  prove every y in 0..a.rows.size { a.rows[y] == b.rows[y] } by {
    prove every x in 0..grid.columns.size { a.rows[y][x] == b.rows[y][x] }
  }
}

proof fn fewer_lines_never_fit<E>(
  shape: [Axis],
  picks: [Pick],
  style: Style,
  screen: Screen,
  format: fn([Int]) -> Text fails E,
) {
  claim if fewest_lines(picks, screen.width) > screen.height {
    not fits(shape, picks, style, screen, format)
  }

  prove every excerpt: Excerpt {
    if excerpt.is_of(picks, format)
        and excerpt.lines(shape, style, screen.width) returns some(drawn) {
      drawn.size >= fewest_lines(picks, screen.width)
    }
  } by {
    takes_fewest_lines(excerpt, picks, screen.width, format)
  }
}

proof fn one_excerpt_decides<E>(
  excerpt: Excerpt,
  shape: [Axis],
  picks: [Pick],
  style: Style,
  screen: Screen,
  format: fn([Int]) -> Text fails E,
) {
  claim if excerpt.is_of(picks, format)
      and excerpt.lines(shape, style, screen.width) returns drawn {
    if drawn is some(lines) {
      is_drawing(lines, shape, picks, style, screen.width, format)
        and (screen.holds(lines) or not fits(shape, picks, style, screen, format))
    } else {
      not fits(shape, picks, style, screen, format)
    }
  }

  prove every other: Excerpt {
    if excerpt.is_of(picks, format) and other.is_of(picks, format) { identical(other, excerpt) }
  } by {
    excerpt_is_unique(excerpt, other, picks, format)
  }
}
