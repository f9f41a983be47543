// Draws a chosen part of an array, if it fits on the screen.
import unicode
import ./axes { Axis }
import ./cells { Cell, Column }
import ./directions
import ./finding { has_whole }
import ./looks { Look, Style }
import ./picks { Count, Pick, Slot, are_slots_of, count_picked, has_cells, is_picked, picked_count }
import ./planes { Plane, pick_at }
import ./slices { Entry }
import ./tables { Labels, Layout, Spot, Table }
import ./wrapping { Run }

part canvas, drawn, trials, proofs/drawing

// The room for the output, in a terminal's columns and lines.
pub data Screen { width: Count, height: Count }

pub const columns_mark = "…"
pub const rows_mark = "⋮"
const crossing_mark = "⋱"

pub spec fn Screen.holds(self, lines: [Text]) -> Bool {
  lines.size <= @height and every line in lines { unicode.display_width(line) <= @width }
}

pub fn Screen.has_room_for(self, lines: [Text]) -> Bool {
  claim result == @holds(lines)

  lines.size <= @height and lines.all(line => unicode.display_width(line) <= @width)
}

// The lines that show some picks, and the number of panels that each slice is wrapped into.
pub data Drawing { lines: List<Text>, panel_count: Size }

// The picked part of an array. There's a table for each entry, which is empty for omitted slices.
data Excerpt { grid: Grid, entries: List<Entry>, tables: List<Table> }

fn Excerpt.layout(self, shape: [Axis], look: Look, width: Count) -> Layout? {
  Layout(@tables, @labels(shape, look), @grid.columns.size, width)
}

// Draws an excerpt on as many lines as it takes. Returns none if it can't be laid out in `width`.
fn Excerpt.draw(
  self,
  shape: [Axis],
  look: Look,
  width: Count,
  named_index: List<Int>? = none,
) -> Drawing? {
  claim if result is some(drawn) { @is_written_in(drawn.lines, @entries.size) }
  claim if result is not none and @grid.columns.size > 0 { width > 0 }
  claim if result is some(drawn) and @is_regular() {
    drawn.lines.size
      >= @entries.count(entry => entry is :shown(_))
        * (@grid.rows.size * fewest_panels(@grid.columns.size, width))
  }

  layout = try @layout(shape, look, width)
  proof panels_are_enough(layout.panels, @grid.columns.size, width)
  titles = try @titles(shape, look, width)
  var lines = List<Text>()
  for at, entry in @entries {
    match entry {
      :shown(slice) => {
        named_spot = if named_index is some(index) { @grid.spot_of(index, slice) } else { none }
        draw_slice(@tables[at], named_spot, titles[at], layout, width, edit lines)
      }
      :omitted(count) => lines.push(slices_mark(count, width))
    }
  }

  Drawing { lines, panel_count: layout.panels.size }
}

// Counts the lines that `draw` would write, at a small part of the cost.
fn Excerpt.height(self, shape: [Axis], look: Look, width: Count) -> Int? {
  layout = try @layout(shape, look, width)
  titles = try @titles(shape, look, width)
  var height = 0
  for at, entry in @entries {
    height += match entry {
      :shown(_) => {
        blank_lines = if titles[at].is_empty() { layout.panels.size - 1 } else { 0 }
        layout.panels.size * (titles[at].size + layout.panel_height(@tables[at])) + blank_lines
      }
      :omitted(_) => 1
    }
  }

  height
}

// Adds each panel of a slice, under its title. Panels with no title have a blank line between them.
fn draw_slice(
  slice: Table,
  named_spot: Spot?,
  title: [Text],
  layout: Layout,
  width: Int,
  edit lines: List<Text>,
) {
  claim (old lines).is_prefix_of(lines)
  claim lines.size >= old lines.size + layout.panels.size * slice.rows.size
  claim every count: Int {
    if wrapping.covers(layout.panels, count) { has_table(lines, slice, count) }
  }

  for number, panel in layout.panels {
    invariant if any count: Int { wrapping.covers(layout.panels, count) } {
      has_table(lines, slice, if number == 0 { 0 } else { layout.panels[number - 1].end })
    }

    lines.extend(title)
    if title.is_empty() {
      if number > 0 { lines.push("") }
    } else if layout.panels.size > 1 {
      add_if_room(edit lines[lines.size - 1], " panel {number + 1} of {layout.panels.size}", width)
    }

    layout.draw_panel(slice, panel, edit lines, named_spot)
  }
}

// Writes a title such as "[3, :, :, 1]" on as many lines as it needs. It may have no labels at all.
fn title_lines(labels: [Str], width: Int) -> List<Text>? {
  if labels.is_empty() { return [] }
  var parts = List.filled_by(labels.size, axis => {
    "{labels[axis]}{if axis == labels.size - 1 { "]" } else { "," }}"
  })

  parts[0].insert(0, "[")
  runs = try wrapping.wrap(parts.map(part => Size(unicode.display_width(part))), 1, width)
  runs.map(run => parts[run.start..run.end].join(" "))
}

fn slices_mark(count: Int?, width: Int) -> Text {
  claim result.starts_with(rows_mark)

  var line = "{rows_mark}"
  if count is some(number) {
    add_if_room(
      edit line,
      " {number.with_commas()} {if number == 1 { "slice" } else { "slices" }} omitted",
      width,
    )
  }

  line
}

// A remark has numbers in it, so it's left out whole and never cut.
fn add_if_room(edit line: Text, remark: Str, width: Int) {
  if unicode.display_width(line) + unicode.display_width(remark) <= width { line.add(remark) }
}

// The rows and columns that are shown.
data Grid {
  plane: Plane,
  rows: List<Slot>,
  columns: List<Slot>,
  needs_row_numbers: Bool,
  needs_column_numbers: Bool,
}

fn Grid.new(picks: [Pick]) -> Grid {
  plane = Plane(picks)
  (rows, columns) = (pick_at(picks, plane.rows), pick_at(picks, plane.columns))
  Grid {
    plane,
    rows: rows.slots(),
    columns: columns.slots(),
    needs_row_numbers: rows.needs_numbers(),
    needs_column_numbers: columns.needs_numbers(),
  }
}

// Finds the cell at an index in a slice's table, or returns none if it isn't there.
fn Grid.spot_of(self, index: [Int], slice: [Int]) -> Spot? {
  claim if result is some(spot) {
    @rows[spot.row] is :index(y)
      and @columns[spot.column] is :index(x)
      and @plane.is_cell_index(index, slice, y, x)
  }

  if @plane.cell_index(index, 0, 0) != slice { return none }
  row = try find_slot(@rows, index, @plane.rows)
  column = try find_slot(@columns, index, @plane.columns)
  Spot { row, column }
}

// There's a single slot in place of an axis that's lacking.
fn find_slot(slots: [Slot], index: [Int], axis: Size?) -> Size? {
  wanted = if axis is some(at) { index[at] } else { 0 }
  slots.find_where(slot => slot is :index(shown) and shown == wanted)
}

// Says whether there are rows with index numbers that a style may leave out.
fn Grid.can_drop_row_numbers(self, shape: [Axis]) -> Bool {
  @plane.rows is some(axis) and not (axes.has_labels(shape[axis]) or @needs_row_numbers)
}

fn Grid.can_drop_column_numbers(self, shape: [Axis]) -> Bool {
  @plane.columns is some(axis) and not (axes.has_labels(shape[axis]) or @needs_column_numbers)
}

fn Excerpt.labels(self, shape: [Axis], look: Look) -> Labels {
  var labels = Labels { rows: none, columns: none }
  if @grid.plane.columns is some(axis)
      and (look.style.numbers_columns or not @grid.can_drop_column_numbers(shape)) {
    labels.columns = slot_labels(shape[axis], @grid.columns, columns_mark, look.label_limit())
  }

  if @grid.plane.rows is some(axis)
      and (look.style.numbers_rows or not @grid.can_drop_row_numbers(shape)) {
    limit = look.row_label_limit(() => tables.widest_column(@tables, labels, @grid.columns.size))

    // Blank labels have no room for a mark, but the rest of its line is all marks.
    var texts = slot_labels(shape[axis], @grid.rows, "", limit)
    has_room = texts.any(text => unicode.display_width(text) > 0)
    for at, slot in @grid.rows {
      if has_room and slot is :gap { texts[at] = rows_mark }
    }

    labels.rows = texts
  }

  labels
}

// Returns what each axis has in the title of each slice that's shown. Rows and columns alone need
// no title.
fn Excerpt.title_labels(self, shape: [Axis], look: Look) -> List<List<Text>> {
  if shape.size == @grid.plane.rank() { return [] }
  shown = @entries.filter_map(entry => if entry is :shown(slice) { slice[..] } else { none })
  List.filled_by(shape.size, axis => if @grid.plane.has(axis) {
    List<Text>.filled(shown.size, ":")
  } else {
    axes.labels(shape[axis], shown.map(slice => slice[axis]), look.label_limit())
  })
}

// Returns the lines of each entry's title, or none if one is too wide. A mark has no title.
fn Excerpt.titles(self, shape: [Axis], look: Look, width: Count) -> List<List<Text>>? {
  all = @title_labels(shape, look)
  var titles = List<List<Text>>(), number = 0
  for entry in @entries {
    if entry is :omitted(_) {
      titles.push([])
      continue
    }

    titles.push(try title_lines(all.map(labels => labels[number][..]), width))
    number += 1
  }

  titles
}

fn slot_labels(axis: Axis, slots: [Slot], mark: Str, limit: Int) -> List<Text> {
  indexes: List<Int> = slots.filter_map(slot => if slot is :index(index) { index } else { none })
  var labels = axes.labels(axis, indexes, limit)
  for at, slot in slots {
    if slot is :gap { labels.insert(at, mark) }
  }

  labels
}
