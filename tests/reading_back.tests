// Reads the output as a person would, and checks it against the array and the omitted ranges.
import glance { Axis, Screen }
import unicode
import /src/directions
import ./model { Look }
import ./samples { Sample }

// A label or a cell. `end` is the screen column just after it.
data Field { text: Text, end: Int }

// Fields have at least two spaces between them, and may have single ones inside.
fn fields_of(line: Str) -> List<Field> {
  var fields = List<Field>(), column = 0
  for part in line.split_text("  ") {
    column += unicode.display_width(part)
    if not part.is_blank() { fields.push(Field { text: part.trim_start(), end: column }) }
    column += 2
  }

  fields
}

// The screen column of a `◄` or a `►`.
type Pointer = after(Int) | before(Int)

// Takes the lines in order. It remembers where each column's decimal points were first seen.
type Reader {
  sample: Sample,
  look: Look,
  labels: List<Map<Int, Text>>,  // Those of each axis's shown indexes.
  flush_left: List<Int?>,        // The columns that have no room before their points.
  lines: List<Text>,
  at: Size = 0,
  points: Map<Int, Int> = Map(),  // By a column's distance from the end, since two may be gaps.
  pointer: Pointer? = none,       // The one on this line, until it's explained.
}

// Returns the line with a space in place of the pointer.
fn Reader.next(edit self) -> Text {
  expect @pointer is none
  @at += 1
  line = @lines[@at - 1]
  is_after = line.contains("◄")
  (before, after) = line.cut_text(if is_after { "◄" } else { "►" })
  rest = after else return line
  column = unicode.display_width(before)
  @pointer = if is_after { :after(column) } else { :before(column) }
  "{before} {rest}".trim_end()
}

// Returns where the named cell ends. That's at a `◄`, or else at the screen's edge, and it then
// starts at a `►`, or else at the other edge.
fn Reader.expect_pointer(edit self, text: Str) -> Int {
  pointer = @pointer.take()
  if pointer is some(:after(column)) { return column }
  start = if pointer is some(:before(column)) { column + 1 } else { 0 }
  expect start + unicode.display_width(text) == @sample.width
  @sample.width
}

fn Reader.label_or(self, mark: Text, axis: Int, index: Int?) -> Text {
  index.map(each => @labels[axis][each]) else mark
}

// Reads a title, and returns its last line.
fn Reader.expect_title(edit self, slice: [Int]) -> Text {
  var parts: List<Text> = [@next()]
  while not parts[parts.size - 1].contains("]") { parts.push(@next()) }
  var labels = List<Text>.filled(@sample.rank, ":")
  for at, axis in @sample.title_axes() { labels[axis] = @labels[axis][slice[at]] }
  expect parts.join(" ").cut_text(" panel ").0 == "[{labels.join(", ")}]"
  parts[parts.size - 1]
}

// A remark is there exactly when the line has room for it.
fn Reader.expect_remark(self, line: Str, start: Str, remark: Str) {
  has_room = unicode.display_width(start + remark) <= @sample.width
  expect line == if has_room { start + remark } else { start }
}

fn Reader.expect_omitted(edit self, count: Int) {
  if count == 0 { return }
  line = @next()
  @expect_remark(line, "⋮", if count == 1 { " 1 slice omitted" } else { " {count} slices omitted" })
}

// Reads a slice's panels, which must hold all the columns between them.
fn Reader.expect_slice(edit self, slice: [Int], rows: [Int?], columns: [Int?]) {
  var done = 0, titles = List<Text>()
  while done < columns.size {
    if slice.size > 0 {
      titles.push(@expect_title(slice))
    } else if done > 0 {
      expect @next() == ""
    }

    done += @expect_panel(slice, rows, columns[done..])
  }

  for number, title in titles {
    remark: Text = if titles.size == 1 { "" } else { " panel {number + 1} of {titles.size}" }
    @expect_remark(title, title.cut_text(" panel ").0, remark)
  }
}

// Reads one panel, which must hold the next of the columns, and returns how many it holds.
fn Reader.expect_panel(edit self, slice: [Int], rows: [Int?], remaining: [Int?]) -> Int {
  (rows_axis, columns_axis) = (@sample.rows_axis(), @sample.columns_axis())
  has_header = model.is_labeled(@sample, columns_axis, @look)
  header = if has_header { fields_of(@next()) } else { List<Field>() }
  columns = if has_header { remaining[..header.size] } else { remaining }
  for at, field in header {
    expect field.text == @label_or("…", columns_axis, columns[at])
  }

  named = @sample.named_cell()
  for row in rows {
    var fields = fields_of(@next())
    if model.is_labeled(@sample, rows_axis, @look) and @sample.labelings[rows_axis] != :blank {
      expect fields.remove(0).text == @label_or("⋮", rows_axis, row)
    }

    for at, column in columns {
      (whole, fraction): (Text, Text) = match (row, column) {
        (some(y), some(x)) => model.cell_parts(@sample, @sample.index_of(slice, y, x))
        (some(_), none) => ("…", "")
        (none, some(_)) => ("⋮", "")
        (none, none) => ("⋱", "")
      }

      is_named = row is some(y) and column is some(x) and named == @sample.index_of(slice, y, x)
      named_end = if is_named { some(@expect_pointer(whole + fraction)) } else { none }
      if (whole + fraction).is_empty() {
        if named_end is some(end) {
          expect @points.get_or_insert(remaining.size - at, end) == end
        }

        continue
      }

      field = fields.remove(0)
      expect field.text == whole + fraction
      if named_end is some(end) { expect field.end == end }
      if has_header {
        expect field.end <= header[at].end and (at == 0 or field.end > header[at - 1].end)
      }

      // A mark is under the point if there's no room before it.
      if model.is_mark(whole) and @flush_left.has(column) {
        expect @points.get_or_insert(remaining.size - at, field.end - 1) == field.end - 1
        continue
      }

      point = field.end - unicode.display_width(fraction)
      expect @points.get_or_insert(remaining.size - at, point) == point
    }

    expect fields.is_empty()
  }

  columns.size
}

fn expect_faithful(sample: Sample) {
  view = sample.view()
  part = sample.part()
  kept = samples.kept(part, view)
  expect view.lines.size <= sample.height
    and view.lines.all(line => unicode.display_width(line) <= sample.width)
  expect view.omitted.all(range => {
    range.start < range.end
      and part[range.axis].has(range.start)
      and part[range.axis].has(range.end - 1)
  })

  (_, look) = model.start(sample) else {
    expect view.lines == ["…"] and not view.is_whole and kept.all(indexes => indexes.is_empty())
    return
  }

  expect view.is_whole == view.omitted.is_empty()
  if sample.rank == 0 {
    (whole, fraction) = model.cell_parts(sample, [])
    expect view.lines == [whole + fraction]
    return
  }

  // Nobody could tell these columns apart, so they're only compared with the model's drawing.
  if sample.columns_axis() >= 0 and sample.labelings[sample.columns_axis()] == :blank { return }

  columns = model.places(sample, kept, sample.columns_axis())
  rows = model.places(sample, kept, sample.rows_axis())
  shown = sample.slices(kept)
  strips = model.column_strips(sample, kept, look)
  labels = List.filled_by(sample.rank, axis => {
    room = if axis == sample.rows_axis() { model.room_beside(look, strips) } else { look.width }
    model.labels(sample, axis, kept[axis], look, room)
  })

  flush_left = samples.up_to(columns.size)
    .filter(at => strips[at][1..].any(cell => cell.trim_prefix("►").starts_with(".")))
    .map(at => columns[at])

  var reader = Reader { sample, look, labels, flush_left, lines: view.lines }, omitted = 0
  for slice in sample.slices(part) {
    if shown.has(slice) {
      reader.expect_omitted(replace(edit omitted, 0))
      reader.expect_slice(slice, rows, columns)
    } else {
      omitted += 1
    }
  }

  reader.expect_omitted(omitted)
  expect reader.at == view.lines.size and reader.pointer is none
}

test "every cell is whole and in its place, or omitted and marked" (sample: Sample) {
  expect_faithful(sample.uncut())
}

test "every cell is in its place or marked, on an even spread of arrays and screens" {
  for sample in samples.spread(1, 400) { expect_faithful(sample) }
}

test "every cell is in its place or marked, in arrays with every kind of label and cell" {
  for sample in samples.varied(4, 1000) { expect_faithful(sample) }
}

test "every cell of a part is in its place or marked" (sample: Sample) { expect_faithful(sample) }

test "every cell is in its place or marked, in parts with every kind of label and cell" {
  for sample in samples.cut(10, samples.varied(10, 1000)) { expect_faithful(sample) }
}

type Side = Int where 0 <= it <= 30

fn text_at(texts: List<Text>, index: Int) -> Text { texts[index] }

test "no text can overflow the screen" (texts: [Text; 3], width: Side, height: Side, rank: u8) {
  axis = each(Axis.labeled(texts.list()), Axis.labeled_by(3, text_at(texts.list(), _)))
  shape = List.filled(rank % 4, axis)
  view = glance.show_labeled(shape, Screen { width, height }, index => texts[index.sum() % 3])
  printed = "{view}".lines()
  expect printed.size <= height and printed.all(line => unicode.display_width(line) <= width)
  for line in view.lines {
    // The only marks of direction are a pair around each text that goes right to left.
    parts = line.split_text("\u{200e}").list()
    expect parts.size % 2 == 1
    for at, part in parts {
      expect directions.has_right_to_left(part) == (at % 2 == 1)
      expect not part.char_list().any(char => char.is_unsafe_to_print())
    }
  }
}
