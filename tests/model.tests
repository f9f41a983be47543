// Draws chosen indexes of a sample as README.md and NOTES.md describe, slowly and plainly. It calls
// nothing of the package's.
import glance { Screen }
import unicode { display_width }
import ./samples { Sample }

// The ways that labels give way, in order.
pub type Style = full | shortened | no_row_numbers | no_numbers

// Labels as they are on a screen of this width. A view that's whole doesn't look around.
pub data Look { style: Style, width: Int, looks_around: Bool }

// The indexes to start from, best first. The last three have any index that's looked around.
type Part = whole | corners | centers | first | last

// Returns the indexes that must at least be shown, and how the labels must look.
pub fn start(sample: Sample) -> (List<List<Int>>, Look)? {
  (least, look) = try first_that_fits(sample)
  if look.style != :full or least == sample.part() { return (least, look) }
  short = Look { ..look, style: :shortened }
  (least, if is_better(sample, least, short, look) { short } else { look })
}

// Says whether shortened labels give a better view than those in full.
fn is_better(sample: Sample, least: [List<Int>], short: Look, full: Look) -> Bool {
  screen = sample.screen()
  if drawing(sample, least, short, screen) is none { return false }
  (with_short, with_full) = (grown(sample, least, short), grown(sample, least, full))
  if is_side_by_side(sample)
      and panel_count(sample, with_short, short) < panel_count(sample, with_full, full) {
    return true
  }

  lines = drawing(sample, with_full, full, screen) else panic("they fit")
  2 * lines.size <= screen.height
    and samples.product(with_short).size > samples.product(with_full).size
}

fn first_that_fits(sample: Sample) -> (List<List<Int>>, Look)? {
  whole = sample.part()
  corners = whole.map(all => all.filter(index => index == all.first() or index == all.last()))
  centers = centered(sample, corners)
  first = centered(sample, whole.map(all => copy all.first_items(1)))
  last = centered(sample, whole.map(all => copy all.last_items(1)))
  screen = sample.screen()
  var search = Search { sample, parts: [whole, corners, centers, first, last] }

  // An array that's whole on a shorter screen has to be whole on this one.
  for height in reverse 1..=screen.height {
    if search.whole_look(Screen { ..screen, height }) is some(look) { return (whole, look) }
  }

  if sample.choices().any(choice => choice is :around(_)) {
    if search.first_look(:centers, screen) is some(look) { return (centers, look) }
  } else if search.widest_look(:corners, screen) is some(look) {
    return (corners, look)
  }

  if search.first_look(:first, screen) is some(look) { return (first, look) }
  if search.first_look(:last, screen) is some(look) { return (last, look) }
  none
}

fn centered(sample: Sample, others: [List<Int>]) -> List<List<Int>> {
  var all = copy others
  for axis, choice in sample.choices() {
    if choice is :around(index) { all[axis] = [index] }
  }

  all
}

// Remembers how many lines each drawing took, since the same one is tried at every height.
type Search {
  sample: Sample,
  parts: List<List<List<Int>>>,
  heights: Map<(Part, Style, Int, Int), Int?> = Map(),
}

// Widens the screen a column at a time. On each, the array is whole with that screen's own labels,
// or with those that it had on the last, or because its corners have room to grow that far.
fn Search.whole_look(edit self, most: Screen) -> Look? {
  var look: Look? = none
  for width in 1..=most.width {
    screen = Screen { ..most, width }
    if is_crowded(@parts[Int(Part.whole)], screen) { continue }
    look = @first_look(:whole, screen) else look
    if look is none
        and @widest_look(:corners, screen) is some(taken)
        and @fits(:whole, taken, screen) {
      look = taken
    }
  }

  look
}

// Tries the screen, and then each narrower one.
fn Search.widest_look(edit self, part: Part, screen: Screen) -> Look? {
  for width in reverse 1..=screen.width {
    if @first_look(part, Screen { ..screen, width }) is some(look) { return look }
  }

  none
}

fn Search.first_look(edit self, part: Part, screen: Screen) -> Look? {
  for style in Style.all {
    look = Look { style, width: screen.width, looks_around: part is not :whole | :corners }
    if @fits(part, look, screen) { return look }
  }

  none
}

fn Search.fits(edit self, part: Part, look: Look, screen: Screen) -> Bool {
  key = (part, look.style, look.width, screen.width)
  if not @heights.has(key) {
    tallest = Screen { ..screen, height: @sample.height }
    @heights[key] = drawing(@sample, @parts[Int(part)], look, tallest).map(lines => lines.size)
  }

  @heights[key] is some(height) and height <= screen.height
}

// Adds one index at a time. Columns that are side by side wait until the other axes have grown.
pub fn grown(sample: Sample, least: [List<Int>], look: Look) -> List<List<Int>> {
  var shown = copy least
  turns = samples.up_to(sample.rank).reversed()
  phases: List<List<Int>> = if is_side_by_side(sample) {
    [turns.filter(axis => axis != sample.columns_axis()), [sample.columns_axis()]]
  } else {
    [turns]
  }

  for axes in phases {
    for axis in axes {
      if sample.is_around(axis) { continue }
      all = sample.part()[axis]
      for end in [all[0], all[all.size - 1]] {
        shown = added(sample, shown, axis, end, look) else shown
      }
    }

    // A side that stops is left behind, since its later indexes aren't beside a shown one.
    for distance in 1..24 {
      for axis in axes {
        all = sample.part()[axis]
        steps = if sample.choices()[axis] is :around(center) {
          [(center, -1), (center, 1)]
        } else {
          [(all[0], 1), (all[all.size - 1], -1)]
        }

        for (from, step) in steps {
          if samples.up_to(distance).any(near => not shown[axis].has(from + step * near)) {
            continue
          }

          shown = added(sample, shown, axis, from + step * distance, look) else shown
        }
      }
    }
  }

  shown
}

pub fn is_side_by_side(sample: Sample) -> Bool {
  sample.rows_axis() >= 0 and sample.is_around(sample.columns_axis())
}

// Returns the indexes with one more, or none if that can't be added.
pub fn added(
  sample: Sample,
  shown: [List<Int>],
  axis: Int,
  index: Int,
  look: Look,
) -> List<List<Int>>? {
  if shown[axis].has(index) or not sample.part()[axis].has(index) { return none }
  var more = copy shown
  more[axis] = (shown[axis] + [index]).sorted()
  if drawing(sample, more, look, sample.screen()) is none { return none }
  opens_panel =
    is_side_by_side(sample) and panel_count(sample, more, look) > panel_count(sample, shown, look)
  if opens_panel { none } else { more }
}

pub fn panel_count(sample: Sample, shown: [List<Int>], look: Look) -> Int {
  strips = column_strips(sample, shown, look)
  margin = margin_strip(sample, shown, look, room_beside(look, strips))
  (in_panels(strips, margin, sample.screen()) else panic("they fit")).size
}

// Says whether the rows or the columns have labels.
pub fn is_labeled(sample: Sample, axis: Int, look: Look) -> Bool {
  if axis < 0 { return false }
  is_dropped =
    look.style == :no_numbers or (look.style == :no_row_numbers and axis == sample.rows_axis())
  is_needed = match sample.choices()[axis] {
    :range(first, _) => first > 0
    :around(_) => look.looks_around
    else => false
  }

  sample.labelings[axis] != :numbered or is_needed or not is_dropped
}

// Returns the label of each of an axis's shown indexes.
pub fn labels(sample: Sample, axis: Int, shown: [Int], look: Look, room: Int) -> Map<Int, Text> {
  texts = label_texts(sample, axis, shown, look, room)
  Map.of(shown, index => (index, mark_for(texts[index]) + texts[index] + mark_for(texts[index])))
}

// Returns a cell's text as it's shown, before its decimal point and from it on.
pub fn cell_parts(sample: Sample, index: [Int]) -> (Text, Text) {
  (whole, fraction) = sample.cell_parts(index)
  mark = mark_for(whole + fraction)
  (mark + whole, fraction + mark)
}

// Returns what goes on each side of a text. The samples have no other right-to-left scripts.
fn mark_for(text: Str) -> Text {
  is_marked = text.char_list().any(char => unicode.script(char) is :hebrew | :arabic)
  if is_marked { "\u{200e}" } else { "" }
}

fn label_texts(sample: Sample, axis: Int, shown: [Int], look: Look, room: Int) -> Map<Int, Text> {
  given = Map.of(shown, index => (index, sample.label(axis, index)))
  if look.style == :full or sample.labelings[axis] == :numbered { return given }
  limit = min((look.width - 2) / 2, room)
  var seen = Map.of(shown, index => (index, shortened(given[index], index, limit, false)))
  for index in confused(seen, given) {
    if seen[index] != given[index] { seen[index] = shortened(given[index], index, limit, true) }
  }

  while not confused(seen, given).is_empty() {
    for index in confused(seen, given) { seen[index] = "#{index}" }
  }

  seen
}

fn confused(seen: Map<Int, Text>, given: Map<Int, Text>) -> List<Int> {
  looks = Map.of(seen.keys(), index => (index, as_seen(seen[index])))
  seen.keys().filter(a => {
    alike = looks.keys().filter(b => looks[b] == looks[a])
    alike.any(b => given[b] != given[a]) and alike.any(b => seen[b] != given[b])
  })
}

// The samples have no other odd spaces or unseen characters.
fn as_seen(label: Str) -> Text { label.replace("\u{a0}", " ").replace("\u{200b}", "") }

// To keep a text's end, this keeps the start of its mirror image.
fn shortened(text: Text, index: Int, limit: Int, keeps_end: Bool) -> Text {
  if display_width(text) <= limit { return text }
  var short = "#{index}", kept = ""
  for word in (if keeps_end { mirrored(text) } else { text }).split(' ') {
    has_digit = word.bytes.any(byte => byte.is_digit())
    for char in word.chars {
      kept.push_char(char)
      if not has_digit and display_width(kept) < limit {
        short = if keeps_end { "…" + mirrored(kept) } else { kept + "…" }
      }
    }

    kept.add(" ")
  }

  if display_width(short) < display_width(text) { short } else { text }
}

fn mirrored(text: Str) -> Text { unicode.graphemes(text).list().reversed().join("") }

// Returns the lines, or none if they don't fit on the screen.
pub fn drawing(sample: Sample, shown: [List<Int>], look: Look, screen: Screen) -> List<Text>? {
  if is_crowded(shown, screen) { return none }
  slices = sample.slices(shown)
  rows = places(sample, shown, sample.rows_axis())
  if slices.size * rows.size > screen.height { return none }

  strips = column_strips(sample, shown, look)
  margin = margin_strip(sample, shown, look, room_beside(look, strips))
  panels = try in_panels(strips, margin, screen)
  has_header = is_labeled(sample, sample.columns_axis(), look)
  if panels.size > 1 and not has_header { return none }

  var lines = List<Text>(), omitted = 0, drawn = 0
  for slice in sample.slices(sample.part()) {
    if not slices.has(slice) {
      omitted += 1
      continue
    }

    if omitted > 0 { lines.push(slices_mark(omitted, screen.width)) }
    omitted = 0
    named = slice_labels(sample, shown, slice, look)
    for number, panel in panels {
      if slice.size > 0 {
        lines.append(try title(named, number + 1, panels.size, screen))
      } else if number > 0 {
        lines.push("")
      }

      for y in (if has_header { 0 } else { 1 })..=rows.size {
        at = if y == 0 { 0 } else { drawn * rows.size + y }
        lines.push(finished(margin[y] + panel.map(x => strips[x][at]).join("  "), screen.width))
      }
    }

    drawn += 1
  }

  if omitted > 0 { lines.push(slices_mark(omitted, screen.width)) }
  if lines.size <= screen.height { lines } else { none }
}

// The named cell comes with both pointers. The first that has room is kept, in place of a space:
// the one after it, or else the one before.
fn finished(line: Str, width: Int) -> Text {
  (before, after) = line.cut_text("►")
  (text, end) = (after else return line.trim_end()).cut_text("◄")
  rest = end else panic("it has both")
  if display_width(before + text) < width {
    return "{before}{text}◄{rest.trim_prefix(" ")}".trim_end()
  }

  if before.strip_suffix(" ") is some(start) { "{start}►{text}" } else { before + text }
}

fn in_panels(strips: [List<Text>], margin: [Text], screen: Screen) -> List<List<Int>>? {
  wrapped(strips.map(each => display_width(each[0])), 2, screen.width - display_width(margin[0]))
}

// Even single digits would take three places each, apart from the last of a line.
fn is_crowded(shown: [List<Int>], screen: Screen) -> Bool {
  var count = 1
  for indexes in shown { count *= indexes.size }
  3 * count > (screen.width + 2) * screen.height
}

// Lists the rows or the columns, with a none for each gap.
pub fn places(sample: Sample, shown: [List<Int>], axis: Int) -> List<Int?> {
  if axis < 0 { [0] } else { samples.with_gaps(sample.part()[axis], shown[axis]) }
}

// Each strip is one column of the output: its label, and then its cells in every slice. The cell
// that's named has a pointer on each side of its text, and so is two wider.
pub fn column_strips(sample: Sample, shown: [List<Int>], look: Look) -> List<List<Text>> {
  slices = sample.slices(shown)
  rows = places(sample, shown, sample.rows_axis())
  axis = sample.columns_axis()
  columns = places(sample, shown, axis)
  if not is_labeled(sample, axis, look) {
    return columns.map(column => strip(sample, slices, rows, column, ""))
  }

  named = labels(sample, axis, shown[axis], look, look.width)
  columns.map(column => strip(sample, slices, rows, column, column.map(x => named[x]) else "…"))
}

// Returns the room for a row's label beside the widest strip.
pub fn room_beside(look: Look, strips: [List<Text>]) -> Int {
  look.width - 2 - widest(strips.map(each => each[0]))
}

fn strip(
  sample: Sample,
  slices: [List<Int>],
  rows: [Int?],
  column: Int?,
  heading: Text,
) -> List<Text> {
  parts: List<(Text, Text)> = slices.flat_map(slice => rows.map(row => match (row, column) {
    (some(y), some(x)) => cell_parts(sample, sample.index_of(slice, y, x))
    (some(_), none) => ("…", "")
    (none, some(_)) => ("⋮", "")
    (none, none) => ("⋱", "")
  }))

  // The marks have no say in the width, and go as near the point as it lets them.
  right = widest(parts.map(part => part.1))
  left = widest(parts.map(part => if is_mark(part.0) { "" } else { part.0 }))
  width = max(max(left + right, display_width(heading)), 1)
  texts = [heading] + parts.map(part => if is_mark(part.0) and width == right {
    unicode.pad_end(part.0, right)
  } else {
    part.0 + unicode.pad_end(part.1, right)
  })

  var padded = texts.map(text => unicode.pad_start(text, width))
  if sample.named_cell() is some(named) and column is some(x) {
    is_named = slices.flat_map(slice => rows.map(row => {
      row is some(y) and sample.index_of(slice, y, x) == named
    }))

    if is_named.find(true) is some(at) {
      edit text = padded[1 + at]
      end = text.size - (right - display_width(parts[at].1))
      text.insert(end, "◄")
      text.insert(end - parts[at].0.size - parts[at].1.size, "►")
    }
  }

  padded
}

pub fn is_mark(text: Str) -> Bool { text == "…" or text == "⋮" or text == "⋱" }

// Returns what each line of a panel starts with, beginning with the line of the columns' labels.
fn margin_strip(sample: Sample, shown: [List<Int>], look: Look, room: Int) -> List<Text> {
  axis = sample.rows_axis()
  rows = places(sample, shown, axis)
  if not is_labeled(sample, axis, look) { return List.filled(1 + rows.size, "") }
  named = labels(sample, axis, shown[axis], look, room)
  texts: List<Text> = [""] + rows.map(row => row.map(y => named[y]) else "⋮")
  if texts.all(text => text == "" or text == "⋮") { return texts.map(_ => "  ") }
  width = widest(texts)
  texts.map(text => unicode.pad_start(text, width) + "  ")
}

pub fn slice_labels(sample: Sample, shown: [List<Int>], slice: [Int], look: Look) -> List<Text> {
  var named = List<Text>.filled(sample.rank, ":")
  for at, axis in sample.title_axes() {
    named[axis] = labels(sample, axis, shown[axis], look, look.width)[slice[at]]
  }

  named
}

fn title(named: [Text], panel: Int, panels: Int, screen: Screen) -> List<Text>? {
  parts = "[{named.join(",\n")}]".lines()
  runs = try wrapped(parts.map(part => display_width(part)), 1, screen.width)
  var lines = runs.map(run => run.map(at => parts[at]).join(" "))
  counted = "{lines[lines.size - 1]} panel {panel} of {panels}"
  if panels > 1 and display_width(counted) <= screen.width { lines[lines.size - 1] = counted }
  lines
}

fn slices_mark(count: Int, width: Int) -> Text {
  counted = "⋮ {count.with_noun("slice", "slices")} omitted"
  if display_width(counted) <= width { counted } else { "⋮" }
}

// Lists the positions of the items on each line, or returns none if one is too wide.
fn wrapped(widths: [Int], spacing: Int, room: Int) -> List<List<Int>>? {
  var lines = List<List<Int>>(), used = room
  for at, width in widths {
    if width > room { return none }
    used += spacing + width
    if used > room {
      lines.push([])
      used = width
    }

    lines[lines.size - 1].push(at)
  }

  lines
}

fn widest(texts: [Text]) -> Int {
  texts.map(text => display_width(text)).max() else panic("there are none")
}
