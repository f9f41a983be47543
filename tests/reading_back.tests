// Reads the output as a person would, and checks it against the array and the omitted ranges.
import glance { Axis, Screen }
import unicode
import ./samples { Sample }

// `end` is the screen column just after the word.
data Word { text: Text, end: Int }

fn words_of(line: Str) -> List<Word> {
  var words = List<Word>(), column = 0
  for part in line.split(' ') {
    column += part.char_count()
    if not part.is_empty() { words.push(Word { text: part, end: column }) }
    column += 1
  }

  words
}

// Takes the lines in order. It remembers where each column's decimal points were first seen.
type Reader { lines: List<Text>, at: Size = 0, points: Map<Int, Int> = Map() }

fn Reader.next(edit self) -> Text {
  @at += 1
  @lines[@at - 1]
}

fn Reader.expect_title(edit self, slice: [Int]) {
  var title = @next()
  while not title.contains("]") { title.add(" {@next()}") }
  labels = List.filled_by(slice.size, axis => label(axis, slice[axis]))
  expect title.cut_text(" panel ").0 == "[{labels.join(", ")}, :, :]"
}

// Reads one panel, which must hold the next of the columns, and returns how many it holds.
fn Reader.expect_panel(
  edit self,
  sample: Sample,
  slice: [Int],
  rows: [Int?],
  remaining: [Int?],
) -> Int {
  header = words_of(@next())
  columns = remaining[..header.size]
  expect header.map(word => word.text)
    == columns.map(column => label_or("…", sample.rank - 1, column))

  for row in rows {
    var words = words_of(@next())
    if sample.rank >= 2 {
      expect words.remove(0).text == label_or("⋮", sample.rank - 2, row)
    }

    expect words.size == columns.size
    for at, word in words {
      expect word.end <= header[at].end and (at == 0 or word.end > header[at - 1].end)
      match (row, columns[at]) {
        (some(y), some(x)) => {
          expect word.text == sample.cell((slice + [y, x]).last_items(sample.rank))
          point = word.end - (word.text.size - word.text.cut('.').0.size)
          expect @points.get_or_insert(x, point) == point
        }
        (some(_), none) => expect word.text == "…"
        (none, some(_)) => expect word.text == "⋮"
        (none, none) => expect word.text == "⋱"
      }
    }
  }

  columns.size
}

fn label(axis: Int, index: Int) -> Text { "{"abcde"[axis..=axis]}{index}" }

fn label_or(mark: Text, axis: Int, index: Int?) -> Text {
  index.map(each => label(axis, each)) else mark
}

fn expect_faithful(sample: Sample) {
  view = sample.view()
  shape = sample.shape()
  kept = samples.kept(shape, view)
  expect view.lines.size <= sample.height
    and view.lines.all(line => line.char_count() <= sample.width)
  expect view.omitted.all(range => 0 <= range.start < range.end <= shape[range.axis])
  if view.lines == ["…"] {
    expect not view.is_whole and kept.all(indexes => indexes.is_empty())
    return
  }

  expect view.is_whole == view.omitted.is_empty()
  if sample.rank == 0 {
    expect view.lines == [sample.cell([])]
    return
  }

  all = shape.map(samples.up_to)
  outer = max(sample.rank - 2, 0)
  columns = samples.with_gaps(all[sample.rank - 1], kept[sample.rank - 1])
  rows: List<Int?> = if sample.rank == 1 { [0] } else { samples.with_gaps(all[outer], kept[outer]) }
  var reader = Reader { lines: view.lines }
  for entry in samples.with_gaps(samples.product(all[..outer]), samples.product(kept[..outer])) {
    slice = entry else {
      expect reader.next().starts_with("⋮")
      continue
    }

    var done = 0
    while done < columns.size {
      if outer > 0 { reader.expect_title(slice) } else if done > 0 { expect reader.next() == "" }
      done += reader.expect_panel(sample, slice, rows, columns[done..])
    }
  }

  expect reader.at == view.lines.size
}

test "every cell is whole and in its place, or omitted and marked" (sample: Sample) {
  expect_faithful(Sample { ..sample, labelings: [:short; 5], numbers: :decimals })
}

test "the same holds of an even spread of arrays and screens" {
  for sample in samples.spread(1, 400) { expect_faithful(sample) }
}

type Side = Int where 0 <= it <= 30

test "no text can overflow the screen" (texts: [Text; 3], width: Side, height: Side, rank: u8) {
  shape = List.filled(rank % 4, Axis.labeled(texts.list()))
  view = glance.show_labeled(shape, Screen { width, height }, index => texts[index.sum() % 3])
  printed = "{view}".lines()
  expect printed.size <= height and printed.all(line => unicode.display_width(line) <= width)
  expect view.lines.all(line => not line.char_list().any(char => char.is_unsafe_to_print()))
}
