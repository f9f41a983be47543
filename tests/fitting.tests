// Checks that as much is shown as there's room for, against a plain count of the lines it takes.
import glance { Screen }
import ./samples { Sample, label }

// Counts the lines that items of these widths are wrapped into, or returns none if one is too wide.
fn wrapped_lines(widths: [Int], spacing: Int, room: Int) -> Int? {
  var lines = 1, used = -spacing
  for width in widths {
    if width > room { return none }
    used += spacing + width
    if used > room { (lines, used) = (lines + 1, width) }
  }

  lines
}

fn widest(texts: [Text]) -> Int {
  texts.map(text => text.size).max() else panic("there are none")
}

fn column_width(sample: Sample, shown: [List<Int>], column: Int) -> Int {
  last = sample.rank - 1
  texts = samples.product(shown[..last]).map(start => sample.cell(start + [column]))
  wholes = texts.map(text => "{text.cut('.').0}")
  fractions = texts.map(text => ".{text.cut('.').1 else ""}")
  max(widest(wholes) + widest(fractions), label(last, column).size)
}

fn lines_needed(sample: Sample, shown: [List<Int>]) -> Int? {
  rank = sample.rank
  if rank == 0 {
    return wrapped_lines([sample.cell([]).size], 0, sample.width)
  }

  all = sample.shape().map(samples.up_to)
  widths = samples.with_gaps(all[rank - 1], shown[rank - 1])
    .map(column => column.map(index => column_width(sample, shown, index)) else 1)
  margin = if rank == 1 { 0 } else { widest(shown[rank - 2].map(row => label(rank - 2, row))) + 2 }
  panels = try wrapped_lines(widths, 2, sample.width - margin)
  rows = if rank == 1 { 1 } else { samples.with_gaps(all[rank - 2], shown[rank - 2]).size }
  if rank <= 2 { return panels * (1 + rows) + panels - 1 }

  var lines = 0
  for entry in samples.with_gaps(
    samples.product(all[..rank - 2]),
    samples.product(shown[..rank - 2]),
  ) {
    if entry is some(slice) {
      parts = List.filled_by(
        slice.size,
        axis => label(axis, slice[axis]).size + if axis == 0 { 2 } else { 1 },
      )
      lines += panels * ((try wrapped_lines(parts + [2, 2], 1, sample.width)) + 1 + rows)
    } else {
      lines += 1
    }
  }

  lines
}

fn fits(sample: Sample, shown: [List<Int>]) -> Bool {
  lines_needed(sample, shown) is some(lines) and lines <= sample.height
}

fn expect_full(sample: Sample) {
  view = sample.view()
  shape = sample.shape()
  kept = samples.kept(shape, view)
  expect view.is_whole == fits(sample, shape.map(samples.up_to))

  corners = shape.map(size => samples.up_to(size).filter(index => index == 0 or index == size - 1))
  if fits(sample, corners) {
    expect view.omitted.all(range => range.start > 0 and range.end < shape[range.axis])
  }

  if view.lines == ["…"] {
    expect not fits(sample, shape.map(_ => [0])) and not fits(sample, shape.map(size => [size - 1]))
    return
  }

  // One more index, at either end of any omitted range, would be too many.
  for range in view.omitted {
    for index in [range.start, range.end - 1] {
      var more = copy kept
      more[range.axis].push(index)
      expect not fits(sample, more)
    }
  }
}

test "the whole array is shown if it fits, or else its corners and all that can be added" (
  sample: Sample,
) {
  expect_full(sample)
}

test "the same holds of an even spread of arrays and screens" {
  for sample in samples.spread(2, 300) { expect_full(sample) }
}

test "an array is whole on a screen of just the size that it takes" (sample: Sample) {
  shape = sample.shape().map(size => min(size, 7))
  roomy = glance.show(
    shape,
    Screen { width: 20 + sample.width, height: Int.max_value() },
    index => sample.cell(index),
  )
  snug = Screen { width: widest(roomy.lines), height: roomy.lines.size }
  expect roomy.is_whole and glance.show(shape, snug, index => sample.cell(index)).is_whole
}
