// Checks that as much is shown as there's room for, and that it's drawn as the model draws it.
import glance { Axis, Screen }
import unicode
import ./model
import ./samples { Cut, Labeling, Sample }

fn expect_full(sample: Sample) {
  view = sample.view()
  part = sample.part()
  kept = samples.kept(part, view)
  (least, look) = model.start(sample) else {
    expect view.lines == ["…"] and not view.is_whole
    return
  }

  expect view.is_whole == (least == part)
  for axis, indexes in least { expect indexes.all(index => kept[axis].has(index)) }
  expect model.drawing(sample, kept, look, sample.screen()) == view.lines
  if model.is_side_by_side(sample) {
    expect model.panel_count(sample, kept, look) <= model.panel_count(sample, least, look)
  }

  // One more index, beside any that's shown or at a far end, would be too many.
  for range in view.omitted {
    for index in [range.start, range.end - 1] {
      is_beside = kept[range.axis].any(other => (other - index).abs() == 1)
      if sample.is_around(range.axis) and not is_beside { continue }
      expect model.added(sample, kept, range.axis, index, look) is none
    }
  }
}

test "the whole array is shown if it fits, or else its corners and all that can be added" (
  sample: Sample,
) {
  expect_full(sample.uncut())
}

test "as much as fits is shown, on an even spread of arrays and screens" {
  for sample in samples.spread(2, 300) { expect_full(sample) }
}

test "as much as fits is shown of arrays with every kind of label and cell" {
  for sample in samples.varied(3, 2000) { expect_full(sample) }
}

test "as much as fits is shown of a part of an array" (sample: Sample) { expect_full(sample) }

test "as much as fits is shown of parts with every kind of label and cell" {
  for sample in samples.cut(8, samples.varied(8, 2000)) { expect_full(sample) }
}

// Drawn samples seldom have a screen on which labels come from a smaller one.
test "as much as fits is shown of small arrays with long labels, on every small screen" {
  (lengths, rank): ([samples.Length; 5], samples.Rank) =
    each(([5, 1, 1, 1, 1], 1), ([5, 5, 1, 1, 1], 2), ([3, 2, 4, 1, 1], 3))

  labelings: [Labeling; 5] = each(
    [:dated; 5],
    [:similar; 5],
    [:numbered, :worded, :worded, :short, :short],
    [:similar, :numbered, :dated, :short, :short],
  )

  height: samples.Height = each(2, 5, 6, 9, 14)
  for width in 1..=50 {
    expect_full(Sample { lengths, rank, width, height, seed: 0, labelings, numbers: :digits })
  }
}

test "as much as fits is shown of small parts with long labels, on every small screen" {
  cuts: [Cut; 5] = each(
    [:fixed(2), :uncut, :fixed(1), :range(1, 5), :uncut],
    [:range(1, 2), :fixed(0), :fixed(3), :around(2), :uncut],
    [:fixed(1), :around(1), :uncut, :fixed(4), :uncut],
  )

  labelings: [Labeling; 5] = each([:dated; 5], [:similar, :numbered, :worded, :numbered, :short])
  (lengths, height): ([samples.Length; 5], samples.Height) = ([2, 3, 4, 6, 1], each(3, 6, 9))
  for width in 1..=50 {
    expect_full(Sample {
      lengths,
      rank: 4,
      width,
      height,
      seed: 0,
      labelings,
      numbers: :digits,
      cuts,
    })
  }
}

// Labels that are shortened can get narrower as indexes are added, so these samples have none.
test "the axes of a part take their turns as they would one index at a time" {
  for sample in samples.cut(9, samples.varied(9, 1500)) {
    (least, look) = model.start(sample) else continue
    if look.style != :full and sample.labelings.any(each => each is not :numbered | :short) {
      continue
    }

    expect samples.kept(sample.part(), sample.view()) == model.grown(sample, least, look)
  }
}

test "an array is whole on a screen of just the size that it takes" (sample: Sample) {
  shape = sample.shape().map(size => min(size, 7))
  roomy = glance.show(
    shape,
    Screen { width: 20 + sample.width, height: Int.max_value() },
    index => sample.cell(index),
  )
  width = roomy.lines.map(line => unicode.display_width(line)).max() else panic("there are lines")

  // A single value that's blank still takes a column.
  snug = Screen { width: max(width, 1), height: roomy.lines.size }
  expect roomy.is_whole and glance.show(shape, snug, index => sample.cell(index)).is_whole
}

type Few = Int where 1 <= it <= 10
type Width = Int where 6 <= it <= 60

// This asks nothing of the model, which could share a wrong rule about labels. With up to ten rows,
// any label can be as short as "#9", which leaves all but four columns for the cells.
test "given enough lines, no label keeps a cell off the screen" (
  names: [Text; 3],
  lengths: [Few; 3],
  rank: Few,
  width: Width,
  spare: [u8; 2],
) {
  shape = List.filled_by(1 + rank % 3, axis => {
    name = names[axis] + each("", " of long names", " 2027-01-07T12:00")
    Axis.labeled(List.filled(lengths[axis], name))
  })

  view = glance.show_labeled(shape, Screen { width, height: Int.max_value() }, index => {
    "7".repeat(max(width - 4 - Int(spare[index.sum() % 2]), 1))
  })

  expect view.is_whole
}
