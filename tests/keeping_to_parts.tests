// Checks the rules that must hold of every part. This asks nothing of the model.
import glance { Choice, Screen, View }
import ./samples { Sample }

fn expect_looks_around(sample: Sample) {
  view = sample.view()
  kept = samples.kept(sample.part(), view)
  var all = copy sample
  for axis, choice in sample.choices() {
    :around(center) = choice else continue
    all.cuts[axis] = :uncut
    expect kept[axis].has(center) or view.lines == ["…"] and kept.all(each => each.is_empty())
  }

  expect view.is_whole == all.view().is_whole
  if view.is_whole {
    lines: List<Text> = view.lines.map(line => if sample.named_cell() is none {
      line
    } else {
      line.replace("◄", " ").replace("►", " ").trim_end()
    })

    expect View { ..view, lines } == all.view()
  }

  order = view.omitted.map(range => (range.axis, range.start))
  expect order.is_sorted()
}

test "an index that I look around is shown if any cell is, and a whole view is that of all but for the pointer" (
  sample: Sample,
) {
  expect_looks_around(sample)
}

test "looking around keeps my index, and a whole view, with every kind of label and cell" {
  for sample in samples.cut(12, samples.varied(12, 2000)) { expect_looks_around(sample) }
}

test "choosing all of every axis is the same as not choosing" {
  for sample in samples.varied(13, 300) {
    var ranges = copy sample
    for axis, size in sample.shape() { ranges.cuts[axis] = :range(0, u8(size - 1)) }
    (shape, screen) = (sample.shape(), sample.screen())
    expect ranges.view() == sample.view()
    expect glance.show_part(shape, shape.map(_ => Choice.all), screen, index => sample.cell(index))
      == glance.show(shape, screen, index => sample.cell(index))
  }
}

test "no choices can cause a panic, and bad ones cost no cell" (choices: [Choice; 3], rank: u8) {
  shape: List<Int> = [each(0, 9), Int.max_value(), 2]
  var calls = 0
  screen = Screen { width: 40, height: 9 }
  _ = glance.show_part(shape[..rank % 4], choices[..each(0..=3)], screen, _ => {
    calls += 1
    "7"
  }) catch _ {
    expect calls == 0
  }
}
