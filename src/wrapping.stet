// Wraps a row of items, such as columns or the parts of a title, to a width.

// The items from `start` up to, but not including, `end`.
pub data Run { start: Size, end: Size } where start < end

// Splits items of these widths into as few runs as will fit in `room`, with `spacing` between the
// items of a run. Returns none if an item doesn't fit even by itself.
pub fn wrap(widths: [Size], spacing: u8, room: Int) -> List<Run>? {
  claim (result is none) == widths.any(width => width > room)
  claim if result is some(runs) { covers(runs, widths.size) }
  claim if result is some(runs) {
    every run in runs { width_of(widths[run.start..run.end], spacing) <= room }
  }

  // A run only ends where the next item wouldn't fit.
  claim if result is some(runs) {
    every run in runs {
      run.end == widths.size or width_of(widths[run.start..=run.end], spacing) > room
    }
  }

  var runs = List<Run>(), start = 0
  while start < widths.size {
    if widths[start] > room { return none }
    var end = start + 1, spare = room - widths[start]
    while end < widths.size and spacing + widths[end] <= spare {
      invariant 0 <= spare and spare == room - width_of(widths[start..end], spacing)

      spare -= spacing + widths[end]
      end += 1
    }

    runs.push(Run { start, end })
    start = end
  }

  runs
}

// The runs hold each of the first `count` items once, in order.
pub spec fn covers(runs: [Run], count: Int) -> Bool {
  (every at, run in runs {
    run.end <= count and run.start == if at == 0 { 0 } else { runs[at - 1].end }
  }) and count == if runs.size == 0 { 0 } else { runs[runs.size - 1].end }
}

pub spec fn width_of(widths: [Size], spacing: Int) -> Int {
  widths.sum() + spacing * (widths.size - 1)
}
