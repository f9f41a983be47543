fn run_sizes(widths: [Size], room: Int) -> List<Int>? {
  (try wrap(widths, 2, room)).map(run => run.end - run.start)
}

test "each run takes as many items as fit" {
  expect run_sizes([3, 3, 3, 3, 3], 13) == [3, 2]
  expect run_sizes([3, 3, 3, 3, 3], 12) == [2, 2, 1]
  expect run_sizes([3, 8, 1, 1], 8) == [1, 1, 2]
  expect run_sizes([3, 3], Int.max_value()) == [2]
}

test "an item that's too wide is never squeezed in" { expect run_sizes([3, 9, 3], 8) is none }
