fn counts(picks: [Pick]) -> List<Int> { picks.map(pick => pick.count()) }

fn cell_count(picks: [Pick]) -> Int {
  var total = 1
  for pick in picks { total *= pick.count() }
  total
}

fn start_of(sizes: [Count], start: Start) -> List<Pick> {
  start.picks_in(sizes.map(size => Span { size }))
}

fn shared(sizes: [Count], most_cells: Int) -> List<Int> {
  counts(grow(start_of(sizes, :first_cell), picks => cell_count(picks) <= most_cells))
}

test "long axes get equal shares, and a short one leaves the rest to the others" {
  expect shared([1000, 1000, 1000], 216) == [6, 6, 6]
  expect shared([1000, 2, 1000], 200) == [10, 2, 10]
  expect shared([3, 4], 99) == [3, 4]
}

test "one end goes on when the other is stuck" {
  picks = grow(
    start_of([100], :corners),
    tried => tried[0].count_on(:front) <= 2 and tried[0].count() <= 90,
  )
  expect picks == [Pick { size: 100, showing: :ends(2, 88) }]
}

test "an end that stopped goes on if a later index makes room for it" {
  picks = grow(start_of([100, 100], :corners), tried => {
    tried[1].count() <= 10 and tried[0].count() <= if tried[1].count() < 10 { 3 } else { 20 }
  })

  expect counts(picks) == [20, 10]
}

test "a large screen takes few tries" {
  var tries = 0
  picks = grow(start_of([Int.max_value()], :corners), tried => {
    tries += 1
    tried[0].count() <= 1_000_001
  })

  expect counts(picks) == [1_000_001] and tries < 50
}

// The plain version adds one index at a time.
fn grow_slowly(start: [Pick], fits: fn([Pick]) -> Bool) -> List<Pick> {
  var picks = copy start
  for round in 1..=(start.map(pick => pick.size).max() else 0) {
    for axis in reverse 0..picks.size {
      for side in Side.all {
        size = picks[axis].size
        :ends(head, tail) = picks[axis].showing else panic("no axis is fixed or looked around")
        if head + tail == size or (if side == :front { head } else { tail }) != round - 1 {
          continue
        }

        var next = copy picks
        next[axis] = if side == :front {
          Pick { size, showing: :ends(round, tail) }
        } else {
          Pick { size, showing: :ends(head, round) }
        }

        if fits(next) { picks = next }
      }
    }
  }

  picks
}

type Length = Int where 1 <= it <= 40
type SmallStart = Start where it != :whole

test "skipping rounds gives what adding one index at a time does" (
  sizes: [Length; 3],
  start: SmallStart,
  spare: u16,
) {
  first = start_of(sizes.map(size => Count(size)), start)
  most_cells = 8 + Int(spare) % 5000
  fast = grow(first, picks => cell_count(picks) <= most_cells)
  slow = grow_slowly(first, picks => cell_count(picks) <= most_cells)
  expect fast.map(pick => pick.slots()) == slow.map(pick => pick.slots())
}
