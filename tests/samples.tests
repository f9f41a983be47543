// Generated arrays, whose cells and labels say where they belong. These helpers call nothing of the
// package's but `show_labeled`.
import glance { Axis, Screen, View }
import random

type Length = Int where 1 <= it <= 24
type Rank = Int where 0 <= it <= 5
type Width = Int where 1 <= it <= 70
type Height = Int where 1 <= it <= 45

pub data Sample { lengths: [Length; 5], rank: Rank, width: Width, height: Height, seed: u8 }

// Only the last three axes are long, so that the tests can visit every cell.
pub fn Sample.shape(self) -> List<Int> {
  List.filled_by(@rank, axis => if axis < @rank - 3 {
    @lengths[axis] % 3 + 1
  } else {
    @lengths[axis]
  })
}

// A cell's whole part is its position in the array, and its fraction varies in length.
pub fn Sample.cell(self, index: [Int]) -> Text {
  var position = 0
  for axis, size in @shape() { position = position * size + index[axis] }
  "{position}.{"5".repeat(1 + (position * 7 + Int(@seed)) % 23 / 7)}"
}

// The first axis has a0, a1 and so on, and the second has b0, b1. None of these can be shortened.
pub fn label(axis: Int, index: Int) -> Text { "{"abcde"[axis..=axis]}{index}" }

pub fn Sample.view(self) -> View {
  shape = @shape()
  axes = List.filled_by(@rank, axis => Axis.labeled_by(shape[axis], label(axis, _)))
  glance.show_labeled(axes, Screen { width: @width, height: @height }, index => @cell(index))
}

// Lists the indexes of each axis that a view doesn't say it omitted.
pub fn kept(shape: [Int], view: View) -> List<List<Int>> {
  List.filled_by(shape.size, axis => up_to(shape[axis]).filter(index => {
    not view.omitted.any(range => range.axis == axis and range.start <= index < range.end)
  }))
}

pub fn up_to(size: Int) -> List<Int> { List.filled_by(size, index => index) }

pub fn product(choices: [List<Int>]) -> List<List<Int>> {
  var all: List<List<Int>> = [[]]
  for indexes in choices {
    all = all.flat_map(start => indexes.map(index => start + [index]))
  }

  all
}

// Puts a none in place of each run of items that aren't kept.
pub fn with_gaps<T: Copy + Equal + Owned>(items: [T], shown: [T]) -> List<T?> {
  var listed = items.map(item => if shown.has(item) { some(item) } else { none })
  listed.dedup()
  listed
}

// Draws samples evenly, since generated numbers lean toward the ends of their ranges.
pub fn spread(rng_seed: u64, count: Int) -> List<Sample> {
  var rng = random.new(rng_seed)
  List.filled_by(count, _ => {
    longest = [3, 8, 24][rng.below(3)]
    var lengths: [Length; 5] = [1; 5]
    for edit length in lengths { length = 1 + rng.below(longest) }
    Sample {
      lengths,
      rank: rng.below(6),
      width: 1 + rng.below(70),
      height: 1 + rng.below(45),
      seed: u8(rng.below(256)),
    }
  })
}
