// Generated arrays, whose cells and labels say where they belong. These helpers call nothing of the
// package's but the functions that show an array.
import glance { Axis, Choice, Screen, View }
import random

pub type Length = Int where 1 <= it <= 24
pub type Rank = Int where 0 <= it <= 5
type Width = Int where 1 <= it <= 70
pub type Height = Int where 1 <= it <= 45

pub type Labeling =
  | short
  | numbered
  | worded
  | wide
  | dated
  | blank
  | similar
  | hebrew
  | pasted
  | lopsided

pub type Numbers = decimals | mixed | digits | fractions | sparse | uneven | arabic

// A choice for an axis of any size, into which its numbers are wrapped.
pub type Cut = uncut | range(u8, u8) | fixed(u8) | around(u8)

pub data Sample {
  lengths: [Length; 5],
  rank: Rank,
  width: Width,
  height: Height,
  seed: u8,
  labelings: [Labeling; 5] = [:short; 5],
  numbers: Numbers = :decimals,
  cuts: [Cut; 5] = [:uncut; 5],
}

// Only the last three axes are long, so that the tests can visit every cell.
pub fn Sample.shape(self) -> List<Int> {
  List.filled_by(@rank, axis => if axis < @rank - 3 {
    @lengths[axis] % 3 + 1
  } else {
    @lengths[axis]
  })
}

pub fn Sample.uncut(self) -> Sample { Sample { ..self, cuts: [:uncut; 5] } }

pub fn Sample.choices(self) -> List<Choice> {
  shape = @shape()
  List.filled_by(@rank, axis => match @cuts[axis] {
    :uncut => :all
    :range(a, b) => {
      (one, other) = (Int(a) % shape[axis], Int(b) % shape[axis])
      :range(min(one, other), max(one, other) + 1)
    }
    :fixed(index) => :fixed(Int(index) % shape[axis])
    :around(index) => :around(Int(index) % shape[axis])
  })
}

// Lists the indexes of each axis that belong to the part.
pub fn Sample.part(self) -> List<List<Int>> {
  (shape, choices) = (@shape(), @choices())
  List.filled_by(@rank, axis => up_to(shape[axis]).filter(index => match choices[axis] {
    :all | :around(_) => true
    :range(start, end) => start <= index < end
    :fixed(only) => index == only
  }))
}

pub fn Sample.is_around(self, axis: Int) -> Bool { axis >= 0 and @cuts[axis] is :around(_) }

// Returns the index of the cell that the choices name.
pub fn Sample.named_cell(self) -> List<Int>? {
  choices = @choices()
  index: List<Int> = choices.filter_map(choice => match choice {
    :around(at) | :fixed(at) => at
    else => none
  })

  if index.size == @rank and choices.any(choice => choice is :around(_)) { index } else { none }
}

// These are -1 if there's no such axis.
pub fn Sample.columns_axis(self) -> Int { @free_axes().reversed().get(0) else -1 }
pub fn Sample.rows_axis(self) -> Int { @free_axes().reversed().get(1) else -1 }

fn Sample.free_axes(self) -> List<Int> { up_to(@rank).filter(axis => @cuts[axis] is not :fixed(_)) }

pub fn Sample.title_axes(self) -> List<Int> {
  (rows, columns) = (@rows_axis(), @columns_axis())
  up_to(@rank).filter(axis => axis != rows and axis != columns)
}

// Lists the slices that some indexes make. Each has an index for every axis in the title.
pub fn Sample.slices(self, indexes: [List<Int>]) -> List<List<Int>> {
  product(@title_axes().map(axis => indexes[axis]))
}

pub fn Sample.index_of(self, slice: [Int], row: Int, column: Int) -> List<Int> {
  var index = copy slice
  for (axis, place) in [(@rows_axis(), row), (@columns_axis(), column)] {
    if axis >= 0 { index.insert(axis, place) }
  }

  index
}

// Returns a cell's text before its decimal point, and from it on. Most cells hold their position in
// the array, and their fractions vary in length.
pub fn Sample.cell_parts(self, index: [Int]) -> (Text, Text) {
  var position = 0
  for axis, size in @shape() { position = position * size + index[axis] }
  choice = (position * 7 + Int(@seed)) % 23
  fraction = ".{"5".repeat(1 + choice / 7)}"
  match @numbers {
    :decimals => ("{position}", fraction)
    :digits => ("{position % 10}", "")
    :fractions => ("", ".{position}")
    :sparse => (if position % 3 == Int(@seed) % 3 { "{position}" } else { "" }, "")
    :uneven => ("{position}", if choice == 0 { ".{"3".repeat(@width / 2)}" } else { "" })
    :arabic => (if choice % 3 == 0 { "{position}" } else { "٣{position}" }, fraction)
    :mixed => match choice % 8 {
      0 => ("-{position}", fraction)
      1 => ("{position}", "")
      2 => ("-{position}", "")
      3 => ("NaN", "")
      4 => ("円{position}", fraction)
      5 => ("{position}", "e-7")
      6 => ((position * 1000).with_commas(), " 円")
      else => ("{position}", fraction)
    }
  }
}

pub fn Sample.cell(self, index: [Int]) -> Text {
  (whole, fraction) = @cell_parts(index)
  whole + fraction
}

// The first axis's labels have an "a" in them, the second's a "b", and so on.
fn label_text(labeling: Labeling, axis: Int, index: Int) -> Text {
  letter = "abcde"[axis..=axis]
  match labeling {
    :short => "{letter}{index}"
    :numbered => "{index}"
    :worded => "{letter}ay no{index} of {"long ".repeat(index % 4)}names"
    :wide => "{letter}{"東京都".repeat(index % 3)}e\u{301} {index}"
    :dated => "2027-01-{index.zero_pad(2)}{letter}"
    :blank => ""
    :hebrew => "{letter}{index} {["חיפה", "by the port of אילת", "north"][index % 3]}"
    :pasted => "{letter}{["i", "\u{200b}i"][index % 2]}r{[" ", "\u{a0}"][index / 2 % 2]}by the {["wall", "door", "roof"][index % 3]}"
    :lopsided =>
      "{letter}{index}{" and more".repeat(if index % 5 == 1 { 2 + index % 4 } else { 0 })}"
    :similar => if index % 7 == 4 {
      "#{index + 1}"
    } else {
      "{letter}ir by the {["north", "south"][index / 3 % 2]} {["wall", "door", "wall 2"][index % 3]}"
    }
  }
}

pub fn Sample.label(self, axis: Int, index: Int) -> Text {
  label_text(@labelings[axis], axis, index)
}

pub fn Sample.screen(self) -> Screen { Screen { width: @width, height: @height } }

pub fn Sample.view(self) -> View { @view_on(@screen()) }

pub fn Sample.view_on(self, screen: Screen) -> View {
  shape = @shape()
  is_cut = @cuts[..@rank].any(cut => cut != :uncut)
  if @labelings[..@rank].all(labeling => labeling == :numbered) {
    if is_cut {
      return glance.show_part(shape, @choices(), screen, index => @cell(index))
    }

    return glance.show(shape, screen, index => @cell(index))
  }

  axes = List.filled_by(@rank, axis => if @labelings[axis] == :numbered {
    Axis.numbered(shape[axis])
  } else if (axis + Int(@seed)) % 2 == 0 {
    Axis.labeled_by(shape[axis], label_text(@labelings[axis], axis, _))
  } else {
    Axis.labeled(List.filled_by(shape[axis], index => @label(axis, index)))
  })

  if is_cut {
    return glance.show_labeled_part(axes, @choices(), screen, index => @cell(index))
  }

  glance.show_labeled(axes, screen, index => @cell(index))
}

// Lists the indexes of each axis of a part that a view doesn't say it omitted.
pub fn kept(part: [List<Int>], view: View) -> List<List<Int>> {
  List.filled_by(part.size, axis => part[axis].filter(index => {
    not view.omitted.any(range => range.axis == axis and range.start <= index < range.end)
  }))
}

pub fn up_to(size: Int) -> List<Int> { List.filled_by(size, index => index) }

pub fn product(choices: [List<Int>]) -> List<List<Int>> {
  var all: List<List<Int>> = [[]]
  for indexes in choices {
    all = all.flat_map(start => indexes.map(index => start + [index]))
  }

  all
}

// Puts a none in place of each run of items that aren't kept.
pub fn with_gaps<T: Copy + Equal + Owned>(items: [T], shown: [T]) -> List<T?> {
  var listed = items.map(item => if shown.has(item) { some(item) } else { none })
  listed.dedup()
  listed
}

// Draws samples evenly, since generated numbers lean toward the ends of their ranges. They all have
// short labels and plain decimals.
pub fn spread(rng_seed: u64, count: Int) -> List<Sample> {
  var rng = random.new(rng_seed)
  List.filled_by(count, _ => {
    longest = [3, 8, 24][rng.below(3)]
    var lengths: [Length; 5] = [1; 5]
    for edit length in lengths { length = 1 + rng.below(longest) }
    Sample {
      lengths,
      rank: rng.below(6),
      width: 1 + rng.below(70),
      height: 1 + rng.below(45),
      seed: u8(rng.below(256)),
    }
  })
}

// Draws samples with every kind of label and cell. Half have a cramped screen, and half of the axes
// are numbered, since that's where labels give way.
pub fn varied(rng_seed: u64, count: Int) -> List<Sample> {
  var rng = random.new(rng_seed + 1000), drawn = spread(rng_seed, count)
  for edit sample in drawn {
    sample.numbers = Numbers.all[rng.below(Numbers.all.size)]
    for edit labeling in sample.labelings {
      labeling = if rng.below(2) == 0 {
        :numbered
      } else {
        Labeling.all[rng.below(Labeling.all.size)]
      }
    }

    if rng.below(2) == 0 {
      sample.width = 1 + rng.below(30)
      sample.height = 1 + rng.below(12)
    }
  }

  drawn
}

// Gives each axis of the samples a choice of any kind.
pub fn cut(rng_seed: u64, take drawn: List<Sample>) -> List<Sample> {
  var rng = random.new(rng_seed + 2000), all = drawn
  for edit sample in all {
    for edit each in sample.cuts {
      (a, b) = (u8(rng.below(256)), u8(rng.below(256)))
      kinds: List<Cut> = [:uncut, :range(a, b), :fixed(a), :around(a)]
      each = kinds[rng.below(kinds.size)]
    }
  }

  all
}
