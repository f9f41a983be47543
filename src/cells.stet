// Measures cells, and lines up their decimal points in a column.
import unicode
import ./directions

// One cell's text. `left` and `right` are its widths on screen before and from its decimal point.
pub type Cell { pub readonly text: Text, left: Size, right: Size, is_mark: Bool = false }

pub fn Cell.new(formatted: Str) -> Cell {
  claim result.text == directions.marked(printable(formatted))
  claim result.left + result.right == unicode.display_width(result.text)

  text = directions.marked(printable(formatted))
  left = unicode.display_width(text[..decimal_point(text)])

  // The right isn't measured by itself, since an emoji that starts with a digit can span the point.
  Cell { text, left, right: unicode.display_width(text) - left }
}

// A mark for omitted cells, one column wide. It asks for no room, and uses what the cells have.
pub fn Cell.mark(text: Str) -> Cell {
  claim result.text == text

  Cell { text, left: 0, right: 0, is_mark: true }
}

// Replaces each character that could start a new line or move the cursor, since the width of text
// that has one can't be known.
pub fn printable(text: Str) -> Text {
  claim is_printable(result)
  claim if is_printable(text) { result == text }

  var safe = ""
  for char in text.chars {
    invariant if is_printable(text) { is_printable(_rest) and safe + _rest == text }

    safe.push_char(if char.is_unsafe_to_print() { '\u{fffd}' } else { char })
  }

  safe
}

pub spec fn is_printable(text: Str) -> Bool {
  every char in text.chars { not char.is_unsafe_to_print() }
}

// Returns the offset of the decimal point, or of where it would be. That's after the digits in
// "1,200 kg" or "1e-7", and at the end of a word such as "NaN".
fn decimal_point(text: Str) -> Size {
  chars = text.char_list()
  chars[..chars_before_point(chars)].sum(char => char.utf8_size())
}

fn chars_before_point(chars: [Char]) -> Size {
  for at, char in chars {
    if char != '.' { continue }
    if is_digit_at(chars, at - 1) { return at }

    // The "." in "Rs.12" belongs to the word.
    if is_digit_at(chars, at + 1) and not is_letter_at(chars, at - 1) { return at }
  }

  var end = chars.find_where(unicode.is_digit) else return chars.size
  while end < chars.size and (is_digit_at(chars, end) or groups_digits(chars, end)) { end += 1 }
  end
}

// A space may also part two numbers, so these only group digits if just three follow.
const separators: List<Char> = [' ', '\u{a0}', '\u{2009}', '\u{202f}', '\'', '’', '_', '\u{66c}']

fn groups_digits(chars: [Char], at: Size) -> Bool {
  if chars[at] == ',' { return is_digit_at(chars, at + 1) }
  separators.has(chars[at])
    and [1, 2, 3].all(ahead => is_digit_at(chars, at + ahead))
    and not is_digit_at(chars, at + 4)
}

fn is_digit_at(chars: [Char], at: Int) -> Bool {
  chars.get(at) is some(char) and unicode.is_digit(char)
}

// An accent or a vowel sign counts as part of its letter.
fn is_letter_at(chars: [Char], at: Int) -> Bool {
  char = chars.get(at) else return false
  unicode.is_letter(char) or unicode.category(char) is :nonspacing_mark | :spacing_mark
}

// The room that a column needs on each side of its decimal points.
pub data Column { left: Size = 0, right: Size = 0 }

pub fn Column.width(self) -> Int { @left + @right }

// These say how far into the column a cell's text starts and ends, once it's aligned.
pub fn Column.start_of(self, cell: Cell) -> Int { @left - cell.left }
pub fn Column.end_of(self, cell: Cell) -> Int { @left + cell.right }

pub fn Column.has_room_for(self, cell: Cell) -> Bool { cell.left <= @left and cell.right <= @right }

pub fn Column.make_room_for(edit self, cell: Cell) {
  claim @has_room_for(cell)
  claim @left == max(old @left, cell.left) and @right == max(old @right, cell.right)

  @left = max(@left, cell.left)
  @right = max(@right, cell.right)
}

// Pads the column on its left, so that it's at least `width` wide.
pub fn Column.widen_to(edit self, width: Size) {
  claim @width() == max((old self).width(), width)
  claim @left >= old @left and @right == old @right

  @left = max(@left, width - @right)
}

// Returns the cell's text, padded to the column's width with its decimal point in place.
pub fn Column.aligned(self, cell: Cell) -> Text {
  require @has_room_for(cell)

  // Only spaces are added, and nothing is taken away.
  claim result.contains(cell.text)
  claim cell.is_mark
    or result == " ".repeat(@left - cell.left) + cell.text + " ".repeat(@right - cell.right)

  // A mark stands just before the point, or under it in a column of cells such as ".5".
  if cell.is_mark {
    before = max(@left - 1, 0)
    return " ".repeat(before) + cell.text + " ".repeat(@width() - before - 1)
  }

  " ".repeat(@left - cell.left) + cell.text + " ".repeat(@right - cell.right)
}
