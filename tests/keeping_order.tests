// Checks that a display that follows Unicode's rules for right-to-left text (UAX 9) keeps labels
// and cells in their order. This asks nothing of the model.
import glance { Axis, Choice, Screen }

// Unicode's classes L, R or AL, AN and EN. The others take their direction from their neighbors.
type Class = left | right | arabic_number | number | neutral

// The tests' texts are made of these. Those that go right to left include N'Ko's digit one, the
// Arabic question mark and a Siyaq number, and the last two belong to no one script.
const classes: List<(Char, Class)> = [
  ('a', :left),
  ('円', :left),
  ('\u{5d0}', :right),
  ('\u{628}', :right),
  ('\u{fefb}', :right),
  ('\u{1e900}', :right),
  ('\u{7c1}', :right),
  ('\u{61f}', :right),
  ('\u{1ec71}', :right),
  ('\u{661}', :arabic_number),
  ('\u{10d31}', :arabic_number),
  ('1', :number),
  ('\u{6f1}', :number),
  ('-', :neutral),
  ('.', :neutral),
  ('\u{feff}', :neutral),
]

fn class_of(char: Char) -> Class {
  if char is 'a'..='z' | '\u{200e}' { return :left }
  if char.is_digit() { return :number }
  classes.first_where(each => each.0 == char).map(each => each.1) else :neutral
}

// Says whether a display would move anything past one of the line's spaces. It turns a whole line
// around if its first letter goes right to left, and otherwise what's between two such characters.
fn is_reordered(line: Str) -> Bool {
  var letter: Class? = none, is_after_right = false, has_space = false
  for char in line.chars {
    class = class_of(char)
    if class == :neutral {
      has_space = has_space or char == ' '
      continue
    }

    if class == :right and letter is none { return true }
    if class is :left | :right { letter = class }
    is_right = class == :arabic_number or letter == :right
    if is_right and is_after_right and has_space { return true }
    is_after_right = is_right
    has_space = false
  }

  false
}

// FriBidi gives the same answers.
test is_reordered {
  "a  1  1"                          => false
  "\u{5d0}  1"                       => true
  "a  \u{5d0}  a  \u{5d0}"           => false
  "a  \u{5d0}  1"                    => true
  "a  \u{5d0}\u{200e}  1"            => false
  "\u{661}  1"                       => false
  "\u{661}  -  \u{661}"              => true
  "\u{661}\u{200e}  \u{200e}\u{661}" => false
}

// These have no spaces, so each space on a line is between labels or cells.
fn text_of(drawn: [u8; 4]) -> Text {
  drawn[1..=drawn[0] % 4].map(at => "{classes[at % classes.size].0}").join("").repeat(2)
}

test "whatever the script, a display keeps labels and cells in their order" (
  drawn: [[u8; 4]; 7],
  rank: u8,
) {
  texts = drawn.map(text_of)
  shape = List.filled_by(1 + rank % 4, axis => Axis.labeled(texts[axis..axis + 3]))
  choices = List<Choice>.filled(shape.size, each(:all, :around(1)))
  screen = Screen { width: each(9, 16, 30, 80), height: each(6, 60) }
  view = glance.show_labeled_part(shape, choices, screen, index => texts[index.sum() % 7])
  for line in view.lines { expect not is_reordered(line) }
}
