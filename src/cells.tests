test decimal_point {
  "12.5"      => 2
  "-.5"       => 1
  "3."        => 1
  "42"        => 2
  "1,200 kg"  => 5
  "1, 2"      => 1
  "3 25"      => 1
  "3 2027"    => 1
  "1e-7"      => 1
  "1.5e-7"    => 1
  "1 200.5"   => 5
  "ca. 12.5%" => 6
  "NaN"       => 3
  ""          => 0
}

fn in_one_column(texts: [Str], width: Size = 0) -> List<Text> {
  cells = texts.map(text => Cell(text))
  var column = Column {}
  for cell in cells { column.make_room_for(cell) }
  column.widen_to(width)
  cells.map(cell => column.aligned(cell))
}

test "decimal points line up, whether or not they're written" {
  expect in_one_column(["1.25", "-30.5", "7", "NaN"]) == ["  1.25", "-30.5 ", "  7   ", "NaN   "]
}

test "a column is widened on its left, and never narrowed" {
  expect in_one_column(["1.5", "10"], 6) == ["   1.5", "  10  "]
  expect in_one_column(["1.5", "10"], 2) == [" 1.5", "10  "]
}

test "widths are counted in a terminal's columns" {
  expect in_one_column(["円1.5", "€1.5"]) == ["円1.5", " €1.5"]
}

test "a digit that's part of an emoji is measured with it" {
  keycap = "1\u{fe0f}\u{20e3}"
  expect in_one_column([keycap, "2.5"]) == ["{keycap} ", "2.5"]
}

test "a cell can't start a line or move the cursor" {
  expect Cell("1\n2\t\u{1b}[A").text == "1\u{fffd}2\u{fffd}\u{fffd}[A"
}

test "any text is kept whole in its column" (text: Text, other: Text) {
  expect in_one_column([text, other])[0].contains(printable(text))
}

// These characters join with their neighbors, or take no column or two.
const joiners: List<Text> = [
  "1",
  ".",
  "#",
  " ",
  "\u{fe0f}",
  "\u{fe0e}",
  "\u{20e3}",
  "\u{200d}",
  "\u{1f3fd}",
  "👩",
  "🇩",
  "\u{301}",
]

test "a padded cell is as wide as its column, however its characters join" {
  for a in joiners {
    for b in joiners {
      for c in joiners {
        for d in joiners {
          padded = in_one_column([a + b + c + d, "-100.125"])
          expect unicode.display_width(padded[0]) == unicode.display_width(padded[1])
        }
      }
    }
  }
}

test "points line up in any script, with grouped digits, and after an abbreviation" {
  expect in_one_column(["१२.५", "३.१२५"]) == ["१२.५  ", " ३.१२५"]
  expect in_one_column(["1 200", "1 200.5", "35"]) == ["1 200  ", "1 200.5", "   35  "]
  expect in_one_column(["Rs.12.50", "Rs.1,200.50"]) == ["   Rs.12.50", "Rs.1,200.50"]
}

// The number is built from its parts, so the place of its point is known.
test "the point is found after a number's units, however the number is written" (units: u32) {
  zero = each('0', '٠', '०', '０')
  separator = each("", ",", " ", "\u{a0}", "\u{2009}", "\u{202f}", "'", "’", "_", "٬")
  whole = in_script(Int(units).with_commas(), zero).replace(",", separator)
  for prefix in ["", "-", "$", "円", "Rs.", "रु.", "ca. "] {
    for rest in ["", ".", ".5", ".125 kg", " kg", " km2", "e-7", "%"] {
      expect decimal_point(prefix + whole + in_script(rest, zero)) == prefix.size + whole.size
    }
  }

  for prefix in ["", "-", "$", "p < "] {
    expect decimal_point(prefix + in_script(".{units}", zero)) == prefix.size
  }
}

fn in_script(text: Str, zero: Char) -> Text {
  var written = ""
  for char in text.chars {
    code = if char.to_digit(10) is some(digit) { Int(zero) + Int(digit) } else { Int(char) }
    written.push_char(Char.of(u32(code)) else panic("a script's digits are in a row"))
  }

  written
}
