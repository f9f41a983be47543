// Reads labels off the screen, and checks that different ones look different. This asks nothing of
// the model, which could share a wrong rule.
import glance { Axis, Screen }
import random
import unicode

type Place = rows | columns | titles
type Width = Int where 6 <= it <= 40

// Labels are made of these, so that they often start or end alike, or look like a shortened one.
const pieces: List<Text> = [
  "north", "temperature", " of the wall ", " ", "…", "2027", "#0", "#1", "#2", "t", "e", "\t",
]

// Each of these looks like the text beside it: spaces, characters that can't be seen, and an accent
// that's encoded in another way.
const disguises: List<(Text, Text)> = [
  ("\u{a0}", " "),
  ("\u{2009}", " "),
  ("\u{202f}", " "),
  ("\u{2800}", " "),
  ("\u{3000}", " "),
  ("\u{ad}", ""),
  ("\u{34f}", ""),
  ("\u{200b}", ""),
  ("\u{200d}", ""),
  ("\u{2060}", ""),
  ("\u{3164}", ""),
  ("\u{fe0e}", ""),
  ("\u{feff}", ""),
  ("\u{fff9}", ""),
  ("\u{e0041}", ""),
  ("e\u{301}", "é"),
]

fn as_seen(label: Str) -> Text {
  var seen = label.replace("\t", "\u{fffd}")
  for (disguise, look) in disguises { seen = seen.replace(disguise, look) }

  seen.trim()
}

// Returns how the label on the screen looks, for each index that's shown. Each cell is "=" and its
// index.
fn labels_seen(names: List<Text>, place: Place, screen: Screen) -> Map<Int, Text> {
  (named, one) = (Axis.labeled(names), Axis.numbered(1))
  shape: List<Axis> = match place {
    :rows => [named, one]
    :columns => [named]
    :titles => [named, one, one]
  }

  lines = glance.show_labeled(shape, screen, index => "={index[0]}").lines
  var seen = Map<Int, Text>()
  for at, line in lines {
    var start = 0
    for end, char in line.char_list() {
      if char != '=' { continue }
      index = line.char_list()[end + 1].to_digit(10) else panic("a cell has its index")
      label: Text = match place {
        :rows => line.cut('=').0
        :columns => above(lines[at - 1], line, start, end + 2)
        :titles => title_before(lines[..at])
      }

      seen[Int(index)] = as_seen(label)
      start = end + 2
    }
  }

  seen
}

// Returns what's over a cell, back to the cell or the mark before it.
fn above(header: Str, line: Str, start: Int, end: Int) -> Text {
  mark = line.char_list()[start..end].find('…')
  from = if mark is some(at) { start + at + 1 } else { start }
  var label = "", column = 0
  for char in header.chars {
    if from <= column < end { label.push_char(char) }
    column += unicode.char_width(char)
  }

  label
}

fn title_before(lines: [Text]) -> Text {
  title = lines.last_where(line => line.starts_with("[")) else panic("a slice has a title")
  title[1..].cut(',').0
}

fn expect_apart(names: List<Text>, place: Place, screen: Screen) {
  seen = labels_seen(names, place, screen)
  for a, label in seen {
    for b, other in seen {
      // Shortening isn't to blame if both are there in full.
      are_full = [a, b].all(index => as_seen(names[index]) == label)
      expect label != other or names[a] == names[b] or are_full
    }
  }
}

test "shortening never makes two different labels look the same" (
  choices: [[u8; 3]; 5],
  width: Width,
) {
  names = choices.map(parts => parts.map(part => pieces[part % pieces.size]).join(""))
  expect_apart(names, each(Place.all), Screen { width, height: each(4, 11, 99) })
}

test "shortened labels stay apart on an even spread of labels and screens" {
  var rng = random.new(5)
  for _ in 0..3000 {
    names = List.filled_by(2 + rng.below(7), _ => {
      List.filled_by(1 + rng.below(3), _ => pieces[rng.below(pieces.size)]).join("")
    })

    screen = Screen { width: 6 + rng.below(30), height: 2 + rng.below(20) }
    expect_apart(names, Place.all[rng.below(3)], screen)
  }
}

test "shortened labels stay apart whatever unseen characters they have" {
  var rng = random.new(6)
  for _ in 0..3000 {
    // The labels all start alike, so that only a disguise or their ends could tell them apart.
    start = pieces[rng.below(pieces.size)] + " café"
    names = List.filled_by(2 + rng.below(4), _ => {
      disguised(start + pieces[rng.below(pieces.size)], edit rng)
    })

    screen = Screen { width: 6 + rng.below(30), height: 2 + rng.below(20) }
    expect_apart(names, Place.all[rng.below(3)], screen)
  }
}

// Changes one place in a text, in a way that can't be seen.
fn disguised(text: Str, edit rng: random.Rng) -> Text {
  (disguise, look) = disguises[rng.below(disguises.size)]
  chars: List<Text> = text.char_list().map(char => "{char}")
  at = rng.below(chars.size)
  (before, after) = (chars[..at].join(""), chars[at..].join(""))
  if look.is_empty() { return before + disguise + after }
  (skipped, rest) = after.cut_text(look)
  before + skipped + (rest.map(tail => disguise + tail) else "")
}

test "the labels that these tests read are those on the screen" {
  names: List<Text> = ["north", "of the wall", "2027"]
  expect labels_seen(names, each(Place.all), Screen { width: 40, height: 9 }).values() == names
}
