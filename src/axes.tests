fn shortened(text: Str, limit: Int) -> Text { labels(Axis.labeled([text]), [0], limit)[0] }

test shortened {
  "temperature", 11       => "temperature"
  "temperature", 10       => "temperatu…"
  "東京都庁舎", 6         => "東京…"
  "sensor 12 by door", 13 => "sensor 12 by…"
  "depth 1250 m", 10      => "depth…"
  "lot 1 200 000", 11     => "lot…"
  "2027-01-07", 9         => "#0"
  "depth -1250 m", 8      => "depth…"
  "p .0001 or less", 4    => "p…"
  "thermometer2", 8       => "#0"
  "ab", 0                 => "ab"
}

expect labels(Axis.numbered(100_000), [99_999], 2) == ["99999"]

type Piece = letter | digit | minus | point | space | wide
type Limit = Int where -1 <= it <= 12

test "a shortened label ends in a mark, and has each word with a digit whole or not at all" (
  pieces: List<Piece>,
  limit: Limit,
) {
  text = pieces.map(piece => ["a", "1", "-", ".", " ", "東"][Int(piece)]).join("")
  short = shortened(text, limit)
  if short == text { return }
  expect unicode.display_width(short) < unicode.display_width(text)
  if short == "#0" { return }
  kept = short.strip_suffix("…") else panic("it has no mark")
  expect text.starts_with(kept) and unicode.display_width(short) <= limit
  cut_word = text.split(' ').list()[kept.count(" ")]
  expect not cut_word.contains("1")
}

test end_of {
  "temperature", 10       => "…mperature"
  "東京都庁舎", 6         => "…庁舎"
  "north wall", 6         => "…wall"
  "door by 12 sensor", 13 => "…by 12 sensor"
  "1250 m deep", 10       => "…m deep"
  "lot 1 200 000", 11     => none
  "2thermometer", 8       => none
}

test "what's kept of an end never starts with a space, or with a word that has a digit" (
  pieces: List<Piece>,
  limit: Limit,
) {
  text = pieces.map(piece => ["a", "1", "-", ".", " ", "東"][Int(piece)]).join("")
  short = end_of(text, limit) else return
  kept = short.strip_prefix("…") else panic("it has no mark")
  expect text.ends_with(kept) and unicode.display_width(short) <= limit
  cut_word = text.split(' ').list().reversed()[kept.count(" ")]
  expect not kept.starts_with(" ") and not cut_word.contains("1")
}

fn together(texts: List<Text>, limit: Int) -> List<Text> {
  labels(Axis.labeled(texts), List.filled_by(texts.size, index => index), limit)
}

test together {
  ["sensor 1", "sensor 2"], 7                   => ["…nsor 1", "…nsor 2"]
  ["depth 12500", "depth 13000"], 6             => ["#0", "#1"]
  ["north wall", "north…"], 6                   => ["…wall", "north…"]
  ["north wall", "north door", "…wall"], 6      => ["#0", "…door", "#2"]
  ["north wall", "north wall", "north door"], 6 => ["…wall", "…wall", "…door"]
  ["#1", "2027 total"], 6                       => ["#1", "…total"]
  ["#1", "#2", "2027-01-07", "#4"], 6           => ["#0", "#1", "#2", "#4"]
  ["  depth 1250 m", "depth 13000 km"], 9       => ["…h 1250 m", "…km"]
  ["café 1250 m", "cafe\u{301} 1300 km"], 6     => ["…m", "…km"]
  ["a", " a", "north wall"], 6                  => ["a", " a", "north…"]
}

test appearance {
  " a  b "                     => "a  b"
  "a\u{a0}b\u{3000}c"          => "a b c"
  "\u{feff} a\u{ad}b \u{200b}" => "ab"
  "e\u{34f}\u{301}"            => "é"
  "\u{430}²"                   => "\u{430}²"
}

test "a label that looks like another's index gives way, and those in full stay as they are" {
  expect together(["#\u{200b}1", "2027-01-07"], 6) == ["#0", "#1"]
  expect together(["a b", "a\u{a0}b", "north wall"], 6) == ["a b", "a\u{a0}b", "north…"]
}

test "a label that isn't shown is no reason for a change, and nor is one that's shown twice" {
  axis = Axis.labeled(["north wall", "north door", "cellar"])
  expect labels(axis, [0, 0, 2], 6) == ["north…", "north…", "cellar"]
}
