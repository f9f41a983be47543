fn shortened(text: Str, limit: Int) -> Text { label(Axis.labeled([text]), 0, limit) }

test shortened {
  "temperature", 11       => "temperature"
  "temperature", 10       => "temperatu…"
  "東京都庁舎", 6         => "東京…"
  "sensor 12 by door", 13 => "sensor 12 by…"
  "depth 1250 m", 10      => "depth…"
  "lot 1 200 000", 11     => "lot…"
  "2027-01-07", 9         => "#0"
  "depth -1250 m", 8      => "depth…"
  "p .0001 or less", 4    => "p…"
  "thermometer2", 8       => "#0"
  "ab", 0                 => "ab"
}

expect label(Axis.numbered(100_000), 99_999, 2) == "99999"

type Piece = letter | digit | minus | point | space | wide
type Limit = Int where -1 <= it <= 12

test "a shortened label ends in a mark, and has each word with a digit whole or not at all" (
  pieces: List<Piece>,
  limit: Limit,
) {
  text = pieces.map(piece => ["a", "1", "-", ".", " ", "東"][Int(piece)]).join("")
  short = shortened(text, limit)
  if short == text { return }
  expect unicode.display_width(short) < unicode.display_width(text)
  if short == "#0" { return }
  kept = short.strip_suffix("…") else panic("it has no mark")
  expect text.starts_with(kept) and unicode.display_width(short) <= limit
  cut_word = text.split(' ').list()[kept.count(" ")]
  expect not cut_word.contains("1")
}
