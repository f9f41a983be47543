// What claims mean by finding a text in a line, and the lemmas about that.

// The line has all of the text, apart from any spaces at its end, which lines don't keep.
pub spec fn has_whole(line: [u8], text: [u8]) -> Bool {
  opaque
  line.contains(text.trim_end())
}

pub spec fn has_all(line: [u8], texts: [Text]) -> Bool {
  every text in texts { line.contains(text) }
}

pub proof fn adding_keeps_all(line: [u8], more: [u8], texts: [Text]) {
  require has_all(line, texts)
  claim has_all(line + more, texts) and (line + more).contains(more)

  prove appears_at(line + more, more, line.size)
  prove every text in texts { (line + more).contains(text) } by { adding_keeps(line, more, text) }
}

proof fn adding_keeps(line: [u8], more: [u8], text: [u8]) {
  require line.contains(text)
  claim (line + more).contains(text)

  prove every at in 0..line.size + 1 {
    if appears_at(line, text, at) { appears_at(line + more, text, at) }
  }
}

pub proof fn trimming_keeps(line: [u8], text: [u8]) {
  require line.contains(text)
  claim line.trim_end().contains(text.trim_end())
  claim has_whole(line.trim_end(), text)

  unfold has_whole(line.trim_end(), text)
  prove every at in 0..line.size + 1 {
    if appears_at(line, text, at) {
      appears_at(line.trim_end(), text.trim_end(), if text.trim_end().size == 0 { 0 } else { at })
    }
  } by {
    if text.trim_end().size > 0 {
      prove line[at + text.trim_end().size - 1] == text[text.trim_end().size - 1]
    }
  }
}

proof fn found_inside(line: [u8], outer: [u8], inner: [u8]) {
  require line.contains(outer), outer.contains(inner)
  claim line.contains(inner)

  prove every at in 0..line.size + 1 {
    every offset in 0..outer.size + 1 {
      if appears_at(line, outer, at) and appears_at(outer, inner, offset) {
        appears_at(line, inner, at + offset)
      }
    }
  }
}

pub proof fn part_is_whole(line: [u8], text: [u8], part: [u8]) {
  require has_whole(line, text), text.contains(part)
  claim has_whole(line, part)

  unfold has_whole(line, text)
  unfold has_whole(line, part)
  trimming_keeps(text, part)
  found_inside(line, text.trim_end(), part.trim_end())
}
