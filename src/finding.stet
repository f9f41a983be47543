// What claims mean by finding a text in a line, and the lemmas about that.

// The line has all of the text, apart from any spaces at its end, which lines don't keep.
pub spec fn has_whole(line: [u8], text: [u8]) -> Bool {
  opaque
  line.contains(text.trim_end())
}

pub proof fn trimming_keeps(line: [u8], text: [u8]) {
  require line.contains(text)
  claim line.trim_end().contains(text.trim_end())
  claim has_whole(line.trim_end(), text)
}

pub proof fn part_is_whole(line: [u8], text: [u8], part: [u8]) {
  require has_whole(line, text), text.contains(part)
  claim has_whole(line, part)
}
