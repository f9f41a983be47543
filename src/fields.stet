// Writes texts in their places on a line, and points one of them out.
import ./finding { has_whole }

// A text that takes the screen's columns from `start` up to, but not including, `end`.
pub data Field { text: Text, start: Int, end: Int }

// The pointer takes the column after the text, or at the screen's edge, the one before it. Fields
// have spaces between them, so no other has to move.
pub fn Field.with_pointer(self, screen_width: Int) -> Field {
  claim result.text.contains(@text)

  if @end < screen_width {
    Field { text: @text + "◄", start: @start, end: @end + 1 }
  } else if @start > 0 {
    Field { text: "►" + @text, start: @start - 1, end: @end }
  } else {
    self
  }
}

// Writes fields that are in order, with spaces between them and none at the end.
pub fn line(fields: [Field]) -> Text {
  claim every field in fields { has_whole(result, field.text) }

  var written = "", end = 0
  for field in fields {
    for _ in 0..Size(field.start - end) { written.push(' ') }
    written.add(field.text)
    end = field.end
  }

  prove every field in fields { has_whole(written.trim_end(), field.text) } by {
    finding.trimming_keeps(written, field.text)
  }

  written.trim_end()
}
