// Writes "1.5" at a column, with its pointer, and then any other fields.
fn pointed(start: Int, screen_width: Int, others: [Field]) -> Text {
  named = Field { text: "1.5", start, end: start + 3 }
  line([named.with_pointer(screen_width)] + others)
}

test "the pointer takes the space after its text, and the next field stays in its place" {
  expect pointed(1, 9, [Field { text: "7", start: 6, end: 7 }]) == " 1.5◄ 7"
}

test "at the screen's edge the pointer takes the space before its text, if there is one" {
  expect pointed(2, 5, []) == " ►1.5"
  expect pointed(0, 3, []) == "1.5"
}
