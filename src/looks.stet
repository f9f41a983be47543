// Says how much room labels get. A label that's wider than its limit is shortened, and no other is.
import ./picks { Count }
import ./tables { spacing }

// How much room the labels get. Each style gives up more than the one before, to make room for
// cells. Labels that the caller gave are never left out, but plain index numbers may be.
pub table Style  | shortens_labels: Bool | numbers_rows: Bool | numbers_columns: Bool {
  full           | false                 | true               | true
  short_labels   | true                  | true               | true
  no_row_numbers | true                  | false              | true
  no_numbers     | true                  | false              | false
}

// Labels in this style, shortened as they are on a screen of this width.
pub data Look { style: Style, width: Count }

// At this limit, a row's label and a column's fit side by side.
pub fn Look.label_limit(self) -> Int {
  if @style.shortens_labels { (@width - spacing) / 2 } else { Int.max_value() }
}

// Every column has to fit beside the rows' labels, even one that takes over half the screen. The
// columns are only measured if that matters.
pub fn Look.row_label_limit(self, widest_column: fn() -> Int) -> Int {
  if not @style.shortens_labels { return @label_limit() }
  min(@label_limit(), @width - spacing - widest_column())
}

// Returns false if this look shortens nothing, when no label or column is wider than `widest`.
pub fn Look.may_shorten(self, widest: Size) -> Bool {
  claim if not result and widest > 0 {
    widest <= @label_limit() and widest <= @row_label_limit(() => widest)
  }

  widest > @label_limit()
}

// Returns a screen's width from which on no such label is shortened, in any style.
pub fn width_for_full_labels(widest: Size) -> Count {
  claim every look: Look {
    if look.width >= result { not look.may_shorten(widest) }
  }

  2 * widest + spacing
}
