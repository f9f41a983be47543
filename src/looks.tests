fn limits(style: Style, width: Count, widest_column: Int) -> (Int, Int) {
  look = Look { style, width }
  (look.label_limit(), look.row_label_limit(() => widest_column))
}

test limits {
  :full, 30, 22         => (Int.max_value(), Int.max_value())
  :short_labels, 30, 14 => (14, 14)
  :short_labels, 30, 22 => (14, 6)
  :no_numbers, 31, 15   => (14, 14)
}
