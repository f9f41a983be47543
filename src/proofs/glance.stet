// Why a view that was drawn keeps its promises.
part of glance

proof fn marks_are_the_same(lines: [Text], picks: [Pick], part: [Span]) {
  require are_of_part(picks, part)
  claim every axis in 0..part.size {
    drawing.has_mark(lines, axis, picks) == drawing.has_mark(lines, axis, whole(part))
  }

  prove planes.columns_axis(picks) == planes.columns_axis(whole(part))
}

proof fn ranges_are_true(view: View, part: [Span], picks: [Pick], screen: Screen) {
  require are_of_part(picks, part)
  require are_gaps_of(view.omitted, picks), view.is_whole == view.omitted.is_empty()
  claim view.has_proper_ranges(part) and view.has_centers(part, screen)
  claim every index: List<Int> { is_picked(index, picks) == view.shows(index, part) }
  claim every range in view.omitted { range.axis < picks.size and not picks[range.axis].is_whole() }

  claim if sharing.includes(picks, whole(part)) { view.is_whole }
  claim if sharing.includes(picks, corners(part)) { view.has_corners(part) }
}

proof fn drawn_view_is_true<E>(
  view: View,
  shape: [Axis],
  part: [Span],
  picks: List<Pick>,
  look: Look,
  named_index: List<Int>?,
  screen: Screen,
  format: fn([Int]) -> Text fails E,
) {
  require drawing.is_drawing(view.lines, shape, picks, look, named_index, screen.width, format)
  require is_right_pointer(named_index, part)
  require are_of_part(picks, part)
  require are_gaps_of(view.omitted, picks), view.is_whole == view.omitted.is_empty()
  claim view.is_true_of(shape, part, screen, format)
  claim if sharing.includes(picks, whole(part)) { view.is_whole }
  claim if sharing.includes(picks, corners(part)) { view.has_corners(part) }

  ranges_are_true(view, part, picks, screen)
  marks_are_the_same(view.lines, picks, part)
  drawing.drawing_is_complete(view.lines, shape, picks, look, named_index, screen.width, format)
}
