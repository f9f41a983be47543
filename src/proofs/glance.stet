// Why a view that was drawn keeps its promises.
part of glance

proof fn marks_are_the_same(lines: [Text], chosen: [Pick], part: [Pick]) {
  require are_of_part(chosen, part)
  claim every axis in 0..part.size {
    drawing.has_mark(lines, axis, chosen) == drawing.has_mark(lines, axis, part)
  }

  prove planes.columns_axis(chosen) == planes.columns_axis(part)
}

proof fn ranges_are_true(view: View, part: [Pick], chosen: [Pick], screen: Screen) {
  require are_of_part(chosen, part)
  require are_gaps_of(view.omitted, chosen), view.is_whole == view.omitted.is_empty()
  claim view.has_proper_ranges(part) and view.has_centers(part, screen)
  claim every index: List<Int> { picks.is_picked(index, chosen) == view.shows(index, part) }
  claim every range in view.omitted {
    range.axis < chosen.size and not chosen[range.axis].is_whole()
  }

  claim if sharing.includes(chosen, whole(part)) { view.is_whole }
  claim if sharing.includes(chosen, corners(part)) { view.has_corners(part) }
}

proof fn drawn_view_is_true<E>(
  view: View,
  shape: [Axis],
  part: [Pick],
  chosen: List<Pick>,
  look: Look,
  named_index: List<Int>?,
  screen: Screen,
  format: fn([Int]) -> Text fails E,
) {
  require drawing.is_drawing(view.lines, shape, chosen, look, named_index, screen.width, format)
  require is_right_pointer(named_index, part)
  require are_of_part(chosen, part)
  require are_gaps_of(view.omitted, chosen), view.is_whole == view.omitted.is_empty()
  claim view.is_true_of(shape, part, screen, format)
  claim if sharing.includes(chosen, whole(part)) { view.is_whole }
  claim if sharing.includes(chosen, corners(part)) { view.has_corners(part) }

  ranges_are_true(view, part, chosen, screen)
  marks_are_the_same(view.lines, chosen, part)
  drawing.drawing_is_complete(view.lines, shape, chosen, look, named_index, screen.width, format)
}
