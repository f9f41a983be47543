// Why a view that was drawn keeps its promises.
part of glance

proof fn drawn_view_is_true<E>(
  view: View,
  shape: [Axis],
  chosen: List<Pick>,
  look: Look,
  screen: Screen,
  format: fn([Int]) -> Text fails E,
) {
  require drawing.is_drawing(view.lines, shape, chosen, look, screen.width, format)
  require chosen.size == shape.size, every at, axis in shape { chosen[at].size == axis.size }
  require are_gaps_of(view.omitted, chosen), view.is_whole == view.omitted.is_empty()
  claim view.has_proper_ranges(shape)
  claim view.has_shown_cells(shape, format)
  claim view.marks_omissions(shape, screen)
  claim view.draws_only_shown_cells(shape, screen, format)
  claim if sharing.includes(chosen, whole(shape)) { view.is_whole }
  claim if sharing.includes(chosen, corners(shape)) { view.has_corners(shape) }

  drawing.drawing_is_complete(view.lines, shape, chosen, look, screen.width, format)
  prove every index: List<Int> { picks.is_picked(index, chosen) == view.shows(index, shape) }
}
