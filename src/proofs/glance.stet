// Why a view that was drawn keeps its promises.
part of glance

proof fn drawn_view_is_true<E>(
  view: View,
  shape: [Axis],
  part: [Pick],
  chosen: List<Pick>,
  look: Look,
  screen: Screen,
  format: fn([Int]) -> Text fails E,
) {
  require drawing.is_drawing(view.lines, shape, chosen, look, screen.width, format)
  require chosen.size == part.size,
    every axis, pick in part {
      chosen[axis].start == pick.start and chosen[axis].size == pick.size
    }

  require are_gaps_of(view.omitted, chosen), view.is_whole == view.omitted.is_empty()
  claim view.has_proper_ranges(part)
  claim view.has_shown_cells(part, format)
  claim view.marks_omissions(part, screen)
  claim view.draws_only_shown_cells(shape, part, screen, format)
  claim if sharing.includes(chosen, whole(part)) { view.is_whole }
  claim if sharing.includes(chosen, corners(part)) { view.has_corners(part) }

  drawing.drawing_is_complete(view.lines, shape, chosen, look, screen.width, format)
  prove every index: List<Int> { picks.is_picked(index, chosen) == view.shows(index, part) }
}
