// The words in which glance.stet states its claims.
part of glance

spec fn Omission.is_same_as(self, gap: Gap) -> Bool { @start == gap.start and @end == gap.end }

spec fn is_gap_of(range: Omission, pick: Pick) -> Bool {
  range.start < range.end
    and (range.is_same_as(pick.gap_before()) or range.is_same_as(pick.gap_after()))
}

spec fn is_reported(gap: Gap, axis: Int, omitted: [Omission]) -> Bool {
  gap.is_empty() or any range in omitted { range.axis == axis and range.is_same_as(gap) }
}

// Each range is a gap of its axis, and no gap is missed.
spec fn are_gaps_of(omitted: [Omission], picks: [Pick]) -> Bool {
  (every range in omitted {
    range.axis < picks.size and is_gap_of(range, picks[range.axis])
  })
    and (every axis, pick in picks { is_reported(pick.gap_before(), axis, omitted) })
    and (every axis, pick in picks { is_reported(pick.gap_after(), axis, omitted) })
    and every at in 1..omitted.size { is_next(omitted[at - 1], omitted[at], picks) }
}

// Ranges are in the order of their axes, and only one that's looked around has both of its gaps.
spec fn is_next(first: Omission, second: Omission, picks: [Pick]) -> Bool {
  first.axis < second.axis
    or first.axis == second.axis
      and first.axis < picks.size
      and first.is_same_as(picks[first.axis].gap_before())
      and second.is_same_as(picks[first.axis].gap_after())
}

// Only an axis that's looked around has two ranges, one on each side of that index.
spec fn comes_before(first: Omission, second: Omission, part: [Span]) -> Bool {
  first.axis < second.axis
    or first.axis == second.axis
      and first.axis < part.size
      and part[first.axis].kind is :around(center)
      and first.end <= center < second.start
}

// The view says that the cell at this index is shown.
spec fn View.shows(self, index: [Int], part: [Span]) -> Bool {
  is_inside(index, part) and (@is_whole or part.size > 0) and every range in @omitted {
    not (range.axis < index.size and range.start <= index[range.axis] < range.end)
  }
}

spec fn View.has_corners(self, part: [Span]) -> Bool {
  opaque
  every index: List<Int> {
    if is_inside(index, part) and every axis, span in part {
      if span.kind is :around(center) {
        index[axis] == center
      } else {
        index[axis] == span.start or index[axis] == span.end() - 1
      }
    } {
      @shows(index, part)
    }
  }
}

// Each range holds some of its axis's indexes, the ranges are in the order of their axes, and
// `is_whole` says whether there are none. A single value has no axes, so it has no ranges either
// way.
spec fn View.has_proper_ranges(self, part: [Span]) -> Bool {
  opaque
  (every range in @omitted {
    range.axis < part.size
      and part[range.axis].start <= range.start < range.end <= part[range.axis].end()
  })
    and (every at in 1..@omitted.size { comes_before(@omitted[at - 1], @omitted[at], part) })
    and (part.size == 0 or @is_whole == @omitted.is_empty())
}

// Every cell that's said to be shown is on one of the lines, in full.
spec fn View.has_shown_cells<E>(self, part: [Span], format: fn([Int]) -> Text fails E) -> Bool {
  opaque
  every index: List<Int> {
    if @shows(index, part) { drawing.has_cell(@lines, index, format) }
  }
}

// Each range has its axis's mark on a line, unless one mark stands for the whole array.
spec fn View.marks_omissions(self, part: [Span], screen: Screen) -> Bool {
  opaque
  @is_whole
    or @is_only_a_mark(part, screen)
    or @omitted.size > 0
      and every range in @omitted { drawing.has_mark(@lines, range.axis, whole(part)) }
}

// No cell is said to be shown, and there's only a mark, if the screen has room for one.
spec fn View.is_only_a_mark(self, part: [Span], screen: Screen) -> Bool {
  opaque
  (every index: List<Int> { not @shows(index, part) })
    and if screen.height > 0 and screen.width >= unicode.display_width("…") {
      @lines.size == 1 and @lines[0] == "…"
    } else {
      @lines.is_empty()
    }
}

// The lines are the drawing of just the cells that are said to be shown, if there are any. It
// points out the cell that's named, and no other.
spec fn View.draws_only_shown_cells<E>(
  self,
  shape: [Axis],
  part: [Span],
  screen: Screen,
  format: fn([Int]) -> Text fails E,
) -> Bool {
  opaque
  (any span in part { span.size == 0 }) or @is_only_a_mark(part, screen) or any picks: List<Pick> {
    (every index: List<Int> { is_picked(index, picks) == @shows(index, part) }) and any look: Look {
      any named_index: List<Int>? {
        drawing.is_drawing(@lines, shape, picks, look, named_index, screen.width, format)
          and is_right_pointer(named_index, part)
      }
    }
  }
}

// This is the index of the cell that's named, or none if no cell is.
spec fn is_right_pointer(named_index: List<Int>?, part: [Span]) -> Bool {
  opaque
  every index: List<Int> { parts.is_named(index, part) == (named_index == index) }
}

// An index that's looked around is shown whenever any cell is.
spec fn View.has_centers(self, part: [Span], screen: Screen) -> Bool {
  opaque
  @is_only_a_mark(part, screen) or every range in @omitted {
    if range.axis < part.size and part[range.axis].kind is :around(center) {
      center < range.start or range.end <= center
    }
  }
}

// The lines and the ranges tell the truth about the part.
spec fn View.is_true_of<E>(
  self,
  shape: [Axis],
  part: [Span],
  screen: Screen,
  format: fn([Int]) -> Text fails E,
) -> Bool {
  opaque
  @has_proper_ranges(part)
    and @has_shown_cells(part, format)
    and @marks_omissions(part, screen)
    and @has_centers(part, screen)
    and @draws_only_shown_cells(shape, part, screen, format)
}

// All that `show` claims of an array is true of the part that was chosen.
spec fn View.is_view_of<E>(
  self,
  choices: [Choice],
  shape: [Axis],
  screen: Screen,
  format: fn([Int]) -> Text fails E,
) -> Bool {
  opaque
  screen.holds(@lines) and any part: List<Span> {
    parts.is_chosen(part, choices, shape)
      and @is_true_of(shape, part, screen, format)
      and (@is_whole or not can_show(whole(part), shape, screen, format))
      and (@has_corners(part) or not can_show(corners(part), shape, screen, format))
  }
}
