// The words in which `show` and `show_labeled` state their claims.
part of glance

spec fn is_gap_of(range: Omission, pick: Pick) -> Bool {
  range.start < range.end and range.start == pick.head and range.end == pick.size - pick.tail
}

// Each range is just what its axis leaves out, and no axis that leaves something out is missed.
spec fn are_gaps_of(omitted: [Omission], chosen: [Pick]) -> Bool {
  (every range in omitted {
    range.axis < chosen.size and is_gap_of(range, chosen[range.axis])
  })
    and (every axis, pick in chosen {
      pick.head + pick.tail == pick.size or any range in omitted { range.axis == axis }
    })
    and every at in 1..omitted.size { omitted[at - 1].axis < omitted[at].axis }
}

spec fn whole(shape: [Axis]) -> [Pick] {
  shape.map(axis => Pick { size: axis.size, head: axis.size })
}

spec fn corners(shape: [Axis]) -> [Pick] {
  shape.map(axis => Pick {
    size: axis.size,
    head: min(axis.size, 1),
    tail: if axis.size > 1 { 1 } else { 0 },
  })
}

// The drawing of these picks fits on the screen, in one style or another.
spec fn can_show<E>(
  chosen: [Pick],
  shape: [Axis],
  screen: Screen,
  format: fn([Int]) -> Text fails E,
) -> Bool {
  opaque
  any style in Style.all {
    drawing.fits(shape, chosen, Look { style, width: screen.width }, screen, format)
  }
}

spec fn is_inside(index: [Int], shape: [Axis]) -> Bool {
  index.size == shape.size and every at, axis in shape { 0 <= index[at] < axis.size }
}

// The view says that the cell at this index is shown.
spec fn View.shows(self, index: [Int], shape: [Axis]) -> Bool {
  is_inside(index, shape) and (@is_whole or shape.size > 0) and every range in @omitted {
    not (range.axis < index.size and range.start <= index[range.axis] < range.end)
  }
}

spec fn View.has_corners(self, shape: [Axis]) -> Bool {
  opaque
  every index: List<Int> {
    if is_inside(index, shape)
        and every at, axis in shape { index[at] == 0 or index[at] == axis.size - 1 } {
      @shows(index, shape)
    }
  }
}

// Each range holds some of its axis's indexes, the ranges are in the order of their axes, and
// `is_whole` says whether there are none. A single value has no axes, so it has no ranges either
// way.
spec fn View.has_proper_ranges(self, shape: [Axis]) -> Bool {
  opaque
  (every range in @omitted {
    range.axis < shape.size and 0 <= range.start < range.end <= shape[range.axis].size
  })
    and (every at in 1..@omitted.size { @omitted[at - 1].axis < @omitted[at].axis })
    and (shape.size == 0 or @is_whole == @omitted.is_empty())
}

// Every cell that's said to be shown is on one of the lines, in full.
spec fn View.has_shown_cells<E>(self, shape: [Axis], format: fn([Int]) -> Text fails E) -> Bool {
  opaque
  every index: List<Int> {
    if @shows(index, shape) { drawing.has_cell(@lines, index, format) }
  }
}

// Each range has its axis's mark on a line, unless one mark stands for the whole array.
spec fn View.marks_omissions(self, shape: [Axis], screen: Screen) -> Bool {
  opaque
  @is_whole
    or @is_only_a_mark(shape, screen)
    or @omitted.size > 0
      and every range in @omitted { drawing.has_mark(@lines, range.axis, shape.size) }
}

// No cell is said to be shown, and there's only a mark, if the screen has room for one.
spec fn View.is_only_a_mark(self, shape: [Axis], screen: Screen) -> Bool {
  opaque
  (every index: List<Int> { not @shows(index, shape) })
    and if screen.height > 0 and screen.width >= unicode.display_width("…") {
      @lines.size == 1 and @lines[0] == "…"
    } else {
      @lines.is_empty()
    }
}

// The lines are the drawing of just the cells that are said to be shown, if there are any.
spec fn View.draws_only_shown_cells<E>(
  self,
  shape: [Axis],
  screen: Screen,
  format: fn([Int]) -> Text fails E,
) -> Bool {
  opaque
  (any axis in shape { axis.size == 0 })
    or @is_only_a_mark(shape, screen)
    or any chosen: List<Pick> {
      (every index: List<Int> { picks.is_picked(index, chosen) == @shows(index, shape) })
        and any look: Look {
          drawing.is_drawing(@lines, shape, chosen, look, screen.width, format)
        }
    }
}
