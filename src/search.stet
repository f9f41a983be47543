// Searches for the view to show: which indexes it starts from, how its labels look, and how far it
// grows.
import ./axes { Axis }
import ./drawing { Canvas, Drawing, Screen, Trial, can_show }
import ./looks { Look, Style }
import ./parts { Span, are_of_part, corners, is_inside, whole }
import ./picks { Pick, Side, count_picked, has_cells, is_covered, is_picked }
import ./planes { Plane }
import ./sharing { Start }
import ./tables

part narrower

// What to draw.
pub data Plan { picks: List<Pick>, look: Look }

fn Plan.cell_count(self) -> Int { count_picked(@picks) else panic("they fit on a screen") }

// Grows the first start that fits, or returns none if not even one cell does.
pub fn best_plan<E>(edit canvas: Canvas, part: [Span], format: fn([Int]) -> Text fails E) -> Plan?
    fails E {
  proved require canvas.agrees_with(format), every span in part { span.size > 0 }
  claim if succeeds { canvas.agrees_with(format) }
  claim if succeeds and result is some(plan) {
    has_cells(plan.picks) and are_of_part(plan.picks, part)
  }

  claim if succeeds and can_show(whole(part), canvas.shape, canvas.screen, format) {
    result is some(plan) and sharing.includes(plan.picks, whole(part))
  }

  claim if succeeds and can_show(corners(part), canvas.shape, canvas.screen, format) {
    result is some(plan)
      and (sharing.includes(plan.picks, whole(part)) or sharing.includes(plan.picks, corners(part)))
  }

  claim before drawing.formatted(index, _) { is_inside(index, part) }

  for tries, start in Start.all {
    invariant canvas.agrees_with(format)
    invariant if Start.all[..tries].has(:whole) {
      not can_show(whole(part), canvas.shape, canvas.screen, format)
    }

    invariant if Start.all[..tries].has(:corners) {
      not can_show(corners(part), canvas.shape, canvas.screen, format)
    }

    picks = start.picks_in(part)
    look = first_look(edit canvas, picks, format)
      else look_from_smaller_screens(edit canvas, start, part, format)
      else continue
    return fill_with_best_look(edit canvas, picks, look, format)
  }

  none
}

// Labels give way before cells do.
fn first_look<E>(edit canvas: Canvas, picks: [Pick], format: fn([Int]) -> Text fails E) -> Look?
    fails E {
  claim if succeeds and (old canvas).agrees_with(format) { canvas.agrees_with(format) }
  claim if succeeds and (old canvas).agrees_with(format) and has_cells(picks) and result is none {
    not can_show(picks, canvas.shape, canvas.screen, format)
  }

  claim before drawing.formatted(index, _) { is_covered(index, picks) }

  width = canvas.screen.width
  for tries, style in Style.all {
    invariant if (old canvas).agrees_with(format) { canvas.agrees_with(format) }
    invariant if (old canvas).agrees_with(format) and has_cells(picks) {
      every failed in Style.all[..tries] {
        not drawing.fits(
          canvas.shape,
          picks,
          Look { style: failed, width },
          none,
          canvas.screen,
          format,
        )
      }
    }

    look = Look { style, width }
    if canvas.draw(picks, look, format) is not none { return look }
  }

  none
}

// Fills the screen with this look, or with its labels shortened if that gives a better view.
fn fill_with_best_look<E>(
  edit canvas: Canvas,
  start: [Pick],
  look: Look,
  format: fn([Int]) -> Text fails E,
) -> Plan fails E {
  claim if succeeds and (old canvas).agrees_with(format) { canvas.agrees_with(format) }
  claim if succeeds { sharing.includes(result.picks, start) }
  claim before drawing.formatted(index, _) { is_covered(index, start) }

  full = Plan { picks: fill_screen(edit canvas, start, look, format), look }
  short_look = Look { ..look, style: :short_labels }
  is_whole = full.picks.all(pick => pick.is_whole())
  if is_whole or look.style != :full or not may_have_shortened(short_look, canvas, full.picks) {
    return full
  }

  refill_if_wasteful(edit canvas, full, start, short_look, format) else full
}

// Long labels can fit in full, and still leave the screen half empty or part a column from its
// neighbors. It's then filled again with them shortened. Returns none unless that helps.
fn refill_if_wasteful<E>(
  edit canvas: Canvas,
  full: Plan,
  start: [Pick],
  short_look: Look,
  format: fn([Int]) -> Text fails E,
) -> Plan? fails E {
  proved require sharing.includes(full.picks, start)
  claim if succeeds and (old canvas).agrees_with(format) { canvas.agrees_with(format) }
  claim if succeeds and result is some(plan) { sharing.includes(plan.picks, start) }
  claim before drawing.formatted(index, _) { is_covered(index, start) }

  in_full = draw_plan(edit canvas, full, start, format)
  is_half_empty = in_full.lines.size <= canvas.screen.height / 2
  is_parted = in_full.panel_count > 1 and side_by_side_axis(start) is not none
  if not (is_half_empty or is_parted) { return none }

  // A label that becomes its index, to be told from another, can get wider.
  if canvas.draw(start, short_look, format) is none { return none }
  short = Plan { picks: fill_screen(edit canvas, start, short_look, format), look: short_look }
  if is_half_empty and short.cell_count() > full.cell_count() { return short }
  if is_parted and draw_plan(edit canvas, short, start, format).panel_count < in_full.panel_count {
    return short
  }

  none
}

// Draws a plan that grew from `start`, and so fits.
fn draw_plan<E>(
  edit canvas: Canvas,
  plan: Plan,
  start: [Pick],
  format: fn([Int]) -> Text fails E,
) -> Drawing fails E {
  proved require sharing.includes(plan.picks, start)
  claim if succeeds and (old canvas).agrees_with(format) { canvas.agrees_with(format) }
  claim before drawing.formatted(index, _) { is_covered(index, start) }

  proof growing_stays_inside(plan.picks, start)
  canvas.draw(plan.picks, plan.look, format) else panic("the plan fits")
}

// Returns false if this look would have shortened no label while the picks grew. That spares short
// labels a second search. All the cells that were tried count, even those that didn't fit.
fn may_have_shortened(look: Look, canvas: Canvas, picks: [Pick]) -> Bool {
  if not canvas.shape.any(axes.has_labels) { return false }
  for axis, pick in picks {
    if look.may_shorten(widest_label_tried(canvas.shape[axis], pick)) { return true }
  }

  look.may_shorten(canvas.width_of_known_cells())
}

// The index that stopped each side was tried too.
fn widest_label_tried(axis: Axis, pick: Pick) -> Size {
  var tried = pick
  for side in Side.all { tried.grow_by_one(side) }

  indexes: List<Int> = List.filled_by(tried.count(), at => tried.index_at(at))
  tables.widest_text(axes.labels(axis, indexes, Int.max_value()))
}

// Adds as many indexes as there's room for.
fn fill_screen<E>(
  edit canvas: Canvas,
  start: [Pick],
  look: Look,
  format: fn([Int]) -> Text fails E,
) -> List<Pick> fails E {
  claim if succeeds and (old canvas).agrees_with(format) { canvas.agrees_with(format) }
  claim if succeeds { sharing.includes(result, start) }
  claim before drawing.formatted(index, _) { is_covered(index, start) }

  if side_by_side_axis(start) is some(columns) {
    return fill_side_by_side(edit canvas, start, columns, look, format)
  }

  sharing.grow(start, tried => {
    invariant if (old canvas).agrees_with(format) { canvas.agrees_with(format) }

    proof growing_stays_inside(tried, start)
    canvas.draw(tried, look, format) is not none
  })
}

// Returns the axis of columns, if it's looked around and there's an axis of rows.
fn side_by_side_axis(start: [Pick]) -> Size? {
  plane = Plane(start)
  columns = try plane.columns
  if plane.rows is not none and start[columns].is_around() { columns } else { none }
}

// Keeps a column's neighbors beside it. The other axes grow first, and no panel is opened.
fn fill_side_by_side<E>(
  edit canvas: Canvas,
  start: [Pick],
  columns: Size,
  look: Look,
  format: fn([Int]) -> Text fails E,
) -> List<Pick> fails E {
  claim if succeeds and (old canvas).agrees_with(format) { canvas.agrees_with(format) }
  claim if succeeds { sharing.includes(result, start) }
  claim before drawing.formatted(index, _) { is_covered(index, start) }

  var picks = copy start
  var panel_count = (canvas.draw(start, look, format) else panic("the start fits")).panel_count
  for holds_columns in [true, false] {
    invariant if (old canvas).agrees_with(format) { canvas.agrees_with(format) }
    invariant sharing.includes(picks, start)

    picks = sharing.grow(picks, tried => {
      invariant if (old canvas).agrees_with(format) { canvas.agrees_with(format) }

      if holds_columns and tried[columns] != start[columns] { return false }
      proof growing_stays_inside(tried, start)
      drawn = canvas.draw(tried, look, format) else return false
      if drawn.panel_count > panel_count { return false }

      // An index can close a panel by shortening labels, and a later one mustn't open it again.
      panel_count = drawn.panel_count
      true
    })
  }

  picks
}

proof fn growing_stays_inside(tried: [Pick], start: [Pick]) {
  require sharing.includes(tried, start)
  claim every index: List<Int> {
    if is_picked(index, tried) { is_covered(index, start) }
  }
}
