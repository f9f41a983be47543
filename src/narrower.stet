// Finds the labels that picks have on narrower screens. Labels are shortened by the screen's width,
// so picks may fit there though they don't here. They then fit here too, with those labels.
part of search

// For the whole array and for its corners, labels give way as far as on a smaller screen. They
// don't for the start of a look around. The start's picks must have been tried on this screen.
fn look_from_smaller_screens<E>(
  edit canvas: Canvas,
  start: Start,
  part: [Span],
  format: fn([Int]) -> Text fails E,
) -> Look? fails E {
  claim if succeeds and (old canvas).agrees_with(format) { canvas.agrees_with(format) }
  claim before drawing.formatted(index, _) { is_inside(index, part) }

  picks = start.picks_in(part)
  if not is_worth_searching(canvas, picks) { return none }
  match start {
    :whole => {
      all = canvas.trial(picks, format)
      if narrower_look(all, canvas.screen) is some(look) { return look }
      ends = Start.corners.picks_in(part.map(span => span.without_center()))
      grown_look(all, canvas.trial(ends, format), canvas.screen)
    }
    :corners if not part.any(span => span.is_around()) => {
      narrower_look(canvas.trial(picks, format), canvas.screen)
    }
    :corners | :first_cell | :last_cell => none
  }
}

// Returns the look that the picks have on the widest narrower screen that has room for them.
fn narrower_look(trial: Trial, real: Screen) -> Look? {
  // Once no label is shortened, wider is only better.
  max_width = min(real.width - 1, looks.width_for_full_labels(trial.widest_label_or_column()))
  styles = trial.shortening_styles()
  for width in reverse 1..=max_width {
    screen = Screen { ..real, width }
    if not trial.fits_with_blank_labels(screen) { break }
    if trial.first_fit(styles, screen) is some(fit) { return fit.look }
  }

  none
}

// Corners that have their look from a narrower screen can grow to be the whole array, which then
// has to stay whole on every larger screen. Returns the look with which that happens on this screen
// or a smaller one: the tallest, and of those the narrowest.
fn grown_look(all: Trial, ends: Trial, real: Screen) -> Look? {
  var screen = Screen { ..real, width: min(real.width, unwrapped_width(ends)) }
  while screen.height > 0 and all.fits_with_blank_labels(screen) {
    decreases screen.height

    match widen_up_to(screen, all, ends) {
      :whole(look) => return look

      // No corners change their look until the screen is too short for the tallest of them.
      :not_whole(tallest_corners) => screen.height = max(tallest_corners - 1, 0)
    }
  }

  none
}

// Returns a width at which the corners aren't wrapped, and so need no look but their own. A line of
// them has at most four columns, counting the rows' labels, and a title has a part for each axis.
fn unwrapped_width(ends: Trial) -> Int {
  max(ends.picks.size, 4) * (ends.widest_label_or_column() + tables.spacing)
}

// `tallest_corners` is the most lines that the corners took at any width.
type Widening = whole(Look) | not_whole(tallest_corners: Int)

// Widens a screen a column at a time, until the corners no longer fit with that width's labels, and
// the whole array fits with those that the corners last had.
fn widen_up_to(largest: Screen, all: Trial, ends: Trial) -> Widening {
  claim if result is :not_whole(tallest_corners) { tallest_corners <= largest.height }

  styles = [Style.full] + ends.shortening_styles()
  var last_look: Look? = none, tallest_corners = 0
  for width in 1..=largest.width {
    screen = Screen { ..largest, width }
    if ends.first_fit(styles, screen) is some(fit) {
      last_look = fit.look
      tallest_corners = max(tallest_corners, fit.height)
    } else if last_look is some(look) and all.fit(look, screen) is not none {
      return :whole(look)
    }
  }

  :not_whole(tallest_corners)
}

// Index numbers are never shortened, so they fit no better on a narrower screen.
fn is_worth_searching(canvas: Canvas, picks: [Pick]) -> Bool {
  canvas.shape.any(axes.has_labels) and drawing.might_fit(picks, canvas.screen)
}
