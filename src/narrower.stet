// Finds the labels that picks have on narrower screens. Labels are shortened by the screen's width,
// so picks may fit there though they don't here. They then fit here too, with those labels.
part of search

// Returns the look that the picks have on the widest narrower screen that has room for them. They
// must have been tried on this one.
fn narrower_look<E>(edit canvas: Canvas, picks: [Pick], format: fn([Int]) -> Text fails E) -> Look?
    fails E {
  claim if succeeds and (old canvas).agrees_with(format) { canvas.agrees_with(format) }

  if not is_worth_searching(canvas, picks) { return none }
  trial = canvas.trial(picks, format)

  // From twice the widest label or column up, no label is shortened, so wider is only better.
  widest = min(canvas.screen.width - 1, 2 * trial.widest() + tables.spacing)
  styles = trial.shortening_styles()
  for width in reverse 1..=widest {
    screen = Screen { ..canvas.screen, width }
    if not trial.fits_with_blank_labels(screen) { break }
    if trial.first_fit(styles, screen) is some(fit) { return fit.look }
  }

  none
}

// Corners that have their look from a narrower screen can grow to be the whole array, which then
// has to stay whole on every larger screen. Returns the look with which that happens on this screen
// or a smaller one: the tallest, and of those the narrowest.
fn grown_look<E>(
  edit canvas: Canvas,
  every_index: [Pick],
  least: [Pick],
  format: fn([Int]) -> Text fails E,
) -> Look? fails E {
  claim if succeeds and (old canvas).agrees_with(format) { canvas.agrees_with(format) }

  if not is_worth_searching(canvas, every_index) { return none }
  all = canvas.trial(every_index, format)
  ends = canvas.trial(least, format)

  // A line of the corners has at most four columns, counting the rows' labels, and a title has a
  // part for each axis. Where neither is wrapped, the corners need no look but their own.
  widest = min(canvas.screen.width, max(least.size, 4) * (ends.widest() + tables.spacing))
  styles = [Style.full] + ends.shortening_styles()
  var height = canvas.screen.height
  while height > 0 and all.fits_with_blank_labels(Screen { width: widest, height }) {
    decreases height

    // No corners change their look until the screen is too short for the tallest of them.
    var narrower: Look? = none, shorter = 0
    for width in 1..=widest {
      screen = Screen { width, height }
      if ends.first_fit(styles, screen) is some(fit) {
        narrower = fit.look
        shorter = max(shorter, fit.height - 1)
      } else if narrower is some(look) and all.fit(look, screen) is not none {
        return look
      }
    }

    height = shorter
  }

  none
}

// Index numbers are never shortened, so they fit no better on a narrower screen.
fn is_worth_searching(canvas: Canvas, picks: [Pick]) -> Bool {
  canvas.shape.any(axes.has_labels) and drawing.might_fit(picks, canvas.screen)
}
