// Finds the labels that picks have on narrower screens. Labels are shortened by the screen's width,
// so picks may fit there though they don't here. They then fit here too, with those labels.
part of drawing

// Returns the look that the picks have on the widest narrower screen that has room for them. They
// must have been tried on this one.
pub fn Canvas.narrower_look<E>(edit self, picks: [Pick], format: fn([Int]) -> Text fails E) -> Look?
    fails E {
  claim @screen == old @screen and identical(@shape, old @shape)
  claim if succeeds and (old self).agrees_with(format) { @agrees_with(format) }

  if not @shape.any(axes.has_labels) or not might_fit(picks, @screen) { return none }
  trial = Trial { shape: @shape, picks, excerpt: @excerpt(picks, format) }

  // From twice the widest label or column up, no label is shortened, so wider is only better.
  widest = min(@screen.width - 1, 2 * trial.widest() + tables.spacing)
  if not trial.fits_with_blank_labels(Screen { ..@screen, width: widest }) { return none }
  for width in reverse 1..=widest {
    if trial.first_fit(Screen { ..@screen, width }) is some(fit) { return fit.look }
  }

  none
}

// Picks that are tried on many screens. Their cells are fetched once, and no line is written.
data Trial { shape: [Axis], picks: [Pick], excerpt: Excerpt }

data Fit { look: Look, height: Int }

// Finds the first style in which the picks fit, with labels shortened for that screen.
fn Trial.first_fit(self, screen: Screen) -> Fit? {
  for style in Style.all {
    if @fit(Look { style, width: screen.width }, screen) is some(fit) { return fit }
  }

  none
}

fn Trial.fit(self, look: Look, screen: Screen) -> Fit? {
  if not might_fit(@picks, screen) { return none }
  height = try @excerpt.height(@shape, look, screen.width)
  if height <= screen.height { Fit { look, height } } else { none }
}

// If this is false, then no labels would fit, on this screen or on a smaller one.
fn Trial.fits_with_blank_labels(self, screen: Screen) -> Bool {
  shape = @shape.map(axis => if axes.has_labels(axis) {
    Axis.labeled_by(axis.size, blank)
  } else {
    Axis.numbered(axis.size)
  })

  Trial { shape, picks: @picks, excerpt: @excerpt }.first_fit(screen) is not none
}

fn blank(_index: Int) -> Text { "" }

// Returns the width of the widest column or label, when none is shortened.
fn Trial.widest(self) -> Int {
  look = Look { style: :full, width: Int.max_value() }
  labels = @excerpt.labels(@shape, look)
  others = @excerpt.outer_labels(@shape, look) + [labels.rows else []]
  max(
    tables.widest_column(@excerpt.tables, labels, @excerpt.grid.columns.size),
    tables.widest(others.flat_map(texts => texts)),
  )
}
