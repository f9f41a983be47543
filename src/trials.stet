// Tries the same picks on many screens. Their cells are fetched once, and no line is written.
part of drawing

pub type Trial { shape: [Axis], pub readonly picks: [Pick], excerpt: Excerpt }

// A look that fits, and the lines that it takes.
pub data Fit { look: Look, height: Int }

// Fetches the cells of picks that `might_fit`.
pub fn Canvas.trial<E>(edit self, picks: [Pick], format: fn([Int]) -> Text fails E) -> Trial
    fails E {
  claim if succeeds and (old self).agrees_with(format) { @agrees_with(format) }

  Trial { shape: @shape, picks, excerpt: @excerpt(picks, format) }
}

// Leaves out the styles that would only drop the numbers of an axis that has none to drop.
pub fn Trial.shortening_styles(self) -> List<Style> {
  var styles: List<Style> = [:short_labels]
  if @excerpt.grid.can_drop_row_numbers(@shape) { styles.push(:no_row_numbers) }
  if @excerpt.grid.can_drop_column_numbers(@shape) { styles.push(:no_numbers) }
  styles
}

// Finds the first style in which the picks fit, with labels shortened for that screen.
pub fn Trial.first_fit(self, styles: [Style], screen: Screen) -> Fit? {
  for style in styles {
    if @fit(Look { style, width: screen.width }, screen) is some(fit) { return fit }
  }

  none
}

pub fn Trial.fit(self, look: Look, screen: Screen) -> Fit? {
  if not might_fit(@picks, screen) { return none }
  height = try @excerpt.height(@shape, look, screen.width)
  if height <= screen.height { Fit { look, height } } else { none }
}

// If this is false, then no labels would fit, on this screen or on a smaller one.
pub fn Trial.fits_with_blank_labels(self, screen: Screen) -> Bool {
  shape = @shape.map(axis => if axes.has_labels(axis) {
    Axis.labeled_by(axis.size, blank)
  } else {
    Axis.numbered(axis.size)
  })

  trial = Trial { shape, picks: @picks, excerpt: @excerpt }
  trial.first_fit(trial.shortening_styles(), screen) is not none
}

fn blank(_index: Int) -> Text { "" }

// Returns the width of the widest column or label, when none is shortened.
pub fn Trial.widest_label_or_column(self) -> Size {
  look = Look { style: :full, width: Int.max_value() }
  labels = @excerpt.labels(@shape, look)
  others = @excerpt.title_labels(@shape, look) + [labels.rows else []]
  max(
    tables.widest_column(@excerpt.tables, labels, @excerpt.grid.columns.size),
    tables.widest_text(others.flat_map(texts => texts)),
  )
}
