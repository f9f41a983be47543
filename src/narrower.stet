// Finds the labels that picks have on narrower screens. Labels are shortened by the screen's width,
// so picks may fit there though they don't here. They then fit here too, with those labels.
part of drawing

// Returns the look that the picks have on the widest narrower screen that has room for them. They
// must have been tried on this one.
pub fn Canvas.narrower_look<E>(edit self, picks: [Pick], format: fn([Int]) -> Text fails E) -> Look?
    fails E {
  claim @screen == old @screen and identical(@shape, old @shape)
  claim if succeeds and (old self).agrees_with(format) { @agrees_with(format) }

  if not @is_worth_searching(picks) { return none }
  trial = Trial { shape: @shape, picks, excerpt: @excerpt(picks, format) }

  // From twice the widest label or column up, no label is shortened, so wider is only better.
  widest = min(@screen.width - 1, 2 * trial.widest() + tables.spacing)
  styles = trial.excerpt.grid.shortening_styles(@shape)
  for width in reverse 1..=widest {
    screen = Screen { ..@screen, width }
    if not trial.fits_with_blank_labels(screen) { break }
    if trial.first_fit(styles, screen) is some(fit) { return fit.look }
  }

  none
}

// Corners that have their look from a narrower screen can grow to be the whole array, which then
// has to stay whole on every larger screen. Returns the look with which that happens on this screen
// or a smaller one: the tallest, and of those the narrowest.
pub fn Canvas.grown_look<E>(
  edit self,
  whole: [Pick],
  corners: [Pick],
  format: fn([Int]) -> Text fails E,
) -> Look? fails E {
  claim @screen == old @screen and identical(@shape, old @shape)
  claim if succeeds and (old self).agrees_with(format) { @agrees_with(format) }

  if not @is_worth_searching(whole) { return none }
  all = Trial { shape: @shape, picks: whole, excerpt: @excerpt(whole, format) }
  ends = Trial { shape: @shape, picks: corners, excerpt: @excerpt(corners, format) }

  // A line of the corners has at most four columns, counting the rows' labels, and a title has a
  // part for each axis. Where neither is wrapped, the corners need no look but their own.
  widest = min(@screen.width, max(corners.size, 4) * (ends.widest() + tables.spacing))
  styles = [Style.full] + ends.excerpt.grid.shortening_styles(@shape)
  var height = @screen.height
  while height > 0 and all.fits_with_blank_labels(Screen { width: widest, height }) {
    decreases height

    // No corners change their look until the screen is too short for the tallest of them.
    var narrower: Look? = none, shorter = 0
    for width in 1..=widest {
      screen = Screen { width, height }
      if ends.first_fit(styles, screen) is some(fit) {
        narrower = fit.look
        shorter = max(shorter, fit.height - 1)
      } else if narrower is some(look) and all.fit(look, screen) is not none {
        return look
      }
    }

    height = shorter
  }

  none
}

// Index numbers are never shortened, so they fit no better on a narrower screen.
fn Canvas.is_worth_searching(self, picks: [Pick]) -> Bool {
  @shape.any(axes.has_labels) and might_fit(picks, @screen)
}

// Leaves out the styles that would only drop the numbers of an axis that has none to drop.
fn Grid.shortening_styles(self, shape: [Axis]) -> List<Style> {
  var styles: List<Style> = [:short_labels]
  if @can_drop_row_numbers(shape) { styles.push(:no_row_numbers) }
  if @can_drop_column_numbers(shape) { styles.push(:no_numbers) }
  styles
}

// Picks that are tried on many screens. Their cells are fetched once, and no line is written.
data Trial { shape: [Axis], picks: [Pick], excerpt: Excerpt }

data Fit { look: Look, height: Int }

// Finds the first style in which the picks fit, with labels shortened for that screen.
fn Trial.first_fit(self, styles: [Style], screen: Screen) -> Fit? {
  for style in styles {
    if @fit(Look { style, width: screen.width }, screen) is some(fit) { return fit }
  }

  none
}

fn Trial.fit(self, look: Look, screen: Screen) -> Fit? {
  if not might_fit(@picks, screen) { return none }
  height = try @excerpt.height(@shape, look, screen.width)
  if height <= screen.height { Fit { look, height } } else { none }
}

// If this is false, then no labels would fit, on this screen or on a smaller one.
fn Trial.fits_with_blank_labels(self, screen: Screen) -> Bool {
  shape = @shape.map(axis => if axes.has_labels(axis) {
    Axis.labeled_by(axis.size, blank)
  } else {
    Axis.numbered(axis.size)
  })

  styles = @excerpt.grid.shortening_styles(shape)
  Trial { shape, picks: @picks, excerpt: @excerpt }.first_fit(styles, screen) is not none
}

fn blank(_index: Int) -> Text { "" }

// Returns the width of the widest column or label, when none is shortened.
fn Trial.widest(self) -> Int {
  look = Look { style: :full, width: Int.max_value() }
  labels = @excerpt.labels(@shape, look)
  others = @excerpt.title_labels(@shape, look) + [labels.rows else []]
  max(
    tables.widest_column(@excerpt.tables, labels, @excerpt.grid.columns.size),
    tables.widest(others.flat_map(texts => texts)),
  )
}
