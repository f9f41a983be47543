// An array's axes, and the labels of their indexes.
import unicode
import ./cells
import ./picks { Count }

type Labeling = numbered | listed(List<Text>) | computed(fn(Int) -> Text)

pub type Axis { pub readonly size: Count, labeling: Labeling }

// An axis whose indexes are shown as numbers, from 0.
pub fn Axis.numbered(size: Count) -> Axis { Axis { size, labeling: :numbered } }

// An axis with one index for each label.
pub fn Axis.labeled(take labels: List<Text>) -> Axis {
  Axis { size: labels.size, labeling: :listed(labels) }
}

// An axis that's too long to list its labels. `label` is only asked for those near its ends.
pub fn Axis.labeled_by(size: Count, take label: fn(Int) -> Text) -> Axis {
  Axis { size, labeling: :computed(label) }
}

pub fn has_labels(axis: Axis) -> Bool { axis.labeling is not :numbered }

// Returns the label of an index. One that's wider than `limit` is shortened, if it can be.
pub fn label(axis: Axis, index: Int, limit: Int) -> Text {
  require 0 <= index < axis.size

  text = match axis.labeling {
    :numbered => return "{index}"
    :listed(labels) => cells.printable(labels[index])
    :computed(compute) => cells.printable(compute(index))
  }

  width = unicode.display_width(text)
  if width <= limit { return text }
  short = abbreviated(text, limit) else "#{index}"
  if unicode.display_width(short) < width { short } else { text }
}

// Cuts text to a width, or returns none if nothing would be left. What's kept never ends in a word
// with a digit, since that could be part of a longer number, such as "1 200 000".
fn abbreviated(text: Str, limit: Int) -> Text? {
  start = unicode.truncate(text, max(limit - 1, 0), ellipsis: "")
  kept = start.split(' ').list()
  words = text.split(' ').list()
  for at, part in reverse kept {
    // The whole word is looked at, since its digits may be in the part that was cut off.
    if not part.is_empty() and not words[at].char_list().any(unicode.is_digit) {
      return "{kept[..=at].join(" ")}…"
    }
  }

  none
}
