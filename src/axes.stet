// An array's axes, and the labels of their indexes.
import unicode
import ./cells
import ./directions
import ./picks { Count }

type Labeling = numbered | listed(List<Text>) | computed(fn(Int) -> Text)

pub type Axis { pub readonly size: Count, labeling: Labeling }

// An axis whose indexes are shown as numbers, from 0.
pub fn Axis.numbered(size: Count) -> Axis { Axis { size, labeling: :numbered } }

// An axis with one index for each label.
pub fn Axis.labeled(take labels: List<Text>) -> Axis {
  Axis { size: labels.size, labeling: :listed(labels) }
}

// An axis that's too long to list its labels. `label` is only asked for those near its ends, or
// near where a part is shown from.
pub fn Axis.labeled_by(size: Count, take label: fn(Int) -> Text) -> Axis {
  Axis { size, labeling: :computed(label) }
}

pub fn has_labels(axis: Axis) -> Bool { axis.labeling is not :numbered }

// Returns the labels of the indexes that are shown together, which may repeat. One that's wider
// than `limit` is shortened if it can be, but never so that it looks like a different one.
pub fn labels(axis: Axis, indexes: [Int], limit: Int) -> List<Text> {
  require indexes.all(index => 0 <= index < axis.size)

  if not has_labels(axis) { return indexes.map(index => "{index}") }
  var all = indexes.map(index => Label(index, given_text(axis, index), limit))
  if all.any(label => label.is_shortened()) { keep_apart(edit all, limit) }
  all.map(label => directions.marked(label.shown()))
}

fn given_text(axis: Axis, index: Int) -> Text {
  match axis.labeling {
    :numbered => "{index}"
    :listed(texts) => texts[index]
    :computed(compute) => compute(index)
  }
}

// The side of a long label that's kept.
type Side = start | end

// `full` is the given text made printable, and `short` is what stands for it, if anything does.
type Label { index: Int, given: Text, full: Text, short: Text? = none }

fn Label.new(index: Int, take given: Text, limit: Int) -> Label {
  full = cells.printable(given)
  var label = Label { index, given, full }
  label.shorten(limit, :start)
  label
}

fn Label.is_shortened(self) -> Bool { @short is not none }

fn Label.shown(self) -> Str {
  if @short is some(short) { short } else { @full }
}

// Keeps one side of a text that's wider than `limit`, or else its index, unless that's no narrower.
fn Label.shorten(edit self, limit: Int, side: Side) {
  width = unicode.display_width(@full)
  if width <= limit { return }
  kept = if side == :start { start_of(@full, limit) } else { end_of(@full, limit) }
  short = kept else index_label(@index)
  @short = if unicode.display_width(short) < width { short } else { none }
}

fn index_label(index: Int) -> Text { "#{index}" }

// Labels that could be taken for each other keep their ends, or failing that become their indexes.
fn keep_apart(edit all: List<Label>, limit: Int) {
  for at in confused(all, by_appearance(all)) {
    if all[at].is_shortened() { all[at].shorten(limit, :end) }
  }

  var groups = by_appearance(all), pending = confused(all, groups)
  while pending.pop() is some(at) {
    decreases (groups.size, pending.size)

    number = index_label(all[at].index)
    all[at].short = number

    // The caller may have given another label just that text.
    alike = groups.swap_remove(number) else continue
    pending.extend(alike.filter(other => all[other].given != all[at].given))
  }
}

// Groups the positions of the labels that look the same.
fn by_appearance(all: [Label]) -> Map<Text, List<Size>> {
  var groups = Map<Text, List<Size>>()
  for at, label in all { groups.get_or_insert(appearance(label.shown()), []).push(at) }

  groups
}

// Every kind of space looks like a plain one, and padding hides those around a label. An accent
// looks the same however it's encoded, even with an unseen character between it and its letter.
fn appearance(label: Str) -> Text {
  var seen = ""
  for char in label.chars {
    if char.is_space() or char == blank_braille {
      seen.push(' ')
    } else if not is_unseen(char) {
      seen.push_char(char)
    }
  }

  unicode.nfc(seen.trim())
}

const blank_braille = '\u{2800}'

fn is_unseen(char: Char) -> Bool {
  char > '\u{7f}' and (unicode.is_default_ignorable(char) or unicode.category(char) is :format)
}

// Lists the positions in each group that has different texts, unless they're all there in full.
fn confused(all: [Label], groups: Map<Text, List<Size>>) -> List<Size> {
  var positions = List<Size>()
  for _, group in groups {
    has_different = group.any(at => all[at].given != all[group[0]].given)
    if has_different and group.any(at => all[at].is_shortened()) { positions.extend(group) }
  }

  positions
}

// Cuts text to a width, or returns none if nothing would be left. What's kept never ends in a word
// with a digit, since that could be part of a longer number, such as "1 200 000".
fn start_of(text: Str, limit: Int) -> Text? {
  kept = unicode.truncate(text, max(limit - 1, 0), ellipsis: "").split(' ').list()
  words = text.split(' ').list()
  for at, part in reverse kept {
    if can_be_at_cut(part, words[at]) { return "{kept[..=at].join(" ")}…" }
  }

  none
}

// Mirrors `start_of`.
fn end_of(text: Str, limit: Int) -> Text? {
  kept = unicode.truncate_start(text, max(limit - 1, 0), ellipsis: "").split(' ').list()
  words = text.split(' ').list()
  for at, part in kept {
    if can_be_at_cut(part, words[words.size - kept.size + at]) { return "…{kept[at..].join(" ")}" }
  }

  none
}

// The whole word is looked at, since its digits may be in the part that was cut off.
fn can_be_at_cut(part: Str, word: Str) -> Bool {
  not part.is_empty() and not word.char_list().any(unicode.is_digit)
}
