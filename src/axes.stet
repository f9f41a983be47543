// An array's axes, and the labels of their indexes.
import ./cells
import ./picks { Count }

type Labeling = numbered | listed(List<Text>) | computed(fn(Int) -> Text)

pub type Axis { pub readonly size: Count, labeling: Labeling }

// An axis whose indexes are shown as numbers, from 0.
pub fn Axis.numbered(size: Count) -> Axis { Axis { size, labeling: :numbered } }

// An axis with one index for each label.
pub fn Axis.labeled(take labels: List<Text>) -> Axis {
  Axis { size: labels.size, labeling: :listed(labels) }
}

// An axis that's too long to list its labels. `label` is only asked for those near its ends.
pub fn Axis.labeled_by(size: Count, take label: fn(Int) -> Text) -> Axis {
  Axis { size, labeling: :computed(label) }
}

pub fn label(axis: Axis, index: Int) -> Text {
  require 0 <= index < axis.size

  match axis.labeling {
    :numbered => "{index}"
    :listed(labels) => cells.printable(labels[index])
    :computed(compute) => cells.printable(compute(index))
  }
}
