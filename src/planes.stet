// Says which axes give the rows and the columns, and which stand in the titles.
import ./picks { Pick }

// The last two axes that aren't fixed. A vector has no axis of rows, and a single value has
// neither.
pub data Plane { rows: Size?, columns: Size? }

pub fn Plane.new(picks: [Pick]) -> Plane {
  claim (result.columns else -1) == columns_axis(picks)
    and (result.rows else -1) == rows_axis(picks)

  columns = last_free(picks) else return Plane { rows: none, columns: none }
  Plane { rows: last_free(picks[..columns]), columns }
}

// These are -1 if there's no such axis.
pub spec fn columns_axis(picks: [Pick]) -> Int {
  picks.find_last_where(pick => pick.showing is not :fixed) else -1
}

pub spec fn rows_axis(picks: [Pick]) -> Int { columns_axis(picks[..max(columns_axis(picks), 0)]) }

fn last_free(picks: [Pick]) -> Size? { picks.find_last_where(pick => pick.showing is not :fixed) }

pub fn Plane.has(self, axis: Size) -> Bool { @rows == axis or @columns == axis }

pub fn Plane.rank(self) -> Size {
  if @rows is not none { 2 } else if @columns is not none { 1 } else { 0 }
}

// There's a single row or column in place of an axis that's lacking.
pub fn pick_at(picks: [Pick], axis: Size?) -> Pick {
  if axis is some(at) { picks[at] } else { Pick.whole(1) }
}

// Returns picks whose indexes are the slices. A slice has a 0 in the places of its row and column.
pub fn Plane.outer(self, picks: [Pick]) -> List<Pick> {
  List.filled_by(picks.size, axis => if @has(axis) { Pick.whole(1) } else { picks[axis] })
}

pub fn Plane.cell_index(self, slice: [Int], row: Int, column: Int) -> List<Int> {
  claim @is_cell_index(result, slice, row, column)

  var index = copy slice
  if @rows is some(axis) { index[axis] = row }
  if @columns is some(axis) { index[axis] = column }
  index
}

pub spec fn Plane.is_cell_index(self, index: [Int], slice: [Int], row: Int, column: Int) -> Bool {
  index.size == slice.size and every axis, place in index {
    place == if @columns == axis { column } else if @rows == axis { row } else { slice[axis] }
  }
}
