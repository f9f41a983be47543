// Each "f" is a fixed axis.
fn plane_of(kinds: Str) -> (Size?, Size?) {
  plane = Plane(kinds.char_list().map(kind => {
    Pick { size: 1, showing: if kind == 'f' { :fixed } else { :ends(1, 0) } }
  }))

  (plane.rows, plane.columns)
}

test plane_of {
  ""      => (none, none)
  "ff"    => (none, none)
  "f:f"   => (none, 1)
  ":::"   => (1, 2)
  "::f:f" => (1, 3)
}

expect Plane { rows: 1, columns: 3 }.cell_index([7, 0, 8, 0, 9], 1, 2) == [7, 1, 8, 2, 9]
