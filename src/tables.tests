fn table_of(rows: [List<Text>]) -> Table {
  Table { rows: rows.map(row => row.map(text => Cell(text))) }
}

fn drawn(tables: [Table], labels: Labels, width: Int, named_spot: Spot? = none) -> Text? {
  layout = try Layout(tables, labels, tables[0].rows[0].size, width)
  var lines = List<Text>()
  for each in tables {
    for panel in layout.panels { layout.draw_panel(each, panel, edit lines, named_spot) }
  }

  lines.join("\n")
}

fn sample() -> Table { table_of([["1.5", "20", "3"], ["-4", "0.25", "6"]]) }
fn labeled() -> Labels { Labels { rows: ["x", "yy"], columns: ["a", "b", "total"] } }
fn unlabeled() -> Labels { Labels { rows: none, columns: none } }

test "a table that just fits is one panel" {
  expect drawn([sample()], labeled(), 22) == """
           a      b  total
     x   1.5  20         3
    yy  -4     0.25      6
    """
}

test "a wider table is wrapped, and each panel has its labels" {
  expect drawn([sample()], labeled(), 21) == """
           a      b
     x   1.5  20
    yy  -4     0.25
        total
     x      3
    yy      6
    """
}

test "decimal points line up from one table to the next" {
  tables = [table_of([["1.5", "2"]]), table_of([["100", "0.125"]])]
  expect drawn(tables, unlabeled(), 80) == "  1.5  2\n100    0.125"
}

test "there's no layout if a column doesn't fit beside the labels of the rows" {
  expect drawn([sample()], labeled(), 9) is not none
  expect drawn([sample()], labeled(), 8) is none
}

test "columns without labels aren't wrapped" {
  expect drawn([sample()], unlabeled(), 14) is not none
  expect drawn([sample()], unlabeled(), 13) is none
}

fn pointed_at(row: Size, column: Size) -> Text? {
  drawn([sample()], labeled(), 21, Spot { row, column })
}

test "the pointer takes the place of a space between two columns" {
  expect pointed_at(0, 0) == """
           a      b
     x   1.5◄ 20
    yy  -4     0.25
        total
     x      3
    yy      6
    """
}

test "the pointer follows the text, and not the column's edge" {
  expect pointed_at(1, 0) == """
           a      b
     x   1.5  20
    yy  -4◄    0.25
        total
     x      3
    yy      6
    """
}

test "the pointer is only in its cell's panel, and moves nothing in the next" {
  expect pointed_at(1, 1) == """
           a      b
     x   1.5  20
    yy  -4     0.25◄
        total
     x      3
    yy      6
    """
}
