fn numbered(prefix: Str, count: Size) -> List<Run> {
  List.filled_by(count, index => Run { text: "{prefix}{index}" })
}

fn drawn(size: (Int, Int), rows: Size, columns: Size, cursor: Cursor) -> Frame {
  grid = Grid {
    row_title: "Rows",
    column_title: "Columns",
    note_title: "Notes",
    rows: numbered("row ", rows),
    columns: numbered("column ", columns),
    legend: [Run { text: "x marked" }],
  }

  var frame = Frame.new(size)
  draw(
    edit frame,
    grid,
    cursor,
    (row, column) => Run { text: if Cursor { row, column } == cursor { "x" } else { "." } },
    row => Run { text: "note {row}" },
  )
  frame
}

test "a table that doesn't fit shows the page that has the cursor" {
  expect drawn((75, 6), 9, 7, Cursor { row: 3, column: 4 })
      .text()
      .lines()
      .map(line => line.trim_end())
    == [
      "Columns 4–6 of 7 →        ┌ column 3",
      "x marked                  │  ┌ column 4",
      "                          │  │  ┌ column 5",
      "Rows 3–4 of 9 ↓           │  │  │  Notes",
      "row 2                     .  .  .  note 2",
      "row 3                     .  x  .  note 3",
    ]
}

test "a table of any size can be drawn on any screen" (
  size: (u8, u8),
  rows: u8,
  columns: u8,
  row: u8,
  column: u8,
) {
  cursor = Cursor { row: Int(row) % max(Int(rows), 1), column: Int(column) % max(Int(columns), 1) }
  frame = drawn((Int(size.0), Int(size.1)), Size(rows), Size(columns), cursor)
  if size.0 >= 20 and size.1 >= 3 and rows > 0 and columns > 0 {
    expect frame.text().contains(" x")
  }
}
