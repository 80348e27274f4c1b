// Draws a table of marks. Its columns are narrow, so their names form a staircase above them:
//
//                  ┌ Lights
//                  │  ┌ Barrier
//     Hazards      │  │   Verdict
//     Collision    ●  ·   ONE FAILURE
import extra/tui { Frame, Run, Style }

pub data Cursor { row: Size = 0, column: Size = 0 }

pub data Grid {
  row_title: Text,
  column_title: Text,
  note_title: Text,
  rows: List<Run>,
  columns: List<Run>,
  // What each mark means. This goes in the corner beside the staircase.
  legend: List<Run>,
}

const cell_width = 3
const note_width = 24
const min_name_width = 26
const muted = Style { dim: true }
const strong = Style { bold: true }

// The rows or columns that are on the screen.
data Span { first: Size, end: Size }

// Turns a page at a time, so that the names stay still while the cursor moves among them.
fn span_around(selected: Size, count: Size, room: Int) -> Span {
  claim result.end <= count
  claim if selected < count { result.first <= selected < result.end }

  page = max(room, 1)
  first = max(min(selected / page * page, count - page), 0)
  Span { first, end: min(first + page, count) }
}

fn Span.title(self, title: Str, count: Size) -> Text {
  if @end - @first == count { title } else { "{title} {@first + 1}–{@end} of {count}" }
}

fn put_name(edit frame: Frame, x: Int, y: Int, width: Int, name: Run, is_selected: Bool) {
  style = Style { ..name.style, bold: is_selected, underline: is_selected }
  frame.put(x, y, tui.truncate(name.text, max(width, 0)), style)
}

// `cell` gives the mark in a row and a column, and `note` gives the text at the end of a row.
pub fn draw(
  edit frame: Frame,
  grid: Grid,
  cursor: Cursor,
  cell: fn(Size, Size) -> Run,
  note: fn(Size) -> Run,
) {
  widest = grid.rows.map(row => tui.display_width(row.text)).max() else 0
  left = min(max(widest + 2, min_name_width), frame.columns / 3)

  // The staircase may take half of the height, and whatever else the rows don't need.
  max_steps = max(frame.rows / 2, frame.rows - 1 - max(grid.rows.size, 1))
  max_columns = min(max_steps, (frame.columns - left - note_width) / cell_width)
  columns = span_around(cursor.column, grid.columns.size, max_columns)
  steps = columns.end - columns.first
  heading = max(steps, min(grid.legend.size + 1, max_steps))
  rows = span_around(cursor.row, grid.rows.size, frame.rows - heading - 1)
  notes_at = left + steps * cell_width + 1

  for y, entry in grid.legend.first_items(max(heading - 1, 0)) {
    frame.put(0, y + 1, tui.truncate(entry.text, left), entry.style)
  }

  across = "{columns.title(grid.column_title, grid.columns.size)} →"
  frame.put(0, 0, tui.truncate(across, left), strong)
  frame.put(0, heading, "{rows.title(grid.row_title, grid.rows.size)} ↓", strong)
  frame.put(notes_at, heading, grid.note_title, strong)

  for column in columns.first..columns.end {
    step = column - columns.first
    (x, top) = (left + step * cell_width + 1, heading - steps + step)
    is_selected = column == cursor.column
    line = if is_selected { Style { color: :cyan } } else { muted }
    for y in top..=heading {
      frame.put(x, y, if y == top { "┌" } else { "│" }, line)
    }

    put_name(edit frame, x + 2, top, frame.columns - x - 2, grid.columns[column], is_selected)
  }

  for row in rows.first..rows.end {
    y = heading + 1 + row - rows.first
    put_name(edit frame, 0, y, left - 1, grid.rows[row], row == cursor.row)
    for column in columns.first..columns.end {
      mark = cell(row, column)
      style = Style { ..mark.style, reverse: Cursor { row, column } == cursor }
      frame.put(left + (column - columns.first) * cell_width, y, " {mark.text} ", style)
    }

    // A note that's cut short has to say so, or HOLDS? could read as HOLDS.
    remark = note(row)
    frame.put(
      notes_at,
      y,
      tui.truncate(remark.text, max(frame.columns - notes_at, 0)),
      remark.style,
    )
  }
}
