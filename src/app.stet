// The state of the interface, and what the reviewer can do to it. There are no ports here.
import ./analysis { Analysis }
import ./grid { Cursor }
import ./review { Kind, Review }

// A name that's being typed.
pub data Naming { kind: Kind, typed: Text = "", problem: Text = "" }

pub data App {
  // The only copy of the review is the one in here, so no change can skip the analysis.
  analysis: Frozen<Analysis>,
  // The table that's open, by the kind of its rows.
  rows: Kind = :hazard,
  // One for each table.
  cursors: [Cursor; 3] = [Cursor {}; 3],
  naming: Naming? = none,
  // What the last key did, or why it did nothing.
  notice: Text = "",
}

pub fn App.new(take review: Review) -> App { App { analysis: Frozen.of(Analysis.of(review)) } }

pub fn App.review(self) -> read Review { @analysis.review }

pub fn App.cursor(self) -> Cursor { @cursors[Int(@rows)] }

// The cursor's row, unless the table has no rows.
pub fn App.row(self) -> Size? {
  if @cursor().row < @review().count(@rows) { @cursor().row } else { none }
}

// The cursor's column, unless the table has no columns.
pub fn App.column(self) -> Size? {
  if @cursor().column < @review().count(@rows.columns()) { @cursor().column } else { none }
}

// The cursor stops at the table's edges.
fn App.place(edit self, kind: Kind, row: Int, column: Int) {
  @cursors[Int(kind)] = Cursor {
    row: max(min(row, @review().count(kind) - 1), 0),
    column: max(min(column, @review().count(kind.columns()) - 1), 0),
  }
}

pub fn App.move(edit self, down: Int, right: Int) {
  @place(@rows, @cursor().row + down, @cursor().column + right)
}

// Every change to the review comes through here. One that fails changes nothing.
fn App.change<E>(edit self, apply: fn(edit Review) fails E) {
  var changed = copy @review()
  apply(edit changed)
  @analysis = Frozen.of(Analysis.of(changed))
}

pub fn App.toggle_mark(edit self) {
  (some(row), some(column)) = (@row(), @column()) else return
  kind = @rows
  if kind is :support and row == column {
    @notice = "A support can't rely on itself."
    return
  }

  @change((edit review) => review.toggle_mark(kind, row, column))
}

// The safeguard under the cursor, which is a column in one table and a row in another.
fn App.safeguard(self) -> Size? {
  match @rows {
    :hazard => @column()
    :safeguard => @row()
    :support => none
  }
}

pub fn App.toggle_maintenance(edit self) {
  safeguard = @safeguard() else {
    @notice = "Choose a safeguard first, in table 1 or 2."
    return
  }

  @change((edit review) => review.toggle_maintenance(safeguard))
  entry = @review().safeguards[safeguard]
  @notice =
    "{entry.name} is {if entry.is_out { "out for maintenance" } else { "back in service" }}."
}

pub fn App.toggle_relies_on_nothing(edit self) {
  (:safeguard, some(safeguard)) = (@rows, @row()) else {
    @notice = "Choose a safeguard first, in table 2."
    return
  }

  if not @review().safeguards[safeguard].supports.is_empty() {
    @notice = "Clear its marks first."
    return
  }

  @change((edit review) => review.toggle_relies_on_nothing(safeguard))
}

// Adds the entry that's being named, and moves to it. A name that's refused stays in its box.
pub fn App.accept_name(edit self) {
  naming = @naming else return
  added = @review().count(naming.kind)
  @change((edit review) => review.add(naming.kind, naming.typed)) catch bad {
    @naming = Naming { ..naming, problem: bad.message() }
    return
  }

  @naming = none
  if naming.kind == @rows {
    @place(@rows, added, @cursor().column)
  } else {
    @place(@rows, @cursor().row, added)
  }
}
