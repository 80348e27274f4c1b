// The state of the interface, and what the reviewer can do to it. There are no ports here.
import ./analysis { Analysis }
import ./edits
import ./grid { Cursor }
import ./report { Report }
import ./review { Kind, Review, name_key, tidy_spaces }
import ./sets

// A name that's being typed, for a new entry or for the one at `renamed`.
pub data Naming { kind: Kind, renamed: Size? = none, typed: Text = "", problem: Text = "" }

pub type Dialog = closed | naming(Naming) | removing(Kind, Size) | help

// A table's rows are one kind of entry and its columns another, and a key acts on either.
pub type Axis = row | column

// Whether the review that's on the screen has been written to its file.
pub type Saving = saved | pending | failed(Text)

// Whether the report in the folder is the one on the tables, as far as this program knows.
pub type SavedReport = absent | current | behind

pub type App {
  // The only copy of the review is the one in here, so no change can skip the analysis.
  pub readonly analysis: Frozen<Analysis>,
  // The table that's open, by the kind of its rows.
  pub readonly rows: Kind = :hazard,
  // The report, while it's open in place of that table.
  pub readonly report: Frozen<Report>? = none,
  // A line of the report that the view has yet to scroll to.
  pub wanted_line: Size? = none,
  // One for each table.
  cursors: [Cursor; 3] = [Cursor {}; 3],
  // The review as it was before each change, the latest last.
  history: List<Frozen<Review>> = [],
  pub dialog: Dialog = :closed,
  pub readonly saving: Saving = :saved,
  // Why the file no longer holds what was read or saved, if the latest look found that.
  pub readonly out_of_date: Text? = none,
  pub readonly saved_report: SavedReport = :absent,
  // Whether anything has been changed since the review was read, even if it was then undone.
  pub readonly has_changed: Bool = false,
  // How many times the review has been replaced by the latest version of its file.
  pub readonly load_count: Size = 0,
  // What the last key did, or why it did nothing.
  pub notice: Text = "",
  // Whether that's a reason which would be no use if it were cut off at one line.
  pub notice_wraps: Bool = false,
}
  // **Never behind.** A report that's open is the report on the tables as they stand.
  claim if @report is some(open) { open.value == Report.of(@analysis.value) }

  // **Saved means saved.** No change leaves the screen saying Saved. Only a save brings that back,
  // or a load, which is `start_over`.
  claim every method except [note_saved, start_over] {
    if @saving is :saved {
      old @saving is :saved and @analysis.review == (old @analysis).review
    }
  }

  // No change is forgotten, since one calls for a last look at the file, or a copy before a load.
  claim every method except [start_over] {
    if old @has_changed or @analysis.review != (old @analysis).review { @has_changed }
  }

  // No edit takes the warning away. Only a look at the file does, or a save or a load.
  claim every method except [note_look, note_saved, start_over] { @out_of_date == old @out_of_date }

  // **Behind means behind.** Any change or undo puts a saved report behind, and it stays so.
  claim every method except [note_report, start_over] {
    @saved_report == (if old @saved_report is :absent { :absent } else { :behind })
      or (@saved_report == old @saved_report and @analysis.review == (old @analysis).review)
  }

  // Moving about, or an edit that's refused, doesn't.
  claim every method except [note_report, start_over, replace_review, undo] {
    if @analysis.review == (old @analysis).review { @saved_report == old @saved_report }
  }

  // **Undo.** Each edit puts the review as it was in the history, and nothing else does.
  claim every method except [undo, replace_review, start_over] {
    if @analysis.review == (old @analysis).review {
      @history == old @history
    } else {
      @history == old @history + [Frozen.of((old @analysis).review)]
    }
  }

  // Only the edits, undo and a load change the review, and each has a claim that says how.
  // `change` and `replace_review` are the private steps that the edits and undo take.
  claim every method except [
    change,
    replace_review,
    start_over,
    undo,
    toggle_mark,
    move_to_next_set,
    toggle_maintenance,
    toggle_relies_on_nothing,
    accept_name,
    confirm_removal,
  ] { @analysis.review == (old @analysis).review }

pub fn App.new(take review: Review) -> App {
  claim result.analysis.review == review and result.history.is_empty()

  App { analysis: Frozen.of(Analysis.of(review)) }
}

pub fn App.review(self) -> read Review { @analysis.review }

pub fn App.cursor(self) -> Cursor { @cursors[Int(@rows)] }

// The cursor's row, unless the table has no rows.
pub fn App.row(self) -> Size? {
  if @cursor().row < @review().count(@rows) { @cursor().row } else { none }
}

// The cursor's column, unless the table has no columns.
pub fn App.column(self) -> Size? {
  if @cursor().column < @review().count(@rows.columns()) { @cursor().column } else { none }
}

// The cursor stops at the table's edges.
fn App.place(edit self, kind: Kind, row: Int, column: Int) {
  @cursors[Int(kind)] = Cursor {
    row: max(min(row, @review().count(kind) - 1), 0),
    column: max(min(column, @review().count(kind.columns()) - 1), 0),
  }
}

pub fn App.move(edit self, down: Int, right: Int) {
  @place(@rows, @cursor().row + down, @cursor().column + right)
}

pub fn App.open_table(edit self, kind: Kind) { (@rows, @report) = (kind, none) }

pub fn App.open_report(edit self, at_hazard: Size? = none) {
  opened = Report.of(@analysis.value)
  @wanted_line = if at_hazard is some(hazard) { opened.starts[hazard] } else { 0 }
  @report = Frozen.of(opened)
}

// Makes an edit that can be undone. One that fails, or leaves the review as it was, does nothing.
fn App.change<E>(edit self, apply: fn(edit Review) fails E) {
  var changed = copy @review()
  apply(edit changed)
  if changed == @review() { return }
  @history.push(Frozen.of(copy @review()))
  @replace_review(changed)
}

// Every edit and undo ends here, so this is where all that follows from a change is done. A load
// doesn't, and goes by `start_over`.
fn App.replace_review(edit self, take review: Review) {
  claim @review() == review and @history == old @history

  (@analysis, @report) = (Frozen.of(Analysis.of(review)), none)
  @has_changed = true
  if @saving is :saved { @saving = :pending }
  if @saved_report is :current { @saved_report = :behind }
  for kind in Kind.all {
    @place(kind, @cursors[Int(kind)].row, @cursors[Int(kind)].column)
  }
}

// Whether a cursor that was at `from` is on the same name at `to`. If that name has gone, it has to
// keep its position, or take the last one if there are too few.
spec fn keeps_its_place(before: Review, after: Review, kind: Kind, from: Size, to: Size) -> Bool {
  if from < before.count(kind) and any index in 0..after.count(kind) {
    name_key(after.name(kind, index)) == name_key(before.name(kind, from))
  } {
    to < after.count(kind) and name_key(after.name(kind, to)) == name_key(before.name(kind, from))
  } else {
    to == if from < after.count(kind) { from } else { max(after.count(kind) - 1, 0) }
  }
}

// Where a cursor's row or column goes in another version of the review.
fn followed(before: Review, after: Review, kind: Kind, index: Size) -> Size {
  claim keeps_its_place(before, after, kind, index, result)

  if index < before.count(kind) and after.find(kind, before.name(kind, index)) is some(found) {
    return found
  }

  max(min(index, after.count(kind) - 1), 0)
}

fn App.cursor_in(self, other: Review, kind: Kind) -> Cursor {
  cursor = @cursors[Int(kind)]
  Cursor {
    row: followed(@review(), other, kind, cursor.row),
    column: followed(@review(), other, kind.columns(), cursor.column),
  }
}

// A load: starts afresh on a review that has just been read, and keeps only the reviewer's place.
pub fn App.start_over(edit self, take review: Review) {
  // **As if just started.** The findings are those of a fresh start, and there's nothing to undo.
  claim @review() == review and @analysis.value == App.new(review).analysis.value
  claim @history.is_empty() and not @has_changed and @saving is :saved and @out_of_date is none

  claim @rows == old @rows and (@report is none) == (old @report is none)
  claim if @report is not none { @wanted_line == 0 }
  claim every kind: Kind {
    (from, to) = ((old @cursors)[Int(kind)], @cursors[Int(kind)])
    keeps_its_place((old self).review(), review, kind, from.row, to.row)
      and keeps_its_place((old self).review(), review, kind.columns(), from.column, to.column)
  }

  cursors = [
    @cursor_in(review, :hazard),
    @cursor_in(review, :safeguard),
    @cursor_in(review, :support),
  ]

  had_report = @report is not none
  self = App { ..App.new(review), rows: @rows, cursors, load_count: @load_count + 1 }
  if had_report { @open_report() }
}

pub fn App.note_saved(edit self) {
  claim @review() == (old self).review()

  (@saving, @out_of_date) = (:saved, none)
}

pub fn App.note_look(edit self, take problem: Text?) { @out_of_date = problem }

pub fn App.note_report(edit self, found: SavedReport) { @saved_report = found }

pub fn App.note_failed_load(edit self, reason: Str) {
  (@notice, @notice_wraps) = ("Not loaded: {reason}", true)
}

pub fn App.note_failed_save(edit self, take reason: Text) { @saving = :failed(reason) }

pub fn App.undo(edit self) {
  claim if (old @history).last() is some(earlier) {
    @review() == earlier.value and @history == (old @history)[..(old @history).size - 1]
  } else {
    @review() == (old self).review() and @history.is_empty()
  }

  earlier = @history.pop() else {
    @notice = "There's nothing to undo."
    return
  }

  @replace_review(earlier.into_owned())
  @notice = "Undid the last change."
}

pub fn App.toggle_mark(edit self) {
  spec before = old self
  claim if (before.row(), before.column()) is (some(row), some(column))
      and not (before.rows is :support and row == column) {
    edits.is_toggled(before.review(), @review(), before.rows, row, column)
  } else {
    @review() == before.review()
  }

  (some(row), some(column)) = (@row(), @column()) else return
  kind = @rows
  if kind is :support and row == column {
    @notice = "A support can't rely on itself."
    return
  }

  @change((edit review) => review.toggle_mark(kind, row, column))
}

pub fn App.move_to_next_set(edit self) {
  spec before = old self
  claim if (before.row(), before.column()) is (some(row), some(column))
      and before.rows is not :hazard
      and not (before.rows is :support and row == column) {
    letter = sets.next_letter(before.review().letter(before.rows, row, column))
    edits.is_put(before.review(), @review(), before.rows, row, column, letter)
  } else {
    @review() == before.review()
  }

  kind = @rows
  if kind is :hazard {
    @notice = "Sets of backups are entered in tables 2 and 3."
    return
  }

  (some(row), some(column)) = (@row(), @column()) else return
  if kind is :support and row == column {
    @notice = "A support can't rely on itself."
    return
  }

  letter = sets.next_letter(@review().letter(kind, row, column))
  @change((edit review) => review.put_mark(kind, row, column, letter))
}

// The safeguard under the cursor, which is a column in one table and a row in another.
fn App.safeguard(self) -> Size? {
  match @rows {
    :hazard => @column()
    :safeguard => @row()
    :support => none
  }
}

pub fn App.toggle_maintenance(edit self) {
  spec before = old self
  claim match (before.rows, before.row(), before.column()) {
    (:hazard, _, some(index)) | (:safeguard, some(index), _) =>
      edits.is_maintenance_toggled(before.review(), @review(), index)
    else => @review() == before.review()
  }

  safeguard = @safeguard() else {
    @notice = "Choose a safeguard first, in table 1 or 2."
    return
  }

  @change((edit review) => review.toggle_maintenance(safeguard))
  entry = @review().safeguards[safeguard]
  @notice =
    "{entry.name} is {if entry.is_out { "out for maintenance" } else { "back in service" }}."
}

pub fn App.toggle_relies_on_nothing(edit self) {
  spec before = old self
  claim if before.rows is not :hazard
      and before.row() is some(row)
      and before.review().marks(before.rows, row).is_empty() {
    edits.is_nothing_toggled(before.review(), @review(), before.rows, row)
  } else {
    @review() == before.review()
  }

  kind = @rows
  (:safeguard | :support, some(row)) = (kind, @row()) else {
    @notice = "Choose a safeguard first, in table 2, or a support in table 3."
    return
  }

  if not @review().marks(kind, row).is_empty() {
    @notice = "Clear its marks first."
    return
  }

  @change((edit review) => review.toggle_relies_on_nothing(kind, row))
}

fn App.kind_on(self, axis: Axis) -> Kind {
  if axis is :row { @rows } else { @rows.columns() }
}

fn App.index_on(self, axis: Axis) -> Size? {
  if axis is :row { @row() } else { @column() }
}

pub fn App.begin_adding(edit self, axis: Axis) {
  @dialog = :naming(Naming { kind: @kind_on(axis) })
}

pub fn App.begin_renaming(edit self, axis: Axis) {
  (kind, some(index)) = (@kind_on(axis), @index_on(axis)) else return
  @dialog = :naming(Naming { kind, renamed: index, typed: @review().name(kind, index) })
}

// Moves to the entry if it's new. A name that's refused stays in its box, to be corrected.
pub fn App.accept_name(edit self) {
  spec before = old self
  claim if before.dialog is :naming(naming) and @dialog is :closed {
    name = tidy_spaces(naming.typed)
    match naming.renamed {
      some(index) => edits.is_renamed(before.review(), @review(), naming.kind, index, name)
      none => edits.is_added(before.review(), @review(), naming.kind, name)
    }
  } else {
    @review() == before.review()
  }

  claim if before.dialog is :naming(naming) {
    (@dialog is :closed)
      == before.review().accepts(naming.kind, tidy_spaces(naming.typed), naming.renamed)
  }

  :naming(naming) = copy @dialog else return
  added = @review().count(naming.kind)
  @change((edit review) => match naming.renamed {
    some(index) => review.rename(naming.kind, index, naming.typed)
    none => review.add(naming.kind, naming.typed)
  }) catch bad {
    @dialog = :naming(Naming { ..naming, problem: bad.message() })
    return
  }

  @dialog = :closed
  if naming.renamed is not none { return }
  if naming.kind == @rows {
    @place(@rows, added, @cursor().column)
  } else {
    @place(@rows, @cursor().row, added)
  }
}

pub fn App.begin_removing(edit self, axis: Axis) {
  if @index_on(axis) is some(index) { @dialog = :removing(@kind_on(axis), index) }
}

pub fn App.confirm_removal(edit self) {
  spec before = old self
  claim if before.dialog is :removing(kind, index) {
    edits.is_removed(before.review(), @review(), kind, index)
  } else {
    @review() == before.review()
  }

  :removing(kind, index) = @dialog else return
  @dialog = :closed
  @notice = "Deleted {@review().name(kind, index)}. Press u to undo that."
  @change((edit review) => review.remove(kind, index))
}
