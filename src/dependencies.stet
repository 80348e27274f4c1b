// What one safeguard or support relies on, which is its row of table 2 or 3. A rule about such a
// row belongs here, unless it needs the rest of the review.
import ./edits
import ./review { Marks, are_ascending, toggled, without_column }
import ./sets { Letter, Sets, set_count }

pub type Dependencies {
  // Every mark in the row, whether it's plain or in one of the `sets`.
  pub readonly marks: Marks = [],
  pub readonly sets: Sets = Sets.new(),
  // The reviewer has said so. Without this, an empty row is one that hasn't been filled in.
  pub readonly relies_on_nothing: Bool = false,
}
  // The marks are ascending, so none is there twice.
  claim are_ascending(@marks)

  // A member of a set is one of the marks.
  claim every letter in 0..set_count {
    every member in @sets.members[letter] { @marks.has(member) }
  }

  // The loader refuses a file that has both, so no edit may lead to that.
  claim if @relies_on_nothing { @marks.is_empty() }

pub fn Dependencies.new() -> Dependencies {
  claim result.marks.is_empty() and result.sets == Sets.new() and not result.relies_on_nothing

  Dependencies {}
}

pub fn Dependencies.is_assessed(self) -> Bool {
  claim result == (@relies_on_nothing or @marks.size > 0)

  @relies_on_nothing or not @marks.is_empty()
}

// Gives an empty cell a plain mark, or clears a mark of any sort.
pub fn Dependencies.toggle_mark(edit self, column: Size) {
  claim edits.row_is_toggled(old self, self, column)

  self = Dependencies { marks: toggled(@marks, column), sets: @sets.moved(column, none) }
}

// Marks a cell as a member of a set or, with no `letter`, with a plain mark.
pub fn Dependencies.put_mark(edit self, column: Size, letter: Letter?) {
  claim edits.row_is_put(old self, self, column, letter)

  if not @marks.has(column) { @toggle_mark(column) }
  @sets = @sets.moved(column, letter)
}

pub fn Dependencies.toggle_relies_on_nothing(edit self) {
  require @marks.is_empty()

  claim edits.row_is_nothing_toggled(old self, self)

  @relies_on_nothing = not @relies_on_nothing
}

// Drops a column, and moves those to its right one place left.
pub fn Dependencies.remove_column(edit self, removed: Size) {
  claim edits.row_lost_column(old self, self, removed)

  @marks = without_column(@marks, removed)
  @sets = @sets.without_column(removed)
}
