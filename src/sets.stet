// The sets of backups in one row of table 2 or 3, such as "Mains or Battery".
import ./edits
import ./review { Marks, are_ascending, without_column }

pub const set_count = 3

// Which of a row's sets: 0 for A, 1 for B or 2 for C.
pub type Letter = Size where it < set_count

// Where `b` takes a cell. No letter is a plain mark, or before the first press an empty cell.
pub table next_letter(letter: Letter?) -> Letter? {
  none    => 0
  some(0) => 1
  some(1) => 2
  some(_) => none
}

// The columns that are in each set.
pub type Sets { pub readonly members: [Marks; 3] = [[], [], []] }
  claim every letter in 0..set_count { are_ascending(@members[letter]) }

  // No column is in two sets.
  claim every letter in 0..set_count {
    every other in 0..letter {
      every column in @members[letter] { not @members[other].has(column) }
    }
  }

pub fn Sets.new() -> Sets {
  claim result.is_empty()

  Sets {}
}

pub fn Sets.is_empty(self) -> Bool {
  @members[0].is_empty() and @members[1].is_empty() and @members[2].is_empty()
}

// The set that a column is in.
pub fn Sets.letter(self, column: Size) -> Letter? {
  claim every letter: Letter { (result == some(letter)) == @members[letter].has(column) }

  if @members[0].has(column) { return 0 }
  if @members[1].has(column) { return 1 }
  if @members[2].has(column) { 2 } else { none }
}

// Moves a column to one of the sets, or takes it out of them all.
pub fn Sets.moved(self, column: Size, to: Letter?) -> Sets {
  claim edits.is_moved(self, result, column, to)

  Sets {
    members: [
      placed(@members[0], column, to == 0),
      placed(@members[1], column, to == 1),
      placed(@members[2], column, to == 2),
    ],
  }
}

fn placed(members: [Size], column: Size, is_member: Bool) -> Marks {
  claim every each: Size {
    result.has(each) == if each == column { is_member } else { members.has(each) }
  }

  claim if are_ascending(members) { are_ascending(result) }

  if members.has(column) == is_member { members } else { review.toggled(members, column) }
}

// The sets once a column has gone, and those to its right have moved left.
pub fn Sets.without_column(self, removed: Size) -> Sets {
  claim edits.sets_lost_column(self, result, removed)

  Sets {
    members: [
      without_column(@members[0], removed),
      without_column(@members[1], removed),
      without_column(@members[2], removed),
    ],
  }
}
