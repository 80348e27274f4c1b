// What the reviewer has entered: hazards, safeguards, supports, and the marks between them.
import unicode
import ./dependencies { Dependencies }
import ./edits
import ./sets { Letter, Sets }

// Each kind of entry is the rows of one table.
pub type Kind = hazard | safeguard | support

// What the columns of this kind's table are.
pub fn Kind.columns(self) -> Kind {
  if self is :hazard { :safeguard } else { :support }
}

// The positions of the columns that are marked in a row. They're kept in ascending order, so that a
// report doesn't depend on the order in which they were marked.
pub type Marks = List<Size>

pub data Hazard { name: Text, safeguards: Marks = [] }

pub data Safeguard {
  name: Text,
  dependencies: Dependencies = Dependencies.new(),
  is_out: Bool = false,
}

pub data Support { name: Text, dependencies: Dependencies = Dependencies.new() }

pub type Review {
  pub readonly hazards: List<Hazard> = [],
  pub readonly safeguards: List<Safeguard> = [],
  pub readonly supports: List<Support> = [],
}
  // Every mark is in a column that exists.
  claim every hazard in @hazards { are_below(hazard.safeguards, @safeguards.size) }
  claim every safeguard in @safeguards { are_below(safeguard.dependencies.marks, @supports.size) }
  claim every support in @supports { are_below(support.dependencies.marks, @supports.size) }

  // A hazard's marks are ascending, so none is there twice.
  claim every hazard in @hazards { are_ascending(hazard.safeguards) }

  // The loader refuses a support that relies on itself, so no edit may lead to one.
  claim every i in 0..@supports.size { not @supports[i].dependencies.marks.has(i) }

  // No two entries of one kind have the same name.
  claim every i in 0..@hazards.size {
    every j in 0..i { name_key(@hazards[j].name) != name_key(@hazards[i].name) }
  }

  claim every i in 0..@safeguards.size {
    every j in 0..i {
      name_key(@safeguards[j].name) != name_key(@safeguards[i].name)
    }
  }

  claim every i in 0..@supports.size {
    every j in 0..i { name_key(@supports[j].name) != name_key(@supports[i].name) }
  }

pub spec fn are_below(marks: [Size], count: Int) -> Bool {
  every mark in marks { mark < count }
}

pub spec fn are_ascending(marks: [Size]) -> Bool {
  every i in 0..marks.size {
    every j in 0..i { marks[j] < marks[i] }
  }
}

pub fn positions(count: Size) -> List<Size> {
  claim every index: Size { result.has(index) == (index < count) }

  List.filled_by(count, index => Size(index))
}

pub type BadName = blank | unprintable | taken(Text)

pub fn BadName.message(self) -> Text {
  match self {
    :blank => "A name can't be blank."
    :unprintable => "A name can't have control characters."
    :taken(name) => "{name} is already listed."
  }
}

pub fn Review.new() -> Review { Review {} }

pub fn Review.count(self, kind: Kind) -> Size {
  match kind {
    :hazard => @hazards.size
    :safeguard => @safeguards.size
    :support => @supports.size
  }
}

pub fn Review.name(self, kind: Kind, index: Size) -> Str {
  require index < @count(kind)

  match kind {
    :hazard => @hazards[index].name
    :safeguard => @safeguards[index].name
    :support => @supports[index].name
  }
}

// A row of table 2 or 3.
pub fn Review.dependencies(self, kind: Kind, row: Size) -> read Dependencies {
  require kind is not :hazard, row < @count(kind)

  @row_to_edit(kind, row)
}

// This is private, so that other modules can only change a row by the edits below.
fn Review.row_to_edit(self, kind: Kind, row: Size) -> edit Dependencies {
  require kind is not :hazard, row < @count(kind)

  if kind is :safeguard { @safeguards[row].dependencies } else { @supports[row].dependencies }
}

pub fn Review.marks(self, kind: Kind, row: Size) -> [Size] {
  require row < @count(kind)

  if kind is :hazard { @hazards[row].safeguards } else { @dependencies(kind, row).marks }
}

pub fn Review.sets(self, kind: Kind, row: Size) -> read Sets {
  require kind is not :hazard, row < @count(kind)

  @dependencies(kind, row).sets
}

// The set that a cell's mark is in.
pub fn Review.letter(self, kind: Kind, row: Size, column: Size) -> Letter? {
  require row < @count(kind)

  if kind is :hazard { none } else { @sets(kind, row).letter(column) }
}

// The marks of a row that are in no set.
pub fn Review.plain_marks(self, kind: Kind, row: Size) -> Marks {
  require row < @count(kind)

  claim every column: Size {
    result.has(column) == (@marks(kind, row).has(column) and @letter(kind, row, column) is none)
  }

  @marks(kind, row).filter(column => @letter(kind, row, column) is none)
}

pub fn tidy_spaces(name: Str) -> Text { unicode.words(name).join(" ") }

// Pasted text can bring soft hyphens, joiners and spaces of no width. Unicode classes Braille's
// blank as a symbol, but it looks like a space.
fn is_invisible(char: Char) -> Bool {
  if Int(char) < 0x80 { return char.is_space() }
  char.is_space()
    or unicode.is_default_ignorable(char)
    or (unicode.char_width(char) == 0 and unicode.category(char) is :format | :unassigned)
    or char == '\u{2800}'
}

// Two names with the same key are the same name. A support that was entered twice, as "UPS 1" and
// "ups1", would make the safeguards that share it look independent.
pub fn name_key(name: Str) -> Text {
  joined = unicode.split_where(name, is_invisible).join("")
  if joined.is_ascii() { return unicode.name_key(joined) }

  // Turkish pairs I with ı and İ with i, and other languages I with i, so all four are one letter.
  // Unicode's key for İ is an i and a combining dot.
  unicode.name_key(joined.replace("ı", "i")).replace("i\u{307}", "i")
}

// The position of the entry that has this name, in any case and spacing.
pub fn Review.find(self, kind: Kind, name: Str) -> Size? {
  claim if result is some(found) { found < @count(kind) }
  claim every index in 0..@count(kind) {
    (result == some(index)) == (name_key(@name(kind, index)) == name_key(name))
  }

  key = name_key(name)
  for index in 0..@count(kind) {
    if name_key(@name(kind, index)) == key { return index }
  }

  none
}

// Whether a name can be seen, and no other entry of its kind has it.
pub spec fn Review.accepts(self, kind: Kind, name: Str, renamed: Size?) -> Bool {
  not name_key(name).is_empty()
    and not name.chars.any(char => char.is_unsafe_to_print())
    and every other in 0..@count(kind) {
      renamed == some(other) or name_key(@name(kind, other)) != name_key(name)
    }
}

// Returns the name to store for what was typed. An entry that's being `renamed` may keep its own.
fn Review.checked_name(self, kind: Kind, typed: Str, renamed: Size? = none) -> Text {
  claim succeeds == @accepts(kind, tidy_spaces(typed), renamed)
  claim if succeeds { result == tidy_spaces(typed) }

  name = tidy_spaces(typed)
  key = name_key(name)
  if key.is_empty() { fail BadName.blank }
  if name.chars.any(char => char.is_unsafe_to_print()) { fail BadName.unprintable }

  for other in 0..@count(kind) {
    if renamed == some(other) { continue }
    if name_key(@name(kind, other)) == key { fail BadName.taken(@name(kind, other)) }
  }

  name
}

// Adds an entry after the others of its kind.
pub fn Review.add(edit self, kind: Kind, typed_name: Str) {
  claim succeeds == (old self).accepts(kind, tidy_spaces(typed_name), none)
  claim if fails { self == old self }
  claim if succeeds {
    edits.is_added(old self, self, kind, tidy_spaces(typed_name))
  }

  name = @checked_name(kind, typed_name)
  match kind {
    :hazard => @hazards.push(Hazard { name })
    :safeguard => @safeguards.push(Safeguard { name })
    :support => @supports.push(Support { name })
  }
}

pub fn Review.rename(edit self, kind: Kind, index: Size, typed_name: Str) {
  require index < @count(kind)

  claim succeeds == (old self).accepts(kind, tidy_spaces(typed_name), index)
  claim if fails { self == old self }
  claim if succeeds {
    edits.is_renamed(old self, self, kind, index, tidy_spaces(typed_name))
  }

  name = @checked_name(kind, typed_name, renamed: index)
  match kind {
    :hazard => @hazards[index].name = name
    :safeguard => @safeguards[index].name = name
    :support => @supports[index].name = name
  }
}

pub fn toggled(marks: [Size], column: Size) -> Marks {
  claim result.has(column) == not marks.has(column)
  claim every other: Size { other == column or result.has(other) == marks.has(other) }
  claim if are_ascending(marks) { are_ascending(result) }

  if marks.has(column) { marks.filter(mark => mark != column) } else { (marks + [column]).sorted() }
}

// Gives an empty cell a plain mark, or clears a mark of any sort.
pub fn Review.toggle_mark(edit self, kind: Kind, row: Size, column: Size) {
  require row < @count(kind), column < @count(kind.columns())
  require kind is not :support or row != column

  claim edits.is_toggled(old self, self, kind, row, column)

  if kind is :hazard {
    @hazards[row].safeguards = toggled(@hazards[row].safeguards, column)
  } else {
    @row_to_edit(kind, row).toggle_mark(column)
  }
}

// Marks a cell of table 2 or 3 as a member of a set or, with no `letter`, with a plain mark.
pub fn Review.put_mark(edit self, kind: Kind, row: Size, column: Size, letter: Letter?) {
  require kind is not :hazard, row < @count(kind), column < @supports.size
  require kind is not :support or row != column

  claim edits.is_put(old self, self, kind, row, column, letter)

  @row_to_edit(kind, row).put_mark(column, letter)
}

// Says that a safeguard or a support with an empty row really relies on nothing, or takes that
// back.
pub fn Review.toggle_relies_on_nothing(edit self, kind: Kind, row: Size) {
  require kind is not :hazard, row < @count(kind), @marks(kind, row).is_empty()

  claim edits.is_nothing_toggled(old self, self, kind, row)

  @row_to_edit(kind, row).toggle_relies_on_nothing()
}

// Takes a safeguard out for maintenance, or puts it back in service.
pub fn Review.toggle_maintenance(edit self, safeguard: Size) {
  require safeguard < @safeguards.size

  claim edits.is_maintenance_toggled(old self, self, safeguard)

  @safeguards[safeguard].is_out = not @safeguards[safeguard].is_out
}

// A row's marks once a column has gone, and those to its right have moved left.
pub fn without_column(marks: [Size], removed: Size) -> Marks {
  claim edits.lost_column(marks, result, removed)
  claim if are_ascending(marks) { are_ascending(result) }

  marks.filter(mark => mark != removed).map(mark => if mark > removed { mark - 1 } else { mark })
}

// Removes an entry's row, and its column from each table that has one.
pub fn Review.remove(edit self, kind: Kind, index: Size) {
  require index < @count(kind)

  claim edits.is_removed(old self, self, kind, index)

  match kind {
    :hazard => _ = @hazards.remove(index)
    :safeguard => {
      _ = @safeguards.remove(index)
      for edit hazard in @hazards { hazard.safeguards = without_column(hazard.safeguards, index) }
      prove edits.hazards_lost_column(old @hazards, @hazards, index)
    }
    :support => {
      _ = @supports.remove(index)
      spec kept = @supports
      for edit safeguard in @safeguards { safeguard.dependencies.remove_column(index) }
      prove edits.safeguards_lost_column(old @safeguards, @safeguards, index)
      for edit support in @supports { support.dependencies.remove_column(index) }
      prove edits.supports_lost_column(kept, @supports, index)
    }
  }
}
