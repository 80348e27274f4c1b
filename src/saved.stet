// A review as JSON. Marks are saved as names, so that a person can read the file and edit it.
import json { Json }
import ./edits
import ./review { Kind, Review, name_key, tidy_spaces }
import ./sets { Letter, set_count }

data SavedHazard { name: Text, safeguards: List<Text> = [] }

// The members of a row's sets, from A. A row with no set leaves this out.
type SavedSets = List<List<Text>>

// These two spell out the same fields. Sharing them by `format.Flat` would change which mistake is
// named in a file that has several.
data SavedSafeguard {
  name: Text,
  relies_on: List<Text> = [],
  one_of: SavedSets? = none,
  relies_on_nothing: Bool = false,
  out_for_maintenance: Bool = false,
}

data SavedSupport {
  name: Text,
  relies_on: List<Text> = [],
  one_of: SavedSets? = none,
  relies_on_nothing: Bool = false,
}

data SavedReview {
  hazards: List<SavedHazard>,
  safeguards: List<SavedSafeguard>,
  supports: List<SavedSupport>,
}

SavedReview is Json { is_saved = true }
SavedSafeguard is Json { null_is_none = false }
SavedSupport is Json { null_is_none = false }

// An entry of any kind, as the file gives it. The records above fix the file's form, and the rules
// below are about this. A hazard has only a name and plain marks.
data SavedRow {
  name: Str,
  plain: [Text],
  one_of: [List<Text>]? = none,
  relies_on_nothing: Bool = false,
}

fn SavedReview.count(self, kind: Kind) -> Size {
  match kind {
    :hazard => @hazards.size
    :safeguard => @safeguards.size
    :support => @supports.size
  }
}

fn SavedReview.row(self, kind: Kind, row: Size) -> SavedRow {
  require row < @count(kind)

  match kind {
    :hazard => SavedRow { name: @hazards[row].name, plain: @hazards[row].safeguards }
    :safeguard => {
      SavedSafeguard { name, relies_on, one_of, relies_on_nothing, .. } = @safeguards[row]
      SavedRow { name, plain: relies_on, one_of, relies_on_nothing }
    }
    :support => {
      SavedSupport { name, relies_on, one_of, relies_on_nothing } = @supports[row]
      SavedRow { name, plain: relies_on, one_of, relies_on_nothing }
    }
  }
}

pub data Invalid { reason: Text }

spec fn relies_on_nothing(review: Review, kind: Kind, row: Size) -> Bool {
  kind is not :hazard
    and row < review.count(kind)
    and review.dependencies(kind, row).relies_on_nothing
}

// Whether the two have as many of each kind of entry, and the same safeguards out.
spec fn have_same_entries(saved: SavedReview, review: Review) -> Bool {
  every kind: Kind { saved.count(kind) == review.count(kind) }
    and every row, safeguard in saved.safeguards {
      safeguard.out_for_maintenance == review.safeguards[row].is_out
    }
}

spec fn are_named(review: Review, kind: Kind, columns: [Size], names: [Text]) -> Bool {
  names.size == columns.size and every i in 0..names.size {
    columns[i] < review.count(kind) and names[i] == review.name(kind, columns[i])
  }
}

fn names_of(review: Review, kind: Kind, columns: [Size]) -> List<Text> {
  claim are_named(review, kind, columns, result)

  columns.map(column => copy review.name(kind, column))
}

// Whether it has the row's name and state, and names its plain marks and each of its sets' members.
spec fn is_saved_as(review: Review, kind: Kind, row: Size, saved: SavedRow) -> Bool {
  row < review.count(kind)
    and saved.name == review.name(kind, row)
    and saved.relies_on_nothing == relies_on_nothing(review, kind, row)
    and if kind is :hazard {
      are_named(review, :safeguard, review.marks(kind, row), saved.plain)
    } else {
      are_named(review, :support, review.plain_marks(kind, row), saved.plain)
        and match saved.one_of {
          none => review.sets(kind, row).is_empty()
          some(lists) => lists.size == set_count and every letter in 0..set_count {
            are_named(review, :support, review.sets(kind, row).members[letter], lists[letter])
          }
        }
    }
}

fn saved_sets(review: Review, kind: Kind, row: Size) -> SavedSets? {
  row_sets = review.sets(kind, row)
  if row_sets.is_empty() { return none }
  row_sets.members.map(members => names_of(review, :support, members))
}

fn SavedReview.of(review: Review) -> SavedReview {
  // **All of it is saved:** every entry, with its states and the name of each of its marks, in
  // its set if it has one.
  claim have_same_entries(result, review)
  claim every kind: Kind {
    every row in 0..result.count(kind) { is_saved_as(review, kind, row, result.row(kind, row)) }
  }

  SavedReview {
    hazards: List.filled_by(review.hazards.size, row => SavedHazard {
      name: review.hazards[row].name,
      safeguards: names_of(review, :safeguard, review.marks(:hazard, row)),
    }),
    safeguards: List.filled_by(review.safeguards.size, row => SavedSafeguard {
      name: review.safeguards[row].name,
      relies_on: names_of(review, :support, review.plain_marks(:safeguard, row)),
      one_of: saved_sets(review, :safeguard, row),
      relies_on_nothing: review.safeguards[row].dependencies.relies_on_nothing,
      out_for_maintenance: review.safeguards[row].is_out,
    }),
    supports: List.filled_by(review.supports.size, row => SavedSupport {
      name: review.supports[row].name,
      relies_on: names_of(review, :support, review.plain_marks(:support, row)),
      one_of: saved_sets(review, :support, row),
      relies_on_nothing: review.supports[row].dependencies.relies_on_nothing,
    }),
  }
}

pub fn encode(review: Review) -> Text { "{json.pretty(json.encode(SavedReview.of(review)))}\n" }

// A mark as a file gives it.
data NamedMark { name: Text, letter: Letter? }

// The names that the file gives for one set.
fn SavedRow.listed(self, letter: Letter) -> [Text] {
  if @one_of is some(lists) and letter < lists.size { lists[letter] } else { [] }
}

fn SavedRow.marks(self) -> List<NamedMark> {
  claim every mark: NamedMark {
    result.has(mark)
      == if mark.letter is some(letter) {
        @listed(letter).has(mark.name)
      } else {
        @plain.has(mark.name)
      }
  }

  @plain.map(name => NamedMark { name, letter: none })
    + @listed(0).map(name => NamedMark { name, letter: 0 })
    + @listed(1).map(name => NamedMark { name, letter: 1 })
    + @listed(2).map(name => NamedMark { name, letter: 2 })
}

spec fn has_a_fourth(saved: SavedRow) -> Bool { saved.one_of is some(lists) and lists.size > 3 }

fn SavedReview.refuse_a_fourth(self, kind: Kind) {
  claim fails == any row in 0..@count(kind) { has_a_fourth(@row(kind, row)) }

  for row in 0..@count(kind) {
    saved = @row(kind, row)
    if saved.one_of is some(lists) and lists.size > set_count {
      fail Invalid {
        reason: "the {kind.name} \"{saved.name}\" has more than three lists in one_of",
      }
    }
  }
}

fn add(edit review: Review, kind: Kind, name: Str) {
  claim if succeeds { edits.is_added(old review, review, kind, tidy_spaces(name)) }

  review.add(kind, name) catch bad {
    fail Invalid { reason: "the {kind.name} \"{name}\": {bad.message()}" }
  }
}

// Records that a row relies on nothing, unless the file also names what it relies on.
fn rely_on_nothing(edit review: Review, kind: Kind, row: Size, marks: [NamedMark]) {
  require kind is not :hazard, row < review.count(kind), review.marks(kind, row).is_empty()

  claim if succeeds {
    marks.is_empty() and edits.is_nothing_toggled(old review, review, kind, row)
  }

  if marks.first() is some(mark) {
    name = review.name(kind, row)
    field = if mark.letter is none { "relies_on" } else { "one_of" }
    fail Invalid { reason: "the {kind.name} \"{name}\" has both {field} and relies_on_nothing" }
  }

  review.toggle_relies_on_nothing(kind, row)
}

// Whether the entry has the name that the file gives it, and relies on nothing just if that says
// so.
spec fn is_named_from(review: Review, kind: Kind, row: Size, saved: SavedRow) -> Bool {
  row < review.count(kind)
    and review.name(kind, row) == tidy_spaces(saved.name)
    and relies_on_nothing(review, kind, row) == saved.relies_on_nothing
}

// Whether the review has just the first `count` of the file's entries of a kind, with no marks yet.
spec fn has_unmarked(review: Review, kind: Kind, saved: SavedReview, count: Size) -> Bool {
  review.count(kind) == count <= saved.count(kind) and every row in 0..count {
    is_named_from(review, kind, row, saved.row(kind, row))
      and review.marks(kind, row).is_empty()
      and if relies_on_nothing(review, kind, row) { saved.row(kind, row).marks().is_empty() }
  }
}

spec fn are_all_in_service(review: Review) -> Bool {
  every safeguard in review.safeguards { not safeguard.is_out }
}

fn add_entries(edit review: Review, kind: Kind, saved: SavedReview) {
  proved require review.count(kind) == 0 and are_all_in_service(review)

  claim if succeeds {
    edits.same_other_tables(old review, review, kind)
      and has_unmarked(review, kind, saved, saved.count(kind))
      and are_all_in_service(review)
  }

  for row in 0..saved.count(kind) {
    invariant edits.same_other_tables(old review, review, kind)
      and has_unmarked(review, kind, saved, row)
      and are_all_in_service(review)

    entry = saved.row(kind, row)
    add(edit review, kind, entry.name)
    if entry.relies_on_nothing { rely_on_nothing(edit review, kind, row, entry.marks()) }
  }
}

// The file's entries and their states, with no marks yet.
fn SavedReview.entries(self) -> Review {
  claim if succeeds {
    have_same_entries(self, result)
      and every kind: Kind { has_unmarked(result, kind, self, @count(kind)) }
  }

  var review = Review.new()
  add_entries(edit review, :hazard, self)
  add_entries(edit review, :support, self)
  add_entries(edit review, :safeguard, self)
  for row, safeguard in @safeguards {
    invariant every kind: Kind { has_unmarked(review, kind, self, @count(kind)) }
    invariant every i, entry in review.safeguards {
      entry.is_out == (i < row and @safeguards[i].out_for_maintenance)
    }

    if safeguard.out_for_maintenance { review.toggle_maintenance(row) }
  }

  review
}

// Whether a row is marked in just the columns that have these names, in any case and spacing, and
// each mark has the letter that's given.
spec fn is_filled_from(review: Review, kind: Kind, row: Size, marks: [NamedMark]) -> Bool {
  opaque

  every mark in marks {
    any column in review.marks(kind, row) {
      name_key(review.name(kind.columns(), column)) == name_key(mark.name)
        and review.letter(kind, row, column) == mark.letter
    }
  }
    and every column in review.marks(kind, row) {
      any mark in marks {
        name_key(review.name(kind.columns(), column)) == name_key(mark.name)
      }
    }
}

spec fn are_keyed(columns: Map<Text, Size>, review: Review, kind: Kind) -> Bool {
  every key, column in columns {
    column < review.count(kind) and name_key(review.name(kind, column)) == key
  }
}

// Whether the two have the same entries and states, and differ at most in one table's marks.
spec fn differ_in_marks(before: Review, after: Review, kind: Kind) -> Bool {
  edits.same_other_tables(before, after, kind)
    and after.count(kind) == before.count(kind)
    and every row in 0..after.count(kind) {
      after.name(kind, row) == before.name(kind, row)
        and relies_on_nothing(after, kind, row) == relies_on_nothing(before, kind, row)
    }
    and every row, safeguard in after.safeguards {
      safeguard.is_out == before.safeguards[row].is_out
    }
}

spec fn have_same_marks(one: Review, other: Review, kind: Kind, row: Size) -> Bool {
  row < one.count(kind)
    and row < other.count(kind)
    and one.marks(kind, row) == other.marks(kind, row)
    and (kind is :hazard or one.sets(kind, row) == other.sets(kind, row))
}

fn fill_row(
  edit review: Review,
  kind: Kind,
  row: Size,
  marks: [NamedMark],
  columns: Map<Text, Size>,
) {
  require row < review.count(kind)
  proved require are_keyed(columns, review, kind.columns()) and review.marks(kind, row).is_empty()
  proved require if relies_on_nothing(review, kind, row) { marks.is_empty() }

  claim if succeeds {
    differ_in_marks(old review, review, kind)
      and is_filled_from(review, kind, row, marks)
      and every other in 0..review.count(kind) {
        other == row or have_same_marks(old review, review, kind, other)
      }
  }

  owner = "the {kind.name} \"{review.name(kind, row)}\""
  for at, mark in marks {
    invariant every done in marks[..at] {
      columns.get(name_key(done.name)) is some(column)
        and review.marks(kind, row).has(column)
        and review.letter(kind, row, column) == done.letter
    }

    invariant every column in review.marks(kind, row) {
      any done in marks[..at] { columns.get(name_key(done.name)) == column }
    }

    column = columns.get(name_key(mark.name)) else fail Invalid {
      reason: "{owner} names \"{mark.name}\", which isn't a listed {kind.columns().name}",
    }

    if kind is :support and row == column { fail Invalid { reason: "{owner} relies on itself" } }

    // A name that's given twice mustn't clear its own mark, or move it.
    if review.marks(kind, row).has(column) {
      if review.letter(kind, row, column) == mark.letter { continue }
      fail Invalid { reason: "{owner} names \"{mark.name}\" in two lists" }
    }

    if mark.letter is none {
      review.toggle_mark(kind, row, column)
    } else {
      review.put_mark(kind, row, column, mark.letter)
    }
  }
}

spec fn is_table_filled(review: Review, kind: Kind, saved: SavedReview) -> Bool {
  every row in 0..saved.count(kind) {
    is_filled_from(review, kind, row, saved.row(kind, row).marks())
  }
}

// Fills in the marks of one table.
fn fill(edit review: Review, kind: Kind, saved: SavedReview) {
  proved require has_unmarked(review, kind, saved, saved.count(kind))

  claim if succeeds {
    differ_in_marks(old review, review, kind) and is_table_filled(review, kind, saved)
  }

  var columns = Map<Text, Size>()
  for column in 0..review.count(kind.columns()) {
    columns[name_key(review.name(kind.columns(), column))] = column
  }

  for row in 0..saved.count(kind) {
    invariant differ_in_marks(old review, review, kind)
      and are_keyed(columns, review, kind.columns())
    invariant every done in 0..row {
      is_filled_from(review, kind, done, saved.row(kind, done).marks())
    }

    invariant every later in row..saved.count(kind) { review.marks(kind, later).is_empty() }

    fill_row(edit review, kind, row, saved.row(kind, row).marks(), columns)
  }
}

fn SavedReview.review(self) -> Review {
  // **All of it is read:** every entry, with its states, and a mark just where the file names one,
  // in the set that names it.
  claim if succeeds { have_same_entries(self, result) }
  claim if succeeds {
    every kind: Kind {
      is_table_filled(result, kind, self) and every row in 0..@count(kind) {
        is_named_from(result, kind, row, @row(kind, row)) and not has_a_fourth(@row(kind, row))
      }
    }
  }

  @refuse_a_fourth(:safeguard)
  @refuse_a_fourth(:support)

  var review = @entries()
  fill(edit review, :hazard, self)
  fill(edit review, :safeguard, self)
  fill(edit review, :support, self)

  // Filling in a later table leaves the earlier ones as they were.
  prove is_table_filled(review, :hazard, self)
  prove is_table_filled(review, :safeguard, self)
  review
}

// A misspelled field or name is refused, since skipping it would drop a dependency.
pub fn decode(bytes: [u8]) -> Review {
  saved = json.decode_strict<SavedReview>(bytes) catch e { fail Invalid { reason: "{e}" } }
  saved.review()
}
