// What each edit does to a review, for claims to use. Each says all that changes, so an edit that's
// proved to meet one can't move a mark, a name or a state to another entry.
import ./dependencies { Dependencies }
import ./review { Hazard, Kind, Review, Safeguard, Support }
import ./sets { Letter, Sets, set_count }

spec fn same_table(before: Review, after: Review, kind: Kind) -> Bool {
  match kind {
    :hazard => after.hazards == before.hazards
    :safeguard => after.safeguards == before.safeguards
    :support => after.supports == before.supports
  }
}

pub spec fn same_other_tables(before: Review, after: Review, changed: Kind) -> Bool {
  (changed is :hazard or same_table(before, after, :hazard))
    and (changed is :safeguard or same_table(before, after, :safeguard))
    and (changed is :support or same_table(before, after, :support))
}

// Whether the lists are alike, except perhaps at one position that both have.
spec fn same_other_rows<T: Exact + Equal>(before: [T], after: [T], changed: Size) -> Bool {
  changed < before.size == after.size
    and every row in 0..before.size { row == changed or after[row] == before[row] }
}

// Whether the reviews are alike, except perhaps in what one safeguard or support relies on.
spec fn same_but_for_dependencies(before: Review, after: Review, kind: Kind, row: Size) -> Bool {
  same_other_tables(before, after, kind) and match kind {
    :hazard => false
    :safeguard => same_other_rows(before.safeguards, after.safeguards, row)
      and after.safeguards[row]
        == Safeguard { ..before.safeguards[row], dependencies: after.safeguards[row].dependencies }
    :support => same_other_rows(before.supports, after.supports, row)
      and after.supports[row]
        == Support { ..before.supports[row], dependencies: after.supports[row].dependencies }
  }
}

// A new entry comes last and has no marks. A new safeguard is in service, and it or a new
// support is unassessed.
pub spec fn is_added(before: Review, after: Review, kind: Kind, name: Text) -> Bool {
  same_other_tables(before, after, kind) and match kind {
    :hazard => after.hazards == before.hazards + [Hazard { name, safeguards: [] }]
    :safeguard => after.safeguards
      == before.safeguards + [Safeguard { name, dependencies: Dependencies.new(), is_out: false }]
    :support =>
      after.supports == before.supports + [Support { name, dependencies: Dependencies.new() }]
  }
}

pub spec fn is_renamed(before: Review, after: Review, kind: Kind, row: Size, name: Text) -> Bool {
  same_other_tables(before, after, kind) and match kind {
    :hazard => same_other_rows(before.hazards, after.hazards, row)
      and after.hazards[row] == Hazard { ..before.hazards[row], name }
    :safeguard => same_other_rows(before.safeguards, after.safeguards, row)
      and after.safeguards[row] == Safeguard { ..before.safeguards[row], name }
    :support => same_other_rows(before.supports, after.supports, row)
      and after.supports[row] == Support { ..before.supports[row], name }
  }
}

spec fn differ_only_at(before: [Size], after: [Size], column: Size) -> Bool {
  every each: Size { (after.has(each) != before.has(each)) == (each == column) }
}

// The column is in just the set that it was moved to, if any, and no other column has moved.
pub spec fn is_moved(before: Sets, after: Sets, column: Size, to: Letter?) -> Bool {
  every letter: Letter {
    every each: Size {
      after.members[letter].has(each)
        == if each == column { to == some(letter) } else { before.members[letter].has(each) }
    }
  }
}

// One cell changes, and is in no set. The row then no longer counts as relying on nothing.
pub spec fn row_is_toggled(before: Dependencies, after: Dependencies, column: Size) -> Bool {
  differ_only_at(before.marks, after.marks, column)
    and is_moved(before.sets, after.sets, column, none)
    and not after.relies_on_nothing
}

pub spec fn is_toggled(before: Review, after: Review, kind: Kind, row: Size, column: Size) -> Bool {
  if kind is :hazard {
    same_other_tables(before, after, kind)
      and same_other_rows(before.hazards, after.hazards, row)
      and after.hazards[row].name == before.hazards[row].name
      and differ_only_at(before.hazards[row].safeguards, after.hazards[row].safeguards, column)
  } else {
    same_but_for_dependencies(before, after, kind, row)
      and row_is_toggled(before.dependencies(kind, row), after.dependencies(kind, row), column)
  }
}

spec fn gains_only(before: [Size], after: [Size], column: Size) -> Bool {
  every each: Size { after.has(each) == (before.has(each) or each == column) }
}

// One cell is marked, whether or not it was, and has this letter or none.
pub spec fn row_is_put(
  before: Dependencies,
  after: Dependencies,
  column: Size,
  letter: Letter?,
) -> Bool {
  gains_only(before.marks, after.marks, column)
    and is_moved(before.sets, after.sets, column, letter)
    and not after.relies_on_nothing
}

pub spec fn is_put(
  before: Review,
  after: Review,
  kind: Kind,
  row: Size,
  column: Size,
  letter: Letter?,
) -> Bool {
  same_but_for_dependencies(before, after, kind, row)
    and row_is_put(before.dependencies(kind, row), after.dependencies(kind, row), column, letter)
}

pub spec fn row_is_nothing_toggled(before: Dependencies, after: Dependencies) -> Bool {
  after.marks == before.marks
    and after.sets == before.sets
    and after.relies_on_nothing != before.relies_on_nothing
}

pub spec fn is_nothing_toggled(before: Review, after: Review, kind: Kind, row: Size) -> Bool {
  same_but_for_dependencies(before, after, kind, row)
    and row_is_nothing_toggled(before.dependencies(kind, row), after.dependencies(kind, row))
}

pub spec fn is_maintenance_toggled(before: Review, after: Review, row: Size) -> Bool {
  same_other_tables(before, after, :safeguard)
    and same_other_rows(before.safeguards, after.safeguards, row)
    and after.safeguards[row]
      == Safeguard { ..before.safeguards[row], is_out: not before.safeguards[row].is_out }
}

// Whether a row has the marks that it had, once a column has gone and the later ones have moved up.
pub spec fn lost_column(before: [Size], after: [Size], removed: Size) -> Bool {
  opaque

  every column in 0..Size.largest() {
    after.has(column) == if column < removed { before.has(column) } else { before.has(column + 1) }
  }
}

pub spec fn sets_lost_column(before: Sets, after: Sets, removed: Size) -> Bool {
  every letter in 0..set_count {
    lost_column(before.members[letter], after.members[letter], removed)
  }
}

pub spec fn row_lost_column(before: Dependencies, after: Dependencies, removed: Size) -> Bool {
  lost_column(before.marks, after.marks, removed)
    and sets_lost_column(before.sets, after.sets, removed)
    and after.relies_on_nothing == before.relies_on_nothing
}

pub spec fn hazards_lost_column(before: [Hazard], after: [Hazard], removed: Size) -> Bool {
  after.size == before.size and every row in 0..after.size {
    after[row].name == before[row].name
      and lost_column(before[row].safeguards, after[row].safeguards, removed)
  }
}

pub spec fn safeguards_lost_column(before: [Safeguard], after: [Safeguard], removed: Size) -> Bool {
  after.size == before.size and every row in 0..after.size {
    after[row].name == before[row].name
      and after[row].is_out == before[row].is_out
      and row_lost_column(before[row].dependencies, after[row].dependencies, removed)
  }
}

pub spec fn supports_lost_column(before: [Support], after: [Support], removed: Size) -> Bool {
  after.size == before.size and every row in 0..after.size {
    after[row].name == before[row].name
      and row_lost_column(before[row].dependencies, after[row].dependencies, removed)
  }
}

// An entry's row and its columns go, and every other mark stays with its two entries and in its
// set.
pub spec fn is_removed(before: Review, after: Review, kind: Kind, index: Size) -> Bool {
  index < before.count(kind) and match kind {
    :hazard =>
      after.hazards == before.hazards.without(index) and same_other_tables(before, after, :hazard)
    :safeguard => after.safeguards == before.safeguards.without(index)
      and hazards_lost_column(before.hazards, after.hazards, index)
      and same_table(before, after, :support)
    :support => supports_lost_column(before.supports.without(index), after.supports, index)
      and safeguards_lost_column(before.safeguards, after.safeguards, index)
      and same_table(before, after, :hazard)
  }
}
