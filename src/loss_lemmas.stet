// Facts about how a loss spreads, for the proofs.
part of loss

spec fn has_lost(lost: [Bool], support: Size) -> Bool { support < lost.size and lost[support] }

// A row only gives way if one of its marks is lost.
proof fn has_a_lost_mark(review: Review, kind: Kind, row: Size, lost: [Bool]) {
  claim if gives_way(review, kind, row, lost) {
    kind is not :hazard
      and row < review.count(kind)
      and any mark in review.marks(kind, row) { has_lost(lost, mark) }
  }
}

// When one more support is lost, only the rows that have it marked can be the worse for it.
proof fn only_users_notice(review: Review, before: [Bool], after: [Bool], added: Size) {
  require added < before.size, after == before.with_item_at(added, true)

  claim every row in 0..review.supports.size {
    if gives_way(review, :support, row, after) {
      gives_way(review, :support, row, before) or review.supports[row].dependencies.marks.has(added)
    }
  }
}

proof fn takes_what_gives_way(review: Review, first: Size, second: Size, lost: [Bool], row: Size) {
  require are_all_taken(review, first, second, lost)
  require row < review.supports.size, gives_way(review, :support, row, lost)

  claim takes(review, first, second, row)

  prove every other: List<Bool> {
    if is_settled(review, first, second, other) { other[row] }
  }
}

// To see what two failures remove, it's enough to look at what they take.
proof fn the_loss_decides(
  review: Review,
  first: Size,
  second: Size,
  lost: List<Bool>,
  safeguard: Size,
) {
  require is_the_loss(review, first, second, lost), safeguard < review.safeguards.size

  claim removes(review, first, second, safeguard) == gives_way(review, :safeguard, safeguard, lost)
}

// The order of two failures makes no difference, and both remove all that either does.
pub proof fn two_remove_more(review: Review, first: Size, second: Size, safeguard: Size) {
  claim removes(review, first, second, safeguard) == removes(review, second, first, safeguard)
  claim if removes(review, first, first, safeguard) or removes(review, second, second, safeguard) {
    removes(review, first, second, safeguard)
  }
}

pub proof fn order_is_ignored(review: Review, first: Size, second: Size) {
  claim every safeguard: Size {
    removes(review, first, second, safeguard) == removes(review, second, first, safeguard)
  }
}

// The same losses, and every support that the safeguard doesn't rely on as well.
spec fn with_the_unrelated(review: Review, safeguard: Size, lost: [Bool]) -> List<Bool> {
  opaque

  claim result.size == review.supports.size and every support in 0..result.size {
    result[support] == (has_lost(lost, support) or not relies_on(review, safeguard, support))
  }

  range_list(0, review.supports.size)
    .map(support => has_lost(lost, support) or not relies_on(review, safeguard, support))
}

// Losing all that a safeguard doesn't rely on makes no difference to it, or to what it does rely
// on.
proof fn unrelated_are_harmless(review: Review, safeguard: Size, lost: [Bool]) {
  require safeguard < review.safeguards.size

  spec wider = with_the_unrelated(review, safeguard, lost)
  claim if gives_way(review, :safeguard, safeguard, wider) {
    gives_way(review, :safeguard, safeguard, lost)
  }

  claim every row in 0..review.supports.size {
    if relies_on(review, safeguard, row) and gives_way(review, :support, row, wider) {
      gives_way(review, :support, row, lost)
    }
  }

  reliance.relies_on_every_mark(review, safeguard)
}

// A safeguard is only removed by a failure of something that it relies on.
pub proof fn only_removes_what_relies(review: Review, first: Size, second: Size, safeguard: Size) {
  require safeguard < review.safeguards.size

  claim if removes(review, first, second, safeguard) {
    relies_on(review, safeguard, first) or relies_on(review, safeguard, second)
  }

  if relies_on(review, safeguard, first) or relies_on(review, safeguard, second) { return }
  unrelated_are_harmless(review, safeguard, [])

  // With nothing lost, no row gives way.
  has_a_lost_mark(review, :safeguard, safeguard, [])
  prove every row in 0..review.supports.size { not gives_way(review, :support, row, []) } by {
    has_a_lost_mark(review, :support, row, [])
  }

  // So the loss can settle on just the unrelated supports, which leaves the safeguard standing.
  prove is_settled(review, first, second, with_the_unrelated(review, safeguard, []))
}

// A failure of something that a safeguard doesn't rely on adds nothing to another.
pub proof fn unrelated_changes_nothing(review: Review, first: Size, second: Size, safeguard: Size) {
  require safeguard < review.safeguards.size

  claim if not relies_on(review, safeguard, first) {
    removes(review, first, second, safeguard) == removes(review, second, second, safeguard)
  }

  if relies_on(review, safeguard, first) { return }
  prove every lost: List<Bool> {
    if is_settled(review, second, second, lost)
        and not gives_way(review, :safeguard, safeguard, lost) {
      not removes(review, first, second, safeguard)
    }
  } by {
    unrelated_are_harmless(review, safeguard, lost)
  }
}

spec fn have_the_same_row(one: Review, other: Review, kind: Kind, row: Size) -> Bool {
  kind is not :hazard
    and row < one.count(kind) == other.count(kind)
    and one.marks(kind, row) == other.marks(kind, row)
    and one.sets(kind, row) == other.sets(kind, row)
}

// A row gives way no less easily if fewer of its sets are counted.
proof fn fewer_sets_give_way(one: Review, other: Review, kind: Kind, row: Size, lost: [Bool]) {
  require have_the_same_row(one, other, kind, row), one.supports.size == other.supports.size
  require every letter in 0..set_count {
    if is_counted(other, kind, row, letter) { is_counted(one, kind, row, letter) }
  }

  claim if gives_way(one, kind, row, lost) { gives_way(other, kind, row, lost) }

  prove every support: Size {
    if acts_as_plain(one, kind, row, support) { acts_as_plain(other, kind, row, support) }
  }

  prove every letter in 0..set_count {
    if is_counted(one, kind, row, letter) and not is_counted(other, kind, row, letter) {
      acts_as_plain(other, kind, row, one.sets(kind, row).members[letter][0])
    }
  }
}

// Whether `other` has the safeguard's row as it is in `one`, and the row of each support that the
// safeguard relies on in `other`, unless that was empty.
pub spec fn only_adds_rows(one: Review, other: Review, safeguard: Size) -> Bool {
  have_the_same_row(one, other, :safeguard, safeguard)
    and one.supports.size == other.supports.size
    and every row in 0..one.supports.size {
      if relies_on(other, safeguard, row) {
        one.supports[row].dependencies.marks.is_empty()
          or have_the_same_row(one, other, :support, row)
      }
    }
}

// New rows can put a set on a circle, but can't take it off one.
proof fn row_is_no_safer(one: Review, other: Review, safeguard: Size, row: Size, lost: [Bool]) {
  require only_adds_rows(one, other, safeguard)
  require row < one.supports.size, relies_on(other, safeguard, row)

  claim if gives_way(one, :support, row, lost) { gives_way(other, :support, row, lost) }

  has_a_lost_mark(one, :support, row, lost)
  if one.supports[row].dependencies.marks.is_empty() { return }

  reliance.relies_on_every_mark(other, safeguard)
  prove every letter in 0..set_count {
    if is_counted(other, :support, row, letter) { is_counted(one, :support, row, letter) }
  } by {
    reliance.keeps_chains_from(one, other, safeguard, one.sets(:support, row).members[letter])
  }

  fewer_sets_give_way(one, other, :support, row, lost)
}

// The safeguard then relies on all that it did, and whatever removed it still does.
pub proof fn is_no_safer(one: Review, other: Review, safeguard: Size) {
  require only_adds_rows(one, other, safeguard)

  claim is_as_exposed(other, one, safeguard)

  reliance.keeps_every_chain(one, other, safeguard)
  prove every first: Size {
    every second: Size {
      if removes(one, first, second, safeguard) { removes(other, first, second, safeguard) }
    }
  } by {
    is_still_removed(one, other, first, second, safeguard)
  }
}

// Whether the safeguard relies in `one` on all that it does in `other`, and is removed by as much.
pub spec fn is_as_exposed(one: Review, other: Review, safeguard: Size) -> Bool {
  every support: Size {
    if relies_on(other, safeguard, support) { relies_on(one, safeguard, support) }
  }
    and every first: Size {
      every second: Size {
        if removes(other, first, second, safeguard) { removes(one, first, second, safeguard) }
      }
    }
}

proof fn is_still_removed(one: Review, other: Review, first: Size, second: Size, safeguard: Size) {
  require only_adds_rows(one, other, safeguard)

  claim if removes(one, first, second, safeguard) { removes(other, first, second, safeguard) }

  prove every lost: List<Bool> {
    if is_settled(other, first, second, lost)
        and not gives_way(other, :safeguard, safeguard, lost) {
      not removes(one, first, second, safeguard)
    }
  } by {
    spec wider = with_the_unrelated(other, safeguard, lost)
    unrelated_are_harmless(other, safeguard, lost)
    prove every row in 0..one.supports.size {
      if relies_on(other, safeguard, row) and gives_way(one, :support, row, wider) { wider[row] }
    } by {
      row_is_no_safer(one, other, safeguard, row, wider)
    }

    fewer_sets_give_way(one, other, :safeguard, safeguard, wider)
  }
}
