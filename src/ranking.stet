// The order of the hazards in the report, and the claims that no edit moves one the wrong way.
import ./analysis { Analysis, Verdict, are_separate, protects, survives }
import ./loss { is_as_exposed, is_no_safer }
import ./review { Review, positions }

fn rank(analysis: Analysis, hazard: Size) -> Int {
  require hazard < analysis.findings.size

  analysis.findings[hazard].verdict().rank
}

// Every hazard, by rank, and within a rank in the table's order.
pub fn worst_first(analysis: Analysis) -> List<Size> {
  claim every hazard: Size { result.has(hazard) == (hazard < analysis.findings.size) }
  claim every i in 0..result.size {
    every j in 0..i {
      (rank(analysis, result[j]), result[j]) < (rank(analysis, result[i]), result[i])
    }
  }

  // A hazard with no counted safeguard is never below one that has one.
  claim every i in 0..result.size {
    every j in 0..i {
      if analysis.findings[result[i]].counted.is_empty() {
        analysis.findings[result[j]].counted.is_empty()
      }
    }
  }

  positions(analysis.findings.size).sorted_by(hazard => rank(analysis, hazard))
}

// Whether the two reviews have the same safeguards and supports, and each safeguard is as exposed
// in `one` as it is in `other`.
spec fn relies_on_as_much(one: Review, other: Review) -> Bool {
  one.supports.size == other.supports.size
    and one.safeguards.size == other.safeguards.size
    and every safeguard in 0..one.safeguards.size { is_as_exposed(one, other, safeguard) }
}

// Whether tables 2 and 3 have the same marks and sets in both.
pub spec fn have_the_same_dependencies(one: Review, other: Review) -> Bool {
  one.supports == other.supports
    and one.safeguards.size == other.safeguards.size
    and every row in 0..one.safeguards.size {
      one.safeguards[row].dependencies.marks == other.safeguards[row].dependencies.marks
        and one.safeguards[row].dependencies.sets == other.safeguards[row].dependencies.sets
    }
}

// Nothing else bears on what removes a safeguard.
pub proof fn only_dependencies_expose(one: Review, other: Review) {
  require have_the_same_dependencies(one, other)

  claim every safeguard in 0..one.safeguards.size {
    is_as_exposed(one, other, safeguard) and is_as_exposed(other, one, safeguard)
  } by {
    is_no_safer(one, other, safeguard)
  }
}

// A hazard that gains no counted safeguard, and sheds no dependency, gains no rank, whatever else
// is marked or out.
pub proof fn fewer_rank_no_better(fewer: Analysis, more: Analysis, hazard: Size) {
  require hazard < fewer.findings.size, hazard < more.findings.size
  require relies_on_as_much(fewer.review, more.review)
  require every safeguard: Size {
    if protects(fewer.review, hazard, safeguard) { protects(more.review, hazard, safeguard) }
  }

  claim rank(fewer, hazard) <= rank(more, hazard)

  // What can be survived with fewer can be with more, and what's separate stays so.
  prove every first: Size {
    every second: Size {
      if survives(fewer.review, hazard, first, second) {
        survives(more.review, hazard, first, second)
      }
    }
  }

  prove every one: Size {
    every other: Size {
      if are_separate(fewer.review, hazard, one, other) {
        are_separate(more.review, hazard, one, other)
      }
    }
  }

  // So whichever weakness sets the verdict with more, it's there with fewer, or a worse one is.
  if fewer.findings[hazard].counted.first() is some(safeguard) {
    prove protects(fewer.review, hazard, safeguard)
    prove more.findings[hazard].counted.has(safeguard)
  }

  if more.findings[hazard].singles.first() is some(support) {
    prove more.findings[hazard].singles.has(support)
    prove not survives(more.review, hazard, support, support)
    prove fewer.findings[hazard].counted.is_empty() or fewer.findings[hazard].singles.has(support)
  }

  if more.findings[hazard].pairs.first() is some((first, second)) {
    prove more.findings[hazard].pairs.has((first, second))
    prove not survives(more.review, hazard, first, second)
    analysis.gives_no_false_comfort(fewer, hazard, first, second)
  }

  analysis.holds_only_with_three(fewer, hazard)
  prove if fewer.findings[hazard].verdict() is :holds {
    more.findings[hazard].independent.size == 3
  }
}

// Two lists of every hazard that ascend by the same ranks are the same list.
proof fn ranks_set_the_order(one: Analysis, other: Analysis, first: [Size], second: [Size]) {
  require one.findings.size == other.findings.size
  require every hazard in 0..one.findings.size { rank(one, hazard) == rank(other, hazard) }
  require first == worst_first(one), second == worst_first(other)

  claim first == second

  same_members_sorted(
    first,
    second,
    (a, b) => (rank_or_last(one, a), a) < (rank_or_last(one, b), b),
  )
}

// An order has to compare any two positions, even those past the last hazard.
spec fn rank_or_last(analysis: Analysis, hazard: Size) -> Int {
  if hazard < analysis.findings.size { rank(analysis, hazard) } else { Verdict.holds.rank }
}

// **No credit.** Marking an unassessed safeguard, or clearing its mark, never changes the hazard's
// rank, or the order.
pub fn unassessed_moves_nothing(review: Review, hazard: Size, safeguard: Size) -> Bool {
  require hazard < review.hazards.size, safeguard < review.safeguards.size
  require not review.safeguards[safeguard].dependencies.is_assessed()

  claim result

  var changed = copy review
  changed.toggle_mark(:hazard, hazard, safeguard)
  before = Analysis.of(review)
  after = Analysis.of(changed)
  proof only_dependencies_expose(before.review, after.review)
  prove every each in 0..review.hazards.size { rank(after, each) == rank(before, each) } by {
    fewer_rank_no_better(after, before, each)
    fewer_rank_no_better(before, after, each)
  }

  (order_after, order_before) = (worst_first(after), worst_first(before))
  proof ranks_set_the_order(after, before, order_after, order_before)
  rank(after, hazard) == rank(before, hazard) and order_after == order_before
}

// **No reward.** Taking a safeguard out for maintenance never gives a hazard a better rank.
pub fn maintenance_never_helps(review: Review, hazard: Size, safeguard: Size) -> Bool {
  require hazard < review.hazards.size, safeguard < review.safeguards.size
  require not review.safeguards[safeguard].is_out

  claim result

  var changed = copy review
  changed.toggle_maintenance(safeguard)
  before = Analysis.of(review)
  after = Analysis.of(changed)
  proof only_dependencies_expose(before.review, after.review)
  proof fewer_rank_no_better(after, before, hazard)
  rank(after, hazard) <= rank(before, hazard)
}
