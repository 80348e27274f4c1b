// The claims that each hazard gets the right verdict. They're worded from the tables alone, so a
// slip in a finding can't hide in them.
import ./analysis {
  Analysis, Verdict, are_separate, gives_no_false_comfort, is_unassessed_for, protects, survives,
}
import ./loss
import ./review { Review }

spec fn has_protection(review: Review, hazard: Size) -> Bool {
  any safeguard in 0..review.safeguards.size { protects(review, hazard, safeguard) }
}

spec fn has_one_in_service(review: Review, hazard: Size) -> Bool {
  hazard < review.hazards.size and any safeguard in 0..review.safeguards.size {
    review.hazards[hazard].safeguards.has(safeguard) and not review.safeguards[safeguard].is_out
  }
}

spec fn survives_any_one(review: Review, hazard: Size) -> Bool {
  every support in 0..review.supports.size { survives(review, hazard, support, support) }
}

spec fn survives_any_two(review: Review, hazard: Size) -> Bool {
  every first in 0..review.supports.size {
    every second in 0..review.supports.size { survives(review, hazard, first, second) }
  }
}

pub spec fn are_three_separate(review: Review, hazard: Size, a: Size, b: Size, c: Size) -> Bool {
  are_separate(review, hazard, a, b)
    and are_separate(review, hazard, a, c)
    and are_separate(review, hazard, b, c)
}

pub spec fn has_three_separate(review: Review, hazard: Size) -> Bool {
  any a in 0..review.safeguards.size {
    any b in 0..review.safeguards.size {
      any c in 0..review.safeguards.size { are_three_separate(review, hazard, a, b, c) }
    }
  }
}

// README.md's table of verdicts, a line for each row.
pub spec fn first_that_fits(review: Review, hazard: Size) -> Verdict {
  if not has_one_in_service(review, hazard) { return :unguarded }
  if not has_protection(review, hazard) { return :unassessed }
  if not survives_any_one(review, hazard) { return :one_failure }
  if not survives_any_two(review, hazard) { return :two_failures }
  if not has_three_separate(review, hazard) { return :too_few }
  :holds
}

// **The right verdict.** Each hazard gets the first verdict in the table that fits it.
pub proof fn follows_the_table(analysis: Analysis, hazard: Size) {
  require hazard < analysis.findings.size

  claim analysis.findings[hazard].verdict() == first_that_fits(analysis.review, hazard)

  review = analysis.review
  finding = analysis.findings[hazard]
  if finding.counted.first() is some(safeguard) { prove protects(review, hazard, safeguard) }
  prove finding.counted.is_empty() == not has_protection(review, hazard)

  if finding.unassessed.first() is some(safeguard) {
    prove is_unassessed_for(review, hazard, safeguard)
  }

  prove (finding.counted.is_empty() and finding.unassessed.is_empty())
    == not has_one_in_service(review, hazard)
  if finding.counted.is_empty() { return }

  if finding.singles.first() is some(support) { prove finding.singles.has(support) }
  prove finding.singles.is_empty() == survives_any_one(review, hazard)
  if not finding.singles.is_empty() { return }

  if finding.pairs.first() is some((first, second)) {
    prove finding.pairs.has((first, second))
    prove first < second < review.supports.size and not survives(review, hazard, first, second)
    prove not survives_any_two(review, hazard)
    return
  }

  prove every first in 0..review.supports.size {
    every second in 0..review.supports.size { survives(review, hazard, first, second) }
  } by {
    gives_no_false_comfort(analysis, hazard, first, second)
  }

  if finding.independent.size >= 3 {
    prove are_three_separate(
      review,
      hazard,
      finding.independent[0],
      finding.independent[1],
      finding.independent[2],
    )
  }

  prove (finding.independent.size >= 3) == has_three_separate(review, hazard)
}

// **No false alarm.** A hazard with three protections that share nothing always holds, whatever
// else is marked for it.
pub proof fn three_always_hold(analysis: Analysis, hazard: Size, a: Size, b: Size, c: Size) {
  require hazard < analysis.findings.size
  require are_three_separate(analysis.review, hazard, a, b, c)

  claim analysis.findings[hazard].verdict() is :holds

  // Each failure bears on at most one of the three, so two leave one.
  prove every first in 0..analysis.review.supports.size {
    every second in 0..analysis.review.supports.size {
      survives(analysis.review, hazard, first, second)
    }
  } by {
    loss.only_removes_what_relies(analysis.review, first, second, a)
    loss.only_removes_what_relies(analysis.review, first, second, b)

    // With the third too, each failure removes at most one of them, so one is left.
    loss.only_removes_what_relies(analysis.review, first, second, c)
  }

  follows_the_table(analysis, hazard)
}

// Only the two verdicts with no counted safeguard share a rank, and the rest follow in order.
claim Verdict.unguarded.rank == Verdict.unassessed.rank
claim Verdict.unassessed.rank < Verdict.one_failure.rank < Verdict.two_failures.rank
claim Verdict.two_failures.rank < Verdict.too_few.rank < Verdict.holds.rank
