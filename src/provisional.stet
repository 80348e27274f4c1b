// Whether a verdict leans on safeguards whose supports haven't all been assessed, and the claims
// that one with no ? can be trusted.
import ./analysis {
  Analysis, Finding, Verdict, are_separate, are_traced, credits_rightly, is_unassessed_support,
  protects, survives,
}
import ./edits
import ./failures
import ./independence
import ./loss { Losses, are_the_losses, is_as_exposed, removes }
import ./ranking
import ./reliance { Reliance, relies_on }
import ./review { Review }
import ./verdicts

// Whether the safeguard is counted for the hazard, and relies on no unassessed support.
spec fn is_firm(review: Review, hazard: Size, safeguard: Size) -> Bool {
  protects(review, hazard, safeguard) and every support in 0..review.supports.size {
    not (is_unassessed_support(review, support) and relies_on(review, safeguard, support))
  }
}

spec fn has_firm(review: Review, hazard: Size) -> Bool {
  any safeguard in 0..review.safeguards.size { is_firm(review, hazard, safeguard) }
}

spec fn firm_survives(review: Review, hazard: Size, first: Size, second: Size) -> Bool {
  any safeguard in 0..review.safeguards.size {
    is_firm(review, hazard, safeguard) and not removes(review, first, second, safeguard)
  }
}

spec fn firm_survives_any_one(review: Review, hazard: Size) -> Bool {
  every support in 0..review.supports.size { firm_survives(review, hazard, support, support) }
}

spec fn firm_survives_any_two(review: Review, hazard: Size) -> Bool {
  every first in 0..review.supports.size {
    every second in 0..review.supports.size { firm_survives(review, hazard, first, second) }
  }
}

spec fn are_three_firm(review: Review, hazard: Size, a: Size, b: Size, c: Size) -> Bool {
  is_firm(review, hazard, a)
    and is_firm(review, hazard, b)
    and is_firm(review, hazard, c)
    and verdicts.are_three_separate(review, hazard, a, b, c)
}

spec fn has_three_firm(review: Review, hazard: Size) -> Bool {
  any a in 0..review.safeguards.size {
    any b in 0..review.safeguards.size {
      any c in 0..review.safeguards.size { are_three_firm(review, hazard, a, b, c) }
    }
  }
}

// The hazard's rank with just its firm safeguards, by README.md's table of verdicts.
spec fn firm_rank(review: Review, hazard: Size) -> Int {
  if not has_firm(review, hazard) { return Verdict.unguarded.rank }
  if not firm_survives_any_one(review, hazard) { return Verdict.one_failure.rank }
  if not firm_survives_any_two(review, hazard) { return Verdict.two_failures.rank }
  if not has_three_firm(review, hazard) { return Verdict.too_few.rank }
  Verdict.holds.rank
}

// README.md's rule for the ?.
spec fn calls_for_doubt(review: Review, hazard: Size, verdict: Verdict) -> Bool {
  verdict is :two_failures | :too_few | :holds and firm_rank(review, hazard) < verdict.rank
}

// A hazard with no unassessed support isn't searched again. `follows_the_rule` shows that it
// needn't be.
pub spec fn doubts_rightly(review: Review, hazard: Size, finding: Finding) -> Bool {
  opaque

  finding.is_provisional
    == (finding.unassessed_supports.size > 0 and calls_for_doubt(review, hazard, finding.verdict()))
}

// Whether the hazard's rank would be worse without the safeguards that rely on an unassessed
// support. It only searches as far as the verdict calls for.
pub fn is_provisional(
  review: Review,
  reliances: [Reliance],
  losses: Losses,
  hazard: Size,
  finding: Finding,
) -> Bool {
  proved require are_traced(review, reliances) and are_the_losses(review, losses)
  proved require credits_rightly(review, hazard, finding)

  claim doubts_rightly(review, hazard, Finding { ..finding, is_provisional: result })

  verdict = finding.verdict()
  if verdict is :unguarded | :unassessed | :one_failure { return false }
  if finding.unassessed_supports.is_empty() { return false }

  firm = finding.counted.filter(safeguard => {
    reliances[safeguard].supports.all(
      support => review.supports[support].dependencies.is_assessed()
    )
  })

  prove every safeguard: Size { firm.has(safeguard) == is_firm(review, hazard, safeguard) }
  prove every first in 0..review.supports.size {
    every second in 0..review.supports.size {
      failures.remove_all(review, firm, first, second)
        == not firm_survives(review, hazard, first, second)
    }
  }

  if firm.is_empty() { return true }

  singles = failures.singles(review, losses, firm)
  prove if singles.size > 0 { singles.has(singles[0]) }
  prove singles.is_empty() == firm_survives_any_one(review, hazard)
  if not singles.is_empty() { return true }
  if verdict is :two_failures { return false }

  pairs = failures.pairs(review, reliances, losses, firm)
  prove if pairs.size > 0 { not firm_survives(review, hazard, pairs[0].0, pairs[0].1) }
  prove every first: Size {
    every second: Size {
      firm_survives(review, hazard, first, second) == firm_survives(review, hazard, second, first)
    }
  } by {
    loss.order_is_ignored(review, first, second)
  }

  prove pairs.is_empty() == firm_survives_any_two(review, hazard)
  if not pairs.is_empty() { return true }
  verdict is :holds and not has_three(review, reliances, hazard, firm)
}

// Whether three of the firm safeguards have no support in common.
fn has_three(review: Review, reliances: [Reliance], hazard: Size, firm: [Size]) -> Bool {
  proved require are_traced(review, reliances)
  proved require every safeguard: Size { firm.has(safeguard) == is_firm(review, hazard, safeguard) }

  claim result == has_three_firm(review, hazard)

  prove every a in firm {
    every b in firm {
      independence.stand_apart(reliances, a, b) == are_separate(review, hazard, a, b)
    }
  }

  apart = independence.independent(reliances, firm)
  prove if apart.size == 3 { are_three_firm(review, hazard, apart[0], apart[1], apart[2]) }
  apart.size == independence.claimed
}

// **The right ?.** A verdict has a ? just when README.md's rule calls for one.
pub proof fn follows_the_rule(analysis: Analysis, hazard: Size) {
  require hazard < analysis.findings.size

  claim analysis.findings[hazard].is_provisional
    == calls_for_doubt(analysis.review, hazard, analysis.findings[hazard].verdict())

  review = analysis.review
  if analysis.findings[hazard].unassessed_supports.size > 0 { return }

  // Every counted safeguard is firm, so leaving out the others changes nothing.
  prove every safeguard: Size {
    is_firm(review, hazard, safeguard) == protects(review, hazard, safeguard)
  }

  prove every a: Size {
    every b: Size {
      firm_survives(review, hazard, a, b) == survives(review, hazard, a, b)
    }
  }

  prove has_three_firm(review, hazard) == verdicts.has_three_separate(review, hazard)
  verdicts.follows_the_table(analysis, hazard)
}

// Whether each firm safeguard of `one` is firm in `other`, and is no more exposed there.
spec fn keeps_the_firm(one: Review, other: Review, hazard: Size) -> Bool {
  one.safeguards.size == other.safeguards.size
    and one.supports.size == other.supports.size
    and every safeguard in 0..one.safeguards.size {
      if is_firm(one, hazard, safeguard) {
        is_firm(other, hazard, safeguard) and is_as_exposed(one, other, safeguard)
      }
    }
}

proof fn more_firm_rank_no_worse(one: Review, other: Review, hazard: Size) {
  require keeps_the_firm(one, other, hazard)

  claim firm_rank(one, hazard) <= firm_rank(other, hazard)

  prove if has_firm(one, hazard) { has_firm(other, hazard) }
  prove every first in 0..one.supports.size {
    every second in 0..one.supports.size {
      if firm_survives(one, hazard, first, second) { firm_survives(other, hazard, first, second) }
    }
  }

  prove every a: Size {
    every b: Size {
      every c: Size {
        if are_three_firm(one, hazard, a, b, c) { are_three_firm(other, hazard, a, b, c) }
      }
    }
  }
}

// Leaving safeguards out never gives a better rank.
proof fn firm_rank_is_no_better(analysis: Analysis, hazard: Size) {
  require hazard < analysis.findings.size

  claim firm_rank(analysis.review, hazard) <= analysis.findings[hazard].verdict().rank

  review = analysis.review
  verdicts.follows_the_table(analysis, hazard)
  prove every first: Size {
    every second: Size {
      if firm_survives(review, hazard, first, second) { survives(review, hazard, first, second) }
    }
  }
}

// Whether the reviews differ only in the rows of supports that were unassessed.
spec fn only_fills_in(before: Review, after: Review) -> Bool {
  after.hazards == before.hazards
    and after.safeguards == before.safeguards
    and after.supports.size == before.supports.size
    and every support in 0..before.supports.size {
      is_unassessed_support(before, support) or after.supports[support] == before.supports[support]
    }
}

// **No surprise.** However the unassessed supports' rows are filled in, a verdict with no ? stays
// as it is.
pub proof fn filling_in_keeps_a_firm_verdict(before: Analysis, after: Analysis, hazard: Size) {
  require only_fills_in(before.review, after.review)
  require hazard < before.findings.size, not before.findings[hazard].is_provisional

  claim after.findings[hazard].verdict() == before.findings[hazard].verdict()
  claim not after.findings[hazard].is_provisional

  // Every safeguard is at least as exposed as it was, so the rank is no better.
  prove every safeguard in 0..before.review.safeguards.size {
    is_as_exposed(after.review, before.review, safeguard)
  } by {
    loss.is_no_safer(before.review, after.review, safeguard)
  }

  ranking.fewer_rank_no_better(after, before, hazard)

  // The firm ones rely on nothing new, and they were enough for that rank.
  prove every safeguard in 0..before.review.safeguards.size {
    if is_firm(before.review, hazard, safeguard) {
      is_as_exposed(before.review, after.review, safeguard)
    }
  } by {
    loss.is_no_safer(after.review, before.review, safeguard)
  }

  more_firm_rank_no_worse(before.review, after.review, hazard)
  firm_rank_is_no_better(after, hazard)
  follows_the_rule(before, hazard)
  verdicts.follows_the_table(before, hazard)
  verdicts.follows_the_table(after, hazard)
}

// **No reward.** Taking a safeguard out for maintenance never just takes the ? off a verdict.
pub proof fn maintenance_keeps_the_doubt(
  before: Analysis,
  after: Analysis,
  hazard: Size,
  safeguard: Size,
) {
  require edits.is_maintenance_toggled(before.review, after.review, safeguard)
  require after.review.safeguards[safeguard].is_out
  require hazard < before.findings.size, before.findings[hazard].is_provisional

  claim after.findings[hazard].is_provisional
    or after.findings[hazard].verdict() != before.findings[hazard].verdict()

  // The firm safeguards fell short of this rank before, and there are no more of them now.
  ranking.only_dependencies_expose(before.review, after.review)
  more_firm_rank_no_worse(after.review, before.review, hazard)
  follows_the_rule(after, hazard)
}
