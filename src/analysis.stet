// What a review's tables imply for each hazard. The claims here are the program's promises.
import ./failures
import ./independence
import ./loss { Losses, are_the_losses, removes }
import ./needs { Needs, are_the_needs }
import ./provisional
import ./reliance { Reliance, are_marked, relies_on }
import ./review { Review, are_below, positions }

// A safeguard earns credit for a hazard if it's marked for it, in service and assessed.
pub spec fn protects(review: Review, hazard: Size, safeguard: Size) -> Bool {
  hazard < review.hazards.size
    and safeguard < review.safeguards.size
    and review.hazards[hazard].safeguards.has(safeguard)
    and not review.safeguards[safeguard].is_out
    and (review.safeguards[safeguard].dependencies.marks.size > 0
      or review.safeguards[safeguard].dependencies.relies_on_nothing)
}

// Whether the safeguard is marked for the hazard, but out for maintenance.
pub spec fn is_out_for(review: Review, hazard: Size, safeguard: Size) -> Bool {
  hazard < review.hazards.size
    and safeguard < review.safeguards.size
    and review.hazards[hazard].safeguards.has(safeguard)
    and review.safeguards[safeguard].is_out
}

// Whether it's marked for the hazard and in service, but its dependencies haven't been filled in.
pub spec fn is_unassessed_for(review: Review, hazard: Size, safeguard: Size) -> Bool {
  hazard < review.hazards.size
    and safeguard < review.safeguards.size
    and review.hazards[hazard].safeguards.has(safeguard)
    and not review.safeguards[safeguard].is_out
    and review.safeguards[safeguard].dependencies.marks.size == 0
    and not review.safeguards[safeguard].dependencies.relies_on_nothing
}

// Whether the support's own row hasn't been filled in.
pub spec fn is_unassessed_support(review: Review, support: Size) -> Bool {
  support < review.supports.size
    and review.supports[support].dependencies.marks.size == 0
    and not review.supports[support].dependencies.relies_on_nothing
}

// Whether two of the hazard's protections rely on the support.
pub spec fn is_shared(review: Review, hazard: Size, support: Size) -> Bool {
  any one in 0..review.safeguards.size {
    protects(review, hazard, one)
      and relies_on(review, one, support)
      and any other in 0..review.safeguards.size {
        other != one and protects(review, hazard, other) and relies_on(review, other, support)
      }
  }
}

// Whether anything still protects against the hazard when two supports, or the same one, have
// failed.
pub spec fn survives(review: Review, hazard: Size, first: Size, second: Size) -> Bool {
  any safeguard in 0..review.safeguards.size {
    protects(review, hazard, safeguard) and not removes(review, first, second, safeguard)
  }
}

// One hazard's weak spots. Safeguards and supports are given by position.
pub data Finding {
  // Each safeguard that's marked for the hazard is in one of these three.
  counted: List<Size>,
  out: List<Size>,
  unassessed: List<Size>,
  // The failures that remove all of `counted`.
  singles: List<Size>,
  pairs: List<(Size, Size)>,
  // The most of `counted` that have no support in common, up to three.
  independent: List<Size>,
  // The supports that two or more of `counted` rely on.
  shared: List<Size>,
  // The unassessed supports that any of `counted` relies on.
  unassessed_supports: List<Size>,
  // Whether the verdict could get worse once those are assessed.
  is_provisional: Bool = false,
}

// The total and the help list them in this order. The report goes by rank, where lower is worse.
// An unassessed safeguard earns no credit, so it can't lift a hazard above UNGUARDED.
pub table Verdict | title: Str     | rank: Int {
  unguarded       | "UNGUARDED"    | 0
  unassessed      | "UNASSESSED"   | 0
  one_failure     | "ONE FAILURE"  | 1
  two_failures    | "TWO FAILURES" | 2
  too_few         | "UNDER THREE"  | 3
  holds           | "HOLDS"        | 4
}

pub fn Finding.verdict(self) -> Verdict {
  if @counted.is_empty() {
    return if @unassessed.is_empty() { :unguarded } else { :unassessed }
  }

  if not @singles.is_empty() { return :one_failure }
  if not @pairs.is_empty() { return :two_failures }
  if @independent.size < independence.claimed { :too_few } else { :holds }
}

// **Credit.** Just the safeguards that are marked, in service and assessed are counted.
pub spec fn credits_rightly(review: Review, hazard: Size, finding: Finding) -> Bool {
  every safeguard: Size {
    finding.counted.has(safeguard) == protects(review, hazard, safeguard)
  }
}

// **Nothing hidden.** Every other safeguard that's marked is listed, as out or as unassessed.
pub spec fn lists_the_uncounted(review: Review, hazard: Size, finding: Finding) -> Bool {
  every safeguard: Size {
    finding.out.has(safeguard) == is_out_for(review, hazard, safeguard)
      and finding.unassessed.has(safeguard) == is_unassessed_for(review, hazard, safeguard)
  }
}

// **Sharing.** The shared supports are exactly those that two or more counted safeguards rely on.
pub spec fn lists_every_shared(review: Review, hazard: Size, shared: [Size]) -> Bool {
  are_below(shared, review.supports.size) and every support in 0..review.supports.size {
    shared.has(support) == is_shared(review, hazard, support)
  }
}

// **Unassessed supports.** They're exactly those that a counted safeguard relies on.
pub spec fn lists_unassessed_supports(review: Review, hazard: Size, listed: [Size]) -> Bool {
  are_below(listed, review.supports.size) and every support in 0..review.supports.size {
    listed.has(support)
      == (is_unassessed_support(review, support) and any safeguard in 0..review.safeguards.size {
        protects(review, hazard, safeguard) and relies_on(review, safeguard, support)
      })
  }
}

// **Every failure.** The singles and the pairs are exactly those that leave nothing.
pub spec fn lists_every_failure(review: Review, hazard: Size, finding: Finding) -> Bool {
  finding.singles.all(support => support < review.supports.size)
    and finding.pairs.all(pair => pair.0 < pair.1 < review.supports.size)
    and every first in 0..review.supports.size {
      finding.singles.has(first)
          == (finding.counted.size > 0 and not survives(review, hazard, first, first))
        and every second in first + 1..review.supports.size {
          finding.pairs.has((first, second))
            == (survives(review, hazard, first, first)
              and survives(review, hazard, second, second)
              and not survives(review, hazard, first, second))
        }
    }
}

// Whether these are two protections against the hazard with no support in common, backed up or not.
pub spec fn are_separate(review: Review, hazard: Size, one: Size, other: Size) -> Bool {
  opaque

  claim if result {
    protects(review, hazard, one) and protects(review, hazard, other)
  }

  one != other
    and protects(review, hazard, one)
    and protects(review, hazard, other)
    and every support in 0..review.supports.size {
      not (relies_on(review, one, support) and relies_on(review, other, support))
    }
}

// **Independence.** No two safeguards that are counted as independent share a support.
pub spec fn counts_no_sharers(review: Review, hazard: Size, independent: [Size]) -> Bool {
  every i in 0..independent.size {
    protects(review, hazard, independent[i])
      and every j in 0..i { are_separate(review, hazard, independent[j], independent[i]) }
  }
}

// **Fairness.** If one, two or three separate protections exist, that many are counted.
pub spec fn counts_enough(review: Review, hazard: Size, count: Int) -> Bool {
  every a in 0..review.safeguards.size {
    (if protects(review, hazard, a) { count >= 1 }) and every b in 0..review.safeguards.size {
      if are_separate(review, hazard, a, b) {
        count >= 2 and every c in 0..review.safeguards.size {
          if are_separate(review, hazard, a, c) and are_separate(review, hazard, b, c) {
            count == 3
          }
        }
      }
    }
  }
}

pub spec fn are_traced(review: Review, reliances: [Reliance]) -> Bool {
  reliances.size == review.safeguards.size and every safeguard in 0..reliances.size {
    reliances[safeguard].links.size == review.supports.size
      and every support in 0..review.supports.size {
        reliances[safeguard].has(support) == relies_on(review, safeguard, support)
      }
  }
}

// The unassessed supports that the counted safeguards rely on, in the table's order.
fn unassessed_behind(
  review: Review,
  reliances: [Reliance],
  hazard: Size,
  counted: [Size],
) -> List<Size> {
  proved require are_traced(review, reliances)
  proved require every safeguard: Size {
    counted.has(safeguard) == protects(review, hazard, safeguard)
  }

  claim lists_unassessed_supports(review, hazard, result)

  behind = reliance.supports_behind(reliances, counted)
  prove every support in 0..review.supports.size {
    behind.has(support) == any safeguard in 0..review.safeguards.size {
      protects(review, hazard, safeguard) and relies_on(review, safeguard, support)
    }
  }

  behind.filter(support => not review.supports[support].dependencies.is_assessed())
}

fn Finding.of(review: Review, reliances: [Reliance], losses: Losses, hazard: Size) -> Finding {
  require hazard < review.hazards.size
  proved require are_traced(review, reliances) and are_the_losses(review, losses)

  claim credits_rightly(review, hazard, result)
  claim lists_the_uncounted(review, hazard, result)
  claim lists_every_shared(review, hazard, result.shared)
  claim lists_unassessed_supports(review, hazard, result.unassessed_supports)
  claim provisional.doubts_rightly(review, hazard, result)
  claim lists_every_failure(review, hazard, result)
  claim result.counted.size + result.out.size + result.unassessed.size
    == review.hazards[hazard].safeguards.size
  claim counts_no_sharers(review, hazard, result.independent)
  claim counts_enough(review, hazard, result.independent.size)

  safeguards = review.safeguards[..]
  marked = review.hazards[hazard].safeguards[..]
  in_service = marked.filter(each => not safeguards[each].is_out)
  out = marked.filter(each => safeguards[each].is_out)
  prove in_service.size + out.size == marked.size
  counted = in_service.filter(each => safeguards[each].dependencies.is_assessed())
  unassessed = in_service.filter(each => not safeguards[each].dependencies.is_assessed())
  prove counted.size + unassessed.size == in_service.size
  prove every safeguard: Size {
    counted.has(safeguard) == protects(review, hazard, safeguard)
  }

  prove every first in 0..review.supports.size {
    every second in 0..review.supports.size {
      failures.remove_all(review, counted, first, second)
        == not survives(review, hazard, first, second)
    }
  }

  prove every a in counted {
    every b in counted {
      independence.stand_apart(reliances, a, b) == are_separate(review, hazard, a, b)
    }
  }

  independent = independence.independent(reliances, counted)
  prove every a in counted {
    every b in counted {
      every c in counted {
        if are_separate(review, hazard, a, b)
            and are_separate(review, hazard, a, c)
            and are_separate(review, hazard, b, c) {
          independent.size == 3
        }
      }
    }
  }

  var finding = Finding {
    out,
    unassessed,
    singles: failures.singles(review, losses, counted),
    pairs: failures.pairs(review, reliances, losses, counted),
    independent,
    shared: independence.shared_supports(reliances, counted, review.supports.size),
    unassessed_supports: unassessed_behind(review, reliances, hazard, counted),
    counted,
  }

  finding.is_provisional = provisional.is_provisional(review, reliances, losses, hazard, finding)
  finding
}

// A review with its findings. The review can't be changed in here, so the findings are never behind
// it. There's a reliance for each safeguard, and a finding for each hazard.
pub type Analysis {
  pub readonly review: Review,
  pub readonly reliances: List<Reliance>,
  pub readonly needs: Needs,
  pub readonly losses: Losses,
  pub readonly findings: List<Finding>,
}
  claim @findings.size == @review.hazards.size and are_traced(@review, @reliances)
  claim are_the_needs(@review, @needs) and are_the_losses(@review, @losses)
  claim every safeguard in 0..@reliances.size {
    are_marked(
      @review.supports,
      @review.safeguards[safeguard].dependencies.marks,
      @reliances[safeguard].links,
    )
  }
  claim every hazard in 0..@findings.size { credits_rightly(@review, hazard, @findings[hazard]) }
  claim every hazard in 0..@findings.size {
    lists_the_uncounted(@review, hazard, @findings[hazard])
  }
  claim every hazard in 0..@findings.size {
    lists_every_shared(@review, hazard, @findings[hazard].shared)
  }
  claim every hazard in 0..@findings.size {
    lists_unassessed_supports(@review, hazard, @findings[hazard].unassessed_supports)
      and provisional.doubts_rightly(@review, hazard, @findings[hazard])
  }
  claim every hazard in 0..@findings.size {
    finding = @findings[hazard]
    finding.counted.size + finding.out.size + finding.unassessed.size
      == @review.hazards[hazard].safeguards.size
  }
  claim every hazard in 0..@findings.size {
    lists_every_failure(@review, hazard, @findings[hazard])
  }

  claim every hazard in 0..@findings.size {
    counts_no_sharers(@review, hazard, @findings[hazard].independent)
      and counts_enough(@review, hazard, @findings[hazard].independent.size)
  }

pub fn Analysis.of(take review: Review) -> Analysis {
  claim result.review == review

  reliances = List.filled_by(review.safeguards.size, safeguard => Reliance.of(review, safeguard))
  needs = Needs.of(review)
  losses = Losses.of(review, reliances, needs)
  findings =
    List.filled_by(review.hazards.size, hazard => Finding.of(review, reliances, losses, hazard))
  Analysis { review, reliances, needs, losses, findings }
}

// **No false comfort.** The worst that the program could do is to pass a hazard that one or two
// failures would leave unguarded, or to say that it takes two when one would do.
pub proof fn gives_no_false_comfort(analysis: Analysis, hazard: Size, first: Size, second: Size) {
  require hazard < analysis.findings.size
  require first < analysis.review.supports.size, second < analysis.review.supports.size

  claim if analysis.findings[hazard].verdict() is :holds | :too_few {
    survives(analysis.review, hazard, first, second)
  }

  claim if analysis.findings[hazard].verdict() is :two_failures {
    survives(analysis.review, hazard, first, first)
  }

  loss.order_is_ignored(analysis.review, first, second)
}

// **Three means three.** A hazard only holds if it has three protections that share nothing.
pub proof fn holds_only_with_three(analysis: Analysis, hazard: Size) {
  require hazard < analysis.findings.size

  claim if analysis.findings[hazard].verdict() is :holds {
    three = analysis.findings[hazard].independent
    three.size >= 3
      and are_separate(analysis.review, hazard, three[0], three[1])
      and are_separate(analysis.review, hazard, three[0], three[2])
      and are_separate(analysis.review, hazard, three[1], three[2])
  }
}
