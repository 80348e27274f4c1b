// The claims that a set of backups can't do harm, worded without the rule for what's lost.
import ./analysis { Analysis, are_separate }
import ./loss { gives_way, is_settled, removes, takes }
import ./needs { acts_as_plain, is_counted }
import ./ranking
import ./reliance { Steps, leads_to, reaches, relies_on }
import ./review { Review }
import ./sets { set_count }

spec fn has_no_sets(review: Review) -> Bool {
  every safeguard in review.safeguards { safeguard.dependencies.sets.is_empty() }
    and every support in review.supports { support.dependencies.sets.is_empty() }
}

// **Every plain mark matters.** With no sets, two failures remove just the safeguards that rely on
// one of them.
pub proof fn plain_marks_all_matter(review: Review, first: Size, second: Size, safeguard: Size) {
  require has_no_sets(review), safeguard < review.safeguards.size

  claim removes(review, first, second, safeguard)
    == (relies_on(review, safeguard, first) or relies_on(review, safeguard, second))

  loss.only_removes_what_relies(review, first, second, safeguard)
  spec marks = review.safeguards[safeguard].dependencies.marks
  prove every lost: List<Bool> {
    every steps: Steps {
      if is_settled(review, first, second, lost)
          and (leads_to(review.supports, marks, first, steps.count)
            or leads_to(review.supports, marks, second, steps.count)) {
        gives_way(review, :safeguard, safeguard, lost)
      }
    }
  } by {
    loss_runs_back(review, first, second, lost, safeguard, steps.count)
  }
}

proof fn loss_runs_back(
  review: Review,
  first: Size,
  second: Size,
  lost: [Bool],
  safeguard: Size,
  steps: Int,
) {
  require has_no_sets(review), safeguard < review.safeguards.size
  require is_settled(review, first, second, lost)

  claim every support: Size {
    if leads_to(review.supports, review.safeguards[safeguard].dependencies.marks, support, steps) {
      support < lost.size and if lost[support] { gives_way(review, :safeguard, safeguard, lost) }
    }
  }

  prove every row in 0..lost.size {
    every mark in review.supports[row].dependencies.marks {
      acts_as_plain(review, :support, row, mark)
        and if lost[mark] { gives_way(review, :support, row, lost) }
    }
  }

  if steps > 0 {
    loss_runs_back(review, first, second, lost, safeguard, steps - 1)
  }
}

// Whether the reviews have the same marks and states, whatever sets the marks are in.
spec fn differ_only_in_sets(one: Review, other: Review) -> Bool {
  one.hazards == other.hazards
    and one.safeguards.size == other.safeguards.size
    and one.supports.size == other.supports.size
    and every row, safeguard in one.safeguards {
      safeguard.dependencies.marks == other.safeguards[row].dependencies.marks
        and safeguard.dependencies.relies_on_nothing
          == other.safeguards[row].dependencies.relies_on_nothing
        and safeguard.is_out == other.safeguards[row].is_out
    }
    and every row, support in one.supports {
      support.dependencies.marks == other.supports[row].dependencies.marks
    }
}

proof fn sets_hide_no_reliance(one: Review, other: Review) {
  require differ_only_in_sets(one, other)

  claim every safeguard in 0..one.safeguards.size {
    every support: Size {
      relies_on(one, safeguard, support) == relies_on(other, safeguard, support)
    }
  } by {
    reliance.keeps_every_chain(one, other, safeguard)
    reliance.keeps_every_chain(other, one, safeguard)
  }
}

// **No credit for sharing.** Sets never change the independent count.
pub proof fn sets_keep_the_count(one: Analysis, other: Analysis, hazard: Size) {
  require differ_only_in_sets(one.review, other.review), hazard < one.findings.size

  claim one.findings[hazard].independent.size == other.findings[hazard].independent.size

  counts_as_many(one, other, hazard)
  counts_as_many(other, one, hazard)
}

proof fn counts_as_many(one: Analysis, other: Analysis, hazard: Size) {
  require differ_only_in_sets(one.review, other.review), hazard < one.findings.size

  claim min(one.findings[hazard].independent.size, 3) <= other.findings[hazard].independent.size
  claim one.findings[hazard].independent.size <= 3

  sets_hide_no_reliance(one.review, other.review)
  prove every a: Size {
    every b: Size {
      if are_separate(one.review, hazard, a, b) { are_separate(other.review, hazard, a, b) }
    }
  }

  found = one.findings[hazard].independent
  prove if found.size >= 2 { are_separate(one.review, hazard, found[0], found[1]) }
  prove if found.size >= 3 {
    are_separate(one.review, hazard, found[0], found[2])
      and are_separate(one.review, hazard, found[1], found[2])
  }
}

// **No penalty.** Sets never rank a hazard worse than plain marks would.
pub proof fn sets_rank_no_worse(plain: Analysis, with_sets: Analysis, hazard: Size) {
  require differ_only_in_sets(plain.review, with_sets.review), has_no_sets(plain.review)
  require hazard < plain.findings.size

  claim plain.findings[hazard].verdict().rank <= with_sets.findings[hazard].verdict().rank

  sets_hide_no_reliance(plain.review, with_sets.review)
  prove every safeguard in 0..plain.review.safeguards.size {
    every first: Size {
      every second: Size {
        if removes(with_sets.review, first, second, safeguard) {
          removes(plain.review, first, second, safeguard)
        }
      }
    }
  } by {
    loss.only_removes_what_relies(with_sets.review, first, second, safeguard)
    plain_marks_all_matter(plain.review, first, second, safeguard)
  }

  ranking.fewer_rank_no_better(plain, with_sets, hazard)
}

spec fn leans_on(review: Review, support: Size, other: Size) -> Bool {
  support < review.supports.size
    and reaches(review.supports, review.supports[support].dependencies.marks, other)
}

// **Nothing holds itself up.** If two supports rely on each other, by marks of any sort, the
// failure of either takes both.
pub proof fn circles_fail_together(review: Review, failed: Size, other: Size) {
  require leans_on(review, failed, other), leans_on(review, other, failed)

  claim takes(review, failed, failed, other)

  spec marks = review.supports[other].dependencies.marks
  prove every lost: List<Bool> {
    every steps: Steps {
      if is_settled(review, failed, failed, lost)
          and leads_to(review.supports, marks, failed, steps.count) {
        lost[other]
      }
    }
  } by {
    loss_runs_round(review, failed, lost, other, failed, steps.count)
  }
}

// A chain from `start` to a lost support that leads back to it is lost all the way along.
proof fn loss_runs_round(
  review: Review,
  failed: Size,
  lost: [Bool],
  start: Size,
  end: Size,
  steps: Int,
) {
  require is_settled(review, failed, failed, lost), start < lost.size
  require leans_on(review, end, start), lost[end]
  require leads_to(review.supports, review.supports[start].dependencies.marks, end, steps)

  claim lost[start]
  decreases max(steps, 0)

  if steps <= 0 {
    circle_has_no_backup(review, start, end, lost)
    return
  }

  spec supports = review.supports
  prove every between in 0..lost.size {
    if supports[between].dependencies.marks.has(end)
        and leads_to(supports, supports[start].dependencies.marks, between, steps - 1) {
      lost[start]
    }
  } by {
    reliance.joins(supports, supports[end].dependencies.marks, start, between)

    // The last mark is on the circle, so the support before it is lost too, and leads back as well.
    circle_has_no_backup(review, between, end, lost)
    reliance.witness(supports, supports[between].dependencies.marks, end, Steps { count: 0 })
    loss_runs_round(review, failed, lost, start, between, steps - 1)
  }
}

proof fn circle_has_no_backup(review: Review, row: Size, mark: Size, lost: [Bool]) {
  require row < lost.size == review.supports.size, review.supports[row].dependencies.marks.has(mark)
  require leans_on(review, mark, row), lost[mark]

  claim gives_way(review, :support, row, lost)

  prove every letter in 0..set_count {
    if review.sets(:support, row).members[letter].has(mark) {
      not is_counted(review, :support, row, letter)
    }
  } by {
    reliance.joins(review.supports, review.sets(:support, row).members[letter], mark, row)
  }
}
