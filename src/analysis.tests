import ./model { Groups }
import ./samples { Plan, all_plain, entry, review_of }

// The first hazard's single failures and then its pairs, by name.
fn weak_spots(review: Review) -> List<Text> {
  analysis = Analysis.of(review)
  finding = analysis.findings[0]
  finding.singles.map(support => copy review.supports[support].name)
    + finding.pairs.map(((a, b)) => "{review.name(:support, a)} + {review.name(:support, b)}")
}

test "three safeguards on different supplies fall to the feeder behind them" {
  review =
    review_of(["Fire: A, B, C"], ["A: P", "B: Q", "C: R"], ["P: Feeder", "Q: P", "R: Feeder"])
  expect weak_spots(review) == ["Feeder", "P + R"]
}

test "a pair is found, but not listed where one failure is enough" {
  expect weak_spots(review_of(["Fire: A, B, C"], ["A: P", "B: P", "C: Q"])) == ["P + Q"]
  expect weak_spots(review_of(["Fire: A, B"], ["A: P, Q", "B: P"])) == ["P"]
  expect weak_spots(review_of(["Fire: A, B, C"], ["A: P", "B: Q", "C: R"])).is_empty()
}

test "maintenance opens a weak spot" {
  var review = review_of(["Fire: A, B, C"], ["A: P", "B: P", "C: Q"])
  review.toggle_maintenance(2)
  expect weak_spots(review) == ["P"] and Analysis.of(review).findings[0].out == [2]
}

test "an unassessed safeguard hides no weak spot" {
  review = review_of(["Fire: A, B"], ["A: P", "B"])
  expect weak_spots(review) == ["P"] and Analysis.of(review).findings[0].unassessed == [1]
}

test "a hazard that has nothing to lose has no failures listed" {
  expect weak_spots(review_of([each("Fire", "Fire: B")], ["A: P, Q"])).is_empty()
}

test "a set is only lost with all of its members, however each of them is lost" {
  expect weak_spots(review_of(["Fire: A"], ["A: P or Q"])) == ["P + Q"]
  expect weak_spots(review_of(["Fire: A"], ["A: P or Q or R"])).is_empty()
  expect weak_spots(review_of(["Fire: A"], ["A: P or Q"], ["P: Duct", "Q: Duct"]))
    == ["Duct", "P + Q"]
  expect weak_spots(review_of(["Fire: A"], ["A: P or Q or R"], ["R: Q"])) == ["P + Q"]
}

test "a pair can take one set by way of another" {
  review = review_of(["Fire: A"], ["A: P or Room"], ["Room: Q or R", "R: P"])
  expect weak_spots(review) == ["P + Room", "P + Q"]
}

test "two supplies can't hold each other up" {
  review = review_of(["Fire: A"], ["A: East"], ["East: West or P", "West: East or Q"])
  expect weak_spots(review) == ["East", "West", "P", "Q"]
}

// Lets the failures spread, and returns the hazard's safeguards that are known to be left.
fn left_standing(review: Review, groups: Groups, hazard: Size, failed: [Size]) -> List<Size> {
  removed = groups.removed(failed)
  review.hazards[hazard].safeguards.filter(index => {
    safeguard = review.safeguards[index]
    is_filled_in = safeguard.dependencies.relies_on_nothing or safeguard.dependencies.marks.size > 0
    is_filled_in and not safeguard.is_out and not removed.has(index)
  })
}

test "the weak spots are those that failing every support and every pair finds" (plan: Plan) {
  review = plan.each_review()
  groups = Groups.of(review)
  for hazard, finding in Analysis.of(review).findings {
    var singles = List<Size>(), pairs = List<(Size, Size)>()
    standing = left_standing(review, groups, hazard, [])
    for a in 0..review.supports.size {
      if standing.size > 0 and left_standing(review, groups, hazard, [a]).is_empty() {
        singles.push(a)
      }
    }

    for a in 0..review.supports.size {
      for b in a + 1..review.supports.size {
        if standing.is_empty() or singles.has(a) or singles.has(b) { continue }
        if left_standing(review, groups, hazard, [a, b]).is_empty() { pairs.push((a, b)) }
      }
    }

    expect (finding.counted, finding.singles, finding.pairs) == (standing, singles, pairs)
    expect (finding.counted + finding.out + finding.unassessed).sorted()
      == review.hazards[hazard].safeguards
  }
}

fn first_finding(review: Review) -> Finding { Analysis.of(review).findings[0] }

test "a safeguard that shares with each of the others doesn't hide that they are independent" {
  finding = first_finding(review_of(["Fire: A, B, C, D"], ["A: P, Q, R", "B: P", "C: Q", "D: R"]))
  expect finding.independent == [1, 2, 3] and finding.shared == [0, 1, 2]
}

test "safeguards that share in a ring count as one, though no single failure removes them" {
  finding = first_finding(review_of(["Fire: A, B, C"], ["A: P, Q", "B: Q, R", "C: R, P"]))
  expect finding.independent.size == 1 and finding.verdict() == :two_failures
}

// Wall relies on nothing, Out is out for maintenance, and New hasn't been assessed.
fn verdict_on(hazard: Str) -> Verdict {
  var review = review_of([hazard], ["A: P", "B: Q", "Wall", "Out: R", "New"])
  wall = entry(edit review, :safeguard, "Wall")
  out = entry(edit review, :safeguard, "Out")
  review.toggle_relies_on_nothing(:safeguard, wall)
  review.toggle_maintenance(out)
  first_finding(review).verdict()
}

test "each verdict" {
  expect verdict_on(each("Fire", "Fire: Out")) == :unguarded
  expect verdict_on("Fire: New, Out") == :unassessed
  expect verdict_on("Fire: A, New, Out") == :one_failure
  expect verdict_on("Fire: A, B, New") == :two_failures
  expect verdict_on(each("Fire: Wall", "Fire: A, Wall")) == :too_few
  expect verdict_on("Fire: A, B, Wall, New") == :holds
}

test "UNDER THREE is provisional if a pair would do without the doubtful safeguard" {
  (unassessed, is_provisional) = each(("S", true), ("T", false))
  finding = first_finding(
    review_of(
      ["Fire: A, B, C, D, E"],
      ["A: P, Q", "B: Q, R", "C: R, P", "D: S", "E: P, Q, T"],
      unassessed: [unassessed],
    )
  )

  expect finding.verdict() == :too_few and finding.is_provisional == is_provisional
}

test "independence and sharing agree with trying every subset of the safeguards" (plan: Plan) {
  review = plan.each_review()
  groups = Groups.of(all_plain(review))
  for hazard, finding in Analysis.of(review).findings {
    standing = left_standing(review, groups, hazard, [])
    losses = List.filled_by(review.supports.size, support => {
      left = left_standing(review, groups, hazard, [support])
      standing.filter(safeguard => not left.has(safeguard))
    })

    var most = 0
    for bits in 0..(1 << standing.size) {
      chosen =
        positions(standing.size).filter(at => ((bits >> at) & 1) == 1).map(at => standing[at])
      if losses.all(lost => lost.count(each => chosen.has(each)) <= 1) {
        most = max(most, chosen.size)
      }
    }

    expect finding.independent.size == min(most, 3)
    for support, lost in losses { expect finding.shared.has(support) == (lost.size >= 2) }
  }
}

test "sets don't change the count, or make a rank worse" (plan: Plan) {
  review = plan.review_with_sets()
  plain = Analysis.of(all_plain(review))
  for hazard, finding in Analysis.of(review).findings {
    expect finding.independent == plain.findings[hazard].independent
    expect finding.verdict().rank >= plain.findings[hazard].verdict().rank
  }
}

// The tests that take a Plan are only as good as the reviews that it draws.
test "drawn reviews have every verdict, wide rows, long chains and circles" {
  var verdicts = Map<Verdict, Int>(), widest = 0, longest = 0, has_circle = false
  for seed in 0..100 {
    analysis =
      Analysis.of(Plan { hazards: 8, safeguards: 10, supports: 20, seed: u32(seed) }.review())
    for finding in analysis.findings { verdicts.increment(finding.verdict()) }
    for safeguard, reliance in analysis.reliances {
      widest = max(widest, analysis.review.marks(:safeguard, safeguard).size)
      for support in reliance.supports {
        chain = reliance.chain_to(support)
        longest = max(longest, chain.size)
        if analysis.review.marks(:support, support).has(chain[0]) { has_circle = true }
      }
    }
  }

  expect Verdict.all.all(verdict => verdicts.get(verdict) is some(count) and count >= 20)
  expect widest >= 15 and longest >= 6 and has_circle
}

test "drawn reviews have each verdict that can be provisional, with and without its ?" {
  var doubted = Map<(Verdict, Bool), Int>()
  for seed in 0..400 {
    review = Plan { hazards: 8, safeguards: 10, supports: 20, seed: u32(seed) }.review()
    for finding in Analysis.of(review).findings {
      if finding.unassessed_supports.is_empty() { continue }
      doubted.increment((finding.verdict(), finding.is_provisional))
    }
  }

  for verdict in [Verdict.two_failures, Verdict.too_few, Verdict.holds] {
    expect [true, false].all(is_provisional => doubted.get((verdict, is_provisional)) is some(10..))
  }
}

test "drawn reviews have sets that better a verdict, sets behind sets, and sets on circles" {
  var bettered = 0, nested = 0, circular = 0
  for seed in 0..100 {
    review = Plan { hazards: 8, safeguards: 10, supports: 20, seed: u32(seed) }.review_with_sets()
    (analysis, plain) = (Analysis.of(review), Analysis.of(all_plain(review)))
    bettered += positions(8)
      .count(each => analysis.findings[each].verdict() != plain.findings[each].verdict())
    for support, needed in analysis.needs.supports {
      members = needed.sets.flat_map(each => each)
      if members.any(each => analysis.needs.supports[each].sets.any(set => set.size > 0)) {
        nested += 1
      }

      if members.is_empty()
          and review.supports[support].dependencies.sets.members.any(set => set.size > 1) {
        circular += 1
      }
    }
  }

  expect bettered >= 50 and nested >= 50 and circular >= 50
}
