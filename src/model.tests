// A slow, plain version of the analysis, written from README.md, for tests of what the reviewer
// sees. It shares no code with the real one, and works forward from each failure.
import ./review { Kind, Review }

// How many marks lie between a safeguard and a support, by the shortest route.
pub fn distance(review: Review, safeguard: Size, support: Size) -> Size? {
  var down: List<Size> = [support]
  for steps in 1..=review.supports.size {
    if review.safeguards[safeguard].supports.any(needed => down.has(needed)) { return steps }
    earlier = copy down
    for index, each in review.supports {
      if each.supports.any(needed => earlier.has(needed)) { down.push_unique(index) }
    }

    if down.size == earlier.size { break }
  }

  none
}

// Whether marks of any sort lead from these supports to the target.
fn lead_to(review: Review, from: [Size], target: Size) -> Bool {
  var found = Set.of(from)
  for _ in review.supports {
    for support in found.keys() { found.extend(review.supports[support].supports) }
  }

  found.has(target)
}

// A row's marks in groups. The row is lost when all of any one group is. A counted set is a group,
// and every other mark is a group of one.
fn groups_in(review: Review, kind: Kind, row: Size) -> List<List<Size>> {
  counted = review.sets(kind, row).members.filter(members => {
    members.size > 1 and (kind is :safeguard or not lead_to(review, members, row))
  })

  alone = review.marks(kind, row).filter(mark => not counted.any(members => members.has(mark)))
  counted + alone.map(mark => List.filled(1, mark))
}

// The groups of each row of tables 2 and 3.
pub data Groups { safeguards: List<List<List<Size>>>, supports: List<List<List<Size>>> }

pub fn Groups.of(review: Review) -> Groups {
  Groups {
    safeguards: List.filled_by(review.safeguards.size, row => groups_in(review, :safeguard, row)),
    supports: List.filled_by(review.supports.size, row => groups_in(review, :support, row)),
  }
}

// The supports that are lost when these fail.
pub fn Groups.down(self, failed: [Size]) -> List<Size> {
  var down = copy failed
  loop {
    earlier = down.size
    for support, groups in @supports {
      if groups.any(group => group.all(each => down.has(each))) { down.push_unique(support) }
    }

    if down.size == earlier { return down }
  }
}

// The safeguards that are.
pub fn Groups.removed(self, failed: [Size]) -> List<Size> {
  down = @down(failed)
  List.filled_by(@safeguards.size, each => Size(each)).filter(safeguard => {
    @safeguards[safeguard].any(group => group.all(each => down.has(each)))
  })
}

pub fn is_blank(review: Review, safeguard: Size) -> Bool {
  review.safeguards[safeguard].supports.is_empty()
    and not review.safeguards[safeguard].relies_on_nothing
}

pub fn blank_supports(review: Review) -> List<Size> {
  List.filled_by(review.supports.size, each => Size(each)).filter(each => {
    review.supports[each].supports.is_empty() and not review.supports[each].relies_on_nothing
  })
}

pub data Outcome {
  // With its ?, if it's provisional.
  verdict: Text,
  counted: List<Size>,
  out: List<Size>,
  unassessed: List<Size>,
  // For each support, the counted safeguards that go with it.
  losses: List<List<Size>>,
  singles: List<Size> = [],
  pairs: List<(Size, Size)> = [],
  shared: List<Size> = [],
  unassessed_supports: List<Size> = [],
  independent: Size = 0,
}

// Whether no support's failure removes two of these safeguards.
pub fn Outcome.are_independent(self, group: [Size]) -> Bool {
  Set.of(group).size == group.size
    and group.all(each => @counted.has(each))
    and @losses.all(lost => group.count(each => lost.has(each)) <= 1)
}

// Such as "2 of 3".
pub fn Outcome.count(self) -> Text {
  plus = if @independent == 3 and @counted.size > 3 { "+" } else { "" }
  "{@independent}{plus} of {(@counted + @out + @unassessed).size}"
}

// The outcome of marking just these safeguards, with no ? yet.
fn plain_outcome(review: Review, marked: [Size], removed: [List<Size>]) -> Outcome {
  in_service = marked.filter(each => not review.safeguards[each].is_out)
  counted = in_service.filter(each => not is_blank(review, each))
  var found = Outcome {
    verdict: "",
    counted,
    out: marked.filter(each => not in_service.has(each)),
    unassessed: in_service.filter(each => not counted.has(each)),
    losses: removed.map(lost => counted.filter(each => lost.has(each))),
  }

  losses = copy found.losses
  found.unassessed_supports = blank_supports(review).filter(each => losses[each].size > 0)
  for support, lost in losses {
    if lost.size >= 2 { found.shared.push(support) }
    if lost.size > 0 and lost == counted { found.singles.push(support) }
    for other in support + 1..losses.size {
      if lost != counted
          and losses[other] != counted
          and Set.of(lost + losses[other]) == Set.of(counted) {
        found.pairs.push((support, other))
      }
    }
  }

  for a in counted {
    for b in counted {
      for c in counted {
        group = Set.of([a, b, c]).keys()
        if group.size > found.independent and found.are_independent(group) {
          found.independent = group.size
        }
      }
    }
  }

  fitting = [
    ("UNGUARDED", in_service.is_empty()),
    ("UNASSESSED", counted.is_empty()),
    ("ONE FAILURE", found.singles.size > 0),
    ("TWO FAILURES", found.pairs.size > 0),
    ("UNDER THREE", found.independent < 3),
  ].first_where(row => row.1)

  found.verdict = fitting?.0 else "HOLDS"
  found
}

// UNGUARDED and UNASSESSED aren't in this list, so they tie for the worst.
pub fn Outcome.rank(self) -> Int {
  later = ["ONE FAILURE", "TWO FAILURES", "UNDER THREE", "HOLDS"]
  later.find_where(title => @verdict.starts_with(title)) else -1
}

fn outcome(review: Review, hazard: Size, removed: [List<Size>]) -> Outcome {
  marked = review.hazards[hazard].safeguards
  var found = plain_outcome(review, marked, removed)
  doubted = blank_supports(review).flat_map(support => removed[support])
  without = plain_outcome(review, marked.filter(each => not doubted.has(each)), removed)
  if found.verdict != "ONE FAILURE" and without.rank() < found.rank() { found.verdict.add("?") }
  found
}

// For each support, the safeguards that its failure removes.
pub fn removals(review: Review) -> List<List<Size>> {
  safeguards = List.filled_by(review.safeguards.size, each => Size(each))
  List.filled_by(review.supports.size, support => {
    safeguards.filter(each => distance(review, each, support) is not none)
  })
}

// One for each hazard.
pub fn outcomes(review: Review) -> List<Outcome> {
  removed = removals(review)
  List.filled_by(review.hazards.size, hazard => outcome(review, hazard, removed))
}

pub fn safeguards_named(indexes: [Size]) -> Text {
  indexes.map(each => "Safeguard {each}").join("; ")
}

// Such as "Support 1 (Safeguard 0; Safeguard 2)".
pub fn Outcome.loss(self, support: Size) -> Text {
  "Support {support} ({safeguards_named(@losses[support])})"
}

// The line that totals the verdicts.
pub fn total(outcomes: [Outcome]) -> Text {
  if outcomes.is_empty() { return "No hazards are listed." }
  var parts = List<Text>()
  for verdict in [
    "UNGUARDED", "UNASSESSED", "ONE FAILURE", "TWO FAILURES?", "TWO FAILURES", "UNDER THREE?",
    "UNDER THREE", "HOLDS?", "HOLDS",
  ] {
    count = outcomes.count(each => each.verdict == verdict)
    if count > 0 { parts.push("{verdict} ({count})") }
  }

  "{outcomes.size.with_noun("hazard", "hazards")}: {parts.join(", ")}"
}
