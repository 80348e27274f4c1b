// A slow, plain version of the analysis, written from README.md, for tests of what the reviewer
// sees. It shares no code with the real one, and works forward from each failure.
import ./review { Kind, Review }

// How many marks lie between a safeguard and a support, by the shortest route.
pub fn distance(review: Review, safeguard: Size, support: Size) -> Size? {
  var down: List<Size> = [support]
  for steps in 1..=review.supports.size {
    if review.safeguards[safeguard].dependencies.marks.any(needed => down.has(needed)) {
      return steps
    }

    earlier = copy down
    for index, each in review.supports {
      if each.dependencies.marks.any(needed => earlier.has(needed)) { down.push_unique(index) }
    }

    if down.size == earlier.size { break }
  }

  none
}

// Whether marks of any sort lead from these supports to the target.
fn lead_to(review: Review, from: [Size], target: Size) -> Bool {
  var found = Set.of(from)
  for _ in review.supports {
    for support in found.keys() { found.extend(review.supports[support].dependencies.marks) }
  }

  found.has(target)
}

// A row's marks in groups. The row is lost when all of any one group is. A counted set is a group,
// and every other mark is a group of one.
fn groups_in(review: Review, kind: Kind, row: Size) -> List<List<Size>> {
  counted = review.sets(kind, row).members.filter(members => {
    members.size > 1 and (kind is :safeguard or not lead_to(review, members, row))
  })

  alone = review.marks(kind, row).filter(mark => not counted.any(members => members.has(mark)))
  counted + alone.map(mark => List.filled(1, mark))
}

// The groups of each row of tables 2 and 3.
pub data Groups { safeguards: List<List<List<Size>>>, supports: List<List<List<Size>>> }

pub fn Groups.of(review: Review) -> Groups {
  Groups {
    safeguards: List.filled_by(review.safeguards.size, row => groups_in(review, :safeguard, row)),
    supports: List.filled_by(review.supports.size, row => groups_in(review, :support, row)),
  }
}

pub fn Groups.row(self, kind: Kind, row: Size) -> [List<Size>] {
  if kind is :safeguard { @safeguards[row] } else { @supports[row] }
}

// The supports that are lost when these fail.
pub fn Groups.down(self, failed: [Size]) -> List<Size> {
  var down = copy failed
  loop {
    earlier = down.size
    for support, groups in @supports {
      if groups.any(group => group.all(each => down.has(each))) { down.push_unique(support) }
    }

    if down.size == earlier { return down }
  }
}

// The safeguards that are.
pub fn Groups.removed(self, failed: [Size]) -> List<Size> {
  down = @down(failed)
  List.filled_by(@safeguards.size, each => Size(each)).filter(safeguard => {
    @safeguards[safeguard].any(group => group.all(each => down.has(each)))
  })
}

// The members of a row's groups that are wholly down. A chain that shows a loss steps to these.
pub fn Groups.causes(self, kind: Kind, row: Size, down: [Size]) -> List<Size> {
  @row(kind, row).filter(group => group.all(each => down.has(each))).flat_map(group => group)
}

// How many such steps lie between a safeguard and a failed support, if that removes it.
pub fn Groups.loss_distance(self, safeguard: Size, failed: Size) -> Size? {
  down = @down([failed])
  var reached = @causes(:safeguard, safeguard, down)
  for steps in 1..=@supports.size {
    if reached.has(failed) { return steps }
    reached = Set.of(reached.flat_map(each => @causes(:support, each, down))).keys()
  }

  none
}

pub fn is_blank(review: Review, safeguard: Size) -> Bool {
  review.safeguards[safeguard].dependencies.marks.is_empty()
    and not review.safeguards[safeguard].dependencies.relies_on_nothing
}

pub fn blank_supports(review: Review) -> List<Size> {
  List.filled_by(review.supports.size, each => Size(each)).filter(each => {
    review.supports[each].dependencies.marks.is_empty()
      and not review.supports[each].dependencies.relies_on_nothing
  })
}

pub data Outcome {
  // With its ?, if it's provisional.
  verdict: Text,
  counted: List<Size>,
  out: List<Size>,
  unassessed: List<Size>,
  // For each support, the counted safeguards that rely on it, and those that go with it.
  reliant: List<List<Size>>,
  losses: List<List<Size>>,
  singles: List<Size> = [],
  pairs: List<(Size, Size)> = [],
  shared: List<Size> = [],
  unassessed_supports: List<Size> = [],
  independent: Size = 0,
}

// Whether no two of these safeguards rely on one support.
pub fn Outcome.are_independent(self, group: [Size]) -> Bool {
  Set.of(group).size == group.size
    and group.all(each => @counted.has(each))
    and @reliant.all(users => group.count(each => users.has(each)) <= 1)
}

// Such as "2 of 3".
pub fn Outcome.count(self) -> Text {
  plus = if @independent == 3 and @counted.size > 3 { "+" } else { "" }
  "{@independent}{plus} of {(@counted + @out + @unassessed).size}"
}

// For each support, the safeguards that rely on it, and those that it removes with each other one.
data Effects { reliant: List<List<Size>>, removed: List<List<List<Size>>> }

fn Effects.of(review: Review) -> Effects {
  safeguards = List.filled_by(review.safeguards.size, each => Size(each))
  groups = Groups.of(review)
  count = review.supports.size
  Effects {
    reliant: List.filled_by(count, support => {
      safeguards.filter(each => distance(review, each, support) is not none)
    }),
    removed: List.filled_by(count, a => List.filled_by(count, b => groups.removed([a, b]))),
  }
}

// The outcome of marking just these safeguards, with no ? yet.
fn plain_outcome(review: Review, marked: [Size], effects: Effects) -> Outcome {
  in_service = marked.filter(each => not review.safeguards[each].is_out)
  counted = in_service.filter(each => not is_blank(review, each))
  var found = Outcome {
    verdict: "",
    counted,
    out: marked.filter(each => not in_service.has(each)),
    unassessed: in_service.filter(each => not counted.has(each)),
    reliant: effects.reliant.map(users => counted.filter(each => users.has(each))),
    losses: List.filled_by(review.supports.size, support => {
      counted.filter(each => effects.removed[support][support].has(each))
    }),
  }

  losses = copy found.losses
  found.unassessed_supports = blank_supports(review).filter(each => found.reliant[each].size > 0)
  for support, lost in losses {
    if found.reliant[support].size >= 2 { found.shared.push(support) }
    if lost.size > 0 and lost == counted { found.singles.push(support) }
    for other in support + 1..losses.size {
      if lost != counted
          and losses[other] != counted
          and counted.all(each => effects.removed[support][other].has(each)) {
        found.pairs.push((support, other))
      }
    }
  }

  for a in counted {
    for b in counted {
      for c in counted {
        group = Set.of([a, b, c]).keys()
        if group.size > found.independent and found.are_independent(group) {
          found.independent = group.size
        }
      }
    }
  }

  fitting = [
    ("UNGUARDED", in_service.is_empty()),
    ("UNASSESSED", counted.is_empty()),
    ("ONE FAILURE", found.singles.size > 0),
    ("TWO FAILURES", found.pairs.size > 0),
    ("UNDER THREE", found.independent < 3),
  ].first_where(row => row.1)

  found.verdict = fitting?.0 else "HOLDS"
  found
}

// UNGUARDED and UNASSESSED aren't in this list, so they tie for the worst.
pub fn Outcome.rank(self) -> Int {
  later = ["ONE FAILURE", "TWO FAILURES", "UNDER THREE", "HOLDS"]
  later.find_where(title => @verdict.starts_with(title)) else -1
}

fn outcome(review: Review, hazard: Size, effects: Effects) -> Outcome {
  marked = review.hazards[hazard].safeguards
  var found = plain_outcome(review, marked, effects)
  doubted = blank_supports(review).flat_map(support => effects.reliant[support])
  without = plain_outcome(review, marked.filter(each => not doubted.has(each)), effects)
  if found.verdict != "ONE FAILURE" and without.rank() < found.rank() { found.verdict.add("?") }
  found
}

// For each support, the safeguards that its failure removes.
pub fn removals(review: Review) -> List<List<Size>> {
  groups = Groups.of(review)
  List.filled_by(review.supports.size, support => groups.removed([support]))
}

// One for each hazard.
pub fn outcomes(review: Review) -> List<Outcome> {
  effects = Effects.of(review)
  List.filled_by(review.hazards.size, hazard => outcome(review, hazard, effects))
}

pub fn safeguards_named(indexes: [Size]) -> Text {
  indexes.map(each => "Safeguard {each}").join("; ")
}

// Such as "Support 1 (Safeguard 0; Safeguard 2)".
pub fn bracketed(support: Size, safeguards: [Size]) -> Text {
  brackets = if safeguards.is_empty() { "" } else { " ({safeguards_named(safeguards)})" }
  "Support {support}{brackets}"
}

// Such as "Support 1 or Support 2".
pub fn set_named(members: [Size]) -> Text {
  members.sorted().map(each => "Support {each}").join(" or ")
}

// The letter of the set that a cell is in.
pub fn letter(review: Review, kind: Kind, row: Size, column: Size) -> Str? {
  review.sets(kind, row).members.find_where(set => set.has(column)).map(at => ["A", "B", "C"][at])
}

// The line that totals the verdicts.
pub fn total(outcomes: [Outcome]) -> Text {
  if outcomes.is_empty() { return "No hazards are listed." }
  var parts = List<Text>()
  for verdict in [
    "UNGUARDED", "UNASSESSED", "ONE FAILURE", "TWO FAILURES?", "TWO FAILURES", "UNDER THREE?",
    "UNDER THREE", "HOLDS?", "HOLDS",
  ] {
    count = outcomes.count(each => each.verdict == verdict)
    if count > 0 { parts.push("{verdict} ({count})") }
  }

  "{outcomes.size.with_noun("hazard", "hazards")}: {parts.join(", ")}"
}
