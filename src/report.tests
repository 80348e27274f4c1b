import ./model { Groups, Outcome, bracketed, safeguards_named }
import ./samples { Plan, entry, review_of }

fn text_of(review: Review) -> Text {
  Report.of(Analysis.of(review)).to_text(Moment.epoch() + 9h + 5m)
}

test "a whole report, with the worst hazard first" {
  var review = review_of(
    ["Overrun: Lights, Barrier, Lookout", "Collision: Lights, Barrier, Horn, Radar", "Flood"],
    ["Lights: Relay", "Barrier: Mains", "Lookout: Ann", "Horn: Ann", "Radar"],
    ["Relay: Mains"],
  )
  review.toggle_maintenance(3)
  expect text_of(review) == """
    Weak spots as of 1970-01-01 09:05 UTC

    3 hazards: UNGUARDED (1), ONE FAILURE (1), TWO FAILURES (1)
    Checked: every failure of one or two of 3 listed supports.
    Out for maintenance: Horn
    Unassessed, so not counted: Radar

    Flood: UNGUARDED
      No safeguard is marked for it.

    Collision: ONE FAILURE
      Independent, 1 of 4: Lights
      Out for maintenance: Horn
      Unassessed, so not counted: Radar
      Single failures that remove every counted safeguard:
        Mains
          Lights → Relay → Mains
          Barrier → Mains

    Overrun: TWO FAILURES
      Independent, 2 of 3: Lights; Lookout
      Pairs of failures that remove every counted safeguard:
        Mains (Lights; Barrier) + Ann (Lookout)
      Shared supports that remove some of them:
        Mains
          Lights → Relay → Mains
          Barrier → Mains
      The other supports in those pairs:
        Ann
          Lookout → Ann

    """
}

test "the top ends with the sets that aren't counted, from table 2 and then table 3" {
  var review = review_of([], ["Lights: East, Mains or Cell"], ["East: West or Grid", "West: East"])
  expect text_of(review).ends_with("supports.\nBackups not counted: East (West or Grid)\n")

  review.put_mark(:safeguard, 0, 1, 2)
  expect text_of(review)
    .ends_with("not counted: Lights (Cell); Lights (Mains); East (West or Grid)\n")
}

test "a pair says what each half removes alone, and what takes both" {
  review = review_of(["Fire: Lights, Horn"], ["Lights: Mains or Battery", "Horn: Mains"])
  expect text_of(review).contains("\n    Mains (Horn) + Battery, together removing Lights\n")
}

// The chain from the first safeguard to the support with this name.
fn chain_to(name: Str, take review: Review) -> Text {
  support = entry(edit review, :support, name)
  chain(Analysis.of(review), 0, support)
}

test "a chain shows each step through a counted set, and says if the safeguard is backed up" {
  review =
    review_of([], ["Lights: Room"], ["Room: Mains or Cell", "Mains: Duct, Grid", "Cell: Duct"])
  expect chain_to("Duct", review) == "Lights → Room ⇢ Mains → Duct"
  expect chain_to("Grid", review) == "Lights → Room ⇢ Mains → Grid (backed up)"
}

test "a chain to a failure that removes the safeguard shows how, though another is shorter" {
  rows = ["Relay: Mains or Cell, Pump", "Pump: Mains"]
  expect chain_to("Mains", review_of([], ["Lights: Mains or Cell, Relay"], rows))
    == "Lights → Relay → Pump → Mains"
}

test "a member of a set that isn't counted is a plain step" {
  review = review_of([], ["Lights: East"], ["East: West or Grid", "West: East"])
  expect chain_to("Grid", review) == "Lights → East → Grid"
}

test "a report on backups that share a duct" {
  review = review_of(
    ["Collision: Lights, Barrier, Horn"],
    ["Lights: Room", "Barrier: Room", "Horn: Cell"],
    ["Room: Mains or Generator", "Mains: Duct", "Generator: Duct"],
  )

  expect text_of(review).cut_text("supports.\n").1 == """
    Backups that one failure defeats:
      Room (Mains or Generator): Duct

    Collision: TWO FAILURES
      Independent, 2 of 3: Lights; Horn
      Pairs of failures that remove every counted safeguard:
        Room (Lights; Barrier) + Cell (Horn)
        Cell (Horn) + Duct (Lights; Barrier)
      Shared supports that remove some of them:
        Room
          Lights → Room
          Barrier → Room
        Duct
          Lights → Room ⇢ Mains → Duct
          Barrier → Room ⇢ Mains → Duct
      Shared supports that remove none of them alone:
        Mains
          Lights → Room ⇢ Mains (backed up)
          Barrier → Room ⇢ Mains (backed up)
        Generator
          Lights → Room ⇢ Generator (backed up)
          Barrier → Room ⇢ Generator (backed up)
      The other supports in those pairs:
        Cell
          Horn → Cell

    """
}

test "an empty review isn't reported as safe" {
  expect text_of(Review.new()).contains("No hazards are listed.")
}

test "the count says when there may be more than three" {
  review = review_of(["Fire: A, B, C, D", "Flood: A, B, C"], ["A: P", "B: Q", "C: R", "D: S"])
  expect Analysis.of(review).findings.map(independent_count) == ["3+ of 4", "3 of 3"]
}

test "each weak spot and shared support is under its own hazard" (plan: Plan) {
  analysis = Analysis.of(plan.review())
  report = Report.of(analysis)
  for hazard, finding in analysis.findings {
    rest = report.lines[report.starts[hazard]..]
    lines = rest[..rest.find_where(line => line.text.is_empty()) else rest.size]
    doubt = if finding.is_provisional { "?" } else { "" }
    expect lines[0].text == "Hazard {hazard}: {finding.verdict().title}{doubt}"
    expect lines.count(line => line.text.contains(") + ")) == finding.pairs.size

    var involved = finding.singles + finding.shared
    for (a, b) in finding.pairs {
      involved.extend([a, b])
      expect lines.any(
        line => line.text.starts_with("Support {a} (") and line.text.contains("+ Support {b} (")
      )
    }

    for support in 0..analysis.review.supports.size {
      listings = lines.count(line => line.text == "Support {support}")
      expect listings == if involved.has(support) { 1 } else { 0 }
    }
  }
}

// The verdicts that share each rank, from the worst.
const ranks: List<List<Verdict>> = [
  [:unguarded, :unassessed],
  [:one_failure],
  [:two_failures],
  [:too_few],
  [:holds],
]

test "the report goes by rank, and within a rank by the table's order" (rows: List<[Bool; 4]>) {
  var review = review_of([], ["A: P", "B: Q", "Wall", "New"])
  review.toggle_relies_on_nothing(:safeguard, 2)
  for hazard, marks in rows {
    review.add(:hazard, "Hazard {hazard}")
    for safeguard, is_marked in marks {
      if is_marked { review.toggle_mark(:hazard, hazard, safeguard) }
    }
  }

  analysis = Analysis.of(review)
  starts = Report.of(analysis).starts
  hazards = positions(rows.size)
  expect hazards.sorted_by(hazard => starts[hazard]) == ranks.flat_map(
    rank => hazards.filter(hazard => rank.has(analysis.findings[hazard].verdict()))
  )
}

// The position in a Plan's name, such as "Support 3".
fn number_in(name: Str) -> Size {
  Size((name.cut_last(' ').1 else "").to_int() else panic("{name} has no number"))
}

// Checks each step of a chain against the tables, and returns just its ends and its length.
fn checked_chain(review: Review, groups: Groups, line: Str) -> Text {
  route = line.trim_suffix(" (backed up)")
  plain_route = route.replace(" ⇢ ", " → ")
  steps = plain_route.split_text(" → ").map(number_in)
  arrows = route.words().filter(word => word == "→" or word == "⇢")
  failed = steps[steps.size - 1]
  down = groups.down([failed])
  for at, arrow in arrows {
    (kind, row, step) =
      (if at == 0 { Kind.safeguard } else { Kind.support }, steps[at], steps[at + 1])
    expect review.marks(kind, row).has(step)
    expect (arrow == "⇢") == groups.row(kind, row).any(group => group.size > 1 and group.has(step))
    if route == line { expect groups.causes(kind, row, down).has(step) }
  }

  "{plain_route.cut_text(" → ").0} to Support {failed} in {arrows.size}{line[route.size..]}"
}

// Several chains can be the shortest, and several groups independent. This checks such a line
// against the tables, and returns it without the choice that the program made.
fn checked_line(review: Review, groups: Groups, outcome: Outcome, line: Str) -> Text {
  if line.contains(" → ") or line.contains(" ⇢ ") { return checked_chain(review, groups, line) }

  (label, some(listed)) = line.cut_text(": ") else return line
  if not label.starts_with("  Independent") { return line }
  group = listed.split_text("; ").map(number_in)
  expect outcome.are_independent(group) and group.size == outcome.independent
  expect listed == safeguards_named(group)
  label
}

fn expected_cautions(indent: Str, out: [Size], unassessed: [Size], supports: [Size]) -> List<Text> {
  var lines = List<Text>()
  if out.size > 0 {
    lines.push("{indent}Out for maintenance: {safeguards_named(out)}")
  }

  if unassessed.size > 0 {
    lines.push("{indent}Unassessed, so not counted: {safeguards_named(unassessed)}")
  }

  if supports.size > 0 {
    lines.push("{indent}Unassessed supports: {supports.map(each => "Support {each}").join("; ")}")
  }

  lines
}

fn expected_backups(review: Review, groups: Groups) -> List<Text> {
  var uncounted = List<Text>(), defeated = List<Text>()
  for (kind, prefix) in [(Kind.safeguard, "Safeguard"), (Kind.support, "Support")] {
    for row in 0..review.count(kind) {
      for members in review.sets(kind, row).members.filter(members => members.size > 0) {
        title = "{prefix} {row} ({model.set_named(members)})"
        causes = positions(review.supports.size)
          .filter(failed => Set.of(groups.down([failed])).has_all(Set.of(members)))
        if members.size == 1 or not groups.row(kind, row).has(members) {
          uncounted.push(title)
        } else if causes.size > 0 {
          defeated.push("  {title}: {causes.map(each => "Support {each}").join("; ")}")
        }
      }
    }
  }

  var lines = List<Text>()
  if uncounted.size > 0 { lines.push("Backups not counted: {uncounted.join("; ")}") }
  if defeated.size > 0 { lines.push("Backups that one failure defeats:") }
  lines + defeated
}

fn expected_chains(
  review: Review,
  groups: Groups,
  outcome: Outcome,
  title: Str,
  supports: [Size],
) -> List<Text> {
  var lines = List<Text>()
  if supports.size > 0 { lines.push("  {title}:") }
  for support in supports {
    lines.push("    Support {support}")
    for safeguard in outcome.reliant[support] {
      (distance, ending) = if outcome.losses[support].has(safeguard) {
        (groups.loss_distance(safeguard, support), "")
      } else {
        (model.distance(review, safeguard, support), " (backed up)")
      }

      steps = distance else panic("it has no chain")
      lines.push("      Safeguard {safeguard} to Support {support} in {steps}{ending}")
    }
  }

  lines
}

fn expected_section(review: Review, groups: Groups, hazard: Size, outcome: Outcome) -> List<Text> {
  var lines: List<Text> = ["Hazard {hazard}: {outcome.verdict}"]
  if review.marks(:hazard, hazard).is_empty() { lines.push("  No safeguard is marked for it.") }
  if outcome.counted.size > 0 { lines.push("  Independent, {outcome.count()}") }
  lines += expected_cautions("  ", outcome.out, outcome.unassessed, outcome.unassessed_supports)
  lines += expected_chains(
    review,
    groups,
    outcome,
    "Single failures that remove every counted safeguard",
    outcome.singles,
  )
  if outcome.pairs.size > 0 {
    lines.push("  Pairs of failures that remove every counted safeguard:")
  }

  for (a, b) in outcome.pairs {
    rest = outcome.counted.filter(each => not (outcome.losses[a] + outcome.losses[b]).has(each))
    together = if rest.is_empty() { "" } else { ", together removing {safeguards_named(rest)}" }
    lines.push(
      "    {bracketed(a, outcome.losses[a])} + {bracketed(b, outcome.losses[b])}{together}"
    )
  }

  for (amount, removes_any) in [("some of them", true), ("none of them alone", false)] {
    shared = outcome.shared.filter(each => {
      not outcome.singles.has(each) and (outcome.losses[each].size > 0) == removes_any
    })

    lines += expected_chains(
      review,
      groups,
      outcome,
      "Shared supports that remove {amount}",
      shared,
    )
  }

  others = positions(review.supports.size).filter(each => {
    not outcome.shared.has(each) and outcome.pairs.any(((a, b)) => each == a or each == b)
  })

  lines + expected_chains(review, groups, outcome, "The other supports in those pairs", others)
}

test "every line of the saved report is what the plain model gives" (plan: Plan) {
  review = plan.each_review()
  groups = Groups.of(review)
  outcomes = model.outcomes(review)
  text = text_of(review)
  parts = text.split_text("\n\n").map(part => part.lines())

  safeguards = positions(review.safeguards.size)
  listed = review.supports.size.with_noun("listed support", "listed supports")
  summary: List<Text> = [model.total(outcomes), "Checked: every failure of one or two of {listed}."]
  expect parts[1].map(line => copy line)
    == summary
      + expected_cautions(
        "",
        safeguards.filter(each => review.safeguards[each].is_out),
        safeguards.filter(each => model.is_blank(review, each)),
        model.blank_supports(review),
      )
      + expected_backups(review, groups)

  order = positions(outcomes.size).sorted_by(hazard => outcomes[hazard].rank())
  expect parts.size == 2 + order.size
  for place, hazard in order {
    expect parts[2 + place].map(line => checked_line(review, groups, outcomes[hazard], line))
      == expected_section(review, groups, hazard, outcomes[hazard])
  }
}
