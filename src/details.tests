import ./model
import ./samples { Plan }

fn panel(analysis: Analysis, kind: Kind, row: Size) -> List<Text> {
  lines(analysis, kind, row, none)
    .map(line => copy line.text)
    .filter(text => not text.starts_with("Press A"))
}

// A line for each label that has any items.
fn expected(listings: [(Text, List<Text>)]) -> List<Text> {
  listings
    .filter(((_, items)) => items.size > 0)
    .map(((label, items)) => "{label}: {items.join("; ")}")
}

fn named(prefix: Str, indexes: [Size]) -> List<Text> { indexes.map(each => "{prefix} {each}") }

fn marks_named(review: Review, kind: Kind, row: Size) -> List<Text> {
  marks = review.marks(kind, row)
  in_sets = ["A", "B", "C"].map(
    letter => model.set_named(marks.filter(each => model.letter(review, kind, row, each) == letter))
  )
  named("Support", marks.filter(each => model.letter(review, kind, row, each) is none))
    + in_sets.filter(text => not text.is_empty())
}

const how_to: List<Text> = ["mark what it relies on, or press n if that's nothing."]

test "a hazard's panel is what the plain model gives" (plan: Plan) {
  review = plan.each_review()
  analysis = Analysis.of(review)
  for hazard, outcome in model.outcomes(review) {
    independent = analysis.findings[hazard].independent
    expect outcome.are_independent(independent) and independent.size == outcome.independent

    pairs = outcome.pairs.first_items(100).map(((a, b)) => "Support {a} + Support {b}")
    listed = expected([
      ("Independent, {outcome.count()}", named("Safeguard", independent)),
      ("Out for maintenance", named("Safeguard", outcome.out)),
      ("Unassessed, so not counted", named("Safeguard", outcome.unassessed)),
      ("Unassessed supports", named("Support", outcome.unassessed_supports)),
      ("Single failures ({outcome.singles.size})", named("Support", outcome.singles)),
      ("Pairs of failures ({outcome.pairs.size})", pairs),
      (
        "Shared supports ({outcome.shared.size})",
        outcome.shared.map(each => model.bracketed(each, outcome.reliant[each])),
      ),
    ])

    expect panel(analysis, :hazard, hazard)
      == if listed.is_empty() { ["No safeguard is marked for it."] } else { listed }
  }
}

test "a safeguard's panel is what the plain model gives" (plan: Plan) {
  review = plan.each_review()
  analysis = Analysis.of(review)
  for safeguard in 0..review.safeguards.size {
    hazards =
      positions(review.hazards.size).filter(each => review.hazards[each].safeguards.has(safeguard))
    indirect = positions(review.supports.size)
      .filter(each => model.distance(review, safeguard, each) is some(2..))

    // The panel lists these nearest first, and nothing depends on that.
    shown = panel(analysis, :safeguard, safeguard).map(line => {
      ("And indirectly on", some(listed)) = line.cut_text(": ") else return copy line
      "And indirectly on: {listed.split_text("; ").sorted().join("; ")}"
    })

    expect shown == expected([
      ("Marked for", named("Hazard", hazards)),
      ("Relies on", marks_named(review, :safeguard, safeguard)),
      ("And indirectly on", named("Support", indirect).sorted()),
      ("Unassessed", if model.is_blank(review, safeguard) { how_to } else { [] }),
    ])
  }
}

test "a support's panel is what the plain model gives" (plan: Plan) {
  review = plan.each_review()
  analysis = Analysis.of(review)
  outcomes = model.outcomes(review)
  hazards = positions(outcomes.size)
  for support, removed in model.removals(review) {
    paired = hazards.filter(each => outcomes[each].pairs.any(((a, b)) => [a, b].has(support)))
    expect panel(analysis, :support, support) == expected([
      ("Relies on", marks_named(review, :support, support)),
      ("Its failure removes", named("Safeguard", removed)),
      (
        "Leaves unguarded",
        named("Hazard", hazards.filter(each => outcomes[each].singles.has(support))),
      ),
      ("With a second failure", named("Hazard", paired)),
      ("Unassessed", if model.blank_supports(review).has(support) { how_to } else { [] }),
    ])
  }
}
