// What the panel below a table says about the row under the cursor. What doesn't fit is cut off,
// and the report has the rest.
import ./analysis { Analysis }
import ./failures
import ./report { Line, alternatives, chain, names }
import ./review { Kind, Review, positions }

// The panel has no room for more, and a hazard can have many thousands of pairs.
const max_items = 100

// A line that begins with the label, or nothing if there's nothing to list.
fn listing(label: Str, items: Str, tone: report.Tone = :plain) -> List<Line> {
  if items.is_empty() { [] } else { [Line { text: "{label}: {items}", tone }] }
}

// Says how to assess a safeguard or a support, if that's still to do.
fn advice(is_assessed: Bool) -> List<Line> {
  if is_assessed { return [] }
  listing("Unassessed", "mark what it relies on, or press n if that's nothing.", :caution)
}

// Such as "Controller; Mains or Battery": the plain marks, and then each set.
fn marks_in_words(review: Review, kind: Kind, row: Size) -> Text {
  plain = review.plain_marks(kind, row).map(support => copy review.name(:support, support))
  row_sets = review.sets(kind, row).members.filter(members => not members.is_empty())
  (plain + row_sets.map(members => alternatives(review, members))).join("; ")
}

fn of_hazard(analysis: Analysis, hazard: Size) -> List<Line> {
  review = analysis.review
  finding = analysis.findings[hazard]
  singles = names(review, :support, finding.singles.first_items(max_items))
  pairs = finding.pairs.first_items(max_items).map(((first, second)) => {
    "{review.name(:support, first)} + {review.name(:support, second)}"
  })

  shared = finding.shared.first_items(max_items).map(support => {
    report.with_safeguards(review, support, report.relying_on(analysis, finding, support))
  })

  report.standing(review, finding)
    + listing("Single failures ({finding.singles.size})", singles, :verdict(:one_failure))
    + listing("Pairs of failures ({finding.pairs.size})", pairs.join("; "), :verdict(:two_failures))
    + listing("Shared supports ({finding.shared.size})", shared.join("; "))
}

fn of_safeguard(analysis: Analysis, safeguard: Size, column: Size?) -> List<Line> {
  review = analysis.review
  reliance = analysis.reliances[safeguard]
  hazards =
    positions(review.hazards.size).filter(each => review.marks(:hazard, each).has(safeguard))
  indirect = reliance.supports.filter(support => reliance.links[support] is :through(_))

  var lines = listing("Marked for", names(review, :hazard, hazards))
    + listing("Relies on", marks_in_words(review, :safeguard, safeguard))
    + listing("And indirectly on", names(review, :support, indirect))

  if column is some(support) and indirect.has(support) {
    lines += listing("How", chain(analysis, safeguard, support))
  }

  lines + advice(review.safeguards[safeguard].dependencies.is_assessed())
}

fn of_support(analysis: Analysis, support: Size) -> List<Line> {
  review = analysis.review
  removed = failures.removed_by(analysis.losses, positions(review.safeguards.size), support)
  hazards = positions(review.hazards.size)
  alone = hazards.filter(each => analysis.findings[each].singles.has(support))
  paired = hazards.filter(each => {
    analysis.findings[each].pairs.any(((first, second)) => first == support or second == support)
  })

  listing("Relies on", marks_in_words(review, :support, support))
    + listing("Its failure removes", names(review, :safeguard, removed))
    + listing("Leaves unguarded", names(review, :hazard, alone), :verdict(:one_failure))
    + listing("With a second failure", names(review, :hazard, paired), :verdict(:two_failures))
    + advice(review.supports[support].dependencies.is_assessed())
}

table purpose(kind: Kind) -> Str {
  :hazard    => "Mark which safeguards address each hazard."
  :safeguard => "Mark the supports that each safeguard relies on: power, sensors, people."
  :support   => "Mark the other supports that each support relies on."
}

// An empty table has no `row` or no `column`, and then this says how to fill it.
pub fn lines(analysis: Analysis, kind: Kind, row: Size?, column: Size?) -> List<Line> {
  var hints = List<Line>()
  if row is none { hints.push(Line { text: "Press a to add a {kind.name}." }) }
  if column is none and kind.columns() != kind {
    hints.push(Line { text: "Press A to add a {kind.columns().name}." })
  }

  index = row else return [Line { text: purpose(kind) }] + hints
  facts = match kind {
    :hazard => of_hazard(analysis, index)
    :safeguard => of_safeguard(analysis, index, column)
    :support => of_support(analysis, index)
  }

  facts + hints
}
