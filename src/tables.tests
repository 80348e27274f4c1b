import ./model { Outcome }
import ./samples { Plan }
import ./screens { single_spaced }

// Draws a table with room for all of it. Returns its columns' names, and its rows with single
// spaces between their parts.
fn drawn(review: Review, kind: Kind) -> (List<Text>, List<Text>) {
  var frame = Frame.new((140, 52))
  draw(edit frame, Analysis.of(review), kind, Cursor {})
  text = frame.text()
  lines = text.lines()
  heading = lines.find_where(line => line.contains("↓")) else panic("it has no heading")
  columns = lines.filter_map(line => line.cut_text("┌ ").1.map(name => copy name.trim()))
  rows = lines[heading + 1..].filter(line => not line.is_blank()).map(line => single_spaced(line))
  (columns, rows)
}

fn safeguard_titles(review: Review) -> List<Text> {
  List.filled_by(review.safeguards.size, each => {
    out = if review.safeguards[each].is_out { "× " } else { "" }
    "{out}{if model.is_blank(review, each) { "? " } else { "" }}Safeguard {each}"
  })
}

fn support_titles(review: Review) -> List<Text> {
  blank = model.blank_supports(review)
  List.filled_by(
    review.supports.size,
    each => "{if blank.has(each) { "? " } else { "" }}Support {each}",
  )
}

fn expected_row(title: Str, signs: [Str], note: Str) -> Text {
  single_spaced("{title} {signs.join(" ")} {note}")
}

fn expected_sign(outcome: Outcome, safeguard: Size) -> Str {
  if outcome.out.has(safeguard) { return "×" }
  if outcome.unassessed.has(safeguard) { return "?" }
  if not outcome.counted.has(safeguard) { return "·" }
  if outcome.reliant.any(users => users.has(safeguard) and users.size > 1) { "◐" } else { "●" }
}

test "table 1 is drawn as the plain model gives it" (plan: Plan) {
  review = plan.each_review()
  var rows = List<Text>()
  for hazard, outcome in model.outcomes(review) {
    signs = List.filled_by(review.safeguards.size, each => expected_sign(outcome, each))
    rows.push(expected_row("Hazard {hazard}", signs, "{outcome.count()} {outcome.verdict}"))
  }

  expect drawn(review, :hazard) == (safeguard_titles(review), rows)
}

test "table 2 is drawn as the plain model gives it" (plan: Plan) {
  review = plan.each_review()
  var rows = List<Text>()
  for safeguard, title in safeguard_titles(review) {
    signs = List.filled_by(
      review.supports.size,
      each => match model.distance(review, safeguard, each) {
        none => "·"
        some(1) => model.letter(review, :safeguard, safeguard, each) else "●"
        some(_) => "○"
      },
    )

    states = [
      ("OUT", review.safeguards[safeguard].is_out),
      ("UNASSESSED", model.is_blank(review, safeguard)),
      ("relies on nothing", review.safeguards[safeguard].dependencies.relies_on_nothing),
    ].filter(state => state.1)

    rows.push(expected_row(title, signs, states.map(state => state.0).join(", ")))
  }

  expect drawn(review, :safeguard) == (support_titles(review), rows)
}

test "table 3 is drawn as the plain model gives it" (plan: Plan) {
  review = plan.each_review()
  outcomes = model.outcomes(review)
  var rows = List<Text>()
  for support, title in support_titles(review) {
    signs = List.filled_by(review.supports.size, each => {
      if each == support {
        ""
      } else if review.supports[support].dependencies.marks.has(each) {
        model.letter(review, :support, support, each) else "●"
      } else {
        "·"
      }
    })

    exposed = outcomes.count(outcome => outcome.singles.has(support))
    note = if exposed == 0 { "" } else { "{exposed.with_noun("hazard", "hazards")} unguarded" }
    rows.push(expected_row(title, signs, note))
  }

  expect drawn(review, :support) == (support_titles(review), rows)
}

test "only a hazard that holds is shown in green" {
  verdict = each(Verdict.all)
  expect (verdict_style(verdict).color == :green) == (verdict is :holds)
}
