// What goes in the cells of the three tables. Color is never the only sign of anything.
import extra/tui { Frame, Run, Style }
import ./analysis {
  Analysis, Verdict, is_out_for, is_unassessed_for, is_unassessed_support, protects,
}
import ./dependencies { Dependencies }
import ./grid { Cursor, Grid }
import ./reliance { relies_on }
import ./report
import ./review { Kind, Review }
import ./sets { Letter }

pub const caution = Style { color: :yellow }
pub const danger = Style { color: :red, bold: true }

// For what's unassessed, and for a verdict that's provisional.
pub const doubt = Style { color: :magenta, bold: true }
const muted = Style { dim: true }
const member_style = Style { bold: true }

pub table verdict_style(verdict: Verdict) -> Style {
  :unguarded or :one_failure => danger
  :unassessed                => doubt
  :two_failures or :too_few  => Style { color: :yellow, bold: true }
  :holds                     => Style { color: :green, bold: true }
}

// What a cell shows, whether or not the reviewer has marked it.
table Sign   | glyph: Str | meaning: Str          | style: Style {
  empty      | "·"        | ""                    | muted
  itself     | " "        | ""                    | muted
  alone      | "●"        | "shares no support"   | Style { color: :green }
  sharing    | "◐"        | "shares a support"    | caution
  unassessed | "?"        | "unassessed"          | doubt
  out        | "×"        | "out for maintenance" | danger
  direct     | "●"        | "relies on it"        | Style {}
  indirect   | "○"        | "does so indirectly"  | Style { color: :cyan }
  in_a       | "A"        | ""                    | member_style
  in_b       | "B"        | ""                    | member_style
  in_c       | "C"        | ""                    | member_style
}

table member_sign(letter: Letter) -> Sign {
  0 => :in_a
  1 => :in_b
  2 => :in_c
}

table titles(kind: Kind) -> (Str, Str) {
  :hazard    => ("Hazards", "Independent, verdict")
  :safeguard => ("Safeguards", "State")
  :support   => ("Supports", "If it fails alone")
}

fn legend(kind: Kind) -> List<Run> {
  signs: List<Sign> = match kind {
    :hazard => [:alone, :sharing, :unassessed, :out]
    :safeguard => [:direct, :indirect]
    :support => [:direct]
  }

  entries = signs.map(each => Run { text: " {each.glyph} {each.meaning}", style: each.style })
  if kind is :hazard { return entries }
  entries + [Run { text: " A B C set: one is enough", style: member_style }]
}

// Whether another of the hazard's protections has a support in common with this safeguard.
spec fn has_sharer(review: Review, hazard: Size, safeguard: Size) -> Bool {
  any other in 0..review.safeguards.size {
    other != safeguard
      and protects(review, hazard, other)
      and any support in 0..review.supports.size {
        relies_on(review, safeguard, support) and relies_on(review, other, support)
      }
  }
}

spec fn is_right_for_hazard(sign: Sign, review: Review, hazard: Size, safeguard: Size) -> Bool {
  match sign {
    :empty => not review.hazards[hazard].safeguards.has(safeguard)
    :out => is_out_for(review, hazard, safeguard)
    :unassessed => is_unassessed_for(review, hazard, safeguard)
    :alone => protects(review, hazard, safeguard) and not has_sharer(review, hazard, safeguard)
    :sharing => protects(review, hazard, safeguard) and has_sharer(review, hazard, safeguard)
    :itself | :direct | :indirect | :in_a | :in_b | :in_c => false
  }
}

// Whether the cell has a letter just when it's in that set, and ● just when it has a plain mark.
spec fn shows_its_mark(sign: Sign, review: Review, kind: Kind, row: Size, column: Size) -> Bool {
  kind is not :hazard
    and row < review.count(kind)
    and (sign is :direct) == review.plain_marks(kind, row).has(column)
    and (sign is :in_a) == review.sets(kind, row).members[0].has(column)
    and (sign is :in_b) == review.sets(kind, row).members[1].has(column)
    and (sign is :in_c) == review.sets(kind, row).members[2].has(column)
}

spec fn is_right_for_safeguard(sign: Sign, review: Review, safeguard: Size, support: Size) -> Bool {
  is_marked = review.safeguards[safeguard].dependencies.marks.has(support)
  match sign {
    :empty => not is_marked and not relies_on(review, safeguard, support)
    :direct | :in_a | :in_b | :in_c => is_marked
    :indirect => not is_marked and relies_on(review, safeguard, support)
    :itself | :alone | :sharing | :unassessed | :out => false
  }
}

fn hazard_sign(analysis: Analysis, hazard: Size, safeguard: Size) -> Sign {
  require hazard < analysis.review.hazards.size, safeguard < analysis.review.safeguards.size

  claim is_right_for_hazard(result, analysis.review, hazard, safeguard)

  finding = analysis.findings[hazard]
  if finding.out.has(safeguard) { return :out }
  if finding.unassessed.has(safeguard) { return :unassessed }
  if not finding.counted.has(safeguard) { return :empty }
  is_sharing = finding.shared.any(support => analysis.reliances[safeguard].has(support))
  if is_sharing { :sharing } else { :alone }
}

fn sign_of(analysis: Analysis, kind: Kind, row: Size, column: Size) -> Sign {
  require row < analysis.review.count(kind), column < analysis.review.count(kind.columns())

  // **The right sign.** Each cell's sign is the one that the tables call for.
  claim match kind {
    :hazard => is_right_for_hazard(result, analysis.review, row, column)
    :safeguard => is_right_for_safeguard(result, analysis.review, row, column)
      and shows_its_mark(result, analysis.review, kind, row, column)
    :support => shows_its_mark(result, analysis.review, kind, row, column)
  }

  if analysis.review.letter(kind, row, column) is some(letter) { return member_sign(letter) }
  match kind {
    :hazard => hazard_sign(analysis, row, column)
    :safeguard => match analysis.reliances[row].links[column] {
      :unrelated => :empty
      :direct => :direct
      :through(_) => :indirect
    }
    :support if row == column => :itself
    :support => if analysis.review.marks(kind, row).has(column) { :direct } else { :empty }
  }
}

fn note(analysis: Analysis, kind: Kind, row: Size) -> Run {
  match kind {
    :hazard => {
      finding = analysis.findings[row]
      count = report.independent_count(finding).pad_end(7)
      Run {
        text: "{count} {report.verdict_title(finding.verdict(), finding.is_provisional)}",
        style: if finding.is_provisional { doubt } else { verdict_style(finding.verdict()) },
      }
    }
    :safeguard => {
      safeguard = analysis.review.safeguards[row]
      is_assessed = safeguard.dependencies.is_assessed()
      var states = List<Str>()
      if safeguard.is_out { states.push("OUT") }
      if not is_assessed { states.push("UNASSESSED") }
      if safeguard.dependencies.relies_on_nothing { states.push("relies on nothing") }
      Run { text: states.join(", "), style: name_style(safeguard.is_out, is_assessed) }
    }
    :support => {
      exposed = analysis.findings.count(finding => finding.singles.has(row))
      if exposed == 0 { return Run { text: "" } }
      Run { text: "{exposed.with_noun("hazard", "hazards")} unguarded", style: danger }
    }
  }
}

fn name_style(is_out: Bool, is_assessed: Bool) -> Style {
  if is_out { Sign.out.style } else if is_assessed { Style {} } else { Sign.unassessed.style }
}

fn heading(name: Str, is_out: Bool, relied_on: Dependencies) -> Run {
  is_assessed = relied_on.is_assessed()
  out = if is_out { "× " } else { "" }
  unassessed = if is_assessed { "" } else { "? " }
  Run { text: "{out}{unassessed}{name}", style: name_style(is_out, is_assessed) }
}

fn names(review: Review, kind: Kind) -> List<Run> {
  claim result.size == review.count(kind)

  // **Shown as unassessed.** Its name says so in both of its tables, marked for a hazard or not.
  claim if kind is :safeguard {
    every i, safeguard in review.safeguards {
      is_blank =
        safeguard.dependencies.marks.size == 0 and not safeguard.dependencies.relies_on_nothing
      result[i].text == match (safeguard.is_out, is_blank) {
        (true, true) => "× ? {safeguard.name}"
        (true, false) => "× {safeguard.name}"
        (false, true) => "? {safeguard.name}"
        (false, false) => "{safeguard.name}"
      }
    }
  }

  claim if kind is :support {
    every i, support in review.supports {
      result[i].text
        == if is_unassessed_support(review, i) { "? {support.name}" } else { "{support.name}" }
    }
  }

  match kind {
    :hazard => review.hazards.map(hazard => Run { text: hazard.name })
    :safeguard => review.safeguards.map(each => heading(each.name, each.is_out, each.dependencies))
    :support => review.supports.map(each => heading(each.name, false, each.dependencies))
  }
}

// Draws the table whose rows are of this kind.
pub fn draw(edit frame: Frame, analysis: Analysis, kind: Kind, cursor: Cursor) {
  (row_title, note_title) = titles(kind)
  layout = Grid {
    row_title,
    column_title: titles(kind.columns()).0,
    note_title,
    rows: names(analysis.review, kind),
    columns: names(analysis.review, kind.columns()),
    legend: legend(kind),
  }

  grid.draw(
    edit frame,
    layout,
    cursor,
    (row, column) => {
      shown = sign_of(analysis, kind, row, column)
      Run { text: shown.glyph, style: shown.style }
    },
    row => note(analysis, kind, row),
  )
}
