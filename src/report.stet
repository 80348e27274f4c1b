// The findings in words: the weak spots of each hazard, and the dependencies behind them.
import time
import ./analysis { Analysis, Finding, Verdict }
import ./chains
import ./failures
import ./independence
import ./loss
import ./ranking
import ./review { Kind, Review, positions }

// How a line is colored on the screen.
pub type Tone = plain | heading | caution | verdict(Verdict) | provisional

pub data Line { text: Text, depth: Size = 0, tone: Tone = :plain }

// `starts` has the position in `lines` of each hazard's heading.
pub data Report { lines: List<Line>, starts: List<Size> }

// Names may have commas in them, so they're joined by semicolons.
pub fn names(review: Review, kind: Kind, indexes: [Size]) -> Text {
  indexes.map(index => review.name(kind, index)).join("; ")
}

// A set, such as "Mains or Battery".
pub fn alternatives(review: Review, members: [Size]) -> Text {
  members.map(member => review.name(:support, member)).join(" or ")
}

// Such as "Lights → Relay room → Mains", or "Lights ⇢ Mains (backed up)" through a counted set.
pub fn chain(analysis: Analysis, safeguard: Size, support: Size) -> Text {
  steps = chains.explaining(analysis, safeguard, support)
  var text = copy analysis.review.name(:safeguard, safeguard)
  for at, step in steps {
    (kind, row) = chains.row_before(safeguard, steps, at)
    is_in_set = analysis.needs.row(kind, row).sets.any(members => members.has(step))
    text.add(if is_in_set { " ⇢ " } else { " → " })
    text.add(analysis.review.name(:support, step))
  }

  if not analysis.losses.removers[safeguard][support] { text.add(" (backed up)") }
  text
}

// A support, with some safeguards in brackets if there are any.
pub fn with_safeguards(review: Review, support: Size, safeguards: [Size]) -> Text {
  name = review.name(:support, support)
  if safeguards.is_empty() { name } else { "{name} ({names(review, :safeguard, safeguards)})" }
}

// The counted safeguards that rely on a support, by marks of any sort.
pub fn relying_on(analysis: Analysis, finding: Finding, support: Size) -> List<Size> {
  finding.counted.filter(safeguard => analysis.reliances[safeguard].has(support))
}

// Such as "Mains (Horn) + Battery, together removing Lights".
fn pair_in_words(analysis: Analysis, finding: Finding, first: Size, second: Size) -> Text {
  review = analysis.review
  by_first = failures.removed_by(analysis.losses, finding.counted, first)
  by_second = failures.removed_by(analysis.losses, finding.counted, second)
  by_both = finding.counted.filter(safeguard => {
    not analysis.losses.removers[safeguard][first]
      and not analysis.losses.removers[safeguard][second]
  })

  halves =
    "{with_safeguards(review, first, by_first)} + {with_safeguards(review, second, by_second)}"
  if by_both.is_empty() { return halves }
  "{halves}, together removing {names(review, :safeguard, by_both)}"
}

// Such as "1 of 3". The search stops at three, so "3+ of 5" says that there may be more.
pub fn independent_count(finding: Finding) -> Text {
  found = finding.independent.size
  may_be_more = found == independence.claimed and finding.counted.size > found
  marked = finding.counted.size + finding.out.size + finding.unassessed.size
  "{found}{if may_be_more { "+" } else { "" }} of {marked}"
}

// Such as "HOLDS", or "HOLDS?" if it's provisional.
pub fn verdict_title(verdict: Verdict, is_provisional: Bool) -> Text {
  "{verdict.title}{if is_provisional { "?" } else { "" }}"
}

// Such as "4 hazards: ONE FAILURE (1), HOLDS? (1), HOLDS (2)".
pub fn tally(analysis: Analysis) -> Text {
  if analysis.findings.is_empty() { return "No hazards are listed." }
  var parts = List<Text>()
  for verdict in Verdict.all {
    for is_provisional in [true, false] {
      count = analysis.findings.count(finding => {
        finding.verdict() == verdict and finding.is_provisional == is_provisional
      })

      if count > 0 {
        parts.push("{verdict_title(verdict, is_provisional)} ({count})")
      }
    }
  }

  "{analysis.findings.size.with_noun("hazard", "hazards")}: {parts.join(", ")}"
}

// The safeguards that earn no credit, and why, and then the supports that are unassessed.
fn cautions(review: Review, out: [Size], unassessed: [Size], supports: [Size]) -> List<Line> {
  var lines = List<Line>()
  for (label, kind, group) in [
    ("Out for maintenance", Kind.safeguard, out),
    ("Unassessed, so not counted", Kind.safeguard, unassessed),
    ("Unassessed supports", Kind.support, supports),
  ] {
    if group.is_empty() { continue }
    lines.push(Line { text: "{label}: {names(review, kind, group)}", tone: :caution })
  }

  lines
}

// How the safeguards that are marked for a hazard were counted.
pub fn standing(review: Review, finding: Finding) -> List<Line> {
  others = cautions(review, finding.out, finding.unassessed, finding.unassessed_supports)
  if finding.counted.is_empty() {
    if others.is_empty() { return [Line { text: "No safeguard is marked for it." }] }
    return others
  }

  chosen = names(review, :safeguard, finding.independent)
  [Line { text: "Independent, {independent_count(finding)}: {chosen}" }] + others
}

// Lists each support, with the chain by which each of the hazard's safeguards relies on it.
fn explain(analysis: Analysis, finding: Finding, title: Str, supports: [Size]) -> List<Line> {
  if supports.is_empty() { return [] }
  var lines: List<Line> = [Line { text: title, depth: 1, tone: :heading }]
  for support in supports {
    lines.push(Line { text: analysis.review.name(:support, support), depth: 2 })
    for safeguard in relying_on(analysis, finding, support) {
      lines.push(Line { text: chain(analysis, safeguard, support), depth: 3 })
    }
  }

  lines
}

fn section(analysis: Analysis, hazard: Size) -> List<Line> {
  finding = analysis.findings[hazard]
  verdict = finding.verdict()
  title =
    "{analysis.review.name(:hazard, hazard)}: {verdict_title(verdict, finding.is_provisional)}"
  tone: Tone = if finding.is_provisional { :provisional } else { :verdict(verdict) }
  var lines: List<Line> = [Line { text: title, tone }]
  lines += standing(analysis.review, finding).map(line => Line { ..line, depth: 1 })
  lines += explain(
    analysis,
    finding,
    "Single failures that remove every counted safeguard:",
    finding.singles,
  )

  if not finding.pairs.is_empty() {
    lines.push(Line {
      text: "Pairs of failures that remove every counted safeguard:",
      depth: 1,
      tone: :heading,
    })
  }

  var halves = Set<Size>()
  for (first, second) in finding.pairs {
    lines.push(Line { text: pair_in_words(analysis, finding, first, second), depth: 2 })
    halves.extend([first, second])
  }

  var partial = List<Size>(), backed_up = List<Size>()
  for support in finding.shared.filter(support => not finding.singles.has(support)) {
    removes_some = finding.counted.any(safeguard => analysis.losses.removers[safeguard][support])
    if removes_some { partial.push(support) } else { backed_up.push(support) }
  }

  lines += explain(analysis, finding, "Shared supports that remove some of them:", partial)
  lines += explain(analysis, finding, "Shared supports that remove none of them alone:", backed_up)

  unshared = halves.keys().filter(support => not finding.shared.has(support)).sorted()
  lines += explain(analysis, finding, "The other supports in those pairs:", unshared)
  lines
}

// What's wrong with the sets of backups, in table 2's rows and then table 3's.
fn weak_backups(analysis: Analysis) -> List<Line> {
  review = analysis.review
  var uncounted = List<Text>(), defeated = List<Line>()
  for kind in [Kind.safeguard, Kind.support] {
    for row in 0..review.count(kind) {
      for letter, members in review.sets(kind, row).members {
        if members.is_empty() { continue }
        title = "{review.name(kind, row)} ({alternatives(review, members)})"
        if analysis.needs.row(kind, row).sets[letter].is_empty() {
          uncounted.push(title)
          continue
        }

        defeaters = loss.defeaters(review, analysis.losses, members)
        if defeaters.is_empty() { continue }
        defeated.push(Line { text: "{title}: {names(review, :support, defeaters)}", depth: 1 })
      }
    }
  }

  var lines = List<Line>()
  if not uncounted.is_empty() {
    lines.push(Line { text: "Backups not counted: {uncounted.join("; ")}", tone: :caution })
  }

  if not defeated.is_empty() {
    lines.push(Line { text: "Backups that one failure defeats:", tone: :caution })
  }

  lines + defeated
}

// The worst hazards come first.
pub fn Report.of(analysis: Analysis) -> Report {
  review = analysis.review
  safeguards = positions(review.safeguards.size)
  var lines: List<Line> = [
    Line { text: tally(analysis), tone: :heading },
    Line {
      text: "Checked: every failure of one or two of {review.supports.size.with_noun("listed support", "listed supports")}.",
    },
  ]

  lines += cautions(
    review,
    safeguards.filter(each => review.safeguards[each].is_out),
    safeguards.filter(each => not review.safeguards[each].dependencies.is_assessed()),
    positions(review.supports.size)
      .filter(each => not review.supports[each].dependencies.is_assessed()),
  )

  lines += weak_backups(analysis)

  var starts = List.filled(review.hazards.size, Size(0))
  for hazard in ranking.worst_first(analysis) {
    lines.push(Line { text: "" })
    starts[hazard] = lines.size
    lines += section(analysis, hazard)
  }

  Report { lines, starts }
}

// The report as it's saved.
pub fn Report.to_text(self, now: Moment) -> Text {
  clock = time.time_of_day(now)
  var text =
    "Weak spots as of {time.date(now)} {clock.hour.zero_pad(2)}:{clock.minute.zero_pad(2)} UTC\n\n"
  for line in @lines { text.add("{"  ".repeat(line.depth)}{line.text}\n") }
  text
}

// Whether a file holds this report. Its first line, which has the time, may be anything.
pub fn Report.is_in(self, contents: [u8]) -> Bool {
  line_end = contents.find('\n') else return false
  text = @to_text(Moment.epoch())
  contents[line_end + 1..] == (text.cut('\n').1 else "").bytes
}
