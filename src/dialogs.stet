// The boxes that open over the screen: for a name, before a deletion, and for help.
import extra/term_ui as ui
import extra/tui { Run, Style }
import ./analysis { Verdict }
import ./app { App }
import ./review { Kind }
import ./tables

const keys: List<(Text, Text)> = [
  ("1 2 3 4", "open a table, or the report"),
  ("enter", "open the report at this hazard, from table 1"),
  ("arrows", "move, as do Page Up, Page Down, Home and End"),
  ("space", "mark the cell, or clear its mark"),
  ("b", "put a support in set A, B, C or none, in table 2 or 3."),
  ("", "A set is backups: the row needs any one of its members"),
  ("", "(⇢ in a chain), unless the report says it's not counted"),
  ("a r d, A R D", "add, rename or delete a row, or in capitals a column"),
  ("m", "take a safeguard out for maintenance, or put it back"),
  ("n", "say that a row relies on nothing, in table 2 or 3"),
  ("u s l q", "undo, save the report, load the latest version, or quit"),
]

table meaning(verdict: Verdict) -> Str {
  :unguarded    => "no safeguard is in service"
  :unassessed   => "none of the safeguards in service has been assessed"
  :one_failure  => "one support's failure removes every counted safeguard"
  :two_failures => "a pair of failures removes every counted safeguard"
  :too_few      => "no pair does, but fewer than three are independent"
  :holds        => "no pair does, and at least three are independent"
}

pub fn show(edit app: App) {
  match app.dialog {
    :closed => {}
    :naming(_) => name_box(edit app)
    :removing(kind, index) => removal_box(edit app, kind, index)
    :help => help_box(edit app)
  }
}

fn name_box(edit app: App) {
  var is_accepted = false, is_canceled = false
  if edit app.dialog is :naming(naming) {
    verb = if naming.renamed is none { "New" } else { "Rename the" }
    ui.dialog("name", "{verb} {naming.kind.name}", () => {
      is_accepted = ui.text_input("name", edit naming.typed)
      is_canceled = ui.is_pressed(:escape)
      if not naming.problem.is_empty() { ui.text(naming.problem, style: ui.theme().error) }
      ui.label("enter accept  esc cancel", style: ui.theme().muted)
    })
  }

  if is_accepted { app.accept_name() }
  if is_canceled { app.dialog = :closed }
}

fn removal_box(edit app: App, kind: Kind, index: Size) {
  ui.dialog("remove", "Delete this {kind.name}?", () => {
    ui.text(app.review().name(kind, index), style: Style { bold: true })
    ui.text("Its marks will go with it.")
    ui.label("y delete  esc keep", style: ui.theme().muted)
    if ui.is_pressed(:char('y')) { app.confirm_removal() }
    if ui.is_pressed(:escape) or ui.is_pressed(:char('n')) { app.dialog = :closed }
  })
}

fn help_row(term: Str, style: Style, text: Str) {
  ui.styled_text([Run { text: term.pad_end(14), style }, Run { text }])
}

fn help_box(edit app: App) {
  ui.dialog("help", "Help (Esc closes it)", width: :fixed(74), () => {
    for (key, action) in keys { help_row(key, Style { bold: true }, action) }
    ui.separator()
    for verdict in Verdict.all {
      help_row(verdict.title, tables.verdict_style(verdict), meaning(verdict))
    }

    help_row("HOLDS? etc.", tables.doubt, "provisional: it would be worse without the safeguards")
    help_row("", Style {}, "that rely on an unassessed support, marked ? in table 3")
    ui.text("A safeguard is counted only if it's assessed and in service.")
    if ui.is_pressed(:escape) or ui.is_pressed(:char('?')) or ui.is_pressed(:char('q')) {
      app.dialog = :closed
    }
  })
}
