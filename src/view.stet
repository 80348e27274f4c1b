// What the screen shows, and what each key does.
import extra/term_ui as ui
import extra/tui { Run, Style }
import ./app { App }
import ./details
import ./dialogs
import ./report { Tone }
import ./review { Kind }
import ./tables

// How far Page Up and Page Down move in a table.
const page_rows = 10

// The panel's height doesn't depend on its text, so that the table stays still as the cursor moves.
// On a short terminal it gives way to the table, and goes once it has no room for a line.
const max_details_height = 8
const min_details_height = 3
const min_table_height = 5

const max_notice_height = 3

const table_hints = "space mark  a/A add row/column  m maintenance  s save report  ? help  q quit"
const report_hints = "arrows scroll  esc back  s save report  ? help  q quit"

const table_tabs: [(Char, Str, Kind); 3] = [
  ('1', "Hazards", :hazard),
  ('2', "Dependencies", :safeguard),
  ('3', "Supports", :support),
]

pub fn show(edit app: App) {
  // A notice lasts until the next key, which then goes on to its own handler.
  ui.intercept_keys(_ => {
    (app.notice, app.notice_wraps) = ("", false)
    false
  })

  tab_bar(edit app)
  if app.report is none { table_screen(edit app) } else { report_screen(edit app) }
  status_line(app)
  ui.label(if app.report is none { table_hints } else { report_hints }, style: ui.theme().muted)
  if ui.is_pressed(:char('q')) { ui.quit() }
  if ui.is_pressed(:char('?')) { app.dialog = :help }
  dialogs.show(edit app)
}

fn tab_bar(edit app: App) {
  var runs = List<Run>()
  for (key, title, kind) in table_tabs {
    if ui.is_pressed(:char(key)) { app.open_table(kind) }
    is_open = app.report is none and app.rows == kind
    runs.push(Run { text: " {key} {title} ", style: Style { reverse: is_open } })
  }

  if ui.is_pressed(:char('4')) { app.open_report() }
  runs.push(Run { text: " 4 Report ", style: Style { reverse: app.report is not none } })

  ui.row(() => {
    ui.styled_text(runs, wraps: false, width: :fill)
    if app.saved_report is :behind { ui.label("Report behind  ", style: tables.caution) }
    if app.saving is :saved and app.out_of_date is none {
      ui.label("Saved", style: ui.theme().muted)
    }

    if app.saving is :pending { ui.label("Saving…", style: ui.theme().muted) }
  })

  if app.saving is :failed(reason) {
    ui.text("NOT SAVED: {reason}", style: tables.danger)
  } else if app.out_of_date is some(reason) {
    ui.text("OUT OF DATE: {reason}", style: tables.danger)
  }
}

fn table_screen(edit app: App) {
  ui.with_size((_, height) => {
    ui.canvas((edit frame) => tables.draw(edit frame, app.analysis.value, app.rows, app.cursor()))
    spare = min(height - min_table_height, max_details_height)
    if spare >= min_details_height { details_panel(app, spare) }
  })

  width = app.review().count(app.rows.columns())
  if ui.is_pressed(:up) { app.move(-1, 0) }
  if ui.is_pressed(:down) { app.move(1, 0) }
  if ui.is_pressed(:left) { app.move(0, -1) }
  if ui.is_pressed(:right) { app.move(0, 1) }
  if ui.is_pressed(:page_up) { app.move(-page_rows, 0) }
  if ui.is_pressed(:page_down) { app.move(page_rows, 0) }
  if ui.is_pressed(:home) { app.move(0, -width) }
  if ui.is_pressed(:end) { app.move(0, width) }

  if ui.is_pressed(:char(' ')) { app.toggle_mark() }
  if ui.is_pressed(:char('b')) { app.move_to_next_set() }
  if ui.is_pressed(:char('m')) { app.toggle_maintenance() }
  if ui.is_pressed(:char('n')) { app.toggle_relies_on_nothing() }
  if ui.is_pressed(:char('a')) { app.begin_adding(:row) }
  if ui.is_pressed(:char('A')) { app.begin_adding(:column) }
  if ui.is_pressed(:char('r')) { app.begin_renaming(:row) }
  if ui.is_pressed(:char('R')) { app.begin_renaming(:column) }
  if ui.is_pressed(:char('d')) { app.begin_removing(:row) }
  if ui.is_pressed(:char('D')) { app.begin_removing(:column) }
  if ui.is_pressed(:char('u')) { app.undo() }
  if app.rows is :hazard and ui.is_pressed(:enter) { app.open_report(at_hazard: app.row()) }
}

fn report_screen(edit app: App) {
  shown = copy app.report else return
  ui.separator()

  // A list keeps its state under its name, and mustn't carry that over a load.
  name = "report {app.load_count}"
  ui.scroll_list(name, shown.lines.size, index => {
    line = shown.lines[index]
    ui.column(
      padding: (1 + 2 * line.depth, 0),
      () => ui.text(line.text, style: tone_style(line.tone)),
    )
  })

  ui.separator()
  if app.wanted_line.take() is some(line) { ui.scroll_to(name, line) }
  if ui.is_pressed(:escape) { app.open_table(app.rows) }
}

fn details_panel(app: App, height: Size) {
  title = if app.row() is some(row) { app.review().name(app.rows, row) } else { "Getting started" }
  ui.panel(title, height: :fixed(height), padding: (1, 0), () => {
    for line in details.lines(app.analysis.value, app.rows, app.row(), app.column()) {
      ui.text(line.text, style: tone_style(line.tone))
    }
  })
}

fn tone_style(tone: Tone) -> Style {
  match tone {
    :plain => Style {}
    :heading => Style { bold: true }
    :caution => tables.caution
    :verdict(verdict) => tables.verdict_style(verdict)
    :provisional => tables.doubt
  }
}

fn status_line(app: App) {
  if app.notice.is_empty() { return ui.label(report.tally(app.analysis.value)) }
  if not app.notice_wraps { return ui.label(app.notice, style: tables.caution) }
  ui.column(height: :at_most(max_notice_height), () => ui.text(app.notice, style: tables.caution))
}
