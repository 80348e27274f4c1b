// Runs the real main on a simulated machine, for the tests of the whole program.
import extra/tui
import server/scenarios {
  HostProcess, becomes_true, main_host, read_file, remove_file, start_command, wait, write_file,
}
import ./analysis { Verdict }
import ./main
import ./review { Review }
import ./samples { example }
import ./saved

pub const file = "line/review.json"
pub const report_file = "line/weak-spots.txt"
pub const fire = `{"hazards": [{"name": "Fire"}], "safeguards": [], "supports": []}`
pub const edited_by_hand = `{"hazards": [{"name": "Gale"}], "safeguards": [], "supports": []}`

pub const loaded = "Loaded the latest version."

pub fn on_machine(scene: fn()) {
  scenarios.run(main.main, autostart: false, files: [(file, fire)], scene)
}

pub fn open(name: Str = "line") -> HostProcess {
  process = start_command(name, has_terminal: true)
  expect becomes_true(2s, () => screen(process).contains("Hazards"))
  process
}

pub fn open_review(review: Review) -> HostProcess {
  write_file(file, saved.encode(review))
  open()
}

pub fn open_example() -> HostProcess {
  write_file(file, example)
  open()
}

// Opens the example, and waits until Train stop has been saved as out.
pub fn open_with_train_stop_out() -> HostProcess {
  process = open_example()
  press(process, "m", "Train stop is out for maintenance.")
  press(process, "", "Saved")
  expect is_train_stop_out(file)
  process
}

pub fn frame(process: HostProcess) -> tui.Frame {
  var pane = tui.Pane.new(80, 24, 0)
  _ = pane.push(process.terminal_output().bytes)
  pane.frame(0)
}

pub fn screen(process: HostProcess) -> Text { frame(process).text() }

pub fn status_line(process: HostProcess) -> Text { screen(process).lines()[22].trim() }

// Types the keys, and returns the screen a moment later, before any change has been saved.
pub fn screen_after(process: HostProcess, keys: Str) -> Text {
  process.type_text(keys)
  wait(50ms)
  screen(process)
}

// Types the keys, and waits for the screen to show the text.
pub fn press(process: HostProcess, keys: Str, expected: Str) {
  process.type_text(keys)
  expect becomes_true(2s, () => screen(process).contains(expected))
}

// Which of the words about the review's file are on the screen.
pub fn words_on_saving(process: HostProcess) -> List<Text> {
  words: List<Text> = ["Saved", "NOT SAVED", "OUT OF DATE"]
  words.filter(word => screen(process).contains(word))
}

// Saves the report and returns it, and goes back to the first table.
pub fn save_report_of(process: HostProcess) -> Text {
  press(process, "4s", "Saved the report")
  press(process, "1", "Independent, verdict")
  read_file(report_file) else panic("it wasn't saved")
}

// The hazards' headings in a report, on the screen or in its file.
pub fn headings(report: Str) -> List<Text> {
  report.lines()
    .map(line => copy line.trim())
    .filter(
      line => Verdict.all.any(verdict => line.trim_suffix("?").ends_with(": {verdict.title}"))
    )
}

// The ways to ask the program to stop. `code` is how it ends if all is saved. A signal's code stays
// even if the last save fails.
pub table Stop | code: Int | is_signal: Bool {
  q            | 0         | false
  ctrl_c       | 130       | false
  close_input  | 130       | false
  sigint       | 130       | true
  sigterm      | 143       | true
  sighup       | 129       | true
  sigquit      | 131       | true
}

pub fn Stop.code_after_a_failed_save(self) -> Int {
  if @is_signal { @code } else { 1 }
}

pub fn ask_to_stop(process: HostProcess, stop: Stop) {
  match stop {
    :q => process.type_text("q")
    :ctrl_c => process.type_text("\x03")
    :close_input => process.close_input()
    :sigint => process.signal(:int)
    :sigterm => process.signal(:term)
    :sighup => process.signal(:hup)
    :sigquit => process.signal(:quit)
  }
}

// Asks it to stop, and returns its exit code.
pub fn quit(process: HostProcess, stop: Stop = :q) -> Int? {
  ask_to_stop(process, stop)
  process.wait_for_exit(10s)
}

// What a process printed as it ended, after it had given back the screen.
pub fn messages(process: HostProcess) -> Text {
  process.terminal_output().split_text("\x1b[?1049l").last() else panic("it's empty")
}

// The paths of the copies that a screen or a message names.
pub fn copies_named_in(text: Str) -> List<Text> {
  text.split_text("unsaved-")[1..].map(rest => "line/unsaved-{rest.cut('.').0}.json")
}

pub fn hazards_in(path: Str) -> List<Text> {
  saved.decode(read_file(path) else return []).hazards.map(hazard => copy hazard.name)
}

// Whether Train stop is out for maintenance in this version of the example.
pub fn is_train_stop_out(path: Str) -> Bool {
  saved.decode(read_file(path) else panic("{path} is missing")).safeguards[0].is_out
}

pub fn files_in_folder(name: Str = "line") -> List<Text> {
  main_host().edit_disk(disk => disk.files.keys().filter(path => path.starts_with("{name}/")))
}

// The names of the copies in the review's folder.
pub fn copies_made() -> List<Text> {
  main_host().edit_disk(disk => disk.files.keys().filter(path => path.contains("unsaved-")))
}

// Writes the review's file, or with no text removes it.
pub fn replace_file(theirs: Text?) {
  if theirs is some(text) { write_file(file, text) } else { remove_file(file) }
}

// Has the disk refuse access to just these files.
pub fn deny(paths: List<Text>) { main_host().edit_disk(disk => disk.denied = paths) }

pub fn is_any_denied() -> Bool { main_host().edit_disk(disk => not disk.denied.is_empty()) }

// What the program could read from the file. That's none if it's missing or denied.
pub fn readable() -> Text? {
  if is_any_denied() { none } else { read_file(file) }
}

// What others can do to the file. `put_back` picks one of the versions that it has had.
pub type Meddling = put_back(u8) | reformat | garble | remove | deny | allow

pub fn meddle(meddling: Meddling, versions: [Text], path: Str = file) {
  deny([])
  match meddling {
    :put_back(choice) => write_file(path, versions[choice % versions.size])
    :reformat => if read_file(path) is some(text) { write_file(path, "{text}\n") }
    :garble => write_file(path, "\{")
    :remove => if read_file(path) is not none { remove_file(path) }
    :deny => deny([path])
    :allow => {}
  }
}
