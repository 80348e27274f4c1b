// Loading the latest version of the file, with l.
import server/scenarios { HostProcess, consistently, read_file, set_disk_fault, wait, write_file }
import ./machine {
  Meddling, Stop, copies_made, copies_named_in, deny, edited_by_hand, file, files_in_folder, fire,
  frame, hazards_in, is_train_stop_out, loaded, meddle, messages, on_machine, open, open_example,
  press, quit, readable, replace_file, report_file, screen, screen_after, words_on_saving,
}
import ./review { Review }
import ./samples { example, review_of }
import ./saved
import ./screens { down, end, escape, right, row, single_spaced }

with scenarios

const warning = "OUT OF DATE: someone else has changed review.json. Press l to load it."

// Replaces the one place in the file that has this text, as someone might in an editor.
fn edit_file(found: Str, replacement: Str) {
  text = read_file(file) else panic("it's missing")
  expect text.count(found) == 1
  write_file(file, text.replace(found, replacement))
}

fn remove_hazard_by_hand(index: Size) {
  var review = saved.decode(read_file(file) else panic("it's missing"))
  review.remove(:hazard, index)
  write_file(file, saved.encode(review))
}

// The names of the cursor's column and row, which are underlined.
fn names_at_cursor(process: HostProcess) -> List<Text> {
  frame(process)
    .runs()
    .flat_map(runs => runs.filter(run => run.style.underline))
    .map(run => copy run.text)
}

// The rows of all three tables, without the lines about the file or the status line.
fn tables_of(process: HostProcess) -> List<Text> {
  var rows = List<Text>()
  for key in ["2", "3", "1"] {
    rows.append(
      screen_after(process, key).lines().filter(line => line.contains(" · ")).map(line => copy line)
    )
  }

  rows
}

test "l loads what another copy has saved, and leaves nothing to undo" {
  on_machine(() => {
    (ann, bo) = (open_example(), open())
    ann.type_text("m")
    press(bo, "", warning)
    theirs = read_file(file)

    press(bo, "l", loaded)
    expect screen(bo).contains("Saved") and not screen(bo).contains("OUT OF DATE")
    expect row(screen(bo), "Signal passed at danger").ends_with("1 of 3 ONE FAILURE")
    expect row(screen(bo), "Buffer overrun").ends_with("2 of 3 UNDER THREE")
    press(bo, "u", "There's nothing to undo.")
    expect quit(ann) == 0 and quit(bo) == 0
    expect files_in_folder() == [file] and read_file(file) == theirs
  })
}

test "after l an open report is at its top, and s saves it" {
  on_machine(() => {
    (ann, bo) = (open_example(), open())
    press(bo, "4", "Checked")
    bo.type_text(end)
    ann.type_text("m")
    press(bo, "", warning)
    expect not screen(bo).contains("Checked")

    press(bo, "l", loaded)
    expect screen(bo).contains("Checked")
    press(bo, "s", "Saved the report")
    for report in [screen(bo), read_file(report_file) else ""] {
      expect report.contains("4 hazards: ONE FAILURE (2), TWO FAILURES (1), UNDER THREE (1)")
      expect report.contains("Out for maintenance: Train stop")
    }
  })
}

test "a change after l is saved as usual" {
  on_machine(() => {
    (ann, bo) = (open_example(), open())
    ann.type_text("m")
    press(bo, "", warning)
    press(bo, "l", loaded)
    expect quit(ann) == 0

    press(bo, "m", "Train stop is back in service.")
    expect consistently(3s, () => not screen(bo).contains("someone else"))
    expect screen(bo).contains("Saved") and not is_train_stop_out(file)
    expect quit(bo) == 0 and files_in_folder() == [file]
  })
}

test "l needs no warning first, and the cursor follows its names" {
  on_machine(() => {
    process = open_example()
    press(process, "2{down.repeat(4)}{right}", "Relies on: Mains feeder")
    expect names_at_cursor(process) == ["Relay room", "Barriers"]

    edit_file("\"safeguards\": [\n", `"safeguards": [{"name": "Horn"},`)
    edit_file(`"supports": [`, `"supports": [{"name": "Battery", "relies_on_nothing": true},`)
    edit_file(
      `"Barriers", "relies_on": ["Mains feeder"]`,
      `"Barriers", "one_of": [["Battery", "Mains feeder"]]`,
    )

    press(process, "l", loaded)
    expect not process.terminal_output().contains("DATE")
    expect names_at_cursor(process) == ["Relay room", "Barriers"]
    expect row(screen(process), "Barriers") == "Barriers A A · · · ·"
    expect row(screen(process), "? Horn").ends_with("UNASSESSED")
    press(process, "1", "Independent, verdict")
    expect row(screen(process), "Crossing collision").ends_with("1 of 3 TWO FAILURES")
  })
}

test "if the cursor's hazard has gone, it keeps its position, or takes the last one" {
  on_machine(() => {
    process = open_example()
    press(process, down, "Single failures")
    expect names_at_cursor(process) == ["Train stop", "Crossing collision"]
    remove_hazard_by_hand(1)
    press(process, "l", loaded)
    expect names_at_cursor(process) == ["Train stop", "Track worker struck"]

    process.type_text(down)
    remove_hazard_by_hand(2)
    press(process, "", warning)
    expect names_at_cursor(process) == ["Train stop", "Buffer overrun"]
    press(process, "l", loaded)
    expect names_at_cursor(process) == ["Train stop", "Track worker struck"]
  })
}

test "l says why it can't load a file, and leaves the tables and the file alone" {
  on_machine(() => {
    process = open_example()
    write_file(file, "\{")
    press(process, "", warning)  // It takes a row from the tables.
    before = tables_of(process)
    unlisted = example.utf8_lossy().replace(
      `"Barriers", "relies_on": ["Mains feeder"]`,
      `"Barriers", "relies_on": ["Generator"]`,
    )
    versions: List<(Text?, Text)> = [
      ("\{", "review.json isn't valid: "),
      (unlisted, `the safeguard "Barriers" names "Generator", which isn't a listed support`),
      (none, "Not loaded: someone else has removed review.json."),
    ]

    for (theirs, reason) in versions {
      replace_file(theirs)
      press(process, "l", "Not loaded: ")
      expect single_spaced(screen(process)).contains(reason)
      expect tables_of(process) == before and screen(process).contains("OUT OF DATE")
      expect read_file(file) == theirs
    }

    expect not screen(process).contains("Press l")
    write_file(file, example)
    press(process, "", "Saved")
    expect not screen(process).contains("OUT OF DATE")
    expect quit(process) == 0 and files_in_folder() == [file]
  })
}

test "l goes by the file at that moment, and brings the warning up to date" {
  on_machine(() => {
    process = open_example()
    deny([file])
    process.type_text("l")
    wait(50ms)
    expect screen(process).contains("Not loaded: review.json can't be read: access is denied")
    expect screen(process).contains("OUT OF DATE")

    deny([])
    process.type_text("l")
    wait(50ms)
    expect screen(process).contains("Already up to date.") and screen(process).contains("Saved")
  })
}

test "with nobody else at work, l keeps a change and its undoing, saved yet or not" {
  on_machine(() => {
    process = open_example()
    process.type_text("m")
    wait(each(50ms, 1s))
    press(process, "l", "Already up to date.")
    press(process, "", "Saved")
    expect screen(process).contains("× Train stop") and is_train_stop_out(file)

    press(process, "u", "Undid the last change.")
    expect not screen(process).contains("× Train stop")
    expect quit(process) == 0 and files_in_folder() == [file]
  })
}

test "l loads nothing while a box is open" {
  on_machine(() => {
    process = open_example()
    (keys, shown) = each(("aGal", "│ Gal"), ("dl", "Delete this hazard?"), ("?l", "Help"))
    remove_hazard_by_hand(0)
    press(process, keys, shown)
    expect consistently(2s, () => screen(process).contains(shown))
    press(process, escape, warning)
    expect screen(process).contains("4 hazards")
  })
}

test "in a new folder, l has nothing to load until a file appears" {
  on_machine(() => {
    process = open("new")
    press(process, "l", "Already up to date.")
    other = open("new")
    other.type_text("aFlood\r")
    expect quit(other) == 0
    press(process, "l", loaded)
    expect screen(process).contains("Flood")
  })
}

test "l copies a version that has my changes, saved or not, and says where, then and at the end" {
  on_machine(() => {
    process = open()
    process.type_text("aFlood\r")
    wait(50ms)
    state = each("Saved", "Saving", "NOT SAVED")
    if state == "Saved" { press(process, "", state) }
    write_file(file, edited_by_hand)
    if state == "NOT SAVED" { wait(1s) }
    expect screen(process).contains(state)

    press(process, "l", "{loaded} Yours is in unsaved-")
    expect screen(process).contains("Saved") and screen(process).contains("Gale")
    kept = copies_named_in(screen(process))[0]
    expect hazards_in(kept) == ["Fire", "Flood"]
    press(process, "u", "There's nothing to undo.")

    // There's nothing more of mine to keep.
    wait(1s)
    expect read_file(file) == edited_by_hand
    write_file(file, fire)
    press(process, "l", loaded)
    stop = each(Stop.q, Stop.sigterm)
    expect quit(process, stop) == stop.code and read_file(file) == fire
    expect copies_made() == [kept] and copies_named_in(messages(process)) == [kept]
  })
}

test "l loads nothing if my changes can't be copied" {
  on_machine(() => {
    process = open()
    press(process, "aFlood\r", "Flood")
    write_file(file, edited_by_hand)
    set_disk_fault(:full)
    press(process, "l", "Not loaded: your version couldn't be copied first")
    expect screen(process).contains("Flood") and not screen(process).contains("Gale")

    set_disk_fault(:ok)
    expect quit(process) == 1
      and hazards_in(copies_named_in(messages(process))[0]) == ["Fire", "Flood"]
    expect read_file(file) == edited_by_hand
  })
}

test "l doesn't take my own half-finished save for someone else's" {
  on_machine(() => {
    process = open()
    set_disk_fault(:error_after(2))  // The third sync is the one after the rename.
    press(process, "aFlood\r", "NOT SAVED")
    press(process, "aGale\rl", "Already up to date.")
    set_disk_fault(:ok)
    expect quit(process) == 0 and hazards_in(file) == ["Fire", "Flood", "Gale"]
  })
}

test "of two reviewers who change one review and load it at once, neither loses work" {
  on_machine(() => {
    (ann, bo) = (open(), open())
    ann.type_text("aFlood\r")
    bo.type_text("aGale\r")
    wait(each(0ms, 250ms, 1s))
    ann.type_text("l")
    bo.type_text("l")
    wait(1s)
    _ = (quit(ann), quit(bo))
    kept = [copy file] + copies_named_in(messages(ann)) + copies_named_in(messages(bo))
    expect kept.map(path => hazards_in(path)).sorted() == [["Fire", "Flood"], ["Fire", "Gale"]]
  })
}

type Step = change | undo | edit_by_hand | meddle(Meddling)

// Each step may be followed by l.
type Steps = List<(Step, Bool)> where it.size <= 6

// What the program should know, by README.md's rules for saving and loading.
type Reviewing {
  shown: Review,
  // What the file held when it was last read or saved.
  known: Text,
  earlier: List<Review> = [],
  has_changed: Bool = false,
  is_unsaved: Bool = false,
  // The versions of mine that a load has replaced.
  replaced: List<Text> = [],
}

// Returns what the status line should say.
fn Reviewing.load(edit self, in_file: Text?) -> Str {
  if in_file == @known { return "Already up to date." }
  text = in_file else return "Not loaded: "
  theirs = saved.decode(text) catch _ { return "Not loaded: " }
  if @has_changed { @replaced.push(saved.encode(@shown)) }
  self = Reviewing { shown: theirs, known: text, replaced: @replaced }
  loaded
}

test "whenever l is pressed, it shows the file or says why not, and no change is lost" (
  steps: Steps,
) {
  set_time_limit(120s)
  on_machine(() => {
    first = review_of(["Fire: Alarm"], ["Alarm: Mains"])
    var model = Reviewing { shown: first, known: saved.encode(first) }
    var versions: List<Text> = [model.known]
    write_file(file, model.known)
    process = open()
    for number, (step, then_loads) in steps {
      match step {
        :change => {
          process.type_text("m")
          model.earlier.push(model.shown)
          model.shown.toggle_maintenance(0)
          (model.has_changed, model.is_unsaved) = (true, true)
        }
        :undo => {
          process.type_text("u")
          if model.earlier.pop() is some(review) {
            (model.shown, model.is_unsaved) = (review, true)
          }
        }
        :edit_by_hand => {
          var theirs = copy first
          theirs.add(:hazard, "Gale {number}")
          meddle(:put_back(0), [saved.encode(theirs)])
        }
        :meddle(meddling) => meddle(meddling, versions)
      }

      wait(2s)
      in_file = readable()
      if in_file is some(text) { versions.push_unique(text) }
      if model.is_unsaved and in_file == saved.encode(model.shown) {
        (model.known, model.is_unsaved) = (saved.encode(model.shown), false)
      }

      if then_loads {
        process.type_text("l")
        wait(1s)
        expect screen(process).contains(model.load(in_file)) and readable() == in_file
      }

      shown = screen(process)
      behind = if model.is_unsaved { "NOT SAVED" } else { "OUT OF DATE" }
      expect words_on_saving(process) == [if in_file == model.known { "Saved" } else { behind }]
      expect shown.contains("× Alarm") == model.shown.safeguards[0].is_out
      expect shown.count("\nGale") == model.shown.hazards.size - 1
      expect model.shown.hazards.all(hazard => shown.contains("\n{hazard.name}"))
    }

    is_behind = model.has_changed and readable() != model.known
    if is_behind { model.replaced.push(saved.encode(model.shown)) }
    expect quit(process) == if is_behind { 1 } else { 0 }
    named = copies_named_in(messages(process)).sorted()
    expect named == copies_made().sorted()
    expect named.filter_map(path => read_file(path)) == model.replaced
  })
}

test "whatever fails during a load, the file is left alone, and a loaded screen means a copy" {
  on_machine(() => {
    process = open()
    press(process, "aFlood\r", "Flood")
    press(process, "", "Saved")
    write_file(file, edited_by_hand)
    simulate(() => {
      process.type_text("l")
      wait(1s)
    })

    expect read_file(file) == edited_by_hand
    if process.terminal_output().contains("Gale") {
      expect hazards_in(copies_named_in(process.terminal_output())[0]) == ["Fire", "Flood"]
    }
  })
}
