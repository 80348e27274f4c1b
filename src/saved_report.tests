// Saving the report with s, and saying when it's behind the tables.
import server/scenarios {
  HostProcess, consistently, read_file, remove_file, set_disk_fault, wait, write_file,
}
import ./analysis { Analysis }
import ./machine {
  Meddling, Stop, deny, file, files_in_folder, headings, is_any_denied, loaded, meddle, messages,
  on_machine, open, open_example, open_review, press, quit, report_file, save_report_of, screen,
  status_line,
}
import ./report { Report }
import ./review { Review }
import ./samples { review_of }
import ./saved
import ./screens { down, escape, right, single_spaced }

with scenarios

const behind_message =
  "safeguards: weak-spots.txt is behind the review. Press s next time to save it again."

fn top_line(process: HostProcess) -> Text { single_spaced(screen(process).lines()[0]) }

fn shows_behind(process: HostProcess) -> Bool { top_line(process).contains("Report behind") }

// Whether the saved report, past its first line, is the one on this review.
fn is_report_on(review: Review) -> Bool {
  expected = Report.of(Analysis.of(review)).to_text(Moment.epoch())
  (read_file(report_file) else "").cut('\n').1 == expected.cut('\n').1
}

test "s saves the report as the tables stand, or says that it couldn't" {
  on_machine(() => {
    process = open()
    press(process, "AAlarm\r 2AMains\r s", "Saved the report")
    expect (read_file(report_file) else "").ends_with("    Mains\n      Alarm → Mains\n")

    press(process, "m", "Alarm is out for maintenance.")
    press(process, "4s", "Saved the report")
    latest = read_file(report_file) else ""
    expect latest.ends_with("Fire: UNGUARDED\n  Out for maintenance: Alarm\n")

    set_disk_fault(:full)
    press(process, "s", "The report was NOT saved")
    expect read_file(report_file) == latest
  })
}

test "a copy that's behind the file doesn't replace a newer report with its own" {
  on_machine(() => {
    review = review_of(["Fire: Alarm, Door, Hose"], ["Alarm: Mains", "Door: Ann", "Hose: Pump"])
    write_file(file, saved.encode(review))
    (ann, bo) = (open(), open())
    press(ann, "m", "Alarm is out for maintenance.")
    press(ann, "", "Saved")
    press(ann, "s", "Saved the report")

    bo.type_text("s")
    wait(1s)
    expect headings(read_file(report_file) else "") == ["Fire: TWO FAILURES"]
    expect screen(bo).contains("The report was NOT saved: someone else has changed the review.")
  })
}

test "a save that failed after it had replaced the file doesn't hold up the report" {
  on_machine(() => {
    process = open()
    set_disk_fault(:error_after(2))  // The third sync is the one after the rename.
    press(process, "aFlood\r", "NOT SAVED")
    set_disk_fault(:ok)
    press(process, "s", "Saved the report")
  })
}

type Reviewer = ann | bo
type Turn = maintain(Reviewer) | ask_for_report(Reviewer) | edit_by_hand | remove_by_hand
type Turns = List<Turn> where it.size <= 8

test "s writes the report on the review that's in the file, or else nothing" (turns: Turns) {
  on_machine(() => {
    first = review_of(["Fire: Alarm, Door, Hose"], ["Alarm: Mains", "Door: Ann", "Hose: Pump"])
    write_file(file, saved.encode(first))
    copies = [open(), open()]
    copies[Int(Reviewer.bo)].type_text(right)  // So Ann's m is for Alarm, and Bo's for Door.
    var shown = [copy first, copy first]
    for turn in turns {
      in_file =
        read_file(file).map(contents => saved.decode(contents) catch e { panic("{e.reason}") })
      match turn {
        :maintain(who) => {
          copies[Int(who)].type_text("m")
          shown[Int(who)].toggle_maintenance(Int(who))
        }
        :ask_for_report(who) => {
          before = (read_file(file), read_file(report_file))
          copies[Int(who)].type_text("s")
          wait(1s)
          said = screen(copies[Int(who)])
          if in_file == shown[Int(who)] {
            expect said.contains("Saved the report") and is_report_on(shown[Int(who)])
          } else {
            expect said.contains("The report was NOT saved") and read_file(report_file) == before.1
          }

          expect read_file(file) == before.0
        }
        :edit_by_hand => {
          var edited = in_file else copy first
          edited.toggle_maintenance(2)
          write_file(file, saved.encode(edited))
        }
        :remove_by_hand => if in_file is not none { remove_file(file) }
      }

      wait(1s)
    }
  })
}

test "a change puts the saved report behind, through a restart, until s" {
  on_machine(() => {
    var process = open_example()
    press(process, "m", "Train stop is out for maintenance.")
    expect not shows_behind(process)
    press(process, "us", "Saved the report")
    process.type_text("m")
    wait(50ms)
    expect top_line(process).ends_with("Report behind Saving…")
    wait(1s)
    expect top_line(process).ends_with("Report behind Saved")
    expect quit(process) == 0 and process.terminal_output().contains(behind_message)
    expect (read_file(report_file) else "").contains("Buffer overrun: HOLDS")

    process = open()
    expect shows_behind(process)
    press(process, "s", "Saved the report")
    expect not shows_behind(process)
    report = read_file(report_file) else ""
    expect report.contains("Buffer overrun: UNDER THREE")
    expect quit(process) == 0 and not process.terminal_output().contains(behind_message)

    write_file(report_file, "Weak spots as of last week\n{report.cut('\n').1 else ""}")
    process = open()
    expect quit(process) == 0 and not process.terminal_output().contains("behind")
  })
}

test "looking about and a refused name leave the report as it is, but an undo doesn't" {
  on_machine(() => {
    process = open_example()
    press(process, "s", "Saved the report")
    press(process, "{down}{right}4", "Checked")
    press(process, "1?", "Help")
    press(process, escape, "Independent, verdict")
    press(process, "aBuffer overrun\r", "already listed")
    process.type_text(escape)
    wait(1s)
    expect not process.terminal_output().contains("behind")

    press(process, "mu", "Undid the last change.")
    expect consistently(3s, () => shows_behind(process))
    press(process, "s", "Saved the report")
    expect not shows_behind(process)
  })
}

test "a load compares the saved report with the tables that it brings" {
  on_machine(() => {
    (ann, bo) = (open_example(), open())
    press(ann, "sm", "Train stop is out for maintenance.")
    press(ann, "", "Saved")
    expect not shows_behind(bo)
    press(bo, "l", loaded)
    expect shows_behind(bo)

    press(ann, "m", "Train stop is back in service.")
    press(ann, "", "Saved")
    press(ann, "s", "Saved the report")
    press(bo, down, "4 hazards")  // This clears the notice of the first load.
    expect shows_behind(bo)
    press(bo, "l", loaded)
    expect not shows_behind(bo)
  })
}

test "a first report whose save failed once it was in place is put behind like any other" {
  on_machine(() => {
    process = open_example()
    set_disk_fault(:error_after(2))  // The third sync is the one after the rename.
    press(process, "s", "The report was NOT saved")
    set_disk_fault(:ok)
    expect read_file(report_file) is not none and not shows_behind(process)
    press(process, "m", "Report behind")
  })
}

test "a report that's empty, cut short, longer or unreadable is behind at the start" {
  on_machine(() => {
    process = open_example()
    report = save_report_of(process)
    expect quit(process) == 0
    if each(some(""), some("\n"), some(report.trim_end()), some("{report}\n"), none) is some(text) {
      write_file(report_file, text)
    } else {
      deny([report_file])
    }

    expect shows_behind(open())
  })
}

// `failed_s` has the disk fail after that many syncs, modulo 3. After two, the report is in place.
type ReportStep =
  | change
  | undo
  | look_about
  | press_s
  | failed_s(u8)
  | restart
  | load_theirs
  | load_nothing
  | meddle(Meddling)

type ReportSteps = List<ReportStep> where it.size <= 8

test "whatever I do, Report behind shows when it should, and only s writes the report" (
  starts_with_s: Bool,
  steps: ReportSteps,
  stop: Stop,
) {
  set_time_limit(120s)
  on_machine(() => {
    var shown = review_of(["Fire: Alarm"], ["Alarm: Mains"])
    var process = open_review(shown)
    var versions: List<Text> = [""]
    var undoable = 0, has_report = false, is_behind = false, was_meddled = false
    for step in (if starts_with_s { [ReportStep.press_s] } else { [] }) + steps {
      before = read_file(report_file)
      match step {
        :change => process.type_text("1m")
        :undo => process.type_text("1u")
        :look_about => process.type_text("2{down}34")
        :press_s => process.type_text("s")
        :failed_s(syncs) => {
          set_disk_fault(:error_after(syncs % 3), optional: true)
          process.type_text("s")
        }
        :restart => {
          expect quit(process) == 0
          expect process.terminal_output().contains(behind_message) == is_behind
          process = open()
        }
        :load_theirs => {
          shown.toggle_maintenance(0)
          write_file(file, saved.encode(shown))
          process.type_text("l")
        }
        :load_nothing => process.type_text("l")
        :meddle(meddling) => {
          meddle(meddling, versions, report_file)
          was_meddled = true
        }
      }

      wait(1s)
      set_disk_fault(:ok)
      is_denied = is_any_denied()
      if read_file(report_file) is some(text) { versions.push_unique(text) }
      if step is :change or (step is :undo and undoable > 0) {
        shown.toggle_maintenance(0)
        undoable += if step is :change { 1 } else { -1 }
        is_behind = has_report
      } else if step is :restart | :load_theirs {
        (undoable, has_report) = (0, is_denied or read_file(report_file) is not none)
        is_behind = has_report and (is_denied or not is_report_on(shown))
      } else if step is :press_s | :failed_s(_) {
        if screen(process).contains("Saved the report") { is_behind = false }
        if not is_denied and is_report_on(shown) { has_report = true }
      }

      expect shows_behind(process) == is_behind
      expect step is :press_s | :failed_s(_) | :meddle(_) or read_file(report_file) == before

      // The harm, whatever the rules above say.
      if not was_meddled and read_file(report_file) is not none and not is_report_on(shown) {
        expect shows_behind(process)
      }
    }

    expect quit(process, stop) == stop.code
    expect process.terminal_output().contains(behind_message) == is_behind
  })
}

test "s in a new folder saves only the report, which the first change puts behind" {
  on_machine(() => {
    var process = open("new")
    press(process, "s", "Saved the report")
    expect quit(process) == 0 and files_in_folder("new") == ["new/weak-spots.txt"]
    expect (read_file("new/weak-spots.txt") else "").cut('\n').1
      == "\nNo hazards are listed.\nChecked: every failure of one or two of 0 listed supports.\n"

    process = open("new")
    expect consistently(3s, () => not shows_behind(process))
    press(process, "aFlood\r", "Report behind")
  })
}

test "a folder in the report's place is behind, and stays so when s fails" {
  on_machine(() => {
    for name in [
      "weak-spots.txt/notes", "unsaved-9.json/notes", "unsaved-7.json", "unsaved-007.json",
    ] {
      write_file("line/{name}", "")
    }

    process = open_example()
    expect shows_behind(process)
    expect status_line(process) == "Unsaved work in this folder: unsaved-7.json and 1 more"

    press(process, "s", "The report was NOT saved: ")
    expect status_line(process).ends_with("it's a folder") and shows_behind(process)
    expect quit(process) == 0 and messages(process).trim() == behind_message
  })
}
