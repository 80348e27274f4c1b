// The warning that someone else has changed the review's file.
import server/scenarios { consistently, read_file, remove_file, wait, write_file }
import ./machine {
  Meddling, Stop, copies_made, copies_named_in, deny, file, is_train_stop_out, meddle, messages,
  on_machine, open, open_example, open_with_train_stop_out, press, quit, readable, screen,
  words_on_saving,
}
import ./samples { example, review_of }
import ./saved

with scenarios

test "Saved gives way to a warning when someone else replaces or removes the file" {
  on_machine(() => {
    process = open_with_train_stop_out()
    verb = each("changed", "removed")
    if verb == "changed" { write_file(file, example) } else { remove_file(file) }
    press(process, "", "OUT OF DATE: someone else has {verb} review.json.")
    shown = screen(process)
    expect not shown.contains("Saved") and shown.contains("× Train stop")
    expect shown.contains("Train stop is out for maintenance.")
  })
}

test "a copy that's showing the report is warned of another's change, and loses nothing" {
  on_machine(() => {
    (ann, bo) = (open_example(), open())
    press(bo, "4", "Checked")
    ann.type_text("m")
    press(bo, "", "OUT OF DATE")
    expect screen(bo).contains("Checked") and not screen(bo).contains("Saved")

    wait(5s)
    expect not ann.terminal_output().contains("DATE")
    expect quit(ann) == 0 and quit(bo) == 0 and copies_made().is_empty()
  })
}

test "a file with the same bytes hasn't changed, and the warning goes if they come back" {
  on_machine(() => {
    process = open_with_train_stop_out()
    ours = read_file(file) else panic("it wasn't saved")
    write_file(file, ours)
    wait(5s)
    expect not process.terminal_output().contains("DATE")

    write_file(file, "\{")
    press(process, "", "OUT OF DATE")
    write_file(file, ours)
    press(process, "", "Saved")
    expect not screen(process).contains("OUT OF DATE")

    press(process, "m", "Train stop is back in service.")
    press(process, "", "Saved")
    expect not is_train_stop_out(file)
    expect quit(process) == 0 and copies_made().is_empty()
  })
}

test "a file that can't be read is warned of, even while a name is being typed" {
  on_machine(() => {
    process = open()
    press(process, "aFlo", "New hazard")
    deny([file])
    press(process, "", "OUT OF DATE: review.json can't be read: access is denied")
    press(process, "od\r", "NOT SAVED")
    expect screen(process).contains("Flood") and not screen(process).contains("OUT OF DATE")
  })
}

test "a new folder with no file in it gives no warning" {
  on_machine(() => {
    process = open("new")
    expect consistently(5s, () => screen(process).contains("Saved"))
  })
}

type Happening = change | undo | open_report | meddle(Meddling)
type Happenings = List<Happening> where it.size <= 6

test "whatever others do to the file, the screen tells the truth, and no change is lost" (
  happenings: Happenings,
  at_last: Meddling?,
  stop: Stop,
) {
  set_time_limit(120s)
  on_machine(() => {
    var shown = review_of(["Fire: Alarm"], ["Alarm: Mains"])
    var versions: List<Text> = [saved.encode(shown)]
    var undoable = 0, has_changed = false, is_unsaved = false
    write_file(file, versions[0])
    process = open()
    for happening in happenings {
      if happening is :change or (happening is :undo and undoable > 0) {
        shown.toggle_maintenance(0)
        undoable += if happening is :change { 1 } else { -1 }
        (has_changed, is_unsaved) = (true, true)
      }

      match happening {
        :change => process.type_text("1m")
        :undo => process.type_text("1u")
        :open_report => process.type_text("4")
        :meddle(meddling) => meddle(meddling, versions)
      }

      wait(2s)
      if readable() is some(text) { versions.push_unique(text) }

      is_in_file = readable() == saved.encode(shown)
      if is_in_file { is_unsaved = false }
      expect words_on_saving(process)
        == [if is_in_file { "Saved" } else if is_unsaved { "NOT SAVED" } else { "OUT OF DATE" }]
    }

    // This leaves no time for a warning.
    if at_last is some(meddling) { meddle(meddling, versions) }
    theirs = readable()
    code = quit(process, stop)
    if has_changed and readable() != saved.encode(shown) {
      expect code == stop.code_after_a_failed_save()
      expect read_file(copies_named_in(messages(process))[0]) == saved.encode(shown)
        and readable() == theirs
    } else {
      expect code == stop.code and copies_made().is_empty()
      expect is_unsaved or readable() == theirs
    }
  })
}
