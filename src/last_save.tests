// Where the review goes at the end, if it can't go in its own file.
import io
import server/scenarios { main_host, read_file, set_disk_fault, wait, write_file }
import ./machine {
  Stop, copies_made, copies_named_in, file, fire, hazards_in, is_train_stop_out, loaded, messages,
  on_machine, open, open_example, open_with_train_stop_out, press, quit, replace_file,
}
import ./samples { example }
import ./saved

with scenarios

test "a saved change that someone else has replaced or removed is copied at the end" {
  on_machine(() => {
    process = open_with_train_stop_out()
    theirs: Text? = each(some(example.utf8_lossy()), none)
    replace_file(theirs)
    wait(each(0s, 2s))
    stop = each(Stop.q, Stop.sigterm)
    expect quit(process, stop) == stop.code_after_a_failed_save()
    expect is_train_stop_out(copies_named_in(messages(process))[0]) and read_file(file) == theirs
  })
}

test "a change is copied at the end even if the whole folder has gone" {
  on_machine(() => {
    process = open_with_train_stop_out()
    main_host().run_function(() => io.remove_tree("line") catch e { panic("{e}") })
    press(process, "", "OUT OF DATE")
    expect quit(process) == 1 and is_train_stop_out(copies_named_in(messages(process))[0])
    expect read_file(file) is none
  })
}

test "work that can't be saved anywhere is printed" {
  on_machine(() => {
    process = open()
    set_disk_fault(:full)
    press(process, "aFlood\r", "NOT SAVED")
    expect quit(process) == 1 and process.terminal_output().contains(`"name": "Flood"`)
    expect read_file(file) == fire
  })
}

test "the end tells of a failed save, its copy, the copy before a load and the report, in that order" {
  on_machine(() => {
    process = open_example()
    press(process, "sm", "Train stop is out for maintenance.")
    press(process, "", "Saved")
    var theirs = saved.decode(example)
    theirs.add(:hazard, "Landslip")
    write_file(file, saved.encode(theirs))
    press(process, "l", loaded)
    press(process, "aFlooded cutting\r", "Flooded cutting")
    press(process, "", "Saved")
    write_file(file, example)
    expect quit(process) == 1

    [earlier, later] = copies_made().sorted() else panic("there aren't two copies")
    expect is_train_stop_out(earlier) and not is_train_stop_out(later)
    expect hazards_in(later).last_items(2) == ["Landslip", "Flooded cutting"]

    said = messages(process).split_text("safeguards: ")[1..].map(each => copy each.trim())
    expect said[0].starts_with("can't save the review: ")
      and said[1..] == [
        "your version is in that folder, as {later.trim_prefix("line/")}",
        "your version from before a load is in the review's folder, as {earlier.trim_prefix("line/")}",
        "weak-spots.txt is behind the review. Press s next time to save it again.",
      ]
  })
}
