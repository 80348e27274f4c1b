// Where the review goes at the end, if it can't go in its own file.
import io
import server/scenarios { main_host, read_file, set_disk_fault, wait }
import ./machine {
  Stop, copies_named_in, file, fire, is_train_stop_out, messages, on_machine, open,
  open_with_train_stop_out, press, quit, replace_file,
}
import ./samples { example }

with scenarios

test "a saved change that someone else has replaced or removed is copied at the end" {
  on_machine(() => {
    process = open_with_train_stop_out()
    theirs: Text? = each(some(example.utf8_lossy()), none)
    replace_file(theirs)
    wait(each(0s, 2s))
    stop = each(Stop.q, Stop.sigterm)
    expect quit(process, stop) == stop.code_after_a_failed_save()
    expect is_train_stop_out(copies_named_in(messages(process))[0]) and read_file(file) == theirs
  })
}

test "a change is copied at the end even if the whole folder has gone" {
  on_machine(() => {
    process = open_with_train_stop_out()
    main_host().run_function(() => io.remove_tree("line") catch e { panic("{e}") })
    press(process, "", "OUT OF DATE")
    expect quit(process) == 1 and is_train_stop_out(copies_named_in(messages(process))[0])
    expect read_file(file) is none
  })
}

test "work that can't be saved anywhere is printed" {
  on_machine(() => {
    process = open()
    set_disk_fault(:full)
    press(process, "aFlood\r", "NOT SAVED")
    expect quit(process) == 1 and process.terminal_output().contains(`"name": "Flood"`)
    expect read_file(file) == fire
  })
}
