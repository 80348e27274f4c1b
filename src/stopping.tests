// The ways of stopping, none of which may cut short the last save.
import server/scenarios { read_file, set_disk_fault, wait, write_file }
import ./machine {
  Stop, ask_to_stop, copies_made, edited_by_hand, file, hazards_in, on_machine, open, press, quit,
  screen,
}

with scenarios

test "Ctrl-C and signals save the last change" {
  on_machine(() => {
    process = open()
    process.type_text("aFlood\r")
    wait(50ms)
    expect screen(process).contains("Saving")
    stop = each(Stop.ctrl_c, Stop.sigterm, Stop.sighup)
    expect quit(process, stop) == stop.code
    expect hazards_in(file) == ["Fire", "Flood"]
  })
}

test "after q or Ctrl-C, no signal stops the last save, however long that takes" {
  on_machine(() => {
    process = open()
    process.type_text("aFlood\r")
    wait(50ms)
    set_disk_fault(:slow(10s))
    ask_to_stop(process, each(Stop.q, Stop.ctrl_c))
    wait(1s)
    ask_to_stop(process, each(Stop.all))
    expect process.wait_for_exit(2m) is not none and hazards_in(file) == ["Fire", "Flood"]
  })
}

// Each comes that many times 4 ms after the one before.
type LaterStops = List<(u8, Stop)> where it.size <= 4

// What has become of my change when I stop the program.
type Work = waiting | being_saved | refused | overwritten

test "however it's asked to stop, and however often, my change is in the file or a copy" (
  work: Work,
  first: Stop,
  later: LaterStops,
) {
  set_time_limit(120s)
  on_machine(() => {
    process = open()
    process.type_text("aFlood\r")
    wait(50ms)
    if work is :overwritten { press(process, "", "Saved") }
    is_theirs = work is :refused | :overwritten
    if is_theirs { write_file(file, edited_by_hand) }
    if work is :refused { press(process, "", "NOT SAVED") }

    set_disk_fault(:slow(300ms))  // So that the later requests come while it's saving.
    if work is :being_saved { wait(300ms) }
    ask_to_stop(process, first)
    for (delay, stop) in later {
      wait(4ms * Int(delay))
      if process.exit_code() is none { ask_to_stop(process, stop) }
    }

    expect process.wait_for_exit(12s) is not none
    if is_theirs {
      expect copies_made().map(path => hazards_in(path)) == [["Fire", "Flood"]]
      expect read_file(file) == edited_by_hand
    } else {
      expect hazards_in(file) == ["Fire", "Flood"] and copies_made().is_empty()
    }
  })
}
