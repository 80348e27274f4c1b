// The copies of unsaved work: their names, and the notice of them at the start.
import file_details
import server/scenarios { HostProcess, main_host, read_file, wait, write_file }
import ./machine {
  Stop, ask_to_stop, copies_made, copies_named_in, edited_by_hand, file, files_in_folder, fire,
  hazards_in, messages, on_machine, open, open_example, press, quit, screen, status_line,
}
import ./samples { example }
import ./screens { down }

with scenarios

// Checks that a process that has just started counts all of these copies, and names a latest one.
fn expect_notice_of(copies: [Text], process: HostProcess) {
  if copies.is_empty() {
    expect not screen(process).contains("Unsaved")
    return
  }

  times = copies.map(name => name.trim_prefix("unsaved-").pad_start(60, '0'))
  others = if copies.size > 1 { " and {copies.size - 1} more" } else { "" }
  expect any at in 0..copies.size {
    status_line(process) == "Unsaved work in this folder: {copies[at]}{others}"
      and times.all(time => time <= times[at])
  }
}

test "the start names the latest copy in the folder, until the first key" {
  on_machine(() => {
    write_file("line/unsaved-999.json", example)
    var process = open_example()
    expect status_line(process) == "Unsaved work in this folder: unsaved-999.json"
    expect quit(process) == 0

    empty = ["1000", "20", "notes"].map(time => "line/unsaved-{time}.json")
    for path in empty { write_file(path, "") }
    process = open()
    wait(5s)
    expect status_line(process) == "Unsaved work in this folder: unsaved-1000.json and 2 more"
    press(process, down, "4 hazards: ONE FAILURE (1), TWO FAILURES (2), HOLDS (1)")
    expect quit(process) == 0 and files_in_folder().size == 5
    expect empty.all(path => read_file(path) == "")
    expect read_file("line/unsaved-999.json") == example.utf8_lossy()
  })
}

test "a folder that can't be listed opens with no notice" {
  on_machine(() => {
    write_file("line/unsaved-1.json", fire)
    main_host().run_function(() => file_details.chmod("line", 0o300) catch e { panic("{e}") })
    expect status_line(open()) == "1 hazard: UNGUARDED (1)"
  })
}

// A time is a number with zeros before and after it, and may be too large for an Int.
data Digits { before: u8, number: u8, after: u8 }

fn Digits.written(self) -> Text {
  "{"0".repeat(@before % 3)}{@number}{"0".repeat(@after % 25)}"
}

type NearMiss = no_time | signed | spaced | not_ascii | prefixed | suffixed | capital | a_folder
type FolderEntries = List<(Digits, NearMiss?)> where it.size <= 6

test "the start counts every copy and nothing else, and leaves them all alone" (
  entries: FolderEntries,
) {
  on_machine(() => {
    var copies = List<Text>()
    for (digits, miss) in entries {
      time = digits.written()
      name = match miss {
        none => "unsaved-{time}.json"
        some(:no_time) => "unsaved-.json"
        some(:signed) => "unsaved-+{time}.json"
        some(:spaced) => "unsaved-{time} .json"
        some(:not_ascii) => "unsaved-{time}٣.json"
        some(:prefixed) => "old-unsaved-{time}.json"
        some(:suffixed) => "unsaved-{time}.json.bak"
        some(:capital) => "unsaved-{time}.JSON"
        some(:a_folder) => "unsaved-0000{time}.json/notes"
      }

      write_file("line/{name}", "mine")
      if miss is none { copies.push_unique(name) }
    }

    before = main_host().edit_disk(disk => copy disk.files)
    process = open()
    expect_notice_of(copies, process)
    expect quit(process) == 0 and main_host().edit_disk(disk => copy disk.files) == before
  })
}

// Each window loads the other version, or else is stopped, that many milliseconds (modulo 3) after
// the one before.
type Leavings = List<(u8, Stop?)> where it.size <= 5

test "however many windows need a copy at once, each gets its own, and none is replaced" (
  leavings: Leavings,
  taken: u8,  // There are files already, named for this many of the coming milliseconds.
) {
  set_time_limit(120s)
  on_machine(() => {
    windows = leavings.map(_ => open())
    write_file(file, edited_by_hand)
    for number, window in windows { press(window, "aFlood {number}\r", "NOT SAVED") }

    now = Clock.now().ms()
    for time in now..now + taken { write_file("line/unsaved-{time}.json", fire) }
    earlier = copies_made()
    for number, (delay, leaving) in leavings {
      wait(1ms * (delay % 3))
      if leaving is some(stop) {
        ask_to_stop(windows[number], stop)
      } else {
        windows[number].type_text("lq")
      }
    }

    for number, window in windows {
      code = window.wait_for_exit(10s)
      expect code is not none and (code == 0) == (leavings[number].1 is none)
      expect copies_named_in(messages(window)).map(path => hazards_in(path))
        == [["Fire", "Flood {number}"]]
    }

    expect copies_made().size == earlier.size + windows.size
    expect copies_made().all(path => {
      path.trim_prefix("line/unsaved-").trim_suffix(".json").bytes.all(byte => byte.is_digit())
    })

    expect earlier.all(path => read_file(path) == fire) and read_file(file) == edited_by_hand
    expect_notice_of(copies_made().map(path => copy path.trim_prefix("line/")), open())
  })
}
