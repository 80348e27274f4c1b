// Saving each change, and what happens when that fails.
import server/scenarios { power_loss, read_file, set_disk_fault, wait }
import ./machine {
  copies_named_in, edited_by_hand, file, hazards_in, messages, on_machine, open, open_review, press,
  quit, replace_file, screen,
}
import ./samples { review_of }
import ./saved
import ./screens { right }

with scenarios

test "a new review is created at its first change, and opens again" {
  on_machine(() => {
    expect quit(open("new")) == 0 and read_file("new/review.json") is none
    process = open("new")
    process.type_text("aFlood\r")
    expect quit(process) == 0
    expect screen(open("new")).contains("Flood")
  })
}

test "a change that's shown as saved outlasts a power cut" {
  on_machine(() => {
    process = open()
    press(process, "aFlood\r", "Flood")
    press(process, "", "Saved")
    power_loss()
    expect hazards_in(file) == ["Fire", "Flood"]
  })
}

test "every sort of change is saved, and so is its undoing" {
  on_machine(() => {
    first = review_of(["Fire: Alarm"], ["Alarm", "Door: Mains"], ["Mains", "Battery"])
    process = open_review(first)
    process.type_text(
      each(
        " ",
        "m",
        "2n",
        "3n",
        "2 ",
        "2b",
        "3{right} ",
        "3{right}b",
        "rs\r",
        "dy",
        "Dy",
        "3dy",
        "ANew\r",
      )
    )
    wait(1s)
    expect screen(process).contains("Saved") and saved.decode(read_file(file) else "") != first

    process.type_text("u")
    wait(1s)
    expect screen(process).contains("Saved") and saved.decode(read_file(file) else "") == first
  })
}

test "a save that fails is shown, and tried again" {
  on_machine(() => {
    process = open()
    set_disk_fault(each(:full, :error))
    press(process, "aFlood\r", "NOT SAVED")
    set_disk_fault(:ok)
    press(process, "aGale\r", "Saved")
    expect hazards_in(file) == ["Fire", "Flood", "Gale"]
  })
}

test "a save that fails after it has replaced the file isn't blamed on someone else" {
  on_machine(() => {
    process = open()
    set_disk_fault(:error_after(2))  // The third sync is the one after the rename.
    press(process, "aFlood\r", "NOT SAVED")
    expect hazards_in(file) == ["Fire", "Flood"]

    // Undo returns to what was first read, which the file no longer holds.
    (keys, expected) = each(("aGale\r", "Fire Flood Gale"), ("u", "Fire"))
    process.type_text(keys)
    wait(1s)
    set_disk_fault(:ok)
    press(process, "", "Saved")
    expect quit(process) == 0 and hazards_in(file).join(" ") == expected
  })
}

test "whatever fails during a save, the review is whole, and new if it said so" {
  on_machine(() => {
    process = open()
    var code: Int? = none
    simulate(() => {
      process.type_text("aFlood\r")
      wait(1s)
      code = quit(process)
    })

    hazards = hazards_in(file)
    expect hazards == ["Fire", "Flood"] or (hazards == ["Fire"] and code != 0)
  })
}

test "of two reviewers who change one review at once, neither loses work" {
  on_machine(() => {
    (ann, bo) = (open(), open())
    ann.type_text("aFlood\r")
    bo.type_text("aGale\r")
    wait(1s)
    (winner, loser) = if screen(ann).contains("NOT SAVED") { (bo, ann) } else { (ann, bo) }
    expect screen(loser).contains("someone else has changed the file")
    expect quit(winner) == 0 and quit(loser) == 1

    rescued = hazards_in(copies_named_in(messages(loser))[0])
    expect [hazards_in(file), rescued].sorted() == [["Fire", "Flood"], ["Fire", "Gale"]]
  })
}

test "a file that's changed or removed by hand stays so, even after a save has failed" {
  on_machine(() => {
    process = open()
    has_failed = each(false, true)
    if has_failed {
      set_disk_fault(:error_after(each(0, 1, 2)))
      press(process, "aFlood\r", "NOT SAVED")
      set_disk_fault(:ok)
    }

    theirs: Text? = each(some(edited_by_hand), some("half typed"), none)
    replace_file(theirs)
    press(process, if has_failed { "" } else { "aFlood\r" }, "someone else has changed the file")
    expect quit(process) == 1 and read_file(file) == theirs
    expect hazards_in(copies_named_in(messages(process))[0]) == ["Fire", "Flood"]
  })
}
