// Sets of backups, in the whole program's screens and saved report.
import server/scenarios { HostProcess, read_file, wait }
import ./machine {
  file, on_machine, open, open_example, open_review, press, quit, save_report_of, screen,
  screen_after,
}
import ./samples { review_of }
import ./screens { down, home, right, row }

with scenarios

// Opens a review with these supports, in order, and one hazard that's marked for every safeguard.
fn open_collision(
  order: Str,
  safeguards: [Str],
  supports: [Str] = [],
  unassessed: [Str] = [],
) -> HostProcess {
  marked = safeguards.map(row => row.cut(':').0).join(", ")
  open_review(
    review_of(["Collision: {marked}"], safeguards, supports, unassessed, order.split_text(", "))
  )
}

// The lines under a heading of a report, down to this many levels below it.
fn under(report: Str, heading: Str, levels: Int = 1) -> List<Text> {
  lines = report.lines()
  start = lines.find_where(line => line.trim().starts_with(heading)) else return []
  depths = lines.map(line => (line.size - line.trim_start().size) / 2)
  var found = List<Text>()
  for at in start + 1..lines.size {
    if depths[at] <= depths[start] { break }
    if depths[at] <= depths[start] + levels { found.push(lines[at].trim()) }
  }

  found
}

test "two marks become a set, and come apart again" {
  on_machine(() => {
    process = open_collision("Mains, Battery", ["Lights: Mains, Battery", "Horn: Mains"])
    press(process, "", "1 of 2  ONE FAILURE")
    expect row(screen_after(process, "2b"), "Lights") == "Lights A ●"
    press(process, "1", "1 of 2  ONE FAILURE")
    expect save_report_of(process).contains("\nBackups not counted: Lights (Mains)\n\n")

    expect row(screen_after(process, "2{right}b1"), "Collision")
      == "Collision ◐ ◐ 1 of 2 TWO FAILURES"
    report = save_report_of(process)
    expect not report.contains("Backups")
    expect under(report, "Pairs") == ["Mains (Horn) + Battery, together removing Lights"]
    expect under(report, "Shared supports that remove some of them:", 2)
      == ["Mains", "Lights ⇢ Mains (backed up)", "Horn → Mains"]
    expect under(report, "The other supports in those pairs:", 2)
      == ["Battery", "Lights ⇢ Battery (backed up)"]

    expect row(screen_after(process, "2b"), "Lights") == "Lights A B"
    press(process, "1", "1 of 2  ONE FAILURE")
    expect save_report_of(process)
      .contains("\nBackups not counted: Lights (Mains); Lights (Battery)\n")
    expect quit(process) == 0
    expect row(screen_after(open(), "2"), "Lights") == "Lights A B"
  })
}

test "a duct that both supplies run through defeats the backup" {
  on_machine(() => {
    process = open_collision(
      "Room, Mains, Generator, Duct",
      ["Lights: Room", "Barriers: Room"],
      ["Room: Mains or Generator", "Mains: Duct", "Generator: Duct"],
    )

    press(process, "", "1 of 2  ONE FAILURE")
    report = save_report_of(process)
    expect under(report, "Single") == ["Room", "Duct"]
    expect under(report, "Duct")[0] == "Lights → Room ⇢ Mains → Duct"
    expect under(report, "Pairs") == ["Mains + Generator, together removing Lights; Barriers"]
    expect under(report, "Shared supports that remove none of them alone:")
      == ["Mains", "Generator"]
    expect under(report, "Backups that one failure defeats:") == ["Room (Mains or Generator): Duct"]

    expect row(screen_after(process, "3"), "Room") == "Room A A · 1 hazard unguarded"
    expect row(screen(process), "Mains") == "Mains · · ●"
    expect row(screen(process), "Generator") == "Generator · · ●"
    expect row(screen(process), "Duct") == "Duct · · · 1 hazard unguarded"

    press(process, down, "Relies on: Duct")
    expect not screen(process).contains("Its failure removes")
  })
}

test "safeguards that share the mains aren't independent, though each has its own cell" {
  on_machine(() => {
    process = open_collision("Mains, Cell 1, Cell 2, Cell 3", [
      "Lights: Mains or Cell 1",
      "Barriers: Mains or Cell 2",
      "Radar: Mains or Cell 3",
    ])

    expect row(screen(process), "Collision") == "Collision ◐ ◐ ◐ 1 of 3 UNDER THREE"
    press(process, "", "Shared supports (1): Mains (Lights; Barriers; Radar)")
    expect not save_report_of(process).contains("Pairs")

    press(process, "{right}m{right}m", "1 of 3  TWO FAILURES")
    expect under(save_report_of(process), "Pairs") == ["Mains + Cell 1, together removing Lights"]
  })
}

test "a backup doesn't help a safeguard whose controller needs the mains" {
  on_machine(() => {
    process = open_collision(
      "Controller, Mains, Battery, Fibre, Radio",
      ["Lights: Controller, Mains or Battery"],
      ["Controller: Mains"],
    )

    expect row(screen_after(process, "2{right.repeat(3)}bbb{right}bbb"), "Lights")
      == "Lights ● A A C C"
    press(process, "", "Relies on: Controller; Mains or Battery; Fibre or Radio")
    report = save_report_of(process)
    expect under(report, "Single", 2)
      == ["Controller", "Lights → Controller", "Mains", "Lights → Controller → Mains"]
    expect under(report, "Pairs") == ["Fibre + Radio, together removing Lights"]
    expect not report.contains("Backups")
  })
}

test "two supplies that back each other up aren't counted as doing so" {
  on_machine(() => {
    process = open_collision(
      "East, West, Grid 1, Grid 2",
      ["Lights: East"],
      ["East: West or Grid 1", "West: East or Grid 2"],
    )

    var report = save_report_of(process)
    expect report.contains("\nBackups not counted: East (West or Grid 1); West (East or Grid 2)\n")
    expect under(report, "Single") == ["East", "West", "Grid 1", "Grid 2"]
    expect under(report, "Grid 2") == ["Lights → East → West → Grid 2"]

    expect row(screen_after(process, "3{down} "), "West") == "West · · A"
    report = save_report_of(process)
    expect report.contains("\nBackups not counted: West (Grid 2)\n")
    expect under(report, "Single") == ["East"]
    expect under(report, "Pairs")
      == ["West + Grid 1, together removing Lights", "Grid 1 + Grid 2, together removing Lights"]
  })
}

test "an unassessed backup gives a ?, and may turn out to be none" {
  on_machine(() => {
    process =
      open_collision("Mains, Battery", ["Lights: Mains or Battery"], unassessed: ["Battery"])
    press(process, "", "1 of 1  TWO FAILURES?")
    press(process, "", "Unassessed supports: Battery")

    press(process, "3{down} 1", "1 of 1  ONE FAILURE")
    report = save_report_of(process)
    expect under(report, "Single") == ["Mains"]
    expect under(report, "Backups that one failure defeats:")
      == ["Lights (Mains or Battery): Mains"]
  })
}

test "a set shrinks as its members are deleted, and undo brings them back" {
  on_machine(() => {
    process = open_collision("Spare, Mains, Battery, Generator", ["Lights"])
    expect row(screen_after(process, "2{right}bb{right}bb{right}bb"), "Lights") == "Lights · B B B"
    press(process, "n", "Clear its marks first.")
    press(process, "1", "1 of 1  UNDER THREE")

    expect row(screen_after(process, "3dy2"), "Lights") == "Lights B B B"
    press(process, "Dy1", "1 of 1  TWO FAILURES")
    press(process, "2Dy1", "1 of 1  ONE FAILURE")
    expect save_report_of(process).contains("\nBackups not counted: Lights (Mains)\n")
    expect row(screen_after(process, "2Dy"), "? Lights") == "? Lights UNASSESSED"

    expect row(screen_after(process, "uuu"), "Lights") == "Lights B B B"
    press(process, "1", "1 of 1  UNDER THREE")
    press(process, "", "Saved")
    before = read_file(file)
    press(process, "b3b", "A support can't rely on itself.")
    expect quit(process) == 0 and read_file(file) == before
  })
}

test "a safeguard's set and a support's are saved, shrink and go alike" {
  on_machine(() => {
    process = open_example()
    both = "bb{right.repeat(3)}bb"  // Mains feeder and Train battery
    process.type_text("2{down.repeat(9)}{both}3{down.repeat(5)}{both}")
    wait(1s)
    in_file = (read_file(file) else "").words().list().join("")
    fields =
      `"relies_on":[],"one_of":[[],["Mainsfeeder","Trainbattery"],[]],"relies_on_nothing":false`
    expect in_file.contains(`"Sanddrag",` + fields) and in_file.contains(`"Signaller",` + fields)

    press(process, "Dy", "Deleted Train battery.")
    expect save_report_of(process)
      .contains("\nBackups not counted: Sand drag (Mains feeder); Signaller (Mains feeder)\n")

    press(process, "3{home}Dy", "Deleted Mains feeder.")
    top = save_report_of(process).split_text("\n\n")[1].lines().map(line => copy line)
    expect top.has("Unassessed, so not counted: Barriers; Warning siren; Sand drag")
    expect top.has("Unassessed supports: Relay room; Signaller")
    expect quit(process) == 0 and not (read_file(file) else "one_of").contains("one_of")
  })
}
