// These tests run the real main on a simulated machine.
import server/scenarios { HostProcess, read_file, run_command, write_file }
import ./machine {
  file, headings, on_machine, open, open_review, press, quit, save_report_of, screen, screen_after,
}
import ./samples { review_of }
import ./screens { down, end, right, row }

with scenarios

// Checks the total and the hazards' headings, in the report on the screen and in its file.
fn expect_verdicts(process: HostProcess, total: Str, order: [Text]) {
  for report in [screen_after(process, "4"), save_report_of(process)] {
    expect headings(report) == order and report.contains(total)
  }
}

test "hazards with no counted safeguard head the report, in the table's order" {
  on_machine(() => {
    review = review_of(
      ["Derailment: Trap", "Collision: Lights, Siren", "Flood"],
      ["Trap: Mains", "Lights: Mains"],
    )

    process = open_review(review)
    expect_verdicts(process, "3 hazards: UNGUARDED (1), ONE FAILURE (2)", [
      "Flood: UNGUARDED",
      "Derailment: ONE FAILURE",
      "Collision: ONE FAILURE",
    ])

    press(process, "{down}{right}m", "Lights is out for maintenance.")
    expect_verdicts(process, "3 hazards: UNGUARDED (1), UNASSESSED (1), ONE FAILURE (1)", [
      "Collision: UNASSESSED",
      "Flood: UNGUARDED",
      "Derailment: ONE FAILURE",
    ])

    press(process, "{right} ", "UNGUARDED (2)")  // This clears Siren's mark for Collision.
    expect_verdicts(process, "3 hazards: UNGUARDED (2), ONE FAILURE (1)", [
      "Collision: UNGUARDED",
      "Flood: UNGUARDED",
      "Derailment: ONE FAILURE",
    ])
  })
}

// The unassessed supports that a report names at its top, and then under each hazard.
fn unassessed_in(report: Str) -> List<Text> {
  report.split_text("\n\n")[1..].map(part => {
    line = part.lines().filter_map(each => each.trim().strip_prefix("Unassessed supports: "))
    line.join("")
  })
}

// Opens a file from before a support could rely on nothing.
fn open_old_file() -> HostProcess {
  write_file(file, `
    {"hazards": [{"name": "Collision", "safeguards": ["Lights", "Barriers", "Radar"]}],
    "safeguards": [
      {"name": "Lights", "relies_on": ["Controller"]},
      {"name": "Barriers", "relies_on": ["Motor"]},
      {"name": "Radar", "relies_on": ["Head"]}
    ],
    "supports": [
      {"name": "Controller", "relies_on": []},
      {"name": "Motor", "relies_on": []},
      {"name": "Head", "relies_on": []},
      {"name": "Mains", "relies_on": []}
    ]}
    `)
  open()
}

test "a hazard in an old file only HOLDS once its supports have been assessed" {
  on_machine(() => {
    var process = open_old_file()
    expect screen(process).contains("3 of 3  HOLDS?")
    expect_verdicts(process, "1 hazard: HOLDS? (1)", ["Collision: HOLDS?"])
    expect unassessed_in(save_report_of(process))
      == ["Controller; Motor; Head; Mains", "Controller; Motor; Head"]

    press(process, "3n{down}n{down}n1", "1 hazard: HOLDS (1)")
    if each(false, true) {
      expect quit(process) == 0
      process = open()
    }

    expect screen(process).contains("3 of 3  HOLDS") and not screen(process).contains("HOLDS?")
    expect not screen(process).contains("Unassessed supports")
    expect unassessed_in(save_report_of(process)) == ["Mains", ""]
  })
}

test "tracing each support back to the mains turns HOLDS? into ONE FAILURE" {
  on_machine(() => {
    process = open_old_file()
    press(process, "3n{down}n{down}n1", "1 hazard: HOLDS (1)")

    press(process, "3\x1b[5~{end} 1", "3 of 3  HOLDS?")  // Page Up and End go to the top right.
    expect screen(process).contains("Unassessed supports: Mains ")
    press(process, "3n", "Clear its marks first.")

    press(process, "{down} 1", "2 of 3  TWO FAILURES?")
    expect screen(process).contains("Pairs of failures (1): Head + Mains ")

    press(process, "3{down} 1", "1 hazard: ONE FAILURE (1)")
    expect screen(process).contains("1 of 3  ONE FAILURE")
    expect unassessed_in(save_report_of(process)) == ["Mains", "Mains"]

    press(process, "3Dy1", "3 of 3  HOLDS?")
    expect screen(process).contains("Unassessed supports: Controller; Motor; Head ")
    press(process, "u", "1 of 3  ONE FAILURE")
  })
}

test "a verdict only has a ? if it needs a safeguard on an unassessed support" {
  on_machine(() => {
    review = review_of(
      [
        "Flood: Lights, Horn, Lookout, Call",
        "Collision: Lights, Horn, Call",
        "Runaway: Lights, Call",
      ],
      ["Lights: Mains", "Horn: Battery", "Lookout: Ann", "Call: Radio"],
      unassessed: ["Radio"],
    )

    process = open_review(review)
    expect screen(process).contains("3+ of 4 HOLDS") and not screen(process).contains("4 HOLDS?")
    var report = save_report_of(process)
    expect headings(report) == ["Runaway: TWO FAILURES?", "Flood: HOLDS", "Collision: HOLDS?"]
    expect unassessed_in(report) == ["Radio", "Radio", "Radio", "Radio"]
    for text in [report, screen(process)] {
      expect text.contains("3 hazards: TWO FAILURES? (1), HOLDS? (1), HOLDS (1)")
    }

    press(process, "{right}{right}m", "3 of 4  HOLDS?")
    press(process, "{right}m", "2 of 4  TWO FAILURES")
    expect not screen(process).contains("FAILURES?")
    report = save_report_of(process)
    expect report.contains("3 hazards: ONE FAILURE (1), TWO FAILURES (2)")
    expect unassessed_in(report) == ["Radio", "", "", ""]
  })
}

// Opens a review with these supports, in order, and one hazard that's marked for every safeguard.
fn open_collision(
  order: Str,
  safeguards: [Str],
  supports: [Str] = [],
  unassessed: [Str] = [],
) -> HostProcess {
  marked = safeguards.map(row => row.cut(':').0).join(", ")
  open_review(
    review_of(["Collision: {marked}"], safeguards, supports, unassessed, order.split_text(", "))
  )
}

// The lines under a heading of a report, down to this many levels below it.
fn under(report: Str, heading: Str, levels: Int = 1) -> List<Text> {
  lines = report.lines()
  start = lines.find_where(line => line.trim().starts_with(heading)) else return []
  depths = lines.map(line => (line.size - line.trim_start().size) / 2)
  var found = List<Text>()
  for at in start + 1..lines.size {
    if depths[at] <= depths[start] { break }
    if depths[at] <= depths[start] + levels { found.push(lines[at].trim()) }
  }

  found
}

test "two marks become a set, and come apart again" {
  on_machine(() => {
    process = open_collision("Mains, Battery", ["Lights: Mains, Battery", "Horn: Mains"])
    press(process, "", "1 of 2  ONE FAILURE")
    expect row(screen_after(process, "2b"), "Lights") == "Lights A ●"
    press(process, "1", "1 of 2  ONE FAILURE")
    expect save_report_of(process).contains("\nBackups not counted: Lights (Mains)\n\n")

    expect row(screen_after(process, "2{right}b1"), "Collision")
      == "Collision ◐ ◐ 1 of 2 TWO FAILURES"
    report = save_report_of(process)
    expect not report.contains("Backups")
    expect under(report, "Pairs") == ["Mains (Horn) + Battery, together removing Lights"]
    expect under(report, "Shared supports that remove some of them:", 2)
      == ["Mains", "Lights ⇢ Mains (backed up)", "Horn → Mains"]
    expect under(report, "The other supports in those pairs:", 2)
      == ["Battery", "Lights ⇢ Battery (backed up)"]

    expect row(screen_after(process, "2b"), "Lights") == "Lights A B"
    press(process, "1", "1 of 2  ONE FAILURE")
    expect save_report_of(process)
      .contains("\nBackups not counted: Lights (Mains); Lights (Battery)\n")
    expect quit(process) == 0
    expect row(screen_after(open(), "2"), "Lights") == "Lights A B"
  })
}

test "a duct that both supplies run through defeats the backup" {
  on_machine(() => {
    process = open_collision(
      "Room, Mains, Generator, Duct",
      ["Lights: Room", "Barriers: Room"],
      ["Room: Mains or Generator", "Mains: Duct", "Generator: Duct"],
    )

    press(process, "", "1 of 2  ONE FAILURE")
    report = save_report_of(process)
    expect under(report, "Single") == ["Room", "Duct"]
    expect under(report, "Duct")[0] == "Lights → Room ⇢ Mains → Duct"
    expect under(report, "Pairs") == ["Mains + Generator, together removing Lights; Barriers"]
    expect under(report, "Shared supports that remove none of them alone:")
      == ["Mains", "Generator"]
    expect under(report, "Backups that one failure defeats:") == ["Room (Mains or Generator): Duct"]

    expect row(screen_after(process, "3"), "Room") == "Room A A · 1 hazard unguarded"
    expect row(screen(process), "Mains") == "Mains · · ●"
    expect row(screen(process), "Generator") == "Generator · · ●"
    expect row(screen(process), "Duct") == "Duct · · · 1 hazard unguarded"

    press(process, down, "Relies on: Duct")
    expect not screen(process).contains("Its failure removes")
  })
}

test "safeguards that share the mains aren't independent, though each has its own cell" {
  on_machine(() => {
    process = open_collision("Mains, Cell 1, Cell 2, Cell 3", [
      "Lights: Mains or Cell 1",
      "Barriers: Mains or Cell 2",
      "Radar: Mains or Cell 3",
    ])

    expect row(screen(process), "Collision") == "Collision ◐ ◐ ◐ 1 of 3 UNDER THREE"
    press(process, "", "Shared supports (1): Mains (Lights; Barriers; Radar)")
    expect not save_report_of(process).contains("Pairs")

    press(process, "{right}m{right}m", "1 of 3  TWO FAILURES")
    expect under(save_report_of(process), "Pairs") == ["Mains + Cell 1, together removing Lights"]
  })
}

test "a backup doesn't help a safeguard whose controller needs the mains" {
  on_machine(() => {
    process = open_collision(
      "Controller, Mains, Battery, Fibre, Radio",
      ["Lights: Controller, Mains or Battery"],
      ["Controller: Mains"],
    )

    expect row(screen_after(process, "2{right.repeat(3)}bbb{right}bbb"), "Lights")
      == "Lights ● A A C C"
    press(process, "", "Relies on: Controller; Mains or Battery; Fibre or Radio")
    report = save_report_of(process)
    expect under(report, "Single", 2)
      == ["Controller", "Lights → Controller", "Mains", "Lights → Controller → Mains"]
    expect under(report, "Pairs") == ["Fibre + Radio, together removing Lights"]
    expect not report.contains("Backups")
  })
}

test "two supplies that back each other up aren't counted as doing so" {
  on_machine(() => {
    process = open_collision(
      "East, West, Grid 1, Grid 2",
      ["Lights: East"],
      ["East: West or Grid 1", "West: East or Grid 2"],
    )

    var report = save_report_of(process)
    expect report.contains("\nBackups not counted: East (West or Grid 1); West (East or Grid 2)\n")
    expect under(report, "Single") == ["East", "West", "Grid 1", "Grid 2"]
    expect under(report, "Grid 2") == ["Lights → East → West → Grid 2"]

    expect row(screen_after(process, "3{down} "), "West") == "West · · A"
    report = save_report_of(process)
    expect report.contains("\nBackups not counted: West (Grid 2)\n")
    expect under(report, "Single") == ["East"]
    expect under(report, "Pairs")
      == ["West + Grid 1, together removing Lights", "Grid 1 + Grid 2, together removing Lights"]
  })
}

test "an unassessed backup gives a ?, and may turn out to be none" {
  on_machine(() => {
    process =
      open_collision("Mains, Battery", ["Lights: Mains or Battery"], unassessed: ["Battery"])
    press(process, "", "1 of 1  TWO FAILURES?")
    press(process, "", "Unassessed supports: Battery")

    press(process, "3{down} 1", "1 of 1  ONE FAILURE")
    report = save_report_of(process)
    expect under(report, "Single") == ["Mains"]
    expect under(report, "Backups that one failure defeats:")
      == ["Lights (Mains or Battery): Mains"]
  })
}

test "a set shrinks as its members are deleted, and undo brings them back" {
  on_machine(() => {
    process = open_collision("Spare, Mains, Battery, Generator", ["Lights"])
    expect row(screen_after(process, "2{right}bb{right}bb{right}bb"), "Lights") == "Lights · B B B"
    press(process, "n", "Clear its marks first.")
    press(process, "1", "1 of 1  UNDER THREE")

    expect row(screen_after(process, "3dy2"), "Lights") == "Lights B B B"
    press(process, "Dy1", "1 of 1  TWO FAILURES")
    press(process, "2Dy1", "1 of 1  ONE FAILURE")
    expect save_report_of(process).contains("\nBackups not counted: Lights (Mains)\n")
    expect row(screen_after(process, "2Dy"), "? Lights") == "? Lights UNASSESSED"

    expect row(screen_after(process, "uuu"), "Lights") == "Lights B B B"
    press(process, "1", "1 of 1  UNDER THREE")
    press(process, "", "Saved")
    before = read_file(file)
    press(process, "b3b", "A support can't rely on itself.")
    expect quit(process) == 0 and read_file(file) == before
  })
}

// A file in which Lights' row and Mains' have these fields, each after a comma.
fn file_with_sets(lights: Str, mains: Str = "") -> Text {
  `{"hazards": [], "safeguards": [{"name": "Lights"`
    + lights
    + `}], "supports": [{"name": "Mains"`
    + mains
    + `}, {"name": "Battery"}]}`
}

test "a file's second list is set B" {
  on_machine(() => {
    write_file(file, file_with_sets(`, "one_of": [[], ["battery", "Mains"]]`))
    expect row(screen_after(open(), "2"), "Lights") == "Lights B B"
  })
}

test "a file with a mistake in its sets is refused, and left alone" {
  on_machine(() => {
    contents = each(
      file_with_sets(`, "one_of": [["Mains", "Battery"], [], [], []]`),
      file_with_sets(`, "one_of": [["Mains", "Battery"], ["Mains"]]`),
      file_with_sets(`, "one_of": [["Mains", "Battery"]], "relies_on": ["Mains"]`),
      file_with_sets(`, "one_of": [["Mains", "Cell"]]`),
      file_with_sets("", `, "one_of": [["Mains", "Battery"]]`),
      file_with_sets(`, "one_of": [["Mains"]], "relies_on_nothing": true`),
    )

    write_file(file, contents)
    result = run_command("line")
    expect result.exit_code == 1 and result.stderr.contains(`review.json isn't valid: the `)
    expect read_file(file) == contents
  })
}

test "a file that isn't a review is left alone" {
  on_machine(() => {
    write_file(file, "shopping list")
    result = run_command("line", has_terminal: true)
    expect result.exit_code == 1 and read_file(file) == "shopping list"
    expect run_command("line").stderr.contains("review.json isn't valid")
  })
}

test "a file that lists one name in two spacings is refused, and left alone" {
  on_machine(() => {
    (contents, reason) = each(
      (
        `{"hazards": [], "safeguards": [], "supports": [{"name": "UPS 1"}, {"name": "UPS1"}]}`,
        `the support "UPS1": UPS 1 is already listed.`,
      ),
      (
        `{"hazards": [], "safeguards": [{"name": "Look out"}, {"name": "Lookout"}], "supports": []}`,
        `the safeguard "Lookout": Look out is already listed.`,
      ),
    )

    write_file(file, contents)
    result = run_command("line")
    expect result.exit_code == 1 and result.stderr.contains(reason)
    expect read_file(file) == contents
  })
}

test "a file in which a support has both a mark and relies_on_nothing is refused, and left alone" {
  on_machine(() => {
    contents = `
      {"hazards": [], "safeguards": [], "supports": [
        {"name": "Relay", "relies_on": ["Mains"], "relies_on_nothing": true},
        {"name": "Mains"}
      ]}
      `

    write_file(file, contents)
    result = run_command("line")
    expect result.stderr.contains(`the support "Relay" has both relies_on and relies_on_nothing`)
    expect result.exit_code == 1 and read_file(file) == contents
  })
}

test "a mark in the file finds its support in another spacing" {
  on_machine(() => {
    contents = `
      {"hazards": [{"name": "Collision", "safeguards": ["Lights", "Barriers", "Lookout"]}],
      "safeguards": [
        {"name": "Lights", "relies_on": ["UPS 1"]},
        {"name": "Barriers", "relies_on": ["ups1"]},
        {"name": "Lookout", "relies_on": ["Ann"]}
      ],
      "supports": [{"name": "UPS 1"}, {"name": "Ann"}]}
      `

    write_file(file, contents)
    shown = screen(open())
    expect shown.contains("2 of 3  TWO FAILURES?")
    expect shown.contains("Pairs of failures (1): UPS 1 + Ann")
  })
}

test "it says so if there's no terminal, or no folder" {
  on_machine(() => {
    result = run_command("line")
    expect result.exit_code == 1 and result.stderr.contains("can't use the terminal")
    expect run_command("").exit_code == 2
    expect run_command(file).stderr.contains("can't read the review")
  })
}
