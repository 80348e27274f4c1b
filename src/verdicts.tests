// The verdicts and their order, in the whole program's screens and saved report.
import server/scenarios { HostProcess, write_file }
import ./machine {
  file, headings, on_machine, open, open_review, press, quit, save_report_of, screen, screen_after,
}
import ./samples { review_of }
import ./screens { down, end, right }

with scenarios

// Checks the total and the hazards' headings, in the report on the screen and in its file.
fn expect_verdicts(process: HostProcess, total: Str, order: [Text]) {
  for report in [screen_after(process, "4"), save_report_of(process)] {
    expect headings(report) == order and report.contains(total)
  }
}

// The unassessed supports that a report names at its top, and then under each hazard.
fn unassessed_in(report: Str) -> List<Text> {
  report.split_text("\n\n")[1..].map(part => {
    line = part.lines().filter_map(each => each.trim().strip_prefix("Unassessed supports: "))
    line.join("")
  })
}

// Opens a file from before a support could rely on nothing.
fn open_old_file() -> HostProcess {
  write_file(file, `
    {"hazards": [{"name": "Collision", "safeguards": ["Lights", "Barriers", "Radar"]}],
    "safeguards": [
      {"name": "Lights", "relies_on": ["Controller"]},
      {"name": "Barriers", "relies_on": ["Motor"]},
      {"name": "Radar", "relies_on": ["Head"]}
    ],
    "supports": [
      {"name": "Controller", "relies_on": []},
      {"name": "Motor", "relies_on": []},
      {"name": "Head", "relies_on": []},
      {"name": "Mains", "relies_on": []}
    ]}
    `)
  open()
}

test "hazards with no counted safeguard head the report, in the table's order" {
  on_machine(() => {
    review = review_of(
      ["Derailment: Trap", "Collision: Lights, Siren", "Flood"],
      ["Trap: Mains", "Lights: Mains"],
    )

    process = open_review(review)
    expect_verdicts(process, "3 hazards: UNGUARDED (1), ONE FAILURE (2)", [
      "Flood: UNGUARDED",
      "Derailment: ONE FAILURE",
      "Collision: ONE FAILURE",
    ])

    press(process, "{down}{right}m", "Lights is out for maintenance.")
    expect_verdicts(process, "3 hazards: UNGUARDED (1), UNASSESSED (1), ONE FAILURE (1)", [
      "Collision: UNASSESSED",
      "Flood: UNGUARDED",
      "Derailment: ONE FAILURE",
    ])

    press(process, "{right} ", "UNGUARDED (2)")  // This clears Siren's mark for Collision.
    expect_verdicts(process, "3 hazards: UNGUARDED (2), ONE FAILURE (1)", [
      "Collision: UNGUARDED",
      "Flood: UNGUARDED",
      "Derailment: ONE FAILURE",
    ])
  })
}

test "a hazard in an old file only HOLDS once its supports have been assessed" {
  on_machine(() => {
    var process = open_old_file()
    expect screen(process).contains("3 of 3  HOLDS?")
    expect_verdicts(process, "1 hazard: HOLDS? (1)", ["Collision: HOLDS?"])
    expect unassessed_in(save_report_of(process))
      == ["Controller; Motor; Head; Mains", "Controller; Motor; Head"]

    press(process, "3n{down}n{down}n1", "1 hazard: HOLDS (1)")
    if each(false, true) {
      expect quit(process) == 0
      process = open()
    }

    expect screen(process).contains("3 of 3  HOLDS") and not screen(process).contains("HOLDS?")
    expect not screen(process).contains("Unassessed supports")
    expect unassessed_in(save_report_of(process)) == ["Mains", ""]
  })
}

test "tracing each support back to the mains turns HOLDS? into ONE FAILURE" {
  on_machine(() => {
    process = open_old_file()
    press(process, "3n{down}n{down}n1", "1 hazard: HOLDS (1)")

    press(process, "3\x1b[5~{end} 1", "3 of 3  HOLDS?")  // Page Up and End go to the top right.
    expect screen(process).contains("Unassessed supports: Mains ")
    press(process, "3n", "Clear its marks first.")

    press(process, "{down} 1", "2 of 3  TWO FAILURES?")
    expect screen(process).contains("Pairs of failures (1): Head + Mains ")

    press(process, "3{down} 1", "1 hazard: ONE FAILURE (1)")
    expect screen(process).contains("1 of 3  ONE FAILURE")
    expect unassessed_in(save_report_of(process)) == ["Mains", "Mains"]

    press(process, "3Dy1", "3 of 3  HOLDS?")
    expect screen(process).contains("Unassessed supports: Controller; Motor; Head ")
    press(process, "u", "1 of 3  ONE FAILURE")
  })
}

test "a verdict only has a ? if it needs a safeguard on an unassessed support" {
  on_machine(() => {
    review = review_of(
      [
        "Flood: Lights, Horn, Lookout, Call",
        "Collision: Lights, Horn, Call",
        "Runaway: Lights, Call",
      ],
      ["Lights: Mains", "Horn: Battery", "Lookout: Ann", "Call: Radio"],
      unassessed: ["Radio"],
    )

    process = open_review(review)
    expect screen(process).contains("3+ of 4 HOLDS") and not screen(process).contains("4 HOLDS?")
    var report = save_report_of(process)
    expect headings(report) == ["Runaway: TWO FAILURES?", "Flood: HOLDS", "Collision: HOLDS?"]
    expect unassessed_in(report) == ["Radio", "Radio", "Radio", "Radio"]
    for text in [report, screen(process)] {
      expect text.contains("3 hazards: TWO FAILURES? (1), HOLDS? (1), HOLDS (1)")
    }

    press(process, "{right}{right}m", "3 of 4  HOLDS?")
    press(process, "{right}m", "2 of 4  TWO FAILURES")
    expect not screen(process).contains("FAILURES?")
    report = save_report_of(process)
    expect report.contains("3 hazards: ONE FAILURE (1), TWO FAILURES (2)")
    expect unassessed_in(report) == ["Radio", "", "", ""]
  })
}
