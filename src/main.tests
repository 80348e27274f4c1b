// Starting: README.md's first review, the command line, and which files are accepted.
import server/scenarios { read_file, run_command, write_file }
import ./machine { file, hazards_in, on_machine, open, press, quit, screen, screen_after }
import ./screens { down, right, row, single_spaced }

with scenarios

const readme: [u8] = embed "../README.md"

test "the first review in README.md runs as shown" {
  on_machine(() => {
    process = open("first")
    press(process, "aCrossing collision\r", "UNGUARDED")
    press(process, "ALights\r ABarriers\r ALookout\r ", "0 of 3  UNASSESSED")
    process.type_text("2ARelay room\r {down}AMains\r {down}AAnn\r ")
    process.type_text("3{right} {down}n{down}n")
    shown = row(screen_after(process, "1"), "Crossing collision")
    expect shown == "Crossing collision ◐ ◐ ● 2 of 3 TWO FAILURES"
    expect readme.utf8_lossy().lines().any(line => single_spaced(line) == shown)

    press(process, "m", "1 of 3  ONE FAILURE")
    press(process, "ms", "Saved the report")
    expect quit(process) == 0 and hazards_in("first/review.json") == ["Crossing collision"]
    report = (read_file("first/weak-spots.txt") else "").cut_text("\n\n").1 else panic("it's empty")
    expect readme.utf8_lossy().contains("```\n{report}```")
  })
}

// A file in which Lights' row and Mains' have these fields, each after a comma.
fn file_with_sets(lights: Str, mains: Str = "") -> Text {
  `{"hazards": [], "safeguards": [{"name": "Lights"`
    + lights
    + `}], "supports": [{"name": "Mains"`
    + mains
    + `}, {"name": "Battery"}]}`
}

test "a file's second list is set B" {
  on_machine(() => {
    write_file(file, file_with_sets(`, "one_of": [[], ["battery", "Mains"]]`))
    expect row(screen_after(open(), "2"), "Lights") == "Lights B B"
  })
}

test "a file with a mistake in its sets is refused, and left alone" {
  on_machine(() => {
    contents = each(
      file_with_sets(`, "one_of": [["Mains", "Battery"], [], [], []]`),
      file_with_sets(`, "one_of": [["Mains", "Battery"], ["Mains"]]`),
      file_with_sets(`, "one_of": [["Mains", "Battery"]], "relies_on": ["Mains"]`),
      file_with_sets(`, "one_of": [["Mains", "Cell"]]`),
      file_with_sets("", `, "one_of": [["Mains", "Battery"]]`),
      file_with_sets(`, "one_of": [["Mains"]], "relies_on_nothing": true`),
    )

    write_file(file, contents)
    result = run_command("line")
    expect result.exit_code == 1 and result.stderr.contains(`review.json isn't valid: the `)
    expect read_file(file) == contents
  })
}

test "a file that isn't a review is left alone" {
  on_machine(() => {
    write_file(file, "shopping list")
    result = run_command("line", has_terminal: true)
    expect result.exit_code == 1 and read_file(file) == "shopping list"
    expect run_command("line").stderr.contains("review.json isn't valid")
  })
}

test "a file that lists one name in two spacings is refused, and left alone" {
  on_machine(() => {
    (contents, reason) = each(
      (
        `{"hazards": [], "safeguards": [], "supports": [{"name": "UPS 1"}, {"name": "UPS1"}]}`,
        `the support "UPS1": UPS 1 is already listed.`,
      ),
      (
        `{"hazards": [], "safeguards": [{"name": "Look out"}, {"name": "Lookout"}], "supports": []}`,
        `the safeguard "Lookout": Look out is already listed.`,
      ),
    )

    write_file(file, contents)
    result = run_command("line")
    expect result.exit_code == 1 and result.stderr.contains(reason)
    expect read_file(file) == contents
  })
}

test "a file in which a support has both a mark and relies_on_nothing is refused, and left alone" {
  on_machine(() => {
    contents = `
      {"hazards": [], "safeguards": [], "supports": [
        {"name": "Relay", "relies_on": ["Mains"], "relies_on_nothing": true},
        {"name": "Mains"}
      ]}
      `

    write_file(file, contents)
    result = run_command("line")
    expect result.stderr.contains(`the support "Relay" has both relies_on and relies_on_nothing`)
    expect result.exit_code == 1 and read_file(file) == contents
  })
}

test "a mark in the file finds its support in another spacing" {
  on_machine(() => {
    contents = `
      {"hazards": [{"name": "Collision", "safeguards": ["Lights", "Barriers", "Lookout"]}],
      "safeguards": [
        {"name": "Lights", "relies_on": ["UPS 1"]},
        {"name": "Barriers", "relies_on": ["ups1"]},
        {"name": "Lookout", "relies_on": ["Ann"]}
      ],
      "supports": [{"name": "UPS 1"}, {"name": "Ann"}]}
      `

    write_file(file, contents)
    shown = screen(open())
    expect shown.contains("2 of 3  TWO FAILURES?")
    expect shown.contains("Pairs of failures (1): UPS 1 + Ann")
  })
}

test "it says so if there's no terminal, or no folder" {
  on_machine(() => {
    result = run_command("line")
    expect result.exit_code == 1 and result.stderr.contains("can't use the terminal")
    expect run_command("").exit_code == 2
    expect run_command(file).stderr.contains("can't read the review")
  })
}
