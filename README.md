# Safeguards That Fail Together

A full-screen terminal program for checking a claim of three separate protections against each hazard. You mark which safeguards address which hazards, and which *supports* they rely on, such as power supplies, sensors and people. It finds every single failure and pair of failures that would leave a hazard unguarded.

```
 1 Hazards  2 Dependencies  3 Supports  4 Report                           Saved
Safeguards 1–8 of 10 →     ┌ Train stop
 ● shares no support       │  ┌ Cab warning
 ◐ shares a support        │  │  ┌ Driver's vigilance
 ? unassessed              │  │  │  ┌ Road lights
 × out for maintenance     │  │  │  │  ┌ Barriers
                           │  │  │  │  │  ┌ Obstacle radar
                           │  │  │  │  │  │  ┌ Lookout
                           │  │  │  │  │  │  │  ┌ Line blockage
Hazards ↓                  │  │  │  │  │  │  │  │  Independent, verdict
Signal passed at danger    ●  ◐  ◐  ·  ·  ·  ·  ·  2 of 3  TWO FAILURES
Crossing collision         ·  ·  ·  ◐  ◐  ◐  ·  ·  1 of 3  ONE FAILURE
Track worker struck        ·  ·  ·  ·  ·  ·  ●  ●  2 of 3  TWO FAILURES
Buffer overrun             ●  ·  ●  ·  ·  ·  ·  ·  3 of 3  HOLDS
```

## Running it

    stet build
    cp -r example tmp/crossing
    tmp/main tmp/crossing

The argument is a folder that holds one review. Name a new folder to start an empty one. Each change is saved to `review.json` there within a moment, and `s` saves the report beside it as `weak-spots.txt`.

In the example, press Down and then Enter to see how the crossing's three safeguards all lead back to the mains feeder. Press Esc and then `m` to take the train stop out for maintenance, and the signal drops to ONE FAILURE.

| Key | What it does |
|-|-|
| `1` | Opens the table of hazards against safeguards |
| `2` | Opens the table of what each safeguard relies on |
| `3` | Opens the table of what each support relies on |
| `4`, Enter | Opens the report, at its top or at the hazard under the cursor |
| Arrows, Page Up, Page Down, Home, End | Move |
| Space | Marks a cell, or clears it |
| `a`, `r`, `d` | Adds, renames or deletes a row. The capitals do the same for a column |
| `m` | Takes a safeguard out for maintenance, or puts it back |
| `n` | Says that a safeguard relies on nothing, in table 2 |
| `u`, `s`, `?`, `q` | Undoes a change, saves the report, shows help, quits |

Two names are the same if they match once case and all spaces are ignored, whether they're typed or read from the file. So "650V feeder" can't be added beside "650 V feeder", and a mark in the file may use either. Punctuation and other spellings make names different, and **the program can't tell when those mean one thing.** If you list both "650 V feeder" and "650-V feeder", it takes them for two supports, and the safeguards on them can look independent.

A safeguard is *counted* only if it's in service and its dependencies are filled in. A hazard gets the first of these verdicts that fits:

| Verdict | Meaning |
|-|-|
| UNGUARDED | No safeguard is in service |
| UNASSESSED | None of the safeguards in service has been assessed |
| ONE FAILURE | One support's failure removes every counted safeguard |
| TWO FAILURES | A pair of failures does |
| UNDER THREE | No pair does, but fewer than three safeguards are independent |
| HOLDS | No pair does, and at least three are independent |

The report lists the worst hazards first. UNGUARDED and UNASSESSED share the first rank, since neither has a counted safeguard, and the other verdicts follow in the order above. Within a rank, hazards keep their order from table 1.

"2 of 3" means that three safeguards are marked, and that two of the counted ones, but no more, have no support in common. The count stops at three, so "3+" means that there may be more.

## What's proved
For any tables, with chains of supports of any length, and circles:
- The single failures and pairs that are found for a hazard are exactly those that remove all of its counted safeguards, leaving out a pair if one half is enough.
- A safeguard is counted just when it's marked for the hazard, in service and assessed.
- No two safeguards that are counted as independent share a support, even indirectly. If one, two or three independent ones exist, that many are counted.
- A hazard that HOLDS has three protections that share nothing. One that HOLDS or is UNDER THREE survives every pair of failures, and one that takes TWO FAILURES survives every single failure.
- The findings always belong to the tables that they're kept with, so they can't fall behind a change.
- The order that's worked out for the report has every hazard once, by rank and then as in table 1. A hazard with no counted safeguard is never below one that has one.
- Marking an unassessed safeguard for a hazard never changes that order, and taking a safeguard out for maintenance never gives a hazard a better rank.
- No edit and no file gives two entries of one kind names that compare as the same. Which names do so is only tested.

## What's only tested
- The choice among the other verdicts, the list of shared supports, and the chains that explain them.
- That the screen and the report show the findings, and which safeguards are unassessed or out.
- That the report prints the hazards in the order that was worked out, and that the four verdicts from ONE FAILURE on each have a rank of their own.
- That comparing names ignores case and spaces but not punctuation or accents, that a new name is accepted, and that a mark in the file finds its entry.
- The keys, undo, and that an edit leaves the other marks with their names.
- Saving and loading, with a full disk, power cuts, signals and two copies of the program on one review.
- Speed. With 400 each of hazards, safeguards and supports, a change took about 20 ms, and with 2,000 of each about 0.4 s.

Names, and a file that was edited by hand, are checked as they're read.

## The code
| In src/ | What it has |
|-|-|
| review | The tables, and the edits to them |
| reliance, failures, independence | Indirect dependence, the search for failures, and the count |
| analysis | Each hazard's finding and verdict, and the claims about them |
| ranking | The order of the hazards in the report, and the claims about it |
| report, details | The findings in words |
| app, view, dialogs, tables, grid | The interface |
| saved, folder, main | The file's format, saving and starting |
