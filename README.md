# Safeguards That Fail Together

This is a full-screen terminal program for a safety reviewer who has to check a claim of three separate protections against each hazard. You mark which safeguards address which hazards, and which *supports* they rely on, such as power supplies, sensors and people. The program finds every single failure and pair of failures that would leave a hazard unguarded, and saves a report of them.

## Your first review
Suppose that a proposal says that lights, barriers and a lookout each protect a level crossing. Build the program, and name a new folder to hold the review.

    stet build
    tmp/main tmp/first

The keys `1`, `2` and `3` open its three tables. A small `a` adds a row, a capital `A` adds a column, and Space marks the cell under the cursor. Press Enter after each name.

1. **Enter the hazard.** Press `a` and type `Crossing collision`.
2. **Enter its safeguards.** Press `A`, type `Lights`, and press Space to mark it for the hazard. Do the same for `Barriers` and `Lookout`. The hazard is UNASSESSED, since you haven't said what they rely on.
3. **Say what each safeguard relies on.** Press `2`. On the row for Lights, press `A`, type `Relay room` and press Space. Press Down, and give Barriers `Mains` in the same way. Press Down, and give Lookout `Ann`.
4. **Say what each support relies on.** Press `3`. Press Right and Space to say that the relay room relies on the mains. Press Down and `n` to say that the mains rely on nothing, and Down and `n` again for Ann.
5. **Read the verdict.** Press `1`. The lights and the barriers both lead back to the mains, so only two of the three safeguards are independent.

       Crossing collision         ◐  ◐  ●  2 of 3  TWO FAILURES

6. **Try some maintenance.** Press `m` to take the lookout out of service, and the verdict drops to ONE FAILURE. Press `m` again to put it back.
7. **Save the report.** Press `s`, and then `q` to quit.

Each change was saved to `review.json` in that folder within a moment, and the same command opens it again. The report is beside it, in `weak-spots.txt`. After a line with the time, it says this:

```
1 hazard: TWO FAILURES (1)
Checked: every failure of one or two of 3 listed supports.

Crossing collision: TWO FAILURES
  Independent, 2 of 3: Lights; Lookout
  Pairs of failures that remove every counted safeguard:
    Mains (Lights; Barriers) + Ann (Lookout)
  Shared supports that remove some of them:
    Mains
      Lights → Relay room → Mains
      Barriers → Mains
  The other supports in those pairs:
    Ann
      Lookout → Ann
```

### A larger example
The folder example/ has a review with four hazards. Open a copy of it.

    cp -r example tmp/crossing
    tmp/main tmp/crossing

```
 1 Hazards  2 Dependencies  3 Supports  4 Report                           Saved
Safeguards 1–8 of 10 →     ┌ Train stop
 ● shares no support       │  ┌ Cab warning
 ◐ shares a support        │  │  ┌ Driver's vigilance
 ? unassessed              │  │  │  ┌ Road lights
 × out for maintenance     │  │  │  │  ┌ Barriers
                           │  │  │  │  │  ┌ Obstacle radar
                           │  │  │  │  │  │  ┌ Lookout
                           │  │  │  │  │  │  │  ┌ Line blockage
Hazards ↓                  │  │  │  │  │  │  │  │  Independent, verdict
Signal passed at danger    ●  ◐  ◐  ·  ·  ·  ·  ·  2 of 3  TWO FAILURES
Crossing collision         ·  ·  ·  ◐  ◐  ◐  ·  ·  1 of 3  ONE FAILURE
Track worker struck        ·  ·  ·  ·  ·  ·  ●  ●  2 of 3  TWO FAILURES
Buffer overrun             ●  ·  ●  ·  ·  ·  ·  ·  3 of 3  HOLDS
```

Press Down and then Enter to see how the crossing's three safeguards all lead back to the mains feeder. Press Esc and then `m` to take the train stop out for maintenance, and the signal drops to ONE FAILURE.

## The keys
| Key | What it does |
|-|-|
| `1` | Opens the table of hazards against safeguards |
| `2` | Opens the table of what each safeguard relies on |
| `3` | Opens the table of what each support relies on |
| `4`, Enter | Opens the report, at its top or at the hazard under the cursor |
| Arrows, Page Up, Page Down, Home, End | Move |
| Space | Marks a cell, or clears it |
| `b` | Puts a support in set A of its row, in table 2 or 3. Further presses move it to B, to C and to a plain mark |
| `a`, `r`, `d` | Adds, renames or deletes a row. The capitals do the same for a column |
| `m` | Takes a safeguard out for maintenance, or puts it back |
| `n` | Says that a safeguard in table 2, or a support in table 3, relies on nothing, or takes that back |
| `l` | Loads the latest version of the file, in a table or the report |
| `u`, `s`, `?`, `q` | Undoes a change, saves the report, shows help, quits |

## Reading the verdicts
A safeguard or a support is *unassessed* until its row has a mark, or you press `n` on it, and it has a ? before its name. A safeguard is *counted* only if it's assessed and in service. A hazard gets the first of these verdicts that fits:

| Verdict | Meaning |
|-|-|
| UNGUARDED | No safeguard is in service |
| UNASSESSED | None of the safeguards in service has been assessed |
| ONE FAILURE | One support's failure removes every counted safeguard |
| TWO FAILURES | A pair of failures does |
| UNDER THREE | No pair does, but fewer than three safeguards are independent |
| HOLDS | No pair does, and at least three are independent |

"2 of 3" means that three safeguards are marked, and that two of the counted ones, but no more, have no support in common. The count stops at three, so "3+" means that there may be more.

The report lists the worst hazards first. UNGUARDED and UNASSESSED share the first *rank*, and the other verdicts follow in the order above. Within a rank, hazards keep their order from table 1.

A safeguard that relies on an unassessed support is still counted, so that no known weak spot is hidden. But TWO FAILURES, UNDER THREE or HOLDS is *provisional* if the rank would be worse with all such safeguards left out. It keeps its rank, but is written with a ?, as in "HOLDS?", and is totaled separately. The top of the report lists every unassessed support, and under each hazard are those that its counted safeguards rely on, directly or not.

## Backups
A row of table 2 or 3 can have three *sets* of backups, A, B and C. For "Mains or Battery", press `b` on both. A safeguard or a support is lost when any plain mark in its row is lost, or every member of any one set. In `review.json` the sets are a row's `one_of`, as in `"one_of": [["Mains", "Battery"], [], []]`, and their members aren't in `relies_on`.

A set isn't counted if it has only one member, or if a member relies on the set's own row, directly or not, by marks of any sort. It keeps its letter, but its members act as plain marks. The top of the report lists the sets that aren't counted, and the counted ones that one failure defeats.

A member is still relied on. So the independent count, ◐, ○, the shared supports and the unassessed ones all go as if every mark were plain, and three safeguards that each have "Mains or its own cell" count as one. In a chain, ⇢ is a step through a counted set, and "(backed up)" means that the support's failure alone doesn't remove the safeguard.

## The files
**The report** is only written by `s`. Any change or undo then puts it behind the tables until `s` next succeeds, and "Report behind" shows on the top line, with a message at the end. At the start and after a load, a report is behind if it can't be read, or if it differs from what `s` would write, past its first line. If there's no report, nothing is behind.

**If someone else changes or removes `review.json`,** or it can't be read, "Saved" gives way to OUT OF DATE within two seconds, and their file is left alone. The warning goes if the same bytes come back. While a change of yours can't be saved, NOT SAVED shows instead.

**To load their version,** press `l`, since nothing loads by itself. It replaces what's on the screen, with nothing merged, and undo goes back no further. If the file has been removed, can't be read or would be refused at the start, `l` says why, and the tables stay as they were.

**Your own version goes to a copy,** `unsaved-TIME.json` in the same folder, if you've changed anything since the start or the last load. That happens at two times:
- It's made before a load, and `l` loads nothing if it can't be. The status line names it.
- It's made as the program ends, if the last save fails or the file no longer holds what was saved. Whether or not that copy can be written, the exit code is then 1, unless a signal ended the program.

A message at the end names each copy, and no copy ever replaces another. If the folder has any, the status line at the start says "Unsaved work in this folder: " with the latest one's name, and how many more there are. The program never opens, changes or removes them, so that notice comes back until you move or delete them.

## Known limits
### Ways of stopping that can lose work
The last save comes before the screen closes. Once it has begun, no further Ctrl-C, signal or closed terminal stops it, and a terminal that's paused or frozen doesn't hold it up after a signal. These gaps remain:
- After SIGKILL, a power cut, a crash, running out of memory, or any fatal signal but SIGTERM, SIGHUP, SIGINT and SIGQUIT, there's no last save and no copy. You lose what isn't in the file, which is the last moment's changes, or all that's under NOT SAVED or OUT OF DATE.
- If one of those four signals, or closing the terminal, is what first asks the program to stop, it has five seconds. A very slow change or a very slow disk can use them up. After `q` or Ctrl-C there's no limit, once the program has read the key.
- If neither the file nor a copy can be written, as on a full disk, the review is printed. That's lost if the terminal has closed or is taking no output, and a further signal can cut it short.
- Keys that the program hasn't yet read when a signal comes, or the terminal closes, are dropped. It reads none while it's waiting for a stuck terminal.
- If the terminal stops taking output just as Ctrl-Z suspends the program, or before `fg` has brought it back, the program waits there, and a signal can end it with no last save.

### What the verdicts can miss
- Two names are the same if they match once case, spaces and invisible characters are ignored, so "650V feeder" can't be added beside "650 V feeder", and a mark in the file may use either. **The program can't tell when other spellings mean one thing.** If you list "650-V feeder" too, it takes that for a second support, and the safeguards on the two can look independent.
- Only listed supports fail, so one safeguard can rank as safer than two. A lone safeguard that relies on nothing is UNDER THREE with no weak spot listed, and comes after a hazard that has two independent ones and takes TWO FAILURES. To check a safeguard's own hardware, list that as a support.
- Two supplies can never hold each other up, even if each really could feed the other. The report then shows more weak spots than there may be.

### Files and the screen
- Two windows of this program take turns to save, but an editor's save in the instant of the program's own can be lost. The check before a report takes no turn, so it misses a save by anyone in that instant.
- The program can't tell whether someone else's version includes your changes, so it makes a copy even then.
- A report that someone else saves or removes isn't noticed until the next start or load.
- `review.json` can't be a symbolic link, though its folder can. A link within the folder opens, but every change gets NOT SAVED and goes to a copy at the end, and a link that leads out of it is refused at the start.
- Copies and the report don't take the review's permissions, so others may be able to read them even if they can't read `review.json`.
- When someone else has changed the file, OUT OF DATE says to press `l` and NOT SAVED says to quit, though either keeps your changes in a copy. "Already up to date." stays on the status line under a later OUT OF DATE, until the next key.
- A long column name is cut off at 80 by 24, so names that differ only at the end can look the same. The panel names a column only once the row relies on it.

### Time and memory
These were measured by hand, with the same number of hazards, safeguards and supports.
- With a few marks in most rows, a change took about 20 ms with 400 of each, and 0.3 s with 2,000. Starting or loading took 20 ms and 0.4 s, and comparing a saved report added 0.03 s with 2,000.
- A change's time grows with the cube of the safeguards that are marked for one hazard. With all 400 marked for every hazard, and two supplies between them, it took 10 s. Unassessed supports added 20% to sparse tables, and up to 70% to dense ones.
- The cost of sets grows with the cube of the entries. With a set in a quarter of the rows, a change took 15 to 90 ms with 400 of each, and up to 0.8 s in a review built to have 16 million pairs. With 2,000, it took 0.7 s and 0.5 GB where most supports had one mark, and 3.5 s and 1.8 GB where they had three.
- Long chains of supports make a huge report, since each support on a chain gets its own chain in full. With 400 hazards, a circle of 30 supports gave 12 MB, and a line of 400 gave 618 MB and took 2 GB of memory.
- Undo's memory has no limit. With 400 of each, 2,000 changes took the program from 7 MB to 430 MB.

## What's proved
These hold for any tables, with chains of supports of any length, circles and sets. The proofs are about calls that return, so they don't rule out a crash, or running out of memory or time, and **they don't show that your work survives every exit.**

**The findings**
- The single failures and pairs that are found are exactly those that remove all of a hazard's counted safeguards, by the rules for sets above. A pair is left out if one half is enough.
- No two safeguards that are counted as independent share a support, even indirectly. If one, two or three independent ones exist, that many are counted.
- Each hazard gets the verdict, the ? and the place in the report's order that the rules above give it. So one that HOLDS has three protections that share nothing, and survives every pair of failures.
- The lists of counted, out and unassessed safeguards are exact. So are those of shared and unassessed supports, and of the failures that defeat a set.
- A chain follows only marks that you made. If the support's failure alone removes the safeguard, each step goes to something lost.
- The sign that's chosen for a cell agrees with its mark and, in tables 1 and 2, with the findings. A name has a ? just when it's unassessed, and a × just when it's out.
- The findings, and a report that's open, always belong to the tables as they stand.

**What can't mislead you**
- Sets never change the independent count, or rank a hazard worse than plain marks would. With no sets, failures remove just the safeguards that rely on them.
- Supports that rely on each other, by marks of any sort, fail together.
- Marking an unassessed safeguard for a hazard never changes its rank or the order.
- Filling in the rows of unassessed supports never changes a verdict that has no ?, nor gives it one.
- Taking a safeguard out never gives a hazard a better rank, or just takes the ? off its verdict.

**The edits**
- Each edit changes only what it's meant to, and undo brings back the review as it was before the latest one. Moving about, or a name that's refused, changes nothing.
- No edit and no file gives a row the same mark twice, one support in two sets, both marks and "relies on nothing", or a mark for itself.
- A name is accepted just when it isn't blank, has no control characters, and doesn't compare as the same as another of its kind.

**Saving and loading.** Here the file is *ours* if it still holds what this program last read, wrote or tried to write.
- Every entry, state, mark and set is in what's written, and a file that's accepted is read in full. Nothing is shown or saved if the file couldn't be read.
- After a change, only a successful save of that review, or a load, counts it as saved again. A save that fails is recorded for the screen.
- A save replaces the file only if it's ours. `s` writes the report on the tables as they stand, and only if the file was just found to be ours.
- Each look at the file sets OUT OF DATE just when it isn't ours or can't be read. Only a look, a successful save or a load clears that.
- If you've changed anything, the program saves once more as it ends, unless the review is saved and the file is still ours. If that fails, the review goes to a copy under a free name, or else is printed, and `main` returns 1.
- A load takes a whole file that the start would accept, or else leaves the review alone. It copies your changes first, and writes nothing else. The findings are then those of a fresh start, and each cursor keeps its place.
- The saved report is compared with the tables at the start and after a load. Any change puts it behind, and it stays so until `s` succeeds or a load compares it again.

## What's only tested
- **The words and the screen.** The proofs stop at the findings and the signs. Tests compare every line of the report, the three tables and their panels with a plain model, on drawn reviews of up to 12 hazards, 12 safeguards and 24 supports. That includes the printed order, the lists of backups, and that each chain is a shortest one. A second model, in Python, checks the built program's report with 400 of each, and that a change with sets takes under a second.
- **The keys.** Drawn sessions check which edit each key asks for, that it picks the entry under the cursor, and that the screen keeps up.
- **Names.** Tests check which names count as blank or as the same, for every character, and that a name is stored with its spacing tidied.
- **The file's text.** Tests check which files are used, that a valid one is accepted, and that a review reads back from JSON as it was saved.
- **Saving and loading as the program runs.** Tests check that a change is saved and the file is looked at, and how soon, that "Saved" and the warnings tell the truth, and that `l` does load a good file or says why not. They use a full disk, half-finished saves, power cuts, edits by hand and two windows on one review.
- **Stopping.** Drawn sessions check that signals let the last save run, in any series and on a slow disk. The built program is also stopped twice, in two windows at once, and on real terminals that are paused or frozen.
- **Copies.** Tests check that another name is tried when one is taken, with up to five windows at once, and that the start and the end name the right copies.
- **"Report behind".** Drawn sessions check whether a file's text matches the report, and that the words and the message show when they should.

Some things are checked as the program runs. Names and files are checked as they're read. Each edit checks that its row and column exist, and that it isn't marking a support for itself. That a removed safeguard has a chain to show how is checked each time one is shown.

## The code
| In src/ | What it has |
|-|-|
| review, dependencies, sets | The tables, a row of table 2 or 3, its sets, and the edits to them |
| edits | What each edit may change, for the claims |
| reliance, independence | Indirect dependence, and the count |
| needs | Which sets are counted |
| loss, loss_lemmas | What one failure or two take and remove, and the facts about that for the proofs |
| failures | The search for a hazard's single failures and pairs |
| analysis | Each hazard's finding and verdict, and the claims about them |
| verdicts | The table of verdicts as a claim, and its proof |
| provisional | Which verdicts take a ?, and the claims about it |
| ranking | The order of the hazards in the report, and the claims about it |
| backups | The claims that sets do no harm |
| chains | The chain that explains each dependence |
| report, details | The findings in words |
| app, view, dialogs, tables, grid | The interface |
| saved, folder | The file's format, and the folder that holds it |
| main, state, event_loop | Starting, and running the view |
| saving, looking, loading, saved_report | Keeping the screen and the files in step |
| stopping, output, last_save, messages | Ending without losing work, and saying where it is |

Each subject's tests are in the .tests file of its name. Their helpers are in machine.tests, which runs the whole program on a simulated machine, screens.tests and samples.tests. model.tests is the plain model. The scripts in test/ run the built program, and those in Python all use driver.py.
