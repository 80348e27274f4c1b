# Safeguards That Fail Together

A full-screen terminal program for checking a claim of three separate protections against each hazard. You mark which safeguards address which hazards, and which *supports* they rely on, such as power supplies, sensors and people. It finds every single failure and pair of failures that would leave a hazard unguarded.

```
 1 Hazards  2 Dependencies  3 Supports  4 Report                           Saved
Safeguards 1–8 of 10 →     ┌ Train stop
 ● shares no support       │  ┌ Cab warning
 ◐ shares a support        │  │  ┌ Driver's vigilance
 ? unassessed              │  │  │  ┌ Road lights
 × out for maintenance     │  │  │  │  ┌ Barriers
                           │  │  │  │  │  ┌ Obstacle radar
                           │  │  │  │  │  │  ┌ Lookout
                           │  │  │  │  │  │  │  ┌ Line blockage
Hazards ↓                  │  │  │  │  │  │  │  │  Independent, verdict
Signal passed at danger    ●  ◐  ◐  ·  ·  ·  ·  ·  2 of 3  TWO FAILURES
Crossing collision         ·  ·  ·  ◐  ◐  ◐  ·  ·  1 of 3  ONE FAILURE
Track worker struck        ·  ·  ·  ·  ·  ·  ●  ●  2 of 3  TWO FAILURES
Buffer overrun             ●  ·  ●  ·  ·  ·  ·  ·  3 of 3  HOLDS
```

## Running it

    stet build
    cp -r example tmp/crossing
    tmp/main tmp/crossing

The argument is a folder that holds one review. Name a new folder to start an empty one. Each change is saved to `review.json` there within a moment, and `s` saves the report beside it as `weak-spots.txt`.

Only `s` writes the report. While it's behind the tables, the top line says "Report behind", and so does a message at the end, which doesn't change the exit code. At the start and after a load, a report is behind if it can't be read, or if, past its first line, it differs from what `s` would write. After that, any change or undo puts it behind until `s` next succeeds. If there was no report, nothing is behind until `s` has made one. **A report that someone else saves or removes isn't noticed until the next start or load.**

If someone else changes or removes `review.json`, or it can't be read, "Saved" gives way to OUT OF DATE within two seconds. Their file is left alone. The warning goes if the same bytes come back. While a change of yours can't be saved, NOT SAVED shows instead.

Press `l` to load what the file now holds, in place of what's on the screen. Nothing is merged, nothing loads without the key, and undo goes back no further. If the file has been removed, can't be read or would be refused at the start, `l` says why, and the tables stay as they were.

If you've changed anything since the start or the last load, `l` first copies your version to `unsaved-TIME.json` in the same folder, and loads nothing if it can't. The status line names the copy, and so does a message when the program ends. That alone doesn't change the exit code.

The program looks once more as it ends, after a signal too. If you changed anything since the start or the last load, and the file no longer holds what was saved, your version goes to `unsaved-TIME.json` in the same folder, a message names it, and the exit code is 1, or the signal's. **It can't tell whether their version includes your changes, so it makes the copy even then, here and before a load.** If you changed nothing, it makes no copy.

No copy ever replaces another, however many windows make one at once. If the folder has any copies, the status line at the start says "Unsaved work in this folder: " with the latest one's name, and how many more there are, until the first key. The program never opens, changes or removes them, so the notice comes back until you move or delete them. If the folder can't be listed, there's no notice.

The last save comes before the screen closes. Once it has begun, no further Ctrl-C, signal or closed terminal stops it, and a terminal that's paused or frozen doesn't hold it up after a signal. **These ways of stopping can still lose work:**
- SIGKILL, a power cut, a crash, running out of memory, or any fatal signal but SIGTERM, SIGHUP, SIGINT and SIGQUIT. There's then no last save and no copy, so you lose what isn't in the file: the last moment's changes, or all that's under NOT SAVED or OUT OF DATE.
- If one of those four signals, or closing the terminal, is what first asks the program to stop, it has five seconds. A very slow change or a very slow disk can use them up. After `q` or Ctrl-C there's no limit, once the program has read the key.
- If neither the file nor a copy can be written, as on a full disk, the review is printed. That's lost if the terminal has closed or is taking no output, and a further signal can cut it short.
- Keys that the program hasn't yet read when a signal comes, or the terminal closes, are dropped. It reads none while it's waiting for a stuck terminal.
- If the terminal stops taking output just as Ctrl-Z suspends the program, or before `fg` has brought it back, the program waits there, and a signal can end it with no last save.

In the example, press Down and then Enter to see how the crossing's three safeguards all lead back to the mains feeder. Press Esc and then `m` to take the train stop out for maintenance, and the signal drops to ONE FAILURE.

| Key | What it does |
|-|-|
| `1` | Opens the table of hazards against safeguards |
| `2` | Opens the table of what each safeguard relies on |
| `3` | Opens the table of what each support relies on |
| `4`, Enter | Opens the report, at its top or at the hazard under the cursor |
| Arrows, Page Up, Page Down, Home, End | Move |
| Space | Marks a cell, or clears it |
| `b` | Puts a support in set A of its row, in table 2 or 3. Further presses move it to B, to C and to a plain mark |
| `a`, `r`, `d` | Adds, renames or deletes a row. The capitals do the same for a column |
| `m` | Takes a safeguard out for maintenance, or puts it back |
| `n` | Says that a safeguard in table 2, or a support in table 3, relies on nothing, or takes that back |
| `l` | Loads the latest version of the file, in a table or the report |
| `u`, `s`, `?`, `q` | Undoes a change, saves the report, shows help, quits |

Two names are the same if they match once case, all spaces and invisible characters such as soft hyphens are ignored, whether they're typed or read from the file. So "650V feeder" can't be added beside "650 V feeder", and a mark in the file may use either. Punctuation and other spellings make names different, and **the program can't tell when those mean one thing.** If you list both "650 V feeder" and "650-V feeder", it takes them for two supports, and the safeguards on them can look independent.

A row of table 2 or 3 can have three *sets* of backups, A, B and C. For "Mains or Battery", press `b` on both. A safeguard or a support is lost when any plain mark in its row is lost, or every member of any one set. In `review.json` the sets are a row's `one_of`, as in `"one_of": [["Mains", "Battery"], [], []]`, and their members aren't in `relies_on`.

**A set isn't counted if it has only one member, or if a member relies on the set's own row,** directly or not, by marks of any sort. It keeps its letter, but its members act as plain marks. So two supplies can never hold each other up, even if each really could feed the other, and the report then shows more weak spots than there may be. The top of the report lists the sets that aren't counted, and the counted ones that one failure defeats.

A member is still relied on. So the independent count, ◐, ○, the shared supports and the unassessed ones all go as if every mark were plain, and three safeguards that each have "Mains or its own cell" count as one. In a chain, ⇢ is a step through a counted set, and "(backed up)" means that the support's failure alone doesn't remove the safeguard.

A support is *unassessed* until its row in table 3 has a mark, or you press `n` on it. It has a ? before its name in the tables. The top of the report lists them all, and under each hazard are those that its counted safeguards rely on, directly or not.

A safeguard is *counted* only if it's in service and its dependencies are filled in. A hazard gets the first of these verdicts that fits:

| Verdict | Meaning |
|-|-|
| UNGUARDED | No safeguard is in service |
| UNASSESSED | None of the safeguards in service has been assessed |
| ONE FAILURE | One support's failure removes every counted safeguard |
| TWO FAILURES | A pair of failures does |
| UNDER THREE | No pair does, but fewer than three safeguards are independent |
| HOLDS | No pair does, and at least three are independent |

A safeguard that relies on an unassessed support is still counted, so that no known weak spot is hidden. But TWO FAILURES, UNDER THREE or HOLDS is *provisional* if the hazard's rank would be worse with all such safeguards left out. It's then written with a ?, as in "HOLDS?", and the total counts it separately. It keeps its rank. The other verdicts can't get worse, and never take a ?.

The report lists the worst hazards first. UNGUARDED and UNASSESSED share the first rank, since neither has a counted safeguard, and the other verdicts follow in the order above. Within a rank, hazards keep their order from table 1.

"2 of 3" means that three safeguards are marked, and that two of the counted ones, but no more, have no support in common. The count stops at three, so "3+" means that there may be more.

## What's proved
These hold for any tables, with chains of supports of any length, circles and sets.

**The findings**
- The single failures and pairs that are found for a hazard are exactly those that remove all of its counted safeguards, leaving out a pair if one half is enough. What they remove follows the rules for sets above, including which sets are counted.
- Sets never change the independent count, or rank a hazard worse than plain marks would.
- If two supports rely on each other, by marks of any sort, the failure of either takes both.
- With no sets, a failure or a pair removes just the safeguards that rely on it.
- The supports that are found to defeat a set are exactly those whose failure alone takes all of its members.
- A safeguard is counted just when it's marked for the hazard, in service and assessed. Every other one that's marked is listed as out or, if it's in service, as unassessed.
- No two safeguards that are counted as independent share a support, even indirectly. If one, two or three independent ones exist, that many are counted.
- A hazard's shared supports are exactly those that two or more of its counted safeguards rely on.
- The chain that explains a dependence follows only marks that you made. If the support's failure alone removes the safeguard, each step goes to something lost, by a plain mark or a wholly lost set.
- Each hazard gets the first verdict in the table above that fits it.
- A hazard HOLDS just when it has three protections that share nothing. One that HOLDS or is UNDER THREE survives every pair of failures, and one that takes TWO FAILURES survives every single failure.
- The unassessed supports that are found for a hazard are exactly those that its counted safeguards rely on.
- A verdict is provisional just when it's TWO FAILURES, UNDER THREE or HOLDS, and the rank would be worse without the safeguards that rely on an unassessed support.
- Filling in the rows of unassessed supports, in any way, never changes a verdict that has no ?, nor gives it one.
- Taking a safeguard out for maintenance never turns a provisional verdict into the same verdict with no ?.
- The findings, and a report that's open, always belong to the tables as they stand.
- The order that's worked out for the report has every hazard once, by the ranks above and then as in table 1. A hazard with no counted safeguard is never below one that has one.
- Marking an unassessed safeguard for a hazard never changes its rank or that order, and taking a safeguard out for maintenance never gives a hazard a better rank.
- The sign that's chosen for a cell is the right one: ● or ◐, ? or × in table 1, direct or indirect in table 2, and in tables 2 and 3 a set's letter just for its members. The name that heads a safeguard's row or column has a ? just when it's unassessed, and a × just when it's out. A support's has a ? just when it's unassessed.

These stop at the findings and the signs. Putting them into words, and on the screen, is only tested.

**The edits**
- Each edit changes only what it's meant to, so no mark, name or state moves to another entry, and no other mark changes its set. A name that's refused changes nothing, and neither does moving, or opening a table, the report or a box.
- Each change is added to the history, and undo brings back the review as it was before the latest one there.
- No edit and no file gives a row the same mark twice, or one support in two sets, or both marks and "relies on nothing", or gives a support a mark for itself.
- A name is accepted just when it isn't blank, has no control characters, and doesn't compare as the same as another of its kind. So no edit and no file lists one name twice.

Which names count as blank, or as the same, is only tested. So is which edit each key asks for, and that it picks the entry under the cursor.

**Saving**

Here the file is *ours* if it still holds what this program last read, wrote or tried to write.
- What's written has every entry, state and mark, with each member in its set. A file that's accepted has no fourth set, and gives every entry and state in it, and a mark just where it names one, in the set that names it.
- A change never leaves the review counted as saved. Only a successful save of the current review, or a load, brings that back, and a save that fails is recorded for the screen.
- The screen starts with the review that was read, and nothing is shown or saved if its file couldn't be read.
- A save replaces the file only if it's ours.
- The report that `s` saves is made from the tables as they stand, and is written only if the review's file was just found to be ours.
- Each look at the file sets the OUT OF DATE warning if the file isn't ours or can't be read, and otherwise clears it. Nothing else clears it, except a successful save or a load.
- If you've changed anything since the start or the last load, the program saves once more as it ends, unless the review is already saved and the file is still ours. If that save fails, the review goes to a copy, or failing that is printed, and `main` returns 1.
- A copy is only ever written under a name that's free.

**That doesn't prove that your work survives every exit.** The proofs are about calls that return. That signals and a stuck terminal let the last save run is only tested, and "Running it" lists the ways of stopping that don't.

**Loading**
- A load happens only if the file is there, isn't ours, and is accepted by the code that reads it at the start. If nothing is loaded, the review stays as it was, and the other version doesn't become ours.
- After a load, the review is the one that was read, its findings are those of a fresh start, and there's nothing to undo. What was loaded now counts as ours.
- The same table or the report stays open. Each table's cursor is on the same names, or where one has gone, in the same position or else the last.
- If you've changed the review, it's copied before a load replaces it. Loading writes nothing else, and the copy can't replace a file.

For both saving and loading, these are only tested:
- That a change is saved and the file is looked at while the program runs, and how soon.
- That `l` does load a good file that someone else has changed.
- What the screen shows and says, the report's scrolling, and naming the copies at the start and the end.
- That another name is tried when a copy's is taken.
- Which files are used, and turning the review into JSON text and back.

Stet's library checks that the file is ours just before it replaces it. Two copies of this program take turns, but a save by an editor in that instant can be lost. The check before a report takes no turn, so it misses a save by anyone in that instant.

**A report that's behind**
- At the start and after a load, the saved report is compared with the one on the tables. It counts as up to date just when it was read and matches, as absent just when there's no file, and otherwise as behind.
- Any change to the review puts a saved report behind. Moving about, or an edit that's refused, doesn't.
- A report that's behind stays so until `s` succeeds or a load compares it again.

Whether a file's text matches the report, past its first line, is only tested. So is showing "Report behind", and the message at the end.

The proofs don't rule out a crash, or running out of memory or time.

## What's only tested
- Every line of the report, the three tables and their panels, against a plain model, on drawn reviews of up to 12 hazards, 12 safeguards and 24 supports, with and without sets. That includes the order that's printed, the two lists of backups, each ⇢ and "(backed up)", and that each chain is a shortest one.
- The verdicts and weak spots that the built program reports on a review with 400 of each, against a second model in Python. Also its weak spots with a set in a quarter of the rows, and that a change then takes under a second.
- That comparing names ignores case, spaces and what can't be seen, for every character, but not punctuation or accents, and that a name is stored with its spacing tidied.
- The keys, in drawn sessions, and that the screen keeps up with them and says whether the review is saved.
- That a valid file is accepted, and that a review reads back as it was saved.
- That OUT OF DATE comes and goes within two seconds, and that "Saved" shows just when the file holds what's on the screen, in drawn sessions in which others replace, garble or remove the file, or make it unreadable.
- That `l` shows the file or says why not, and that each version of yours that it replaces is in a copy that's named at the end, in drawn sessions in which others change the file. Also that a review with 400 of each has the same report after a load as after a fresh start.
- Saving and loading, with a full disk, half-finished saves, power cuts, signals, edits by hand and two copies of the program on one review.
- That a change survives any series of ways of stopping, on a slow disk, in drawn sessions. The built program is also stopped twice, in two windows at once, and on real terminals that are paused or frozen.
- That each of up to five windows gets its own copy, in a folder where names are taken, and that the start counts every copy and names the latest.
- That "Report behind" and its message follow the rules above, in drawn sessions with loads, restarts, saves that fail, and others who change the report.
- Speed, which is otherwise measured by hand. With 400 each of hazards, safeguards and supports, and a few marks in most rows, a change took about 20 ms, and with 2,000 of each about 0.3 s. A load takes about as long as starting, which was 20 ms and 0.4 s. Comparing a saved report added 0.03 s with 2,000 of each. A change's time grows with the cube of the safeguards that are marked for one hazard: with all 400 marked for every hazard, and two supplies between them, a change took 10 s. Unassessed supports can call for a second search, which added 20% to the sparse tables and up to 70% to dense ones.
- With 400 of each and a set in a quarter of the rows, a change took 15 to 90 ms, and up to 0.8 s in a review built to have 16 million pairs. The cost of sets grows with the cube of the entries: with 2,000 of each, a change took 0.7 s and 0.5 GB where most supports had one mark, and 3.5 s and 1.8 GB where they had three.

## What's checked as it runs
Names, and a file that was edited by hand, are checked as they're read. Each edit checks that its row and column exist, and that it isn't marking a support for itself. That a removed safeguard has a chain to show how is checked each time one is shown.

## The code
| In src/ | What it has |
|-|-|
| review, sets | The tables, a row's sets, and the edits to them |
| edits | What each edit may change, for the claims |
| reliance, independence | Indirect dependence, and the count |
| needs | Which sets are counted |
| outages, outage_lemmas | What one failure or two take and remove, and the facts about that for the proofs |
| failures | The search for a hazard's single failures and pairs |
| analysis | Each hazard's finding and verdict, and the claims about them |
| verdicts | The table of verdicts as a claim, and its proof |
| provisional | Which verdicts take a ?, and the claims about it |
| ranking | The order of the hazards in the report, and the claims about it |
| backups | The claims that sets do no harm |
| chains | The chain that explains each dependence |
| report, details | The findings in words |
| app, view, dialogs, tables, grid | The interface |
| saved, folder, main | The file's format, saving and starting |
| stopping, output | Keeping signals, and a stuck terminal, from cutting short the last save |
| samples.tests, model.tests | The reviews that tests draw, and the plain model |
