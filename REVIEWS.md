# Reviews

## 2027-01-09, at 0cd7c19

One bug, which loses work. I found no wrong verdict.

### Bug: two copies that are stopped together can lose one's work

**Input.** Open a fresh copy of the example twice, in two windows of one tmux session.
1. In the first, press `a` and add the hazard "Fire in tunnel". Wait for "Saved".
2. In the second, add "Flooded cutting". It shows NOT SAVED, and "Quit to keep yours beside it."
3. From an editor, replace review.json with the example plus a hazard "Landslip". The first shows OUT OF DATE.
4. Run `tmux kill-session`, which closes both terminals at once.

**The right answer.** The folder has two `unsaved-TIME.json` files, one with each new hazard. README.md says that the copy is made "after a signal too", and rule 6 in NOTES.md says that work isn't lost. The folder is writable, and the disk has room.

**What it did.** In 7 runs of 20 there was only one copy. "Flooded cutting" was in no file, and no terminal was left to say so.
- With two plain pseudo-terminals closed one straight after the other, one version was lost in 10 runs of 20. Twice that was "Fire in tunnel", which had been shown as saved.
- With SIGTERM sent to both, one made no copy in 8 runs of 20. It printed its review instead, so the work lasted only as long as its terminal.
- With the terminals closed 20 ms apart, both copies were made in all 20 runs.

### For the owner to decide
I saw each of these. They're gaps that the documents name, or behavior that you could fairly want.
1. **Two spellings of one support give a false HOLDS.** Three safeguards on "650 V feeder", "650-V feeder" and "Battery" are HOLDS. So are three on "Driver's desk", "Driver’s desk" and "Battery", where a pasted apostrophe is the only difference. README.md warns of this. Should the program warn too?
2. **An editor's save can be overwritten unseen.** Of 200 saves that I aimed at the instant of the program's own, 2 were lost. README.md names this gap.
3. **A copy that's made after the terminal has closed is never mentioned.** Its only message goes to that terminal. Should the next start point out any `unsaved-TIME.json`?
4. **A signal during a very slow change skips the last save.** With 400 safeguards marked for each of 400 hazards, I pressed `m` and sent SIGTERM. The program gave up after 5 s, and that change, which it hadn't yet shown, was in no file.
5. **review.json can't be a symbolic link.** If it leads to a file in the same folder, the review opens, but every change gets NOT SAVED, "access is denied", and goes to a copy at the end. If it leads out of the folder, the start is refused, with advice about package.stet. README.md doesn't say so. A link to the whole folder works.
6. **Copies don't keep the review's permissions.** Beside a review.json of mode 600, `unsaved-TIME.json` and weak-spots.txt were made with 644.
7. **The two warnings give different advice.** When someone else has changed the file, OUT OF DATE says "Press l to load it", but NOT SAVED says to quit, though `l` keeps a copy too. And "Already up to date." stays on the status line under a later OUT OF DATE, until the next key.
8. **A long column name can't be read at 80 by 24.** "Uninterruptible power supply, relay room J", K and L are all cut off before the letter. The panel names a column only once the row relies on it.

### What I tried without finding a bug
All of it was on the built program, through a terminal.
- 3,000 drawn reviews with sets, circles, maintenance and unassessed rows, each loaded with `l`. The saved report's verdicts, ?s, order, single failures and pairs matched a brute-force model written from README.md. Every twentieth report was also compared with a fresh start's.
- `l` with changes on both sides, pressed twice, in a burst of keys and in a scrolled report. `l` on files that were empty, cut short, doubled, in UTF-16 or deeply nested, or had a byte-order mark, CR LF, a repeated field or escape codes, and on a folder and a pipe in the file's place.
- A folder that was moved, removed, replaced, reached by a link or inside another review, and two copies starting on one new folder.
- Four signals and a closed terminal just after a change, with and without someone else's edit, for one copy at a time.
- Names that differ in case, accents, ligatures or invisible characters, pasted text, report lines taller than the screen, and terminals down to 1 by 1.
- 2,000 of each entry, with Latin and Cyrillic names. Starting took at most 2 s, and a change 0.1 s.

## 2027-01-09, a second look, at 963c57f

Two more bugs, both of which lose work as the program ends. I found no wrong verdict. The code hasn't changed since the review above, so its bug is still open.

### Bug: a signal while the terminal is taking no output skips the copy

**Input.** Open a fresh copy of the example.
1. Press `a` and add the hazard "Flooded cutting". Wait for "Saved".
2. From an editor, replace review.json with the example plus a hazard "Landslip". Wait for OUT OF DATE.
3. Pause the terminal's output, with `tcflow(fd, TCOOFF)` on the program's terminal.
4. Send SIGTERM or SIGHUP.

**The right answer.** An `unsaved-TIME.json` has "Flooded cutting". README.md says that the copy is made "after a signal too", and rule 6 in NOTES.md says that work isn't lost. README.md excuses a very slow change, but here the program was idle, with a writable folder.

**What it did.** In all 20 runs it waited 10 s and ended by the signal. It made no copy, so "Flooded cutting" was in no file.
- Without step 3, all 10 runs made the copy at once.
- A frozen terminal does the same. In place of step 3 I stopped reading the terminal, and switched tables 150 times. All 4 runs ended 12 s after SIGTERM, with no copy.

### Bug: a second Ctrl-C can stop the last save

**Input.** Start the program from bash, on a review with 2,000 of each entry and up to three marks in a row. Press `a`, type "Flooded cutting" and press Enter. About 50 ms later, hold Ctrl-C down, so that it repeats every 33 ms. Nobody else touches the file.

**The right answer.** review.json has the new hazard, as it does after one Ctrl-C, or else a message says where it is (rule 6).

**What it did.** In 4 runs of 30 the hazard was in neither review.json nor a copy, and there was no message. In one of those it was left in a hidden temporary file.
- It can also lose work that was shown as saved. With 400 independent safeguards marked for each of 400 hazards, I did steps 1 and 2 above and held Ctrl-C. In 1 run of 20 it said "can't save the review", and made no copy.
- On the example the timing has to be closer, and a held key never hit it. With NOT SAVED showing, two Ctrl-Cs 1 ms apart left no copy in 15 runs of 20, and 5 ms apart in 5 of 20. This disk is fast, and I couldn't try a slow one.
- Closing the terminal just after `q` does it too. On the example, with a change still "Saving…", closing it within 5 ms of the screen's going lost that change in 2 runs of 20.

### For the owner to decide
I saw each of these. The numbers go on from the list above.

9. **One safeguard can rank as safer than two.** Add "Runaway wagon" to the example, with Sand drag alone. It's UNDER THREE, and comes after "Track worker struck", which has two independent safeguards and is TWO FAILURES. Sand drag relies on nothing, and NOTES.md says that only listed supports fail, so no weak spot is listed for it. Should a lone safeguard be flagged?
10. **The saved report can be behind while "Saved" shows.** In the example, press `s`, `m` and `q`. weak-spots.txt still says "Buffer overrun: HOLDS", though the review now gives UNDER THREE, and nothing warns of it. NOTES.md says that only `s` changes the report. Should the screen say when it's behind?
11. **Long chains of supports make a huge report,** since every support on a chain gets its own chain in full. With 400 hazards of three safeguards each, a circle of 30 supports gave 12 MB, and one of 100 gave 129 MB. A line of 400 gave 618 MB, and took 2 GB of memory. Each was saved within 2 s. README.md's costs don't mention this.
12. **Undo's memory has no limit.** With 400 of each entry, 2,000 changes took the program from 7 MB to 430 MB.

### What I tried without finding a bug
All of it was on the built program, through a terminal.
- 400 drawn sessions of 250 actions each, sent in bursts, on terminals from 10 by 3 to 200 by 50. The saved file matched my own model of every edit and of undo, and the saved report matched a fresh start's.
- Job control under bash: Ctrl-Z and then `fg`, `bg`, `kill`, `exit` or a closed terminal, with a change waiting, refused or since overwritten. Also two signals in a row.
- That saving goes on while a key is held, a box is open, the terminal's output is paused, or another program has a `flock` on the file or its folder.
- Pastes that stall for up to 6 s, in a box and in a table, keys after `q`, and Esc run together with the next key.
- Files with nulls, wrong types, fields in the wrong case or on the wrong kind, half a surrogate pair, or direction marks. Each was refused with its reason.
- Folder names with spaces, braces, a newline, `..` or bytes that aren't UTF-8, several new levels at once, and review.json given in place of its folder.
- Japanese, Hindi and emoji names in table 1, and a panel with more than it can show.
