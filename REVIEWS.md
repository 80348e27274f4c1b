# Reviews

## 2027-01-09, at 0cd7c19

One bug, which loses work. I found no wrong verdict.

### Bug: two copies that are stopped together can lose one's work

**Input.** Open a fresh copy of the example twice, in two windows of one tmux session.
1. In the first, press `a` and add the hazard "Fire in tunnel". Wait for "Saved".
2. In the second, add "Flooded cutting". It shows NOT SAVED, and "Quit to keep yours beside it."
3. From an editor, replace review.json with the example plus a hazard "Landslip". The first shows OUT OF DATE.
4. Run `tmux kill-session`, which closes both terminals at once.

**The right answer.** The folder has two `unsaved-TIME.json` files, one with each new hazard. README.md says that the copy is made "after a signal too", and rule 6 in NOTES.md says that work isn't lost. The folder is writable, and the disk has room.

**What it did.** In 7 runs of 20 there was only one copy. "Flooded cutting" was in no file, and no terminal was left to say so.
- With two plain pseudo-terminals closed one straight after the other, one version was lost in 10 runs of 20. Twice that was "Fire in tunnel", which had been shown as saved.
- With SIGTERM sent to both, one made no copy in 8 runs of 20. It printed its review instead, so the work lasted only as long as its terminal.
- With the terminals closed 20 ms apart, both copies were made in all 20 runs.

### For the owner to decide
I saw each of these. They're gaps that the documents name, or behavior that you could fairly want.
1. **Two spellings of one support give a false HOLDS.** Three safeguards on "650 V feeder", "650-V feeder" and "Battery" are HOLDS. So are three on "Driver's desk", "Driver’s desk" and "Battery", where a pasted apostrophe is the only difference. README.md warns of this. Should the program warn too?
2. **An editor's save can be overwritten unseen.** Of 200 saves that I aimed at the instant of the program's own, 2 were lost. README.md names this gap.
3. **A copy that's made after the terminal has closed is never mentioned.** Its only message goes to that terminal. Should the next start point out any `unsaved-TIME.json`?
4. **A signal during a very slow change skips the last save.** With 400 safeguards marked for each of 400 hazards, I pressed `m` and sent SIGTERM. The program gave up after 5 s, and that change, which it hadn't yet shown, was in no file.
5. **review.json can't be a symbolic link.** If it leads to a file in the same folder, the review opens, but every change gets NOT SAVED, "access is denied", and goes to a copy at the end. If it leads out of the folder, the start is refused, with advice about package.stet. README.md doesn't say so. A link to the whole folder works.
6. **Copies don't keep the review's permissions.** Beside a review.json of mode 600, `unsaved-TIME.json` and weak-spots.txt were made with 644.
7. **The two warnings give different advice.** When someone else has changed the file, OUT OF DATE says "Press l to load it", but NOT SAVED says to quit, though `l` keeps a copy too. And "Already up to date." stays on the status line under a later OUT OF DATE, until the next key.
8. **A long column name can't be read at 80 by 24.** "Uninterruptible power supply, relay room J", K and L are all cut off before the letter. The panel names a column only once the row relies on it.

### What I tried without finding a bug
All of it was on the built program, through a terminal.
- 3,000 drawn reviews with sets, circles, maintenance and unassessed rows, each loaded with `l`. The saved report's verdicts, ?s, order, single failures and pairs matched a brute-force model written from README.md. Every twentieth report was also compared with a fresh start's.
- `l` with changes on both sides, pressed twice, in a burst of keys and in a scrolled report. `l` on files that were empty, cut short, doubled, in UTF-16 or deeply nested, or had a byte-order mark, CR LF, a repeated field or escape codes, and on a folder and a pipe in the file's place.
- A folder that was moved, removed, replaced, reached by a link or inside another review, and two copies starting on one new folder.
- Four signals and a closed terminal just after a change, with and without someone else's edit, for one copy at a time.
- Names that differ in case, accents, ligatures or invisible characters, pasted text, report lines taller than the screen, and terminals down to 1 by 1.
- 2,000 of each entry, with Latin and Cyrillic names. Starting took at most 2 s, and a change 0.1 s.
