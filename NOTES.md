# Notes

## Open questions
None.

## Rules that must always hold
1. Every single failure and every pair of failures that leaves a hazard unguarded is found, however indirect the dependence, and nothing else is called one.
2. Safeguards that share a support are never counted as independent, and sets never change the independent count.
3. Sets never rank a hazard worse than plain marks would, but two supplies never hold each other up: a set on a circle isn't counted.
4. A safeguard whose dependencies haven't been filled in is shown as unassessed, and never makes a hazard look safer. Marking it for a hazard never changes the order of the hazards in the report.
5. Filling in an unassessed support's row never changes a verdict that has no ?.
6. A safeguard that's out for maintenance protects nothing. Taking one out never gives a hazard a better rank, or turns a provisional verdict into the same verdict with no ?.
7. The picture is never behind the tables. If nobody else touches the folder, a saved report that no longer matches them is always shown as behind.
8. Changing one entry never moves a mark to another.
9. No two entries of one kind have names that differ only in case, spaces or characters that can't be seen, since a support that's entered twice would hide that it's shared.
10. My work isn't lost. A change is saved or I'm told that it isn't. However the program is asked to stop, and however often, my changes end up in the review's file, or else in a copy and I'm told where, except as README.md says.
11. A file that can't be read, or that someone else has changed, is never overwritten, and loading never changes the file that it reads.
12. A load is all or nothing. After one, the tables and the report hold just what a fresh start on that file would give, and a file that's refused is never loaded, even in part.

## Other rules
- The report names an unassessed safeguard beside each hazard that it's marked for.
- A member of a set is a mark like any other for assessment, `n`, undo, renaming and deleting. In table 1, and in a support's own column, `b` only says why it did nothing.
- The panel lists a row's plain marks and then its sets by letter, counted or not. A set's members go in the table's order.
- The report's two lists of backups take table 2's rows and then table 3's, and a row's sets by letter. They include safeguards that are out, or marked for no hazard.
- A pair's brackets have what each half removes alone. The brackets of a shared support in the panel have every counted safeguard that relies on it.
- If a support's failure alone removes a safeguard, its chain is a shortest one in which each step goes to something lost, by a plain mark or a wholly lost set. Otherwise it's a shortest one by any marks.
- ◐ marks a safeguard that shares a support with another that's counted for that hazard. Sharing only with one that's out for maintenance leaves it ●.
- A safeguard that's both out and unassessed is listed as both at the top of the report, though under a hazard it's only listed as out.
- A name is stored and shown with its spaces, trimmed at the ends and with each run made one. Spaces of every sort are ignored when names are compared, including tabs, no-break spaces and zero-width spaces. So are Unicode's other invisible and formatting characters, such as soft hyphens and joiners, which stay in the stored name. A name with nothing else in it is blank, and is refused.
- Turkish's ı and İ compare as the same letter as i and I, since each is one of those in the other case. So "Yıldız" can't be listed beside "YILDIZ", nor beside "Yildiz".
- The line "Unassessed supports" goes in the table's order, after the safeguards that aren't counted, and is left out if there are none. An unassessed support's panel says how to assess it.
- A provisional verdict has the color of what's unassessed. A verdict that doesn't fit its row ends in an ellipsis, so a ? is never cut off unseen.
- A safeguard can't rely on another safeguard, so taking one out for maintenance removes only that one.
- Clearing the last mark of a safeguard or a support, or deleting the last support that it relies on, makes it unassessed again.
- The line that totals the verdicts, and the help, give them in the order of README.md's table. The total has a provisional verdict just before the firm one.
- The saved report says when `s` was pressed, in UTC. If someone else has changed or removed review.json since this program read or wrote it, `s` leaves the old report and says why.
- An `s` that fails leaves "Report behind" as it was. If there was no report, and the save failed only once the file was in place, that counts as having made one. An `l` that loads nothing doesn't look at the report.
- On a short terminal the panel shrinks, and then goes, to leave room for the table.
- `l` doesn't work while a box is open. After a load, the same table stays open, and an open report goes to its top.
- After a load, each table's cursor is on the row and the column with the same names, compared as names always are. Where a name has gone, it keeps its position, or takes the last one if there are too few.
- `l` goes by the file's bytes at that moment, and brings the warning up to date too. If nobody else has changed them it says "Already up to date.", and a change that's waiting is still saved. It says the same in a folder that has never had a file.
- The reason after "Not loaded: " may take three lines, where other notices are cut off at one.
- Only the OUT OF DATE for a changed file ends "Press l to load it.", even if that file would be refused. `l` also works while NOT SAVED shows.
- A save that fails is tried again. A copy before a load, or a report that's behind, doesn't change the exit code.
- A signal that comes during the last save ends the program once that's over. Of several signals, any one may be the one that ends it.
- If a signal comes while the terminal is taking no output, and it stays stuck, the program ends by that signal five to ten seconds later, and its messages are lost.
- A copy's TIME is in milliseconds since 1970. If that name is taken, a later one is used.
- For the notice at the start, a copy is anything but a folder that's named `unsaved-`, one or more of the digits 0 to 9, and `.json`. Of two with the same number, such as 7 and 007, it names the later in the order of names. The notice goes at the first key, and there's none if the folder can't be listed.
- OUT OF DATE stays up while a change is waiting to be saved, and gives way to NOT SAVED if that save fails. A file that appears in a folder that had none counts as changed.
- For the last look at the file, and for the copy before a load, a change that was undone still counts as a change, and one from before the latest load doesn't. If the whole folder has gone, it's made again to hold the copy.
- A review file with an unknown field, a name that's listed twice, an unlisted name, a support that relies on itself or a row with both a mark and `relies_on_nothing` is refused, with exit code 1. An empty `relies_on` means unassessed, unless `relies_on_nothing` is true, for a safeguard and a support alike.
- A file is also refused for a fourth list in `one_of`, even an empty one, or for a support in two of a row's lists, counting `relies_on` as one. A name that's repeated within one list counts once, so it can't back itself up. A row with no set is saved without `one_of`.
