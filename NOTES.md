# Notes

## Open questions about the spec
None.

## Rules that must always hold
1. A returning reader sees the same headline for as long as it stays in the trial.
2. No version is dropped before its minimum number of views have had time to report back.
3. Each view earns at most one success.
4. Versions are only compared within the same page position.
5. A reworded headline gets no credit or blame for its earlier wording, and no headline gains from
   being new to readers who had already seen the story under other words.
6. Every reader gets a headline that's still in the trial, and no two versions there ever have the
   same words.
7. A verdict is never taken back.
8. Equally good headlines get a winner no more often than the risk allows, however often readers
   come back. The risk covers a whole trial, however often it's reworded.
9. A headline that really is better wins within minutes.
10. Each reader has at most one view that weighs in choosing between versions, however often they're
    assigned, and none that's recorded after a version has been named for them.
11. A trial never counts a view of another trial's assignment, and never credits a view or a report
    to a reader, a view or a wording that it wasn't for.
12. Saving and restoring a trial changes nothing that a reader or an editor sees, or that the trial
    knows of a reader. The one exception is that after a crash, no view that was waiting to be
    counted at the save ever weighs.
13. A damaged save is refused. No bytes may stop the library, take memory out of proportion to their
    size, or give a trial that breaks a rule.
14. Earlier releases' saves still open, and a verdict in one never changes.

All of these hold across a save and its restore. What happened after the save is lost, so to the
restored trial it never happened. Rules 5 and 8 rely on the page service doing what README.md asks
of it, and rule 9 has the limits that README.md gives.

## Other rules
**Readers and views**
- Each `RecordView` is a new view. If several are recorded with one assignment, all but the first
  count as a returning reader's.
- If a reader's version is reworded or dropped before they've seen the story, none of their views
  weighs, even if it's later reworded back.
- A dropped version's readers are shared among the rest, and then keep their new headline.
- After a draw, returning readers keep their headline.
- Views are still counted after the verdict. Everyone whom the trial had met is then a returning
  reader, and anyone else stays new, and isn't remembered.

**Rewordings**
- A rewording restarts only that version's counts, and the time limit. The version keeps its
  readers, who see the new words, and versions that it had already beaten stay dropped.
- Saving the same words again changes nothing.
- Words that were dropped or reworded away may be used again. They're then a new headline, and the
  readers who had them before aren't sent back to them.
- A dropped version can't be reworded, and nor can any once there's a verdict.

**Refusals**
- A trial needs two or more headlines. A blank headline is reported before a bad setting, and a call
  is only refused as a twin if there's no other reason to refuse it.
- A reader's id can't be empty, and that's reported before an unknown version.
- An assignment that has lost its trial's id is refused as another trial's.
- While a trial runs, a new reader's view is refused if their assignment has lost its number.

**Time**
- A time that's earlier than one already given counts as that later one.
- Neither a save nor a restore is a time given, so neither closes a view, and a clock that had
  stepped back before the save still has to catch up after it.
- A view is waiting to be counted until a view, report, rewording or review comes after its window.
  So one whose window had passed by the save, with no such call since, doesn't weigh after a crash.

**Assignments from after a save**
- A restored trial refuses those of any other restore. It takes those of the trial that was saved,
  unless their new reader's number or their wording was first given after the save.
- If the saved trial went on to a verdict, the new readers that it then met have no number, so their
  views are refused for that until the restored one has a verdict too.
