# Notes

## Open questions about the spec
None.

## Rules that must always hold
1. A returning reader sees the same headline for as long as it stays in the trial.
2. No version is dropped before its minimum number of views have had time to report back.
3. Each view earns at most one success.
4. Versions are only compared within the same page position.
5. A reworded headline gets no credit or blame for its earlier wording.
6. Every reader gets a headline that's still in the trial, and a verdict is never taken back.
7. Equally good headlines get a winner no more often than the risk allows, however often readers
   come back. The risk covers a whole trial, however often it's reworded.
8. A headline gains nothing from being new to readers who had already seen the story under other
   words.
9. A headline that really is better wins within minutes.
10. Each reader has at most one view that weighs, however often they're assigned.
11. No two versions that are still in a trial ever have the same words.
12. A trial never counts a view of another trial's assignment.
13. Saving and restoring a trial changes nothing that a reader or an editor sees, except as rule 18
    says.
14. A restored trial never credits a view or a report to a reader, a view or a wording that it
    wasn't for.
15. A damaged save is refused.
16. Once a reader has come from an alert, no later view of theirs weighs in choosing between
    versions.
17. A restored trial knows the readers who came from an alert as the saved one did.
18. After a restore from a crash, no view that was waiting to be counted at the save ever weighs.
19. Earlier releases' saves still open, and a verdict in one never changes.

All of these hold across a save and its restore. What happened after the save is lost, so to the
restored trial it never happened. Rule 7 holds through a crash if the page service says that there
was one, and on every visit names the version that the reader last saw.

## Other rules
- A report that a reader left or stayed also counts as their click. If reports on one view
  disagree, staying wins.
- Each `RecordView` is a new view. If several are recorded with one assignment, all but the first
  count as a returning reader's.
- If a reader's version is reworded or dropped before they've seen the story, none of their views
  weighs, even if it's later reworded back.
- To come from an alert is to be assigned with a version named. While a trial runs, that assignment
  and all the reader's later ones are a returning reader's. Their views count in the standings and
  toward the minimum, and a first view from before the alert still weighs.
- Such a reader gets the named version in its present words, unless they already have a version
  that's still in the trial, even one that they've had no view of. If the named one has been
  dropped, they're shared among the rest.
- Once there's a verdict, a reader is assigned as if no version had been named.
- Naming a version that the trial never had is refused as unknown, even after the verdict, and
  changes nothing. An empty reader's id is reported first.
- An assignment that has lost its trial's id is refused as another trial's.
- While a trial runs, a new reader's view is refused if their assignment has lost its number.
- A version can only be beaten by a rival that has had its own minimum of views.
- While a trial runs, each version in it gets at least a fifth as many new readers as any other.
- A dropped version's readers are shared among the rest, and then keep their new headline.
- A rewording restarts only that version's counts. The new wording is only compared with readers
  whom the others were given after it.
- A reworded version keeps its readers, who see the new words, and the time limit starts again.
  Versions that it had already beaten stay dropped. Saving the same words changes nothing.
- Words that were dropped or reworded away may be used again. They're then a new headline, and the
  readers who had them before aren't sent back to them.
- A call is only refused as a twin if there's no other reason to refuse it. A blank headline is
  reported before a bad setting.
- A dropped version can't be reworded, and nor can any once there's a verdict.
- A trial with too few views runs on past its time limit, so a quiet story may never get a verdict.
- After a draw, returning readers keep their headline, and new ones get the leader.
- Among versions that are level in the lead, a draw passes over any reworded one whose present words
  have had fewer views that weigh than another of them has, and goes to the first listed of the
  rest. Views that are still waiting to be counted don't come into that.
- Views are still counted after the verdict, but new readers are no longer remembered.
- A trial needs two or more headlines. None may be just whitespace, zero-width characters and
  control characters (U+0000 to U+001F, and U+007F to U+009F). Any other is kept exactly as given.
- A reader's id can't be empty.
- A time that's earlier than one already given counts as that later one.
- A trial's time stands still from a save until its restore. Neither is a time given, so neither
  closes a view, and a clock that had stepped back before the save still has to catch up after it.
- A view is waiting to be counted until a view, report, rewording or review comes after its window.
  So one whose window had passed by the save, with no such call since, doesn't weigh after a crash.
- Every assignment and view from before a save is good in a trial that's restored from it, through
  any number of restores.
- A restored trial refuses a report on a view that was recorded elsewhere after the save as an
  unknown view. It refuses an assignment as another trial's if its new reader's number or its
  wording was first given there.
- Of the other assignments given after the save, it takes those from the trial that was saved, and
  refuses those from any other restore. If the saved trial went on to a verdict, the new readers
  that it then met have no number, so their views are refused for that until the restored one has a
  verdict too.
- No bytes may stop the library, take memory out of proportion to their size, or give a trial that
  breaks a rule.
