# Notes

## Open questions about the spec
- **Does a rewording restart every version's counts, or just that one's?** Just that one's. The
  new wording is then only compared with views that the others had at the same time.
- **Do a returning reader's views count?** Yes, since the spec counts views. They're only compared
  with other returning readers' views. The page service has to keep bots out.
- **What do readers see after a draw?** Returning readers keep their headline, since it was never
  dropped. New readers get the version that was ahead.
- **Does a trial have to outlive the process?** We assume not. It's kept in one process's memory.

## Rules that must always hold
1. A returning reader sees the same headline for as long as it stays in the trial.
2. No version is dropped before its minimum number of views have had time to report back.
3. Each view earns at most one success.
4. Versions are only compared within the same page position.
5. A reworded headline gets no credit or blame for its earlier wording.
6. Every reader gets a headline that's still in the trial, and a verdict is never taken back.

## Other rules
- A report that a reader left or stayed also counts as their click. If reports on one view
  disagree, staying wins.
- Each `RecordView` is a new view, so the page service must not repeat one.
- A version can only be beaten by a rival that has had its own minimum of views.
- While a trial runs, each version in it gets at least a fifth as many new readers as any other.
- A dropped version's readers are shared among the rest, and then keep their new headline.
- A reworded version keeps its readers, who see the new words, and the time limit starts again.
  Versions that it had already beaten stay dropped. Saving the same words changes nothing.
- A dropped version can't be reworded, and nor can any once there's a verdict.
- A draw between versions that are level goes to the one that editors listed first.
- A trial with too few views never ends by itself, even after its time limit.
- Views are still counted after the verdict, but new readers are no longer remembered.
- A trial needs two or more headlines. None may be blank, but two may be the same.
- A reader's id can't be empty.
- A time that's earlier than one already given counts as that later one.
