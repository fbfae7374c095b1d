# Notes

## Open questions about the spec
- **Does a rewording restart every version's counts, or just that one's?** Just that one's. The
  new wording is then only compared with views that the others had at the same time.
- **Do a returning reader's views count?** Yes, since the spec counts views. They're only compared
  with other returning readers' views. The page service has to keep bots out.
- **What do readers see after a draw?** Returning readers keep their headline, since it was never
  dropped. New readers get the version that was ahead.
- **Does a trial have to outlive the process?** We assume not. It's kept in one process's memory.

## Rules that must always hold
1. A returning reader sees the same headline for as long as it stays in the trial.
2. No version is dropped before its minimum number of views have had time to report back.
3. Each view earns at most one success.
4. Versions are only compared within the same page position.
5. A reworded headline gets no credit or blame for its earlier wording.
6. Every reader gets a headline that's still in the trial, and a verdict is never taken back.
