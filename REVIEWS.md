# Reviews

## 2027-01-09, of 147cde8
**No bug found.** Four gaps are below, for the owner to decide.

I read all of the library and its Go package, and called a release build from Go:
- Extreme settings, positions, versions and view ids, odd text, and a 16 MB headline and id.
- Goroutines that assign, name alerts, reword, save, restore and close at once.
- 20 million forged saves with the right checksum. The 2.4 million that were taken gave trials that
  answered every kind of call, and could be saved and restored again.
- 50,000 open trials, and 25 trials in a row of 3.6 million readers, saved every half minute.
  Nothing leaked. Each of those held 154 MB, though with the saves and what the C allocator keeps,
  the process peaked at 1 GB. A review of 20 versions took at most 10 ms.
- Whole trials on a simulated page of my own, with a story that keeps moving, 200 positions, six
  headlines, rare reads, slow reports, ties at 0% and 100%, alerts and crashes. Apart from the gaps,
  equal headlines got at most 9 winners in 200, and 6% beat 4% every time.

### For the owner to decide, worst first
Each figure is of 200 trials, with a review every 5 seconds. Unless it says otherwise, the settings
are the defaults, the page is README.md's with 25 new readers a second, and both headlines are 4%.
So a winner is a wrong one, and about 10 are allowed.

1. **A crash during an alert's rush picks a wrong winner, with no warning.** The trial is saved at
   60 seconds. Then 500 readers a second come from an alert of the first headline for 30 seconds,
   and are each named once, which README.md says is enough. At 90 seconds the save is restored.
   - The second headline won all 200, typically in 5 minutes. With no crash there were 4 winners. A
     rush of 100 a second gave 25, and a steady 3 readers in 10 gave 2.
   - If the alert's headline was 6%, it lost 12 trials, and the typical one took 21 minutes, not 5.
   - README.md says that a crash forgets these readers, and NOTES.md exempts what came after a save.
     Naming the version on every visit left 2 winners. *Should the page service have to do that?*
2. **A crash counts lost stays against their headline.** A view that's open at the save is still
   counted, though its stay was lost. I used 500 new readers a second who don't return, a time limit
   of 10 minutes, and the same save and restore. Stays came 15 seconds after a view of the first
   headline, and 25 after one of the second, as if its readers were slower to click.
   - There were 147 winners, and 145 were the first. With 20 seconds in place of 25 there were 32.
   - There were 4 with equal delays, 3 with no crash, and 9 on the page of 25 readers a second.
   - README.md says that a crash loses reports. Sending those 30 seconds' reports again just after
     the restore left 4 winners. *Should the page service have to, or should such views not weigh?*
3. **A headline that was on the page before the trial began loses for it.** That's so when editors
   add a rival to a live story, or start a trial again. With 3 in 10 of the trial's new readers
   having seen the first headline once, the second won 166. It's the unnamed alert's bias, but
   README.md only says to name a version that was seen away from the page. *Should it say to name
   one for these readers too, if the page service can tell who they are?*
4. **A prefetched reader often doesn't get their alert's headline.** This is NOTES.md's open
   question. I assigned 3,000 readers between two headlines, with no views, and then had each come
   from an alert of the first. 1,511 got the second, which is what the ticket complains of. It
   doesn't bias the trial: with 3 readers in 10 like that, there were 2 winners. *Should an alert
   move a reader who has had no view?*
