# Reviews

## 2027-01-09, of 147cde8
**No bug found.** Four gaps are below, for the owner to decide.

I read all of the library and its Go package, and called a release build from Go:
- Extreme settings, positions, versions and view ids, odd text, and a 16 MB headline and id.
- Goroutines that assign, name alerts, reword, save, restore and close at once.
- 20 million forged saves with the right checksum. The 2.4 million that were taken gave trials that
  answered every kind of call, and could be saved and restored again.
- 50,000 open trials, and 25 trials in a row of 3.6 million readers, saved every half minute.
  Nothing leaked. Each of those held 154 MB, though with the saves and what the C allocator keeps,
  the process peaked at 1 GB. A review of 20 versions took at most 10 ms.
- Whole trials on a simulated page of my own, with a story that keeps moving, 200 positions, six
  headlines, rare reads, slow reports, ties at 0% and 100%, alerts and crashes. Apart from the gaps,
  equal headlines got at most 9 winners in 200, and 6% beat 4% every time.

### For the owner to decide, worst first
Each figure is of 200 trials, with a review every 5 seconds. Unless it says otherwise, the settings
are the defaults, the page is README.md's with 25 new readers a second, and both headlines are 4%.
So a winner is a wrong one, and about 10 are allowed.

1. **A crash during an alert's rush picks a wrong winner, with no warning.** The trial is saved at
   60 seconds. Then 500 readers a second come from an alert of the first headline for 30 seconds,
   and are each named once, which README.md says is enough. At 90 seconds the save is restored.
   - The second headline won all 200, typically in 5 minutes. With no crash there were 4 winners. A
     rush of 100 a second gave 25, and a steady 3 readers in 10 gave 2.
   - If the alert's headline was 6%, it lost 12 trials, and the typical one took 21 minutes, not 5.
   - README.md says that a crash forgets these readers, and NOTES.md exempts what came after a save.
     Naming the version on every visit left 2 winners. *Should the page service have to do that?*
2. **A crash counts lost stays against their headline.** A view that's open at the save is still
   counted, though its stay was lost. I used 500 new readers a second who don't return, a time limit
   of 10 minutes, and the same save and restore. Stays came 15 seconds after a view of the first
   headline, and 25 after one of the second, as if its readers were slower to click.
   - There were 147 winners, and 145 were the first. With 20 seconds in place of 25 there were 32.
   - There were 4 with equal delays, 3 with no crash, and 9 on the page of 25 readers a second.
   - README.md says that a crash loses reports. Sending those 30 seconds' reports again just after
     the restore left 4 winners. *Should the page service have to, or should such views not weigh?*
3. **A headline that was on the page before the trial began loses for it.** That's so when editors
   add a rival to a live story, or start a trial again. With 3 in 10 of the trial's new readers
   having seen the first headline once, the second won 166. It's the unnamed alert's bias, but
   README.md only says to name a version that was seen away from the page. *Should it say to name
   one for these readers too, if the page service can tell who they are?*
4. **A prefetched reader often doesn't get their alert's headline.** This is NOTES.md's open
   question. I assigned 3,000 readers between two headlines, with no views, and then had each come
   from an alert of the first. 1,511 got the second, which is what the ticket complains of. It
   doesn't bias the trial: with 3 readers in 10 like that, there were 2 winners. *Should an alert
   move a reader who has had no view?*

## 2027-01-09, a second review, of 4a1428c
**No bug found.** Five more gaps are below, for the owner to decide.

I read the library and its Go package, and tried what the first review didn't, by calling a release
build from a Go module of my own:
- 1,000 saves from the release before alerts, of running, won and drawn trials. Both releases gave
  the same answers from each, through 1,000 more visits. `Assign` is no slower than it was.
- 5,000 restarts in a row, with hour-long outages. Every earlier assignment and view was still good.
- Every Unicode character as a headline. Just those that README.md calls blank were refused.
- Running out of memory in `Save`, `Restore` and `Assign`. The trial gave `ErrStopped` from then on,
  and never a bad save, and other trials were unharmed. A `Save` that runs out loses the live trial.
- Go's strict pointer checks with constant garbage collection, and static and PIE builds.
- Simulated trials with up to 12 headlines, repeated rewordings, wide draw margins, quiet pages,
  rushes, and readers whose ids change.

### For the owner to decide, worst first
Each figure is of 200 trials, on the same terms as the first review's: between two headlines of 4%,
about 10 winners are allowed.

1. **A crash during any big rush can pick a wrong winner, even with no alert.** The trial is saved
   at 5 minutes, 2,000 new readers a second come for 30 seconds, and the save is then restored.
   - There were 88 winners, and 74 with other seeds. With no crash there were 3. A rush of 1,000 a
     second gave 17, and one of 500 gave 7.
   - The lost readers come back as new, and most have already seen the headline that was ahead. If
     a second sight was as good as a first, there were 3 winners.
   - With 5% against 4%, the better one won 172 and the rest were draws, typically after 38 minutes.
     With no crash it won all 200, typically in 7.
   - README.md only warns of a lost rush from an alert, and neither of the first review's remedies
     applies here. *Should editors be told to distrust a trial that has lost a rush?*
2. **A draw can give every new reader a wording that was never compared with anything.** 3,000 new
   readers see "A" or "B", and 4% of each stay. At 5 minutes "A" is reworded into "X". The same
   readers return, and 2% of those of "B" stay, but none of those of "X". An hour later it's a draw
   for "X", whose share is 1. Its standing is no successes in 1,523 views, against 88 in 2,954.
   - In simulated trials whose new readers stopped at such a rewording, a wording of 0.4% got 199
     draws if it was listed first, and none if second. It got 196 if all later readers came from an
     alert. With even one new reader a second, the other headline won 188.
   - This follows NOTES.md, where a level draw goes to the first listed. But it looks just like a
     draw between headlines that were shown to be close, and can't be reworded afterward. *Should
     such a draw go to a wording that new readers have tried, or say that it has no evidence?*
3. **A rewording gains from being new to readers who come back under another id,** as on a second
   device or after signing in. I used 500 new readers a second for 2 minutes and then 25, gave 3 in
   10 return visits a new id, and reworded one headline at 2 minutes into words that were as good.
   - The new wording won 38, and the other none. With 1 in 10 it won 5, and with steady ids none.
     With no rewording there was 1 winner, and with no early rush there were 2.
   - The library can't tell, but NOTES.md's rule 8 makes no exception, and README.md only warns of
     made-up readers. *Should it say that an id has to follow a reader across devices and sign-in?*
4. **With more headlines, a winner takes much longer than README.md's table suggests.** With one of
   6% and the rest of 4%, the best always won, but typically in 5 minutes with two headlines, 9 with
   three, 15 with five, 24 with eight and 34 with twelve. With five and only 2 new readers a second,
   199 trials ran the full hour to a draw, though 195 of those went to the best. *Is that "within
   minutes", or should editors be told how many headlines a story's traffic can bear?*
5. **A page service that vendors its modules can't build.** README.md's `require` and `replace`
   work, but after `go mod vendor` the build stops with `lib/headlines.h: No such file or
   directory`, since only the archive is copied. *Does the page service vendor its modules?*
