# Headline Trial Runner

A library, called from Go, that chooses which of a story's headlines each reader sees. It shifts
new readers toward the versions that lead to real reading, drops the losers, and announces a winner
or a draw. A *success* is a view whose reader clicked and stayed, so clickbait doesn't win.

## Running it
You need Stet, Go 1.24 or later, and a C compiler for cgo.

```sh
stet release headlines.stet --lib c -o go/lib
cd go
go run ./demo    # a simulated front page: a rewording, a move, a restart, two drops and a winner
go test ./...
```

To use it from your own module, add `require headlines v0.0.0` and `replace headlines => PATH/go`
to its go.mod. If you vendor your modules, run `go mod vendor` after each build of the library. Keep
one `Trial` for each story. Any goroutine may call it. A trial lives in one process's memory, and
`Save` and `Restore` carry it to the next.

```go
trial, err := headlines.New([]string{"Lead in school water", "Is your tap safe?"}, headlines.DefaultSettings())
if err != nil {
	log.Fatal(err)
}
defer trial.Close()

// On every visit, even a reload (each call also returns an error to check):
var assignment headlines.Assignment
if cookie.HasSeen { // In an alert or on the page.
	assignment, err = trial.AssignFromAlert(readerID, cookie.Version)
} else {
	assignment, err = trial.Assign(readerID)
}

// Show assignment.Headline. Then once, when the reader sees it:
view, err := trial.RecordView(assignment, position)
cookie.HasSeen, cookie.Version = true, assignment.Version // Even if the view was refused.

// As reports arrive, in any order and any number of times:
receipt, err := trial.ReportClick(view)
receipt, err = trial.ReportReading(view, stayed)

// Every few seconds. Traffic only shifts, and versions are only dropped, in this call.
review, err := trial.Review() // review.Dropped, review.Verdict and review.Chosen

// For editors:
err = trial.Reword(1, "Is your child's tap safe?")
standings, err := trial.Standings()
```

- Pass an assignment back with all its fields unchanged. It survives a trip through a browser as
  JSON. View ids are consecutive between restarts, and new readers' numbers in assignments are as
  easy to guess, so sign either before you hand it to a browser.
- An unrelated trial refuses an assignment with `ErrOtherTrial`. A trial's id is 52 bits that come
  from its seed, so **two trials with the same fixed `Seed` aren't told apart,** and nor are two
  restores of one save with the same fixed `Seed`. Leave `Seed` at 0 outside tests.
- Report a stay as soon as the reader has stayed long enough. If you wait until they leave, the
  longest reads miss the report window, and count against their headline.
- Assign the reader whenever you build a page, even for a prefetch. A reader stays new, and gets the
  same assignment, until a view of theirs is recorded, they come from an alert, their version is
  reworded or dropped, or there's a verdict.
- `New` and `Reword` return `ErrTwinHeadline` if two versions in the trial would have the same
  words, character for character. A dropped version's words may be used again.
- A headline is blank if it has only whitespace, control characters and the zero-width U+200B to
  U+200D, U+2060 and U+FEFF. Nothing else counts, so **one of only other invisible characters, such
  as U+200E or a soft hyphen, is accepted.**

| Setting | Default | Meaning |
|-|-|-|
| `MinViews` | 1,000 | Views that must have had time to report back before a version is judged |
| `ReportWindow` | 2 minutes | How long a view's reports may take. Later ones get `TooLate`, and don't count |
| `Risk` | 0.05 | Roughly how often equally good headlines may be given a winner |
| `DrawMargin` | 0.1 | It's a draw once the versions' odds of success are shown to be within 10% |
| `TimeLimit` | 1 hour | It's also a draw after this long, once every version has had its minimum |

## Naming the version that a reader last saw
**On every visit, even a prefetch, name the version that the reader last saw, in an alert or on the
page.** Keep it with the reader, as in a cookie for each trial, and pass it to `AssignFromAlert` in
place of calling `Assign`. A newsletter counts as an alert. **Don't name an assignment that they
never saw,** or the trial will learn nothing from them.

A trial doesn't know who has seen an alert, or whom it has lost in a crash. Any who aren't named
pass for new readers, and make the headline that they saw look worse than it is. "How well it does"
has what that costs. In the rest of this page, a reader *comes from an alert* whenever a version is
named for them.

- The reader gets that version, in its present words. If it has been dropped, they're shared among
  the rest.
- **A reader who already has a version keeps it** while it's in the trial, even if they've had no
  view of it. So an alert never changes a headline that may be on their screen.
- Either way, they're a returning reader from then on. Their views count in the standings and toward
  the minimum, but none that's recorded later weighs, even with an earlier assignment. So record a
  view on the page before you name its version. A trial needs new readers to find a winner.
- Once there's a verdict, it's the same as `Assign`. But a version that the trial never had always
  gets `ErrUnknownVersion`, and changes nothing.

## Restarts
```go
save, err := trial.Save() // Just before a deploy, and every half minute. Store the bytes.

// In any process, or a later release:
trial, err = headlines.Restore(save, headlines.RestoreOptions{AfterCrash: !wasLastAct})
```

Without `AfterCrash`, a restored trial carries on as if it had never stopped. Only an assignment's
`Trial` and the ids of new views differ. Either way, every assignment and view from before the save
is still good, and the trial's time stands still until the restore, so an outage uses up no report
window and no time limit.

- **Set `AfterCrash` unless the save was the trial's last act.** A deploy's save stops being that
  once a trial has been restored from it and has run. A crash loses stays, and more of them from the
  headline whose readers are slower to report. So with `AfterCrash`, no view that was waiting to be
  counted at the save ever weighs in choosing between versions. Those views still take reports, and
  count in the standings and toward the minimum, and their readers are returning readers.
- **Each such restore costs a report window's evidence, so a trial that crashes that often learns
  nothing.** Views that were counted before the save, and first views after the restore, weigh as
  usual.
- **A crash loses all that came after the last save:** views, reports, rewordings, drops and even a
  verdict. Readers who first saw the story then are new again, and may get another headline, unless
  you name the version that they saw. **Save after each rewording, drop and verdict** to keep those
  from being lost.
- Pages from that lost time still report. A report on one of their views gets `ErrUnknownView`, and
  an assignment whose new reader's number or wording was first given then gets `ErrOtherTrial`.
  Their other assignments may be taken or refused. Throw away what's refused.
- **Keep a save private.** It has no reader's id, but whoever has it can test whether an id was a
  reader's, and foresee which headlines new readers will draw.
- `Restore` returns `ErrBadSave` for a save that's damaged, and for anything else that isn't one.
  Its checksum only shows accidents. Someone who can write to your store can make up a trial's
  headlines and counts, though not a trial that breaks its rules.
- **A trial's other calls wait while it's saved.** A save has about 11 bytes for each reader, 4 for
  each open view and 40 for each restart so far. Making one briefly takes about as much memory again
  as the trial has.

| Readers | Open views | Save | Calls wait for | Restoring takes |
|-|-|-|-|-|
| 1 million | None | 11 MB | 0.02 s | 0.05 s |
| 1 million | 1 million | 15 MB | 0.15 s | 0.25 s |
| 3.6 million | 120,000 | 40 MB | 0.1 s | 0.2 s |
| 17 million | 120,000 | 190 MB | 1.1 s | 1.9 s |

## How it decides
A view is only counted when its report window closes, together with its success if it had one.

**Only a reader's first view weighs in choosing between versions,** and only if it's of the wording
that they were first given, they haven't come from an alert, and no crash caught it waiting to be
counted. Other views count in the standings and toward a version's minimum, but have no weight in a
comparison, even after a rewording or a drop gives the reader new words. So the winner is the best
headline for someone who hasn't seen the story, and the standings' totals may rank the versions
differently.

Traffic shifts in steps, whenever a version's chance of being better has moved by a tenth. Each
shift or rewording ends a *round*, and a reader belongs to the round that they were first assigned
in, however late they see the story. So it's only luck that tells one version's readers in a round
from another's, even if the audience changes.

First views are compared within groups that had the same position and the same round, by the
Cochran-Mantel-Haenszel test. The bar for dropping a version allows for looking again and again.
Each rewording gives luck another try, so the tries share the risk: two versions are judged at three
quarters of it at first, and at 1/(4n(n+1)) of it once they've had n rewordings between them.

A draw goes to the version that's in the lead. Among several that are level, it passes over any
reworded one whose present words have had fewer views that weigh than another of them has, and goes
to the first listed of the rest. **A draw at the time limit doesn't show that the headlines are
close.** The trial may just have had too few new readers to tell.

That leaves two limits:
- One reader's reloading can't sway a comparison, but **a crowd of made-up readers can,** since each
  new id is a new reader. The page service has to keep those out.
- A trial learns only while new readers arrive. Without them, it ends in a draw at its time limit.

## How well it does
test/returning_readers.stet plays a page with 25 new readers a second, who come back after three
views in four. A "4%" headline is read by 4% of those who first see its words, and that chance
halves at each further sight. Each row is 200 trials with the default settings.

| Headlines | Result |
|-|-|
| 4% and 6% | The better won all 200, typically in 5.3 minutes |
| 4% and 4% | 3 had a winner, or 5 if the chance falls by only a fifth |
| 4%, 4% and 2% | 2 had a winner, and it wasn't the third |
| 4% and 4%, with a reader who reloads ten times a second | 4 had a winner |
| 4% and 4%, with each reader's first assignment used for all their views | 3 had a winner |
| 4% and 6%, with every first visit prefetched | The better won all 200, typically in 5.3 minutes |
| The same, with 4% and 4% | 3 had a winner |
| 4% and 6%, with 6 visits in 10 unseen | The better won all 200, typically in 8.3 minutes |
| The same, with 4% and 4% | 6 had a winner |
| The same, one reworded at 10 minutes into 3.6% | The new wording won none |
| 4% and 4%, one reworded at 10 minutes into 3.6% | The new wording won none |
| The same, into 4% | 1 had a winner |
| The same, into 6% | The new wording won all 200, typically 7 minutes later |
| 4% and 6%, with a crash every 2 minutes that loses 20 seconds, and no `AfterCrash` | The better won all 200, typically in 7 minutes |
| The same, with 4% and 4% | 2 had a winner |
| 6% and 4%, with 3 readers in 10 from an alert of the first | The better won all 200, typically in 6.5 minutes |
| The same, with 4% and 4% | 4 had a winner |
| The same, if the alert's version isn't named | The other headline wrongly won 170 |

In test/crashes.stet, a crash loses a 30-second rush on that page, and the trial is restored with
`AfterCrash`. It's either 500 readers a second from an alert of the first headline, after a save at
1 minute, or 2,000 new readers a second, after a save at 5 minutes. If the version that each reader
last saw is named, a lost rush only delays a winner: with no rush or crash, 6% typically beats 4% in
5 minutes, and 5% does in 14.

| Lost rush | Headlines | Named on every visit | Only an alert is named, once |
|-|-|-|-|
| From an alert | 4% and 4% | 4 had a winner | The second wrongly won all 200 |
| From an alert | 6% and 4% | The better won all 200, typically in 6.6 minutes | The better won 182, and a trial typically took 22 minutes |
| New readers | 4% and 4% | 3 had a winner | 87 had a winner |
| New readers | 5% and 4% | The better won all 200, typically in 17 minutes | The better won 170, and a trial typically took 43 minutes |

It also crashes a page with 500 new readers a second, whose stays take 15 seconds with one headline
and 25 with the other. With `AfterCrash`, two headlines of 4% had 3 winners in 200 trials, and 5%
beat 4% in all 200. Without it, the quicker of two equal headlines wrongly won 151.

On the page in tests/newsroom.tests, where the story fades and moves, at 100 views a second, a
headline with twice its rivals' successes typically won in 3 minutes, and one with 25% more in 9.
Equal headlines were given a winner in 22 of 1,000 hour-long trials.

In test/changing_audience.stet, with up to 500 new readers a second, some see the story minutes late
and are less keen, or interest suddenly triples. Equal headlines got a winner in at most 5 of 200
trials, with or without a rewording.

test/risk.stet and slow/risk.stet give luck every chance, at risks from 1% to 90%, with up to eight
equal versions that are all reworded. The nearest that they come to the limit is a winner in 15% of
trials at a risk of 20%, on a story with 800,000 new readers and seven rewordings.

Assigning a reader and recording their view took about 0.6 µs from Go. A trial remembers every
reader until it's closed: 3.6 million took 140 MB. Its calls wait whenever that table doubles,
which took 0.4 s near 17 million readers.

## What's proved
These rules are proved of the Stet library, and not of the Go package that calls it. They share
four limits:
- **They hold across a restart, but not for what a crash loses.** "Whatever calls come between"
  includes a save and its restore, of either kind, with no call in between. Going back to an older
  save can change a reader's headline, forget their alert, or undo a drop or a verdict.
- A reader is known by a 64-bit hash of their id, so two with the same hash would be taken for one.
- Windows and time limits go by the trial's own clock. That it keeps pace with the caller's is only
  tested.
- The proofs about saves trust that Stet's Maps work as specified.

**Headlines**
- No two versions that are still in the trial have the same words, so no reader is moved off words
  that have stayed in it.
- No headline is only whitespace, zero-width characters and control characters. One that's taken
  reaches readers exactly as it was given, and a rewording that's refused changes nothing.

**Readers**
- Every reader gets a version that's still in the trial.
- While a trial runs, a new reader's version is drawn by lot, with the chances that the standings
  give as shares. Each version in the trial has at least a fifth of any other's share. That the
  random numbers are even is only tested.
- A returning reader gets the same headline, whatever calls come between and whichever alerts they
  come from, unless its version was dropped or reworded.
- While a trial runs, a new reader gets the same assignment until a view of theirs is recorded, they
  come from an alert, or their version is reworded or dropped. Any other that they get is a
  returning reader's. A restart only changes the trial's id in it.
- Only a reader's first recorded view can go into the counts that versions are compared by, and not
  even that if they came from an alert before it. The page service has to pass assignments back
  unchanged. That other views can't sway the trial in some other way is only tested.
- A reader who comes to a running trial from an alert gets the named version in its present words,
  unless they have one that's still in the trial. If the named one was dropped, theirs is drawn by
  lot. That assignment and all their later ones are a returning reader's. After the verdict, the
  named version makes no difference to what they get.
- Naming a version is refused if the reader's id is empty or the trial never had that version, and
  for no other reason. A refusal changes nothing.

**Views and reports**
- A view of any assignment that the trial gave is taken, however late it comes.
- An assignment with another trial's id is refused as that, changes nothing and is never counted. A
  trial's id only changes at a restore, and is below 2^53. That different seeds give different ids
  is only tested, and two have one chance in 2^52 of sharing one.
- A report is taken if it comes inside its view's window, and is too late otherwise. No two of a
  trial's views have the same id, even across restores, and every id is below 2^53.
- The standings give each version's headline and whether it was dropped. They count just the views
  of its present wording whose windows had passed at the latest view, report, rewording or review.
- Each view is counted once. It's one click if any report on it was taken, and one success if any of
  those said that its reader stayed.

**Saves**
- A trial that's restored from a save has the same settings, wordings, weights, counts, open views,
  readers, rounds, random numbers, deadline and verdict, and the time that it had at the save.
- After a crash, the one difference is that its open views don't weigh. Whatever calls and restores
  follow, none of them goes into the counts that versions are compared by.
- An undamaged save is never refused. That assumes no more than 2^52 views, and that the random
  generator hasn't reached a state that it can't be restored to.
- A restored trial knows the view ids from before the save and those that it gives, and no others.
- If the saved trial goes on to give a new reader's number or a wording, the restored one refuses
  that assignment as another trial's, whatever calls and restarts follow.
- A save with any one byte changed is refused.
- Even a forged save can only give a trial that has a version left, and a verdict that fits its
  versions. It can't have blank or twin headlines, a version dropped short of its minimum, more
  successes than views, or more first views than readers.

**Drops and verdicts**

**That the right headline wins is only tested.** These rules say what has to be true before a drop
or a verdict, and not how much evidence is enough. Nine of the claims behind them assume that
comparing two versions doesn't stop the call, as it would if one round had billions of new readers.
- The counts that are set against each other are of first views alone, from the same position and
  round. A reader's round never changes. Two readers are only in the same one if the wordings and
  their weights were the same when each was first assigned, apart from any that had been dropped.
- Every wording starts with no views, and with the same weight in the lot as every other did.
- A version is only dropped for a rival that was in the trial when the review began, and only once
  each has had its minimum number of views, with their whole report windows. Any reader's views
  count toward that, even if they're returning or came from an alert.
- It has to be behind that rival when their positions and rounds are added up, and to have the
  lower rate of success in at least one of them.
- A version is only dropped if the evidence against it has cleared the bar. Once it has, and both
  it and its rival have had their minimum, a review of a running trial doesn't leave both in.
- Two versions are judged at a share of the risk, and get a new share whenever either is reworded.
  Their shares add up to no more than the whole, for up to a million rewordings.
- When only one version is left, it wins in that same review. Otherwise a review calls a draw
  exactly when all that are left have had their minimum, and either the time limit has passed or
  they're shown to be close.
- A draw goes to the version that has earned the greatest weight. In a tie it goes to the first
  listed, passing over any rewording that has had fewer counted views that weigh than another in the
  tie. So a rewording with none never gets it over a level version that has some. What counts as
  close, and the weight that a version earns, are only tested.
- A dropped version never comes back, each drop is announced once, and a verdict never changes.

## What's only tested
- The statistics: the variance, the bars for a drop and a draw, and each version's weight. They're
  checked against a published statistic and against figures that were worked out separately.
- That a better headline wins within minutes, and that traffic shifts toward it. Whole trials are
  simulated.
- That equal headlines get a winner no more often than the risk allows, with or without rewordings.
  The bar rests on a normal approximation, and on new readers acting independently. **A crash can
  break this,** unless the page service sets `AfterCrash` and names the version that each reader
  last saw. Readers who saw a headline before the trial began can break it too, and REVIEWS.md has
  those figures.
- That no crash makes a reader new again, if the page service names the version that they last saw.
- That returning readers, and those from an alert, change no drop, share or verdict, except by
  helping a version to its minimum.
- That a trial which keeps being restarted without `AfterCrash` gives the very answers of one that
  never stops.
- That views which were recorded elsewhere after a save are refused, and so are the assignments of
  another restore. That's down to random ids: two runs of a million views each have about one chance
  in four billion of sharing one.
- That a save which is cut short or added to is refused, and that none has a reader's id. A 64-bit
  checksum guards against other damage. That a forged save can't stop a later call, and that
  January 2027's saves are still read, are tested too. The memory that a forged save takes was only
  measured.
- Which settings are refused, which error a refused headline gets, and that different ids hash
  differently.
- The Go package, including its lock, its clock and a build from a vendored copy.

Six of the library's own assumptions are checked as it runs, such as that no round has billions of
new readers, and so are overflows of its counters. If one failed, or memory ran out, Go would get
`ErrStopped` and that trial would be lost.
