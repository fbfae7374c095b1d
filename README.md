# Headline Trial Runner

This library helps a newspaper find the best of a story's headlines within minutes. Editors write
several *versions* of the headline, and the paper's page service, written in Go, asks the library
which one to show each reader. The library shifts new readers toward the versions that lead to real
reading, drops the losers, and announces a winner or a draw. A *success* is a view whose reader
clicked and stayed, so clickbait doesn't win.

## Running a trial
You need Stet, Go 1.24 or later, and a C compiler for cgo. Build the library from this folder, and
then make a module that uses it.

```sh
stet release headlines.stet --lib c -o go/lib
library=$PWD/go
mkdir ../pages && cd ../pages
go mod init pages
go mod edit -require headlines@v0.0.0 -replace headlines="$library"
```

Save this program there as main.go, and run it with `go run .`. It plays a trial with made-up
readers and a fast clock, and prints `winner: Lead found in school water`.

```go
package main

import (
	"fmt"
	"log"
	"math/rand/v2"
	"time"

	"headlines"
)

func main() {
	now, settings := time.Now(), headlines.DefaultSettings()
	settings.Clock = func() time.Time { return now } // Leave this out to use the real clock.
	words := []string{"Regulator publishes water report", "Lead found in school water"}
	trial := must(headlines.New(words, settings))
	defer trial.Close()

	chanceOfStaying := []float64{0.02, 0.1} // The trial has to find this out.
	lastSeen := map[string]int{}            // A page service would keep this in a cookie.
	for {
		for range 500 {
			reader := fmt.Sprint(rand.IntN(100_000))
			var assignment headlines.Assignment
			if version, hasSeen := lastSeen[reader]; hasSeen {
				assignment = must(trial.AssignFromAlert(reader, version))
			} else {
				assignment = must(trial.Assign(reader))
			}

			// The reader sees assignment.Headline, in position 1 on the page.
			lastSeen[reader] = assignment.Version
			view := must(trial.RecordView(assignment, 1))
			if rand.Float64() < chanceOfStaying[assignment.Version] {
				must(trial.ReportReading(view, true))
			}
		}

		now = now.Add(5 * time.Second)
		if review := must(trial.Review()); review.Verdict != headlines.Running {
			fmt.Printf("%s: %s\n", review.Verdict, words[review.Chosen])
			return
		}
	}
}

// A real page service would handle each error, and carry on.
func must[T any](value T, err error) T {
	if err != nil {
		log.Fatal(err)
	}
	return value
}
```

Editors can change a version with `Reword`, and follow the trial with `Standings`. In go/,
`go run ./demo` plays a longer trial that uses both, and `go doc -all` describes every call.

## What the page service has to do
1. **Keep one `Trial` for each story.** It lives in one process's memory, and any goroutine may call
   it. Leave `Seed` at 0 outside tests, since two trials or two restores with the same fixed seed
   aren't told apart. If you vendor your modules, run `go mod vendor` after each library build.
2. **Give each reader an id that follows them across devices and sign-in.** Otherwise a rewording
   gains from being new to them. Keep made-up readers out too. One reader's reloading can't sway a
   comparison, but a crowd of new ids can.
3. **Assign the reader whenever you build a page,** even for a reload or a prefetch.
4. **On every visit, name the version that the reader last saw,** by calling `AssignFromAlert` in
   place of `Assign`. Do so whether they saw it on the page, in an alert or in a newsletter, and
   even if their view was refused. A trial doesn't know who has seen an alert or whom it has lost in
   a crash, and any who pass for new readers make the headline that they saw look worse than it is.
   **A headline that was on the page before the trial began loses for it,** unless you name that
   version for the readers who saw it.
5. **Don't name a version that the reader never saw,** and record a view before you name its
   version. Otherwise the trial learns nothing from them.
6. **Call `RecordView` once, when the reader sees the headline.** Pass the assignment back with all
   its fields unchanged, which a trip through JSON allows. View ids and new readers' numbers are
   easy to guess, so sign a view id or an assignment before you hand it to a browser.
7. **Report a stay as soon as the reader has stayed long enough.** If you wait until they leave, the
   longest reads miss the report window, and count against their headline. `ReportClick` and
   `ReportReading` may be called in any order, and any number of times.
8. **Call `Review` every few seconds.** Only a review shifts traffic, drops a version or gives a
   verdict.
9. **Call `Save` just before a deploy, every half minute, and after each rewording, drop and
   verdict.** Keep the bytes private. They have no reader's id, but whoever has them can test
   whether an id was a reader's, and foresee which headlines new readers will draw.
10. **Set `AfterCrash` when you call `Restore`, unless the save was the trial's last act.** A
    deploy's save stops being that once a trial has been restored from it and has run. Throw away
    any view or report that the restored trial refuses.

## How a trial decides
| Setting | Default | Meaning |
|-|-|-|
| `MinViews` | 1,000 | A version is only judged once this many views have had time to report back. |
| `ReportWindow` | 2 minutes | A view is counted after this long. Later reports get `TooLate`. |
| `Risk` | 0.05 | Equally good headlines get a winner about this often at most. |
| `DrawMargin` | 0.1 | It's a draw once the odds of success are shown to be within 10%. |
| `TimeLimit` | 1 hour | It's also a draw after this long, once every version has had its minimum. |

**Only a new reader's first view *weighs*, which means that it's used to compare versions.** While a
trial runs, a reader is new until a view of theirs is recorded, a version is named for them, or
their own is reworded or dropped. From then on they're a returning reader, whose views only count in
the standings and toward the minimum. So the winner is the best headline for someone who hasn't seen
the story, and the standings' totals may rank the versions differently.

Traffic shifts whenever a version's chance of being better has moved by a tenth. Each shift or
rewording ends a *round*, and a reader belongs to the round that they were first assigned in. Views
are only compared within the same position and round, by the Cochran-Mantel-Haenszel test, so a
changing audience favors nobody. The bar for a drop allows for repeated reviews and rewordings.

After a draw, new readers get the version in the lead. **A draw at the time limit doesn't show that
the headlines are close,** since a trial only learns while new readers arrive. A story that's too
quiet for each version to get its minimum never has a verdict.

`New` and `Reword` refuse a headline that's blank, or has exactly the words of another in the trial.
It's blank if it has only whitespace, control characters (U+0000 to U+001F and U+007F to U+009F) and
the zero-width U+200B to U+200D, U+2060 and U+FEFF. **One of only other invisible characters, such
as U+200E or a soft hyphen, is accepted.** NOTES.md has the finer rules.

## Restarts and crashes
A restored trial carries on from its save, in any process or a later release. Every assignment and
view from before the save is still good, through any number of restores. The trial's time stands
still until the restore, so an outage uses up no report window and no time limit.

- **A crash loses all that came after the last save,** even a rewording, a drop or a verdict. A
  report on a lost view gets `ErrUnknownView`, and a lost assignment may get `ErrOtherTrial`.
- A crash loses more stays from the headline whose readers are slower to report. So with
  `AfterCrash`, views that were waiting to be counted at the save never weigh, though they still
  take reports and are counted. **Each such restore costs a report window's evidence, so a trial
  that crashes that often learns nothing.**
- `Restore` returns `ErrBadSave` for damaged bytes, but its checksum only shows accidents. Someone
  who can write to your store can make up a trial's headlines and counts.
- **A trial's other calls wait while it's saved,** and it briefly takes about twice the memory. With
  a million readers, a save was 11 to 15 MB and took up to 0.15 s. With 17 million, it was 190 MB,
  and took 1.1 s to make and 1.9 s to restore.

## How well it does
test/front_page.stet simulates a page with 25 new readers a second, who come back after three views
in four. A "4%" headline is read by 4% of those who first see its words, and that chance halves at
each further sight. Each result is of 200 trials with the default settings, and the scripts in test/
print these and many more.

| Case | Result |
|-|-|
| The headlines are 4% and 6%. | The better won all 200, typically in 5.3 minutes. |
| Both are 4%. | 3 had a winner. |
| One of those is reworded into 3.6% or 6% at 10 minutes. | The worse words won none, and the better won all 200. |
| Both are 4%, and 3 readers in 10 saw one in an alert. | 4 had a winner, but the other wrongly won 170 if it wasn't named. |
| Both are 4%, and a crash loses a rush of 60,000 new readers. | 3 had a winner, but 87 did if returning readers' versions weren't named. |
| Both are 4% on a busier page, and a crash loses one's slower stays. | 3 had a winner, but the other wrongly won 151 without `AfterCrash`. |

**More headlines take longer.** In a separate run on that page, with one of 6% among 4%s, a trial
typically took 5 minutes with two headlines, 15 with five and 34 with twelve.

Assigning a reader and recording their view took about 0.6 µs from Go. A trial remembers every
reader until it's closed, and 3.6 million took 140 MB. Its calls wait whenever that table doubles,
which took 0.4 s near 17 million readers.

## What's proved
These rules are proved of the Stet library, and not of the Go package that calls it. They share
four limits:
- **They hold across a restart, but not for what a crash loses.** They allow for a save and its
  restore, of either kind, with no call in between. Going back to an older save can change a
  reader's headline, forget that a version was named for them, or undo a drop or a verdict.
- A reader is known by a 64-bit hash of their id, so two with the same hash would be taken for one.
- Windows and time limits go by the trial's own clock. That it keeps pace with the caller's is only
  tested.
- The proofs about saves trust that Stet's Maps work as specified.

**Headlines and readers**
- No headline is blank, and no two in the trial have the same words. A headline reaches readers
  exactly as it was given, and a rewording that's refused changes nothing.
- Every reader gets a version that's still in the trial. A returning reader gets the same headline,
  whichever versions are named, unless its version was dropped or reworded, and so is never moved
  off words that have stayed in the trial.
- While a trial runs, a new reader's version is drawn by lot, with the shares that the standings
  give, and each version in it has at least a fifth of any other's share. A reader gets the same
  assignment for as long as they're new, but for the trial's id after a restart.
- Only a reader's first recorded view can weigh, and not even that if a version was named for them
  before it. The page service has to pass assignments back unchanged.
- When a running trial is given a named version, the reader keeps their own if it's still in the
  trial, even if they've had no view of it. Otherwise they get the named one in its present words,
  or one drawn by lot if that was dropped. They're a returning reader from then on. After the
  verdict, the named version makes no difference to what they get.
- Naming a version is refused just when the reader's id is empty or the trial never had that
  version, and a refusal changes nothing.

**Views and reports**
- A view of any assignment that the trial gave is taken, however late it comes. One with another
  trial's id is refused and changes nothing.
- A report is taken if it comes inside its view's window, and is too late otherwise. No two of a
  trial's views have the same id, even across restores, and view and trial ids are below 2^53.
- Each view is counted once. It's one click if any report on it was taken, and one success if any of
  those said that its reader stayed.
- The standings count just the views of each version's present wording whose windows had passed at
  the latest view, report, rewording or review.

**Drops and verdicts**

**That the right headline wins is only tested.** These rules say what has to be true before a drop
or a verdict, and not how much evidence is enough. Nine of the claims behind them assume that
comparing two versions doesn't stop the call, as it would if one round had billions of new readers.
- Only views that weigh are set against each other, and only from the same position and round. Two
  readers are only in the same round if they were drawn with the same wordings and odds, apart from
  any version that had been dropped. Every wording starts with no views and the same weight in the
  lot.
- A version is only dropped for a rival that was in the trial when the review began, once each has
  had its minimum of views with their whole report windows. It has to be behind that rival overall,
  and in at least one position and round, and the evidence has to have cleared the bar. Once it has,
  and both have had their minimum, a review of a running trial doesn't leave both in.
- Two versions are judged at a share of the risk, and get a new share whenever either is reworded.
  Their shares add up to no more than the whole, for up to a million rewordings.
- When only one version is left, it wins in that same review. Otherwise a review calls a draw just
  when all that are left have had their minimum, and either the time limit has passed or they're
  shown to be close.
- A draw goes to the version that has earned the greatest weight in the lot. In a tie it goes to the
  first listed, passing over any rewording that has had fewer counted views that weigh than another
  in the tie.
- A dropped version never comes back, each drop is announced once, and a verdict never changes.

**Saves**
- A restored trial has the same settings, wordings, weights, counts, open views, readers, rounds,
  random numbers, time, deadline and verdict as the saved one. After a crash, the one difference is
  that its open views never weigh.
- An undamaged save is never refused. That assumes no more than 2^52 views, and that the random
  generator hasn't reached a state that it can't be restored to.
- A restored trial knows the view ids from before the save and those that it gives, and no others.
  If the saved trial went on to give a new reader's number or a wording, the restored one always
  refuses that assignment as another trial's.
- A save with any one byte changed is refused. Even a forged one can only give a trial that has a
  version left, and a verdict that fits its versions. It can't have blank or twin headlines, a
  version dropped short of its minimum, more successes than views, or more views that weigh than
  readers.

## What's only tested
- The statistics are checked against a published figure, and others that were worked out separately.
  That covers the variance, the bars for a drop and a draw, and the weight that a version earns.
- Simulated trials show that a better headline gets more traffic, and wins within minutes.
- They also show that equal headlines get a winner no more often than the risk allows, at risks from
  1% to 90%, and with or without rewordings. That rests on a normal approximation, and on new
  readers acting independently. **A crash, an alert, a headline that was seen before the trial or an
  id that changes can break it,** unless the page service does as this page asks.
- Generated runs of calls show that returning readers change no drop, share or verdict, except by
  helping a version to its minimum. They show that restarts without `AfterCrash` change no answer,
  and that no crash makes a reader new again if the version that they last saw is named.
- Tests show that the random numbers are even, and that readers, trials and restores get different
  hashes and ids. Refusing a lost run's views or another restore's assignments depends on that. Two
  trials have one chance in 2^52 of sharing an id, and two runs of a million views each have about
  one in four billion of sharing a view's.
- Tests show that a save is refused if it's cut short or added to, and has no reader's id. A 64-bit
  checksum guards against other damage. They also show that a forged save doesn't stop a later call,
  and that January 2027's saves are still read. The memory that a forged save takes was only
  measured.
- Tests cover which settings are refused, and which error a refused headline gets.
- Tests cover the Go package, with its lock and its clock, a vendored build and the example above.

Six of the library's own assumptions are checked as it runs, such as that no round has billions of
new readers, and so are overflows of its counters. If one failed, or memory ran out, Go would get
`ErrStopped` and that trial would be lost.
