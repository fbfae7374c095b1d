package headlines

import (
	"fmt"
	"strconv"
	"sync"
	"sync/atomic"
	"syscall"
	"testing"
	"time"
)

func inParallel(goroutines int, work func(index int)) {
	var group sync.WaitGroup
	for index := range goroutines {
		group.Add(1)
		go func() {
			defer group.Done()
			work(index)
		}()
	}
	group.Wait()
}

func totals(trial *Trial) (views, successes int64) {
	for _, standing := range must(trial.Standings()) {
		views += standing.Views
		successes += standing.Successes
	}
	return views, successes
}

func TestGoroutinesRaceForTheSameReadersAndViews(t *testing.T) {
	const goroutines, readers = 8, 2000
	trial, clock := newTrial(t)

	var given [goroutines][readers]string
	var views [goroutines][readers]ViewID
	inParallel(goroutines, func(index int) {
		for reader := range readers {
			assignment := must(trial.Assign(strconv.Itoa(reader)))
			given[index][reader] = assignment.Headline
			views[index][reader] = must(trial.RecordView(assignment, 1))
			must(trial.Review())
		}
	})
	for index := range given {
		expect(t, given[index], given[0])
	}

	var recorded atomic.Int64
	inParallel(goroutines, func(int) {
		for _, view := range views[0] {
			if must(trial.ReportReading(view, true)) == Recorded {
				recorded.Add(1)
			}
		}
	})
	clock.wait(2 * time.Minute)
	must(trial.Review())
	counted, successes := totals(trial)
	expect(t, []int64{counted, successes, recorded.Load()}, []int64{goroutines * readers, readers, readers})
}

// If these views all weighed, the one reader who stays would win the trial for their headline.
func TestGoroutinesRecordViewsOfOneAssignment(t *testing.T) {
	trial, clock := newTrial(t)
	showToCrowd(trial, false, false, false)
	kept := must(trial.Assign("ann"))
	inParallel(8, func(int) {
		for range 500 {
			must(trial.ReportReading(must(trial.RecordView(kept, 1)), true))
		}
	})
	clock.wait(2 * time.Minute)
	expect(t, must(trial.Review()), Review{Verdict: Running, Chosen: -1})
	expect(t, must(trial.Standings())[kept.Version].Successes, 8*500)
}

func TestGoroutinesPrefetchForTheSameReaders(t *testing.T) {
	const goroutines, readers = 8, 2000
	trial, _ := newTrial(t)

	var given [goroutines][readers]Assignment
	inParallel(goroutines, func(index int) {
		for reader := range readers {
			given[index][reader] = must(trial.Assign(strconv.Itoa(reader)))
		}
	})
	for reader, first := range given[0] {
		expect(t, first.Newcomer, int64(reader+1))
		for index := range given {
			expect(t, given[index][reader], first)
		}
		must(trial.RecordView(first, 1))
		expect(t, must(trial.Assign(strconv.Itoa(reader))).IsReturning, true)
	}
}

// Whichever call meets a reader first settles their headline. Each goroutine's view comes after a
// version is named, so if any of them weighed, version 0 would win.
func TestGoroutinesRaceNamedVersionsAgainstPrefetches(t *testing.T) {
	const goroutines, readers = 6, 3000
	trial, clock := newTrial(t)

	var given [goroutines][readers]string
	inParallel(goroutines, func(index int) {
		for reader := range readers {
			id := strconv.Itoa(reader)
			var prefetched Assignment
			if index%2 == 0 {
				prefetched = must(trial.Assign(id))
			}
			assignment := must(trial.AssignFromAlert(id, (reader+index)%3))
			expect(t, assignment.IsReturning, true)
			if index%2 == 0 {
				expect(t, assignment.Headline, prefetched.Headline)
				assignment = prefetched
			}
			given[index][reader] = assignment.Headline
			must(trial.ReportReading(must(trial.RecordView(assignment, 1)), assignment.Version == 0))
		}
	})
	for index := range given {
		expect(t, given[index], given[0])
	}
	clock.wait(2 * time.Minute)
	expect(t, must(trial.Review()), Review{Verdict: Running, Chosen: -1})
}

func TestClosingWhileOthersCall(t *testing.T) {
	trial, _ := newTrial(t)
	inParallel(8, func(index int) {
		for reader := 0; ; reader++ {
			if index == 0 && reader == 1000 {
				trial.Close()
			}
			if _, err := trial.Assign(strconv.Itoa(reader)); err != nil {
				expect(t, err, ErrClosed)
				return
			}
		}
	})
}

// A whole hour of 1,000 new readers a second, for eight headlines in five positions. No reader
// stays, so the trial runs to its time limit.
func TestAnHourOfNationalTraffic(t *testing.T) {
	const perSecond, seconds = 1000, 3600
	clock, settings := &fakeClock{}, DefaultSettings()
	settings.Clock = clock.now
	var headlines []string
	for version := range 8 {
		headlines = append(headlines, fmt.Sprint("Headline ", version))
	}
	trial := must(New(headlines, settings))
	defer trial.Close()

	first := must(trial.Assign("0"))
	for second := range seconds {
		for i := range perSecond {
			must(trial.RecordView(must(trial.Assign(strconv.Itoa(second*perSecond+i))), i%5))
		}
		expect(t, must(trial.Review()).Verdict, Running)
		clock.wait(time.Second)
	}
	clock.wait(2 * time.Minute)
	expect(t, must(trial.Review()).Verdict, Draw)
	views, _ := totals(trial)
	expect(t, views, perSecond*seconds)
	expect(t, must(trial.Assign("0")).Headline, first.Headline)
}

// One alert brings a million readers, who all stay, and the trial is then restarted.
func TestAnAlertInNationalTraffic(t *testing.T) {
	const readers = 1_000_000
	trial, clock := newTrial(t)
	for reader := range readers {
		assignment := must(trial.AssignFromAlert(strconv.Itoa(reader), 1))
		must(trial.ReportReading(must(trial.RecordView(assignment, 1)), true))
		clock.wait(100 * time.Microsecond)
	}

	restored := restore(t, must(trial.Save()), clock)
	clock.wait(2 * time.Minute)
	expect(t, must(restored.Review()), Review{Verdict: Running, Chosen: -1})
	expect(t, must(restored.Standings())[1], Standing{Headline: "Brävo", Share: 1.0 / 3, Views: readers, Clicks: readers, Successes: readers})
	for reader := range readers {
		if again := must(restored.Assign(strconv.Itoa(reader))); again.Version != 1 || !again.IsReturning {
			t.Fatalf("reader %d now gets %+v", reader, again)
		}
	}
}

// Each save has to be of one moment, so every reader whose view it has is a returning one there.
func TestSavingWhileOthersCall(t *testing.T) {
	trial, clock := newTrial(t)
	inParallel(8, func(index int) {
		for count := range 300 {
			reader := fmt.Sprint(index, "/", count)
			assignment, view := visit(trial, reader)
			if count%30 == 0 {
				restored := restore(t, must(trial.Save()), clock)
				expect(t, must(restored.ReportClick(view)), Recorded)
				again := must(restored.Assign(reader))
				expect(t, again.IsReturning && again.Headline == assignment.Headline, true)
			}
		}
	})
}

// The gate runs simulations beside these tests, so the wall clock would time those too.
func processorTime() time.Duration {
	var usage syscall.Rusage
	if err := syscall.Getrusage(syscall.RUSAGE_SELF, &usage); err != nil {
		panic(err)
	}
	return time.Duration(usage.Utime.Nano() + usage.Stime.Nano())
}

// Views whose windows have passed are only counted by the next call, which may be after the save.
func TestRestartInNationalTraffic(t *testing.T) {
	t.Run("counted", func(t *testing.T) { restartWithMillionReaders(t, true) })
	t.Run("not yet counted", func(t *testing.T) { restartWithMillionReaders(t, false) })
}

func restartWithMillionReaders(t *testing.T, isReviewed bool) {
	clock, settings := &fakeClock{}, DefaultSettings()
	settings.Clock = clock.now
	trial := must(New(wordings[:2], settings))
	defer trial.Close()
	given := make([]string, 1_000_000)
	for reader := range given {
		assignment, _ := visit(trial, strconv.Itoa(reader))
		given[reader] = assignment.Headline
		clock.wait(100 * time.Microsecond)
	}
	clock.wait(2 * time.Minute)
	if isReviewed {
		must(trial.Review())
	}

	began := processorTime()
	save := must(trial.Save())
	saving := processorTime() - began
	restored := restore(t, save, clock)
	restoring := processorTime() - began - saving
	t.Logf("%d bytes, saved in %v and restored in %v", len(save), saving, restoring)
	expect(t, []bool{len(save) <= 16_000_000, saving < time.Second, restoring < time.Second}, []bool{true, true, true})

	for reader, headline := range given {
		if again := must(restored.Assign(strconv.Itoa(reader))); again.Headline != headline || !again.IsReturning {
			t.Fatalf("reader %d had %q, and now gets %+v", reader, headline, again)
		}
	}
}
