// Demo plays the page service for one story, with made-up readers and a clock that runs fast.
package main

import (
	"fmt"
	"log"
	"math/rand/v2"
	"strconv"
	"time"

	"headlines"
)

const viewsPerSecond = 100

// A wording has chances of a click and of a stay, which the trial has to discover.
type wording struct {
	headline    string
	click, stay float64
}

var (
	drafts = []wording{
		{"You won't believe what's in your tap water", 0.16, 0.15},
		{"Regulator publishes water report", 0.05, 0.7},
		{"Lead found in one in ten schools' water", 0.09, 0.7},
	}
	rewritten = wording{"Water watchdog warns of lead in schools", 0.065, 0.7}
)

type reading struct {
	view   headlines.ViewID
	stayed bool
}

func main() {
	rng := rand.New(rand.NewPCG(1, 2))
	second := 0

	settings := headlines.DefaultSettings()
	settings.Seed = 1
	settings.Clock = func() time.Time { return time.Unix(int64(second), 0) }
	trial := must(headlines.New([]string{drafts[0].headline, drafts[1].headline, drafts[2].headline}, settings))
	defer func() { trial.Close() }()

	announce := func(news string) { fmt.Printf("%2d:%02d  %s\n", second/60, second%60, news) }
	onTheirWay := map[int][]reading{}
	lastSeen := map[string]int{} // A real page service would keep each reader's version in a cookie.
	position := 1

	for ; ; second++ {
		switch second {
		case 60:
			drafts[1] = rewritten
			if err := trial.Reword(1, rewritten.headline); err != nil {
				log.Fatal(err)
			}
			announce("Reworded: " + rewritten.headline)
		case 150:
			position = 2
			announce("The story moves down the page")
		case 200:
			// The page service would store these bytes, and its next process would read them.
			save := must(trial.Save())
			trial.Close()
			trial = must(headlines.Restore(save, headlines.RestoreOptions{Clock: settings.Clock}))
			announce("A deploy: the trial is saved and restored, with reports still on their way")
		}

		for range viewsPerSecond {
			reader := strconv.Itoa(rng.IntN(100_000))
			var assignment headlines.Assignment
			if version, hasSeen := lastSeen[reader]; hasSeen {
				assignment = must(trial.AssignFromAlert(reader, version))
			} else {
				assignment = must(trial.Assign(reader))
			}
			view := must(trial.RecordView(assignment, position))
			lastSeen[reader] = assignment.Version
			if shown := drafts[assignment.Version]; rng.Float64() < shown.click/float64(position) {
				must(trial.ReportClick(view))
				arrival := second + 20 + rng.IntN(90)
				onTheirWay[arrival] = append(onTheirWay[arrival], reading{view, rng.Float64() < shown.stay})
			}
		}
		for _, report := range onTheirWay[second] {
			must(trial.ReportReading(report.view, report.stayed))
		}
		delete(onTheirWay, second)

		review := must(trial.Review())
		for _, version := range review.Dropped {
			announce("Dropped: " + drafts[version].headline)
		}
		if review.Verdict != headlines.Running {
			announce(fmt.Sprintf("We have a %s: %s", review.Verdict, drafts[review.Chosen].headline))
			break
		}
	}

	fmt.Println("\n views  clicks  stayed")
	for _, standing := range must(trial.Standings()) {
		fmt.Printf("%6d  %6d  %6d  %s\n", standing.Views, standing.Clicks, standing.Successes, standing.Headline)
	}
}

func must[T any](value T, err error) T {
	if err != nil {
		log.Fatal(err)
	}
	return value
}
