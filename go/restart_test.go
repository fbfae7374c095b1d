package headlines

import (
	"bytes"
	"fmt"
	"math/rand/v2"
	"os"
	"slices"
	"testing"
	"time"
)

func restore(t testing.TB, save []byte, clock *fakeClock) *Trial {
	trial := must(Restore(save, RestoreOptions{Clock: clock.now}))
	t.Cleanup(trial.Close)
	return trial
}

func visit(trial *Trial, reader string) (Assignment, ViewID) {
	assignment := must(trial.Assign(reader))
	return assignment, must(trial.RecordView(assignment, 1))
}

// side is one of two trials that get the same calls, with what it has given.
type side struct {
	trial       *Trial
	assignments []Assignment
	views       []ViewID
}

// call makes the call that the seed draws, and returns its answer without the identifying numbers.
func (s *side) call(seed uint64, stays []float64) any {
	rng := rand.New(rand.NewPCG(seed, 0))
	recent := func(size int) int { return size - 1 - rng.IntN(1+rng.IntN(size)) }
	switch kind := rng.IntN(1000); {
	case kind < 600 || len(s.views) == 0:
		assignment := must(s.trial.Assign(fmt.Sprint(rng.IntN(3000))))
		s.assignments = append(s.assignments, assignment)
		if rng.IntN(4) > 0 {
			view := must(s.trial.RecordView(assignment, rng.IntN(3)))
			s.views = append(s.views, view)
			must(s.trial.ReportReading(view, rng.Float64() < stays[assignment.Version]))
		}
		assignment.Trial = 0
		return assignment
	case kind < 700:
		view, err := s.trial.RecordView(s.assignments[recent(len(s.assignments))], rng.IntN(3))
		s.views = append(s.views, view)
		return err
	case kind < 850:
		return must(s.trial.ReportReading(s.views[recent(len(s.views))], rng.IntN(4) == 0))
	case kind < 851:
		return s.trial.Reword(rng.IntN(3), fmt.Sprint(rng.IntN(5)))
	case kind < 950:
		return must(s.trial.Review())
	default:
		return must(s.trial.Standings())
	}
}

func TestRestartsChangeNoAnswer(t *testing.T) {
	verdicts := map[Verdict]bool{}
	for seed := range uint64(6) {
		rng, clock, settings := rand.New(rand.NewPCG(seed, 1)), &fakeClock{}, DefaultSettings()
		settings.Clock, settings.Seed = clock.now, 1+seed
		settings.MinViews, settings.TimeLimit = 100, 10*time.Minute
		stays := []float64{0.1, 0.6, []float64{0.2, 0.6}[seed%2]}
		unbroken, restarted := side{trial: must(New(wordings, settings))}, side{trial: must(New(wordings, settings))}
		for step := 0; step < 8000 && !t.Failed(); step++ {
			clock.wait(time.Duration(rng.IntN(500_000)) * time.Microsecond)
			if rng.IntN(50) == 0 {
				save := must(restarted.trial.Save())
				restarted.trial.Close()
				restarted.trial = restore(t, save, clock)
			}
			call := rng.Uint64()
			expect(t, restarted.call(call, stays), unbroken.call(call, stays))
		}
		verdicts[must(unbroken.trial.Review()).Verdict] = true
		unbroken.trial.Close()
	}
	expect(t, verdicts[Winner] && verdicts[Draw], true)
}

func TestTimeStandsStillUntilTheRestore(t *testing.T) {
	for _, outage := range []time.Duration{3 * time.Hour, -24 * time.Hour} {
		trial, clock := newTrial(t)
		_, ann := visit(trial, "ann")
		_, bob := visit(trial, "bob")
		clock.wait(30 * time.Second)
		save := must(trial.Save())
		clock.wait(outage)
		trial = restore(t, save, clock)

		clock.wait(89 * time.Second)
		expect(t, must(trial.ReportReading(ann, true)), Recorded)
		views, _ := totals(trial)
		expect(t, views, 0)
		clock.wait(time.Second)
		expect(t, must(trial.ReportReading(bob, true)), TooLate)
		views, successes := totals(trial)
		expect(t, []int64{views, successes}, []int64{2, 1})
	}
}

func TestTwoRestoresOfOneSaveAreToldApart(t *testing.T) {
	original, clock := newTrial(t)
	ann, _ := visit(original, "ann")
	save := must(original.Save())
	trials := []*Trial{original, restore(t, save, clock), restore(t, save, clock)}
	for _, giver := range trials {
		assignment, view := visit(giver, "bob")
		expect(t, throughBrowser(t, assignment), assignment)
		expect(t, ViewID(float64(view)), view)
		must(giver.RecordView(ann, 1))
		for _, other := range trials {
			if other != giver {
				visit(other, "cy")
				expect(t, errorOf(other.RecordView(assignment, 1)), ErrOtherTrial)
				expect(t, errorOf(other.ReportClick(view)), ErrUnknownView)
			}
		}
	}
}

func TestBadSaves(t *testing.T) {
	trial, clock := newTrial(t)
	visit(trial, "ann@example.com")
	clock.wait(2 * time.Minute)
	expect(t, trial.Reword(0, "Delta"), nil)
	visit(trial, "bob")
	save := must(trial.Save())
	expect(t, bytes.Contains(save, []byte("ann@example.com")), false)
	expect(t, must(trial.Save()), save)

	refuse := func(bad []byte) { expect(t, errorOf(Restore(bad, RestoreOptions{})), ErrBadSave) }
	refuse(nil)
	refuse(append(slices.Clone(save), 0))
	for at := range save {
		refuse(save[:at])
		changed := slices.Clone(save)
		for range 255 {
			changed[at]++
			refuse(changed)
		}
	}

	trial.Close()
	expect(t, errorOf(trial.Save()), ErrClosed)
}

// Every release has to pass this, so never write the file again. Its trial had 150 readers and a
// drop, and at two minutes a rewording, Ann's view and click, a restart and Bob's assignment. It
// was saved 30 seconds later.
func TestSaveFromJanuary2027(t *testing.T) {
	ann := Assignment{Headline: "Brävo", Version: 1, Newcomer: 151, Trial: 390026263962579}
	bob := Assignment{Headline: "Delta", Version: 2, Revision: 1, Newcomer: 152, Trial: 6682906466223968}
	const annsView, closedView = 3781345924436830, 3781345924436829

	clock := &fakeClock{}
	trial := restore(t, must(os.ReadFile("testdata/2027-01.save")), clock)
	expect(t, must(trial.Standings()), []Standing{
		{Headline: "Alpha", IsDropped: true, Views: 49, Clicks: 49},
		{Headline: "Brävo", Share: 7.0 / 13, Views: 48, Clicks: 48, Successes: 45},
		{Headline: "Delta", Share: 6.0 / 13},
	})

	initials := func(name string, isReturning bool) (all string) {
		for reader := range 24 {
			assignment, _ := visit(trial, fmt.Sprint(name, reader))
			expect(t, assignment.IsReturning, isReturning)
			all += assignment.Headline[:1]
		}
		return all
	}
	expect(t, initials("", true), "DDDDDBBBDDDBBDBDBDBDDDDB")
	expect(t, initials("new ", false), "BBDBBBBBDBBDBBDDBBDDBDBB")

	expect(t, must(trial.Assign("bob")).Newcomer, bob.Newcomer)
	must(trial.RecordView(ann, 1))
	must(trial.RecordView(bob, 1))
	expect(t, must(trial.ReportClick(closedView)), TooLate)
	clock.wait(89 * time.Second)
	expect(t, must(trial.ReportClick(annsView)), Repeated)
	clock.wait(time.Second)
	expect(t, must(trial.ReportClick(annsView)), TooLate)

	// The time limit of ten minutes began again at the rewording.
	clock.wait(8*time.Minute - time.Second)
	expect(t, must(trial.Review()).Verdict, Running)
	clock.wait(time.Second)
	expect(t, must(trial.Review()).Verdict, Draw)
}

func TestViewsThatWereWaitingAtACrashDoNotWeigh(t *testing.T) {
	for afterCrash, review := range map[bool]Review{
		false: {Dropped: []int{0, 2}, Verdict: Winner, Chosen: 1},
		true:  {Verdict: Running, Chosen: -1},
	} {
		trial, clock := newTrial(t)
		showToCrowd(trial, false, true, false)
		restored := must(Restore(must(trial.Save()), RestoreOptions{AfterCrash: afterCrash, Clock: clock.now}))
		defer restored.Close()
		clock.wait(2 * time.Minute)
		expect(t, must(restored.Review()), review)
		views, _ := totals(restored)
		expect(t, views, 3600)
	}
}

// Never write these files again either. Their trial's 3,000 readers saw "A" or "B", "A" was reworded
// into "X", and the same readers came back. An hour later, that release called a draw for "X".
func TestSavesFromAroundADrawInJanuary2027(t *testing.T) {
	clock := &fakeClock{}
	before := restore(t, must(os.ReadFile("testdata/2027-01-before-draw.save")), clock)
	expect(t, must(before.Review()), Review{Verdict: Draw, Chosen: 1})
	expect(t, must(before.Assign("new")).Headline, "B")

	for _, afterCrash := range []bool{false, true} {
		save := must(os.ReadFile("testdata/2027-01-after-draw.save"))
		for range 2 {
			after := must(Restore(save, RestoreOptions{AfterCrash: afterCrash, Clock: clock.now}))
			defer after.Close()
			expect(t, must(after.Review()), Review{Verdict: Draw, Chosen: 0})
			expect(t, must(after.Assign("new")).Headline, "X")
			save = must(after.Save())
		}
	}
}
