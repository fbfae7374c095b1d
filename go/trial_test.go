package headlines

import (
	"encoding/json"
	"fmt"
	"math"
	"reflect"
	"sync/atomic"
	"testing"
	"time"
)

var wordings = []string{"Alpha", "Brävo", "Charlie"}

type fakeClock struct{ elapsed atomic.Int64 }

func (c *fakeClock) now() time.Time       { return time.Unix(1_800_000_000, c.elapsed.Load()) }
func (c *fakeClock) wait(d time.Duration) { c.elapsed.Add(int64(d)) }

func newTrial(t testing.TB) (*Trial, *fakeClock) {
	clock, settings := &fakeClock{}, DefaultSettings()
	settings.Clock, settings.Seed = clock.now, 1
	trial := must(New(wordings, settings))
	t.Cleanup(trial.Close)
	return trial, clock
}

func must[T any](value T, err error) T {
	if err != nil {
		panic(err)
	}
	return value
}

func expect[T any](t *testing.T, got, want T) {
	t.Helper()
	if !reflect.DeepEqual(got, want) {
		t.Errorf("got %+v, want %+v", got, want)
	}
}

func errorOf[T any](_ T, err error) error { return err }

// showToCrowd shows the story to 3,600 readers, who all click, and stay for the given versions.
func showToCrowd(trial *Trial, stay ...bool) {
	for reader := range 3600 {
		assignment := must(trial.Assign(fmt.Sprint(reader)))
		must(trial.ReportReading(must(trial.RecordView(assignment, 1)), stay[assignment.Version]))
	}
}

func TestDefaults(t *testing.T) {
	want := Settings{MinViews: 1000, ReportWindow: 2 * time.Minute, Risk: 0.05, DrawMargin: 0.1, TimeLimit: time.Hour}
	expect(t, DefaultSettings(), want)
}

func TestWinner(t *testing.T) {
	trial, clock := newTrial(t)
	id := must(trial.Assign("0")).Trial
	showToCrowd(trial, false, true, false)
	clock.wait(2*time.Minute - time.Microsecond)
	expect(t, must(trial.Review()), Review{Verdict: Running, Chosen: -1})
	clock.wait(time.Microsecond)
	expect(t, must(trial.Review()), Review{Dropped: []int{0, 2}, Verdict: Winner, Chosen: 1})
	expect(t, must(trial.Assign("7")), Assignment{Headline: "Brävo", Version: 1, IsReturning: true, Trial: id})
	expect(t, trial.Reword(0, "Delta"), ErrVersionDropped)
	expect(t, trial.Reword(1, "Delta"), ErrTrialOver)
}

func TestDraw(t *testing.T) {
	trial, clock := newTrial(t)
	showToCrowd(trial, false, true, true)
	clock.wait(time.Hour)
	expect(t, must(trial.Review()), Review{Dropped: []int{0}, Verdict: Draw, Chosen: 1})
	standings := must(trial.Standings())
	expect(t, []bool{standings[0].IsDropped, standings[2].IsDropped}, []bool{true, false})
}

func TestVersionsInDifferentPositionsAreNotCompared(t *testing.T) {
	trial, clock := newTrial(t)
	for reader := range 3600 {
		assignment := must(trial.Assign(fmt.Sprint(reader)))
		view := must(trial.RecordView(assignment, assignment.Version))
		must(trial.ReportReading(view, assignment.Version == 0))
	}
	clock.wait(2 * time.Minute)
	expect(t, must(trial.Review()), Review{Verdict: Running, Chosen: -1})
}

func TestReportsAndRewording(t *testing.T) {
	trial, clock := newTrial(t)
	stale := must(trial.Assign("ann"))
	expect(t, trial.Reword(stale.Version, "Delta"), nil)
	fresh := must(trial.Assign("ann"))
	expect(t, fresh, Assignment{Headline: "Delta", Version: stale.Version, Revision: 1, IsReturning: true, Trial: stale.Trial})

	view := func(assignment Assignment) ViewID { return must(trial.RecordView(assignment, 1)) }
	stayed, left, late := view(fresh), view(fresh), view(fresh)
	expect(t, must(trial.ReportReading(view(stale), true)), Recorded)
	expect(t, must(trial.ReportClick(stayed)), Recorded)
	expect(t, must(trial.ReportReading(stayed, true)), Recorded)
	expect(t, must(trial.ReportReading(stayed, true)), Repeated)
	expect(t, must(trial.ReportReading(left, false)), Recorded)
	expect(t, must(trial.ReportClick(left)), Repeated)
	clock.wait(2 * time.Minute)
	expect(t, must(trial.ReportReading(late, true)), TooLate)

	want := Standing{Headline: "Delta", Share: 1.0 / 3, Views: 3, Clicks: 2, Successes: 1}
	expect(t, must(trial.Standings())[fresh.Version], want)
}

func TestNamingAVersion(t *testing.T) {
	trial, clock := newTrial(t)
	expect(t, errorOf(trial.AssignFromAlert("", 3)), ErrNoReader)
	for _, version := range []int{3, -1, math.MinInt, math.MaxInt} {
		expect(t, errorOf(trial.AssignFromAlert("bob", version)), ErrUnknownVersion)
	}
	bob := must(trial.Assign("bob"))
	expect(t, bob.IsReturning, false)

	ann := must(trial.AssignFromAlert("ann", 1))
	expect(t, ann, Assignment{Headline: "Brävo", Version: 1, IsReturning: true, Trial: bob.Trial})
	expect(t, must(trial.Assign("ann")), ann)
	view := must(trial.RecordView(ann, 1))

	restored := restore(t, must(trial.Save()), clock)
	again := must(restored.Assign("ann"))
	ann.Trial = again.Trial
	expect(t, again, ann)
	expect(t, must(restored.ReportClick(view)), Recorded)

	trial.Close()
	expect(t, errorOf(trial.AssignFromAlert("ann", 1)), ErrClosed)
}

// throughBrowser writes an assignment as JSON, and reads it back by way of 64-bit floats.
func throughBrowser(t *testing.T, sent Assignment) (back Assignment) {
	var fields map[string]any
	expect(t, json.Unmarshal(must(json.Marshal(sent)), &fields), nil)
	expect(t, json.Unmarshal(must(json.Marshal(fields)), &back), nil)
	return back
}

func TestAnotherTrialsAssignmentIsRefused(t *testing.T) {
	clock, settings := &fakeClock{}, DefaultSettings()
	settings.Clock = clock.now
	first, second := must(New(wordings, settings)), must(New(wordings, settings))
	defer first.Close()
	defer second.Close()

	stray, own := must(first.Assign("ann")), must(second.Assign("ann"))
	must(first.RecordView(stray, 1))
	returning := must(first.Assign("ann"))
	expect(t, returning.IsReturning, true)
	expectRefusals := func() {
		expect(t, errorOf(second.RecordView(stray, 1)), ErrOtherTrial)
		expect(t, errorOf(second.RecordView(returning, 1)), ErrOtherTrial)
	}
	expectRefusals()

	// Her own is still her first view, which is what makes her a returning reader.
	expect(t, must(second.Assign("ann")), own)
	expect(t, throughBrowser(t, own), own)
	must(second.RecordView(throughBrowser(t, own), 1))
	expect(t, must(second.Assign("ann")).IsReturning, true)

	showToCrowd(second, false, true, false)
	clock.wait(2 * time.Minute)
	expect(t, must(second.Review()).Verdict, Winner)
	expectRefusals()
	must(second.RecordView(throughBrowser(t, own), 1))
}

func TestControlCharacters(t *testing.T) {
	trial := must(New([]string{"a\x00b", "a\x00c"}, DefaultSettings()))
	defer trial.Close()
	for _, blank := range []string{"\x00", "\x1b \u200b\u009f"} {
		expect(t, errorOf(New([]string{"Alpha", blank}, DefaultSettings())), ErrBlankHeadline)
		expect(t, trial.Reword(0, blank), ErrBlankHeadline)
	}

	ann := must(trial.Assign("ann"))
	expect(t, ann.Headline, []string{"a\x00b", "a\x00c"}[ann.Version])
	expect(t, trial.Reword(ann.Version, "a\x00d"), nil)
	expect(t, must(trial.Assign("ann")).Headline, "a\x00d")
}

func TestBadInputLeavesTheTrialWorking(t *testing.T) {
	trial, _ := newTrial(t)
	first := must(trial.Assign("\xff\x00 any bytes"))
	expect(t, errorOf(trial.Assign("")), ErrNoReader)
	expect(t, errorOf(trial.RecordView(Assignment{Version: math.MinInt}, 1)), ErrOtherTrial)
	expect(t, errorOf(trial.RecordView(Assignment{Version: math.MinInt, Trial: first.Trial}, 1)), ErrUnknownVersion)
	expect(t, errorOf(trial.RecordView(Assignment{Version: first.Version, Trial: first.Trial}, 1)), ErrUnknownNewcomer)
	expect(t, errorOf(trial.ReportClick(0)), ErrUnknownView)
	expect(t, trial.Reword(3, "Delta"), ErrUnknownVersion)
	expect(t, trial.Reword(0, ""), ErrBlankHeadline)
	expect(t, trial.Reword(0, "\xff"), ErrNotUTF8)
	expect(t, trial.Reword(0, "Brävo"), ErrTwinHeadline)
	expect(t, must(trial.Assign("\xff\x00 any bytes")).Headline, first.Headline)

	trial.Close()
	expect(t, errorOf(trial.Assign("ann")), ErrClosed)
}

func TestClosedTrialRefusesEveryCall(t *testing.T) {
	trial, _ := newTrial(t)
	assignment, view := visit(trial, "ann")
	trial.Close()
	trial.Close()

	expect(t, errorOf(trial.Assign("ann")), ErrClosed)
	expect(t, errorOf(trial.AssignFromAlert("ann", 0)), ErrClosed)
	expect(t, errorOf(trial.RecordView(assignment, 1)), ErrClosed)
	expect(t, errorOf(trial.ReportClick(view)), ErrClosed)
	expect(t, errorOf(trial.ReportReading(view, true)), ErrClosed)
	expect(t, trial.Reword(0, "Delta"), ErrClosed)
	expect(t, errorOf(trial.Review()), ErrClosed)
	expect(t, errorOf(trial.Standings()), ErrClosed)
	expect(t, errorOf(trial.Save()), ErrClosed)
}

func TestNewRefusesBadInput(t *testing.T) {
	expect(t, errorOf(New(nil, DefaultSettings())), ErrTooFewHeadlines)
	expect(t, errorOf(New([]string{"Alpha", ""}, DefaultSettings())), ErrBlankHeadline)
	expect(t, errorOf(New([]string{"Alpha", "\xff"}, DefaultSettings())), ErrNotUTF8)
	expect(t, errorOf(New([]string{"A", "B", "A"}, DefaultSettings())), ErrTwinHeadline)

	for want, spoil := range map[error]func(*Settings){
		ErrBadMinViews:     func(s *Settings) { s.MinViews = 0 },
		ErrBadReportWindow: func(s *Settings) { s.ReportWindow = 0 },
		ErrBadRisk:         func(s *Settings) { s.Risk = math.NaN() },
		ErrBadDrawMargin:   func(s *Settings) { s.DrawMargin = math.Inf(1) },
		ErrBadTimeLimit:    func(s *Settings) { s.TimeLimit = -time.Second },
	} {
		settings := DefaultSettings()
		spoil(&settings)
		expect(t, errorOf(New(wordings, settings)), want)
	}
}
