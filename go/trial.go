package headlines

// #cgo LDFLAGS: ${SRCDIR}/lib/libheadlines.a -lm
// #include <stdlib.h>
// #include "lib/headlines.h"
//
// // The library keeps pointers to a heap, so this has to be in C's memory.
// typedef struct { headlines_Heap heap; headlines_Trial trial; } state;
import "C"

import (
	"bytes"
	"embed"
	"fmt"
	"math/rand/v2"
	"runtime"
	"sync"
	"time"
	"unicode/utf8"
	"unsafe"
)

// Go only knows of the files in lib/ if they're embedded. This makes its cache notice when the
// library is rebuilt, and `go mod vendor` copy all of it. The linker leaves the unused copy out.
//
//go:embed lib
var _ embed.FS

var problems = map[C.headlines_Problem]error{
	C.headlines_Problem_too_few_headlines: ErrTooFewHeadlines,
	C.headlines_Problem_blank_headline:    ErrBlankHeadline,
	C.headlines_Problem_bad_min_views:     ErrBadMinViews,
	C.headlines_Problem_bad_report_window: ErrBadReportWindow,
	C.headlines_Problem_bad_risk:          ErrBadRisk,
	C.headlines_Problem_bad_draw_margin:   ErrBadDrawMargin,
	C.headlines_Problem_bad_time_limit:    ErrBadTimeLimit,
	C.headlines_Problem_no_reader:         ErrNoReader,
	C.headlines_Problem_unknown_version:   ErrUnknownVersion,
	C.headlines_Problem_unknown_view:      ErrUnknownView,
	C.headlines_Problem_version_dropped:   ErrVersionDropped,
	C.headlines_Problem_trial_over:        ErrTrialOver,
	C.headlines_Problem_unknown_newcomer:  ErrUnknownNewcomer,
	C.headlines_Problem_twin_headline:     ErrTwinHeadline,
	C.headlines_Problem_other_trial:       ErrOtherTrial,
	C.headlines_Problem_bad_save:          ErrBadSave,
}

var receipts = [...]Receipt{
	C.headlines_Receipt_recorded: Recorded,
	C.headlines_Receipt_repeated: Repeated,
	C.headlines_Receipt_too_late: TooLate,
}

// Trial is one story's trial. Any number of goroutines may use it at once. Close it to free it.
type Trial struct {
	mutex   sync.Mutex
	state   *C.state // This is nil once the trial is closed.
	clock   func() time.Time
	started time.Time
}

func DefaultSettings() Settings {
	defaults := C.headlines_default_settings()
	return Settings{
		MinViews:     int64(defaults.min_views),
		ReportWindow: time.Duration(defaults.report_window) * time.Microsecond,
		Risk:         float64(defaults.risk),
		DrawMargin:   float64(defaults.draw_margin),
		TimeLimit:    time.Duration(defaults.time_limit) * time.Microsecond,
	}
}

// New begins a trial. Versions are numbered from 0, in the order of headlines.
func New(headlines []string, settings Settings) (*Trial, error) {
	texts := make([]C.headlines_Text, len(headlines))
	for i, headline := range headlines {
		if !utf8.ValidString(headline) {
			return nil, ErrNotUTF8
		}
		texts[i] = C.headlines_Text{data: C.CString(headline), size: C.size_t(len(headline))}
		defer C.free(unsafe.Pointer(texts[i].data))
	}
	list := C.headlines_TextSlice{data: unsafe.SliceData(texts), size: C.size_t(len(texts))}
	limits := C.headlines_Settings{
		min_views:     C.int64_t(settings.MinViews),
		report_window: C.headlines_Duration(settings.ReportWindow.Microseconds()),
		risk:          C.double(settings.Risk),
		draw_margin:   C.double(settings.DrawMargin),
		time_limit:    C.headlines_Duration(settings.TimeLimit.Microseconds()),
	}

	return start(settings.Clock, settings.Seed, func(s *C.state, seed C.uint64_t, result *C.headlines_TrialOrProblem) C.headlines_TryStatus {
		return C.headlines_try_Trial_new(&s.heap, list, &limits, seed, startTime, result)
	})
}

// Restore makes a trial that carries on from a save, as if no time had passed since. It returns
// ErrBadSave for any bytes but those that Save gave. Set AfterCrash unless the save was the trial's
// last act.
func Restore(save []byte, options RestoreOptions) (*Trial, error) {
	saved := C.headlines_Bytes{data: (*C.uint8_t)(unsafe.SliceData(save)), size: C.size_t(len(save))}
	return start(options.Clock, options.Seed, func(s *C.state, seed C.uint64_t, result *C.headlines_TrialOrProblem) C.headlines_TryStatus {
		return C.headlines_try_Trial_restore(&s.heap, saved, seed, startTime, C.bool(options.AfterCrash), result)
	})
}

// start builds a trial in a heap of its own, and then starts its clock.
func start(clock func() time.Time, seed uint64, build func(*C.state, C.uint64_t, *C.headlines_TrialOrProblem) C.headlines_TryStatus) (*Trial, error) {
	if clock == nil {
		clock = time.Now
	}
	if seed == 0 {
		seed = rand.Uint64()
	}

	t := &Trial{clock: clock}
	t.state = (*C.state)(C.malloc(C.sizeof_state))
	*t.state = C.state{}
	err := t.use(func(s *C.state) error {
		var result C.headlines_TrialOrProblem
		status := build(s, C.uint64_t(seed), &result)
		if err := failure(status, result.kind != C.headlines_TrialOrProblem_ok, &result.anon0); err != nil {
			return err
		}
		s.trial = *member[C.headlines_Trial](&result.anon0)
		return nil
	})
	if err != nil {
		t.Close()
		return nil, err
	}
	t.started = clock()
	return t, nil
}

// Save returns the trial as bytes for Restore, and changes nothing in it. Other calls wait until
// it's done. The bytes have no reader's id, but keep them private.
func (t *Trial) Save() (save []byte, err error) {
	err = t.use(func(s *C.state) error {
		var result C.headlines_U8List
		if err := stopped(C.headlines_try_Trial_save(&s.heap, &s.trial, t.now(), &result)); err != nil {
			return err
		}
		save = bytes.Clone(unsafe.Slice((*byte)(result.data), result.size))
		return stopped(C.headlines_try_drop_U8List(&s.heap, &result))
	})
	return save, err
}

// Close frees the trial's memory. Later calls return ErrClosed.
func (t *Trial) Close() {
	t.mutex.Lock()
	defer t.mutex.Unlock()
	if t.state != nil {
		C.headlines_free_heap(&t.state.heap)
		C.free(unsafe.Pointer(t.state))
		t.state = nil
	}
}

// Assign chooses the headline for a reader, who is known by any id that's the same on each visit.
// A new reader gets the same assignment until a view of theirs is recorded, unless a version is
// named for them with AssignFromAlert, theirs is reworded or dropped, or the trial ends.
func (t *Trial) Assign(reader string) (assignment Assignment, err error) {
	err = t.use(func(s *C.state) error {
		var result C.headlines_ChoiceOrProblem
		status := C.headlines_try_Trial_assign(&s.heap, &s.trial, readerID(reader), &result)
		return takeChoice(s, status, &result, &assignment)
	})
	return assignment, err
}

// AssignFromAlert is Assign for a reader who last saw the given version, in an alert or on the page.
// Despite its name, call it on every visit of theirs, since a crash can make the trial forget them.
// They get that version, unless they already have one that's still in the trial, and are a
// returning reader from now on. Once there's a verdict, they're assigned like anyone else.
func (t *Trial) AssignFromAlert(reader string, version int) (assignment Assignment, err error) {
	err = t.use(func(s *C.state) error {
		var result C.headlines_ChoiceOrProblem
		status := C.headlines_try_Trial_assign_from_alert(&s.heap, &s.trial, readerID(reader), C.int64_t(version), &result)
		return takeChoice(s, status, &result, &assignment)
	})
	return assignment, err
}

func readerID(reader string) C.headlines_Bytes {
	return C.headlines_Bytes{data: (*C.uint8_t)(unsafe.StringData(reader)), size: C.size_t(len(reader))}
}

// takeChoice copies a call's choice into assignment, and frees it.
func takeChoice(s *C.state, status C.headlines_TryStatus, result *C.headlines_ChoiceOrProblem, assignment *Assignment) error {
	if err := failure(status, result.kind != C.headlines_ChoiceOrProblem_ok, &result.anon0); err != nil {
		return err
	}
	choice := member[C.headlines_Choice](&result.anon0)
	*assignment = Assignment{
		Headline:    goString(choice.headline),
		Version:     int(choice.assignment.version),
		Revision:    int64(choice.assignment.revision),
		IsReturning: bool(choice.assignment.is_returning),
		Newcomer:    int64(choice.assignment.newcomer),
		Trial:       int64(choice.assignment.trial),
	}
	return stopped(C.headlines_try_drop_Choice(&s.heap, choice))
}

// RecordView records that a reader saw their headline, and returns the id to report on it by.
// If an assignment is used for several views, all but the first count as a returning reader's.
// The position is any number that names the story's place on the page.
func (t *Trial) RecordView(assignment Assignment, position int) (view ViewID, err error) {
	given := C.headlines_Assignment{
		version:      C.int64_t(assignment.Version),
		revision:     C.int64_t(assignment.Revision),
		is_returning: C.bool(assignment.IsReturning),
		newcomer:     C.int64_t(assignment.Newcomer),
		trial:        C.int64_t(assignment.Trial),
	}
	err = t.use(func(s *C.state) error {
		var result C.headlines_IntOrProblem
		status := C.headlines_try_Trial_record_view(&s.heap, &s.trial, &given, C.int64_t(position), t.now(), &result)
		if err := failure(status, result.kind != C.headlines_IntOrProblem_ok, &result.anon0); err != nil {
			return err
		}
		view = *member[ViewID](&result.anon0)
		return nil
	})
	return view, err
}

// ReportClick records that a view's reader opened the story.
func (t *Trial) ReportClick(view ViewID) (Receipt, error) {
	return t.report(view, C.headlines_Report_clicked)
}

// ReportReading records whether a view's reader stayed to read. It may come before the click's
// report, or without it, and either may come more than once.
func (t *Trial) ReportReading(view ViewID, stayed bool) (Receipt, error) {
	if stayed {
		return t.report(view, C.headlines_Report_stayed)
	}
	return t.report(view, C.headlines_Report_left)
}

func (t *Trial) report(view ViewID, report C.headlines_Report) (receipt Receipt, err error) {
	err = t.use(func(s *C.state) error {
		var result C.headlines_ReceiptOrProblem
		status := C.headlines_try_Trial_report(&s.heap, &s.trial, C.int64_t(view), report, t.now(), &result)
		if err := failure(status, result.kind != C.headlines_ReceiptOrProblem_ok, &result.anon0); err != nil {
			return err
		}
		receipt = receipts[*member[C.headlines_Receipt](&result.anon0)]
		return nil
	})
	return receipt, err
}

// Reword changes a version's headline, and starts its counts and the time limit again.
func (t *Trial) Reword(version int, headline string) error {
	// The library would stop the call, and the trial would be lost.
	if !utf8.ValidString(headline) {
		return ErrNotUTF8
	}
	text := C.headlines_Str{data: (*C.char)(unsafe.Pointer(unsafe.StringData(headline))), size: C.size_t(len(headline))}
	return t.use(func(s *C.state) error {
		var result C.headlines_NothingOrProblem
		status := C.headlines_try_Trial_reword(&s.heap, &s.trial, C.int64_t(version), text, t.now(), &result)
		return failure(status, result.kind != C.headlines_NothingOrProblem_ok, &result.anon0)
	})
}

// Review drops any losers, shifts traffic and looks for a verdict. Call it every few seconds.
func (t *Trial) Review() (review Review, err error) {
	err = t.use(func(s *C.state) error {
		var result C.headlines_Review
		if err := stopped(C.headlines_try_Trial_review(&s.heap, &s.trial, t.now(), &result)); err != nil {
			return err
		}
		for _, version := range unsafe.Slice(result.dropped.data, result.dropped.size) {
			review.Dropped = append(review.Dropped, int(version))
		}
		switch chosen := member[C.int64_t](&result.verdict.anon0); result.verdict.kind {
		case C.headlines_Verdict_running:
			review.Verdict, review.Chosen = Running, -1
		case C.headlines_Verdict_winner:
			review.Verdict, review.Chosen = Winner, int(*chosen)
		case C.headlines_Verdict_draw:
			review.Verdict, review.Chosen = Draw, int(*chosen)
		}
		return stopped(C.headlines_try_drop_Review(&s.heap, &result))
	})
	return review, err
}

// Standings returns how each version was doing at the latest view, report, rewording or review.
func (t *Trial) Standings() (standings []Standing, err error) {
	err = t.use(func(s *C.state) error {
		var result C.headlines_StandingList
		if err := stopped(C.headlines_try_Trial_standings(&s.heap, &s.trial, &result)); err != nil {
			return err
		}
		for _, standing := range unsafe.Slice(result.data, result.size) {
			standings = append(standings, Standing{
				Headline:  goString(standing.headline),
				IsDropped: bool(standing.is_dropped),
				Share:     float64(standing.share),
				Views:     int64(standing.counts.views),
				Clicks:    int64(standing.counts.clicks),
				Successes: int64(standing.counts.successes),
			})
		}
		return stopped(C.headlines_try_drop_StandingList(&s.heap, &result))
	})
	return standings, err
}

// use gives calls the trial to itself. It stays on one thread, since that's where the library
// leaves its reason for stopping a call.
func (t *Trial) use(calls func(*C.state) error) error {
	t.mutex.Lock()
	defer t.mutex.Unlock()
	if t.state == nil {
		return ErrClosed
	}
	runtime.LockOSThread()
	defer runtime.UnlockOSThread()
	return calls(t.state)
}

// The library only needs to know how much time has passed.
const startTime = 0

// now goes by the monotonic clock, so that setting the machine's time can't close views early.
func (t *Trial) now() C.headlines_Moment {
	return C.headlines_Moment(startTime + t.clock().Sub(t.started).Microseconds())
}

func stopped(status C.headlines_TryStatus) error {
	if status == C.headlines_RETURNED {
		return nil
	}
	return fmt.Errorf("%w: %s", ErrStopped, C.GoString(C.headlines_stopped()))
}

// failure returns the error of a call whose result is a union of a value and a Problem.
func failure[Union any](status C.headlines_TryStatus, failed bool, union *Union) error {
	if status != C.headlines_RETURNED || !failed {
		return stopped(status)
	}
	problem := *member[C.headlines_Problem](union)
	if err, ok := problems[problem]; ok {
		return err
	}
	return fmt.Errorf("headlines: the library's problem %d has no Go error", problem)
}

// member reads a C union, which cgo only gives as bytes.
func member[Member, Union any](union *Union) *Member {
	return (*Member)(unsafe.Pointer(union))
}

func goString(text C.headlines_Text) string {
	return string(unsafe.Slice((*byte)(unsafe.Pointer(text.data)), text.size))
}
