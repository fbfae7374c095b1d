// Package headlines runs a trial between the headlines that editors wrote for one story.
//
// It holds none of the rules. It passes each call on to the Stet library in lib/.
package headlines

import (
	"errors"
	"time"
)

var (
	ErrTooFewHeadlines = errors.New("headlines: a trial needs at least two headlines")
	ErrBlankHeadline   = errors.New("headlines: a headline is blank")
	ErrTwinHeadline    = errors.New("headlines: another version in the trial has the same words")
	ErrNotUTF8         = errors.New("headlines: a headline isn't valid UTF-8")
	ErrBadMinViews     = errors.New("headlines: the minimum number of views must be at least 1")
	ErrBadReportWindow = errors.New("headlines: the report window must be at least a microsecond")
	ErrBadRisk         = errors.New("headlines: the risk must be between 0 and 1")
	ErrBadDrawMargin   = errors.New("headlines: the draw margin must be finite and not negative")
	ErrBadTimeLimit    = errors.New("headlines: the time limit must be at least a microsecond")
	ErrNoReader        = errors.New("headlines: the reader's id is empty")
	ErrOtherTrial      = errors.New("headlines: this trial didn't give that assignment")
	ErrUnknownVersion  = errors.New("headlines: this trial has no such version")
	ErrUnknownView     = errors.New("headlines: this trial has no such view")
	ErrUnknownNewcomer = errors.New("headlines: a new reader's assignment has lost its Newcomer number")
	ErrVersionDropped  = errors.New("headlines: that version has been dropped")
	ErrTrialOver       = errors.New("headlines: the trial is over")
	ErrBadSave         = errors.New("headlines: the bytes are damaged, or aren't a saved trial")
	ErrClosed          = errors.New("headlines: the trial has been closed")

	// ErrStopped is wrapped with the reason. It means that memory ran out or the library has a
	// bug, and the trial is lost.
	ErrStopped = errors.New("headlines: the library stopped the call")
)

// Settings should start from DefaultSettings.
type Settings struct {
	// How many of a version's views must have had time to report back before it's judged.
	MinViews int64
	// How long a view's reports may take to arrive. It isn't counted until then.
	ReportWindow time.Duration
	// Roughly how often it's acceptable to name a winner between equally good headlines.
	Risk float64
	// It's a draw once no version's odds of success can be better than another's by this fraction.
	DrawMargin float64
	// It's also a draw after this long, as soon as every version has had its minimum of views.
	TimeLimit time.Duration

	// For tests and simulations. With nil, the trial uses time.Now.
	Clock func() time.Time
	// For tests and simulations. With 0, the trial picks a seed at random. Two trials with the same
	// seed can't tell each other's assignments from their own.
	Seed uint64
}

// RestoreOptions say how to restore a trial. Its settings are in its save.
type RestoreOptions struct {
	// Whether the trial ran on after the save, so that reports may have been lost. If so, the views
	// that were waiting to be counted at the save play no part in comparing versions.
	AfterCrash bool

	// For tests and simulations. With nil, the trial uses time.Now.
	Clock func() time.Time
	// For tests and simulations. With 0, the trial picks a seed at random. It only chooses the new
	// ids. Two restores of the same save with the same seed can't tell each other's assignments and
	// views from their own.
	Seed uint64
}

// Assignment is what a reader was given. Pass it to RecordView unchanged.
type Assignment struct {
	Headline string
	// The headline's place in the list that the trial began with.
	Version int
	// How many times that headline had been reworded.
	Revision int64
	// Whether the reader had seen the story, or had first been given a wording that has since left
	// the trial. If so, their view is counted, but plays no part in comparing versions.
	IsReturning bool
	// A running trial numbers its readers from 1, so that it can tell a new one's first view from any
	// more that are recorded with the same number. In other assignments it's 0.
	Newcomer int64
	// The id that the trial had when it gave it, which changes at each restore. It's never 0, and
	// is small enough for a browser's numbers.
	Trial int64
}

// ViewID names one view in one trial. It's never 0. Ids are consecutive between restarts, so sign
// one before you hand it to a browser.
type ViewID int64

// Receipt says what became of a report.
type Receipt string

const (
	Recorded Receipt = "recorded"
	Repeated Receipt = "repeated" // The report said nothing new.
	TooLate  Receipt = "too late" // The view's report window had closed.
)

type Verdict string

const (
	Running Verdict = "running"
	Winner  Verdict = "winner"
	Draw    Verdict = "draw"
)

type Review struct {
	// The versions that this review dropped, so each is announced once.
	Dropped []int
	Verdict Verdict
	// The version that new readers get from now on, or -1 while the trial is running.
	Chosen int
}

// Standing is how a version is doing. Its counts are of this wording's views that have had time to
// report back, in all positions. They're for display: the trial never judges by these totals.
type Standing struct {
	Headline  string
	IsDropped bool
	// Its share of new readers, from 0 to 1.
	Share                    float64
	Views, Clicks, Successes int64
}
