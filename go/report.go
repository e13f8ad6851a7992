package degreeaudit

// A Grade is a letter from "A+" to "D-", or "P" (pass). "F", "NP" (no pass), "W" (withdrawn),
// "I" (incomplete) and "IP" (in progress) are accepted too, and never count.
type Grade string

// An Attempt is one time that the student took a course.
type Attempt struct {
	Course     string `json:"course"` // If it's blank, the whole transcript is refused.
	Grade      Grade  `json:"grade"`
	IsTransfer bool   `json:"is_transfer"`
	Term       string `json:"term"` // Only a label, which the report repeats.
	// The exact name of a requirement that an advisor has let this attempt fill, or empty for none.
	// A name that the catalog lacks counts for nothing.
	ApprovedFor string `json:"approved_for,omitempty"`
}

// A Report says how far a transcript goes toward a degree.
type Report struct {
	Degree       string     `json:"degree"`
	Year         int        `json:"year"`
	IsComplete   bool       `json:"is_complete"`
	Filled       int        `json:"filled"`
	Missing      int        `json:"missing"`
	Requirements []Progress `json:"requirements"` // In the catalog's order.
	// Each of these would, by itself, fill at least one more place.
	Helpful []Suggestion `json:"helpful"`
	Unused  []Unused     `json:"unused"`
}

// Progress is the state of one requirement.
type Progress struct {
	Name     string    `json:"name"`
	MinGrade Grade     `json:"min_grade"`
	FilledBy []Attempt `json:"filled_by"`
	Missing  int       `json:"missing"`
	// While places are missing, the courses that it lists and that aren't filling it.
	Choices []string `json:"choices"`
}

// A Suggestion is a course to pass at the university itself, with at least that grade.
type Suggestion struct {
	Course   string `json:"course"`
	MinGrade Grade  `json:"min_grade"`
	IsRetake bool   `json:"is_retake"` // The course or an equivalent is already on the transcript.
}

// Unused is an attempt that fills no place.
type Unused struct {
	Attempt Attempt `json:"attempt"`
	Reason  Reason  `json:"reason"`
}

// A Reason says why an attempt is unused. It's the first of these that applies. Here a requirement
// that the attempt is approved for counts as listing its course.
type Reason string

const (
	NotPassed Reason = "not_passed"
	// No requirement lists the course or an equivalent.
	NotInDegree Reason = "not_in_degree"
	// Another attempt at the same course counts instead.
	Repeated Reason = "repeated"
	// No requirement accepts the grade, or only full ones do, while an unfinished one lists the course.
	GradeTooLow Reason = "grade_too_low"
	// An unfinished requirement accepts the grade, but a transfer limit keeps the attempt out. This is
	// the reason even if another unfinished requirement wants a better grade.
	TransferLimit Reason = "transfer_limit"
	// Every requirement that lists the course is full.
	NotNeeded Reason = "not_needed"
)
