package degreeaudit

// PlanOptions says which courses a plan may use, and which it should prefer. In both lists a code
// stands for its equivalents too, and is ignored if no requirement lists its course.
type PlanOptions struct {
	// What the university still teaches, or nil for every course. It's a pointer so that a list that
	// came out empty, even as a nil slice, offers nothing.
	Offered *[]string
	Wishes  []string // What the student would like to take, favorite first.
}

// A Plan says what to pass in order to fill as many places as any choice of courses could.
type Plan struct {
	IsComplete bool   `json:"is_complete"` // Whether the steps finish the degree.
	Steps      []Step `json:"steps"`       // Best ranked first, which isn't an order to take them in.
	// The audit of the transcript with each step added, at its minimum grade and with a blank term.
	Report Report `json:"report"`
}

// A Step is one more attempt to pass, with at least that grade.
type Step struct {
	Kind       StepKind `json:"kind"`
	Course     string   `json:"course"`
	MinGrade   Grade    `json:"min_grade"`
	IsTransfer bool     `json:"is_transfer"`
	// The approval of the attempt that a Finish step finishes. Other steps have none.
	ApprovedFor string `json:"approved_for,omitempty"`
	// The names of those that it fills in the plan's report, in the catalog's order.
	Requirements []string `json:"requirements"`
}

// A StepKind says how a step relates to the transcript.
type StepKind string

const (
	Finish StepKind = "finish" // An attempt graded IP or I, whether or not it's offered.
	Retake StepKind = "retake" // An offered course that's already on the transcript, under any code.
	Take   StepKind = "take"   // Any other offered course.
)
