package degreeaudit

import (
	"errors"
	"reflect"
	"strings"
	"testing"
)

func mustPlan(t testing.TB, degree *Degree, transcript []Attempt, options PlanOptions) *Plan {
	t.Helper()
	plan, err := degree.Plan(transcript, options)
	if err != nil {
		t.Fatal(err)
	}
	return plan
}

func TestEveryFieldOfAPlanCrosses(t *testing.T) {
	degree := mustCompile(t, []byte(`{
		"degree": "BS", "year": 2026,
		"requirements": [
			{"name": "Writing", "places": 1, "courses": ["Z"], "min_grade": "B"},
			{"name": "Major", "places": 3, "courses": ["V", "W", "X", "Y", "Z"]}
		],
		"double_counting": [{"courses": ["Z"], "requirements": ["Writing"]}]
	}`))
	transcript := []Attempt{{Course: "Y", Grade: "IP", IsTransfer: true, Term: "Fall"}, {Course: "Z", Grade: "C"}}
	options := PlanOptions{Offered: &[]string{"W", "X", "Z"}, Wishes: []string{"V", "X"}}

	got := mustPlan(t, degree, transcript, options)
	want := &Plan{
		IsComplete: true,
		Steps: []Step{
			{Kind: Finish, Course: "Y", MinGrade: "D-", IsTransfer: true, Requirements: []string{"Major"}},
			{Kind: Take, Course: "X", MinGrade: "D-", Requirements: []string{"Major"}},
			{Kind: Retake, Course: "Z", MinGrade: "B", Requirements: []string{"Writing", "Major"}},
		},
		Report: *mustAudit(t, degree, append(transcript,
			Attempt{Course: "Y", Grade: "D-", IsTransfer: true},
			Attempt{Course: "X", Grade: "D-"},
			Attempt{Course: "Z", Grade: "B"},
		)),
	}
	if !reflect.DeepEqual(got, want) {
		t.Errorf("got %+v, want %+v", got, want)
	}
}

func TestNoListOffersEverythingAndAnEmptyOneNothing(t *testing.T) {
	degree := mustCompile(t, []byte(smallCatalog))
	if plan := mustPlan(t, degree, nil, PlanOptions{}); !plan.IsComplete || len(plan.Steps) != 2 {
		t.Errorf("got %+v", plan)
	}
	for _, empty := range [][]string{{}, nil} {
		if plan := mustPlan(t, degree, nil, PlanOptions{Offered: &empty}); plan.IsComplete || len(plan.Steps) != 0 {
			t.Errorf("%#v: got %+v", empty, plan)
		}
	}
}

func TestAPlanRefusesATranscriptAsAnAuditDoes(t *testing.T) {
	degree := mustCompile(t, []byte(smallCatalog))
	transcript := []Attempt{{Course: "STAT1", Grade: "E"}}
	_, want := degree.Audit(transcript)
	_, got := degree.Plan(transcript, PlanOptions{})
	if !errors.Is(got, ErrInvalidTranscript) || got.Error() != want.Error() {
		t.Errorf("got %v, want %v", got, want)
	}
}

func TestAnAttemptWithNoCourseIsRefused(t *testing.T) {
	degree := mustCompile(t, []byte(smallCatalog))
	transcript := []Attempt{{Course: "STAT1", Grade: "A"}, {Grade: "A", ApprovedFor: "Math"}}
	_, auditErr := degree.Audit(transcript)
	_, planErr := degree.Plan(transcript, PlanOptions{})
	for _, err := range []error{auditErr, planErr} {
		if !errors.Is(err, ErrInvalidTranscript) || !strings.Contains(err.Error(), "[1].course") {
			t.Errorf("got %v", err)
		}
	}
}
