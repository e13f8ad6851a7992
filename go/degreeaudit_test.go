package degreeaudit

import (
	"errors"
	"reflect"
	"sync"
	"testing"
)

const smallCatalog = `{
	"degree": "BS", "year": 2026, "max_transfer_places": 1,
	"requirements": [
		{"name": "Math", "places": 1, "courses": ["STAT1", "MATH1"]},
		{"name": "Core", "places": 1, "courses": ["STAT1"], "min_grade": "C"}
	]
}`

var finished = []Attempt{{Course: "STAT1", Grade: "B"}, {Course: "MATH1", Grade: "P"}}

func mustCompile(t testing.TB, catalog []byte) *Degree {
	t.Helper()
	degree, err := Compile(catalog)
	if err != nil {
		t.Fatal(err)
	}
	t.Cleanup(degree.Close)
	return degree
}

func mustAudit(t testing.TB, degree *Degree, transcript []Attempt) *Report {
	t.Helper()
	report, err := degree.Audit(transcript)
	if err != nil {
		t.Fatal(err)
	}
	return report
}

func TestEveryFieldCrosses(t *testing.T) {
	statistics := Attempt{Course: "STAT1", Grade: "B+", IsTransfer: true, Term: `Été "25"`}
	dropped := Attempt{Course: "MATH1", Grade: "W"}
	got := mustAudit(t, mustCompile(t, []byte(smallCatalog)), []Attempt{statistics, dropped})
	want := &Report{
		Degree: "BS", Year: 2026, Filled: 1, Missing: 1,
		Requirements: []Progress{
			{Name: "Math", MinGrade: "D-", FilledBy: []Attempt{}, Missing: 1, Choices: []string{"STAT1", "MATH1"}},
			{Name: "Core", MinGrade: "C", FilledBy: []Attempt{statistics}, Choices: []string{}},
		},
		Helpful: []Suggestion{{Course: "MATH1", MinGrade: "D-", IsRetake: true}},
		Unused:  []Unused{{Attempt: dropped, Reason: NotPassed}},
	}
	if !reflect.DeepEqual(got, want) {
		t.Errorf("got %+v, want %+v", got, want)
	}
}

func TestAReportRepeatsEachApproval(t *testing.T) {
	used := Attempt{Course: "STAT1", Grade: "B", ApprovedFor: `Été "25"`}
	dropped := Attempt{Course: "Q", Grade: "W", ApprovedFor: "Math"}
	report := mustAudit(t, mustCompile(t, []byte(smallCatalog)), []Attempt{used, dropped})
	if report.Requirements[1].FilledBy[0] != used || report.Unused[0].Attempt != dropped {
		t.Errorf("got %+v", report)
	}
}

func TestEveryReasonCrosses(t *testing.T) {
	degree := mustCompile(t, []byte(`{
		"degree": "BS", "year": 2026, "max_transfer_places": 0,
		"requirements": [
			{"name": "Full", "places": 1, "courses": ["X", "Y"]},
			{"name": "Empty", "places": 1, "courses": ["Z"], "min_grade": "B"}
		]
	}`))
	for _, want := range []Unused{
		{Attempt{Course: "Z", Grade: "F"}, NotPassed},
		{Attempt{Course: "ART1", Grade: "A"}, NotInDegree},
		{Attempt{Course: "X", Grade: "B"}, Repeated},
		{Attempt{Course: "Z", Grade: "C"}, GradeTooLow},
		{Attempt{Course: "Z", Grade: "A", IsTransfer: true}, TransferLimit},
		{Attempt{Course: "Y", Grade: "A", IsTransfer: true}, NotNeeded},
	} {
		got := mustAudit(t, degree, []Attempt{{Course: "X", Grade: "A"}, want.Attempt}).Unused
		if len(got) != 1 || got[0] != want {
			t.Errorf("got %+v, want %+v", got, want)
		}
	}
}

func TestNilTranscriptIsEmpty(t *testing.T) {
	if report := mustAudit(t, mustCompile(t, []byte(smallCatalog)), nil); report.Missing != 2 {
		t.Errorf("got %+v", report)
	}
}

func TestInvalidCatalogIsRefused(t *testing.T) {
	for _, catalog := range []string{"", "{", "\xff", `{"degree": "BS", "year": 1, "requirements": []}`} {
		if _, err := Compile([]byte(catalog)); !errors.Is(err, ErrInvalidCatalog) {
			t.Errorf("%q: got %v", catalog, err)
		}
	}
}

func TestDegreeSurvivesAnInvalidTranscript(t *testing.T) {
	degree := mustCompile(t, []byte(smallCatalog))
	if _, err := degree.Audit([]Attempt{{Course: "STAT1"}}); !errors.Is(err, ErrInvalidTranscript) {
		t.Errorf("got %v", err)
	}
	if report := mustAudit(t, degree, finished); !report.IsComplete {
		t.Errorf("got %+v", report)
	}
}

func TestAuditsRunTogetherUntilClosed(t *testing.T) {
	runTogetherUntilClosed(t, func(degree *Degree) (any, error) { return degree.Audit(finished) })
}

func TestPlansRunTogetherUntilClosed(t *testing.T) {
	runTogetherUntilClosed(t, func(degree *Degree) (any, error) { return degree.Plan(nil, PlanOptions{}) })
}

// runTogetherUntilClosed expects each goroutine to get the answer that a lone call does, or ErrClosed.
func runTogetherUntilClosed(t *testing.T, answer func(*Degree) (any, error)) {
	degree := mustCompile(t, []byte(smallCatalog))
	want, err := answer(degree)
	if err != nil {
		t.Fatal(err)
	}
	var workers sync.WaitGroup
	for range 8 {
		workers.Add(1)
		go func() {
			defer workers.Done()
			defer degree.Close() // The first to finish closes it under the others.
			for range 300 {
				got, err := answer(degree)
				if errors.Is(err, ErrClosed) {
					return
				}
				if !reflect.DeepEqual(got, want) {
					t.Errorf("got %+v, %v", got, err)
					return
				}
			}
		}()
	}
	workers.Wait()
	if _, err := answer(degree); !errors.Is(err, ErrClosed) {
		t.Errorf("got %v", err)
	}
}
