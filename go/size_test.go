package degreeaudit

import (
	"encoding/json"
	"fmt"
	"math/rand"
	"slices"
	"testing"
)

// largeCase makes a degree whose requirements each have 3 places and 40 courses, many of them
// shared. Its transcript has 3 attempts for each place, and far more transfers than may count.
func largeCase(t testing.TB, requirementCount int) (*Degree, []Attempt) {
	random := rand.New(rand.NewSource(1))
	anyCourse := func() string { return fmt.Sprint("C", random.Intn(25*requirementCount)) }
	anyGrade := func() Grade { return []Grade{"A", "B", "C", "D"}[random.Intn(4)] }

	var requirements []map[string]any
	for index := range requirementCount {
		var courses []string
		for range 40 {
			courses = append(courses, anyCourse())
		}
		requirements = append(requirements, map[string]any{
			"name": fmt.Sprint("R", index), "places": 3, "courses": courses,
			"min_grade": anyGrade(), "max_transfer_places": 2,
		})
	}
	catalog, err := json.Marshal(map[string]any{
		"degree": "BS", "year": 2026, "max_transfer_places": requirementCount / 2, "requirements": requirements,
	})
	if err != nil {
		t.Fatal(err)
	}

	var transcript []Attempt
	for index := range 9 * requirementCount {
		transcript = append(transcript, Attempt{Course: anyCourse(), Grade: anyGrade(), IsTransfer: index%4 != 0})
	}
	return mustCompile(t, catalog), transcript
}

func TestDegreeTenTimesTheRealSize(t *testing.T) {
	degree, transcript := largeCase(t, 140)
	report := mustAudit(t, degree, transcript)
	transfers := 0
	for _, progress := range report.Requirements {
		for _, attempt := range progress.FilledBy {
			if attempt.IsTransfer {
				transfers++
			}
		}
	}
	if transfers != 70 || len(report.Helpful) == 0 {
		t.Fatalf("%d transfers count, and %d courses help", transfers, len(report.Helpful))
	}

	next := Attempt{Course: report.Helpful[0].Course, Grade: report.Helpful[0].MinGrade}
	if filled := mustAudit(t, degree, append(transcript, next)).Filled; filled != report.Filled+1 {
		t.Errorf("%+v took the places filled from %d to %d", next, report.Filled, filled)
	}
}

func TestThousandsOfRetakesCountOnce(t *testing.T) {
	degree, transcript := largeCase(t, 14)
	want := mustAudit(t, degree, transcript).Filled
	for len(transcript) < 30_000 {
		transcript = slices.Concat(transcript, transcript)
	}
	if got := mustAudit(t, degree, transcript).Filled; got != want {
		t.Errorf("got %d places, want %d", got, want)
	}
}

func BenchmarkAudit(b *testing.B) {
	for _, requirementCount := range []int{14, 140} {
		degree, transcript := largeCase(b, requirementCount)
		b.Run(fmt.Sprint(3*requirementCount, " places"), func(b *testing.B) {
			for range b.N {
				mustAudit(b, degree, transcript)
			}
		})
	}
}
