package degreeaudit

import (
	"encoding/json"
	"errors"
	"fmt"
	"math/rand"
	"slices"
	"testing"
	"time"
)

// largeCase makes a degree whose requirements each have 3 places and 40 courses, many of them
// shared. Its transcript has 3 attempts for each place, and far more transfers than may count.
func largeCase(t testing.TB, requirementCount int) (*Degree, []Attempt) {
	random := rand.New(rand.NewSource(1))
	anyCourse := func() string { return fmt.Sprint("C", random.Intn(25*requirementCount)) }
	anyGrade := func() Grade { return []Grade{"A", "B", "C", "D"}[random.Intn(4)] }

	var requirements []map[string]any
	for index := range requirementCount {
		var courses []string
		for range 40 {
			courses = append(courses, anyCourse())
		}
		requirements = append(requirements, map[string]any{
			"name": fmt.Sprint("R", index), "places": 3, "courses": courses,
			"min_grade": anyGrade(), "max_transfer_places": 2,
		})
	}
	catalog, err := json.Marshal(map[string]any{
		"degree": "BS", "year": 2026, "max_transfer_places": requirementCount / 2, "requirements": requirements,
	})
	if err != nil {
		t.Fatal(err)
	}

	var transcript []Attempt
	for index := range 9 * requirementCount {
		transcript = append(transcript, Attempt{Course: anyCourse(), Grade: anyGrade(), IsTransfer: index%4 != 0})
	}
	return mustCompile(t, catalog), transcript
}

func TestDegreeTenTimesTheRealSize(t *testing.T) {
	degree, transcript := largeCase(t, 140)
	report := mustAudit(t, degree, transcript)
	transfers := 0
	for _, progress := range report.Requirements {
		for _, attempt := range progress.FilledBy {
			if attempt.IsTransfer {
				transfers++
			}
		}
	}
	if transfers != 70 || len(report.Helpful) == 0 {
		t.Fatalf("%d transfers count, and %d courses help", transfers, len(report.Helpful))
	}

	next := Attempt{Course: report.Helpful[0].Course, Grade: report.Helpful[0].MinGrade}
	if filled := mustAudit(t, degree, append(transcript, next)).Filled; filled != report.Filled+1 {
		t.Errorf("%+v took the places filled from %d to %d", next, report.Filled, filled)
	}
}

func TestThousandsOfRetakesCountOnce(t *testing.T) {
	degree, transcript := largeCase(t, 14)
	want := mustAudit(t, degree, transcript).Filled
	for len(transcript) < 30_000 {
		transcript = slices.Concat(transcript, transcript)
	}
	if got := mustAudit(t, degree, transcript).Filled; got != want {
		t.Errorf("got %d places, want %d", got, want)
	}
}

// openCatalog makes a degree whose electives are any of this many courses. If it has a mistake,
// that's a second requirement for a course that the core needs, so nobody could complete it.
func openCatalog(t testing.TB, courseCount int, hasMistake bool) []byte {
	var courses []string
	for index := range courseCount {
		courses = append(courses, fmt.Sprint("C", index))
	}
	requirements := []map[string]any{
		{"name": "Core", "places": 10, "courses": courses[:10]},
		{"name": "Upper", "places": 12, "courses": courses[courseCount/2:], "min_grade": "C"},
		{"name": "Electives", "places": 20, "courses": courses},
	}
	if hasMistake {
		requirements = append(requirements, map[string]any{"name": "Capstone", "places": 1, "courses": courses[:1]})
	}
	catalog, err := json.Marshal(map[string]any{"degree": "BS", "year": 2026, "requirements": requirements})
	if err != nil {
		t.Fatal(err)
	}
	return catalog
}

// timeOf takes the best of several runs, since a busy machine only ever adds time.
func timeOf(work func()) time.Duration {
	var times []time.Duration
	for range 5 {
		start := time.Now()
		work()
		times = append(times, time.Since(start))
	}
	return slices.Min(times)
}

func timeToAccept(t testing.TB, courseCount int) time.Duration {
	catalog := openCatalog(t, courseCount, false)
	return timeOf(func() { mustCompile(t, catalog) })
}

func timeToRefuse(t testing.TB, courseCount int) time.Duration {
	catalog := openCatalog(t, courseCount, true)
	return timeOf(func() {
		if _, err := Compile(catalog); !errors.Is(err, ErrInvalidCatalog) {
			t.Fatalf("got %v", err)
		}
	})
}

func timeToAudit(t testing.TB, courseCount int) time.Duration {
	degree := mustCompile(t, openCatalog(t, courseCount, false))
	var transcript []Attempt
	for index := range 30 {
		transcript = append(transcript, Attempt{Course: fmt.Sprint("C", index*courseCount/30), Grade: "B"})
	}
	return timeOf(func() { mustAudit(t, degree, transcript) })
}

func TestRefusingACatalogIsAboutAsQuickAsAcceptingIt(t *testing.T) {
	accept, refuse := timeToAccept(t, 20_000), timeToRefuse(t, 20_000)
	if refuse > 10*accept {
		t.Errorf("accepting took %v, and refusing %v", accept, refuse)
	}
}

// With 64 times the courses, a call should take some 64 times as long, and not 64 squared.
func TestTimeGrowsInStepWithTheCourses(t *testing.T) {
	for name, timeFor := range map[string]func(testing.TB, int) time.Duration{
		"accepting": timeToAccept, "refusing": timeToRefuse, "auditing": timeToAudit,
	} {
		small, large := timeFor(t, 400), timeFor(t, 64*400)
		if large > 10*64*small {
			t.Errorf("%s went from %v to %v", name, small, large)
		}
	}
}

func BenchmarkAudit(b *testing.B) {
	for _, requirementCount := range []int{14, 140} {
		degree, transcript := largeCase(b, requirementCount)
		b.Run(fmt.Sprint(3*requirementCount, " places"), func(b *testing.B) {
			for range b.N {
				mustAudit(b, degree, transcript)
			}
		})
	}
}
