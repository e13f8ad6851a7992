package degreeaudit

import (
	"encoding/json"
	"fmt"
	"math/rand"
	"testing"
	"time"
)

const placeCount, courseCount = 40, 2000

var letters = []Grade{"A+", "A", "A-", "B+", "B", "B-", "C+", "C", "C-", "D+", "D", "D-"}

func codeOf(course int) string { return fmt.Sprintf("C%04d", course) }

// A shape is a way to share the courses among requirements that have equal numbers of places.
type shape struct {
	name             string
	requirementCount int
	// Each requirement has its own run of courses, and lists each other course with this chance.
	overlap    float64
	hasPermits bool
}

var shapes = []shape{
	{"broad groups", 4, 0.5, false},
	{"departments", 40, 0, false},
	{"cross-listed", 40, 0.1, false},
	{"heavily cross-listed, with permits", 40, 0.5, true},
	{"anything anywhere", 40, 1, false},
}

// compile makes a degree of this shape. Its last requirement lists only its own courses.
func (s shape) compile(t testing.TB) *Degree {
	random := rand.New(rand.NewSource(1))
	requirements, permits := []map[string]any{}, []map[string]any{}
	for index := range s.requirementCount {
		name := fmt.Sprint("R", index)
		var courses []string
		for course := range courseCount {
			isOwn := course*s.requirementCount/courseCount == index
			if isOwn || index < s.requirementCount-1 && random.Float64() < s.overlap {
				courses = append(courses, codeOf(course))
			}
		}
		requirements = append(requirements, map[string]any{
			"name": name, "places": placeCount / s.requirementCount, "courses": courses,
			"min_grade": letters[random.Intn(len(letters))],
		})
		if s.hasPermits && index%5 == 0 {
			permits = append(permits, map[string]any{"courses": courses, "requirements": []string{name}})
		}
	}
	catalog, err := json.Marshal(map[string]any{
		"degree": "BS", "year": 2026, "max_transfer_places": 5,
		"requirements": requirements, "double_counting": permits,
	})
	if err != nil {
		t.Fatal(err)
	}
	return mustCompile(t, catalog)
}

// student spreads attempts over the courses. The first are transfers, and some are unfinished.
func student(attemptCount, transferCount int) []Attempt {
	var transcript []Attempt
	for index := range attemptCount {
		transcript = append(transcript, Attempt{
			Course:     codeOf(index * courseCount / (attemptCount + 1)),
			Grade:      []Grade{"A", "B", "A+", "C", "A-", "B+", "A", "IP"}[index%8],
			IsTransfer: index < transferCount,
		})
	}
	return transcript
}

func TestAPlanTakesUnderASecond(t *testing.T) {
	var allButTheLast []string // Without the last requirement's courses, a plan has to fall short.
	for course := range courseCount * 3 / 4 {
		allButTheLast = append(allButTheLast, codeOf(course))
	}
	students := map[string][]Attempt{"new": nil, "transfer": student(12, 12), "senior": student(38, 8)}

	for _, shape := range shapes {
		degree := shape.compile(t)
		for who, transcript := range students {
			for _, offered := range []*[]string{nil, &allButTheLast} {
				plan, took := timeToPlan(t, degree, transcript, PlanOptions{Offered: offered})
				t.Logf("%s, %s student: %d steps in %v", shape.name, who, len(plan.Steps), took)
				if took >= time.Second || plan.IsComplete != (offered == nil) {
					t.Errorf("%s, %s student: %d missing after %v", shape.name, who, plan.Report.Missing, took)
				}
			}
		}
	}
}

// timeToPlan tries again after a slow run, since a busy machine only ever adds time.
func timeToPlan(t testing.TB, degree *Degree, transcript []Attempt, options PlanOptions) (*Plan, time.Duration) {
	for tries := 1; ; tries++ {
		start := time.Now()
		plan := mustPlan(t, degree, transcript, options)
		if took := time.Since(start); took < time.Second || tries == 5 {
			return plan, took
		}
	}
}
