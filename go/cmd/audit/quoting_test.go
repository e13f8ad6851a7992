package main

import (
	"encoding/json"
	"strings"
	"testing"

	"degreeaudit"
)

// printed gives the report and the plan for a degree of this name, with these requirements.
func printed(t *testing.T, name string, requirements []map[string]any, transcript ...degreeaudit.Attempt) (string, string) {
	t.Helper()
	degree, err := degreeaudit.Compile(mustMarshal(t, map[string]any{"degree": name, "year": 2026, "requirements": requirements}))
	if err != nil {
		t.Fatal(err)
	}
	defer degree.Close()

	transcriptJSON := mustMarshal(t, append([]degreeaudit.Attempt{}, transcript...))
	var report, steps strings.Builder
	if err := audit(&report, degree, transcriptJSON); err != nil {
		t.Fatal(err)
	}
	if err := plan(&steps, degree, transcriptJSON, degreeaudit.PlanOptions{}); err != nil {
		t.Fatal(err)
	}
	return report.String(), steps.String()
}

func mustMarshal(t *testing.T, value any) []byte {
	t.Helper()
	encoded, err := json.Marshal(value)
	if err != nil {
		t.Fatal(err)
	}
	return encoded
}

func core(courses ...string) []map[string]any {
	return []map[string]any{{"name": "Core", "places": 1, "courses": courses}}
}

func expectLine(t *testing.T, output, line string) {
	t.Helper()
	if !strings.Contains(output, "\n  "+line+"\n") {
		t.Errorf("no line %s in:\n%s", line, output)
	}
}

func TestALineBreakIsPrintedAsAnEscape(t *testing.T) {
	const forged = "Q\nD 2026: complete"
	report, _ := printed(t, "D", core("X"), degreeaudit.Attempt{Course: forged, Grade: "A"})
	expectLine(t, report, `- unused: "Q\nD 2026: complete" (A), not in degree`)

	report, _ = printed(t, "D", core("X"), degreeaudit.Attempt{Course: "Q", Grade: "A", ApprovedFor: "a\nb"})
	expectLine(t, report, `- unused: Q (A, approved for "a\nb"), not in degree`)

	_, steps := printed(t, "D", core("X"), degreeaudit.Attempt{Course: forged, Grade: "IP", ApprovedFor: "Core"})
	expectLine(t, steps, `finish "Q\nD 2026: complete" (approved for Core), with D- or better, for Core`)
}

func TestChoicesDoNotRunTogether(t *testing.T) {
	report, _ := printed(t, "D", core("CS 101", "CS 102", "X"))
	expectLine(t, report, `Core: needs 1 more of "CS 101" "CS 102" X`)
	expectLine(t, report, `+ would help: take CS 101, with D- or better`)
}
