package main

import (
	"fmt"
	"os"
	"path/filepath"
	"slices"
	"strings"
	"testing"

	"degreeaudit"
)

const examples = "../../examples/"

func Example() {
	if err := run(examples+"transcript.json", examples+"cs-2026.json", examples+"cs-2024.json"); err != nil {
		fmt.Println(err)
	}
	// Output:
	// BS Computer Science 2026: not complete, 8 of 10 places filled
	//   Core: CC:COMP1 (A, transfer), CS201 (B), needs 1 more of CS250
	//   Mathematics: MATH140 (C+)
	//   Electives: STAT200 (A-), CS310 (B-)
	//   Humanities: PHIL220 (P), needs 1 more of HIST150 ART110 MUS120
	//   Writing: CC:WRIT1 (B, transfer), PHIL220 (P)
	//   - unused: CC:ART1 (B+, transfer), transfer limit
	//   - unused: CS250 (D+), grade too low
	//   - unused: CS201 (F), not passed
	//   + would help: retake ART110, with D- or better
	//   + would help: retake CS101, with C or better
	//   + would help: retake CS250, with C or better
	//   + would help: retake ENG101, with D- or better
	//   + would help: take HIST150, with D- or better
	//   + would help: take MUS120, with D- or better
	// BS Computer Science 2024: complete, 10 of 10 places filled
	//   Core: CC:COMP1 (A, transfer), CS201 (B), CS250 (D+)
	//   Mathematics: MATH140 (C+)
	//   Electives: STAT200 (A-), CS310 (B-)
	//   Humanities: CC:ART1 (B+, transfer), PHIL220 (P)
	//   Writing: CC:WRIT1 (B, transfer), PHIL220 (P)
	//   - unused: CS201 (F), not passed
}

func Example_describe() {
	fmt.Println(describe(degreeaudit.Attempt{Course: "Q", Grade: "B", ApprovedFor: "Arts"}))
	fmt.Println(describe(degreeaudit.Attempt{Course: "CC:9", Grade: "A", IsTransfer: true, ApprovedFor: "Arts"}))
	// Output:
	// Q (B, approved for Arts)
	// CC:9 (A, transfer, approved for Arts)
}

func TestTheApprovalsInTheReadmeArePrinted(t *testing.T) {
	degree, err := compile(examples + "cs-2026.json")
	if err != nil {
		t.Fatal(err)
	}
	defer degree.Close()
	transcript, err := os.ReadFile(examples + "approved.json")
	if err != nil {
		t.Fatal(err)
	}

	var report, steps strings.Builder
	err = audit(&report, degree, transcript)
	if err != nil || !strings.Contains(report.String(), "  Humanities: PHIL220 (A), ROME:SEM1 (B, transfer, approved for Humanities)\n") {
		t.Errorf("got %q, %v", report.String(), err)
	}
	err = plan(&steps, degree, transcript, degreeaudit.PlanOptions{})
	if err != nil || !strings.Contains(steps.String(), "  finish DATA300 (approved for Mathematics), with D- or better, for Mathematics\n") {
		t.Errorf("got %q, %v", steps.String(), err)
	}
}

// fileWith returns the path of a new file that has this text.
func fileWith(t *testing.T, text string) string {
	t.Helper()
	path := filepath.Join(t.TempDir(), "input.json")
	if err := os.WriteFile(path, []byte(text), 0o600); err != nil {
		t.Fatal(err)
	}
	return path
}

func catalogFile(t *testing.T, requirements string) string {
	t.Helper()
	return fileWith(t, `{"degree": "BS", "year": 2026, "requirements": [`+requirements+`]}`)
}

// runOn audits a transcript file that has this text.
func runOn(t *testing.T, transcriptJSON string) error {
	t.Helper()
	return run(fileWith(t, transcriptJSON), examples+"cs-2026.json")
}

// outputOf runs the command, and returns what it printed.
func outputOf(t *testing.T, args ...string) (string, error) {
	t.Helper()
	out, err := os.Create(filepath.Join(t.TempDir(), "stdout"))
	if err != nil {
		t.Fatal(err)
	}
	defer out.Close()
	defer func(stdout *os.File) { os.Stdout = stdout }(os.Stdout)
	os.Stdout = out

	runErr := run(args...)
	output, err := os.ReadFile(out.Name())
	if err != nil {
		t.Fatal(err)
	}
	return string(output), runErr
}

func TestTheCommandStopsAtARefusedCatalog(t *testing.T) {
	good, bad := catalogFile(t, `{"name": "Core", "places": 1, "courses": ["X"]}`), catalogFile(t, "")
	output, err := outputOf(t, fileWith(t, `[{"course": "X", "grade": "A"}]`), good, bad, good)
	if output != "BS 2026: complete, 1 of 1 places filled\n  Core: X (A)\n" {
		t.Errorf("got %q", output)
	}
	if err == nil || err.Error() != bad+": invalid catalog: there are no requirements" {
		t.Errorf("got %v", err)
	}
}

func TestTwoAttemptsRunTogetherAreRefused(t *testing.T) {
	if runOn(t, `[{"course": "CS101", "grade": "A", "course": "CS201", "grade": "B"}]`) == nil {
		t.Error("a report was printed without CS101")
	}
}

// Each field of an attempt is damaged in each way that would leave a reader to guess.
func TestNothingInATranscriptIsGuessed(t *testing.T) {
	fields := []string{`"course": "CS101"`, `"grade": "A"`, `"is_transfer": true`, `"term": "Fall"`, `"approved_for": "Core"`}
	const requiredCount = 2
	transcriptOf := func(fields []string) string { return "[{" + strings.Join(fields, ", ") + "}]" }

	good := transcriptOf(fields)
	if err := runOn(t, good); err != nil {
		t.Fatal(err)
	}

	damaged := []string{"", "null", "[null]", good + good}
	for index, field := range fields {
		name, value, _ := strings.Cut(field, ": ")
		replacements := [][]string{
			{field, field},
			{field, strings.ToUpper(name) + ": " + value},
			{`"x` + field[1:]},
			{name + ": null"},
			{name + ": 1"},
			{name + ": \"\xff\""},
		}
		if index < requiredCount {
			replacements = append(replacements, nil)
		}
		for _, replacement := range replacements {
			damaged = append(damaged, transcriptOf(slices.Concat(fields[:index], replacement, fields[index+1:])))
		}
	}
	for _, transcript := range damaged {
		if runOn(t, transcript) == nil {
			t.Errorf("a report was printed for %#q", transcript)
		}
	}
}

func TestAReportThatCannotBeWrittenIsAnError(t *testing.T) {
	readOnly, err := os.Open(os.DevNull)
	if err != nil {
		t.Fatal(err)
	}
	defer readOnly.Close()
	defer func(stdout *os.File) { os.Stdout = stdout }(os.Stdout)
	os.Stdout = readOnly

	if run(examples+"transcript.json", examples+"cs-2026.json") == nil {
		t.Error("the report was lost without an error")
	}
}
