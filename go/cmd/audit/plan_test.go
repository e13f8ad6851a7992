package main

import (
	"fmt"
	"strings"
	"testing"

	"degreeaudit"
)

func Example_plan() {
	err := run("-plan", "-offered", "CS250,HIST150,MUS120", "-wishes", "ART110,MUS120",
		examples+"transcript.json", examples+"cs-2026.json")
	if err != nil {
		fmt.Println(err)
	}
	// Output:
	// Plan for BS Computer Science 2026: completes the degree
	//   take MUS120, with D- or better, for Humanities
	//   retake CS250, with C or better, for Core
	// After that plan, BS Computer Science 2026: complete, 10 of 10 places filled
	//   Core: CC:COMP1 (A, transfer), CS201 (B), CS250 (C)
	//   Mathematics: MATH140 (C+)
	//   Electives: STAT200 (A-), CS310 (B-)
	//   Humanities: MUS120 (D-), PHIL220 (P)
	//   Writing: CC:WRIT1 (B, transfer), PHIL220 (P)
	//   - unused: CC:ART1 (B+, transfer), not needed
	//   - unused: CS250 (D+), repeated
	//   - unused: CS201 (F), not passed
}

func TestAPlanThatFallsShortSaysSo(t *testing.T) {
	degree, err := compile(examples + "cs-2026.json")
	if err != nil {
		t.Fatal(err)
	}
	defer degree.Close()

	for transcript, steps := range map[string]string{
		`[]`: "no steps",
		`[{"course": "HIST150", "grade": "IP", "is_transfer": true}]`: "finish HIST150 (transfer), with C or better, for Humanities and Writing",
		`[{"course": "Q", "grade": "IP", "approved_for": "Core"}]`:    "finish Q (approved for Core), with C or better, for Core",
	} {
		var out strings.Builder
		err := plan(&out, degree, []byte(transcript), degreeaudit.PlanOptions{Offered: &[]string{}})
		want := "Plan for BS Computer Science 2026: can't complete the degree\n  " + steps +
			"\nAfter that plan, BS Computer Science 2026: not complete"
		if err != nil || !strings.HasPrefix(out.String(), want) {
			t.Errorf("got %q, %v", out.String(), err)
		}
	}
}
