package main

import (
	"fmt"
	"reflect"
	"strings"
	"testing"

	"degreeaudit"
)

func Example_plan() {
	err := run("-plan", "-offered", "CS250,HIST150,MUS120", "-wishes", "ART110,MUS120",
		examples+"transcript.json", examples+"cs-2026.json")
	if err != nil {
		fmt.Println(err)
	}
	// Output:
	// Plan for BS Computer Science 2026: completes the degree
	//   take MUS120, with D- or better, for Humanities
	//   retake CS250, with C or better, for Core
	// After that plan, BS Computer Science 2026: complete, 10 of 10 places filled
	//   Core: CC:COMP1 (A, transfer), CS201 (B), CS250 (C)
	//   Mathematics: MATH140 (C+)
	//   Electives: STAT200 (A-), CS310 (B-)
	//   Humanities: MUS120 (D-), PHIL220 (P)
	//   Writing: CC:WRIT1 (B, transfer), PHIL220 (P)
	//   - unused: CC:ART1 (B+, transfer), not needed
	//   - unused: CS250 (D+), repeated
	//   - unused: CS201 (F), not passed
}

func TestAPlanThatFallsShortSaysSo(t *testing.T) {
	degree, err := compile(examples + "cs-2026.json")
	if err != nil {
		t.Fatal(err)
	}
	defer degree.Close()

	for transcript, steps := range map[string]string{
		`[]`: "no steps",
		`[{"course": "HIST150", "grade": "IP", "is_transfer": true}]`: "finish HIST150 (transfer), with C or better, for Humanities and Writing",
		`[{"course": "Q", "grade": "IP", "approved_for": "Core"}]`:    "finish Q (approved for Core), with C or better, for Core",
	} {
		var out strings.Builder
		err := plan(&out, degree, []byte(transcript), degreeaudit.PlanOptions{Offered: &[]string{}})
		want := "Plan for BS Computer Science 2026: can't complete the degree\n  " + steps +
			"\nAfter that plan, BS Computer Science 2026: not complete"
		if err != nil || !strings.HasPrefix(out.String(), want) {
			t.Errorf("got %q, %v", out.String(), err)
		}
	}
}

func TestListsOfCodesAreRead(t *testing.T) {
	for _, each := range []struct {
		flags []string
		want  degreeaudit.PlanOptions
	}{
		{nil, degreeaudit.PlanOptions{}},
		{[]string{"-offered", ""}, degreeaudit.PlanOptions{Offered: new([]string)}},
		{[]string{"-offered", "A, CS 1\nB", "-offered", `"C,D"`}, degreeaudit.PlanOptions{Offered: &[]string{"A", "CS 1", "B", "C,D"}}},
		{[]string{"-wishes", "B,A"}, degreeaudit.PlanOptions{Wishes: []string{"B", "A"}}},
	} {
		_, got, err := parse(append(each.flags, "-plan", "transcript.json", "catalog.json"))
		if !reflect.DeepEqual(got, &each.want) {
			t.Errorf("%q: got %+v, %v", each.flags, got, err)
		}
	}
}

func TestASpaceIsDroppedBeforeAnOfferedCodeButNotAfterIt(t *testing.T) {
	catalog := catalogFile(t, `{"name": "Arts", "places": 2, "courses": ["X", "Y"]}`)
	const takeX, takeY = "  take X, with D- or better, for Arts\n", "  take Y, with D- or better, for Arts\n"
	for offered, want := range map[string]string{
		"X, Y": "completes the degree\n" + takeX + takeY,
		"X ,Y": "can't complete the degree\n" + takeY,
	} {
		output, err := outputOf(t, "-plan", "-offered", offered, fileWith(t, "[]"), catalog)
		if err != nil || !strings.HasPrefix(output, "Plan for BS 2026: "+want+"After that plan") {
			t.Errorf("%q: got %q, %v", offered, output, err)
		}
	}
}

func TestMisusedFlagsAreRefused(t *testing.T) {
	for _, args := range []string{
		"-plan transcript.json",
		"-offered= transcript.json catalog.json",
		"-wishes X transcript.json catalog.json",
		"-plan -offers X transcript.json catalog.json",
		`-plan -offered "X transcript.json catalog.json`,
	} {
		if err := run(strings.Fields(args)...); err != errUsage {
			t.Errorf("%s: got %v", args, err)
		}
	}
}
