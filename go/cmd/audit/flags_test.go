package main

import (
	"reflect"
	"strings"
	"testing"

	"degreeaudit"
)

func TestListsOfCodesAreRead(t *testing.T) {
	for _, each := range []struct {
		flags []string
		want  degreeaudit.PlanOptions
	}{
		{nil, degreeaudit.PlanOptions{}},
		{[]string{"-offered", ""}, degreeaudit.PlanOptions{Offered: new([]string)}},
		{[]string{"-offered", "A, CS 1\nB", "-offered", `"C,D"`}, degreeaudit.PlanOptions{Offered: &[]string{"A", "CS 1", "B", "C,D"}}},
		{[]string{"-wishes", "B,A"}, degreeaudit.PlanOptions{Wishes: []string{"B", "A"}}},
	} {
		_, got, err := parse(append(each.flags, "-plan", "transcript.json", "catalog.json"))
		if !reflect.DeepEqual(got, &each.want) {
			t.Errorf("%q: got %+v, %v", each.flags, got, err)
		}
	}
}

func TestASpaceIsDroppedBeforeAnOfferedCodeButNotAfterIt(t *testing.T) {
	catalog := catalogFile(t, `{"name": "Arts", "places": 2, "courses": ["X", "Y"]}`)
	const takeX, takeY = "  take X, with D- or better, for Arts\n", "  take Y, with D- or better, for Arts\n"
	for offered, want := range map[string]string{
		"X, Y": "completes the degree\n" + takeX + takeY,
		"X ,Y": "can't complete the degree\n" + takeY,
	} {
		output, err := outputOf(t, "-plan", "-offered", offered, fileWith(t, "[]"), catalog)
		if err != nil || !strings.HasPrefix(output, "Plan for BS 2026: "+want+"After that plan") {
			t.Errorf("%q: got %q, %v", offered, output, err)
		}
	}
}

func TestMisusedFlagsAreRefused(t *testing.T) {
	for _, args := range []string{
		"-plan transcript.json",
		"-offered= transcript.json catalog.json",
		"-wishes X transcript.json catalog.json",
		"-plan -offers X transcript.json catalog.json",
		`-plan -offered "X transcript.json catalog.json`,
	} {
		if err := run(strings.Fields(args)...); err != errUsage {
			t.Errorf("%s: got %v", args, err)
		}
	}
}
