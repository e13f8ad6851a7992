package main

import (
	"encoding/csv"
	"errors"
	"flag"
	"strings"

	"degreeaudit"
)

var errUsage = errors.New("usage: audit [-plan [-offered CODES] [-wishes CODES]] TRANSCRIPT.json CATALOG.json...")

// parse returns at least two paths, and options only if a plan was asked for.
func parse(args []string) ([]string, *degreeaudit.PlanOptions, error) {
	var options degreeaudit.PlanOptions
	var offered []string
	flags := flag.NewFlagSet("audit", flag.ContinueOnError)
	wantsPlan := flags.Bool("plan", false, "print the steps that finish each degree")
	flags.Func("offered", "the `CODES` still taught, with commas between (default all)", func(list string) error {
		options.Offered = &offered
		return addCodes(&offered, list)
	})
	flags.Func("wishes", "the `CODES` to prefer, with commas between, favorite first", func(list string) error {
		return addCodes(&options.Wishes, list)
	})

	switch {
	case flags.Parse(args) != nil || flags.NArg() < 2:
		return nil, nil, errUsage
	case *wantsPlan:
		return flags.Args(), &options, nil
	case options.Offered != nil || options.Wishes != nil: // An audit would ignore them.
		return nil, nil, errUsage
	}
	return flags.Args(), nil, nil
}

// addCodes reads the list as CSV, so that a code with a comma in it can be quoted.
func addCodes(codes *[]string, list string) error {
	reader := csv.NewReader(strings.NewReader(list))
	reader.FieldsPerRecord = -1
	reader.TrimLeadingSpace = true
	lines, err := reader.ReadAll()
	for _, line := range lines {
		*codes = append(*codes, line...)
	}
	return err
}
