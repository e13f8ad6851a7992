// Audit prints how a transcript stands under each of some catalog years, or a plan to finish each.
//
//	audit [-plan [-offered CODES] [-wishes CODES]] TRANSCRIPT.json CATALOG.json...
package main

import (
	"bufio"
	"fmt"
	"io"
	"os"
	"strings"

	"degreeaudit"
)

func main() {
	err := run(os.Args[1:]...)
	if err == errUsage {
		fmt.Fprintln(os.Stderr, err)
		os.Exit(2)
	}
	if err != nil {
		fmt.Fprintln(os.Stderr, "audit:", err)
		os.Exit(1)
	}
}

func run(args ...string) error {
	paths, planOptions, err := parse(args)
	if err != nil {
		return err
	}
	transcriptPath, catalogPaths := paths[0], paths[1:]
	transcript, err := os.ReadFile(transcriptPath)
	if err != nil {
		return err
	}
	out := bufio.NewWriter(os.Stdout) // It keeps the first error for Flush to return.
	for _, path := range catalogPaths {
		degree, err := compile(path)
		if err != nil {
			return err
		}
		if planOptions != nil {
			err = plan(out, degree, transcript, *planOptions)
		} else {
			err = audit(out, degree, transcript)
		}
		degree.Close()
		if err != nil {
			return fmt.Errorf("%s: %w", transcriptPath, err)
		}
		if err := out.Flush(); err != nil {
			return err
		}
	}
	return nil
}

func compile(catalogPath string) (*degreeaudit.Degree, error) {
	catalog, err := os.ReadFile(catalogPath)
	if err != nil {
		return nil, err
	}
	degree, err := degreeaudit.Compile(catalog)
	if err != nil {
		return nil, fmt.Errorf("%s: %w", catalogPath, err)
	}
	return degree, nil
}

func audit(out io.Writer, degree *degreeaudit.Degree, transcript []byte) error {
	report, err := degree.AuditJSON(transcript)
	if err != nil {
		return err
	}
	printReport(out, report)
	return nil
}

func printReport(out io.Writer, report *degreeaudit.Report) {
	verdict := "not complete"
	if report.IsComplete {
		verdict = "complete"
	}
	fmt.Fprintf(out, "%s %d: %s, %d of %d places filled\n",
		shown(report.Degree), report.Year, verdict, report.Filled, report.Filled+report.Missing)

	for _, progress := range report.Requirements {
		var parts []string
		for _, attempt := range progress.FilledBy {
			parts = append(parts, describe(attempt))
		}
		if progress.Missing > 0 {
			choices := joinShown(progress.Choices, shownAsChoice, " ")
			parts = append(parts, fmt.Sprintf("needs %d more of %s", progress.Missing, choices))
		}
		fmt.Fprintf(out, "  %s: %s\n", shown(progress.Name), strings.Join(parts, ", "))
	}
	for _, unused := range report.Unused {
		reason := strings.ReplaceAll(string(unused.Reason), "_", " ")
		fmt.Fprintf(out, "  - unused: %s, %s\n", describe(unused.Attempt), reason)
	}
	for _, suggestion := range report.Helpful {
		verb := "take"
		if suggestion.IsRetake {
			verb = "retake"
		}
		fmt.Fprintf(out, "  + would help: %s %s, with %s or better\n", verb, shown(suggestion.Course), suggestion.MinGrade)
	}
}

func describe(attempt degreeaudit.Attempt) string {
	details := append([]string{string(attempt.Grade)}, labels(attempt.IsTransfer, attempt.ApprovedFor)...)
	return fmt.Sprintf("%s (%s)", shown(attempt.Course), strings.Join(details, ", "))
}

func labels(isTransfer bool, approvedFor string) []string {
	var found []string
	if isTransfer {
		found = append(found, "transfer")
	}
	if approvedFor != "" {
		found = append(found, "approved for "+shown(approvedFor))
	}
	return found
}
