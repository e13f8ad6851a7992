// Audit prints how a transcript stands under each of some catalog years.
//
//	audit TRANSCRIPT.json CATALOG.json...
package main

import (
	"bufio"
	"fmt"
	"os"
	"strings"

	"degreeaudit"
)

func main() {
	if len(os.Args) < 3 {
		fmt.Fprintln(os.Stderr, "usage: audit TRANSCRIPT.json CATALOG.json...")
		os.Exit(2)
	}
	if err := run(os.Args[1], os.Args[2:]...); err != nil {
		fmt.Fprintln(os.Stderr, "audit:", err)
		os.Exit(1)
	}
}

func run(transcriptPath string, catalogPaths ...string) error {
	transcript, err := os.ReadFile(transcriptPath)
	if err != nil {
		return err
	}
	for _, path := range catalogPaths {
		degree, err := compile(path)
		if err != nil {
			return err
		}
		report, err := degree.AuditJSON(transcript)
		degree.Close()
		if err != nil {
			return fmt.Errorf("%s: %w", transcriptPath, err)
		}
		if err := printReport(report); err != nil {
			return err
		}
	}
	return nil
}

func compile(catalogPath string) (*degreeaudit.Degree, error) {
	catalog, err := os.ReadFile(catalogPath)
	if err != nil {
		return nil, err
	}
	degree, err := degreeaudit.Compile(catalog)
	if err != nil {
		return nil, fmt.Errorf("%s: %w", catalogPath, err)
	}
	return degree, nil
}

func printReport(report *degreeaudit.Report) error {
	out := bufio.NewWriter(os.Stdout) // It keeps the first error for Flush to return.
	verdict := "not complete"
	if report.IsComplete {
		verdict = "complete"
	}
	fmt.Fprintf(out, "%s %d: %s, %d of %d places filled\n",
		report.Degree, report.Year, verdict, report.Filled, report.Filled+report.Missing)

	for _, progress := range report.Requirements {
		var parts []string
		for _, attempt := range progress.FilledBy {
			parts = append(parts, describe(attempt))
		}
		if progress.Missing > 0 {
			choices := strings.Join(progress.Choices, " ")
			parts = append(parts, fmt.Sprintf("needs %d more of %s", progress.Missing, choices))
		}
		fmt.Fprintf(out, "  %s: %s\n", progress.Name, strings.Join(parts, ", "))
	}
	for _, unused := range report.Unused {
		reason := strings.ReplaceAll(string(unused.Reason), "_", " ")
		fmt.Fprintf(out, "  - unused: %s, %s\n", describe(unused.Attempt), reason)
	}
	for _, suggestion := range report.Helpful {
		verb := "take"
		if suggestion.IsRetake {
			verb = "retake"
		}
		fmt.Fprintf(out, "  + would help: %s %s, with %s or better\n", verb, suggestion.Course, suggestion.MinGrade)
	}
	return out.Flush()
}

func describe(attempt degreeaudit.Attempt) string {
	if attempt.IsTransfer {
		return fmt.Sprintf("%s (%s, transfer)", attempt.Course, attempt.Grade)
	}
	return fmt.Sprintf("%s (%s)", attempt.Course, attempt.Grade)
}
