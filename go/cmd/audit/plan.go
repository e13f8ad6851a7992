package main

import (
	"fmt"
	"io"
	"strings"

	"degreeaudit"
)

func plan(out io.Writer, degree *degreeaudit.Degree, transcript []byte, options degreeaudit.PlanOptions) error {
	made, err := degree.PlanJSON(transcript, options)
	if err != nil {
		return err
	}

	verdict := "can't complete the degree"
	if made.IsComplete {
		verdict = "completes the degree"
	}
	fmt.Fprintf(out, "Plan for %s %d: %s\n", shown(made.Report.Degree), made.Report.Year, verdict)
	if len(made.Steps) == 0 {
		fmt.Fprintln(out, "  no steps")
	}
	for _, step := range made.Steps {
		course := shown(step.Course)
		if details := labels(step.IsTransfer, step.ApprovedFor); len(details) > 0 {
			course += " (" + strings.Join(details, ", ") + ")"
		}
		fmt.Fprintf(out, "  %s %s, with %s or better, for %s\n",
			step.Kind, course, step.MinGrade, joinShown(step.Requirements, shown, " and "))
	}

	// This shares the verdict's line, so that nobody takes it for the student's standing today.
	fmt.Fprint(out, "After that plan, ")
	printReport(out, &made.Report)
	return nil
}
