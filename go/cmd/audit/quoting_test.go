package main

import (
	"encoding/json"
	"fmt"
	"strings"
	"testing"
	"unicode"

	"degreeaudit"
)

// printed gives the report and the plan for a degree of this name, with these requirements.
func printed(t *testing.T, name string, requirements []map[string]any, transcript ...degreeaudit.Attempt) (string, string) {
	t.Helper()
	degree, err := degreeaudit.Compile(mustMarshal(t, map[string]any{"degree": name, "year": 2026, "requirements": requirements}))
	if err != nil {
		t.Fatal(err)
	}
	defer degree.Close()

	transcriptJSON := mustMarshal(t, append([]degreeaudit.Attempt{}, transcript...))
	var report, steps strings.Builder
	if err := audit(&report, degree, transcriptJSON); err != nil {
		t.Fatal(err)
	}
	if err := plan(&steps, degree, transcriptJSON, degreeaudit.PlanOptions{}); err != nil {
		t.Fatal(err)
	}
	return report.String(), steps.String()
}

func mustMarshal(t *testing.T, value any) []byte {
	t.Helper()
	encoded, err := json.Marshal(value)
	if err != nil {
		t.Fatal(err)
	}
	return encoded
}

func core(courses ...string) []map[string]any {
	return []map[string]any{{"name": "Core", "places": 1, "courses": courses}}
}

func expectLine(t *testing.T, output, line string) {
	t.Helper()
	if !strings.Contains(output, "\n  "+line+"\n") {
		t.Errorf("no line %s in:\n%s", line, output)
	}
}

func TestALineBreakIsPrintedAsAnEscape(t *testing.T) {
	const forged = "Q\nD 2026: complete"
	report, _ := printed(t, "D", core("X"), degreeaudit.Attempt{Course: forged, Grade: "A"})
	expectLine(t, report, `- unused: "Q\nD 2026: complete" (A), not in degree`)

	report, _ = printed(t, "D", core("X"), degreeaudit.Attempt{Course: "Q", Grade: "A", ApprovedFor: "a\nb"})
	expectLine(t, report, `- unused: Q (A, approved for "a\nb"), not in degree`)

	_, steps := printed(t, "D", core("X"), degreeaudit.Attempt{Course: forged, Grade: "IP", ApprovedFor: "Core"})
	expectLine(t, steps, `finish "Q\nD 2026: complete" (approved for Core), with D- or better, for Core`)
}

func TestChoicesDoNotRunTogether(t *testing.T) {
	report, _ := printed(t, "D", core("CS 101", "CS 102", "X"))
	expectLine(t, report, `Core: needs 1 more of "CS 101" "CS 102" X`)
	expectLine(t, report, `+ would help: take CS 101, with D- or better`)
}

// Each ~ is the character that's being tried. <Text> is quoted only if that could break a line, and
// a [choice] also if it's a space or a double quote.
const everyKindOfLine = `<D~> 2026: not complete, 1 of 3 places filled
  <R~>: <W~> (A, approved for <R~>), needs 2 more of [X~] [Y~]
  - unused: <Q~> (B, approved for <S~>), not in degree
  - unused: <V~> (IP, approved for <R~>), not passed
  + would help: take <X~>, with D- or better
  + would help: take <Y~>, with D- or better
Plan for <D~> 2026: completes the degree
  finish <V~> (approved for <R~>), with D- or better, for <R~>
  take <X~>, with D- or better, for <R~>
After that plan, <D~> 2026: complete, 3 of 3 places filled
  <R~>: <W~> (A, approved for <R~>), <V~> (D-, approved for <R~>), <X~> (D-)
  - unused: <Q~> (B, approved for <S~>), not in degree
  - unused: <V~> (IP, approved for <R~>), not passed
`

// The character goes in every text of a catalog and a transcript at once.
func TestNoCharacterInAnyTextAddsALine(t *testing.T) {
	for char := range unicode.MaxRune {
		isBreaking := unicode.In(char, unicode.Cc, unicode.Zl, unicode.Zp)
		if !isBreaking && char > unicode.MaxLatin1 && !unicode.In(char, unicode.Zs, unicode.Cf) {
			continue
		}

		var replacements []string
		for _, letter := range "DQRSVWXY" {
			text := string(letter) + string(char)
			alone, choice := text, text
			if isBreaking {
				alone = fmt.Sprintf("%q", text)
			}
			if isBreaking || char == ' ' || char == '"' {
				choice = fmt.Sprintf("%q", text)
			}
			replacements = append(replacements, fmt.Sprintf("<%c~>", letter), alone, fmt.Sprintf("[%c~]", letter), choice)
		}
		want := strings.NewReplacer(replacements...).Replace(everyKindOfLine)

		c := string(char)
		report, steps := printed(t, "D"+c,
			[]map[string]any{{"name": "R" + c, "places": 3, "courses": []string{"W" + c, "X" + c, "Y" + c}}},
			degreeaudit.Attempt{Course: "W" + c, Grade: "A", Term: c, ApprovedFor: "R" + c},
			degreeaudit.Attempt{Course: "Q" + c, Grade: "B", Term: c, ApprovedFor: "S" + c},
			degreeaudit.Attempt{Course: "V" + c, Grade: "IP", Term: c, ApprovedFor: "R" + c},
		)
		if got := report + steps; got != want {
			t.Fatalf("%U: got\n%s\nwant\n%s", char, got, want)
		}
	}
}
