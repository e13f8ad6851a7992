package main

import (
	"strconv"
	"strings"
	"unicode"
)

// shown quotes a code, an approval or a name if it could add a line to the output, or disturb one.
func shown(text string) string {
	if strings.ContainsFunc(text, isControlOrSeparator) {
		return strconv.Quote(text)
	}
	return text
}

// shownAsChoice also quotes a code that could be misread in a list with only spaces between.
func shownAsChoice(code string) string {
	if strings.ContainsAny(code, ` "`) {
		return strconv.Quote(code)
	}
	return shown(code)
}

func isControlOrSeparator(char rune) bool {
	return unicode.IsControl(char) || char == '\u2028' || char == '\u2029'
}

func joinShown(texts []string, show func(string) string, separator string) string {
	var parts []string
	for _, text := range texts {
		parts = append(parts, show(text))
	}
	return strings.Join(parts, separator)
}
