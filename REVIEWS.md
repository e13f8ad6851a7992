# Reviews

## 2027-01-08, at 97a369b: no bug found

All of this went through a release build and the Go package or its command.

- About 300,000 random catalogs and transcripts, against a new exhaustive model. They mixed approvals,
  permits, equivalents, retakes, P grades and both transfer limits. Places, choices, reasons, helpful
  courses and each plan's steps all agreed, and shuffling changed nothing.
- Damaged and odd JSON: bad or repeated approvals, escapes, bad UTF-8, deep nesting, limits out of range.
- 32 goroutines auditing and planning while the degree is closed, 30 times under the race detector.
  There was no race or wrong answer, and memory leveled off.
- About 4,600 degrees of 40 places and up to 10,000 courses. No plan took over 0.5 s, and no audit over
  0.15 s. Extreme shapes exceed README.md's times: an audit took 95 ms where 40 requirements each list
  the same 300 courses, and a plan took 28 s for 420 cross-listed places and 100 approved transfers.

### For the owner to decide

Each of these was seen. None breaks NOTES.md, but each could hurt a student. The worst come first.
`Arts(X Y)` has one place unless it says otherwise.

1. **An approval can get a course past `only_one`, and then the order of the permits decides who
   graduates.** Take Core(X Y), Arts(Z) and Writing(X), with two `only_one` permits for X: Core or Arts,
   and then Writing or Arts. With an A in Y, and an A in X approved for Arts, the degree is complete. X
   fills both Arts and Writing, which the second permit forbids. Swap the permits, and the same student
   has 2 of 3 places, with X in both Core and Arts. This is NOTES.md's second open question.
2. **An attempt with no course code fills a place if it's approved.** Arts(X Y) has two places. In Go,
   `{Course: "X", Grade: "A"}` and `{Grade: "A", ApprovedFor: "Arts"}` complete the degree. In JSON,
   `"course": ""` and `" "` count too, though a missing `course` is refused. Refuse a blank one as well?
3. **An approval can count one course twice, under a code that the catalog doesn't know.** In that same
   Arts, an A in X and an approved A in `x`, or in a transferred CC:X, complete the degree. Only the
   advisor can catch that retake.
4. **A plan may ask for a much higher grade than the student needs.** Take Core(X Y, minimum A) and
   Electives(X Z), with an A in X, and both Y and Z in progress. The plan is "finish Y, with A or
   better", though a D- in Z would do instead. The code's spelling broke the tie. Should the grade?
5. **A plan's step may depend on an approval that it doesn't show.** Take Writing(X, minimum B) and
   Arts(Y), with a permit for X in Writing, and a C in X approved for Arts. The plan is to retake X with
   a B. If the records service replaces the C with that B, Arts is missing again.
6. **Two approved seminars under one code count once.** With two As in Q from different terms, each
   approved for a two-place Arts, the second is `repeated`. This is NOTES.md's first open question.
7. **A plan can say to take another school's course here.** For Arts(CC:1 X) and no `Offered`, it says
   "take CC:1".
8. **A stray space drops a course from `-offered` without warning.** For a two-place Arts(X Y),
   `-offered 'X ,Y'` says "can't complete the degree".

The gaps that the owner has settled act as described. Those tried were a transfer without
`is_transfer`, a misspelled equivalent or approval, and an empty `Helpful` while a place is missing.
