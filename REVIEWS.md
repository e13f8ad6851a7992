# Reviews

## 2027-01-08, at 97a369b: no bug found

All of this went through a release build and the Go package or its command.

- About 300,000 random catalogs and transcripts, against a new exhaustive model. They mixed approvals,
  permits, equivalents, retakes, P grades and both transfer limits. Places, choices, reasons, helpful
  courses and each plan's steps all agreed, and shuffling changed nothing.
- Damaged and odd JSON: bad or repeated approvals, escapes, bad UTF-8, deep nesting, limits out of range.
- 32 goroutines auditing and planning while the degree is closed, 30 times under the race detector.
  There was no race or wrong answer, and memory leveled off.
- About 4,600 degrees of 40 places and up to 10,000 courses. No plan took over 0.5 s, and no audit over
  0.15 s. Extreme shapes exceed README.md's times: an audit took 95 ms where 40 requirements each list
  the same 300 courses, and a plan took 28 s for 420 cross-listed places and 100 approved transfers.

### For the owner to decide

Each of these was seen. None breaks NOTES.md, but each could hurt a student. The worst come first.
`Arts(X Y)` has one place unless it says otherwise.

1. **An approval can get a course past `only_one`, and then the order of the permits decides who
   graduates.** Take Core(X Y), Arts(Z) and Writing(X), with two `only_one` permits for X: Core or Arts,
   and then Writing or Arts. With an A in Y, and an A in X approved for Arts, the degree is complete. X
   fills both Arts and Writing, which the second permit forbids. Swap the permits, and the same student
   has 2 of 3 places, with X in both Core and Arts. This is NOTES.md's second open question.
2. **An attempt with no course code fills a place if it's approved.** Arts(X Y) has two places. In Go,
   `{Course: "X", Grade: "A"}` and `{Grade: "A", ApprovedFor: "Arts"}` complete the degree. In JSON,
   `"course": ""` and `" "` count too, though a missing `course` is refused. Refuse a blank one as well?
3. **An approval can count one course twice, under a code that the catalog doesn't know.** In that same
   Arts, an A in X and an approved A in `x`, or in a transferred CC:X, complete the degree. Only the
   advisor can catch that retake.
4. **A plan may ask for a much higher grade than the student needs.** Take Core(X Y, minimum A) and
   Electives(X Z), with an A in X, and both Y and Z in progress. The plan is "finish Y, with A or
   better", though a D- in Z would do instead. The code's spelling broke the tie. Should the grade?
5. **A plan's step may depend on an approval that it doesn't show.** Take Writing(X, minimum B) and
   Arts(Y), with a permit for X in Writing, and a C in X approved for Arts. The plan is to retake X with
   a B. If the records service replaces the C with that B, Arts is missing again.
6. **Two approved seminars under one code count once.** With two As in Q from different terms, each
   approved for a two-place Arts, the second is `repeated`. This is NOTES.md's first open question.
7. **A plan can say to take another school's course here.** For Arts(CC:1 X) and no `Offered`, it says
   "take CC:1".
8. **A stray space drops a course from `-offered` without warning.** For a two-place Arts(X Y),
   `-offered 'X ,Y'` says "can't complete the degree".

The gaps that the owner has settled act as described. Those tried were a transfer without
`is_transfer`, a misspelled equivalent or approval, and an empty `Helpful` while a place is missing.

## 2027-01-08, at 3f1920a: no bug found

This looked where the review above didn't, again through a release build and Go.

- About 7,300 random degrees of 5 to 20 overlapping requirements, with transfer limits. Without approvals,
  each report and plan was the same as from a build of 63d90fe, which is from before there were any.
- The same cases, over half of them with approvals. Shuffling the catalog and writing out its requirements'
  groups changed no total, helpful course or step. No two permits named one requirement. Giving every attempt
  twice changed no place. Adding each course bore out `Helpful` and its grades.
- Following those plans one step at a time, with final grades replacing unfinished ones, and planning again:
  61,000 plans. Each kept its goal, and was exactly one step shorter.
- Odd numbers, grades and nulls in catalogs, and every Unicode character in codes, names, terms and options.
- 20,000 degrees open at once, a catalog's buffer overwritten after `Compile`, and 1,000 goroutines mixing
  plans with transcripts and catalogs that were cut short, under Go's profiler.
- 40,000 permits, 400,000 lists of equivalents, and 4,000 attempts, each in turn. No call took over 2 s.

### For the owner to decide

Each of these was seen. None breaks NOTES.md. The worst come first.

1. **An approval can make a required course that's been passed show as missing.** Take Lab(Y) and then
   Core(X), with an A in X, which fills Core. Approve it for Lab, and the command says "Core: needs 1 more
   of X", though a retake would add nothing. `Helpful` rightly has only Y. If the catalog has Core first,
   X stays there. Should a tie go to the requirement that lists the course?
2. **Two courses are merged without warning if requirements list only one of them.** Take Core(CS101) and
   Arts(Y), with the equivalents [CS101, CC:1] and [CS102, CC:1]. As in CS102 and Y complete the degree,
   without CS101. The owner allowed such links, but they now defeat approvals too: with an A in CS101, an A
   in CS102 that's approved for Arts is `repeated`.
3. **A null transfer limit means no limit.** Core(X) with `"max_transfer_places": null`, on the degree or the
   requirement, is completed by a transferred X. A null `min_transfer_grade` is refused. Refuse this too?
4. **A permit that can do nothing is accepted.** Take Core(X Y) and Writing(X Z), with an A in X. The permit
   `{"requirements": ["Writing"]}` leaves a place missing, with no warning. So does one with a group that
   holds X, and `"requirements": []`.
5. **A plan can rely on an incomplete that has lapsed.** For Core(X), with both an I and an F in X and nothing
   offered, it says that finishing X completes the degree. The records service has to drop the I.
6. **The command prints codes as they are.** A line break in a transcript's code can print a false line such
   as "D 2026: complete, 1 of 1 places filled". Codes with spaces run together: "1 more of CS 101 CS 102".
7. **A plan for 40 places and 2,000 courses can take 1.0 to 1.6 s,** where README.md says under a second.
   The shape is extreme. Take Core(X, minimum B), Electives(X Y), and 38 more requirements that each list
   half of the courses, with nine minimum grades among them. Transfers fill those 38, which is the degree's
   limit. Add a C in X, and transferred As in X and Y, and offer nothing. The audit alone takes about as long.
   Without the transferred X, each takes under 0.1 s.
8. **A caller that uses `go mod vendor` doesn't build,** since the library's C header is left behind.
9. **The error for a catalog's `"min_grade": "c"` offers F, P, NP, W, I and IP,** though only a letter from
   A+ to D- is allowed there.
