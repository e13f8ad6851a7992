# Degree Requirements Audit

This program tells a student how close they are to a degree, and what to take in order to finish it.
It's a library written in Stet, which a university's records service calls from Go. A small command
comes with it.

A *catalog* gives a degree's requirements for one year. Each *requirement* lists some courses and has a
number of *places*, so "any two of these four electives" is a requirement with two places. A
*transcript* is a list of *attempts*, one for each time that the student took a course. An attempt is
either *at home*, which means at this university, or a *transfer* from another school.

A course often suits several requirements, but it may fill only one place, unless the catalog has a
*permit* that lets it count again. Giving each course to the first requirement that lists it could then
hide a way to graduate. So an *audit* weighs all the courses together, and fills as many places as the
rules allow. Its report says what's missing, which courses would help, and why any attempt went unused.
A *plan* goes further, and gives the courses and grades that would finish the degree.

## Run an audit

You need Stet, Go 1.22 or later, and a C compiler. From the top of this project, these commands build
the library and audit a made-up student:

```sh
stet release degree_audit.stet --lib c -o go/lib
cd go
go run ./cmd/audit examples/transcript.json examples/cs-2026.json
```

The last one prints this report:

```text
BS Computer Science 2026: not complete, 8 of 10 places filled
  Core: CC:COMP1 (A, transfer), CS201 (B), needs 1 more of CS250
  Mathematics: MATH140 (C+)
  Electives: STAT200 (A-), CS310 (B-)
  Humanities: PHIL220 (P), needs 1 more of HIST150 ART110 MUS120
  Writing: CC:WRIT1 (B, transfer), PHIL220 (P)
  - unused: CC:ART1 (B+, transfer), transfer limit
  - unused: CS250 (D+), grade too low
  - unused: CS201 (F), not passed
  + would help: retake ART110, with D- or better
  + would help: retake CS101, with C or better
  + would help: retake CS250, with C or better
  + would help: retake ENG101, with D- or better
  + would help: take HIST150, with D- or better
  + would help: take MUS120, with D- or better
```

PHIL220 counts twice because the catalog has a permit for Writing. Retaking CS101 or ENG101 would help
because this degree lets transfers fill only two places, and CC:ART1 is waiting for one. Name more
catalogs, such as `examples/cs-2024.json`, to get a report for each.

To print a plan, add `-plan`. `-offered` lists the courses that are still taught, and `-wishes` those
that the student would like. Both lists are optional, and `-offered ''` offers nothing.

```sh
go run ./cmd/audit -plan -offered CS250,HIST150,MUS120 -wishes ART110,MUS120 \
  examples/transcript.json examples/cs-2026.json
```

Its output begins with the plan's steps, and goes on to the report that they would lead to:

```text
Plan for BS Computer Science 2026: completes the degree
  take MUS120, with D- or better, for Humanities
  retake CS250, with C or better, for Core
After that plan, BS Computer Science 2026: complete, 10 of 10 places filled
```

A code, an approval or a name is printed in double quotes, with backslash escapes, if it holds a control
character or a Unicode line or paragraph separator. So no text can add a line. In a list of choices, a
code is also quoted if it holds a space or a double quote, as in `needs 1 more of "CS 101" "CS 102" X`.
Only the command does this, and the library returns each text as it was given.

## Call it from Go

Build go/lib as above. Then, in your own module, with the path to this project's go folder:

```sh
go mod edit -require degreeaudit@v0.0.0 -replace degreeaudit=../degree-audit/go
```

```go
degree, err := degreeaudit.Compile([]byte(`{
	"degree": "Certificate", "year": 2026,
	"requirements": [
		{"name": "Math", "places": 1, "courses": ["STAT200", "MATH140"]},
		{"name": "Core", "places": 1, "courses": ["STAT200"], "min_grade": "C"}
	]}`))
if err != nil {
	log.Fatal(err)
}
defer degree.Close()

report, err := degree.Audit([]degreeaudit.Attempt{{Course: "STAT200", Grade: "B+"}})
if err != nil {
	log.Fatal(err)
}
fmt.Println(report.IsComplete, report.Missing, report.Helpful[0].Course) // false 1 MATH140
```

Compile each catalog year once, and share it between goroutines. The library stores nothing, so the
records service chooses the student's year and passes the whole transcript. If that's in JSON, give
it to `AuditJSON` as it is, since Go's own reader would guess at a repeated or null field.
[go/report.go](go/report.go) describes the report. A 42-place degree usually takes under 10 ms to
audit if it lists a few hundred courses, and about 75 ms if it lists 10,000.

A transcript is refused as a whole, for an audit or a plan, if any attempt's course is empty or only
whitespace. The error is an `ErrInvalidTranscript` that counts attempts from 0, so `"[1].course": can't
be blank` means the second. Other codes are compared exactly, and aren't trimmed.

`Helpful` lists the courses that would each fill another place by themselves. It leaves out one
that only helps together with another, even if it's required, and can be empty while places are
missing. So also show each unfinished requirement's `Choices` and `MinGrade`, or make a plan.

## Make a plan

```go
plan, err := degree.Plan(
	[]degreeaudit.Attempt{{Course: "STAT200", Grade: "IP"}},
	degreeaudit.PlanOptions{Offered: &[]string{"MATH140"}, Wishes: []string{"MATH140"}},
)
if err != nil {
	log.Fatal(err)
}
for _, step := range plan.Steps {
	// finish STAT200 C [Core], and then take MATH140 D- [Math]
	fmt.Println(step.Kind, step.Course, step.MinGrade, step.Requirements)
}
```

`Offered` is what the university still teaches. Leave it nil to offer every course, or give an empty
list to ask whether this term will be enough. `Wishes` is what the student would like, favorite
first. `PlanJSON` takes the transcript in JSON, and [go/plan.go](go/plan.go) describes the plan.

A plan fills as many places as any offered and unfinished courses could, with no step or grade to
spare. It prefers unfinished attempts, then wishes, then courses never passed, and then those already
passed. [NOTES.md](NOTES.md) has the exact rules. If the degree can't be finished, `IsComplete` is
false, and `Report` shows what would still be missing.

With 40 places and 2,000 listed courses, a plan takes 10 to 110 ms, or up to 0.4 s if each of 40
requirements lists half or more of them. One extreme shape takes longer, as [Limits](#limits) says. A
degree of 420 places takes several seconds, or half a minute with many approved transfers.

## Approve a course

An advisor can let one attempt count in a requirement that doesn't list its course. Give the attempt
that requirement's exact name, in `approved_for`, or `ApprovedFor` in Go:

```json
{"course": "ROME:SEM1", "grade": "B", "is_transfer": true, "approved_for": "Humanities"}
```

`go run ./cmd/audit examples/approved.json examples/cs-2026.json` then prints this line:

```text
  Humanities: PHIL220 (A), ROME:SEM1 (B, transfer, approved for Humanities)
```

That student also has an approved attempt in progress, so with `-plan` there's this step:

```text
  finish DATA300 (approved for Mathematics), with D- or better, for Mathematics
```

Every minimum grade and transfer limit still applies, and the attempt can still count where its course
is listed. The audit favors requirements with few *courses to spare*, which are those that a requirement
lists, less its places. Between two with equally many, the one that lists the course comes first. The
approval doesn't pass to other attempts at the course, and changes no choices.

## Write a catalog

[go/examples/cs-2026.json](go/examples/cs-2026.json) is a full example. Only `degree`, `year` and
`requirements` are needed. A null is refused anywhere, and the error says where it is. So to have no
transfer limit, leave `max_transfer_places` out.

| Field | Meaning |
|-|-|
| `requirements` | Each has a `name`, a number of `places`, and the `courses` and `groups` that can fill them. It may have its own `min_grade` and `max_transfer_places`. |
| `groups` | These are named lists of courses. |
| `equivalents` | These are lists of codes that stand for one course, such as an old number or another school's. Lists that share a code are joined, but if requirements list a course under several codes, one list must hold them all. |
| `min_grade`, `min_transfer_grade` | These are the lowest grade that counts anywhere, and the lowest for a transfer. Both default to D-. An attempt has to meet every minimum that applies. |
| `pass_counts_as` | This is the letter that a P is worth. It defaults to D-. |
| `max_transfer_places` | This is how many of the degree's places transfers may fill. There's no limit by default. |
| `double_counting` | This lists the permits. Each lets its `courses` and `groups` fill one place each among its `requirements`, besides any that they fill elsewhere. Each code in its `courses` must be listed by one of those requirements. If it names several, it needs `"only_one": true`. |

A permit has two forms. This one counts X in Writing, and in one other requirement too, such as Core:

```json
{"courses": ["X"], "requirements": ["Writing"]}
```

This one counts X in only one of Core and Writing, and in one requirement that it doesn't name:

```json
{"courses": ["X"], "requirements": ["Core", "Writing"], "only_one": true}
```

A permit applies to a course that it holds, if one of its requirements lists that course. A catalog is
refused if two permits that apply to one course name the same requirement. That's so even if the
requirement doesn't list the course, since an approval could put it there.

## Limits

Some mistakes in a transcript or a catalog go unnoticed:
- Only `is_transfer` marks a transfer, and the records service answers for it. Another school's
  course without it escapes the transfer limits and the transfer minimum.
- There's no list of valid codes. A misspelled code is refused in a permit's `courses`, and goes
  unnoticed anywhere else. In `equivalents`, it can let a course count under both its numbers. In
  `Offered`, it keeps the course out of a plan.
- Equivalents go both ways, so a transfer can't stand for either of two different courses. Listing
  CC:1 with CS101, and again with CS102, is refused if requirements list both of those. If they list
  only one of them, the shared equivalent merges the two courses without warning.
- A permit that holds no courses, or names no requirements, can be accepted and do nothing.
- An approval for a name that the catalog lacks counts for nothing, so a misspelled one isn't an error.
- A course counts once, however many of its attempts are approved, unless a permit says otherwise. So
  two different seminars need two codes.
- An approved attempt under a code that the catalog doesn't know can count a course twice. An A in X and
  an approved A in CC:X fill two places, unless the catalog lists those codes as equivalents.

A plan has limits of its own:
- It leaves out a wish that isn't needed.
- It isn't always the shortest possible. It may take two wished courses where one with a permit would
  fill both places.
- It knows nothing of prerequisites or timetables. Its steps are in order of preference, which isn't an
  order to take them in.
- It relies on any I (incomplete) on the transcript, even one that has lapsed. The records service has
  to drop such an attempt.
- Without `Offered`, it can name another school's code as a course to take, if a requirement lists that.
- A space after a code in `-offered`, as in `-offered 'X ,Y'`, keeps that course out of the plan.

Two more concern building and speed:
- A caller that uses `go mod vendor` doesn't build, since the library's C header is left behind.
- One extreme shape of 40 places and 2,000 courses can take over a second to audit or plan. In it, Core
  lists only X and needs a B, and Electives lists X and Y. Each of 38 more requirements lists half of
  the courses, and they have nine minimum grades among them. Transfers fill those 38, which is the
  degree's limit. The student also has a C in X at home, and transferred As in X and Y, and nothing is
  offered.

## What's proved, and what's only tested

Stet proves a claim for every possible input, while a test tries only some. [NOTES.md](NOTES.md)
numbers the rules that must always hold, and [proved.stet](proved.stet) has their claims under the same
numbers. [src/meaning.stet](src/meaning.stet) says what a catalog allows as it was written, and calls
none of the code that compiles or audits. To check everything, run `stet prove --thorough` and then
`stet test --thorough --scripts`, which also runs the Go tests.

These things are **proved** of every catalog that compiles:
- Two codes are one course exactly when its lists of equivalents link them.
- Each requirement keeps its places, its transfer limit, and exactly its courses and its groups'.
  The degree keeps its transfer limit.
- A course's place in a requirement comes under a permit exactly when that permit applies to the course
  and names the requirement.
- A requirement accepts an attempt exactly when it lists the course or the attempt is approved for it,
  and the grade meets its minimum, the degree's and, for a transfer, the transfer minimum. A failed,
  withdrawn or unfinished attempt is never accepted.
- A permit names only the catalog's requirements, and has `only_one` if it names different ones. Each
  code in its `courses` is listed by a requirement that it names.
- No two permits that apply to one course name the same requirement.
- If requirements list a course under several codes, one list of equivalents holds them all.

These are **checked on every audit,** by checks that are proved to mean this of the written catalog:
- Every filled place has an attempt on the transcript that the requirement accepts. No requirement
  is overfilled, and no transfer limit is passed.
- A course fills at most one place, and one more for each permit that lists it, among that permit's
  requirements. It never fills two places of one requirement. Retakes and equivalents are one course.
- A course fills at most one of the requirements named by a permit that applies to it, whichever of its
  attempts are approved.
- An approval gets no attempt past a minimum grade or a transfer limit, and opens no requirement but
  the one that it names.
- No allowed assignment fills more places.

The search for the best assignment, which sends flow through a network, isn't proved. If its answer
failed a check, `Audit` would return an error and no report. That this never happens is only tested.
Courses then move toward requirements with fewer courses to spare, and the moves are proved to keep all
of the above.

These are **proved** of every report that's given:
- It shows that assignment, and says "complete" exactly when no place is missing.
- No course could move by itself, within the limits, to a missing place in a requirement with fewer
  courses to spare.
- Nor could a course move in that way from a requirement that takes it only by approval to one that
  lists it and has equally many to spare.
- No attempt is `not_needed` while a requirement with a missing place lists its course, or is the one
  that it's approved for.
- If the written catalog allows any way to fill every place, it says "complete".
- Adding attempts, or approving any that had no approval, never reduces the total of places filled.
  One requirement may lose a place to another.
- The order of the transcript changes nothing in it.
- The order of the catalog's permits doesn't change the total of places filled. That it doesn't decide
  whether the catalog is refused is only tested.

These are **checked on every plan,** by checks that are proved to mean this:
- A student who follows the plan fills as many places as any choice of offered and unfinished courses
  could without a new approval.
- If any such choice would graduate, the plan says that it completes the degree. If it says so, a
  student who follows it graduates.
- While the other steps just meet their grades, leaving out a step or getting less than its grade
  fills fewer places. That better grades in the others can't replace a step is only tested. Another
  choice of courses may need lower grades.

To follow a plan is to pass each step with at least its grade, with its approval, and at home or by
transfer as the step says. Every finished attempt has to stay on the transcript, even after a retake.

The search for steps and grades isn't proved. If its answer failed a check, `Plan` would return an
error and no plan. That this never happens is only tested.

These are **proved** of every plan that's given:
- A requirement lists each step's course, or the step is approved for one.
- A step is either an offered course, taken at the university with no approval, or one of the student's
  unfinished attempts, with the same approval and the same `is_transfer`.
- The order of the transcript, and of `Offered`, changes nothing in it.

The proofs begin after the JSON is read, and end before the answer is written as JSON. They rely on
the claims of Stet's own libraries. They don't say that a good catalog is accepted.

Everything else is **only tested.** The examples are in src/, by subject, and the Go tests are in go/.
The tests in tests/ generate thousands of catalogs and transcripts, many of them with approvals, and
compare the answers with slow models that follow the rules literally.
- A model checks that a catalog is refused exactly when it should be, for a mistake that it has. Other
  tests blank each text, make each value null, and reverse the permits. Unknown or repeated fields, and
  values out of range, have examples. A transcript's blank courses are compared with a catalog's.
- A model that tries every assignment checks that an audit gives a report, and that ties go to the
  fewest transfers and then to the fewest courses to spare. It also checks the choices, the codes in
  suggestions, `is_retake`, and the reasons for unused attempts.
- A model that tries every order of moves checks that only single moves follow, each with its best
  attempt. Examples show which of two moves wins.
- Adding each course and auditing again shows that the helpful courses are exactly those that would
  fill another place.
- A model that drops one step and tries one letter at a time checks that a plan is given, and checks
  its steps and their order, codes and grades. The plan's report is compared with an ordinary audit.
- Examples cover JSON and its defaults, the Go package, audits and plans that run at once, and a degree
  of 420 places. They also cover the command's flags, its output and its errors.
- Putting each control character, separator and space in every text shows that none adds a line to a
  printed report or plan, and that choices don't run together.
- Timed tests check that a plan for 40 places and 2,000 courses takes under a second in five shapes of
  catalog, and that time grows in step with the number of courses that a catalog lists.
