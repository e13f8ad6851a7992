# Notes

## Open questions
None.

## Rules that must always hold
1. No course fills two places unless the catalog explicitly permits it.
2. A retaken course counts once, even under an equivalent code or from another school.
3. A place is only filled by a course on my transcript that the requirement accepts, with a good
   enough grade, and within the transfer limits.
4. No valid way to graduate is hidden: no allowed assignment fills more places than the audit does.
5. Adding a passed course never reduces the number of places filled.
6. The order of the transcript never changes the verdict.
7. A course that's said to help does fill another place, and none that would is left out.
8. No report leaves a course in a place that it could leave by itself, within the limits, for a
   missing one with fewer courses to spare. Nor does it leave one in a requirement that takes it only by
   approval, if it could move in that way to one that lists it and has equally many to spare.
9. If I pass every step of a plan with at least its grade, I fill as many places as any choice of
   offered and unfinished courses could. So if there's a way to graduate, I graduate.
10. A plan never asks for more than I need: leaving out any one step, or getting less than its grade
    while the others just meet theirs, fills fewer places.
11. The order of the transcript, and of `offered`, changes nothing in a plan.
12. Getting an attempt approved never reduces the number of places that I fill.
13. An approval never gets an attempt past a minimum grade or a transfer limit, and opens no
    requirement but the one that it names.
14. A transcript with no approvals gets the report and plan that it would if there were no such thing.
15. Where an `only_one` permit applies to a course, no approval puts it in two of that permit's
    requirements.
16. The order of a catalog's permits never changes the number of places that I fill.
17. No text in my transcript can add a line to a printed report or plan.

## Other rules
- Course codes are compared exactly, so `cs101` isn't `CS101`. A code that no requirement lists is
  reported as unused, and isn't an error. There's no "any course" elective: a group lists its courses.
- A transfer with one of the university's own codes is that course. Give another school's codes a
  prefix, and list them as equivalents.
- Equivalence goes both ways, and carries through a shared code.
- A transcript is refused as a whole if it has an unknown grade or, in JSON, a field that's unknown,
  repeated or null, or an attempt without a course or a grade.
- It's also refused if any attempt's course is blank, approved or not, and the error says which attempt.
  Blank means what it does in a catalog: nothing but Unicode spaces, line breaks and zero-width characters.
- A course in progress doesn't count, and may be suggested as a retake.
- Among assignments that fill as many places, the audit uses the fewest transfers, and then favors
  the requirements with the fewest courses to spare. Other ties are settled the same way every time.
  A requirement's courses to spare are those it lists, less its places.
- Then courses move, one at a time, until rule 8 holds. A move may use another attempt, and so
  another transfer. The missing places are tried in rounds, from the fewest courses to spare, with
  attempts at home before transfers, and then better grades first. A move between requirements with
  equally many to spare begins a new round.
- An attempt is only `not_needed` if every requirement that lists its course is full. If those that
  accept it are full, and one with a missing place wants a better grade, it's `grade_too_low`.
- Suggestions are courses taken at the university, under the code that a requirement first lists.
- Of a course's attempts at home, or of those transferred, a place shows the one with the best letter
  that its requirement accepts. A P comes after every letter there, even one that's lower than it's worth.
- A catalog is refused if it has no requirements, two of one name, an unknown field, group or
  requirement, a repeated field or group, a blank name or code, or a value that's null or out of range,
  or if nobody could complete it. So the way to have no transfer limit is to leave the field out.
- A permit applies to a course that it holds, directly, through a group or under an equivalent code, if
  one of its requirements lists that course. A catalog is refused if two permits that apply to one course
  name the same requirement, even one that doesn't list it. The error names the course and the requirement.
- A permit that names two or more different requirements is refused unless it has `"only_one": true`.
  The error names them, and gives both ways out. The field changes nothing in any other permit.
- Each code in a permit's `courses` must be listed by a requirement that the permit names: directly,
  through a group or under an equivalent code. Otherwise the catalog is refused, and the code is named.
  The permit's `groups` may hold other courses, for which it does nothing.
- Where requirements list one course under several codes, directly or through their groups, one list
  of equivalents must hold them all. Otherwise the catalog is refused, and those codes are named.
- The command quotes as Go does, so a quoted text also has escapes for `\`, `"` and anything else that
  isn't printable. The space that gets a choice quoted is the ordinary one, and not a no-break space.

### Approvals
- A requirement accepts an attempt whose `approved_for` is its exact name, as if it listed the course
  for that attempt alone. That also decides the reason if the attempt is unused. So another attempt at
  an unlisted course is `not_in_degree`, even while the approved one counts.
- An approval doesn't pin an attempt, which may count where its course is listed instead.
- A code that the catalog never mentions is a course of its own, with no equivalents.
- An approval adds nothing to choices, courses to spare or suggestions. It gives no permit to a course
  that none of the permit's requirements lists, even if the course is in one of the permit's groups.
- An approval for a requirement comes under a permit that applies to the course and names that requirement.
- Of attempts that differ only in their approval, and that would do the same job, a place shows the one
  without an approval, and then the first by the name's bytes.
- A name that the catalog lacks opens nothing. It's still repeated, and still ranks a `finish` step.

### Plans
- A step is one more attempt. It's a `finish` of an attempt graded IP or I, offered or not, whose
  course a requirement lists or that's approved for one. That keeps the attempt's code, its approval
  and whether it's a transfer. Or it's a listed and offered course at the university, with no approval:
  a `retake` if it's on the transcript under any code and with any grade, and otherwise a `take`.
- A `retake` or a `take` has the course's first code in `offered`, by bytes. Without that list, it
  has the code that a suggestion would.
- In `offered` and `wishes`, a code stands for its equivalents, and is ignored if no requirement
  lists its course. A wish doesn't make a course offered.
- Steps rank in this order: `finish` steps, at home before transfers, then by code, and then by the
  approval's bytes, with none first; wished courses, by their first mention; courses never passed; and
  courses passed, at home or by transfer, even with too low a grade. In each of the last two, courses
  with a permit come first, and then the code decides.
- The goal is the places filled with an A+ in every possible step. From worst to best, each step is
  dropped if the rest reach the goal. Then, from best to worst, each gets the lowest letter that does.
- A plan's report is an ordinary audit. So it still shows an unfinished attempt as `not_passed`, and
  its choices and helpful courses may not be offered.
- The command reads `-offered` and `-wishes` as CSV, so a code with a comma goes in quotes. A flag
  that's repeated adds to its list. Both come before the files, and are refused without `-plan`.

### Settled by the owner
- A transfer limit counts places, so a transferred course that fills two places uses two of it.
- Any one attempt may count, and a retake replaces no grade.
- A seminar that's repeated under one code counts once, even if each attempt is approved.
- One course fills one place, with no credit hours or averages.
- Only `is_transfer` marks a transfer, and the records service answers for it.
- There are no one-way equivalents, and there's no list of valid codes. So a misspelled code goes
  unnoticed, unless it's in a permit's `courses`.
- `Helpful` has only the courses that would each fill another place by themselves, so it can leave
  out a required course.
- A transfer whose requirements are all full is `not_needed`, even where only a limit stops it from
  freeing another course.
