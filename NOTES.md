# Notes

## Open questions
None.

## Rules that must always hold
1. No course fills two places unless the catalog explicitly permits it.
2. A retaken course counts once, even under an equivalent code or from another school.
3. A place is only filled by a course on my transcript that the requirement accepts, with a good
   enough grade, and within the transfer limits.
4. No valid way to graduate is hidden: no allowed assignment fills more places than the audit does.
5. Adding a passed course never reduces the number of places filled.
6. The order of the transcript never changes the verdict.
7. A course that's said to help does fill another place, and none that would is left out.
8. No report leaves a course in a place that it could leave by itself, within the limits, for a
   missing one with fewer courses to spare.

## Other rules
- Course codes are compared exactly, so `cs101` isn't `CS101`. A code that no requirement lists is
  reported as unused, and isn't an error. There's no "any course" elective: a group lists its courses.
- A transfer with one of the university's own codes is that course. Give another school's codes a
  prefix, and list them as equivalents.
- Equivalence goes both ways, and carries through a shared code.
- A transcript is refused as a whole if it has an unknown grade or, in JSON, a field that's unknown,
  repeated or null, or an attempt without a course or a grade.
- A course in progress doesn't count, and may be suggested as a retake.
- Among assignments that fill as many places, the audit uses the fewest transfers, and then favors
  the requirements with the fewest courses to spare. Other ties are settled the same way every time.
  A requirement's courses to spare are those it lists, less its places.
- Then courses move, one at a time, until rule 8 holds. A move may use another attempt, and so
  another transfer. The missing places are tried in rounds, from the fewest courses to spare, with
  attempts at home before transfers, and then better grades first.
- An attempt is only `not_needed` if every requirement that lists its course is full. If those that
  accept it are full, and one with a missing place wants a better grade, it's `grade_too_low`.
- Suggestions are courses taken at the university, under the code that a requirement first lists.
- Of a course's attempts at home, or of those transferred, a place shows the one with the best letter.
  A P comes after every letter there, even one that's lower than it's worth.
- A catalog is refused if it has no requirements, two of one name, an unknown field, group or
  requirement, a repeated field or group, a blank name or code, a value that's out of range, or two
  permits for the same course in a requirement that lists it, or if nobody could complete it.
- A permit that names two or more different requirements is refused unless it has `"only_one": true`.
  The error names them, and gives both ways out. The field changes nothing in any other permit.
- Each code in a permit's `courses` must be listed by a requirement that the permit names: directly,
  through a group or under an equivalent code. Otherwise the catalog is refused, and the code is named.
  The permit's `groups` may hold other courses, for which it does nothing.
- Where requirements list one course under several codes, directly or through their groups, one list
  of equivalents must hold them all. Otherwise the catalog is refused, and those codes are named.

### Settled by the owner
- A transfer limit counts places, so a transferred course that fills two places uses two of it.
- Any one attempt may count, and a retake replaces no grade.
- One course fills one place, with no credit hours or averages.
- Only `is_transfer` marks a transfer, and the records service answers for it.
- There are no one-way equivalents, and there's no list of valid codes. So a misspelled code goes
  unnoticed, unless it's in a permit's `courses`.
- `Helpful` has only the courses that would each fill another place by themselves, so it can leave
  out a required course.
- A transfer whose requirements are all full is `not_needed`, even where only a limit stops it from
  freeing another course.
