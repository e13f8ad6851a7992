# Notes

## Rules that must always hold
1. No course fills two places unless the catalog explicitly permits it. So a retaken course counts once,
   even under an equivalent code or from another school. Where a permit applies to a course, the course
   fills at most one of that permit's requirements, whichever of its attempts are approved.
2. A place is only filled by an attempt on my transcript, with a good enough grade, and within the
   transfer limits. The requirement has to list its course, or be the one that it's approved for. An
   approval waives nothing else.
3. No valid way to graduate is hidden: no allowed assignment fills more places than the audit does.
4. Adding a passed course, or getting an attempt approved, never reduces the number of places that I fill.
5. Order decides nothing. That of the transcript changes nothing in a report or a plan, that of `offered`
   nothing in a plan, and that of a catalog's permits never changes the number of places that I fill.
6. No report leaves a course in a place that it could leave by itself, within the limits, for a
   missing one with fewer courses to spare. Nor does it leave one in a requirement that takes it only by
   approval, if it could move in that way to one that lists it and has equally many to spare.
7. A course that's said to help does fill another place, and none that would is left out.
8. If I pass every step of a plan with at least its grade, I fill as many places as any choice of
   offered and unfinished courses could. So if there's a way to graduate, I graduate.
9. A plan never asks for more than I need: leaving out any one step, or getting less than its grade
   while the others just meet theirs, fills fewer places.
10. No text in my transcript can add a line to a printed report or plan.

## Other rules

### Courses and attempts
- There are no credit hours or averages. Any one attempt at a course may count, and a retake replaces
  no grade.
- A code that no requirement lists is reported as unused, and isn't an error. There's no "any course"
  elective: a group lists its courses.
- A code that the catalog never mentions is a course of its own, with no equivalents.
- A transfer with one of the university's own codes is that course. Give another school's codes a
  prefix, and list them as equivalents.
- A transfer limit counts places, so a transferred course that fills two places uses two of it.

### Refusals
- A transcript is refused as a whole if it has an unknown grade or, in JSON, a field that's unknown,
  repeated or null, or an attempt without a course or a grade.
- A catalog is refused if it has no requirements, two of one name, an unknown field, group or
  requirement, a repeated field or group, a blank name or code, or a value that's out of range, or if
  nobody could complete it.
- In both, blank means nothing but Unicode spaces, line breaks and zero-width characters.
- The error for two permits that overlap names the course and the requirement. The one for a permit that
  needs `only_one` names its requirements, and gives both ways out. Those for a permit's unlisted course,
  and for courses that equivalents would merge, name the codes.

### Permits
- Wherever a permit holds a course or a requirement lists one, it may do so directly, through a group or
  under an equivalent code.
- A permit's `groups` may hold courses that none of its requirements lists. It does nothing for those,
  even if they're approved for one of its requirements.
- An approval for a requirement comes under a permit that applies to the course and names that requirement.
- `only_one` changes nothing in a permit that doesn't name two different requirements.

### Reports
- Among assignments that fill as many places, the audit uses the fewest transfers, and then favors
  the requirements with the fewest courses to spare. Other ties are settled the same way every time.
- Then courses move, one at a time, until rule 6 holds. A move may use another attempt, and so
  another transfer. The missing places are tried in rounds, from the fewest courses to spare, with
  attempts at home before transfers, and then better grades first. A move between requirements with
  equally many to spare begins a new round.
- Of a course's attempts at home, or of those transferred, a place shows the one with the best letter
  that its requirement accepts. A P comes after every letter there, even one that's lower than it's worth.
  Of those that differ only in their approval, it shows the one without, and then the first by the
  approval's bytes.
- An attempt is only `not_needed` if every requirement that lists its course is full. A transfer is then
  `not_needed` even where only a limit stops it from freeing another course. If those that accept an
  attempt are full, and one with a missing place wants a better grade, it's `grade_too_low`.
- Suggestions are courses taken at the university, under the code that a requirement first lists. A
  course in progress may be suggested as a retake.

### Approvals
- A requirement treats an attempt that's approved for it as if it listed the course for that attempt
  alone. That also decides the reason if the attempt is unused. So another attempt at an unlisted course
  is `not_in_degree`, even while the approved one counts.
- An approval adds nothing to courses to spare or to suggestions.
- An approval for a name that the catalog lacks is still repeated, and still ranks a `finish` step.

### Plans
- A step is one more attempt. It's a `finish` of an attempt graded IP or I, offered or not, whose
  course a requirement lists or that's approved for one. That keeps the attempt's code, its approval
  and whether it's a transfer. Or it's a listed and offered course at the university, with no approval:
  a `retake` if it's on the transcript under any code and with any grade, and otherwise a `take`.
- A `retake` or a `take` has the course's first code in `offered`, by bytes. Without that list, it
  has the code that a suggestion would.
- In `offered` and `wishes`, a code stands for its equivalents, and is ignored if no requirement
  lists its course. A wish doesn't make a course offered.
- Steps rank in this order: `finish` steps, at home before transfers, then by code, and then by the
  approval's bytes, with none first; wished courses, by their first mention; courses never passed; and
  courses passed, at home or by transfer, even with too low a grade. In each of the last two, courses
  with a permit come first, and then the code decides.
- The goal is the places filled with an A+ in every possible step. From worst to best, each step is
  dropped if the rest reach the goal. Then, from best to worst, each gets the lowest letter that does.
- A plan's report is an ordinary audit. So it still shows an unfinished attempt as `not_passed`, and
  its choices and helpful courses may not be offered.

### The command
- It reads `-offered` and `-wishes` as CSV, so a code with a comma goes in quotes. A flag that's
  repeated adds to its list. Both come before the files, and are refused without `-plan`.
- It quotes as Go does, so a quoted text also has escapes for `\`, `"` and anything else that isn't
  printable. The space that gets a choice quoted is the ordinary one, and not a no-break space.
