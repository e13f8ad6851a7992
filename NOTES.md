# Notes

## Open questions
- **Does a transfer limit count places or courses?** It counts places here, so a transferred course
  that the catalog lets fill two places uses two of the limit. That's the stricter reading, and the
  one that flow matching can answer exactly.
- **Does a retake replace the earlier grade?** Not here: any one attempt may count. Otherwise passing
  a course again with a lower grade could lose a place, which SPEC.md forbids.
- **Do credit hours or grade averages matter?** SPEC.md speaks only of places, so one course fills
  one place, whatever its size.
- **What should a permit that names two requirements mean?** Here they share its one extra place.
  With a permit for X in Core and Writing, X fills only one of those, and may also fill Electives,
  which the permit never named. To count X in both, a permit names just one of them. It could
  instead mean "these together and no others", which flow matching can't answer in general.
- **Should a code that the catalog uses nowhere else be refused?** It isn't, so a misspelling goes
  unnoticed. In a permit it loses the student a place. In `equivalents` it lets a course count under
  both its numbers, if requirements list both. Catching it would take a list of all valid codes.
- **Can a transfer stand for either of two courses?** Not here. Listing CC:1 with CS101 and again
  with CS102 makes those one course, so a student who passed both fills one place. The alternative
  is a one-way list.
- **Should the catalog say which codes are another school's?** It can't, so only `is_transfer` tells.
  A CC:1 without it escapes the transfer limits, another school's CS101 counts as ours, and a CC:1
  that a requirement lists may be suggested as a course to take here.
- **Should a report point out a required course that needs a better grade?** If Core needs a B in X
  and the student has a C, X sits in Electives, and its retake isn't suggested until other courses
  can fill them. Its reason is then `not_needed`, and not `grade_too_low`. A transfer likewise gets
  `not_needed` if its requirements are full, even where only a limit stops it from freeing a course.
- **Should a tie go to the required course before it saves a transfer?** It doesn't. With a
  transferred A in that X, Core is filled. Add a C at home, and that goes in Electives while Core
  shows X missing, until other courses fill the electives. The total and the verdict are the same.

## Rules that must always hold
1. No course fills two places unless the catalog explicitly permits it.
2. A retaken course counts once, even under an equivalent code or from another school.
3. A place is only filled by a course on my transcript that the requirement accepts, with a good
   enough grade, and within the transfer limits.
4. No valid way to graduate is hidden: no allowed assignment fills more places than the audit does.
5. Adding a passed course never reduces the number of places filled.
6. The order of the transcript never changes the verdict.
7. A course that's said to help does fill another place, and none that would is left out.

## Other rules
- Course codes are compared exactly, so `cs101` isn't `CS101`. A code that no requirement lists is
  reported as unused, and isn't an error. There's no "any course" elective: a group lists its courses.
- A transfer with one of the university's own codes is that course. Give another school's codes a
  prefix, and list them as equivalents.
- Equivalence goes both ways, and carries through a shared code.
- A transcript is refused as a whole if it has an unknown grade or, in JSON, a field that's unknown,
  repeated or null, or an attempt without a course or a grade.
- A course in progress doesn't count, and may be suggested as a retake.
- Among assignments that fill as many places, the audit uses the fewest transfers, and then favors
  the requirements with the fewest courses to spare. Other ties are settled the same way every time.
- Suggestions are courses taken at the university, under the code that a requirement first lists.
- Of a course's attempts at home, or of those transferred, a place shows the one with the best letter.
  A P comes after every letter there, even one that's lower than it's worth.
- A catalog is refused if it has no requirements, two of one name, an unknown field, group or
  requirement, a repeated field or group, a blank name or code, a value that's out of range, or two
  permits for the same course in a requirement that lists it, or if nobody could complete it.
- A permit does nothing for a course in a requirement that doesn't list it, and that isn't an error.
