# Notes

## Open questions
- **Does a transfer limit count places or courses?** It counts places here, so a transferred course
  that the catalog lets fill two places uses two of the limit. That's the stricter reading, and the
  one that flow matching can answer exactly.
- **Does a retake replace the earlier grade?** Not here: any one attempt may count. Otherwise passing
  a course again with a lower grade could lose a place, which SPEC.md forbids.
- **Do credit hours or grade averages matter?** SPEC.md speaks only of places, so one course fills
  one place, whatever its size.

## Rules that must always hold
1. No course fills two places unless the catalog explicitly permits it.
2. A retaken course counts once, even under an equivalent code or from another school.
3. A place is only filled by a course on my transcript that the requirement accepts, with a good
   enough grade, and within the transfer limits.
4. No valid way to graduate is hidden: no allowed assignment fills more places than the audit does.
5. Adding a passed course never reduces the number of places filled.
6. The order of the transcript never changes the verdict.
7. A course that's said to help does fill another place, and none that would is left out.

## Other rules
- Course codes are compared exactly, so `cs101` isn't `CS101`. A code that no requirement lists is
  reported as unused, and isn't an error. There's no "any course" elective: a group lists its courses.
- A transfer with one of the university's own codes is that course. Give another school's codes a
  prefix, and list them as equivalents.
- Equivalence goes both ways, and carries through a shared code.
- A transcript is refused as a whole if it has an unknown grade or, in JSON, a field that's unknown,
  repeated or null, or an attempt without a course or a grade.
- A course in progress doesn't count, and may be suggested as a retake.
- Among assignments that fill as many places, the audit uses the fewest transfers, and then favors
  the requirements with the fewest courses to spare. Other ties are settled the same way every time.
- Suggestions are courses taken at the university, under the code that a requirement first lists.
- Of a course's attempts at home, or of those transferred, a place shows the one with the best letter.
- A catalog is refused if it has no requirements, two of one name, an unknown field, group or
  requirement, a repeated field or group, a blank name or code, a value that's out of range, or two
  permits for the same course in a requirement that lists it, or if nobody could complete it.
- A permit does nothing for a course in a requirement that doesn't list it, and that isn't an error.
- A permit's requirements share its one extra place. So to count a course in both Core and Writing,
  a permit names just one of them. Naming both lets it count in either, and isn't refused.
