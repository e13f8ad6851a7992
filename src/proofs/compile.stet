part of compile

// Unlike `lists_same_courses`, this plainly stays true as more codes are numbered.
spec fn is_as_written(
  requirement: Requirement,
  original: source.Requirement,
  written: source.Catalog,
  courses: Map<Text, Course>,
) -> Bool {
  has_same_terms(requirement, original, written)
    and (every course, code in requirement.courses {
      courses.get(code) == course and is_named(written, code, original.courses, original.groups)
    })
    and every code: Text {
      if is_named(written, code, original.courses, original.groups) {
        courses.get(code) is some(course) and requirement.courses.has(course)
      }
    }
}

spec fn are_as_written(
  requirements: [Requirement],
  written: source.Catalog,
  courses: Map<Text, Course>,
) -> Bool {
  requirements.size <= written.requirements.size and every index, requirement in requirements {
    is_as_written(requirement, written.requirements[index], written, courses)
  }
}
