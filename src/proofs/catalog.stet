part of catalog

// Unlike `lists_same_courses`, this plainly stays true as more codes are numbered.
spec fn Requirement.is_as_written(
  self,
  original: source.Requirement,
  written: source.Catalog,
  courses: Map<Text, Course>,
) -> Bool {
  @has_terms_of(original, written)
    and (every course, code in @courses {
      courses.get(code) == course and is_named(written, code, original.courses, original.groups)
    })
    and every code: Text {
      if is_named(written, code, original.courses, original.groups) {
        courses.get(code) is some(course) and @courses.has(course)
      }
    }
}

spec fn are_as_written(
  requirements: [Requirement],
  written: source.Catalog,
  courses: Map<Text, Course>,
) -> Bool {
  requirements.size <= written.requirements.size and every index, requirement in requirements {
    requirement.is_as_written(written.requirements[index], written, courses)
  }
}
