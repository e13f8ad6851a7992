part of catalog

// Unlike `lists_same_courses`, this plainly stays true as more codes are numbered.
spec fn Requirement.is_as_written(
  self,
  original: source.Requirement,
  written: source.Catalog,
  courses: Map<Text, Course>,
) -> Bool {
  @has_terms_of(original, written)
    and (every course, listing in @courses {
      courses.get(listing.code) == course
        and is_named(written, listing.code, original.courses, original.groups)
    })
    and every code: Text {
      if is_named(written, code, original.courses, original.groups) {
        courses.get(code) is some(course) and @courses.has(course)
      }
    }
}

spec fn are_as_written(
  requirements: [Requirement],
  written: source.Catalog,
  courses: Map<Text, Course>,
) -> Bool {
  requirements.size <= written.requirements.size and every index, requirement in requirements {
    requirement.is_as_written(written.requirements[index], written, courses)
  }
}

spec fn Requirement.differs_only_in_permits(self, other: Requirement) -> Bool {
  @name == other.name
    and @places == other.places
    and @max_transfer_places == other.max_transfer_places
    and @min_grade == other.min_grade
    and every course: Course {
      @courses.get(course)?.code == other.courses.get(course)?.code
    }
}

// These courses have the permit now, and had no other. The rest have what they had.
spec fn Requirement.has_gained_permit(
  self,
  before: Requirement,
  permit: Size,
  courses: [Course],
) -> Bool {
  every course, listing in @courses {
    before.courses.get(course) is some(was)
      and if courses.has(course) {
        listing.permit == permit and (was.permit is none or was.permit == permit)
      } else {
        listing.permit == was.permit
      }
  }
}

spec fn are_names_of(names: Set<Text>, requirements: [source.Requirement]) -> Bool {
  names.size == requirements.size
    and every index, requirement in requirements { names.position(requirement.name) == index }
}

spec fn have_no_permits(listings: Map<Course, Listing>) -> Bool {
  every _, listing in listings { listing.permit is none }
}

proof fn stays_as_written(
  before: Requirement,
  after: Requirement,
  original: source.Requirement,
  written: source.Catalog,
  courses: Map<Text, Course>,
) {
  require before.is_as_written(original, written, courses), after.differs_only_in_permits(before)

  claim after.is_as_written(original, written, courses)
}

spec fn Catalog.has_permits_apart(self) -> Bool {
  every course: Course {
    every name: Text {
      every a: Size {
        every b: Size {
          if @permit_reaches(a, course, name) and @permit_reaches(b, course, name) { a == b }
        }
      }
    }
  }
}

spec fn Catalog.is_recorded(
  self,
  course: Course,
  permit: Size,
  permit_in: Map<(Course, Text), Size>,
) -> Bool {
  @permit_scopes.get(permit) is some(names)
    and every name in names { permit_in.get((course, name)) == permit }
}

proof fn apart_as_written(catalog: Catalog, written: source.Catalog) {
  require catalog.is_compiled_from(written), catalog.has_permits_apart()

  claim keeps_permits_apart(written)

  prove every code: Text {
    every name: Text {
      every index: Size {
        if permit_governs(written, index, code, name) {
          catalog.course_of(code) is some(course) and catalog.permit_reaches(index, course, name)
        }
      }
    }
  } by {
    granted_as_written(catalog, written, index, code, name)
  }
}

proof fn granted_as_written(
  catalog: Catalog,
  written: source.Catalog,
  index: Size,
  code: Text,
  name: Text,
) {
  require catalog.is_compiled_from(written)

  claim if permit_governs(written, index, code, name) {
    catalog.course_of(code) is some(course) and catalog.permit_reaches(index, course, name)
  }

  if catalog.course_of(code) is some(course) {
    prove every each in catalog.requirements {
      if each.courses.get(course) is some(listing) {
        (listing.permit == index) == permit_covers(written, index, code, each.name)
      }
    }
  }
}
