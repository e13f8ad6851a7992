// What it means for a catalog to be compiled correctly. Only claims use these definitions.

import ./catalog { Catalog, Requirement }
import ./meaning { applies_in, is_listed, is_same_course }
import ./source

pub spec fn is_compiled_from(catalog: Catalog, written: source.Catalog) -> Bool {
  catalog.degree == written.degree
    and catalog.year == written.year
    and catalog.min_transfer_grade == written.min_transfer_grade
    and catalog.pass_counts_as == written.pass_counts_as
    and catalog.max_transfer_places == written.max_transfer_places
    and catalog.requirements.size == written.requirements.size
    and (every index, requirement in catalog.requirements {
      has_same_terms(requirement, written.requirements[index], written)
        and lists_same_courses(catalog, requirement, written.requirements[index], written)
        and has_same_permits(catalog, index, written)
    })
    and every a: Text {
      every b: Text {
        (catalog.key_of(a) == catalog.key_of(b)) == is_same_course(written, a, b)
      }
    }
}

// Grades are in order from best to worst, so the stricter minimum is the earlier one.
pub spec fn has_same_terms(
  requirement: Requirement,
  original: source.Requirement,
  written: source.Catalog,
) -> Bool {
  requirement.name == original.name
    and requirement.places == original.places
    and requirement.max_transfer_places == (original.max_transfer_places else original.places)
    and Int(requirement.min_grade) == min(Int(original.min_grade), Int(written.min_grade))
}

spec fn lists_same_courses(
  catalog: Catalog,
  requirement: Requirement,
  original: source.Requirement,
  written: source.Catalog,
) -> Bool {
  (every course, code in requirement.courses { catalog.course_of(code) == course })
    and every code: Text {
      (catalog.course_of(code) is some(course) and requirement.courses.has(course))
        == is_listed(written, code, original.courses, original.groups)
    }
}

// A course has a permit there exactly when that one applies to it and names the requirement.
spec fn has_same_permits(catalog: Catalog, requirement: Size, written: source.Catalog) -> Bool {
  every code: Text {
    every permit: Size {
      catalog.is_permit_for(permit, catalog.key_of(code), requirement)
        == applies_in(written, permit, code, requirement)
    }
  }
}
