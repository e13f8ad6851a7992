// Compiles a catalog: checks its names, expands its groups, and gives equivalent codes one number.

part proofs/catalog

import ./groups { expand }
import ./meaning {
  applies_in, applies_to_each_course, is_in_a_requirement, is_listed, is_named, is_same_course,
  is_unambiguous, keeps_permits_apart, merges_only_on_purpose,
}
import ./merges { accidental_merge }
import ./numbering {
  Course, CourseKey, is_numbering, keeps_numbers, number_course, number_equivalents,
}
import ./permits { Known, are_names_of, compile_permits }
import ./problem { Problem }
import ./source
import ./transcript { Letter }

pub type Catalog {
  pub readonly degree: Text,
  pub readonly year: Int,
  pub readonly min_transfer_grade: Letter,
  pub readonly pass_counts_as: Letter,
  pub readonly max_transfer_places: u32?,
  pub readonly requirements: List<Requirement>,
  courses: Map<Text, Course>,
  permits: Permits,
}
  claim every requirement in @requirements {
    every course, code in requirement.courses { @courses.get(code) == course }
  }

pub data Requirement {
  name: Text,
  places: u32,
  max_transfer_places: u32,
  min_grade: Letter,
  // Each has the code that it was first listed by.
  courses: Map<Course, source.Name>,
} where places <= courses.size

// For a course and a requirement's index, the index of the permit that applies to the course and
// names the requirement. The requirement needn't list the course, since an approval can put it
// there.
pub type Permits = Map<(Course, Size), Size>

pub fn compile(written: source.Catalog) -> Catalog {
  claim if succeeds { result.is_compiled_from(written) }
  claim if succeeds {
    merges_only_on_purpose(written) and keeps_permits_apart(written)
  }

  claim if succeeds {
    every permit in written.double_counting {
      is_unambiguous(permit) and applies_to_each_course(written, permit)
    }
  }

  // Such a catalog would let everyone graduate.
  if written.requirements.is_empty() { fail Problem.no_requirements }

  names = requirement_names(written)
  var courses = number_equivalents(written)
  if accidental_merge(written, listed_codes(written), courses) is some(codes) {
    fail Problem.merged_courses(codes)
  }

  requirements = compile_requirements(written, edit courses)
  permits = compile_permits(written, Known { requirements, names, courses })

  Catalog {
    degree: written.degree,
    year: written.year,
    min_transfer_grade: written.min_transfer_grade,
    pass_counts_as: written.pass_counts_as,
    max_transfer_places: written.max_transfer_places,
    requirements,
    courses,
    permits,
  }
}

fn requirement_names(written: source.Catalog) -> Set<Text> {
  claim if succeeds { are_names_of(result, written.requirements) }

  var names = Set<Text>()
  for requirement in written.requirements {
    if not names.add(requirement.name) { fail Problem.repeated_requirement(requirement.name) }
  }

  names
}

fn listed_codes(written: source.Catalog) -> List<source.Name> {
  claim if succeeds {
    every code: Text {
      (any each in result { each == code }) == is_in_a_requirement(written, code)
    }
  }

  var codes = List<source.Name>()
  for each in written.requirements { codes.append(expand(each.courses, each.groups, written)) }
  codes
}

fn compile_requirements(
  written: source.Catalog,
  edit courses: Map<Text, Course>,
) -> List<Requirement> {
  proved require is_numbering(written, courses)
  claim if succeeds {
    is_numbering(written, courses)
      and result.size == written.requirements.size
      and are_as_written(result, written, courses)
  }

  var requirements = List<Requirement>()
  for index, requirement in written.requirements {
    invariant requirements.size == index and are_as_written(requirements, written, courses)

    requirements.push(compile_requirement(requirement, written, edit courses))
  }

  requirements
}

fn compile_requirement(
  requirement: source.Requirement,
  written: source.Catalog,
  edit courses: Map<Text, Course>,
) -> Requirement {
  proved require is_numbering(written, courses)
  claim is_numbering(written, courses) and keeps_numbers(old courses, courses)
  claim if succeeds { result.is_as_written(requirement, written, courses) }

  var accepted = Map<Course, source.Name>()
  codes = expand(requirement.courses, requirement.groups, written)
  for at, code in codes {
    invariant is_numbering(written, courses) and keeps_numbers(old courses, courses)
    invariant every course, listed in accepted {
      courses.get(listed) == course
        and is_named(written, listed, requirement.courses, requirement.groups)
    }

    invariant every earlier in codes[..at] {
      courses.get(earlier) is some(course) and accepted.has(course)
    }

    _ = accepted.get_or_insert(number_course(edit courses, code), code)
  }

  if accepted.size < requirement.places { fail Problem.too_few_courses(requirement.name) }

  Requirement {
    name: requirement.name,
    places: requirement.places,
    max_transfer_places: requirement.max_transfer_places else requirement.places,
    min_grade: stricter(requirement.min_grade, written.min_grade),
    courses: accepted,
  }
}

fn stricter(a: Letter, b: Letter) -> Letter {
  if a.rank >= b.rank { a } else { b }
}

// How many more courses it lists than it needs. With none to spare, every one is required.
pub fn Requirement.courses_to_spare(self) -> Size { @courses.size - @places }

pub fn Catalog.course_of(self, code: Str) -> Course? { @courses.get(code) }

pub fn Catalog.key_of(self, code: Str) -> CourseKey {
  if @course_of(code) is some(course) { :numbered(course) } else { :unmentioned(code) }
}

// The permit, if any, under which the course would fill a place of the requirement with that index.
pub fn Catalog.permit_for(self, key: CourseKey, requirement: Size) -> Size? {
  claim every permit: Size? {
    @is_permit_for(permit, key, requirement) == (permit == result)
  }

  if key is :numbered(course) { @permits.get((course, requirement)) } else { none }
}

pub spec fn Catalog.is_permit_for(self, permit: Size?, key: CourseKey, requirement: Size) -> Bool {
  :numbered(course) = key else return permit is none
  permit == @permits.get((course, requirement))
}

// ---- What it means to be compiled correctly ----

pub spec fn Catalog.is_compiled_from(self, written: source.Catalog) -> Bool {
  @degree == written.degree
    and @year == written.year
    and @min_transfer_grade == written.min_transfer_grade
    and @pass_counts_as == written.pass_counts_as
    and @max_transfer_places == written.max_transfer_places
    and @requirements.size == written.requirements.size
    and (every index, requirement in @requirements {
      requirement.has_terms_of(written.requirements[index], written)
        and @lists_same_courses(requirement, written.requirements[index], written)
        and @has_same_permits(index, written)
    })
    and every a: Text {
      every b: Text { (@key_of(a) == @key_of(b)) == is_same_course(written, a, b) }
    }
}

// Grades are in order from best to worst, so the stricter minimum is the earlier one.
spec fn Requirement.has_terms_of(
  self,
  original: source.Requirement,
  written: source.Catalog,
) -> Bool {
  @name == original.name
    and @places == original.places
    and @max_transfer_places == (original.max_transfer_places else original.places)
    and Int(@min_grade) == min(Int(original.min_grade), Int(written.min_grade))
}

spec fn Catalog.lists_same_courses(
  self,
  requirement: Requirement,
  original: source.Requirement,
  written: source.Catalog,
) -> Bool {
  (every course, code in requirement.courses { @course_of(code) == course }) and every code: Text {
    (@course_of(code) is some(course) and requirement.courses.has(course))
      == is_listed(written, code, original.courses, original.groups)
  }
}

// A course has a permit there exactly when that one applies to it and names the requirement.
spec fn Catalog.has_same_permits(self, requirement: Size, written: source.Catalog) -> Bool {
  every code: Text {
    every permit: Size {
      @is_permit_for(permit, @key_of(code), requirement)
        == applies_in(written, permit, code, requirement)
    }
  }
}
