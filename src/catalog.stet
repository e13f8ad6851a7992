// Compiles a catalog: checks its names, expands its groups, and gives equivalent codes one number.

part proofs/catalog

import ./meaning {
  affects_each_course, is_in_a_requirement, is_listed, is_named, is_same_course, is_unambiguous,
  keeps_permits_apart, merges_only_on_purpose, permit_covers, permit_governs,
}
import ./merges { accidental_merge }
import ./numbering {
  Course, CourseKey, is_numbering, keeps_numbers, number_course, number_equivalents,
}
import ./problem { Problem }
import ./source
import ./transcript { Letter }

pub type Catalog {
  pub readonly degree: Text,
  pub readonly year: Int,
  pub readonly min_transfer_grade: Letter,
  pub readonly pass_counts_as: Letter,
  pub readonly max_transfer_places: u32?,
  pub readonly requirements: List<Requirement>,
  courses: Map<Text, Course>,
  // For each permit, the requirements that it names.
  permit_scopes: List<List<source.Name>>,
}
  claim every requirement in @requirements {
    every course, listing in requirement.courses { @courses.get(listing.code) == course }
  }

pub data Requirement {
  name: Text,
  places: u32,
  max_transfer_places: u32,
  min_grade: Letter,
  courses: Map<Course, Listing>,
} where places <= courses.size

// How a requirement accepts a course: the code that it was listed by, and the index of the permit,
// if there is one, that lets it count here as well as elsewhere.
pub data Listing { code: source.Name, permit: Size? = none }

pub fn compile(written: source.Catalog) -> Catalog {
  claim if succeeds { result.is_compiled_from(written) }
  claim if succeeds {
    merges_only_on_purpose(written) and keeps_permits_apart(written)
  }

  claim if succeeds {
    every permit in written.double_counting {
      is_unambiguous(permit) and affects_each_course(written, permit)
    }
  }

  // Such a catalog would let everyone graduate.
  if written.requirements.is_empty() { fail Problem.no_requirements }

  names = requirement_names(written)
  var courses = number_equivalents(written)
  if accidental_merge(written, listed_codes(written), courses) is some(codes) {
    fail Problem.merged_courses(codes)
  }

  var requirements = compile_requirements(written, edit courses)
  for index in 0..written.double_counting.size {
    invariant are_as_written(requirements, written, courses)
    invariant every each in requirements { each.has_permits_before(index, written) }

    apply_permit(edit requirements, index, written, names, courses)
  }

  catalog = Catalog {
    degree: written.degree,
    year: written.year,
    min_transfer_grade: written.min_transfer_grade,
    pass_counts_as: written.pass_counts_as,
    max_transfer_places: written.max_transfer_places,
    requirements,
    courses,
    permit_scopes: written.double_counting.map(permit => permit.requirements),
  }

  for permit in written.double_counting {
    check_only_one(permit)
    catalog.check_permit_courses(permit)
  }

  catalog.check_permits_apart()
  proof apart_as_written(catalog, written)
  catalog
}

fn requirement_names(written: source.Catalog) -> Set<Text> {
  claim if succeeds { are_names_of(result, written.requirements) }

  var names = Set<Text>()
  for requirement in written.requirements {
    if not names.add(requirement.name) { fail Problem.repeated_requirement(requirement.name) }
  }

  names
}

fn listed_codes(written: source.Catalog) -> List<source.Name> {
  claim if succeeds {
    every code: Text {
      (any each in result { each == code }) == is_in_a_requirement(written, code)
    }
  }

  var codes = List<source.Name>()
  for each in written.requirements { codes.append(expand(each.courses, each.groups, written)) }
  codes
}

fn compile_requirements(
  written: source.Catalog,
  edit courses: Map<Text, Course>,
) -> List<Requirement> {
  proved require is_numbering(written, courses)
  claim if succeeds {
    is_numbering(written, courses)
      and result.size == written.requirements.size
      and are_as_written(result, written, courses)
      and every each in result { have_no_permits(each.courses) }
  }

  var requirements = List<Requirement>()
  for index, requirement in written.requirements {
    invariant requirements.size == index and are_as_written(requirements, written, courses)

    requirements.push(compile_requirement(requirement, written, edit courses))
  }

  requirements
}

fn compile_requirement(
  requirement: source.Requirement,
  written: source.Catalog,
  edit courses: Map<Text, Course>,
) -> Requirement {
  proved require is_numbering(written, courses)
  claim is_numbering(written, courses) and keeps_numbers(old courses, courses)
  claim if succeeds {
    result.is_as_written(requirement, written, courses) and have_no_permits(result.courses)
  }

  var accepted = Map<Course, Listing>()
  codes = expand(requirement.courses, requirement.groups, written)
  for at, code in codes {
    invariant is_numbering(written, courses) and keeps_numbers(old courses, courses)
    invariant every course, listing in accepted {
      courses.get(listing.code) == course
        and is_named(written, listing.code, requirement.courses, requirement.groups)
    }

    invariant every earlier in codes[..at] {
      courses.get(earlier) is some(course) and accepted.has(course)
    }

    _ = accepted.get_or_insert(number_course(edit courses, code), Listing { code })
  }

  if accepted.size < requirement.places { fail Problem.too_few_courses(requirement.name) }

  Requirement {
    name: requirement.name,
    places: requirement.places,
    max_transfer_places: requirement.max_transfer_places else requirement.places,
    min_grade: stricter(requirement.min_grade, written.min_grade),
    courses: accepted,
  }
}

fn apply_permit(
  edit requirements: List<Requirement>,
  index: Size,
  written: source.Catalog,
  names: Set<Text>,
  courses: Map<Text, Course>,
) {
  proved require is_numbering(written, courses), are_names_of(names, written.requirements)
  proved require are_as_written(requirements, written, courses)
  proved require every each in requirements { each.has_permits_before(index, written) }
  claim requirements.size == old requirements.size
  claim if succeeds { are_as_written(requirements, written, courses) }
  claim if succeeds {
    every each in requirements { each.has_permits_before(index + 1, written) }
  }

  permit = written.double_counting[index]
  permitted = permitted_courses(permit, written, courses)
  for at, name in permit.requirements {
    invariant every position, each in requirements {
      if (any done in permit.requirements[..at] { done == each.name }) {
        each.has_gained_permit((old requirements)[position], index, permitted)
      } else {
        identical(each, (old requirements)[position])
      }
    }

    position = names.position(name) else fail Problem.unknown_requirement(name)
    prove every other, each in requirements { (each.name == name) == (other == position) }
    requirements[position].grant_permit(index, permitted)
  }

  prove every position, each in requirements {
    each.is_as_written(written.requirements[position], written, courses)
  } by {
    stays_as_written(
      (old requirements)[position],
      each,
      written.requirements[position],
      written,
      courses,
    )
  }
}

// A code that has no number is in no requirement, so it's left out.
fn permitted_courses(
  permit: source.Permit,
  written: source.Catalog,
  courses: Map<Text, Course>,
) -> List<Course> {
  proved require is_numbering(written, courses)
  claim if succeeds {
    every code, course in courses {
      result.has(course) == is_listed(written, code, permit.courses, permit.groups)
    }
  }

  expand(permit.courses, permit.groups, written).filter_map(code => courses.get(code))
}

fn Requirement.grant_permit(edit self, permit: Size, courses: [Course]) {
  claim @differs_only_in_permits(old self)
  claim if succeeds { @has_gained_permit(old self, permit, courses) }

  for at, course in courses {
    invariant @differs_only_in_permits(old self)
    invariant @has_gained_permit(old self, permit, courses[..at])

    edit listing = @courses.get(course) else continue

    // It would be unclear which permit's one extra place the course had used.
    if listing.permit is some(other) and other != permit {
      fail Problem.overlapping_permits(listing.code, @name)
    }

    listing.permit = permit
  }
}

fn check_only_one(permit: source.Permit) {
  claim succeeds == is_unambiguous(permit)

  names = Set.of(permit.requirements)
  if names.size > 1 and not permit.only_one { fail Problem.ambiguous_permit(names.keys()) }
}

// A permit's groups aren't checked, since a group may have been made for something else.
fn Catalog.check_permit_courses(self, permit: source.Permit) {
  claim every written: source.Catalog {
    if @is_compiled_from(written) { succeeds == affects_each_course(written, permit) }
  }

  named = Set.of(permit.requirements)
  for code in permit.courses {
    is_affected = @course_of(code) is some(course)
      and @requirements.any(each => each.courses.has(course) and named.has(each.name))
    if not is_affected { fail Problem.unlisted_permit_course(code) }
  }
}

// An approval can put a course in a requirement that doesn't list it, so `grant_permit` can't see
// every overlap.
fn Catalog.check_permits_apart(self) {
  claim if succeeds { @has_permits_apart() }

  granted = @granted_permits()
  var permit_in = Map<(Course, Text), Size>()
  for (course, permit), code in granted {
    invariant every done, _ in granted {
      _rest.has(done) or @is_recorded(done.0, done.1, permit_in)
    }

    spec before = permit_in
    for at, name in @permit_scopes[permit] {
      invariant every key, earlier in before { permit_in.get(key) == earlier }
      invariant every done in @permit_scopes[permit][..at] {
        permit_in.get((course, done)) == permit
      }

      if permit_in.get_or_insert((course, name), permit) != permit {
        fail Problem.overlapping_permits(code, name)
      }
    }
  }
}

// Each course with each permit that applies to it, and a code that the course is listed by.
fn Catalog.granted_permits(self) -> Map<(Course, Size), Text> {
  claim every requirement in @requirements {
    every course, listing in requirement.courses {
      if listing.permit is some(permit) { result.has((course, permit)) }
    }
  }

  var granted = Map<(Course, Size), Text>()
  for requirement in @requirements {
    for course, listing in requirement.courses {
      if listing.permit is some(permit) {
        _ = granted.get_or_insert((course, permit), listing.code)
      }
    }
  }

  granted
}

fn expand(
  codes: [source.Name],
  groups: [source.Name],
  written: source.Catalog,
) -> List<source.Name> {
  claim if succeeds {
    every code: Text {
      (any each in result { each == code }) == is_named(written, code, codes, groups)
    }
  }

  var expanded = copy codes
  for name in groups {
    expanded.extend(written.groups.get(name) else fail Problem.unknown_group(name))
  }

  expanded
}

fn stricter(a: Letter, b: Letter) -> Letter {
  if a.rank >= b.rank { a } else { b }
}

// How many more courses it lists than it needs. With none to spare, every one is required.
pub fn Requirement.courses_to_spare(self) -> Size { @courses.size - @places }

pub fn Catalog.course_of(self, code: Str) -> Course? { @courses.get(code) }

pub fn Catalog.key_of(self, code: Str) -> CourseKey {
  if @course_of(code) is some(course) { :numbered(course) } else { :unmentioned(code) }
}

pub spec fn Catalog.is_permit_for(
  self,
  permit: Size?,
  key: CourseKey,
  requirement: Requirement,
) -> Bool {
  :numbered(course) = key else return permit is none
  if requirement.courses.get(course) is some(listing) { return permit == listing.permit }
  (if permit is some(index) { @permit_reaches(index, course, requirement.name) } else { true })
    and every earlier in 0..(permit else @permit_scopes.size) {
      not @permit_reaches(earlier, course, requirement.name)
    }
}

// The permit applies to the course, and names that requirement.
pub spec fn Catalog.permit_reaches(self, index: Int, course: Course, requirement: Str) -> Bool {
  @permit_scopes.get(index) is some(names)
    and (any name in names { name == requirement })
    and any each in @requirements {
      each.courses.get(course) is some(listing) and listing.permit is some(own) and own == index
    }
}

// The permit, if any, under which the course would fill a place of this requirement.
pub fn Catalog.permit_for(self, key: CourseKey, requirement: Requirement) -> Size? {
  claim every permit: Size? {
    @is_permit_for(permit, key, requirement) == (permit == result)
  }

  :numbered(course) = key else return none
  if requirement.courses.get(course) is some(listing) { return listing.permit }

  // Only an approval puts the course here. If one of its permits names this requirement too, that
  // still applies, or the course could count in two of them despite `only_one`. No second one does,
  // or the catalog would have been refused.
  for index, names in @permit_scopes {
    if names.any(name => name == requirement.name)
        and @requirements.any(each => each.courses.get(course)?.permit == index) {
      return index
    }
  }

  none
}

// ---- What it means to be compiled correctly ----

pub spec fn Catalog.is_compiled_from(self, written: source.Catalog) -> Bool {
  @degree == written.degree
    and @year == written.year
    and @min_transfer_grade == written.min_transfer_grade
    and @pass_counts_as == written.pass_counts_as
    and @max_transfer_places == written.max_transfer_places
    and @requirements.size == written.requirements.size
    and (every index, requirement in @requirements {
      requirement.has_terms_of(written.requirements[index], written)
        and @lists_same_courses(requirement, written.requirements[index], written)
        and requirement.has_permits_before(written.double_counting.size, written)
    })
    and @permit_scopes == written.double_counting.map(permit => permit.requirements)
    and every a: Text {
      every b: Text { (@key_of(a) == @key_of(b)) == is_same_course(written, a, b) }
    }
}

// Grades are in order from best to worst, so the stricter minimum is the earlier one.
spec fn Requirement.has_terms_of(
  self,
  original: source.Requirement,
  written: source.Catalog,
) -> Bool {
  @name == original.name
    and @places == original.places
    and @max_transfer_places == (original.max_transfer_places else original.places)
    and Int(@min_grade) == min(Int(original.min_grade), Int(written.min_grade))
}

spec fn Catalog.lists_same_courses(
  self,
  requirement: Requirement,
  original: source.Requirement,
  written: source.Catalog,
) -> Bool {
  (every course, listing in requirement.courses { @course_of(listing.code) == course })
    and every code: Text {
      (@course_of(code) is some(course) and requirement.courses.has(course))
        == is_listed(written, code, original.courses, original.groups)
    }
}

// Each course has the permit that covers it here, if one of the first `count` does. So no two do.
spec fn Requirement.has_permits_before(self, count: Int, written: source.Catalog) -> Bool {
  every _, listing in @courses {
    every index: Size {
      (listing.permit == index)
        == (index < count and permit_covers(written, index, listing.code, @name))
    }
  }
}
