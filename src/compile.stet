// Compiles a catalog: checks its names, expands its groups, and gives equivalent codes one number.

part proofs/compile

import ./assignment { best_assignment }
import ./catalog { Catalog, Requirement }
import ./compiled { has_same_terms, is_compiled_from }
import ./groups { expand }
import ./meaning {
  applies_to_each_course, is_in_a_requirement, is_named, is_unambiguous, keeps_permits_apart,
  merges_only_on_purpose, names_only_requirements,
}
import ./merges { accidental_merge }
import ./numbering { Course, is_numbering, keeps_numbers, number_course, number_equivalents }
import ./permits { Known, are_names_of, compile_permits }
import ./problem { Problem }
import ./source
import ./transcript { Attempt, Letter, in_standard_order }

pub fn compile(written: source.Catalog) -> Catalog {
  claim if succeeds { is_compiled_from(result, written) }
  claim if succeeds {
    merges_only_on_purpose(written) and keeps_permits_apart(written)
  }

  claim if succeeds {
    every permit in written.double_counting {
      names_only_requirements(written, permit)
        and is_unambiguous(permit)
        and applies_to_each_course(written, permit)
    }
  }

  // Such a catalog would let everyone graduate.
  if written.requirements.is_empty() { fail Problem.no_requirements }

  names = requirement_names(written)
  var courses = number_equivalents(written)
  if accidental_merge(written, listed_codes(written), courses) is some(codes) {
    fail Problem.merged_courses(codes)
  }

  requirements = compile_requirements(written, edit courses)
  permits = compile_permits(written, Known { requirements, names, courses })
  Catalog(written, requirements, courses, permits)
}

// Fails if even a student with the top grade in every course couldn't graduate, as when two
// requirements need the same course and no permit lets it count twice.
pub fn check_attainable(catalog: Catalog) {
  var codes = Set<source.Name>()
  for requirement in catalog.requirements {
    for _, code in requirement.courses { codes.add(code) }
  }

  // A whole report would also try each course against this transcript, in quadratic time.
  attempts = in_standard_order(codes.map(course => Attempt { course, grade: :a_plus }))
  placements = best_assignment(catalog, attempts)
  for index, requirement in catalog.requirements {
    if placements.count(each => each.requirement == index) < requirement.places {
      fail Problem.too_few_courses(requirement.name)
    }
  }
}

fn requirement_names(written: source.Catalog) -> Set<Text> {
  claim if succeeds { are_names_of(result, written.requirements) }

  var names = Set<Text>()
  for requirement in written.requirements {
    if not names.add(requirement.name) { fail Problem.repeated_requirement(requirement.name) }
  }

  names
}

fn listed_codes(written: source.Catalog) -> List<source.Name> {
  claim if succeeds {
    every code: Text {
      (any each in result { each == code }) == is_in_a_requirement(written, code)
    }
  }

  var codes = List<source.Name>()
  for each in written.requirements { codes.append(expand(each.courses, each.groups, written)) }
  codes
}

fn compile_requirements(
  written: source.Catalog,
  edit courses: Map<Text, Course>,
) -> List<Requirement> {
  proved require is_numbering(written, courses)
  claim if succeeds {
    is_numbering(written, courses)
      and result.size == written.requirements.size
      and are_as_written(result, written, courses)
  }

  var requirements = List<Requirement>()
  for index, requirement in written.requirements {
    invariant requirements.size == index and are_as_written(requirements, written, courses)

    requirements.push(compile_requirement(requirement, written, edit courses))
  }

  requirements
}

fn compile_requirement(
  requirement: source.Requirement,
  written: source.Catalog,
  edit courses: Map<Text, Course>,
) -> Requirement {
  proved require is_numbering(written, courses)
  claim is_numbering(written, courses) and keeps_numbers(old courses, courses)
  claim if succeeds { is_as_written(result, requirement, written, courses) }

  var accepted = Map<Course, source.Name>()
  codes = expand(requirement.courses, requirement.groups, written)
  for at, code in codes {
    invariant is_numbering(written, courses) and keeps_numbers(old courses, courses)
    invariant every earlier in codes[..at] {
      courses.get(earlier) is some(course) and accepted.has(course)
    }

    _ = accepted.get_or_insert(number_course(edit courses, code), code)
  }

  if accepted.size < requirement.places { fail Problem.too_few_courses(requirement.name) }

  Requirement {
    name: requirement.name,
    places: requirement.places,
    max_transfer_places: requirement.max_transfer_places else requirement.places,
    min_grade: stricter(requirement.min_grade, written.min_grade),
    courses: accepted,
  }
}

fn stricter(a: Letter, b: Letter) -> Letter {
  if a.rank >= b.rank { a } else { b }
}
