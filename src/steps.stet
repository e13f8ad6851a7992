// Finds the steps that a plan could ask for, and ranks them.

import json { Json }
import ./advice { suggested_codes }
import ./catalog { Catalog }
import ./numbering { Course }
import ./transcript { Attempt }

pub data Options {
  // What the university still teaches. Without the list, every course is offered.
  offered: List<Text>? = none,
  // What the student would like to take, favorite first.
  wishes: List<Text> = [],
}

pub Options is Json

pub type Kind = finish | retake | take

// One more attempt to pass, as it would be added to the transcript.
pub data Step { kind: Kind, attempt: Attempt }

pub fn with_steps(attempts: [Attempt], steps: [Step]) -> List<Attempt> {
  attempts + steps.map(step => step.attempt)
}

// Returns them best ranked first, each with an A+.
pub fn possible_steps(catalog: Catalog, attempts: [Attempt], options: Options) -> List<Step> {
  finishing_steps(catalog, attempts) + offered_steps(catalog, attempts, options)
}

fn finishing_steps(catalog: Catalog, attempts: [Attempt]) -> List<Step> {
  var steps = List<Step>()
  for each in attempts {
    if each.grade is :in_progress | :incomplete
        and listed_course(catalog, each.course) is not none {
      attempt = Attempt { course: each.course, grade: :a_plus, is_transfer: each.is_transfer }
      steps.push(Step { kind: :finish, attempt })
    }
  }

  steps.sorted_by(step => (step.attempt.is_transfer, step.attempt.course[..]))
}

fn offered_steps(catalog: Catalog, attempts: [Attempt], options: Options) -> List<Step> {
  attempted = courses_in(catalog, attempts)
  passed = courses_in(catalog, attempts.filter(each => each.grade.is_passing()))
  wished = Set.of(options.wishes.filter_map(code => catalog.course_of(code)))

  ranked = offered_courses(catalog, options).sorted_by(
    each => (
      wished.position(each.course) else wished.size,
      passed.has(each.course),
      not has_permit(catalog, each.course),
      each.code[..],
    )
  )

  ranked.map(each => Step {
    kind: if attempted.has(each.course) { :retake } else { :take },
    attempt: Attempt { course: each.code, grade: :a_plus },
  })
}

type Offer { course: Course, code: Text }

// Returns each offered course that a requirement lists, once, under the first of its codes.
fn offered_courses(catalog: Catalog, options: Options) -> List<Offer> {
  var offers = List<Offer>(), seen = Set<Course>()
  for code in (options.offered else suggested_codes(catalog)).sorted() {
    course = listed_course(catalog, code) else continue
    if seen.add(course) { offers.push(Offer { course, code }) }
  }

  offers
}

fn listed_course(catalog: Catalog, code: Str) -> Course? {
  course = try catalog.course_of(code)
  if catalog.requirements.any(each => each.courses.has(course)) { course } else { none }
}

fn has_permit(catalog: Catalog, course: Course) -> Bool {
  catalog.requirements.any(
    each => each.courses.get(course) is some(listing) and listing.permit is not none
  )
}

fn courses_in(catalog: Catalog, attempts: [Attempt]) -> Set<Course> {
  Set.of(attempts.filter_map(each => catalog.course_of(each.course)))
}
