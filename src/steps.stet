// Finds the steps that a plan could ask for, and ranks them.

import json { Json }
import ./advice { suggested_codes }
import ./bounds { is_as_good }
import ./catalog { Catalog }
import ./eligibility { could_count, is_eligible_anywhere }
import ./numbering { Course }
import ./source { Name }
import ./transcript { Attempt }

pub data Options {
  // What the university still teaches. Without the list, every course is offered.
  offered: List<Text>? = none,
  // What the student would like to take, favorite first.
  wishes: List<Text> = [],
}

pub Options is Json

pub fn Options.in_standard_order(self) -> Options {
  Options { ..self, offered: @offered.map(codes => codes.sorted()) }
}

pub type Kind = finish | retake | take

// One more attempt to pass, as it would be added to the transcript.
pub data Step { kind: Kind, attempt: Attempt } where attempt.term == ""

pub fn with_steps(attempts: [Attempt], steps: [Step]) -> List<Attempt> {
  attempts + steps.map(step => step.attempt)
}

// Returns them best ranked first, each with an A+. An offered course has its first code in the
// list.
pub fn possible_steps(catalog: Catalog, attempts: [Attempt], options: Options) -> List<Step> {
  claim every step in result { is_open(catalog, attempts, options, step.attempt) }
  claim every attempt: Attempt {
    if is_open(catalog, attempts, options, attempt) {
      any step in result { is_as_good(catalog, step.attempt, attempt) }
    }
  }

  offers = distinct_courses(catalog, options.offered else suggested_codes(catalog))
  prove every code: Text {
    if is_listed_anywhere(catalog, code) and is_offered(catalog, options, code) {
      any each in offers { catalog.course_of(each.code) == catalog.course_of(code) }
    }
  }

  finishing_steps(catalog, attempts) + offered_steps(catalog, attempts, offers, options.wishes)
}

fn finishing_steps(catalog: Catalog, attempts: [Attempt]) -> List<Step> {
  claim every step in result {
    could_count(catalog, step.attempt) and is_unfinished(catalog, attempts, step.attempt)
  }

  claim every attempt: Attempt {
    if could_count(catalog, attempt) and is_unfinished(catalog, attempts, attempt) {
      any step in result { is_as_good(catalog, step.attempt, attempt) }
    }
  }

  var steps = List<Step>()
  for each in attempts {
    if each.grade is :in_progress | :incomplete and is_eligible_anywhere(catalog, each) {
      steps.push(Step { kind: :finish, attempt: Attempt { ..each, grade: :a_plus, term: "" } })
    }
  }

  steps.sorted_by(
    step => (step.attempt.is_transfer, step.attempt.course[..], step.attempt.approved_for[..])
  )
}

fn offered_steps(
  catalog: Catalog,
  attempts: [Attempt],
  offers: [Offer],
  wishes: [Text],
) -> List<Step> {
  claim every step in result {
    any each in offers {
      step.attempt == Attempt { course: each.code, grade: :a_plus }
    }
  }

  claim every each in offers {
    any step in result {
      step.attempt == Attempt { course: each.code, grade: :a_plus }
    }
  }

  attempted = courses_in(catalog, attempts)
  passed = courses_in(catalog, attempts.filter(each => each.grade.is_passing()))
  wished = Set.of(wishes.filter_map(code => catalog.course_of(code)))

  ranked = offers.sorted_by(
    each => (
      wished.position(each.course) else wished.size,
      passed.has(each.course),
      not has_permit(catalog, each.course),
      each.code[..],
    )
  )

  ranked.map(each => Step {
    kind: if attempted.has(each.course) { :retake } else { :take },
    attempt: Attempt { course: each.code, grade: :a_plus },
  })
}

type Offer { course: Course, code: Name }

// Returns each of these courses that a requirement lists, once, under the first of its codes.
fn distinct_courses(catalog: Catalog, codes: [Text]) -> List<Offer> {
  claim every each in result {
    is_listed_anywhere(catalog, each.code) and codes.has(each.code)
  }

  claim every code in codes {
    if is_listed_anywhere(catalog, code) {
      any each in result { catalog.course_of(each.code) == catalog.course_of(code) }
    }
  }

  var offers = List<Offer>(), seen = Set<Course>()
  for at, code in codes {
    invariant every course in seen {
      any each in offers { catalog.course_of(each.code) == course }
    }

    invariant every done in codes[..at] {
      if is_listed_anywhere(catalog, done) {
        catalog.course_of(done) is some(course) and seen.has(course)
      }
    }

    course = listed_course(catalog, code) else continue

    // allow(slow-guard): the catalog has this code, so it isn't blank, and one character shows that.
    if seen.add(course) { offers.push(Offer { course, code }) }
  }

  offers
}

fn listed_course(catalog: Catalog, code: Str) -> Course? {
  claim result == if is_listed_anywhere(catalog, code) { catalog.course_of(code) } else { none }

  course = try catalog.course_of(code)
  if catalog.requirements.any(each => each.courses.has(course)) { course } else { none }
}

fn has_permit(catalog: Catalog, course: Course) -> Bool {
  any index in 0..catalog.requirements.size {
    catalog.permit_for(:numbered(course), index) is not none
  }
}

fn courses_in(catalog: Catalog, attempts: [Attempt]) -> Set<Course> {
  Set.of(attempts.filter_map(each => catalog.course_of(each.course)))
}

// ---- What a student could still do toward the degree ----

// The later transcript may also have any attempts that are outside the degree.
pub spec fn could_become(
  catalog: Catalog,
  transcript: [Attempt],
  options: Options,
  later: [Attempt],
) -> Bool {
  every attempt in later {
    transcript.has(attempt)
      or is_open(catalog, transcript, options, attempt)
      or not could_count(catalog, attempt)
  }
}

pub spec fn is_open(
  catalog: Catalog,
  transcript: [Attempt],
  options: Options,
  attempt: Attempt,
) -> Bool {
  could_count(catalog, attempt)
    and (is_unfinished(catalog, transcript, attempt)
      or (is_offered(catalog, options, attempt.course)
        and not attempt.is_transfer
        and attempt.approved_for == ""))
}

pub spec fn is_unfinished(catalog: Catalog, transcript: [Attempt], attempt: Attempt) -> Bool {
  any begun in transcript {
    begun.grade is :in_progress | :incomplete
      and catalog.key_of(begun.course) == catalog.key_of(attempt.course)
      and begun.is_transfer == attempt.is_transfer
      and begun.approved_for == attempt.approved_for
  }
}

// Unlike `could_count`, this takes no account of approvals.
spec fn is_listed_anywhere(catalog: Catalog, code: Str) -> Bool {
  catalog.course_of(code) is some(course)
    and any requirement in catalog.requirements { requirement.courses.has(course) }
}

pub spec fn is_offered(catalog: Catalog, options: Options, code: Str) -> Bool {
  offered = options.offered else return true
  any each in offered { catalog.course_of(each) == catalog.course_of(code) }
}
