// A slow planner that follows NOTES.md one step and one letter at a time. Of the library's code it
// only calls `best_assignment`, whose count is proved to be the most that the catalog allows.

import /src/assignment { best_assignment }
import /src/plan { PlannedStep }
import /src/source { Catalog }
import /src/steps { Options, Step }
import /src/transcript { Attempt, Grade }
import ./model { applies, courses_of, equivalents_of, is_eligible }
import ./samples { Sample }

pub fn attempt_for(step: PlannedStep) -> Attempt {
  Attempt {
    course: step.course,
    grade: step.min_grade,
    is_transfer: step.is_transfer,
    approved_for: step.approved_for,
  }
}

pub fn places_filled(sample: Sample, added: [Attempt]) -> Int {
  best_assignment(sample.catalog, sample.transcript + added).size
}

pub fn planned_steps(sample: Sample, options: Options) -> List<Step> {
  var steps = ranked_steps(sample.written, sample.transcript, options)
  goal = places_filled(sample, steps.map(step => step.attempt))

  for at in reverse 0..steps.size {
    dropped = steps.remove(at)
    if places_filled(sample, steps.map(step => step.attempt)) < goal { steps.insert(at, dropped) }
  }

  for at in 0..steps.size {
    for grade in Grade.all[..12].reversed() {
      steps[at].attempt.grade = grade
      if places_filled(sample, steps.map(step => step.attempt)) == goal { break }
    }
  }

  steps
}

fn ranked_steps(catalog: Catalog, transcript: [Attempt], options: Options) -> List<Step> {
  var steps = List<Step>()
  for is_transfer in [false, true] {
    for each in transcript.sorted_by(attempt => (attempt.course[..], attempt.approved_for[..])) {
      if each.is_transfer == is_transfer
          and each.grade.mark is "IP" | "I"
          and is_in_degree(catalog, each) {
        steps.push(Step { kind: :finish, attempt: Attempt { ..each, grade: :a_plus, term: "" } })
      }
    }
  }

  offered = offered_codes(catalog, options).sorted()
  var codes = List<Text>()
  for wish in options.wishes {
    for code in equivalents_of(catalog, wish) {
      if offered.has(code) { codes.push_unique(code) }
    }
  }

  for tier in [(false, true), (false, false), (true, true), (true, false)] {
    for code in offered {
      is_passed = attempts_at(catalog, transcript, code)
        .any(each => each.grade.mark is not "F" | "NP" | "W" | "I" | "IP")
      if (is_passed, has_permit(catalog, code)) == tier { codes.push_unique(code) }
    }
  }

  steps + codes.map(course => Step {
    kind: if attempts_at(catalog, transcript, course).is_empty() { :take } else { :retake },
    attempt: Attempt { course, grade: :a_plus },
  })
}

fn offered_codes(catalog: Catalog, options: Options) -> List<Text> {
  var found = List<Text>()
  for code in catalog.requirements.flat_map(each => courses_of(catalog, each)) {
    equivalents = equivalents_of(catalog, code)
    if equivalents.any(each => found.has(each)) { continue }
    if options.offered is some(offered) {
      found.push(offered.filter(each => equivalents.has(each)).min() else continue)
    } else {
      found.push(code)
    }
  }

  found
}

fn attempts_at(catalog: Catalog, transcript: [Attempt], code: Str) -> List<Attempt> {
  equivalents = equivalents_of(catalog, code)
  transcript.filter(each => equivalents.has(each.course))
}

fn is_in_degree(catalog: Catalog, attempt: Attempt) -> Bool {
  catalog.requirements.any(each => is_eligible(catalog, attempt, each))
}

fn has_permit(catalog: Catalog, code: Str) -> Bool {
  catalog.double_counting.any(permit => applies(catalog, permit, code))
}
