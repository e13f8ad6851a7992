// Compares what a report says beside its assignment with the catalog as it was written.

import json
import random
import /degree_audit { Degree }
import /src/audit { Report, audit }
import /src/compile { check_attainable }
import /src/source { Catalog }
import /src/transcript { Attempt }
import /src/unused { Reason }
import ./model { Seat, seats_in }
import ./samples { Sample, sample }

test "each requirement shows its minimum, and while it's unfinished, the courses left to choose" {
  var rng = random.new(each(0..1000))
  Sample { written, catalog, transcript } = sample(edit rng)
  report = audit(catalog, transcript)
  for index, requirement in written.requirements {
    progress = report.requirements[index]
    expect progress.min_grade.rank == max(requirement.min_grade.rank, written.min_grade.rank)

    left = model.courses_of(written, requirement)
      .filter(code => not has_course(written, progress.filled_by, code))
    expect progress.choices == if progress.filled_by.size < requirement.places { left } else { [] }
  }
}

test "a suggestion has its course's first code, and is a retake if any equivalent was attempted" {
  var rng = random.new(each(0..1000))
  Sample { written, catalog, transcript } = sample(edit rng)
  listed = written.requirements.flat_map(each => model.courses_of(written, each))
  helpful = audit(catalog, transcript).helpful
  expect helpful.map(each => each.course).is_sorted()

  for suggestion in helpful {
    equivalents = model.equivalents_of(written, suggestion.course)
    expect listed.first_where(code => equivalents.has(code)) == suggestion.course
    expect suggestion.is_retake == has_course(written, transcript, suggestion.course)
  }
}

test "the calls that Go makes give the same report, in JSON" {
  var rng = random.new(each(0..500))
  Sample { written, catalog, transcript } = sample(edit rng)
  check_attainable(catalog) catch _ { return }  // refusals.tests covers these.

  report_json = Degree.compile(json.encode(written)).audit(json.encode(transcript))
  expect json.decode_strict<Report>(report_json) == audit(catalog, transcript)
}

test "an unused attempt has the first reason that's true of it" {
  var rng = random.new(each(0..1000))
  Sample { written, catalog, transcript } = sample(edit rng)
  report = audit(catalog, transcript)
  seats = seats_in(report)
  for unused in report.unused {
    expect Reason.all.first_where(reason => is_true(reason, written, seats, unused.attempt))
      == unused.reason
  }
}

// Each reason has its own test, so none is given just because the others don't apply.
fn is_true(reason: Reason, written: Catalog, seats: [Seat], attempt: Attempt) -> Bool {
  candidates = model.candidates_for(written, [attempt])
  wanted_by = unfinished_requirements_for(written, seats, attempt)
  match reason {
    :not_passed => attempt.grade.mark is "F" | "NP" | "W" | "I" | "IP"
    :not_in_degree =>
      not written.requirements.any(each => model.is_eligible(written, attempt, each))
    :repeated => has_course(written, seats.map(seat => seat.attempt), attempt.course)
    :grade_too_low => candidates.is_empty()
      or (not wanted_by.is_empty() and candidates.all(seat => not wanted_by.has(seat.requirement)))
    :transfer_limit => candidates.any(seat => {
      not model.can_add(written, seats, seat)
        and model.can_add(without_transfer_limits(written), seats, seat)
    })
    :not_needed => wanted_by.is_empty()
  }
}

fn unfinished_requirements_for(written: Catalog, seats: [Seat], attempt: Attempt) -> List<Int> {
  var found = List<Int>()
  for index, requirement in written.requirements {
    if seats.count(each => each.requirement == index) == requirement.places { continue }
    if model.is_eligible(written, attempt, requirement) { found.push(index) }
  }

  found
}

fn without_transfer_limits(take written: Catalog) -> Catalog {
  written.max_transfer_places = none
  for edit requirement in written.requirements { requirement.max_transfer_places = none }
  written
}

fn has_course(written: Catalog, attempts: [Attempt], code: Str) -> Bool {
  equivalents = model.equivalents_of(written, code)
  attempts.any(attempt => equivalents.has(attempt.course))
}
