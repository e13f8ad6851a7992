// Tries the rules in NOTES.md on many small catalogs and transcripts.

import random
import /src/audit { audit }
import /src/transcript { Attempt, Grade, in_standard_order }
import ./model { Seat }
import ./samples { Sample, any_attempt, codes, proposed_seats, sample }

test "the audit's assignment is allowed, and no other fills more places or wins the flow's tie" {
  var rng = random.new(each(0..3000))
  Sample { written, catalog, transcript } = sample(edit rng)
  report = audit(catalog, transcript)

  var seats = List<Seat>()
  for requirement, progress in report.requirements {
    for attempt in progress.filled_by {
      seat = Seat { attempt, requirement }
      expect transcript.has(attempt) and model.can_add(written, seats, seat)
      seats.push(seat)
    }
  }

  best = model.best_merit(written, transcript)
  proposed = proposed_seats(catalog, transcript)
  expect model.merit_of(written, proposed) == best
  expect model.after_all_moves(written, transcript, proposed).has(Set.of(seats))

  most = best.filled
  places = written.requirements.sum(requirement => Int(requirement.places))
  expect (seats.size, report.filled, report.missing) == (most, most, places - most)
  expect report.is_complete == (most == places)
}

test "a place shows its course's best attempt, of those at home or of those transferred" {
  var rng = random.new(each(0..500))
  Sample { written, catalog, transcript } = sample(edit rng)
  for seat in model.seats_in(audit(catalog, transcript)) {
    shown = seat.attempt
    equivalents = model.equivalents_of(written, shown.course)
    for other in transcript {
      if not model.is_eligible(written, other, written.requirements[seat.requirement]) { continue }
      if equivalents.has(other.course) and other.is_transfer == shown.is_transfer {
        // A P has no rank to compare.
        expect shown.grade == :pass or shown.grade.rank >= other.grade.rank
      }
    }
  }
}

test "one more attempt never loses a place" {
  var rng = random.new(each(0..500))
  Sample { catalog, transcript, .. } = sample(edit rng)
  longer = transcript + [any_attempt(edit rng)]
  expect audit(catalog, longer).filled >= audit(catalog, transcript).filled
}

test "getting an attempt approved never loses a place" {
  var rng = random.new(each(0..100))
  Sample { written, catalog, transcript } = sample(edit rng)
  before = audit(catalog, transcript).filled
  for at, attempt in transcript {
    if attempt.approved_for != "" { continue }
    var approved = copy transcript
    approved[at].approved_for = "R{rng.below(written.requirements.size)}"
    expect audit(catalog, approved).filled >= before
  }
}

test "taking every course again fills nothing more" {
  var rng = random.new(each(0..500))
  Sample { catalog, transcript, .. } = sample(edit rng)
  expect audit(catalog, transcript + transcript).filled == audit(catalog, transcript).filled
}

test "shuffling the transcript changes nothing in the report" {
  var rng = random.new(each(0..500))
  Sample { catalog, transcript, .. } = sample(edit rng)
  var shuffled = copy transcript
  rng.shuffle(edit shuffled)
  expect audit(catalog, shuffled) == audit(catalog, transcript)
}

test "a course and grade are suggested exactly when they would fill another place" {
  var rng = random.new(each(0..500))
  Sample { written, catalog, transcript } = sample(edit rng)
  report = audit(catalog, transcript)
  for course in codes {
    equivalents = model.equivalents_of(written, course)
    for grade in Grade.all.filter(each => each.rank > 0) {
      helps = audit(catalog, transcript + [Attempt { course, grade }]).filled > report.filled
      suggestions = report.helpful.count(
        each => equivalents.has(each.course) and grade.rank >= each.min_grade.rank
      )
      expect suggestions == Int(helps)
    }
  }
}

test "every attempt either fills a place or is explained" {
  var rng = random.new(each(0..500))
  Sample { catalog, transcript, .. } = sample(edit rng)
  report = audit(catalog, transcript)
  used = Set.of(report.requirements.flat_map(each => each.filled_by)).keys()
  reported = used + report.unused.map(each => each.attempt)
  expect in_standard_order(reported) == in_standard_order(transcript)
  expect report.unused.all(each => each.reason != :transfer_limit or each.attempt.is_transfer)
}
