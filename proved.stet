// What's proved of the rules in NOTES.md, under their numbers. Rules 7 and 10 are only tested, in
// tests/rules.tests and go/cmd/audit/quoting_test.go.
//
// Read each promise's `require` and `claim` lines. What follows them is its proof, whose lemmas are
// in src/proofs/. A promise about `written` uses the terms in src/meaning.stet, and one about a
// compiled `catalog` uses those in src/placement.stet.

part src/proofs/counting, src/proofs/reordered, src/proofs/written

import ./src/audit { Report, audit }
import ./src/bounds { is_as_good, weaker_fills_no_more }
import ./src/catalog { Catalog }
import ./src/compile { compile }
import ./src/compiled { is_compiled_from }
import ./src/meaning {
  Seat, accepts, allows, applies, fills_every_place, is_listed, is_same_course, may_both_count,
  seats_in, uses_permit,
}
import ./src/numbering { CourseKey }
import ./src/placement { Placement, Ticket, is_allowed, is_candidate, is_settled }
import ./src/plan { Plan, falls_short, plan }
import ./src/source
import ./src/steps { Options, could_become }
import ./src/transcript { Attempt, in_standard_order }

// ---- Rules 1 and 2: a report shows what the written catalog allows ----

pub proof fn a_report_keeps_the_written_rules(written: source.Catalog, transcript: [Attempt]) {
  claim if compile(written) returns catalog and audit(catalog, transcript) returns report {
    any seats: List<Seat> {
      allows(written, transcript, seats) and is_report_of(report, written, seats)
    }
  }

  if compile(written) returns catalog and audit(catalog, transcript) returns report {
    prove every placements: List<Placement> {
      if is_allowed(catalog, transcript, placements) and report.shows(catalog, placements) {
        any seats: List<Seat> {
          allows(written, transcript, seats) and is_report_of(report, written, seats)
        }
      }
    } by {
      allowed_alike(written, catalog, transcript, placements, placements.map(each => seat_of(each)))
      shown_alike(written, catalog, report, placements, placements.map(each => seat_of(each)))
    }
  }
}

// The report gives exactly these seats, and its counts and its verdict follow from them.
pub spec fn is_report_of(report: Report, written: source.Catalog, seats: [Seat]) -> Bool {
  report.filled == seats.size
    and report.is_complete == fills_every_place(written, seats)
    and report.requirements.size == written.requirements.size
    and every index, progress in report.requirements {
      progress.name == written.requirements[index].name
        and progress.missing == written.requirements[index].places - seats_in(seats, index)
        and progress.filled_by
          == seats.filter(seat => seat.requirement == index).map(seat => seat.attempt)
    }
}

// ---- Rule 1: no course fills two places without a permit ----

// This covers retakes and equivalents too, since it doesn't matter which attempts the two are.
pub proof fn a_course_fills_two_places_only_by_a_permit(
  catalog: Catalog,
  transcript: [Attempt],
  placements: [Placement],
  first: Size,
  second: Size,
) {
  require is_allowed(catalog, transcript, placements), first < second < placements.size
  require catalog.key_of(placements[first].attempt.course)
    == catalog.key_of(placements[second].attempt.course)

  claim placements[first].requirement != placements[second].requirement
  claim has_permit(catalog, placements[first]) or has_permit(catalog, placements[second])
}

pub spec fn has_permit(catalog: Catalog, placement: Placement) -> Bool {
  placement.ticket.permit is not none
    and catalog.is_permit_for(
      placement.ticket.permit, placement.ticket.course, placement.requirement,
    )
}

// The harm to rule out, whatever `allows` says of pairs: however often a course is retaken, under
// whichever codes, it fills one place and at most one more for each permit that lists it.
pub proof fn a_course_never_outruns_its_permits(
  written: source.Catalog,
  transcript: [Attempt],
  seats: List<Seat>,
  code: Text,
) {
  require allows(written, transcript, seats)

  claim if compile(written) returns _ {
    seats.count(seat => is_same_course(written, code, seat.attempt.course))
      <= 1 + written.double_counting.count(
        permit => is_listed(written, code, permit.courses, permit.groups)
      )
  }

  if compile(written) returns catalog { within_permits(written, catalog, transcript, seats, code) }
}

// The harm that `only_one` rules out, whatever `allows` says, and whichever attempts are approved.
pub proof fn a_course_fills_only_one_of_a_permits_requirements(
  written: source.Catalog,
  transcript: [Attempt],
  permit: source.Permit,
  code: Text,
  first: Size,
  second: Size,
) {
  require any each in written.double_counting { each == permit }
  require applies(written, permit, code)

  claim if compile(written) returns catalog and audit(catalog, transcript) returns report {
    first == second
      or not counts_under(written, permit, code, report, first)
      or not counts_under(written, permit, code, report, second)
  }

  if compile(written) returns catalog and audit(catalog, transcript) returns report {
    seated_under_only_once(written, catalog, transcript, permit, code, report, first, second)
  }

  a_report_keeps_the_written_rules(written, transcript)
}

// The permit names the requirement with this index, and the report has the course there.
pub spec fn counts_under(
  written: source.Catalog,
  permit: source.Permit,
  code: Str,
  report: Report,
  index: Int,
) -> Bool {
  report.requirements.get(index) is some(progress)
    and (any name in permit.requirements { name == progress.name })
    and any attempt in progress.filled_by { is_same_course(written, code, attempt.course) }
}

// Where a requirement lists a course, a permit applies exactly when it names them both.
pub proof fn a_listed_course_uses_the_permit_that_names_both(
  written: source.Catalog,
  seat: Seat,
  index: Size,
) {
  claim if compile(written) returns _
      and written.requirements.get(seat.requirement) is some(requirement)
      and is_listed(written, seat.attempt.course, requirement.courses, requirement.groups) {
    uses_permit(written, seat, index)
      == (written.double_counting.get(index) is some(permit)
        and is_listed(written, seat.attempt.course, permit.courses, permit.groups)
        and any name in permit.requirements { name == requirement.name })
  }
}

// ---- Rule 2: a place needs an accepted attempt, a good enough grade and room in the limits ----

// The harm that an approval must never do, whatever `allows` says.
pub proof fn an_approval_waives_nothing_else(written: source.Catalog, transcript: [Attempt]) {
  claim if compile(written) returns catalog and audit(catalog, transcript) returns report {
    every index, requirement in written.requirements {
      report.requirements.get(index) is some(progress)
        and (if requirement.max_transfer_places is some(limit) {
          progress.filled_by.count(attempt => attempt.is_transfer) <= limit
        } else {
          true
        })
        and every attempt in progress.filled_by {
          attempt.grade.is_at_least(written.min_grade, written.pass_counts_as)
            and attempt.grade.is_at_least(requirement.min_grade, written.pass_counts_as)
            and (not attempt.is_transfer
              or attempt.grade.is_at_least(written.min_transfer_grade, written.pass_counts_as))
            and (attempt.approved_for == requirement.name
              or is_listed(written, attempt.course, requirement.courses, requirement.groups))
            and transcript.has(attempt)
        }
    }
  }

  if compile(written) returns catalog and audit(catalog, transcript) returns report {
    // The report's count of a requirement's transfers is the one that `allows` limits.
    transfers_are_shown(written, report)
  }

  a_report_keeps_the_written_rules(written, transcript)
}

pub proof fn only_passed_courses_count(
  catalog: Catalog,
  transcript: [Attempt],
  placements: [Placement],
) {
  require is_allowed(catalog, transcript, placements)

  claim every each in placements {
    each.attempt.grade is not :f | :no_pass | :withdrawn | :incomplete | :in_progress
  }
}

// ---- Rule 3: no valid way to graduate is hidden ----

pub proof fn no_written_way_does_better(
  written: source.Catalog,
  transcript: [Attempt],
  way: List<Seat>,
) {
  require allows(written, transcript, way)

  claim if compile(written) returns catalog and audit(catalog, transcript) returns report {
    report.filled >= way.size and (report.is_complete or not fills_every_place(written, way))
  }

  if compile(written) returns catalog {
    spec placements = way.map(seat => placement_of(catalog, seat))
    allowed_alike(written, catalog, transcript, placements, way)
    if fills_every_place(written, way) {
      no_way_to_graduate_is_hidden(catalog, transcript, placements)
    }
  }
}

pub proof fn no_way_to_graduate_is_hidden(
  catalog: Catalog,
  transcript: [Attempt],
  way: List<Placement>,
) {
  require is_allowed(catalog, transcript, way)
  require every index, requirement in catalog.requirements {
    filled_in(way, index) == requirement.places
  }

  claim if audit(catalog, transcript) returns report { report.is_complete }

  prove every placements: List<Placement> {
    if is_allowed(catalog, transcript, placements) and placements.size >= way.size {
      every index in 0..catalog.requirements.size {
        filled_in(placements, index) == filled_in(way, index)
      }
    }
  } by {
    no_shortfall(placements, way, catalog.requirements.size)
  }
}

pub spec fn filled_in(placements: [Placement], requirement: Int) -> Int {
  placements.count(each => each.requirement == requirement)
}

// ---- Rule 4: another course or an approval never loses a place ----

// `longer` has every attempt that `shorter` has, and any others, in any order.
pub proof fn more_courses_never_fill_fewer_places(
  catalog: Catalog,
  shorter: [Attempt],
  longer: [Attempt],
) {
  require every attempt in shorter { longer.has(attempt) }

  claim if audit(catalog, shorter) returns before and audit(catalog, longer) returns after {
    after.filled >= before.filled
  }
}

// `approved` has every attempt that `transcript` has, and any of them may have gained an approval.
pub proof fn an_approval_never_fills_fewer_places(
  catalog: Catalog,
  transcript: [Attempt],
  approved: [Attempt],
) {
  require every attempt in transcript {
    any each in approved {
      each == attempt or Attempt { ..each, approved_for: "" } == attempt
    }
  }

  claim if audit(catalog, transcript) returns before and audit(catalog, approved) returns after {
    after.filled >= before.filled
  }

  if audit(catalog, approved) returns after {
    weaker_fills_no_more(catalog, approved, transcript, after.filled)
  }
}

// ---- Rule 5: order decides nothing ----

pub proof fn order_never_changes_the_report(catalog: Catalog, a: [Attempt], b: [Attempt]) {
  require is_permutation(a, b)

  claim if audit(catalog, a) returns first and audit(catalog, b) returns second { first == second }

  prove in_standard_order(a) == in_standard_order(b)
}

pub proof fn order_never_changes_a_plan(
  catalog: Catalog,
  a: [Attempt],
  b: [Attempt],
  options: Options,
  reordered: Options,
) {
  require is_permutation(a, b), options.wishes == reordered.wishes
  require (options.offered is none) == (reordered.offered is none)
  require is_permutation(options.offered else [], reordered.offered else [])

  claim if plan(catalog, a, options) returns first and plan(catalog, b, reordered) returns second {
    first == second
  }

  prove in_standard_order(a) == in_standard_order(b)
  prove options.in_standard_order() == reordered.in_standard_order()
}

pub proof fn the_order_of_permits_never_changes_the_places_filled(
  written: source.Catalog,
  reordered: source.Catalog,
  transcript: [Attempt],
) {
  require is_permutation(written.double_counting, reordered.double_counting)
  require identical(reordered, source.Catalog {
    ..written,
    double_counting: reordered.double_counting,
  })

  claim if compile(written) returns first
      and compile(reordered) returns second
      and audit(first, transcript) returns before
      and audit(second, transcript) returns after {
    before.filled == after.filled
  }

  no_fewer_when_reordered(written, reordered, transcript)
  no_fewer_when_reordered(reordered, written, transcript)
}

// ---- Rule 6: no course is left where it could move to a place that comes first ----

pub proof fn no_course_is_left_where_it_could_move(catalog: Catalog, transcript: [Attempt]) {
  claim if audit(catalog, transcript) returns report {
    any placements: List<Placement> {
      is_allowed(catalog, transcript, placements)
        and is_settled(catalog, transcript, placements)
        and report.shows(catalog, placements)
    }
  }
}

// ---- Rule 8: following a plan fills as many places as any courses could ----

// `other` is what the transcript would be after any other choice of courses, with any grades.
pub proof fn no_choice_of_courses_beats_following_a_plan(
  catalog: Catalog,
  transcript: [Attempt],
  options: Options,
  followed: List<Attempt>,
  other: List<Attempt>,
) {
  require could_become(catalog, transcript, options, other)

  claim if plan(catalog, transcript, options) returns made
      and follows(catalog, transcript, made, followed)
      and audit(catalog, followed) returns mine
      and audit(catalog, other) returns rival {
    mine.filled >= rival.filled
      and (made.is_complete or not rival.is_complete)
      and (mine.is_complete or not made.is_complete)
  }

  if plan(catalog, transcript, options) returns made
      and follows(catalog, transcript, made, followed)
      and audit(catalog, followed) returns mine
      and audit(catalog, other) returns rival {
    weaker_fills_no_more(catalog, followed, made.added_to(transcript), mine.filled)
    prove made.report.filled >= rival.filled
    as_full_is_as_complete(catalog, followed, mine, made.added_to(transcript), made.report)
    as_full_is_as_complete(catalog, made.added_to(transcript), made.report, other, rival)
  }
}

// The later transcript has each step, with at least its grade, in any term and under any code. An
// unfinished attempt may be gone, as when its final grade has replaced it.
pub spec fn follows(catalog: Catalog, transcript: [Attempt], made: Plan, later: [Attempt]) -> Bool {
  (every attempt in transcript {
    later.has(attempt) or attempt.grade is :in_progress | :incomplete
  })
    and every step in made.steps {
      any attempt in later { is_as_good(catalog, attempt, step.attempt()) }
    }
}

// ---- Rule 9: a plan asks for no more than is needed ----

pub proof fn a_plan_asks_for_no_more_than_is_needed(
  catalog: Catalog,
  transcript: [Attempt],
  options: Options,
  at: Size,
  later: List<Attempt>,
) {
  claim if plan(catalog, transcript, options) returns made
      and at < made.steps.size
      and falls_short(catalog, transcript, made.steps, at, later)
      and audit(catalog, later) returns report {
    report.filled < made.report.filled
  }
}
