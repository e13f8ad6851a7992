// What a catalog means as it was written. Only claims use these definitions, and they call none of
// the code that compiles or audits.

import ./source { Catalog, Name, Permit }
import ./transcript { Attempt }

// Two codes are one course if no way of numbering codes can tell them apart without splitting a
// list of equivalents. So equivalence goes both ways, and carries through a shared code.
pub spec fn is_same_course(written: Catalog, a: Str, b: Str) -> Bool {
  a == b or every numbers: Map<Text, Size> {
    if splits_no_list(written, numbers) { numbers.has(a) and numbers.get(a) == numbers.get(b) }
  }
}

pub spec fn splits_no_list(written: Catalog, numbers: Map<Text, Size>) -> Bool {
  every codes in written.equivalents {
    every code in codes {
      numbers.has(code) and numbers.get(code) == numbers.get(codes[0])
    }
  }
}

// This very code is among the courses, or in one of the groups.
pub spec fn is_named(written: Catalog, code: Str, courses: [Name], groups: [Name]) -> Bool {
  (any each in courses { each == code }) or any name in groups {
    written.groups.get(name) is some(members) and any each in members { each == code }
  }
}

// The code, or one of its equivalents, is among the courses or in one of the groups.
pub spec fn is_listed(written: Catalog, code: Str, courses: [Name], groups: [Name]) -> Bool {
  any named: Text {
    is_named(written, named, courses, groups) and is_same_course(written, named, code)
  }
}

// The permit holds the course, and one of the requirements that it names lists the course.
pub spec fn applies(written: Catalog, permit: Permit, code: Str) -> Bool {
  is_listed(written, code, permit.courses, permit.groups)
    and any requirement in written.requirements {
      permit.requirements.has(requirement.name)
        and is_listed(written, code, requirement.courses, requirement.groups)
    }
}

// The permit with this index applies to the course, and names the requirement with that index. That
// requirement needn't be the one that lists the course.
pub spec fn applies_in(written: Catalog, index: Int, code: Str, requirement: Int) -> Bool {
  written.double_counting.get(index) is some(permit)
    and written.requirements.get(requirement) is some(named)
    and permit.requirements.has(named.name)
    and applies(written, permit, code)
}

// ---- What a catalog has to make plain ----

// No two permits that apply to one course name the same requirement.
pub spec fn keeps_permits_apart(written: Catalog) -> Bool {
  every code: Text {
    every requirement: Size {
      every a: Size {
        every b: Size {
          if applies_in(written, a, code, requirement)
              and applies_in(written, b, code, requirement) {
            a == b
          }
        }
      }
    }
  }
}

pub spec fn names_only_requirements(written: Catalog, permit: Permit) -> Bool {
  every name in permit.requirements {
    any each in written.requirements { each.name == name }
  }
}

pub spec fn is_unambiguous(permit: Permit) -> Bool {
  permit.only_one or every name in permit.requirements { name == permit.requirements[0] }
}

// Each code in the permit's `courses` is listed by a requirement that it names.
pub spec fn applies_to_each_course(written: Catalog, permit: Permit) -> Bool {
  every code in permit.courses { applies(written, permit, code) }
}

// For each course that has equivalents, one list holds every code that requirements list it under.
pub spec fn merges_only_on_purpose(written: Catalog) -> Bool {
  every codes in written.equivalents {
    every course in codes {
      any list in written.equivalents { holds_each_listed_code(written, list, course) }
    }
  }
}

pub spec fn holds_each_listed_code(written: Catalog, codes: [Name], course: Str) -> Bool {
  every code: Text {
    if is_in_a_requirement(written, code) and is_same_course(written, course, code) {
      any each in codes { each == code }
    }
  }
}

// A requirement lists this very code, directly or through a group.
pub spec fn is_in_a_requirement(written: Catalog, code: Str) -> Bool {
  any each in written.requirements { is_named(written, code, each.courses, each.groups) }
}

// ---- What the catalog allows ----

// An attempt in one of the places of the requirement with that index.
pub data Seat { attempt: Attempt, requirement: Size }

pub spec fn allows(written: Catalog, transcript: [Attempt], seats: [Seat]) -> Bool {
  (every seat in seats { transcript.has(seat.attempt) and accepts(written, seat) })
    and (every second in 0..seats.size {
      every first in 0..second { may_both_count(written, seats[first], seats[second]) }
    })
    and keeps_limit(seats.count(seat => seat.attempt.is_transfer), written.max_transfer_places)
    and every index, requirement in written.requirements {
      seats_in(seats, index) <= requirement.places
        and keeps_limit(
          seats.count(seat => seat.requirement == index and seat.attempt.is_transfer),
          requirement.max_transfer_places,
        )
    }
}

pub spec fn accepts(written: Catalog, seat: Seat) -> Bool {
  requirement = written.requirements.get(seat.requirement) else return false
  grade = seat.attempt.grade
  (is_listed(written, seat.attempt.course, requirement.courses, requirement.groups)
      or seat.attempt.approved_for == requirement.name)
    and grade.is_at_least(written.min_grade, written.pass_counts_as)
    and grade.is_at_least(requirement.min_grade, written.pass_counts_as)
    and (not seat.attempt.is_transfer
      or grade.is_at_least(written.min_transfer_grade, written.pass_counts_as))
}

// Two seats of one course need a permit that just one of them uses, whichever attempts they are.
pub spec fn may_both_count(written: Catalog, a: Seat, b: Seat) -> Bool {
  not is_same_course(written, a.attempt.course, b.attempt.course) or any index: Size {
    uses_permit(written, a, index) != uses_permit(written, b, index)
  }
}

pub spec fn uses_permit(written: Catalog, seat: Seat, index: Int) -> Bool {
  applies_in(written, index, seat.attempt.course, seat.requirement)
}

pub spec fn fills_every_place(written: Catalog, seats: [Seat]) -> Bool {
  every index, requirement in written.requirements { seats_in(seats, index) == requirement.places }
}

pub spec fn seats_in(seats: [Seat], requirement: Int) -> Int {
  seats.count(seat => seat.requirement == requirement)
}

spec fn keeps_limit(count: Int, limit: u32?) -> Bool {
  if limit is some(most) { count <= most } else { true }
}
