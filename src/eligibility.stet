// Whether a requirement would take an attempt, going by its course, its approval and its grade.

import ./catalog { Catalog, Requirement }
import ./numbering { CourseKey }
import ./transcript { Attempt }

pub spec fn is_listed_or_approved(
  catalog: Catalog,
  attempt: Attempt,
  requirement: Requirement,
) -> Bool {
  (catalog.course_of(attempt.course) is some(course) and requirement.courses.has(course))
    or (attempt.approved_for != "" and attempt.approved_for == requirement.name)
}

// Whether this attempt could count in that requirement, if its grade were good enough.
// The caller passes the attempt's key, since looking it up for each requirement is slow.
pub fn is_eligible(
  catalog: Catalog,
  attempt: Attempt,
  key: CourseKey,
  requirement: Requirement,
) -> Bool {
  proved require key == catalog.key_of(attempt.course)
  claim result == is_listed_or_approved(catalog, attempt, requirement)

  attempt.is_approved_for(requirement.name)
    or (key is :numbered(course) and requirement.courses.has(course))
}

pub spec fn could_count(catalog: Catalog, attempt: Attempt) -> Bool {
  any requirement in catalog.requirements { is_listed_or_approved(catalog, attempt, requirement) }
}

pub fn is_eligible_anywhere(catalog: Catalog, attempt: Attempt) -> Bool {
  claim result == could_count(catalog, attempt)

  key = catalog.key_of(attempt.course)
  catalog.requirements.any(each => is_eligible(catalog, attempt, key, each))
}

pub spec fn is_good_enough(catalog: Catalog, attempt: Attempt, requirement: Requirement) -> Bool {
  attempt.grade.is_at_least(requirement.min_grade, catalog.pass_counts_as)
    and (not attempt.is_transfer
      or attempt.grade.is_at_least(catalog.min_transfer_grade, catalog.pass_counts_as))
}

// Whether this attempt's grade is good enough for that requirement.
pub fn meets_minimum(catalog: Catalog, attempt: Attempt, requirement: Requirement) -> Bool {
  claim result == is_good_enough(catalog, attempt, requirement)

  // A course that was failed, dropped or left unfinished never counts.
  claim if result {
    attempt.grade is not :f | :no_pass | :withdrawn | :incomplete | :in_progress
  }

  rank = if attempt.grade == :pass { catalog.pass_counts_as.rank } else { attempt.grade.rank }
  rank >= requirement.min_grade.rank
    and (not attempt.is_transfer or rank >= catalog.min_transfer_grade.rank)
}
