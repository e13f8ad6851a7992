// A slow audit that tries every assignment. It reads the catalog as it was written, and calls none
// of the library's code.

import /src/audit { Report }
import /src/source { Catalog, Name, Permit, Requirement }
import /src/transcript { Attempt, Grade }

pub data Seat { attempt: Attempt, requirement: Size }

pub fn seats_in(report: Report) -> List<Seat> {
  var seats = List<Seat>()
  for requirement, progress in report.requirements {
    for attempt in progress.filled_by { seats.push(Seat { attempt, requirement }) }
  }

  seats
}

const letters: List<Text> = ["D-", "D", "D+", "C-", "C", "C+", "B-", "B", "B+", "A-", "A", "A+"]

fn is_at_least(catalog: Catalog, grade: Grade, minimum: Grade) -> Bool {
  letter = if grade == :pass { catalog.pass_counts_as.mark } else { grade.mark }
  letters.find(letter) is some(earned) and letters[..earned + 1].has(minimum.mark)
}

pub fn equivalents_of(catalog: Catalog, code: Str) -> List<Text> {
  var found: List<Text> = [code]
  for _ in catalog.equivalents {
    for codes in catalog.equivalents {
      if not codes.any(each => found.has(each)) { continue }
      for each in codes { found.push_unique(each) }
    }
  }

  found
}

pub fn is_listed(catalog: Catalog, code: Str, courses: [Text], groups: [Text]) -> Bool {
  equivalents_of(catalog, code).any(each => {
    courses.has(each)
      or catalog.groups.any(
        (name, members) => groups.has(name) and members.any(member => member == each)
      )
  })
}

// For each course that requirements list under several codes that no one list holds, those codes.
pub fn accidental_merges(catalog: Catalog) -> List<List<Name>> {
  var listed = List<Name>()
  for requirement in catalog.requirements {
    members = requirement.groups.flat_map(name => catalog.groups.get(name) else [])
    for code in requirement.courses + members { listed.push_unique(code) }
  }

  var merges = List<List<Name>>()
  for code in listed {
    equivalents = equivalents_of(catalog, code)
    merged = listed.filter(each => equivalents.has(each))
    if merged.size >= 2
        and not catalog.equivalents.any(codes => merged.all(each => codes.has(each))) {
      merges.push_unique(merged)
    }
  }

  merges
}

pub fn is_eligible(catalog: Catalog, attempt: Attempt, requirement: Requirement) -> Bool {
  attempt.approved_for == requirement.name
    or is_listed(catalog, attempt.course, requirement.courses, requirement.groups)
}

fn is_accepted(catalog: Catalog, seat: Seat) -> Bool {
  requirement = catalog.requirements[seat.requirement]
  grade = seat.attempt.grade
  is_eligible(catalog, seat.attempt, requirement)
    and is_at_least(catalog, grade, catalog.min_grade)
    and is_at_least(catalog, grade, requirement.min_grade)
    and (not seat.attempt.is_transfer or is_at_least(catalog, grade, catalog.min_transfer_grade))
}

// The permit holds the course, and one of the requirements that it names lists the course.
pub fn applies(catalog: Catalog, permit: Permit, code: Str) -> Bool {
  is_listed(catalog, code, permit.courses, permit.groups)
    and catalog.requirements.any(
      each => permit.requirements.has(each.name)
        and is_listed(catalog, code, each.courses, each.groups)
    )
}

// The indexes of the permits that apply to the course and name the requirement.
pub fn permits_for(catalog: Catalog, code: Str, requirement: Name) -> List<Int> {
  var found = List<Int>()
  for index, permit in catalog.double_counting {
    if permit.requirements.has(requirement) and applies(catalog, permit, code) { found.push(index) }
  }

  found
}

fn permits_of(catalog: Catalog, seat: Seat) -> List<Int> {
  permits_for(catalog, seat.attempt.course, catalog.requirements[seat.requirement].name)
}

pub fn can_add(catalog: Catalog, seats: [Seat], seat: Seat) -> Bool {
  requirement = catalog.requirements[seat.requirement]
  neighbors = seats.filter(each => each.requirement == seat.requirement)
  if neighbors.size == requirement.places or not is_accepted(catalog, seat) { return false }

  if seat.attempt.is_transfer {
    if has_reached(neighbors, requirement.max_transfer_places) { return false }
    if has_reached(seats, catalog.max_transfer_places) { return false }
  }

  codes = equivalents_of(catalog, seat.attempt.course)
  not seats.any(
    each => codes.has(each.attempt.course)
      and permits_of(catalog, each) == permits_of(catalog, seat)
  )
}

fn has_reached(seats: [Seat], transfer_limit: u32?) -> Bool {
  transfer_limit is some(limit) and seats.count(each => each.attempt.is_transfer) == limit
}

// How good an assignment is. `to_spare` has a number for each place that's filled, least first: how
// many more courses its requirement lists than it needs.
pub data Merit { filled: Int, transfers: Int, to_spare: List<Int> }

fn Merit.is_better_than(self, other: Merit) -> Bool {
  if @filled != other.filled { return @filled > other.filled }
  if @transfers != other.transfers { return @transfers < other.transfers }
  @to_spare < other.to_spare
}

pub fn merit_of(catalog: Catalog, seats: [Seat]) -> Merit {
  Merit {
    filled: seats.size,
    transfers: seats.count(seat => seat.attempt.is_transfer),
    to_spare: seats.map(seat => to_spare(catalog, catalog.requirements[seat.requirement])).sorted(),
  }
}

fn to_spare(catalog: Catalog, requirement: Requirement) -> Int {
  courses_of(catalog, requirement).size - requirement.places
}

// Each of the requirement's courses once, under the code that it first lists.
pub fn courses_of(catalog: Catalog, requirement: Requirement) -> List<Text> {
  var found = List<Text>()
  for code in requirement.courses + requirement.groups.flat_map(name => catalog.groups[name]) {
    if not equivalents_of(catalog, code).any(each => found.has(each)) { found.push(code) }
  }

  found
}

// Every seat that would be allowed if it were the only one, apart from the transfer limits.
pub fn candidates_for(catalog: Catalog, transcript: [Attempt]) -> List<Seat> {
  var candidates = List<Seat>()
  for attempt in transcript {
    for requirement in 0..catalog.requirements.size {
      candidates.push(Seat { attempt, requirement })
    }
  }

  candidates.filter(seat => is_accepted(catalog, seat))
}

pub fn best_merit(catalog: Catalog, transcript: [Attempt]) -> Merit {
  best_merit_from(catalog, [], candidates_for(catalog, transcript))
}

fn best_merit_from(catalog: Catalog, taken: [Seat], candidates: [Seat]) -> Merit {
  var best = merit_of(catalog, taken)
  for index, seat in candidates {
    if not can_add(catalog, taken, seat) { continue }
    merit = best_merit_from(catalog, taken + [seat], candidates[index + 1..])
    if merit.is_better_than(best) { best = merit }
  }

  best
}

// What the seats could become if one course left its place for one with fewer courses to spare, or
// left one that takes it only by approval for one that lists it and has as many to spare.
pub fn after_one_move(catalog: Catalog, candidates: [Seat], seats: [Seat]) -> List<List<Seat>> {
  spare = catalog.requirements.map(each => to_spare(catalog, each))
  var outcomes = List<List<Seat>>()
  for index, seat in seats {
    others = seats[..index] + seats[index + 1..]
    codes = equivalents_of(catalog, seat.attempt.course)
    for candidate in candidates {
      if not codes.has(candidate.attempt.course) { continue }
      is_earlier = if spare[candidate.requirement] == spare[seat.requirement] {
        needs_approval(catalog, seat) and not needs_approval(catalog, candidate)
      } else {
        spare[candidate.requirement] < spare[seat.requirement]
      }

      if is_earlier and can_add(catalog, others, candidate) { outcomes.push(others + [candidate]) }
    }
  }

  outcomes
}

fn needs_approval(catalog: Catalog, seat: Seat) -> Bool {
  requirement = catalog.requirements[seat.requirement]
  not is_listed(catalog, seat.attempt.course, requirement.courses, requirement.groups)
}

// Every way that the seats could end up, if courses moved in any order until none could.
pub fn after_all_moves(catalog: Catalog, transcript: [Attempt], seats: [Seat]) -> List<Set<Seat>> {
  candidates = Set.of(candidates_for(catalog, transcript)).keys()
  var pending: List<List<Seat>> = [copy seats]
  var seen = Set<List<Seat>>()
  var endings = List<Set<Seat>>()
  while pending.pop() is some(current) {
    if not seen.add(candidates.filter(each => current.has(each))) { continue }
    outcomes = after_one_move(catalog, candidates, current)
    if outcomes.is_empty() { endings.push(Set.of(current)) }
    pending.extend(outcomes)
  }

  endings
}
