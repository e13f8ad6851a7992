// Makes small catalogs and transcripts from a few codes, so that the rules often collide.

import random { Rng }
import /src/catalog { Catalog }
import /src/compile { compile }
import /src/flow { propose }
import /src/placement { candidates }
import /src/problem { Problem }
import /src/source { Name, Permit, Requirement }
import /src/transcript { Attempt, Grade, Letter, in_standard_order }
import ./model { Seat }

pub const codes: List<Name> = ["S", "T", "U", "V", "W", "X", "Y", "Z"]

pub data Sample { written: source.Catalog, catalog: Catalog, transcript: List<Attempt> }

// Each test that calls this runs twice: on the sample as it is, and with about half of its
// attempts approved. Some of those name no requirement, and some attempts move to unmentioned
// codes.
pub fn vary_approvals(edit rng: Rng, take drawn: Sample) -> Sample {
  if each(true, false) { return drawn }

  for edit attempt in drawn.transcript {
    if rng.below(4) == 0 { attempt.course = "Q{rng.below(2)}" }
    if rng.below(2) == 0 {
      attempt.approved_for = "R{rng.below(drawn.written.requirements.size + 1)}"
    }
  }

  drawn
}

pub fn sample(edit rng: Rng) -> Sample {
  drawn = unapproved_sample(edit rng)
  vary_approvals(edit rng, drawn)
}

// Each test that calls this runs on both kinds of sample. Catalogs that `compile` refuses are left
// to refusals.tests.
pub fn unapproved_sample(edit rng: Rng) -> Sample {
  is_busy = each(false, true)
  transcript = if is_busy {
    List.filled_by(4 + rng.below(4), _ => passed_attempt(edit rng))
  } else {
    List.filled_by(rng.below(11), _ => any_attempt(edit rng))
  }

  for _ in 0..1000 {
    var written = if is_busy { busy_catalog(edit rng) } else { any_catalog(edit rng) }
    remedy_refusals(edit written)
    catalog = compile(written) catch Problem(_) { continue }
    return Sample { written, catalog, transcript }
  }

  panic("every catalog was refused")
}

// Random catalogs often meet three of the refusals. Each of these rewrites a catalog to avoid one
// of them, and keeps what it allows.
pub type RefusalRemedy = add_only_one | drop_unlisted_courses | join_listed_codes

pub fn RefusalRemedy.apply(self, edit written: source.Catalog) {
  match self {
    :add_only_one => add_only_one(edit written)
    :drop_unlisted_courses => drop_unlisted_courses(edit written)
    :join_listed_codes => join_listed_codes(edit written)
  }
}

pub fn remedy_refusals(edit written: source.Catalog) {
  for remedy in RefusalRemedy.all { remedy.apply(edit written) }
}

fn add_only_one(edit written: source.Catalog) {
  for edit permit in written.double_counting {
    if permit.requirements.size > 1 { permit.only_one = true }
  }
}

fn drop_unlisted_courses(edit written: source.Catalog) {
  written.double_counting = written.double_counting.map(permit => Permit {
    ..permit,
    courses: permit.courses.filter(code => model.applies(written, permit, code)),
  })
}

fn join_listed_codes(edit written: source.Catalog) {
  for merged in model.accidental_merges(written) { written.equivalents.push(merged) }
}

// The flow's assignment, before any course has moved.
pub fn proposed_seats(catalog: Catalog, transcript: [Attempt]) -> List<Seat> {
  propose(catalog, candidates(catalog, in_standard_order(transcript))).chosen
    .map(each => Seat { attempt: each.attempt, requirement: each.requirement })
}

fn passed_attempt(edit rng: Rng) -> Attempt {
  attempt = any_attempt(edit rng)
  Attempt { ..attempt, grade: [Grade.a, :b, :c, :pass][rng.below(4)] }
}

// By chance alone, a course would seldom have two permits, or a code a chain of equivalents.
fn busy_catalog(edit rng: Rng) -> source.Catalog {
  var written = any_catalog(edit rng)
  written.equivalents = List.filled_by(rng.below(5), _ => [any_code(edit rng), any_code(edit rng)])
  written.groups["second"] = any_codes(edit rng, 8)
  written.double_counting = List.filled_by(2, _ => Permit {
    courses: any_codes(edit rng, 3),
    groups: ["second"],
    requirements: [],
  })

  for edit requirement in written.requirements {
    if rng.below(4) > 0 { requirement.groups.push("second") }
    if edit written.double_counting.get(rng.below(3)) is some(permit) {
      permit.requirements.push(requirement.name)
    }
  }

  written
}

pub fn any_attempt(edit rng: Rng) -> Attempt {
  Attempt {
    course: any_code(edit rng),
    grade: Grade.all[rng.below(Grade.all.size)],
    is_transfer: rng.below(2) == 0,
    term: "{rng.below(2)}",
  }
}

pub fn any_catalog(edit rng: Rng) -> source.Catalog {
  requirements = List.filled_by(1 + rng.below(4), index => Requirement {
    name: "R{index}",
    places: u32(1 + rng.below(3)),
    courses: any_codes(edit rng, 6),
    groups: any_groups(edit rng),
    min_grade: any_minimum(edit rng, one_in: 2),
    max_transfer_places: any_limit(edit rng, most: 2),
  })

  permits = List.filled_by(rng.below(3), _ => Permit {
    courses: any_codes(edit rng, 4),
    groups: any_groups(edit rng),
    requirements: requirements.filter(_ => rng.below(2) == 0).map(each => each.name),
  })

  source.Catalog {
    degree: "BS",
    year: 2026,
    min_grade: any_minimum(edit rng, one_in: 6),
    min_transfer_grade: any_minimum(edit rng, one_in: 4),
    pass_counts_as: any_minimum(edit rng, one_in: 1),
    max_transfer_places: any_limit(edit rng, most: 2),
    groups: Map.of_pairs([("group", any_codes(edit rng, 5))]),
    equivalents: List.filled_by(rng.below(3), _ => any_codes(edit rng, 3)),
    requirements,
    double_counting: permits,
  }
}

// What `any_requirement` may draw.
pub data RequirementShape {
  courses: List<Name>,
  most_places: Size,
  most_to_spare: Size,
  min_grades: List<Letter>,
  draw_transfer_limit: fn(edit Rng) -> u32?,
}

// It lists enough different courses to fill its places.
pub fn any_requirement(edit rng: Rng, name: Name, shape: RequirementShape) -> Requirement {
  places = 1 + rng.below(shape.most_places)
  var courses = copy shape.courses
  rng.shuffle(edit courses)
  courses.truncate(places + rng.below(shape.most_to_spare + 1))

  Requirement {
    name,
    places: u32(places),
    courses,
    min_grade: shape.min_grades[rng.below(shape.min_grades.size)],
    max_transfer_places: shape.draw_transfer_limit(edit rng),
  }
}

fn any_code(edit rng: Rng, among: [Name] = codes) -> Name { among[rng.below(among.size)] }

pub fn any_codes(edit rng: Rng, most: Size, among: [Name] = codes) -> List<Name> {
  List.filled_by(rng.below(most + 1), _ => any_code(edit rng, among))
}

fn any_groups(edit rng: Rng) -> List<Name> {
  if rng.below(3) == 0 { ["group"] } else { [] }
}

fn any_minimum(edit rng: Rng, one_in: Size) -> Letter {
  if rng.below(one_in) == 0 { Grade.all[rng.below(12)] } else { :d_minus }
}

pub fn any_limit(edit rng: Rng, most: Size) -> u32? {
  if rng.below(2) == 0 { u32(rng.below(most + 1)) } else { none }
}
