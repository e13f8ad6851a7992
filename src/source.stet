// One catalog year of one degree, as the registrar writes it.

import json { Json }
import ./transcript { Letter }

pub type Name = Text where not it.is_blank(), "can't be blank"
pub type Places = u32 where it >= 1

pub data Catalog {
  degree: Name,
  year: Int,
  // Where several minimum grades apply to an attempt, it has to meet them all.
  min_grade: Letter = :d_minus,
  min_transfer_grade: Letter = :d_minus,
  pass_counts_as: Letter = :d_minus,
  max_transfer_places: u32?,
  groups: Map<Name, List<Name>> = Map(),
  // Each list has codes that stand for one course. Lists that have a code in common are joined.
  equivalents: List<List<Name>> = [],
  requirements: List<Requirement>,
  double_counting: List<Permit> = [],
}

// Asks for `places` different courses, out of its own and those of its groups.
pub data Requirement {
  name: Name,
  places: Places,
  courses: List<Name> = [],
  groups: List<Name> = [],
  min_grade: Letter = :d_minus,
  max_transfer_places: u32?,
}

// Lets each of these courses fill one place among these requirements, besides any that it fills
// elsewhere.
pub data Permit {
  courses: List<Name> = [],
  groups: List<Name> = [],
  requirements: List<Name>,
  // Naming several requirements reads as "counts for each", so the registrar has to confirm that it
  // doesn't.
  only_one: Bool = false,
}

// A null would otherwise be read as a field that was left out, and so would lift a transfer limit.
pub Catalog is Json { null_is_none = false }
pub Requirement is Json { null_is_none = false }
