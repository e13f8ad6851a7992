// What the records service knows of a student. A transcript is a list of attempts, in any order.

import json { Json }
import ./source { Name }

// The passing grades come first, from best to worst. Only a passing letter has a rank, since the
// catalog says which letter a P is worth.
pub table Grade | mark: Str | rank: Int {
  a_plus        | "A+"      | 12
  a             | "A"       | 11
  a_minus       | "A-"      | 10
  b_plus        | "B+"      | 9
  b             | "B"       | 8
  b_minus       | "B-"      | 7
  c_plus        | "C+"      | 6
  c             | "C"       | 5
  c_minus       | "C-"      | 4
  d_plus        | "D+"      | 3
  d             | "D"       | 2
  d_minus       | "D-"      | 1
  pass          | "P"       | 0
  f             | "F"       | 0
  no_pass       | "NP"      | 0
  withdrawn     | "W"       | 0
  incomplete    | "I"       | 0
  in_progress   | "IP"      | 0
}

pub Grade is Shown {
  fn text(self) -> Text { @mark }
}

pub Grade is FromText {
  misfit = "must be a letter from A+ to D-, or F, P, NP, W, I or IP"

  fn read(text: Str) -> Grade? { Grade.all.first_where(grade => grade.mark == text) }
}

pub fn Grade.is_passing(self) -> Bool { @rank > 0 or self == :pass }

// This goes by the table's order, and the code by its ranks, so a slip in either fails a proof.
pub spec fn Grade.is_at_least(self, minimum: Grade, pass_counts_as: Grade) -> Bool {
  Int(if self == :pass { pass_counts_as } else { self }) <= Int(minimum)
}

// A grade that a catalog can ask for.
pub type Letter = Grade where it.rank > 0, "must be a letter from A+ to D-"

// The best grade that misses this minimum.
pub fn just_below(minimum: Letter) -> Grade {
  if minimum == :d_minus { :f } else { Grade.all[Int(minimum) + 1] }
}

// One time that the student took a course. The term is only a label, which the report repeats.
pub data Attempt {
  course: Name,
  grade: Grade,
  is_transfer: Bool = false,
  term: Text = "",
  // The name of a requirement that an advisor has let this attempt fill, or empty if there's none.
  approved_for: Text = "",
}

pub Attempt is Json

pub fn Attempt.is_approved_for(self, requirement: Str) -> Bool {
  not @approved_for.is_empty() and @approved_for == requirement
}

// Sorts the best grades first, so that a course's best attempt leads, whichever code it has.
pub fn in_standard_order(transcript: [Attempt]) -> List<Attempt> {
  claim is_permutation(result, transcript)

  transcript.sorted_by(each => each.standard_key())
}

// This holds every field, so that nothing of the given order survives a sort.
pub fn Attempt.standard_key(self) -> (Int, Str, Bool, Str, Str) {
  (Int(@grade), @course[..], @is_transfer, @term[..], @approved_for[..])
}
