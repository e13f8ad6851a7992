// Trims the possible steps down to what's needed to fill a number of places, the goal.

import ./catalog { Catalog }
import ./flow { can_fill }
import ./placement { candidates }
import ./steps { Step, with_steps }
import ./transcript { Attempt, Grade }

// Drops each step, from the worst ranked to the best, if those left still reach the goal.
pub fn needed_steps(
  catalog: Catalog,
  attempts: [Attempt],
  ranked: [Step],
  goal: Size,
) -> List<Step> {
  var kept = List<Step>()
  for at, step in reverse ranked {
    if not reaches(catalog, with_steps(attempts, ranked[..at] + kept[..]), goal) {
      kept.insert(0, step)
    }
  }

  kept
}

const rising_letters: List<Grade> = Grade.all.filter(grade => grade.rank > 0).reversed()

// Gives each step, from the best ranked to the worst, the lowest letter that still reaches the
// goal.
pub fn lower_grades(catalog: Catalog, attempts: [Attempt], edit steps: List<Step>, goal: Size) {
  for at in 0..steps.size {
    lowest = rising_letters.partition_point(letter => {
      steps[at].attempt.grade = letter
      not reaches(catalog, with_steps(attempts, steps), goal)
    })

    steps[at].attempt.grade = rising_letters[lowest]
  }
}

fn reaches(catalog: Catalog, attempts: [Attempt], goal: Size) -> Bool {
  can_fill(catalog, candidates(catalog, attempts), goal)
}
