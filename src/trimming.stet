// Trims the possible steps down to what's needed to fill a number of places, the goal.

import ./catalog { Catalog }
import ./flow { can_fill }
import ./numbering { CourseKey }
import ./placement { Placement, candidates }
import ./steps { Step, with_steps }
import ./transcript { Attempt, Grade }

// Returns what's left if each step is dropped, from the worst ranked to the best, whenever the rest
// still reach the goal. More steps never fill fewer places, so a binary search finds each that
// stays.
pub fn needed_steps(
  catalog: Catalog,
  attempts: [Attempt],
  ranked: [Step],
  goal: Size,
) -> List<Step> {
  claim every step in result { ranked.has(step) }

  var undecided = shortlist(catalog, ranked, goal), kept = List<Step>()
  loop {
    certain = candidates(catalog, with_steps(attempts, kept))
    needed = undecided.size.partition_point(count => {
      not can_fill(catalog, certain[..] + undecided[..count].map(each => each.placement), goal)
    })

    if needed == 0 { return kept.reversed() }
    kept.push(ranked[undecided[needed - 1].rank])
    undecided.truncate(needed - 1)
  }
}

// A place that the step of that rank could fill.
type Opening { rank: Size, placement: Placement }

// Lists the openings by rank, but only until a requirement has `goal` different courses at home.
// One of those is free whatever fills the goal's other places, so no worse step is ever needed
// there.
fn shortlist(catalog: Catalog, ranked: [Step], goal: Size) -> List<Opening> {
  var openings = List<Opening>(), at_home = List.filled(catalog.requirements.size, Set<CourseKey>())
  for rank, step in ranked {
    for placement in candidates(catalog, [step.attempt]) {
      edit courses = at_home[placement.requirement]
      if courses.size == goal { continue }
      if not step.attempt.is_transfer { courses.add(placement.ticket.course) }
      openings.push(Opening { rank, placement })
    }
  }

  openings
}

const rising_letters: List<Grade> = Grade.all.filter(grade => grade.rank > 0).reversed()

// Gives each step, from the best ranked to the worst, the lowest letter that still reaches the
// goal.
pub fn lower_grades(catalog: Catalog, attempts: [Attempt], edit steps: List<Step>, goal: Size) {
  claim steps.size == old steps.size
  claim every at, step in steps {
    step.attempt == Attempt { ..(old steps)[at].attempt, grade: step.attempt.grade }
  }

  for at in 0..steps.size {
    var trial = with_steps(attempts, steps)
    lowest = rising_letters.partition_point(letter => {
      trial[attempts.size + at].grade = letter
      not can_fill(catalog, candidates(catalog, trial), goal)
    })

    steps[at].attempt.grade = rising_letters[lowest]
  }
}
