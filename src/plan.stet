// Plans the courses that finish a degree, or that come as close as any could.

import json { Json }
import ./assignment { best_assignment }
import ./audit { Report, audit }
import ./catalog { Catalog }
import ./steps { Kind, Options, Step, possible_steps, with_steps }
import ./transcript { Attempt, Grade, in_standard_order }
import ./trimming { lower_grades, needed_steps }

pub data Plan {
  is_complete: Bool,
  steps: List<PlannedStep>,
  // The audit of the transcript with each step added, at its minimum grade.
  report: Report,
}

pub data PlannedStep {
  kind: Kind,
  course: Text,
  min_grade: Grade,
  is_transfer: Bool,
  // The names of those that it fills in the plan's report.
  requirements: List<Text>,
}

pub Plan is Json

pub fn plan(catalog: Catalog, transcript: [Attempt], options: Options) -> Plan {
  attempts = in_standard_order(transcript)
  possible = possible_steps(catalog, attempts, options)
  goal = best_assignment(catalog, with_steps(attempts, possible)).size

  var steps = needed_steps(catalog, attempts, possible, goal)
  lower_grades(catalog, attempts, edit steps, goal)
  report = audit(catalog, with_steps(attempts, steps))

  Plan { is_complete: report.is_complete, steps: steps.map(step => describe(step, report)), report }
}

// No other attempt is the same as the step's, or the step wouldn't have been needed.
fn describe(step: Step, report: Report) -> PlannedStep {
  filled = report.requirements.filter(each => each.filled_by.has(step.attempt))

  PlannedStep {
    kind: step.kind,
    course: step.attempt.course,
    min_grade: step.attempt.grade,
    is_transfer: step.attempt.is_transfer,
    requirements: filled.map(each => each.name),
  }
}
