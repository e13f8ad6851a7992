// Plans the courses that finish a degree, or that come as close as any could.

import json { Json }
import ./assignment { best_assignment }
import ./audit { Report, audit }
import ./bounds { covers, fills_at_most, weaker_fills_no_more }
import ./catalog { Catalog }
import ./placement { Placement, is_allowed }
import ./steps { Kind, Options, Step, is_open, could_become, possible_steps, with_steps }
import ./transcript { Attempt, Grade, in_standard_order }
import ./trimming { lower_grades, needed_steps }

pub data Plan {
  is_complete: Bool,
  steps: List<PlannedStep>,
  // The audit of the transcript with each step added, at its minimum grade.
  report: Report,
}

pub data PlannedStep {
  kind: Kind,
  course: Text,
  min_grade: Grade,
  is_transfer: Bool,
  // The names of those that it fills in the plan's report.
  requirements: List<Text>,
}

pub Plan is Json

pub fn plan(catalog: Catalog, transcript: [Attempt], options: Options) -> Plan {
  claim every step in result.steps { is_open(catalog, transcript, options, step.attempt()) }
  claim result.is_complete == result.report.is_complete
  claim any way: List<Placement> {
    is_allowed(catalog, result.added_to(transcript), way) and result.report.shows(catalog, way)
  }

  claim every later: List<Attempt> {
    if could_become(catalog, transcript, options, later) {
      fills_at_most(catalog, later, result.report.filled)
    }
  }

  attempts = in_standard_order(transcript)
  possible = possible_steps(catalog, attempts, options)
  everything = with_steps(attempts, possible)
  goal = best_assignment(catalog, everything).size

  var steps = needed_steps(catalog, attempts, possible, goal)
  lower_grades(catalog, attempts, edit steps, goal)
  planned = with_steps(attempts, steps)
  report = audit(catalog, planned)
  if report.filled < goal { panic("the plan fell short of its goal") }

  prove every later: List<Attempt> {
    if could_become(catalog, transcript, options, later) { fills_at_most(catalog, later, goal) }
  } by {
    weaker_fills_no_more(catalog, everything, later, goal)
  }

  made = Plan {
    is_complete: report.is_complete,
    steps: steps.map(step => describe(step, report)),
    report,
  }

  prove every at, step in steps { made.steps[at].attempt() == step.attempt }
  prove every each in planned { made.added_to(transcript).has(each) }
  prove every way: List<Placement> {
    if is_allowed(catalog, planned, way) { is_allowed(catalog, made.added_to(transcript), way) }
  }

  made
}

// No other attempt is the same as the step's, or the step wouldn't have been needed.
fn describe(step: Step, report: Report) -> PlannedStep {
  claim result.attempt() == Attempt { ..step.attempt, term: "" }

  filled = report.requirements.filter(each => each.filled_by.has(step.attempt))

  PlannedStep {
    kind: step.kind,
    course: step.attempt.course,
    min_grade: step.attempt.grade,
    is_transfer: step.attempt.is_transfer,
    requirements: filled.map(each => each.name),
  }
}

pub spec fn PlannedStep.attempt(self) -> Attempt {
  Attempt { course: @course, grade: @min_grade, is_transfer: @is_transfer }
}

pub spec fn Plan.added_to(self, transcript: [Attempt]) -> [Attempt] {
  transcript + @steps.map(step => step.attempt())
}
