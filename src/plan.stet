// Plans the courses that finish a degree, or that come as close as any could.

import json { Json }
import ./assignment { best_assignment }
import ./audit { Report, audit }
import ./bounds { covers, fills_at_most, is_as_good, weaker_fills_no_more }
import ./catalog { Catalog }
import ./placement { Placement, is_allowed }
import ./source { Name }
import ./steps { Kind, Options, Step, could_become, is_open, possible_steps, with_steps }
import ./transcript { Attempt, Letter, in_standard_order, just_below }
import ./trimming { lower_grades, needed_steps }

pub data Plan {
  is_complete: Bool,
  steps: List<PlannedStep>,
  // The audit of the transcript with each step added, at its minimum grade.
  report: Report,
}

pub data PlannedStep {
  kind: Kind,
  course: Name,
  min_grade: Letter,
  is_transfer: Bool,
  // Only a `finish` step can have an approval.
  approved_for: Text,
  // The names of those that it fills in the plan's report.
  requirements: List<Text>,
}

pub Plan is Json

pub fn PlannedStep.attempt(self) -> Attempt {
  Attempt {
    course: @course,
    grade: @min_grade,
    is_transfer: @is_transfer,
    approved_for: @approved_for,
  }
}

pub fn plan(catalog: Catalog, transcript: [Attempt], options: Options) -> Plan {
  claim every step in result.steps { is_open(catalog, transcript, options, step.attempt()) }
  claim result.is_borne_out(catalog, transcript)
  claim has_nothing_to_spare(catalog, transcript, result.steps, result.report.filled)
  claim every later: List<Attempt> {
    if could_become(catalog, transcript, options, later) {
      fills_at_most(catalog, later, result.report.filled)
    }
  }

  attempts = in_standard_order(transcript)
  possible = possible_steps(catalog, attempts, options.in_standard_order())
  made = plan_from(catalog, attempts, possible)

  prove every later: List<Attempt> {
    if could_become(catalog, transcript, options, later) {
      fills_at_most(catalog, later, made.report.filled)
    }
  } by {
    weaker_fills_no_more(
      catalog,
      attempts + possible.map(step => step.attempt),
      later,
      made.report.filled,
    )
  }

  prove every way: List<Placement> {
    if is_allowed(catalog, made.added_to(attempts), way) {
      is_allowed(catalog, made.added_to(transcript), way)
    }
  }

  made
}

// The trimming isn't proved, so its answer is checked.
fn plan_from(catalog: Catalog, attempts: [Attempt], possible: [Step]) -> Plan {
  claim every step in result.steps {
    any each in possible {
      step.course == each.attempt.course
        and step.is_transfer == each.attempt.is_transfer
        and step.approved_for == each.attempt.approved_for
    }
  }

  claim result.is_borne_out(catalog, attempts)
  claim has_nothing_to_spare(catalog, attempts, result.steps, result.report.filled)
  claim fills_at_most(catalog, attempts + possible.map(step => step.attempt), result.report.filled)

  goal = best_assignment(catalog, with_steps(attempts, possible)).size
  var needed = needed_steps(catalog, attempts, possible, goal)
  lower_grades(catalog, attempts, edit needed, goal)

  planned = with_steps(attempts, needed)
  report = audit(catalog, planned)
  if report.filled < goal { panic("the plan fell short of its goal") }

  steps = needed.map(step => describe(step, report))
  check_nothing_to_spare(catalog, attempts, steps, report.filled)
  made = Plan { is_complete: report.is_complete, steps, report }

  prove every way: List<Placement> {
    if is_allowed(catalog, planned, way) { is_allowed(catalog, made.added_to(attempts), way) }
  }

  made
}

fn check_nothing_to_spare(
  catalog: Catalog,
  attempts: [Attempt],
  steps: [PlannedStep],
  filled: Int,
) {
  claim has_nothing_to_spare(catalog, attempts, steps, filled)

  for at in 0..steps.size {
    if filled_if_short(catalog, attempts, steps, at) >= filled {
      panic("the plan asked for more than is needed")
    }
  }
}

// The most places that are filled if the step at this index is missed, and the others are just met.
fn filled_if_short(catalog: Catalog, attempts: [Attempt], steps: [PlannedStep], at: Size) -> Size {
  claim every later: List<Attempt> {
    if falls_short(catalog, attempts, steps, at, later) { fills_at_most(catalog, later, result) }
  }

  var added = steps.map(step => step.attempt())
  added[at].grade = just_below(steps[at].min_grade)
  nearest = attempts + added

  filled = best_assignment(catalog, nearest).size
  prove every later: List<Attempt> {
    if covers(catalog, nearest, later) { fills_at_most(catalog, later, filled) }
  } by {
    weaker_fills_no_more(catalog, nearest, later, filled)
  }

  filled
}

// No other attempt is the same as the step's, or the step wouldn't have been needed.
fn describe(step: Step, report: Report) -> PlannedStep {
  claim result.attempt() == Attempt { ..step.attempt, term: "" }

  filled = report.requirements.filter(each => each.filled_by.has(step.attempt))

  PlannedStep {
    kind: step.kind,
    course: step.attempt.course,
    min_grade: step.attempt.grade,
    is_transfer: step.attempt.is_transfer,
    approved_for: step.attempt.approved_for,
    requirements: filled.map(each => each.name),
  }
}

// ---- What a plan promises ----

// Its report shows an allowed assignment of the transcript and the steps, and gives its verdict.
pub spec fn Plan.is_borne_out(self, catalog: Catalog, transcript: [Attempt]) -> Bool {
  @is_complete == @report.is_complete and any way: List<Placement> {
    is_allowed(catalog, @added_to(transcript), way) and @report.shows(catalog, way)
  }
}

pub spec fn Plan.added_to(self, transcript: [Attempt]) -> [Attempt] {
  transcript + @steps.map(step => step.attempt())
}

pub spec fn has_nothing_to_spare(
  catalog: Catalog,
  transcript: [Attempt],
  steps: [PlannedStep],
  filled: Int,
) -> Bool {
  every at in 0..steps.size {
    every later: List<Attempt> {
      if falls_short(catalog, transcript, steps, at, later) {
        fills_at_most(catalog, later, filled - 1)
      }
    }
  }
}

// In the later transcript, the step at this index is left out or has less than its grade, and no
// other step has more than its own.
pub spec fn falls_short(
  catalog: Catalog,
  transcript: [Attempt],
  steps: [PlannedStep],
  at: Int,
  later: [Attempt],
) -> Bool {
  every attempt in later {
    transcript.has(attempt) or any index, step in steps {
      is_as_good(catalog, step.attempt(), attempt)
        and (index != at or not attempt.grade.is_at_least(step.min_grade, catalog.pass_counts_as))
    }
  }
}
