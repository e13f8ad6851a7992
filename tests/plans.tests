// Tries the rules for plans in NOTES.md on many small catalogs and transcripts.

import random { Rng }
import /src/audit { audit }
import /src/plan { plan }
import /src/steps { Options, Step }
import /src/transcript { Attempt, Grade }
import ./plan_model { attempt_for, places_filled, planned_steps }
import ./samples { Sample, any_attempt, any_codes, codes, unapproved_sample, vary_approvals }
import ./model

// By chance alone, few attempts would be unfinished.
fn student(edit rng: Rng) -> Sample {
  var drawn = unapproved_sample(edit rng)
  drawn.transcript.truncate(rng.below(11))
  for _ in 0..rng.below(4) {
    attempt = any_attempt(edit rng)
    drawn.transcript.push(Attempt {
      ..attempt,
      grade: [Grade.in_progress, :incomplete][rng.below(2)],
    })
  }

  vary_approvals(edit rng, drawn)
}

fn any_options(edit rng: Rng) -> Options {
  among = codes + ["UNKNOWN"]
  Options {
    offered: if rng.below(2) == 0 { any_codes(edit rng, 10, among) } else { none },
    wishes: any_codes(edit rng, 4, among),
  }
}

test "a plan has the model's steps, and the audit that they lead to" {
  var rng = random.new(each(0..1000))
  drawn = student(edit rng)
  options = any_options(edit rng)
  made = plan(drawn.catalog, drawn.transcript, options)

  expect made.steps.map(step => Step { kind: step.kind, attempt: attempt_for(step) })
    == planned_steps(drawn, options)
  expect made.report == audit(drawn.catalog, drawn.transcript + made.steps.map(attempt_for))
  expect made.is_complete == made.report.is_complete

  for step in made.steps {
    seats = model.seats_in(made.report).filter(seat => seat.attempt == attempt_for(step))
    expect not seats.is_empty() and not drawn.transcript.has(attempt_for(step))
    expect step.requirements == seats.map(seat => "R{seat.requirement}")
  }
}

test "meeting or beating each step's grade fills as many places as any courses could" {
  var rng = random.new(each(0..250))
  drawn = student(edit rng)
  options = any_options(edit rng)
  earned = plan(drawn.catalog, drawn.transcript, options).steps.map(step => {
    Attempt { ..attempt_for(step), grade: Grade.all[rng.below(Int(step.min_grade) + 1)] }
  })

  unfinished = drawn.transcript.filter(each => each.grade is :in_progress | :incomplete)
  offered = options.offered else codes.map(code => "{code}")
  everything = unfinished.map(each => Attempt { ..each, grade: :a_plus })
    + offered.map(course => Attempt { course, grade: :a_plus })
  expect places_filled(drawn, earned) == places_filled(drawn, everything)
}

test "leaving out a step, or getting less than its grade, fills fewer places" {
  var rng = random.new(each(0..250))
  drawn = student(edit rng)
  made = plan(drawn.catalog, drawn.transcript, any_options(edit rng))
  added = made.steps.map(attempt_for)
  for at, attempt in added {
    others = added[..at] + added[at + 1..]
    expect places_filled(drawn, others) < made.report.filled
    for grade in Grade.all.filter(each => 0 < each.rank < attempt.grade.rank) {
      expect places_filled(drawn, others + [Attempt { ..attempt, grade }]) < made.report.filled
    }
  }
}

test "shuffling the transcript and what's offered changes nothing in a plan" {
  var rng = random.new(each(0..250))
  Sample { catalog, transcript, .. } = student(edit rng)
  var options = any_options(edit rng), shuffled = copy transcript
  expected = plan(catalog, transcript, options)

  rng.shuffle(edit shuffled)
  if edit options.offered is some(offered) { rng.shuffle(edit offered) }
  expect plan(catalog, shuffled, options) == expected
}
