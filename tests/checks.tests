// What every check does, whatever kind of function it's given.

import sim
import tasks
import ../textpos {
  BadSample, Convention, Job, Observation, check_line_column, check_search, check_span, make_probes,
  make_probes_with,
}
import ../src/awkward { AwkwardSample, OwnCharacters }
import ../src/helpers { ProbeStep, bytes, cat_probes, check_as, text_before_match, utf16 }
import ../src/model
import ../src/probes as probing

test "only the wrong answers are listed as wrong" {
  report = check_search(cat_probes(), utf16, probe => text_before_match(probe).char_count())
  wrong = report.wrong_answers().filter_map(observation => observation.probe.insertion)
  expect report.observations.size == 45
  expect wrong.map(each => (each.placement.name, each.character?.name else "own")) == [
    ("text_start", "emoji"),
    ("text_start", "flag"),
    ("text_start", "joined_emoji"),
    ("before", "emoji"),
    ("before", "flag"),
    ("before", "joined_emoji"),
  ]
}

test "one answer that a convention doesn't predict rules it out" {
  probes = cat_probes()
  odd = probes[each(0..45)]
  report = check_search(probes, utf16, probe => if probe == odd { none } else { probe.start.bytes })
  expect not report.passed() and report.diagnoses.is_empty()
}

test "diagnoses that the probes can't tell apart are all listed" {
  probes = cat_probes().filter(probe => probe.insertion?.character == :emoji)
  report = check_search(probes, utf16, probe => probe.start.code_points)
  expect report.diagnoses.map(each => (each.unit.name, each.line_endings.name)) == [
    ("code_points", "as_written"),
    ("code_points", "to_lf"),
    ("code_points", "to_crlf"),
    ("code_points", "removed"),
    ("code_points", "cr_removed"),
    ("graphemes", "as_written"),
    ("graphemes", "removed"),
    ("graphemes", "cr_removed"),
  ]
}

test "a wrong answer to the last of many probes fails the check" {
  probes = make_probes(["a [b] ".repeat(50)])
  last = probes[probes.size - 1]
  report =
    check_search(probes, bytes, probe => probe.start.bytes + if probe == last { 1 } else { 0 })
  expect report.observations.size == 50 * 45 and not report.passed()
}

test "checking with no probes panics" {
  sim.allow_panics(1)
  expect tasks.isolated(() => check_search([], bytes, _ => none).passed()) fails tasks.StopReport {
    ..,
  }
}

test "giving no answer for a span or a column is wrong" {
  probes = cat_probes()
  (report, asked) = each(
    (check_span(probes, utf16, _ => none), 45),
    (check_line_column(probes, utf16, _ => none), 55),
  )

  expect report.wrong_answers().size == asked and report.diagnoses.is_empty()
}

data Unavailable {}

test "the function's own failure reaches the caller" {
  expect check_search(cat_probes(), utf16, _ => fail Unavailable {}) fails Unavailable {}
}

test "a function that follows any convention passes, or has it among its diagnoses" (
  sample: AwkwardSample,
  own: OwnCharacters,
  job: Job,
  claimed: Convention,
  actual: Convention,
) {
  set_time_limit(120s)
  probes = make_probes_with([sample.marked()], awkward.texts(own)) catch BadSample(_) { return }
  expect check_as(job, probes, actual, actual).passed()
  report = check_as(job, probes, claimed, actual)
  expect report.passed() or report.diagnoses.has(job.simplest(actual))
}

test "a report records each question that was asked, and its answer" (
  sample: AwkwardSample,
  own: OwnCharacters,
  claimed: Convention,
  actual: Convention,
) {
  set_time_limit(120s)
  job = each(Job.all)
  probes = make_probes_with([sample.marked()], awkward.texts(own)) catch BadSample(_) { return }
  report = check_as(job, probes, claimed, actual)
  expect report.job == job and report.claimed == claimed

  // src/probes.tests compares each extra probe with a model.
  asked = probes.flat_map(probe => {
    extra = if job is :line_column { probing.with_crlf_after_character(probe) } else { none }
    if extra is some(made) { [probe, made] } else { [probe] }
  })

  expect report.observations == asked.flat_map(probe => {
    model.questions_for(job, claimed, probe).map(question => {
      Observation {
        probe: Frozen.of(probe),
        question,
        answer: model.answer(actual, probe, question),
      }
    })
  })
}

test "a report's verdict and diagnoses are the model's" (
  sample: AwkwardSample,
  own: OwnCharacters,
  job: Job,
  claimed: Convention,
  actual: Convention,
  step: ProbeStep,
) {
  set_time_limit(120s)
  probes = (make_probes_with([sample.marked()], awkward.texts(own)) catch BadSample(_) {
    return
  }).chunks(step).map(run => run[0])

  report = check_as(job, probes, claimed, actual)
  wrong = report.observations.filter(observation => not model.predicts(claimed, observation))
  expect report.wrong_answers() == wrong
  expect report.passed() == wrong.is_empty()
  expect report.diagnoses == job.suspects().filter(suspect => {
    not wrong.is_empty() and report.observations.all(each => model.predicts(suspect, each))
  })
}
