// These try the package on functions that are written the way that real ones are.

import sim
import tasks
import ./src/awkward { AwkwardSample, OwnCharacters }
import ./src/helpers { ProbeStep, bytes, cat_probes, check_as, cut_bytes, text_before_match, utf16 }
import ./src/model

test "only the wrong answers are listed as wrong" {
  report = check_search(cat_probes(), utf16, probe => text_before_match(probe).char_count())
  wrong = report.wrong_answers().filter_map(observation => observation.probe.insertion)
  expect report.observations.size == 45
  expect wrong.map(each => (each.placement.name, each.character?.name else "own")) == [
    ("text_start", "emoji"),
    ("text_start", "flag"),
    ("text_start", "joined_emoji"),
    ("before", "emoji"),
    ("before", "flag"),
    ("before", "joined_emoji"),
  ]
}

test "one answer that a convention doesn't predict rules it out" {
  probes = cat_probes()
  odd = probes[each(0..45)]
  report = check_search(probes, utf16, probe => if probe == odd { none } else { probe.start.bytes })
  expect not report.passed() and report.diagnoses.is_empty()
}

test "diagnoses that the probes can't tell apart are all listed" {
  probes = cat_probes().filter(probe => probe.insertion?.character == :emoji)
  report = check_search(probes, utf16, probe => probe.start.code_points)
  expect report.diagnoses.map(each => (each.unit.name, each.line_endings.name)) == [
    ("code_points", "as_written"),
    ("code_points", "to_lf"),
    ("code_points", "to_crlf"),
    ("code_points", "removed"),
    ("code_points", "cr_removed"),
    ("graphemes", "as_written"),
    ("graphemes", "removed"),
    ("graphemes", "cr_removed"),
  ]
}

test "a report says that a function passed" {
  report = check_search(cat_probes(), utf16, probe => probe.start.utf16)
  expect "{report}" == "Passed: 45 of 45 answers are right."
}

test "a report says when nothing explains the answers" {
  report = check_search(cat_probes()[..1], utf16, _ => none)
  expect "{report}".lines() == [
    "Failed: 1 of 1 answers are wrong.",
    "No diagnosis predicts every answer.",
    "For example:",
    `  "the [cat] sat": expected 4, got no answer`,
  ]
}

test "a report lists its diagnoses, some wrong answers and the split characters" {
  probes = cat_probes().filter(probe => probe.insertion?.character != :joined_emoji)
  report = check_highlight(probes, utf16, (text, start, end) => copy text.bytes[start..end])
  expect "{report}".lines() == [
    "Failed: 18 of 41 answers are wrong.",
    "Every answer is predicted if the function:",
    "  - counts bytes, not 16-bit units, and cuts through code points",
    "  - counts bytes, not 16-bit units, and cuts through code points, and refuses a range that's "
      + "outside the text",
    "For example:",
    `  "\u{e9}the [cat] sat" from 5 to 8: expected "cat", got " ca"`,
    `  "\u{8a9e}the [cat] sat" from 5 to 8: expected "cat", got "e c"`,
    `  "\u{1f600}the [cat] sat" from 6 to 9: expected "cat", got "e c"`,
    "Split characters:",
    `  "\u{e9}", inside a code point`,
    `  "\u{8a9e}", inside a code point`,
    `  "\u{1f600}", inside a code point`,
    `  "o\u{308}", inside a code point`,
    `  "\u{1f1ef}\u{1f1f5}", between code points`,
    `  "\u{1f1ef}\u{1f1f5}", inside a code point`,
    `  "\u{2028}", inside a code point`,
  ]
}

test "a report has a row for every diagnosis, with the nearest to the claim first" {
  probes = cat_probes().filter(probe => probe.insertion?.character == :emoji)
  claimed = Convention { ..utf16, line_endings: :removed }
  report = check_search(probes, claimed, probe => probe.start.code_points)
  expect "{report}".lines().filter(line => line.starts_with("  - ")) == [
    "  - counts code points, not 16-bit units",
    "  - counts visible characters, not 16-bit units",
    "  - counts code points, not 16-bit units, and counts line endings as they're written",
    "  - counts code points, not 16-bit units, and converts line endings to LF",
    "  - counts code points, not 16-bit units, and converts line endings to CR LF",
    "  - counts code points, not 16-bit units, and removes every CR",
    "  - counts visible characters, not 16-bit units, and counts line endings as they're written",
    "  - counts visible characters, not 16-bit units, and removes every CR",
  ]
}

test "a truncation's example gives the limit" {
  report = check_truncation(cat_probes()[..1], bytes, (text, _) => copy text.bytes)
  expect "{report}".lines().has(`  "the [cat] sat" cut at 4: expected "the ", got "the cat sat"`)
}

test "a report is worded by the claim as it was stated" {
  claimed = Convention { unit: :graphemes, base: 1, line_endings: :to_lf }
  report = check_search(cat_probes(), claimed, probe => probe.start.bytes + 1)
  expect "{report}".lines()[2..5] == [
    "  - counts bytes, not visible characters, and counts line endings as they're written",
    "For example:",
    `  "\u{e9}the [cat] sat": expected 6, got 7`,
  ]
}

test "a report that passes still lists the splits" {
  probes = make_probes(["[a]"]).filter(probe => probe.text == "a\r\n" and probe.target() == "a")
  claimed = Convention { ..bytes, rounding: :raw }
  report = check_truncation(probes, claimed, (text, limit) => cut_bytes(text, limit))
  expect "{report}".lines()
    == ["Passed: 4 of 4 answers are right.", "Split characters:", `  "\r\n", between code points`]
}

test "a wrong answer to the last of many probes fails the check" {
  probes = make_probes(["a [b] ".repeat(50)])
  last = probes[probes.size - 1]
  report =
    check_search(probes, bytes, probe => probe.start.bytes + if probe == last { 1 } else { 0 })
  expect report.observations.size == 50 * 45 and not report.passed()
}

test "checking with no probes panics" {
  sim.allow_panics(1)
  expect tasks.isolated(() => check_search([], bytes, _ => none).passed()) fails tasks.StopReport {
    ..,
  }
}

test "no answer is a wrong answer" {
  probes = cat_probes()
  (report, asked) = each(
    (check_span(probes, utf16, _ => none), 45),
    (check_line_column(probes, utf16, _ => none), 55),
  )

  expect report.wrong_answers().size == asked and report.diagnoses.is_empty()
}

data Unavailable {}

test "the function's own failure reaches the caller" {
  expect check_search(cat_probes(), utf16, _ => fail Unavailable {}) fails Unavailable {}
}

test "a function that follows any convention passes, or has it among its diagnoses" (
  sample: AwkwardSample,
  own: OwnCharacters,
  job: Job,
  claimed: Convention,
  actual: Convention,
) {
  set_time_limit(120s)
  probes = make_probes_with([sample.marked()], awkward.texts(own)) catch BadSample(_) { return }
  expect check_as(job, probes, actual, actual).passed()
  report = check_as(job, probes, claimed, actual)
  expect report.passed() or report.diagnoses.has(job.simplest(actual))
}

test "a report records each question that was asked, and its answer" (
  sample: AwkwardSample,
  own: OwnCharacters,
  claimed: Convention,
  actual: Convention,
) {
  set_time_limit(120s)
  job = each(Job.all)
  probes = make_probes_with([sample.marked()], awkward.texts(own)) catch BadSample(_) { return }
  report = check_as(job, probes, claimed, actual)
  expect report.job == job and report.claimed == claimed

  // src/probes.tests compares each extra probe with a plain version.
  asked = probes.flat_map(probe => {
    extra = if job is :line_column { probing.with_crlf_after_character(probe) } else { none }
    if extra is some(made) { [probe, made] } else { [probe] }
  })

  expect report.observations == asked.flat_map(probe => {
    model.questions_for(job, claimed, probe).map(question => {
      Observation {
        probe: Frozen.of(probe),
        question,
        answer: model.answer(actual, probe, question),
      }
    })
  })
}

test "a report's verdict and diagnoses are the model's" (
  sample: AwkwardSample,
  own: OwnCharacters,
  job: Job,
  claimed: Convention,
  actual: Convention,
  step: ProbeStep,
) {
  set_time_limit(120s)
  probes = (make_probes_with([sample.marked()], awkward.texts(own)) catch BadSample(_) {
    return
  }).chunks(step).map(run => run[0])

  report = check_as(job, probes, claimed, actual)
  wrong = report.observations.filter(observation => not model.predicts(claimed, observation))
  expect report.wrong_answers() == wrong
  expect report.passed() == wrong.is_empty()
  expect report.diagnoses == job.suspects().filter(suspect => {
    not wrong.is_empty() and report.observations.all(each => model.predicts(suspect, each))
  })
}
