// Truncations, first without an ellipsis and then with one.

import unicode
import ../textpos {
  BadSample, Convention, End, Job, LineEndings, Probe, Question, Report, Split, Unit,
  check_truncation, make_probes, make_probes_with,
}
import ../src/awkward { AwkwardSample, Ellipsis, OwnCharacters }
import ../src/helpers {
  ProbeStep, bytes, cat_probes, cat_probes_with, check_as, cut_bytes, thumbs_up, utf16,
}
import ../src/model

test "a truncation that counts the right unit still fails if it splits a character" {
  raw = check_truncation(cat_probes(), bytes, (text, limit) => cut_bytes(text, limit))
  expect raw.diagnoses == [Convention { ..bytes, rounding: :raw }]

  whole_code_points = Convention { ..bytes, rounding: :drop_code_point }
  claimed = each(bytes, whole_code_points)
  report =
    check_truncation(cat_probes(), claimed, (text, limit) => copy text.first_bytes(limit).bytes)
  expect report.diagnoses == if claimed == bytes { [whole_code_points] } else { [] }
}

test "a truncation that keeps visible characters whole passes" {
  report = check_truncation(
    cat_probes(),
    bytes,
    (text, limit) => cut_bytes(text, unicode.grapheme_start(text, limit)),
  )
  expect "{report}" == "Passed: 388 of 388 answers are right."
}

test "a truncation that counts the wrong unit, or is off by one, is diagnosed" {
  report =
    check_truncation(cat_probes(), utf16, (text, limit) => copy text.first_chars(limit - 1).bytes)
  expect report.diagnoses
    == [Convention { unit: :code_points, base: 1, rounding: :drop_code_point }]
}

test "a truncation that refuses awkward limits is diagnosed" {
  report =
    check_truncation(cat_probes(), bytes, (text, limit) => copy (try text.slice(0, limit)).bytes)
  expect report.diagnoses == [Convention { ..bytes, rounding: :refuse, overrun: :refuse }]
}

test "a truncation that's given the index of its last byte passes, though it refuses a bad one" {
  claimed = Convention { ..bytes, end: :inclusive, overrun: :refuse }
  report = check_truncation(cat_probes(), claimed, (text, last) => {
    if not (0 <= last < text.size) { return none }
    cut_bytes(text, unicode.grapheme_start(text, last + 1))
  })

  expect "{report}" == "Passed: 377 of 377 answers are right."
  expect report.observations
      .filter(each => each.probe.text == "xthe cat sat")
      .map(each => each.question)
    == [0, 4, 7, 10, 11].map(limit => Question.truncate(limit))
}

test "a truncation that counts code points to see if a text already fits in bytes fails" {
  probes = make_probes(["the [cat] sat on the mat by the door"])
  report = check_truncation(probes, bytes, (text, limit) => {
    if text.char_count() <= limit { return copy text.bytes }
    cut_bytes(text, unicode.grapheme_start(text, limit))
  })

  expect not report.passed()
}

test "a truncation that shortens a text that just fits fails" {
  report = check_truncation(cat_probes(), bytes, (text, limit) => {
    cut_bytes(
      text,
      unicode.grapheme_start(text, if limit == text.size { limit - 1 } else { limit }),
    )
  })

  expect not report.passed()
  expect "{report}".lines()[..2]
    == ["Failed: 45 of 388 answers are wrong.", "No diagnosis predicts every answer."]
}

test "an inserted LF that takes a CR with it, when line endings are removed, is still tried" {
  probes = make_probes(["[a\rb]"]).filter(probe => probe.text == "a\r\nb")
  report = check_truncation(
    probes,
    Convention { ..bytes, line_endings: :removed },
    (text, limit) => cut_bytes(text.lines().join(""), limit),
  )
  expect report.passed()
  expect report.observations.map(each => each.question)
    == [:truncate(0), :truncate(1), :truncate(2)]
}

fn check_replacing_crlf(marked: Str) -> Report {
  check_truncation(
    make_probes([marked]),
    Convention { ..bytes, line_endings: :to_lf },
    (written, limit) => {
      text = written.replace("\r\n", "\n")
      cut_bytes(text, unicode.grapheme_start(text, limit))
    },
  )
}

test "a truncation that replaces only CR LF passes, though a CR LF follows the target" {
  expect "{check_replacing_crlf("one [two]\r\nthree")}" == "Passed: 379 of 379 answers are right."

  probes = make_probes(["one [two]\r\nthree"])
  expect probes.size == 44 and not probes.any(probe => probe.text == "one two\r\r\nthree")
}

test "a CR CR LF that's written into a sample is still tried, as two visible characters" {
  expect make_probes(["one [two]\r\r\nthree"]).size == 45
  expect not check_replacing_crlf("one [two\r]\r\nthree").passed()
}

test "a truncation fails if it would take any probe's text to be shorter than it is" (
  sample: AwkwardSample,
  claimed: Convention,
  unit: Unit,
  line_endings: LineEndings,
) {
  set_time_limit(120s)
  measure = Convention { ..claimed, unit, line_endings }
  probes = make_probes([sample.marked() + " and then a long way to the end"]) catch _ { return }
  report = check_truncation(probes, claimed, (text, limit) => {
    whole = model.end_of(claimed, text)
    is_let_through = model.end_of(measure, text) <= limit < whole
    model.truncate(claimed, text, if is_let_through { whole } else { limit })
  })

  expect report.passed()
    == probes.all(probe => model.end_of(measure, probe.text) >= model.end_of(claimed, probe.text))
}

test "a truncation is never given a negative limit" (
  sample: AwkwardSample,
  own: OwnCharacters,
  convention: Convention,
  mark: Ellipsis,
) {
  probes = make_probes_with([sample.marked()], awkward.texts(own)) catch BadSample(_) { return }
  claimed = Convention { ..convention, end: each(End.all) }
  ellipsis = each("", mark.encoded)
  report = check_truncation(probes, claimed, (text, limit) => {
    expect limit >= 0
    model.truncate(claimed, text, limit, ellipsis)
  }, ellipsis)

  expect report.passed()
}

type Change = shorten | add_ellipsis | refuse

test "a truncation is wrong for every probe whose text it changes though it exactly fits" (
  sample: AwkwardSample,
  claimed: Convention,
  change: Change,
) {
  set_time_limit(120s)
  probes = make_probes([sample.marked()]) catch _ { return }
  report = check_truncation(probes, claimed, (text, limit) => {
    if limit != model.end_of(claimed, text) { return model.truncate(claimed, text, limit) }
    whole = model.visible_characters(model.converted(claimed.line_endings, text))
    match change {
      :shorten if not whole.is_empty() => whole[..whole.size - 1].join("").into_bytes()
      :shorten | :add_ellipsis => concat([whole.join(""), "…"])
      :refuse => none
    }
  })

  // A text that converts to nothing may fit a limit of -1, which is never tried.
  expect report.wrong_answers().map(observation => observation.probe)
    == probes.filter(probe => model.end_of(claimed, probe.text) >= 0).map(probe => Frozen.of(probe))
}

test "a probe isn't asked about if its only limit would be negative" {
  claimed = Convention { ..bytes, end: :inclusive, line_endings: :removed }
  probes = make_probes(["[\r\n]"]).filter(probe => probe.text == "\r\n\r\n")
  expect "{check_truncation(probes, claimed, (_, _) => none)}"
    == "Passed: 0 of 0 answers are right."
}

fn check_by_code_point(ellipsis: Str) -> Report {
  check_truncation(cat_probes_with([thumbs_up]), Convention { unit: :bytes }, (text, limit) => {
    if text.size <= limit { return copy text.bytes }
    concat([text.first_bytes(limit - ellipsis.size), ellipsis])
  }, ellipsis)
}

fn limits_tried(report: Report, text: Str) -> List<Int> {
  report.observations.filter_map(observation => {
    if observation.probe.text == text and observation.question is :truncate(limit) {
      limit
    } else {
      none
    }
  })
}

test "a truncation is tried at every offset in a character of the user's own" {
  report = check_by_code_point("")
  expect limits_tried(report, "{thumbs_up}the cat sat")
    == [0, 1, 2, 3, 4, 5, 6, 7, 8, 12, 15, 18, 19]
  expect "{report}".lines()[..4] == [
    "Failed: 100 of 438 answers are wrong.",
    "Every answer is predicted if the function:",
    "  - cuts between code points, dropping any partial one",
    "For example:",
  ]

  expect report.splits().has(Split { character: thumbs_up, is_inside_code_point: false })
}

test "the limits inside an inserted character go up by the room for an ellipsis" {
  expect limits_tried(check_by_code_point("..."), "{thumbs_up}the cat sat")
    == [3, 4, 5, 6, 7, 8, 9, 10, 11, 15, 18, 19]
}

// Returns as many whole visible characters as fit in `size` bytes.
fn keep(text: Str, size: Int) -> Str { text[..unicode.grapheme_start(text, size)] }

fn shorten(text: Str, limit: Int, room: Int, ellipsis: Str) -> List<u8> {
  if text.size <= limit { return copy text.bytes }
  concat([keep(text, limit - room), ellipsis])
}

// Returns a report's verdict and its diagnoses.
fn verdict(report: Report) -> List<Text> {
  "{report}".lines()
    .filter(
      line => ["Passed", "Failed", "No diagnosis", "  - "].any(start => line.starts_with(start))
    )
    .map(line => "{line}")
}

// Returns each limit that the baseline probe was tried at, with its answer.
fn baseline_answers(report: Report) -> List<(Int, Text)> {
  report.observations.filter_map(observation => {
    if observation.probe.insertion is not none { return none }
    :truncate(limit) = observation.question else panic("it's a truncation")
    :piece(piece) = observation.answer else panic("it always answers")
    (limit, piece.utf8_lossy())
  })
}

test "a truncation that keeps room for its ellipsis passes" {
  report = check_truncation(
    cat_probes(),
    bytes,
    (text, limit) => shorten(text, limit, 3, "…"),
    ellipsis: "…",
  )
  expect "{report}" == "Passed: 343 of 343 answers are right."
  expect baseline_answers(report)
    == [(7, "the …"), (8, "the c…"), (10, "the cat…"), (11, "the cat sat"), (13, "the cat sat")]
}

test "with an empty ellipsis, the settings for one change nothing" (settings: Convention) {
  claimed = Convention { ..bytes, room: settings.room, fit: settings.fit, trims: settings.trims }
  right = check_truncation(cat_probes(), claimed, (text, limit) => shorten(text, limit, 0, ""), "")
  expect "{right}" == "Passed: 388 of 388 answers are right."

  raw = check_truncation(
    cat_probes(),
    claimed,
    (text, limit) => copy text.bytes.first_items(limit),
    "",
  )
  expect verdict(raw)[1..] == ["  - cuts through code points"]
}

test "a truncation that keeps no room is diagnosed, and passes if it says so" {
  report = check_truncation(cat_probes(), bytes, (text, limit) => shorten(text, limit, 0, "…"), "…")
  expect verdict(report)
    == ["Failed: 213 of 343 answers are wrong.", "  - keeps no room for the ellipsis"]

  claimed = Convention { ..bytes, room: :nothing }
  expect report.diagnoses == [claimed]
  honest =
    check_truncation(cat_probes(), claimed, (text, limit) => shorten(text, limit, 0, "…"), "…")
  expect "{honest}" == "Passed: 388 of 388 answers are right."
}

test "a truncation that keeps one byte for an ellipsis of three is diagnosed" {
  report = check_truncation(cat_probes(), bytes, (text, limit) => shorten(text, limit, 1, "…"), "…")
  expect verdict(report)
    == ["Failed: 189 of 343 answers are wrong.", "  - counts the ellipsis as 1"]
  expect report.diagnoses == [Convention { ..bytes, room: :length_in(:utf16) }]
}

test "a truncation that counts code points to see if a text fits is diagnosed" {
  report = check_truncation(cat_probes(), bytes, (text, limit) => {
    if text.char_count() <= limit { copy text.bytes } else { shorten(text, limit, 3, "...") }
  }, "...")

  expect verdict(report)
    == ["Failed: 91 of 343 answers are wrong.", "  - measures the whole text in code points"]
  expect report.diagnoses == [Convention { ..bytes, fit: :code_points }]
}

fn shorten_and_trim(text: Str, limit: Int) -> List<u8> {
  if text.size <= limit { return copy text.bytes }
  (kept, _) = unicode.split_suffix_where(keep(text, limit - 3), char => char.is_space())
  concat([kept, "…"])
}

test "a truncation that trims before its ellipsis is diagnosed, and passes if it says so" {
  report = check_truncation(cat_probes(), bytes, shorten_and_trim, "…")
  expect baseline_answers(report)[0] == (7, "the…")
  expect verdict(report)
    == ["Failed: 96 of 343 answers are wrong.", "  - trims whitespace before the ellipsis"]

  honest =
    check_truncation(cat_probes(), Convention { ..bytes, trims: true }, shorten_and_trim, "…")
  expect "{honest}" == "Passed: 343 of 343 answers are right."
}

test "a report's example shows a truncation's whole answers, with the ellipsis" {
  report = check_truncation(cat_probes(), bytes, (text, limit) => shorten(text, limit, 0, "…"), "…")
  expect "{report}".lines()
    .has(`  "the [cat] sat" cut at 7: expected "the \u{2026}", got "the cat\u{2026}"`)
}

test "a truncation that cuts bytes before its ellipsis is diagnosed, and its splits are named" {
  report = check_truncation(cat_probes(), Convention { unit: :utf16 }, (text, limit) => {
    if text.size <= limit { copy text.bytes } else { concat([text.bytes[..limit - 3], "..."]) }
  }, "...")

  expect verdict(report) == [
    "Failed: 136 of 255 answers are wrong.",
    "  - counts bytes, not 16-bit units, and cuts through code points",
  ]

  invalid =
    report.observations.filter(each => each.answer is :piece(piece) and piece.utf8() is none)
  expect invalid.size == 77
  expect invalid.all(each => report.splits_in(each).any(split => split.is_inside_code_point))
  expect report.splits().all(split => split.character != "")
}

// Slices bytes, and has no answer inside a code point, or if it would keep fewer than `least`.
fn check_slicing(claimed: Convention, least: Int) -> Report {
  check_truncation(cat_probes(), claimed, (text, limit) => {
    if text.size <= limit { return copy text.bytes }
    if limit - 3 < least { return none }
    concat([try text.slice(0, limit - 3), "…"])
  }, "…")
}

test "a truncation that can't slice before the text's start is diagnosed" {
  expect verdict(check_slicing(Convention { unit: :code_points }, 0)) == [
    "Failed: 254 of 276 answers are wrong.",
    "  - counts bytes, not code points, and refuses to cut through a code point",
  ]

  expect verdict(check_slicing(Convention { ..bytes, rounding: :refuse }, 0))
    == ["Passed: 343 of 343 answers are right."]
}

test "no diagnosis explains refusing a limit that the ellipsis alone would fit" {
  expect verdict(check_slicing(Convention { unit: :code_points }, 1))
    == ["Failed: 255 of 276 answers are wrong.", "No diagnosis predicts every answer."]
  expect verdict(check_slicing(Convention { ..bytes, rounding: :refuse }, 1))
    == ["Failed: 11 of 343 answers are wrong.", "No diagnosis predicts every answer."]
}

test "a text isn't tried at a limit that's too short for the ellipsis" {
  report = check_truncation(
    make_probes(["[a]b"]),
    bytes,
    (text, limit) => shorten(text, limit, 3, "..."),
    "...",
  )
  expect report.passed()
  expect baseline_answers(report) == [(2, "ab"), (3, "ab"), (4, "ab")]
}

test "an ellipsis isn't taken for part of a character that it happens to start" {
  probes = make_probes(["[a].\u{301}bcdef"])
  report = check_truncation(probes, bytes, (text, limit) => {
    if text == probes[0].text and limit == 8 {
      copy "a...".bytes
    } else {
      shorten(text, limit, 3, "...")
    }
  }, "...")

  expect report.wrong_answers().size == 1 and report.diagnoses == [] and report.splits() == []
  expect "{report}".lines()
    .has(`  "[a].\u{301}bcdef" cut at 8: expected "a.\u{301}b...", got "a..."`)
}

test "the text's line endings are converted, and the ellipsis's aren't" {
  claimed = Convention { ..bytes, line_endings: :to_lf }
  baseline = make_probes(["a\r\n[b]cdefg"])[..1]
  added = each("\r\n+", "\n+")
  report = check_truncation(
    baseline,
    claimed,
    (text, limit) => shorten(text.replace("\r\n", "\n"), limit, 3, added),
    "\r\n+",
  )
  expect report.passed() == (added == "\r\n+")
  expect baseline_answers(report) == [
    (5, "a\n{added}"),
    (6, "a\nb{added}"),
    (7, "a\nbc{added}"),
    (8, "a\nbcdefg"),
    (10, "a\nbcdefg"),
  ]
}

test "under a claim of only a unit, no right answer goes over its limit" (
  sample: AwkwardSample,
  own: OwnCharacters,
  unit: Unit,
  mark: Ellipsis,
) {
  probes = make_probes_with([sample.marked()], awkward.texts(own)) catch BadSample(_) { return }
  report = check_as(:truncation, probes, Convention { unit }, Convention { unit }, mark.encoded)
  expect report.passed()
  for observation in report.observations {
    expect observation.question is :truncate(limit)
      and observation.answer is :piece(piece)
      and piece.utf8() is some(text)
      and model.length(unit, text) <= limit
  }
}

test "a truncation fails if it adds its ellipsis to a text that fits, exactly or with space left" (
  sample: AwkwardSample,
  claimed: Convention,
  mark: Ellipsis,
) {
  set_time_limit(120s)
  probes = make_probes([sample.marked()]) catch _ { return }
  (spare, ellipsis) = (each(0, 2), mark.encoded)
  report = check_truncation(probes, claimed, (text, limit) => {
    if model.spare(claimed, text, limit) != spare {
      return model.truncate(claimed, text, limit, ellipsis)
    }

    concat([text, ellipsis])
  }, ellipsis)

  expect report.wrong_answers() == report.observations.filter(observation => {
    observation.question is :truncate(limit)
      and model.spare(claimed, observation.probe.text, limit) == spare
  })

  expect not report.passed()
}

// An ellipsis makes a check much slower, so this keeps at most a quarter of the probes.
fn few_of(probes: [Probe], step: ProbeStep) -> List<Probe> {
  probes.chunks(max(step, 4)).map(run => run[0])
}

test "any truncation is diagnosed, though it refuses a limit that has no room for its ellipsis" (
  sample: AwkwardSample,
  convention: Convention,
  actual: Convention,
  mark: Ellipsis,
  step: ProbeStep,
) {
  set_time_limit(120s)
  ellipsis = mark.encoded
  probes = few_of(make_probes([sample.marked() + " etc"]) catch _ { return }, step)

  // A claim that keeps no room is tried at the lowest limits.
  for claimed in [actual, convention, Convention { ..convention, room: :nothing }] {
    report = check_truncation(probes, claimed, (text, limit) => {
      is_too_low = limit < model.end_of(actual, "") + model.room(actual, ellipsis)
      if is_too_low and model.spare(actual, text, limit) < 0 { return none }
      model.truncate(actual, text, limit, ellipsis)
    }, ellipsis)

    expect report.passed()
      or (claimed != actual and report.diagnoses.has(Job.truncation.simplest(actual, ellipsis)))
  }
}

test "with an ellipsis, a report's verdict, diagnoses and splits are the model's" (
  sample: AwkwardSample,
  own: OwnCharacters,
  claimed: Convention,
  actual: Convention,
  mark: Ellipsis,
  step: ProbeStep,
) {
  set_time_limit(120s)
  ellipsis = mark.encoded
  all = make_probes_with([sample.marked() + " etc"], awkward.texts(own)) catch BadSample(_) {
    return
  }

  probes = few_of(all, step)

  expect check_as(:truncation, probes, actual, actual, ellipsis).passed()

  report = check_as(:truncation, probes, claimed, actual, ellipsis)
  wrong = report.observations.filter(observation => not model.predicts(claimed, observation))
  expect report.wrong_answers() == wrong
  expect report.passed() or report.diagnoses.has(Job.truncation.simplest(actual, ellipsis))
  expect report.diagnoses == Job.truncation.suspects(ellipsis).filter(suspect => {
    not wrong.is_empty() and report.observations.all(each => model.predicts(suspect, each))
  })

  explanations: List<Convention> = if report.passed() { [claimed] } else { report.diagnoses }
  for observation in report.observations {
    expect Set.of(report.splits_in(observation))
      == Set.of(explanations.flat_map(each => model.splits_by_cut(each, observation)))
  }
}
