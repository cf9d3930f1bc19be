// These try the package on functions that are written the way that real ones are.

import sim
import tasks
import unicode
import ./src/awkward { AwkwardSample, Ellipsis, OwnCharacters }
import ./src/helpers { ProbeStep, bytes, cat_probes, check_as, cut_bytes, text_before_match, utf16 }
import ./src/model

test "only the wrong answers are listed as wrong" {
  report = check_search(cat_probes(), utf16, probe => text_before_match(probe).char_count())
  wrong = report.wrong_answers().filter_map(observation => observation.probe.insertion)
  expect report.observations.size == 45
  expect wrong.map(each => (each.placement.name, each.character?.name else "own")) == [
    ("text_start", "emoji"),
    ("text_start", "flag"),
    ("text_start", "joined_emoji"),
    ("before", "emoji"),
    ("before", "flag"),
    ("before", "joined_emoji"),
  ]
}

test "one answer that a convention doesn't predict rules it out" {
  probes = cat_probes()
  odd = probes[each(0..45)]
  report = check_search(probes, utf16, probe => if probe == odd { none } else { probe.start.bytes })
  expect not report.passed() and report.diagnoses.is_empty()
}

test "diagnoses that the probes can't tell apart are all listed" {
  probes = cat_probes().filter(probe => probe.insertion?.character == :emoji)
  report = check_search(probes, utf16, probe => probe.start.code_points)
  expect report.diagnoses.map(each => (each.unit.name, each.line_endings.name)) == [
    ("code_points", "as_written"),
    ("code_points", "to_lf"),
    ("code_points", "to_crlf"),
    ("code_points", "removed"),
    ("code_points", "cr_removed"),
    ("graphemes", "as_written"),
    ("graphemes", "removed"),
    ("graphemes", "cr_removed"),
  ]
}

fn slice_utf16(text: Str, start: Int, end: Int) -> List<u8> {
  Text.from_utf16(text.to_utf16().first_items(end)[start..]).into_bytes()
}

test "a highlighter that's given offsets in another unit is diagnosed" {
  expect check_highlight(cat_probes(), utf16, slice_utf16).passed()

  // No range overruns the text, so the answers can't show what it would do with one.
  report = check_highlight(cat_probes(), Convention { unit: :code_points }, slice_utf16)
  actual = Convention { ..utf16, rounding: :replace }
  expect report.diagnoses == [actual, Convention { ..actual, overrun: :refuse }]
}

test "a highlighter that converts line endings is diagnosed, and passes if it says so" {
  to_lf = Convention { ..utf16, line_endings: :to_lf }
  claimed = each(utf16, to_lf)
  report = check_highlight(
    cat_probes(),
    claimed,
    (text, start, end) => slice_utf16(text.replace("\r\n", "\n"), start, end),
  )
  expect report.passed() == (claimed == to_lf)
  expect report.diagnoses.has(to_lf) == (claimed == utf16)
  expect report.diagnoses.all(each => each.unit is :utf16 and each.line_endings is :to_lf)
}

test "replacing CR LF with LF is diagnosed, even if the sample has a CR LF of its own" {
  to_lf = Convention { ..utf16, line_endings: :to_lf, rounding: :replace }
  claimed = each(Convention { ..to_lf, line_endings: :as_written }, to_lf)
  probes = make_probes([each("a [b\r\nc] d", "a [bc\r\nd] e")])
  report = each(
    check_truncation(
      probes,
      claimed,
      (text, limit) => slice_utf16(text.replace("\r\n", "\n"), 0, limit),
    ),
    check_highlight(
      probes,
      claimed,
      (text, start, end) => slice_utf16(text.replace("\r\n", "\n"), start, end),
    ),
  )

  expect report.passed() == (claimed == to_lf)
  expect report.diagnoses.has(to_lf) == (claimed != to_lf)
}

test "the characters that a function splits are reported, even if its claim allows that" {
  claimed = Convention { unit: :utf16, rounding: each(Rounding.drop_grapheme, :replace) }
  report = check_truncation(cat_probes(), claimed, (text, limit) => slice_utf16(text, 0, limit))
  expect report.passed() == (claimed.rounding is :replace)
  expect report.splits().map(split => (split.character, split.is_inside_code_point)) == [
    ("\u{1f600}", true),
    ("o\u{308}", false),
    (Character.flag.encoded, true),
    (Character.flag.encoded, false),
    (Character.joined_emoji.encoded, true),
    (Character.joined_emoji.encoded, false),
    ("\r\n", false),
  ]
}

test "a highlighter isn't said to split a character that it can't have" {
  probes = make_probes(["😀😀é[a]é"])
  report = check_highlight(probes, Convention { unit: :code_points }, slice_utf16)

  // Only a code point of four bytes has two 16-bit units to come between.
  for split in report.splits() {
    expect not split.is_inside_code_point
      or split.character.chars.any(char => char.utf8_size() == 4)
  }
}

test "a split is reported though the function changed a line ending before it" {
  report = check_truncation(make_probes(["one\r\n[é]"])[..1], bytes, (text, limit) => {
    cut_bytes(text.replace("\r\n", "\n"), limit)
  })

  expect report.splits() == [Split { character: "é", is_inside_code_point: true }]
}

test "a split is reported though what's left of the character is the same U+FFFD" {
  claimed = Convention { ..bytes, rounding: :replace }
  report = check_truncation(make_probes(["[\u{fffd}]"])[..1], claimed, (text, limit) => {
    cut_bytes(text, limit).utf8_lossy().into_bytes()
  })

  expect report.splits() == [Split { character: "\u{fffd}", is_inside_code_point: true }]
}

fn is_invalid(observation: Observation) -> Bool {
  observation.answer is :piece(piece) and piece.utf8() is none
}

fn splits_code_point(report: Report, observation: Observation) -> Bool {
  report.splits_in(observation).any(split => split.is_inside_code_point)
}

test "a preview's broken pieces are splits, though it puts something before them" {
  is_lossy = each(false, true)
  report = check_truncation(cat_probes(), bytes, (text, limit) => {
    preview = concat(["> ", cut_bytes(text, limit)])
    if is_lossy { preview.utf8_lossy().into_bytes() } else { preview }
  })

  broken = report.observations.filter(observation => {
    observation.answer is :piece(piece) and piece.utf8_lossy().contains("\u{fffd}")
  })

  expect broken.size == 112
  expect report.observations.filter(observation => splits_code_point(report, observation)) == broken

  lines = "{report}".lines()
  expect lines[..2]
    == ["Failed: 388 of 388 answers are wrong.", "No diagnosis predicts every answer."]
  expect lines.last_items(2) == ["Split characters:", "  an unknown character, inside a code point"]
}

test "a truncation's invalid pieces are splits, though it turns line endings into spaces" {
  report = check_truncation(make_probes(["one\nthe [cat] sat"]), bytes, (text, limit) => {
    cut_bytes(text.replace("\r", " ").replace("\n", " "), limit)
  })

  invalid = report.observations.filter(observation => is_invalid(observation))
  expect invalid.size == 112
  expect invalid.count(observation => not splits_code_point(report, observation)) == 0
}

test "a highlighter's broken piece is a split, though it's nowhere in the text" {
  report = check_highlight(cat_probes(), utf16, (text, start, end) => {
    text.bytes[start..end].upper_ascii()
  })

  broken = report.observations.first_where(each => each.probe.text == "the écat sat")
    else panic("é is inserted before the target")
  expect broken.question == :highlight(5, 8) and broken.answer == :piece([0xa9, 'C', 'A'])
  expect report.splits_in(broken) == [Split { character: "", is_inside_code_point: true }]

  plain = report.observations[0]
  expect plain.answer == :piece(['C', 'A', 'T']) and report.wrong_answers().has(plain)
  expect report.splits_in(plain) == []
}

test "a report says that a function passed" {
  report = check_search(cat_probes(), utf16, probe => probe.start.utf16)
  expect "{report}" == "Passed: 45 of 45 answers are right."
}

test "a report says when nothing explains the answers" {
  report = check_search(cat_probes()[..1], utf16, _ => none)
  expect "{report}".lines() == [
    "Failed: 1 of 1 answers are wrong.",
    "No diagnosis predicts every answer.",
    "For example:",
    `  "the [cat] sat": expected 4, got no answer`,
  ]
}

test "a report lists its diagnoses, some wrong answers and the split characters" {
  probes = cat_probes().filter(probe => probe.insertion?.character != :joined_emoji)
  report = check_highlight(probes, utf16, (text, start, end) => copy text.bytes[start..end])
  expect "{report}".lines() == [
    "Failed: 18 of 41 answers are wrong.",
    "Every answer is predicted if the function:",
    "  - counts bytes, not 16-bit units, and cuts through code points",
    "  - counts bytes, not 16-bit units, and cuts through code points, and refuses a range that's "
      + "outside the text",
    "For example:",
    `  "\u{e9}the [cat] sat" from 5 to 8: expected "cat", got " ca"`,
    `  "\u{8a9e}the [cat] sat" from 5 to 8: expected "cat", got "e c"`,
    `  "\u{1f600}the [cat] sat" from 6 to 9: expected "cat", got "e c"`,
    "Split characters:",
    `  "\u{e9}", inside a code point`,
    `  "\u{8a9e}", inside a code point`,
    `  "\u{1f600}", inside a code point`,
    `  "o\u{308}", inside a code point`,
    `  "\u{1f1ef}\u{1f1f5}", between code points`,
    `  "\u{1f1ef}\u{1f1f5}", inside a code point`,
    `  "\u{2028}", inside a code point`,
  ]
}

test "a report has a row for every diagnosis, with the nearest to the claim first" {
  probes = cat_probes().filter(probe => probe.insertion?.character == :emoji)
  claimed = Convention { ..utf16, line_endings: :removed }
  report = check_search(probes, claimed, probe => probe.start.code_points)
  expect "{report}".lines().filter(line => line.starts_with("  - ")) == [
    "  - counts code points, not 16-bit units",
    "  - counts visible characters, not 16-bit units",
    "  - counts code points, not 16-bit units, and counts line endings as they're written",
    "  - counts code points, not 16-bit units, and converts line endings to LF",
    "  - counts code points, not 16-bit units, and converts line endings to CR LF",
    "  - counts code points, not 16-bit units, and removes every CR",
    "  - counts visible characters, not 16-bit units, and counts line endings as they're written",
    "  - counts visible characters, not 16-bit units, and removes every CR",
  ]
}

test "a truncation's example gives the limit" {
  report = check_truncation(cat_probes()[..1], bytes, (text, _) => copy text.bytes)
  expect "{report}".lines().has(`  "the [cat] sat" cut at 4: expected "the ", got "the cat sat"`)
}

test "a report is worded by the claim as it was stated" {
  claimed = Convention { unit: :graphemes, base: 1, line_endings: :to_lf }
  report = check_search(cat_probes(), claimed, probe => probe.start.bytes + 1)
  expect "{report}".lines()[2..5] == [
    "  - counts bytes, not visible characters, and counts line endings as they're written",
    "For example:",
    `  "\u{e9}the [cat] sat": expected 6, got 7`,
  ]
}

test "a report that passes still lists the splits" {
  probes = make_probes(["[a]"]).filter(probe => probe.text == "a\r\n" and probe.target() == "a")
  claimed = Convention { ..bytes, rounding: :raw }
  report = check_truncation(probes, claimed, (text, limit) => cut_bytes(text, limit))
  expect "{report}".lines()
    == ["Passed: 4 of 4 answers are right.", "Split characters:", `  "\r\n", between code points`]
}

test "other markers reach the samples" {
  probe = make_probes(["xs[«i»]"], Markers { open: "«", close: "»" })[0]
  expect probe.text == "xs[i]" and probe.target() == "i"
}

test "a wrong answer to the last of many probes fails the check" {
  probes = make_probes(["a [b] ".repeat(50)])
  last = probes[probes.size - 1]
  report =
    check_search(probes, bytes, probe => probe.start.bytes + if probe == last { 1 } else { 0 })
  expect report.observations.size == 50 * 45 and not report.passed()
}

test "checking with no probes panics" {
  sim.allow_panics(1)
  expect tasks.isolated(() => check_search([], bytes, _ => none).passed()) fails tasks.StopReport {
    ..,
  }
}

test "no answer is a wrong answer" {
  probes = cat_probes()
  (report, asked) = each(
    (check_span(probes, utf16, _ => none), 45),
    (check_line_column(probes, utf16, _ => none), 55),
  )

  expect report.wrong_answers().size == asked and report.diagnoses.is_empty()
}

data Unavailable {}

test "the function's own failure reaches the caller" {
  expect check_search(cat_probes(), utf16, _ => fail Unavailable {}) fails Unavailable {}
}

test "a function that follows any convention passes, or has it among its diagnoses" (
  sample: AwkwardSample,
  own: OwnCharacters,
  job: Job,
  claimed: Convention,
  actual: Convention,
) {
  set_time_limit(120s)
  probes = make_probes_with([sample.marked()], awkward.texts(own)) catch BadSample(_) { return }
  expect check_as(job, probes, actual, actual).passed()
  report = check_as(job, probes, claimed, actual)
  expect report.passed() or report.diagnoses.has(job.simplest(actual))
}

test "a report records each question that was asked, and its answer" (
  sample: AwkwardSample,
  own: OwnCharacters,
  claimed: Convention,
  actual: Convention,
) {
  set_time_limit(120s)
  job = each(Job.all)
  probes = make_probes_with([sample.marked()], awkward.texts(own)) catch BadSample(_) { return }
  report = check_as(job, probes, claimed, actual)
  expect report.job == job and report.claimed == claimed

  // src/probes.tests compares each extra probe with a plain version.
  asked = probes.flat_map(probe => {
    extra = if job is :line_column { probing.with_crlf_after_character(probe) } else { none }
    if extra is some(made) { [probe, made] } else { [probe] }
  })

  expect report.observations == asked.flat_map(probe => {
    model.questions_for(job, claimed, probe).map(question => {
      Observation {
        probe: Frozen.of(probe),
        question,
        answer: model.answer(actual, probe, question),
      }
    })
  })
}

test "a report's verdict and diagnoses are the model's" (
  sample: AwkwardSample,
  own: OwnCharacters,
  job: Job,
  claimed: Convention,
  actual: Convention,
  step: ProbeStep,
) {
  set_time_limit(120s)
  probes = (make_probes_with([sample.marked()], awkward.texts(own)) catch BadSample(_) {
    return
  }).chunks(step).map(run => run[0])

  report = check_as(job, probes, claimed, actual)
  wrong = report.observations.filter(observation => not model.predicts(claimed, observation))
  expect report.wrong_answers() == wrong
  expect report.passed() == wrong.is_empty()
  expect report.diagnoses == job.suspects().filter(suspect => {
    not wrong.is_empty() and report.observations.all(each => model.predicts(suspect, each))
  })
}

test "no convention explains a function that changes line endings after it cuts" {
  claimed = Convention { ..bytes, line_endings: each(LineEndings.all) }
  (from, to) = each(("\r\n", "\n"), ("\n", "\r"))
  report = check_highlight(make_probes(["a [b\r\nc\rd\ne]"]), claimed, (text, start, end) => {
    (try model.cut(claimed, text, start, end)).replace(from, to)
  })

  // A text whose line endings are converted may have none left to change.
  is_changed = claimed.line_endings is :as_written | :to_crlf
    or (claimed.line_endings is :to_lf | :cr_removed and from == "\n")
  expect report.passed() == not is_changed
  expect report.diagnoses == []
}

// Keeps as many of the original's visible characters as fit when they're converted.
fn truncate_original(claimed: Convention, text: Str, limit: Int) -> List<u8> {
  var kept = ""
  for character in unicode.graphemes(text) {
    if model.end_of(claimed, kept + character) > limit { break }
    kept.add(character)
  }

  kept.into_bytes()
}

// Leaves out the probes in which removing line endings joins two characters into one.
fn unjoined(probes: [Probe], line_endings: LineEndings) -> List<Probe> {
  probes.filter(probe => {
    if line_endings is not :removed | :cr_removed { return true }
    apart = model.visible_characters(probe.text).map(each => model.converted(line_endings, each))
    model.visible_characters(apart.join("")) == apart.filter(each => not each.is_empty())
  })
}

test "a function that counts in converted text may return pieces of the original" (
  sample: AwkwardSample,
  convention: Convention,
) {
  claimed = Convention { ..convention, rounding: :drop_grapheme, overrun: :clamp }
  all = make_probes([sample.marked(), "a\r\n[b\nc]\nd"]) catch _ { return }
  probes = unjoined(all, claimed.line_endings)
  truncation =
    check_truncation(probes, claimed, (text, limit) => truncate_original(claimed, text, limit))
  expect truncation.passed() and truncation.splits() == []

  for probe in probes {
    highlight = check_highlight([probe], claimed, (_, _, _) => copy probe.target().bytes)
    expect highlight.passed() and highlight.splits() == []
  }
}

test "characters that meet once line endings are removed count as one" {
  (marked, line_endings) =
    each(("e\n[\u{301}]x", LineEndings.removed), ("e\r[\u{301}]x", :cr_removed))
  claimed = Convention { unit: :graphemes, line_endings }
  plain = make_probes([marked])[..1]
  expect check_span(plain, claimed, _ => (1, 1)).passed()
  expect check_highlight(plain, claimed, (_, _, _) => List<u8>()).passed()
}

test "a piece of the original isn't said to split characters that only meet in the converted text" {
  claimed = Convention { unit: :code_points, line_endings: :removed, rounding: :drop_code_point }
  odd_text = "\ne\n\u{301}x"
  report = check_truncation(make_probes(["e\n[\u{301}]x"]), claimed, (text, limit) => {
    if text == odd_text and limit == 1 { return copy "\ne".bytes }
    model.truncate(claimed, text, limit)
  })

  odd = report.observations.filter(
    each => each.probe.text == odd_text and each.question == :truncate(1)
  )
  expect report.passed()
  expect odd.map(observation => report.splits_in(observation).size) == [0]
}

test "a function that counts CR LF as LF passes, though it leaves a lone CR alone" (
  sample: AwkwardSample,
  own: OwnCharacters,
  convention: Convention,
  mark: Ellipsis,
) {
  set_time_limit(120s)
  claimed = Convention { ..convention, line_endings: :to_lf }
  plain = Convention { ..convention, line_endings: :as_written }

  // CR CR LF becomes one visible character, so a function that looks at those really does miscount.
  // Only one that the user wrote may be held against it.
  sees_graphemes = claimed.unit is :graphemes
    or claimed.rounding is :drop_grapheme | :keep_grapheme | :back_to_grapheme
  probes = [sample.marked(), "a\r\n[b\r\nc]"].flat_map(marked => {
    all = make_probes_with([marked], awkward.texts(own)) catch BadSample(_) { return [] }
    is_excused = sees_graphemes and all[0].text.contains("\r\r\n")
    all.filter(probe => not (is_excused and probe.text.contains("\r\r\n")))
  })

  ellipsis = each("", mark.encoded)
  truncation = check_truncation(probes, claimed, (text, limit) => {
    model.truncate(plain, text.replace("\r\n", "\n"), limit, ellipsis)
  }, ellipsis)

  highlight = check_highlight(probes, claimed, (text, start, end) => {
    model.cut(plain, text.replace("\r\n", "\n"), start, end)
  })

  expect truncation.passed() and highlight.passed()
}

// Runs a function that deletes every CR, and then follows `plain` in what's left.
fn check_without_crs(job: Job, probes: [Probe], claimed: Convention, plain: Convention) -> Report {
  match job {
    :search => check_search(probes, claimed, probe => span_without_crs(plain, probe).0)
    :span => check_span(probes, claimed, probe => span_without_crs(plain, probe))
    :line_column => panic("lines are counted in the text as it's written")
    :truncation => check_truncation(probes, claimed, (text, limit) => {
      model.truncate(plain, text.replace("\r", ""), limit)
    })
    :highlight => check_highlight(probes, claimed, (text, start, end) => {
      model.cut(plain, text.replace("\r", ""), start, end)
    })
  }
}

fn span_without_crs(plain: Convention, probe: Probe) -> (Int, Int) {
  (
    model.start_after(plain, probe.text[..probe.start.bytes].replace("\r", "")),
    model.end_of(plain, probe.text[..probe.end.bytes].replace("\r", "")),
  )
}

test "a function that deletes every CR can claim that, and is diagnosed if it doesn't" (
  sample: AwkwardSample,
  claimed: Convention,
  convention: Convention,
) {
  set_time_limit(120s)
  job = each(Job.search, :span, :truncation, :highlight)
  plain = Convention { ..convention, line_endings: :as_written }
  probes = make_probes([sample.marked()]) catch _ { return }
  actual = Convention { ..plain, line_endings: :cr_removed }
  expect check_without_crs(job, probes, actual, plain).passed()

  report = check_without_crs(job, probes, claimed, plain)
  expect report.passed() or report.diagnoses.has(job.simplest(actual))
}

test "a highlighter fails if its piece of the original is from the wrong place" {
  (marked, line_endings, piece) = each(
    ("c\nat, [cat]", LineEndings.removed, "c\nat"),
    ("[cat] and\ncat\r\n", :removed, "\ncat\r\n"),
    ("c\rat, [cat]", :cr_removed, "c\rat"),
    ("a\r\nb [a\nb]", :to_lf, "a\r\nb"),
    ("a\nb [a\r\nb]", :to_crlf, "a\nb"),
    ("\r [\u{fffd}\n]", :to_lf, "\u{fffd}\r"),
  )

  claimed = Convention { ..bytes, line_endings }
  report = check_highlight(make_probes([marked])[..1], claimed, (_, _, _) => copy piece.bytes)
  expect not report.passed()
}

test "a highlighter that does what it claims is expected to return the target" (
  sample: AwkwardSample,
  convention: Convention,
) {
  claimed = Convention { ..convention, line_endings: :as_written }
  probes = make_probes([sample.marked()]) catch _ { return }
  for observation in check_as(:highlight, probes, claimed, claimed).observations {
    expect observation.answer == :piece(copy observation.probe.target().bytes)
    expect observation.answer
      == questions.expected_answer(claimed, observation.probe, observation.question)
  }
}

test "a function that keeps characters whole isn't said to split one" (
  sample: AwkwardSample,
  job: Job,
  convention: Convention,
) {
  claimed = Convention { ..convention, rounding: :drop_grapheme }

  // Removing line endings can join the characters on either side, and a target's edge with them.
  probes = unjoined(make_probes([sample.marked()]) catch _ { return }, claimed.line_endings)
  if probes.is_empty() { return }
  expect check_as(job, probes, claimed, claimed).splits() == []
}

test "a piece is reported to split what its function cut, and nothing that no diagnosis cuts" (
  sample: AwkwardSample,
  own: OwnCharacters,
  claimed: Convention,
  actual: Convention,
) {
  set_time_limit(120s)
  probes = make_probes_with([sample.marked()], awkward.texts(own)) catch BadSample(_) { return }
  report = check_as(each(Job.truncation, :highlight), probes, claimed, actual)
  explanations: List<Convention> = if report.passed() { [claimed] } else { report.diagnoses }
  for observation in report.observations {
    found = Set.of(report.splits_in(observation))
    expect found == Set.of(explanations.flat_map(each => model.splits_by_cut(each, observation)))
    expect report.passed() or found.has_all(Set.of(model.splits_by_cut(actual, observation)))
  }
}

// What a function might put around its piece.
type Extra = nothing | quote_mark | replacement | first_byte | last_byte

fn Extra.encoded(self) -> List<u8> {
  match self {
    :nothing => []
    :quote_mark => copy "> ".bytes
    :replacement => copy "\u{fffd}".bytes
    :first_byte => [0xc3]
    :last_byte => [0xa9]
  }
}

test "every broken piece splits a code point, which is unknown only if none is named" (
  sample: AwkwardSample,
  own: OwnCharacters,
  claimed: Convention,
  actual: Convention,
  before: Extra,
  after: Extra,
) {
  set_time_limit(120s)
  probes = make_probes_with([sample.marked()], awkward.texts(own)) catch BadSample(_) { return }
  truncation = check_truncation(probes, claimed, (text, limit) => {
    before.encoded() + (try model.truncate(actual, text, limit)) + after.encoded()
  })

  highlight = check_highlight(probes, claimed, (text, start, end) => {
    before.encoded() + (try model.cut(actual, text, start, end)) + after.encoded()
  })

  for report in [truncation, highlight] {
    for observation in report.observations {
      found = report.splits_in(observation)
      is_named = found.any(split => split.is_inside_code_point and split.character != "")
      expect found.filter(split => split.character == "")
        == if model.is_broken(observation) and not is_named {
          [Split { character: "", is_inside_code_point: true }]
        } else {
          []
        }
    }
  }
}
