// The characters that a report says were split.

import ../textpos {
  BadSample, Character, Convention, Job, Observation, Report, Rounding, Split, check_highlight,
  check_truncation, make_probes, make_probes_with,
}
import ../src/awkward { AwkwardSample, OwnCharacters }
import ../src/helpers { bytes, cat_probes, check_as, cut_bytes, slice_utf16, unjoined, utf16 }
import ../src/model

test "the characters that a function splits are reported, even if its claim allows that" {
  claimed = Convention { unit: :utf16, rounding: each(Rounding.drop_grapheme, :replace) }
  report = check_truncation(cat_probes(), claimed, (text, limit) => slice_utf16(text, 0, limit))
  expect report.passed() == (claimed.rounding is :replace)
  expect report.splits().map(split => (split.character, split.is_inside_code_point)) == [
    ("\u{1f600}", true),
    ("o\u{308}", false),
    (Character.flag.encoded, true),
    (Character.flag.encoded, false),
    (Character.joined_emoji.encoded, true),
    (Character.joined_emoji.encoded, false),
    ("\r\n", false),
  ]
}

test "a highlighter isn't said to split a character that it can't have" {
  probes = make_probes(["😀😀é[a]é"])
  report = check_highlight(probes, Convention { unit: :code_points }, slice_utf16)

  // Only a code point of four bytes has two 16-bit units to come between.
  for split in report.splits() {
    expect not split.is_inside_code_point
      or split.character.chars.any(char => char.utf8_size() == 4)
  }
}

test "a split that a diagnosis makes is listed, though the function never made it" {
  claimed = Convention { unit: :graphemes }
  report = check_highlight(make_probes(["日本[語]です"]), claimed, (text, start, end) => {
    text.bytes[start..end].utf8_lossy().into_bytes()
  })

  expect "{report}".lines()[0] == "Failed: 42 of 42 answers are wrong."
  expect report.diagnoses.size == 20

  separator = Split { character: "\u{2028}", is_inside_code_point: true }
  expect report.splits().has(separator)
  for observation in report.observations {
    :highlight(start, end) = observation.question else panic("it's a highlight")
    for at in [start, end] {
      expect not model.splits_at(:bytes, observation.probe.text, at).has(separator)
    }
  }
}

test "a split is reported though the function changed a line ending before it" {
  report = check_truncation(make_probes(["one\r\n[é]"])[..1], bytes, (text, limit) => {
    cut_bytes(text.replace("\r\n", "\n"), limit)
  })

  expect report.splits() == [Split { character: "é", is_inside_code_point: true }]
}

test "a split is reported though what's left of the character is the same U+FFFD" {
  claimed = Convention { ..bytes, rounding: :replace }
  report = check_truncation(make_probes(["[\u{fffd}]"])[..1], claimed, (text, limit) => {
    cut_bytes(text, limit).utf8_lossy().into_bytes()
  })

  expect report.splits() == [Split { character: "\u{fffd}", is_inside_code_point: true }]
}

fn is_invalid(observation: Observation) -> Bool {
  observation.answer is :piece(piece) and piece.utf8() is none
}

fn splits_code_point(report: Report, observation: Observation) -> Bool {
  report.splits_in(observation).any(split => split.is_inside_code_point)
}

test "a preview's broken pieces are splits, though it puts something before them" {
  is_lossy = each(false, true)
  report = check_truncation(cat_probes(), bytes, (text, limit) => {
    preview = concat(["> ", cut_bytes(text, limit)])
    if is_lossy { preview.utf8_lossy().into_bytes() } else { preview }
  })

  broken = report.observations.filter(observation => {
    observation.answer is :piece(piece) and piece.utf8_lossy().contains("\u{fffd}")
  })

  expect broken.size == 112
  expect report.observations.filter(observation => splits_code_point(report, observation)) == broken

  lines = "{report}".lines()
  expect lines[..2]
    == ["Failed: 388 of 388 answers are wrong.", "No diagnosis predicts every answer."]
  expect lines.last_items(2) == ["Split characters:", "  an unknown character, inside a code point"]
}

test "a truncation's invalid pieces are splits, though it turns line endings into spaces" {
  report = check_truncation(make_probes(["one\nthe [cat] sat"]), bytes, (text, limit) => {
    cut_bytes(text.replace("\r", " ").replace("\n", " "), limit)
  })

  invalid = report.observations.filter(observation => is_invalid(observation))
  expect invalid.size == 112
  expect invalid.count(observation => not splits_code_point(report, observation)) == 0
}

test "a highlighter's broken piece is a split, though it's nowhere in the text" {
  report = check_highlight(cat_probes(), utf16, (text, start, end) => {
    text.bytes[start..end].upper_ascii()
  })

  broken = report.observations.first_where(each => each.probe.text == "the écat sat")
    else panic("é is inserted before the target")
  expect broken.question == :highlight(5, 8) and broken.answer == :piece([0xa9, 'C', 'A'])
  expect report.splits_in(broken) == [Split { character: "", is_inside_code_point: true }]

  baseline = report.observations[0]
  expect baseline.answer == :piece(['C', 'A', 'T']) and report.wrong_answers().has(baseline)
  expect report.splits_in(baseline) == []
}

test "a piece of the original isn't said to split characters that only meet in the converted text" {
  claimed = Convention { unit: :code_points, line_endings: :removed, rounding: :drop_code_point }
  odd_text = "\ne\n\u{301}x"
  report = check_truncation(make_probes(["e\n[\u{301}]x"]), claimed, (text, limit) => {
    if text == odd_text and limit == 1 { return copy "\ne".bytes }
    model.truncate(claimed, text, limit)
  })

  odd = report.observations.filter(
    each => each.probe.text == odd_text and each.question == :truncate(1)
  )
  expect report.passed()
  expect odd.map(observation => report.splits_in(observation).size) == [0]
}

test "a function that keeps characters whole isn't said to split one" (
  sample: AwkwardSample,
  job: Job,
  convention: Convention,
) {
  claimed = Convention { ..convention, rounding: :drop_grapheme }

  // Removing line endings can join the characters on either side, and a target's edge with them.
  probes = unjoined(make_probes([sample.marked()]) catch _ { return }, claimed.line_endings)
  if probes.is_empty() { return }
  expect check_as(job, probes, claimed, claimed).splits() == []
}

test "a piece is reported to split what its function cut, and nothing that no diagnosis cuts" (
  sample: AwkwardSample,
  own: OwnCharacters,
  claimed: Convention,
  actual: Convention,
) {
  set_time_limit(120s)
  probes = make_probes_with([sample.marked()], awkward.texts(own)) catch BadSample(_) { return }
  report = check_as(each(Job.truncation, :highlight), probes, claimed, actual)
  explanations: List<Convention> = if report.passed() { [claimed] } else { report.diagnoses }
  for observation in report.observations {
    found = Set.of(report.splits_in(observation))
    expect found == Set.of(explanations.flat_map(each => model.splits_by_cut(each, observation)))
    expect report.passed() or found.has_all(Set.of(model.splits_by_cut(actual, observation)))
  }
}

// What a function might put around its piece.
type Extra = nothing | quote_mark | replacement | first_byte | last_byte

fn Extra.encoded(self) -> List<u8> {
  match self {
    :nothing => []
    :quote_mark => copy "> ".bytes
    :replacement => copy "\u{fffd}".bytes
    :first_byte => [0xc3]
    :last_byte => [0xa9]
  }
}

test "every broken piece splits a code point, which is unknown only if none is named" (
  sample: AwkwardSample,
  own: OwnCharacters,
  claimed: Convention,
  actual: Convention,
  before: Extra,
  after: Extra,
) {
  set_time_limit(120s)
  probes = make_probes_with([sample.marked()], awkward.texts(own)) catch BadSample(_) { return }
  truncation = check_truncation(probes, claimed, (text, limit) => {
    before.encoded() + (try model.truncate(actual, text, limit)) + after.encoded()
  })

  highlight = check_highlight(probes, claimed, (text, start, end) => {
    before.encoded() + (try model.cut(actual, text, start, end)) + after.encoded()
  })

  for report in [truncation, highlight] {
    for observation in report.observations {
      found = report.splits_in(observation)
      is_named = found.any(split => split.is_inside_code_point and split.character != "")
      expect found.filter(split => split.character == "")
        == if model.is_broken(observation) and not is_named {
          [Split { character: "", is_inside_code_point: true }]
        } else {
          []
        }
    }
  }
}
