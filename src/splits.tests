import ./awkward { AwkwardSample, Ellipsis }
import ./cuts { Rounding }
import ./helpers { baseline_probe, observed }
import ./model
import ./questions { Answer, Question }
import ./samples

// Shows a split inside a code point with "!" after its character.
fn shown(marked: Str, claimed: Convention, question: Question, answer: Answer) -> List<Text> {
  observation = Observation { probe: baseline_probe(marked), question, answer }
  found = if answer is :piece(_) {
    at_guessed_cut(claimed, observation)
  } else {
    at_position(claimed, observation)
  }

  found.map(split => split.character + if split.is_inside_code_point { "!" } else { "" })
}

fn split_by(claimed: Convention, answer: Answer) -> List<Text> {
  shown("é\r\n😀o\u{308}[x]", claimed, :span, answer)
}

test split_by {
  Convention { unit: :bytes }, :nothing                         => []
  Convention { unit: :bytes }, :offset(1)                       => ["é!"]
  Convention { unit: :bytes }, :offset(2)                       => []
  Convention { unit: :bytes }, :offset(3)                       => ["\r\n"]
  Convention { unit: :bytes, base: 1 }, :offset(2)              => ["é!"]
  Convention { unit: :bytes, line_endings: :to_lf }, :offset(3) => []
  Convention { unit: :utf16 }, :span(4, 6)                      => ["😀!", "o\u{308}"]
  Convention { unit: :utf16, end: :inclusive }, :span(3, 4)     => []
  Convention { unit: :utf16, end: :inclusive }, :span(3, 3)     => ["😀!"]
  Convention { unit: :graphemes }, :span(1, 3)                  => []
  Convention { unit: :utf16 }, :line_column(1, 1)               => ["😀!"]
  Convention { unit: :utf16, line_base: 1 }, :line_column(1, 1) => []
  Convention { unit: :utf16 }, :line_column(0, 4)               => []
}

test "any number can be an answer" (claimed: Convention, a: Int, b: Int) {
  far = each(Int.min_value(), Int.max_value())
  expect split_by(claimed, :span(far, far)) == []
  expect split_by(claimed, :line_column(far, a)) + split_by(claimed, :line_column(b, far)) == []
}

fn split_by_piece(question: Question, piece: Str) -> List<Text> {
  shown("é-u\u{308}[-]😀", Convention { unit: :bytes }, question, :piece(copy piece.bytes))
}

test split_by_piece {
  :truncate(0), ""                      => []
  :truncate(0), "\u{fffd}"              => ["é!"]
  :truncate(0), "é-u"                   => ["u\u{308}"]
  :truncate(0), "é-u…"                  => ["u\u{308}"]
  :truncate(0), "é-u\u{308}…"           => []
  :truncate(0), "é\u{fffd}"             => []
  :truncate(0), "é-\u{fffd}"            => []
  :highlight(0, 0), ""                  => []
  :highlight(0, 0), "\u{308}-"          => ["u\u{308}"]
  :highlight(0, 0), "\u{fffd}-u"        => ["é!", "u\u{308}"]
  :highlight(0, 0), "\u{fffd}-\u{fffd}" => ["u\u{308}!", "😀!"]
  :highlight(0, 0), "\u{fffd}\u{fffd}"  => ["😀!"]
  :highlight(0, 0), "elsewhere"         => []
}

test "an unknown character comes after the guess, which may be between code points" {
  answer = Answer.piece(concat(["o-", [u8(0xc3)]]))
  observation = Observation { probe: baseline_probe("[o\u{308}]é"), question: :truncate(1), answer }
  expect in_answer(Convention { unit: :bytes }, [], observation) == [
    Split { character: "o\u{308}", is_inside_code_point: false },
    Split { character: "", is_inside_code_point: true },
  ]
}

test "any bytes can be an answer" (sample: AwkwardSample, claimed: Convention, bytes: List<u8>) {
  question = each(Question.truncate(0), :highlight(0, 0))
  found = shown(sample.marked(), claimed, question, :piece(bytes)) catch _ { return }
  expect found.size <= 2
}

test "every cut in bytes is reported as what it splits" (sample: AwkwardSample) {
  text = (samples.parse(sample.marked()) catch _ { return })[0].text
  claimed = Convention { unit: :bytes }
  var start = 0
  for grapheme in unicode.graphemes(text) {
    for at in start..start + grapheme.size {
      mark = if text.is_boundary(at) { "" } else { "!" }
      expected: List<Text> = if at == start { [] } else { [grapheme + mark] }
      expect shown(sample.marked(), claimed, :start, :offset(at)) == expected
      expect shown(sample.marked(), claimed, :truncate(at), :piece(copy text.bytes[..at]))
        == expected
    }

    start += grapheme.size
  }
}

test "every offset and span is reported as what it splits" (
  sample: AwkwardSample,
  convention: Convention,
) {
  claimed = Convention { ..convention, unit: each(Unit.all) }
  probe = baseline_probe(sample.marked()) catch _ { return }
  text = model.converted(claimed.line_endings, probe.text)
  beyond = model.length(claimed.unit, text) + 2
  for first in -1..beyond {
    start = first + claimed.base
    at_start = model.splits_at(claimed.unit, text, first)
    expect at_position(claimed, Observation { probe, question: :start, answer: :offset(start) })
      == at_start

    for last in -1..beyond {
      end = last + claimed.base - if claimed.end is :inclusive { 1 } else { 0 }
      expect at_position(claimed, Observation { probe, question: :span, answer: :span(start, end) })
        == at_start + model.splits_at(claimed.unit, text, last)
    }
  }
}

fn split_by_column(
  claimed: Convention,
  probe: Frozen<Probe>,
  line: Int,
  column: Int,
) -> List<Split> {
  at_position(claimed, Observation {
    probe,
    question: :line_column,
    answer: :line_column(line, column),
  })
}

test "every line and column is reported as what it splits" (
  sample: AwkwardSample,
  convention: Convention,
) {
  claimed = Convention { ..convention, unit: each(Unit.all) }
  probe = baseline_probe(sample.marked()) catch _ { return }
  var before = ""
  for character in model.visible_characters(probe.text) {
    (line, column) = model.line_and_column(claimed, before)
    for offset in 0..=model.length(claimed.unit, character) {
      if offset > 0 and model.lines_ended(claimed.line_breaks, character) == 2 { break }
      expect split_by_column(claimed, probe, line, column + offset)
        == model.splits_at(claimed.unit, character, offset)
    }

    before.add(character)
  }
}

test "CR LF is split by a place between them, even if each ends a line" {
  claimed = Convention { unit: each(Unit.all), line_breaks: :lf_and_cr_apart }
  probe = baseline_probe("[a]\r\nb")
  crlf = [Split { character: "\r\n", is_inside_code_point: false }]
  expect split_by_column(claimed, probe, 0, 2) == crlf
  expect split_by_column(claimed, probe, 1, 0) == crlf
  expect split_by_column(claimed, probe, 1, 1) + split_by_column(claimed, probe, 2, 0) == []
}

fn split_by_cut(
  claimed: Convention,
  probe: Frozen<Probe>,
  question: Question,
  piece: [u8],
) -> List<Split> {
  at_guessed_cut(claimed, Observation { probe, question, answer: :piece(piece) })
}

// Returns a function's cut from `first` to `last`, which doesn't spare any character.
fn blunt_cut(unit: Unit, rounding: Rounding, text: Str, first: Int, last: Int) -> List<u8> {
  model.cut(Convention { unit, rounding }, text, first, last) else panic("it clamps")
}

// A U+FFFD that's cut and replaced looks whole, so a text that has one is only cut raw.
fn blunt_roundings(text: Str) -> List<Rounding> {
  if text.contains("\u{fffd}") { [:raw] } else { [:raw, :replace] }
}

test "every truncation is reported as what it splits" (sample: AwkwardSample, claimed: Convention) {
  unit = each(Unit.all)
  probe = baseline_probe(sample.marked()) catch _ { return }
  converted = model.converted(claimed.line_endings, probe.text)
  for text in [converted, probe.text] {
    for rounding in blunt_roundings(text) {
      for limit in 0..=model.length(unit, text) {
        piece = blunt_cut(unit, rounding, text, 0, limit)

        // A piece that starts both texts is read as the claim says, in the converted one.
        intact = blunt_cut(unit, :drop_code_point, text, 0, limit)
        if text != converted and converted.bytes.starts_with(intact) { continue }
        expect split_by_cut(claimed, probe, :truncate(limit), piece)
          == model.splits_at(unit, text, limit)
      }
    }
  }
}

test "every highlight is reported as what it splits" (sample: AwkwardSample, claimed: Convention) {
  set_time_limit(120s)
  unit = each(Unit.all)
  probe = baseline_probe(sample.marked()) catch _ { return }
  text = model.converted(claimed.line_endings, probe.text)
  before = model.converted(claimed.line_endings, probe.text[..probe.start.bytes])
  size = model.length(unit, text)
  for rounding in blunt_roundings(text) {
    for first in 0..size {
      for last in first + 1..=size {
        piece = blunt_cut(unit, rounding, text, first, last)
        found = split_by_cut(claimed, probe, :highlight(first, last), piece)
        expected = model.splits_at(unit, text, first) + model.splits_at(unit, text, last)
        is_broken = expected.any(split => split.is_inside_code_point)
        intact = blunt_cut(unit, :drop_code_point, text, first, last)

        // Half of a surrogate pair can't be told from the text's own U+FFFD.
        if is_broken and text.contains("\u{fffd}") and unit is :utf16 { continue }

        // Repeated text may hide where a piece came from, but not that a code point was cut.
        expect found.any(split => split.is_inside_code_point) == is_broken
        if (not intact.is_empty() and model.copies(text, intact).size == 1)
            or (not is_broken and blunt_cut(unit, :raw, text, 0, first) == before.bytes) {
          expect found == expected
        }
      }
    }
  }
}

fn split_by_original(
  marked: Str,
  line_endings: LineEndings,
  question: Question,
  piece: Str,
) -> List<Text> {
  shown(marked, Convention { unit: :bytes, line_endings }, question, :piece(copy piece.bytes))
}

test split_by_original {
  "\n[o\u{308}]", :to_crlf, :truncate(0), "\no"               => ["o\u{308}"]
  "[a]\r\n", :to_lf, :truncate(0), "a\r"                      => ["\r\n"]
  "[a]\r\n", :removed, :truncate(0), "a\r"                    => ["\r\n"]
  "[a]\r\n", :to_lf, :highlight(0, 0), "a\r"                  => ["\r\n"]
  "\r\n[a]", :removed, :highlight(0, 0), "\na"                => ["\r\n"]
  "\r\n[a]", :to_lf, :highlight(0, 0), "\na"                  => []
  "a[\r\nb]", :to_crlf, :highlight(0, 0), "\nb"               => ["\r\n"]
  "\n[a]é", :to_crlf, :highlight(0, 0), "\na\u{fffd}"         => ["\r\n", "é!"]
  "é\n[a]", :to_crlf, :highlight(0, 0), "\u{fffd}\na"         => ["é!"]
  "o\u{308}\r\n[a]", :to_lf, :highlight(0, 0), "\u{308}\r\na" => ["o\u{308}"]

  // These have line endings that are in neither text.
  "\n[o\u{308}]", :to_lf, :truncate(0), "\r\no"               => ["o\u{308}"]
  "\n[o\u{308}]", :to_lf, :highlight(0, 0), "\r\no"           => ["o\u{308}"]
  "\no--\n[o\u{308}]", :to_lf, :highlight(0, 0), "\r\no"      => ["o\u{308}"]
}

test "a target that starts with LF doesn't split the CR LF that it would become" {
  claimed = Convention { unit: :bytes, line_endings: :to_crlf }
  expect in_answer(claimed, [], observed("a[\nb]", :highlight(1, 4), "\nb")) == []
}

test "a piece that's only in the original text splits what it does there" (
  sample: AwkwardSample,
  convention: Convention,
) {
  set_time_limit(120s)
  claimed = Convention { ..convention, line_endings: each(LineEndings.all) }

  // Removing a line ending joins the letter and the accent around it.
  probe = baseline_probe(sample.marked() + "\r\ne\n\u{301}\ro\r\u{308}") catch _ { return }
  size = model.length(claimed.unit, probe.text)
  for first in 0..=size {
    for last in first..=size {
      piece = blunt_cut(claimed.unit, :raw, probe.text, first, last)
      (before, through) = (
        blunt_cut(claimed.unit, :raw, probe.text, 0, first),
        blunt_cut(claimed.unit, :raw, probe.text, 0, last),
      )
      start = model.start_after(claimed, before.utf8() else continue)
      end = model.end_of(claimed, through.utf8() else continue)
      observation = Observation { probe, question: :highlight(start, end), answer: :piece(piece) }
      if not model.predicts(claimed, observation) { continue }
      expect Set.of(in_answer(claimed, [], observation))
        == Set.of(model.splits_by_cut(claimed, observation))
    }
  }
}

fn split_by_repeated(marked: Str) -> List<Text> {
  shown(marked, Convention { unit: :bytes }, :highlight(0, 0), :piece(['o']))
}

test split_by_repeated {
  "o--o\u{308}[x]---o"        => ["o\u{308}"]
  "o\u{308}--o[x]---o\u{308}" => []
  "o\u{308}---[x]o"           => []
  "o\u{308}[x]--o"            => ["o\u{308}"]
  "o---[x]o\u{308}"           => ["o\u{308}"]
}

// No limit is this short, so where the answer was cut has to be guessed.
fn guessed_before(ellipsis: Str, piece: Str) -> List<Text> {
  observation = observed("[a].\u{301}.\u{301}é", :truncate(0), piece, ellipsis)
  in_answer(Convention { unit: :bytes }, [], observation)
    .map(split => split.character + if split.is_inside_code_point { "!" } else { "" })
}

test guessed_before {
  "...", "a..."                                   => []
  "...", "a...."                                  => [".\u{301}"]
  "...", "a.."                                    => [".\u{301}"]
  ".", "a.."                                      => [".\u{301}"]
  "...", "a.\u{fffd}..."                          => [".\u{301}!"]
  "...", "> \u{fffd}..."                          => ["!"]
  "\u{fffd}", "a.\u{301}.\u{301}\u{fffd}"         => []
  "\u{fffd}", "a.\u{301}.\u{301}\u{fffd}\u{fffd}" => ["é!"]
}

test "an ellipsis that's cut through is a broken piece" {
  answer = Answer.piece(concat(["a", "…".bytes[..2]]))
  observation = Observation {
    probe: baseline_probe("[a]bcde"),
    question: :truncate(3),
    answer,
    ellipsis: "…",
  }

  expect in_answer(Convention { unit: :bytes }, [], observation)
    == [Split { character: "", is_inside_code_point: true }]
}

test "a text that fits isn't split, though its last character ends with the ellipsis" {
  observation = observed("[o\u{308}]", :truncate(3), "o\u{308}", ellipsis: "\u{308}")
  expect in_answer(Convention { unit: :bytes }, [], observation) == []
}

test "a right answer with an ellipsis splits what its kept part does" (
  sample: AwkwardSample,
  claimed: Convention,
  mark: Ellipsis,
) {
  set_time_limit(120s)
  probe = baseline_probe(sample.marked() + "\r\ne\n\u{301}\ro\r\u{308}..") catch _ { return }
  ellipsis = mark.encoded
  answers = [model.converted(claimed.line_endings, probe.text), probe.text].flat_map(text => {
    List.filled_by(text.size + 1, end => concat([text.bytes[..end], ellipsis]))
  })

  for limit in 0..=model.end_of(claimed, probe.text) {
    for piece in answers + [model.truncate(claimed, probe.text, limit, ellipsis) else continue] {
      observation = Observation {
        probe,
        question: :truncate(limit),
        answer: :piece(piece),
        ellipsis,
      }

      if not observation.fits(claimed) { continue }
      expect in_answer(claimed, [], observation) == model.splits_by_cut(claimed, observation)
    }
  }
}

fn split_after_trimming(marked: Str, limit: Int, piece: Str) -> List<Text> {
  claimed = Convention { unit: :code_points, rounding: :drop_code_point, trims: true }
  observation = observed(marked, :truncate(limit), piece, ellipsis: "…")
  expect observation.fits(claimed)
  in_answer(claimed, [], observation).map(split => split.character)
}

test split_after_trimming {
  "[a]\r\nbc", 3, "a…"            => []
  "[a] \u{301}bc", 3, "a…"        => []
  "[a] o\u{301}bc", 4, "a o…"     => ["o\u{301}"]
  "[a]\u{600} bc", 4, "a\u{600}…" => ["\u{600} "]
}
