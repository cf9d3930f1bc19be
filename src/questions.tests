import ./awkward { AwkwardSample, short_texts }
import ./conventions { End }
import ./cuts { Rounding }
import ./helpers { baseline_probe, bytes, observed }
import ./model
import ./probes
import ./samples { Markers }
import ./units { Unit }

fn answer(marked: Str, question: Question, convention: Convention) -> Answer {
  expected_answer(convention, baseline_probe(marked), question)
}

fn span(convention: Convention) -> Answer {
  answer("\u{1f600}e\u{301}\r\n\n[é\r\nb]", :span, convention)
}

test span {
  Convention { unit: :bytes }                            => :span(10, 15)
  Convention { unit: :utf16 }                            => :span(7, 11)
  Convention { unit: :code_points }                      => :span(6, 10)
  Convention { unit: :graphemes }                        => :span(4, 7)
  Convention { unit: :utf16, base: 1 }                   => :span(8, 12)
  Convention { unit: :utf16, end: :inclusive }           => :span(7, 10)
  Convention { unit: :utf16, line_endings: :to_lf }      => :span(6, 9)
  Convention { unit: :utf16, line_endings: :to_crlf }    => :span(8, 12)
  Convention { unit: :utf16, line_endings: :removed }    => :span(4, 6)
  Convention { unit: :utf16, line_endings: :cr_removed } => :span(6, 9)
}

test "a start doesn't depend on how ranges end" {
  expect answer("é[a]", :start, Convention { unit: :bytes, base: 1, end: :inclusive }) == :offset(3)
}

fn line_column(convention: Convention) -> Answer {
  answer("é\r\na\r\u{1f600}[b]", :line_column, convention)
}

test line_column {
  Convention { unit: :bytes }                         => :line_column(1, 6)
  Convention { unit: :utf16, base: 1 }                => :line_column(1, 5)
  Convention { unit: :graphemes, line_base: 1 }       => :line_column(2, 3)
  Convention { unit: :utf16, line_breaks: :lf_or_cr } => :line_column(2, 2)
}

test "offsets, lines and columns are the model's" (sample: AwkwardSample, convention: Convention) {
  for probe in probes.generate([sample.marked()], Markers {}) catch _ { return } {
    for question in [Question.start, :span, :line_column] {
      expect expected_answer(convention, probe, question)
        == model.answer(convention, probe, question)
    }
  }
}

fn expect_every_cut_as_modeled(convention: Convention, probe: Probe) {
  beyond = model.start_after(convention, probe.text) + 2
  for end in -2..beyond {
    for question in [:truncate(end)]
        + List.filled_by(beyond + 1, at => Question.highlight(at - 1, end)) {
      expect expected_answer(convention, probe, question)
        == model.answer(convention, probe, question)
    }
  }
}

test "every cut is the model's" (sample: AwkwardSample, convention: Convention) {
  probe = baseline_probe(sample.marked()) catch _ { return }
  expect_every_cut_as_modeled(convention, probe)
}

test "every cut is the model's, for each unit and rounding" {
  probe = baseline_probe("[é]\r\n😀\u{308}\n語")
  convention = Convention { unit: each(Unit.all), rounding: each(Rounding.all) }
  expect_every_cut_as_modeled(convention, probe)
}

// Highlights the sample's target, which is counted in bytes, and gets `piece` back.
fn highlight_fits(sample: Str, line_endings: LineEndings, piece: Str) -> Bool {
  claimed = Convention { ..bytes, line_endings }
  (start, end) = model.span(claimed, baseline_probe(sample))
  observed(sample, :highlight(start, end), piece).fits(claimed)
}

test highlight_fits {
  "[a\r\nb]", :as_written, "a\r\nb"       => true
  "[a\r\nb]", :to_lf, "a\r\nb"            => true
  "[a\r\nb]", :to_lf, "a\nb"              => true
  "[a\nb]", :to_crlf, "a\nb"              => true
  "[a\nb]", :to_crlf, "a\r\nb"            => true
  "[a\nb]", :removed, "a\nb"              => true
  "[a\nb]", :removed, "ab"                => true
  "[a]\nb", :removed, "a\n"               => true
  "[a\r\nb\rc]", :cr_removed, "a\nbc"     => true
  "[a\r\nb\rc]", :cr_removed, "a\r\nb\rc" => true
  "\r[a]\r\r\n", :cr_removed, "\ra\r"     => true

  // These convert line endings in a way that the convention doesn't.
  "[a\nb]", :as_written, "a\r\nb"         => false
  "[a\r\nb]", :as_written, "a\nb"         => false
  "[a\rb]", :to_crlf, "a\nb"              => false
  "[a\r\nb]", :to_crlf, "a\nb"            => false

  // These convert to the right piece, but have line endings that are in neither text.
  "[a\nb]", :to_lf, "a\rb"                => false
  "[a\nb]", :to_lf, "a\r\nb"              => false
  "[ab]", :removed, "a\nb\n"              => false

  // These take half of a CR LF for all of it.
  "[a\r\n]", :to_lf, "a\r"                => false
  "[\r\nb]", :to_crlf, "\nb"              => false
  "\r\n[b]", :removed, "\nb"              => false
  "[a]\r\n", :cr_removed, "a\r"           => false
  "[\r\nb\rc]", :cr_removed, "\nb\rc"     => false
}

test "a truncation may be cut from the original, at the place that was asked for" {
  to_lf = Convention { ..bytes, line_endings: :to_lf, rounding: :replace }
  to_crlf = Convention { ..bytes, line_endings: :to_crlf, rounding: :replace }
  cr_removed = Convention { ..bytes, line_endings: :cr_removed, rounding: :replace }
  expect observed("[\u{fffd}]\r\né", :truncate(5), "\u{fffd}\r\n\u{fffd}").fits(to_lf)
  expect observed("[a]\nb\r\n", :truncate(5), "a\nb\r").fits(to_crlf)
  expect not observed("[a]\r\n", :truncate(2), "a\r").fits(to_lf)
  expect not observed("[a]\na\r", :truncate(2), "a\r").fits(to_lf)
  expect observed("[a]\r\nb\rc", :truncate(3), "a\nb").fits(cr_removed)
  expect observed("[a]\r\nb\rc", :truncate(3), "a\r\nb").fits(cr_removed)
  expect observed("[a]\r\nb\rc", :truncate(3), "a\r\nb\r").fits(cr_removed)
  expect observed("[a]\r\nb\rc", :truncate(1), "a").fits(cr_removed)
  expect not observed("[a]\r\nb\rc", :truncate(1), "a\r").fits(cr_removed)
}

test "under conversion to CR LF, a piece of the original may start or end inside one" {
  to_crlf = Convention { ..bytes, line_endings: :to_crlf, rounding: :raw }
  expect observed("\r\n[a]\nb\r\n", :highlight(2, 7), "a\nb\r").fits(to_crlf)
  expect observed("\r\n[a]\nb\r\n", :highlight(1, 3), "\na").fits(to_crlf)

  // This isn't the converted piece, and doesn't convert to it, since its first LF gains a CR.
  expect not observed("\r\n[a]\nb\r\n", :highlight(1, 6), "\na\nb").fits(to_crlf)
}

test "a piece of the original may have a cut code point at each end" {
  to_lf = Convention { ..bytes, line_endings: :to_lf, rounding: :replace }
  expect observed("[語]\r\n語", :highlight(1, 5), "\u{fffd}\u{fffd}\r\n\u{fffd}").fits(to_lf)
}

test "the pieces that fit are the model's, in every short text" {
  convention = Convention { unit: :bytes, line_endings: each(LineEndings.all), rounding: :raw }
  question = each(Question.truncate(3), :highlight(1, 2), :highlight(1, 3), :highlight(2, 4))
  pieces = short_texts(4)
  for text in short_texts(4) {
    probe = baseline_probe("[b]{text}")
    for piece in pieces {
      answer = Answer.piece(concat([if question is :truncate(_) { "b" } else { "" }, piece]))
      observation = Observation { probe, question, answer }
      expect observation.fits(convention) == model.predicts(convention, observation)
    }
  }
}

test "a piece of the original only fits in the place that was asked for" (
  sample: AwkwardSample,
  convention: Convention,
) {
  set_time_limit(120s)

  // The text is there twice, so that every piece is also in a wrong place.
  (before, target, after) = sample.parts()
  marked = "{before}[{target}]{after}\r\n{before}\n{target}\r{after}"
  probe = baseline_probe(marked) catch _ { return }
  blunt = Convention { unit: convention.unit, rounding: convention.rounding }
  size = model.length(convention.unit, probe.text)
  for first in 0..=size {
    for last in first..=min(first + 6, size) {
      answer = Answer.piece(model.cut(blunt, probe.text, first, last) else continue)
      for start in -1..size {
        for question in [Question.truncate(start), :highlight(start, start + 3)] {
          observation = Observation { probe, question, answer }
          expect observation.fits(convention) == model.predicts(convention, observation)
        }
      }
    }
  }
}

test "any number can be an offset to cut at" {
  convention = Convention { unit: :bytes, base: each(0, 1), end: each(End.all) }
  (lowest, highest) = (Int.min_value(), Int.max_value())
  expect answer("[ab]", :highlight(lowest, highest), convention) == :piece(['a', 'b'])
  expect answer("[ab]", :highlight(highest, lowest), convention) == :piece([])
  expect answer("[ab]", :truncate(highest), Convention { ..convention, overrun: :refuse })
    == :nothing
}
