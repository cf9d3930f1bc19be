import ./awkward { AwkwardSample }
import ./conventions { End }
import ./cuts { Rounding }
import ./helpers { baseline_probe }
import ./model
import ./probes
import ./samples { Markers }
import ./units { Unit }

fn answer(marked: Str, question: Question, convention: Convention) -> Answer {
  expected_answer(convention, baseline_probe(marked), question)
}

fn span(convention: Convention) -> Answer {
  answer("\u{1f600}e\u{301}\r\n\n[é\r\nb]", :span, convention)
}

test span {
  Convention { unit: :bytes }                            => :span(10, 15)
  Convention { unit: :utf16 }                            => :span(7, 11)
  Convention { unit: :code_points }                      => :span(6, 10)
  Convention { unit: :graphemes }                        => :span(4, 7)
  Convention { unit: :utf16, base: 1 }                   => :span(8, 12)
  Convention { unit: :utf16, end: :inclusive }           => :span(7, 10)
  Convention { unit: :utf16, line_endings: :to_lf }      => :span(6, 9)
  Convention { unit: :utf16, line_endings: :to_crlf }    => :span(8, 12)
  Convention { unit: :utf16, line_endings: :removed }    => :span(4, 6)
  Convention { unit: :utf16, line_endings: :cr_removed } => :span(6, 9)
}

test "a start doesn't depend on how ranges end" {
  expect answer("é[a]", :start, Convention { unit: :bytes, base: 1, end: :inclusive }) == :offset(3)
}

fn line_column(convention: Convention) -> Answer {
  answer("é\r\na\r\u{1f600}[b]", :line_column, convention)
}

test line_column {
  Convention { unit: :bytes }                         => :line_column(1, 6)
  Convention { unit: :utf16, base: 1 }                => :line_column(1, 5)
  Convention { unit: :graphemes, line_base: 1 }       => :line_column(2, 3)
  Convention { unit: :utf16, line_breaks: :lf_or_cr } => :line_column(2, 2)
}

test "offsets, lines and columns are the model's" (sample: AwkwardSample, convention: Convention) {
  for probe in probes.generate([sample.marked()], Markers {}) catch _ { return } {
    for question in [Question.start, :span, :line_column] {
      expect expected_answer(convention, probe, question)
        == model.answer(convention, probe, question)
    }
  }
}

fn expect_every_cut_as_modeled(convention: Convention, probe: Probe) {
  beyond = model.start_after(convention, probe.text) + 2
  for end in -2..beyond {
    for question in [:truncate(end)]
        + List.filled_by(beyond + 1, at => Question.highlight(at - 1, end)) {
      expect expected_answer(convention, probe, question)
        == model.answer(convention, probe, question)
    }
  }
}

test "every cut is the model's" (sample: AwkwardSample, convention: Convention) {
  probe = baseline_probe(sample.marked()) catch _ { return }
  expect_every_cut_as_modeled(convention, probe)
}

test "every cut is the model's, for each unit and rounding" {
  probe = baseline_probe("[é]\r\n😀\u{308}\n語")
  convention = Convention { unit: each(Unit.all), rounding: each(Rounding.all) }
  expect_every_cut_as_modeled(convention, probe)
}

test "any number can be an offset to cut at" {
  convention = Convention { unit: :bytes, base: each(0, 1), end: each(End.all) }
  (lowest, highest) = (Int.min_value(), Int.max_value())
  expect answer("[ab]", :highlight(lowest, highest), convention) == :piece(['a', 'b'])
  expect answer("[ab]", :highlight(highest, lowest), convention) == :piece([])
  expect answer("[ab]", :truncate(highest), Convention { ..convention, overrun: :refuse })
    == :nothing
}
