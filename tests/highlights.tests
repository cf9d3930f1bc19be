// Highlighters, which return the text between two offsets.

import ../textpos { Convention, LineEndings, check_highlight, make_probes }
import ../src/awkward { AwkwardSample }
import ../src/helpers { bytes, cat_probes, check_as, slice_utf16, utf16 }
import ../src/model
import ../src/questions

test "a highlighter that's given offsets in another unit is diagnosed" {
  expect check_highlight(cat_probes(), utf16, slice_utf16).passed()

  // No range overruns the text, so the answers can't show what it would do with one.
  report = check_highlight(cat_probes(), Convention { unit: :code_points }, slice_utf16)
  actual = Convention { ..utf16, rounding: :replace }
  expect report.diagnoses == [actual, Convention { ..actual, overrun: :refuse }]
}

test "a highlighter that converts line endings is diagnosed, and passes if it says so" {
  to_lf = Convention { ..utf16, line_endings: :to_lf }
  claimed = each(utf16, to_lf)
  report = check_highlight(
    cat_probes(),
    claimed,
    (text, start, end) => slice_utf16(text.replace("\r\n", "\n"), start, end),
  )
  expect report.passed() == (claimed == to_lf)
  expect report.diagnoses.has(to_lf) == (claimed == utf16)
  expect report.diagnoses.all(each => each.unit is :utf16 and each.line_endings is :to_lf)
}

test "no convention explains a function that changes line endings after it cuts" {
  claimed = Convention { ..bytes, line_endings: each(LineEndings.all) }
  (from, to) = each(("\r\n", "\n"), ("\n", "\r"))
  report = check_highlight(make_probes(["a [b\r\nc\rd\ne]"]), claimed, (text, start, end) => {
    (try model.cut(claimed, text, start, end)).replace(from, to)
  })

  // A text whose line endings are converted may have none left to change.
  is_changed = claimed.line_endings is :as_written | :to_crlf
    or (claimed.line_endings is :to_lf | :cr_removed and from == "\n")
  expect report.passed() == not is_changed
  expect report.diagnoses == []
}

test "a highlighter fails if its piece of the original is from the wrong place" {
  (marked, line_endings, piece) = each(
    ("c\nat, [cat]", LineEndings.removed, "c\nat"),
    ("[cat] and\ncat\r\n", :removed, "\ncat\r\n"),
    ("c\rat, [cat]", :cr_removed, "c\rat"),
    ("a\r\nb [a\nb]", :to_lf, "a\r\nb"),
    ("a\nb [a\r\nb]", :to_crlf, "a\nb"),
    ("\r [\u{fffd}\n]", :to_lf, "\u{fffd}\r"),
  )

  claimed = Convention { ..bytes, line_endings }
  report = check_highlight(make_probes([marked])[..1], claimed, (_, _, _) => copy piece.bytes)
  expect not report.passed()
}

test "a highlighter that does what it claims is expected to return the target" (
  sample: AwkwardSample,
  convention: Convention,
) {
  claimed = Convention { ..convention, line_endings: :as_written }
  probes = make_probes([sample.marked()]) catch _ { return }
  for observation in check_as(:highlight, probes, claimed, claimed).observations {
    expect observation.answer == :piece(copy observation.probe.target().bytes)
    expect observation.answer
      == questions.expected_answer(claimed, observation.probe, observation.question)
  }
}
