import ./awkward { AwkwardSample, Ellipsis }
import ./conventions { End }
import ./helpers { baseline_probe, bytes }
import ./model
import ./verdicts { Observation }

fn expected_text(convention: Convention, limit: Int) -> Text? {
  probe = baseline_probe("é [cat] sat") catch _ { panic("it's well marked") }
  :piece(piece) = expected_answer(convention, probe, limit, "…") else return none
  piece.utf8_lossy()
}

test expected_text {
  bytes, 11                                    => "é cat sat"
  bytes, 10                                    => "é cat sat"
  bytes, 9                                     => "é cat…"
  bytes, 6                                     => "é …"
  bytes, 4                                     => "…"
  Convention { unit: :utf16 }, 9               => "é cat sat"
  Convention { unit: :utf16 }, 8               => "é cat s…"
  Convention { ..bytes, base: 1 }, 10          => "é cat…"
  Convention { ..bytes, end: :inclusive }, 9   => "é cat sat"
  Convention { ..bytes, rounding: :keep_grapheme }, 4 => "é…"
  Convention { ..bytes, rounding: :refuse }, 4 => none
  Convention { ..bytes, overrun: :refuse }, 11 => none
  Convention { ..bytes, overrun: :refuse }, 10 => "é cat sat"
  Convention { ..bytes, overrun: :refuse }, 2  => none
  Convention { ..bytes, fit: :utf16 }, 9       => "é cat sat"
  Convention { ..bytes, fit: :utf16 }, 8       => "é ca…"
  Convention { ..bytes, fit: :utf16, overrun: :refuse }, 10 => none
  Convention { unit: :utf16, fit: :bytes, room: :nothing }, 9 => "é cat sat…"
  Convention { ..bytes, trims: true }, 6       => "é…"
}

fn trimmed_at(marked: Str, limit: Int) -> List<u8>? {
  convention = Convention { ..bytes, rounding: :raw, room: :nothing, trims: true }
  :piece(piece) = expected_answer(convention, baseline_probe(marked), limit, " + ") else return none
  piece
}

test "only the whitespace at the end of a cut is trimmed, and all of Unicode's is" {
  expect trimmed_at(" [a]\t\u{b}\u{a0}\u{3000}\r\nb", 11) == concat([" a + "])
  expect trimmed_at("[ ] b", 2) == concat([" + "])
  expect trimmed_at("[a] \u{200b}b", 5) == concat(["a \u{200b} + "])
  expect trimmed_at("[a] \u{2028}b", 3) == concat(["a ", [u8(0xe2)], " + "])
  expect trimmed_at("[a] ", 2) == concat(["a "])
}

test "any number can be a limit" {
  convention = Convention { ..bytes, base: each(0, 1), end: each(End.all) }
  expect expected_text(convention, Int.max_value()) == "é cat sat"
  expect expected_text(convention, Int.min_value()) == "…"
}

test "every expected answer is the model's, and fits" (
  sample: AwkwardSample,
  convention: Convention,
  mark: Ellipsis,
) {
  probe = baseline_probe(sample.marked()) catch _ { return }
  ellipsis = mark.encoded
  for limit in -2..2 * probe.text.size + 3 {
    answer = expected_answer(convention, probe, limit, ellipsis)
    modeled = model.truncate(convention, probe.text, limit, ellipsis)
    expect answer == (modeled.map(piece => Answer.piece(piece)) else :nothing)
    expect Observation { probe, question: :truncate(limit), answer, ellipsis }.fits(convention)
  }
}
