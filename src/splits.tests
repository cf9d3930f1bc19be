import ./awkward { AwkwardSample }
import ./probes
import ./questions { Answer, Question }
import ./samples { Markers }

// Shows a split inside a code point with "!" after its character.
fn shown(marked: Str, claimed: Convention, question: Question, answer: Answer) -> List<Text> {
  probe = Frozen.of(probes.generate([marked], Markers {})[0])
  find(claimed, Observation { probe, question, answer })
    .map(split => split.character + if split.is_inside_code_point { "!" } else { "" })
}

fn split_by(claimed: Convention, answer: Answer) -> List<Text> {
  shown("é\r\n😀o\u{308}[x]", claimed, :span, answer)
}

test split_by {
  Convention { unit: :bytes }, :nothing                         => []
  Convention { unit: :bytes }, :offset(1)                       => ["é!"]
  Convention { unit: :bytes }, :offset(2)                       => []
  Convention { unit: :bytes }, :offset(3)                       => ["\r\n"]
  Convention { unit: :bytes, base: 1 }, :offset(2)              => ["é!"]
  Convention { unit: :bytes, line_endings: :to_lf }, :offset(3) => []
  Convention { unit: :utf16 }, :span(4, 6)                      => ["😀!", "o\u{308}"]
  Convention { unit: :utf16, end: :inclusive }, :span(3, 4)     => []
  Convention { unit: :utf16, end: :inclusive }, :span(3, 3)     => ["😀!"]
  Convention { unit: :graphemes }, :span(1, 3)                  => []
  Convention { unit: :utf16 }, :line_column(1, 1)               => ["😀!"]
  Convention { unit: :utf16, line_base: 1 }, :line_column(1, 1) => []
  Convention { unit: :utf16 }, :line_column(0, 4)               => []
}

test "any number can be an answer" (claimed: Convention, a: Int, b: Int) {
  far = each(Int.min_value(), Int.max_value())
  expect split_by(claimed, :span(far, far)) == []
  expect split_by(claimed, :line_column(far, a)) + split_by(claimed, :line_column(b, far)) == []
}

fn split_by_piece(question: Question, piece: Str) -> List<Text> {
  shown("é-u\u{308}[-]😀", Convention { unit: :bytes }, question, :piece(copy piece.bytes))
}

test split_by_piece {
  :truncate(0), ""                      => []
  :truncate(0), "\u{fffd}"              => ["é!"]
  :truncate(0), "é-u"                   => ["u\u{308}"]
  :truncate(0), "é-u…"                  => ["u\u{308}"]
  :truncate(0), "é-u\u{308}…"           => []
  :truncate(0), "é\u{fffd}"             => []
  :highlight(0, 0), ""                  => []
  :highlight(0, 0), "\u{308}-"          => ["u\u{308}"]
  :highlight(0, 0), "\u{fffd}-u"        => ["é!", "u\u{308}"]
  :highlight(0, 0), "\u{fffd}-\u{fffd}" => ["u\u{308}!", "😀!"]
  :highlight(0, 0), "\u{fffd}\u{fffd}"  => ["😀!"]
  :highlight(0, 0), "elsewhere"         => []
}

test "any bytes can be an answer" (sample: AwkwardSample, claimed: Convention, bytes: List<u8>) {
  question = each(Question.truncate(0), :highlight(0, 0))
  found = shown(sample.marked(), claimed, question, :piece(bytes)) catch _ { return }
  expect found.size <= 2
}

test "every cut in bytes is reported as what it splits" (sample: AwkwardSample) {
  text = (samples.parse(sample.marked()) catch _ { return })[0].text
  claimed = Convention { unit: :bytes }
  var start = 0
  for grapheme in unicode.graphemes(text) {
    for at in start..start + grapheme.size {
      mark = if text.is_boundary(at) { "" } else { "!" }
      expected: List<Text> = if at == start { [] } else { [grapheme + mark] }
      expect shown(sample.marked(), claimed, :start, :offset(at)) == expected
      expect shown(sample.marked(), claimed, :truncate(at), :piece(copy text.bytes[..at]))
        == expected
    }

    start += grapheme.size
  }
}
