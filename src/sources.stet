// The texts that a right piece may be cut from. A function that converts line endings has to count
// in the converted text, but it needn't take its answer from there.

import ./conventions { Convention, LineEndings }
import ./cuts { Cut }
import ./probes { Probe }
import ./questions { Answer, Question }

type Source =
  | converted
  | original

  // Only CR LF has become LF. A lone CR counts the same as the LF that it would become, so every
  // offset is the same as in the converted text.
  | lone_crs_kept

// A piece that's in several of them is taken to be from the first.
table sources_under(line_endings: LineEndings) -> [Source] {
  :as_written                         => [:converted]
  :to_lf                              => [:converted, :original, :lone_crs_kept]
  :to_crlf or :removed or :cr_removed => [:converted, :original]
}

fn Source.text(self, line_endings: LineEndings, written: Str) -> Text {
  match self {
    :converted => line_endings.convert(written)
    :original => written
    :lone_crs_kept => written.replace("\r\n", "\n")
  }
}

// Returns true if `piece` is all of one of the texts.
pub fn is_whole(line_endings: LineEndings, written: Str, piece: [u8]) -> Bool {
  // The converted text is always whole. No other is, unless line endings are converted.
  claim if piece == line_endings.convert_bytes(written) { result }
  claim if line_endings is :as_written { result == (piece == written.bytes) }

  sources_under(line_endings).any(source => source.text(line_endings, written).bytes == piece)
}

// Returns the shortest right answer to a bare truncation that each of the texts gives.
pub fn truncations(convention: Convention, probe: Probe, question: Question) -> List<Answer> {
  require question is :truncate(_)

  // The expected answer is among them. No other is, unless line endings are converted.
  spec expected_answer = questions.expected_answer(convention, probe, question)
  claim result.has(expected_answer)
  claim if convention.line_endings is :as_written { result == [expected_answer] }

  (line_endings, written) = (convention.line_endings, probe.text[..])
  converted = line_endings.convert(written)
  expected = questions.expected_cut(convention, converted, question) else return [:nothing]
  sources_under(line_endings).filter_map(source => {
    piece = match source {
      :converted => expected.piece(converted)
      :original => {
        end = try line_endings.origins(written, expected.end).first()
        Cut { ..expected, end }.piece(written)
      }
      :lone_crs_kept => expected.piece(source.text(line_endings, written))
    }

    Answer.piece(piece)
  })
}

// Where a right piece was cut. The text is the original if the piece had to come from there, and
// otherwise the converted one.
pub data Origin { text: Text, cut: Cut }

// Returns none unless `piece` is what one of the texts has in the place that was asked for.
pub fn origin_of(convention: Convention, written: Str, question: Question, piece: [u8]) -> Origin? {
  line_endings = convention.line_endings
  converted = line_endings.convert(written)
  expected = try questions.expected_cut(convention, converted, question)
  wanted = expected.piece(converted)

  // Whichever text it's from, the piece may differ from the expected one only in its line endings.
  for source in sources_under(line_endings) {
    match source {
      :converted => if piece == wanted { return Origin { text: converted, cut: expected } }
      :original => if line_endings.convert_bytes(piece) == wanted
          and original_cut(line_endings, written, question, expected, wanted, piece) is some(cut) {
        return Origin { text: written, cut }
      }
      :lone_crs_kept => if piece.replace("\r", "\n") == wanted
          and expected.piece(source.text(line_endings, written)) == piece {
        return Origin { text: converted, cut: expected }
      }
    }
  }

  none
}

// Returns the cut of the original that gives `piece`, in the place where `expected` gives `wanted`.
fn original_cut(
  line_endings: LineEndings,
  written: Str,
  question: Question,
  expected: Cut,
  wanted: [u8],
  piece: [u8],
) -> Cut? {
  ends = line_endings.origins(written, expected.end)

  // What's left of a code point is the same in either text, so the piece's size gives the range's.
  size = try Size.of(expected.end - expected.start + piece.size - wanted.size)
  for start in line_endings.origins(written, expected.start) {
    if question is :truncate(_) and start > 0 { break }
    cut = Cut { ..expected, start, end: start + size }
    if ends.has(cut.end) and cut.piece(written) == piece { return cut }
  }

  none
}
