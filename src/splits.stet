// Finds the characters that an answer splits.

import unicode
import ./conventions { Convention, LineEndings }
import ./cuts { Cut, Gap, replacement }
import ./ellipses
import ./probes { Probe }
import ./sources { Origin }
import ./units { Unit }
import ./verdicts { Observation }

// A visible character that an answer cuts in two. If the cut is inside one of its code points, as
// in half of a surrogate pair, the pieces aren't even valid text. `character` is empty if the
// piece shows that a code point was cut, but not which.
pub data Split { character: Text, is_inside_code_point: Bool }

// Returns what an answer splits. A broken piece has cut a code point, even if none can be named.
pub fn in_answer(
  claimed: Convention,
  diagnoses: [Convention],
  observation: Observation,
) -> List<Split> {
  var found = named_splits(claimed, diagnoses, observation)
  if is_broken(observation) and not found.any(split => split.is_inside_code_point) {
    found.push(Split { character: "", is_inside_code_point: true })
  }

  found
}

// Returns true for a piece that isn't valid UTF-8, or has a U+FFFD when the probe's text has none.
fn is_broken(observation: Observation) -> Bool {
  :piece(bytes) = observation.kept_part() else return false
  bytes.utf8() is none
    or (bytes.contains(replacement) and not observation.probe.text.contains(replacement))
}

// A piece of text doesn't say where it was cut, but each convention that predicts it does, so its
// place is only guessed if there's none.
fn named_splits(
  claimed: Convention,
  diagnoses: [Convention],
  observation: Observation,
) -> List<Split> {
  if observation.answer is not :piece(_) { return at_position(claimed, observation) }

  var fitting = diagnoses.filter(diagnosis => observation.fits(diagnosis))
  if fitting.is_empty() and observation.fits(claimed) { fitting.push(claimed) }
  if fitting.is_empty() { return at_guessed_cut(claimed, observation) }

  Set.of(fitting.flat_map(convention => at_predicted_cut(convention, observation))).keys()
}

fn at_predicted_cut(convention: Convention, observation: Observation) -> List<Split> {
  limit = observation.limit_with_ellipsis() else {
    Origin { text, cut } = origin_of(convention, observation)
    return at_edges_of_cut(text, cut)
  }

  question = match ellipses.plan(convention, observation.probe.text, limit, observation.ellipsis) {
    :keep_whole | :refuse => return []
    :cut(asked) | :cut_or_refuse(asked) => asked
  }

  bare = observation.bare_truncations(convention, question)
      .first_where(each => each.fits_bare(convention))
    else panic("it fits")
  Origin { text, cut } = origin_of(convention, bare)
  piece = cut.piece(text)
  taken_off = piece.size - ellipses.trimmed_size(convention.trims, piece)
  at_edges_of_cut(text, Cut { ..cut, end: cut.end - taken_off })
}

// A piece that's only in the original text is judged by what it splits there.
fn origin_of(convention: Convention, bare: Observation) -> Origin {
  :piece(bytes) = bare.answer else panic("only a piece was cut")
  sources.origin_of(convention, bare.probe.text, bare.question, bytes) else panic("it fits")
}

fn at_edges_of_cut(text: Str, cut: Cut) -> List<Split> {
  if cut.start == cut.end { return [] }
  at_byte(text, cut.start) + at_byte(text, cut.end)
}

// Returns what an offset, a span or a column splits, when it's read as `claimed` says.
fn at_position(claimed: Convention, observation: Observation) -> List<Split> {
  written = observation.probe.text
  text = claimed.line_endings.convert(written)
  match observation.answer {
    :nothing => []
    :offset(start) => after_length(text, claimed.unit, claimed.length_at_start(start))
    :span(start, end) => after_length(text, claimed.unit, claimed.length_at_start(start))
      + after_length(text, claimed.unit, claimed.length_at_end(end))
    :line_column(line, column) => {
      // A line may end between CR and LF, so the place is looked at in the whole text.
      (start, end) = line_range(written, claimed, line) else return []
      length = claimed.length_at_start(column)
      gap = gap_after(written[start..end], claimed.unit, length) else return []
      at_gap(written, Gap { before: start + gap.before, after: start + gap.after })
    }
    :piece(_) => panic("a piece has no position")
  }
}

// Guesses where a piece that no convention predicts was cut, by looking for it in the text.
fn at_guessed_cut(claimed: Convention, observation: Observation) -> List<Split> {
  :piece(kept) = observation.kept_part() else panic("only a piece was cut")
  written = observation.probe.text
  text = claimed.line_endings.convert(written)
  if observation.question is not :truncate(_) {
    return in_highlight(observation.probe, claimed.line_endings, text, kept) else []
  }

  intact = intact_part(kept)
  if written.bytes.starts_with(intact) and not text.bytes.starts_with(intact) {
    at_end_of_prefix(written, kept)
  } else {
    at_end_of_prefix(text, claimed.line_endings.convert_bytes(kept))
  }
}

// Looks for the piece in the converted `text`, then in the original, and then converts it too.
fn in_highlight(probe: Probe, line_endings: LineEndings, text: Str, piece: [u8]) -> List<Split>? {
  if line_endings is :as_written { return at_edges_of_piece(text, piece, probe.start.bytes) }

  target_start = line_endings.convert(probe.text[..probe.start.bytes]).size
  at_edges_of_piece(text, piece, target_start)
    else at_edges_of_piece(probe.text, piece, probe.start.bytes)
    else at_edges_of_piece(text, line_endings.convert_bytes(piece), target_start)
}

fn after_length(text: Str, unit: Unit, length: Int) -> List<Split> {
  at_gap(text, gap_after(text, unit, length) else return [])
}

// An answer may stand for any length at all. One that's outside the text splits nothing.
fn gap_after(text: Str, unit: Unit, length: Int) -> Gap? {
  if not (0 <= length <= unit.count(text)) { return none }
  cuts.locate(text, unit, length)
}

fn line_range(text: Str, claimed: Convention, line: Int) -> (Size, Size)? {
  if line < claimed.line_base { return none }
  index = line - claimed.line_base
  starts = claimed.line_breaks.line_starts(text)
  (try starts.get(index), starts.get(index + 1) else text.size)
}

fn at_gap(text: Str, gap: Gap) -> List<Split> {
  whole = gap.to_graphemes(text)
  if not whole.is_inside_character() { return [] }
  [
    Split {
      character: text[whole.before..whole.after],
      is_inside_code_point: gap.is_inside_character(),
    },
  ]
}

fn at_byte(text: Str, at: Size) -> List<Split> { at_gap(text, cuts.locate(text, :bytes, at)) }

// Returns a truncation without the U+FFFD that a cut through a code point may have left at its end.
fn intact_part(piece: [u8]) -> [u8] {
  var rest = piece
  while rest.strip_suffix(replacement) is some(shorter) { rest = shorter }
  rest
}

// A truncation cuts where it stops agreeing with the text, whatever it adds after that.
fn at_end_of_prefix(text: Str, piece: [u8]) -> List<Split> {
  if text.bytes.starts_with(piece) { return at_byte(text, piece.size) }

  decoded = piece.utf8_lossy()
  end = text.common_prefix(decoded).size
  replaces_code_point = decoded[end..].starts_with(replacement) and is_multibyte(text, end)
  at_byte(text, if replaces_code_point { end + 1 } else { end })
}

// A highlighter doesn't say where its piece came from, so it's taken to be the copy that's nearest
// the target. Returns none for a piece that's nowhere in the text.
fn at_edges_of_piece(text: Str, piece: [u8], target_start: Size) -> List<Split>? {
  if nearest(target_start, text.size, at => text.bytes[at..].starts_with(piece)) is some(start) {
    return at_byte(text, start) + at_byte(text, start + piece.size)
  }

  // Look for what's between the replacement characters, next to code points that could be cut.
  decoded = piece.utf8_lossy()
  whole = unicode.trim_where(decoded, char => "{char}" == replacement)
  cuts_start = decoded.starts_with(replacement) and not whole.is_empty()
  cuts_end = decoded.ends_with(replacement)
  start = try nearest(target_start, text.size, at => {
    text.is_boundary(at)
      and text[at..].starts_with(whole)
      and (not cuts_start or is_multibyte(text, at - 1))
      and (not cuts_end or is_multibyte(text, at + whole.size))
  })

  end = start + whole.size
  at_byte(text, if cuts_start { start - 1 } else { start })
    + at_byte(text, if cuts_end { end + 1 } else { end })
}

// Returns true if the byte at `at` belongs to a code point of several bytes.
fn is_multibyte(text: Str, at: Int) -> Bool { text.get(at) is some(byte) and byte >= 0x80 }

// Returns the offset from 0 to `size` that passes the test and is closest to `center`.
fn nearest(center: Size, size: Size, matches: fn(Size) -> Bool) -> Size? {
  for distance in 0..=size {
    for at in [center - distance, center + distance] {
      if 0 <= at <= size and matches(at) { return at }
    }
  }

  none
}
