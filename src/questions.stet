// What a function is asked about a probe, and what it would answer under each convention.

import ./conventions { Convention, LineEndings }
import ./cuts { Cut }
import ./ellipses
import ./limits
import ./probes { Probe }
import ./units { Position }

// `start`, `span` and `line_column` ask where the target is. `truncate` asks for the text up to an
// end offset, and `highlight` for the text between two offsets.
pub type Question = start | span | line_column | truncate(Int) | highlight(Int, Int)

// A piece of text is held as bytes, since a function that splits a character may not return UTF-8.
pub type Answer = nothing | offset(Int) | span(Int, Int) | line_column(Int, Int) | piece(List<u8>)

// This is for a function that adds no ellipsis. `Observation.expected` covers those that do.
pub fn expected_answer(convention: Convention, probe: Probe, question: Question) -> Answer {
  match question {
    :start => :offset(start_offset(convention, probe))
    :span => :span(start_offset(convention, probe), end_offset(convention, probe))
    :line_column => line_and_column(convention, probe.text[..probe.start.bytes])
    :truncate(_) | :highlight(_, _) => {
      text = convention.line_endings.convert(probe.text)
      cut = expected_cut(convention, text, question) else return :nothing
      :piece(cut.piece(text))
    }
  }
}

pub fn start_offset(convention: Convention, probe: Probe) -> Int {
  claim if convention.line_endings is :as_written {
    result - convention.base == convention.unit.count(probe.text[..probe.start.bytes])
  }

  convention.start_for(units_before(convention, probe.text, probe.start))
}

pub fn end_offset(convention: Convention, probe: Probe) -> Int {
  claim if convention.line_endings is :as_written {
    result - convention.base + (if convention.end is :inclusive { 1 } else { 0 })
      == convention.unit.count(probe.text[..probe.end.bytes])
  }

  convention.end_for(units_before(convention, probe.text, probe.end))
}

fn units_before(convention: Convention, text: Str, position: Position) -> Size {
  if convention.line_endings is :as_written { return position.offset(convention.unit) }
  convention.length_of(text[..position.bytes])
}

fn line_and_column(convention: Convention, prefix: Str) -> Answer {
  starts = convention.line_breaks.line_starts(prefix)
  line = starts.size - 1
  column = convention.unit.count(prefix[starts[line]..])
  :line_column(line + convention.line_base, convention.start_for(column))
}

// Returns where `text` is cut, once its line endings are converted. Returns none if the cut is
// refused, or if the question doesn't ask for one.
pub fn expected_cut(convention: Convention, text: Str, question: Question) -> Cut? {
  (start, end): (Int, Int) = match question {
    :truncate(limit) => (0, convention.length_at_end(limit))
    :highlight(from, to) => (convention.length_at_start(from), convention.length_at_end(to))
    :start | :span | :line_column => return none
  }

  cuts.place(text, convention.unit, start, end, convention.rounding, convention.overrun)
}

// One call of the function that's being tested. The questions about a probe share it.
pub data Observation {
  probe: Frozen<Probe>,
  question: Question,
  answer: Answer,
  ellipsis: Text = "",  // What a truncation is meant to add to a text that it cuts.
}

// Returns the limit, if this is a truncation with an ellipsis.
internal fn Observation.limit_with_ellipsis(self) -> Int? {
  if @question is :truncate(limit) and not @ellipsis.is_empty() { limit } else { none }
}

// Returns the answer with the ellipsis taken off its end, once, if it's there.
internal fn Observation.kept_part(self) -> Answer {
  // Nothing else is ever taken off, so this can't hide a broken piece.
  claim result == @answer
    or (@answer is :piece(whole) and result is :piece(part) and whole == part + @ellipsis.bytes)

  if @question is :truncate(_)
      and @answer is :piece(bytes)
      and bytes.strip_suffix(@ellipsis) is some(kept) {
    return :piece(kept)
  }

  @answer
}

internal fn Observation.expected(self, convention: Convention) -> Answer {
  match @limit_with_ellipsis() {
    some(limit) => ellipses.expected_answer(convention, @probe, limit, @ellipsis)
    none => expected_answer(convention, @probe, @question)
  }
}

// Returns true if a function that followed `convention` would have given this answer.
pub fn Observation.fits(self, convention: Convention) -> Bool {
  claim if @question is not :truncate(_) or @ellipsis.is_empty() {
    result == @fits_bare(convention)
  }

  // With an ellipsis too, the expected answer fits. Only line endings can let another in, or a
  // limit that has no room for the ellipsis.
  claim if @expected(convention) returns expected {
    if @answer == expected { result }
  }

  claim if @expected(convention) returns expected {
    if result and @answer != expected {
      (convention.line_endings is not :as_written and @answer is :piece(_))
        or (@answer is :nothing and @lacks_room(convention))
    }
  }

  // A trimmed answer is traced back to its cut in another way, so the two are proved apart.
  prove if @limit_with_ellipsis() is some(limit)
      and ellipses.expected_answer(convention, @probe, limit, @ellipsis) returns expected
      and ellipses.fits(convention, self, limit) returns fits {
    if @answer == expected { fits }
  } by {
    cases convention.trims
  }

  match @limit_with_ellipsis() {
    some(limit) => ellipses.fits(convention, self, limit)
    none => @fits_bare(convention)
  }
}

// The text has to be cut, and the limit is less than the room for its ellipsis.
spec fn Observation.lacks_room(self, convention: Convention) -> Bool {
  @limit_with_ellipsis() is some(limit)
    and limit < limits.limit_to_fit(convention, @probe.text, @ellipsis)
    and limit - convention.base - convention.end.shift < convention.room_for(@ellipsis)
}

// The same, for a function that adds no ellipsis.
internal fn Observation.fits_bare(self, convention: Convention) -> Bool {
  // The expected answer fits. No other does, unless it's text and line endings are converted.
  spec is_expected = @answer == expected_answer(convention, @probe, @question)
  claim if is_expected { result }
  claim if convention.line_endings is :as_written or @answer is not :piece(_) {
    result == is_expected
  }

  // Any other text that fits is the expected piece with other line endings, and wasn't made up.
  claim if result and not is_expected and @answer is :piece(bytes) {
    expected_answer(convention, @probe, @question) is :piece(wanted)
      and ((wanted == convention.line_endings.convert_bytes(bytes)
          and @original_cut(convention) is some(cut)
          and cut.piece(@probe.text) == bytes)
        or (convention.line_endings is :to_lf
          and wanted == bytes.replace("\r", "\n")
          and expected_cut(convention, LineEndings.to_lf.convert(@probe.text), @question)
            is some(same)
          and same.piece(@probe.text.replace("\r\n", "\n")) == bytes))
  }

  expected = expected_answer(convention, @probe, @question)
  if @answer == expected { return true }
  :piece(bytes) = @answer else return false
  :piece(wanted) = expected else return false

  // A function that counts in converted text may return a piece of either that or the original.
  if wanted == convention.line_endings.convert_bytes(bytes)
      and @original_cut(convention) is not none {
    return true
  }

  // A lone CR counts the same as the LF that it would become, so it may be left alone.
  convention.line_endings is :to_lf
    and wanted == bytes.replace("\r", "\n")
    and piece_with_lone_crs(convention, @probe.text, @question) == bytes
}

// Returns the expected piece, from a text in which only CR LF has become LF.
fn piece_with_lone_crs(convention: Convention, written: Str, question: Question) -> List<u8>? {
  require convention.line_endings is :to_lf

  cut = try expected_cut(convention, convention.line_endings.convert(written), question)
  cut.piece(written.replace("\r\n", "\n"))
}

// Returns the cut of the text as it's written that's in the expected place and gives this answer.
internal fn Observation.original_cut(self, convention: Convention) -> Cut? {
  :piece(bytes) = @answer else return none
  line_endings = convention.line_endings
  text = line_endings.convert(@probe.text)
  expected = try expected_cut(convention, text, @question)
  ends = line_endings.origins(@probe.text, expected.end)

  // What's left of a code point is the same in either text, so the piece's size gives the range's.
  size = try Size.of(expected.end - expected.start + bytes.size - expected.piece(text).size)
  for start in line_endings.origins(@probe.text, expected.start) {
    if @question is :truncate(_) and start > 0 { break }
    cut = Cut { ..expected, start, end: start + size }
    if ends.has(cut.end) and cut.piece(@probe.text) == bytes { return cut }
  }

  none
}
