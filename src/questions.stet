// What a function is asked about a probe, and what it would answer under each convention.

import unicode
import ./conventions { Convention }
import ./cuts
import ./probes { Probe }
import ./units { Position }

// `start`, `span` and `line_column` ask where the target is. `truncate` asks for the text up to an
// end offset, and `highlight` for the text between two offsets.
pub type Question = start | span | line_column | truncate(Int) | highlight(Int, Int)

// A piece of text is held as bytes, since a function that splits a character may not return UTF-8.
pub type Answer = nothing | offset(Int) | span(Int, Int) | line_column(Int, Int) | piece(List<u8>)

pub fn expected_answer(convention: Convention, probe: Probe, question: Question) -> Answer {
  match question {
    :start => :offset(start_offset(convention, probe))
    :span => :span(start_offset(convention, probe), end_offset(convention, probe))
    :line_column => line_and_column(convention, probe.text[..probe.start.bytes])
    :truncate(limit) => piece(convention, probe.text, convention.base, limit)
    :highlight(start, end) => piece(convention, probe.text, start, end)
  }
}

pub fn start_offset(convention: Convention, probe: Probe) -> Int {
  claim if convention.line_endings is :as_written {
    result - convention.base == convention.unit.count(probe.text[..probe.start.bytes])
  }

  units_before(convention, probe.text, probe.start) + convention.base
}

pub fn end_offset(convention: Convention, probe: Probe) -> Int {
  claim if convention.line_endings is :as_written {
    result - convention.base + (if convention.end is :inclusive { 1 } else { 0 })
      == convention.unit.count(probe.text[..probe.end.bytes])
  }

  units_before(convention, probe.text, probe.end) + convention.base + convention.end.shift
}

fn units_before(convention: Convention, text: Str, position: Position) -> Size {
  if convention.line_endings is :as_written { return position.offset(convention.unit) }
  convention.unit.count(convention.line_endings.convert(text[..position.bytes]))
}

fn line_and_column(convention: Convention, prefix: Str) -> Answer {
  starts = convention.line_breaks.line_starts(prefix)
  line = starts.size - 1
  column = convention.unit.count(prefix[starts[line]..])
  :line_column(line + convention.line_base, column + convention.base)
}

fn piece(convention: Convention, text: Str, start: Int, end: Int) -> Answer {
  bytes = cuts.cut(
    convention.line_endings.convert(text),
    convention.unit,
    start - convention.base,
    end - convention.base - convention.end.shift,
    convention.rounding,
    convention.overrun,
  )

  :piece(bytes else return :nothing)
}

// Returns the limits to truncate a probe at. They're the edges of its target, and every offset in
// the inserted character, since a function that splits it is only caught by a limit inside it. A
// plain sample has its target's first character tried that way, and a limit beyond its end.
pub fn truncation_limits(claimed: Convention, probe: Probe) -> List<Int> {
  // Both edges of the target are tried, at the offsets that the claim gives them.
  claim result.has(start_offset(claimed, probe) + claimed.end.shift)
  claim result.has(end_offset(claimed, probe))

  (at, character) = match probe.insertion {
    some(insertion) => (insertion.at, insertion.character.encoded)
    none => (probe.start.bytes, unicode.first_graphemes(probe.target(), 1))
  }

  first = limit_to_keep(claimed, probe.text[..at])
  last = limit_to_keep(claimed, probe.text[..at + character.size])
  var limits = List.filled_by(last - first + 1, step => first + step)
  limits.push(limit_to_keep(claimed, probe.text[..probe.start.bytes]))
  limits.push(end_offset(claimed, probe))
  if probe.insertion is none { limits.push(limit_to_keep(claimed, probe.text) + 2) }

  limits.sort()
  limits.dedup()
  limits
}

fn limit_to_keep(convention: Convention, prefix: Str) -> Int {
  convention.unit.count(convention.line_endings.convert(prefix))
    + convention.base
    + convention.end.shift
}

// One call of the function that's being tested. The questions about a probe share it.
pub data Observation { probe: Frozen<Probe>, question: Question, answer: Answer }

// Returns true if a function that followed `convention` would have given this answer.
pub fn Observation.fits(self, convention: Convention) -> Bool {
  expected = expected_answer(convention, @probe, @question)

  // A function that counts in converted text may return a piece of either that or the original.
  @answer == expected
    or (@answer is :piece(bytes)
      and expected == :piece(convention.line_endings.convert_bytes(bytes)))
}
