// What a function is asked about a probe, and what it would answer under each convention.

import ./conventions { Convention }
import ./cuts { Cut }
import ./probes { Probe }
import ./units { Position }

// `start`, `span` and `line_column` ask where the target is. `truncate` asks for the text up to an
// end offset, and `highlight` for the text between two offsets.
pub type Question = start | span | line_column | truncate(Int) | highlight(Int, Int)

// A piece of text is held as bytes, since a function that splits a character may not return UTF-8.
pub type Answer = nothing | offset(Int) | span(Int, Int) | line_column(Int, Int) | piece(List<u8>)

// This is for a function that adds no ellipsis. src/ellipses.stet covers those that do.
pub fn expected_answer(convention: Convention, probe: Probe, question: Question) -> Answer {
  match question {
    :start => :offset(start_offset(convention, probe))
    :span => :span(start_offset(convention, probe), end_offset(convention, probe))
    :line_column => line_and_column(convention, probe.text[..probe.start.bytes])
    :truncate(_) | :highlight(_, _) => {
      text = convention.line_endings.convert(probe.text)
      cut = expected_cut(convention, text, question) else return :nothing
      :piece(cut.piece(text))
    }
  }
}

pub fn start_offset(convention: Convention, probe: Probe) -> Int {
  claim if convention.line_endings is :as_written {
    result - convention.base == convention.unit.count(probe.text[..probe.start.bytes])
  }

  convention.start_for(units_before(convention, probe.text, probe.start))
}

pub fn end_offset(convention: Convention, probe: Probe) -> Int {
  claim if convention.line_endings is :as_written {
    result - convention.base + (if convention.end is :inclusive { 1 } else { 0 })
      == convention.unit.count(probe.text[..probe.end.bytes])
  }

  convention.end_for(units_before(convention, probe.text, probe.end))
}

fn units_before(convention: Convention, text: Str, position: Position) -> Size {
  if convention.line_endings is :as_written { return position.offset(convention.unit) }
  convention.length_of(text[..position.bytes])
}

fn line_and_column(convention: Convention, prefix: Str) -> Answer {
  starts = convention.line_breaks.line_starts(prefix)
  line = starts.size - 1
  column = convention.unit.count(prefix[starts[line]..])
  :line_column(line + convention.line_base, convention.start_for(column))
}

// Returns where `text` is cut, once its line endings are converted. Returns none if the cut is
// refused, or if the question doesn't ask for one.
pub fn expected_cut(convention: Convention, text: Str, question: Question) -> Cut? {
  (start, end): (Int, Int) = match question {
    :truncate(limit) => (0, convention.length_at_end(limit))
    :highlight(from, to) => (convention.length_at_start(from), convention.length_at_end(to))
    :start | :span | :line_column => return none
  }

  cuts.place(text, convention.unit, start, end, convention.rounding, convention.overrun)
}
