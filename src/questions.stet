// What a function is asked about a probe, and what it would answer under each convention.

import ./conventions { Convention }
import ./probes { Probe }
import ./units { Position }

// `start`, `span` and `line_column` ask where the target is.
pub type Question = start | span | line_column

pub type Answer = nothing | offset(Int) | span(Int, Int) | line_column(Int, Int)

pub fn expected_answer(convention: Convention, probe: Probe, question: Question) -> Answer {
  match question {
    :start => :offset(start_offset(convention, probe))
    :span => :span(start_offset(convention, probe), end_offset(convention, probe))
    :line_column => line_and_column(convention, probe.text[..probe.start.bytes])
  }
}

pub fn start_offset(convention: Convention, probe: Probe) -> Int {
  units_before(convention, probe.text, probe.start) + convention.base
}

pub fn end_offset(convention: Convention, probe: Probe) -> Int {
  units_before(convention, probe.text, probe.end) + convention.base + convention.end.shift
}

fn units_before(convention: Convention, text: Str, position: Position) -> Size {
  if convention.line_endings is :as_written { return position.offset(convention.unit) }
  convention.unit.count(convention.line_endings.convert(text[..position.bytes]))
}

fn line_and_column(convention: Convention, prefix: Str) -> Answer {
  starts = convention.line_breaks.line_starts(prefix)
  line = starts.size - 1
  column = convention.unit.count(prefix[starts[line]..])
  :line_column(line + convention.line_base, column + convention.base)
}

// One call of the function that's being tested. The questions about a probe share it.
pub data Observation { probe: Frozen<Probe>, question: Question, answer: Answer }

// Returns true if a function that followed `convention` would have given this answer.
pub fn Observation.fits(self, convention: Convention) -> Bool {
  @answer == expected_answer(convention, @probe, @question)
}
