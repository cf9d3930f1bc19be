// What a function is asked about a probe, and what it would answer under each convention.

import ./conventions { Convention }
import ./probes { Probe }
import ./units { Position }

// `start` and `span` ask where the target is.
pub type Question = start | span

pub type Answer = nothing | offset(Int) | span(Int, Int)

pub fn expected_answer(convention: Convention, probe: Probe, question: Question) -> Answer {
  match question {
    :start => :offset(start_offset(convention, probe))
    :span => :span(start_offset(convention, probe), end_offset(convention, probe))
  }
}

pub fn start_offset(convention: Convention, probe: Probe) -> Int {
  units_before(convention, probe.text, probe.start) + convention.base
}

pub fn end_offset(convention: Convention, probe: Probe) -> Int {
  units_before(convention, probe.text, probe.end) + convention.base + convention.end.shift
}

fn units_before(convention: Convention, text: Str, position: Position) -> Size {
  if convention.line_endings is :as_written { return position.offset(convention.unit) }
  convention.unit.count(convention.line_endings.convert(text[..position.bytes]))
}

// One call of the function that's being tested. The questions about a probe share it.
pub data Observation { probe: Frozen<Probe>, question: Question, answer: Answer }

// Returns true if a function that followed `convention` would have given this answer.
pub fn Observation.fits(self, convention: Convention) -> Bool {
  @answer == expected_answer(convention, @probe, @question)
}
