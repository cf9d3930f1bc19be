// What a truncation that adds an ellipsis returns. The cut itself is left to the rules for one that
// doesn't, which is called plain here.

import ./conventions { Convention }
import ./probes { Probe }
import ./questions { Answer, Observation, Question }

// What a truncation decides from the length of the whole text. `cut` holds the plain question,
// whose limit leaves room for the ellipsis.
pub type Plan = keep_whole | refuse | cut(Question)

pub fn plan(convention: Convention, written: Str, limit: Int, ellipsis: Str) -> Plan {
  whole = questions.limit_to_fit(convention, written, ellipsis)
  if limit > whole and convention.overrun is :refuse { return :refuse }
  if limit >= whole { return :keep_whole }

  // A caller may build a question from any number. All of those before the text's start cut alike.
  :cut(:truncate(limit.saturating_sub(convention.room_for(ellipsis))))
}

pub fn expected_answer(convention: Convention, probe: Probe, limit: Int, ellipsis: Str) -> Answer {
  match plan(convention, probe.text, limit, ellipsis) {
    :keep_whole => :piece(convention.line_endings.convert_bytes(probe.text))
    :refuse => :nothing
    :cut(question) => finished(questions.expected_answer(convention, probe, question), ellipsis)
  }
}

// Turns a plain truncation's answer into one with an ellipsis.
fn finished(plain: Answer, ellipsis: Str) -> Answer {
  :piece(kept) = plain else return :nothing
  :piece(kept + ellipsis.bytes)
}

// Returns true if a function that followed `convention` may give this answer at `limit`.
pub fn fits(convention: Convention, observation: Observation, limit: Int) -> Bool {
  written = observation.probe.text
  match plan(convention, written, limit, observation.ellipsis) {
    :keep_whole => observation.answer is :piece(bytes) and is_whole(convention, written, bytes)
    :refuse => observation.answer is :nothing
    :cut(question) => plain_truncation(convention, observation, question) is not none
  }
}

// As with a piece, the text's line endings may be converted or not, and a lone CR may be left.
fn is_whole(convention: Convention, written: Str, bytes: [u8]) -> Bool {
  bytes == written.bytes
    or bytes == convention.line_endings.convert_bytes(written)
    or (convention.line_endings is :to_lf and bytes == written.bytes.replace("\r\n", "\n"))
}

// Returns the right answer to the plain `question` that this answer was made from, if there's one.
pub fn plain_truncation(
  convention: Convention,
  observation: Observation,
  question: Question,
) -> Observation? {
  plain = Observation { probe: observation.probe, question, answer: observation.kept_part() }
  if finished(plain.answer, observation.ellipsis) == observation.answer
      and plain.fits_plainly(convention) {
    plain
  } else {
    none
  }
}
