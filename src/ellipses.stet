// What a truncation that adds an ellipsis returns. The cut itself is left to the rules for one that
// doesn't, which is called a bare truncation.

import unicode
import ./conventions { Convention }
import ./cuts { Cut }
import ./limits
import ./probes { Probe }
import ./questions { Answer, Observation, Question }

// What a truncation decides from its limit and the length of the whole text. A cut holds the bare
// question, whose limit leaves room for the ellipsis.
pub type Plan =
  | keep_whole
  | refuse
  | cut(Question)

  // The limit has no room for the ellipsis, so the cut falls before the text's start. Even a
  // function that accepts a limit beyond the end may have no answer there.
  | cut_or_refuse(Question)

pub fn plan(convention: Convention, written: Str, limit: Int, ellipsis: Str) -> Plan {
  whole = limits.limit_to_fit(convention, written, ellipsis)
  if limit > whole and convention.overrun is :refuse { return :refuse }
  if limit >= whole { return :keep_whole }

  // A caller may build a question from any number. All of those before the text's start cut alike.
  room = convention.room_for(ellipsis)
  question = Question.truncate(limit.saturating_sub(room))
  if convention.length_at_end(limit) < room { :cut_or_refuse(question) } else { :cut(question) }
}

pub fn expected_answer(convention: Convention, probe: Probe, limit: Int, ellipsis: Str) -> Answer {
  match plan(convention, probe.text, limit, ellipsis) {
    :keep_whole => :piece(convention.line_endings.convert_bytes(probe.text))
    :refuse => :nothing
    :cut(question) | :cut_or_refuse(question) =>
      finished(convention.trims, questions.expected_answer(convention, probe, question), ellipsis)
  }
}

// Turns a bare truncation's answer into one with an ellipsis.
fn finished(trims: Bool, bare: Answer, ellipsis: Str) -> Answer {
  :piece(kept) = bare else return :nothing
  :piece(kept[..trimmed_size(trims, kept)] + ellipsis.bytes)
}

// Returns how much of a piece is left after any trimming. A piece that isn't UTF-8 ends in part of
// a code point, which isn't whitespace.
pub fn trimmed_size(trims: Bool, piece: [u8]) -> Size {
  if not trims { return piece.size }
  text = piece.utf8() else return piece.size
  unicode.split_suffix_where(text, char => char.is_space()).0.size
}

// Returns true if a function that followed `convention` may give this answer at `limit`.
pub fn fits(convention: Convention, observation: Observation, limit: Int) -> Bool {
  written = observation.probe.text
  match plan(convention, written, limit, observation.ellipsis) {
    :keep_whole => observation.answer is :piece(bytes) and is_whole(convention, written, bytes)
    :refuse => observation.answer is :nothing
    :cut(question) => is_cut_right(convention, observation, question)
    :cut_or_refuse(question) =>
      observation.answer is :nothing or is_cut_right(convention, observation, question)
  }
}

fn is_cut_right(convention: Convention, observation: Observation, question: Question) -> Bool {
  bare_truncations(convention, observation, question).any(bare => bare.fits_bare(convention))
}

// As with a piece, the text's line endings may be converted or not, and a lone CR may be left.
fn is_whole(convention: Convention, written: Str, bytes: [u8]) -> Bool {
  bytes == written.bytes
    or bytes == convention.line_endings.convert_bytes(written)
    or (convention.line_endings is :to_lf and bytes == written.bytes.replace("\r\n", "\n"))
}

// Returns the answers to the bare `question` that this answer could have been made from. It's
// right if any of them is.
pub fn bare_truncations(
  convention: Convention,
  observation: Observation,
  question: Question,
) -> List<Observation> {
  bare_answers(convention, observation, question)
    .filter(
      answer => finished(convention.trims, answer, observation.ellipsis) == observation.answer
    )
    .map(answer => Observation { probe: observation.probe, question, answer })
}

// Returns what the bare answer may have been. A trimmed piece doesn't show what was taken off it,
// so the expected cut is tried in each text that a piece may come from.
fn bare_answers(
  convention: Convention,
  observation: Observation,
  question: Question,
) -> List<Answer> {
  if not convention.trims { return [observation.kept_part()] }

  written = observation.probe.text
  text = convention.line_endings.convert(written)
  cut = questions.expected_cut(convention, text, question) else return [:nothing]
  var answers: List<Answer> = [:piece(cut.piece(text))]

  // Any later place in the original only adds line endings, which are trimmed.
  if convention.line_endings.origins(written, cut.end).first() is some(end) {
    answers.push(:piece(Cut { ..cut, end }.piece(written)))
  }

  if convention.line_endings is :to_lf {
    answers.push(:piece(cut.piece(written.replace("\r\n", "\n"))))
  }

  answers
}

// Under a claim that gives only bytes, a right answer to a limit that's tried is within that limit.
pub proof fn stays_within_bytes(observation: Observation, limit: Int) {
  spec claimed = Convention { unit: :bytes }

  require observation.question == :truncate(limit) and observation.fits(claimed)
  require limits.truncation_limits(claimed, observation.probe, observation.ellipsis).has(limit)

  claim observation.answer is :piece(bytes) and bytes.size <= limit
}

// At a limit that's tried, a refusal is only right where the claim expects none.
pub proof fn excuses_no_refusal(claimed: Convention, observation: Observation, limit: Int) {
  require observation.question == :truncate(limit) and observation.answer is :nothing
  require observation.fits(claimed)
  require limits.truncation_limits(claimed, observation.probe, observation.ellipsis).has(limit)

  claim if observation.expected(claimed) returns expected { expected is :nothing }
}

// With line endings as written, a text that fits may not have the ellipsis added, or any other
// change. It may only be refused, by a claim that refuses a limit beyond its end.
pub proof fn leaves_alone_what_fits(claimed: Convention, observation: Observation, limit: Int) {
  spec allowed = limit - claimed.base + (if claimed.end is :inclusive { 1 } else { 0 })
  spec length = (claimed.fit else claimed.unit).count(observation.probe.text)

  require observation.question == :truncate(limit) and not observation.ellipsis.is_empty()
  require claimed.line_endings is :as_written and length <= allowed

  claim if observation.fits(claimed) returns is_right {
    if claimed.overrun is :refuse and length < allowed {
      is_right == (observation.answer is :nothing)
    } else {
      is_right == (observation.answer is :piece(bytes) and bytes == observation.probe.text.bytes)
    }
  }
}
