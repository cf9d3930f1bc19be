// What a truncation that adds an ellipsis returns. The cut itself is left to the rules for one that
// doesn't, which is called a bare truncation.

import unicode
import ./conventions { Convention }
import ./limits
import ./probes { Probe }
import ./questions { Answer, Question }

// What a truncation decides from its limit and the length of the whole text. A cut holds the bare
// question, whose limit leaves room for the ellipsis.
pub type Plan =
  | keep_whole
  | refuse
  | cut(Question)

  // The limit has no room for the ellipsis, so the cut falls before the text's start. Even a
  // function that accepts a limit beyond the end may have no answer there.
  | cut_or_refuse(Question)

pub fn plan(convention: Convention, written: Str, limit: Int, ellipsis: Str) -> Plan {
  whole = limits.limit_to_fit(convention, written, ellipsis)
  if limit > whole and convention.overrun is :refuse { return :refuse }
  if limit >= whole { return :keep_whole }

  // A caller may build a question from any number. All of those before the text's start cut alike.
  room = convention.room_for(ellipsis)
  question = Question.truncate(limit.saturating_sub(room))
  if convention.length_at_end(limit) < room { :cut_or_refuse(question) } else { :cut(question) }
}

pub fn expected_answer(convention: Convention, probe: Probe, limit: Int, ellipsis: Str) -> Answer {
  match plan(convention, probe.text, limit, ellipsis) {
    :keep_whole => :piece(convention.line_endings.convert_bytes(probe.text))
    :refuse => :nothing
    :cut(question) | :cut_or_refuse(question) =>
      finished(convention.trims, questions.expected_answer(convention, probe, question), ellipsis)
  }
}

// Turns a bare truncation's answer into one with an ellipsis.
pub fn finished(trims: Bool, bare: Answer, ellipsis: Str) -> Answer {
  :piece(kept) = bare else return :nothing
  :piece(kept[..trimmed_size(trims, kept)] + ellipsis.bytes)
}

// Returns how much of a piece is left after any trimming. A piece that isn't UTF-8 ends in part of
// a code point, which isn't whitespace.
pub fn trimmed_size(trims: Bool, piece: [u8]) -> Size {
  if not trims { return piece.size }
  text = piece.utf8() else return piece.size
  unicode.split_suffix_where(text, char => char.is_space()).0.size
}
