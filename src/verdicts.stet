// Judges whether a function that followed a convention could have given an answer.

import ./conventions { Convention, LineEndings }
import ./ellipses
import ./limits
import ./probes { Probe }
import ./questions { Answer, Question }
import ./sources

// One call of the function that's being tested. The questions about a probe share it.
pub data Observation {
  probe: Frozen<Probe>,
  question: Question,
  answer: Answer,
  ellipsis: Text = "",  // What a truncation is meant to add to a text that it cuts.
}

// Returns the limit, if this is a truncation with an ellipsis.
internal fn Observation.limit_with_ellipsis(self) -> Int? {
  if @question is :truncate(limit) and not @ellipsis.is_empty() { limit } else { none }
}

// Returns the answer with the ellipsis taken off its end, once, if it's there.
internal fn Observation.kept_part(self) -> Answer {
  // Nothing else is ever taken off, so this can't hide a broken piece.
  claim result == @answer
    or (@answer is :piece(whole) and result is :piece(part) and whole == part + @ellipsis.bytes)

  if @question is :truncate(_)
      and @answer is :piece(bytes)
      and bytes.strip_suffix(@ellipsis) is some(kept) {
    return :piece(kept)
  }

  @answer
}

internal fn Observation.expected(self, convention: Convention) -> Answer {
  match @limit_with_ellipsis() {
    some(limit) => ellipses.expected_answer(convention, @probe, limit, @ellipsis)
    none => questions.expected_answer(convention, @probe, @question)
  }
}

// Returns true if a function that followed `convention` could have given this answer. Several
// answers may fit one question: pieces that differ in their line endings, or a refusal as well as
// a piece if the limit has no room for the ellipsis.
pub fn Observation.fits(self, convention: Convention) -> Bool {
  claim if @question is not :truncate(_) or @ellipsis.is_empty() {
    result == @fits_bare(convention)
  }

  // With an ellipsis too, the expected answer fits. Only line endings can let another in, or a
  // limit that has no room for the ellipsis.
  claim if @expected(convention) returns expected {
    if @answer == expected { result }
  }

  claim if @expected(convention) returns expected {
    if result and @answer != expected {
      (convention.line_endings is not :as_written and @answer is :piece(_))
        or (@answer is :nothing and @lacks_room(convention))
    }
  }

  // A trimmed answer is traced back to its cut in another way, so the two are proved apart.
  prove if @limit_with_ellipsis() is some(limit)
      and ellipses.expected_answer(convention, @probe, limit, @ellipsis) returns expected
      and @fits_with_ellipsis(convention, limit) returns fits {
    if @answer == expected { fits }
  } by {
    cases convention.trims
  }

  match @limit_with_ellipsis() {
    some(limit) => @fits_with_ellipsis(convention, limit)
    none => @fits_bare(convention)
  }
}

// The text has to be cut, and the limit is less than the room for its ellipsis.
spec fn Observation.lacks_room(self, convention: Convention) -> Bool {
  @limit_with_ellipsis() is some(limit)
    and limit < limits.limit_to_fit(convention, @probe.text, @ellipsis)
    and limit - convention.base - convention.end.shift < convention.room_for(@ellipsis)
}

// Judges the answer of a function that adds no ellipsis.
internal fn Observation.fits_bare(self, convention: Convention) -> Bool {
  // The expected answer fits. No other does, unless it's text and line endings are converted.
  spec is_expected = @answer == questions.expected_answer(convention, @probe, @question)
  claim if is_expected { result }
  claim if convention.line_endings is :as_written or @answer is not :piece(_) {
    result == is_expected
  }

  // Any other text that fits is the expected piece with other line endings, and wasn't made up.
  claim if result and not is_expected and @answer is :piece(bytes) {
    questions.expected_answer(convention, @probe, @question) is :piece(wanted)
      and ((wanted == convention.line_endings.convert_bytes(bytes)
          and sources.origin_of(convention, @probe.text, @question, bytes) is some(origin)
          and origin.text == @probe.text
          and origin.cut.piece(@probe.text) == bytes)
        or (convention.line_endings is :to_lf
          and wanted == bytes.replace("\r", "\n")
          and questions.expected_cut(convention, LineEndings.to_lf.convert(@probe.text), @question)
            is some(same)
          and same.piece(@probe.text.replace("\r\n", "\n")) == bytes))
  }

  match @answer {
    :piece(bytes) => sources.origin_of(convention, @probe.text, @question, bytes) is not none
    else => @answer == questions.expected_answer(convention, @probe, @question)
  }
}

// Judges the answer of a truncation that adds an ellipsis.
internal fn Observation.fits_with_ellipsis(self, convention: Convention, limit: Int) -> Bool {
  match ellipses.plan(convention, @probe.text, limit, @ellipsis) {
    :keep_whole =>
      @answer is :piece(bytes) and sources.is_whole(convention.line_endings, @probe.text, bytes)
    :refuse => @answer is :nothing
    :cut(question) => @is_cut_right(convention, question)
    :cut_or_refuse(question) => @answer is :nothing or @is_cut_right(convention, question)
  }
}

fn Observation.is_cut_right(self, convention: Convention, question: Question) -> Bool {
  @bare_truncations(convention, question).any(bare => bare.fits_bare(convention))
}

// Returns the answers to the bare `question` that this answer could have been made from. It's
// right if any of them is.
internal fn Observation.bare_truncations(
  self,
  convention: Convention,
  question: Question,
) -> List<Observation> {
  // A trimmed piece doesn't show what was taken off it, so each text's truncation is tried. A
  // longer one would only add line endings, which are trimmed.
  answers: List<Answer> = if convention.trims {
    sources.truncations(convention, @probe, question)
  } else {
    [@kept_part()]
  }

  answers
    .filter(answer => ellipses.finished(convention.trims, answer, @ellipsis) == @answer)
    .map(answer => Observation { probe: @probe, question, answer })
}

// Under a claim that gives only bytes, a right answer to a limit that's tried is within that limit.
pub proof fn stays_within_bytes(observation: Observation, limit: Int) {
  spec claimed = Convention { unit: :bytes }

  require observation.question == :truncate(limit) and observation.fits(claimed)
  require limits.truncation_limits(claimed, observation.probe, observation.ellipsis).has(limit)

  claim observation.answer is :piece(bytes) and bytes.size <= limit
}

// At a limit that's tried, a refusal is only right where the claim expects none.
pub proof fn excuses_no_refusal(claimed: Convention, observation: Observation, limit: Int) {
  require observation.question == :truncate(limit) and observation.answer is :nothing
  require observation.fits(claimed)
  require limits.truncation_limits(claimed, observation.probe, observation.ellipsis).has(limit)

  claim if observation.expected(claimed) returns expected { expected is :nothing }
}

// With line endings as written, a text that fits may not have the ellipsis added, or any other
// change. It may only be refused, by a claim that refuses a limit beyond its end.
pub proof fn leaves_alone_what_fits(claimed: Convention, observation: Observation, limit: Int) {
  spec allowed = limit - claimed.base + (if claimed.end is :inclusive { 1 } else { 0 })
  spec length = (claimed.fit else claimed.unit).count(observation.probe.text)

  require observation.question == :truncate(limit) and not observation.ellipsis.is_empty()
  require claimed.line_endings is :as_written and length <= allowed

  claim if observation.fits(claimed) returns is_right {
    if claimed.overrun is :refuse and length < allowed {
      is_right == (observation.answer is :nothing)
    } else {
      is_right == (observation.answer is :piece(bytes) and bytes == observation.probe.text.bytes)
    }
  }
}
