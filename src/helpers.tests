// What several test files need to set up a check, and the everyday functions that they try.

import ../textpos {
  Answer, Convention, Job, LineEndings, Observation, Probe, Question, Report, check_highlight,
  check_line_column, check_search, check_span, check_truncation, make_probes, make_probes_with,
}
import ./model

pub const bytes = Convention { unit: :bytes }
pub const utf16 = Convention { unit: :utf16 }

// Characters of a user's own.
pub const dotted_i = "\u{130}"
pub const thumbs_up = "\u{1f44d}\u{1f3fd}"

pub fn cat_probes() -> List<Probe> { make_probes(["the [cat] sat"]) }

pub fn cat_probes_with(characters: [Str]) -> List<Probe> {
  make_probes_with(["the [cat] sat"], characters)
}

// Returns the probe that has no insertion, for the sample's first target.
pub fn baseline_probe(sample: Str) -> Frozen<Probe> { Frozen.of(make_probes([sample])[0]) }

// Returns what's recorded if a function gives `piece` for a sample's baseline probe, or no answer.
pub fn observed(sample: Str, question: Question, piece: Str?, ellipsis: Str = "") -> Observation {
  answer = piece.map(text => Answer.piece(copy text.bytes)) else :nothing
  Observation { probe: baseline_probe(sample), question, answer, ellipsis }
}

// Returns a probe's text with markers around its target.
pub fn marked(probe: Probe) -> Text {
  "{probe.text[..probe.start.bytes]}[{probe.target()}]{probe.text[probe.end.bytes..]}"
}

// With few probes, many conventions fit.
pub type ProbeStep = Int where 1 <= it <= 20

// Runs a function that follows `actual` to the letter. It's the model, so it shares no code with
// what judges it.
pub fn check_as(
  job: Job,
  probes: [Probe],
  claimed: Convention,
  actual: Convention,
  ellipsis: Str = "",
) -> Report {
  match job {
    :search => check_search(probes, claimed, probe => model.span(actual, probe).0)
    :span => check_span(probes, claimed, probe => model.span(actual, probe))
    :line_column => check_line_column(
      probes,
      claimed,
      probe => model.line_and_column(actual, probe.text[..probe.start.bytes]),
    )
    :truncation => check_truncation(
      probes,
      claimed,
      (text, limit) => model.truncate(actual, text, limit, ellipsis),
      ellipsis,
    )
    :highlight =>
      check_highlight(probes, claimed, (text, start, end) => model.cut(actual, text, start, end))
  }
}

pub fn text_before_match(probe: Probe) -> Str { probe.text.cut_text(probe.target()).0 }

pub fn cut_bytes(text: Str, limit: Int) -> List<u8> { text.bytes.first_items(limit) }

pub fn slice_utf16(text: Str, start: Int, end: Int) -> List<u8> {
  Text.from_utf16(text.to_utf16().first_items(end)[start..]).into_bytes()
}

// Leaves out the probes in which removing line endings joins two characters into one.
pub fn unjoined(probes: [Probe], line_endings: LineEndings) -> List<Probe> {
  probes.filter(probe => {
    if line_endings is not :removed | :cr_removed { return true }
    apart = model.visible_characters(probe.text).map(each => model.converted(line_endings, each))
    model.visible_characters(apart.join("")) == apart.filter(each => not each.is_empty())
  })
}
