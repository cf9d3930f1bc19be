// Puts a report into words.

import ./conventions { Convention, End, LineEndings }
import ./cuts { Overrun, Rounding }
import ./lines { LineBreaks }
import ./questions { Answer }
import ./reports { Report }
import ./suspects { Job }
import ./verdicts { Observation }

// The report itself has all of the wrong answers.
const examples_shown = 3

pub fn describe(report: Report) -> Text {
  wrong = report.wrong_answers()
  total = report.observations.size
  var rows: List<Text> = [
    if wrong.is_empty() {
      "Passed: {total} of {total} answers are right."
    } else {
      "Failed: {wrong.size} of {total} answers are wrong."
    },
  ]

  if not wrong.is_empty() {
    rows.append(diagnosis_rows(report))
    rows.push("For example:")
    for observation in wrong.first_items(examples_shown) {
      rows.push("  {example(report.claimed, observation)}")
    }
  }

  splits = report.splits()
  if not splits.is_empty() { rows.push("Split characters:") }
  for split in splits {
    place = if split.is_inside_code_point { "inside a code point" } else { "between code points" }
    character = if split.character.is_empty() {
      "an unknown character"
    } else {
      "\"{escaped(split.character)}\""
    }

    rows.push("  {character}, {place}")
  }

  rows.join("\n")
}

// The diagnoses that differ least from the claim come first.
fn diagnosis_rows(report: Report) -> List<Text> {
  if report.diagnoses.is_empty() { return ["No diagnosis predicts every answer."] }

  explained = report.diagnoses.map(
    diagnosis => differences(report.job, report.claimed, diagnosis, report.ellipsis)
  )
  ["Every answer is predicted if the function:"]
    + explained.sorted_by(phrases => phrases.size).map(phrases => "  - {phrases.join(", and ")}")
}

// Returns a phrase for each setting of the claim that has to change for it to be the diagnosis.
fn differences(
  job: Job,
  claimed: Convention,
  diagnosis: Convention,
  ellipsis: Str = "",
) -> List<Text> {
  // A truncation's base and end can cancel out, so they're first put back as a pair.
  rebased = Convention { ..diagnosis, base: claimed.base, end: claimed.end }
  actual = if job.simplest(rebased, ellipsis) == diagnosis { rebased } else { diagnosis }
  first = if job is :line_column { "column" } else { "offset" }

  // Each row has `actual` with one setting put back to the claim's.
  rows: List<(Convention, Text)> = [
    (
      Convention { ..actual, unit: claimed.unit },
      "counts {actual.unit.label}, not {claimed.unit.label}",
    ),
    (
      Convention { ..actual, line_base: claimed.line_base },
      "numbers lines from {actual.line_base}",
    ),
    (Convention { ..actual, base: claimed.base }, "numbers {first}s from {actual.base}"),
    (Convention { ..actual, end: claimed.end }, end_phrase(actual.end)),
    (
      Convention { ..actual, line_endings: claimed.line_endings },
      endings_phrase(actual.line_endings),
    ),
    (Convention { ..actual, line_breaks: claimed.line_breaks }, breaks_phrase(actual.line_breaks)),
    (Convention { ..actual, rounding: claimed.rounding }, rounding_phrase(actual.rounding)),
    (Convention { ..actual, overrun: claimed.overrun }, overrun_phrase(actual.overrun)),
    (Convention { ..actual, room: claimed.room }, room_phrase(actual.room_for(ellipsis))),
    (
      Convention { ..actual, fit: claimed.fit },
      "measures the whole text in {(actual.fit else actual.unit).label}",
    ),
    (Convention { ..actual, trims: claimed.trims }, trimming_phrase(actual.trims)),
  ]

  rows.filter(row => job.simplest(row.0, ellipsis) != diagnosis).map(row => row.1)
}

table end_phrase(end: End) -> Str {
  :exclusive => "leaves the end out of a range"
  :inclusive => "includes the end in a range"
}

table endings_phrase(line_endings: LineEndings) -> Str {
  :as_written => "counts line endings as they're written"
  :to_lf      => "converts line endings to LF"
  :to_crlf    => "converts line endings to CR LF"
  :removed    => "removes line endings"
  :cr_removed => "removes every CR"
}

table breaks_phrase(line_breaks: LineBreaks) -> Str {
  :lf              => "ends lines only at LF or CR LF"
  :lf_or_cr        => "ends lines at LF, CR LF or CR"
  :unicode         => "ends lines at any Unicode line ending"
  :crlf_only       => "ends lines only at CR LF"
  :lf_and_cr_apart => "takes CR LF for two line endings"
}

table rounding_phrase(rounding: Rounding) -> Str {
  :drop_grapheme      => "drops a visible character that's cut"
  :keep_grapheme      => "keeps all of a visible character that's cut"
  :back_to_grapheme   => "moves a cut back to the start of its visible character"
  :drop_code_point    => "cuts between code points, dropping any partial one"
  :keep_code_point    => "cuts between code points, completing any partial one"
  :back_to_code_point => "moves a cut back to the start of its code point"
  :raw                => "cuts through code points"
  :replace            => "cuts through code points, leaving U+FFFD"
  :refuse             => "refuses to cut through a code point"
}

table overrun_phrase(overrun: Overrun) -> Str {
  :clamp  => "clamps a range to the text"
  :refuse => "refuses a range that's outside the text"
}

fn room_phrase(size: Size) -> Text {
  if size == 0 { "keeps no room for the ellipsis" } else { "counts the ellipsis as {size}" }
}

table trimming_phrase(trims: Bool) -> Str {
  true  => "trims whitespace before the ellipsis"
  false => "keeps whitespace before the ellipsis"
}

fn example(claimed: Convention, observation: Observation) -> Text {
  probe = observation.probe
  before = escaped(probe.text[..probe.start.bytes])
  after = escaped(probe.text[probe.end.bytes..])
  asked = match observation.question {
    :start | :span | :line_column => ""
    :truncate(limit) => " cut at {limit}"
    :highlight(start, end) => " from {start} to {end}"
  }

  expected = observation.expected(claimed)
  "\"{before}[{escaped(probe.target())}]{after}\"{asked}: "
    + "expected {shown(expected)}, got {shown(observation.answer)}"
}

fn shown(answer: Answer) -> Text {
  match answer {
    :nothing => "no answer"
    :offset(offset) => "{offset}"
    :span(start, end) => "{start} to {end}"
    :line_column(line, column) => "line {line} column {column}"
    :piece(bytes) => "\"{escaped(bytes)}\""
  }
}

// Spells out all but printable ASCII, since texts that look alike may be encoded differently.
fn escaped(bytes: [u8]) -> Text {
  var text = "", at = 0
  while at < bytes.size {
    (char, size) = bytes.decode_char(at) else {
      text.add("\\x{bytes[at].hex(2)}")
      at += 1
      continue
    }

    text.add(match char {
      '\n' => "\\n"
      '\r' => "\\r"
      '"' | '\\' => "\\{char}"
      ' '..='~' => "{char}"
      else => "\\u\{{Int(char).hex(1)}}"
    })

    at += size
  }

  text
}
