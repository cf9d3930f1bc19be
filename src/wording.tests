import ./units { Unit }

test "text is escaped so that its encoding shows" {
  expect escaped("a \"\\\r\n\té😀") == `a \"\\\r\n\u{9}\u{e9}\u{1f600}`
  expect escaped([0xc3, 'a', 0xed, 0xa0, 0xbd]) == `\xc3a\xed\xa0\xbd`
}

test shown {
  :nothing           => "no answer"
  :span(1, 4)        => "1 to 4"
  :line_column(2, 0) => "line 2 column 0"
}

test "each setting that differs is named" {
  actual = Convention { unit: :bytes, base: 1, line_base: 1, line_breaks: :crlf_only }
  expect differences(:line_column, Convention { unit: :utf16 }, actual) == [
    "counts bytes, not 16-bit units",
    "numbers lines from 1",
    "numbers columns from 1",
    "ends lines only at CR LF",
  ]
}

test "a setting that makes no difference isn't named" {
  claimed = Convention { unit: :bytes, line_endings: :to_lf, end: :inclusive }
  expect differences(:search, claimed, Convention { unit: :graphemes })
    == ["counts visible characters, not bytes"]
}

test "a diagnosis always has something to say" (job: Job, claimed: Convention) {
  for suspect in job.suspects() {
    expect differences(job, claimed, suspect).is_empty() == (suspect == job.simplest(claimed))
  }
}

// It has another length in each unit, so a phrase's number says which unit it's counted in.
const uneven_ellipsis = "\u{1f600}\u{308}"

// Does to a claim what a reader would, on being told `phrase` about the function.
fn corrected(job: Job, claimed: Convention, phrase: Str) -> Convention {
  for unit in Unit.all {
    if phrase == "counts {unit_name(unit)}, not {unit_name(claimed.unit)}" {
      return Convention { ..claimed, unit }
    }

    if phrase == "measures the whole text in {unit_name(unit)}" {
      return Convention { ..claimed, fit: unit }
    }
  }

  var result = claimed
  match phrase {
    "numbers lines from 0" => result.line_base = 0
    "numbers lines from 1" => result.line_base = 1
    "numbers columns from 0" if job is :line_column => result.base = 0
    "numbers columns from 1" if job is :line_column => result.base = 1
    "numbers offsets from 0" if job is not :line_column => result.base = 0
    "numbers offsets from 1" if job is not :line_column => result.base = 1
    "leaves the end out of a range" => result.end = :exclusive
    "includes the end in a range" => result.end = :inclusive
    "counts line endings as they're written" => result.line_endings = :as_written
    "converts line endings to LF" => result.line_endings = :to_lf
    "converts line endings to CR LF" => result.line_endings = :to_crlf
    "removes line endings" => result.line_endings = :removed
    "removes every CR" => result.line_endings = :cr_removed
    "ends lines only at LF or CR LF" => result.line_breaks = :lf
    "ends lines at LF, CR LF or CR" => result.line_breaks = :lf_or_cr
    "ends lines at any Unicode line ending" => result.line_breaks = :unicode
    "ends lines only at CR LF" => result.line_breaks = :crlf_only
    "takes CR LF for two line endings" => result.line_breaks = :lf_and_cr_apart
    "drops a visible character that's cut" => result.rounding = :drop_grapheme
    "keeps all of a visible character that's cut" => result.rounding = :keep_grapheme
    "moves a cut back to the start of its visible character" => result.rounding = :back_to_grapheme
    "cuts between code points, dropping any partial one" => result.rounding = :drop_code_point
    "cuts between code points, completing any partial one" => result.rounding = :keep_code_point
    "moves a cut back to the start of its code point" => result.rounding = :back_to_code_point
    "cuts through code points" => result.rounding = :raw
    "cuts through code points, leaving U+FFFD" => result.rounding = :replace
    "refuses to cut through a code point" => result.rounding = :refuse
    "clamps a range to the text" => result.overrun = :clamp
    "refuses a range that's outside the text" => result.overrun = :refuse
    "keeps no room for the ellipsis" => result.room = :nothing
    "counts the ellipsis as 6" => result.room = :length_in(:bytes)
    "counts the ellipsis as 3" => result.room = :length_in(:utf16)
    "counts the ellipsis as 2" => result.room = :length_in(:code_points)
    "counts the ellipsis as 1" => result.room = :length_in(:graphemes)
    "trims whitespace before the ellipsis" => result.trims = true
    "keeps whitespace before the ellipsis" => result.trims = false
    else => panic("an unknown phrase")
  }

  result
}

table unit_name(unit: Unit) -> Str {
  :bytes       => "bytes"
  :utf16       => "16-bit units"
  :code_points => "code points"
  :graphemes   => "visible characters"
}

fn corrected_by_all(job: Job, claimed: Convention, phrases: [Text], ellipsis: Str) -> Convention {
  var convention = claimed
  for phrase in phrases { convention = corrected(job, convention, phrase) }
  job.simplest(convention, ellipsis)
}

fn expect_exact_phrases(job: Job, claimed: Convention, diagnosis: Convention, ellipsis: Str) {
  phrases = differences(job, claimed, diagnosis, ellipsis)
  expect corrected_by_all(job, claimed, phrases, ellipsis) == diagnosis
  for left_out in phrases {
    expect corrected_by_all(job, claimed, phrases.filter(phrase => phrase != left_out), ellipsis)
      != diagnosis
  }
}

test "a claim that's corrected as the phrases say is the diagnosis, and needs each of them" (
  claimed: Convention,
) {
  set_time_limit(120s)
  job = each(Job.all)
  for diagnosis in job.suspects() { expect_exact_phrases(job, claimed, diagnosis, "") }
}

test "the phrases about an ellipsis correct a claim to the diagnosis, and each is needed" (
  claimed: Convention,
  actual: Convention,
) {
  for variant in actual.ellipsis_variants() {
    diagnosis = Job.truncation.simplest(variant, uneven_ellipsis)
    expect_exact_phrases(:truncation, claimed, diagnosis, uneven_ellipsis)
  }
}

test "a room is only named if the claim's would give the ellipsis another size" {
  bytes = Convention { unit: :bytes }
  utf16 = Convention { unit: :utf16 }
  expect differences(:truncation, bytes, utf16, "…") == ["counts 16-bit units, not bytes"]
  expect differences(:truncation, Convention { ..bytes, room: :length_in(:graphemes) }, utf16, "…")
    == ["counts 16-bit units, not bytes"]
  expect differences(:truncation, Convention { ..bytes, room: :length_in(:bytes) }, utf16, "…")
    == ["counts 16-bit units, not bytes", "counts the ellipsis as 1"]
}

test "a fit unit is only named if the claim's would be another" {
  claimed = Convention { unit: :bytes, fit: :utf16 }
  expect differences(:truncation, claimed, Convention { unit: :utf16 }, "…")
    == ["counts 16-bit units, not bytes"]
  expect differences(:truncation, claimed, Convention { unit: :bytes }, "…")
    == ["measures the whole text in bytes"]
}

test "room, fit and trimming are named last, in that order" {
  actual = Convention { unit: :bytes, overrun: :refuse, room: :nothing, fit: :graphemes }
  expect differences(:truncation, Convention { unit: :bytes, trims: true }, actual, "…") == [
    "refuses a range that's outside the text",
    "keeps no room for the ellipsis",
    "measures the whole text in visible characters",
    "keeps whitespace before the ellipsis",
  ]
}

test "lines and columns each have their own base" {
  claimed = Convention { unit: :bytes }
  expect differences(:line_column, claimed, Convention { ..claimed, line_base: 1 })
    == ["numbers lines from 1"]
  expect differences(:line_column, claimed, Convention { ..claimed, base: 1 })
    == ["numbers columns from 1"]
}

test "the phrases correct the claim as it was stated, and not its simplest form" {
  length = Convention { unit: :bytes, base: 1, end: :inclusive }
  expect differences(:truncation, length, Convention { unit: :bytes, base: 1 })
    == ["leaves the end out of a range"]
  expect differences(:truncation, length, Convention { unit: :utf16 })
    == ["counts 16-bit units, not bytes"]
  expect differences(
    :search,
    Convention { unit: :graphemes, line_endings: :to_lf },
    Convention { unit: :bytes },
  ) == ["counts bytes, not visible characters", "counts line endings as they're written"]
}
