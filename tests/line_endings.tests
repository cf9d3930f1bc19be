// The rules for converted line endings that several kinds of check share.

import unicode
import ../textpos {
  BadSample, Convention, Job, LineEndings, Probe, Report, check_highlight, check_search, check_span,
  check_truncation, make_probes, make_probes_with,
}
import ../src/awkward { AwkwardSample, Ellipsis, OwnCharacters }
import ../src/helpers { slice_utf16, unjoined, utf16 }
import ../src/model

test "replacing CR LF with LF is diagnosed, even if the sample has a CR LF of its own" {
  to_lf = Convention { ..utf16, line_endings: :to_lf, rounding: :replace }
  claimed = each(Convention { ..to_lf, line_endings: :as_written }, to_lf)
  probes = make_probes([each("a [b\r\nc] d", "a [bc\r\nd] e")])
  report = each(
    check_truncation(
      probes,
      claimed,
      (text, limit) => slice_utf16(text.replace("\r\n", "\n"), 0, limit),
    ),
    check_highlight(
      probes,
      claimed,
      (text, start, end) => slice_utf16(text.replace("\r\n", "\n"), start, end),
    ),
  )

  expect report.passed() == (claimed == to_lf)
  expect report.diagnoses.has(to_lf) == (claimed != to_lf)
}

// Keeps as many of the original's visible characters as fit when they're converted.
fn truncate_original(claimed: Convention, text: Str, limit: Int) -> List<u8> {
  var kept = ""
  for character in unicode.graphemes(text) {
    if model.end_of(claimed, kept + character) > limit { break }
    kept.add(character)
  }

  kept.into_bytes()
}

test "a function that counts in converted text may return pieces of the original" (
  sample: AwkwardSample,
  convention: Convention,
) {
  claimed = Convention { ..convention, rounding: :drop_grapheme, overrun: :clamp }
  all = make_probes([sample.marked(), "a\r\n[b\nc]\nd"]) catch _ { return }
  probes = unjoined(all, claimed.line_endings)
  truncation =
    check_truncation(probes, claimed, (text, limit) => truncate_original(claimed, text, limit))
  expect truncation.passed() and truncation.splits() == []

  for probe in probes {
    highlight = check_highlight([probe], claimed, (_, _, _) => copy probe.target().bytes)
    expect highlight.passed() and highlight.splits() == []
  }
}

test "characters that meet once line endings are removed count as one" {
  (marked, line_endings) =
    each(("e\n[\u{301}]x", LineEndings.removed), ("e\r[\u{301}]x", :cr_removed))
  claimed = Convention { unit: :graphemes, line_endings }
  baseline = make_probes([marked])[..1]
  expect check_span(baseline, claimed, _ => (1, 1)).passed()
  expect check_highlight(baseline, claimed, (_, _, _) => List<u8>()).passed()
}

test "a function that counts CR LF as LF passes, though it leaves a lone CR alone" (
  sample: AwkwardSample,
  own: OwnCharacters,
  convention: Convention,
  mark: Ellipsis,
) {
  set_time_limit(120s)
  claimed = Convention { ..convention, line_endings: :to_lf }
  as_written = Convention { ..convention, line_endings: :as_written }

  // CR CR LF becomes one visible character, so a function that looks at those really does miscount.
  // Only one that the user wrote may be held against it.
  sees_graphemes = claimed.unit is :graphemes
    or claimed.rounding is :drop_grapheme | :keep_grapheme | :back_to_grapheme
  probes = [sample.marked(), "a\r\n[b\r\nc]"].flat_map(marked => {
    all = make_probes_with([marked], awkward.texts(own)) catch BadSample(_) { return [] }
    is_excused = sees_graphemes and all[0].text.contains("\r\r\n")
    all.filter(probe => not (is_excused and probe.text.contains("\r\r\n")))
  })

  ellipsis = each("", mark.encoded)
  truncation = check_truncation(probes, claimed, (text, limit) => {
    model.truncate(as_written, text.replace("\r\n", "\n"), limit, ellipsis)
  }, ellipsis)

  highlight = check_highlight(probes, claimed, (text, start, end) => {
    model.cut(as_written, text.replace("\r\n", "\n"), start, end)
  })

  expect truncation.passed() and highlight.passed()
}

// Runs a function that deletes every CR, and then follows `as_written` in what's left.
fn check_without_crs(
  job: Job,
  probes: [Probe],
  claimed: Convention,
  as_written: Convention,
) -> Report {
  match job {
    :search => check_search(probes, claimed, probe => span_without_crs(as_written, probe).0)
    :span => check_span(probes, claimed, probe => span_without_crs(as_written, probe))
    :line_column => panic("lines are counted in the text as it's written")
    :truncation => check_truncation(probes, claimed, (text, limit) => {
      model.truncate(as_written, text.replace("\r", ""), limit)
    })
    :highlight => check_highlight(probes, claimed, (text, start, end) => {
      model.cut(as_written, text.replace("\r", ""), start, end)
    })
  }
}

fn span_without_crs(as_written: Convention, probe: Probe) -> (Int, Int) {
  (
    model.start_after(as_written, probe.text[..probe.start.bytes].replace("\r", "")),
    model.end_of(as_written, probe.text[..probe.end.bytes].replace("\r", "")),
  )
}

test "a function that deletes every CR can claim that, and is diagnosed if it doesn't" (
  sample: AwkwardSample,
  claimed: Convention,
  convention: Convention,
) {
  set_time_limit(120s)
  job = each(Job.search, :span, :truncation, :highlight)
  as_written = Convention { ..convention, line_endings: :as_written }
  probes = make_probes([sample.marked()]) catch _ { return }
  actual = Convention { ..as_written, line_endings: :cr_removed }
  expect check_without_crs(job, probes, actual, as_written).passed()

  report = check_without_crs(job, probes, claimed, as_written)
  expect report.passed() or report.diagnoses.has(job.simplest(actual))
}
