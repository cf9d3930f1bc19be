// These try the package on searches that convert line endings, in the text and in the target.

import ../textpos {
  BadSample, Convention, LineEndings, Probe, Report, check_search, check_span, make_probes,
  make_probes_with,
}
import ../src/awkward { AwkwardSample, OwnCharacters }
import ../src/helpers { marked }
import ../src/model

const blank_line = "Subject: hi[\r\n\r\n]body"

// Runs a search in bytes that converts line endings as `actual` says.
fn check_converting(sample: Str, claimed: LineEndings, actual: LineEndings) -> Report {
  check_search(make_probes([sample]), Convention { unit: :bytes, line_endings: claimed }, probe => {
    model.converted(actual, probe.text).bytes.find_bytes(model.converted(actual, probe.target()))
  })
}

test "a search for a blank line passes if it converts as it claims" {
  line_endings = each(LineEndings.to_lf, :to_crlf, :cr_removed)
  expect "{check_converting(blank_line, line_endings, line_endings)}"
    == "Passed: 38 of 38 answers are right."
}

test "a search for a blank line is diagnosed if it doesn't say that it converts" {
  expect "{check_converting(blank_line, :as_written, :to_lf)}".lines()[..4] == [
    "Failed: 1 of 38 answers are wrong.",
    "Every answer is predicted if the function:",
    "  - converts line endings to LF",
    "For example:",
  ]
}

test "few line endings can be inserted around a blank line" {
  probes = make_probes([blank_line])
    .filter(probe => { probe.insertion?.character is some(:lf | :crlf | :cr) })

  expect probes.map(marked) == [
    "\nSubject: hi[\r\n\r\n]body",
    "\r\nSubject: hi[\r\n\r\n]body",
    "\rSubject: hi[\r\n\r\n]body",
    "Subject: hi[\r\n\n\r\n]body",
    "Subject: hi[\r\n\r\n\r\n]body",
  ]
}

test "a search for LF isn't given a CR that it would take for one" {
  texts = make_probes(["one[\n]two"]).map(marked)
  expect not texts.has("\rone[\n]two") and not texts.has("one[\n]\rtwo")
  expect "{check_converting("one[\n]two", :to_lf, :to_lf)}" == "Passed: 36 of 36 answers are right."
}

test "a copy of the target that the sample already had costs no probe" {
  expect make_probes(["[cat] and cat"]).size == 34

  texts = make_probes(["the cat and the [cat]"]).map(marked)
  expect texts.size == 45 and texts.has("the cat and the [ca{each("\n", "\r\n", "\r")}t]")
}

// Under `:to_lf`, a search may also leave a lone CR alone.
type Search { claimed: Convention, keeps_lone_cr: Bool }

fn Search.converted(self, text: Str) -> Text {
  if @keeps_lone_cr and @claimed.line_endings is :to_lf { return text.replace("\r\n", "\n") }
  model.converted(@claimed.line_endings, text)
}

// Returns the span of each copy of the target. This doesn't look at the probe's positions.
fn Search.spans(self, probe: Probe) -> List<(Int, Int)> {
  (text, target) = (@converted(probe.text), @converted(probe.target()))
  counting = Convention { ..@claimed, line_endings: :as_written }
  model.copies(text, target).map(at => {
    (model.start_after(counting, text[..at]), model.end_of(counting, text[..at + target.size]))
  })
}

// If the sample has one copy of its target, it can't matter which end a search starts from.
fn Search.expect_to_pass(self, probes: [Probe]) {
  if @converted(probes[0].target()).is_empty() or @spans(probes[0]).size > 1 { return }
  expect check_search(probes, @claimed, probe => @spans(probe).first().map(span => span.0)).passed()
  expect check_span(probes, @claimed, probe => @spans(probe).last()).passed()
}

test "a search that does what it claims passes, if the converted sample has one copy" (
  sample: AwkwardSample,
  own: OwnCharacters,
  convention: Convention,
) {
  probes = make_probes_with([sample.marked()], awkward.texts(own)) catch BadSample(_) { return }
  for line_endings in LineEndings.all {
    claimed = Convention { ..convention, line_endings }
    Search { claimed, keeps_lone_cr: false }.expect_to_pass(probes)
  }
}

test "so does one on any short sample of letters and line endings" {
  set_time_limit(120s)
  (line_endings, keeps_lone_cr) = (each(LineEndings.all), each(false, true))
  if keeps_lone_cr and line_endings is not :to_lf { return }
  search = Search { claimed: Convention { unit: :bytes, line_endings }, keeps_lone_cr }
  for (before, target, after) in awkward.short_samples(5) {
    search.expect_to_pass(make_probes(["{before}[{target}]{after}"]) catch _ { continue })
  }
}
