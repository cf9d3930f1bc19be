// Searches, which return where a target starts or its whole span.

import unicode
import ../textpos {
  BadSample, Convention, LineEndings, Probe, Report, Unit, check_search, check_span, make_probes,
  make_probes_with,
}
import ../src/awkward { AwkwardSample, OwnCharacters }
import ../src/helpers {
  bytes, cat_probes, cat_probes_with, dotted_i, marked, text_before_match, thumbs_up, utf16,
}
import ../src/model

test "a search passes in its own unit, and that unit is the diagnosis in any other" {
  claimed = each(Unit.all)
  actual = each(Unit.all)
  report = check_search(
    cat_probes(),
    Convention { unit: claimed },
    probe => model.length(actual, text_before_match(probe)),
  )

  expect report.passed() == (claimed == actual)
  expect report.diagnoses == if claimed == actual { [] } else { [Convention { unit: actual }] }
}

test "a search's several mistakes are diagnosed together" {
  report = check_search(
    cat_probes(),
    utf16,
    probe => text_before_match(probe).replace("\r\n", "\n").size + 1,
  )
  expect report.diagnoses == [Convention { unit: :bytes, base: 1, line_endings: :to_lf }]
}

test "adding up the lengths of lines loses their endings" {
  report = check_search(
    cat_probes(),
    utf16,
    probe => text_before_match(probe).lines().sum(line => line.utf16_size()),
  )
  expect report.diagnoses == [Convention { ..utf16, line_endings: :removed }]
}

fn find_without_crs(probe: Probe) -> Int { text_before_match(probe).replace("\r", "").utf16_size() }

test "a search that deletes every CR is diagnosed, and passes if it says so" {
  report = check_search(cat_probes(), utf16, probe => find_without_crs(probe))
  expect "{report}".lines()[..4] == [
    "Failed: 4 of 45 answers are wrong.",
    "Every answer is predicted if the function:",
    "  - removes every CR",
    "For example:",
  ]

  claimed = Convention { ..utf16, line_endings: :cr_removed }
  expect report.diagnoses == [claimed]
  expect "{check_search(cat_probes(), claimed, probe => find_without_crs(probe))}"
    == "Passed: 45 of 45 answers are right."
}

test "replacing CR LF with LF isn't removing every CR" {
  claimed = Convention { ..utf16, line_endings: :cr_removed }
  report = check_search(
    cat_probes(),
    claimed,
    probe => text_before_match(probe).replace("\r\n", "\n").utf16_size(),
  )
  expect "{report}".lines()[..4] == [
    "Failed: 2 of 45 answers are wrong.",
    "Every answer is predicted if the function:",
    "  - converts line endings to LF",
    "For example:",
  ]
}

test "a span that includes its end is diagnosed" {
  report = check_span(cat_probes(), utf16, probe => (probe.start.utf16, probe.end.utf16 - 1))
  expect report.diagnoses == [Convention { ..utf16, end: :inclusive }]
}

test "a span whose start and length are in different units fails with no diagnosis" {
  report = check_span(
    cat_probes(),
    utf16,
    probe => (probe.start.utf16, probe.start.utf16 + probe.target().size),
  )
  expect not report.passed() and report.diagnoses.is_empty()
}

// Returns the offset in code points, in the text that it's given.
fn find(text: Str, word: Str) -> Int? { text[..try text.bytes.find_bytes(word)].char_count() }

fn find_lowercased(probe: Probe) -> Int? {
  find(unicode.lower(probe.text), unicode.lower(probe.target()))
}

test "a search that returns its offset in the lowercased text is caught by İ" {
  claimed = Convention { unit: :code_points }
  expect "{check_search(cat_probes_with([]), claimed, find_lowercased)}"
    == "Passed: 45 of 45 answers are right."

  probes = cat_probes_with([dotted_i])
  expect "{check_search(probes, claimed, find_lowercased)}".lines() == [
    "Failed: 2 of 49 answers are wrong.",
    "No diagnosis predicts every answer.",
    "For example:",
    `  "\u{130}the [cat] sat": expected 5, got 6`,
    `  "the \u{130}[cat] sat": expected 5, got 6`,
  ]

  right = check_search(probes, claimed, probe => find(probe.text, probe.target()))
  expect "{right}" == "Passed: 49 of 49 answers are right."
}

fn find_ignoring_case(probe: Probe) -> Int? {
  unicode.lower(probe.text).bytes.find_bytes(unicode.lower(probe.target()))
}

test "a search that ignores case finds an inserted x, and passes once those probes are left out" {
  probes = make_probes(["plan [X] works"])
  report = check_search(probes, bytes, find_ignoring_case)
  expect "{report}".lines()[..2]
    == ["Failed: 2 of 45 answers are wrong.", "No diagnosis predicts every answer."]
  expect report.wrong_answers().map(each => marked(each.probe))
    == ["xplan [X] works", "plan x[X] works"]

  others = probes.filter(probe => probe.insertion?.text != "x")
  expect "{check_search(others, bytes, find_ignoring_case)}"
    == "Passed: 41 of 41 answers are right."
}

test "a search that counts bytes is diagnosed with the user's own characters among the probes" {
  report = check_search(
    cat_probes_with([dotted_i, thumbs_up]),
    Convention { unit: :utf16 },
    probe => probe.text.bytes.find_bytes(probe.target()),
  )
  expect "{report}".lines()[..4] == [
    "Failed: 18 of 53 answers are wrong.",
    "Every answer is predicted if the function:",
    "  - counts bytes, not 16-bit units",
    "For example:",
  ]
}

const blank_line = "Subject: hi[\r\n\r\n]body"

// Runs a search in bytes that converts line endings as `actual` says.
fn check_converting(sample: Str, claimed: LineEndings, actual: LineEndings) -> Report {
  check_search(make_probes([sample]), Convention { unit: :bytes, line_endings: claimed }, probe => {
    model.converted(actual, probe.text).bytes.find_bytes(model.converted(actual, probe.target()))
  })
}

test "a search for a blank line passes if it converts as it claims" {
  line_endings = each(LineEndings.to_lf, :to_crlf, :cr_removed)
  expect "{check_converting(blank_line, line_endings, line_endings)}"
    == "Passed: 38 of 38 answers are right."
}

test "a search for a blank line is diagnosed if it doesn't say that it converts" {
  expect "{check_converting(blank_line, :as_written, :to_lf)}".lines()[..4] == [
    "Failed: 1 of 38 answers are wrong.",
    "Every answer is predicted if the function:",
    "  - converts line endings to LF",
    "For example:",
  ]
}

test "few line endings can be inserted around a blank line" {
  probes = make_probes([blank_line])
    .filter(probe => { probe.insertion?.character is some(:lf | :crlf | :cr) })

  expect probes.map(marked) == [
    "\nSubject: hi[\r\n\r\n]body",
    "\r\nSubject: hi[\r\n\r\n]body",
    "\rSubject: hi[\r\n\r\n]body",
    "Subject: hi[\r\n\n\r\n]body",
    "Subject: hi[\r\n\r\n\r\n]body",
  ]
}

test "a search for LF isn't given a CR that it would take for one" {
  texts = make_probes(["one[\n]two"]).map(marked)
  expect not texts.has("\rone[\n]two") and not texts.has("one[\n]\rtwo")
  expect "{check_converting("one[\n]two", :to_lf, :to_lf)}" == "Passed: 36 of 36 answers are right."
}

// Under `:to_lf`, a search may also leave a lone CR alone.
type Search { claimed: Convention, keeps_lone_cr: Bool }

fn Search.converted(self, text: Str) -> Text {
  if @keeps_lone_cr and @claimed.line_endings is :to_lf { return text.replace("\r\n", "\n") }
  model.converted(@claimed.line_endings, text)
}

// Returns the span of each copy of the target. This doesn't look at the probe's positions.
fn Search.spans(self, probe: Probe) -> List<(Int, Int)> {
  (text, target) = (@converted(probe.text), @converted(probe.target()))
  counting = Convention { ..@claimed, line_endings: :as_written }
  model.copies(text, target).map(at => {
    (model.start_after(counting, text[..at]), model.end_of(counting, text[..at + target.size]))
  })
}

// If the sample has one copy of its target, it can't matter which end a search starts from.
fn Search.expect_to_pass(self, probes: [Probe]) {
  if @converted(probes[0].target()).is_empty() or @spans(probes[0]).size > 1 { return }
  expect check_search(probes, @claimed, probe => @spans(probe).first().map(span => span.0)).passed()
  expect check_span(probes, @claimed, probe => @spans(probe).last()).passed()
}

test "a search that does what it claims passes, if the converted sample has one copy" (
  sample: AwkwardSample,
  own: OwnCharacters,
  convention: Convention,
) {
  probes = make_probes_with([sample.marked()], awkward.texts(own)) catch BadSample(_) { return }
  for line_endings in LineEndings.all {
    claimed = Convention { ..convention, line_endings }
    Search { claimed, keeps_lone_cr: false }.expect_to_pass(probes)
  }
}

test "a search that does what it claims passes on any short sample of letters and line endings" {
  set_time_limit(120s)
  (line_endings, keeps_lone_cr) = (each(LineEndings.all), each(false, true))
  if keeps_lone_cr and line_endings is not :to_lf { return }
  search = Search { claimed: Convention { unit: :bytes, line_endings }, keeps_lone_cr }
  for (before, target, after) in awkward.short_samples(5) {
    search.expect_to_pass(make_probes(["{before}[{target}]{after}"]) catch _ { continue })
  }
}
