// These try the package on searches that convert line endings, in the text and in the target.

import ../textpos { Convention, LineEndings, Probe, Report, check_search, make_probes }
import ../src/model

const blank_line = "Subject: hi[\r\n\r\n]body"

fn marked(probe: Probe) -> Text {
  "{probe.text[..probe.start.bytes]}[{probe.target()}]{probe.text[probe.end.bytes..]}"
}

// Runs a search in bytes that converts line endings as `actual` says.
fn check_converting(sample: Str, claimed: LineEndings, actual: LineEndings) -> Report {
  check_search(make_probes([sample]), Convention { unit: :bytes, line_endings: claimed }, probe => {
    model.converted(actual, probe.text).bytes.find_bytes(model.converted(actual, probe.target()))
  })
}

test "a search for a blank line passes if it converts as it claims" {
  line_endings = each(LineEndings.to_lf, :to_crlf, :cr_removed)
  expect "{check_converting(blank_line, line_endings, line_endings)}"
    == "Passed: 38 of 38 answers are right."
}

test "a search for a blank line is diagnosed if it doesn't say that it converts" {
  expect "{check_converting(blank_line, :as_written, :to_lf)}".lines()[..4] == [
    "Failed: 1 of 38 answers are wrong.",
    "Every answer is predicted if the function:",
    "  - converts line endings to LF",
    "For example:",
  ]
}

test "few line endings can be inserted around a blank line" {
  probes = make_probes([blank_line])
    .filter(probe => { probe.insertion?.character is some(:lf | :crlf | :cr) })

  expect probes.map(marked) == [
    "\nSubject: hi[\r\n\r\n]body",
    "\r\nSubject: hi[\r\n\r\n]body",
    "\rSubject: hi[\r\n\r\n]body",
    "Subject: hi[\r\n\n\r\n]body",
    "Subject: hi[\r\n\r\n\r\n]body",
  ]
}

test "a search for LF isn't given a CR that it would take for one" {
  texts = make_probes(["one[\n]two"]).map(marked)
  expect not texts.has("\rone[\n]two") and not texts.has("one[\n]\rtwo")
  expect "{check_converting("one[\n]two", :to_lf, :to_lf)}" == "Passed: 36 of 36 answers are right."
}

test "a copy of the target that the sample already had costs no probe" {
  expect make_probes(["[cat] and cat"]).size == 34

  texts = make_probes(["the cat and the [cat]"]).map(marked)
  expect texts.size == 45 and texts.has("the cat and the [ca{each("\n", "\r\n", "\r")}t]")
}
