// What a report prints.

import ../textpos { Convention, check_highlight, check_search, check_truncation, make_probes }
import ../src/helpers { bytes, cat_probes, cut_bytes, utf16 }

test "a report says that a function passed" {
  report = check_search(cat_probes(), utf16, probe => probe.start.utf16)
  expect "{report}" == "Passed: 45 of 45 answers are right."
}

test "a report says when nothing explains the answers" {
  report = check_search(cat_probes()[..1], utf16, _ => none)
  expect "{report}".lines() == [
    "Failed: 1 of 1 answers are wrong.",
    "No diagnosis predicts every answer.",
    "For example:",
    `  "the [cat] sat": expected 4, got no answer`,
  ]
}

test "a report lists its diagnoses, some wrong answers and the split characters" {
  probes = cat_probes().filter(probe => probe.insertion?.character != :joined_emoji)
  report = check_highlight(probes, utf16, (text, start, end) => copy text.bytes[start..end])
  expect "{report}".lines() == [
    "Failed: 18 of 41 answers are wrong.",
    "Every answer is predicted if the function:",
    "  - counts bytes, not 16-bit units, and cuts through code points",
    "  - counts bytes, not 16-bit units, and cuts through code points, and refuses a range that's "
      + "outside the text",
    "For example:",
    `  "\u{e9}the [cat] sat" from 5 to 8: expected "cat", got " ca"`,
    `  "\u{8a9e}the [cat] sat" from 5 to 8: expected "cat", got "e c"`,
    `  "\u{1f600}the [cat] sat" from 6 to 9: expected "cat", got "e c"`,
    "Split characters:",
    `  "\u{e9}", inside a code point`,
    `  "\u{8a9e}", inside a code point`,
    `  "\u{1f600}", inside a code point`,
    `  "o\u{308}", inside a code point`,
    `  "\u{1f1ef}\u{1f1f5}", between code points`,
    `  "\u{1f1ef}\u{1f1f5}", inside a code point`,
    `  "\u{2028}", inside a code point`,
  ]
}

test "a report has a row for every diagnosis, with the nearest to the claim first" {
  probes = cat_probes().filter(probe => probe.insertion?.character == :emoji)
  claimed = Convention { ..utf16, line_endings: :removed }
  report = check_search(probes, claimed, probe => probe.start.code_points)
  expect "{report}".lines().filter(line => line.starts_with("  - ")) == [
    "  - counts code points, not 16-bit units",
    "  - counts visible characters, not 16-bit units",
    "  - counts code points, not 16-bit units, and counts line endings as they're written",
    "  - counts code points, not 16-bit units, and converts line endings to LF",
    "  - counts code points, not 16-bit units, and converts line endings to CR LF",
    "  - counts code points, not 16-bit units, and removes every CR",
    "  - counts visible characters, not 16-bit units, and counts line endings as they're written",
    "  - counts visible characters, not 16-bit units, and removes every CR",
  ]
}

test "a report prints its diagnoses in another order than it holds them" {
  claimed = Convention { unit: :code_points }
  report = check_search(cat_probes()[..1], claimed, probe => probe.start.code_points + 1)
  expect report.diagnoses.size == 18
  expect "{report}".lines()[2] == "  - numbers offsets from 1"
  expect report.diagnoses[0] == Convention { ..bytes, base: 1 }
}

test "a truncation's example gives the limit" {
  report = check_truncation(cat_probes()[..1], bytes, (text, _) => copy text.bytes)
  expect "{report}".lines().has(`  "the [cat] sat" cut at 4: expected "the ", got "the cat sat"`)
}

test "a report is worded by the claim as it was stated" {
  claimed = Convention { unit: :graphemes, base: 1, line_endings: :to_lf }
  report = check_search(cat_probes(), claimed, probe => probe.start.bytes + 1)
  expect "{report}".lines()[2..5] == [
    "  - counts bytes, not visible characters, and counts line endings as they're written",
    "For example:",
    `  "\u{e9}the [cat] sat": expected 6, got 7`,
  ]
}

test "a report that passes still lists the splits" {
  probes = make_probes(["[a]"]).filter(probe => probe.text == "a\r\n" and probe.target() == "a")
  claimed = Convention { ..bytes, rounding: :raw }
  report = check_truncation(probes, claimed, (text, limit) => cut_bytes(text, limit))
  expect "{report}".lines()
    == ["Passed: 4 of 4 answers are right.", "Split characters:", `  "\r\n", between code points`]
}
