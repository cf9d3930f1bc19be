// Functions that return a line and a column.

import scan
import ../textpos { Convention, Probe, Report, Unit, check_line_column, check_search, make_probes }
import ../src/awkward { AwkwardSample }
import ../src/helpers { cat_probes, cat_probes_with, dotted_i, marked, text_before_match, utf16 }
import ../src/model

fn scan_position(probe: Probe) -> (Int, Int) {
  position = scan.position(probe.text, probe.start.bytes)
  (position.line, position.column)
}

test "a compiler's lines and columns aren't a language server's" {
  probes = make_probes(["let a = 1\nlet [b] = 2"])
  compiler = Convention { unit: :code_points, base: 1, line_base: 1 }
  language_server = Convention { unit: :utf16, line_breaks: :lf_or_cr }
  expect check_line_column(probes, compiler, probe => scan_position(probe)).passed()

  report = check_line_column(probes, language_server, probe => scan_position(probe))
  expect report.diagnoses == [compiler]
}

test "a line finder that splits at both CR and LF is diagnosed" {
  report = check_line_column(cat_probes(), utf16, probe => {
    rows = text_before_match(probe).split_in(ascii_set("\r\n"))
    (rows.size - 1, rows[rows.size - 1].utf16_size())
  })

  expect report.diagnoses == [Convention { ..utf16, line_breaks: :lf_and_cr_apart }]
}

// Runs a finder that takes the line's start in one unit from the target's offset in the claimed
// one. It counts lines from 0, by LF.
fn check_subtracting(probes: [Probe], claimed: Unit, line_start_unit: Unit) -> Report {
  check_line_column(probes, Convention { unit: claimed }, probe => {
    before = probe.text[..probe.start.bytes]
    line_start = if before.find_last('\n') is some(at) { at + 1 } else { 0 }
    column = model.length(claimed, before) - model.length(line_start_unit, before[..line_start])
    (before.count("\n"), column)
  })
}

test "a column finder that mixes units fails on a sample of one line" {
  report = check_subtracting(cat_probes(), :utf16, :bytes)
  expect "{report}".lines().first_items(4) == [
    "Failed: 7 of 55 answers are wrong.",
    "No diagnosis predicts every answer.",
    "For example:",
    `  "\u{e9}\r\nthe [cat] sat": expected line 1 column 4, got line 1 column 3`,
  ]
}

test "a column finder that mixes units fails if the target starts the text, and on a user's İ" {
  expect "{check_subtracting(make_probes(["[cat] sat"]), :utf16, :bytes)}".lines()[0]
    == "Failed: 7 of 44 answers are wrong."

  probes = cat_probes_with([dotted_i])
  expect "{check_subtracting(probes, :utf16, :bytes)}".lines()[0]
    == "Failed: 8 of 60 answers are wrong."
}

test "a right column finder passes, and only its check asks about more than the probes" {
  probes = cat_probes()
  report = check_subtracting(probes, :utf16, :utf16)
  expect "{report}" == "Passed: 55 of 55 answers are right."
  expect not report.observations.any(each => each.probe.text == "\r\r\nthe cat sat")

  expect probes.size == 45
  expect "{check_search(probes, utf16, probe => probe.start.utf16)}"
    == "Passed: 45 of 45 answers are right."
}

test "a line check's extra text comes straight after its probe, and has that probe's insertion" {
  report = check_subtracting(make_probes(["[cat] sat"]), :utf16, :utf16)
  asked = report.observations.map(each => each.probe)
  expect asked[..5].map(probe => probe.text)
    == ["cat sat", "xcat sat", "x\r\ncat sat", "écat sat", "é\r\ncat sat"]
  expect asked[2].insertion == asked[1].insertion and asked[4].insertion == asked[3].insertion
}

test "a line check asks about its extra text though the probes were filtered" {
  probes = cat_probes().filter(probe => probe.insertion?.character == :emoji)
  report = check_subtracting(probes, :utf16, :utf16)
  expect probes.size == 4 and "{report}" == "Passed: 5 of 5 answers are right."
  expect marked(report.observations[1].probe) == "😀\r\nthe [cat] sat"
}

data Unreadable { text: Text }

test "a line finder's own failure on an extra text reaches the caller" {
  extra = "x\r\nthe cat sat"
  expect check_line_column(cat_probes(), utf16, probe => {
    if probe.text == extra { fail Unreadable { text: probe.text } }
    scan_position(probe)
  }) fails Unreadable { text: extra }
}

test "a line check adds no CR LF where it would be a copy of the target" {
  probes = make_probes(["one[\n]two"])
  expect check_subtracting(probes, :utf16, :utf16).observations.size == probes.size
}

test "a column finder passes exactly when it keeps to one unit, whatever is around the target" (
  around: AwkwardSample,
) {
  (before, _, after) = around.parts()
  probes = make_probes(["{before}[cat]{after}"]) catch _ { return }
  for claimed in Unit.all {
    for line_start_unit in Unit.all {
      expect check_subtracting(probes, claimed, line_start_unit).passed()
        == (claimed == line_start_unit)
    }
  }
}
