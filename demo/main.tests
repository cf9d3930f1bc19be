import sim
import system { FakeLog, FakeStdout }
import tasks

test "the demo diagnoses two functions, and passes the third" {
  var stdout = FakeStdout.new()
  code = with Console = edit stdout, Log = FakeLog.new() { main() }
  expect code == 0

  printed = stdout.out.utf8_lossy()
  expect printed.lines().filter(line => line.starts_with("  - ") or line.starts_with("Passed")) == [
    "  - counts bytes, not 16-bit units",
    "  - cuts between code points, dropping any partial one",
    "Passed: 45 of 45 answers are right.",
  ]
}

fn careless_shorten(title: Str, limit: Int) -> List<u8> { copy title[..limit].bytes }

test "a function that panics can be diagnosed if it's isolated" {
  sim.allow_panics(1000)
  probes = textpos.make_probes(["the [cat] sat"])
  report = textpos.check_truncation(probes, Convention { unit: :bytes }, (text, limit) => {
    tasks.isolated(() => careless_shorten(text, limit)) catch _ { return none }
  })

  expect report.diagnoses == [Convention { unit: :bytes, rounding: :refuse, overrun: :refuse }]
}
