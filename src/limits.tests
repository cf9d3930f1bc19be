import ./awkward { AwkwardSample, Ellipsis }
import ./helpers { baseline_probe }
import ./model
import ./probes
import ./samples { Markers }
import ./units { Unit }

fn limits(unit: Unit, text: Str) -> List<Int> {
  probe = probes.generate(["ab [é]"], Markers {}).first_where(probe => probe.text == text)
  truncation_limits(Convention { unit }, probe else panic("no such probe"))
}

test limits {
  :bytes, "ab é"              => [3, 4, 5, 7]
  :bytes, "\u{1f600}ab é"     => [0, 1, 2, 3, 4, 7, 8, 9]
  :utf16, "ab \u{1f600}é"     => [3, 4, 5, 6]
  :graphemes, "ab \u{1f600}é" => [3, 4, 5]
}

test "a sample that goes on after its target is tried on both sides of its end, and at it" {
  probe = baseline_probe("the [cat] sat")
  expect truncation_limits(Convention { unit: :bytes }, probe) == [4, 5, 7, 10, 11, 13]
}

test "a limit counts from the claim's base, and includes its end if the claim does" {
  probe = baseline_probe("ab [é]")
  usual = Convention { unit: :bytes }
  expect truncation_limits(Convention { ..usual, base: 1 }, probe) == [4, 5, 6, 8]
  expect truncation_limits(Convention { ..usual, end: :inclusive }, probe) == [2, 3, 4, 6]
  expect truncation_limits(Convention { ..usual, base: 1, end: :inclusive }, probe) == [3, 4, 5, 7]
}

test "limits don't count the CRs that the claim removes" {
  probe = baseline_probe("[a]\r\nb\rc")
  claimed = Convention { unit: :bytes, line_endings: :cr_removed }
  expect truncation_limits(claimed, probe) == [0, 1, 3, 4, 6]
}

test "the limits are the model's" (sample: AwkwardSample, claimed: Convention, mark: Ellipsis) {
  for probe in probes.generate([sample.marked()], Markers {}) catch _ { return } {
    expect truncation_limits(claimed, probe) == model.limits(claimed, probe)
    expect truncation_limits(claimed, probe, mark.encoded)
      == model.limits(claimed, probe, mark.encoded)
  }
}
