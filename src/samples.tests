test "each target of a sample is found, in the text without markers" {
  expect parse("[é]t[é ][x]") == [
    Sample { text: "été x", start: 0, end: 2 },
    Sample { text: "été x", start: 3, end: 6 },
    Sample { text: "été x", start: 6, end: 7 },
  ]
}

test "other markers let a sample hold brackets" {
  markers = each(Markers { open: "<<", close: "»" }, Markers { open: "|", close: "|" })
  samples = parse("xs[{markers.open}i{markers.close}]", markers)
  expect samples == [Sample { text: "xs[i]", start: 3, end: 4 }]
}

fn problem_with(marked: Str) -> SampleProblem? {
  _ = parse(marked) catch bad { return bad.problem }
  none
}

test problem_with {
  ""                     => :no_target
  "cat"                  => :no_target
  "[cat"                 => :unbalanced_markers
  "cat]"                 => :unbalanced_markers
  "[a] b]"               => :unbalanced_markers
  "[a [b] c]"            => :unbalanced_markers
  "a[]b"                 => :empty_target
  "caf[e]\u{301}"        => :splits_character
  "a\r[\nb]"             => :splits_character
  "\u{1f1ef}[\u{1f1f5}]" => :splits_character
  "caf[e\u{301}]"        => none
}

test "a refusal names the sample" {
  message = "{BadSample { sample: "[cat", problem: :unbalanced_markers }}"
  expect message == `the sample "[cat" has markers that don't pair up`
}

test "putting the markers back gives the sample" (before: Text, target: Text, after: Text) {
  marked = "{before}[{target}]{after}"
  samples = parse(marked) catch _ { return }
  var rebuilt = copy samples[0].text
  for sample in reverse samples {
    rebuilt.insert(sample.end, "]")
    rebuilt.insert(sample.start, "[")
  }

  expect rebuilt == marked
}
