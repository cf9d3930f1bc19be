test "text is escaped so that its encoding shows" {
  expect escaped("a \"\\\r\n\té😀") == `a \"\\\r\n\u{9}\u{e9}\u{1f600}`
  expect escaped([0xc3, 'a', 0xed, 0xa0, 0xbd]) == `\xc3a\xed\xa0\xbd`
}

test shown {
  :nothing           => "no answer"
  :span(1, 4)        => "1 to 4"
  :line_column(2, 0) => "line 2 column 0"
}

test "each setting that differs is named" {
  actual = Convention { unit: :bytes, base: 1, line_base: 1, line_breaks: :crlf_only }
  expect differences(:line_column, Convention { unit: :utf16 }, actual) == [
    "counts bytes, not 16-bit units",
    "numbers lines from 1",
    "numbers columns from 1",
    "ends lines only at CR LF",
  ]
}

test "a setting that makes no difference isn't named" {
  claimed = Convention { unit: :bytes, line_endings: :to_lf, end: :inclusive }
  expect differences(:search, claimed, Convention { unit: :graphemes })
    == ["counts visible characters, not bytes"]
}

test "a diagnosis always has something to say" (job: Job, claimed: Convention) {
  for suspect in job.suspects() {
    expect differences(job, claimed, suspect).is_empty() == (suspect == job.simplest(claimed))
  }
}
