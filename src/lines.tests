fn starts(breaks: LineBreaks) -> List<Size> { breaks.line_starts("a\nb\r\nc\rd\u{2028}\r\r\n") }

test starts {
  :lf              => [0, 2, 5, 14]
  :lf_or_cr        => [0, 2, 5, 7, 12, 14]
  :unicode         => [0, 2, 5, 7, 11, 12, 14]
  :crlf_only       => [0, 5, 14]
  :lf_and_cr_apart => [0, 2, 4, 5, 7, 12, 13, 14]
}

test "only the Unicode rule ends lines at the rarer characters" {
  breaks = each(LineBreaks.all)
  expected: List<Size> = if breaks is :unicode { [0, 1, 2, 4, 7] } else { [0] }
  expect breaks.line_starts("\u{b}\u{c}\u{85}\u{2029}") == expected
}
