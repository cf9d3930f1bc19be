fn converted(line_endings: LineEndings) -> Text { line_endings.convert("a\nb\r\nc\rd\r\r\n") }

test converted {
  :as_written => "a\nb\r\nc\rd\r\r\n"
  :to_lf      => "a\nb\nc\nd\n\n"
  :to_crlf    => "a\r\nb\r\nc\rd\r\r\n"
  :removed    => "abc\rd\r"
  :cr_removed => "a\nb\ncd\n"
}
