fn cut(
  text: Str,
  unit: Unit,
  start: Int,
  end: Int,
  rounding: Rounding,
  overrun: Overrun,
) -> List<u8>? {
  (try place(text, unit, start, end, rounding, overrun)).piece(text)
}

// In bytes, the accents are at 1..3 and 5..7, and the range ends are in the middle of each.
fn cut_through_accents(rounding: Rounding) -> Text? {
  cut("o\u{308}-u\u{308}", :bytes, 2, 6, rounding, :clamp).map(bytes => bytes.utf8_lossy())
}

test cut_through_accents {
  :drop_grapheme      => "-"
  :keep_grapheme      => "o\u{308}-u\u{308}"
  :back_to_grapheme   => "o\u{308}-"
  :drop_code_point    => "-u"
  :keep_code_point    => "\u{308}-u\u{308}"
  :back_to_code_point => "\u{308}-u"
  :replace            => "\u{fffd}-u\u{fffd}"
  :refuse             => none
}

test "a raw cut keeps the partial bytes" {
  expect cut("éaé", :bytes, 1, 4, :raw, :clamp) == [0xa9, 'a', 0xc3]
}

fn cut_text(text: Str, unit: Unit, start: Int, end: Int, rounding: Rounding) -> Text? {
  (try cut(text, unit, start, end, rounding, :clamp)).into_text()
}

test cut_text {
  "a\u{1f600}b", :utf16, 0, 2, :raw               => "a\u{fffd}"
  "a\u{1f600}b", :utf16, 2, 4, :replace           => "\u{fffd}b"
  "a\u{1f600}b", :utf16, 1, 3, :refuse            => "\u{1f600}"
  "\u{1f600}", :bytes, 1, 3, :drop_code_point     => ""
  "o\u{308}b", :code_points, 0, 1, :refuse        => "o"
  "o\u{308}b", :code_points, 0, 1, :drop_grapheme => ""
  "o\u{308}\r\nb", :graphemes, 1, 2, :raw         => "\r\n"
  "", :utf16, 0, 0, :keep_grapheme                => ""
}

test "a range outside the text is clamped or refused" {
  (start, end, clamped) = each((-1, 2, "ab"), (1, 4, "bc"), (2, 1, ""), (Int.max_value(), 0, ""))
  expect cut("abc", :bytes, start, end, :raw, :clamp) == copy clamped.bytes
  expect cut("abc", :bytes, start, end, :raw, :refuse) is none
}
