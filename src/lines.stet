// Divides text into lines, by each of the rules that functions use.

import unicode

// What a function takes to end a line. With `lf`, CR LF ends one too, since it ends in LF. With
// `lf_or_cr`, so does a lone CR, as in language servers. `unicode` adds VT, FF, NEL and the line
// and paragraph separators to those. With `lf_and_cr_apart`, CR LF ends two lines.
pub type LineBreaks = lf | lf_or_cr | unicode | crlf_only | lf_and_cr_apart

// Returns the byte offset at which each line starts. The first is 0.
pub fn LineBreaks.line_starts(self, text: Str) -> List<Size> {
  var starts: List<Size> = [0]
  for (at, char) in unicode.char_indices(text) {
    end = at + char.utf8_size()
    is_in_crlf = text[at..].starts_with("\r\n") or text[..end].ends_with("\r\n")
    if ends_line(self, char, is_in_crlf) { starts.push(end) }
  }

  starts
}

fn ends_line(breaks: LineBreaks, char: Char, is_in_crlf: Bool) -> Bool {
  match char {
    '\n' => is_in_crlf or breaks is not :crlf_only
    '\r' => breaks is :lf_and_cr_apart or (not is_in_crlf and breaks is :lf_or_cr | :unicode)
    '\u{b}' | '\u{c}' | '\u{85}' | '\u{2028}' | '\u{2029}' => breaks is :unicode
    else => false
  }
}
