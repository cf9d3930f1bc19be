// The units that text is counted in, and positions that are known in all of them.

import unicode

// A grapheme is a whole visible character: Unicode's extended grapheme cluster.
pub table Unit | label: Str {
  bytes        | "bytes"
  utf16        | "16-bit units"
  code_points  | "code points"
  graphemes    | "visible characters"
}

// Returns the length of `text` in this unit. Bytes are those of UTF-8.
pub fn Unit.count(self, text: Str) -> Size {
  claim result == match self {
    :bytes => text.bytes.size
    :utf16 => utf16_of_utf8(text).size
    :code_points => utf8_chars(text).size
    :graphemes => unicode.grapheme_count(text)
  }

  match self {
    :bytes => text.size
    :utf16 => text.utf16_size()
    :code_points => text.char_count()
    :graphemes => unicode.grapheme_count(text)
  }
}

// A place between two visible characters, as the amount of text before it in each unit.
pub data Position { bytes: Size, utf16: Size, code_points: Size, graphemes: Size }

// Returns the position at which `prefix` ends.
pub fn Position.after(prefix: Str) -> Position {
  Position {
    bytes: Unit.bytes.count(prefix),
    utf16: Unit.utf16.count(prefix),
    code_points: Unit.code_points.count(prefix),
    graphemes: Unit.graphemes.count(prefix),
  }
}

// Says what a position's counts mean, from the encodings themselves.
pub spec fn Position.is_exact_in(self, text: Str) -> Bool {
  text.is_boundary(@bytes)
    and @utf16 == utf16_of_utf8(text[..@bytes]).size
    and @code_points == utf8_chars(text[..@bytes]).size
    and @graphemes == unicode.grapheme_count(text[..@bytes])
}

pub fn Position.offset(self, unit: Unit) -> Size {
  match unit {
    :bytes => @bytes
    :utf16 => @utf16
    :code_points => @code_points
    :graphemes => @graphemes
  }
}

// Returns true if the byte offset `at` is at an end of `text` or between two visible characters.
pub fn is_between_graphemes(text: Str, at: Size) -> Bool { unicode.grapheme_start(text, at) == at }
