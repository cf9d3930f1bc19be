// Builds samples from pieces that merge with their neighbors, or with the catalog's characters.

pub table Piece   | encoded: Str {
  letter          | "o"
  same_as_catalog | "x"
  accented        | "\u{e9}"
  accent          | "\u{308}"
  emoji           | "\u{1f468}"
  joiner          | "\u{200d}"
  half_flag       | "\u{1f1ef}"
  prefix_mark     | "\u{600}"
  replacement     | "\u{fffd}"
  cr              | "\r"
  lf              | "\n"
  next_line       | "\u{85}"
}

pub type Pieces = List<Piece> where it.size <= 4
pub data AwkwardSample { before: Pieces, first: Piece, rest: Pieces, after: Pieces }

fn joined(pieces: [Piece]) -> Text { pieces.map(piece => piece.encoded).join("") }

// Returns the text before the target, the target, and the text after it.
pub fn AwkwardSample.parts(self) -> (Text, Text, Text) {
  (joined(@before), @first.encoded + joined(@rest), joined(@after))
}

// The markers may be inside a visible character, and then the package refuses the sample.
pub fn AwkwardSample.marked(self) -> Text {
  (before, target, after) = @parts()
  "{before}[{target}]{after}"
}

// Returns every text of up to `size` letters, CRs and LFs.
pub fn short_texts(size: Size) -> List<Text> {
  if size == 0 { return [""] }
  [""] + short_texts(size - 1).flat_map(text => ["a", "\r", "\n"].map(first => first + text))
}

// Returns each way to divide those texts into what's before a target, the target and what's after.
pub fn short_samples(size: Size) -> List<(Text, Text, Text)> {
  var found = List<(Text, Text, Text)>()
  for text in short_texts(size) {
    for end in 1..=text.size {
      for start in 0..end { found.push((text[..start], text[start..end], text[end..])) }
    }
  }

  found
}

// Besides the everyday ones, these have another length in each unit, or could be taken for part of
// the text, a line ending, whitespace or what's left of a cut code point.
pub table Ellipsis | encoded: Str {
  one_character    | "\u{2026}"
  three_dots       | "..."
  every_length     | "\u{1f600}\u{308}"
  letter           | "o"
  accent           | "\u{308}"
  half_flag        | "\u{1f1ef}"
  spaced           | " + "
  lf               | "\n"
  crlf             | "\r\n+"
  replacement      | "\u{fffd}"
}

// Characters that a user might add. Most merge with a piece, or are one, or are nearly the
// catalog's.
pub table Own     | encoded: Str {
  dotted_i        | "\u{130}"
  toned_emoji     | "\u{1f44d}\u{1f3fd}"
  same_as_catalog | "\u{e9}"
  crlf            | "\r\n"
  decomposed      | "e\u{301}"
  capital         | "X"
  letter          | "o"
  marker          | "]"
  accent          | "\u{308}"
  joiner          | "\u{200d}"
  joining_emoji   | "\u{1f468}\u{200d}"
  half_flag       | "\u{1f1ef}"
  prefix_mark     | "\u{600}"
  prefixed_space  | "\u{600} "
  replacement     | "\u{fffd}"
  next_line       | "\u{85}"
}

pub type OwnCharacters = List<Own> where it.size <= 4

pub fn texts(own: OwnCharacters) -> List<Str> { own.map(each => each.encoded) }
