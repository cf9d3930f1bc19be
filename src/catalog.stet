// The characters that are inserted into samples.

import unicode

// Each is one visible character. Between them, they tell every two units apart, and every two ways
// of treating line endings.
pub table Character | encoded: Str {
  ascii_letter      | "x"
  accented_letter   | "\u{e9}"
  cjk_ideograph     | "\u{8a9e}"
  emoji             | "\u{1f600}"
  combining_accent  | "o\u{308}"
  flag              | "\u{1f1ef}\u{1f1f5}"
  joined_emoji      | "\u{1f468}\u{200d}\u{1f469}\u{200d}\u{1f467}"
  lf                | "\n"
  crlf              | "\r\n"
  cr                | "\r"
  line_separator    | "\u{2028}"
}

// A text that was given as a character, but is empty or is several.
pub data BadCharacter { character: Text }

BadCharacter is Shown {
  fn text(self) -> Text { "the character \"{@character}\" isn't one visible character" }
}

// Returns the user's own characters in order, without any that the catalog or an earlier one has.
pub fn additions(own: [Str]) -> List<Text> {
  // The first text that isn't one visible character is refused, and nothing else is.
  claim match own.first_where(text => unicode.grapheme_count(text) != 1) {
    some(first) => fails BadCharacter { character: first }
    none => succeeds
  }

  // No character is changed, made up or repeated, and only the catalog's are left out.
  claim if succeeds {
    every text: Text {
      result.has(text)
        == (own.has(text) and every character: Character { character.encoded != text })
    }
  }

  claim if succeeds { result.all_distinct(text => text) }

  for text in own {
    if unicode.grapheme_count(text) != 1 { fail BadCharacter { character: text } }
  }

  Set.of(own.filter(text => not is_listed(text)).map(text => "{text}")).keys()
}

fn is_listed(text: Str) -> Bool { Character.all.any(character => character.encoded == text) }
