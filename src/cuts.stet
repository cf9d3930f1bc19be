// Cuts text at offsets that may fall inside a character, in each of the ways that functions do.

import unicode
import ./units { Unit }

// What a function does with a character that an offset falls inside. It may drop it, keep all of
// it, or move the offset back to its start, and may do so for a visible character or only for a
// code point. Or it may cut the code point and return the `raw` bytes, `replace` them with U+FFFD,
// or `refuse` to answer. Half of a surrogate pair has no UTF-8, so it's U+FFFD even when raw.
pub type Rounding =
  | drop_grapheme
  | keep_grapheme
  | back_to_grapheme
  | drop_code_point
  | keep_code_point
  | back_to_code_point
  | raw
  | replace
  | refuse

// What a function does with a range that reaches outside the text, or ends before it starts.
pub type Overrun = clamp | refuse

// What's left of a code point that was cut reads as this.
pub const replacement = "\u{fffd}"

// The nearest byte offsets on either side of a place in a text. They're equal if the place is
// between characters.
pub data Gap { before: Size, after: Size }

pub fn Gap.is_inside_character(self) -> Bool { @before != @after }

// Returns the code point boundaries around `offset`.
pub fn locate(text: Str, unit: Unit, offset: Size) -> Gap {
  require offset <= unit.count(text)

  // These are why some roundings make no difference, as `Job.simplest` has it.
  claim if unit is :code_points | :graphemes { result.before == result.after }
  claim if offset == 0 and unit is not :graphemes { result.before == 0 and result.after == 0 }

  // This is why a truncation that drops a cut character stays within its limit.
  claim if unit is :bytes { result.before <= offset }

  if unit is :graphemes {
    at = unicode.first_graphemes(text, offset).size
    return Gap { before: at, after: at }
  }

  var counted = 0
  for (at, char) in unicode.char_indices(text) {
    if counted == offset { return Gap { before: at, after: at } }
    after = at + char.utf8_size()
    counted += unit.count(text[at..after])
    if counted > offset { return Gap { before: at, after } }
  }

  Gap { before: text.size, after: text.size }
}

// Widens a gap to the boundaries of visible characters.
pub fn Gap.to_graphemes(self, text: Str) -> Gap {
  before = unicode.grapheme_start(text, @before)
  if before == @after { return self }
  Gap { before, after: before + unicode.first_graphemes(text[before..], 1).size }
}

// The range of bytes that a cut keeps. If it's lossy, what's left of a code point at either edge
// becomes U+FFFD.
pub data Cut { start: Size, end: Size, is_lossy: Bool = false } where start <= end

pub fn Cut.piece(self, text: Str) -> List<u8> {
  require @end <= text.size

  kept = text.bytes[@start..@end]
  if @is_lossy { kept.utf8_lossy().into_bytes() } else { kept }
}

// Returns what's kept from `start` up to but not including `end`, or none if the cut is refused.
pub fn place(
  text: Str,
  unit: Unit,
  start: Int,
  end: Int,
  rounding: Rounding,
  overrun: Overrun,
) -> Cut? {
  size = unit.count(text)
  if overrun is :refuse and not (0 <= start <= end <= size) { return none }
  first = start.clamp(0, size)
  last = end.clamp(first, size)

  var left = locate(text, unit, first), right = locate(text, unit, last)
  if unit is not :graphemes and rounding is :drop_grapheme | :keep_grapheme | :back_to_grapheme {
    left = left.to_graphemes(text)
    right = right.to_graphemes(text)
  }

  if not left.is_inside_character() and not right.is_inside_character() {
    return Cut { start: left.before, end: right.before }
  }

  match rounding {
    :drop_grapheme | :drop_code_point => Cut {
      start: left.after,
      end: max(left.after, right.before),
    }
    :keep_grapheme | :keep_code_point => Cut { start: left.before, end: right.after }
    :back_to_grapheme | :back_to_code_point => Cut { start: left.before, end: right.before }
    :refuse => none

    // Only bytes and 16-bit units can fall inside a code point.
    :raw | :replace if unit is :utf16 => Cut {
      start: left.between_surrogates(),
      end: right.between_surrogates(),
      is_lossy: true,
    }
    :raw | :replace => Cut { start: first, end: last, is_lossy: rounding is :replace }
  }
}

// A code point that's cut before its last byte leaves one U+FFFD on each side, as half of a
// surrogate pair does.
fn Gap.between_surrogates(self) -> Size { max(@before, @after - 1) }
