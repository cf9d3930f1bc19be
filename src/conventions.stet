// The ways that a function might count. Its claim is one Convention, and so is each diagnosis.

import ./cuts { Overrun, Rounding }
import ./lines { LineBreaks }
import ./units { Unit }

pub data Convention {
  unit: Unit,
  base: Base = 0,  // The number of the first offset or column.
  end: End = :exclusive,
  line_endings: LineEndings = :as_written,

  // These are for a function that returns a line and a column.
  line_base: Base = 0,
  line_breaks: LineBreaks = :lf,

  // These are for a function that cuts text.
  rounding: Rounding = :drop_grapheme,
  overrun: Overrun = :clamp,
}

pub type Base = Int where 0 <= it <= 1

// Whether a range's end is just past its last unit, or on it.
pub table End | shift: Int {
  exclusive   | 0
  inclusive   | -1
}

// What a function does to line endings before it counts offsets. `to_lf` converts CR LF and a lone
// CR. `to_crlf` and `removed` apply to LF and CR LF, and leave a lone CR as it is.
pub type LineEndings = as_written | to_lf | to_crlf | removed

pub fn LineEndings.convert(self, text: Str) -> Text {
  @convert_bytes(text).into_text() else panic("only ASCII is changed")
}

pub fn LineEndings.convert_bytes(self, text: [u8]) -> List<u8> {
  match self {
    :as_written => text
    :to_lf => text.replace("\r\n", "\n").replace("\r", "\n")
    :to_crlf => text.replace("\r\n", "\n").replace("\n", "\r\n")
    :removed => text.replace("\r\n", "\n").replace("\n", "")
  }
}

// Returns every combination of the settings.
pub fn all() -> List<Convention> {
  Unit.all
    .map(unit => Convention { unit })
    .flat_map(each => [0, 1].map(base => Convention { ..each, base }))
    .flat_map(each => End.all.map(end => Convention { ..each, end }))
    .flat_map(each => LineEndings.all.map(line_endings => Convention { ..each, line_endings }))
    .flat_map(each => [0, 1].map(line_base => Convention { ..each, line_base }))
    .flat_map(each => LineBreaks.all.map(line_breaks => Convention { ..each, line_breaks }))
    .flat_map(each => Rounding.all.map(rounding => Convention { ..each, rounding }))
    .flat_map(each => Overrun.all.map(overrun => Convention { ..each, overrun }))
}
