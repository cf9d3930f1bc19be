// The ways that a function might count. Its claim is one Convention, and so is each diagnosis.

import ./cuts { Overrun, Rounding }
import ./lines { LineBreaks }
import ./units { Unit }

pub data Convention {
  unit: Unit,
  base: Base = 0,  // The number of the first offset or column.
  end: End = :exclusive,
  line_endings: LineEndings = :as_written,

  // These are for a function that returns a line and a column.
  line_base: Base = 0,
  line_breaks: LineBreaks = :lf,

  // These are for a function that cuts text.
  rounding: Rounding = :drop_grapheme,
  overrun: Overrun = :clamp,

  // These are for a truncation that adds an ellipsis.
  room: Room = :cut_unit,
  fit: Unit? = none,    // What the whole text is measured in, if that isn't `unit`.
  trims: Bool = false,  // Whether whitespace just before the ellipsis is removed.
}

// The room that's kept for an ellipsis: its length in the unit that the text is cut in, its length
// in another, or nothing.
pub type Room = cut_unit | length_in(Unit) | nothing

// Of those that give an ellipsis the same size, a diagnosis has the first.
pub const rooms: List<Room> = [
  :cut_unit,
  :length_in(:bytes),
  :length_in(:utf16),
  :length_in(:code_points),
  :length_in(:graphemes),
  :nothing,
]

const fit_units: List<Unit?> = [none, :bytes, :utf16, :code_points, :graphemes]

// Returns the length of `text` to a function that follows this convention.
internal fn Convention.length_of(self, text: Str) -> Size {
  // Every kind of line ending is one visible character, so converting them moves no offset.
  if @unit is :graphemes and @line_endings is :to_lf | :to_crlf { return @unit.count(text) }
  @unit.count(@line_endings.convert(text))
}

// The next four turn the length of the text before a place into that place's offset, and back. A
// column is a start, and a truncation's limit is an end.
internal fn Convention.start_for(self, length: Size) -> Int { length + @base }

internal fn Convention.end_for(self, length: Size) -> Int { length + @base + @end.shift }

// An offset in a question or an answer may be any number, so the length may be outside the text.
// Saturating can't bring it back inside, and all of those past one end are treated alike.
internal fn Convention.length_at_start(self, start: Int) -> Int { start.saturating_sub(@base) }

internal fn Convention.length_at_end(self, end: Int) -> Int {
  end.saturating_sub(@base + @end.shift)
}

// Returns how much of a truncation's limit is kept for its ellipsis.
internal fn Convention.room_for(self, ellipsis: Str) -> Size {
  match @room {
    :cut_unit => @unit.count(ellipsis)
    :length_in(unit) => unit.count(ellipsis)
    :nothing => 0
  }
}

// Returns this convention for a bare function, which adds no ellipsis: with the settings for one at
// their defaults.
internal fn Convention.bare(self) -> Convention {
  Convention { ..self, room: :cut_unit, fit: none, trims: false }
}

// Returns this convention with every combination of the settings for an ellipsis.
internal fn Convention.ellipsis_variants(self) -> List<Convention> {
  claim every variant: Convention { result.has(variant) == (variant.bare() == @bare()) }

  rooms.flat_map(room => {
    fit_units.flat_map(fit => [false, true].map(trims => Convention { ..self, room, fit, trims }))
  })
}

pub type Base = Int where 0 <= it <= 1

// Whether a range's end is just past its last unit, or on it.
pub table End | shift: Int {
  exclusive   | 0
  inclusive   | -1
}

// What a function does to line endings before it counts offsets. `to_lf` converts CR LF and a lone
// CR. `to_crlf` and `removed` apply to LF and CR LF, and leave a lone CR as it is. `cr_removed`
// removes each CR, alone or in a CR LF, and leaves LF.
pub type LineEndings = as_written | to_lf | to_crlf | removed | cr_removed

pub fn LineEndings.convert(self, text: Str) -> Text {
  @convert_bytes(text).into_text() else panic("only ASCII is changed")
}

pub fn LineEndings.convert_bytes(self, text: [u8]) -> List<u8> {
  match self {
    :as_written => text
    :to_lf => text.replace("\r\n", "\n").replace("\r", "\n")
    :to_crlf => text.replace("\r\n", "\n").replace("\n", "\r\n")
    :removed => text.replace("\r\n", "\n").replace("\n", "")
    :cr_removed => text.replace("\r", "")
  }
}

// Returns each byte offset of `written` that's at `offset` once it's converted. There are several
// next to line endings that are removed, and none inside a CR LF that was written as LF.
internal fn LineEndings.origins(self, written: [u8], offset: Size) -> List<Size> {
  var found = List<Size>(), at = 0, counted = 0
  while counted <= offset {
    if counted == offset { found.push(at) }
    if at == written.size { break }

    is_crlf = written[at..].starts_with("\r\n")
    is_lone_lf = written[at] == '\n' and not written[..at].ends_with("\r")
    (size, converted_size) = match self {
      :to_lf | :cr_removed if is_crlf => (2, 1)
      :to_crlf if is_lone_lf => (1, 2)
      :removed if is_crlf => (2, 0)
      :removed if is_lone_lf => (1, 0)
      :cr_removed if written[at] == '\r' => (1, 0)
      else => (1, 1)
    }

    at += size
    counted += converted_size
  }

  found
}

const combinations = Unit.all.size * 2 * End.all.size * LineEndings.all.size * 2
  * LineBreaks.all.size * Rounding.all.size * Overrun.all.size

// Returns every combination of the settings, apart from those for an ellipsis. They'd make the list
// many times as long, for the checks that don't use them too.
pub fn all_bare() -> List<Convention> {
  claim every convention: Convention { result.has(convention.bare()) }

  found = List.filled_by(combinations, number => numbered(number))
  prove every convention: Convention { found[number_of(convention)] == convention.bare() }
  found
}

// A convention's number has a digit for each setting, with the unit as its most significant.
fn numbered(number: Size) -> Convention {
  var rest = number
  overrun = Overrun.all[take_digit(edit rest, Overrun.all.size)]
  rounding = Rounding.all[take_digit(edit rest, Rounding.all.size)]
  line_breaks = LineBreaks.all[take_digit(edit rest, LineBreaks.all.size)]
  line_base = take_digit(edit rest, 2)
  line_endings = LineEndings.all[take_digit(edit rest, LineEndings.all.size)]
  end = End.all[take_digit(edit rest, End.all.size)]
  base = take_digit(edit rest, 2)
  Convention {
    unit: Unit.all[rest],
    base,
    end,
    line_endings,
    line_base,
    line_breaks,
    rounding,
    overrun,
  }
}

fn take_digit(edit number: Size, radix: Size) -> Size {
  digit = number % radix
  number /= radix
  digit
}

spec fn number_of(convention: Convention) -> Int {
  var number = Int(convention.unit)
  number = number * 2 + convention.base
  number = number * End.all.size + Int(convention.end)
  number = number * LineEndings.all.size + Int(convention.line_endings)
  number = number * 2 + convention.line_base
  number = number * LineBreaks.all.size + Int(convention.line_breaks)
  number = number * Rounding.all.size + Int(convention.rounding)
  number * Overrun.all.size + Int(convention.overrun)
}
