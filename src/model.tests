// A slow model of the rules in README.md and NOTES.md, which walks the text a character at a time.
// It mustn't call the code that it checks, or one slip would change both.

import unicode
import ./conventions { Convention, LineEndings }
import ./lines { LineBreaks }
import ./probes { Probe }
import ./questions { Answer, Question }
import ./splits { Split }
import ./suspects { Job }
import ./units { Unit }
import ./verdicts { Observation }

pub fn length(unit: Unit, text: Str) -> Int {
  match unit {
    :bytes => text.bytes.size
    :utf16 => text.to_utf16().size
    :code_points => text.char_list().size
    :graphemes => unicode.graphemes(text).count()
  }
}

pub fn visible_characters(text: Str) -> List<Text> {
  unicode.graphemes(text).map(character => "{character}")
}

fn code_points(text: Str) -> List<Text> { text.char_list().map(char => "{char}") }

// A line ending is always a visible character of its own.
pub fn converted(line_endings: LineEndings, text: Str) -> Text {
  var result = ""
  for character in unicode.graphemes(text) {
    match (line_endings, character) {
      (:to_lf, "\r\n" | "\r") => result.add("\n")
      (:to_crlf, "\n") => result.add("\r\n")
      (:removed, "\n" | "\r\n") => {}
      (:cr_removed, "\r\n") => result.add("\n")
      (:cr_removed, "\r") => {}
      else => result.add(character)
    }
  }

  result
}

// Returns each byte offset at which `target` appears, even where copies overlap.
pub fn copies(text: Str, target: [u8]) -> List<Size> {
  var found = List<Size>()
  for at in 0..=text.size {
    if text.is_boundary(at) and text.bytes[at..].starts_with(target) { found.push(at) }
  }

  found
}

// Returns the offset of whatever follows `prefix`.
pub fn start_after(convention: Convention, prefix: Str) -> Int {
  convention.base + length(convention.unit, converted(convention.line_endings, prefix))
}

// Returns the end offset of a range that stops where `prefix` does.
pub fn end_of(convention: Convention, prefix: Str) -> Int {
  start_after(convention, prefix) - if convention.end is :inclusive { 1 } else { 0 }
}

pub fn span(convention: Convention, probe: Probe) -> (Int, Int) {
  before = probe.text[..probe.start.bytes]
  (start_after(convention, before), end_of(convention, before + probe.target()))
}

pub fn questions_for(job: Job, claimed: Convention, probe: Probe) -> List<Question> {
  (start, end) = span(claimed, probe)
  match job {
    :search => [:start]
    :span => [:span]
    :line_column => [:line_column]
    :truncation => limits(claimed, probe).map(limit => :truncate(limit))
    :highlight => [:highlight(start, end)]
  }
}

pub fn answer(convention: Convention, probe: Probe, question: Question) -> Answer {
  match question {
    :start => :offset(span(convention, probe).0)
    :span => {
      (start, end) = span(convention, probe)
      :span(start, end)
    }
    :line_column => {
      (line, column) = line_and_column(convention, probe.text[..probe.start.bytes])
      :line_column(line, column)
    }
    :truncate(limit) => :piece(truncate(convention, probe.text, limit) else return :nothing)
    :highlight(start, end) => :piece(cut(convention, probe.text, start, end) else return :nothing)
  }
}

pub table lines_ended(breaks: LineBreaks, character: Str) -> Int {
  :lf_and_cr_apart                          | "\r\n" => 2
  _                                         | "\r\n" => 1
  :crlf_only                                | _      => 0
  _                                         | "\n"   => 1
  :lf_or_cr or :unicode or :lf_and_cr_apart | "\r"   => 1
  :unicode                                  | "\u{b}" or "\u{c}" or "\u{85}" or "\u{2028}" or "\u{2029}" => 1
  _                                         | _      => 0
}

// Returns the line and the column of whatever follows `prefix`.
pub fn line_and_column(convention: Convention, prefix: Str) -> (Int, Int) {
  var line: Int = convention.line_base, column: Int = convention.base
  for character in unicode.graphemes(prefix) {
    ended = lines_ended(convention.line_breaks, character)
    line += ended
    column = if ended > 0 { convention.base } else { column + length(convention.unit, character) }
  }

  (line, column)
}

// Returns the limits that NOTES.md says a truncation is tried at, in order.
pub fn limits(claimed: Convention, probe: Probe, ellipsis: Str = "") -> List<Int> {
  at = probe.insertion?.at else probe.start.bytes
  character = probe.insertion?.text else visible_characters(probe.target())[0]
  first = end_of(claimed, probe.text[..at])
  last = end_of(claimed, probe.text[..at] + character)

  var tried = Set<Int>()
  raised = room(claimed, ellipsis)
  for limit in first..=last { tried.add(limit + raised) }
  tried.add(end_of(claimed, probe.text[..probe.start.bytes]) + raised)
  tried.add(end_of(claimed, probe.text[..probe.end.bytes]) + raised)

  whole = if ellipsis == "" { end_of(claimed, probe.text) } else { -spare(claimed, probe.text, 0) }
  tried.add(whole)
  if raised <= allowed(claimed, whole - 1) { tried.add(whole - 1) }
  if probe.insertion is none { tried.add(whole + 2) }
  tried.keys().filter(limit => limit >= 0).sorted()
}

pub fn truncate(convention: Convention, text: Str, limit: Int, ellipsis: Str = "") -> List<u8>? {
  if ellipsis == "" { return cut(convention, text, convention.base, limit) }

  if spare(convention, text, limit) > 0 and convention.overrun is :refuse { return none }
  if spare(convention, text, limit) >= 0 {
    return converted(convention.line_endings, text).into_bytes()
  }

  kept = try cut(convention, text, convention.base, limit - room(convention, ellipsis))
  concat([trimmed(convention, kept), ellipsis])
}

// The code points with Unicode's White_Space property.
const whitespace = code_points(
  "\t\n\u{b}\u{c}\r \u{85}\u{a0}\u{1680}\u{2000}\u{2001}\u{2002}\u{2003}\u{2004}\u{2005}"
    + "\u{2006}\u{2007}\u{2008}\u{2009}\u{200a}\u{2028}\u{2029}\u{202f}\u{205f}\u{3000}"
)

fn trimmed(convention: Convention, piece: [u8]) -> [u8] {
  var rest = piece
  while convention.trims and whitespace.first_where(each => rest.ends_with(each)) is some(space) {
    rest = rest[..rest.size - space.size]
  }

  rest
}

// Returns the length that a limit stands for.
fn allowed(convention: Convention, limit: Int) -> Int {
  limit - convention.base + if convention.end is :inclusive { 1 } else { 0 }
}

// Returns how much of the limit the whole text leaves, which is negative if it doesn't fit.
pub fn spare(convention: Convention, text: Str, limit: Int) -> Int {
  unit = convention.fit else convention.unit
  allowed(convention, limit) - length(unit, converted(convention.line_endings, text))
}

pub fn room(convention: Convention, ellipsis: Str) -> Int {
  if convention.room is :nothing { return 0 }
  length(if convention.room is :length_in(named) { named } else { convention.unit }, ellipsis)
}

// Returns the range that's asked for, counting from 0, or none if it's refused.
fn range_in(convention: Convention, text: Str, start: Int, end: Int) -> (Int, Int)? {
  size = length(convention.unit, text)
  var first = start - convention.base
  last = end - convention.base + if convention.end is :inclusive { 1 } else { 0 }
  if convention.overrun is :refuse and (first < 0 or last < first or last > size) { return none }
  first = min(max(first, 0), size)
  (first, min(max(last, first), size))
}

// Returns the characters that the convention's rounding is about.
fn unbroken_parts(convention: Convention, text: Str) -> List<Text> {
  by_grapheme = convention.unit is :graphemes
    or convention.rounding is :drop_grapheme | :keep_grapheme | :back_to_grapheme
  if by_grapheme { visible_characters(text) } else { code_points(text) }
}

// Decides for each character in turn how much of it is kept.
pub fn cut(convention: Convention, written: Str, start: Int, end: Int) -> List<u8>? {
  unit = convention.unit
  text = converted(convention.line_endings, written)
  (first, last) = try range_in(convention, text, start, end)

  var kept = List<u8>(), to = 0
  for character in unbroken_parts(convention, text) {
    from = to
    to += length(unit, character)
    if not (from < first < to or from < last < to) {
      if first <= from and to <= last { kept.extend(character) }
      continue
    }

    match convention.rounding {
      :drop_grapheme | :drop_code_point => {}
      :keep_grapheme | :keep_code_point => kept.extend(character)
      :back_to_grapheme | :back_to_code_point => if to <= last { kept.extend(character) }
      :refuse => return none
      :raw | :replace if first == last => {}
      :raw | :replace if unit is :utf16 => kept.extend("\u{fffd}")
      :raw => kept.extend(character.bytes[max(first, from) - from..min(last, to) - from])
      :replace =>
        kept.extend(character.bytes[max(first, from) - from..min(last, to) - from].utf8_lossy())
    }
  }

  kept
}

// A range of some text. Its unit is never graphemes, since those can change with the line endings.
data Stretch { unit: Unit, from: Int, to: Int }

// Returns the range of the converted text that's kept, once its edges are rounded.
fn kept_range(convention: Convention, written: Str, question: Question) -> Stretch? {
  unit = convention.unit
  text = converted(convention.line_endings, written)
  (first, last) = try match question {
    :truncate(limit) => range_in(convention, text, convention.base, limit)
    :highlight(start, end) => range_in(convention, text, start, end)
    else => none
  }

  parts = unbroken_parts(convention, text)
  if unit is :graphemes {
    return Stretch {
      unit: :bytes,
      from: parts[..first].join("").size,
      to: parts[..last].join("").size,
    }
  }

  var from = first, to = last, after = 0
  for character in parts {
    before = after
    after += length(unit, character)
    (new_from, new_to) = match convention.rounding {
      :drop_grapheme | :drop_code_point => (after, before)
      :keep_grapheme | :keep_code_point => (before, after)
      :back_to_grapheme | :back_to_code_point => (before, before)
      :raw | :replace | :refuse => (first, last)
    }

    if before < first < after { from = new_from }
    if before < last < after { to = new_to }
  }

  Stretch { unit, from, to: max(from, to) }
}

// Returns each offset of the original that's at `offset` once its line endings are converted.
fn places(unit: Unit, line_endings: LineEndings, written: Str, offset: Int) -> List<Int> {
  var found = List<Int>(), at = 0, counted = 0
  for character in visible_characters(written) {
    new = converted(line_endings, character)
    if counted == offset or (new == character and counted < offset < counted + length(unit, new)) {
      found.push(at + offset - counted)
    }

    at += length(unit, character)
    counted += length(unit, new)
  }

  if counted == offset { found.push(at) }
  found
}

// Cuts a range that's already rounded.
fn blunt(convention: Convention, unit: Unit) -> Convention {
  Convention { unit, rounding: if convention.rounding is :raw { :raw } else { :replace } }
}

// Returns the range of the original that's the piece, and is in the place that was asked for.
fn original_range(convention: Convention, observation: Observation) -> Stretch? {
  written = observation.probe.text
  Stretch { unit, from, to } = try kept_range(convention, written, observation.question)
  for start in places(unit, convention.line_endings, written, from) {
    for end in places(unit, convention.line_endings, written, to) {
      if observation.question is :truncate(_) and start > 0 { continue }
      if start <= end
          and observation.answer == :piece(try cut(blunt(convention, unit), written, start, end)) {
        return Stretch { unit, from: start, to: end }
      }
    }
  }

  none
}

// Returns true if the answer is the range that was asked for, of a text that only had CR LF
// changed.
fn keeps_lone_cr(convention: Convention, observation: Observation) -> Bool {
  written = observation.probe.text
  if answer(convention, observation.probe, observation.question) is :nothing { return false }
  Stretch { unit, from, to } =
    kept_range(convention, written, observation.question) else return false
  text = with_lone_crs(written)
  observation.answer == :piece(cut(blunt(convention, unit), text, from, to) else return false)
}

fn with_lone_crs(written: Str) -> Text {
  visible_characters(written).map(each => if each == "\r\n" { "\n" } else { each }).join("")
}

// Returns true if a function that follows `convention` may give this answer.
pub fn predicts(convention: Convention, observation: Observation) -> Bool {
  if observation.question is :truncate(limit) and observation.ellipsis != "" {
    return predicts_with_ellipsis(convention, observation, limit)
  }

  expected = answer(convention, observation.probe, observation.question)
  if observation.answer == expected { return true }

  if convention.line_endings is :to_lf and keeps_lone_cr(convention, observation) { return true }

  // Otherwise it has to be the same piece of the original, and only differ in its line endings.
  :piece(bytes) = observation.answer else return false
  :piece(wanted) = expected else return false
  converted_bytes(convention.line_endings, bytes) == wanted
    and original_range(convention, observation) is not none
}

fn predicts_with_ellipsis(convention: Convention, observation: Observation, limit: Int) -> Bool {
  written = observation.probe.text
  expected = truncate(convention, written, limit, observation.ellipsis)
    else return observation.answer is :nothing
  :piece(bytes) = observation.answer
    else return observation.answer is :nothing
      and spare(convention, written, limit) < 0
      and allowed(convention, limit) - room(convention, observation.ellipsis) < 0

  if bytes == expected { return true }
  if spare(convention, written, limit) >= 0 {
    return bytes == written.bytes
      or (convention.line_endings is :to_lf and bytes == with_lone_crs(written).bytes)
  }

  before_ellipsis(convention, observation, limit) is not none
}

// Returns a right truncation, at the limit less the room, that the answer can be made from.
fn before_ellipsis(convention: Convention, observation: Observation, limit: Int) -> Observation? {
  :piece(bytes) = observation.answer else return none
  kept = try bytes.strip_suffix(observation.ellipsis)
  shorter = limit - room(convention, observation.ellipsis)
  written = observation.probe.text

  // The converted piece comes first, since another is only judged in the original if it has to be.
  var pieces: List<List<u8>> = [try truncate(convention, written, shorter), kept]

  // What was trimmed may be anything that follows the kept part in one of the other texts.
  for text in [written, with_lone_crs(written)] {
    if not convention.trims or not text.bytes.starts_with(kept) { continue }
    for end in kept.size..=text.size { pieces.push(text.bytes[..end]) }
  }

  for piece in pieces {
    bare = Observation {
      probe: observation.probe,
      question: :truncate(shorter),
      answer: :piece(piece),
    }

    if trimmed(convention, piece) == kept and predicts(convention, bare) { return bare }
  }

  none
}

// Reads the bytes as Latin-1, so that they needn't be UTF-8.
fn converted_bytes(line_endings: LineEndings, bytes: [u8]) -> List<u8> {
  text = bytes.map(byte => "{Char(byte)}").join("")
  converted(line_endings, text).char_list().map(char => u8(Int(char)))
}

// Returns true for a piece that isn't UTF-8, or has a U+FFFD that can't have come from the text.
pub fn is_broken(observation: Observation) -> Bool {
  :piece(whole) = observation.answer else return false
  bytes = whole.strip_suffix(observation.ellipsis) else whole[..]
  decoded = bytes.utf8_lossy()
  decoded.bytes != bytes
    or (code_points(decoded).has("\u{fffd}")
      and not code_points(observation.probe.text).has("\u{fffd}"))
}

// Returns the visible character that `offset` is inside, if there's one. Offsets count from 0.
pub fn splits_at(unit: Unit, text: Str, offset: Int) -> List<Split> {
  if unit is :graphemes { return [] }

  var counted = 0
  for character in visible_characters(text) {
    for index, code_point in code_points(character) {
      size = length(unit, code_point)
      is_inside_code_point = counted < offset < counted + size
      if is_inside_code_point or (index > 0 and offset == counted) {
        return [Split { character, is_inside_code_point }]
      }

      counted += size
    }
  }

  []
}

// Returns what's split by a piece that `convention` predicts, in the text that it was taken from.
pub fn splits_by_cut(convention: Convention, observation: Observation) -> List<Split> {
  written = observation.probe.text
  if observation.question is :truncate(limit) and observation.ellipsis != "" {
    if spare(convention, written, limit) >= 0 { return [] }
    bare = before_ellipsis(convention, observation, limit) else return []
    :piece(piece) = bare.answer else return []
    taken_off = piece[trimmed(convention, piece).size..].utf8_lossy()
    return splits_by_bare_cut(convention, bare, taken_off)
  }

  splits_by_bare_cut(convention, observation, "")
}

// `taken_off` is what's trimmed from the piece's end.
fn splits_by_bare_cut(
  convention: Convention,
  observation: Observation,
  taken_off: Str,
) -> List<Split> {
  written = observation.probe.text
  var text = converted(convention.line_endings, written)
  var range = kept_range(convention, written, observation.question) else return []
  if observation.answer != answer(convention, observation.probe, observation.question)
      and original_range(convention, observation) is some(original) {
    text = written
    range = original
  }

  end = range.to - length(range.unit, taken_off)
  if observation.answer is :nothing or range.from == end { return [] }
  splits_at(range.unit, text, range.from) + splits_at(range.unit, text, end)
}
