// Makes the texts that a function is tried on, by inserting characters around each target.

import unicode
import ./catalog { Character }
import ./conventions { LineEndings }
import ./samples { Markers, Sample }
import ./units { Position }

// `before` and `after` touch the target. `text_start` may be on an earlier line. `inside` is the
// middle of the target, or its end if it's a single character, and becomes part of the target.
pub type Placement = text_start | before | inside | after

// `text` is what was inserted, and `at` is its byte offset. `character` is none for one of the
// user's own.
pub data Insertion { character: Character?, text: Text, placement: Placement, at: Size }

// A text with one target, which runs from `start` up to but not including `end`. The baseline
// probe has no insertion, so its text is the sample's own.
pub type Probe {
  pub readonly text: Text,
  pub readonly start: Position,
  pub readonly end: Position,
  pub readonly insertion: Insertion?,
} where start.bytes < end.bytes and text.is_boundary(start.bytes) and text.is_boundary(end.bytes)
  claim @start.is_exact_in(@text) and @end.is_exact_in(@text)
  claim units.is_between_graphemes(@text, @start.bytes)
    and units.is_between_graphemes(@text, @end.bytes)
  claim if @insertion is some(insertion) { insertion.is_in(@text) }

spec fn Insertion.is_in(self, text: Str) -> Bool {
  @at + @text.size <= text.size and text.bytes[@at..@at + @text.size] == @text.bytes
}

pub fn Probe.target(self) -> Str { @text[@start.bytes..@end.bytes] }

// Returns the probes for every target in `marked`. At each place, `own` follow the catalog.
pub fn generate(marked: [Str], markers: Markers, own: [Text] = []) -> List<Probe> {
  claim if succeeds {
    every probe in result {
      if probe.insertion is some(insertion) { insertion.is_from(own) }
    }
  }

  marked.flat_map(text => samples.parse(text, markers)).flat_map(sample => probes_for(sample, own))
}

// Its text is that of the catalog character that it names, or else one of `own`, byte for byte.
spec fn Insertion.is_from(self, own: [Text]) -> Bool {
  match @character {
    some(character) => @text == character.encoded
    none => own.has(@text)
  }
}

fn probes_for(sample: Sample, own: [Text]) -> List<Probe> {
  require sample.has_whole_target()

  [measured(sample, none)] + insertions(sample, own).filter_map(each => probe_with(sample, each))
}

fn insertions(sample: Sample, own: [Text]) -> List<Insertion> {
  // Every character is offered at every place, and nothing else is.
  claim every insertion: Insertion {
    result.has(insertion)
      == (insertion.is_from(own)
        and (insertion.placement is not :text_start or sample.start > 0)
        and insertion.at == insertion_point(sample, insertion.placement))
  }

  // The text's start would repeat `before` if the target is there.
  Placement.all
    .filter(placement => placement is not :text_start or sample.start > 0)
    .flat_map(placement => insertions_at(placement, insertion_point(sample, placement), own))
}

fn insertions_at(placement: Placement, at: Size, own: [Text]) -> List<Insertion> {
  claim every insertion: Insertion {
    result.has(insertion)
      == (insertion.is_from(own) and insertion.placement == placement and insertion.at == at)
  }

  Character.all.map(character => Insertion { character, text: character.encoded, placement, at })
    + own.map(text => Insertion { character: none, text, placement, at })
}

fn probe_with(sample: Sample, take insertion: Insertion) -> Probe? {
  claim if result is some(probe) { probe.insertion == old insertion }

  changed = inserted(sample, insertion)
  added = Added { start: insertion.at, end: insertion.at + insertion.text.size }
  if not is_fair(sample, changed, added) { return none }
  measured(changed, insertion)
}

// If a probe's inserted character starts its text, returns it with CR LF put after that character.
// The target's line then starts at an offset that depends on the unit.
pub fn with_crlf_after_character(probe: Probe) -> Probe? {
  claim if result is some(made) { made.insertion == probe.insertion }

  insertion = try probe.insertion
  if insertion.at > 0 { return none }

  sample = Sample { text: probe.text, start: probe.start.bytes, end: probe.end.bytes }

  // A character that starts the text is ahead of the target, so the CR LF moves the target on.
  crlf = Character.crlf.encoded
  at = insertion.text.size
  changed = Sample {
    text: sample.text[..at] + crlf + sample.text[at..],
    start: sample.start + crlf.size,
    end: sample.end + crlf.size,
  }

  if not is_fair(sample, changed, Added { start: at, end: at + crlf.size }) { return none }
  measured(changed, insertion)
}

// The bytes of a changed sample that were inserted.
data Added { start: Size, end: Size }

// Returns false if the insertion is left out, since a right function could be blamed for its
// answer.
fn is_fair(sample: Sample, changed: Sample, added: Added) -> Bool {
  // If the character merges with an edge of the target, as CR does with a target that starts with
  // LF, there's no right position.
  if not changed.has_whole_target() { return false }

  // CR CR LF is two visible characters, but only one to a function that replaces just CR LF.
  if changed.text.count("\r\r\n") > sample.text.count("\r\r\n") { return false }

  // A search could rightly find another copy.
  not LineEndings.all.any(each => adds_copy_of_target(each, sample, changed, added))
}

fn insertion_point(sample: Sample, placement: Placement) -> Size {
  match placement {
    :text_start => 0
    :before => sample.start
    :inside => {
      half = unicode.grapheme_count(sample.target()).ceil_div(2)
      sample.start + unicode.first_graphemes(sample.target(), half).size
    }
    :after => sample.end
  }
}

fn inserted(sample: Sample, insertion: Insertion) -> Sample {
  require match insertion.placement {
    :text_start | :before => insertion.at <= sample.start
    :inside => sample.start <= insertion.at <= sample.end
    :after => sample.end <= insertion.at
  }

  // The target is still the same text, with the new character in it if that went inside.
  claim result.target()
    == if insertion.placement is :inside {
      sample.text.bytes[sample.start..insertion.at]
        + insertion.text.bytes
        + sample.text.bytes[insertion.at..sample.end]
    } else {
      sample.target().bytes
    }

  added = insertion.text
  text = sample.text[..insertion.at] + added + sample.text[insertion.at..]
  match insertion.placement {
    :text_start | :before => Sample {
      text,
      start: sample.start + added.size,
      end: sample.end + added.size,
    }
    :inside => Sample { text, start: sample.start, end: sample.end + added.size }
    :after => Sample { text, start: sample.start, end: sample.end }
  }
}

// Returns true if the insertion that led to `changed` made the target appear somewhere new, to a
// search that converts both the text and the target in this way.
fn adds_copy_of_target(
  line_endings: LineEndings,
  sample: Sample,
  changed: Sample,
  added: Added,
) -> Bool {
  old_target = line_endings.convert_bytes(sample.target())
  if old_target.is_empty() { return false }  // There's nothing for such a search to find.

  // If the insertion changed the target, the search is for a new text, so any other copy is new.
  target = line_endings.convert_bytes(changed.target())
  if target != old_target { return has_second_copy(line_endings, changed, target) }

  // Otherwise the sample's own copies don't count, and a new one has to be at the insertion.
  has_copy_at_insertion(line_endings, sample, changed, added, target)
}

// Returns true if the converted `target` is anywhere in the converted text but its own place.
fn has_second_copy(line_endings: LineEndings, changed: Sample, target: [u8]) -> Bool {
  text = line_endings.convert_bytes(changed.text)
  start = line_endings.convert_bytes(changed.text[..changed.start]).size

  // The target may be empty, and so at the very end. `:removed` keeps a lone CR but removes CR LF,
  // so a target of just CR vanishes once it's given an LF. An empty target is found everywhere.
  text.find_bytes(target) != start or (start < text.size and text[start + 1..].contains(target))
}

// Returns true if a copy of the converted `target` overlaps what the insertion changed.
fn has_copy_at_insertion(
  line_endings: LineEndings,
  sample: Sample,
  changed: Sample,
  added: Added,
  target: [u8],
) -> Bool {
  text = line_endings.convert_bytes(changed.text)
  if text == line_endings.convert_bytes(sample.text) { return false }

  // An insertion can shorten the converted text. `:removed` keeps a lone CR, but removes it once an
  // LF is put after it. The range is then empty, and a new copy has to span the gap that's left.
  end = line_endings.convert_bytes(changed.text[..added.end]).size
  start = min(line_endings.convert_bytes(changed.text[..added.start]).size, end)

  // A copy that overlaps the range can have all but one of its bytes outside it.
  reach = target.size - 1
  text[max(start - reach, 0)..min(end + reach, text.size)].contains(target)
}

fn measured(sample: Sample, insertion: Insertion?) -> Probe {
  proved require sample.has_whole_target()
  proved require if insertion is some(made) { made.is_in(sample.text) }
  claim result.text == sample.text and result.target() == sample.target()

  Probe {
    text: sample.text,
    start: Position.after(sample.text[..sample.start]),
    end: Position.after(sample.text[..sample.end]),
    insertion,
  }
}

// Adding characters never removes or changes a probe.
pub proof fn keeps_every_probe(marked: [Str], markers: Markers, own: [Text], more: [Text]) {
  require every text in own { more.has(text) }

  claim if generate(marked, markers, own) returns fewer
      and generate(marked, markers, more) returns all {
    every probe in fewer { all.has(probe) }
  }

  prove every sample: Sample {
    if sample.has_whole_target()
        and probes_for(sample, own) returns fewer
        and probes_for(sample, more) returns all {
      every probe in fewer { all.has(probe) }
    }
  } by {
    if sample.has_whole_target() { keeps_for(sample, own, more) }
  }
}

proof fn keeps_for(sample: Sample, own: [Text], more: [Text]) {
  require sample.has_whole_target() and every text in own { more.has(text) }

  claim if probes_for(sample, own) returns fewer and probes_for(sample, more) returns all {
    every probe in fewer { all.has(probe) }
  }
}
