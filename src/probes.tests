import ./awkward { AwkwardSample, OwnCharacters }
import ./helpers { marked }
import ./model

fn variants(sample: Str, character: Character) -> List<Text> {
  generate([sample], Markers {})
    .filter(probe => probe.insertion?.character == character)
    .map(marked)
}

test variants {
  "a [cat] b", :accented_letter => ["éa [cat] b", "a é[cat] b", "a [caét] b", "a [cat]é b"]
  "[a]", :accented_letter       => ["é[a]", "[aé]", "[a]é"]
  "[a] [b]", :lf                => ["\n[a] b", "[a\n] b", "[a]\n b", "\na [b]", "a \n[b]", "a [b\n]", "a [b]\n"]
  "[e\u{301}e\u{301}]", :cr     => ["\r[e\u{301}e\u{301}]", "[e\u{301}\re\u{301}]", "[e\u{301}e\u{301}]\r"]
}

test "a character that would merge with an edge of the target is left out there" {
  expect variants("[\na]", :cr) == ["[\n\ra]", "[\na]\r"]
  expect variants("[a\r]", :lf) == ["\n[a\r]", "[a\n\r]"]
}

test "a character that would make a copy of the target is left out there" {
  expect variants("[o]", :combining_accent) == ["[oo\u{308}]"]
  expect variants("axb [ab]", :ascii_letter) == ["xaxb [ab]", "axb x[ab]", "axb [ab]x"]
  expect variants("ab [ab]", :ascii_letter).size == 4
}

test "a character that would copy the target once line endings are converted is left out there" {
  expect variants("a\r\nb [ab]", :lf) == ["\na\r\nb [ab]", "a\r\nb \n[ab]", "a\r\nb [ab]\n"]

  // Removing line endings takes the CR with the LF, which joins two letters or empties the target.
  expect variants("a\r[aaa]", :lf) == ["\na\r[aaa]", "a\r[aa\na]", "a\r[aaa]\n"]
  expect variants("a[\r]b", :lf) == []
}

test "a character that would make a CR CR LF is left out there" {
  expect variants("\r\n[a]\r\n", :cr) == ["\r\n\r[a]\r\n"]
  expect variants("\r[a]", :lf) == ["\n\r[a]", "\r\n[a]", "\r[a\n]", "\r[a]\n"]
  expect variants("\r\r[a]", :lf) == ["\n\r\r[a]", "\r\r[a\n]", "\r\r[a]\n"]
  expect variants("\r[a]", :crlf) == ["\r\n\r[a]", "\r[a\r\n]", "\r[a]\r\n"]

  // The sample's own is no excuse for a second.
  expect variants("\r\r\n[ab]\r\n", :cr)
    == ["\r\r\r\n[ab]\r\n", "\r\r\n\r[ab]\r\n", "\r\r\n[a\rb]\r\n"]
}

test "an ordinary sample is tried as it is, and with every character in every place" {
  probes = generate(["the [cat] sat"], Markers {})
  expect marked(probes[0]) == "the [cat] sat" and probes[0].insertion is none
  expect probes.size == 1 + 4 * 11
}

test "positions are kept in every unit" {
  probes = generate(["é\r\n[ab]"], Markers {})
  probe = probes.first_where(probe => probe.target() == "a{Character.joined_emoji.encoded}b")
  expect probe?.start == Position { bytes: 4, utf16: 3, code_points: 3, graphemes: 2 }
  expect probe?.end == Position { bytes: 24, utf16: 13, code_points: 10, graphemes: 5 }
}

// Walks the whole text, and lists every place between visible characters.
fn all_positions(text: Str) -> List<Position> {
  var position = Position { bytes: 0, utf16: 0, code_points: 0, graphemes: 0 }
  var positions: List<Position> = [position]
  for grapheme in unicode.graphemes(text) {
    for char in grapheme.chars {
      code = Int(char)
      position.bytes += 1 + [0x80, 0x800, 0x10000].count(limit => code >= limit)
      position.utf16 += if code >= 0x10000 { 2 } else { 1 }
      position.code_points += 1
    }

    position.graphemes += 1
    positions.push(position)
  }

  positions
}

fn generate_with(sample: AwkwardSample, own: OwnCharacters) -> List<Probe> {
  added = catalog.additions(awkward.texts(own)) catch bad { panic("{bad}") }
  generate([sample.marked()], Markers {}, added)
}

test "every probe is its sample plus one character, with exact positions" (
  sample: AwkwardSample,
  own: OwnCharacters,
) {
  probes = generate_with(sample, own) catch bad {
    expect bad.problem == :splits_character
    return
  }

  expect marked(probes[0]) == sample.marked()
  for probe in probes {
    expect probe.text.bytes.utf8() is not none
    expect all_positions(probe.text).has(probe.start) and all_positions(probe.text).has(probe.end)
    expect model.copies(probe.text, probe.target()).size
      <= model.copies(probes[0].text, probes[0].target()).size

    insertion = probe.insertion else continue
    expect match insertion.character {
      some(character) => insertion.text == character.encoded
      none => own.any(each => each.encoded == insertion.text)
    }

    rest = probe.text[insertion.at..].strip_prefix(insertion.text) else panic("missing")
    expect probe.text[..insertion.at] + rest == probes[0].text
    expect (probe.target() == probes[0].target()) == (insertion.placement != :inside)
  }
}

fn is_between_characters(text: Str, at: Size) -> Bool {
  all_positions(text).any(position => position.bytes == at)
}

fn has_whole_target(before: Str, target: Str, after: Str) -> Bool {
  text = before + target + after
  is_between_characters(text, before.size)
    and is_between_characters(text, before.size + target.size)
}

// The text before a target, the target, and the text after it.
type Parts = (Text, Text, Text)

// Returns true if, once they're converted, `changed` has a copy of its target that `sample` didn't.
// They differ by an insertion at `at`.
fn has_new_copy(line_endings: LineEndings, sample: Parts, changed: Parts, at: Size) -> Bool {
  old_target = model.converted(line_endings, sample.1)
  if old_target == "" { return false }

  written = sample.0 + sample.1 + sample.2
  old_text = model.converted(line_endings, written)
  text = model.converted(line_endings, changed.0 + changed.1 + changed.2)
  target = model.converted(line_endings, changed.1)
  split = model.converted(line_endings, written[..at]).size
  growth = text.size - old_text.size  // It's negative if an LF took the CR before it along.

  // An old copy is whole, and as far from one end of the text as it was. If the target has changed,
  // there are none.
  var known: List<Int> = [model.converted(line_endings, changed.0).size]
  for start in model.copies(old_text, old_target) {
    if target != old_target { break }
    if text == old_text or start + target.size <= split + min(growth, 0) { known.push(start) }
    if start >= split { known.push(start + growth) }
  }

  model.copies(text, target).any(start => not known.has(start))
}

fn crs_before_crlf(text: Str) -> Int {
  characters = model.visible_characters(text)
  var count = 0
  for at in 1..characters.size {
    if characters[at - 1] == "\r" and characters[at] == "\r\n" { count += 1 }
  }

  count
}

// Returns the marked text with `added` in it, or none if NOTES.md says that it's left out.
fn with_insertion(sample: Parts, placement: Placement, added: Str) -> Text? {
  (before, target, after) = sample
  characters = model.visible_characters(target)
  middle = (characters.size + 1) / 2
  (new_before, new_target, new_after, at) = match placement {
    :text_start if before.is_empty() => return none
    :text_start => (added + before, target, after, 0)
    :before => (before + added, target, after, before.size)
    :inside => {
      half = characters[..middle].join("")
      (before, half + added + target[half.size..], after, before.size + half.size)
    }
    :after => (before, target, added + after, before.size + target.size)
  }

  unless_left_out(sample, (new_before, new_target, new_after), at)
}

fn unless_left_out(sample: Parts, changed: Parts, at: Size) -> Text? {
  (before, target, after) = changed
  if not has_whole_target(before, target, after)
      or crs_before_crlf(before + target + after) > crs_before_crlf(sample.0 + sample.1 + sample.2)
      or LineEndings.all.any(line_endings => has_new_copy(line_endings, sample, changed, at)) {
    return none
  }

  "{before}[{target}]{after}"
}

fn with_each(sample: Parts, characters: [Str]) -> List<Text> {
  Placement.all.flat_map(placement => {
    characters.filter_map(character => with_insertion(sample, placement, character))
  })
}

test "no sample is refused, and no insertion is left out, without a reason" (
  sample: AwkwardSample,
  own: OwnCharacters,
) {
  (before, target, after) = sample.parts()
  if not has_whole_target(before, target, after) {
    expect generate_with(sample, own) fails samples.BadSample { problem: :splits_character, .. }

    return
  }

  var characters = Character.all.map(character => character.encoded)
  for each in own { characters.push_unique(each.encoded) }
  expect generate_with(sample, own).map(marked)
    == [sample.marked()] + with_each(sample.parts(), characters)
}

test "no insertion is left out of a short sample of letters and line endings without a reason" {
  set_time_limit(120s)
  for sample in awkward.short_samples(5) {
    written = "{sample.0}[{sample.1}]{sample.2}"
    probes = generate([written], Markers {}) catch _ { continue }
    expect probes.map(marked)
      == [written] + with_each(sample, Character.all.map(character => character.encoded))
  }
}

test "a copy that an insertion makes is new, though it breaks an old one in the same place" {
  expect not variants("\ra\r[\ra\r]", :lf).has("\ra\r\n[\ra\r]")
  expect with_insertion(("\ra\r", "\ra\r", ""), :before, "\n") is none
}

// Returns the marked text with CR LF after its inserted character, if a line check asks about it.
fn with_crlf(probe: Probe) -> Text? {
  insertion = try probe.insertion
  (before, after) = (probe.text[..probe.start.bytes], probe.text[probe.end.bytes..])
  if insertion.placement is not :text_start and before != insertion.text { return none }
  if insertion.placement is :inside | :after { return none }

  at = insertion.text.size
  changed = before[..at] + "\r\n" + before[at..]
  unless_left_out((before, probe.target(), after), (changed, probe.target(), after), at)
}

test "CR LF is put after a character that starts the text, unless that insertion is left out" (
  sample: AwkwardSample,
  own: OwnCharacters,
) {
  for probe in generate_with(sample, own) catch _ { return } {
    extra = with_crlf_after_character(probe)
    expect extra.map(marked) == with_crlf(probe)

    made = extra else continue
    expect made.insertion == probe.insertion
    expect all_positions(made.text).has(made.start) and all_positions(made.text).has(made.end)
  }
}

test "adding characters never removes, changes or reorders a probe" (
  sample: AwkwardSample,
  own: OwnCharacters,
  more: OwnCharacters,
) {
  written: List<Str> = [sample.marked(), "[a] [b]"]
  texts = awkward.texts(own)
  fewer = generate(written, Markers {}, catalog.additions(texts)) catch samples.BadSample(_) {
    return
  }

  all = generate(written, Markers {}, catalog.additions(texts + awkward.texts(more)))
  expect fewer == all.filter(probe => {
    insertion = probe.insertion else return true
    insertion.character is not none or texts.has(insertion.text)
  })
}

test "every sample is tried, in order" {
  baselines = generate(["[a] [b]", "[c]"], Markers {}).filter(probe => probe.insertion is none)
  expect baselines.map(marked) == ["[a] b", "a [b]", "[c]"]
}
