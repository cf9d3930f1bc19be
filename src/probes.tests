import ./awkward { AwkwardSample }

fn Probe.marked(self) -> Text { "{@text[..@start.bytes]}[{@target()}]{@text[@end.bytes..]}" }

fn variants(sample: Str, character: Character) -> List<Text> {
  generate([sample], Markers {})
    .filter(probe => probe.insertion?.character == character)
    .map(probe => probe.marked())
}

test variants {
  "a [cat] b", :accented_letter => ["éa [cat] b", "a é[cat] b", "a [caét] b", "a [cat]é b"]
  "[a]", :accented_letter       => ["é[a]", "[aé]", "[a]é"]
  "[a] [b]", :lf                => ["\n[a] b", "[a\n] b", "[a]\n b", "\na [b]", "a \n[b]", "a [b\n]", "a [b]\n"]
  "[e\u{301}e\u{301}]", :cr     => ["\r[e\u{301}e\u{301}]", "[e\u{301}\re\u{301}]", "[e\u{301}e\u{301}]\r"]
}

test "a character that would merge with an edge of the target is left out there" {
  expect variants("[\na]", :cr) == ["[\n\ra]", "[\na]\r"]
  expect variants("[a\r]", :lf) == ["\n[a\r]", "[a\n\r]"]
}

test "a character that would make a copy of the target is left out there" {
  expect variants("[o]", :combining_accent) == ["[oo\u{308}]"]
  expect variants("axb [ab]", :ascii_letter) == ["xaxb [ab]", "axb x[ab]", "axb [ab]x"]
  expect variants("ab [ab]", :ascii_letter).size == 4
}

test "an ordinary sample is tried as it is, and with every character in every place" {
  probes = generate(["the [cat] sat"], Markers {})
  expect probes[0].marked() == "the [cat] sat" and probes[0].insertion is none
  expect probes.size == 1 + 4 * 11
}

test "positions are kept in every unit" {
  probes = generate(["é\r\n[ab]"], Markers {})
  probe = probes.first_where(probe => probe.target() == "a{Character.joined_emoji.encoded}b")
  expect probe?.start == Position { bytes: 4, utf16: 3, code_points: 3, graphemes: 2 }
  expect probe?.end == Position { bytes: 24, utf16: 13, code_points: 10, graphemes: 5 }
}

// Walks the whole text, and lists every place between visible characters.
fn all_positions(text: Str) -> List<Position> {
  var position = Position { bytes: 0, utf16: 0, code_points: 0, graphemes: 0 }
  var positions: List<Position> = [position]
  for grapheme in unicode.graphemes(text) {
    for char in grapheme.chars {
      code = Int(char)
      position.bytes += 1 + [0x80, 0x800, 0x10000].count(limit => code >= limit)
      position.utf16 += if code >= 0x10000 { 2 } else { 1 }
      position.code_points += 1
    }

    position.graphemes += 1
    positions.push(position)
  }

  positions
}

fn copies(probe: Probe) -> Int {
  var count = 0
  for at in 0..probe.text.size {
    if probe.text.bytes[at..].starts_with(probe.target()) { count += 1 }
  }

  count
}

test "every probe is its sample plus one character, with exact positions" (sample: AwkwardSample) {
  probes = generate([sample.marked()], Markers {}) catch bad {
    expect bad.problem == :splits_character
    return
  }

  expect probes[0].marked() == sample.marked()
  for probe in probes {
    expect probe.text.bytes.utf8() is not none
    expect all_positions(probe.text).has(probe.start) and all_positions(probe.text).has(probe.end)
    expect copies(probe) <= copies(probes[0])

    insertion = probe.insertion else continue
    rest =
      probe.text[insertion.at..].strip_prefix(insertion.character.encoded) else panic("missing")
    expect probe.text[..insertion.at] + rest == probes[0].text
    expect (probe.target() == probes[0].target()) == (insertion.placement != :inside)
  }
}
