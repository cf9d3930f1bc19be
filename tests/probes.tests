// The probes that are made from samples, and from characters of the user's own.

import ../textpos {
  BadCharacter, BadSample, Markers, Placement, Position, Probe, make_probes, make_probes_with,
}
import ../src/helpers { cat_probes_with, dotted_i, marked, thumbs_up }
import ../src/model

test "other markers reach the samples" {
  probe = make_probes(["xs[«i»]"], Markers { open: "«", close: "»" })[0]
  expect probe.text == "xs[i]" and probe.target() == "i"
}

test "a copy of the target that the sample already had costs no probe" {
  expect make_probes(["[cat] and cat"]).size == 34

  texts = make_probes(["the cat and the [cat]"]).map(marked)
  expect texts.size == 45 and texts.has("the cat and the [ca{each("\n", "\r\n", "\r")}t]")
}

fn is_own(probe: Probe) -> Bool {
  probe.insertion is some(insertion) and insertion.character is none
}

test "a character is tried at each place, straight after the catalog's last" {
  probes = cat_probes_with([dotted_i])
  own = probes.filter(is_own)
  expect probes.size == 49
  expect own.map(marked) == ["İthe [cat] sat", "the İ[cat] sat", "the [caİt] sat", "the [cat]İ sat"]
  expect own[0].start == Position { bytes: 6, utf16: 5, code_points: 5, graphemes: 5 }

  for index, placement in Placement.all {
    here = probes.filter(probe => probe.insertion?.placement == placement)
    at = probes.find(own[index]) else panic("missing")
    expect here.last_items(2) == probes[at - 1..at + 1]
    expect here.last_items(2).filter_map(probe => probe.insertion?.text) == ["\u{2028}", dotted_i]
  }
}

test "characters are tried in the order that they were given" {
  own = cat_probes_with([thumbs_up, dotted_i, thumbs_up]).filter(is_own)
  expect own.filter_map(probe => probe.insertion?.text).join("")
    == "{thumbs_up}{dotted_i}".repeat(4)
}

test "each sample's probes, with the user's own characters, come before the next sample's" {
  probes = make_probes_with(["the [cat]", "a [dog]"], [dotted_i]).map(marked)
  expect probes.size == 98
  expect probes[48] == "the [cat]İ" and probes[49] == "a [dog]" and probes[97] == "a [dog]İ"
}

test "probes can still be picked out by catalog character" {
  emoji = cat_probes_with([thumbs_up, "😀"]).filter(probe => probe.insertion?.character == :emoji)
  expect emoji.map(marked)
    == ["😀the [cat] sat", "the 😀[cat] sat", "the [ca😀t] sat", "the [cat]😀 sat"]
}

test "a character that's in the catalog, or is repeated, adds nothing" {
  expect cat_probes_with(["\u{e9}", dotted_i, dotted_i]) == cat_probes_with([dotted_i])
  expect cat_probes_with(["\r\n", "x"]) == make_probes(["the [cat] sat"])
  expect cat_probes_with([]) == make_probes(["the [cat] sat"])
}

test "a character is only the catalog's if it has the same code points" {
  probes = cat_probes_with(["\u{e9}", "e\u{301}"])
  first = probes.filter(is_own)[0]
  expect probes.size == 49 and first.text == "e\u{301}the cat sat"
  expect first.start == Position { bytes: 7, utf16: 6, code_points: 6, graphemes: 5 }
  expect cat_probes_with(["X", "\u{f6}", "\u{c5}", "\u{212b}"]).size == 45 + 4 * 4
}

test "a marker is an ordinary character" {
  probes = make_probes_with(["[cat] sat"], ["]"])
  expect make_probes(["[cat] sat"]).size == 34 and probes.size == 37
  expect probes.filter(is_own).map(probe => (probe.text, "{probe.target()}"))
    == [("]cat sat", "cat"), ("ca]t sat", "ca]t"), ("cat] sat", "cat")]
}

test "other markers reach the samples when there are characters too" {
  own = make_probes_with(["xs[«i»]"], ["«"], Markers { open: "«", close: "»" }).filter(is_own)
  expect own.map(probe => probe.text) == ["«xs[i]", "xs[«i]", "xs[i«]", "xs[i«]"]
}

test "a character is left out where it would merge with an edge of the target, or copy it" {
  expect cat_probes_with(["\u{301}"]).filter(is_own).map(marked)
    == ["\u{301}the [cat] sat", "the \u{301}[cat] sat", "the [ca\u{301}t] sat"]
  expect make_probes_with(["b [a]"], ["a"]).filter(is_own).map(marked) == ["b [aa]"]
}

test "positions stay exact when a character merges with its neighbor" {
  before = cat_probes_with(["\u{301}"]).filter(is_own)[1]
  expect before.start == Position { bytes: 6, utf16: 5, code_points: 5, graphemes: 4 }
}

fn refusal(characters: [Str]) -> Text? {
  _ = cat_probes_with(characters) catch bad { return "{bad}" }
  none
}

test "the first text that isn't one visible character is named" {
  expect refusal([dotted_i, "ab", ""]) == `the character "ab" isn't one visible character`
  expect refusal([""]) == `the character "" isn't one visible character`
}

test "a text is refused if it's several characters alone, though it might merge in a sample" {
  text = each("\n\r", "\u{301}a", "\u{1f1ef}\u{1f1f5}\u{1f1ef}", "\n\u{301}", "xx")
  expect cat_probes_with([text]) fails BadCharacter { character: text }
}

test "a bad character is refused whatever the samples are, and a bad sample still is" {
  expect make_probes_with([], ["ab"]) fails BadCharacter { character: "ab" }
  expect make_probes_with(["cat"], ["ab"]) fails BadCharacter { character: "ab" }
  expect make_probes_with(["cat"], [dotted_i]) fails BadSample {
    sample: "cat",
    problem: :no_target,
  }
}

test "a caller that gives no characters has only a bad sample to handle" {
  _ = make_probes(["cat"]) catch bad {
    expect bad.problem == :no_target
    return
  }

  panic("it has no target")
}

test "any text is either refused, or is tried as it was given" (text: Text) {
  if model.visible_characters(text).size != 1 {
    expect make_probes_with(["[\u{1}\u{2}]"], [text]) fails BadCharacter { character: text }
    return
  }

  // Nothing merges with the control characters in the target.
  probes = make_probes_with(["[\u{1}\u{2}]"], [text])
  after = probes.filter(probe => probe.insertion?.placement == :after)
  expect after.count(probe => probe.text.bytes == concat(["\u{1}\u{2}", text])) == 1
}
