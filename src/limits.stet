// Picks the limits that a truncation is tried at.

import unicode
import ./conventions { Convention }
import ./probes { Probe }
import ./questions

// Returns the limits to truncate a probe at, in order. They're these, less any that's negative:
// - The edges of its target, and every offset in the inserted character, since a function that
//   splits it is only caught by a limit inside it. A baseline probe has its target's first
//   character tried that way. All of these are raised by the room for any `ellipsis`.
// - The limit that the text just fits, and the one that it just exceeds if that has the room. They
//   catch a function that's wrong about whether a text fits.
// - For a baseline probe, a limit beyond its end.
pub fn truncation_limits(claimed: Convention, probe: Probe, ellipsis: Str = "") -> List<Int> {
  spec at_start =
    questions.start_offset(claimed, probe) + claimed.end.shift + claimed.room_for(ellipsis)
  spec at_end = questions.end_offset(claimed, probe) + claimed.room_for(ellipsis)
  spec exact_fit = limit_to_fit(claimed, probe.text, ellipsis)

  // Both edges of the target are tried, at the offsets that the claim gives them, if not negative.
  claim at_start < 0 or result.has(at_start)
  claim at_end < 0 or result.has(at_end)

  // The same goes for the whole text's own length, and no limit is tried twice.
  claim exact_fit < 0 or result.has(exact_fit)
  claim every at in 1..result.size { result[at - 1] < result[at] }

  // A function may take its limit as a size or an index, and neither is ever negative.
  claim every limit in result { limit >= 0 }

  // An answer can always be short enough: either the whole text fits, or the room does.
  claim every limit in result {
    limit >= limit_to_fit(claimed, probe.text, ellipsis)
      or limit - claimed.base - claimed.end.shift >= claimed.room_for(ellipsis)
  }

  (at, character) = match probe.insertion {
    some(insertion) => (insertion.at, insertion.text[..])
    none => (probe.start.bytes, unicode.first_graphemes(probe.target(), 1))
  }

  room = claimed.room_for(ellipsis)
  first = limit_to_keep(claimed, probe.text[..at])
  last = limit_to_keep(claimed, probe.text[..at + character.size])
  var limits = List.filled_by(last - first + 1, step => first + step + room)
  up_to_target = limit_to_keep(claimed, probe.text[..probe.start.bytes])

  // The text before the target is kept by a limit at the target's start.
  prove up_to_target == questions.start_offset(claimed, probe) + claimed.end.shift
  limits.push(up_to_target + room)
  limits.push(questions.end_offset(claimed, probe) + room)

  whole = limit_to_fit(claimed, probe.text, ellipsis)
  limits.push(whole)
  if claimed.length_at_end(whole) > room { limits.push(whole - 1) }
  if probe.insertion is none { limits.push(whole + 2) }

  // With an inclusive end, the limit that keeps nothing may be -1.
  limits.retain(limit => limit >= 0)
  limits.sort()
  limits.dedup()
  limits
}

// Returns the limit that a whole text exactly fits.
pub fn limit_to_fit(convention: Convention, text: Str, ellipsis: Str) -> Int {
  claim if convention.line_endings is :as_written {
    result - convention.base + (if convention.end is :inclusive { 1 } else { 0 })
      == (if ellipsis.is_empty() {
        convention.unit
      } else {
        convention.fit else convention.unit
      }).count(text)
  }

  unit = if convention.fit is some(named) and not ellipsis.is_empty() {
    named
  } else {
    convention.unit
  }

  limit_to_keep(Convention { ..convention, unit }, text)
}

fn limit_to_keep(convention: Convention, prefix: Str) -> Int {
  claim if convention.line_endings is :as_written {
    result - convention.base + (if convention.end is :inclusive { 1 } else { 0 })
      == convention.unit.count(prefix)
  }

  convention.end_for(convention.length_of(prefix))
}
