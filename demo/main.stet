// Tries three everyday functions, each of which works on ASCII.

import textpos { Convention }

// It's meant to return an offset for a browser, which counts 16-bit units.
fn find(text: Str, word: Str) -> Int? { text.bytes.find_bytes(word) }

// It's meant to fit a title into a database column of `limit` bytes.
fn shorten(title: Str, limit: Int) -> Str { title.first_bytes(limit) }

// It's given offsets in code points, and uses them as such.
fn excerpt(text: Str, start: Int, end: Int) -> Str {
  through_end = text.first_chars(end)
  through_end[through_end.first_chars(start).size..]
}

fn main() {
  probes = textpos.make_probes(["the [cat] sat"])

  search = textpos.check_search(
    probes,
    Convention { unit: :utf16 },
    probe => find(probe.text, probe.target()),
  )
  Console.print("find\n{search}\n")

  truncation = textpos.check_truncation(
    probes,
    Convention { unit: :bytes },
    (text, limit) => copy shorten(text, limit).bytes,
  )
  Console.print("shorten\n{truncation}\n")

  highlight = textpos.check_highlight(
    probes,
    Convention { unit: :code_points },
    (text, start, end) => copy excerpt(text, start, end).bytes,
  )
  Console.print("excerpt\n{highlight}")
}
