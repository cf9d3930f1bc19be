# textpos
A Stet package that tests search, truncation and highlighting code for confusion between bytes, 16-bit units, code points and whole visible characters (graphemes). You say how a function claims to count, and mark targets in a few samples. The package inserts accents, emoji and line endings before, inside and after each target, and reports split characters and each way of counting that explains the wrong answers.

Add it with `stet add PATH_TO_THIS_FOLDER local/textpos`, and then:

```stet
import local/textpos { Convention }

// This is meant to return an offset in 16-bit units.
fn find(text: Str, word: Str) -> Int? { text.bytes.find_bytes(word) }

fn main() {
  probes = textpos.make_probes(["the [cat] sat"])
  claimed = Convention { unit: :utf16 }
  report = textpos.check_search(probes, claimed, probe => find(probe.text, probe.target()))
  Console.print("{report}")
}
```
```text
Failed: 14 of 45 answers are wrong.
Every answer is predicted if the function:
  - counts bytes, not 16-bit units
For example:
  "\u{e9}the [cat] sat": expected 5, got 6
  "\u{8a9e}the [cat] sat": expected 5, got 7
  "\u{1f600}the [cat] sat": expected 6, got 8
```
In a test, write `expect report.passed()`. A report also has `diagnoses`, `splits()`, `wrong_answers()` and `observations`. demo/main.stet tries a truncation and a highlighter too.

## Probes
`make_probes` returns each sample as it is, which is its baseline probe, and then with each character of the catalog at the start of the text, and before, inside and after each target. The catalog has x, é, 語, 😀, o with a combining accent, a flag, a family emoji, LF, CR LF, CR and U+2028.

- A probe has its `text`, its `target()`, and the target's `start` and `end` in every unit, as in `probe.start.utf16`.
- If a sample has brackets of its own, pass other markers, such as `Markers { open: "«", close: "»" }`.
- If a target appears twice in a sample, mark the one that your function should find.
- An insertion that would make a new copy of the target is left out, for every check. That's with the text and the target as they're written, or both converted under any `line_endings`. So a target of LF is never tried after an inserted CR LF, or a CR that stays alone.
- A conversion that leaves nothing of the sample's target doesn't count, and a search that converts that way can't be tested on such a target. That's a target of only LFs and CR LFs under `:removed`, or of only CRs under `:cr_removed`.
- An insertion is also left out if it would make a CR CR LF that the sample didn't have.
- To leave out what your function isn't meant for, filter the probes. A whole-word search could use `probes.filter(probe => probe.insertion?.placement == :text_start)`. That needs text before the target, since an insertion that touches it counts as `:before`.

### Your own characters
If you know which character causes trouble, give it to `make_probes_with`. Any markers come after the characters.

```stet
import local/textpos { Convention }
import unicode

// This is meant to return an offset in code points, but "İ" becomes two when it's lowercased.
fn find(text: Str, word: Str) -> Int? {
  lowered = unicode.lower(text)
  lowered[..try lowered.bytes.find_bytes(unicode.lower(word))].char_count()
}

fn main() {
  probes = textpos.make_probes_with(["the [cat] sat"], ["İ"])
  claimed = Convention { unit: :code_points }
  report = textpos.check_search(probes, claimed, probe => find(probe.text, probe.target()))
  Console.print("{report}")
}
```
```text
Failed: 2 of 49 answers are wrong.
No diagnosis predicts every answer.
For example:
  "\u{130}the [cat] sat": expected 5, got 6
  "the \u{130}[cat] sat": expected 5, got 6
```
- Each is inserted exactly as you gave it, even if it's a marker. At each place yours follow the catalog's, in your order, and every check treats them alike.
- One with the same code points as a catalog character, or as an earlier one of yours, adds nothing.
- Each has to be one visible character when it's taken alone. Otherwise the call fails with a `BadCharacter` that names the first such text, as it fails with a `BadSample` for a bad sample.
- A probe's `insertion` has the `text` that was inserted and its `placement`. Its `character` is the catalog's, as in `probe.insertion?.character == :emoji`, or none for one of yours.
- Like the catalog's, yours is left out where it would make a copy of the target, or merge with one of its edges. So a lone accent isn't tried straight after "[cat]".

## Checks
Each takes the probes, the claimed Convention and a closure that calls your function. The closure returns none for no answer.

| Check | The closure is given | It returns |
|-|-|-|
| `check_search` | a probe | the target's start offset |
| `check_span` | a probe | its start and end offsets |
| `check_line_column` | a probe | its line and column |
| `check_truncation` | a text and a limit | the bytes that are kept, and the ellipsis if the check is given one |
| `check_highlight` | a text, a start and an end | the bytes that are highlighted, without any markup |

Straight after each probe whose inserted character starts the text, `check_line_column` also asks about that text with CR LF put after the character. That catches a function which finds the line's start in one unit and the target in another. The extra probe has the same `insertion`, and is left out wherever inserting that CR LF would be, as for a target of LF.

A truncation is never given a negative limit. So with `end: :inclusive`, it isn't tried at the -1 that would keep nothing.

A highlighter is only asked for whole targets, so a pass says nothing about its `rounding` or `overrun`.

A failure or a panic in the closure ends the check. To diagnose a function that panics, isolate it and return none, as demo/main.tests does.

## Truncations with an ellipsis
Give `check_truncation` the ellipsis, which may be any text, and return your function's whole result.

```stet
import local/textpos { Convention }
import unicode

// This is meant to fit a title into a column of `limit` bytes, but "…" takes three.
fn shorten(title: Str, limit: Int) -> Text {
  if title.size <= limit { return title }
  title[..unicode.grapheme_start(title, limit - 1)] + "…"
}

fn main() {
  report = textpos.check_truncation(
    textpos.make_probes(["the [cat] sat"]),
    Convention { unit: :bytes },
    (text, limit) => shorten(text, limit).into_bytes(),
    ellipsis: "…",
  )
  Console.print("{report}")
}
```
```text
Failed: 189 of 343 answers are wrong.
Every answer is predicted if the function:
  - counts the ellipsis as 1
For example:
  "the [cat] sat" cut at 7: expected "the \u{2026}", got "the ca\u{2026}"
  "the [cat] sat" cut at 8: expected "the c\u{2026}", got "the cat\u{2026}"
  "the [cat] sat" cut at 10: expected "the cat\u{2026}", got "the cat s\u{2026}"
```
- A text that fits, once its line endings are converted, has to come back whole and untrimmed, with no ellipsis. Under `overrun: :refuse`, a limit beyond its length is still refused.
- Any other text is cut as usual, at the limit less the `room` for the ellipsis. It's then trimmed if the claim `trims`, and the ellipsis is added as it was given.
- If the limit less the room falls before the start of a text that doesn't fit, giving no answer is right too. Your claim is never tried at such a limit, so this only matters to a diagnosis.
- **A sample needs enough text after its target for a cut to happen there,** which is more than the ellipsis takes. Otherwise the whole text fits those limits. With "...", the baseline probe of "[a]b" is never cut at all.
- Trimming covers all of Unicode's whitespace. A function that only trims ASCII fails on U+2028, with no diagnosis.

## Conventions
A claim and a diagnosis are both a Convention. Only `unit` has no default.

| Setting | Values, with the default first | Used for |
|-|-|-|
| `unit` | `:bytes` (of UTF-8), `:utf16`, `:code_points`, `:graphemes` | all checks |
| `base` | 0 or 1: the first offset or column | all checks |
| `end` | `:exclusive`, `:inclusive` | spans and cuts |
| `line_endings` | `:as_written`, `:to_lf`, `:to_crlf`, `:removed`, `:cr_removed`: what's done to them before counting | offsets and cuts |
| `line_base` | 0 or 1: the first line | lines |
| `line_breaks` | `:lf`, `:lf_or_cr`, `:unicode`, `:crlf_only`, `:lf_and_cr_apart`: what ends a line | lines |
| `rounding` | `:drop_grapheme`, `:keep_grapheme`, `:back_to_grapheme`, `:drop_code_point`, `:keep_code_point`, `:back_to_code_point`, `:raw`, `:replace`, `:refuse`: what happens to a character that a cut falls inside | cuts |
| `overrun` | `:clamp`, `:refuse`: what happens to a range outside the text | cuts |
| `room` | `:cut_unit`, `:length_in(unit)`, `:nothing`: what's kept for the ellipsis, which by default is its length in `unit` | truncations with an ellipsis |
| `fit` | none or a unit: what the whole text is measured in, if that isn't `unit` | truncations with an ellipsis |
| `trims` | false or true: whether whitespace just before the ellipsis is removed | truncations with an ellipsis |

`:to_lf` covers CR LF, with or without a lone CR. `:to_crlf` and `:removed` cover LF and CR LF, and leave a lone CR alone. `:cr_removed` removes every CR, alone or in a CR LF, and leaves LF. Characters that meet once line endings are removed count as one.

If you write a CR CR LF into a sample, `:to_lf` counts it as two visible characters. A function that replaces only CR LF sees one there, so it can fail on that sample if it counts visible characters or keeps them whole.

By default a truncation has to keep visible characters whole, whatever unit it counts. If the answers can't tell several conventions apart, all of them are listed. If a function is wrong in a way that no convention describes, it fails with no diagnosis.

## Splits
A report lists each character that an answer cuts in two, either inside a code point or between code points. A truncation is judged on the part that it kept, after any trimming and without its ellipsis.

A piece is broken if it isn't valid UTF-8, or if it has a U+FFFD and the probe's text has none. A broken piece always has a split inside a code point, but the character may be unknown. Then the split's `character` is empty, and the report says `an unknown character, inside a code point`.

When there's no diagnosis, where a wrong piece was cut is a guess, so a cut between code points can be missed. So can one that leaves U+FFFD, in a text that has a U+FFFD of its own.

## What's proved
Visible characters are as Stet's `unicode` package divides them. The proofs say nothing about a call that panics.

**Probes**
- A probe's start and end are exact in bytes, 16-bit units, code points and visible characters.
- Inserting a character leaves the target's text as it was, unless the character goes inside it.
- What's inserted is a catalog character or one of yours, byte for byte, at the offset that the probe gives.
- Adding characters never removes or changes a probe.
- Your characters are refused exactly when one isn't a single visible character, and the first such text is named. Otherwise each is kept once, unless the catalog has it.

**Reports.** An answer *fits* a convention if the package takes it to be right under that convention.
- A report passes exactly when every answer fits your claim, and then it has no diagnoses. Its wrong answers are the ones that don't fit.
- Every answer fits each diagnosis.
- A failed report lists every convention that all the answers fit, with any setting that makes no difference put back to a standard value.
- Every broken piece has a split inside a code point, and the report has all the splits that were found.

**Answers**
- The answer that a convention expects always fits it. No other does, with two exceptions: a piece of text when line endings are converted, and giving no answer when a text doesn't fit and its limit has no room for the ellipsis.
- At a limit that's tried, giving no answer fits your claim only if that's what it expects.
- With no ellipsis, a piece that fits may differ from the expected one only in its line endings. It has to be cut from the original text, or under `:to_lf` from the text with only CR LF replaced.

**Truncations**
- Under a claim that gives only `unit: :bytes`, a right answer is within the limit that was tried, ellipsis included.
- With an ellipsis and line endings as written, a text that's within the limit has to come back unchanged. The exception is a claim that refuses a limit beyond the text's end, where there has to be no answer.
- With line endings as written, the limits include the whole text's length, and both edges of the target plus any room for an ellipsis, unless that limit would be negative.
- No limit is negative, or is repeated for a probe.

### Where the proofs stop
- **That the expected answer is the right one is only tested,** apart from the first two rules for truncations. Counting the text before a target's start and end is proved with line endings as written, but not that a search or a span is judged by those counts.
- Reading a sample's markers is only tested, so it isn't proved that a probe's target is the one that you marked.
- The steps that join the proved parts are only tested: that `make_probes_with` uses the characters that it kept, and that a check passes each text and limit to your function and records its answer.
- A pass covers only the limits that were tried. A text is never cut at a limit below the room that you claim for the ellipsis, so test that case yourself.
- The list of diagnoses rests on an assumption, which is tested: converting line endings to LF or CR LF doesn't change a count of visible characters.

### What's only tested
These are compared on generated samples with slow models, most of them in src/model.tests. Those share only the `unicode` package with the code.
- The expected offsets, lines, columns and cuts under each convention, and how line endings are converted.
- That a search which does what it claims passes, if the sample has one copy of the target once both are converted.
- That a column finder fails if it takes the line's start in one unit from the target's offset in another, when the target is a word.
- That a piece with other line endings fits exactly when it's from the place that was asked for.
- That a truncation fails if it shortens, adds to or refuses a text that exactly fits, unless that limit is negative.
- With an ellipsis: the room, the trimming, that a refusal fits where the limit has no room, and which answers fit when line endings are converted. That a right answer is within its limit in the other three units, and that adding the ellipsis to a text which fits fails when line endings are converted.
- Which samples are refused for splitting a character, which probes are made and in what order, what a function is asked, and the recording of its answers.
- Finding the splits in an offset, a span, a column, a truncation or a highlight, in every unit, and that a character is only unknown in a broken piece with no other split inside a code point. If a wrong piece has no diagnosis, where it was cut is a guess, and NOTES.md says how that can miss.

The phrases of a diagnosis are tested by applying them to the claim, which has to give that diagnosis. Reading markers is tested by putting them back, and the rest of a report's wording by examples.

### What's checked at run time
Generated text is valid UTF-8 because it's a `Text`, which can't hold anything else. That it's joined only between code points, and that a target is made of whole visible characters, is checked for every probe as it's made. Each check makes sure that it has probes, and that its questions are all of its own kind, with the same ellipsis.
