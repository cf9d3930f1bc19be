# textpos
Code that searches, truncates or highlights text often works until someone types an accent or an emoji. This package lets a Stet program test such a function for confusion between bytes, 16-bit units, code points and visible characters. A visible character is what a reader sees as one, which Unicode calls an extended grapheme cluster. CR LF is one too.

You say how your function claims to count, and mark a target in a few samples. The package inserts accents, emoji and line endings around each target, and checks every answer. It then reports each way of counting that explains the wrong answers, and the characters that were split.

## Testing a function
In your own project, run `stet add PATH_TO_THIS_FOLDER local/textpos`. Then save this as try_find.stet, and run `stet run try_find.stet`.

```stet
import local/textpos { Convention }

// This is meant to return an offset in 16-bit units.
fn find(text: Str, word: Str) -> Int? { text.bytes.find_bytes(word) }

fn main() {
  probes = textpos.make_probes(["the [cat] sat"])
  claimed = Convention { unit: :utf16 }
  report = textpos.check_search(probes, claimed, probe => find(probe.text, probe.target()))
  Console.print("{report}")
}
```
```text
Failed: 14 of 45 answers are wrong.
Every answer is predicted if the function:
  - counts bytes, not 16-bit units
For example:
  "\u{e9}the [cat] sat": expected 5, got 6
  "\u{8a9e}the [cat] sat": expected 5, got 7
  "\u{1f600}the [cat] sat": expected 6, got 8
```

Every test has those three steps.
1. `make_probes` turns your samples into *probes*, which are the texts to try. The brackets mark the target.
2. A `Convention` states your *claim*, which is how the function is meant to count.
3. A check calls your function for each probe, and returns a report.

In a test, write `expect report.passed()`. To see a truncation and a highlighter tested too, run `stet run demo/main.stet` in this folder.

## Checks
Each check takes the probes, your claim and a closure that calls your function. The closure returns none for no answer.

| Check | The closure is given | It returns |
|-|-|-|
| `check_search` | a probe | the target's start offset |
| `check_span` | a probe | its start and end offsets |
| `check_line_column` | a probe | its line and column |
| `check_truncation` | a text and a limit | the bytes that are kept, and the ellipsis if the check is given one |
| `check_highlight` | a text, a start and an end | the bytes that are highlighted, without any markup |

A failure or a panic in the closure ends the check. To diagnose a function that panics, isolate it and return none, as demo/main.tests does.

## Reports
A report that fails lists its *diagnoses*, which are the conventions that predict every answer. If the answers can't tell several apart, all of them are listed. If a function is wrong in a way that no convention describes, it fails with no diagnosis.

A report also lists its *splits*, which are the characters that an answer cuts in two, either inside a code point or between code points. A split that your claim allows is still listed, but doesn't fail the check. A truncation is judged on the part that it kept, after any trimming and without its ellipsis.

Your code can read a report's `diagnoses`, `splits()`, `wrong_answers()` and `observations`. The printed report starts with the diagnosis that's nearest your claim, but `report.diagnoses` isn't in that order.

## Conventions
A claim and a diagnosis are both a Convention. Only `unit` has no default. By default a truncation has to keep visible characters whole, whatever unit it counts.

| Setting | Values, with the default first | Used for |
|-|-|-|
| `unit` | `:bytes` (of UTF-8), `:utf16`, `:code_points`, `:graphemes` | all checks |
| `base` | 0 or 1: the first offset or column | all checks |
| `end` | `:exclusive`, `:inclusive` | spans and cuts |
| `line_endings` | `:as_written`, `:to_lf`, `:to_crlf`, `:removed`, `:cr_removed`: what's done to them before counting | offsets and cuts |
| `line_base` | 0 or 1: the first line | lines |
| `line_breaks` | `:lf`, `:lf_or_cr`, `:unicode`, `:crlf_only`, `:lf_and_cr_apart`: what ends a line | lines |
| `rounding` | `:drop_grapheme`, `:keep_grapheme`, `:back_to_grapheme`, `:drop_code_point`, `:keep_code_point`, `:back_to_code_point`, `:raw`, `:replace`, `:refuse`: what happens to a character that a cut falls inside | cuts |
| `overrun` | `:clamp`, `:refuse`: what happens to a range outside the text | cuts |
| `room` | `:cut_unit`, `:length_in(unit)`, `:nothing`: what's kept for the ellipsis, which by default is its length in `unit` | truncations with an ellipsis |
| `fit` | none or a unit: what the whole text is measured in, if that isn't `unit` | truncations with an ellipsis |
| `trims` | false or true: whether whitespace just before the ellipsis is removed | truncations with an ellipsis |

`:to_lf` covers CR LF, with or without a lone CR. `:to_crlf` and `:removed` cover LF and CR LF, and leave a lone CR alone. `:cr_removed` removes every CR, alone or in a CR LF, and leaves LF.

## Probes
`make_probes` returns each sample as it is, which is its *baseline* probe. It then adds each character of the catalog at the start of the text, and before, inside and after each target. The catalog has x, é, 語, 😀, o with a combining accent, a flag, a family emoji, LF, CR LF, CR and U+2028.

- A probe has its `text`, its `target()`, and the target's `start` and `end` in every unit, as in `probe.start.utf16`.
- Its `insertion` has the `text` that was inserted, its `placement`, and the catalog's `character`, as in `probe.insertion?.character == :emoji`.
- If a sample has brackets of its own, pass other markers, such as `Markers { open: "«", close: "»" }`.
- If a target appears twice in a sample, mark the one that your function should find.

Filter out the probes that your function isn't meant for.
- A search that ignores case may find an inserted character, such as the "x" when its target is "X". Leave those probes out with `probes.filter(probe => probe.insertion?.text != "x")`.
- A whole-word search could use `probes.filter(probe => probe.insertion?.placement == :text_start)`. That needs text before the target, since an insertion that touches it counts as `:before`.

### Your own characters
If you know which character causes trouble, give it to `make_probes_with`. Any markers come after the characters.

```stet
import local/textpos { Convention }
import unicode

// This is meant to return an offset in code points, but "İ" becomes two when it's lowercased.
fn find(text: Str, word: Str) -> Int? {
  lowered = unicode.lower(text)
  lowered[..try lowered.bytes.find_bytes(unicode.lower(word))].char_count()
}

fn main() {
  probes = textpos.make_probes_with(["the [cat] sat"], ["İ"])
  claimed = Convention { unit: :code_points }
  report = textpos.check_search(probes, claimed, probe => find(probe.text, probe.target()))
  Console.print("{report}")
}
```
```text
Failed: 2 of 49 answers are wrong.
No diagnosis predicts every answer.
For example:
  "\u{130}the [cat] sat": expected 5, got 6
  "the \u{130}[cat] sat": expected 5, got 6
```

Each of your characters is inserted exactly as you gave it, even if it's a marker. At each place yours follow the catalog's, in your order, and every check treats them alike. Their `character` is none. One with the same code points as a catalog character, or as an earlier one of yours, adds nothing.

Each has to be one visible character when it's taken alone. Otherwise the call fails with a `BadCharacter` that names the first such text, as it fails with a `BadSample` for a bad sample.

## Truncations with an ellipsis
Give `check_truncation` the ellipsis, which may be any text, and return your function's whole result.

```stet
import local/textpos { Convention }
import unicode

// This is meant to fit a title into a column of `limit` bytes, but "…" takes three.
fn shorten(title: Str, limit: Int) -> Text {
  if title.size <= limit { return title }
  title[..unicode.grapheme_start(title, limit - 1)] + "…"
}

fn main() {
  report = textpos.check_truncation(
    textpos.make_probes(["the [cat] sat"]),
    Convention { unit: :bytes },
    (text, limit) => shorten(text, limit).into_bytes(),
    ellipsis: "…",
  )
  Console.print("{report}")
}
```
```text
Failed: 189 of 343 answers are wrong.
Every answer is predicted if the function:
  - counts the ellipsis as 1
For example:
  "the [cat] sat" cut at 7: expected "the \u{2026}", got "the ca\u{2026}"
  "the [cat] sat" cut at 8: expected "the c\u{2026}", got "the cat\u{2026}"
  "the [cat] sat" cut at 10: expected "the cat\u{2026}", got "the cat s\u{2026}"
```

A text that fits, once its line endings are converted, has to come back whole and untrimmed, with no ellipsis. Under `overrun: :refuse`, a limit beyond its length is still refused. Any other text is cut as usual, at the limit less the `room` for the ellipsis. It's then trimmed if the claim `trims`, and the ellipsis is added as it was given.

**A sample needs more text after its target than the ellipsis takes,** or the whole text fits the limits that would cut it there. With "...", the baseline probe of "[a]b" is never cut at all.

## Limits and rare cases
NOTES.md has the finer rules.

### What a pass doesn't show
- A pass covers only the limits that were tried. A text is never cut at a limit below the room that you claim for the ellipsis, so test that case yourself. A diagnosis may need more room than your claim, and at a limit that lacks it, giving no answer is right too if the text doesn't fit.
- A truncation is never given a negative limit. So with `end: :inclusive`, it isn't tried at the -1 that would keep nothing.
- A highlighter is only asked for whole targets, so a pass says nothing about its `rounding` or `overrun`.

### Splits can be uncertain
- A split is listed if any diagnosis makes it, so your function may never have made it.
- When there's no diagnosis, where a wrong piece was cut is a guess, so a cut between code points can be missed. So can one that leaves U+FFFD, in a text that has a U+FFFD of its own.
- A piece is *broken* if it isn't valid UTF-8, or if it has a U+FFFD and the probe's text has none. A broken piece always has a split inside a code point, but the character may be unknown. Then the split's `character` is empty, and the report says `an unknown character, inside a code point`.

### Probes that are left out or added
In three cases an insertion is left out for every check, with no warning, whether the character is yours or the catalog's.
- It would merge with an edge of the target. So a lone accent isn't tried straight after "[cat]".
- It would give the text more CR CR LFs than the sample has.
- It would make a new copy of the target, with the text and the target as they're written, or both converted under any `line_endings`. So a target of LF is never tried after an inserted CR LF, or a CR that stays alone.

A conversion that leaves nothing of the sample's target doesn't count there, and a search that converts that way can't be tested on such a target. That's a target of only LFs and CR LFs under `:removed`, or of only CRs under `:cr_removed`.

Straight after each probe whose inserted character starts the text, `check_line_column` also asks about that text with CR LF put after the character. That catches a function which finds the line's start in one unit and the target in another. The extra probe has the same `insertion`, and is left out wherever inserting that CR LF would be, as for a target of LF.

### Line endings and whitespace
- Characters that meet once line endings are removed count as one.
- If you write a CR CR LF into a sample, `:to_lf` counts it as two visible characters. A function that replaces only CR LF sees one there, so it can fail on that sample if it counts visible characters or keeps them whole.
- Trimming covers all of Unicode's whitespace. A function that only trims ASCII fails on U+2028, with no diagnosis.

## What's proved and what's only tested
The proofs take visible characters as Stet's `unicode` package divides them, and say nothing about a call that panics. An answer *fits* a convention if the package takes it to be right.

**These are proved.**
- A probe's positions are exact in every unit. Its character is inserted byte for byte, and only changes the target if it goes inside. Adding characters never removes or changes a probe, and yours are refused exactly when one isn't a single visible character.
- A report passes exactly when every answer fits your claim, and then has no diagnoses. Otherwise every answer fits each diagnosis, and no such convention is left out, once its settings that make no difference are standard. Every broken piece is reported as a split inside a code point.
- The expected answer always fits. No other does, except a piece of text when line endings are converted, or giving no answer for a text that doesn't fit a limit with no room for the ellipsis. Your own claim is never tried at such a limit. With no ellipsis, such a piece differs only in its line endings, and is cut from the original, or under `:to_lf` from the text with only CR LF replaced.
- Under a claim that gives only `unit: :bytes`, a right truncation is within its limit, ellipsis included. With an ellipsis and line endings as written, a text that fits has to come back unchanged, unless the claim refuses a limit beyond its end.
- No limit is negative or repeated. With line endings as written, the limits include the text's length, and the target's edges plus the room, unless they'd be negative.

**The rest is only tested,** mostly on generated samples against slow models, such as src/model.tests, which share only `unicode` with the code.
- It's only tested that the expected offsets, lines, columns and cuts are the right ones, apart from the two rules for truncations above. That includes converting line endings, an ellipsis's room and trimming, and just which other answers then fit. So it isn't proved that a right search passes, that a column finder which mixes units fails, or that a search or a span is judged by a probe's positions.
- Beyond those two rules, it's only tested that a right truncation is within its limit in the other three units, and that one fails if it changes a text that exactly fits, or adds its ellipsis to any that fits.
- Reading markers, refusing samples and choosing the probes are only tested, so it isn't proved that a target is the one that you marked. Nor is it proved that `make_probes_with` uses the characters that it kept, or that a check passes on each question and records its answer.
- Finding the splits and wording the report are only tested.
- The list of diagnoses rests on a tested assumption, that converting line endings to LF or CR LF doesn't change a count of visible characters.

**A few rules are checked on every call.** Each probe is joined only between code points, and its target is made of whole visible characters. Its text is a `Text`, which can only hold valid UTF-8. Each check makes sure that it has probes, and that its questions are all of its own kind, with the same ellipsis.
