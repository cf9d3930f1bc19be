# Reviews

## 2027-01-08, at cefdb90

### What was tried
- Right span searches, truncations and highlighters, written apart from the package, in every unit and under every treatment of line endings. They ran on 31 samples, with 12 characters of my own. The samples had Hindi, Korean, Thai, Arabic, flags, NUL, U+FFFD, "..." and targets that are line endings.
- 4,034 random samples, each with a truncation built from a random convention. It always passed under that convention, and had it as a diagnosis whenever it failed under another. Positions were exact, and random answers to the checks caused no panic.
- Other markers, and README.md's three examples from another project, which print what it shows.
- Large samples. Time grows in step with size. The slowest check is a failing truncation with an ellipsis, which takes about 1 s at 10 KB and 16 s at 100 KB.

### Bugs
**1. A right search that converts line endings fails, with no diagnosis, if its target is a line ending.**

Input: `check_search` on the probes of `"Subject: hi[\r\n\r\n]body"`, under `Convention { unit: :bytes, line_endings: :to_lf }`, with `find(probe.text, probe.target())`:
```stet
fn to_lf(text: Str) -> Text { text.replace("\r\n", "\n").replace("\r", "\n") }
fn find(text: Str, word: Str) -> Int? { to_lf(text).bytes.find_bytes(to_lf(word)) }
```
Right answer: it passes. The target appears once in the sample, and the function does just what it claims (rule 5 of NOTES.md). NOTES.md also says that an insertion is left out if it makes "a new copy of the target, which a search could rightly find". In the two probes below, the search rightly finds one at 11.

What it did:
```text
Failed: 2 of 43 answers are wrong.
No diagnosis predicts every answer.
For example:
  "Subject: hi\n[\r\n\r\n]body": expected 12, got 11
  "Subject: hi\r[\r\n\r\n]body": expected 12, got 11
```
- With `"one[\n]two"`, 1 of 38 answers is called wrong: `"\rone[\n]two": expected 4, got 0`.
- On the first sample, a right search under `:cr_removed` fails too, with 1 of 43. So does a right span under `:to_lf`, `:to_crlf` or `:cr_removed`.
- If `find` claims line endings as written, it isn't told "converts line endings to LF" on the first sample, as it is on "the [cat] sat".

### For the owner to decide
These follow the rules as they're written, but could hurt a user.

**A faulty function passes.**
1. A limit that's too small for the ellipsis is never tried on a text that has to be cut. A truncation that returns "..." for a limit of 2 bytes overflows its column, and passes with 343 of 343 on "the [cat] sat".
2. Nothing warns that a sample is too short to test the cut. A truncation claims visible characters, adds "...", and cuts by code points. It passes with 136 of 136 on "[cat]", though it fails on "the [cat] sat".
3. A highlighter is never given an offset inside a character. One that cuts raw bytes passes with 45 of 45, under a claim that it keeps visible characters whole.
4. A character of your own can be left out with no warning. U+0301 adds three probes to "the [cat] sat", and not four. This is the open question in NOTES.md.

**A split isn't reported.** Both of these fail on every answer, with no diagnosis and no split.

5. A preview returns "> " and then the whole code points that fit, so it cuts flags and the family emoji in "the [cat] sat".
6. A preview returns "> " and then the first bytes, leaving U+FFFD where it cuts a code point, on `"\u{fffd} the [cat] sat"`.

**An everyday function fails, with no diagnosis.**

7. A truncation replaces only CR LF with LF, keeps visible characters whole, and claims bytes and `:to_lf`. On `"one [two]\r\nthree"`, 1 of 384 answers is wrong, where an inserted CR makes CR CR LF. NOTES.md has that exception, but README.md says only that `:to_lf` covers CR LF "with or without a lone CR".
8. A truncation claims bytes and `trims`, adds "...", and trims only ASCII whitespace, as Stet's own `trim_end` does. On "the [cat] sat", 4 of 343 answers are wrong, at U+2028.
9. A search that ignores case finds the catalog's "x" in the probes of "plan [X] works", so 2 of 45 answers are wrong.

## 2027-01-08, at 1a6e659
A second look at the same code, where the review above didn't go. Its bug is still open.

### What was tried
All of it was from another project that imports the package.
- 4,206 random samples, some with two targets, each with two characters of my own. They had VT, FF, NEL, U+2029, a byte order mark, half flags and Hindi conjuncts. On each, a line and column finder, a span finder and a highlighter were built from a random convention, apart from the package. They always passed under it, and always had a diagnosis when they failed under another.
- In those reports, no two diagnoses had the same wording. Each diagnosis of a line or a span gave the same answers when I ran it, and no split that a highlighter made was missed.
- Ellipses that are an accent, U+FFFD, a space, LF or the tail of an emoji, on a sample that ends in the same text, with and without trimming. A right truncation passed with each.
- Handling `BadCharacter`, README.md's filters, and the largest and smallest Ints as answers.
- 4,000 characters of my own, a character with 2,000 accents, 400 targets in a sample, 12,000 flags in a row, 100,000 lines, and a target of 40 KB. Each took under 2 s.

### Bugs
No new one was found.

### For the owner to decide
Those that matter most come first.

1. **A column finder that mixes units passes on a sample of one line.** It claims 16-bit units, and takes the line's start in bytes from the target's offset in 16-bit units. It passes with 45 of 45 on "the [cat] sat", since no probe has both an accent and a line ending. On `"one\nthe [cat] sat"`, 7 of 45 answers are wrong. README.md doesn't say that `check_line_column` needs a target below the first line.
2. **An everyday truncation gets no diagnosis.** It claims code points and "…", returns a text whose bytes fit, and otherwise `text[..limit - 3] + "…"`, with no answer where that slice would panic. On "the [cat] sat", 254 of 276 answers are wrong, and it isn't told that it counts bytes. With `max(limit - 3, 0)` it is. No `overrun` refuses a cut before the start and yet accepts a limit beyond the end.
3. **A truncation that claims `end: :inclusive` is given a limit of -1,** and has to return "". One that also claims `overrun: :refuse`, and refuses any index outside the text, fails with no diagnosis. On "the [cat] sat", 11 of 388 answers are wrong, as in `"xthe [cat] sat" cut at -1: expected "", got no answer`. Neither README.md nor NOTES.md says that a limit can be negative.
4. **A report can list a split that never happened,** if only a mistaken diagnosis makes it. A highlighter claims visible characters, cuts bytes and leaves U+FFFD. On "日本[語]です" it gets 20 diagnoses, and is said to split U+2028, which it never cut. That follows NOTES.md, but README.md only warns of guesses when there's no diagnosis.
5. **NOTES.md and a test disagree.** NOTES.md says that a piece of the original "may not start or end inside a CR LF". Under bytes, `:to_crlf` and `:raw`, `"a\nb\r"` is accepted for `"a\nb\r\n"` cut at 5. src/questions.tests expects that, and the converted piece ends there too, so the sentence seems to be what's wrong.
6. **`report.diagnoses` isn't in the printed order.** Only the printed report puts the fewest changes first. For a search that claims code points and adds 1, tried on just the plain "the [cat] sat", the first line is "numbers offsets from 1", but `diagnoses[0]` counts bytes as well.
