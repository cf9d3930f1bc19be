# Notes

## Rules that must always hold
1. The position that I'm told to expect is exact, in bytes, 16-bit units, code points and visible characters.
2. A diagnosis is given only if it predicts every answer that my function gave.
3. Every diagnosis that fits is listed, whichever settings they differ in.
4. My function is only ever given validly encoded text, with a target made of whole visible characters.
5. A function that does what it claims passes, and one that gives a wrong answer doesn't. A search can rely on that if the sample has just one copy of the target, once both are converted as claimed.
6. An answer that splits a character is reported. With no diagnosis, the guess at where a wrong piece was cut can miss (see "Other rules"), but a broken piece is always reported as a split inside a code point. A truncated or highlighted piece is broken if it isn't valid UTF-8, or if it has a U+FFFD and the probe's text has none. A truncation's piece is the part that it kept, without its ellipsis.
7. A truncation fails if it adds its ellipsis to a text that fits, or if it changes a text that exactly fits in any other way that the claim doesn't allow.
8. Under a claim that gives only a unit, a truncation that passes never went over its limit, ellipsis included.
9. A truncation is never given a negative limit.
10. Adding characters of my own never removes or changes a probe that I'd have had without them.
11. My characters reach my function as I gave them, never normalized or changed in case.

## Other rules
- The package is for Stet programs.
- A visible character is Unicode's extended grapheme cluster, so CR LF is one.
- A sample is refused if it has no target, an empty one, markers that don't pair up, or a marker inside a visible character.
- "Inside" is the middle of the target. If the target is one character, the inserted one goes at its end, as part of it.
- An insertion is left out if it would merge with an edge of the target, which then has no right position, or if it would make a new copy of the target, which a search could rightly find. That goes for every check, and not only searches, and for my characters as well as the catalog's.
- Under each conversion, a copy is new if the insertion helped to make it, even where it also broke an old one. If the insertion changes the converted target, every other copy is new. So a target of just CR isn't given an LF inside it if `:removed` would then leave some text and an empty target, which is found everywhere.
- An insertion is also left out if the text would then have more CR CR LFs than the sample. So a CR may go in front of one that the sample has.
- An insertion that merges with any other neighbor is kept, and positions are those of the text that results. So a lone accent that joins the space before a target doesn't move it on in visible characters.
- There's no warning when a character of mine is left out, or merges with a neighbor.
- If both a character of mine and a sample are bad, the failure names the character. A bad one is refused even if there are no samples.
- A function that passes gets no diagnoses.
- Conventions that give the same answers on every text count as one diagnosis. It's listed with its unused settings at their defaults.
- Room settings that give the ellipsis the same size are one diagnosis: the default if it's among them, else the first of bytes, 16-bit units, code points and visible characters. A fit unit that's the diagnosis's own unit is the default.
- Checking with no probes panics, since any function would pass.
- A truncation check that has probes, but no limit to try, passes with 0 of 0. That happens if the claim has an inclusive end and removes all of every probe's text, so that each limit would be -1.
- Truncation is tried at the target's edges, at every offset in the inserted character (or in a baseline probe's first target character), at the limit that keeps exactly each whole text under the claim, one unit short of that, and once beyond a baseline probe's end. No limit is asked twice for a probe, and one below 0 is left out, with or without an ellipsis.
- With an ellipsis, the limits at the target's edges and in a character go up by the claim's room. The three that go by the whole text's length don't, and use the claim's fit unit. The one that's a unit short is left out if the room is more than it allows.
- With an ellipsis, a text that fits has to come back whole: all of the converted text, all of the original, or under `:to_lf` all of it with only CR LF replaced. So the original may not lose a line ending at its end, even one that the claim removes.
- Trimming removes code points that are Unicode White_Space from the end of the kept part. It stops at what's left of a cut code point. It splits a visible character that ends in a space, as U+0600 and a space do, and that's reported.
- A function that converts line endings and returns text may return a piece of either the converted text or the original. A piece of the original has to be from the place that was asked for, and convert to the expected one. It may include removed line endings at its edges, which under `:cr_removed` are lone CRs. It may not start or end inside a CR LF, except under `:to_crlf`, where it may if the converted piece does.
- Under `:to_crlf`, a piece of the original that starts inside a CR LF still has to be the expected piece, or convert to it, and converting gives its first LF a CR. So for "\r\na\nb" from 1 to 6, cut raw, "\na\nb" is wrong.
- Characters that meet once line endings are removed count as one, since that's the text that the function sees. So under `:removed`, the target of "जगत्\n[स]" is half of a character, and a highlighter that drops cut characters is expected to return nothing.
- `:cr_removed` is a claim and a diagnosis wherever `:removed` is, and the same rules apply to it. There's no other convention that removes a lone CR, and none that converts it to CR LF.
- Under `:to_lf`, a function may replace only CR LF, and leave every lone CR in its piece. It still has to count a sample's own CR CR LF as two visible characters.
- If a function converts LF to CR LF and is cut between the two, only the converted piece is right, since the original has no such place.
- Splits are reported even if the claim allows them, and then don't fail the check.
- An offset, a span or a column is read as the claim says, to see what it splits.
- A piece of text splits whatever a diagnosis cuts through to make it. With no diagnosis, the claim is used in the same way for each piece that's right. A piece that's only in the original text is judged by what it splits there.
- A truncation's splits are judged on the kept part alone, after any trimming.
- Where a wrong piece was cut has to be guessed if there's no diagnosis:
  - The ellipsis is first taken off the answer's end, once, if it's there.
  - A truncation is taken to cut where it stops agreeing with the text, so a split after some other change to the text is only reported if the piece is broken.
  - A highlighted piece is taken to be the copy of it that's nearest the target, or the earlier of two as near, so the wrong character may be named. One that's nowhere in the text is only reported as a split if it's broken.
  - If a text has a U+FFFD of its own, a cut that leaves U+FFFD may look like a whole piece of it, and then isn't reported as a split.
- If those rules find no split inside a code point in a broken piece, it gets one more, whose character is empty. A report lists that once, however many pieces have it.
- A diagnosis is worded as the changes to make to the claim as it was stated. Those with the fewest changes come first. Room, fit and trimming are named last, in that order. A room or a fit that's left at its default follows a change of unit, with no phrase of its own.
