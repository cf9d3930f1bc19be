# Notes

## Rules that must always hold
1. The position that I'm told to expect is exact, in bytes, 16-bit units, code points and visible characters.
2. A diagnosis is given only if it predicts every answer that my function gave.
3. Every diagnosis that fits is listed, whichever settings they differ in.
4. My function is only ever given validly encoded text, with a target made of whole visible characters.
5. A function that does what it claims passes, and one that gives a wrong answer doesn't. A search can rely on that if the sample has just one copy of the target, once both are converted as claimed.
6. An answer that splits a character is reported. With no diagnosis, the guess at where a wrong piece was cut can miss (see "Splits"), but a broken piece is always reported as a split inside a code point. A truncated or highlighted piece is broken if it isn't valid UTF-8, or if it has a U+FFFD and the probe's text has none. A truncation's piece is the part that it kept, without its ellipsis.
7. A truncation fails if it adds its ellipsis to a text that fits, or if it changes a text that exactly fits in any other way that the claim doesn't allow.
8. Under a claim that gives only a unit, a truncation that passes never went over its limit, ellipsis included.
9. A truncation is never given a negative limit.
10. Adding characters of my own never removes or changes a probe that I'd have had without them.
11. My characters reach my function as I gave them, never normalized or changed in case.

## Other rules
These add to SPEC.md and README.md.

### Samples and probes
- A sample is refused if it has no target, an empty one, markers that don't pair up, or a marker inside a visible character.
- If both a character of mine and a sample are bad, the failure names the character. A bad one is refused even if there are no samples.
- "Inside" is the middle of the target. If the target is one character, the inserted one goes at its end, as part of it.
- Under each conversion, a copy of the target is new if the insertion helped to make it, even where it also broke an old one. If the insertion changes the converted target, every other copy is new. So a target of just CR isn't given an LF inside it if `:removed` would then leave some text and an empty target, which is found everywhere.
- A CR may be inserted in front of a CR CR LF that the sample has, since that makes no more of them.
- An insertion that merges with a neighbor outside the target is kept, with no warning, and positions are those of the text that results. So a lone accent that joins the space before a target doesn't move it on in visible characters.
- Checking with no probes panics, since any function would pass.

### Truncations
- A truncation is tried at the target's edges, at every offset in the inserted character (or in a baseline probe's first target character), at the limit that keeps exactly each whole text under the claim, one unit short of that, and once beyond a baseline probe's end.
- With an ellipsis, the limits at the target's edges and in a character go up by the claim's room. The three that go by the whole text's length don't, and use the claim's fit unit. The one that's a unit short is left out if the room is more than it allows.
- A check that has probes, but no limit to try, passes with 0 of 0. That happens if the claim has an inclusive end and removes all of every probe's text, so that each limit would be -1.
- Trimming removes code points that are Unicode White_Space from the end of the kept part. It stops at what's left of a cut code point. It splits a visible character that ends in a space, as U+0600 and a space do, and that's reported.

### Pieces when line endings are converted
- A piece may come from the converted text, from the original, or under `:to_lf` from the text with lone CRs kept, in which only CR LF is replaced. With an ellipsis, a text that fits has to be all of one of those, so the original may not lose a line ending at its end, even one that the claim removes.
- A piece of the original has to be from the place that was asked for, and be the expected piece or convert to it. It may include removed line endings at its edges, which under `:cr_removed` are lone CRs.
- A piece of the original may not start or end inside a CR LF, except under `:to_crlf`, where it may if the converted piece does. One that starts there still has to be the expected piece or convert to it, and converting gives its first LF a CR. So for "\r\na\nb" from 1 to 6, cut raw, "\na\nb" is wrong.
- If a function converts LF to CR LF and is cut between the two, only the converted piece is right, since the original has no such place.
- Removing line endings can leave a target as part of a character, as `:removed` does in "जगत्\n[स]". A highlighter that drops cut characters is then expected to return nothing.

### Diagnoses
- Conventions that give the same answers on every text count as one diagnosis, which is listed with its unused settings at their defaults. Of the room settings that give the ellipsis the same size, it has the default if that's among them, else the first of bytes, 16-bit units, code points and visible characters. A fit unit that's the diagnosis's own unit is the default.
- A diagnosis is worded as the changes to make to the claim as it was stated, and they're printed with the fewest changes first. Room, fit and trimming are named last, in that order. A room or a fit that's left at its default follows a change of unit, with no phrase of its own.

### Splits
- An offset, a span or a column is read as the claim says, to see what it splits.
- With no diagnosis, a right piece splits whatever the claim cuts through to make it.
- A piece that's only in the original text is judged by what it splits there.
- Where a wrong piece was cut has to be guessed if there's no diagnosis:
  - The ellipsis is first taken off the answer's end, once, if it's there.
  - A truncation is taken to cut where it stops agreeing with the text, so a split after some other change to the text is only reported if the piece is broken.
  - A highlighted piece is taken to be the copy of it that's nearest the target, or the earlier of two as near, so the wrong character may be named. One that's nowhere in the text is only reported as a split if it's broken.
- A broken piece gets a split with an empty character only if no other split inside a code point is found in it. A report lists that once, however many pieces have it.
