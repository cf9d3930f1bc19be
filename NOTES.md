# Notes

## Open questions
- SPEC.md doesn't say which languages import the package. It's built for Stet programs.
- SPEC.md doesn't define a "whole visible character". It's taken to be Unicode's extended grapheme cluster, so CR LF is one.

## Rules that must always hold
1. The position that I'm told to expect is exact, in bytes, 16-bit units, code points and visible characters.
2. A diagnosis is given only if it predicts every answer that my function gave.
3. Every diagnosis that fits is listed.
4. My function is only ever given validly encoded text, with a target made of whole visible characters.
5. A function that does what it claims passes, and one that gives a wrong answer doesn't.
6. An answer that splits a character is reported.
