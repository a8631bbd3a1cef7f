# Notes

## Open questions about the spec
- **What does the user's measure measure?** Taken as one character as a person sees it (a grapheme), with a line as wide as the sum of its characters. A measure under which a space isn't 1 wide is refused, since lines couldn't be padded to match.
- **Is a column's minimum only what its user set?** Taken as that, or what its cells can't do without if that's more. Otherwise a column of width 1 would have to lose a wide character.
- **May a decimal-aligned number be wrapped or truncated?** Taken as no, since part of an amount reads as another amount. The table is refused instead.

## Rules that must always hold
1. Every line of my table is equally wide, under the measure that I chose.
2. Column boundaries line up on every line, wherever a span doesn't cover them.
3. Wrapping loses nothing of my text but whitespace, and truncation always shows that it cut something.
4. A character is never parted from its accents.
5. The table is never wider than I allowed, and no column is narrower than its minimum.
6. If the minimums can't fit, I'm refused and told the width needed. That width works, and no smaller one does.
7. The decimal marks of a column line up, and no number there is cut.
