# Notes

## Open questions about the spec
- **What does the user's measure measure?** Taken as one character as a person sees it (a grapheme), with a line as wide as the sum of its characters. A measure under which a space isn't 1 wide is refused, since lines couldn't be padded to match.
- **Is a column's minimum only what its user set?** Taken as that, or what its cells can't do without if that's more. Otherwise a column of width 1 would have to lose a wide character.
- **May a decimal-aligned number be wrapped or truncated?** Taken as no, since part of an amount reads as another amount. The table is refused instead.

## Rules that must always hold
1. Every line of my table is equally wide, under the measure that I chose.
2. Column boundaries line up on every line, wherever a span doesn't cover them.
3. Wrapping loses nothing of my text but whitespace, and truncation always shows that it cut something.
4. A character is never parted from its accents.
5. The table is never wider than I allowed, and no column is narrower than its minimum.
6. If the minimums can't fit, I'm refused and told the width needed. That width works, and no smaller one does.
7. The decimal marks of a column line up, and no number there is cut.

## Other rules
- Whitespace at the end of a cell's line is dropped, except for no-break spaces, and a line break at the very end of a cell adds no line.
- Lines break at whitespace other than no-break spaces, after a zero-width space, and between Chinese or Japanese letters. A word that's wider than its cell is cut between characters, with no hyphen.
- Indentation stays on a wrapped line's first part, if the first word fits after it.
- An accent with no letter, or a sign such as U+0600 with nothing after it, is shown on a no-break space, so that it can't join the padding or a border.
- Direction overrides, embeddings and isolates are shown as U+FFFD. Right-to-left text isn't reordered.
- Titles and groups wrap and are never truncated. A group is centered, and a decimal column's title is aligned right.
- Text starts at the top of its cell. Centering puts an odd space on the right.
- A spanning cell takes its overflow and decimal mark from its first column. Its numbers line up with those that span the same columns.
- If all of a span's columns have a `preferred_width`, or there's too little room for whole words, what it lacks of its minimum goes to its last column.
- Where a wide horizontal stroke can't fill a rule exactly, hyphens make up the rest, or spaces if the measure doesn't make a hyphen 1 wide.
- A measure has to give usable widths for the style's glyphs and the ellipsis, even those that a table doesn't draw.
- A table with no columns, or with neither rows nor a header, has no lines and is never refused.
