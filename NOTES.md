# Notes

## Open questions about the spec
- **What does the user's measure measure?** Taken as one character as a person sees it (a grapheme), with a line as wide as the sum of its characters. A measure under which a space isn't 1 wide is refused, since lines couldn't be padded to match.
- **Is a column's minimum only what its user set?** Taken as that, or what its cells can't do without if that's more. Otherwise a column of width 1 would have to lose a wide character.
- **May a decimal-aligned number be wrapped or truncated?** Taken as no, since part of an amount reads as another amount. The table is refused instead.
- **Which number in a line does decimal alignment use?** Taken as the first that has a mark, or else the first. So `12 (see 3.4)` lines up on `3.4`, and `1. 12.50` on `1.`. The alternative is always the first number, which would get `Q1: 2.25` wrong.
- **May a line break after a Chinese or Japanese letter, before a Latin word or a number?** Taken as no, so `合計1,200,000円` is cut inside its number at a width of 10. The alternative is to break there too, as Unicode's line breaking does.
- **Should the direction marks U+200E, U+200F and U+061C be shown and not obeyed?** Taken as no, since Arabic and Hebrew amounts are written with them. But untrusted text can use one, or any right-to-left letter, to swap columns in a viewer that reorders text. The alternatives are to show them as U+FFFD, or to wrap each cell in an isolate, which some terminals draw.
- **What should `should_fill` do with a `max_width` that no memory could hold, such as `Int.max_value()`?** Taken as the caller's mistake, so it panics or runs out of memory. The alternative is a limit with a failure of its own, which every importer would have to handle.

## Rules that must always hold
1. Every line of my table is equally wide, under the measure that I chose.
2. Column boundaries line up on every line, wherever a span doesn't cover them.
3. Wrapping loses nothing of my text but whitespace, and truncation always shows that it cut something.
4. A character is never parted from its accents.
5. The table is never wider than I allowed, and no column is narrower than its minimum.
6. If the minimums can't fit, I'm refused and told the width needed. That width works, and no smaller one does.
7. The decimal marks of a column line up, and no number there is cut.

## Other rules
- Whitespace at the end of a cell's line is dropped, except for no-break spaces, and a line break at the very end of a cell adds no line.
- Lines break at whitespace other than no-break spaces, after a zero-width space, and before a Chinese or Japanese letter or opening bracket. A word that's wider than its cell is cut between characters, with no hyphen.
- Indentation stays on a wrapped line's first part, if the first word fits after it.
- An accent with no letter, or a sign such as U+0600 with nothing after it, is shown on a no-break space, so that it can't join the padding or a border.
- Direction overrides, embeddings and isolates are shown as U+FFFD. Right-to-left text isn't reordered.
- Titles and groups wrap and are never truncated. A group is centered, and a decimal column's title is aligned right.
- Text starts at the top of its cell. Centering puts an odd space on the right.
- A dot that has digits only after it isn't a decimal mark if it ends an abbreviation, as in `Rs.5` and `S/.5`, or if those digits have a mark of their own, as in `₹.75.00`.
- A spanning cell takes its overflow and decimal mark from its first column. Its numbers line up with those that span the same columns.
- If all of a span's columns have a `preferred_width`, or there's too little room for whole words, what it lacks of its minimum goes to its last column.
- Where columns have an equal right to a unit of width, the leftmost gets it.
- Where a wide horizontal stroke can't fill a rule exactly, hyphens make up the rest, or spaces if the measure doesn't make a hyphen 1 wide.
- A measure has to give usable widths for the style's glyphs and the ellipsis, even those that a table doesn't draw.
- A table with no columns, or with neither rows nor a header, has no lines and is never refused.
