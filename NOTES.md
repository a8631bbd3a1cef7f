# Notes

## Open questions about the spec
- **Should one space of indentation give way in a line with no Chinese or Japanese letter?** Today `" abcd"` in a cell 4 wide gives `" abc"` and `"d"`. Rule 8 forbids that cut, but a table with no such letter has to come out exactly as before. Taken as no, line by line, so that a cell doesn't wrap differently for what's in another. For yes, drop the last condition of `is_droppable_indent` in parts/characters.stet.
- **Is the half-width `ｰ` the same as `ー` when a line breaks?** Taken as yes, so `ｾﾝﾀｰ1,200` breaks before its number, and not before the `ｰ`. Other forms of the listed signs, such as `｡ ､ ＋ －`, aren't taken to be listed, so `残高－1,200` has no place to break after `高`.

## Rules that must always hold
1. Every line of my table is equally wide, under the measure that I chose.
2. Column boundaries line up on every line, wherever a span doesn't cover them.
3. Wrapping loses nothing of my text but whitespace, and truncation always shows that it cut something.
4. A character is never parted from its accents.
5. The table is never wider than I allowed, and no column is narrower than its minimum.
6. If the minimums can't fit, I'm refused and told the width needed. That width works, and no smaller one does.
7. The decimal marks of a column line up, and no number there is cut.
8. Wrapping cuts a word or a number, meaning the text between two neighboring places where a line may break, only if it's wider than its cell. In a line with no Chinese or Japanese letter, a lone space of indentation counts as part of the first word.

## Other rules
- The measure is asked about one character as a person sees it (a grapheme), and must give a space 1, since lines are padded with spaces.
- A column's minimum rises to what its cells need.
- A decimal-aligned number is never cut, since part of an amount reads as another amount. The table is refused instead.
- A line with several numbers lines up on the first that has a mark, or else on the first. A mark that follows a digit is that number's, even with no digit after it, as in `Q1: 12.`.
- Whitespace at the end of a cell's line is dropped, except for no-break spaces, and a line break at the very end of a cell adds no line.
- Lines break at whitespace other than no-break spaces, after a zero-width space, and before a Chinese or Japanese letter or a wide opening bracket. They don't break before those two if a no-break space, an opening bracket or an opening quotation mark comes just before. A word that's wider than its cell is cut between characters, with no hyphen.
- A line may also break where both of these hold:
  - Before the place comes a Chinese or Japanese letter, alone or followed by any run of closing brackets, closing quotation marks, or `ー 。 、 ， ： ； ！ ？ :`.
  - After it comes a letter other than `ー` or a digit, of any script, or a currency sign, an opening bracket, an opening quotation mark, or one of `+ - − ▲ △`.
- A Chinese or Japanese letter is any character of the Han, Hiragana or Katakana script, so `々` and `〇` count. Brackets may be narrow or wide. The straight quotes `"` and `'` neither open nor close, and nor do `<` and `>`.
- Each place where a line may break also ends a word when columns are given width so that words needn't be cut.
- Indentation stays on a wrapped line's first part, if the first word fits after it, and is otherwise dropped, except as rule 8 says.
- An accent with no letter, or a sign such as U+0600 with nothing after it, is shown on a no-break space, so that it can't join the padding or a border.
- Direction overrides, embeddings and isolates are shown as U+FFFD. Right-to-left text isn't reordered.
- The direction marks U+200E, U+200F and U+061C are left as they are, since Arabic and Hebrew amounts are written with them.
- Titles and groups wrap and are never truncated. A group is centered, and a decimal column's title is aligned right.
- Text starts at the top of its cell. Centering puts an odd space on the right.
- A dot that has digits only after it isn't a decimal mark if it ends an abbreviation, as in `Rs.5` and `S/.5`, or if those digits have a mark of their own, as in `₹.75.00`.
- A spanning cell takes its overflow and decimal mark from its first column. Its numbers line up with those that span the same columns.
- If all of a span's columns have a `preferred_width`, or there's too little room for whole words, what it lacks of its minimum goes to its last column.
- Where columns have an equal right to a unit of width, the leftmost gets it.
- Where a wide horizontal stroke can't fill a rule exactly, hyphens make up the rest, or spaces if the measure doesn't make a hyphen 1 wide.
- A measure has to give usable widths for the style's glyphs and the ellipsis, even those that a table doesn't draw.
- A table with no columns, or with neither rows nor a header, has no lines and is never refused.
- Filling a `max_width` that no memory could hold is the caller's mistake, and gets no failure of its own.
