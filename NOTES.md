# Notes

## Rules that must always hold
Rules 1 to 8 hold of an unpaged table, and of all of a table's pages together.
1. Every line of my table is equally wide, under the measure that I chose.
2. Column boundaries line up on every line, wherever a span doesn't cover them.
3. Wrapping loses nothing of my text but whitespace, and truncation always shows that it cut something.
4. A character is never parted from its accents.
5. The table is never wider than I allowed, and no column is narrower than its minimum.
6. If the minimums can't fit, I'm refused and told the width needed. That width works, and no smaller one does.
7. The decimal marks of a column line up, and no number there is cut. A line with several numbers lines up on the first that has a mark, or else on the first.
8. Wrapping cuts a word or a number, meaning the text between two neighboring places where a line may break, only if it's wider than its cell. It cuts none if no column has a `preferred_width`, and some choice of widths that meets the minimums and `max_width` has room for every word of every wrapping cell, with its indentation.
9. Paging loses and repeats nothing: every line of text in my rows appears exactly once, in order, as far across as it does unpaged.
10. No page is taller than I allowed, and a row, or a run of rows kept together or joined by spans, is split only if it wouldn't fit on a page of its own.
11. If I set a label, every page shows exactly one, whole once it's cleaned and made from its own number and the true number of pages, or else the pages are refused. If I set none, no page has a line for one or leaves room for one.

## Other rules
- The measure is asked about one character as a person sees it (a grapheme), and must give a space 1, since lines are padded with spaces.
- A column's minimum rises to what its cells need.
- A decimal-aligned number is never cut, since part of an amount reads as another amount. The table is refused instead.
- A mark that follows a digit is that number's, even with no digit after it, as in `Q1: 12.`.
- Whitespace at the end of a cell's line is dropped, except for no-break spaces, and a line break at the very end of a cell adds no line.
- Lines break at whitespace other than no-break spaces, after a zero-width space, and before a Chinese or Japanese letter or a wide opening bracket. They don't break before those two if a no-break space, an opening bracket or an opening quotation mark comes just before. A word that's wider than its cell is cut between characters, with no hyphen.
- A line may also break where both of these hold:
  - Before the place comes a Chinese or Japanese letter, alone or followed by any run of closing brackets, closing quotation marks, or `ー 。 、 ， ： ； ！ ？ :`.
  - After it comes a letter other than `ー` or a digit, of any script, or a currency sign, an opening bracket, an opening quotation mark, or one of `+ - − ▲ △`.
- The half-width `ｰ` counts as `ー`. Other forms of the listed signs, such as `｡ ､ ＋ －`, don't count, so `残高－1,200` has no place to break after `高`.
- A Chinese or Japanese letter is any character of the Han, Hiragana or Katakana script, so `々` and `〇` count. Brackets may be narrow or wide. The straight quotes `"` and `'` neither open nor close, and nor do `<` and `>`.
- Each place where a line may break also ends a word when columns are given width so that words needn't be cut.
- In the round that keeps words whole, a word that can't be whole at any choice of widths that meets the minimums and `max_width` asks for no more than its cell's fair share. That's `max_width` times the number of columns that the cell covers, divided by the table's number of columns, rounded down, and it counts any gaps that the cell spans. A word that fits only without its indentation can be whole, so it asks for both.
- Indentation stays on a wrapped line's first part, if the first word fits after it, and is otherwise dropped. When columns are given width, the first word asks for room for its indentation too, even if that's one space.
- An accent with no letter, or a sign such as U+0600 with nothing after it, is shown on a no-break space, so that it can't join the padding or a border.
- Direction overrides, embeddings and isolates are shown as U+FFFD. Right-to-left text isn't reordered.
- The direction marks U+200E, U+200F and U+061C are left as they are, since Arabic and Hebrew amounts are written with them.
- Titles and groups wrap and are never truncated. A group is centered, and a decimal column's title is aligned right.
- Text starts at the top of its cell. Centering puts an odd space on the right.
- A dot that has digits only after it isn't a decimal mark if it ends an abbreviation, as in `Rs.5` and `S/.5`, or if the whole part that those digits begin has a mark of its own, as in `₹.75.00`. A last dot with no digit after it isn't such a mark, so `p = .05.` and `₹.75.` line up on their first dot.
- The spaces that can group a number's digits are Unicode's whitespace, so a zero-width space ends a number.
- A spanning cell takes its overflow and decimal mark from its first column. Its numbers line up with those that span the same columns.
- If all of a span's columns have a `preferred_width`, or there's too little room for whole words, what it lacks of its minimum goes to its last column.
- What a span's words lack is shared by weight. If that leaves no room for some word with its indentation, and other widths have room for all, the round that keeps words whole gives the narrowest of those, with each boundary as far left as it can be. No word takes a column past its `preferred_width`.
- Where columns have an equal right to a unit of width, the leftmost gets it.
- Where a wide horizontal stroke can't fill a rule exactly, hyphens make up the rest, or spaces if the measure doesn't make a hyphen 1 wide.
- A measure has to give usable widths for the style's glyphs and the ellipsis, even those that a table doesn't draw.
- A table with no columns, or with neither rows nor a header, has no lines and no pages, and is never refused.
- Filling a `max_width` that no memory could hold is the caller's mistake, and gets no failure of its own.

### Pages
- Widths, wrapping, truncation, decimal alignment and each row's height are settled once for the whole table.
- Each page has its frame, the whole header and at least one line of a row, with junctions that suit the cells on that page. Short pages aren't padded.
- Of the places within its height, a page ends at the last one of the first kind that has any:
  1. After the table's last row, or between two rows that are neither kept together nor joined by a span.
  2. Between two rows that aren't kept together.
  3. Between any two rows.
  4. Between two lines of one row.
- The run in rule 10 is all the rows between two places of the first kind. If it's too tall for a page, a span inside it may be split although that span alone would fit.
- Two rows are kept together if either asks for it. Keeping with a row that doesn't exist means nothing.
- A place between two rows comes before any rule there, and a row that starts a page loses its rule. If a span has text on that rule's line, the line stays as the row's first, with spaces in place of the rule, so it may be all that a page shows of the row. An empty line of a span isn't text, but a line with any character is, even an invisible one.
- A span that goes on from an earlier page doesn't make the row where it began one of this page's rows.
- A height is refused only after the unpaged table's failures, if it can't hold the frame, the header with its rule, one line of a row and any label. A header with no rows is one page, with no row indexes, and needs just its unpaged height and any label's line.

### Labels
- A label is its page's last line, straight below the frame, or the last row if there's no frame. It's aligned right and ends at the table's right edge, with no border or padding. An empty one is a line of spaces.
- Its line counts toward the height, so pages end where they would with no label and a height of one less.
- Each line break in a label, with CR LF as one, becomes one space. Then it's treated as a cell's line is.
- A label never changes a column's width. If any is wider than the table once it's cleaned, the pages are refused, with the widest label's width.
- Labels are made once the pages are counted, so a `BadMeasure` for a character of any label comes after a height's refusal, and a label's refusal comes last.
