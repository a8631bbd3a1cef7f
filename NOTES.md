# Notes

## Rules that must always hold
Rules 1 to 8 hold of an unpaged table, and of all of a table's pages together.
1. Every line of my table is equally wide, under the measure that I chose.
2. Column boundaries line up on every line, wherever a span doesn't cover them.
3. Wrapping loses nothing of my text but whitespace, and truncation always shows that it cut something.
4. A character is never parted from its accents.
5. The table is never wider than I allowed, and no column is narrower than its minimum.
6. If the minimums can't fit, I'm refused and told the width needed. That width works, and no smaller one does.
7. The decimal marks of a column line up, and no number there is cut. A line with several numbers lines up on the first that has a mark, or else on the first.
8. Wrapping cuts a word or a number, meaning the text between two neighboring places where a line may break, only if it's wider than its cell. It cuts none if no column has a `preferred_width`, and some choice of widths that meets the minimums and `max_width` has room for every word of every wrapping cell, with its indentation.
9. Paging loses and repeats nothing: every line of text in my rows appears exactly once, in order, as far across as it does unpaged.
10. No page is taller than I allowed, and a row, or a run of rows kept together or joined by spans, is split only if it wouldn't fit on a page of its own.
11. If I set a label, every page shows exactly one, whole once it's cleaned and made from its own number and the true number of pages, or else the pages are refused. If I set none, no page has a line for one or leaves room for one.

## Other rules

### Text
- Whitespace at the end of a cell's line is dropped, except for no-break spaces, and a line break at the very end of a cell adds no line.
- An accent with no letter, or a sign such as U+0600 with nothing after it, is shown on a no-break space, so that it can't join the padding or a border.
- Direction overrides, embeddings and isolates are shown as U+FFFD.
- Text starts at the top of its cell. Centering puts an odd space on the right.
- Titles and groups wrap and are never truncated. A group is centered, and a decimal column's title is aligned right. A group's columns have a row for their titles, even if those are all empty.

### Where lines break
- A line may break at whitespace other than no-break spaces, after a zero-width space, and before a Chinese or Japanese letter or a wide opening bracket. It doesn't break before those two if a no-break space, an opening bracket or an opening quotation mark comes just before.
- It may also break where both of these hold, as on either side of `計：` in `合計：-1,200円`:
  - Before the place comes a Chinese or Japanese letter, alone or followed by any run of closing brackets, closing quotation marks, or `ー 。 、 ， ： ； ！ ？ :`.
  - After it comes a letter other than `ー` or a digit, of any script, or a currency sign, an opening bracket, an opening quotation mark, or one of `+ - − ▲ △`.
- The half-width `ｰ` counts as `ー`. Other forms of the listed signs, such as `｡ ､ ＋ －`, don't count, so `残高－1,200` has no place to break after `高`.
- A Chinese or Japanese letter is any character of the Han, Hiragana or Katakana script, so `々` and `〇` count. Brackets may be narrow or wide. The straight quotes `"` and `'` neither open nor close, and nor do `<` and `>`.
- A word that's wider than its cell is cut between characters, with no hyphen.
- Indentation stays on a wrapped line's first part if the first word fits after it, and is otherwise dropped.

### Widths
- A wrapping cell needs room for its widest character other than a space, and a truncated one for its text or the ellipsis, whichever is narrower. A span counts the gaps that it covers toward all that it needs or asks for.
- In the round that keeps words whole, each word asks for its width, and a line's first word for its indentation too, even if that's one space. No word takes a column past its `preferred_width`.
- A word that can't be whole at any choice of widths that meets the minimums and `max_width` asks for no more than its cell's fair share, though the cell's other words still ask for all of theirs. The share is `max_width` times the number of columns that the cell covers, divided by the table's number of columns, rounded down. A word that fits only without its indentation can be whole, so it asks for both.
- What a span's words lack is shared among its columns by weight. If that leaves no room for some word with its indentation, and other widths have room for all, the round gives the narrowest of those, with each boundary as far left as it can be.
- What a span lacks of its longest line is shared by weight among its columns that have no `preferred_width`. If they all have one, or there's too little room for whole words, what it lacks of its minimum goes to its last column.
- A column of weight 0 comes after the others in each round, so its words still come before their preferences. Where columns have an equal right to a unit of width, the leftmost gets it.

### Decimals
- A number's whole part is a run of digits, and goes on past only these, so `1,20,000` and `1 200` are each one number, while `120±15`, `12:30` and `120 15` are each two:
  - One of `, . ' ’ _ ，`, U+060C or U+066C that isn't the decimal mark, if at least two digits follow it.
  - One space, if exactly three digits follow it. That's any of Unicode's whitespace, which has the no-break spaces but not the zero-width one.
- A mark that follows a digit is that number's, even with no digit after it, as in `Q1: 12.`.
- A mark that has digits only after it is their number's, as in `.85 0.03`, unless it ends an abbreviation, as in `Rs.5` and `S/.5`, or the whole part after it has a mark of its own, as in `₹.75.00`. A last dot with no digit after it isn't such a mark, so `p = .05.` and `₹.75.` line up on their first dot.

### Spans and borders
- The functions of the places that a span covers aren't called. If a span wants more height, its last row grows.
- A spanning cell takes its overflow and decimal mark from its first column. Its numbers line up with those that span the same columns.
- Where a wide horizontal stroke can't fill a rule exactly, hyphens make up the rest, or spaces if the measure doesn't make a hyphen 1 wide.
- A measure has to give usable widths for the style's glyphs and the ellipsis, even those that a table doesn't draw.
- A table with no columns, or with neither rows nor a header, has no lines and no pages, and is never refused.

### Pages
- Wrapping, truncation, decimal alignment and each row's height are settled once for the whole table. What's split goes on where it left off.
- A page of rows has at least one line of a row, and junctions that suit the cells on that page.
- Of the places within its height, a page ends at the last one of the first kind that has any:
  1. After the table's last row, or between two rows that are neither kept together nor joined by a span.
  2. Between two rows that aren't kept together.
  3. Between any two rows.
  4. Between two lines of one row.
- The run in rule 10 is all the rows between two places of the first kind. If it's too tall for a page, a span inside it may be split although that span alone would fit.
- Two rows are kept together if either asks for it. Keeping with a row that doesn't exist means nothing.
- A place between two rows comes before any rule there, and a row that starts a page loses its rule. If a span has text on that rule's line, the line stays as the row's first, with spaces in place of the rule, so it may be all that a page shows of the row. An empty line of a span isn't text, but a line with any character is, even an invisible one.
- A span that goes on from an earlier page doesn't make the row where it began one of this page's rows.
- A header with no rows needs just its unpaged height and any label's line.
- The unpaged table's failures come first, then `TooShort`, then a `BadMeasure` for a character of any label, and last `NoRoomForLabel`.

### Labels
- A label comes straight below the frame, or the last row if there's no frame, and ends at the table's right edge, with no border or padding. An empty one is a line of spaces.
- Its line counts toward the height, so pages end where they would with no label and a height of one less.
- Each line break in a label, with CR LF as one, becomes one space. Then it's cleaned as a cell's line is, and only then does it have to fit.
