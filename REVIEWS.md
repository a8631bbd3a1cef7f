# Reviews

## 2027-01-06, at 5a8d25a
I found one bug, in decimal alignment, and none in pages or labels.

### What I tried
All of it went through a caller in a project of its own.
- 20,000 random tables with spans, groups, rules, kept rows and awkward Unicode, under four measures, each unpaged, paged and labeled. None panicked or lost a line to paging. Each label that wasn't truncated had its own numbers, and labeled pages ended where unlabeled ones do at a height of one less. Each reported width or height worked, and one less didn't. Lines were equally wide under the three measures that I checked that for.
- Widths and heights at the ends of Int's range, a table 0 wide, and labels that are empty or hold controls, line breaks or a lone accent.
- Cells of 300,000 spaces, accents, joiners, separators and the like. Each took about 0.1 s or less.
- Decimal cells with ranges, tolerances, percentages and footnotes, and the gaps that README.md and NOTES.md name.

### Bug: two whole numbers with one sign between them line up on the second
**Input.** One `:decimal` column, with default settings, and the rows `120±15`, `98.5±0.5` and `7.25`, as a test runner's report might have.

**The right answer** is on the left. README.md and NOTES.md say that a line with several numbers "lines up on the first that has a mark, or else on the first", so `120` should end where `98` and `7` do. **The program** gave the one on the right, where `15` is lined up and `120` stands in the place of thousands.
```text
┌───────────┐  ┌──────────────┐
│ 120±15    │  │ 120±15       │
│  98.5±0.5 │  │     98.5±0.5 │
│   7.25    │  │      7.25    │
└───────────┘  └──────────────┘
```
`10-20`, `100～200`, `1,200(15%)`, `1,200（15%）` and the footnoted `1,200[1]` also line up on their second number. `120 ± 5`, `1,200 (15%)` and `10.5-20.5` line up on their first.

### For the owner to decide
The documents allow each of these, but each could mislead a reader.
1. **A truncated label can show part of the page count.** With a `:decimal` column `Amount`, 120 rows of `1,200.50`, a height of 6 and the label `Page N of M`, the first page ends with `Page 1 of 1…` and the last with `Page 120 of…`. No page says that there are 120, which is what the label is for, and the caller isn't told. This is the open question in NOTES.md. A decimal cell's number is refused rather than cut for much the same reason.
2. **Spans that share only some columns can have words cut although there's room.** Take three default columns. In one row `Reconciliation` spans the first two, before `x`, and in the next `Administration` spans the last two, after `y`. A `max_width` of 26 gives `Administratio` and `n`. Yet both words fit in 22, as a `min_width` of 10 on the middle column shows.
3. **A total that spans columns doesn't line up with the amounts above it.** Under `Rent` `1,200.5` and `Tea` `3.75`, a `:decimal` span of both columns, `Total 1,204`, has its `04` below the `75`.
4. **An amount after a full-width minus can be cut although it would fit.** In a wrapping column 7 wide, `残高－1,200` gives `残`, `高－1,2` and `00`. With `-`, it gives `残高` and `-1,200`.
5. **A page's `rows` can name a row whose own text is all on the next page.** Let `"a\nb\nc"` span two rows, beside `1.00` and `2.00`, with a rule between them and no header. At a height of 3, the second page has rows 1 to 1 and shows only `b`, so a balance worked out from `rows` would include `2.00` a page early. This takes a page with room for just one line.
