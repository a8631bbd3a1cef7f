# Reviews

## 2027-01-06, at 5a8d25a
I found one bug, in decimal alignment, and none in pages or labels.

### What I tried
All of it went through a caller in a project of its own.
- 20,000 random tables with spans, groups, rules, kept rows and awkward Unicode, under four measures, each unpaged, paged and labeled. None panicked or lost a line to paging. Each label that wasn't truncated had its own numbers, and labeled pages ended where unlabeled ones do at a height of one less. Each reported width or height worked, and one less didn't. Lines were equally wide under the three measures that I checked that for.
- Widths and heights at the ends of Int's range, a table 0 wide, and labels that are empty or hold controls, line breaks or a lone accent.
- Cells of 300,000 spaces, accents, joiners, separators and the like. Each took about 0.1 s or less.
- Decimal cells with ranges, tolerances, percentages and footnotes, and the gaps that README.md and NOTES.md name.

### Bug: two whole numbers with one sign between them line up on the second
**Input.** One `:decimal` column, with default settings, and the rows `120±15`, `98.5±0.5` and `7.25`, as a test runner's report might have.

**The right answer** is on the left. README.md and NOTES.md say that a line with several numbers "lines up on the first that has a mark, or else on the first", so `120` should end where `98` and `7` do. **The program** gave the one on the right, where `15` is lined up and `120` stands in the place of thousands.
```text
┌───────────┐  ┌──────────────┐
│ 120±15    │  │ 120±15       │
│  98.5±0.5 │  │     98.5±0.5 │
│   7.25    │  │      7.25    │
└───────────┘  └──────────────┘
```
`10-20`, `100～200`, `1,200(15%)`, `1,200（15%）` and the footnoted `1,200[1]` also line up on their second number. `120 ± 5`, `1,200 (15%)` and `10.5-20.5` line up on their first.

### For the owner to decide
The documents allow each of these, but each could mislead a reader.
1. **A truncated label can show part of the page count.** With a `:decimal` column `Amount`, 120 rows of `1,200.50`, a height of 6 and the label `Page N of M`, the first page ends with `Page 1 of 1…` and the last with `Page 120 of…`. No page says that there are 120, which is what the label is for, and the caller isn't told. This is the open question in NOTES.md. A decimal cell's number is refused rather than cut for much the same reason.
2. **Spans that share only some columns can have words cut although there's room.** Take three default columns. In one row `Reconciliation` spans the first two, before `x`, and in the next `Administration` spans the last two, after `y`. A `max_width` of 26 gives `Administratio` and `n`. Yet both words fit in 22, as a `min_width` of 10 on the middle column shows.
3. **A total that spans columns doesn't line up with the amounts above it.** Under `Rent` `1,200.5` and `Tea` `3.75`, a `:decimal` span of both columns, `Total 1,204`, has its `04` below the `75`.
4. **An amount after a full-width minus can be cut although it would fit.** In a wrapping column 7 wide, `残高－1,200` gives `残`, `高－1,2` and `00`. With `-`, it gives `残高` and `-1,200`.
5. **A page's `rows` can name a row whose own text is all on the next page.** Let `"a\nb\nc"` span two rows, beside `1.00` and `2.00`, with a rule between them and no header. At a height of 3, the second page has rows 1 to 1 and shows only `b`, so a balance worked out from `rows` would include `2.00` a page early. This takes a page with room for just one line.

## 2027-01-06, at 3306b93
This review looked where the one above didn't. I found one more small bug in decimal alignment, and none in widths, the built-in measure or speed. The code hasn't changed between the two, so the bug above stands too.

### What I tried
All of it went through a caller in a project of its own.
- 3,000 tables of known words, with column spans, minimums and weights from 0 to 2^32 - 1, each at every `max_width` from 1 to past its natural width (156,761 calls). No letter was lost. One more unit of width never cut a new word or made a table taller, and enough width gave the same table as no limit. Where spans were nested or apart, no word was cut if any choice of widths could have kept them all whole.
- Each of Unicode 14's 144,762 characters and controls, alone, between letters, wrapped, truncated and inside a number, with the lines measured by glibc's `wcwidth`. None panicked or was refused. Only 146 rare signs gave uneven lines, such as `☰` and U+0600, and six emoji modifiers after a digit. The spec leaves such disagreements to the user's own measure.
- Decimal cells with a leading mark, a currency's dot, a comma as the mark, fractions, exponents and full-width digits.
- Decimal cells of 600,000 dots, slashes, conjuncts and the like, 100,000 grouped columns, and a span of 100,000 rows in pages of 5 lines. Each took under 0.3 s. A thousand nested spans with huge weights took 2.2 s.
- Rows that are borrowed text, optionals, tuples, and a `unique` type.

### Bug: a number that begins with its mark is passed over if another follows after one space
**Input.** One `:decimal` column, with default settings, and the rows `.85 0.03`, `1.20 0.05` and `10.25`, as a report of values and their errors might have.

**The right answer** is on the left. README.md and NOTES.md say that a line with several numbers "lines up on the first that has a mark", which is `.85`. NOTES.md excepts a dot whose digits "have a mark of their own", but the second dot is `0.03`'s, since `85 0` isn't a way to group one number's digits. **The program** gave the one on the right, where `0.03` is lined up with `1.20`.
```text
┌────────────┐  ┌───────────────┐
│   .85 0.03 │  │ .85 0.03      │
│  1.20 0.05 │  │     1.20 0.05 │
│ 10.25      │  │    10.25      │
└────────────┘  └───────────────┘
```
`-.85 0.03` and `.85,0.03` do the same, and so does `,5 1,25` where the mark is a comma. `.85, 0.03`, `.85 (0.03)` and `.85 .03` line up on their first, as does `.85 0.03` with two spaces.

### For the owner to decide
The documents allow each of these, but each could mislead a reader.
1. **One long word can empty a truncated column, and still be cut.** Put `Acme Trading` in a `:truncate` column with a `preferred_width` of 12 and a `weight` of 5, and `https://example.com/receipts/2027/01/0f3a9c27d41b4e6a8c55e1b7.pdf` in a default one. At a `max_width` of 60, the name is just `…`, and the address takes two lines. With a `min_width` of 12, the name is whole and the address still takes two. A wrapping column of weight 0 fares alike, with `2027-01-06` on ten lines.
2. **A whole amount after `₹.` is lined up as a fraction.** `₹.1,200.50` and `Rs.1,200` line up as twelve hundred, but `₹.1,200` in the same column has all its digits to the right of the marks. So do `₨.1,200` and `₹.500/-`. The same rule is what gets `$.50` right.
3. **An amount after `・`, `／` or `～` can be cut although it would fit,** as after the full-width minus above. In a wrapping column 8 wide, `1,200円／1,500円` gives `1,200`, `円／1,50` and `0円`.
4. **A heading kept with a very tall row gets a page to itself.** Under a header, take the rows `Rent`, then `Costs` kept with the `:next`, then one of six lines. At a height of 9 that's four pages: `Rent` alone, `Costs` alone, five lines, and one. The tall row is split anyway, so it could have begun under its heading.
5. **Groups with no titles leave an empty row in the header,** with a rule above and below it.
