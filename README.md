# texttable
A Stet package that renders rows of any type as a text table. It has spans, multi-line cells, decimal alignment, borders, negotiated column widths and pages, and every line that it returns is equally wide.

Add it to your project with `stet add PATH/TO/THIS/FOLDER local/texttable`. Then give each column a named function that turns a row into text:

```stet
import local/texttable { Column, Table }

data Sale { item: Text, price: Text }

fn item(sale: Sale) -> Text { sale.item }
fn price(sale: Sale) -> Text { sale.price }

fn main() {
  sales = [
    Sale { item: "Crème brûlée for the whole office", price: "1,204.5" },
    Sale { item: "抹茶", price: "3.75" },
  ]

  receipt = Table<Sale> {
    columns: [
      Column { title: "Item", text: item },
      Column { title: "Price", text: price, align: :decimal },
    ],
    max_width: 32,
  }

  for line in receipt.render(sales) { Console.print(line) }
}
```
```text
┌───────────────────┬──────────┐
│ Item              │    Price │
├───────────────────┼──────────┤
│ Crème brûlée for  │ 1,204.5  │
│ the whole office  │          │
│ 抹茶              │     3.75 │
└───────────────────┴──────────┘
```

demo/main.stet prints an accounting statement with spans, grouped headings and a total. Build it with `stet build demo/main.stet -o tmp/demo`, and try `tmp/demo 50`.

## Pages
`render_pages` also takes a height in lines. Each page is a complete table with the whole header, and the columns are the same on all of them. A page has its `lines`, and in `rows` the indexes, from 0, of the `first` and the `last` row that it shows any of. Set `page_label` to put a page number under each.

```stet
import local/texttable { Column, Keep, Table }

type Usd = Decimal(2)
data Entry { item: Text, amount: Usd, is_total: Bool = false }

fn item(entry: Entry) -> Text { entry.item }
fn amount(entry: Entry) -> Text { entry.amount.text().with_commas() }
fn is_total(entry: Entry) -> Bool { entry.is_total }
fn page_of(number: Int, count: Int) -> Text { "Page {number} of {count}" }

fn keep(entry: Entry) -> Keep {
  if entry.is_total { :previous } else { :neither }
}

fn main() {
  entries = [
    Entry { item: "Rent", amount: 1200.5 },
    Entry { item: "Tea", amount: 3.75 },
    Entry { item: "Ink", amount: 12 },
    Entry { item: "Total", amount: 1216.25, is_total: true },
  ]

  statement = Table<Entry> {
    columns: [
      Column { title: "Item", text: item },
      Column { title: "Amount", text: amount, align: :decimal },
    ],
    has_rule_above: is_total,
    keep_with: keep,
    page_label: page_of,
  }

  var balance: Usd = 0, counted = 0
  for page in statement.render_pages(entries, 8) {
    for line in page.lines { Console.print(line) }
    if page.rows is some(rows) and rows.last < entries.size - 1 {
      balance += entries[counted..rows.last + 1].sum(entry => entry.amount)
      counted = rows.last + 1
      Console.print("Carried forward: {balance.text().with_commas()}")
    }
  }
}
```
```text
┌───────┬──────────┐
│ Item  │   Amount │
├───────┼──────────┤
│ Rent  │ 1,200.50 │
│ Tea   │     3.75 │
└───────┴──────────┘
         Page 1 of 2
Carried forward: 1,204.25
┌───────┬──────────┐
│ Item  │   Amount │
├───────┼──────────┤
│ Ink   │    12.00 │
├───────┼──────────┤
│ Total │ 1,216.25 │
└───────┴──────────┘
         Page 2 of 2
```

A page takes as many rows as it can without parting any that are kept together or joined by a span. If it has no such place to end, it splits a span, or failing that parts rows that are kept together, or failing that splits a row. What's split goes on where it left off, so a split row is the `last` of one page and the `first` of the next, and the example takes care to count it once. A row that starts a page loses the rule above it, and short pages aren't padded. NOTES.md has the rules in full.

A header with no rows gives one page, whose `rows` is none, and a table with no lines gives no pages.

A label is the last of its page's `lines`, even if it's empty, and counts toward the height. It ends at the table's right edge. Each line break in it becomes a space, and then it's cleaned as a cell's text is. It's never truncated and never widens the table, so if any label is too wide, the pages are refused. To make room under a narrow table, give a column a `min_width`.

## Settings
| Column | Default | Meaning |
|-|-|-|
| `text` | | A function from a row to the cell's text. It can carry arguments, as in `amount(_, "USD")`. |
| `title` | `""` | The column's heading. A table with no titles or groups has no header. |
| `group` | `""` | A heading above the titles, shared by neighboring columns that have the same one. |
| `span` | none | A function from a row to a `Span { rows, columns, align }`. |
| `align` | `:left` | Or `:right`, `:center` or `:decimal`. |
| `decimal_mark` | `'.'` | What `:decimal` lines up. |
| `overflow` | `:wrap` | Or `:truncate`, which ends a cut line with an ellipsis. |
| `min_width` | 0 | The least width for the column's text. |
| `preferred_width` | none | The width that it gets if there's room. With none, that's its longest line's. |
| `weight` | 1 | Its share of the width that's handed out. With 0, it comes after the others in each round (see Widths). |

| Table | Default | Meaning |
|-|-|-|
| `columns` | | The columns, from left to right. |
| `max_width` | none | The most that a line may take, borders included. |
| `should_fill` | false | Whether to widen the table to exactly `max_width`. For no limit, leave that as none, since filling a huge one panics or runs out of memory. |
| `border` | `:single` | Or `:rounded`, `:heavy`, `:double`, `:ascii`, `:plain` (rules only) or `:blank`. |
| `padding` | 1 | The spaces between text and each border beside it. |
| `ellipsis` | `:single` | `…`, or `:dots` for `...`, or `:tilde` for `~`. |
| `has_rule_above` | none | A function that says which rows have a rule above them. |
| `keep_with` | none | A function that says whether a row should share a page with the `:next` row, the `:previous` one, `:both` or `:neither`, which is the default. `render` ignores it. |
| `page_label` | none | A function from a page's number, from 1, and the number of pages to the text under that page. `render` ignores it. |
| `measure` | `display_width` | A function from one character, with its accents, to its width. |

`render` returns the lines, without line endings, or fails with one of these:
- `TooNarrow { needed, available }` if the minimums can't fit. A `max_width` of `needed` is the least that works.
- `BadSpan { row, column, problem }` if a span is empty, leaves the table or overlaps another. The indexes start at 0.
- `BadMeasure { character, width }` if your measure gives a negative width, one of 2^32 or more, or anything but 1 for a space.

`render_pages` has the same failures, and after them `TooShort { needed, available }`, if the height can't hold the frame, the header with its rule, one line of a row and any label. A height of `needed` is the least that isn't too short. Labels are made last, and can fail with a `BadMeasure` of their own, or after that with `NoRoomForLabel { needed, available }` if any is wider than the table. There `needed` is the widest label's width, and `available` is the table's own.

## How it behaves
**Widths.** A column's minimum is its `min_width`, or more if its cells need it for their widest character, their ellipsis or their numbers. Each column starts there, and the remaining width is handed out by weight, in rounds: first so that words needn't be cut, then up to the preferences, and then to fill the table if you asked.

A word that can be whole comes before its neighbors' preferences, even if that leaves one of them just an ellipsis. A `min_width` protects a column from that, and the table is refused if it can't be met. Some words, such as a long URL, can't be whole at any choice of widths that meets the minimums and `max_width`. In the first round, such a word asks for no more than its cell's fair share: `max_width` times the number of columns that the cell covers, divided by the table's number of columns, rounded down. Other words, even in the same cell, ask for their whole width, as far as any `preferred_width` of their own columns allows.

**Wrapping.** A line breaks at whitespace, after a zero-width space, before a Chinese or Japanese letter, and between such a letter and a word or a number that follows it. Closing punctuation stays with the letter, and a sign or an opening bracket with what follows, so `合計：-1,200円` can break on either side of `計：` and before `円`. The text between two such places is cut only if it's wider than its cell, and indentation is dropped if the first word doesn't fit after it. This is a simple rule, and not all of Unicode's line breaking: it doesn't break after a hyphen, for example, and a line may begin with a small kana. NOTES.md has it in full.

**Spans.** A span reaches down and to the right. The functions of the places that it covers aren't called. If it wants more width than its columns have, those with no `preferred_width` share the rest by weight. Where spans overlap and those shares would cut a word, the columns that they have in common get more, if that keeps every word whole. If a span wants more height, its last row grows.

**Decimals.** In a `:decimal` cell, a line with a digit lines up on its mark, or on the end of its first number if it has no mark, so `(1,200)`, `5%` and `3.25` all agree. Such a line is never wrapped or truncated, so give a note that has digits in it another `align` through its `Span`. Other lines are aligned right.

A line with several numbers lines up on the first that has a mark, or else on the first. So `1,200 (5.5%)` lines up on `5.5`, and the percentage belongs in a column of its own. A number's whole part is a run of digits, and goes on past only these:
- One of `, . ' ’ _ ，`, U+060C or U+066C that isn't the decimal mark, if at least two digits follow it.
- One space of any kind, no-break ones included, if exactly three digits follow it.

So `1,20,000` and `1 200` are each one number, while `120±15`, `12:30` and `120 15` are each two. A mark that has no digit before it is a number's own, as in `.85 0.03`, unless it ends an abbreviation, as in `Rs.5`, or the whole part after it has a mark and a fraction, as in `₹.1,200.50`. Text can't always say where a number ends, so the rule has its limits: `.85 120.50` lines up on its second dot, and `₹.1,200` is read as a fraction, as `$.50` is.

**Measures.** The built-in one makes Chinese, Japanese, Korean and emoji 2 wide, and combining marks 0. A line is as wide as the sum of its characters. Your own measure also applies to the borders and the ellipsis, which some terminals draw wide:

```stet
fn east_asian(character: Str) -> Int {
  is_wide = character.chars.all(c => c is '…' | '─'..='╿')
  if is_wide { 2 } else { texttable.display_width(character) }
}
```

**Control characters.** A line break of any kind starts a line, and a tab is four spaces. Other controls are shown and not obeyed, as `␛` or `�`, so a cell can't command the terminal, and can't hold color codes. Right-to-left letters and the invisible direction marks (U+200E, U+200F and U+061C) are left as they are, so a viewer that reorders text may swap the columns beside them.

**Size.** A million rows of four wrapped or truncated columns took about 5 seconds and 1.3 GB, and 20 rows of 100,000 columns about a second. Pages of 60 lines take about as long, even if all the rows are kept together. Each page draws its own frame and header, so with one row to a page it took nearly three times as long.

## What's proved and what's tested
These are proved for any measure, of every call that returns or is refused. "Where the proofs stop", below, applies to all of them.

Widths:
- **The lines that `render` returns are equally wide.** They're within `max_width`, and exactly that wide with `should_fill`. A table with columns has at least as many lines as rows, and one more if it has a header.
- **Column boundaries line up.** Wherever no span covers a boundary, each line has an upright stroke or a junction there, with the same width of text before it.
- Every column gets its `min_width`, and every cell the least width that it needs, counting the gaps that it spans. A wrapped cell needs room for its widest character other than a space, and a truncated one for its text or the ellipsis, whichever is narrower. A decimal cell also needs room for its numbers.
- A table is refused as too narrow just when those minimums can't fit, and the width that it reports is the least at which they can.
- A column is narrower than its preference only if the table takes all of `max_width`. It's wider than its `preferred_width` only to meet a minimum, to fill the table or under a span.
- If no column has a `preferred_width`, and any choice of widths that meets the minimums and `max_width` gives each cell the room that its words ask for, the widths that are chosen do too. Working out what a cell's words ask for, including which can't be whole and their fair share, is only tested.

Cells:
- A line that fits its cell is never wrapped or truncated.
- Wrapping loses nothing but spaces, repeats nothing and keeps the order, and each line that it makes fits the cell.
- A wrapped line ends inside a word only if no place to break was found in it, and the next character wouldn't fit. Finding those places is only tested.
- Truncating keeps as many whole characters as leave room for the ellipsis, less any spaces at their end, and adds the ellipsis.
- A cell keeps all of its wrapped or truncated lines, in order.
- No two cells overlap.

Pages:
- **No page that `render_pages` returns is taller than you allowed,** and the lines of all its pages are equally wide, under the same limits as `render`'s. Column boundaries are in the same places on every page. Only a table with no cells has no pages.
- A height is refused just when it can't hold the frame, the header, one line of a row if there are rows, and any label. The height that's reported is the least that can.
- Each line of the rows is given to exactly one page, in order, except for a rule with no text on it that would start a page. Finding which rules have no text is only tested.
- Each place where a page could end has a rank, and a page ends at the last of the best-ranked places within its height. The ranks are meant to split a row, or a run of rows, only if it wouldn't fit on a page of its own. That each place gets the right rank is only tested.
- **With a `page_label`, each page ends with exactly one more line, made from what your function returns for that page's number and the true number of pages.** The label is whole, and aligned right. `NoRoomForLabel` is reported only if a label is wider than the table, and gives the widest one's width. With no label, no line is added or left free.

Where the proofs stop:
- They start from a cell's or a label's text after its line breaks, tabs and controls have been cleaned. That cleaning keeps the rest of your text, such as a page's number, is only tested.
- They allow any text as the ellipsis, even an empty one. That it's the one you chose, so that a cut always shows, is only tested.
- To a proof, a line's width is the sum of what your measure gives for some way of cutting it into pieces. That the pieces are its characters, each with its accents, is only tested. So are the built-in measure, and which characters count as spaces.
- They take the cells as they've been placed. That each is where its `Span` or its group says, with its column's text and settings, is only tested.
- The rules in bold, the pages' width and `min_width` are proved of the finished table. Most others are proved of one step, such as wrapping, and that each step's answer is handed on to the next is only tested.
- They don't say that a cell's lines are all drawn, in order and aligned, or which junction is drawn. Those are only tested, as are that a wrapped line takes as many words as fit, the width that's given to keep words whole beside a `preferred_width` or with no `max_width`, weights, and rules above rows.
- That a page shows the header and its rows' text just as the unpaged table does, and its row indexes, are only tested.
- Finding a cell's numbers, lining up their marks and working out the room that they need are only tested.
- When `BadSpan` and `BadMeasure` are reported is only tested, and so is which failure comes first.
- They don't rule out a panic. That a line's characters make up all of it, that cells are placed from the top down, that a label is one line, and that each line fits its cell as it's drawn, are checked on every call.

The tests generate tables of awkward text, with spans, groups and rules, in all seven border styles and under four measures. They read the output back, and compare it with a separate model of the least width, the preferences and each cell's text. They compare where lines break, in Chinese, Japanese and other text, with another model, and each page's rows, text, junctions and label with a third. Tables of known words are compared, at many widths, with a model of the room that their words need. The tests also generate amounts in five locales, numbers with all kinds of signs between them, bad spans, and widths and weights of any size. A script builds the two examples above in a project of its own.
