# texttable
texttable is a Stet package that turns rows of any type into a text table, such as an account statement or a test report. It fits the table to the width that you allow, and can split it into pages. Cells can span rows and columns, hold several lines and line up on a decimal mark. Every line that it returns is equally wide, even with accents, emoji or Chinese in it.

## Rendering a table
Add the package with `stet add PATH/TO/THIS/FOLDER local/texttable`. Give each column a named function that turns a row into text, and call `render`. It returns the lines, without line endings.

```stet
import local/texttable { Column, Table }

data Sale { item: Text, price: Text }

fn item(sale: Sale) -> Text { sale.item }
fn price(sale: Sale) -> Text { sale.price }

fn main() {
  sales = [
    Sale { item: "Crème brûlée for the whole office", price: "1,204.5" },
    Sale { item: "抹茶", price: "3.75" },
  ]

  receipt = Table<Sale> {
    columns: [
      Column { title: "Item", text: item },
      Column { title: "Price", text: price, align: :decimal },
    ],
    max_width: 32,
  }

  for line in receipt.render(sales) { Console.print(line) }
}
```
```text
┌───────────────────┬──────────┐
│ Item              │    Price │
├───────────────────┼──────────┤
│ Crème brûlée for  │ 1,204.5  │
│ the whole office  │          │
│ 抹茶              │     3.75 │
└───────────────────┴──────────┘
```

For spans, grouped headings and a total, see demo/main.stet. Build it with `stet build demo/main.stet -o tmp/demo`, and try `tmp/demo 50`.

## Rendering pages
`render_pages` also takes a height in lines. Each page is a complete table with the whole header, and the columns are the same on all of them. A page has its `lines`, and its `rows` give the indexes, from 0, of the `first` and the `last` row that it shows any of.

This statement keeps its total with the row before it, and numbers its pages. A row that's too tall for one page is the `last` of one and the `first` of the next, so the balance takes care to count each row once.

```stet
import local/texttable { Column, Keep, Table }

type Usd = Decimal(2)
data Entry { item: Text, amount: Usd, is_total: Bool = false }

fn item(entry: Entry) -> Text { entry.item }
fn amount(entry: Entry) -> Text { entry.amount.text().with_commas() }
fn is_total(entry: Entry) -> Bool { entry.is_total }
fn page_of(number: Int, count: Int) -> Text { "Page {number} of {count}" }

fn keep(entry: Entry) -> Keep {
  if entry.is_total { :previous } else { :neither }
}

fn main() {
  entries = [
    Entry { item: "Rent", amount: 1200.5 },
    Entry { item: "Tea", amount: 3.75 },
    Entry { item: "Ink", amount: 12 },
    Entry { item: "Total", amount: 1216.25, is_total: true },
  ]

  statement = Table<Entry> {
    columns: [
      Column { title: "Item", text: item },
      Column { title: "Amount", text: amount, align: :decimal },
    ],
    has_rule_above: is_total,
    keep_with: keep,
    page_label: page_of,
  }

  var balance: Usd = 0, counted = 0
  for page in statement.render_pages(entries, 8) {
    for line in page.lines { Console.print(line) }
    if page.rows is some(rows) and rows.last < entries.size - 1 {
      balance += entries[counted..rows.last + 1].sum(entry => entry.amount)
      counted = rows.last + 1
      Console.print("Carried forward: {balance.text().with_commas()}")
    }
  }
}
```
```text
┌───────┬──────────┐
│ Item  │   Amount │
├───────┼──────────┤
│ Rent  │ 1,200.50 │
│ Tea   │     3.75 │
└───────┴──────────┘
         Page 1 of 2
Carried forward: 1,204.25
┌───────┬──────────┐
│ Item  │   Amount │
├───────┼──────────┤
│ Ink   │    12.00 │
├───────┼──────────┤
│ Total │ 1,216.25 │
└───────┴──────────┘
         Page 2 of 2
```

## Settings
| Column | Default | Meaning |
|-|-|-|
| `text` | | A function from a row to the cell's text. It can carry arguments, as in `amount(_, "USD")`. |
| `title` | `""` | The column's heading. A table with no titles or groups has no header. |
| `group` | `""` | A heading above the titles, shared by neighboring columns that have the same one. |
| `span` | none | A function from a row to a `Span { rows, columns, align }`, which reaches down and to the right. |
| `align` | `:left` | Or `:right`, `:center` or `:decimal`. |
| `decimal_mark` | `'.'` | What `:decimal` lines up. |
| `overflow` | `:wrap` | Or `:truncate`, which ends a cut line with an ellipsis. |
| `min_width` | 0 | The least width for the column's text. |
| `preferred_width` | none | The width that it gets if there's room. With none, that's its longest line's. |
| `weight` | 1 | Its share of the width that's handed out. With 0, it comes after the others. |

| Table | Default | Meaning |
|-|-|-|
| `columns` | | The columns, from left to right. |
| `max_width` | none | The most that a line may take, borders included. |
| `should_fill` | false | Whether to widen the table to exactly `max_width`, if it has one. |
| `border` | `:single` | Or `:rounded`, `:heavy`, `:double`, `:ascii`, `:plain` (rules only) or `:blank`. |
| `padding` | 1 | The spaces between text and each border beside it. |
| `ellipsis` | `:single` | `…`, or `:dots` for `...`, or `:tilde` for `~`. |
| `has_rule_above` | none | A function that says which rows have a rule above them. |
| `keep_with` | none | A function that says whether a row shares a page with the `:next`, the `:previous`, `:both` or `:neither`. `render` ignores it. |
| `page_label` | none | A function from a page's number, from 1, and the number of pages to the text under that page. `render` ignores it. |
| `measure` | `display_width` | A function from one character, with its accents, to its width. |

## When a table is refused
Both calls can fail in the first three ways, and `render_pages` in the last two as well.
- `TooNarrow { needed, available }` means that the columns' minimums can't fit. A `max_width` of `needed` is the least that works.
- `BadSpan { row, column, problem }` means that a span is empty, leaves the table or overlaps another. The indexes start at 0.
- `BadMeasure { character, width }` means that your measure gave a negative width, one of 2^32 or more, or anything but 1 for a space.
- `TooShort { needed, available }` means that a page can't hold the frame, the header with its rule, one line of a row and any label. A height of `needed` is the least that can.
- `NoRoomForLabel { needed, available }` means that the widest label, which takes `needed`, is wider than the table. A label is never cut and never widens the table, so make room with a `min_width` or `should_fill`.

## What's proved and what's tested
These are proved for any measure, of every call that returns or is refused, within the limits under "Where the proofs stop".
- **Every line is equally wide,** on all pages together. The lines are within `max_width`, and exactly that wide with `should_fill`. Unpaged, a table with columns has at least a line for each row and for its header.
- **An unpaged table's column boundaries line up** wherever no span covers them. They're in those same places on every page, and no two cells overlap.
- Every column gets its `min_width`, and every cell the least width that it needs. A table is too narrow just when those can't fit, and the width that it reports is the least at which they can.
- A column is narrower than its preference only if the table takes all of `max_width`. It's wider than its `preferred_width` only to meet a minimum, to fill the table or under a span.
- If no column has a `preferred_width`, and any widths that meet the minimums and `max_width` give words the room that they ask for, the chosen widths do too.
- A line that fits its cell is never cut, and a cell keeps all its lines in order. Wrapping loses nothing but spaces, repeats nothing, and makes lines that fit. It cuts a word only if it found no place to break, and the next character wouldn't fit. Truncating keeps as many whole characters as leave room for the ellipsis, less any spaces at their end, and adds it.
- **No page is taller than you allowed,** and only a table with no cells has no pages. A height is refused just when it's too short, and the one that's reported is the least that isn't.
- Each line of the rows goes to exactly one page, in order, except for a rule with no text on it that would start one. A page ends at the last of the best-ranked places within its height.
- **With a `page_label`, each page ends with one more line, which is the whole label for its number and the true number of pages,** aligned right. `NoRoomForLabel` comes only if a label is too wide, and reports the widest. With no label, no line is added or left free.

The rest is only tested. The tests generate tables of awkward text, in every border style and under four measures, and read the output back. They compare it with separate models of widths, text, line breaks, words and pages. They also generate amounts in five locales, bad spans, and widths and weights of any size. A script runs this page's examples in a project of their own.

## Fine print
NOTES.md has the exact rules behind this section.

### Widths
A column's minimum is its `min_width`, or more if its cells need that for their numbers, for their widest character if they wrap, or for the ellipsis if they're truncated. Each column starts there, and the rest of the width is handed out by weight in three rounds. The first keeps words whole, the second reaches the preferences, and the third fills the table if you asked.

So a word that can be whole comes before its neighbors' preferences, even if that leaves one of them just an ellipsis. A `min_width` protects a column from that. A word that can't be whole at any widths, such as a long URL, asks for no more than its cell's fair share of `max_width`.

For no limit, leave `max_width` as none, since filling a huge one panics or runs out of memory.

### Wrapping
A line breaks at whitespace, after a zero-width space, and around Chinese and Japanese letters. A word is cut only if it's wider than its cell. This isn't all of Unicode's line breaking, so a line doesn't break after a hyphen, and may begin with a small kana.

### Decimals
In a `:decimal` cell, a line with a digit lines up on its mark, or on the end of its first number if it has none, so `(1,200)`, `5%` and `3.25` all agree. Other lines are aligned right. A line with a digit is never wrapped or truncated, so give a note that has digits another `align` through its `Span`.

A line with several numbers lines up on the first that has a mark. So `1,200 (5.5%)` lines up on `5.5`, and the percentage belongs in a column of its own. Text can't always say where a number ends: `.85 120.50` lines up on its second dot, and `₹.1,200` is read as a fraction, as `$.50` is.

### Pages
A page takes as many rows as it can without parting any that are kept together or joined by a span. If it has no such place to end, it splits a span, or failing that parts rows that are kept together, or failing that splits a row. Short pages aren't padded. A header with no rows gives one page, whose `rows` is none.

### Measures and control characters
The built-in measure makes Chinese, Japanese, Korean and emoji 2 wide, and combining marks 0. A line is as wide as the sum of its characters. Terminals disagree, so you can set your own `measure`, which applies to the borders and the ellipsis too. This one is for a terminal that draws those wide:

```stet
fn east_asian(character: Str) -> Int {
  is_wide = character.chars.all(c => c is '…' | '─'..='╿')
  if is_wide { 2 } else { texttable.display_width(character) }
}
```

A line break of any kind starts a line, and a tab is four spaces. Other controls are shown as `␛`, `�` and the like, so a cell can't command the terminal or hold color codes. Right-to-left letters and the direction marks U+200E, U+200F and U+061C are left as they are, so a viewer that reorders text may swap the columns beside them.

### Size
A million rows of four wrapped or truncated columns take about 5 seconds and 1.3 GB, and 20 rows of 100,000 columns about a second. Pages of 60 lines take about as long, even if all the rows are kept together. With one row to a page it takes nearly three times as long, since each page draws its own frame and header.

### Where the proofs stop
The rules in bold and `min_width` are proved of the finished table. Most others are proved of one step, such as wrapping, and that each step's answer is handed on to the next is only tested. So are these jobs:
- **Reading your text.** The proofs start from text that has been cleaned of line breaks, tabs and controls, and don't say that cleaning keeps the rest. They take a line's width as the sum of your measure over some pieces of it. That those pieces are its characters with their accents is only tested, as are the built-in measure, what counts as a space and where a line may break.
- **Placing cells.** The proofs don't say that each cell is where its `Span` or group says, with its column's text and settings. Nor do they cover finding numbers, lining up their marks or the room that they need.
- **Sharing width.** They don't cover weights, what words ask for (including the fair share), or the room that words get beside a `preferred_width` or with no `max_width`.
- **Drawing.** They don't say that a wrapped line takes as many words as fit, that a cell's lines are all drawn in order and aligned, or which junctions and rules are drawn. They allow any ellipsis, even an empty one, so it's only tested that a cut always shows.
- **Paging.** They don't cover which rules have no text, a page's row indexes, or that it shows the header and its rows as the unpaged table does. The ranks are meant to split a row or a run of rows only if it wouldn't fit on a page of its own, but that each place gets the right rank is only tested.
- **Failing.** They don't say when `BadSpan` and `BadMeasure` are reported, or which failure comes first.

The proofs don't rule out a panic. Every call checks that a line's characters make up all of it, that cells are placed from the top down, that a label is one line, and that each line fits its cell as it's drawn.
