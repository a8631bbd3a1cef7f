# texttable
A Stet package that renders rows of any type as a text table. It has spans, multi-line cells, decimal alignment, borders and negotiated column widths, and every line that it returns is equally wide.

Add it to your project with `stet add PATH/TO/THIS/FOLDER local/texttable`. Then give each column a named function that turns a row into text:

```stet
import local/texttable { Column, Table }

data Sale { item: Text, price: Text }

fn item(sale: Sale) -> Text { sale.item }
fn price(sale: Sale) -> Text { sale.price }

fn main() {
  sales = [
    Sale { item: "Crème brûlée for the whole office", price: "1,204.5" },
    Sale { item: "抹茶", price: "3.75" },
  ]

  receipt = Table<Sale> {
    columns: [
      Column { title: "Item", text: item },
      Column { title: "Price", text: price, align: :decimal },
    ],
    max_width: 32,
  }

  for line in receipt.render(sales) { Console.print(line) }
}
```
```text
┌───────────────────┬──────────┐
│ Item              │    Price │
├───────────────────┼──────────┤
│ Crème brûlée for  │ 1,204.5  │
│ the whole office  │          │
│ 抹茶              │     3.75 │
└───────────────────┴──────────┘
```

demo/main.stet prints an accounting statement with spans, grouped headings and a total. Build it with `stet build demo/main.stet -o tmp/demo`, and try `tmp/demo 50`.

## Settings
| Column | Default | Meaning |
|-|-|-|
| `text` | | A function from a row to the cell's text. It can carry arguments, as in `amount(_, "USD")`. |
| `title` | `""` | The column's heading. A table with no titles or groups has no header. |
| `group` | `""` | A heading above the titles, shared by neighboring columns that have the same one. |
| `span` | none | A function from a row to a `Span { rows, columns, align }`. |
| `align` | `:left` | Or `:right`, `:center` or `:decimal`. |
| `decimal_mark` | `'.'` | What `:decimal` lines up. |
| `overflow` | `:wrap` | Or `:truncate`, which ends a cut line with an ellipsis. |
| `min_width` | 0 | The least width for the column's text. |
| `preferred_width` | none | The width that it gets if there's room. With none, that's its longest line's. |
| `weight` | 1 | Its share of the width that's handed out. With 0, it gets only what no other column wants. |

| Table | Default | Meaning |
|-|-|-|
| `columns` | | The columns, from left to right. |
| `max_width` | none | The most that a line may take, borders included. |
| `should_fill` | false | Whether to widen the table to exactly `max_width`. |
| `border` | `:single` | Or `:rounded`, `:heavy`, `:double`, `:ascii`, `:plain` (rules only) or `:blank`. |
| `padding` | 1 | The spaces between text and each border beside it. |
| `ellipsis` | `:single` | `…`, or `:dots` for `...`, or `:tilde` for `~`. |
| `has_rule_above` | none | A function that says which rows have a rule above them. |
| `measure` | `display_width` | A function from one character, with its accents, to its width. |

`render` returns the lines, without line endings, or fails with one of these:
- `TooNarrow { needed, available }` if the minimums can't fit. A `max_width` of `needed` is the least that works.
- `BadSpan { row, column, problem }` if a span is empty, leaves the table or overlaps another. The indexes start at 0.
- `BadMeasure { character, width }` if your measure gives a negative width, one of 2^32 or more, or anything but 1 for a space.

## How it behaves
**Widths.** A column's minimum is its `min_width`, or more if its cells need it for their widest character, their ellipsis or their numbers. Each column starts there, and the remaining width is handed out by weight: first so that words needn't be cut, then up to the preferences, and then to fill the table if you asked. Set `min_width` if you'd rather be refused than see a very narrow column.

**Spans.** A span reaches down and to the right. The functions of the places that it covers aren't called. If it wants more width than its columns have, those with no `preferred_width` share the rest by weight. If it wants more height, its last row grows.

**Decimals.** In a `:decimal` cell, a line with a digit lines up on its mark, or on the end of its first number if it has no mark, so `(1,200)`, `5%` and `3.25` all agree. Such a line is never wrapped or truncated, so give a note that has digits in it another `align` through its `Span`. Other lines are aligned right.

**Measures.** The built-in one makes Chinese, Japanese, Korean and emoji 2 wide, and combining marks 0. A line is as wide as the sum of its characters. Your own measure also applies to the borders and the ellipsis, which some terminals draw wide:

```stet
fn east_asian(character: Str) -> Int {
  is_wide = character.chars.all(c => c is '…' | '─'..='╿')
  if is_wide { 2 } else { texttable.display_width(character) }
}
```

**Control characters.** A line break of any kind starts a line, and a tab is four spaces. Other controls are shown and not obeyed, as `␛` or `�`, so cells can hold untrusted text but not color codes.

**Size.** A million rows of four wrapped or truncated columns took about 5 seconds and 1.3 GB.

## What's proved and what's tested
These are proved, given each character's width and what each cell needs:
- The negotiated widths meet every column's and span's minimum. With the borders, they add up to no more than `max_width`, and to exactly that with `should_fill`.
- A table is refused as too narrow just when no widths could meet those minimums, and the width that it reports is the least at which some do.
- Wrapping puts each character, in order, on exactly one line, except for spaces that it drops, and every such line fits its width.
- What truncation keeps leaves room for the ellipsis, and the line ends with that.

The rest is only tested: splitting text into characters with their accents, measuring them, working out what cells and borders need, copying the kept characters into lines, weights and preferences, decimal alignment, placing spans, and drawing. So that **the finished lines are equally wide and their boundaries line up** is tested and not proved. Those tests generate tables of awkward text under four measures, and read the output back.
