// Examples of tables in pages.
import texttable {
  BadMeasure, BadSpan, Column, Keep, Page, RowRange, Span, Table, TooNarrow, TooShort,
}

// `span` is the first column's.
data Entry {
  texts: List<Text>,
  span: Span = Span {},
  is_ruled: Bool = false,
  keep: Keep = :neither,
}

fn text_at(entry: Entry, at: Size) -> Text { entry.texts[at] }
fn span_of(entry: Entry) -> Span { entry.span }
fn is_ruled(entry: Entry) -> Bool { entry.is_ruled }
fn keep_of(entry: Entry) -> Keep { entry.keep }

fn sheet_of(titles: [Str]) -> Table<Entry> {
  var columns =
    List.filled_by(titles.size, at => Column<Entry> { title: titles[at], text: text_at(_, at) })

  columns[0].span = span_of
  Table { columns, has_rule_above: is_ruled }
}

fn statement() -> Table<Entry> {
  var sheet = sheet_of(["Item", "Amount"])
  sheet.columns[1].align = :decimal
  sheet
}

fn entries() -> List<Entry> {
  [
    Entry { texts: ["Rent", "1,200.5"] },
    Entry { texts: ["Tea", "3.75"] },
    Entry { texts: ["Ink", "12"] },
    Entry { texts: ["Total", "1,216.25"], is_ruled: true },
  ]
}

fn ranges(pages: [Page]) -> List<(Int, Int)> {
  pages.map(page => {
    rows = page.rows else panic("a page has no rows")
    (rows.first, rows.last)
  })
}

fn lines_of(pages: [Page]) -> List<List<Text>> { pages.map(page => page.lines) }

test "a table that fits is one page, of its unpaged lines" {
  expect statement().render_pages(entries(), each(9, 10, Int.max_value()))
    == [Page { lines: statement().render(entries()), rows: RowRange { first: 0, last: 3 } }]
}

test "each page has the frame and the header, and a row that starts one loses its rule" {
  pages = statement().render_pages(entries(), each(7, 8))
  expect ranges(pages) == [(0, 2), (3, 3)]
  expect pages[0].lines == [
    "┌───────┬──────────┐",
    "│ Item  │   Amount │",
    "├───────┼──────────┤",
    "│ Rent  │ 1,200.5  │",
    "│ Tea   │     3.75 │",
    "│ Ink   │    12    │",
    "└───────┴──────────┘",
  ]

  expect pages[1].lines == [
    "┌───────┬──────────┐",
    "│ Item  │   Amount │",
    "├───────┼──────────┤",
    "│ Total │ 1,216.25 │",
    "└───────┴──────────┘",
  ]
}

test "a total takes the row before it to its page, if the two fit on one" {
  sheet = Table { ..statement(), keep_with: keep_of }
  var rows = entries()
  rows[3].keep = each(:previous, :both)
  expect ranges(sheet.render_pages(rows, 6)) == [(0, 1), (2, 2), (3, 3)]
  pages = sheet.render_pages(rows, 7)
  expect ranges(pages) == [(0, 1), (2, 3)]
  expect pages[0].lines == rent_and_tea
  expect pages[1].lines == [
    "┌───────┬──────────┐",
    "│ Item  │   Amount │",
    "├───────┼──────────┤",
    "│ Ink   │    12    │",
    "├───────┼──────────┤",
    "│ Total │ 1,216.25 │",
    "└───────┴──────────┘",
  ]
}

const rent_and_tea: List<Text> = [
  "┌───────┬──────────┐",
  "│ Item  │   Amount │",
  "├───────┼──────────┤",
  "│ Rent  │ 1,200.5  │",
  "│ Tea   │     3.75 │",
  "└───────┴──────────┘",
]

test "a heading goes to the next row's page, where the header's rule suits it" {
  rows = entries()[..2] + [
    Entry { texts: ["Office"], span: Span { columns: 2 }, keep: :next },
    Entry { texts: ["Ink\nblack", "12"] },
  ]

  pages = Table { ..statement(), keep_with: keep_of }.render_pages(rows, 7)
  expect ranges(pages) == [(0, 1), (2, 3)]
  expect pages[0].lines == rent_and_tea
  expect pages[1].lines == [
    "┌───────┬──────────┐",
    "│ Item  │   Amount │",
    "├───────┴──────────┤",
    "│ Office           │",
    "│ Ink   │    12    │",
    "│ black │          │",
    "└───────┴──────────┘",
  ]
}

test "a span is split before rows that are kept together are" {
  sheet = Table { ..sheet_of(["", ""]), border: :blank, keep_with: keep_of }
  var rows = List.filled(5, Entry { texts: ["a", "b"] })
  rows[1].keep = :next
  rows[2].span = Span { rows: 3 }
  expect ranges(sheet.render_pages(rows, 4)) == [(0, 0), (1, 4)]
  expect ranges(sheet.render_pages(rows, 3)) == [(0, 0), (1, 3), (4, 4)]
  expect sheet.render_pages(rows, 0) fails TooShort { needed: 1, available: 0 }
}

test "keeping with a row that doesn't exist means nothing" {
  var rows = entries()
  rows[0].keep = :previous
  rows[3].keep = :next
  height = each(5..10)
  expect Table { ..statement(), keep_with: keep_of }.render_pages(rows, height)
    == statement().render_pages(rows, height)
}

fn never_asked(_entry: Entry) -> Keep { panic("an unpaged table asked what to keep") }

test "an unpaged table ignores what's kept together" {
  expect Table { ..statement(), keep_with: never_asked }.render(entries())
    == statement().render(entries())
}

fn span_over_rule(text: Str, height: Int) -> List<Page> {
  rows = [
    Entry { texts: [text, "x"], span: Span { rows: 2 } },
    Entry { texts: ["", "y"], is_ruled: true },
  ]

  sheet_of(["", ""]).render_pages(rows, height)
}

test "a rule's line that has a span's text on it stays, without the rule" {
  pages = span_over_rule("a\nb\nc", 4)
  expect ranges(pages) == [(0, 0), (1, 1)]
  expect pages[0].lines == ["┌───┬───┐", "│ a │ x │", "└───┴───┘"]
  expect pages[1].lines == ["┌───┬───┐", "│ b │   │", "│ c │ y │", "└───┴───┘"]
}

test "such a line can be all that a page shows of its row" {
  pages = span_over_rule("a\nb\nc", 3)
  expect ranges(pages) == [(0, 0), (1, 1), (1, 1)]
  expect pages.map(page => page.lines[1]) == ["│ a │ x │", "│ b │   │", "│ c │ y │"]
}

test "a rule's line is left out if the span has ended, or has an empty line there" {
  expect span_over_rule("a", 4)[1].lines == ["┌───┬───┐", "│   │ y │", "└───┴───┘"]
  expect span_over_rule("a\n\nc", 4)[1].lines == ["┌───┬───┐", "│ c │ y │", "└───┴───┘"]
}

test "a row that's taller than a page starts one, and goes on where it left off" {
  sheet = Table { ..sheet_of(["T"]), border: :plain }
  rows = ["a", "b\nc\nd\ne", "f"].map(text => Entry { texts: [text] })
  pages = sheet.render_pages(rows, 5)
  expect ranges(pages) == [(0, 0), (1, 1), (1, 2)]
  expect lines_of(pages) == [["T", "-", "a"], ["T", "-", "b", "c", "d"], ["T", "-", "e", "f"]]
  expect sheet.render_pages(rows, 2) fails TooShort { needed: 3, available: 2 }
}

test "a page needs room for the frame, the header and one line of a row" {
  expect ranges(statement().render_pages(entries(), 5)) == [(0, 0), (1, 1), (2, 2), (3, 3)]
  height = each(4, 0, -1, Int.min_value())
  expect statement().render_pages(entries(), height) fails TooShort { needed: 5, available: height }
}

fn too_wide(_character: Str) -> Int { 2 }

test "the other failures come before a height's" {
  expect Table { ..statement(), max_width: 10 }.render_pages(entries(), 4) fails TooNarrow {
    needed: 16,
    available: 10,
  }

  expect Table { ..statement(), measure: too_wide }.render_pages(entries(), 4) fails BadMeasure {
    character: " ",
    width: 2,
  }

  expect statement()
    .render_pages([Entry { texts: ["a", "1"], span: Span { rows: 2 } }], 4) fails BadSpan {
      row: 0,
      column: 0,
      problem: :past_edge,
    }
}

test "a header with no rows is one page, which needs just its own height" {
  lines = statement().render([])
  expect lines.size == 3
  expect statement().render_pages([], 3) == [Page { lines, rows: none }]
  expect statement().render_pages([], 2) fails TooShort { needed: 3, available: 2 }
}

test "a table with no lines has no pages, at any height" {
  height = each(-1, 0, 9)
  expect sheet_of(["", ""]).render_pages([], height) == []
  expect Table<Entry> { columns: [] }.render_pages(entries(), height) == []
}
