// Examples of the labels under pages.
import texttable { BadMeasure, NoRoomForLabel, Page, Table, TooShort }
import ./sheets { Row, keep_of, row_of, sheet_of }
import ./statement { expenses, lines_of, ranges, statement }

fn page_of(number: Int, count: Int) -> Text { "Page {number} of {count}" }
fn in_japanese(number: Int, count: Int) -> Text { "{number}/{count}ページ" }
fn numbered() -> Table<Row> { Table { ..statement(), page_label: page_of } }
fn labels_of(pages: [Page]) -> List<Text> { pages.map(page => page.lines[page.lines.size - 1]) }

test "a label comes straight below each page's frame, and ends at its right edge" {
  pages = numbered().render_pages(expenses(), each(8, 9))
  expect ranges(pages) == [(0, 2), (3, 3)]
  expect pages[0].lines == [
    "┌───────┬──────────┐",
    "│ Item  │   Amount │",
    "├───────┼──────────┤",
    "│ Rent  │ 1,200.5  │",
    "│ Tea   │     3.75 │",
    "│ Ink   │    12    │",
    "└───────┴──────────┘",
    "         Page 1 of 2",
  ]

  expect pages[1].lines == [
    "┌───────┬──────────┐",
    "│ Item  │   Amount │",
    "├───────┼──────────┤",
    "│ Total │ 1,216.25 │",
    "└───────┴──────────┘",
    "         Page 2 of 2",
  ]
}

test "a table that fits with its label is one page" {
  lines = statement().render(expenses())
  expect lines.size == 9
  expect lines_of(numbered().render_pages(expenses(), each(10, Int.max_value())))
    == [lines + ["         Page 1 of 1"]]
}

fn never_made(_number: Int, _count: Int) -> Text { panic("a label was made for no page") }

test "an unpaged table ignores its label" {
  lines = statement().render(expenses())
  expect numbered().render(expenses()) == lines
  expect Table { ..statement(), page_label: never_made }.render(expenses()) == lines
}

test "labels count the pages that keeping rows together makes" {
  sheet = Table { ..numbered(), keep_with: keep_of }
  var rows = expenses()
  rows[3].keep = :previous
  expect ranges(sheet.render_pages(rows, 8)) == [(0, 1), (2, 3)]
  pages = sheet.render_pages(rows, 7)
  expect ranges(pages) == [(0, 1), (2, 2), (3, 3)]
  expect labels_of(pages)
    == ["         Page 1 of 3", "         Page 2 of 3", "         Page 3 of 3"]
}

test "a page with a label needs one more line" {
  expect numbered().render_pages(expenses(), 6).map(page => page.lines.size) == [6, 6, 6, 6]
  height = each(5, 0, -1, Int.min_value())
  expect numbered().render_pages(expenses(), height) fails TooShort { needed: 6, available: height }
}

test "a header with no rows has a label, and a table with no lines still has no pages" {
  lines = statement().render([]) + ["      Page 1 of 1"]
  expect numbered().render_pages([], 4) == [Page { lines, rows: none }]
  expect numbered().render_pages([], 3) fails TooShort { needed: 4, available: 3 }
  expect Table { ..sheet_of(["", ""]), page_label: never_made }.render_pages([], 0) == []
}

fn year_of_rent() -> List<Row> { List.filled(12, row_of(["Rent", "1,200.5"])) }

test "with no frame a label comes below the last row, and grows to the left" {
  pages = Table { ..numbered(), border: :plain }.render_pages(year_of_rent(), 4)
  expect pages.size == 12
  expect pages[8].lines[2..] == ["Rent   1,200.5", "  Page 9 of 12"]
  expect pages[9].lines[2..] == ["Rent   1,200.5", " Page 10 of 12"]
}

fn code_points(character: Str) -> Int { character.char_count() }

test "a label is measured as its table is" {
  sheet = Table { ..statement(), page_label: in_japanese }
  expect labels_of(sheet.render_pages(expenses(), 8))[0] == " ".repeat(11) + "1/2ページ"
  pages = Table { ..sheet, measure: code_points }.render_pages(expenses(), 8)
  expect labels_of(pages)[0] == " ".repeat(14) + "1/2ページ"
}

fn see_over(number: Int, count: Int) -> Text {
  if number < count { "see\nover " } else { "" }
}

test "a label has one line, even if it has a line break or is empty" {
  pages = Table { ..statement(), page_label: see_over }.render_pages(expenses(), 8)
  expect pages.map(page => page.lines.size) == [8, 6]
  expect labels_of(pages) == [" ".repeat(12) + "see over", " ".repeat(20)]
}

test "a label is refused after a height, and with no frame has only the text's width" {
  sheet = Table { ..sheet_of(["T"]), border: :plain, page_label: page_of }
  rows = [row_of(["a"])]
  expect sheet.render_pages(rows, 3) fails TooShort { needed: 4, available: 3 }
  expect sheet.render_pages(rows, 4) fails NoRoomForLabel { needed: 11, available: 1 }
}

fn only_ascii(character: Str) -> Int {
  if character.is_ascii() { 1 } else { -1 }
}

test "a measure that fails only on a label is reported after a height that's too short" {
  sheet = Table {
    ..statement(),
    border: :ascii,
    ellipsis: :dots,
    measure: only_ascii,
    page_label: in_japanese,
  }

  expect sheet.render_pages(expenses(), 5) fails TooShort { needed: 6, available: 5 }
  expect sheet.render_pages(expenses(), 6) fails BadMeasure { character: "ペ", width: -1 }
}

fn amounts(take label: fn(Int, Int) -> Text) -> Table<Row> {
  var sheet = Table { ..sheet_of(["Amount"]), page_label: label }
  sheet.columns[0].align = :decimal
  sheet
}

fn payments(count: Size) -> List<Row> { List.filled(count, row_of(["1,200.50"])) }

test "pages are refused if a label is wider than the table, though earlier ones fit" {
  nine = labels_of(amounts(page_of).render_pages(payments(9), 6))
  expect nine.size == 9 and nine[8] == " Page 9 of 9"
  expect amounts(page_of).render_pages(payments(10), 6) fails NoRoomForLabel {
    needed: 13,
    available: 12,
  }
}

test "the widest label is reported, and a min_width can make room for it" {
  var sheet = Table { ..amounts(page_of), max_width: each(none, some(15)) }
  expect sheet.render_pages(payments(120), 6) fails NoRoomForLabel { needed: 15, available: 12 }

  sheet.columns[0].min_width = 11
  labels = labels_of(sheet.render_pages(payments(120), 6))
  expect labels.size == 120 and labels[0] == "  Page 1 of 120" and labels[119] == "Page 120 of 120"
}

test "filling max_width can make room for a label too" {
  sheet = Table { ..amounts(page_of), max_width: 15, should_fill: true }
  pages = sheet.render_pages(payments(120), 6)
  expect pages.size == 120
  expect pages[119].lines == [
    "┌─────────────┐",
    "│      Amount │",
    "├─────────────┤",
    "│    1,200.50 │",
    "└─────────────┘",
    "Page 120 of 120",
  ]
}

fn fixed_label(_number: Int, _count: Int, text: Text) -> Text { text }

fn labeled(text: Text) -> List<Text> {
  labels_of(amounts(fixed_label(_, _, text)).render_pages(payments(1), 6))
}

test "a label has to fit once it's cleaned" {
  expect labeled(" Page 1 of 1  ") == [" Page 1 of 1"]
  expect labeled("  Page 1 of 1") fails NoRoomForLabel { needed: 13, available: 12 }
  expect labeled("Page 1 of 1\u{a0}") == ["Page 1 of 1\u{a0}"]
}

fn wide_then_japanese(number: Int, _count: Int) -> Text {
  if number == 1 { "a".repeat(99) } else { "ペ" }
}

test "a measure that fails on a later label is reported before an earlier one that's too wide" {
  sheet = Table {
    ..amounts(wide_then_japanese),
    border: :ascii,
    ellipsis: :dots,
    measure: only_ascii,
  }

  expect sheet.render_pages(payments(2), 6) fails BadMeasure { character: "ペ", width: -1 }
}
