// Renders large tables of several shapes, checks that their lines are equally wide, and times them.
// Each is also put in pages of half its height. The arguments are the number of rows in the
// longest, and another page height to try, with labels and without.
import texttable { Column, Keep, Span, Table }

// Each takes seconds at most. Work that grew with the square of its size would take many minutes.
const time_limit = 90s

fn number(row: Int) -> Text { "{row}" }
fn amount(row: Int) -> Text { "{(row * 7919 % 1_000_003).with_commas()}.{row % 100}" }
fn repeated(row: Int, text: Str, times: Int) -> Text { text.repeat(times + row % 3) }
fn down(_row: Int, rows: Int) -> Span { Span { rows } }
fn across(_row: Int, columns: Int) -> Span { Span { columns } }
fn kept(_row: Int) -> Keep { :both }
fn page_of(page: Int, count: Int) -> Text { "Page {page} of {count}" }

fn staggered(row: Int, column: Int, count: Int) -> Span {
  Span { columns: min(1 + row, count - column) }
}

fn time(name: Str, sheet: Table<Int>, row_count: Size) {
  rows = List.filled_by(row_count, at => Int(at))
  start = Clock.monotonic()
  lines = sheet.render(rows)
  took = Clock.monotonic() - start
  width = texttable.display_width(lines[0])
  if lines.any(line => texttable.display_width(line) != width) { panic("{name} is ragged") }
  if took > time_limit { panic("{name} took {took}") }
  Console.print("{name}: {lines.size} lines of width {width} in {took}")

  // A page then has to look at all the places within its reach, however many there are.
  together = Table { ..sheet, keep_with: kept }
  time_pages(together, rows, width, lines.size / 2)
  if Env.args().get(1) is some(argument) {
    height = argument.to_int() else panic("the height has to be a number")
    time_pages(sheet, rows, width, height)
    time_pages(together, rows, width, height)
    time_pages(Table { ..sheet, page_label: page_of }, rows, width, height)
  }
}

fn time_pages(sheet: Table<Int>, rows: [Int], width: Int, height: Int) {
  start = Clock.monotonic()
  pages = sheet.render_pages(rows, height)
  took = Clock.monotonic() - start
  for page in pages {
    if page.lines.size > height { panic("a page is too tall") }
    if page.lines.any(line => texttable.display_width(line) != width) { panic("a page is ragged") }
  }

  if pages.last()?.rows?.last != rows.size - 1 { panic("the last row is missing") }
  if took > time_limit { panic("the pages took {took}") }
  note = if sheet.keep_with is none { "" } else { ", all kept together," }
  kind = if sheet.page_label is none { "pages" } else { "labeled pages" }
  Console.print("  {pages.size} {kind} of height {height}{note} in {took}")
}

fn main() {
  size = (Env.args().first() else "1000000").to_int() else panic("the size has to be a number")
  ledger = Table<Int> {
    columns: [
      Column { title: "No.", text: number, align: :right },
      Column { title: "Note", text: repeated(_, "paid by card ", 2) },
      Column { title: "Payee", text: repeated(_, "東京 Cafe\u{301} ", 1), overflow: :truncate },
      Column { title: "Amount", text: amount, align: :decimal },
    ],
    max_width: 80,
  }

  time("many rows", ledger, size)

  var tall = copy ledger
  tall.columns[0].span = down(_, size / 10)
  time("one tall span", tall, size / 10)

  for text in ["word ", "x", "e\u{301}", "🇳", "日", "日）1", " \u{301}", "1.", "\n"] {
    // The minimum leaves room for a label under a cell of empty lines.
    column = Column<Int> { text: repeated(_, text, size), min_width: 20 }
    time("one long cell", Table { columns: [column], max_width: 40 }, 1)
  }

  count = size / 10
  var wide = Table<Int> { columns: [], max_width: 12 * count, should_fill: true }
  for at in 0..count {
    wide.columns.push(Column {
      text: repeated(_, "some words ", 2),
      span: staggered(_, at, count),
      weight: at % 4,
    })
  }

  time("many columns and spans", wide, 20)

  var fixed = Table<Int> {
    columns: List.filled(count, Column { text: number, preferred_width: 5 }),
    max_width: 6 * count,
  }

  fixed.columns[0].text = repeated(_, "x", 8 * count)
  fixed.columns[0].span = across(_, count)
  time("long words across many columns that have a preferred width", fixed, 20)
}
