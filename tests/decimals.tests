import texttable { Column, Span, Table, TooNarrow, display_width }
import ./helpers { Texts, titled }

fn amounts(title: Str = "") -> Table<Texts> {
  var sheet = Table { ..titled([title]), border: :blank }
  sheet.columns[0].align = :decimal
  sheet
}

fn rows_of(cells: [Str]) -> List<Texts> { cells.map(cell => [cell]) }

test "marks line up, and a whole number ends where its mark would be" {
  cells = [
    "1,200.5", "-3.125", "42", ".5", "(1,200)", "(7.25)", "5%", "12 m2", "1 200 kr", "n/a", "",
  ]
  expect amounts("FY 2026.1").render(rows_of(cells)) == [
    " FY 2026.1",
    " 1,200.5  ",
    "    -3.125",
    "    42    ",
    "      .5  ",
    "(1,200)   ",
    "    (7.25)",
    "     5%   ",
    "    12 m2 ",
    " 1 200 kr ",
    "       n/a",
    "          ",
  ]
}

test "a dot in the words around a number isn't its mark" {
  expect amounts().render(rows_of(["Rs.120", "ca. 3.5", "4 Fr.", "Q1: 2.25"])) == [
    "Rs.120    ",
    " ca. 3.5  ",
    "     4 Fr.",
    " Q1: 2.25 ",
  ]
}

test "the dot of a currency's sign isn't a mark, though no letter is just before it" {
  expect amounts().render(rows_of(["S/.1,200.50", "B/.5.25", "₹.75.00", "S/.120"])) == [
    "S/.1,200.50",
    "    B/.5.25",
    "    ₹.75.00",
    "  S/.120   ",
  ]
}

test "a number that begins with its mark lines up on it, though another number follows" {
  rest = each("-1.00", "±1.00", "/1.00", ", 1.00", " to 1.00")
  expect amounts().render(rows_of([".85{rest}", "10"]))[0] == "  .85{rest}"
}

test "a line with several numbers lines up on the first mark, even with no digit after it" {
  expect amounts().render(rows_of(["Q1: 12.", "12 (see 3.4)", "1. 12.50", "100.25"])) == [
    "   Q1: 12.      ",
    "12 (see 3.4)    ",
    "        1. 12.50",
    "      100.25    ",
  ]
}

test "an amount with a percentage beside it lines up on the percentage" {
  expect amounts().render(rows_of(["1,200 (5.5%)", "3.25"])) == ["1,200 (5.5%)", "       3.25 "]
}

test "a letter ends a whole number, though a digit follows it" {
  expect amounts().render(rows_of(["3x4", "10"])) == [" 3x4", "10  "]
}

test "the mark can be a comma, and each line of a cell lines up" {
  var sheet = amounts()
  sheet.columns[0].decimal_mark = ','
  expect sheet.render(rows_of(["1.200,5\n3,25", "1.000"])) == ["1.200,5 ", "    3,25", "1.000   "]
}

test "marks line up by display width, and digits needn't be ASCII" {
  expect amounts().render(rows_of(["1.5円", "１２.25", "٣"]))
    == ["   1.5円", "１２.25 ", "   ٣    "]
}

test "a digit that's written under the Arabic number sign is still a digit" {
  expect amounts().render(rows_of(["\u{600}٧", "1.25"])) == ["\u{600}٧   ", "1.25"]
  expect Table { ..amounts(), max_width: 3 }.render(rows_of(["\u{600}٧ kg"])) fails TooNarrow {
    needed: 4,
    available: 3,
  }
}

test "a number is never cut, though text beside it is" {
  var sheet = Table { ..amounts(), max_width: 7 }
  sheet.columns[0].overflow = each(:wrap, :truncate)
  sheet.columns[0].preferred_width = 1
  rows = rows_of(["1 200", "0.25", "not yet audited"])
  expect sheet.render(rows) fails TooNarrow { needed: 8, available: 7 }

  lines = Table { ..sheet, max_width: 8 }.render(rows)
  expect lines[..2] == ["1 200   ", "    0.25"]
  expect lines[2..]
    == if sheet.columns[0].overflow is :wrap { [" not yet", " audited"] } else { ["not yet…"] }
}

fn alone_spans(row: Texts) -> Span {
  Span { columns: if row.size == 1 { 2 } else { 1 } }
}

test "numbers that span the same columns line up with each other" {
  var sheet = Table { ..titled(["", ""]), border: :ascii, padding: 0 }
  sheet.columns[0].align = :decimal
  sheet.columns[0].span = alone_spans
  expect sheet.render([["1.5", "abcd"], ["10.125"], ["2.5"]])[1..4] == [
    "|1.5|abcd|",
    "|  10.125|",
    "|   2.5  |",
  ]
}

fn wide_junction(character: Str) -> Int {
  if character == "┤" { 3 } else { 1 }
}

fn two_down(_row: Texts) -> Span { Span { rows: 2 } }
fn every_row(_row: Texts) -> Bool { true }

test "marks line up beside a junction that's wider than the upright stroke" {
  var sheet = Table {
    ..titled(["", ""]),
    padding: 0,
    measure: wide_junction,
    has_rule_above: every_row,
  }

  sheet.columns[1].align = :decimal
  sheet.columns[1].span = two_down
  expect sheet.render([["a", "1.25\n10.5"], ["b"]])[1..3] == ["│  a│   1.25│  ", "├───┤10.5 │  "]
}

// Expects a line to line up at the `|`, which isn't part of its text.
fn expect_lined_up_at(marked: Str, mark: Char = '.') {
  (head, tail) = marked.cut('|')
  var sheet = amounts()
  sheet.columns[0].decimal_mark = mark
  lines = sheet.render(rows_of([head + (tail else panic("there's no |")), "{mark}0"]))
  expect lines[0].starts_with(head) and lines[1].find_bytes("{mark}") == display_width(head)
}

test "two whole numbers with a sign between them line up on the first" {
  expect Table { ..amounts(), border: :single }.render(rows_of(["120±15", "98.5±0.5", "7.25"])) == [
    "┌───────────┐",
    "│ 120±15    │",
    "│  98.5±0.5 │",
    "│   7.25    │",
    "└───────────┘",
  ]

  expect_lined_up_at(
    each(
      "10|-20",
      "100|～200",
      "1,200|(15%)",
      "1,200|（15%）",
      "1,200|[1]",
      "12|:30",
      "120| 15",
      "120| 1500",
    )
  )
}

test "a whole number goes on past the separators that group its digits" {
  expect_lined_up_at(
    each(
      "1,20,000|",
      "1 200 000|",
      "1\u{202f}200\u{202f}000|",
      "1'200|",
      "1_200|",
      "１，２００|",
      "1,200 (5|.5%)",
    )
  )
}

test "a number that begins with its mark lines up on it, though another follows after one space" {
  rows = rows_of([".85 0.03", "1.20 0.05", "10.25"])
  expect Table { ..amounts(), border: :single }.render(rows) == [
    "┌────────────┐",
    "│   .85 0.03 │",
    "│  1.20 0.05 │",
    "│ 10.25      │",
    "└────────────┘",
  ]

  expect_lined_up_at(each("-|.85 0.03", "|.85,0.03", "|.85 12.50"))
  expect_lined_up_at("|,5 1,25", ',')
}

test "a leading mark is passed over just if the whole number after it has a mark of its own" {
  expect_lined_up_at(each("₹.75|.5", "₹.1,20,000|.50", "₹.1 200|.50", ".85 120|.50"))
  expect_lined_up_at(each("₹|.1,200", "$|.50", "p = |.05."))
}

test "a last dot isn't a mark of the digits before it, and a zero-width space ends a number" {
  expect amounts().render(rows_of(["₹.75.", "120\u{200b}000", "1.5"]))
    == ["  ₹.75.", "120\u{200b}000 ", "  1.5  "]
}
