import texttable { BadSpan, Column, Span, Table, TooNarrow }

data Entry { text: Text, span: Span = Span {} }
type Entries = List<Entry>

// A covered place has no entry to return, so asking for one fails the test.
fn entry_at(row: Entries, at: Size) -> Entry {
  expect row[at] != covered()
  row[at]
}

fn text_at(row: Entries, at: Size) -> Text { entry_at(row, at).text }
fn span_at(row: Entries, at: Size) -> Span { entry_at(row, at).span }
fn every_row(_row: Entries) -> Bool { true }

fn one(text: Str) -> Entry { Entry { text } }
fn covered() -> Entry { one("covered") }

fn over(rows: Int, columns: Int, text: Str) -> Entry {
  Entry { text, span: Span { rows, columns } }
}

fn ruled(column_count: Size) -> Table<Entries> {
  Table {
    columns: List.filled_by(column_count, at => Column {
      text: text_at(_, at),
      span: span_at(_, at),
    }),
    has_rule_above: every_row,
  }
}

test "borders go around spans" {
  rows: List<Entries> = [
    [over(1, 2, "north"), covered(), over(2, 1, "e\nas\nt")],
    [over(2, 1, "w"), one("x"), covered()],
    [covered(), over(1, 2, "south"), covered()],
  ]

  expect ruled(3).render(rows) == [
    "┌───────┬────┐",
    "│ north │ e  │",
    "├───┬───┤ as │",
    "│ w │ x │ t  │",
    "│   ├───┴────┤",
    "│   │ south  │",
    "└───┴────────┘",
  ]
}

test "a block wraps across its columns, and its last row grows to hold it" {
  rows: List<Entries> = [
    [over(2, 2, "one two three four five six"), covered(), one("a")],
    [covered(), covered(), one("b")],
    [one("c"), one("d"), one("e")],
  ]

  expect Table { ..ruled(3), max_width: 15 }.render(rows) == [
    "┌─────────┬───┐",
    "│ one two │ a │",
    "│ three   ├───┤",
    "│ four    │ b │",
    "│ five    │   │",
    "│ six     │   │",
    "├────┬────┼───┤",
    "│ c  │ d  │ e │",
    "└────┴────┴───┘",
  ]
}

test "a span can have an alignment of its own" {
  heading = Entry { text: "x", span: Span { columns: 2, align: :center } }
  lines = ruled(2).render([[heading, covered()], [one("a"), one("b")]])
  expect lines[1..4] == ["│   x   │", "├───┬───┤", "│ a │ b │"]
}

test "a span's minimum counts the gaps that it covers" {
  rows: List<Entries> = [[over(1, 2, "日本"), covered()]]
  sheet = Table { ..ruled(2), padding: 0, max_width: 3 }
  expect sheet.render(rows) fails TooNarrow { needed: 4, available: 3 }
  expect Table { ..sheet, max_width: 4 }.render(rows) == ["┌──┐", "│日│", "│本│", "└──┘"]
}

test "a span of three columns can use both of the gaps between them" {
  rows: List<Entries> = [[over(1, 3, "日本"), covered(), covered()]]
  sheet = Table { ..ruled(3), padding: 0, max_width: 3 }
  expect sheet.render(rows) fails TooNarrow { needed: 4, available: 3 }
  expect Table { ..sheet, max_width: 4 }.render(rows) == ["┌──┐", "│日│", "│本│", "└──┘"]
}

fn with_last(entry: Entry) -> List<Text> {
  var sheet = ruled(2)
  sheet.columns[0].title = "Rows are counted without the header"
  sheet.render([[one("a"), one("b")], [one("c"), entry]])
}

test "a span that covers nothing, or leaves the table, is refused" {
  few = each(0, Int.min_value())
  many = each(2, Int.max_value())
  expect with_last(over(few, 1, "")) fails BadSpan { row: 1, column: 1, problem: :empty }
  expect with_last(over(1, few, "")) fails BadSpan { row: 1, column: 1, problem: :empty }
  expect with_last(over(many, 1, "")) fails BadSpan { row: 1, column: 1, problem: :past_edge }
  expect with_last(over(1, many, "")) fails BadSpan { row: 1, column: 1, problem: :past_edge }
}

test "a span that runs into another is refused" {
  rows: List<Entries> = [[one("a"), over(2, 1, "b")], [over(1, 2, "c"), covered()]]
  expect ruled(2).render(rows) fails BadSpan { row: 1, column: 0, problem: :overlap }
}

// Most places have no span, so that a bad one can come late in the table.
type Reach = Int where -1 <= it <= 4
type Reaches = [[(Reach, Reach)?; 4]; 4]

// Marks off the places of each span in reading order, until one can't have them.
fn first_bad_span(reaches: Reaches) -> BadSpan? {
  var taken = Set<(Int, Int)>()
  for row, places in reaches {
    for column, reach in places {
      if taken.has((row, column)) { continue }
      (down, across) = reach else (1, 1)
      if min(down, across) < 1 { return BadSpan { row, column, problem: :empty } }
      if max(row + down, column + across) > 4 {
        return BadSpan { row, column, problem: :past_edge }
      }

      for y in row..row + down {
        for x in column..column + across {
          if taken.has((y, x)) { return BadSpan { row, column, problem: :overlap } }
          taken.add((y, x))
        }
      }
    }
  }

  none
}

test "a table is refused just when a span is bad, and the first such span is named" (
  spans: List<(u8, Reach, Reach)>,
  title: Text,
) {
  var reaches: Reaches = [[none; 4]; 4], sheet = ruled(4)
  for (place, down, across) in spans.first_items(3) {
    reaches[place / 4 % 4][place % 4] = (down, across)
  }

  sheet.columns[0].title = title
  rows = reaches.map(places => places.map(reach => over(reach?.0 else 1, reach?.1 else 1, "a")))
  if first_bad_span(reaches) is some(bad) {
    expect sheet.render(rows) fails BadSpan {
      row: bad.row,
      column: bad.column,
      problem: bad.problem,
    }
  } else {
    expect sheet.render(rows).size >= 9
  }
}

test "a span's words come before a neighbor's preference, and no more than its words" {
  var sheet = Table { ..ruled(3), border: :ascii, max_width: 25 }
  sheet.columns[2].weight = 100
  rows: List<Entries> = [[over(1, 2, "accounting fees"), covered(), one("a b c d e f g h")]]
  expect sheet.render(rows)[1..3] == ["| accounting | a b c d  |", "| fees       | e f g h  |"]
}

test "neighboring columns in one group share a heading" {
  var sheet = ruled(5)
  for at, group in ["", "Old", "Old", "New", "Old"] {
    sheet.columns[at].title = "{at}"
    sheet.columns[at].group = group
  }

  expect sheet.render([[one("a"), one("b"), one("c"), one("d"), one("e")]]) == [
    "┌───┬───────┬─────┬─────┐",
    "│ 0 │  Old  │ New │ Old │",
    "│   ├───┬───┼─────┼─────┤",
    "│   │ 1 │ 2 │ 3   │ 4   │",
    "├───┼───┼───┼─────┼─────┤",
    "│ a │ b │ c │ d   │ e   │",
    "└───┴───┴───┴─────┴─────┘",
  ]
}

test "spans that share only some columns keep their words whole if there's room" {
  sheet = Table { ..ruled(3), has_rule_above: none }
  rows: List<Entries> = [
    [over(1, 2, "Reconciliation"), covered(), one("x")],
    [one("y"), over(1, 2, "Administration"), covered()],
  ]

  for max_width in 22..=30 {
    text = Table { ..sheet, max_width }.render(rows).join("\n")
    expect text.contains("Reconciliation") and text.contains("Administration")
  }

  expect Table { ..sheet, max_width: 22 }.render(rows) == [
    "┌────────────────┬───┐",
    "│ Reconciliation │ x │",
    "│ y │ Administration │",
    "└───┴────────────────┘",
  ]

  expect sheet.render(rows) == [
    "┌───────────────────┬─────┐",
    "│ Reconciliation    │ x   │",
    "│ y      │ Administration │",
    "└────────┴────────────────┘",
  ]
}

test "a column that overlapping numbers took past its preference can stay so, to keep a word whole" {
  figure = Entry { text: "777777", span: Span { columns: 2, align: :decimal } }
  var sheet = Table { ..ruled(4), has_rule_above: none, max_width: 19 }
  sheet.columns[1].preferred_width = 0
  rows: List<Entries> = [
    [figure, covered(), one("a"), one("bc")],
    [one("d"), figure, covered(), one("e")],
  ]

  expect sheet.render(rows)[1..3] == ["│ 777777 │ a │ bc │", "│ d │ 777777 │ e  │"]
}
