// Cells that span rows and columns, and the groups above titles.
import texttable { BadSpan, Span, Table, TooNarrow }
import ./sheets { Entry, Row, one, over, row_of, sheet_of }

fn every_row(_row: Row) -> Bool { true }

fn ruled(column_count: Size) -> Table<Row> {
  Table { ..sheet_of(List.filled(column_count, "")), has_rule_above: every_row }
}

test "borders go around spans" {
  rows = [
    Row { entries: [over(1, 2, "north"), none, over(2, 1, "e\nas\nt")] },
    Row { entries: [over(2, 1, "w"), one("x"), none] },
    Row { entries: [none, over(1, 2, "south"), none] },
  ]

  expect ruled(3).render(rows) == [
    "┌───────┬────┐",
    "│ north │ e  │",
    "├───┬───┤ as │",
    "│ w │ x │ t  │",
    "│   ├───┴────┤",
    "│   │ south  │",
    "└───┴────────┘",
  ]
}

test "a block wraps across its columns, and its last row grows to hold it" {
  rows = [
    Row { entries: [over(2, 2, "one two three four five six"), none, one("a")] },
    Row { entries: [none, none, one("b")] },
    row_of(["c", "d", "e"]),
  ]

  expect Table { ..ruled(3), max_width: 15 }.render(rows) == [
    "┌─────────┬───┐",
    "│ one two │ a │",
    "│ three   ├───┤",
    "│ four    │ b │",
    "│ five    │   │",
    "│ six     │   │",
    "├────┬────┼───┤",
    "│ c  │ d  │ e │",
    "└────┴────┴───┘",
  ]
}

test "a span can have an alignment of its own" {
  heading = Entry { text: "x", span: Span { columns: 2, align: :center } }
  lines = ruled(2).render([Row { entries: [heading, none] }, row_of(["a", "b"])])
  expect lines[1..4] == ["│   x   │", "├───┬───┤", "│ a │ b │"]
}

test "a span's minimum counts the gaps that it covers" {
  rows = [Row { entries: [over(1, 2, "日本"), none] }]
  sheet = Table { ..ruled(2), padding: 0, max_width: 3 }
  expect sheet.render(rows) fails TooNarrow { needed: 4, available: 3 }
  expect Table { ..sheet, max_width: 4 }.render(rows) == ["┌──┐", "│日│", "│本│", "└──┘"]
}

test "a span of three columns can use both of the gaps between them" {
  rows = [Row { entries: [over(1, 3, "日本"), none, none] }]
  sheet = Table { ..ruled(3), padding: 0, max_width: 3 }
  expect sheet.render(rows) fails TooNarrow { needed: 4, available: 3 }
  expect Table { ..sheet, max_width: 4 }.render(rows) == ["┌──┐", "│日│", "│本│", "└──┘"]
}

fn with_last(entry: Entry) -> List<Text> {
  var sheet = ruled(2)
  sheet.columns[0].title = "Rows are counted without the header"
  sheet.render([row_of(["a", "b"]), Row { entries: [one("c"), entry] }])
}

test "a span that covers nothing, or leaves the table, is refused" {
  few = each(0, Int.min_value())
  many = each(2, Int.max_value())
  expect with_last(over(few, 1, "")) fails BadSpan { row: 1, column: 1, problem: :empty }
  expect with_last(over(1, few, "")) fails BadSpan { row: 1, column: 1, problem: :empty }
  expect with_last(over(many, 1, "")) fails BadSpan { row: 1, column: 1, problem: :past_edge }
  expect with_last(over(1, many, "")) fails BadSpan { row: 1, column: 1, problem: :past_edge }
}

test "a span that runs into another is refused" {
  rows = [Row { entries: [one("a"), over(2, 1, "b")] }, Row { entries: [over(1, 2, "c"), none] }]
  expect ruled(2).render(rows) fails BadSpan { row: 1, column: 0, problem: :overlap }
}

// A number of rows or columns for a span, which may be too few or too many.
type TriedSize = Int where -1 <= it <= 4

// Most places have no span, so that a bad one can come late in the table.
type TriedSpans = [[(TriedSize, TriedSize)?; 4]; 4]

// Marks off the places of each span in reading order, until one can't have them.
fn first_bad_span(reaches: TriedSpans) -> BadSpan? {
  var taken = Set<(Int, Int)>()
  for row, places in reaches {
    for column, reach in places {
      if taken.has((row, column)) { continue }
      (down, across) = reach else (1, 1)
      if min(down, across) < 1 { return BadSpan { row, column, problem: :empty } }
      if max(row + down, column + across) > 4 {
        return BadSpan { row, column, problem: :past_edge }
      }

      for y in row..row + down {
        for x in column..column + across {
          if taken.has((y, x)) { return BadSpan { row, column, problem: :overlap } }
          taken.add((y, x))
        }
      }
    }
  }

  none
}

test "a table is refused just when a span is bad, and the first such span is named" (
  spans: List<(u8, TriedSize, TriedSize)>,
  title: Text,
) {
  var reaches: TriedSpans = [[none; 4]; 4], sheet = ruled(4)
  for (place, down, across) in spans.first_items(3) {
    reaches[place / 4 % 4][place % 4] = (down, across)
  }

  sheet.columns[0].title = title
  rows = reaches.map(places => Row {
    entries: places.map(reach => some(over(reach?.0 else 1, reach?.1 else 1, "a"))),
  })

  if first_bad_span(reaches) is some(bad) {
    expect sheet.render(rows) fails BadSpan {
      row: bad.row,
      column: bad.column,
      problem: bad.problem,
    }
  } else {
    expect sheet.render(rows).size >= 9
  }
}

test "a span's words come before a neighbor's preference, and no more than its words" {
  var sheet = Table { ..ruled(3), border: :ascii, max_width: 25 }
  sheet.columns[2].weight = 100
  rows = [Row { entries: [over(1, 2, "accounting fees"), none, one("a b c d e f g h")] }]
  expect sheet.render(rows)[1..3] == ["| accounting | a b c d  |", "| fees       | e f g h  |"]
}

test "neighboring columns in one group share a heading" {
  var sheet = ruled(5)
  for at, group in ["", "Old", "Old", "New", "Old"] {
    sheet.columns[at].title = "{at}"
    sheet.columns[at].group = group
  }

  expect sheet.render([row_of(["a", "b", "c", "d", "e"])]) == [
    "┌───┬───────┬─────┬─────┐",
    "│ 0 │  Old  │ New │ Old │",
    "│   ├───┬───┼─────┼─────┤",
    "│   │ 1 │ 2 │ 3   │ 4   │",
    "├───┼───┼───┼─────┼─────┤",
    "│ a │ b │ c │ d   │ e   │",
    "└───┴───┴───┴─────┴─────┘",
  ]
}

test "spans that share only some columns keep their words whole if there's room" {
  sheet = Table { ..ruled(3), has_rule_above: none }
  rows = [
    Row { entries: [over(1, 2, "Reconciliation"), none, one("x")] },
    Row { entries: [one("y"), over(1, 2, "Administration"), none] },
  ]

  for max_width in 22..=30 {
    text = Table { ..sheet, max_width }.render(rows).join("\n")
    expect text.contains("Reconciliation") and text.contains("Administration")
  }

  expect Table { ..sheet, max_width: 22 }.render(rows) == [
    "┌────────────────┬───┐",
    "│ Reconciliation │ x │",
    "│ y │ Administration │",
    "└───┴────────────────┘",
  ]

  expect sheet.render(rows) == [
    "┌───────────────────┬─────┐",
    "│ Reconciliation    │ x   │",
    "│ y      │ Administration │",
    "└────────┴────────────────┘",
  ]
}

test "a column that overlapping numbers took past its preference can stay so, to keep a word whole" {
  figure = Entry { text: "777777", span: Span { columns: 2, align: :decimal } }
  var sheet = Table { ..ruled(4), has_rule_above: none, max_width: 19 }
  sheet.columns[1].preferred_width = 0
  rows = [
    Row { entries: [figure, none, one("a"), one("bc")] },
    Row { entries: [one("d"), figure, none, one("e")] },
  ]

  expect sheet.render(rows)[1..3] == ["│ 777777 │ a │ bc │", "│ d │ 777777 │ e  │"]
}
