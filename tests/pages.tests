// Examples of tables in pages.
import texttable { BadMeasure, BadSpan, Keep, Page, RowRange, Table, TooNarrow, TooShort }
import ./sheets { Row, keep_of, one, over, row_of, sheet_of }
import ./statement { expenses, lines_of, ranges, statement }

test "a table that fits is one page, of its unpaged lines" {
  expect statement().render_pages(expenses(), each(9, 10, Int.max_value()))
    == [Page { lines: statement().render(expenses()), rows: RowRange { first: 0, last: 3 } }]
}

test "each page has the frame and the header, and a row that starts one loses its rule" {
  pages = statement().render_pages(expenses(), each(7, 8))
  expect ranges(pages) == [(0, 2), (3, 3)]
  expect pages[0].lines == [
    "┌───────┬──────────┐",
    "│ Item  │   Amount │",
    "├───────┼──────────┤",
    "│ Rent  │ 1,200.5  │",
    "│ Tea   │     3.75 │",
    "│ Ink   │    12    │",
    "└───────┴──────────┘",
  ]

  expect pages[1].lines == [
    "┌───────┬──────────┐",
    "│ Item  │   Amount │",
    "├───────┼──────────┤",
    "│ Total │ 1,216.25 │",
    "└───────┴──────────┘",
  ]
}

test "a total takes the row before it to its page, if the two fit on one" {
  sheet = Table { ..statement(), keep_with: keep_of }
  var rows = expenses()
  rows[3].keep = each(:previous, :both)
  expect ranges(sheet.render_pages(rows, 6)) == [(0, 1), (2, 2), (3, 3)]
  pages = sheet.render_pages(rows, 7)
  expect ranges(pages) == [(0, 1), (2, 3)]
  expect pages[0].lines == rent_and_tea
  expect pages[1].lines == [
    "┌───────┬──────────┐",
    "│ Item  │   Amount │",
    "├───────┼──────────┤",
    "│ Ink   │    12    │",
    "├───────┼──────────┤",
    "│ Total │ 1,216.25 │",
    "└───────┴──────────┘",
  ]
}

const rent_and_tea: List<Text> = [
  "┌───────┬──────────┐",
  "│ Item  │   Amount │",
  "├───────┼──────────┤",
  "│ Rent  │ 1,200.5  │",
  "│ Tea   │     3.75 │",
  "└───────┴──────────┘",
]

test "a heading goes to the next row's page, where the header's rule suits it" {
  rows = expenses()[..2]
    + [Row { entries: [over(1, 2, "Office"), none], keep: :next }, row_of(["Ink\nblack", "12"])]

  pages = Table { ..statement(), keep_with: keep_of }.render_pages(rows, 7)
  expect ranges(pages) == [(0, 1), (2, 3)]
  expect pages[0].lines == rent_and_tea
  expect pages[1].lines == [
    "┌───────┬──────────┐",
    "│ Item  │   Amount │",
    "├───────┴──────────┤",
    "│ Office           │",
    "│ Ink   │    12    │",
    "│ black │          │",
    "└───────┴──────────┘",
  ]
}

test "a heading has a page to itself if the row that it's kept with fills one" {
  sheet = Table { ..sheet_of([""]), border: :blank, keep_with: keep_of }
  rows = [row_of(["a"]), Row { ..row_of(["H"]), keep: :next }, row_of(["1\n2\n3"])]
  expect ranges(sheet.render_pages(rows, 3)) == [(0, 0), (1, 1), (2, 2)]
  expect ranges(sheet.render_pages(rows, 4)) == [(0, 0), (1, 2)]
}

test "a span is split before rows that are kept together are" {
  sheet = Table { ..sheet_of(["", ""]), border: :blank, keep_with: keep_of }
  var rows = List.filled(5, row_of(["a", "b"]))
  rows[1].keep = :next
  rows[2].entries[0] = over(3, 1, "a")
  expect ranges(sheet.render_pages(rows, 4)) == [(0, 0), (1, 4)]
  expect ranges(sheet.render_pages(rows, 3)) == [(0, 0), (1, 3), (4, 4)]
  expect sheet.render_pages(rows, 0) fails TooShort { needed: 1, available: 0 }
}

test "keeping with a row that doesn't exist means nothing" {
  var rows = expenses()
  rows[0].keep = :previous
  rows[3].keep = :next
  height = each(5..10)
  expect Table { ..statement(), keep_with: keep_of }.render_pages(rows, height)
    == statement().render_pages(rows, height)
}

fn never_asked(_row: Row) -> Keep { panic("an unpaged table asked what to keep") }

test "an unpaged table ignores what's kept together" {
  expect Table { ..statement(), keep_with: never_asked }.render(expenses())
    == statement().render(expenses())
}

fn span_over_rule(text: Str, height: Int) -> List<Page> {
  rows = [
    Row { entries: [over(2, 1, text), one("x")] },
    Row { entries: [none, one("y")], is_ruled: true },
  ]

  sheet_of(["", ""]).render_pages(rows, height)
}

test "a rule's line that has a span's text on it stays, without the rule" {
  pages = span_over_rule("a\nb\nc", 4)
  expect ranges(pages) == [(0, 0), (1, 1)]
  expect pages[0].lines == ["┌───┬───┐", "│ a │ x │", "└───┴───┘"]
  expect pages[1].lines == ["┌───┬───┐", "│ b │   │", "│ c │ y │", "└───┴───┘"]
}

test "such a line can be all that a page shows of its row" {
  pages = span_over_rule("a\nb\nc", 3)
  expect ranges(pages) == [(0, 0), (1, 1), (1, 1)]
  expect pages.map(page => page.lines[1]) == ["│ a │ x │", "│ b │   │", "│ c │ y │"]
}

test "a rule's line is left out if the span has ended, or has an empty line there" {
  expect span_over_rule("a", 4)[1].lines == ["┌───┬───┐", "│   │ y │", "└───┴───┘"]
  expect span_over_rule("a\n\nc", 4)[1].lines == ["┌───┬───┐", "│ c │ y │", "└───┴───┘"]
}

test "a row that's taller than a page starts one, and goes on where it left off" {
  sheet = Table { ..sheet_of(["T"]), border: :plain }
  rows = ["a", "b\nc\nd\ne", "f"].map(text => row_of([text]))
  pages = sheet.render_pages(rows, 5)
  expect ranges(pages) == [(0, 0), (1, 1), (1, 2)]
  expect lines_of(pages) == [["T", "-", "a"], ["T", "-", "b", "c", "d"], ["T", "-", "e", "f"]]
  expect sheet.render_pages(rows, 2) fails TooShort { needed: 3, available: 2 }
}

test "a page needs room for the frame, the header and one line of a row" {
  expect ranges(statement().render_pages(expenses(), 5)) == [(0, 0), (1, 1), (2, 2), (3, 3)]
  height = each(4, 0, -1, Int.min_value())
  expect statement().render_pages(expenses(), height) fails TooShort {
    needed: 5,
    available: height,
  }
}

test "a group with no titles leaves an empty row in the header, which a page has to hold" {
  var sheet = sheet_of(["", ""])
  for edit column in sheet.columns { column.group = "Q1" }
  rows = [row_of(["a", "b"])]
  expect sheet.render_pages(rows, 6) fails TooShort { needed: 7, available: 6 }
  expect sheet.render(rows) == [
    "┌───────┐",
    "│  Q1   │",
    "├───┬───┤",
    "│   │   │",
    "├───┼───┤",
    "│ a │ b │",
    "└───┴───┘",
  ]
}

fn too_wide(_character: Str) -> Int { 2 }

test "the other failures come before a height's" {
  expect Table { ..statement(), max_width: 10 }.render_pages(expenses(), 4) fails TooNarrow {
    needed: 16,
    available: 10,
  }

  expect Table { ..statement(), measure: too_wide }.render_pages(expenses(), 4) fails BadMeasure {
    character: " ",
    width: 2,
  }

  expect statement().render_pages([Row { entries: [over(2, 1, "a"), one("1")] }], 4) fails BadSpan {
    row: 0,
    column: 0,
    problem: :past_edge,
  }
}

test "a header with no rows is one page, which needs just its own height" {
  lines = statement().render([])
  expect lines.size == 3
  expect statement().render_pages([], 3) == [Page { lines, rows: none }]
  expect statement().render_pages([], 2) fails TooShort { needed: 3, available: 2 }
}

test "a table with no lines has no pages, at any height" {
  height = each(-1, 0, 9)
  expect sheet_of(["", ""]).render_pages([], height) == []
  expect Table<Row> { columns: [] }.render_pages(expenses(), height) == []
}
