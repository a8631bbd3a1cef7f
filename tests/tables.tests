// Examples of unpaged tables: their borders, alignment, widths, measures and refusals.
import texttable { BadMeasure, BadSpan, Border, Column, SpanProblem, Table, TooNarrow }
import ./helpers { Texts, titled }

data Fruit { name: Text, count: Int }

fn name(fruit: Fruit) -> Text { fruit.name }
fn count(fruit: Fruit, unit: Str) -> Text { "{fruit.count} {unit}" }
fn is_total(fruit: Fruit) -> Bool { fruit.name == "Total" }

test "rows of the caller's own type become a table" {
  fruits = Table<Fruit> {
    columns: [
      Column { title: "Fruit", text: name },
      Column { text: count(_, "kg"), align: :right },
    ],
    has_rule_above: is_total,
  }

  rows = [
    Fruit { name: "Pe\u{302}che", count: 9 },
    Fruit { name: "りんご", count: 12 },
    Fruit { name: "Total", count: 21 },
  ]

  expect fruits.render(rows) == [
    "┌────────┬───────┐",
    "│ Fruit  │       │",
    "├────────┼───────┤",
    "│ Pe\u{302}che  │  9 kg │",
    "│ りんご │ 12 kg │",
    "├────────┼───────┤",
    "│ Total  │ 21 kg │",
    "└────────┴───────┘",
  ]
}

test "each line of a cell is aligned on its own" {
  var sheet = titled(["", "", ""])
  sheet.columns[1].align = :center
  sheet.columns[2].align = :right
  expect sheet.render([["a\nbcd", "a\nbcde\nfg", "a\nbcd"]]) == [
    "┌─────┬──────┬─────┐",
    "│ a   │  a   │   a │",
    "│ bcd │ bcde │ bcd │",
    "│     │  fg  │     │",
    "└─────┴──────┴─────┘",
  ]
}

fn drawn(border: Border, padding: texttable.Width) -> List<Text> {
  Table { ..titled(["A", "B"]), border, padding }.render([["1", "22"]])
}

test "border styles" {
  expect drawn(:rounded, 0) == ["╭─┬──╮", "│A│B │", "├─┼──┤", "│1│22│", "╰─┴──╯"]
  expect drawn(:heavy, 0) == ["┏━┳━━┓", "┃A┃B ┃", "┣━╋━━┫", "┃1┃22┃", "┗━┻━━┛"]
  expect drawn(:double, 0) == ["╔═╦══╗", "║A║B ║", "╠═╬══╣", "║1║22║", "╚═╩══╝"]
  expect drawn(:ascii, 0) == ["+-+--+", "|A|B |", "+-+--+", "|1|22|", "+-+--+"]
  expect drawn(:plain, 1) == ["A   B ", "-- ---", "1   22"]
  expect drawn(:blank, 2) == ["A     B ", "1     22"]
}

test "a table with no cells has no lines, and one with no rows keeps its header" {
  expect titled([]).render([["a"]]) == []
  expect titled([""]).render([]) == []
  expect titled(["A"]).render([]) == ["┌───┐", "│ A │", "└───┘"]
  expect titled([""]).render([[""]]) == ["┌──┐", "│  │", "└──┘"]
}

test "columns wrap or truncate to fit, but a title is never truncated" {
  var sheet = Table { ..titled(["Note", "File name"]), max_width: 18 }
  sheet.columns[1].overflow = :truncate
  expect sheet.render([["paid in full", "invoice.pdf\nnone"]]) == [
    "┌────────┬───────┐",
    "│ Note   │ File  │",
    "│        │ name  │",
    "├────────┼───────┤",
    "│ paid   │ invo… │",
    "│ in     │ none  │",
    "│ full   │       │",
    "└────────┴───────┘",
  ]
}

test "a line that exactly fits is kept whole, though the next is too long" {
  var sheet = Table { ..titled([""]), border: :blank, max_width: 4 }
  expect sheet.render([["a  b\nabcde"]]) == ["a  b", "abcd", "e   "]
  sheet.columns[0].overflow = :truncate
  expect sheet.render([["a  b\nabcde"]]) == ["a  b", "abc…"]
}

test "a column gets its preferred width, whether its text is longer or shorter" {
  var sheet = Table {
    ..titled(["", ""]),
    border: :ascii,
    max_width: each(none, some(15), some(80)),
  }

  sheet.columns[0].preferred_width = 3
  sheet.columns[1].preferred_width = 5
  expect sheet.render([["one two", "a"]])[1..3] == ["| one | a     |", "| two |       |"]
}

test "a table fills its width only when asked" {
  var sheet = Table { ..titled(["", ""]), max_width: 17 }
  sheet.columns[1].weight = 3
  expect sheet.render([["a", "b"]])[1] == "│ a │ b │"
  expect Table { ..sheet, should_fill: true }.render([["a", "b"]])[1] == "│ a   │ b       │"
}

test "with no max_width, there's nothing to fill" {
  expect Table { ..titled(["", ""]), should_fill: true }.render([["a", "b"]])
    == ["┌───┬───┐", "│ a │ b │", "└───┴───┘"]
}

test "very many columns, in very many groups, don't take long" {
  count = 40_000
  var sheet = Table {
    ..titled(List.filled(count, "")),
    border: :ascii,
    padding: 0,
    max_width: 6 * count + 1,
    should_fill: true,
  }

  for at, edit column in sheet.columns { column.group = "{at / 2 % 2}" }
  expect sheet.render([List.filled(count, "a")])[5] == "|a    ".repeat(count) + "|"
}

test "the width needed allows for minimums, wide characters and the ellipsis" {
  var sheet = Table { ..titled(["", "", ""]), max_width: 18, ellipsis: :dots }
  sheet.columns[0].min_width = 4
  sheet.columns[2].overflow = :truncate
  rows: List<Texts> = [["a", "日", "abcd"]]
  expect sheet.render(rows) fails TooNarrow { needed: 19, available: 18 }
  expect Table { ..sheet, max_width: 19 }.render(rows)[1] == "│ a    │ 日 │ ... │"
}

test "text that's narrower than the ellipsis needs no room for it" {
  var sheet = Table { ..titled([""]), border: :blank, max_width: -1, ellipsis: :dots }
  sheet.columns[0].overflow = :truncate
  text = each("", "a", "ab")
  expect sheet.render([[text]]) fails TooNarrow { needed: text.size, available: -1 }
  expect Table { ..sheet, max_width: text.size }.render([[text]]) == [text]
}

// Terminals set up for East Asian text draw these 2 wide.
fn east_asian(character: Str) -> Int {
  if "─│┌┬┐├┼┤└┴┘…°".contains(character) { 2 } else { texttable.display_width(character) }
}

test "the user's measure applies to the borders and the ellipsis too" {
  var sheet = Table { ..titled(["", ""]), max_width: 17, measure: east_asian }
  sheet.columns[1].overflow = :truncate
  expect sheet.render([["5°", "abcdef"]]) == ["┌──-┬───┐", "│ 5° │ ab… │", "└──-┴───┘"]
}

fn like_wcwidth(character: Str) -> Int {
  if character == "\u{378}" { -1 } else { 1 }
}

test "a negative width is refused" {
  sheet = Table { ..titled([""]), measure: like_wcwidth }
  expect sheet.render([["a\u{378}"]]) fails BadMeasure { character: "\u{378}", width: -1 }
}

fn widest_allowed(character: Str) -> Int {
  if character.is_ascii() { 1 } else { 0xffff_ffff }
}

test "a letter and its vowel sign can each have the largest width that a measure may give" {
  sheet = Table {
    ..titled([""]),
    border: :blank,
    ellipsis: :tilde,
    max_width: 80,
    measure: widest_allowed,
  }

  expect sheet.render([["\u{1000}\u{102c}"]]) fails TooNarrow {
    needed: 2 * 0xffff_ffff,
    available: 80,
  }
}

fn both_columns(_row: Texts) -> texttable.Span { texttable.Span { columns: 2 } }

test "a span is truncated at once, however wide its text is" {
  var sheet = Table {
    ..titled(["", ""]),
    border: :blank,
    ellipsis: :tilde,
    max_width: 6,
    measure: widest_allowed,
  }

  sheet.columns[0].span = both_columns
  sheet.columns[0].overflow = :truncate
  expect sheet.render([["abéééé"]]) == ["ab~   "]
}

test "a character too wide for the table is refused before it can be wrapped" {
  sheet = Table { ..titled([""]), border: :blank, max_width: 1 }
  expect sheet.render([["a😀"]]) fails TooNarrow { needed: 2, available: 1 }
}

test "each refusal says what's wrong" {
  expect "{TooNarrow { needed: 19, available: 18 }}"
    == "the table needs a width of 19, and has only 18"
  expect "{texttable.TooShort { needed: 5, available: 4 }}"
    == "a page needs a height of 5, and has only 4"
  expect "{texttable.NoRoomForLabel { needed: 3, available: 1 }}"
    == "a page's label needs a width of 3, and the table has only 1"
  expect "{BadMeasure { character: "é", width: -1 }}"
    == `the measure gives "é" the unusable width -1`
  expect [SpanProblem.empty, :past_edge, :overlap].map(
    problem => "{BadSpan { row: 1, column: 2, problem }}"
  )
    == [
      "the span at row 1, column 2 covers no cells",
      "the span at row 1, column 2 reaches past the table's edge",
      "the span at row 1, column 2 overlaps another",
    ]
}
