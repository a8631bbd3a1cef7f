// Where the lines of a wrapped cell break.
import texttable { Table, TooNarrow }
import ./helpers { Texts, titled, wrapped }

test "a number or a word after a Chinese or Japanese letter is kept whole" {
  expect wrapped("合計1,200,000円", 10) == ["合計", "1,200,000", "円"]
  expect wrapped("使用Windows系统", 8) == ["使用", "Windows", "系统"]
  expect wrapped("サーバーError", 10) == ["サーバー", "Error"]
}

test "the half-width long vowel mark stays with its letter, as the wide one does" {
  expect wrapped("ｾﾝﾀｰ1,200", 5) == ["ｾﾝﾀｰ", "1,200"]
  expect wrapped("ｾﾝﾀｰ", 3) == ["ｾﾝ", "ﾀｰ"]
}

test "punctuation stays with the letter before it" {
  expect wrapped("合計：1,200円", 8) == ["合計：", "1,200円"]
  expect wrapped("(税込)1,200", 7) == ["(税込)", "1,200"]
  expect wrapped("完了。Next", 5) == ["完", "了。", "Next"]
}

test "a sign or an opening bracket stays with what follows it" {
  sign = each("-", "▲", "$")
  expect wrapped("残高{sign}1,200", 6) == ["残高", "{sign}1,200"]
  expect wrapped("詳細(see note)", 7) == ["詳細", "(see", "note)"]
}

test "a wide comma between digits is no place to break" {
  expect wrapped("計１，２００円", 10) == ["計", "１，２００", "円"]
}

test "a no-break space holds a number to the letter before it" {
  expect wrapped("合計\u{a0}1,200", 8) == ["合", "計\u{a0}1,200"]
}

test "an opening bracket that carries a vowel sign no longer holds on to the next letter" {
  expect wrapped("a (日", 4) == ["a", "(日"]
  expect wrapped("a (\u{102c}日", 5) == ["a (\u{102c}", "日"]
}

test "columns get the width that keeps such numbers whole, but their minimums ignore them" {
  sheet = titled(["", ""])
  rows: List<Texts> = [["振込手数料1,200,000円", "請求書INV20270106を送付"]]
  expect Table { ..sheet, max_width: 10 }.render(rows) fails TooNarrow { needed: 11, available: 10 }
  expect Table { ..sheet, max_width: 27 }.render(rows) == [
    "┌───────────┬─────────────┐",
    "│ 振込手数  │ 請求書      │",
    "│ 料        │ INV20270106 │",
    "│ 1,200,000 │ を送付      │",
    "│ 円        │             │",
    "└───────────┴─────────────┘",
  ]
}

test "one space of indentation gives way, so that the word after it isn't cut" {
  indent = each(" ", "\u{3000}")
  expect wrapped("{indent}1,200,000円", 9) == ["1,200,000", "円"]
  expect wrapped("{indent}1,200円", 7) == ["{indent}1,200", "円"]
}

test "one space of indentation gives way in a line with no Chinese or Japanese letter too" {
  sheet = Table { ..titled([""]), border: :blank, max_width: 4 }
  expect Table { ..sheet, max_width: 9 }.render([[" 1,200,000"]]) == ["1,200,000"]
  expect sheet.render([[" abcd"]]) == ["abcd"]
  expect sheet.render([[" ab cd"]]) == [" ab ", "cd  "]
}

test "a column asks for room to keep one space of indentation, in any script" {
  rest = each("ef", "円")
  sheet = Table { ..titled(["", ""]), border: :ascii, padding: 0, max_width: 10 }
  expect sheet.render([[" abcd {rest}", "gh ij"]])[1..3] == ["| abcd|gh|", "|{rest}   |ij|"]
}
