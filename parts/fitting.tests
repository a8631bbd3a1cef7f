import unicode
import ./characters { Ruler }

fn split(line: Str) -> List<Character> { Ruler(unicode.display_width).characters(line) }

fn wrapped(line: Str, width: Size) -> List<Text> {
  wrap(line, split(line), width).map(each => each.text)
}

fn truncated(line: Str, width: Size) -> Text {
  truncate(line, split(line), width, Line { text: "…", width: 1 }).text
}

test "lines break between words where they can" {
  expect wrapped("one two  three", 7) == ["one two", "three"]
  expect wrapped("one two  three", 6) == ["one", "two", "three"]
  expect wrapped("a  b abcdefghi c", 4) == ["a  b", "abcd", "efgh", "i c"]
  expect wrapped("a 10\u{a0}kg", 5) == ["a", "10\u{a0}kg"]
  expect wrapped("ab\u{200b}cde", 4) == ["ab\u{200b}", "cde"]
}

test "indentation stays if the first word fits after it" {
  expect wrapped("  ab cd", 4) == ["  ab", "cd"]
  expect wrapped("   ab cd", 4) == ["ab", "cd"]
  expect wrapped("\u{3000}a\u{3000}b", 1) == ["a", "b"]
}

test "Chinese and Japanese break between letters, and keep their punctuation" {
  expect wrapped("ab 日本語", 7) == ["ab 日本", "語"]
  expect wrapped("日本語。「東京」", 6) == ["日本", "語。", "「東", "京」"]
}

test "accents stay with their letters" {
  expect wrapped("e\u{301}a\u{308}\u{323} \u{301}", 1)
    == ["e\u{301}", "a\u{308}\u{323}", " \u{301}"]
  expect truncated("abe\u{301}fg", 4) == "abe\u{301}…"
  expect truncated("abe\u{301}fg", 3) == "ab…"
}

test "truncation drops a wide character whole, and spaces before the ellipsis" {
  expect truncated("日本語", 4) == "日…"
  expect truncated("ab cd", 4) == "ab…"
  expect truncated("abc", 1) == "…"
}

test "the widest word includes the indentation before it" {
  expect widest_word(split("a   bcd e")) == 3
  expect widest_word(split("   ab cde")) == 5
  expect widest_word(split("日本語。")) == 4
}
