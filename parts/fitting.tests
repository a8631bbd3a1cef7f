import unicode
import ./characters { Ruler }

fn split(line: Str) -> List<Character> { Ruler(unicode.display_width).characters(line) }

fn wrapped(line: Str, width: Size) -> List<Text> {
  wrap(line, split(line), width).map(each => each.text)
}

fn truncated(line: Str, width: Size) -> Text {
  truncate(line, split(line), width, Line { text: "…", width: 1 }).text
}

test "lines break between words where they can" {
  expect wrapped("one two  three", 7) == ["one two", "three"]
  expect wrapped("one two  three", 6) == ["one", "two", "three"]
  expect wrapped("a  b abcdefghi c", 4) == ["a  b", "abcd", "efgh", "i c"]
  expect wrapped("a 10\u{a0}kg", 5) == ["a", "10\u{a0}kg"]
  expect wrapped("ab\u{200b}cde", 4) == ["ab\u{200b}", "cde"]
}

type Length = Int where 1 <= it <= 8

test "a word that fits isn't cut, and goes on the first line that has room for it" (
  lengths: List<Length>,
  spare: Length,
) {
  words = lengths.map(length => "x".repeat(length))
  width = (lengths.max() else 1) + spare - 1
  lines = wrapped(words.join(" "), width)
  expect lines.join(" ") == words.join(" ")
  for at in 1..lines.size {
    expect lines[at - 1].size + 1 + lines[at].cut(' ').0.size > width
  }
}

test "no kind of no-break space is broken at, even before a Chinese letter" {
  glue = each("\u{a0}", "\u{2007}", "\u{202f}")
  unit = each("kg", "円")
  expect wrapped("a 10{glue}{unit}", 5) == ["a", "10{glue}{unit}"]
}

test "indentation stays if the first word fits after it" {
  expect wrapped("  ab cd", 4) == ["  ab", "cd"]
  expect wrapped("   ab cd", 4) == ["ab", "cd"]
  expect wrapped("\u{3000}a\u{3000}b", 1) == ["a", "b"]
}

test "Chinese and Japanese break between letters, and keep their punctuation" {
  expect wrapped("ab 日本語", 7) == ["ab 日本", "語"]
  expect wrapped("ab ひらがな", 7) == ["ab ひら", "がな"]
  expect wrapped("ab カタカナ", 7) == ["ab カタ", "カナ"]
  expect wrapped("日本語。「東京」", 6) == ["日本", "語。", "「東", "京」"]
}

test "accents stay with their letters" {
  expect wrapped("e\u{301}a\u{308}\u{323} \u{301}", 1)
    == ["e\u{301}", "a\u{308}\u{323}", " \u{301}"]
  expect truncated("abe\u{301}fg", 4) == "abe\u{301}…"
  expect truncated("abe\u{301}fg", 3) == "ab…"
}

test "truncation drops a wide character whole, and spaces before the ellipsis" {
  expect truncated("日本語", 4) == "日…"
  expect truncated("ab cd", 4) == "ab…"
  expect truncated("abc", 1) == "…"
}

test "the widest word includes the indentation before it" {
  expect widest_word(split("a   bcd e")) == 3
  expect widest_word(split("   ab cde")) == 5
  expect widest_word(split("日本語。")) == 4
}
