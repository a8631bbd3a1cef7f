import unicode
import ./cells { Ellipsis }
import ./characters { Ruler }

fn text_at(number: Int, _count: Int, texts: List<Text>) -> Text { texts[number - 1] }

fn drawn(texts: List<Text>, width: Size, ellipsis: Ellipsis = :single) -> List<Text> {
  typesetter = Typesetter(Ruler(unicode.display_width), ellipsis)
  Labeler { label: text_at(_, _, texts), width, typesetter }.draw(texts.size)
}

test "a label that fits is whole, and aligned right" {
  expect drawn(["abcde", "ab", "日本", "e\u{301}", ""], 5)
    == ["abcde", "   ab", " 日本", "    e\u{301}", "     "]
}

test "line breaks become spaces, and then a label is cleaned as a cell is" {
  expect drawn(["a\r\nb\n\n", "a \n b", "a\tb\t", "\u{1b}[2J", "a\u{3000}", "a\u{a0}", "\n"], 6)
    == ["   a b", " a   b", "a    b", "  ␛[2J", "     a", "    a\u{a0}", "      "]

  expect drawn(["\u{301}a"], 3) == [" \u{a0}\u{301}a"]
}

test "a label that's too wide is cut between characters, and shows it" {
  expect drawn(["abcde", "ab cd", "日本語", "abe\u{301}cd"], 4)
    == ["abc…", " ab…", " 日…", "abe\u{301}…"]

  expect drawn(["abcd"], 3, :dots) == ["..."]
}

test "labels are refused only if one is too wide, and so is the ellipsis" {
  expect drawn(["1", "10"], 2, :dots) == [" 1", "10"]
  expect drawn([""], 0) == [""]
  expect drawn(["1"], 0) fails NoRoomForLabel { needed: 1, available: 0 }
  expect drawn(["1", "10"], 1, :dots) fails NoRoomForLabel { needed: 2, available: 1 }
  expect drawn(["10", "1000", "1"], 1, :dots) fails NoRoomForLabel { needed: 3, available: 1 }
}
