import unicode
import ./characters { Ruler }

fn label_at(number: Int, _count: Int, texts: List<Text>) -> Text { texts[number - 1] }

fn drawn(texts: List<Text>, width: Size) -> List<Text> {
  ruler = Ruler(unicode.display_width)
  Labeler { label: label_at(_, _, texts), width, ruler }.draw(texts.size)
}

test "a label that fits is whole, and aligned right" {
  expect drawn(["abcde", "ab", "日本", "e\u{301}", ""], 5)
    == ["abcde", "   ab", " 日本", "    e\u{301}", "     "]
}

test "line breaks become spaces, and then a label is cleaned as a cell is" {
  expect drawn(["a\r\nb\n\n", "a \n b", "a\tb\t", "\u{1b}[2J", "a\u{3000}", "a\u{a0}", "\n"], 6)
    == ["   a b", " a   b", "a    b", "  ␛[2J", "     a", "    a\u{a0}", "      "]

  expect drawn(["\u{301}a"], 3) == [" \u{a0}\u{301}a"]
}

test "a label that's too wide is refused" {
  expect drawn([each("abcde", "ab cd", "abe\u{301}cd")], 4) fails NoRoomForLabel {
    needed: 5,
    available: 4,
  }

  expect drawn(["日本語"], 4) fails NoRoomForLabel { needed: 6, available: 4 }
}

test "labels are refused only if one is too wide, and the widest is reported" {
  expect drawn(["1", "10"], 2) == [" 1", "10"]
  expect drawn([""], 0) == [""]
  expect drawn(["1"], 0) fails NoRoomForLabel { needed: 1, available: 0 }
  expect drawn(["10", "1000", "1"], 1) fails NoRoomForLabel { needed: 4, available: 1 }
}
