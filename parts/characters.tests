fn widths(line: Str) -> List<Int> {
  Ruler(unicode.display_width).characters(line).map(each => Int(each.width))
}

test "a character is measured together with its accents" {
  expect widths("") == []
  expect widths("e\u{301}\u{323}日a") == [1, 2, 1]
  expect widths("👨‍👩‍👧🇳🇴❤️") == [2, 2, 2]
  expect widths("\u{1112}\u{1161}\u{11ab}") == [2]
  expect widths("\u{1000}\u{102c}") == [2]
}

test "a space that carries an accent, or that forbids a break, is no place to wrap" {
  characters = Ruler(unicode.display_width).characters(" \u{3000} \u{301}\u{a0}")
  expect characters.map(each => each.is_space) == [true, true, false, false]
}

fn measure_with(grapheme: Str, odd_one: Str, width: Int) -> Int {
  if grapheme == odd_one { width } else { 1 }
}

test "the user's measure is used, for ASCII too" {
  expect Ruler(measure_with(_, "W", 3)).width("aW日") == 5
}

test "a measure that lines can't be padded under is refused" {
  width = each(0, 2)
  expect Ruler(measure_with(_, " ", width)) fails BadMeasure { character: " ", width }
}

test "a width out of range is refused where its character is used" {
  character = each("x", "é")
  width = each(-1, Int.max_value())
  ruler = Ruler(measure_with(_, character, width))
  expect ruler.width("abc") == 3
  expect ruler.width("a{character}") fails BadMeasure { character, width }
}
