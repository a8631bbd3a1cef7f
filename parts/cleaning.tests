test "every kind of line break starts a line" {
  line_break = each("\n", "\r\n", "\r", "\u{b}", "\u{c}", "\u{85}", "\u{2028}", "\u{2029}")
  expect clean_lines("a{line_break}{line_break}b") == ["a", "", "b"]
  expect clean_lines("a{line_break}") == ["a"]
  expect clean_lines(line_break) == [""]
}

test "on one line, every kind of line break is one space" {
  line_break = each("\n", "\r\n", "\r", "\u{b}", "\u{c}", "\u{85}", "\u{2028}", "\u{2029}")
  expect on_one_line("{line_break}a{line_break}{line_break}b{line_break}") == " a  b "
  expect on_one_line("a\n\r\r\nb") == "a   b"
}

test "text on one line is cleaned as one line" (text: Text) {
  expect clean_lines(on_one_line(text)).size == 1
}

test "indentation stays and trailing whitespace goes" {
  expect clean_lines("") == [""]
  expect clean_lines("  a  b  ") == ["  a  b"]
  expect clean_lines("\ta\t\n b\u{3000}\nc\u{a0}") == ["    a", " b", "c\u{a0}"]
}

test "control characters are shown and not obeyed" {
  expect clean_lines("\u{1b}[2J\u{0}\u{8}\u{7f}") == ["␛[2J␀␈␡"]
  expect clean_lines("\u{9b}a\u{202e}b\u{2066}") == ["\u{fffd}a\u{fffd}b\u{fffd}"]
}

test "of the characters that are unsafe to print, only the direction marks are left" {
  var left = List<Char>()
  for code in u32(0)..0x1_0000 {
    c = Char.of(code) else continue
    if c.is_unsafe_to_print() and clean_lines("a{c}b").any(line => line.chars.has(c)) {
      left.push(c)
    }
  }

  expect left == ['\u{61c}', '\u{200e}', '\u{200f}']
}

test "a sign with nothing to attach to gets a no-break space" {
  expect clean_lines("\u{301}a") == ["\u{a0}\u{301}a"]
  expect clean_lines("a\u{200b}\u{301}") == ["a\u{200b}\u{a0}\u{301}"]
  expect clean_lines("a\u{600} ") == ["a\u{600}\u{a0}"]
  expect clean_lines("e\u{301} \u{600}1") == ["e\u{301} \u{600}1"]
}

test "no character of a clean line joins a space on either side" (text: Text) {
  for line in clean_lines(text) {
    for grapheme in unicode.graphemes(line) { expect unicode.grapheme_count(" {grapheme} ") == 3 }
  }
}
