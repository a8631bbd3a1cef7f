// Turns a cell's text into lines that can't disturb the table around them.
import unicode
import ./breaks { is_breaking_space }

const tab = "    "

// Unicode's advice for showing an accent alone is to put it on a no-break space.
const stand_in_base = "\u{a0}"

// Splits text at its line breaks. There's always a line, but a break at the very end adds none.
pub fn clean_lines(text: Str) -> List<Text> {
  if text.bytes.all(byte => byte is ' '..='~') { return [text.trim_end()] }

  var lines = List<Text>(), line = "", previous = ' '
  for c in text.chars {
    if not is_line_break(c) {
      if c == '\t' { line.add(tab) } else { line.push_char(printable(c)) }
    } else if not (previous == '\r' and c == '\n') {
      lines.push(self_contained(trim_end(line)))
      line.clear()
    }

    previous = c
  }

  if not is_line_break(previous) { lines.push(self_contained(trim_end(line))) }
  lines
}

// Makes each line break one space.
pub fn on_one_line(text: Str) -> Text {
  Text.from_chars(text.replace("\r\n", " ").chars.map(c => if is_line_break(c) { ' ' } else { c }))
}

fn is_line_break(c: Char) -> Bool { c is '\n'..='\r' | '\u{85}' | '\u{2028}' | '\u{2029}' }

// Replaces a character that would move the cursor, command the terminal or reverse the rest of the
// line. ASCII's controls get Unicode's pictures of them, such as ␛, so that they can be told apart.
fn printable(c: Char) -> Char {
  match c {
    '\u{0}'..='\u{1f}' => Char.of(0x2400 + u32(Int(c))) else panic("each control has a picture")
    '\u{7f}' => '␡'
    '\u{80}'..='\u{9f}' | '\u{202a}'..='\u{202e}' | '\u{2066}'..='\u{2069}' => '\u{fffd}'
    else => c
  }
}

fn trim_end(line: Str) -> Str { unicode.split_suffix_where(line, is_breaking_space).0 }

// An accent with no letter would join the padding or the border before it, and a few signs, such as
// U+0600, would join what comes after. The line's width would then not be the sum of its parts.
fn self_contained(line: Str) -> Text {
  var out = ""
  for grapheme in unicode.graphemes(line) {
    if grapheme.size > 1 and is_one_grapheme(" {grapheme}") { out.add(stand_in_base) }
    out.add(grapheme)
    if grapheme.size > 1 and is_one_grapheme("{grapheme} ") { out.add(stand_in_base) }
  }

  out
}

fn is_one_grapheme(text: Str) -> Bool { unicode.grapheme_count(text) == 1 }
