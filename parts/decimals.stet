// Finds the place in a line that decimal alignment lines up.
import unicode
import ./characters { Ruler, first_char, total_width }

// Returns the width of a line from its decimal mark on, or from where a whole number's mark would
// be. Returns none for a line with no digit, which is only text.
pub fn tail_width(line: Str, mark: Char, ruler: Ruler) -> Size? {
  characters = ruler.characters(line)
  bases = characters.map(each => base_of(line[each.start..each.end]))
  start = find_mark(bases, mark) else end_of_number(bases) else return none
  total_width(characters[start..])
}

// A digit needn't come first in its character, since it can follow a sign such as U+0600.
fn base_of(character: Str) -> Char {
  character.chars.first_where(unicode.is_digit) else first_char(character)
}

// A mark follows a digit, or leads one as in ".5".
fn find_mark(chars: [Char], mark: Char) -> Size? {
  for at, c in chars {
    if c != mark { continue }
    if is_digit_at(chars, at - 1) { return at }
    if is_digit_at(chars, at + 1)
        and not is_abbreviation(chars[..at])
        and not has_own_mark(chars[at + 1..], mark) {
      return at
    }
  }

  none
}

// Whether a dot after this text would end an abbreviation, as in "Rs.5" and "S/.5".
fn is_abbreviation(before: [Char]) -> Bool {
  before.last_where(c => c != '/' and not unicode.is_default_ignorable(c)) is some(last)
    and unicode.is_letter(last)
}

// Whether the number that this text begins with has a mark, as the one in "₹.1,200.50" does. The
// second number of ".85-1.00" doesn't count.
fn has_own_mark(chars: [Char], mark: Char) -> Bool {
  number = chars[..end_of_number(chars) else panic("the text begins with a digit")]
  number.first_where(c => c == mark or not (unicode.is_digit(c) or groups_digits(c))) == mark
}

fn groups_digits(c: Char) -> Bool { c is ',' | '.' | '\'' | '’' | '\u{66c}' or c.is_space() }

// Returns where the first number ends. It goes on past a lone separator, as in "1,200" or "1 200".
fn end_of_number(chars: [Char]) -> Size? {
  start = try chars.find_where(unicode.is_digit)
  for at in start..chars.size {
    is_separator = not unicode.is_letter(chars[at]) and is_digit_at(chars, at + 1)
    if not is_digit_at(chars, at) and not is_separator { return at }
  }

  chars.size
}

fn is_digit_at(chars: [Char], at: Int) -> Bool { chars.get(at) is some(c) and unicode.is_digit(c) }
