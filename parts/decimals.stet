// Finds the place in a line that decimal alignment lines up.
import unicode
import ./characters { Ruler, first_char, total_width }

// Returns the width of a line from its decimal mark on, or from where a whole number's mark would
// be. Returns none for a line with no digit, which is only text.
pub fn tail_width(line: Str, mark: Char, ruler: Ruler) -> Size? {
  characters = ruler.characters(line)
  bases = characters.map(each => base_of(line[each.start..each.end]))
  start = find_mark(bases, mark) else end_of_number(bases) else return none
  total_width(characters[start..])
}

// A digit needn't come first in its character, since it can follow a sign such as U+0600.
fn base_of(character: Str) -> Char {
  character.chars.first_where(unicode.is_digit) else first_char(character)
}

// A mark follows a digit, or leads one as in ".5". The dot in "Rs.5" is an abbreviation's.
fn find_mark(chars: [Char], mark: Char) -> Size? {
  for at, c in chars {
    if c != mark { continue }
    follows_letter = at > 0 and unicode.is_letter(chars[at - 1])
    if is_digit_at(chars, at - 1) or (is_digit_at(chars, at + 1) and not follows_letter) {
      return at
    }
  }

  none
}

// Returns where the first number ends. It goes on past a lone separator, as in "1,200" or "1 200".
fn end_of_number(chars: [Char]) -> Size? {
  start = try chars.find_where(unicode.is_digit)
  for at in start..chars.size {
    is_separator = not unicode.is_letter(chars[at]) and is_digit_at(chars, at + 1)
    if not is_digit_at(chars, at) and not is_separator { return at }
  }

  chars.size
}

fn is_digit_at(chars: [Char], at: Int) -> Bool { chars.get(at) is some(c) and unicode.is_digit(c) }
