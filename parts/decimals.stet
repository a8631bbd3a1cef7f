// Finds the place in a line that decimal alignment lines up.
import unicode
import ./characters { Ruler, first_char, total_width }

// Returns the width of a line from its decimal mark on, or from where a whole number's mark would
// be. Returns none for a line with no digit, which is only text.
pub fn tail_width(line: Str, mark: Char, ruler: Ruler) -> Size? {
  characters = ruler.characters(line)
  bases = characters.map(each => base_of(line[each.start..each.end]))
  start = find_mark(bases, mark) else end_of_whole(bases, mark) else return none
  total_width(characters[start..])
}

// A digit needn't come first in its character, since it can follow a sign such as U+0600.
fn base_of(character: Str) -> Char {
  character.chars.first_where(unicode.is_digit) else first_char(character)
}

// A mark follows a digit, or leads one as in ".5".
fn find_mark(chars: [Char], mark: Char) -> Size? {
  for at, c in chars {
    if c != mark { continue }
    if is_digit_at(chars, at - 1) { return at }
    if is_digit_at(chars, at + 1)
        and not is_abbreviation(chars[..at])
        and not has_own_mark(chars[at + 1..], mark) {
      return at
    }
  }

  none
}

// Whether a dot after this text would end an abbreviation, as in "Rs.5" and "S/.5".
fn is_abbreviation(before: [Char]) -> Bool {
  before.last_where(c => c != '/' and not unicode.is_default_ignorable(c)) is some(last)
    and unicode.is_letter(last)
}

// Whether the number that this text begins with has a mark, as the one in "₹.1,200.50" does. The
// second number of ".85 1.00" doesn't count, and nor does the full stop of "p = .05.".
fn has_own_mark(chars: [Char], mark: Char) -> Bool {
  end = end_of_whole(chars, mark) else panic("the text begins with a digit")
  chars.get(end) == mark and is_digit_at(chars, end + 1)
}

// Returns where the first number's whole part ends.
fn end_of_whole(chars: [Char], mark: Char) -> Size? {
  start = try chars.find_where(unicode.is_digit)
  var end = start + count_digits(chars[start..])
  while chars.get(end) is some(c) and c != mark {
    digits = count_digits(chars[end + 1..])
    if not groups_digits(c, digits) { break }
    end += 1 + digits
  }

  end
}

// Whether a number goes on past a character that so many digits follow, as in "1,20,000" or "1
// 200".
fn groups_digits(c: Char, digits: Size) -> Bool {
  if c.is_space() { return digits == 3 }
  c is ',' | '.' | '\'' | '’' | '_' | '，' | '\u{60c}' | '\u{66c}' and digits >= 2
}

fn count_digits(chars: [Char]) -> Size {
  chars.find_where(c => not unicode.is_digit(c)) else chars.size
}

fn is_digit_at(chars: [Char], at: Int) -> Bool { chars.get(at) is some(c) and unicode.is_digit(c) }
