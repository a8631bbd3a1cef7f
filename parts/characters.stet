// Splits a line into the characters that a person sees, and measures them.
import unicode

// A number of terminal columns that comes from the user. The limit keeps sums of them from
// overflowing, and a single line of that width would take 4 GB.
pub type Width = Int where 0 <= it <= 0xffff_ffff

// The measure gave a width that no table can be built on: one that isn't a Width, or one other than
// 1 for the space that lines are padded with.
pub data BadMeasure { character: Text, width: Int }

BadMeasure is Shown {
  fn text(self) -> Text {
    "the measure gives \"{@character}\" the unusable width {@width}"
  }
}

// A character with its accents, at the bytes from start to end of its line. Nothing splits one.
pub data Character {
  start: Size,
  end: Size,
  width: Size,
  is_space: Bool,
  starts_word: Bool,  // A line may break before it, even with no space there.
}

// A measure, with its answers for printable ASCII worked out beforehand.
pub type Ruler { measure: fn(Str) -> Int, ascii_widths: List<Int> }

pub fn Ruler.new(take measure: fn(Str) -> Int) -> Ruler {
  space_width = measure(" ")
  if space_width != 1 { fail BadMeasure { character: " ", width: space_width } }

  var ascii_widths = List<Int>()
  for byte in u8(' ')..=u8('~') { ascii_widths.push(measure("{Char(byte)}")) }
  Ruler { measure, ascii_widths }
}

fn Ruler.grapheme_width(self, grapheme: Str) -> Width {
  is_plain = grapheme.size == 1 and grapheme[0] is ' '..='~'
  width = if is_plain { @ascii_widths[grapheme[0] - ' '] } else { @measure(grapheme) }
  Width.of(width) else fail BadMeasure { character: grapheme, width }
}

pub fn Ruler.width(self, line: Str) -> Size { total_width(@characters(line)) }

pub fn Ruler.characters(self, line: Str) -> List<Character> {
  var characters = List<Character>(), start = 0, previous = ' '
  characters.reserve(line.size)
  for grapheme in unicode.graphemes(line) {
    end = start + grapheme.size
    width = @grapheme_width(grapheme)
    first = first_char(grapheme)

    // Unicode makes a few vowel signs, as in Burmese, graphemes of their own.
    if is_spacing_mark(first) and edit characters.last() is some(base) {
      base = Character { ..base, end, width: base.width + width, is_space: false }
    } else {
      is_space = grapheme.size == first.utf8_size() and is_breaking_space(first)
      starts_word = is_word_boundary(previous, first)
      characters.push(Character { start, end, width, is_space, starts_word })
    }

    start = end
    previous = first
  }

  characters
}

pub fn total_width(characters: [Character]) -> Size { characters.sum(each => each.width) }

pub fn first_char(grapheme: Str) -> Char {
  var rest = grapheme
  rest.next_char() else panic("a grapheme isn't empty")
}

// Whitespace that a line may break at, which leaves out the no-break spaces.
pub fn is_breaking_space(c: Char) -> Bool {
  c.is_space() and c is not '\u{a0}' | '\u{2007}' | '\u{202f}'
}

fn is_spacing_mark(c: Char) -> Bool { Int(c) > 127 and unicode.category(c) is :spacing_mark }

// Chinese and Japanese have no spaces, and break between any two letters, but not so as to strand a
// bracket or a full stop.
fn is_word_boundary(before: Char, after: Char) -> Bool {
  if Int(before) < 128 and Int(after) < 128 { return false }
  if before == '\u{200b}' { return true }  // This is the zero-width space.

  if is_opening(before) or (before.is_space() and not is_breaking_space(before)) { return false }
  is_wide_opening = is_opening(after) and unicode.char_width(after) == 2
  is_wide_opening or unicode.script(after) is :han | :hiragana | :katakana
}

fn is_opening(c: Char) -> Bool {
  unicode.category(c) is :open_punctuation | :initial_punctuation
}
