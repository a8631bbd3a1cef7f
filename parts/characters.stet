// Splits a line into the characters that a person sees, and measures them.
import unicode

// A number of terminal columns that comes from the user. The limit keeps sums of them from
// overflowing, and a single line of that width would take 4 GB.
pub type Width = Int where 0 <= it <= 0xffff_ffff

// The measure gave a width that no table can be built on: one that isn't a Width, or one other than
// 1 for the space that lines are padded with.
pub data BadMeasure { character: Text, width: Int }

BadMeasure is Shown {
  fn text(self) -> Text {
    "the measure gives \"{@character}\" the unusable width {@width}"
  }
}

// A character with its accents, at the bytes from start to end of its line. Nothing splits one.
pub data Character {
  start: Size,
  end: Size,
  width: Size,
  is_space: Bool,
  starts_word: Bool,  // A line may break before it, even with no space there.
}

// A measure, with its answers for printable ASCII worked out beforehand.
pub type Ruler { pub readonly measure: fn(Str) -> Int, ascii_widths: List<Int> }
  claim answer(@measure, " ") == 1
  claim every at, width in @ascii_widths {
    at < 95 and answer(@measure, "{Char(u8(at + 32))}") == width
  }

// This is for claims, to which its result is none if the measure panics or never returns.
fn answer(measure: fn(Str) -> Int, piece: Str) -> Int? { measure(piece) }

// Whether a text is made of pieces whose widths, by the user's measure, add up to this one. The
// pieces are those that the program measured. That a terminal sees the same ones is only tested.
pub spec fn Ruler.has_width(self, text: [u8], width: Int) -> Bool {
  decreases text.size

  if text.size == 0 { return width == 0 }
  any piece: Text {
    rest = text.size - piece.size
    0 <= rest < text.size
      and text[rest..] == piece.bytes
      and answer(@measure, piece) is some(last)
      and @has_width(text[..rest], width - last)
  }
}

// Whether `after` is `before` with text of this width added to its end.
pub spec fn Ruler.has_added(self, before: [u8], after: [u8], width: Int) -> Bool {
  before.is_prefix_of(after) and @has_width(after[before.size..], width)
}

// Whether these characters follow one another in a line, and each has the width of its text.
pub spec fn Ruler.has_measured(self, characters: [Character], line: [u8]) -> Bool {
  every at, each in characters {
    each.start <= each.end <= line.size
      and (at == 0 or characters[at - 1].end == each.start)
      and @has_width(line[each.start..each.end], each.width)
  }
}

pub fn Ruler.new(take measure: fn(Str) -> Int) -> Ruler {
  claim if succeeds { identical(result.measure, old measure) }

  space_width = measure(" ")
  if space_width != 1 { fail BadMeasure { character: " ", width: space_width } }

  var ascii_widths = List<Int>()
  for byte in u8(' ')..=u8('~') { ascii_widths.push(measure("{Char(byte)}")) }
  Ruler { measure, ascii_widths }
}

fn Ruler.grapheme_width(self, grapheme: Str) -> Width {
  claim if succeeds { answer(@measure, grapheme) == result }

  is_plain = grapheme.size == 1 and grapheme[0] is ' '..='~'
  width = if is_plain { @ascii_widths[grapheme[0] - ' '] } else { @measure(grapheme) }
  Width.of(width) else fail BadMeasure { character: grapheme, width }
}

pub fn Ruler.width(self, line: Str) -> Size {
  claim if succeeds { @has_width(line.bytes, result) }

  total_width(@characters(line))
}

pub fn Ruler.characters(self, line: Str) -> List<Character> {
  claim if succeeds { @has_measured(result, line.bytes) }
  claim if succeeds {
    (result.first()?.start else 0) == 0 and (result.last()?.end else 0) == line.size
  }

  claim if succeeds { @has_width(line.bytes, result.sum(each => each.width)) }

  var characters = List<Character>(), start = 0, previous = ' '
  var is_after_letter = false  // A Chinese or Japanese one, with any punctuation that trails it.
  characters.reserve(line.size)
  for grapheme in unicode.graphemes(line) {
    invariant start <= line.size and _rest.rest == line.bytes[start..]
    invariant start == if characters.size == 0 { 0 } else { characters[characters.size - 1].end }

    end = start + grapheme.size
    width = @grapheme_width(grapheme)
    first = first_char(grapheme)

    // Unicode makes a few vowel signs, as in Burmese, graphemes of their own.
    if is_spacing_mark(first) and edit characters.last() is some(base) {
      base = Character { ..base, end, width: base.width + width, is_space: false }
    } else {
      is_space = grapheme.size == first.utf8_size() and is_breaking_space(first)
      starts_word = is_word_boundary(previous, first)
        or (is_after_letter and can_lead(first))
        or is_droppable_indent(characters)
      characters.push(Character { start, end, width, is_space, starts_word })
      is_after_letter = is_chinese_or_japanese(first) or (is_after_letter and can_trail(first))
    }

    start = end
    previous = first
  }

  // The library doesn't claim this, so it's checked.
  if start != line.size { panic("a line's graphemes make up all of it") }

  // So the characters, from the first to the last, are the whole line.
  prove if characters.size > 0 { @has_width(line.bytes, characters.sum(each => each.width)) } by {
    run_has_width(self, characters, line.bytes)  // Their widths add up to its width.
  }

  characters
}

pub fn total_width(characters: [Character]) -> Size { characters.sum(each => each.width) }

pub fn first_char(grapheme: Str) -> Char {
  var rest = grapheme
  rest.next_char() else panic("a grapheme isn't empty")
}

// Whitespace that a line may break at, which leaves out the no-break spaces.
pub fn is_breaking_space(c: Char) -> Bool {
  c.is_space() and c is not '\u{a0}' | '\u{2007}' | '\u{202f}'
}

fn is_spacing_mark(c: Char) -> Bool { Int(c) > 127 and unicode.category(c) is :spacing_mark }

// Whether a line may break after its first characters, because they're a lone space. Wrapping can
// already drop more than one.
fn is_droppable_indent(before: [Character]) -> Bool { before.size == 1 and before[0].is_space }

// Chinese and Japanese have no spaces, and break between any two letters, but not so as to strand a
// bracket or a full stop.
fn is_word_boundary(before: Char, after: Char) -> Bool {
  if Int(before) < 128 and Int(after) < 128 { return false }
  if before == '\u{200b}' { return true }  // This is the zero-width space.

  if is_opening(before) or (before.is_space() and not is_breaking_space(before)) { return false }
  is_wide_opening = is_opening(after) and unicode.char_width(after) == 2
  is_wide_opening or is_chinese_or_japanese(after)
}

fn is_chinese_or_japanese(c: Char) -> Bool {
  Int(c) > 127 and unicode.script(c) is :han | :hiragana | :katakana
}

// Whether this stays with a Chinese or Japanese letter before it, and lets a line break after it.
fn can_trail(c: Char) -> Bool {
  is_long_vowel(c)
    or c is '。' | '、' | '，' | '：' | '；' | '！' | '？' | ':'
    or unicode.category(c) is :close_punctuation | :final_punctuation
}

// Whether this begins a word or a number, when it comes after a Chinese or Japanese letter.
fn can_lead(c: Char) -> Bool {
  (unicode.is_letter(c) and not is_long_vowel(c))
    or unicode.category(c) is :decimal_number | :currency_symbol
    or is_opening(c)
    or c is '+' | '-' | '−' | '▲' | '△'
}

// Unicode calls this mark a letter, and gives it no script. The second is its half-width form.
fn is_long_vowel(c: Char) -> Bool { c is 'ー' | 'ｰ' }

fn is_opening(c: Char) -> Bool {
  unicode.category(c) is :open_punctuation | :initial_punctuation
}

// Joining two texts adds their widths.
pub proof fn widths_add(
  ruler: Ruler,
  first: [u8],
  first_width: Int,
  second: [u8],
  second_width: Int,
) {
  require ruler.has_width(first, first_width), ruler.has_width(second, second_width)
  claim ruler.has_width(first + second, first_width + second_width)
  decreases second.size

  prove every piece: Text {
    rest = second.size - piece.size
    if 0 <= rest < second.size
        and second[rest..] == piece.bytes
        and answer(ruler.measure, piece) is some(last)
        and ruler.has_width(second[..rest], second_width - last) {
      ruler.has_width(first + second, first_width + second_width)
    }
  } by {
    rest = second.size - piece.size
    if 0 <= rest < second.size
        and answer(ruler.measure, piece) is some(last)
        and ruler.has_width(second[..rest], second_width - last) {
      widths_add(ruler, first, first_width, second[..rest], second_width - last)
    }
  }
}

// The text from the first of some characters to the last is as wide as they are together.
pub proof fn run_has_width(ruler: Ruler, characters: [Character], line: [u8]) {
  require characters.size > 0, ruler.has_measured(characters, line)
  claim characters[0].start <= characters[characters.size - 1].end
  claim ruler.has_width(
    line[characters[0].start..characters[characters.size - 1].end],
    characters.sum(each => each.width),
  )

  if characters.size > 1 {
    (before, last) = (characters[..characters.size - 1], characters[characters.size - 1])
    run_has_width(ruler, before, line)
    widths_add(
      ruler,
      line[characters[0].start..last.start],
      before.sum(each => each.width),
      line[last.start..last.end],
      last.width,
    )
  }
}

pub proof fn spaces_have_width(ruler: Ruler, count: Size) {
  claim ruler.has_width(repeated_byte(' ', count), count)

  if count > 0 { spaces_have_width(ruler, count - 1) }
}

// Drawing adds text to a line bit by bit, and the prover applies this to each two steps in a row.
pub proof fn additions_add(
  ruler: Ruler,
  first: [u8],
  second: [u8],
  third: [u8],
  added: Int,
  more: Int,
) {
  about ruler.has_added(first, second, added), ruler.has_added(second, third, more)

  require ruler.has_added(first, second, added), ruler.has_added(second, third, more)

  claim ruler.has_added(first, third, added + more)

  widths_add(ruler, second[first.size..], added, third[second.size..], more)
}
