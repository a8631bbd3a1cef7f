// Splits a line into the characters that a person sees, and measures them.
import unicode
import ./breaks { BreakFinder, is_breaking_space }

// A number of terminal columns that comes from the user. The limit keeps sums of them from
// overflowing, and a single line of that width would take 4 GB.
pub type Width = Int where 0 <= it <= 0xffff_ffff

// The measure gave a width that no table can be built on: one that isn't a Width, or one other than
// 1 for the space that lines are padded with.
pub data BadMeasure { character: Text, width: Int }

BadMeasure is Shown {
  fn text(self) -> Text {
    "the measure gives \"{@character}\" the unusable width {@width}"
  }
}

// A character with its accents, at the bytes from start to end of its line. Nothing splits one.
pub data Character {
  start: Size,
  end: Size,
  width: Size,
  is_space: Bool,
  starts_word: Bool,  // A line may break before it, even with no space there.
}

// Unicode makes a few vowel signs, as in Burmese, graphemes of their own.
fn is_vowel_sign(c: Char) -> Bool { Int(c) > 127 and unicode.category(c) is :spacing_mark }

fn Character.with_vowel_sign(self, end: Size, sign_width: Width) -> Character {
  Character { ..self, end, width: @width + sign_width, is_space: false }
}

// A measure, with its answers for printable ASCII worked out beforehand.
pub type Ruler { pub readonly measure: fn(Str) -> Int, ascii_widths: List<Int> }
  claim answer(@measure, " ") == 1
  claim every at, width in @ascii_widths {
    at < 95 and answer(@measure, "{Char(u8(at + 32))}") == width
  }

// This is for claims, to which its result is none if the measure panics or never returns.
fn answer(measure: fn(Str) -> Int, piece: Str) -> Int? { measure(piece) }

// Whether a text is made of pieces whose widths, by the user's measure, add up to this one. The
// pieces are those that the program measured. That a terminal sees the same ones is only tested.
pub spec fn Ruler.has_width(self, text: [u8], width: Int) -> Bool {
  decreases text.size

  if text.size == 0 { return width == 0 }
  any piece: Text {
    rest = text.size - piece.size
    0 <= rest < text.size
      and text[rest..] == piece.bytes
      and answer(@measure, piece) is some(last)
      and @has_width(text[..rest], width - last)
  }
}

// Whether `after` is `before` with text of this width added to its end.
pub spec fn Ruler.has_added(self, before: [u8], after: [u8], width: Int) -> Bool {
  before.is_prefix_of(after) and @has_width(after[before.size..], width)
}

// Whether these characters follow one another in a line, and each has the width of its text.
pub spec fn Ruler.has_measured(self, characters: [Character], line: [u8]) -> Bool {
  every at, each in characters {
    each.start <= each.end <= line.size
      and (at == 0 or characters[at - 1].end == each.start)
      and @has_width(line[each.start..each.end], each.width)
  }
}

pub fn Ruler.new(take measure: fn(Str) -> Int) -> Ruler {
  claim if succeeds { identical(result.measure, old measure) }

  space_width = measure(" ")
  if space_width != 1 { fail BadMeasure { character: " ", width: space_width } }

  var ascii_widths = List<Int>()
  for byte in u8(' ')..=u8('~') { ascii_widths.push(measure("{Char(byte)}")) }
  Ruler { measure, ascii_widths }
}

fn Ruler.grapheme_width(self, grapheme: Str) -> Width {
  claim if succeeds { answer(@measure, grapheme) == result }

  is_plain = grapheme.size == 1 and grapheme[0] is ' '..='~'
  width = if is_plain { @ascii_widths[grapheme[0] - ' '] } else { @measure(grapheme) }
  Width.of(width) else fail BadMeasure { character: grapheme, width }
}

pub fn Ruler.width(self, line: Str) -> Size {
  claim if succeeds { @has_width(line.bytes, result) }

  total_width(@characters(line))
}

pub fn Ruler.characters(self, line: Str) -> List<Character> {
  claim if succeeds { @has_measured(result, line.bytes) }
  claim if succeeds {
    (result.first()?.start else 0) == 0 and (result.last()?.end else 0) == line.size
  }

  claim if succeeds { @has_width(line.bytes, result.sum(each => each.width)) }

  // The finder follows along, since a pass of its own makes long lines about a fifth slower.
  var characters = List<Character>(), start = 0, finder = BreakFinder()
  characters.reserve(line.size)
  for grapheme in unicode.graphemes(line) {
    invariant start <= line.size and _rest.rest == line.bytes[start..]
    invariant start == if characters.size == 0 { 0 } else { characters[characters.size - 1].end }

    end = start + grapheme.size
    width = @grapheme_width(grapheme)
    first = first_char(grapheme)
    if is_vowel_sign(first) and edit characters.last() is some(base) {
      base = base.with_vowel_sign(end, width)
      finder.pass_vowel_sign(first)
    } else {
      is_space = grapheme.size == first.utf8_size() and is_breaking_space(first)
      characters.push(Character { start, end, width, is_space, starts_word: finder.pass(first) })
    }

    start = end
  }

  // The library doesn't claim this, so it's checked.
  if start != line.size { panic("a line's graphemes make up all of it") }

  // So the characters, from the first to the last, are the whole line.
  prove if characters.size > 0 { @has_width(line.bytes, characters.sum(each => each.width)) } by {
    run_has_width(self, characters, line.bytes)  // Their widths add up to its width.
  }

  characters
}

pub fn total_width(characters: [Character]) -> Size { characters.sum(each => each.width) }

pub fn first_char(grapheme: Str) -> Char {
  var rest = grapheme
  rest.next_char() else panic("a grapheme isn't empty")
}

// Joining two texts adds their widths.
pub proof fn widths_add(
  ruler: Ruler,
  first: [u8],
  first_width: Int,
  second: [u8],
  second_width: Int,
) {
  require ruler.has_width(first, first_width), ruler.has_width(second, second_width)
  claim ruler.has_width(first + second, first_width + second_width)
  decreases second.size

  prove every piece: Text {
    rest = second.size - piece.size
    if 0 <= rest < second.size
        and second[rest..] == piece.bytes
        and answer(ruler.measure, piece) is some(last)
        and ruler.has_width(second[..rest], second_width - last) {
      ruler.has_width(first + second, first_width + second_width)
    }
  } by {
    rest = second.size - piece.size
    if 0 <= rest < second.size
        and answer(ruler.measure, piece) is some(last)
        and ruler.has_width(second[..rest], second_width - last) {
      widths_add(ruler, first, first_width, second[..rest], second_width - last)
    }
  }
}

// The text from the first of some characters to the last is as wide as they are together.
pub proof fn run_has_width(ruler: Ruler, characters: [Character], line: [u8]) {
  require characters.size > 0, ruler.has_measured(characters, line)
  claim characters[0].start <= characters[characters.size - 1].end
  claim ruler.has_width(
    line[characters[0].start..characters[characters.size - 1].end],
    characters.sum(each => each.width),
  )

  if characters.size > 1 {
    (before, last) = (characters[..characters.size - 1], characters[characters.size - 1])
    run_has_width(ruler, before, line)
    widths_add(
      ruler,
      line[characters[0].start..last.start],
      before.sum(each => each.width),
      line[last.start..last.end],
      last.width,
    )
  }
}

pub proof fn spaces_have_width(ruler: Ruler, count: Size) {
  claim ruler.has_width(repeated_byte(' ', count), count)

  if count > 0 { spaces_have_width(ruler, count - 1) }
}

// Drawing adds text to a line bit by bit, and the prover applies this to each two steps in a row.
pub proof fn additions_add(
  ruler: Ruler,
  first: [u8],
  second: [u8],
  third: [u8],
  added: Int,
  more: Int,
) {
  about ruler.has_added(first, second, added), ruler.has_added(second, third, more)

  require ruler.has_added(first, second, added), ruler.has_added(second, third, more)

  claim ruler.has_added(first, third, added + more)

  widths_add(ruler, second[first.size..], added, third[second.size..], more)
}
