// What a generated table's cells need, worked out from README.md and NOTES.md. It shares no code
// with the program, so that the two can be compared.
import unicode
import ./reading { gap_width, margin_width }
import ./samples { Cell, Measure, Piece, Sample }

// Returns a cell's lines as they look when nothing is cut.
pub fn whole_lines(pieces: [Piece]) -> List<Text> {
  ends_in_break = pieces.last() == Piece.line_feed
  pieces[..pieces.size - if ends_in_break { 1 } else { 0 }]
    .split_where(piece => piece is :line_feed)
    .map(line => whole_line(line))
}

fn whole_line(pieces: [Piece]) -> Text {
  last = pieces.find_last_where(piece => piece is not :space | :wide_space | :tab) else return ""
  text = pieces[..last + 1]
    .map(piece => match piece {
      :tab => "    "
      :escape | :override => piece.shown
      else => piece.text
    })
    .join("")

  unicode.graphemes(text)
    .map(grapheme => {
      lacks_letter = grapheme.chars.first() is some('\u{301}' | '\u{200d}' | '\u{fe0f}')
      lacks_number = grapheme.ends_with("\u{600}")
      "{if lacks_letter { "\u{a0}" } else { "" }}{grapheme}{if lacks_number { "\u{a0}" } else { "" }}"
    })
    .join("")
}

// Returns the parts of a line that are never split: its graphemes, with their vowel signs.
pub fn characters(line: Str) -> List<Text> {
  var found = List<Text>()
  for grapheme in unicode.graphemes(line) {
    if grapheme.starts_with("\u{102c}") and edit found.last() is some(base) {
      base.add(grapheme)
    } else {
      found.push(grapheme)
    }
  }

  found
}

pub fn is_space(character: Str) -> Bool { character is " " | "\u{3000}" }

pub fn truncated(line: Str, width: Int, sample: Sample) -> Text {
  var kept = characters(line)
  while sample.measure.width(kept.join("") + sample.ellipsis.mark) > width
      or is_space(kept.last() else "") {
    _ = kept.pop() else panic("the ellipsis doesn't fit")
  }

  kept.join("") + sample.ellipsis.mark
}

// Returns a page's label once it's cleaned.
pub fn cleaned_label(pieces: [Piece]) -> Text {
  whole_line(pieces.map(piece => if piece is :line_feed { Piece.space } else { piece }))
}

pub fn label_line(label: Str, width: Int, sample: Sample) -> Text {
  " ".repeat(width - sample.measure.width(label)) + label
}

// The widths of a line with a number in it, before its decimal mark and from there on.
pub data Number { head: Int, tail: Int }

fn has_digit(character: Str) -> Bool { character.bytes.any(byte => byte.is_digit()) }

pub fn number_in(cell: Cell, line: Str, measure: Measure) -> Number? {
  if cell.align is not :decimal { return none }
  parts = characters(line)
  var end = try parts.find_where(part => has_digit(part))

  // Every dot or comma in a sample is in an amount, which has a mark. So a number with no mark goes
  // on only past one space that has three digits after it.
  while end < parts.size {
    digits = parts[end + 1..].find_where(part => not has_digit(part)) else parts.size - end - 1
    is_any_space = parts[end].chars.first() is some(' ' | '\u{a0}' | '\u{3000}')
    if not has_digit(parts[end]) and not (is_any_space and digits == 3) { break }
    end += 1
  }

  head = measure.width(parts[..parts.find(".") else end].join(""))
  Number { head, tail: measure.width(line) - head }
}

// Returns the longest head and the longest tail of the numbers in just the same columns as a cell.
pub fn longest_number(sample: Sample, cell: Cell) -> Number {
  var longest = Number { head: 0, tail: 0 }
  for other in sample.cells() {
    if (other.left, other.right) != (cell.left, cell.right) { continue }
    for line in whole_lines(other.pieces) {
      number = number_in(other, line, sample.measure) else continue
      longest = Number {
        head: max(longest.head, number.head),
        tail: max(longest.tail, number.tail),
      }
    }
  }

  longest
}

// Returns the width that a cell can't do without.
fn least_width(sample: Sample, cell: Cell) -> Int {
  var least = 0
  for line in whole_lines(cell.pieces) {
    if number_in(cell, line, sample.measure) is some(number) {
      least = max(least, number.head + longest_number(sample, cell).tail)
    } else if cell.overflow is :truncate {
      least =
        max(least, min(sample.measure.width(line), sample.measure.width(sample.ellipsis.mark)))
    } else {
      for character in characters(line) {
        if not is_space(character) { least = max(least, sample.measure.width(character)) }
      }
    }
  }

  least
}

// Puts each column as far left as the minimums and the cells before it allow.
pub fn least_table_width(sample: Sample) -> Int {
  gap = gap_width(sample)
  var starts = List.filled(5, 0)
  for right in 1..=4 {
    starts[right] = starts[right - 1] + gap
    for at, setting in sample.settings {
      if sample.column(at) + 1 == right { starts[right] += setting.minimum }
    }

    for cell in sample.cells() {
      if cell.right == right {
        starts[right] = max(starts[right], starts[cell.left] + least_width(sample, cell) + gap)
      }
    }
  }

  starts[4] - gap + 2 * margin_width(sample)
}

// Returns the width that one of the generated columns asks for, apart from the spans that cover it.
pub fn preferred_width(sample: Sample, generated: Size) -> Int {
  setting = sample.settings[generated]
  var width = max(setting.minimum, setting.preferred else 0)
  for cell in sample.cells() {
    if cell.left != sample.column(generated) or cell.right != cell.left + 1 { continue }
    width = max(width, least_width(sample, cell))
    if setting.preferred is not none { continue }
    for line in whole_lines(cell.pieces) { width = max(width, sample.measure.width(line)) }
  }

  width
}
