// Checks the rules in NOTES.md on generated tables, by reading the output back as a person would.
import texttable { Align, Border, Table, TooNarrow }
import unicode
import ./helpers { titled }
import ./model
import ./reading { Seen, read_back }
import ./samples { Few, Measure, Piece, Sample, Several, text_of }

test "lines are equally wide, and within the width allowed" (sample: Sample, spare: u8?) {
  max_width = spare.map(more => sample.needed_width() + more)
  lines = sample.render(max_width)
  width = sample.measure.width(lines[0])
  for line in lines { expect sample.measure.width(line) == width }
  if max_width is some(limit) {
    expect width <= limit
    if sample.should_fill { expect width == limit }
  }
}

test "the width needed works, and one less is refused" (sample: Sample) {
  needed = sample.needed_width()
  lines = sample.render(needed)
  for line in lines { expect sample.measure.width(line) == needed }
  expect sample.render(needed - 1) fails TooNarrow { needed, available: needed - 1 }
}

test "the width needed is the least that the model finds" (sample: Sample) {
  expect sample.needed_width() == model.least_table_width(sample)
}

test "a column that no span covers gets its preference if there's room, and never more" (
  sample: Sample,
  spare: u8?,
) {
  loose = Sample { ..sample, should_fill: false }
  natural = loose.measure.width(loose.render(none)[0])
  max_width = spare.map(more => loose.needed_width() + more)
  has_room = (max_width else natural) >= natural
  widths = reading.marked_widths(loose, max_width)
  for at in 0..3 {
    (column, preferred) = (loose.column(at), model.preferred_width(loose, at))
    if has_room { expect widths[column] >= preferred }
    is_spanned =
      loose.cells().any(cell => cell.left <= column < cell.right and cell.right > cell.left + 1)
    if not is_spanned { expect widths[column] <= preferred }
  }
}

test "lines are equally wide for any text at all" (
  cells: List<(Text, Text)>,
  border: Border,
  width: Several,
) {
  var sheet = Table { ..titled(["a", "b"]), border, padding: 0, max_width: width }
  sheet.columns[1].overflow = :truncate
  rows: List<List<Text>> = cells.map(((a, b)) => [a, b])
  lines = sheet.render(rows) catch TooNarrow(refusal) {
    Table { ..sheet, max_width: refusal.needed }.render(rows)
  }

  for line in lines {
    expect unicode.display_width(line) == unicode.display_width(lines[0])
  }
}

fn without_spaces(text: Str) -> Text { Text.from_chars(text.chars.filter(c => not c.is_space())) }

// The characters of each line that should be shown of a cell, without whitespace.
fn expected_lines(pieces: [Piece]) -> List<Text> {
  pieces
    .split_where(piece => piece is :line_feed)
    .map(line => line.map(piece => piece.shown).join(""))
}

test "boundaries line up, and only whitespace is lost without an ellipsis" (
  sample: Sample,
  spare: Several,
) {
  for Seen { cell, lines } in read_back(sample, sample.needed_width() + spare) {
    expected = expected_lines(cell.pieces)
    shown = lines.map(line => without_spaces(line))
    if cell.overflow is :wrap {
      expect shown.join("") == expected.join("")
      continue
    }

    for at in 0..max(shown.size, expected.size) {
      (whole, line) = (expected.get(at) else "", shown.get(at) else "")
      expect line == whole
        or (line.strip_suffix(sample.ellipsis.mark) is some(kept) and whole.starts_with(kept))
    }
  }
}

fn aligned(line: Str, align: Align, width: Int, measure: Measure) -> Text {
  spare = width - measure.width(line)
  before = if align is :left { 0 } else if align is :center { spare / 2 } else { spare }
  " ".repeat(before) + line + " ".repeat(spare - before)
}

fn visible(text: Str) -> List<Text> {
  unicode.graphemes(text).filter(found => not model.is_space(found)).map(found => "{found}")
}

// Expects the first lines to share out a line's characters, each whole, and returns how many did.
fn count_wrapped(line: Str, shown: [Text]) -> Size {
  var count = 0, taken = List<Text>()
  for character in model.characters(line) {
    taken.append(visible(character))
    if not taken.is_empty() and taken == visible(shown[count]) {
      taken.clear()
      count += 1
    }
  }

  expect taken.is_empty()
  count
}

test "a line that fits is shown whole, and one that doesn't is cut only between characters" (
  sample: Sample,
  spare: Several?,
) {
  max_width = spare.map(more => sample.needed_width() + more)
  for Seen { cell, lines } in read_back(sample, max_width) {
    width = sample.measure.width(lines[0])
    var at = 0
    for whole in model.whole_lines(cell.pieces) {
      expected = if model.number_in(cell, whole, sample.measure) is some(number) {
        whole + " ".repeat(model.longest_number(sample, cell).tail - number.tail)
      } else if sample.measure.width(whole) <= width {
        whole
      } else if cell.overflow is :truncate {
        model.truncated(whole, width, sample)
      } else {
        at += count_wrapped(whole, lines[at..])
        continue
      }

      expect lines[at] == aligned(expected, cell.align, width, sample.measure)
      at += 1
    }

    for line in lines[at..] { expect line == " ".repeat(width) }
  }
}

test "a column is at least as wide as its minimum" (sample: Sample, spare: Few) {
  widths = reading.marked_widths(sample, sample.needed_width() + spare)
  for at, setting in sample.settings { expect widths[sample.column(at)] >= setting.minimum }
}

test "a letter keeps its accents wherever the line is cut" (accents: List<Few>, width: Several) {
  letters = accents.map(count => "e" + "\u{301}".repeat(count))
  var sheet = Table { ..titled([""]), border: :blank, max_width: width + 1 }
  sheet.columns[0].overflow = each(:wrap, :truncate)
  lines = sheet.render([[letters.join("")]]).map(line => line.trim_end().trim_suffix("…"))
  shown = lines.flat_map(line => unicode.graphemes(line).map(letter => "{letter}"))
  expect shown == if sheet.columns[0].overflow is :wrap { letters } else { letters[..shown.size] }
}

test "a column's decimal marks are all in one place, and no amount is cut" (
  sample: Sample,
  spare: Several,
) {
  var decimal = copy sample, places = Map<(Int, Int), Int>()
  for edit setting in decimal.settings { setting.align = :decimal }
  for edit row in decimal.drafts {
    for edit draft in row { draft.align = none }
  }

  for Seen { cell, lines } in read_back(decimal, decimal.needed_width() + spare) {
    if cell.top < sample.header_rows() { continue }
    expect lines.sum(line => line.count("1,200.50")) == text_of(cell.pieces).count("1,200.50")
    for line in lines {
      (before, after) = line.cut_text("1,200.50")
      if after is none { continue }
      place = sample.measure.width("{before}1,200")
      expect places.get_or_insert((cell.left, cell.right), place) == place
    }
  }
}
