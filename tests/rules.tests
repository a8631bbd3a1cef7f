// Checks the rules in NOTES.md on generated tables, by reading the output back as a person would.
import texttable { Border, Table, TooNarrow }
import unicode
import ./helpers { titled }
import ./samples { Entry, Few, Measure, Piece, Sample, Several, text_of }

fn needed_width(sample: Sample, border: Border) -> Int {
  _ = sample.sheet(border, -1).render(sample.rows()) catch TooNarrow(refusal) {
    return refusal.needed
  }

  panic("a negative width was accepted")
}

test "lines are equally wide, and within the width allowed" (
  sample: Sample,
  border: Border,
  spare: u8?,
) {
  max_width = spare.map(more => needed_width(sample, border) + more)
  lines = sample.sheet(border, max_width).render(sample.rows())
  width = sample.measure.width(lines[0])
  for line in lines { expect sample.measure.width(line) == width }
  if max_width is some(limit) {
    expect width <= limit
    if sample.should_fill { expect width == limit }
  }
}

test "the width needed works, and one less is refused" (sample: Sample, border: Border) {
  needed = needed_width(sample, border)
  lines = sample.sheet(border, needed).render(sample.rows())
  for line in lines { expect sample.measure.width(line) == needed }
  expect sample.sheet(border, needed - 1).render(sample.rows()) fails TooNarrow {
    needed,
    available: needed - 1,
  }
}

test "lines are equally wide for any text at all" (
  cells: List<(Text, Text)>,
  border: Border,
  width: Several,
) {
  var sheet = Table { ..titled(["a", "b"]), border, padding: 0, max_width: width }
  sheet.columns[1].overflow = :truncate
  rows: List<List<Text>> = cells.map(((a, b)) => [a, b])
  lines = sheet.render(rows) catch TooNarrow(refusal) {
    Table { ..sheet, max_width: refusal.needed }.render(rows)
  }

  for line in lines {
    expect unicode.display_width(line) == unicode.display_width(lines[0])
  }
}

const strokes = "│┌┬┐├┼┤└┴┘"

// What lies from one upright stroke, at `x`, to the next. The strokes may differ in width, so the
// text has spaces in place of its own.
data Stretch { x: Int, text: Text }

fn stretches(line: Str, measure: Measure) -> List<Stretch> {
  var found = List<Stretch>(), x = 0
  for character in unicode.graphemes(line) {
    if strokes.contains(character) {
      found.push(Stretch { x, text: " ".repeat(measure.width(character)) })
    } else {
      found[found.size - 1].text.add(character)
    }

    x += measure.width(character)
  }

  found
}

// A cell as it was drawn, with its padding and the boundary to its left.
data Seen { entry: Entry, column: Size, lines: List<Text> }

// Finds each cell's lines, and expects a stroke on both sides of every one, just where the header
// has them, and none inside.
fn read_back(sample: Sample, spare: Int) -> List<Seen> {
  max_width = needed_width(sample, :single) + spare
  output = sample.sheet(:single, max_width).render(sample.rows())
  edges = stretches(output[0], sample.measure).map(stretch => stretch.x)
  expect edges.size == 5

  var rules = List<Size>()
  for at, line in output {
    if ["┤", "┘"].any(end => line.trim_end().ends_with(end)) { rules.push(at) }
  }

  expect rules.size == sample.row_count + 1
  var seen = List<Seen>()
  for top, row in sample.rows() {
    for column, place in row {
      entry = place else continue
      lines = output[rules[top] + 1..rules[top + entry.span.rows]].map(line => {
        found = stretches(line, sample.measure)
        at = found.find_where(stretch => stretch.x == edges[column]) else panic("no left stroke")
        expect found[at + 1].x == edges[column + entry.span.columns]
        found[at].text
      })

      seen.push(Seen { entry, column, lines })
    }
  }

  seen
}

fn without_spaces(text: Str) -> Text { Text.from_chars(text.chars.filter(c => not c.is_space())) }

// The characters of each line that should be shown of a cell, without whitespace.
fn expected_lines(pieces: [Piece]) -> List<Text> {
  pieces
    .split_where(piece => piece is :line_feed)
    .map(line => line.map(piece => piece.shown).join(""))
}

test "boundaries line up, and only whitespace is lost without an ellipsis" (
  sample: Sample,
  spare: Several,
) {
  for Seen { entry, column, lines } in read_back(sample, spare) {
    expected = expected_lines(entry.pieces)
    shown = lines.map(line => without_spaces(line))
    if sample.settings[column].overflow is :wrap {
      expect shown.join("") == expected.join("")
      continue
    }

    for at in 0..max(shown.size, expected.size) {
      (whole, line) = (expected.get(at) else "", shown.get(at) else "")
      expect line == whole
        or (line.strip_suffix(sample.ellipsis.mark) is some(kept) and whole.starts_with(kept))
    }
  }
}

test "a column is at least as wide as its minimum" (sample: Sample, spare: Few) {
  boundary = strokes.chars.map(c => sample.measure.width("{c}")).max() else 0
  for Seen { entry, column, lines } in read_back(sample, spare) {
    minimum = sample.settings[column..column + entry.span.columns].sum(setting => setting.minimum)
    expect sample.measure.width(lines[0]) >= minimum + 2 * sample.padding + boundary
  }
}

test "a letter keeps its accents wherever the line is cut" (accents: List<Few>, width: Several) {
  letters = accents.map(count => "e" + "\u{301}".repeat(count))
  var sheet = Table { ..titled([""]), border: :blank, max_width: width + 1 }
  sheet.columns[0].overflow = each(:wrap, :truncate)
  lines = sheet.render([[letters.join("")]]).map(line => line.trim_end().trim_suffix("…"))
  shown = lines.flat_map(line => unicode.graphemes(line).map(letter => "{letter}"))
  expect shown == if sheet.columns[0].overflow is :wrap { letters } else { letters[..shown.size] }
}

test "a column's decimal marks are all in one place, and no amount is cut" (
  sample: Sample,
  spare: Several,
) {
  var decimal = copy sample, places = Map<(Int, Int), Int>()
  for edit setting in decimal.settings { setting.align = :decimal }
  for Seen { entry, column, lines } in read_back(decimal, spare) {
    expect lines.sum(line => line.count("1,200.50")) == text_of(entry.pieces).count("1,200.50")
    for line in lines {
      (before, after) = line.cut_text("1,200.50")
      if after is none { continue }
      place = sample.measure.width("{before}1,200")
      expect places.get_or_insert((column, entry.span.columns), place) == place
    }
  }
}
