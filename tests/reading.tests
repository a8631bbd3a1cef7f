// Reads a generated table back from its lines, in any border style, and checks all that isn't text.
import texttable { Border, Span }
import unicode
import ./samples { Cell, Measure, Sample, character_width, marker }
import ./sheets { Entry, Row }

// The horizontal stroke, and then each glyph with the arms that `shapes` has in its position.
table glyphs(border: Border) -> Str {
  :single  => "─│┌┐└┘├┤┬┴┼"
  :rounded => "─│╭╮╰╯├┤┬┴┼"
  :heavy   => "━┃┏┓┗┛┣┫┳┻╋"
  :double  => "═║╔╗╚╝╠╣╦╩╬"
  :ascii   => "-|+++++++++"
  :plain   => "-          "
  :blank   => "           "
}

const shapes: List<Text> = ["lr", "ud", "dr", "dl", "ur", "ul", "udr", "udl", "dlr", "ulr", "udlr"]

fn Sample.glyph(self, shape: Str) -> Text {
  "{glyphs(@border).char_list()[shapes.find_where(known => known == shape) else panic("{shape}")]}"
}

fn Sample.has_frame(self) -> Bool { @border is not :plain | :blank }

fn Sample.thickness(self) -> Int {
  max(shapes[1..].map(shape => @measure.width(@glyph(shape))).max() else 0, 1)
}

// Returns the width between the text of two columns.
pub fn gap_width(sample: Sample) -> Int { sample.thickness() + 2 * sample.padding }

// Returns the width between the text and either end of a line.
pub fn margin_width(sample: Sample) -> Int {
  if sample.has_frame() { sample.thickness() + sample.padding } else { 0 }
}

// Finds where the columns' text begins, by adding a row of markers, which asks for no width.
pub fn marked_widths(sample: Sample, max_width: Int?) -> List<Int> {
  markers = Row {
    entries: List.filled(4, Entry { text: marker, span: Span { align: :left } }),
    is_ruled: false,
  }

  lines = sample.sheet(max_width).render(sample.rows() + [markers])
  line = lines.last_where(line => line.contains(marker)) else panic("the markers are missing")
  between = line.split_text(marker).map(part => sample.measure.width(part))
  expect between.size == 5 and between[0] == margin_width(sample)
  List.filled_by(
    4,
    at => between[at + 1] - if at == 3 { margin_width(sample) } else { gap_width(sample) },
  )
}

// The rows on each side of a line. They're the same for a line of text, and differ for a rule.
pub data Between { above: Int, below: Int }

fn Sample.has_rule_above(self, row: Int) -> Bool {
  if row == 0 or row == @header_rows() + @body_rows() { return @has_frame() }
  @border is not :blank and (row <= @header_rows() or @ruled[row - @header_rows()])
}

// Each row's text begins on a line that has the gutter's marker, just after its rule if it has one.
pub fn rows_beside(sample: Sample, output: [Text]) -> List<Between> {
  var found = List<Between>(), row = -1
  for at, line in output {
    is_last_of_row = output.get(at + 1)?.contains(marker) else true
    if line.contains(marker) { row += 1 }
    is_rule = is_last_of_row and not line.contains(marker) and sample.has_rule_above(row + 1)
    if is_last_of_row { expect is_rule == sample.has_rule_above(row + 1) }
    found.push(Between { above: row, below: if is_rule { row + 1 } else { row } })
  }

  expect row + 1 == sample.header_rows() + sample.body_rows()
  expect (found[0].above == -1) == sample.has_frame()
  found
}

// Cuts one line into stretches of given widths.
type Reader { characters: List<Text>, at: Size = 0, measure: Measure, strokes: Text }

// Takes just enough characters for the width, and expects that none straddles its end.
fn Reader.next(edit self, width: Int) -> Text {
  var taken = "", used = 0
  while used < width {
    taken.add(@characters[@at])
    used += character_width(@characters[@at], @measure)
    @at += 1
  }

  expect used == width
  taken
}

// A cell's text may also end in characters of no width.
fn Reader.text(edit self, width: Int) -> Text {
  var taken = @next(width)
  while @characters.get(@at) is some(next)
      and character_width(next, @measure) == 0
      and not @strokes.contains(next) {
    taken.add(next)
    @at += 1
  }

  taken
}

fn Reader.blank(edit self, width: Int) { expect @next(width) == " ".repeat(width) }

// A rule is made of strokes, and of hyphens where those can't fill it.
fn Sample.is_rule(self, text: Str) -> Bool {
  text.replace(@glyph("lr"), "").replace("-", "").is_empty()
}

// A cell, and each line that it was drawn on, without the padding.
pub data Seen { cell: Cell, lines: List<Text> }

// Expects each line to have the right junction at every boundary that no span covers, just where
// the row of markers has that boundary, and nothing else but rules, padding and the cells' text.
pub fn read_back(sample: Sample, max_width: Int?) -> List<Seen> {
  output = sample.render(max_width)
  read_lines(sample, marked_widths(sample, max_width), output, rows_beside(sample, output))
}

// Does the same for any lines of a sample, such as a page's, given the rows beside each.
pub fn read_lines(sample: Sample, widths: [Int], output: [Text], rows: [Between]) -> List<Seen> {
  (thickness, gap) = (sample.thickness(), gap_width(sample))
  row_count = sample.header_rows() + sample.body_rows()
  var seen = sample.cells().map(cell => Seen { cell, lines: [] })
  generated = seen.size
  for top in 0..row_count {
    left = sample.gutter()
    cell = Cell {
      top,
      bottom: top + 1,
      left,
      right: left + 1,
      pieces: [],
      align: :left,
      overflow: :wrap,
    }

    seen.push(Seen { cell, lines: [] })
  }

  for at, Between { above, below } in rows {
    (over, under) = (owners(seen, above), owners(seen, below))
    var column = 0
    var reader = Reader {
      characters: unicode.graphemes(output[at]).map(character => "{character}"),
      measure: sample.measure,
      strokes: glyphs(sample.border),
    }

    loop {
      is_open = column % 4 == 0 and not sample.has_frame()
      if not is_open {
        sample.check_junction(reader.next(thickness), shape_at(over, under, column))
      }

      if column == 4 { break }

      owner = if over[column] == under[column] { over[column] } else { none }
      right = if owner is some(index) { seen[index].cell.right } else { column + 1 }
      width = widths[column..right].sum() + (right - column - 1) * gap
      before = if is_open { 0 } else { sample.padding }
      after = if right == 4 and not sample.has_frame() { 0 } else { sample.padding }
      if owner is some(index) {
        reader.blank(before)
        seen[index].lines.push(reader.text(width))
        reader.blank(after)
      } else {
        expect sample.is_rule(reader.next(before + width + after))
      }

      column = right
    }

    expect reader.at == reader.characters.size
  }

  seen[..generated]
}

// Says which cell is in each column of a row. Outside the table, there are none.
fn owners(seen: [Seen], row: Int) -> List<Size?> {
  List.filled_by(4, column => seen.find_where(found => {
    found.cell.top <= row < found.cell.bottom and found.cell.left <= column < found.cell.right
  }))
}

// A junction has an arm between each two of the four places around it that are in different cells.
fn shape_at(over: [Size?], under: [Size?], boundary: Int) -> Text {
  (north_west, north_east) = (over.get(boundary - 1) else none, over.get(boundary) else none)
  (south_west, south_east) = (under.get(boundary - 1) else none, under.get(boundary) else none)
  var shape = ""
  if north_west != north_east { shape.add("u") }
  if south_west != south_east { shape.add("d") }
  if north_west != south_west { shape.add("l") }
  if north_east != south_east { shape.add("r") }
  shape
}

// What a narrow glyph leaves of a boundary is a rule if one leads off to the right, or else blank.
fn Sample.check_junction(self, drawn: Str, shape: Str) {
  rest = if shape == "lr" { drawn } else { drawn.strip_prefix(@glyph(shape)) }
  expect rest is some(text) and if shape.ends_with("r") { @is_rule(text) } else { text.is_blank() }
}
