// Draws a fitted grid in pages, each of which is a complete table.
import ./borders { Pen }
import ./drawing { Band, Drawing }
import ./grid { Grid }
import ./paging { BodyLine, Seam, Stretch }

// Which of its neighbors a row should share a page with.
pub type Keep = neither | next | previous | both

// The indexes, from 0, of the first and the last row that a page shows any of.
pub data RowRange { first: Int, last: Int }

// `rows` is none only for the one page of a header with no rows.
pub data Page { lines: List<Text>, rows: RowRange? }

pub data TooShort { needed: Int, available: Int }

TooShort is Shown {
  fn text(self) -> Text {
    "a page needs a height of {@needed}, and has only {@available}"
  }
}

// The unpaged table, with a band for each of its lines. Pages take their lines from it.
type Scroll { drawing: Drawing, bands: List<Band>, header_rows: Size, keeps: [Keep] }

// `has_rule_above` has an item for each row of the grid, and `keeps` for each below the header.
pub fn draw(
  grid: Grid,
  widths: [Size],
  has_rule_above: [Bool],
  pen: Pen,
  header_rows: Size,
  keeps: [Keep],
  height: Int,
) -> List<Page> {
  require widths.size == grid.column_count > 0, grid.row_count > 0

  if header_rows == grid.row_count {
    lines = drawing.draw(grid, widths, has_rule_above, pen)
    if height < lines.size { fail TooShort { needed: lines.size, available: height } }
    return [Page { lines, rows: none }]
  }

  (bands, first_lines) = drawing.stack_rows(grid, has_rule_above, pen)
  scroll = Scroll { drawing: Drawing { grid, pen, widths, first_lines }, bands, header_rows, keeps }
  repeated = scroll.head() + scroll.foot()
  if height <= repeated { fail TooShort { needed: repeated + 1, available: height } }
  paging.split(scroll.body(), height - repeated).map(stretch => scroll.page(stretch))
}

// Returns how many lines come before the rows: the top of the frame, the header and its rule.
fn Scroll.head(self) -> Size { @drawing.first_lines[@header_rows] }

// Returns how many lines come after the rows.
fn Scroll.foot(self) -> Size {
  if @drawing.pen.border.has_frame { 1 } else { 0 }
}

// Returns the grid's row for a line. A rule belongs to the row below it.
fn Scroll.row_at(self, index: Size) -> Size {
  @bands[index].below else panic("only the bottom of the frame has no row below it")
}

fn Scroll.body(self) -> List<BodyLine> {
  head = @head()
  List.filled_by(@bands.size - head - @foot(), at => BodyLine {
    seam: @seam_after(head + at),
    is_bare_rule: @drawing.is_bare_rule(head + at, @bands[head + at]),
  })
}

fn Scroll.seam_after(self, index: Size) -> Seam {
  if index + 1 == @bands.size - @foot() { return :free }
  next = @row_at(index + 1)
  if next == @row_at(index) { return :in_row }
  if @is_kept_with_above(next) { return :in_kept_rows }
  if @drawing.grid.is_joined_above(next) { :in_span } else { :free }
}

fn Scroll.is_kept_with_above(self, row: Size) -> Bool {
  index = row - @header_rows
  @keeps[index - 1] is :next | :both or @keeps[index] is :previous | :both
}

fn Scroll.page(self, stretch: Stretch) -> Page {
  head = @head()
  (start, end) = (head + stretch.start, head + stretch.end)
  (first, last) = (@row_at(start), @row_at(end - 1))
  var lines = List<Text>()
  lines.reserve(head + end - start + @foot())
  for index, band in @bands[..head] {
    below = if band.below == @header_rows { first } else { band.below }
    lines.push(@drawing.line(index, Band { above: band.above, below }))
  }

  // The first line is drawn as its row's own, even if it's a rule's that has a span's text on it.
  lines.push(@drawing.line(start, Band { above: first, below: first }))
  for index in start + 1..end { lines.push(@drawing.line(index, @bands[index])) }
  if @foot() > 0 {
    lines.push(@drawing.line(end, Band { above: last, below: none }))
  }

  Page { lines, rows: RowRange { first: first - @header_rows, last: last - @header_rows } }
}
