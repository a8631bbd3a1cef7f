// Draws a fitted grid in pages, each of which is a complete table.
import ./characters { Ruler }
import ./drawing { Band, Drawing, is_lined_up }
import ./labels { Labeler }
import ./layout { Layout }
import ./paging { BodyLine, Seam, Stretch }

// Which of its neighbors a row should share a page with.
pub type Keep = neither | next | previous | both

// The indexes, from 0, of the first and the last row that a page shows any of.
pub data RowRange { first: Int, last: Int }

// `rows` is none only for the one page of a header with no rows.
pub data Page { lines: List<Text>, rows: RowRange? }

pub spec fn has_width(page: Page, width: Int, ruler: Ruler) -> Bool {
  every line in page.lines { ruler.has_width(line.bytes, width) }
}

pub data TooShort { needed: Int, available: Int }

TooShort is Shown {
  fn text(self) -> Text {
    "a page needs a height of {@needed}, and has only {@available}"
  }
}

// The unpaged table, with a band for each of its lines. Pages take their lines from it.
type Scroll { drawing: Drawing, bands: List<Band>, header_rows: Size, keeps: [Keep] }

spec fn Scroll.is_ready(self) -> Bool {
  every band in @bands { @drawing.is_ready(band) }
}

// `keeps` has an item for each row below the header. Each page leaves `label_height` lines of the
// height free.
pub fn draw(layout: Layout, keeps: [Keep], height: Int, label_height: Size) -> List<Page> {
  require layout.widths.size == layout.grid.column_count > 0, layout.grid.row_count > 0
  claim if succeeds {
    not result.is_empty() and every page in result { 0 < page.lines.size <= height - label_height }
  }

  claim if succeeds and layout.is_measured() {
    every page in result {
      has_width(page, layout.pen.table_width(layout.widths), layout.pen.ruler)
    }
  }

  // A height is refused just if it can't hold the lines above the rows, one more, and the bottom of
  // the frame, or the whole table if that has no rows, and then the label.
  claim if drawing.stack_rows(layout) returns (bands, first_lines) {
    Layout { grid, header_rows, pen, .. } = layout
    least = label_height
      + if header_rows == grid.row_count {
        bands.size
      } else {
        first_lines[header_rows] + if pen.border.has_frame { 2 } else { 1 }
      }

    fails == (height < least)
      and if fails TooShort { needed, available } { needed == least and available == height }
  }

  header_rows = layout.header_rows
  if header_rows == layout.grid.row_count {
    lines = drawing.draw(layout)
    needed = lines.size + label_height
    if height < needed { fail TooShort { needed, available: height } }
    return [Page { lines, rows: none }]
  }

  (bands, first_lines) = drawing.stack_rows(layout)
  scroll = Scroll { drawing: Drawing(layout, first_lines), bands, header_rows, keeps }
  repeated = scroll.head() + scroll.foot() + label_height
  if height <= repeated { fail TooShort { needed: repeated + 1, available: height } }
  paging.split(scroll.body(), height - repeated).map(stretch => scroll.page(stretch))
}

// Whether each page is the same as before, but for one more line at its end.
pub spec fn have_one_more_line(pages: [Page], before: [Page]) -> Bool {
  pages.size == before.size and every at, page in pages {
    page.rows == before[at].rows
      and page.lines.last() is some(line)
      and page.lines == before[at].lines + [line]
  }
}

// Whether each page is as wide as the labeler takes it to be, and ends with its own label.
pub spec fn are_labeled(pages: [Page], labeler: Labeler) -> Bool {
  (every page in pages { has_width(page, labeler.width, labeler.ruler) })
    and every at, page in pages {
      page.lines.last() is some(line) and labeler.is_label(line, at + 1, pages.size)
    }
}

pub fn add_labels(edit pages: List<Page>, labeler: Labeler) {
  claim if succeeds { have_one_more_line(pages, old pages) }
  claim if succeeds and every page in old pages { has_width(page, labeler.width, labeler.ruler) } {
    are_labeled(pages, labeler)
  }

  lines = labeler.draw(pages.size)
  for at, edit page in pages { page.lines.push(lines[at]) }
}

// Returns how many lines come before the rows: the top of the frame, the header and its rule.
fn Scroll.head(self) -> Size { @drawing.first_lines[@header_rows] }

// Returns how many lines come after the rows.
fn Scroll.foot(self) -> Size {
  if @drawing.pen.border.has_frame { 1 } else { 0 }
}

// Returns the grid's row for a line. A rule belongs to the row below it.
fn Scroll.row_at(self, index: Size) -> Size {
  @bands[index].below else panic("only the bottom of the frame has no row below it")
}

fn Scroll.body(self) -> List<BodyLine> {
  head = @head()
  List.filled_by(@bands.size - head - @foot(), at => BodyLine {
    seam: @seam_after(head + at),
    is_bare_rule: @drawing.is_bare_rule(head + at, @bands[head + at]),
  })
}

fn Scroll.seam_after(self, index: Size) -> Seam {
  if index + 1 == @bands.size - @foot() { return :free }
  next = @row_at(index + 1)
  if next == @row_at(index) { return :in_row }
  if @is_kept_with_above(next) { return :in_kept_rows }
  if @drawing.grid.is_joined_above(next) { :in_span } else { :free }
}

fn Scroll.is_kept_with_above(self, row: Size) -> Bool {
  index = row - @header_rows
  @keeps[index - 1] is :next | :both or @keeps[index] is :previous | :both
}

// A line of a page: the unpaged line that it's made from, and the rows beside it on the page.
data Source { index: Size, band: Band }

fn Scroll.sources(self, stretch: Stretch) -> List<Source> {
  claim result.size == @head() + stretch.end - stretch.start + @foot()

  // A page has the header's lines, and then the stretch's in order.
  claim every at, source in result {
    source.index == if at < @head() { at } else { at + stretch.start }
  }

  claim if @is_ready() {
    every source in result { @drawing.is_ready(source.band) }
  }

  head = @head()
  (start, end) = (head + stretch.start, head + stretch.end)
  (first, last) = (@row_at(start), @row_at(end - 1))
  var sources = List<Source>()
  for index in 0..head {
    invariant every at, source in sources { source.index == at }

    Band { above, below } = @bands[index]
    band = Band { above, below: if below == @header_rows { first } else { below } }
    sources.push(Source { index, band })
  }

  // The first line is drawn as its row's own, even if it's a rule's that has a span's text on it.
  sources.push(Source { index: start, band: Band { above: first, below: first } })
  for index in start + 1..end { sources.push(Source { index, band: @bands[index] }) }
  if @foot() > 0 {
    sources.push(Source { index: end, band: Band { above: last, below: none } })
  }

  sources
}

fn Scroll.page(self, stretch: Stretch) -> Page {
  claim result.lines.size == @head() + stretch.end - stretch.start + @foot()
  claim if @is_ready() {
    has_width(result, @drawing.pen.table_width(@drawing.widths), @drawing.pen.ruler)
  }

  // Column boundaries are just where they are unpaged, wherever a span doesn't cover them.
  claim if @is_ready() and @sources(stretch) returns sources {
    result.lines.size == sources.size and every at, line in result.lines {
      is_lined_up(
        line.bytes,
        @drawing.widths.size + 1,
        sources[at].band,
        @drawing.grid,
        @drawing.widths,
        @drawing.pen,
      )
    }
  }

  lines = @sources(stretch).map(source => @drawing.line(source.index, source.band))
  first = @row_at(@head() + stretch.start) - @header_rows
  last = @row_at(@head() + stretch.end - 1) - @header_rows
  Page { lines, rows: RowRange { first, last } }
}
