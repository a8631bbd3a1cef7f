// Renders rows of any type as a text table whose lines are all equally wide.
//
//     fn name(fruit: Fruit) -> Text { fruit.name }
//
//     fruits = Table<Fruit> { columns: [Column { title: "Fruit", text: name }], max_width: 80 }
//     for line in fruits.render(rows) { Console.print(line) }

pub module

import unicode
import ./parts/borders { Pen }
import ./parts/cells { Typesetter }
import ./parts/characters { Ruler }
import ./parts/drawing
import ./parts/grid { Grid }
import ./parts/labels { Labeler }
import ./parts/layout { Layout }
import ./parts/pages
import ./parts/widths { Room }

part parts/placing, parts/negotiating

// left, right, center or decimal. With decimal, each line that has a digit lines up on its decimal
// mark and is never wrapped or truncated, and the other lines and the title are aligned right.
pub type Align = cells.Align

// What happens to a line that's wider than its cell: wrap or truncate.
pub type Overflow = cells.Overflow

// single, rounded, heavy, double or ascii, which have frames; plain, which has only rules between
// rows; or blank.
pub type Border = borders.Border

// What a truncated line ends with: single (…), dots (...) or tilde (~).
pub type Ellipsis = cells.Ellipsis

// Which rows a row should share a page with: the next (as a heading should), the previous (as a
// total should), both or neither.
pub type Keep = pages.Keep

// A number from 0 to 2^32 - 1.
pub type Width = characters.Width

// The minimums don't fit in `available`. A max_width of `needed` is the least that works.
pub type TooNarrow = widths.TooNarrow

// A page of the height `available` can't hold the frame, the header, a line of a row and any label.
// A height of `needed` is the least that can.
pub type TooShort = pages.TooShort

// The table came out `available` wide, and the widest of its pages' labels takes `needed`.
pub type NoRoomForLabel = labels.NoRoomForLabel

// A page's `lines`, and the `rows` that it shows, which are none if the table has only a header.
pub type Page = pages.Page

// The indexes, from 0, of the `first` and the `last` row that a page shows any of.
pub type RowRange = pages.RowRange

// The measure gave `character` a `width` that isn't a Width, or gave the space one other than 1.
pub type BadMeasure = characters.BadMeasure

// Why a span can't be drawn: it's empty, it reaches past_edge, or it would overlap another.
pub type SpanProblem = grid.SpanProblem

// The span that starts at these indexes into the rows and the columns can't be drawn.
pub data BadSpan { row: Int, column: Int, problem: SpanProblem }

BadSpan is Shown {
  fn text(self) -> Text {
    reason = match @problem {
      :empty => "covers no cells"
      :past_edge => "reaches past the table's edge"
      :overlap => "overlaps another"
    }

    "the span at row {@row}, column {@column} {reason}"
  }
}

// How far a cell reaches down and to the right, and its alignment if that isn't its column's. The
// other places that it covers have no cells, so their columns' functions aren't called.
pub data Span { rows: Int = 1, columns: Int = 1, align: Align? = none }

// A column's widths are those of its text, without padding or borders.
pub data Column<Row> {
  // The table has a header if any column has a title or a group. A title wraps, whatever `overflow`
  // says.
  title: Text = "",

  // A heading above the title, which spans the neighboring columns that have the same group.
  group: Text = "",
  text: fn(Row) -> Text,
  span: (fn(Row) -> Span)? = none,
  align: Align = :left,
  decimal_mark: Char = '.',
  overflow: Overflow = :wrap,
  min_width: Width = 0,

  // With none, the column prefers the width of its longest line.
  preferred_width: Width? = none,

  // The column's share of the width that's handed out. With 0, it comes after the others each time:
  // to keep its words whole, to reach its preference, and to fill the table.
  weight: Width = 1,
}

pub data Table<Row> {
  columns: List<Column<Row>>,

  // The most that a line may take, borders included. With none, each column gets its preference.
  max_width: Int? = none,

  // Whether to widen columns past their preferences, until the table is max_width wide.
  should_fill: Bool = false,
  border: Border = :single,

  // The number of spaces between a cell's text and each border beside it.
  padding: Width = 1,
  ellipsis: Ellipsis = :single,

  // Says which rows have a rule above them, as a total does. The header always has one below it.
  has_rule_above: (fn(Row) -> Bool)? = none,

  // Says which neighbors `render_pages` should keep each row with. With none, that's neither.
  keep_with: (fn(Row) -> Keep)? = none,

  // Given a page's number, from 1, and the number of pages, returns the text that `render_pages`
  // puts under that page. It's aligned right, and one that's wider than the table is refused.
  page_label: (fn(Int, Int) -> Text)? = none,

  // Returns the width of one character, together with its accents (a grapheme). A line is as wide
  // as the sum of its characters.
  measure: fn(Str) -> Int = display_width,
}

// The built-in measure. Chinese, Japanese, Korean and emoji are 2 wide, and combining marks add 0.
pub fn display_width(text: Str) -> Int { unicode.display_width(text) }

// A width in a claim, where it needn't fit in 64 bits.
spec data Extent { width: Int }

spec fn Table.allows(self, width: Int) -> Bool {
  if @max_width is some(limit) { width == limit or (width < limit and not @should_fill) }
}

// Whether the lines all have one width under the table's measure, and the table allows that width.
spec fn Table.is_even(self, lines: [Text]) -> Bool {
  any ruler: Ruler {
    identical(ruler.measure, @measure) and any extent: Extent {
      @allows(extent.width) and every line in lines { ruler.has_width(line.bytes, extent.width) }
    }
  }
}

// The same, of the lines of all the pages together.
spec fn Table.are_even(self, drawn: [Page]) -> Bool {
  any ruler: Ruler {
    identical(ruler.measure, @measure) and any extent: Extent {
      @allows(extent.width) and every page in drawn { pages.has_width(page, extent.width, ruler) }
    }
  }
}

spec fn Table.meets_minimums(self, widths: [Size]) -> Bool {
  widths.size == @columns.size and every at, column in @columns { widths[at] >= column.min_width }
}

spec fn Table.has_headings(self) -> Bool {
  any column in @columns { not column.title.is_empty() or not column.group.is_empty() }
}

// Returns the table's lines, without line endings. A table with no cells has none.
pub fn Table.render(self, rows: [Row]) -> List<Text> fails TooNarrow | BadSpan | BadMeasure {
  // Every line is equally wide under the user's measure, and no wider than the user allowed.
  claim if succeeds and not result.is_empty() { @is_even(result) }

  // The lines are just as they were drawn, and `draw` claims that their boundaries line up.
  claim if succeeds and not result.is_empty() {
    any drawing.draw(_) returned lines { lines == result }
  }

  // What's drawn has been measured, and its columns meet the user's minimums.
  claim before drawing.draw(layout) { layout.is_measured() and @meets_minimums(layout.widths) }

  // There's a line for each row and for the header, so the claims above can't be met by having
  // none.
  claim if succeeds and not @columns.is_empty() {
    result.size >= rows.size + if @has_headings() { 1 } else { 0 }
  }

  claim if fails TooNarrow { needed, available } { @max_width == available and available < needed }

  layout = @lay_out(rows) else return []
  drawing.draw(layout)
}

// Returns the table in pages of at most `height` lines. Each has the frame, the header and any
// label, and the columns are as wide as `render` makes them. A table with no cells has no pages.
pub fn Table.render_pages(self, rows: [Row], height: Int) -> List<Page>
    fails TooNarrow | BadSpan | BadMeasure | TooShort | NoRoomForLabel {
  // No page is empty, or taller than the user allowed.
  claim if succeeds {
    every page in result { 0 < page.lines.size <= height }
  }

  // The lines of all the pages are equally wide, and no wider than the user allowed.
  claim if succeeds and not result.is_empty() { @are_even(result) }

  // What's drawn has been measured, and its columns meet the user's minimums.
  claim before pages.draw(layout: layout) {
    layout.is_measured() and @meets_minimums(layout.widths)
  }

  // Each page ends with the whole label for its own number and the true number of pages.
  claim if succeeds and not result.is_empty() and @page_label is some(label) {
    any labeler: Labeler {
      identical(labeler.label, label)
        and identical(labeler.ruler.measure, @measure)
        and pages.are_labeled(result, labeler)
    }
  }

  // That's the only line that's added or left free, and with no label there's none.
  claim before pages.draw(height: allowed, label_height: free) {
    allowed == height and free == if @page_label is none { 0 } else { 1 }
  }

  claim if succeeds and not result.is_empty() {
    any pages.draw returned bare {
      if @page_label is none { result == bare } else { pages.have_one_more_line(result, bare) }
    }
  }

  // Only a table with no cells has no pages.
  claim if succeeds {
    result.is_empty() == (@columns.is_empty() or (rows.is_empty() and not @has_headings()))
  }

  claim if fails TooShort { needed, available } { available == height and available < needed }

  layout = @lay_out(rows) else return []
  keeps = rows.map(row => if @keep_with is some(keep_of) { keep_of(row) } else { Keep.neither })
  label_height = if @page_label is none { 0 } else { 1 }
  var drawn = pages.draw(layout, keeps, height, label_height)
  if @page_label is some(label) {
    pages.add_labels(edit drawn, Labeler { label, width: layout.width(), ruler: layout.pen.ruler })
  }

  drawn
}

// Places the cells and fits them to their columns. Returns none for a table with no cells.
fn Table.lay_out(self, rows: [Row]) -> Layout? {
  spec least_rows = rows.size + if @has_headings() { 1 } else { 0 }

  claim if succeeds { (result is none) == (@columns.is_empty() or least_rows == 0) }
  claim if succeeds and result is some(layout) {
    layout.grid.row_count >= least_rows
      and identical(layout.pen.ruler.measure, @measure)
      and layout.is_measured()
      and @meets_minimums(layout.widths)
      and @allows(layout.pen.table_width(layout.widths))
  }

  claim if fails TooNarrow { needed, available } { @max_width == available and available < needed }

  header_rows = @header_rows()
  if @columns.is_empty() or header_rows + rows.size == 0 { return none }

  typesetter = Typesetter(Ruler(@measure), @ellipsis)
  var grid = @place_cells(header_rows, rows, typesetter)
  pen = Pen(@border, @padding, typesetter.ruler)
  column_widths = @negotiate_widths(grid, pen)
  grid.fit(column_widths, pen.gap(), typesetter)
  Layout {
    grid,
    header_rows,
    widths: column_widths,
    has_rule_above: @rules(header_rows, rows),
    pen,
  }
}
