// Renders rows of any type as a text table whose lines are all equally wide.
//
//     fn name(fruit: Fruit) -> Text { fruit.name }
//
//     fruits = Table<Fruit> { columns: [Column { title: "Fruit", text: name }], max_width: 80 }
//     for line in fruits.render(rows) { Console.print(line) }

pub module

import unicode
import ./parts/borders { Pen }
import ./parts/cells { Typesetter }
import ./parts/characters { Ruler }
import ./parts/grid { Grid }
import ./parts/widths { Demand, Room }

// left, right or center.
pub type Align = cells.Align

// What happens to a line that's wider than its cell: wrap or truncate.
pub type Overflow = cells.Overflow

// single, rounded, heavy, double or ascii, which have frames; plain, which has only rules between
// rows; or blank.
pub type Border = borders.Border

// What a truncated line ends with: single (…), dots (...) or tilde (~).
pub type Ellipsis = cells.Ellipsis

// A number from 0 to 2^32 - 1.
pub type Width = characters.Width

// The minimums don't fit in `available`. A max_width of `needed` is the least that works.
pub type TooNarrow = widths.TooNarrow

// The measure gave `character` a `width` that isn't a Width, or gave the space one other than 1.
pub type BadMeasure = characters.BadMeasure

// A column's widths are those of its text, without padding or borders.
pub data Column<Row> {
  // The table has a header if any column has a title. A title wraps, whatever `overflow` says.
  title: Text = "",
  text: fn(Row) -> Text,
  align: Align = :left,
  overflow: Overflow = :wrap,
  min_width: Width = 0,

  // With none, the column prefers the width of its longest line.
  preferred_width: Width? = none,

  // The column's share of the width that's handed out. With 0, it gets only what no other wants.
  weight: Width = 1,
}

pub data Table<Row> {
  columns: List<Column<Row>>,

  // The most that a line may take, borders included. With none, each column gets its preference.
  max_width: Int? = none,

  // Whether to widen columns past their preferences, until the table is max_width wide.
  should_fill: Bool = false,
  border: Border = :single,

  // The number of spaces between a cell's text and each border beside it.
  padding: Width = 1,
  ellipsis: Ellipsis = :single,

  // Says which rows have a rule above them, as a total does. The header always has one below it.
  has_rule_above: (fn(Row) -> Bool)? = none,

  // Returns the width of one character, together with its accents (a grapheme). A line is as wide
  // as the sum of its characters.
  measure: fn(Str) -> Int = display_width,
}

// The built-in measure. Chinese, Japanese, Korean and emoji are 2 wide, and combining marks add 0.
pub fn display_width(text: Str) -> Int { unicode.display_width(text) }

// Returns the table's lines, without line endings. A table with no cells has none.
pub fn Table.render(self, rows: [Row]) -> List<Text> fails TooNarrow | BadMeasure {
  if @columns.is_empty() or (rows.is_empty() and not @has_header()) { return [] }

  typesetter = Typesetter(Ruler(@measure), @ellipsis)
  var grid = Grid(@columns.size)
  if @has_header() { @add_header(edit grid, typesetter) }
  @add_body(edit grid, rows, typesetter)

  pen = Pen(@border, @padding, typesetter.ruler)
  column_widths = @negotiate_widths(grid, pen)
  grid.fit(column_widths, typesetter)
  grid.draw(column_widths, pen)
}

fn Table.has_header(self) -> Bool { @columns.any(column => not column.title.is_empty()) }

fn Table.add_header(self, edit grid: Grid, typesetter: Typesetter) {
  grid.start_row(false)
  for column in @columns { grid.add(typesetter.cell(column.title, column.align, :wrap)) }
}

fn Table.add_body(self, edit grid: Grid, rows: [Row], typesetter: Typesetter) {
  for index, row in rows {
    grid.start_row(index == 0 or (@has_rule_above is some(is_ruled) and is_ruled(row)))
    for column in @columns {
      grid.add(typesetter.cell(column.text(row), column.align, column.overflow))
    }
  }
}

fn Table.negotiate_widths(self, grid: Grid, pen: Pen) -> List<Size> {
  needs = grid.needs()
  var demands = List<Demand>()
  for at, column in @columns {
    demands.push(Demand {
      minimum: column.min_width,
      preferred: column.preferred_width,
      weight: column.weight,
      need: needs[at],
    })
  }

  borders_width = pen.borders_width(@columns.size)
  widths.negotiate(demands, [], Room {
    available: @max_width,
    borders: borders_width,
    should_fill: @should_fill,
  })
}
