// Draws a grid whose cells have been fitted to its columns' widths.
import ./borders { Arms, Pen, add_spaces }
import ./cells { Align }
import ./grid { Area, Grid, Placed, has_one_cell }
import ./layout { Layout }

// The rows on each side of a line of output. They're the same row for a line of text, and differ
// for a rule. The top and the bottom of a frame have a row on one side only.
pub data Band { above: Size?, below: Size? }

// Whether a band has a row on at least one side, and its rows are the grid's.
spec fn Band.is_within(self, grid: Grid) -> Bool {
  (@above is not none or @below is not none)
    and (@above else 0) < grid.row_count
    and (@below else 0) < grid.row_count
}

pub data Drawing {
  grid: read Grid,
  pen: read Pen,
  widths: [Size],
  first_lines: List<Size>,  // This says on which line of output each row's text begins.
}

pub fn Drawing.new(layout: Layout, take first_lines: List<Size>) -> Drawing {
  Drawing { grid: layout.grid, pen: layout.pen, widths: layout.widths, first_lines }
}

// How far from the start of a line a boundary begins. It's the same for every line.
spec fn place_of(boundary: Int, widths: [Size], pen: Pen) -> Int {
  if not 0 < boundary <= widths.size { return 0 }
  margin = if pen.border.has_frame { pen.thickness + pen.padding } else { 0 }
  padding = if pen.border.has_frame or boundary < widths.size { pen.padding } else { 0 }
  margin + widths[..boundary].sum() + (boundary - 1) * (pen.thickness + 2 * pen.padding) + padding
}

// Whether a line has an upright stroke or a junction, with text of just this width before it.
spec fn has_upright_at(line: [u8], place: Int, pen: Pen) -> Bool {
  any at in 0..=line.size {
    pen.ruler.has_width(line[..at], place) and pen.border.is_upright(line[at..])
  }
}

// Whether a row shows a boundary, which it does unless a span covers it or it's an unframed edge.
spec fn shows_boundary(row: Int, boundary: Int, grid: Grid, pen: Pen) -> Bool {
  (pen.border.has_frame or 0 < boundary < grid.column_count) and every placed in grid.cells {
    not (placed.area.covers(row, boundary - 1) and placed.area.covers(row, boundary))
  }
}

// Whether a line has, each in its place, the first boundaries that the rows beside it show.
pub spec fn is_lined_up(
  line: [u8],
  count: Int,
  band: Band,
  grid: Grid,
  widths: [Size],
  pen: Pen,
) -> Bool {
  every boundary in 0..count {
    if (band.above is some(above) and shows_boundary(above, boundary, grid, pen))
        or (band.below is some(below) and shows_boundary(below, boundary, grid, pen)) {
      has_upright_at(line, place_of(boundary, widths, pen), pen)
    }
  }
}

pub fn draw(layout: Layout) -> List<Text> {
  require layout.widths.size == layout.grid.column_count > 0, layout.grid.row_count > 0
  claim result.size >= layout.grid.row_count

  // Every line is equally wide.
  claim if layout.is_measured() {
    every line in result {
      layout.pen.ruler.has_width(line.bytes, layout.pen.table_width(layout.widths))
    }
  }

  // Column boundaries line up wherever a span doesn't cover them.
  claim if layout.is_measured() and stack_rows(layout) returns (bands, _) {
    Layout { grid, widths, pen, .. } = layout
    result.size == bands.size and every at, line in result {
      is_lined_up(line.bytes, widths.size + 1, bands[at], grid, widths, pen)
    }
  }

  (bands, first_lines) = stack_rows(layout)
  drawing = Drawing(layout, first_lines)
  List.filled_by(bands.size, index => drawing.line(index, bands[index]))
}

// Returns a band for each line of output, and each row's first line. A cell that spans rows uses
// the lines of the rules that it crosses, and if it still lacks any, its last row grows.
pub fn stack_rows(layout: Layout) -> (List<Band>, List<Size>) {
  require layout.grid.row_count > 0
  claim result.0.size >= layout.grid.row_count
  claim every band in result.0 { band.is_within(layout.grid) }

  // Each row has a line before the bottom of the frame.
  claim every first in result.1 {
    first < result.0.size - if layout.pen.border.has_frame { 1 } else { 0 }
  }

  Layout { grid, has_rule_above, pen, .. } = layout
  var bands = List<Band>(), first_lines = List<Size>()
  if pen.border.has_frame { bands.push(Band { above: none, below: 0 }) }
  for row in 0..grid.row_count {
    if row > 0 and has_rule_above[row] and pen.border.has_rules {
      bands.push(Band { above: row - 1, below: row })
    }

    first_lines.push(bands.size)
    var end = bands.size + 1
    for column in 0..grid.column_count {
      Placed { area, cell } = grid.cells[grid.owner(row, column)]
      if area.bottom == row + 1 { end = max(end, first_lines[area.top] + cell.lines.size) }
    }

    bands.grow_to(end, Band { above: row, below: row })
  }

  if pen.border.has_frame { bands.push(Band { above: grid.row_count - 1, below: none }) }
  (bands, first_lines)
}

// Whether there's a width for each column, the cells' lines are measured, and the band is the
// grid's.
pub spec fn Drawing.is_ready(self, band: Band) -> Bool {
  @widths.size == @grid.column_count > 0 and @grid.is_measured(@pen.ruler) and band.is_within(@grid)
}

// Whether a line has got just as far as a boundary, and has those before that in their places.
spec fn Drawing.has_reached(self, line: [u8], band: Band, boundary: Int) -> Bool {
  boundary <= @widths.size
    and @pen.ruler.has_added([], line, place_of(boundary, @widths, @pen))
    and is_lined_up(line, boundary, band, @grid, @widths, @pen)
}

// Draws the text that the cells have on a line of the whole table, between the rows of a band.
pub fn Drawing.line(self, index: Size, band: Band) -> Text {
  claim if @is_ready(band) {
    @pen.ruler.has_width(result.bytes, @pen.table_width(@widths))
  }

  claim if @is_ready(band) {
    is_lined_up(result.bytes, @widths.size + 1, band, @grid, @widths, @pen)
  }

  var out = "", column = 0
  while column < @widths.size {
    invariant if @is_ready(band) { @is_between_cells(band, column) }
    invariant if @is_ready(band) { @has_reached(out.bytes, band, column) }

    @add_boundary(edit out, band, column)
    if @cell_across(band, column) is some(owner) {
      placed = @grid.cells[owner]
      @add_cell(edit out, placed, index - @first_lines[placed.area.top])
      column = placed.area.right
    } else {
      @pen.add_rule(edit out, @padding_at(column) + @widths[column] + @padding_at(column + 1))
      column += 1
    }
  }

  @add_boundary(edit out, band, column)
  out
}

// Whether no cell that crosses a band is on both sides of a boundary.
spec fn Drawing.is_between_cells(self, band: Band, boundary: Int) -> Bool {
  every placed in @grid.cells {
    not (crosses(placed.area, band) and placed.area.left < boundary < placed.area.right)
  }
}

// How far from the start of a line a boundary ends.
spec fn Drawing.end_of(self, boundary: Int) -> Int {
  is_drawn = @pen.border.has_frame or 0 < boundary < @widths.size
  place_of(boundary, @widths, @pen) + if is_drawn { @pen.thickness } else { 0 }
}

// Whether an area has the rows on both sides of a band.
spec fn crosses(area: Area, band: Band) -> Bool {
  band.above is some(above)
    and band.below is some(below)
    and area.top <= above < area.bottom
    and area.top <= below < area.bottom
}

// Returns the cell that's on both sides of a band. Where there's none, the band has a rule.
fn Drawing.cell_across(self, band: Band, column: Size) -> Size? {
  spec is_inside = band.is_within(@grid) and column < @grid.column_count

  claim if is_inside {
    (result else -1) < @grid.cells.size and every index, placed in @grid.cells {
      (result == index)
        == (crosses(placed.area, band) and placed.area.left <= column < placed.area.right)
    }
  }

  claim if is_inside {
    next = if result is some(index) { @grid.cells[index].area.right } else { column + 1 }
    @is_between_cells(band, next)
  }

  owner = @grid.owner(try band.above, column)
  proof if is_inside {
    has_one_cell(@grid, band.above else 0, @grid.cells[owner].area.right - 1)
  }

  if owner == @grid.owner(try band.below, column) { owner } else { none }
}

// Whether a line is a rule, with no text on it from the cells that cross it.
pub fn Drawing.is_bare_rule(self, index: Size, band: Band) -> Bool {
  if band.above == band.below { return false }
  for column in 0..@widths.size {
    owner = @cell_across(band, column) else continue
    Placed { area, cell } = @grid.cells[owner]
    line = cell.lines.get(index - @first_lines[area.top]) else continue
    if not line.text.is_empty() { return false }
  }

  true
}

// Boundary n is to the left of column n, and the last is to the right of the last column.
fn Drawing.add_boundary(self, edit out: Text, band: Band, boundary: Size) {
  claim if @is_ready(band) and @has_reached(old out.bytes, band, boundary) {
    @pen.ruler.has_added([], out.bytes, @end_of(boundary))
      and is_lined_up(out.bytes, boundary + 1, band, @grid, @widths, @pen)
  }

  if @is_open_edge(boundary) { return }
  @pen.add_boundary(edit out, Arms {
    up: band.above is some(row) and @parts_cells(row, boundary),
    down: band.below is some(row) and @parts_cells(row, boundary),
    left: boundary > 0 and @cell_across(band, boundary - 1) is none,
    right: boundary < @widths.size and @cell_across(band, boundary) is none,
  })
}

fn Drawing.parts_cells(self, row: Size, boundary: Size) -> Bool {
  claim if row < @grid.row_count and boundary <= @widths.size == @grid.column_count {
    result or not shows_boundary(row, boundary, @grid, @pen)
  }

  @is_edge(boundary) or @grid.owner(row, boundary - 1) != @grid.owner(row, boundary)
}

fn Drawing.is_edge(self, boundary: Size) -> Bool { boundary == 0 or boundary == @widths.size }

fn Drawing.is_open_edge(self, boundary: Size) -> Bool {
  @is_edge(boundary) and not @pen.border.has_frame
}

fn Drawing.padding_at(self, boundary: Size) -> Size {
  if @is_open_edge(boundary) { 0 } else { @pen.padding }
}

// Adds one of a cell's lines, or a blank if it has no such line, with the padding on each side.
fn Drawing.add_cell(self, edit out: Text, placed: Placed, index: Int) {
  claim if placed.cell.is_measured(@pen.ruler) {
    across = place_of(placed.area.right, @widths, @pen) - @end_of(placed.area.left)
    @pen.ruler.has_added(old out.bytes, out.bytes, across)
  }

  Placed { area, cell } = placed
  width = area.width(@widths, @pen.gap())
  add_spaces(edit out, @padding_at(area.left))
  if cell.lines.get(index) is some(line) {
    spare: Size = width - line.width
    before = spaces_before(cell.align, spare)
    add_spaces(edit out, before)
    spec indented = out
    out.add(line.text)
    prove if line.is_measured(@pen.ruler) {
      @pen.ruler.has_added(indented.bytes, out.bytes, line.width)
    }

    add_spaces(edit out, spare - before)
  } else {
    add_spaces(edit out, width)
  }

  add_spaces(edit out, @padding_at(area.right))
}

fn spaces_before(align: Align, spare: Size) -> Size {
  match align {
    :left => 0
    :center => spare / 2
    :right | :decimal => spare  // Numbers have already been padded to line up from the right.
  }
}
