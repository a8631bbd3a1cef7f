// Draws a grid whose cells have been fitted to its columns' widths.
import ./borders { Arms, Pen, add_spaces }
import ./cells { Align }
import ./grid { Grid, Placed }

// The rows on each side of a line of output. They're the same row for a line of text, and differ
// for a rule. The top and the bottom of a frame have a row on one side only.
data Band { above: Size?, below: Size? }

type Drawing {
  grid: read Grid,
  pen: read Pen,
  widths: [Size],
  first_lines: List<Size>,  // This says on which line of output each row's text begins.
}

// `has_rule_above` has an item for each row.
pub fn draw(grid: Grid, widths: [Size], has_rule_above: [Bool], pen: Pen) -> List<Text> {
  (bands, first_lines) = stack_rows(grid, has_rule_above, pen)
  drawing = Drawing { grid, pen, widths, first_lines }
  List.filled_by(bands.size, index => drawing.line(index, bands[index]))
}

// Returns a band for each line of output, and each row's first line. A cell that spans rows uses
// the lines of the rules that it crosses, and if it still lacks any, its last row grows.
fn stack_rows(grid: Grid, has_rule_above: [Bool], pen: Pen) -> (List<Band>, List<Size>) {
  var bands = List<Band>(), first_lines = List<Size>()
  if pen.border.has_frame { bands.push(Band { above: none, below: 0 }) }
  for row in 0..grid.row_count {
    if row > 0 and has_rule_above[row] and pen.border.has_rules {
      bands.push(Band { above: row - 1, below: row })
    }

    first_lines.push(bands.size)
    var end = bands.size + 1
    for column in 0..grid.column_count {
      Placed { area, cell } = grid.cells[grid.owner(row, column)]
      if area.bottom == row + 1 { end = max(end, first_lines[area.top] + cell.lines.size) }
    }

    bands.grow_to(end, Band { above: row, below: row })
  }

  if pen.border.has_frame { bands.push(Band { above: grid.row_count - 1, below: none }) }
  (bands, first_lines)
}

fn Drawing.line(self, index: Size, band: Band) -> Text {
  var out = "", column = 0
  while column < @widths.size {
    @add_boundary(edit out, band, column)
    if @cell_across(band, column) is some(owner) {
      placed = @grid.cells[owner]
      @add_cell(edit out, placed, index - @first_lines[placed.area.top])
      column = placed.area.right
    } else {
      @pen.add_rule(edit out, @padding_at(column) + @widths[column] + @padding_at(column + 1))
      column += 1
    }
  }

  @add_boundary(edit out, band, column)
  out
}

// Returns the cell that's on both sides of a band. Where there's none, the band has a rule.
fn Drawing.cell_across(self, band: Band, column: Size) -> Size? {
  owner = @grid.owner(try band.above, column)
  if owner == @grid.owner(try band.below, column) { owner } else { none }
}

// Boundary n is to the left of column n, and the last is to the right of the last column.
fn Drawing.add_boundary(self, edit out: Text, band: Band, boundary: Size) {
  if @is_open_edge(boundary) { return }
  @pen.add_boundary(edit out, Arms {
    up: band.above is some(row) and @parts_cells(row, boundary),
    down: band.below is some(row) and @parts_cells(row, boundary),
    left: boundary > 0 and @cell_across(band, boundary - 1) is none,
    right: boundary < @widths.size and @cell_across(band, boundary) is none,
  })
}

fn Drawing.parts_cells(self, row: Size, boundary: Size) -> Bool {
  @is_edge(boundary) or @grid.owner(row, boundary - 1) != @grid.owner(row, boundary)
}

fn Drawing.is_edge(self, boundary: Size) -> Bool { boundary == 0 or boundary == @widths.size }

fn Drawing.is_open_edge(self, boundary: Size) -> Bool {
  @is_edge(boundary) and not @pen.border.has_frame
}

fn Drawing.padding_at(self, boundary: Size) -> Size {
  if @is_open_edge(boundary) { 0 } else { @pen.padding }
}

// Adds one of a cell's lines, or a blank once it has no more, with the padding on each side.
fn Drawing.add_cell(self, edit out: Text, placed: Placed, index: Size) {
  Placed { area, cell } = placed
  width = area.width(@widths, @pen.gap())
  add_spaces(edit out, @padding_at(area.left))
  if cell.lines.get(index) is some(line) {
    spare: Size = width - line.width
    before = spaces_before(cell.align, spare)
    add_spaces(edit out, before)
    out.add(line.text)
    add_spaces(edit out, spare - before)
  } else {
    add_spaces(edit out, width)
  }

  add_spaces(edit out, @padding_at(area.right))
}

fn spaces_before(align: Align, spare: Size) -> Size {
  match align {
    :left => 0
    :center => spare / 2
    :right | :decimal => spare  // Numbers have already been padded to line up from the right.
  }
}
