// Lays out a grid of cells, and draws it.
import ./borders { Arms, Pen, add_spaces }
import ./cells { Align, Cell, Typesetter }
import ./widths { Demand, Need }

pub type Grid {
  column_count: Size,
  cells: List<Cell> = [],           // These are in reading order.
  has_rule_above: List<Bool> = [],  // This has an item for each row.
}

pub fn Grid.new(column_count: Size) -> Grid { Grid { column_count } }

pub fn Grid.row_count(self) -> Size { @has_rule_above.size }

pub fn Grid.start_row(edit self, has_rule_above: Bool) { @has_rule_above.push(has_rule_above) }

pub fn Grid.add(edit self, take cell: Cell) { @cells.push(cell) }

// Returns what each column's cells need.
pub fn Grid.needs(self) -> List<Need> {
  var needs = List.filled(@column_count, Need {})
  for at, cell in @cells {
    needs[at % @column_count] = needs[at % @column_count].or(cell.need)
  }

  needs
}

pub fn Grid.fit(edit self, widths: [Size], typesetter: Typesetter) {
  for at, edit cell in @cells { typesetter.fit(edit cell, widths[at % widths.size]) }
}

// The cells have to have been fitted to the same widths.
pub fn Grid.draw(self, widths: [Size], pen: Pen) -> List<Text> {
  var lines = List<Text>()
  for row in 0..@row_count() {
    is_ruled = if row == 0 {
      pen.border.has_frame
    } else {
      pen.border.has_rules and @has_rule_above[row]
    }

    if is_ruled { lines.push(draw_rule(widths, pen, row > 0, true)) }

    cells = @cells[row * @column_count..(row + 1) * @column_count]
    height = cells.map(cell => cell.lines.size).max() else 1
    for index in 0..height { lines.push(draw_text(cells, index, widths, pen)) }
  }

  if pen.border.has_frame { lines.push(draw_rule(widths, pen, true, false)) }
  lines
}

fn draw_rule(widths: [Size], pen: Pen, up: Bool, down: Bool) -> Text {
  var out = ""
  for column, width in widths {
    (before, after) = paddings(column, column + 1, widths.size, pen)
    if column > 0 or pen.border.has_frame {
      pen.add_boundary(edit out, Arms { up, down, left: column > 0, right: true })
    }

    pen.add_rule(edit out, before + width + after)
  }

  if pen.border.has_frame {
    pen.add_boundary(edit out, Arms { up, down, left: true, right: false })
  }

  out
}

fn draw_text(cells: [Cell], index: Size, widths: [Size], pen: Pen) -> Text {
  vertical = Arms { up: true, down: true, left: false, right: false }
  var out = ""
  for column, cell in cells {
    (before, after) = paddings(column, column + 1, widths.size, pen)
    if column > 0 or pen.border.has_frame { pen.add_boundary(edit out, vertical) }
    add_spaces(edit out, before)
    add_cell_line(edit out, cell, index, widths[column])
    add_spaces(edit out, after)
  }

  if pen.border.has_frame { pen.add_boundary(edit out, vertical) }
  out
}

// Returns the padding on each side of the columns from start to end. An open edge has none.
fn paddings(start: Size, end: Size, column_count: Size, pen: Pen) -> (Size, Size) {
  outer = if pen.border.has_frame { pen.padding } else { 0 }
  (
    if start == 0 { outer } else { pen.padding },
    if end == column_count { outer } else { pen.padding },
  )
}

fn add_cell_line(edit out: Text, cell: Cell, index: Size, width: Size) {
  line = cell.lines.get(index) else return add_spaces(edit out, width)
  spare: Size = width - line.width
  before = spaces_before(cell.align, spare)
  add_spaces(edit out, before)
  out.add(line.text)
  add_spaces(edit out, spare - before)
}

fn spaces_before(align: Align, spare: Size) -> Size {
  match align {
    :left => 0
    :center => spare / 2
    :right => spare
  }
}
