// Keeps track of which cell covers each place in a table.
import ./cells { Cell, Typesetter }
import ./characters { Ruler }
import ./decimals
import ./demands { Need, SpanDemand }

// The places from row `top` and column `left` up to, but without, `bottom` and `right`.
pub data Area { top: Size, bottom: Size, left: Size, right: Size }
  where top < bottom and left < right

pub spec fn Area.covers(self, row: Int, column: Int) -> Bool {
  @top <= row < @bottom and @left <= column < @right
}

pub data Placed { area: Area, cell: Cell }

// The width that a cell needs of its columns, beyond that of the gaps between them.
spec fn Placed.lack(self, gap: Int) -> Int {
  @cell.need.least - (@area.right - @area.left - 1) * gap
}

// Whether this cell spans just the columns from start to end, and needs just this width of them.
spec fn Placed.asks_for(self, start: Int, end: Int, width: Int, gap: Int) -> Bool {
  start == @area.left and end == @area.right and end > start + 1 and width == max(@lack(gap), 0)
}

pub type SpanProblem = empty | past_edge | overlap

pub type Grid {
  pub readonly row_count: Size,
  pub readonly column_count: Size,
  pub readonly cells: List<Placed>,  // These are in the reading order of their top left corners.
  // For each place, row by row, this has the index of the cell that covers it.
  owners: List<Size?>,
}
  claim every placed in @cells {
    placed.area.bottom <= @row_count and placed.area.right <= @column_count
  }
  claim every placed in @cells { placed.area.top <= latest_row(@cells) }
  // A place's owner is just the cell that covers it, so no two cells overlap.
  claim @owners.size == @row_count * @column_count
  claim every row in 0..@row_count {
    every column in 0..@column_count {
      is_owner(@owners.get(row * @column_count + column) else none, @cells, row, column)
    }
  }

// Whether this is the index of the only cell that covers a place, or none if no cell does.
pub spec fn is_owner(owner: Size?, cells: [Placed], row: Int, column: Int) -> Bool {
  (owner else -1) < cells.size
    and every index, placed in cells { placed.area.covers(row, column) == (owner == index) }
}

pub spec fn Grid.is_measured(self, ruler: Ruler) -> Bool {
  every placed in @cells { placed.cell.is_measured(ruler) }
}

// Returns the row in which the latest cell begins.
fn latest_row(cells: [Placed]) -> Size { cells.last()?.area.top else 0 }

pub fn Grid.new(row_count: Size, column_count: Size) -> Grid {
  claim result.row_count == row_count and result.column_count == column_count
  claim result.cells.is_empty()

  Grid { row_count, column_count, cells: [], owners: List.filled(row_count * column_count, none) }
}

pub fn Grid.is_covered(self, row: Size, column: Size) -> Bool {
  @owners[row * @column_count + column] is not none
}

// Returns the index in `cells` of the one that covers a place.
pub fn Grid.owner(self, row: Size, column: Size) -> Size {
  claim if row < @row_count and column < @column_count { is_owner(result, @cells, row, column) }

  @owners[row * @column_count + column] else panic("a finished grid has no gaps")
}

// Whether a span joins a row to the one above it.
pub fn Grid.is_joined_above(self, row: Size) -> Bool {
  for column in 0..@column_count {
    if @cells[@owner(row, column)].area.top < row { return true }
  }

  false
}

// Puts a cell at a place that isn't covered. Cells have to be added in reading order.
pub fn Grid.add(edit self, row: Size, column: Size, rows: Int, columns: Int, take cell: Cell) {
  require row >= latest_row(@cells)
  claim @row_count == old @row_count and @column_count == old @column_count
  claim if succeeds {
    @cells.size == old @cells.size + 1
      and @cells[..old @cells.size] == old @cells
      and @cells[old @cells.size].cell == old cell
  }

  if rows < 1 or columns < 1 { fail SpanProblem.empty }
  if rows > @row_count - row or columns > @column_count - column { fail SpanProblem.past_edge }
  area = Area { top: row, bottom: row + rows, left: column, right: column + columns }

  // An earlier cell that's in the way of a lower row is in the way of the top one too.
  for each in area.left..area.right {
    if @is_covered(row, each) { fail SpanProblem.overlap }
  }

  // The whole area is free, since no earlier cell begins below its top row.
  prove every placed in @cells {
    placed.area.bottom <= row or placed.area.right <= area.left or placed.area.left >= area.right
  } by {
    shared = max(placed.area.left, area.left)
    prove if shared < area.right {
      is_owner(@owners[row * @column_count + shared], @cells, row, shared)
    }
  }

  for each in area.top..area.bottom {
    // The area's rows so far have their new owner, and no other place has changed.
    invariant every y in 0..@row_count {
      every x in 0..@column_count {
        at = y * @column_count + x
        @owners[at] == if area.covers(y, x) and y < each { @cells.size } else { (old @owners)[at] }
      }
    }

    start = each * @column_count
    @owners[start + area.left..start + area.right].fill(@cells.size)
  }

  @cells.push(Placed { area, cell })
}

// A line with a number in it, and its width from the decimal mark on.
data Number { cell: Size, line: Size, tail: Size }

// Pads numbers so that their marks line up when they're aligned right. A number lines up with
// those that cover the same columns. `marks` has each column's decimal mark.
pub fn Grid.align_decimals(edit self, marks: [Char], ruler: Ruler) {
  claim @row_count == old @row_count and @column_count == old @column_count
  claim if (old self).is_measured(ruler) { @is_measured(ruler) }

  var groups = Map<(Size, Size), List<Number>>()
  for index, Placed { area, cell } in @cells {
    if cell.align is not :decimal { continue }
    for at, line in cell.lines {
      tail = decimals.tail_width(line.text, marks[area.left], ruler) else continue
      groups.get_or_insert((area.left, area.right), []).push(Number { cell: index, line: at, tail })
    }
  }

  for _, numbers in groups {
    longest = numbers.map(number => number.tail).max() else continue
    for number in numbers {
      @cells[number.cell].cell.pad_number(number.line, longest - number.tail)
    }
  }
}

// Whether columns of these widths give every cell the least that it needs.
pub spec fn Grid.fits_in(self, widths: [Size], gap: Int) -> Bool {
  widths.size == @column_count and every placed in @cells {
    widths[placed.area.left..placed.area.right].sum() >= placed.lack(gap)
  }
}

// Whether a cell spans this column, or can't do with less than this width of it.
pub spec fn Grid.may_widen(self, column: Int, width: Int) -> Bool {
  any placed in @cells {
    placed.area.left <= column < placed.area.right
      and (placed.area.right > placed.area.left + 1 or placed.cell.need.least >= width)
  }
}

// Returns what each column needs for the cells that are in it alone.
pub fn Grid.column_needs(self) -> List<Need> {
  claim result.size == @column_count
  claim every placed in @cells {
    if placed.area.is_one_column() {
      need = result[placed.area.left]
      need.least >= placed.cell.need.least and need.full >= placed.cell.need.full
    }
  }

  claim every at, need in result {
    need.least == 0 or any placed in @cells {
      placed.area.is_one_column()
        and placed.area.left == at
        and placed.cell.need.least == need.least
    }
  }

  var needs = List.filled(@column_count, Need {})
  for Placed { area, cell } in @cells {
    if area.is_one_column() { needs[area.left] = needs[area.left].or(cell.need) }
  }

  needs
}

// Returns what each range of columns needs for the cells that span it, which can use its gaps too.
pub fn Grid.span_demands(self, gap: Size) -> List<SpanDemand> {
  claim every placed in @cells {
    placed.area.is_one_column() or any span in result {
      span.start == placed.area.left
        and span.end == placed.area.right
        and span.need.least >= placed.lack(gap)
    }
  }

  claim every span in result {
    any placed in @cells { placed.asks_for(span.start, span.end, span.need.least, gap) }
  }

  var needs = Map<(Size, Size), Need>()
  for at, Placed { area, cell } in @cells {
    invariant every placed in @cells[..at] {
      placed.area.is_one_column()
        or (needs.get((placed.area.left, placed.area.right)) is some(need)
          and need.least >= placed.lack(gap))
    }

    invariant every columns, need in needs {
      any placed in @cells { placed.asks_for(columns.0, columns.1, need.least, gap) }
    }

    if area.is_one_column() { continue }
    edit need = needs.get_or_insert((area.left, area.right), Need {})
    need = need.or(cell.need.less(area.gaps_width(gap)))
  }

  needs.map(((start, end), need) => SpanDemand { start, end, need })
}

pub fn Grid.fit(edit self, widths: [Size], gap: Size, typesetter: Typesetter) {
  claim @row_count == old @row_count and @column_count == old @column_count
  claim if succeeds and (old self).is_measured(typesetter.ruler) { @is_measured(typesetter.ruler) }

  // Each cell stays where it is, and is fitted to the whole width of its columns.
  claim if succeeds {
    @cells.size == old @cells.size and every at, placed in old @cells {
      width = placed.area.width(widths, gap)
      @cells[at].area == placed.area
        and typesetter.is_fitted(
          placed.cell.lines,
          @cells[at].cell.lines,
          placed.cell.overflow,
          width,
        )
    }
  }

  for edit placed in @cells {
    typesetter.fit(edit placed.cell, placed.area.width(widths, gap))
  }
}

// Returns the width that a cell in this area has for its text.
pub fn Area.width(self, widths: [Size], gap: Size) -> Size {
  widths[@left..@right].sum() + @gaps_width(gap)
}

pub fn Area.is_one_column(self) -> Bool { @right == @left + 1 }

pub fn Area.gaps_width(self, gap: Size) -> Size { (@right - @left - 1) * gap }

// No two cells cover the same place.
pub proof fn has_one_cell(grid: Grid, row: Int, column: Int) {
  require 0 <= row < grid.row_count, 0 <= column < grid.column_count
  claim every index, placed in grid.cells {
    every other_index, other in grid.cells {
      if placed.area.covers(row, column) and other.area.covers(row, column) { index == other_index }
    }
  }
}
