// Puts a table's headings and its rows' cells in a grid, and finds the rules between its rows.

part of texttable

// Returns a grid of the headings and the rows' cells, with their numbers lined up.
fn Table.place_cells(self, header_rows: Size, rows: [Row], typesetter: Typesetter) -> Grid {
  claim if succeeds {
    result.row_count == header_rows + rows.size
      and result.column_count == @columns.size
      and result.is_measured(typesetter.ruler)
  }

  var grid = Grid(header_rows + rows.size, @columns.size)
  if header_rows > 0 { @add_header(edit grid, header_rows, typesetter) }
  @add_body(edit grid, header_rows, rows, typesetter)
  grid.align_decimals(@columns.map(column => column.decimal_mark), typesetter.ruler)
  grid
}

fn Table.header_rows(self) -> Size {
  if @columns.any(column => not column.group.is_empty()) { return 2 }
  if @columns.any(column => not column.title.is_empty()) { 1 } else { 0 }
}

// A title goes below its column's group, or takes the header's whole height if there's none.
fn Table.add_header(self, edit grid: Grid, header_rows: Size, typesetter: Typesetter) {
  claim grid.row_count == old grid.row_count and grid.column_count == old grid.column_count
  claim if succeeds and (old grid).is_measured(typesetter.ruler) {
    grid.is_measured(typesetter.ruler)
  }

  for row in 0..header_rows {
    for at, column in @columns {
      if grid.is_covered(row, at) { continue }
      (text, span) = if row == 0 and not column.group.is_empty() {
        (column.group, Span { columns: @group_size(at), align: :center })
      } else {
        (column.title, Span { rows: header_rows - row, align: title_align(column.align) })
      }

      cell = typesetter.cell(text, span.align else column.align, :wrap)
      grid.add(row, at, span.rows, span.columns, cell) catch _ { panic("headings fit together") }
    }
  }
}

// Returns how many columns in a row, from this one on, are in its group.
fn Table.group_size(self, start: Size) -> Size {
  rest = @columns[start..]
  rest.find_where(column => column.group != rest[0].group) else rest.size
}

// A title such as "2026" isn't one of its column's numbers.
fn title_align(align: Align) -> Align? {
  if align is :decimal { :right } else { none }
}

fn Table.add_body(self, edit grid: Grid, header_rows: Size, rows: [Row], typesetter: Typesetter) {
  claim grid.row_count == old grid.row_count and grid.column_count == old grid.column_count
  claim if succeeds and (old grid).is_measured(typesetter.ruler) {
    grid.is_measured(typesetter.ruler)
  }

  for index, row in rows {
    for at, column in @columns {
      if grid.is_covered(header_rows + index, at) { continue }
      span = if column.span is some(span_of) { span_of(row) } else { Span {} }
      cell = typesetter.cell(column.text(row), span.align else column.align, column.overflow)
      grid.add(header_rows + index, at, span.rows, span.columns, cell) catch problem {
        fail BadSpan { row: index, column: at, problem }
      }
    }
  }
}

// Says for each row of the grid whether it has a rule above it.
fn Table.rules(self, header_rows: Size, rows: [Row]) -> List<Bool> {
  var rules = List.filled(header_rows, true)
  for index, row in rows {
    rules.push(index == 0 or (@has_rule_above is some(is_ruled) and is_ruled(row)))
  }

  rules
}
