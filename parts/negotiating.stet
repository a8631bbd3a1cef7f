// Gathers what a table's settings and cells demand of its columns, and has their widths decided.

part of texttable

import ./demands { Demand, Demands }
import ./fair_share

// Whether the widths meet every minimum that the user set, and leave every cell what it needs.
spec fn Table.can_use(self, widths: [Size], grid: Grid, pen: Pen) -> Bool {
  @meets_minimums(widths) and grid.fits_in(widths, pen.gap())
}

fn Table.negotiate_widths(self, grid: Grid, pen: Pen) -> List<Size> {
  require grid.column_count == @columns.size > 0
  claim if succeeds { @can_use(result, grid, pen) }
  claim if succeeds and @max_width is some(limit) {
    used = pen.table_width(result)
    used <= limit and (used == limit or not @should_fill)
  }

  // A column falls short of its preference only if the table takes all of max_width.
  claim if succeeds and not (@max_width is some(limit) and pen.table_width(result) == limit) {
    (every at, column in @columns { result[at] >= (column.preferred_width else 0) })
      and every placed in grid.cells {
        at = placed.area.left
        if placed.area.right == at + 1 and @columns[at].preferred_width is none {
          result[at] >= placed.cell.need.full
        }
      }
  }

  // It exceeds a preferred_width only to fill the table, to meet a minimum or under a span.
  claim if succeeds and not @should_fill {
    every at, column in @columns {
      if column.preferred_width is some(preferred) and result[at] > preferred {
        result[at] == column.min_width or grid.may_widen(at, result[at])
      }
    }
  }

  // The width that a refusal reports is more than was allowed, it's enough, and nothing less is.
  claim if fails TooNarrow { needed, available } {
    @max_width == available
      and available < needed
      and (any least: List<Size> {
        @can_use(least, grid, pen) and pen.table_width(least) == needed
      })
      and every other: List<Size> {
        if @can_use(other, grid, pen) { pen.table_width(other) >= needed }
      }
  }

  (demands, room) = (@demands(grid, pen), @room(pen))
  widths.negotiate(demands, fair_share.word_asks(grid, demands, room, pen.gap(), pen.ruler), room)
}

fn Table.demands(self, grid: Grid, pen: Pen) -> Demands {
  needs = grid.column_needs()
  var columns = List<Demand>()
  for at, column in @columns {
    columns.push(Demand {
      minimum: column.min_width,
      preferred: column.preferred_width,
      weight: column.weight,
      need: needs[at],
    })
  }

  Demands { columns, spans: grid.span_demands(pen.gap()) }
}

fn Table.room(self, pen: Pen) -> Room {
  Room {
    available: @max_width,
    borders: pen.borders_width(@columns.size),
    should_fill: @should_fill,
  }
}
