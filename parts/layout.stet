// All that's settled about a table before any of it is drawn, whether whole or in pages.
import ./borders { Pen }
import ./grid { Grid }

// The grid's cells have been fitted to `widths`. Its rows count the header's, and `has_rule_above`
// has an item for each.
pub data Layout {
  grid: Grid,
  header_rows: Size,
  widths: List<Size>,
  has_rule_above: List<Bool>,
  pen: Pen,
}

// Whether the width that each line of a cell carries is that of its text, under the pen's ruler.
pub spec fn Layout.is_measured(self) -> Bool { @grid.is_measured(@pen.ruler) }

// Returns the width of each of the table's lines.
pub fn Layout.width(self) -> Size {
  claim result == @pen.table_width(@widths)

  @widths.sum() + @pen.borders_width(@widths.size)
}
