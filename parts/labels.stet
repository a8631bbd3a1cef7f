// Draws the line that goes under each page.
import ./borders { add_spaces }
import ./cells { Cell, Typesetter }
import ./cleaning { on_one_line }

pub data NoRoomForLabel { needed: Int, available: Int }

NoRoomForLabel is Shown {
  fn text(self) -> Text {
    "a page's label needs a width of {@needed}, and the table has only {@available}"
  }
}

// Returns a line of this width for each page. A label is set as a truncated cell would be.
pub fn draw(
  label: fn(Int, Int) -> Text,
  page_count: Size,
  width: Size,
  typesetter: Typesetter,
) -> List<Text> {
  var cells = List<Cell>(), needed = 0
  for at in 0..page_count {
    cell = typesetter.cell(on_one_line(label(at + 1, page_count)), :right, :truncate)
    needed = max(needed, cell.need.least)
    cells.push(cell)
  }

  if width < needed { fail NoRoomForLabel { needed, available: width } }
  cells.map(cell => line_of(cell, width, typesetter))
}

fn line_of(take cell: Cell, width: Size, typesetter: Typesetter) -> Text {
  typesetter.fit(edit cell, width)
  [line] = cell.lines else panic("a label is one line")
  var out = ""
  add_spaces(edit out, width - line.width)
  out.add(line.text)
  out
}
