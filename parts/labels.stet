// Draws the line that goes under each page.
import ./cells { Cell, Typesetter }
import ./characters { spaces_have_width, widths_add }
import ./cleaning { on_one_line }
import ./fitting { Line }

pub data NoRoomForLabel { needed: Int, available: Int }

NoRoomForLabel is Shown {
  fn text(self) -> Text {
    "a page's label needs a width of {@needed}, and the table has only {@available}"
  }
}

// Labels the pages of a table of this width. `label` is the user's function.
pub data Labeler { label: fn(Int, Int) -> Text, width: Size, typesetter: Typesetter }

// Whether a line is spaces and then the whole of a cell's text.
spec fn Labeler.shows(self, line: Text, cell: Cell) -> Bool {
  cell.lines is [whole]
    and whole.width <= @width
    and line.bytes == repeated_byte(' ', @width - whole.width) + whole.text.bytes
}

// This is for claims, to which its result is also none if the user's function doesn't return.
fn Labeler.cell_for(self, number: Int, page_count: Int) -> Cell? {
  @typesetter.cell(on_one_line(@label(number, page_count)), :right, :truncate) catch _ {
    return none
  }
}

// Whether a line shows what the user's function gives for this page of so many.
pub spec fn Labeler.is_label(self, line: Text, number: Size, page_count: Size) -> Bool {
  @cell_for(number, page_count) is some(cell) and @shows(line, cell)
}

// Returns a line for each page. A label is set as a truncated cell would be.
pub fn Labeler.draw(self, page_count: Size) -> List<Text> {
  claim if succeeds {
    result.size == page_count and every at, line in result { @is_label(line, at + 1, page_count) }
  }

  // No label makes a page ragged, however long it is.
  claim if succeeds {
    every line in result { @typesetter.ruler.has_width(line.bytes, @width) }
  }

  claim if fails NoRoomForLabel { needed, available } { available == @width and available < needed }

  var cells = List<Cell>(), needed = 0
  for at in 0..page_count {
    invariant cells.size == at
      and every done, made in cells { @cell_for(done + 1, page_count) == made }
    invariant every made in cells {
      made.overflow is :truncate and made.is_measured(@typesetter.ruler)
    }

    cell = @typesetter.cell(on_one_line(@label(at + 1, page_count)), :right, :truncate)
    needed = max(needed, cell.need.least)
    cells.push(cell)
  }

  if @width < needed { fail NoRoomForLabel { needed, available: @width } }
  cells.map(cell => @line_of(cell))
}

fn Labeler.line_of(self, take cell: Cell) -> Text {
  claim if succeeds and (old cell).overflow is :truncate { @shows(result, old cell) }
  claim if succeeds and (old cell).is_measured(@typesetter.ruler) {
    @typesetter.ruler.has_width(result.bytes, @width)
  }

  @typesetter.fit(edit cell, @width)
  [line] = cell.lines else panic("a label is one line")
  spare: Size = @width - line.width
  proof if line.is_measured(@typesetter.ruler) {
    spaces_have_width(@typesetter.ruler, spare)
    widths_add(@typesetter.ruler, repeated_byte(' ', spare), spare, line.text.bytes, line.width)
  }

  " ".repeat(spare) + line.text
}
