// Draws the line that goes under each page.
import ./characters { Ruler, spaces_have_width, widths_add }
import ./cleaning { clean_lines, on_one_line }
import ./fitting { Line }

pub data NoRoomForLabel { needed: Int, available: Int }

NoRoomForLabel is Shown {
  fn text(self) -> Text {
    "a page's label needs a width of {@needed}, and the table has only {@available}"
  }
}

// Labels the pages of a table of this width. `label` is the user's function.
pub data Labeler { label: fn(Int, Int) -> Text, width: Size, ruler: Ruler }

// Whether a line is spaces and then the whole of a label.
spec fn Labeler.shows(self, line: Text, label: Line) -> Bool {
  label.width <= @width
    and line.bytes == repeated_byte(' ', @width - label.width) + label.text.bytes
}

// This is for claims, to which its result is also none if the user's function doesn't return.
fn Labeler.label_for(self, number: Int, page_count: Int) -> Line? {
  @cleaned(@label(number, page_count)) catch _ { return none }
}

// Whether a line shows what the user's function gives for this page of so many.
pub spec fn Labeler.is_label(self, line: Text, number: Size, page_count: Size) -> Bool {
  @label_for(number, page_count) is some(label) and @shows(line, label)
}

// Returns a line for each page. A label is never cut, since part of a number reads as another.
pub fn Labeler.draw(self, page_count: Size) -> List<Text> {
  claim if succeeds {
    result.size == page_count and every at, line in result { @is_label(line, at + 1, page_count) }
  }

  // No label makes a page ragged, however long it is.
  claim if succeeds {
    every line in result { @ruler.has_width(line.bytes, @width) }
  }

  // A refusal reports the widest label, which doesn't fit.
  claim if fails NoRoomForLabel { needed, available } {
    available == @width
      and available < needed
      and (every at in 0..page_count {
        @label_for(at + 1, page_count) is some(label) and label.width <= needed
      })
      and (any at in 0..page_count {
        @label_for(at + 1, page_count) is some(label) and label.width == needed
      })
  }

  var labels = List<Line>(), needed = 0
  for at in 0..page_count {
    invariant labels.size == at
      and every done, made in labels { @label_for(done + 1, page_count) == made }
    invariant every made in labels { made.is_measured(@ruler) and made.width <= needed }
    invariant needed == 0 or any made in labels { made.width == needed }

    label = @cleaned(@label(at + 1, page_count))
    needed = max(needed, label.width)
    labels.push(label)
  }

  if @width < needed { fail NoRoomForLabel { needed, available: @width } }
  labels.map(label => @line_of(label))
}

fn Labeler.cleaned(self, text: Str) -> Line {
  claim if succeeds { result.is_measured(@ruler) }

  [line] = clean_lines(on_one_line(text)) else panic("a label is one line")
  Line { text: line, width: @ruler.width(line) }
}

fn Labeler.line_of(self, label: Line) -> Text {
  require label.width <= @width
  claim @shows(result, label)
  claim if label.is_measured(@ruler) { @ruler.has_width(result.bytes, @width) }

  spare: Size = @width - label.width
  proof if label.is_measured(@ruler) {
    spaces_have_width(@ruler, spare)
    widths_add(@ruler, repeated_byte(' ', spare), spare, label.text.bytes, label.width)
  }

  " ".repeat(spare) + label.text
}
