// A cell's text: what width it needs, and how it's fitted to the width that it gets.
import ./characters { Ruler, spaces_have_width, total_width, widths_add }
import ./cleaning { clean_lines }
import ./demands { Need }
import ./fitting { Line }

pub type Align = left | right | center | decimal
pub type Overflow = wrap | truncate

// What a truncated line ends with.
pub table Ellipsis | mark: Str {
  single           | "…"
  dots             | "..."
  tilde            | "~"
}

// Makes and fits cells under one measure.
pub type Typesetter { pub readonly ruler: Ruler, ellipsis: Line }
  claim @ellipsis.is_measured(@ruler)

// `widest_word` counts the word's indentation, and is 0 in a cell that doesn't wrap.
pub data Cell { align: Align, overflow: Overflow, lines: List<Line>, need: Need, widest_word: Size }

pub spec fn Cell.is_measured(self, ruler: Ruler) -> Bool {
  every line in @lines { line.is_measured(ruler) }
}

spec fn Cell.prefers_longest_line(self) -> Bool {
  (every line in @lines { line.width <= @need.full })
    and (@need.full == 0 or any line in @lines { line.width == @need.full })
}

pub fn Typesetter.new(take ruler: Ruler, ellipsis: Ellipsis) -> Typesetter {
  claim if succeeds { identical(result.ruler, old ruler) }

  Typesetter { ellipsis: Line { text: ellipsis.mark, width: ruler.width(ellipsis.mark) }, ruler }
}

// Whether a line can be shown in a width at all: whole, cut short by the ellipsis, or wrapped with
// no character split or lost.
spec fn Typesetter.can_show(self, line: Line, overflow: Overflow, width: Int) -> Bool {
  match overflow {
    :truncate => line.width <= width or @ellipsis.width <= width
    :wrap => @ruler.characters(line.text) returns characters
      and every each in characters { each.is_space or each.width <= width }
  }
}

pub fn Typesetter.cell(self, text: Str, align: Align, overflow: Overflow) -> Cell {
  claim if succeeds { result.align == align and result.overflow == overflow }
  claim if succeeds { result.is_measured(@ruler) }

  // The least that a cell asks for is enough for all its lines, and nothing less would be.
  claim if succeeds {
    (every line in result.lines { @can_show(line, overflow, result.need.least) })
      and (result.need.least == 0
        or any line in result.lines { not @can_show(line, overflow, result.need.least - 1) })
  }

  // What it prefers is the width of its longest line.
  claim if succeeds { result.prefers_longest_line() }

  var lines = List<Line>(), need = Need {}, widest_word = 0
  for line in take clean_lines(text) {
    characters = @ruler.characters(line)
    full = total_width(characters)
    least = match overflow {
      :wrap => fitting.widest_character(characters)
      :truncate => min(full, @ellipsis.width)
    }

    need = need.or(Need { least, full })
    if overflow is :wrap {
      widest_word = max(widest_word, fitting.widest_word(characters))
    }

    lines.push(Line { text: line, width: full })
  }

  Cell { align, overflow, lines, need, widest_word }
}

// Whether `fitted` has just the parts of each of `lines` in turn.
pub spec fn Typesetter.is_fitted(
  self,
  lines: [Line],
  fitted: [Line],
  overflow: Overflow,
  width: Size,
) -> Bool {
  decreases lines.size

  last = lines.last() else return fitted.is_empty()
  any start in 0..=fitted.size {
    @is_fitted(lines[..lines.size - 1], fitted[..start], overflow, width)
      and @are_parts(fitted[start..], last, overflow, width)
  }
}

spec fn Typesetter.are_parts(
  self,
  parts: [Line],
  line: Line,
  overflow: Overflow,
  width: Size,
) -> Bool {
  if line.width <= width { return parts == [line] }
  @ruler.characters(line.text) returns characters and match overflow {
    :wrap => fitting.are_wrapped(parts, line.text, characters, width)
    :truncate =>
      parts.size == 1 and fitting.is_truncated(parts[0], line.text, characters, width, @ellipsis)
  }
}

pub fn Typesetter.fit(self, edit cell: Cell, width: Size) {
  require width >= cell.need.least
  claim if succeeds {
    every line in cell.lines { line.width <= width }
  }

  claim if succeeds and (old cell).is_measured(@ruler) { cell.is_measured(@ruler) }

  // A line that fits is never cut, and nothing that wrapping or truncating returns is left out of
  // the cell or put out of order.
  claim if succeeds { @is_fitted(old cell.lines, cell.lines, cell.overflow, width) }

  if cell.lines.all(line => line.width <= width) { return }
  var fitted = List<Line>()
  for line in cell.lines {
    spec before = fitted
    if line.width <= width {
      fitted.push(line)
    } else {
      characters = @ruler.characters(line.text)
      match cell.overflow {
        :wrap => fitted.append(fitting.wrap(line.text, characters, width))
        :truncate => fitted.push(fitting.truncate(line.text, characters, width, @ellipsis))
      }
    }

    prove @are_parts(fitted[before.size..], line, cell.overflow, width)
  }

  cell.lines = fitted
}

// Adds spaces after one of a cell's lines, and has the cell ask for room to show it whole.
pub fn Cell.pad_number(edit self, index: Size, spaces: Size) {
  claim @need.least == max(old @need.least, @lines[index].width)
  claim if (old self).prefers_longest_line() { @prefers_longest_line() }
  claim every ruler: Ruler {
    if (old self).is_measured(ruler) { @is_measured(ruler) }
  }

  edit line = @lines[index]
  prove every ruler: Ruler {
    if line.is_measured(ruler) {
      ruler.has_width(line.text.bytes + repeated_byte(' ', spaces), line.width + spaces)
    }
  } by {
    spaces_have_width(ruler, spaces)
    widths_add(ruler, line.text.bytes, line.width, repeated_byte(' ', spaces), spaces)
  }

  line.text.add(" ".repeat(spaces))
  line.width += spaces
  @need = @need.or(Need { least: line.width, full: line.width })
}
