// The border styles, and how they're drawn under a measure that may find their glyphs wide.
import ./characters { Ruler, Width }
import ./fitting { Line }

// The glyphs are the two strokes, and then the nine junctions in reading order.
pub table Border | glyphs: Str   | has_frame: Bool | has_rules: Bool {
  single         | "─│┌┬┐├┼┤└┴┘" | true            | true
  rounded        | "─│╭┬╮├┼┤╰┴╯" | true            | true
  heavy          | "━┃┏┳┓┣╋┫┗┻┛" | true            | true
  double         | "═║╔╦╗╠╬╣╚╩╝" | true            | true
  ascii          | "-|+++++++++" | true            | true
  plain          | "-          " | false           | true
  blank          | "           " | false           | false
}

// Whether a text begins with the style's upright stroke, or with one of its junctions.
pub spec fn Border.is_upright(self, text: [u8]) -> Bool {
  any at, glyph in @glyphs.char_list() { at > 0 and text.starts_with("{glyph}".bytes) }
}

// The strokes that meet where a boundary between columns crosses a line of output.
pub data Arms { up: Bool, down: Bool, left: Bool, right: Bool }

// A border style that has been measured. Each boundary between columns is `thickness` wide,
// whichever glyph is drawn in it.
pub type Pen {
  pub readonly border: Border,
  pub readonly padding: Width,
  pub readonly thickness: Size,
  horizontal: Line,
  vertical: Line,
  junctions: List<Line>,
  filler: Text,  // This is 1 wide, and makes up what a wide horizontal stroke can't.
  pub readonly ruler: Ruler,
}
  claim @horizontal.is_measured(@ruler) and @ruler.has_width(@filler.bytes, 1)
  claim every glyph in [@vertical] + @junctions {
    glyph.is_measured(@ruler) and @border.is_upright(glyph.text.bytes)
  }

pub fn Pen.new(border: Border, padding: Width, ruler: Ruler) -> Pen {
  claim if succeeds {
    result.border == border and result.padding == padding and identical(result.ruler, ruler)
  }

  glyphs = border.glyphs.char_list().map(c => Line { text: "{c}", width: ruler.width("{c}") })

  // A boundary of no width would let neighboring cells seem to run together.
  var thickness = 1
  for glyph in glyphs[1..] { thickness = max(thickness, glyph.width) }

  Pen {
    border,
    padding,
    thickness,
    horizontal: glyphs[0],
    vertical: glyphs[1],
    junctions: glyphs[2..],
    filler: if ruler.width("-") == 1 { "-" } else { " " },
    ruler,
  }
}

// Returns the width between the text of two neighboring columns.
pub fn Pen.gap(self) -> Size { @thickness + 2 * @padding }

// The width of a table with these columns: theirs, the gaps between them, and the frame.
pub spec fn Pen.table_width(self, widths: [Size]) -> Int {
  frame = if @border.has_frame { 2 * (@thickness + @padding) } else { 0 }
  widths.sum() + (widths.size - 1) * (@thickness + 2 * @padding) + frame
}

// Returns the width of all that isn't the columns' own.
pub fn Pen.borders_width(self, column_count: Size) -> Size {
  require column_count > 0

  (column_count - 1) * @gap() + if @border.has_frame { 2 * (@thickness + @padding) } else { 0 }
}

pub fn Pen.add_rule(self, edit out: Text, width: Size) {
  claim @ruler.has_added(old out.bytes, out.bytes, width)

  strokes = if @horizontal.width == 0 { 0 } else { width / @horizontal.width }
  for drawn in 0..strokes {
    invariant @ruler.has_added(old out.bytes, out.bytes, drawn * @horizontal.width)

    out.add(@horizontal.text)
  }

  for filled in strokes * @horizontal.width..width {
    invariant @ruler.has_added(old out.bytes, out.bytes, filled)

    spec before = out
    out.add(@filler)
    prove @ruler.has_added(before.bytes, out.bytes, 1)
  }
}

pub fn Pen.add_boundary(self, edit out: Text, arms: Arms) {
  claim @ruler.has_added(old out.bytes, out.bytes, @thickness)
  claim if arms.up or arms.down { @border.is_upright(out.bytes[old out.size..]) }

  if not arms.up and not arms.down { return @add_rule(edit out, @thickness) }

  glyph = if arms.left or arms.right {
    @junctions[3 * third(arms.up, arms.down) + third(arms.left, arms.right)]
  } else {
    @vertical
  }

  out.add(glyph.text)
  prove @ruler.has_added(old out.bytes, out.bytes, glyph.width)
  spare = @thickness - glyph.width
  if arms.right { @add_rule(edit out, spare) } else { add_spaces(edit out, spare) }
}

// Says whether a junction is at the start, in the middle or at the end of a stroke through it.
fn third(has_before: Bool, has_after: Bool) -> Size {
  if not has_before { 0 } else if has_after { 1 } else { 2 }
}

pub fn add_spaces(edit out: Text, count: Size) {
  claim every ruler: Ruler { ruler.has_added(old out.bytes, out.bytes, count) }

  for _ in 0..count { out.push(' ') }
}
