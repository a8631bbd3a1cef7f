// Generated tables, made of the text and the measures that are likeliest to break one.
import texttable { Align, Border, Ellipsis, Overflow, Span, Table, TooNarrow }
import unicode
import ./sheets { Entry, Row, sheet_of }

// `shown` is what a reader should see of a piece, apart from whitespace.
pub table Piece | text: Str         | shown: Str {
  letter        | "a"               | "a"
  word          | "words"           | "words"
  digit         | "7"               | "7"
  amount        | "1,200.50"        | "1,200.50"
  space         | " "               | ""
  wide_space    | "\u{3000}"        | ""
  no_break      | "\u{a0}"          | ""
  tab           | "\t"              | ""
  line_feed     | "\n"              | ""
  escape        | "\u{1b}"          | "␛"
  override      | "\u{202e}"        | "\u{fffd}"
  accent        | "\u{301}"         | "\u{301}"
  accented      | "e\u{308}\u{323}" | "e\u{308}\u{323}"
  vowel_sign    | "\u{102c}"        | "\u{102c}"
  number_sign   | "\u{600}"         | "\u{600}"
  han           | "日本"            | "日本"
  jamo          | "\u{1112}"        | "\u{1112}"
  person        | "\u{1f469}"       | "\u{1f469}"
  joiner        | "\u{200d}"        | "\u{200d}"
  selector      | "\u{fe0f}"        | "\u{fe0f}"
  half_flag     | "\u{1f1f3}"       | "\u{1f1f3}"
  zero_width    | "\u{200b}"        | "\u{200b}"
}

pub type Measure = built_in | east_asian | code_points | erratic

// A character that has no width under any of the measures, and so marks a place without moving it.
pub const marker = "\u{2060}"

pub fn character_width(character: Str, measure: Measure) -> Int {
  if character == " " { return 1 }
  if character == marker { return 0 }
  match measure {
    :built_in => texttable.display_width(character)
    :east_asian => if character.chars.all(c => c is '…' | '─'..='╿') {
      2
    } else {
      unicode.display_width(character)
    }
    :code_points => character.char_count()
    :erratic => character.bytes.sum(byte => Int(byte)) % 4
  }
}

pub fn Measure.width(self, line: Str) -> Int {
  if self is :built_in { return unicode.display_width(line) }
  unicode.graphemes(line).map(character => character_width(character, self)).sum()
}

pub type Few = Int where 0 <= it <= 3
pub type Several = Int where 0 <= it <= 12
pub type RowCount = Int where 0 <= it <= 5
pub type SpanSize = Int where 1 <= it <= 3

// With so few groups, neighbors often share one.
pub table Group | pieces: List<Piece> {
  ungrouped     | []
  short         | [:han]
  long          | [:word, :space, :amount, :line_feed, :accent, :person]
}

pub data Setting {
  title: List<Piece>,
  group: Group,
  align: Align,
  overflow: Overflow,
  minimum: Few,
  preferred: Several?,
  weight: Few,
}

// These hold arrays and how much of each to use, since generated lists are mostly too short to
// crowd a table.
pub data Draft {
  pieces: [Piece; 12],
  piece_count: Several,
  reach: (SpanSize, SpanSize)?,
  align: Align?,
}

pub type Header = bare | titles | groups

// Beside its three generated columns, a sample has a gutter, which no span reaches and whose cells
// hold the marker. That shows where each row begins, whether or not it has a rule.
pub data Sample {
  settings: [Setting; 3],
  drafts: [[Draft; 3]; 5],
  row_count: RowCount,
  ruled: [Bool; 5],
  header: Header,
  is_gutter_first: Bool,
  border: Border,
  measure: Measure,
  padding: Few,
  ellipsis: Ellipsis,
  should_fill: Bool,
}

// A cell as it should be shown. Its rows count the header's, and its columns the gutter.
pub data Cell {
  top: Size,
  bottom: Size,
  left: Size,
  right: Size,
  pieces: List<Piece>,
  align: Align,
  overflow: Overflow,
}

pub fn text_of(pieces: [Piece]) -> Text { pieces.map(piece => piece.text).join("") }

pub fn Sample.header_rows(self) -> Size { Int(@header) }

// A table with no lines would show nothing, so one with no header has at least one row.
pub fn Sample.body_rows(self) -> Size { max(@row_count, 1 - @header_rows()) }

pub fn Sample.gutter(self) -> Size {
  if @is_gutter_first { 0 } else { 3 }
}

// Returns the table's column for one of the three that are generated.
pub fn Sample.column(self, generated: Size) -> Size {
  if @is_gutter_first { generated + 1 } else { generated }
}

// Returns all the cells but the gutter's.
pub fn Sample.cells(self) -> List<Cell> { @header_cells() + @body_cells() }

fn Sample.header_cells(self) -> List<Cell> {
  var cells = List<Cell>(), at = 0
  if @header is :bare { return cells }
  for run in @settings.chunks_by(setting => setting.group) {
    is_grouped = @header is :groups and run[0].group is not :ungrouped
    if is_grouped {
      cells.push(Cell {
        top: 0,
        bottom: 1,
        left: @column(at),
        right: @column(at) + run.size,
        pieces: run[0].group.pieces,
        align: :center,
        overflow: :wrap,
      })
    }

    for setting in run {
      cells.push(Cell {
        top: if is_grouped { 1 } else { 0 },
        bottom: @header_rows(),
        left: @column(at),
        right: @column(at) + 1,
        pieces: setting.title,
        align: if setting.align is :decimal { :right } else { setting.align },
        overflow: :wrap,
      })

      at += 1
    }
  }

  cells
}

// Cuts the drafts' spans down to the room that there is for them.
fn Sample.body_cells(self) -> List<Cell> {
  var cells = List<Cell>(), covered = Set<(Int, Int)>()
  for top, drafts in @drafts[..@body_rows()] {
    for left, draft in drafts {
      if covered.has((top, left)) { continue }
      (down, across) = draft.reach else (1, 1)
      bottom = min(top + down, @body_rows())
      var right = left + 1
      while right < min(left + across, 3) and not covered.has((top, right)) { right += 1 }
      for y in top..bottom {
        for x in left..right { covered.add((y, x)) }
      }

      cells.push(Cell {
        top: @header_rows() + top,
        bottom: @header_rows() + bottom,
        left: @column(left),
        right: @column(right),
        pieces: draft.pieces[..draft.piece_count],
        align: draft.align else @settings[left].align,
        overflow: @settings[left].overflow,
      })
    }
  }

  cells
}

pub fn Sample.rows(self) -> List<Row> {
  var rows =
    @ruled[..@body_rows()].map(ruled => Row { entries: List.filled(4, none), is_ruled: ruled })

  for edit row in rows {
    row.entries[@gutter()] = Entry { text: marker, span: Span {} }
  }

  for cell in @body_cells() {
    (top, left) = (cell.top - @header_rows(), cell.left - @column(0))
    rows[top].entries[cell.left] = Entry {
      text: text_of(cell.pieces),
      span: Span {
        rows: cell.bottom - cell.top,
        columns: cell.right - cell.left,
        align: @drafts[top][left].align,
      },
    }
  }

  rows
}

pub fn Sample.sheet(self, max_width: Int?) -> Table<Row> {
  var sheet = sheet_of(List.filled(4, ""))
  for at, setting in @settings {
    edit column = sheet.columns[@column(at)]
    column.align = setting.align
    column.overflow = setting.overflow
    column.min_width = setting.minimum
    column.preferred_width = setting.preferred
    column.weight = setting.weight
    if @header is not :bare { column.title = text_of(setting.title) }
    if @header is :groups { column.group = text_of(setting.group.pieces) }
  }

  if @header is not :bare { sheet.columns[@gutter()].title = marker }
  if @header is :groups { sheet.columns[@gutter()].group = marker }
  Table {
    ..sheet,
    max_width,
    should_fill: @should_fill,
    border: @border,
    padding: @padding,
    ellipsis: @ellipsis,
    measure: character_width(_, @measure),
  }
}

pub fn Sample.render(self, max_width: Int?) -> List<Text> { @sheet(max_width).render(@rows()) }

// Returns the width that the program says the table needs.
pub fn Sample.needed_width(self) -> Int {
  _ = @render(-1) catch TooNarrow(refusal) { return refusal.needed }
  panic("a negative width was accepted")
}
