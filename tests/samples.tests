// Generated tables, made of the text and the measures that are likeliest to break one.
import texttable { Align, Border, Column, Ellipsis, Overflow, Span, Table }
import unicode

// `shown` is what a reader should see of a piece, apart from whitespace.
pub table Piece | text: Str         | shown: Str {
  letter        | "a"               | "a"
  word          | "words"           | "words"
  digit         | "7"               | "7"
  amount        | "1,200.50"        | "1,200.50"
  space         | " "               | ""
  wide_space    | "\u{3000}"        | ""
  no_break      | "\u{a0}"          | ""
  tab           | "\t"              | ""
  line_feed     | "\n"              | ""
  escape        | "\u{1b}"          | "␛"
  override      | "\u{202e}"        | "\u{fffd}"
  accent        | "\u{301}"         | "\u{301}"
  accented      | "e\u{308}\u{323}" | "e\u{308}\u{323}"
  vowel_sign    | "\u{102c}"        | "\u{102c}"
  number_sign   | "\u{600}"         | "\u{600}"
  han           | "日本"            | "日本"
  jamo          | "\u{1112}"        | "\u{1112}"
  person        | "\u{1f469}"       | "\u{1f469}"
  joiner        | "\u{200d}"        | "\u{200d}"
  selector      | "\u{fe0f}"        | "\u{fe0f}"
  half_flag     | "\u{1f1f3}"       | "\u{1f1f3}"
  zero_width    | "\u{200b}"        | "\u{200b}"
}

pub type Measure = built_in | east_asian | code_points | erratic

pub fn character_width(character: Str, measure: Measure) -> Int {
  if character == " " { return 1 }
  match measure {
    :built_in => texttable.display_width(character)
    :east_asian => if character.chars.all(c => c is '…' | '─'..='╿') {
      2
    } else {
      unicode.display_width(character)
    }
    :code_points => character.char_count()
    :erratic => character.bytes.sum(byte => Int(byte)) % 4
  }
}

pub fn Measure.width(self, line: Str) -> Int {
  if self is :built_in { return unicode.display_width(line) }
  unicode.graphemes(line).map(character => character_width(character, self)).sum()
}

pub type Few = Int where 0 <= it <= 3
pub type Several = Int where 0 <= it <= 12
pub type RowCount = Int where 0 <= it <= 5
pub type Reach = Int where 1 <= it <= 3

pub data Setting {
  align: Align,
  overflow: Overflow,
  minimum: Few,
  preferred: Several?,
  weight: Few,
}

// These hold arrays and how much of each to use, since generated lists are mostly too short to
// crowd a table.
pub data Draft { pieces: [Piece; 12], piece_count: Several, reach: (Reach, Reach)? }

pub data Sample {
  settings: [Setting; 3],
  drafts: [[Draft; 3]; 5],
  row_count: RowCount,
  measure: Measure,
  padding: Few,
  ellipsis: Ellipsis,
  should_fill: Bool,
}

pub data Entry { pieces: List<Piece>, span: Span }

// A place that a span covers has no entry.
pub type Entries = List<Entry?>

pub fn text_of(pieces: [Piece]) -> Text { pieces.map(piece => piece.text).join("") }

fn entry_at(row: Entries, at: Size) -> Entry { row[at] else panic("a covered place was asked for") }
fn text_at(row: Entries, at: Size) -> Text { text_of(entry_at(row, at).pieces) }
fn span_at(row: Entries, at: Size) -> Span { entry_at(row, at).span }
fn nothing(_row: Entries) -> Text { "" }
fn every_row(_row: Entries) -> Bool { true }

// Cuts the drafts' spans down to the room that there is for them.
pub fn Sample.rows(self) -> List<Entries> {
  var rows = List<Entries>(), covered = Set<(Int, Int)>()
  for top, drafts in @drafts[..@row_count] {
    var row = Entries()
    for left, draft in drafts {
      if covered.has((top, left)) {
        row.push(none)
        continue
      }

      (down, across) = draft.reach else (1, 1)
      bottom = min(top + down, @row_count)
      var right = left + 1
      while right < min(left + across, 3) and not covered.has((top, right)) { right += 1 }
      for y in top..bottom {
        for x in left..right { covered.add((y, x)) }
      }

      row.push(Entry {
        pieces: draft.pieces[..draft.piece_count],
        span: Span { rows: bottom - top, columns: right - left },
      })
    }

    rows.push(row)
  }

  rows
}

// No span reaches the header or the fourth column, so they show where each column and row is.
pub fn Sample.sheet(self, border: Border, max_width: Int?) -> Table<Entries> {
  var columns = List<Column<Entries>>()
  for at, setting in @settings {
    columns.push(Column {
      text: text_at(_, at),
      span: span_at(_, at),
      align: setting.align,
      overflow: setting.overflow,
      min_width: setting.minimum,
      preferred_width: setting.preferred,
      weight: setting.weight,
    })
  }

  columns.push(Column { title: "#", text: nothing })
  Table {
    columns,
    max_width,
    should_fill: @should_fill,
    border,
    padding: @padding,
    ellipsis: @ellipsis,
    has_rule_above: every_row,
    measure: character_width(_, @measure),
  }
}
