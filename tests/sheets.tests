// Tables whose rows say for themselves what spans, what has a rule and what's kept together.
import texttable { Column, Keep, Span, Table }

pub data Entry { text: Text, span: Span = Span {} }

// A place that a span covers has no entry, so asking for one fails the test.
pub data Row { entries: List<Entry?>, is_ruled: Bool = false, keep: Keep = :neither }

pub fn one(text: Str) -> Entry { Entry { text } }

pub fn over(rows: Int, columns: Int, text: Str) -> Entry {
  Entry { text, span: Span { rows, columns } }
}

pub fn row_of(texts: [Str]) -> Row { Row { entries: texts.map(text => some(one(text))) } }

fn entry_at(row: Row, at: Size) -> Entry {
  row.entries[at] else panic("a covered place was asked for")
}

fn entry_text(row: Row, at: Size) -> Text { entry_at(row, at).text }
fn entry_span(row: Row, at: Size) -> Span { entry_at(row, at).span }
fn is_ruled(row: Row) -> Bool { row.is_ruled }
pub fn keep_of(row: Row) -> Keep { row.keep }

// Returns a table with a column for each title. To have it keep rows together, give it `keep_of`.
pub fn sheet_of(titles: [Str]) -> Table<Row> {
  Table {
    columns: List.filled_by(titles.size, at => Column {
      title: titles[at],
      text: entry_text(_, at),
      span: entry_span(_, at),
    }),
    has_rule_above: is_ruled,
  }
}
