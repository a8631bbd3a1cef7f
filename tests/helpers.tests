import texttable { Column, Table }

// A row that's just its cells' texts.
pub type Texts = List<Text>

fn text_at(row: Texts, at: Size) -> Text { row[at] }

// Returns a table with a column for each title.
pub fn titled(titles: [Str]) -> Table<Texts> {
  Table {
    columns: List.filled_by(titles.size, at => Column { title: titles[at], text: text_at(_, at) }),
  }
}
