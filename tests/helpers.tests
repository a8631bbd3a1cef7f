import texttable { Column, Table }

// A row that's just its cells' texts.
pub type Texts = List<Text>

fn text_at(row: Texts, at: Size) -> Text { row[at] }

// Returns a table with a column for each title.
pub fn titled(titles: [Str]) -> Table<Texts> {
  Table {
    columns: List.filled_by(titles.size, at => Column { title: titles[at], text: text_at(_, at) }),
  }
}

// Returns the lines of one wrapped cell, without the spaces that pad them.
pub fn wrapped(text: Str, width: Int) -> List<Text> {
  sheet = Table { ..titled([""]), border: :blank, max_width: width }
  sheet.render([[text]]).map(line => "{line.trim_end()}")
}

// Reads the columns' widths from the last line of a table that has the default border and padding.
pub fn framed_widths(lines: [Text]) -> List<Int> {
  lines[lines.size - 1].split_text("┴").map(part => part.count("─") - 2)
}
