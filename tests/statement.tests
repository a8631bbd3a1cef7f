// The table that most examples of pages use, and ways to read its pages.
import texttable { Page, Table }
import ./sheets { Row, row_of, sheet_of }

pub fn statement() -> Table<Row> {
  var sheet = sheet_of(["Item", "Amount"])
  sheet.columns[1].align = :decimal
  sheet
}

pub fn expenses() -> List<Row> {
  [
    row_of(["Rent", "1,200.5"]),
    row_of(["Tea", "3.75"]),
    row_of(["Ink", "12"]),
    Row { ..row_of(["Total", "1,216.25"]), is_ruled: true },
  ]
}

pub fn ranges(pages: [Page]) -> List<(Int, Int)> {
  pages.map(page => {
    rows = page.rows else panic("a page has no rows")
    (rows.first, rows.last)
  })
}

pub fn lines_of(pages: [Page]) -> List<List<Text>> { pages.map(page => page.lines) }
