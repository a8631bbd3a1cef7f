// Examples of the width that a word gets when it can't be whole, or only just can.
import texttable { Span, Table }
import ./helpers { Texts, framed_widths, titled }

const address = "https://example.com/receipts/2027/01/0f3a9c27d41b4e6a8c55e1b7.pdf"

fn beside_payee(text: Str, max_width: Int) -> List<Text> {
  var sheet = Table { ..titled(["", ""]), max_width }
  sheet.columns[0].overflow = :truncate
  sheet.columns[0].preferred_width = 12
  sheet.columns[0].weight = 5
  sheet.render([["Acme Trading", text]])
}

test "a word that can't be whole leaves its neighbor room, and one that can be comes first" {
  expect beside_payee(address, 60) == [
    "┌──────────────┬───────────────────────────────────────────┐",
    "│ Acme Trading │ https://example.com/receipts/2027/01/0f3a │",
    "│              │ 9c27d41b4e6a8c55e1b7.pdf                  │",
    "└──────────────┴───────────────────────────────────────────┘",
  ]

  expect framed_widths(beside_payee(address, 72)) == [12, 53]
  expect framed_widths(beside_payee(address, 73)) == [1, 65]
}

test "a word that fits only without its indentation is whole, and asks for both" {
  indented = "  {address}"
  expect beside_payee(indented, 73)[1] == "│ … │ {address} │"
  expect beside_payee(indented, 74)[1] == "│ … │ {address}  │"
  expect beside_payee(indented, 75)[1] == "│ … │   {address} │"
}

fn beside_address(text: Str, weight: texttable.Width) -> List<Text> {
  var sheet = Table { ..titled(["", ""]), max_width: 60 }
  sheet.columns[0].weight = weight
  sheet.render([[text, address]])
}

test "a word that can't be whole asks for its fair share, before a column of weight 0" {
  expect framed_widths(beside_address("2027-01-06", 0)) == [10, 43]
  expect beside_address("2027-01-06", 0).size == 4
  expect framed_widths(beside_address("a".repeat(50), 0)) == [23, 30]
  expect framed_widths(beside_address("a".repeat(50), 1)) == [27, 26]
}

fn two_columns(_row: Texts) -> Span { Span { columns: 2 } }

test "a span's fair share is rounded down, and counts its gap" {
  var sheet = titled(["", "", ""])
  sheet.columns[0].weight = 0
  sheet.columns[1].span = two_columns
  rows: List<Texts> = [["2027-01-06", address]]
  expect Table { ..sheet, max_width: 49 }.render(rows) == [
    "┌────────────┬──────────────────────────────────┐",
    "│ 2027-01-06 │ https://example.com/receipts/202 │",
    "│            │ 7/01/0f3a9c27d41b4e6a8c55e1b7.pd │",
    "│            │ f                                │",
    "└────────────┴──────────────────────────────────┘",
  ]

  expect Table { ..sheet, max_width: 48 }.render(rows) == [
    "┌───────────┬──────────────────────────────────┐",
    "│ 2027-01-0 │ https://example.com/receipts/202 │",
    "│ 6         │ 7/01/0f3a9c27d41b4e6a8c55e1b7.pd │",
    "│           │ f                                │",
    "└───────────┴──────────────────────────────────┘",
  ]
}
