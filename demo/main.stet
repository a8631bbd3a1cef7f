// Prints an accounting statement. Its argument is the width to fit, which is 64 if there's none.
import texttable { Column, Span, Table }

type Usd = Decimal(2)

// The first entry of a section has its name, and how many entries it covers.
data Section { name: Text, size: Int }

data Entry {
  section: Section? = none,
  item: Text,
  budget: Usd,
  actual: Usd,
  is_total: Bool = false,
}

fn section(entry: Entry) -> Text {
  if entry.is_total { entry.item } else { entry.section?.name else "" }
}

fn section_span(entry: Entry) -> Span {
  if entry.is_total {
    Span { columns: 2, align: :right }
  } else {
    Span { rows: entry.section?.size else 1 }
  }
}

fn item(entry: Entry) -> Text { entry.item }
fn budget(entry: Entry) -> Text { amount(entry.budget) }
fn actual(entry: Entry) -> Text { amount(entry.actual) }
fn starts_part(entry: Entry) -> Bool { entry.is_total or entry.section is not none }

fn amount(value: Usd) -> Text {
  digits = value.abs().text().with_commas()
  if value < 0 { "({digits})" } else { digits }
}

fn entries() -> List<Entry> {
  var all: List<Entry> = [
    Entry {
      section: Section { name: "Trading income", size: 2 },
      item: "Café sales",
      budget: 12000,
      actual: 13480.5,
    },
    Entry { item: "Wholesale to 東京茶房, net of returns", budget: 4500, actual: 3912.25 },
    Entry {
      section: Section { name: "Costs", size: 2 },
      item: "Rent",
      budget: -3200,
      actual: -3200,
    },
    Entry { item: "Supplies\n  beans, milk and cups", budget: -950, actual: -1087.4 },
  ]

  all.push(Entry {
    item: "Profit",
    budget: all.sum(each => each.budget),
    actual: all.sum(each => each.actual),
    is_total: true,
  })

  all
}

fn statement(width: Int) -> Table<Entry> {
  Table<Entry> {
    columns: [
      Column { title: "Section", text: section, span: section_span },
      Column { title: "Item", text: item, min_width: 8, weight: 3 },
      Column { title: "Budget", group: "December", text: budget, align: :decimal },
      Column { title: "Actual", group: "December", text: actual, align: :decimal },
    ],
    max_width: width,
    border: :rounded,
    has_rule_above: starts_part,
  }
}

fn main() -> u8 {
  width = (Env.args().first() else "64").to_int() else {
    Log.line("the width has to be a whole number")
    return 2
  }

  lines = statement(width).render(entries()) catch problem {
    Log.line("{problem}")
    return 1
  }

  for line in lines { Console.print(line) }
  0
}
