test "the statement fits 50 columns" {
  expect statement(50).render(entries()) == [
    "╭─────────┬────────────┬─────────────────────────╮",
    "│ Section │ Item       │        December         │",
    "│         │            ├────────────┬────────────┤",
    "│         │            │     Budget │     Actual │",
    "├─────────┼────────────┼────────────┼────────────┤",
    "│ Trading │ Café sales │ 12,000.00  │ 13,480.50  │",
    "│ income  │ Wholesale  │  4,500.00  │  3,912.25  │",
    "│         │ to 東京茶  │            │            │",
    "│         │ 房, net of │            │            │",
    "│         │ returns    │            │            │",
    "├─────────┼────────────┼────────────┼────────────┤",
    "│ Costs   │ Rent       │ (3,200.00) │ (3,200.00) │",
    "│         │ Supplies   │   (950.00) │ (1,087.40) │",
    "│         │   beans,   │            │            │",
    "│         │ milk and   │            │            │",
    "│         │ cups       │            │            │",
    "├─────────┴────────────┼────────────┼────────────┤",
    "│               Profit │ 12,350.00  │ 13,105.35  │",
    "╰──────────────────────┴────────────┴────────────╯",
  ]
}

test "a refusal says what width the statement needs" {
  message = statement(30).render(entries()).join("\n") catch problem { "{problem}" }
  expect message == "the table needs a width of 42, and has only 30"
}
