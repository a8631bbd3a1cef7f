// Generated amounts are put together around their marks, so where each belongs needs no parsing.
import texttable { Column, Span, Table }
import unicode

table Locale | mark: Char | separator: Str {
  english    | '.'        | ","
  swiss      | '.'        | "’"
  german     | ','        | "."
  french     | ','        | "\u{202f}"
  arabic     | '\u{66b}'  | "\u{66c}"
}

// What can stand before an amount. If it ends in an abbreviation's dot, digits have to follow.
table Sign | text: Str     | is_abbreviation: Bool {
  bare     | ""            | false
  minus    | "-"           | false
  bracket  | "("           | false
  dollar   | "US$"         | false
  below    | "p<"          | false
  spaced   | "ca. "        | false
  rupee    | "Rs."         | true
  hindi    | "रु."          | true
  sol      | "S/."         | true
  isolated | "Rs\u{200e}." | true
}

table Unit | text: Str {
  bare     | ""
  bracket  | ")"
  percent  | "%"
  yen      | "円"
  franc    | " Fr."
  area     | "m2"
}

// An amount has whole digits, a fraction or both. Its fraction can be empty, as in "5.".
data Amount { sign: Sign, whole: u32?, fraction: u8?, ends_in_mark: Bool, unit: Unit }

// A line of a cell, before the place that has to line up and from there on.
data Halves { head: Text, tail: Text }

fn grouped(whole: u32, locale: Locale) -> Text {
  Int(whole).with_commas().replace(",", locale.separator)
}

fn Amount.written(self, locale: Locale) -> Halves {
  can_skip_whole = @whole is none and @fraction is not none and not @sign.is_abbreviation
  whole = if can_skip_whole { "" } else { grouped(@whole else 0, locale) }
  fraction = match @fraction {
    some(digits) => "{locale.mark}{digits}"
    none => if @ends_in_mark { "{locale.mark}" } else { "" }
  }

  Halves { head: "{@sign.text}{whole}", tail: "{fraction}{@unit.text}" }
}

fn joined(row: Halves) -> Text { row.head + row.tail }
fn nothing(_row: Halves) -> Text { "" }
fn across(_row: Halves, columns: Int) -> Span { Span { columns } }

// The columns on each side have another mark, which mustn't be used even if the amounts span one.
fn expect_lined_up(rows: [Halves], locale: Locale, is_spanning: Bool) {
  other = Column<Halves> { text: nothing, decimal_mark: ';' }
  amounts = Column<Halves> {
    text: joined,
    span: across(_, if is_spanning { 2 } else { 1 }),
    align: :decimal,
    decimal_mark: locale.mark,
  }

  lines = Table { columns: [other, amounts, other], border: :blank }.render(rows)
  var places = Set<Int>()
  for at, row in rows {
    start = lines[at].find_bytes(joined(row)) else panic("an amount is missing")
    places.add(unicode.display_width(lines[at][..start + row.head.size]))
  }

  expect places.size == 1
}

const reference = Halves { head: "0", tail: "" }

test "amounts line up on their marks, in any locale and with any sign or unit" (
  amounts: List<Amount>,
  locale: Locale,
  is_spanning: Bool,
) {
  expect_lined_up([reference] + amounts.map(amount => amount.written(locale)), locale, is_spanning)
}

test "nothing that's written before an amount moves a mark that has digits on both sides" (
  before: List<u8>,
  ends_in_mark: Bool,
  whole: u32,
  fraction: u8,
  locale: Locale,
) {
  signs = "aS/.,$₹€<=~-+([*:…円".char_list()
  sign = Text.from_chars(before.map(pick => signs[pick % signs.size]))
  mark = "{locale.mark}"
  head = "{sign}{if ends_in_mark { mark } else { "" }}{grouped(whole, locale)}"
  expect_lined_up([reference, Halves { head, tail: "{mark}{fraction}" }], locale, false)
}

test "a line with several amounts lines up on the first that has a mark, or else on the first" (
  amounts: [Amount; 3],
  locale: Locale,
) {
  halves = amounts.map(amount => amount.written(locale))
  chosen = halves.find_where(each => each.tail.starts_with("{locale.mark}")) else 0
  before = halves[..chosen].map(each => "{joined(each)} to ").join("")
  after = halves[chosen + 1..].map(each => " to {joined(each)}").join("")
  line = Halves { head: before + halves[chosen].head, tail: halves[chosen].tail + after }
  expect_lined_up([reference, line], locale, false)
}

// What can come before a run of digits. The locale's mark is added to a `mark`, which follows the
// digits before it, and to a `leading_mark`, which doesn't.
table Joint    | examples: List<Text> {
  separator    | [",", ".", "'", "’", "_", "，", "\u{60c}", "\u{66c}"]
  space        | [" ", "\u{a0}", "\u{2007}", "\u{2009}", "\u{202f}", "\u{3000}"]
  sign         | ["±", "-", "–", "～", "(", "（", "[", ":", "/", "+", "×", "%", "·", "、", "．", "‘"]
  other        | ["x", "円", "  ", ", ", " ± ", "__", ")(", "\u{200b}", "\u{200e}"]
  mark         | [""]
  leading_mark | [" ", "-", "±", " $", "("]
}

type DigitCount = Int where 1 <= it <= 4

data Run { joint: Joint, example: u8, digits: DigitCount }

// The digits that go together, with the separators between them, and the joint before them.
data Group { joint: Joint, before: Text, digits: Text }

fn groups_of(runs: [Run], digit: Str, locale: Locale) -> List<Group> {
  var groups = List<Group>()
  for Run { joint, example, digits } in runs {
    mark = "{locale.mark}"
    examples = joint.examples.filter(text => not text.contains(mark))
    before = examples[example % examples.size]
      + if joint is :mark | :leading_mark { mark } else { "" }
    goes_on = (joint is :separator and digits >= 2) or (joint is :space and digits == 3)
    if goes_on and edit groups.last() is some(group) {
      group.digits.add(before + digit.repeat(digits))
    } else {
      groups.push(Group { joint, before, digits: digit.repeat(digits) })
    }
  }

  groups
}

fn text_of(groups: [Group]) -> Text { groups.map(group => group.before + group.digits).join("") }

// Cuts a line before the first mark that's a number's own, or else after the first number.
fn halves_of(groups: [Group], locale: Locale) -> Halves {
  for at, group in groups {
    has_mark_after = groups.get(at + 1)?.joint == Joint.mark
    if (group.joint is :mark and at > 0)
        or (group.joint is :mark | :leading_mark and not has_mark_after) {
      return Halves {
        head: text_of(groups[..at]) + group.before.trim_suffix("{locale.mark}"),
        tail: "{locale.mark}{group.digits}{text_of(groups[at + 1..])}",
      }
    }
  }

  Halves { head: text_of(groups[..1]), tail: text_of(groups[1..]) }
}

test "whatever stands between numbers, a line lines up on the first with a mark, or the first" (
  runs: [Run; 5],
  locale: Locale,
) {
  digit = each("7", "７", "٣")
  for count in 1..=runs.size {
    line = halves_of(groups_of(runs[..count], digit, locale), locale)
    expect_lined_up([reference, line], locale, false)
  }
}

test "each joint parts two runs of digits or doesn't, with or without a mark before and after" {
  for locale in Locale.all {
    for joint in Joint.all {
      for example in 0..joint.examples.size {
        for digits in 1..=4 {
          for first in [Joint.space, :leading_mark] {
            runs = [
              Run { joint: first, example: 0, digits: 2 },
              Run { joint, example: u8(example), digits },
              Run { joint: :mark, example: 0, digits: 2 },
            ]

            lines = [2, 3].map(count => halves_of(groups_of(runs[..count], "7", locale), locale))
            expect_lined_up([reference] + lines, locale, false)
          }
        }
      }
    }
  }
}
