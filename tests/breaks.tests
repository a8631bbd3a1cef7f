// Compares wrapping with a model of where a line may break, written from NOTES.md. Its characters
// are sorted by hand, so that it shares no lookups with the program.
import texttable { Table, display_width }
import ./helpers { titled, wrapped }

// A letter is Chinese or Japanese. What may follow one before a break is trailing, and what may
// come after the break is leading or an opening.
table Kind       | examples: List<Text> {
  letter         | ["計", "统", "𠮷", "々", "〇", "の", "カ", "ｶﾞ", "か\u{3099}", "日\u{102c}"]
  closing        | [")", "]", "}", "）", "】", "」", "｣", "”", "’", "»"]
  trailing       | ["ー", "ｰ", "。", "、", "，", "：", "；", "！", "？", ":"]
  leading        | ["a", "Z", "e\u{301}", "Ｗ", "я", "한", "ب", "ʰ", "7", "７", "٣"]
  sign           | ["$", "¥", "￥", "€", "+", "-", "−", "▲", "△"]
  narrow_opening | ["(", "[", "\{", "｢", "“", "‘", "«"]
  wide_opening   | ["（", "【", "「"]
  space          | [" ", "\u{3000}"]
  no_break       | ["\u{a0}", "\u{2007}", "\u{202f}"]
  zero_width     | ["\u{200b}"]
  other          | ["\"", "'", ",", ".", ";", "!", "?", "%", "<", "・", "①", "😀", " \u{301}"]
}

data Symbol { kind: Kind, text: Text }

fn text_of(symbols: [Symbol]) -> Text { symbols.map(symbol => symbol.text).join("") }
fn width_of(symbols: [Symbol]) -> Int { display_width(text_of(symbols)) }

fn may_break(before: [Symbol], next: Kind) -> Bool {
  previous = before.last()?.kind else return false
  if next is :space or previous is :space | :zero_width { return true }
  if previous is :narrow_opening | :wide_opening | :no_break { return false }
  if next is :letter | :wide_opening { return true }
  next is :leading | :sign | :narrow_opening
    and before.last_where(symbol => symbol.kind is not :closing | :trailing)?.kind == Kind.letter
}

// The text between two neighboring places where a line may break, and the spaces before it.
data Word { spaces: List<Symbol> = [], symbols: List<Symbol> = [] }

fn words_of(line: [Symbol]) -> List<Word> {
  var words = List<Word>(), word = Word {}
  for at, symbol in line {
    if not word.symbols.is_empty() and may_break(line[..at], symbol.kind) {
      words.push(replace(edit word, Word {}))
    }

    if symbol.kind is :space { word.spaces.push(symbol) } else { word.symbols.push(symbol) }
  }

  if not word.symbols.is_empty() { words.push(word) }
  words
}

// A word goes on the last line if it fits there, and otherwise starts one. So it's cut only if it's
// wider than the cell.
fn expected_lines(text: [Symbol], width: Int) -> List<Text> {
  var lines = List<Text>(), line = List<Symbol>()
  for word in words_of(text) {
    longer = line + word.spaces + word.symbols
    if width_of(longer) <= width {
      line = longer
      continue
    }

    if not line.is_empty() { lines.push(text_of(replace(edit line, []))) }
    for symbol in word.symbols {
      if width_of(line + [symbol]) > width { lines.push(text_of(replace(edit line, []))) }
      line.push(symbol)
    }
  }

  lines + [text_of(line)]
}

// The kind is drawn first, so that the kinds with few examples are as common as the others.
data Pick { kind: Kind, example: u8 }

fn Pick.symbol(self) -> Symbol {
  Symbol { kind: @kind, text: @kind.examples[@example % @kind.examples.size] }
}

const latin = Symbol { kind: :leading, text: "x" }
const han = Symbol { kind: :letter, text: "日" }
const space = Symbol { kind: :space, text: " " }

// The widest of the examples is 3 wide.
type CellWidth = Int where 3 <= it <= 12

test "a word is cut only if it's wider than its cell, and goes on the first line with room" (
  picks: [Pick; 12],
  width: CellWidth,
) {
  text = [latin] + picks.map(pick => pick.symbol())
  expect wrapped(text_of(text), width) == expected_lines(text, width)
}

type Indent = Int where 0 <= it <= 2

test "indentation stays only if the first word fits after it" (
  indent: Indent,
  example: u8,
  picks: List<Pick>,
  width: CellWidth,
) {
  spaces = List.filled(indent, Pick { kind: :space, example }.symbol())
  text = spaces + picks.map(pick => pick.symbol()) + [each(han, latin)]
  expect wrapped(text_of(text), width) == expected_lines(text, width)
}

test "each two characters break as they should, after a Japanese letter and after a Latin one" {
  symbols = Kind.all.flat_map(kind => kind.examples.map(text => Symbol { kind, text }))
  start = each(han, latin)
  for first in symbols {
    for second in symbols {
      // The last character never fits, so the line ends at the last place before it.
      text: List<Symbol> = [latin, space, start, first, second, latin]
      width = width_of(text) - 1
      expect wrapped(text_of(text), width) == expected_lines(text, width)
    }
  }
}

test "a run of punctuation of any length stays with its letter" (picks: List<Pick>) {
  run = picks.map(pick => pick.symbol()).filter(symbol => symbol.kind is :closing | :trailing)
  word = text_of([han] + run)
  expect wrapped("{word}12", display_width(word) + 1) == [word, "12"]
}

test "columns that have just enough room for their widest words each get that" (
  picks: [[Pick; 8]; 2],
) {
  texts = picks.map(cell => [latin] + cell.map(pick => pick.symbol()))
  widths = texts.map(text => words_of(text).map(word => width_of(word.symbols)).max() else 0)
  sheet = Table { ..titled(["", ""]), border: :ascii, padding: 0, max_width: widths.sum() + 3 }
  expect sheet.render([texts.map(text => text_of(text))])[0]
    == "+{"-".repeat(widths[0])}+{"-".repeat(widths[1])}+"
}
