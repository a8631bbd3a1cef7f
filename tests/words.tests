// Checks the width that's given to keep words whole, on generated tables of known words, at every
// max_width that matters. The model is written from NOTES.md, and shares no code with the program.
import texttable { Overflow, Span, Table }
import ./helpers { framed_widths }
import ./samples { Few, SpanSize, Several }
import ./sheets { Entry, Row, row_of, sheet_of }

type Length = Int where 1 <= it <= 20
type Indent = Int where 0 <= it <= 2

// A figure is a decimal-aligned number, which gives even a span a minimum of its own.
type Content = word(Length) | words(Indent, Length, Length) | figure(Several)

data Setting { minimum: Few, preferred: Several?, weight: Few, overflow: Overflow }
data Draft { settings: [Setting; 4], rows: [[(SpanSize, Content); 4]; 3] }

// Each word repeats a letter of its own, so that it can be found in the output.
data Word { indent: Size, text: Text }

// `least` is the width that a cell can't do without. Only a cell that wraps has `words`.
data Cell { left: Size, right: Size, text: Text, is_figure: Bool, least: Size, words: List<Word> }

data Sheet { settings: [Setting; 4], rows: List<List<Cell>> }

const gap = 3

fn line_of(words: [Word]) -> Text {
  words.map(word => " ".repeat(word.indent) + word.text).join(" ")
}

fn Sheet.new(draft: Draft) -> Sheet {
  var rows = List<List<Cell>>(), letter = u8('a')
  for places in draft.rows {
    var cells = List<Cell>(), left = 0
    while left < 4 {
      (reach, content) = places[left]
      (first, second) = ("{Char(letter)}", "{Char(letter + 1)}")
      words: List<Word> = match content {
        :word(length) => [Word { indent: 0, text: first.repeat(length) }]
        :words(indent, length, other) => [
          Word { indent, text: first.repeat(length) },
          Word { indent: 0, text: second.repeat(other) },
        ]
        :figure(_) => []
      }

      digits = if content is :figure(count) { count } else { 0 }
      cells.push(Cell {
        left,
        right: min(left + reach, 4),
        text: line_of(words) + "7".repeat(digits),
        is_figure: words.is_empty(),
        least: if words.is_empty() { digits } else { 1 },
        words: if draft.settings[left].overflow is :wrap { words } else { [] },
      })

      left += reach
      letter += 2
    }

    rows.push(cells)
  }

  Sheet { settings: draft.settings, rows }
}

fn Sheet.cells(self) -> List<Cell> { @rows.flat_map(row => row) }

// A place that has no cell of its own is left empty.
fn row_with(cells: [Cell]) -> Row {
  var row = row_of(["", "", "", ""])
  for Cell { left, right, text, is_figure, .. } in cells {
    span = Span { columns: right - left, align: if is_figure { :decimal } else { none } }
    row.entries[left] = Entry { text, span }
  }

  row
}

// This adds an empty row, which asks for no width, so that the last line shows every boundary.
fn Sheet.render(self, max_width: Int?) -> List<Text> {
  var drawn = Table { ..sheet_of(["", "", "", ""]), max_width }
  for at, edit column in drawn.columns {
    column.min_width = @settings[at].minimum
    column.preferred_width = @settings[at].preferred
    column.weight = @settings[at].weight
    column.overflow = @settings[at].overflow
  }

  drawn.render(@rows.map(cells => row_with(cells)) + [row_with([])])
}

// Boundary `to` has to be at least this far to the right of boundary `from`.
data Bound { from: Size, to: Size, distance: Int }

fn Cell.bound(self, width: Int) -> Bound {
  Bound { from: @left, to: @right, distance: width + gap }
}

// Returns the width of the narrowest table that's within the bounds, or none if they conflict.
fn least_width(bounds: [Bound]) -> Int? {
  var places = List.filled(5, 0)
  for _ in 0..5 {
    for Bound { from, to, distance } in bounds {
      places[to] = max(places[to], places[from] + distance)
    }
  }

  if bounds.any(bound => places[bound.to] - places[bound.from] < bound.distance) { return none }
  places[4] + 1
}

fn Sheet.minimums(self) -> List<Bound> {
  List.filled_by(4, at => Bound { from: at, to: at + 1, distance: @settings[at].minimum + gap })
    + @cells().map(cell => cell.bound(cell.least))
}

// Returns the most that a column may be given for the sake of words, if it has a preferred_width.
fn Sheet.limit(self, at: Size) -> Int? {
  var limit = max(try @settings[at].preferred, @settings[at].minimum)
  for cell in @cells() {
    if (cell.left, cell.right) == (at, at + 1) { limit = max(limit, cell.least) }
  }

  limit
}

fn Sheet.limits(self) -> List<Bound> {
  List
    .filled_by(4, at => Size(at))
    .filter_map(at => Bound { from: at + 1, to: at, distance: -(try @limit(at)) - gap })
}

fn Sheet.room_for_words(self) -> List<Bound> {
  @cells().flat_map(cell => cell.words.map(word => cell.bound(word.indent + word.text.size)))
}

fn expect_whole_words(sheet: Sheet, lines: [Text]) {
  for word in sheet.cells().flat_map(cell => cell.words) {
    expect lines.any(line => line.contains(line_of([word])))
  }
}

test "with no preferred_width, no word is cut if any choice of widths has room for them all" (
  draft: Draft,
) {
  var sheet = Sheet(draft)
  for edit setting in sheet.settings { setting.preferred = none }
  least = least_width(sheet.minimums() + sheet.room_for_words()) else panic("nothing limits it")
  for max_width in least..least + 8 { expect_whole_words(sheet, sheet.render(max_width)) }
  expect_whole_words(sheet, sheet.render(none))
}

test "no word is cut if there's room for them all within each preferred_width" (draft: Draft) {
  var sheet = Sheet(draft)

  // Most tables have some word that a preference cuts, so preferences are dropped until none does.
  for at in 0..4 {
    if least_width(sheet.minimums() + sheet.limits() + sheet.room_for_words()) is none {
      sheet.settings[at].preferred = none
    }
  }

  least = least_width(sheet.minimums() + sheet.limits() + sheet.room_for_words())
    else panic("nothing limits it")

  for max_width in least..least + 8 { expect_whole_words(sheet, sheet.render(max_width)) }
}

test "no word takes a column past its preferred_width" (draft: Draft) {
  sheet = Sheet(draft)
  least = least_width(sheet.minimums()) else panic("nothing limits it")
  for max_width in least..least + 50 {
    for at, width in framed_widths(sheet.render(max_width)) {
      // What a span lacks of its minimum can go to its last column.
      if sheet.cells().any(cell => cell.is_spanning_figure() and cell.right == at + 1) { continue }

      if sheet.limit(at) is some(limit) { expect width <= limit }
    }
  }
}

// Returns the least max_width at which a word can be whole. Its indentation can be dropped.
fn Sheet.width_for(self, cell: Cell, word: Word) -> Int {
  least_width(@minimums() + [cell.bound(word.text.size)]) else panic("nothing limits it")
}

// Returns a word that's as wide, but may break wherever it's past this width.
fn Word.breaking_past(self, width: Int) -> Word {
  kept = min(width - @indent, @text.size)
  Word { ..self, text: @text[..kept] + "\u{200b}{@text[..1]}".repeat(@text.size - kept) }
}

fn Sheet.with_words(self, changed: fn(Cell, Word) -> Word) -> Sheet {
  rows = @rows.map(row => row.map(cell => {
    words = cell.words.map(word => changed(cell, word))
    if words.is_empty() { cell } else { Cell { ..cell, text: line_of(words), words } }
  }))

  Sheet { ..self, rows }
}

test "a word that can't be whole gets just what it would if it could break at its fair share" (
  draft: Draft,
) {
  sheet = Sheet(draft)
  least = least_width(sheet.minimums()) else panic("nothing limits it")
  for max_width in least..least + 20 {
    breakable = sheet.with_words((cell, word) => if sheet.width_for(cell, word) <= max_width {
      word
    } else {
      word.breaking_past(max_width * (cell.right - cell.left) / 4)
    })

    expect framed_widths(sheet.render(max_width)) == framed_widths(breakable.render(max_width))
  }
}

// Expects a word to be whole as soon as it can be, if the other cells' words can break anywhere.
fn expect_word_first(sheet: Sheet, cell: Cell, word: Word, in_its_cell: fn(Word) -> Word) {
  var alone = sheet.with_words((other, its) => if other == cell {
    in_its_cell(its)
  } else {
    its.breaking_anywhere()
  })

  // No word may take a column past its preferred_width, even by moving a spanning figure's minimum.
  for other in sheet.cells() {
    if other != cell and not other.is_spanning_figure() { continue }
    for edit setting in alone.settings[other.left..other.right] { setting.preferred = none }
  }

  expect alone.render(sheet.width_for(cell, word)).any(line => line.contains(word.text))
}

fn Cell.is_spanning_figure(self) -> Bool { @least > gap and @right > @left + 1 }

fn Word.breaking_anywhere(self) -> Word { Word { ..self, indent: 0 }.breaking_past(1) }

test "a word that can be whole comes before any preference, whatever the minimums are" (
  draft: Draft,
) {
  sheet = Sheet(draft)
  for cell in sheet.cells() {
    for word in cell.words {
      expect_word_first(sheet, cell, word, its => if its == word {
        Word { ..word, indent: 0 }
      } else {
        its.breaking_anywhere()
      })
    }
  }
}

test "a word that can be whole comes first, even if its indentation or its cell's other word can't" (
  draft: Draft,
) {
  var sheet = Sheet(draft)

  // When a cell can't have all that it asks for, a spanning figure shares the round with it.
  for edit row in sheet.rows { row.retain(cell => not cell.is_spanning_figure()) }

  for cell in sheet.cells() {
    for word in cell.words { expect_word_first(sheet, cell, word, its => its) }
  }
}
