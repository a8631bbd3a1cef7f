// Compares the pages of generated tables with a model, written from NOTES.md, that cuts up the
// unpaged lines. It shares no code with the program.
import texttable { Keep, NoRoomForLabel, Page, RowRange, Table, TooShort }
import ./model
import ./reading { Between, Seen }
import ./samples { Cell, Piece, Sample, Several, text_of }
import ./sheets { keep_of }

// A sample, and all that can be read from its unpaged lines. Its rows count the header's.
data Unpaged {
  sample: Sample,
  keeps: [Keep; 5],
  max_width: Int?,
  lines: List<Text>,
  beside: List<Between>,
  seen: List<Seen>,
}

fn Unpaged.new(sample: Sample, keeps: [Keep; 5], spare: Several?) -> Unpaged {
  max_width = spare.map(more => sample.needed_width() + 3 * more)
  lines = sample.render(max_width)
  seen = reading.read_back(sample, max_width)
  Unpaged { sample, keeps, max_width, beside: reading.rows_beside(sample, lines), lines, seen }
}

fn Unpaged.render_pages(self, height: Int, label: List<Piece>? = none) -> List<Page> {
  var rows = @sample.rows()
  for at, edit row in rows { row.keep = @keeps[at] }
  var sheet = Table { ..@sample.sheet(@max_width), keep_with: keep_of }
  if label is some(pieces) { sheet.page_label = label_text(_, _, pieces) }
  sheet.render_pages(rows, height)
}

// A generated label starts with a tally of its page's number and of the number of pages.
fn tallied(number: Int, count: Int, pieces: [Piece]) -> List<Piece> {
  List.filled(number, Piece.digit) + List.filled(count, Piece.letter) + pieces
}

fn label_text(number: Int, count: Int, pieces: List<Piece>) -> Text {
  text_of(tallied(number, count, pieces))
}

fn crosses(cell: Cell, rows: Between) -> Bool {
  cell.top <= rows.above and rows.below < cell.bottom
}

// Returns what a cell shows on one of the unpaged lines, or blanks if it isn't on that line.
fn Unpaged.text_on(self, at: Size, found: Seen) -> Text {
  if not crosses(found.cell, @beside[at]) {
    return " ".repeat(@sample.measure.width(found.lines[0]))
  }

  found.lines[@beside[..at].count(rows => crosses(found.cell, rows))]
}

fn Unpaged.end_row(self) -> Int { @sample.header_rows() + @sample.body_rows() }

// Returns the indexes of the lines of some rows, when those rows start a page.
fn Unpaged.lines_of(self, top: Int, bottom: Int) -> List<Int> {
  List.filled_by(@lines.size, at => Int(at)).filter(at => {
    Between { above, below } = @beside[at]
    has_text = @seen.any(found => @text_on(at, found).bytes.any(byte => byte != ' '))
    top <= below < bottom and (above >= top or has_text)
  })
}

// Returns the number that NOTES.md gives to the kind of place just above a row.
fn Unpaged.kind_above(self, row: Int) -> Int {
  index = row - @sample.header_rows()
  if index == 0 or row == @end_row() { return 1 }
  if @keeps[index - 1] is :next | :both or @keeps[index] is :previous | :both { return 3 }
  if @seen.any(found => found.cell.top < row < found.cell.bottom) { 2 } else { 1 }
}

// A line of a page: the rows beside it there, and the unpaged line that has its text, if any does.
data Planned { rows: Between, source: Int? = none }

// Returns the page that has these lines of the rows.
fn Unpaged.page_of(self, body: [Int]) -> List<Planned> {
  (first, last) = (@beside[body[0]].below, @beside[body[body.size - 1]].below)
  var page = List<Planned>()
  for at, rows in @beside {
    if rows.below < @sample.header_rows() {
      page.push(Planned { rows, source: at })
    } else if rows.above < @sample.header_rows() {
      page.push(Planned { rows: Between { ..rows, below: first } })
    } else if rows.below == @end_row() {
      page.push(Planned { rows: Between { ..rows, above: last } })
    } else if body.has(at) {
      page.push(Planned { rows: Between { ..rows, above: max(rows.above, first) }, source: at })
    }
  }

  page
}

// Returns the lines of the rows that each page should have.
fn Unpaged.bodies(self, height: Int) -> List<List<Int>> {
  var bodies = List<List<Int>>(), rest = @lines_of(@sample.header_rows(), @end_row())
  while not rest.is_empty() {
    var places = List<(Int, Int)>()
    for count in 1..=rest.size {
      row = @beside[rest[count - 1]].below
      is_in_row = rest.get(count) is some(next) and @beside[next].below == row
      if @page_of(rest[..count]).size > height { break }
      places.push((if is_in_row { 4 } else { @kind_above(row + 1) }, count))
    }

    (kind, count) = places.min_by(place => (place.0, -place.1)) else panic("nothing fits")
    bodies.push(rest[..count])
    next_row = @beside[rest[count - 1]].below + 1
    rest = if kind == 4 { rest[count..] } else { @lines_of(next_row, @end_row()) }
  }

  bodies
}

fn Unpaged.least_height(self) -> Int {
  body = @lines_of(@sample.header_rows(), @end_row())
  if body.is_empty() { @lines.size } else { @page_of(body[..1]).size }
}

test "pages end where the model's do, and have the unpaged text between the right junctions" (
  sample: Sample,
  keeps: [Keep; 5],
  spare: Several?,
  extra: Several,
) {
  whole = Unpaged(Sample { ..sample, row_count: 5 }, keeps, spare)
  widths = reading.marked_widths(whole.sample, whole.max_width)
  for more in [0, 2, Int(extra)] {
    height = whole.least_height() + more
    (pages, bodies) = (whole.render_pages(height), whole.bodies(height))
    expect pages.size == bodies.size
    for at, page in pages {
      rows = bodies[at].map(line => whole.beside[line].below - sample.header_rows())
      expect page.rows == RowRange { first: rows[0], last: rows[rows.size - 1] }
      plan = whole.page_of(bodies[at])
      expect page.lines.size == plan.size
      seen = reading.read_lines(whole.sample, widths, page.lines, plan.map(line => line.rows))
      for index, found in whole.seen {
        sources =
          plan.filter(line => crosses(found.cell, line.rows)).filter_map(line => line.source)
        expect seen[index].lines == sources.map(source => whole.text_on(source, found))
      }
    }
  }
}

test "no page is too tall, and a row or a run is split only if it wouldn't fit on its own" (
  sample: Sample,
  keeps: [Keep; 5],
  spare: Several?,
  extra: Several,
) {
  whole = Unpaged(Sample { ..sample, row_count: 5 }, keeps, spare)
  height = whole.least_height() + extra
  pages = whole.render_pages(height)
  for page in pages { expect page.lines.size <= height }
  for first in 0..5 {
    for last in first..5 {
      (top, bottom) = (sample.header_rows() + first, sample.header_rows() + last + 1)
      var run_end = top + 1
      while whole.kind_above(run_end) > 1 { run_end += 1 }
      if first < last and not (whole.kind_above(top) == 1 and bottom == run_end) { continue }
      sharing =
        pages.count(page => page.rows is some(rows) and rows.first <= last and first <= rows.last)
      expect sharing >= 1
      expect (sharing == 1) == (whole.page_of(whole.lines_of(top, bottom)).size <= height)
    }
  }
}

test "a table that fits is one page of its unpaged lines, and the height needed is the least" (
  sample: Sample,
  keeps: [Keep; 5],
  spare: Several?,
) {
  whole = Unpaged(sample, keeps, spare)
  expect whole.render_pages(whole.lines.size).map(page => page.lines) == [whole.lines]
  needed = whole.least_height()
  for page in whole.render_pages(needed) { expect page.lines.size == needed }
  expect whole.render_pages(needed - 1) fails TooShort { needed, available: needed - 1 }
}

fn expect_labels(whole: Unpaged, extra: Int, label: List<Piece>) {
  sample = whole.sample
  (needed, width) = (whole.least_height() + 1, sample.measure.width(whole.lines[0]))
  expect whole.render_pages(needed - 1, label) fails TooShort { needed, available: needed - 1 }

  height = needed + extra
  bare = whole.render_pages(height - 1)
  texts = List.filled_by(bare.size, at => model.cleaned_label(tallied(at + 1, bare.size, label)))
  widest = texts.map(text => sample.measure.width(text)).max() else panic("there are no pages")
  if width < widest {
    expect whole.render_pages(height, label) fails NoRoomForLabel {
      needed: widest,
      available: width,
    }

    return
  }

  pages = whole.render_pages(height, label)
  expect pages.size == bare.size
  for at, page in pages {
    expect page.rows == bare[at].rows
    expect page.lines == bare[at].lines + [model.label_line(texts[at], width, sample)]
    expect page.lines.size <= height
    for line in page.lines { expect sample.measure.width(line) == width }
  }
}

test "labeled pages are those of one line less, each with the model's label below it" (
  sample: Sample,
  keeps: [Keep; 5],
  spare: Several?,
  extra: Several,
  label: List<Piece>,
) {
  expect_labels(Unpaged(sample, keeps, spare), extra, label)
}

// Few samples are this narrow by chance.
test "the model's labels and refusals hold for tables that are about as wide as their labels" (
  sample: Sample,
  keeps: [Keep; 5],
  label: List<Piece>,
) {
  var narrow = Sample { ..sample, header: :bare, border: :blank, padding: 0, measure: :erratic }

  for edit row in narrow.drafts {
    for edit draft in row { draft.piece_count = 0 }
  }

  expect_labels(Unpaged(narrow, keeps, 0), 0, label)
}
