import ./characters { Width }
import ./demands { Demand, Need, SpanDemand }

// A column or a span, together with what its words ask for.
data Column { minimum: Width = 0, preferred: Width? = none, weight: Width, words: Size, full: Size }
data Span { start: Size, end: Size, least: Size = 0, words: Size = 0, full: Size }

fn prose(words: Size, full: Size, weight: Width = 1) -> Column { Column { weight, words, full } }

fn negotiated(columns: [Column], spans: [Span], room: Room) -> List<Size> {
  demands = Demands {
    columns: columns.map(column => Demand {
      minimum: column.minimum,
      preferred: column.preferred,
      weight: column.weight,
      need: Need { least: 1, full: column.full },
    }),
    spans: spans.map(span => SpanDemand {
      start: span.start,
      end: span.end,
      need: Need { least: span.least, full: span.full },
    }),
  }

  asks = WordAsks { columns: columns.map(each => each.words), spans: spans.map(each => each.words) }
  negotiate(demands, asks, room)
}

fn widths_in(available: Int?, columns: [Column], should_fill: Bool = false) -> List<Size> {
  negotiated(columns, [], Room { available, borders: 0, should_fill })
}

test "with room to spare, each column gets its preference" {
  columns = [
    prose(3, 10),
    Column { ..prose(3, 10), preferred: 6 },
    Column { ..prose(1, 2), minimum: 4 },
  ]
  expect widths_in(each(none, some(20), some(Int.max_value())), columns) == [10, 6, 4]
}

test "a minimum outranks a preference" {
  expect widths_in(80, [Column { ..prose(3, 10), minimum: 5, preferred: 2 }]) == [5]
}

test "whole words come before anyone's preference" {
  expect widths_in(12, [prose(2, 50, 100), prose(9, 9)]) == [3, 9]
}

test "what's left is shared by weight, and a column that's satisfied passes its share on" {
  expect widths_in(42, [prose(1, 99, 3), prose(1, 99)]) == [31, 11]
  expect widths_in(42, [prose(1, 7, 3), prose(1, 99)]) == [7, 35]
}

test "a column of weight 0 gets only what no other wants" {
  expect widths_in(12, [prose(1, 9, 0), prose(1, 9)]) == [3, 9]
  expect widths_in(30, [prose(1, 9, 0), prose(1, 9)], true) == [9, 21]
  expect widths_in(30, [prose(1, 9, 0), prose(1, 9, 0)], true) == [15, 15]
}

test "a column of weight 0 still keeps its words whole before another reaches its preference" {
  expect widths_in(12, [prose(5, 9, 0), prose(1, 9)]) == [5, 7]
}

test "a refusal counts the borders" {
  available = each(Int.min_value(), 0, 11)
  room = Room { available, borders: 7, should_fill: false }
  columns = [Column { ..prose(1, 9), minimum: 4 }, prose(1, 9)]
  expect negotiated(columns, [], room) fails TooNarrow { needed: 12, available }
}

type Small = Int where 0 <= it <= 12

test "more room never makes a column narrower" (
  first: (Small, Small, Small),
  rest: List<(Small, Small, Small)>,
  spare: u8,
  should_fill: Bool,
) {
  columns = ([first] + rest).map(((words, full, weight)) => prose(words, full, weight))
  before = widths_in(columns.size + spare, columns, should_fill)
  after = widths_in(columns.size + spare + 1, columns, should_fill)
  for at, width in before { expect after[at] >= width }
}

fn spanned(available: Int?, columns: [Column], spans: [Span]) -> List<Size> {
  negotiated(columns, spans, Room { available, borders: 0, should_fill: false })
}

fn unbreakable(start: Size, end: Size, width: Size) -> Span {
  Span { start, end, least: width, words: width, full: width }
}

test "a span's preference is shared by weight among the columns that have none of their own" {
  span = Span { start: 0, end: 3, least: 1, words: 4, full: 17 }
  fixed = Column { ..prose(1, 1), preferred: 3 }
  expect spanned(none, [prose(1, 1, 2), fixed, prose(1, 1)], [span]) == [9, 3, 5]
  expect spanned(none, [fixed, fixed, fixed], [span]) == [3, 3, 3]
}

test "a span that its columns' preferences hold widens nothing" {
  expect spanned(each(none, some(22)), [prose(3, 20), prose(2, 2)], [unbreakable(0, 2, 14)])
    == [20, 2]
}

test "a long span uses what a short one within it has added" {
  columns = [prose(1, 1), prose(1, 1), prose(1, 1)]
  expect spanned(none, columns, [unbreakable(0, 3, 12), unbreakable(0, 2, 12)]) == [6, 6, 1]
}

test "overlapping spans share the column that they have in common" {
  columns = [prose(1, 1), prose(1, 1), prose(1, 1)]
  spans = [unbreakable(1, 3, 10), unbreakable(0, 2, 10)]
  expect spanned(11, columns, spans) == [1, 9, 1]
  expect spanned(10, columns, spans) fails TooNarrow { needed: 11, available: 10 }
}

data Share { gain: Int, weight: Width, wants_more: Bool }

// By Sainte-Laguë's rule, a column's next unit ranks as its weight over 2 * gain + 1, and a tie
// goes to the left. So no unit that was given may rank below one that's still wanted.
fn expect_fair(shares: [Share]) {
  for at, given in shares {
    for other, waiting in shares {
      if given.gain == 0 or not waiting.wants_more { continue }
      (weight, other_weight) = if given.weight == waiting.weight {
        (1, 1)
      } else {
        (given.weight, waiting.weight)
      }

      rank = i128(weight) * (2 * waiting.gain + 1)
      other_rank = i128(other_weight) * (2 * given.gain - 1)
      expect rank > other_rank or (rank == other_rank and at < other)
    }
  }
}

// Small numbers make ties, and large ones mustn't take longer.
type Number = small(Small) | large(Width)

fn Number.value(self) -> Width {
  match self {
    :small(value) => value
    :large(value) => value
  }
}

test "spare width is shared fairly by weight, however large the widths and weights are" (
  drawn: [(Number, Number); 4],
  spare: Number,
) {
  columns = drawn.map(((more, weight)) => prose(1, 1 + more.value(), weight.value()))
  widths = widths_in(4 + spare.value(), columns)
  expect widths.sum() == min(4 + spare.value(), columns.sum(column => column.full))
  expect_fair(List.filled_by(4, at => Share {
    gain: widths[at] - 1,
    weight: columns[at].weight,
    wants_more: widths[at] < columns[at].full,
  }))
}

test "what a span lacks is shared fairly by the weights of its own columns" (
  weights: [Number; 4],
  lack: Number,
) {
  columns = weights.map(weight => prose(1, 1, weight.value()))
  span = Span { start: 1, end: 4, full: 3 + lack.value() }
  widths = spanned(none, columns, [span])
  expect widths[0] == 1 and widths.sum() == 4 + lack.value()
  expect_fair(List.filled_by(3, at => Share {
    gain: widths[at + 1] - 1,
    weight: columns[at + 1].weight,
    wants_more: true,
  }))
}

test "preferences can add up to more than any one width" {
  expect widths_in(10, [prose(1, Size.largest()), prose(1, Size.largest())]) == [5, 5]
}
