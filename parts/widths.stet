// Decides how wide each column is.
import ./characters { Width }
import ./packing { Floors, SpanFloor }
import ./sharing { grow }

// The widths that some text would like, from what it can't do without to what shows it as written.
pub data Need { least: Size = 0, words: Size = 0, full: Size = 0 }

pub fn Need.or(self, other: Need) -> Need {
  Need {
    least: max(@least, other.least),
    words: max(@words, other.words),
    full: max(@full, other.full),
  }
}

// Returns what's still needed once some width has been found elsewhere.
pub fn Need.less(self, found: Size) -> Need {
  Need { least: max(@least - found, 0), words: max(@words - found, 0), full: max(@full - found, 0) }
}

// What a column asks for: its user's settings, and the need of the cells that are in it alone.
pub data Demand { minimum: Width, preferred: Width?, weight: Width, need: Need }

// What a cell needs of the columns from start to end together, besides the gaps between them.
pub data SpanDemand { start: Size, end: Size, need: Need } where start < end

// The table needs at least `needed` columns of the terminal, borders included.
pub data TooNarrow { needed: Int, available: Int }

TooNarrow is Shown {
  fn text(self) -> Text {
    "the table needs a width of {@needed}, and has only {@available}"
  }
}

// The width that a table may take, how much of it the borders use, and whether to use it all.
pub data Room { available: Int?, borders: Size, should_fill: Bool }

// Whether the widths meet every minimum: the users' own, the cells' and the spans'.
spec fn meets_minimums(widths: [Size], demands: [Demand], spans: [SpanDemand]) -> Bool {
  widths.size == demands.size
    and (every at, demand in demands {
      widths[at] >= demand.minimum and widths[at] >= demand.need.least
    })
    and (every span in spans { holds(widths, span) })
}

spec fn holds(widths: [Size], span: SpanDemand) -> Bool {
  span.end <= widths.size and widths[span.start..span.end].sum() >= span.need.least
}

// Whether the widths also have room for every word, with its indentation.
spec fn holds_words(widths: [Size], demands: [Demand], spans: [SpanDemand]) -> Bool {
  meets_minimums(widths, demands, spans)
    and (every at, demand in demands { widths[at] >= demand.need.words })
    and (every span in spans { widths[span.start..span.end].sum() >= span.need.words })
}

// Whether each preference is left to the text, and so is as wide as any word.
spec fn prefer_their_text(demands: [Demand]) -> Bool {
  every demand in demands {
    demand.preferred is none and demand.need.words <= demand.need.full
  }
}

// A column's preference, or its minimum if that's more.
spec fn Demand.wish(self) -> Int { max(max(@minimum, @need.least), @preferred else @need.full) }

spec fn is_spanned(at: Int, spans: [SpanDemand]) -> Bool {
  any span in spans { span.start <= at < span.end }
}

// Starts each column at its minimum, and hands out what's left in rounds: first to keep words
// whole, then to reach the preferences, and then, if asked, to fill the room.
pub fn negotiate(demands: [Demand], spans: [SpanDemand], room: Room) -> List<Size> {
  require demands.size > 0, spans.all(span => span.end <= demands.size)
  spec needed = room.borders + least_widths(demands, spans).sum()

  claim if room.available is some(available) and available < needed {
    fails TooNarrow { needed, available }
  } else {
    succeeds and meets_minimums(result, demands, spans)
  }

  // A table that could have fitted is never refused.
  claim if fails and room.available is some(available) {
    every other: List<Size> {
      if meets_minimums(other, demands, spans) { room.borders + other.sum() > available }
    }
  }

  claim if succeeds and room.available is some(available) {
    used = room.borders + result.sum()
    used <= available and (used == available or not room.should_fill)
  }

  // If any widths that fit have room for every word, these do.
  claim if succeeds and room.available is some(available) and prefer_their_text(demands) {
    every other: List<Size> {
      if holds_words(other, demands, spans) and room.borders + other.sum() <= available {
        holds_words(result, demands, spans)
      }
    }
  }

  // A column falls short of its preference only if the room is used up, and exceeds it only to fill
  // the room or to hold a span.
  claim if succeeds
      and not (room.available is some(available) and room.borders + result.sum() == available) {
    every at, demand in demands { result[at] >= demand.wish() }
  }

  claim if succeeds and not room.should_fill {
    every at, demand in demands { is_spanned(at, spans) or result[at] <= demand.wish() }
  }

  preferences = preferred_widths(demands, spans)
  available = room.available else return preferences
  minimums = least_widths(demands, spans)
  least = room.borders + minimums.sum()
  if available < least { fail TooNarrow { needed: least, available } }

  total = available - room.borders
  weights = demands.map(demand => demand.weight)
  words = word_widths(demands, spans, preferences)
  var widths = if words.sum() <= total { copy words } else { minimums }
  spec least_start = widths
  grow(edit widths, words, weights, total)
  prove every span in spans { holds(widths, span) } by { still_holds(least_start, widths, span) }
  pack_words(edit widths, demands, spans, preferences, total)
  spec start = widths
  grow(edit widths, preferences, weights, total)
  if room.should_fill {
    grow(edit widths, List.filled(widths.size, total), weights, total)
  }

  prove every span in spans { holds(widths, span) } by { still_holds(start, widths, span) }
  prove every span in spans {
    widths[span.start..span.end].sum() >= start[span.start..span.end].sum()
  }

  widths
}

proof fn still_holds(before: [Size], after: [Size], span: SpanDemand) {
  require holds(before, span), after.size == before.size
  require every at, width in before { after[at] >= width }
  claim holds(after, span)
}

fn Demand.least(self) -> Size { max(@minimum, @need.least) }

// Returns the widths with the smallest sum that meet every minimum.
fn least_widths(demands: [Demand], spans: [SpanDemand]) -> List<Size> {
  require spans.all(span => span.end <= demands.size)
  claim meets_minimums(result, demands, spans)
  claim every other: List<Size> {
    if meets_minimums(other, demands, spans) { result.sum() <= other.sum() }
  }

  claim every at, demand in demands { is_spanned(at, spans) or result[at] <= demand.wish() }

  least_floors(demands, spans).pack()
}

fn least_floors(demands: [Demand], spans: [SpanDemand]) -> Floors {
  Floors { columns: demands.map(demand => demand.least()), spans: span_minimums(spans) }
}

fn span_minimums(spans: [SpanDemand]) -> List<SpanFloor> {
  spans.map(span => SpanFloor { start: span.start, end: span.end, width: span.need.least })
}

// How wide any run of columns can get. For each boundary, this has the least that the columns
// before it can take, and the least that those after it can.
pub type Reach { total: Int, before: List<i128>, after: List<i128> }

// Returns none if the room has no limit, or the minimums can't fit in it.
pub fn reach(demands: [Demand], spans: [SpanDemand], room: Room) -> Reach? {
  available = try room.available
  before = least_floors(demands, spans).leftmost_places()
  if available < room.borders + before[demands.size] { return none }

  // The least widths put every boundary as far left as it can be, so their mirror image puts it as
  // far right.
  count = demands.size
  mirrored =
    spans.map(span => SpanDemand { ..span, start: count - span.end, end: count - span.start })
  after = least_floors(demands.reversed(), mirrored).leftmost_places().reversed()
  Reach { total: available - room.borders, before, after }
}

// Returns the most that the columns from start to end get in any widths that meet the minimums.
pub fn Reach.widest(self, start: Size, end: Size) -> Int {
  Int(@total - @before[start] - @after[end])
}

// A span widens only the columns whose preference is left to their content. If it has none of
// those, it wraps or is truncated.
fn preferred_widths(demands: [Demand], spans: [SpanDemand]) -> List<Size> {
  require spans.all(span => span.end <= demands.size)
  claim meets_minimums(result, demands, spans)
  claim every at, demand in demands {
    result[at] == demand.wish() or (result[at] > demand.wish() and is_spanned(at, spans))
  }

  var widths: List<Size> =
    demands.map(demand => max(demand.least(), demand.preferred else demand.need.full))
  limits: List<Size> =
    demands.map(demand => if demand.preferred is none { Size.largest() } else { 0 })
  spread_spans(edit widths, limits, demands, spans, need => need.full)
  Floors { columns: widths, spans: span_minimums(spans) }.pack()
}

// Returns the widths that keep words whole, as far as the preferences allow.
fn word_widths(demands: [Demand], spans: [SpanDemand], preferences: [Size]) -> List<Size> {
  require spans.all(span => span.end <= demands.size), preferences.size == demands.size
  claim meets_minimums(result, demands, spans)
  claim every at, demand in demands {
    is_spanned(at, spans) or result[at] <= max(demand.least(), preferences[at])
  }

  var widths = word_floors(demands, preferences)
  spread_spans(edit widths, preferences, demands, spans, need => max(need.least, need.words))
  Floors { columns: widths, spans: span_minimums(spans) }.pack()
}

// Does the same for just the cells that are in one column.
fn word_floors(demands: [Demand], preferences: [Size]) -> List<Size> {
  List.filled_by(
    demands.size,
    at => max(demands[at].least(), min(demands[at].need.words, preferences[at])),
  )
}

// Spans that overlap can need less than their shares by weight, if they use the columns that they
// have in common. So widths that cut a word give way to the narrowest that don't, if those fit.
fn pack_words(
  edit widths: List<Size>,
  demands: [Demand],
  spans: [SpanDemand],
  preferences: [Size],
  total: Int,
) {
  require spans.all(span => span.end <= demands.size)
  require widths.size == demands.size, preferences.size == demands.size
  claim widths == old widths or (meets_minimums(widths, demands, spans) and widths.sum() <= total)
  claim every at, demand in demands {
    is_spanned(at, spans)
      or widths[at] <= max((old widths)[at], max(demand.least(), preferences[at]))
  }

  claim if every at, demand in demands {
    demand.preferred is none and demand.need.words <= preferences[at]
  } {
    every other: List<Size> {
      if holds_words(other, demands, spans) and other.sum() <= total {
        holds_words(widths, demands, spans)
      }
    }
  }

  wanted = Floors {
    columns: word_floors(demands, preferences),
    spans: spans.map(span => word_ask(span, demands, preferences)),
  }

  if wanted.are_met_by(widths) { return }

  // A span's minimum may already have taken a column past its preference.
  ceilings: List<Size?> = List.filled_by(widths.size, at => if demands[at].preferred is none {
    none
  } else {
    max(widths[at], preferences[at])
  })

  packed = wanted.pack(ceilings)
  if packed.sum() <= total { widths = packed }
}

// Returns the width that keeps a span's words whole, as far as the preferences allow.
fn word_ask(span: SpanDemand, demands: [Demand], preferences: [Size]) -> SpanFloor {
  claim result.start == span.start and result.end == span.end and result.width >= span.need.least
  claim if demands[span.start].preferred is none {
    result.width == max(span.need.least, span.need.words)
  }

  (start, end) = (span.start, span.end)
  is_fixed = demands[start..end].all(demand => demand.preferred is not none)
  words = if is_fixed {
    min(span.need.words, preferences[start..end].sum())
  } else {
    span.need.words
  }

  SpanFloor { start, end, width: max(span.need.least, words) }
}

// Shares what each span lacks among its columns by their weights. Short spans go first, since a
// long one has more columns to choose from and can use what they added.
fn spread_spans(
  edit widths: List<Size>,
  limits: [Size],
  demands: [Demand],
  spans: [SpanDemand],
  wanted: fn(Need) -> Size,
) {
  claim widths.size == old widths.size and every at, width in widths { width >= (old widths)[at] }
  claim every at, width in widths { is_spanned(at, spans) or width == (old widths)[at] }

  weights = demands.map(demand => demand.weight)
  for span in spans.sorted_by(each => each.end - each.start) {
    (start, end) = (span.start, span.end)
    grow(edit widths[start..end], limits[start..end], weights[start..end], wanted(span.need))
  }
}
