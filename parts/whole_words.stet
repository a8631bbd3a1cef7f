// The first round of handing out width, which gives words the room to be whole.
import ./demands { Demands, SpanDemand }
import ./packing { Floors }
import ./sharing { grow }

// The room that words ask for, in each of the demands' columns and under each of their spans.
pub data WordAsks { columns: List<Size>, spans: List<Size> }

pub fn WordAsks.suit(self, demands: Demands) -> Bool {
  @columns.size == demands.columns.size and @spans.size == demands.spans.size
}

// Whether the widths meet every minimum, and have all the room that words ask for.
pub spec fn holds_words(widths: [Size], demands: Demands, asks: WordAsks) -> Bool {
  demands.admit(widths)
    and asks.suit(demands)
    and (every at, asked in asks.columns { widths[at] >= asked })
    and (every at, span in demands.spans { widths[span.start..span.end].sum() >= asks.spans[at] })
}

// Returns widths that meet the minimums, and give words as much of their room as the total allows.
// A span's room is shared by weight, unless that would cut a word and packing it fits. Packing can
// take less, since overlapping spans then use the columns that they have in common.
pub fn make_room(
  demands: Demands,
  asks: WordAsks,
  least: [Size],
  preferences: [Size],
  total: Int,
) -> List<Size> {
  require asks.suit(demands)
  require least.size == demands.columns.size, preferences.size == demands.columns.size
  claim if demands.admit(least) and least.sum() <= total {
    demands.admit(result) and result.sum() <= total
  }

  claim every at, demand in demands.columns {
    demands.is_spanned(at) or result[at] <= max(least[at], max(demand.least(), preferences[at]))
  }

  // If any widths within the total have room for every word, these do.
  claim if every at, demand in demands.columns {
    demand.preferred is none and asks.columns[at] <= preferences[at]
  } {
    every other: List<Size> {
      if holds_words(other, demands, asks) and other.sum() <= total {
        holds_words(result, demands, asks)
      }
    }
  }

  wanted = wanted_floors(demands, asks, preferences)
  shared = as_near_as_fits(demands.share_by_weight(wanted, preferences), least, demands, total)
  if wanted.are_met_by(shared) { return shared }

  packed = wanted.pack(ceilings(demands, preferences, shared))
  if packed.sum() <= total { packed } else { shared }
}

// Returns the room that each column and each span wants for its words, as far as the preferences
// allow, and never less than its minimum.
fn wanted_floors(demands: Demands, asks: WordAsks, preferences: [Size]) -> Floors {
  claim demands.have_floors(result)
  claim every at, demand in demands.columns {
    result.columns[at] == max(demand.least(), min(asks.columns[at], preferences[at]))
  }

  claim every at, span in demands.spans { result.spans[at].width >= span.need.least }
  claim every at, span in demands.spans {
    if demands.columns[span.start].preferred is none {
      result.spans[at].width == max(span.need.least, asks.spans[at])
    }
  }

  columns: List<Size> = List.filled_by(
    demands.columns.size,
    at => max(demands.columns[at].least(), min(asks.columns[at], preferences[at])),
  )

  spans: List<Size> = List.filled_by(
    demands.spans.size,
    at => wanted_by_span(demands.spans[at], asks.spans[at], demands, preferences),
  )

  demands.floors(columns, spans)
}

// The preferences hold a span back only if every one of its columns has a preferred_width.
fn wanted_by_span(span: SpanDemand, asked: Size, demands: Demands, preferences: [Size]) -> Size {
  claim result >= span.need.least
  claim if demands.columns[span.start].preferred is none { result == max(span.need.least, asked) }

  SpanDemand { start, end, need } = span
  is_fixed = demands.columns[start..end].all(demand => demand.preferred is not none)
  max(need.least, if is_fixed { min(asked, preferences[start..end].sum()) } else { asked })
}

// Returns the targets if they fit in the total, or else the least widths grown toward them.
fn as_near_as_fits(
  take targets: List<Size>,
  least: [Size],
  demands: Demands,
  total: Int,
) -> List<Size> {
  if targets.sum() <= total { return targets }
  var widths = copy least
  grow(edit widths, targets, demands.weights(), total)
  widths
}

// No word takes a column past its preferred_width. But a span's minimum may already have, in the
// shared widths, and then the column can stay that wide.
fn ceilings(demands: Demands, preferences: [Size], shared: [Size]) -> List<Size?> {
  List.filled_by(shared.size, at => if demands.columns[at].preferred is none {
    none
  } else {
    max(shared[at], preferences[at])
  })
}
